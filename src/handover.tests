import ./helpers { start }

// What becomes of reads at these times after the resumed clock, with a --max-delay of 2s.
fn verdicts(times: [Duration]) -> Text {
  var handover = Handover.new(start(), 2s)
  times.map(after => verdict(edit handover, start() + after)).join(" ")
}

fn verdict(edit handover: Handover, time: Moment) -> Text {
  handover.admit(time) catch failure {
    return match failure {
      BehindClock(_) => "late"
      OutOfTurn(_) => "stop"
    }
  }

  "used"
}

test "a read is late up to the resumed clock, and not after it" {
  expect verdicts([0s, 1us, -1us, 1h, 0s]) == "late used late used late"
}

test "a run stops only if both of its first two reads are more than the delay behind" {
  expect verdicts([-2001ms, -2001ms]) == "late stop"
  expect verdicts([-2001ms, -2s, -1h, -1h]) == "late late late late"
  expect verdicts([-2s, -1h, -1h]) == "late late late"
  expect verdicts([-1h, 1s, -1h, -1h]) == "late used late late"
  expect verdicts([1s, -1h, -1h]) == "used late late"
}

test "with no clock to resume, every read is used" (times: List<Moment>) {
  var handover = Handover.new(none, 0s)
  for time in times { expect verdict(edit handover, time) == "used" }
}
