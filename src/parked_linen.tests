// Whole runs in which people and reflections disturb parked linen.
import server/scenarios
import ./command { expect_crossings_in, expect_lines, log_in_order }
import ./helpers { start }
import ./main { with_tool }
import ./reads { Name, Read, Side }
import ./stretches { Stretch, reads_of }

fn expect_crossings(stretches: [Stretch], crossings: [(Duration, Str)], per_second: Int = 2) {
  expect_crossings_in(reads_of(stretches, per_second), crossings)
}

test "a sheet that's wheeled out after a reflection exits" with scenarios {
  wait = each(20, 3620)
  expect_crossings(
    [
      Stretch(20s, -50, -62),
      Stretch(8s, -50, -42),
      Stretch(1s * wait, -50, -62),
      Stretch(3s, -62, -50),
    ],
    [(28250ms + 1s * wait, "exit")],
  )
}

test "a sheet that's wheeled back into the room after a reflection doesn't enter" with scenarios {
  expect_crossings(
    [
      Stretch(20s, -50, -62),
      Stretch(8s, -50, -42),
      Stretch(20s, -50, -62),
      Stretch(2s, -42, -66),
      Stretch(2s, -60, none),
    ],
    [],
  )
}

test "a reflection outside the room doesn't lead to a missed return" with scenarios {
  exit: List<Stretch> = [Stretch(2s, -50, -62), Stretch(2s, -62, -50)]
  outside: List<Stretch> = [
    Stretch(56s, none, none),
    Stretch(20s, -62, -50),
    Stretch(30s, -42, -50),
    Stretch(20s, -62, -50),
  ]
  entry: List<Stretch> = [Stretch(3s, -50, -62), Stretch(47s, none, none)]
  expect_crossings(exit + outside + entry + exit, [
    (2250ms, "exit"),
    (130250ms, "entry"),
    (182250ms, "exit"),
  ])
}

test "a sheet may cross soon after it's first heard" with scenarios {
  expect_crossings([Stretch(2s, -45, -57), Stretch(2s, -57, -45)], [(2250ms, "exit")])
}

test "a sheet that the farther antenna heard first may cross" with scenarios {
  expect_crossings(
    [Stretch(1s, -62, none), Stretch(20s, -62, -50), Stretch(3s, -50, -62)],
    [(21250ms, "entry")],
  )
}

test "a person by the antenna doesn't make a newly parked sheet leave" with scenarios {
  blocked: List<Stretch> = [Stretch(5s, -45, -57), Stretch(8s, none, -57), Stretch(20s, -45, -57)]
  expect_crossings(blocked, [])
  expect_crossings(blocked + [Stretch(3s, -57, -45)], [(33250ms, "exit")])
}

test "a person by the antenna doesn't make a cart that has just been wheeled up leave"
    with scenarios {
  expect_crossings(
    [
      Stretch(2s, -60, -72),
      Stretch(2s, -52, -64),
      Stretch(5s, -45, -57),
      Stretch(8s, none, -57),
      Stretch(10s, -45, -57),
    ],
    [],
  )
}

test "a sheet that's blocked as it's wheeled away doesn't exit a second time" with scenarios {
  parked_outside: List<Stretch> = [Stretch(2s, -50, -62), Stretch(10s, -62, -50)]
  expect_crossings(parked_outside + [Stretch(40s, -62, none), Stretch(2s, -72, -44)], [
    (2250ms, "exit"),
  ])
}

const wheeled_out: List<Stretch> = [
  Stretch(1s, -45, -52),
  Stretch(1s, -52, -45),
  Stretch(2s, -62, -50),
]

test "two people whose stays overlap don't make a parked sheet exit" with scenarios {
  blocked: List<Stretch> = [
    Stretch(20s, -50, -62),
    Stretch(20s, -50, -80),
    Stretch(20s, -70, -80),
    Stretch(20s, -70, -62),
    Stretch(40s, -50, -62),
  ]
  expect_crossings(blocked + wheeled_out, [(121500ms, "exit")], per_second: 4)
}

test "a person who comes after a steel cart was left by the door doesn't make a sheet exit"
    with scenarios {
  blocked: List<Stretch> = [
    Stretch(20s, -50, -62),
    Stretch(40s, -50, -53),
    Stretch(10s, -70, -53),
    Stretch(20s, -50, -53),
  ]
  (after, crossings): (List<Stretch>, List<(Duration, Str)>) =
    each(([], []), (wheeled_out, [(91500ms, "exit")]))
  expect_crossings(blocked + after, crossings, per_second: 4)
}

test "two reflections that overlap don't lose a later exit" with scenarios {
  reflected: List<Stretch> = [
    Stretch(20s, -50, -62),
    Stretch(20s, -42, -62),
    Stretch(20s, -42, -48),
    Stretch(20s, -50, -48),
    Stretch(40s, -50, -62),
  ]
  expect_crossings(reflected + wheeled_out, [(121500ms, "exit")], per_second: 4)
}

// A sheet is read once a second by one antenna for so long, and then by the other for ten seconds.
// That one also hears a reflection, from 10 s until `reflected`.
fn reflected_reads(tag: Name, from: Side, parked: Int, reflected: Int) -> List<Read> {
  var heard = List<Read>()
  for second in 0..parked + 10 {
    read = Read { time: start() + 1s * second, door: "main", side: from, tag, strength: -50 }
    if second < parked { heard.push(read) }
    if second >= parked or 10 <= second < reflected {
      heard.push(Read { ..read, time: read.time + 400ms, side: from.opposite() })
    }
  }

  heard
}

const after_reflections_lines: List<Text> = [
  `{"event":"crossing","cartload":1,"time":"2027-01-07T08:01:00.000Z","door":"main","direction":"exit","tag":"S1","type":"unknown","missed_return":false}`,
  `{"event":"cartload","cartload":1,"start":"2027-01-07T08:01:00.000Z","end":"2027-01-07T08:01:00.000Z","door":"main","direction":"exit","items":1,"counts":{"unknown":1}}`,
  `{"event":"crossing","cartload":2,"time":"2027-01-07T08:01:10.000Z","door":"main","direction":"entry","tag":"S2","type":"unknown","missed_return":false}`,
  `{"event":"cartload","cartload":2,"start":"2027-01-07T08:01:10.000Z","end":"2027-01-07T08:01:10.000Z","door":"main","direction":"entry","items":1,"counts":{"unknown":1}}`,
]

test "a reflection of a sheet that's read once a second doesn't lose its crossing" with scenarios {
  reads = reflected_reads("S1", :inside, parked: 60, reflected: 15)
    + reflected_reads("S2", :outside, parked: 70, reflected: 30)
  with_tool(() => expect_lines("", log_in_order(reads), after_reflections_lines))
}
