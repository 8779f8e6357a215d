// Passes the logs through the filter, prints what comes out, and reports each line that's skipped.
import time
import ./filter { Filter }
import ./handover { BehindClock, OutOfTurn }
import ./lines { each_line, next_line, too_long }
import ./offsets { Offset }
import ./options { Options }
import ./output { print_all, warn }
import ./reads
import ./rows { BadLine }
import ./sorter { TooLate }

// Passes every log through the filter, and returns how many lines were skipped.
pub fn read_logs(options: Options, edit filter: Filter) -> Int {
  proved require not filter.is_finished()
  claim if succeeds { result == warn.calls.size }
  claim if succeeds { print_rest.calls.size == 1 and filter.is_finished() }

  var skipped = 0
  if options.logs.is_empty() { skipped += read_log(none, "-", options.offsets, edit filter) }
  for log in options.logs {
    skipped += read_log(log.path(), log.text(), options.offsets, edit filter)
  }

  print_rest(edit filter)
  skipped
}

spec fn count_skipped() -> Int { read_line.calls.count(call => call.result is some(some(_))) }

// Passes a log through the filter. Reports each line that has to be skipped, and returns how many.
fn read_log(path: Path?, name: Str, offsets: [Offset], edit filter: Filter) -> Int {
  proved require not filter.is_finished()
  claim not filter.is_finished()

  // Each line is looked at. The reader is asked once more, to find that there are no others.
  claim if succeeds {
    read_line.calls.size + 1 == next_line.calls.size and last next_line returned :end
  }

  // Each line that's skipped gets a warning, and is counted.
  claim if succeeds { result == warn.calls.size and result == count_skipped() }

  var parser = reads.Parser.new(offsets), skipped = 0
  each_line(path, name, (line, number) => {
    if read_line(line, edit parser, edit filter) is some(problem) {
      warn("{name}:{number}: skipped: {problem}")
      skipped += 1
    }
  })

  skipped
}

// Returns why the line was skipped, if it was.
pub fn read_line(kept: [u8]?, edit parser: reads.Parser, edit filter: Filter) -> Text? {
  proved require not filter.is_finished()
  claim not filter.is_finished()

  // Unless it's reported as skipped, a line is blank, is the header, or is a read that the filter
  // has.
  claim if succeeds and result is none {
    kept is some(text)
      and (rows.is_blank(text)
        or (not (old parser).has_header() and parser.has_header())
        or any reads.Parser.parse(_, parsed) returned some(read) {
          parsed == text and filter.accepted() == (old filter).accepted() + [read]
        })
  }

  // What the filter returns is printed, once, and nothing else is.
  claim never uses Stdout except [print_all]
  claim Filter.add.calls.size <= 1 and print_all.calls.size <= 1
  claim before print_all(_) { Filter.add returned _ }
  claim after Filter.add returned events {
    any print_all(printed) returned _ { identical(printed, events) }
  }

  line = kept else return too_long
  read = try (parser.parse(line) catch BadLine(bad) { return bad.message })
  events = filter.add(read) catch failure {
    return match failure {
      TooLate(late) => "it's {late.by} out of order, which is more than --max-delay"
      BehindClock(late) => "it's late, since the register's clock is {time.format_ms(late.clock)}"
      OutOfTurn(turn) => fail turn
    }
  }

  print_all(events)
  none
}

// Ends the input, and prints what the filter still held.
pub fn print_rest(edit filter: Filter) {
  proved require not filter.is_finished()
  claim never uses Stdout except [print_all]
  claim filter.is_finished()
  claim Filter.finish.calls.size == 1 and print_all.calls.size == 1
  claim after Filter.finish returned events {
    any print_all(printed) returned _ { identical(printed, events) }
  }

  print_all(filter.finish())
}
