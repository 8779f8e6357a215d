// The command: its options, its files and its exit codes.
import cli
import file_changes { Snapshot }
import io
import streams
import system
import time
import ./filter { Filter }
import ./handover { BehindClock, OutOfTurn }
import ./inventory { Inventory }
import ./ledger { Event }
import ./offsets { Offset }
import ./options { Options, read_options }
import ./reads { Name, parse_name }
import ./register { Register }
import ./report
import ./rows { BadHeader, BadLine, Rows }
import ./sorter { TooLate }
import ./stock { Stock }

// Only these two feed the filter and print, and their claims tie the one to the other. The only
// other output is the stock.
claim never uses Filter.add except [read_line]
claim never uses Filter.finish except [print_rest]

claim never uses Stdout except [
  read_line,
  print_rest,
  print_stock,
  Stdout.flush,
  cli.read,
  cli.report,
]

// Nothing else writes a file, and the claims of `run` say when this does.
claim never uses files except [files.read, Target.save]
claim never uses Target.save except [run]

// The run can't go on.
data Stopped { message: Text }

fn warn(message: Str) {
  claim Log.line called

  Log.line("linen: {system.unquoted_line(message)}")
}

fn print_all(events: [Event]) {
  // Each event is printed once, in order.
  claim print_event.calls.size == events.size
  claim before print_event(event) { identical(event, events[print_event.calls.size]) }

  for event in events { print_event(event) }
}

fn print_event(event: Event) {
  claim Console.print.calls.map(call => call.args.t) == report.lines_of(event)

  for line in report.lines_of(event) { Console.print(line) }
}

fn print_stock(stock: Stock) {
  claim Console.print.calls.map(call => call.args.t) == report.stock_lines(stock)

  for line in report.stock_lines(stock) { Console.print(line) }
}

const max_line_bytes = 1 << 20  // With its line ending.
const too_long = "the line is longer than 1 MiB"
const byte_order_mark = "\u{feff}"

// Calls `handle` with each line, or none for one that's too long to keep, and its number. Whatever
// it fails with stops the run.
fn each_line(path: Path?, name: Str, handle: fn([u8]?, Int) fails BadHeader | BadLine | OutOfTurn) {
  var lines = streams.LineReader.new(max_line_bytes)
  split_lines(io.reader_or_stdin(path), edit lines, handle) catch failure {
    message = match failure {
      BadHeader(bad) => "{name}:{lines.number}: {bad.message}"
      BadLine(bad) => "{name}:{lines.number}: {bad.message}"
      OutOfTurn(turn) => "{name}: this log was already counted, or is out of turn: "
        + "the register's clock is {time.format_ms(turn.clock)}"
      io.Error(error) => "{error}"
    }

    fail Stopped { message }
  }
}

fn split_lines(
  take input: io.Reader,
  edit lines: streams.LineReader,
  handle: fn([u8]?, Int) fails BadHeader | BadLine | OutOfTurn,
) {
  loop {
    match next_line(edit input, edit lines) {
      :end => return
      :too_long if lines.number == 1 => fail BadHeader { message: too_long }
      :too_long => handle(none, lines.number)
      :line => {
        line = lines.line()
        is_marked = lines.number == 1 and line.starts_with(byte_order_mark)
        handle(if is_marked { line[byte_order_mark.size..] } else { line }, lines.number)
      }
    }
  }
}

type Next = line | too_long | end

fn next_line(edit input: io.Reader, edit lines: streams.LineReader) -> Next {
  has_line = lines.next(() => input.next()) catch streams.LineTooLong(_) { return :too_long }
  if has_line { :line } else { :end }
}

// Unlike logs, these have to be right in every line, and they're read before anything is printed.
fn read_inventory(files: [cli.File]) -> Inventory {
  var items = Inventory.new()
  for file in files {
    var parser = inventory.Parser.new()
    each_line(file.path(), file.text(), (line, _) => {
      parser.parse_into(line else fail BadLine { message: too_long }, edit items)
    })
  }

  items
}

// The tags that --found lists. They're read as the inventory is.
fn read_scan(files: [cli.File]) -> Set<Name> {
  var tags = Set<Name>()
  for file in files {
    var list = Rows.new(["tag"])
    each_line(file.path(), file.text(), (line, _) => {
      is_row = list.add_line(line else fail BadLine { message: too_long })
      if is_row { tags.add(parse_name(list.cell(0), "tag")) }
    })
  }

  tags
}

spec fn count_skipped() -> Int { read_line.calls.count(call => call.result is some(some(_))) }

// Passes a log through the filter. Reports each line that has to be skipped, and returns how many.
fn read_log(path: Path?, name: Str, offsets: [Offset], edit filter: Filter) -> Int {
  proved require not filter.is_finished()
  claim not filter.is_finished()

  // Each line is looked at. The reader is asked once more, to find that there are no others.
  claim if succeeds {
    read_line.calls.size + 1 == next_line.calls.size and last next_line returned :end
  }

  // Each line that's skipped gets a warning, and is counted.
  claim if succeeds { result == warn.calls.size and result == count_skipped() }

  var parser = reads.Parser.new(offsets), skipped = 0
  each_line(path, name, (line, number) => {
    if read_line(line, edit parser, edit filter) is some(problem) {
      warn("{name}:{number}: skipped: {problem}")
      skipped += 1
    }
  })

  skipped
}

// Returns why the line was skipped, if it was.
fn read_line(kept: [u8]?, edit parser: reads.Parser, edit filter: Filter) -> Text? {
  proved require not filter.is_finished()
  claim not filter.is_finished()

  // Unless it's reported as skipped, a line is blank, is the header, or is a read that the filter
  // has.
  claim if succeeds and result is none {
    kept is some(text)
      and (rows.is_blank(text)
        or (not (old parser).has_header() and parser.has_header())
        or any reads.Parser.parse(_, parsed) returned some(read) {
          parsed == text and filter.accepted() == (old filter).accepted() + [read]
        })
  }

  // What the filter returns is printed, once, and nothing else is.
  claim never uses Stdout except [print_all]
  claim Filter.add.calls.size <= 1 and print_all.calls.size <= 1
  claim before print_all(_) { Filter.add returned _ }
  claim after Filter.add returned events {
    any print_all(printed) returned _ { identical(printed, events) }
  }

  line = kept else return too_long
  read = try (parser.parse(line) catch BadLine(bad) { return bad.message })
  events = filter.add(read) catch failure {
    return match failure {
      TooLate(late) => "it's {late.by} out of order, which is more than --max-delay"
      BehindClock(late) => "it's late, since the register's clock is {time.format_ms(late.clock)}"
      OutOfTurn(turn) => fail turn
    }
  }

  print_all(events)
  none
}

// Ends the input, and prints what the filter still held.
fn print_rest(edit filter: Filter) {
  proved require not filter.is_finished()
  claim never uses Stdout except [print_all]
  claim filter.is_finished()
  claim Filter.finish.calls.size == 1 and print_all.calls.size == 1
  claim after Filter.finish returned events {
    any print_all(printed) returned _ { identical(printed, events) }
  }

  print_all(filter.finish())
}

fn decode_register(file: cli.File, contents: [u8]) -> Register {
  Register.decode(contents) else fail Stopped {
    message: "{file.text()}: this isn't a register, or is cut short or damaged",
  }
}

fn read_register(named: cli.File?) -> Register {
  file = named else return Register {}
  contents = io.read(file.path()) catch error { fail Stopped { message: "{error}" } }
  decode_register(file, contents)
}

// The file that --save names, and what it held when the run began.
data Target { file: cli.File, seen: Snapshot }

fn look_at(path: Path) -> Snapshot {
  // Reading a pipe or a device might never end.
  if io.stat(path) is some(stat) and stat.kind is not :file { fail io.error(path, :not_file) }
  file_changes.snapshot(path)
}

// Stops the run unless the file is missing, or is a register and this run carries one on.
fn find_target(options: Options) -> Target? {
  claim if succeeds { (result is none) == (options.save is none) }

  file = try options.save
  seen = look_at(file.path()) catch error { fail Stopped { message: "{error}" } }
  if seen.bytes is some(contents) {
    _ = decode_register(file, contents)
    if options.resume is none {
      fail Stopped { message: "{file.text()}: a register can't be replaced without --resume" }
    }
  }

  Target { file, seen }
}

const file_mode = 0o666  // Less the umask. Without it, only its owner could read a new register.

// Fails if another run has saved there in the meantime, since its crossings would be lost.
fn Target.save(self, register: Register) {
  @seen.replace_if_unchanged(@file.path(), register.encode(), mode: file_mode) catch error {
    fail Stopped { message: "couldn't save the register: {error}" }
  }
}

// Passes every log through the filter, and returns how many lines were skipped.
fn read_logs(options: Options, edit filter: Filter) -> Int {
  proved require not filter.is_finished()
  claim if succeeds { result == warn.calls.size }
  claim if succeeds { print_rest.calls.size == 1 and filter.is_finished() }

  var skipped = 0
  if options.logs.is_empty() { skipped += read_log(none, "-", options.offsets, edit filter) }
  for log in options.logs {
    skipped += read_log(log.path(), log.text(), options.offsets, edit filter)
  }

  print_rest(edit filter)
  skipped
}

const output_lost = 101  // The exit code that Stet itself gives for that.

// Returns the exit code.
fn run(options: Options) -> u8 {
  claim if succeeds and result == 0 { warn never called }
  claim if succeeds { read_logs.calls.size == 1 and read_logs returned _ }

  // No log is read until the whole scan has been, and the filter starts with none of its tags out.
  claim before read_logs(_, filter) {
    any read_scan returned scanned {
      every tag in scanned {
        if filter.resumed().last_crossings.get(tag) is some(last) {
          last.direction is :entry or last.is_found
        }
      }
    }
  }

  // The exit code is only 0 or 1 if all the output has been written.
  claim if succeeds and result <= 1 { last Stdout.flush returned :done }
  claim before Console.print(_) { Stdout.flush never called }

  // The register is only saved once every log has been read, and all the output has been written.
  claim before Target.save(_, _) { read_logs returned _ and last Stdout.flush returned :done }

  // It has been saved just if that was asked for, and the exit code is 0 or 1.
  claim if Target.save returned _ { succeeds and result <= 1 }
  claim if succeeds and result <= 1 and options.save is not none { Target.save returned _ }

  // This comes before --resume is read, so that a save by another run can't slip in between them.
  target = find_target(options)
  var resumed = read_register(options.resume)
  resumed.tick_off(read_scan(options.found))
  var filter = Filter.new(options.settings(), read_inventory(options.items), resumed)
  skipped = read_logs(options, edit filter)
  if options.stock { print_stock(filter.stock(options.overdue)) }
  if skipped > 0 { warn("skipped {skipped.with_noun("line", "lines")}") }

  if Stdout.flush() is :failed(_) {
    unsaved = if target is none { "" } else { ", so the register wasn't saved" }
    warn("couldn't write the output{unsaved}")
    return output_lost
  }

  if target is some(file) { file.save(filter.register()) }
  if skipped == 0 { 0 } else { 1 }
}

fn main() -> u8 {
  // The exit code is only 0 if there was nothing to warn of.
  claim if result == 0 { warn never called }

  options = read_options() catch e { return cli.report(e) }
  run(options) catch stopped {
    warn(stopped.message)
    2
  }
}
