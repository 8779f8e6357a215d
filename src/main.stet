// The command: its options, its files and its exit codes.
import cli
import file_changes { Snapshot }
import io
import ./filter { Filter }
import ./lists { read_inventory, read_scan }
import ./logs { print_rest, read_line, read_logs }
import ./options { Options, read_options }
import ./output { Stopped, print_stock, warn }
import ./register { Register }

// Only these two feed the filter and print, and their claims tie the one to the other. The only
// other output is the stock.
claim never uses Filter.add except [read_line]
claim never uses Filter.finish except [print_rest]

claim never uses Stdout except [
  read_line,
  print_rest,
  print_stock,
  Stdout.flush,
  cli.read,
  cli.report,
]

// Nothing else writes a file, and the claims of `run` say when this does.
claim never uses files except [files.read, Target.save]
claim never uses Target.save except [run]

fn decode_register(file: cli.File, contents: [u8]) -> Register {
  Register.decode(contents) else fail Stopped {
    message: "{file.text()}: this isn't a register, or is cut short or damaged",
  }
}

fn read_register(named: cli.File?) -> Register {
  file = named else return Register {}
  contents = io.read(file.path()) catch error { fail Stopped { message: "{error}" } }
  decode_register(file, contents)
}

// The file that --save names, and what it held when the run began.
data Target { file: cli.File, seen: Snapshot }

fn look_at(path: Path) -> Snapshot {
  // Reading a pipe or a device might never end.
  if io.stat(path) is some(stat) and stat.kind is not :file { fail io.error(path, :not_file) }
  file_changes.snapshot(path)
}

// Stops the run unless the file is missing, or is a register and this run carries one on.
fn find_target(options: Options) -> Target? {
  claim if succeeds { (result is none) == (options.save is none) }

  file = try options.save
  seen = look_at(file.path()) catch error { fail Stopped { message: "{error}" } }
  if seen.bytes is some(contents) {
    _ = decode_register(file, contents)
    if options.resume is none {
      fail Stopped { message: "{file.text()}: a register can't be replaced without --resume" }
    }
  }

  Target { file, seen }
}

const file_mode = 0o666  // Less the umask. Without it, only its owner could read a new register.

// Fails if another run has saved there in the meantime, since its crossings would be lost.
fn Target.save(self, register: Register) {
  @seen.replace_if_unchanged(@file.path(), register.encode(), mode: file_mode) catch error {
    fail Stopped { message: "couldn't save the register: {error}" }
  }
}

const output_lost = 101  // The exit code that Stet itself gives for that.

// Returns the exit code.
fn run(options: Options) -> u8 {
  claim if succeeds and result == 0 { warn never called }
  claim if succeeds { read_logs.calls.size == 1 and read_logs returned _ }

  // No log is read until the whole scan has been, and the filter starts with none of its tags out.
  claim before read_logs(_, filter) {
    any read_scan returned scanned {
      every tag in scanned {
        if filter.resumed().last_crossings.get(tag) is some(last) {
          last.direction is :entry or last.is_found
        }
      }
    }
  }

  // The exit code is only 0 or 1 if all the output has been written.
  claim if succeeds and result <= 1 { last Stdout.flush returned :done }
  claim before Console.print(_) { Stdout.flush never called }

  // The register is only saved once every log has been read, and all the output has been written.
  claim before Target.save(_, _) { read_logs returned _ and last Stdout.flush returned :done }

  // It has been saved just if that was asked for, and the exit code is 0 or 1.
  claim if Target.save returned _ { succeeds and result <= 1 }
  claim if succeeds and result <= 1 and options.save is not none { Target.save returned _ }

  // This comes before --resume is read, so that a save by another run can't slip in between them.
  target = find_target(options)
  var resumed = read_register(options.resume)
  resumed.tick_off(read_scan(options.found))
  var filter = Filter.new(options.settings(), read_inventory(options.items), resumed)
  skipped = read_logs(options, edit filter)
  if options.stock { print_stock(filter.stock(options.overdue)) }
  if skipped > 0 { warn("skipped {skipped.with_noun("line", "lines")}") }

  if Stdout.flush() is :failed(_) {
    unsaved = if target is none { "" } else { ", so the register wasn't saved" }
    warn("couldn't write the output{unsaved}")
    return output_lost
  }

  if target is some(file) { file.save(filter.register()) }
  if skipped == 0 { 0 } else { 1 }
}

fn main() -> u8 {
  // The exit code is only 0 if there was nothing to warn of.
  claim if result == 0 { warn never called }

  options = read_options() catch e { return cli.report(e) }
  run(options) catch stopped {
    warn(stopped.message)
    2
  }
}
