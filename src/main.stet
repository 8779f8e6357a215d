// The run: what it reads, prints and saves, in which order, and its exit code.
import cli
import ./filter { Filter }
import ./lists { read_inventory, read_scan }
import ./logs { print_rest, read_line, read_logs }
import ./options { Options, read_options }
import ./output { print_stock, warn }
import ./register_file { Target, find_target, read_register }

// Only these two feed the filter and print, and their claims tie the one to the other. The only
// other output is the stock.
claim never uses Filter.add except [read_line]
claim never uses Filter.finish except [print_rest]

claim never uses Stdout except [
  read_line,
  print_rest,
  print_stock,
  Stdout.flush,
  cli.read,
  cli.report,
]

// Nothing else writes a file, and the claims of `run` say when this does.
claim never uses files except [files.read, Target.save]
claim never uses Target.save except [run]

const output_lost = 101  // The exit code that Stet itself gives for that.

// Returns the exit code.
fn run(options: Options) -> u8 {
  claim if succeeds and result == 0 { warn never called }
  claim if succeeds { read_logs.calls.size == 1 and read_logs returned _ }

  // No log is read until the whole scan has been, and the filter starts with none of its tags out.
  claim before read_logs(_, filter) {
    any read_scan returned scanned {
      every tag in scanned {
        if filter.resumed().last_crossings.get(tag) is some(last) {
          last.direction is :entry or last.is_found
        }
      }
    }
  }

  // The exit code is only 0 or 1 if all the output has been written.
  claim if succeeds and result <= 1 { last Stdout.flush returned :done }
  claim before Console.print(_) { Stdout.flush never called }

  // The register is only saved once every log has been read, and all the output has been written.
  claim before Target.save(_, _) { read_logs returned _ and last Stdout.flush returned :done }

  // It has been saved just if that was asked for, and the exit code is 0 or 1.
  claim if Target.save returned _ { succeeds and result <= 1 }
  claim if succeeds and result <= 1 and options.save is not none { Target.save returned _ }

  // This comes before --resume is read, so that a save by another run can't slip in between them.
  target = find_target(options)
  var resumed = read_register(options.resume)
  resumed.tick_off(read_scan(options.found))
  var filter = Filter.new(options.settings(), read_inventory(options.items), resumed)
  skipped = read_logs(options, edit filter)
  if options.stock { print_stock(filter.stock(options.overdue)) }
  if skipped > 0 { warn("skipped {skipped.with_noun("line", "lines")}") }

  if Stdout.flush() is :failed(_) {
    unsaved = if target is none { "" } else { ", so the register wasn't saved" }
    warn("couldn't write the output{unsaved}")
    return output_lost
  }

  if target is some(file) { file.save(filter.register()) }
  if skipped == 0 { 0 } else { 1 }
}

fn main() -> u8 {
  // The exit code is only 0 if there was nothing to warn of.
  claim if result == 0 { warn never called }

  options = read_options() catch e { return cli.report(e) }
  run(options) catch stopped {
    warn(stopped.message)
    2
  }
}
