// Opens the register that --resume names, and saves one where --save says.
import cli
import file_changes { Snapshot }
import io
import ./options { Options }
import ./output { Stopped }
import ./register { Register }

fn decode_register(file: cli.File, contents: [u8]) -> Register {
  Register.decode(contents) else fail Stopped {
    message: "{file.text()}: this isn't a register, or is cut short or damaged",
  }
}

pub fn read_register(named: cli.File?) -> Register {
  file = named else return Register {}
  contents = io.read(file.path()) catch error { fail Stopped { message: "{error}" } }
  decode_register(file, contents)
}

// The file that --save names, and what it held when the run began.
pub type Target { file: cli.File, seen: Snapshot }

fn look_at(path: Path) -> Snapshot {
  // Reading a pipe or a device might never end.
  if io.stat(path) is some(stat) and stat.kind is not :file { fail io.error(path, :not_file) }
  file_changes.snapshot(path)
}

// Stops the run unless the file is missing, or is a register and this run carries one on.
pub fn find_target(options: Options) -> Target? {
  claim if succeeds { (result is none) == (options.save is none) }

  file = try options.save
  seen = look_at(file.path()) catch error { fail Stopped { message: "{error}" } }
  if seen.bytes is some(contents) {
    _ = decode_register(file, contents)
    if options.resume is none {
      fail Stopped { message: "{file.text()}: a register can't be replaced without --resume" }
    }
  }

  Target { file, seen }
}

const file_mode = 0o666  // Less the umask. Without it, only its owner could read a new register.

// Fails if another run has saved there in the meantime, since its crossings would be lost.
pub fn Target.save(self, register: Register) {
  @seen.replace_if_unchanged(@file.path(), register.encode(), mode: file_mode) catch error {
    fail Stopped { message: "couldn't save the register: {error}" }
  }
}
