// The command line. The comments on Options are the text of --help.
import cli
import ./filter { Settings }
import ./offsets { Offsets }
import ./reads { Margin, Strength }
import ./tuning { Tuning, Wait }

const defaults = Tuning {}

type Span = Duration where it >= 0s, "can't be negative"

// Reduces tag reads at laundry doors to crossings and cartloads, and prints them as JSON Lines.
pub data Options {
  logs: List<cli.FileOrDash>,  // CSV of time, door, side, tag and rssi, oldest file first
  items: List<cli.File>,  // CSV of tag and type
  resume: cli.File? = none,  // carry on from this register
  save: cli.File? = none,  // write a register here, for a later run
  found: List<cli.File> = [],  // CSV of the tags on the shelves, to tick off in the register
  stock: Bool = false,  // end with what's overdue, and the counts of each type
  overdue: Span = 72h,  // an item that has been out this long, such as 3d, is overdue
  explain: Bool,  // also print the items that turned back or sat nearby
  offsets: Offsets = [],  // add DB to each read by that antenna
  strong: Strength = defaults.strong,  // the weakest signal that shows a tag is near an antenna
  margin: Margin = defaults.margin,  // the least difference in strength that isn't noise
  settle: Wait = defaults.settle,  // an item that's back sooner than this has turned back
  silence: Wait = defaults.silence,  // an item that isn't heard for this long has left the door
  cart_gap: Span = 2s,  // the longest gap between two items of one cartload
  max_delay: Span = 2s,  // how far out of order a read may be
} where found.is_empty() or resume is not none, "--found needs --resume"

Options is cli.Cli {
  logs as "LOG"
  resume as "--resume FILE"
  save as "--save FILE"
  found as "--found FILE"
  offsets as "--offset DOOR:SIDE:DB"
  strong as "--strong DBM"
  margin as "--margin DB"
}

// `cli.read` keeps the last use of an option that isn't a List. That's fine for a threshold, but it
// would drop a file. Before `--`, no value or operand can look like an option.
pub fn read_options() -> Options {
  options = cli.read<Options>("linen")
  words = Env.args()
  end = words.find_where(word => word == "--") else words.size
  names = words[..end].map(word => word.cut('=').0)
  if names.count(name => name == "--resume") > 1 {
    fail cli.invalid("linen", "--resume can't be given twice")
  }

  if names.count(name => name == "--save") > 1 {
    fail cli.invalid("linen", "--save can't be given twice")
  }

  options
}

pub fn Options.settings(self) -> Settings {
  tuning = Tuning { strong: @strong, margin: @margin, settle: @settle, silence: @silence }
  Settings { max_delay: @max_delay, tuning, cart_gap: @cart_gap, explains: @explain }
}
