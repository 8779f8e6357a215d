// Whole runs past an antenna that reads too low or too high: unsure visits, and --offset.
import server/scenarios { CommandResult, run_command, write_file }
import ./command { count_crossings, lone_crossing, one_exit }
import ./helpers { log_of, start }
import ./main { with_tool }
import ./reads { Decibels, Name, Read, Side }
import ./stretches { Stretch, reads_of }

// What the first antenna hears of a sheet that's wheeled past it, four times a second. The sheet is
// at the threshold after 20 of them, and the second antenna hears the same in reverse.
const wheeled_past: List<Int> = [
  -73, -72, -71, -70, -69, -68, -66, -65, -63, -62, -60, -58, -56, -54,
  -51, -50, -48, -48, -49, -51, -54, -57, -61, -63, -65, -66, -68, -70,
  -71, -72, -74, -75, -76, -77, -78, -79, -80, -81, -82, -83, -84,
]

// The trip's position at each step, from 0 to 40.
fn going_out() -> List<Int> { List.filled_by(41, step => step) }
fn coming_in() -> List<Int> { going_out().reversed() }
fn out_and_back() -> List<Int> { going_out()[..25] + going_out()[..24].reversed() }

// The antennas' reads are off by `errors`, inside and outside. Those below -77 are lost.
fn trip(
  door: Name,
  tag: Name,
  after: Duration,
  path: [Int],
  errors: (Int, Int) = (0, 0),
) -> List<Read> {
  var heard = List<Read>()
  for step, at in path {
    time = start() + after + 250ms * step
    levels = [wheeled_past[at] + errors.0, wheeled_past[40 - at] + errors.1]
    for side in Side.all {
      strength = Decibels(levels[Int(side)])
      if strength >= -77 { heard.push(Read { time, door, side, tag, strength }) }
    }
  }

  heard
}

const two_items = "tag,type\nS1,sheet\nT1,towel\n"

test "a sheet that goes out past a weak antenna is unsure, and one that turns back isn't"
    with scenarios {
  reads =
    trip("main", "S1", 0s, going_out(), (-12, 0)) + trip("main", "T1", 1m, out_and_back(), (-12, 0))
  stdout = `{"event":"unsure","start":"2027-01-07T08:00:01.750Z","end":"2027-01-07T08:00:10.250Z",`
    + `"door":"main","tag":"S1","type":"sheet","inside_reads":18,"outside_reads":34,`
    + `"direction":"exit","inside_best":-60,"outside_best":-48}`
    + "\n"
  with_tool(() => {
    write_file("items", two_items)
    expect run_command("--items items", input: log_of(reads)) == CommandResult { stdout }
  })
}

test "with --explain, an unsure visit gets that line alone, and other visits get theirs"
    with scenarios {
  parked = reads_of([Stretch(12s, -61, -66)], per_second: 2, from: start() + 1m)
  one_side = trip("main", "U1", 2m, going_out()).filter(read => read.side is :outside)
  reads = trip("main", "S1", 0s, out_and_back())
    + parked
    + one_side
    + trip("main", "T1", 3m, coming_in(), (0, -12))
  with_tool(() => {
    write_file("items", two_items)
    lines = run_command("--items items --explain", input: log_of(reads)).stdout.lines()
    expect lines.map(line => line.split('"').get(3))
      == ["turned_back", "sat_nearby", "sat_nearby", "unsure"]
    expect lines[3]
      == `{"event":"unsure","start":"2027-01-07T08:03:01.750Z","end":"2027-01-07T08:03:10.250Z",`
        + `"door":"main","tag":"T1","type":"towel","inside_reads":34,"outside_reads":18,`
        + `"direction":"entry","inside_best":-48,"outside_best":-60}`
  })
}

test "an offset finds the exit that a weak antenna lost" with scenarios {
  log = log_of(trip("main", "S1", 0s, going_out(), (-12, 0)))
  with_tool(() => {
    write_file("items", two_items)
    expect run_command("--items items --offset main:inside:12", input: log)
      == CommandResult { stdout: lone_crossing(1, 5500ms, "exit", kind: "sheet") }
  })
}

test "an offset is for one door, and an unsure entry doesn't count as a return" with scenarios {
  reads = trip("main", "S1", 0s, going_out())
    + trip("dock", "S1", 1m, coming_in(), (0, -15))
    + trip("main", "S1", 2m, going_out())
    + trip("bay:2", "S1", 3m, coming_in(), (15, 0))
  unsure = `{"event":"unsure","start":"2027-01-07T08:01:01.750Z","end":"2027-01-07T08:01:10.250Z",`
    + `"door":"dock","tag":"S1","type":"sheet","inside_reads":34,"outside_reads":14,`
    + `"direction":"entry","inside_best":-48,"outside_best":-63}`
    + "\n"
  stdout = lone_crossing(1, 5500ms, "exit", kind: "sheet")
    + unsure
    + lone_crossing(2, 2m + 5500ms, "exit", kind: "sheet", is_flagged: true)
    + lone_crossing(3, 3m + 5500ms, "entry", kind: "sheet", door: "bay:2")
  with_tool(() => {
    write_file("items", two_items)
    expect run_command("--items items --offset bay:2:inside:-15", input: log_of(reads))
      == CommandResult { stdout }
  })
}

test "an offset that's malformed, or is an antenna's second, stops the run" with scenarios {
  with_tool(() => {
    for offset in [
      "main:inside:12 --offset main:inside:3",
      "main:inside:3 --offset main:inside:3",
      "main:inside",
      "inside:3",
      ":inside:3",
      "main:left:3",
      "main:inside:",
      "main:inside:loud",
      "main:inside:nan",
      "main:inside:50.001",
      "main:inside:-50.001",
    ] {
      result = run_command("--offset {offset}", input: log_of(one_exit()))
      expect result.exit_code == 2 and result.stdout == "" and result.stderr.contains("--offset")
    }

    expect count_crossings("--offset main:inside:50 --offset dock:inside:-50", one_exit()) == 1
  })
}

type Thousandths = Decimal(3)
type Change = Int where -50_000 <= it <= 50_000  // In thousandths of a dB.

test "offsets give the same output as a log that was corrected" (
  inside: Change,
  outside: Change,
  errors: (Change, Change),
) with scenarios {
  changes = [Thousandths.units(inside), Thousandths.units(outside)]
  var raw = log_of([]), corrected = log_of([])
  for read in trip("a:b", "S1", 0s, going_out()) + trip("a", "S1", 1m, coming_in()) {
    error = if read.side is :inside { errors.0 } else { errors.1 }
    rssi = Thousandths.units(min(read.strength.units * 10 + error, 0))
    sum = if read.door == "a:b" { (rssi + changes[Int(read.side)]).clamp(-150, 0) } else { rssi }
    raw.add("{read.time},{read.door},{read.side.name},S1,{rssi}\n")
    corrected.add("{read.time},{read.door},{read.side.name},S1,{sum}\n")
  }

  with_tool(() => {
    write_file("raw", raw)
    offsets = "--offset a:b:inside:{changes[0]} --offset a:b:outside:{changes[1]}"
    expect run_command("--explain {offsets} raw") == run_command("--explain", input: corrected)
  })
}
