// Several days' runs, each of which carries on from the last one's register.
import server/scenarios { CommandResult, read_file_bytes, run_command, write_file }
import ./command {
  expect_lines, expect_refused, log_in_order, next_day_exit, next_day_output, one_exit,
  one_exit_output, save_one_exit,
}
import ./helpers { Errand, Few, log_of, slip_through, start, walk_through }
import ./main { with_tool }
import ./reads { Name, Read }

const thursday_lines: List<Text> = [
  `{"event":"crossing","cartload":1,"time":"2027-01-07T08:00:02.500Z","door":"main","direction":"exit","tag":"S1","type":"sheet","missed_return":false}`,
  `{"event":"crossing","cartload":1,"time":"2027-01-07T08:00:02.500Z","door":"main","direction":"exit","tag":"S2","type":"sheet","missed_return":false}`,
  `{"event":"crossing","cartload":1,"time":"2027-01-07T08:00:02.500Z","door":"main","direction":"exit","tag":"T1","type":"towel","missed_return":false}`,
  `{"event":"crossing","cartload":1,"time":"2027-01-07T08:00:02.500Z","door":"main","direction":"exit","tag":"T2","type":"towel","missed_return":false}`,
  `{"event":"crossing","cartload":1,"time":"2027-01-07T08:00:02.750Z","door":"main","direction":"exit","tag":"S3","type":"sheet","missed_return":false}`,
  `{"event":"cartload","cartload":1,"start":"2027-01-07T08:00:02.500Z","end":"2027-01-07T08:00:02.750Z","door":"main","direction":"exit","items":5,"counts":{"sheet":3,"towel":2}}`,
  `{"event":"stock","time":"2027-01-07T08:00:31.000Z","type":"robe","in":0,"out":0,"overdue":0,"unseen":1}`,
  `{"event":"stock","time":"2027-01-07T08:00:31.000Z","type":"sheet","in":0,"out":3,"overdue":0,"unseen":1}`,
  `{"event":"stock","time":"2027-01-07T08:00:31.000Z","type":"towel","in":0,"out":2,"overdue":0,"unseen":0}`,
]

const sunday_lines: List<Text> = [
  `{"event":"crossing","cartload":2,"time":"2027-01-10T07:00:02.500Z","door":"main","direction":"exit","tag":"S1","type":"sheet","missed_return":true}`,
  `{"event":"cartload","cartload":2,"start":"2027-01-10T07:00:02.500Z","end":"2027-01-10T07:00:02.500Z","door":"main","direction":"exit","items":1,"counts":{"sheet":1}}`,
  `{"event":"crossing","cartload":3,"time":"2027-01-10T07:01:02.500Z","door":"main","direction":"entry","tag":"T1","type":"towel","missed_return":false}`,
  `{"event":"cartload","cartload":3,"start":"2027-01-10T07:01:02.500Z","end":"2027-01-10T07:01:02.500Z","door":"main","direction":"entry","items":1,"counts":{"towel":1}}`,
  `{"event":"unsure","start":"2027-01-10T07:02:00.000Z","end":"2027-01-10T07:02:04.000Z","door":"dock","tag":"S2","type":"sheet","inside_reads":8,"outside_reads":8,"direction":"entry","inside_best":-50,"outside_best":-70}`,
  `{"event":"overdue","since":"2027-01-07T08:00:02.500Z","door":"main","tag":"S2","type":"sheet","maybe_back":true}`,
  `{"event":"overdue","since":"2027-01-07T08:00:02.500Z","door":"main","tag":"T2","type":"towel","maybe_back":false}`,
  `{"event":"stock","time":"2027-01-10T08:00:02.500Z","type":"robe","in":0,"out":0,"overdue":0,"unseen":1}`,
  `{"event":"stock","time":"2027-01-10T08:00:02.500Z","type":"sheet","in":0,"out":3,"overdue":1,"unseen":1}`,
  `{"event":"stock","time":"2027-01-10T08:00:02.500Z","type":"towel","in":1,"out":1,"overdue":1,"unseen":0}`,
]

const retyped_lines: List<Text> = [
  `{"event":"overdue","since":"2027-01-07T08:00:02.500Z","door":"main","tag":"S2","type":"duvet cover","maybe_back":true}`,
  `{"event":"overdue","since":"2027-01-07T08:00:02.500Z","door":"main","tag":"T2","type":"unknown","maybe_back":false}`,
  `{"event":"overdue","since":"2027-01-07T08:00:02.750Z","door":"main","tag":"S3","type":"unknown","maybe_back":false}`,
  `{"event":"overdue","since":"2027-01-10T07:00:02.500Z","door":"main","tag":"S1","type":"unknown","maybe_back":false}`,
  `{"event":"stock","time":"2027-01-10T08:00:02.500Z","type":"duvet cover","in":0,"out":1,"overdue":1,"unseen":0}`,
  `{"event":"stock","time":"2027-01-10T08:00:02.500Z","type":"unknown","in":1,"out":3,"overdue":3,"unseen":0}`,
]

const corrected_lines: List<Text> = [
  `{"event":"crossing","cartload":2,"time":"2027-01-10T07:00:02.500Z","door":"main","direction":"exit","tag":"S1","type":"sheet","missed_return":true}`,
  `{"event":"cartload","cartload":2,"start":"2027-01-10T07:00:02.500Z","end":"2027-01-10T07:00:02.500Z","door":"main","direction":"exit","items":1,"counts":{"sheet":1}}`,
  `{"event":"crossing","cartload":3,"time":"2027-01-10T07:01:02.500Z","door":"main","direction":"entry","tag":"T1","type":"towel","missed_return":false}`,
  `{"event":"cartload","cartload":3,"start":"2027-01-10T07:01:02.500Z","end":"2027-01-10T07:01:02.500Z","door":"main","direction":"entry","items":1,"counts":{"towel":1}}`,
  `{"event":"crossing","cartload":4,"time":"2027-01-10T07:02:02.500Z","door":"dock","direction":"entry","tag":"S2","type":"sheet","missed_return":false}`,
  `{"event":"cartload","cartload":4,"start":"2027-01-10T07:02:02.500Z","end":"2027-01-10T07:02:02.500Z","door":"dock","direction":"entry","items":1,"counts":{"sheet":1}}`,
]

const monday_lines: List<Text> = [
  `{"event":"crossing","cartload":5,"time":"2027-01-11T08:00:02.500Z","door":"main","direction":"exit","tag":"S2","type":"sheet","missed_return":false}`,
  `{"event":"crossing","cartload":5,"time":"2027-01-11T08:00:02.750Z","door":"main","direction":"exit","tag":"T2","type":"towel","missed_return":true}`,
  `{"event":"cartload","cartload":5,"start":"2027-01-11T08:00:02.500Z","end":"2027-01-11T08:00:02.750Z","door":"main","direction":"exit","items":2,"counts":{"sheet":1,"towel":1}}`,
  `{"event":"overdue","since":"2027-01-07T08:00:02.750Z","door":"main","tag":"S3","type":"sheet","maybe_back":false}`,
  `{"event":"stock","time":"2027-01-11T08:00:04.000Z","type":"robe","in":0,"out":0,"overdue":0,"unseen":1}`,
  `{"event":"stock","time":"2027-01-11T08:00:04.000Z","type":"sheet","in":0,"out":3,"overdue":1,"unseen":1}`,
  `{"event":"stock","time":"2027-01-11T08:00:04.000Z","type":"towel","in":1,"out":1,"overdue":0,"unseen":0}`,
]

fn passing_read(tag: Name, time: Moment) -> Read {
  Read { time, door: "main", side: :inside, tag, strength: -60 }
}

test "a few days of the daily routine, in which one is done again with an offset" with scenarios {
  cart: List<Name> = ["S1", "S2", "T1", "T2"]
  thursday = log_in_order(
    cart.flat_map(tag => walk_through("main", tag, :inside, 0s))
      + walk_through("main", "S3", :inside, 250ms)
      + [
        passing_read("R1", start() + 30s),
        passing_read("X9", start() + 31s),
        passing_read("X9", start() + 32s),
      ]
  )

  sunday_clock = start() + 72h + 2500ms
  sunday = log_of(
    walk_through("main", "S1", :inside, 71h)
      + walk_through("main", "T1", :outside, 71h + 1m)
      + slip_through("dock", "S2", :outside, 71h + 2m)
      + [passing_read("R1", sunday_clock), passing_read("R1", sunday_clock + 500ms)]
  )

  monday = log_in_order(
    walk_through("main", "S2", :inside, 96h)
      + walk_through("main", "T2", :inside, 96h + 250ms)
      + [passing_read("R1", sunday_clock), passing_read("R1", start() + 24h * 365)]
  )

  with_tool(() => {
    write_file(
      "items",
      "tag,type\nS1,sheet\nS2,sheet\nS3,sheet\nS4,sheet\nT1,towel\nT2,towel\nR1,robe\n",
    )
    write_file("new", "tag,type\nS2,duvet cover\n")
    expect_lines("--items items --save thursday --stock", thursday, thursday_lines)
    expect_lines("--items items --resume thursday --save sunday --stock", sunday, sunday_lines)
    expect_lines("--items items --resume sunday --save sunday --stock", sunday, [], exit_code: 2)
    expect_lines("--items items --save sunday", monday, [], exit_code: 2)
    expect_lines("--items new --resume sunday --stock --overdue 0s", "", retyped_lines)
    expect_lines(
      "--items items --resume thursday --save sunday --offset dock:outside:20",
      sunday,
      corrected_lines,
    )
    expect_lines(
      "--items items --resume sunday --save sunday --stock",
      monday,
      monday_lines,
      exit_code: 1,
    )
    expect_refused("--resume items --save fresh --stock", "items")
  })
}

test "the stock needs no register or clock, and doesn't change what's saved" with scenarios {
  with_tool(() => {
    write_file("items", "tag,type\nS1,sheet\n")
    line = `{"event":"stock","time":null,"type":"sheet","in":0,"out":0,"overdue":0,"unseen":1}`
    expect_lines("--items items --stock", each("", log_of(one_exit()[..1])), [line])
    expect_lines("--stock", "", [])
    expect_lines("--stock --overdue=-1s", "", [], exit_code: 2)
    expect run_command("--overdue 0s", input: log_of(one_exit()))
      == CommandResult { stdout: one_exit_output() }

    save_one_exit("plain")
    expect run_command("--items items --stock --save counted", input: log_of(one_exit())).exit_code
      == 0
    expect read_file_bytes("counted") == read_file_bytes("plain")
  })
}

const before_scan_lines: List<Text> = [
  `{"event":"crossing","cartload":1,"time":"2027-01-07T08:00:02.500Z","door":"main","direction":"exit","tag":"S1","type":"sheet","missed_return":false}`,
  `{"event":"crossing","cartload":1,"time":"2027-01-07T08:00:02.750Z","door":"main","direction":"exit","tag":"S2","type":"sheet","missed_return":false}`,
  `{"event":"crossing","cartload":1,"time":"2027-01-07T08:00:03.000Z","door":"main","direction":"exit","tag":"X9","type":"unknown","missed_return":false}`,
  `{"event":"cartload","cartload":1,"start":"2027-01-07T08:00:02.500Z","end":"2027-01-07T08:00:03.000Z","door":"main","direction":"exit","items":3,"counts":{"sheet":2,"unknown":1}}`,
  `{"event":"crossing","cartload":2,"time":"2027-01-10T08:00:02.500Z","door":"main","direction":"entry","tag":"T2","type":"towel","missed_return":false}`,
  `{"event":"cartload","cartload":2,"start":"2027-01-10T08:00:02.500Z","end":"2027-01-10T08:00:02.500Z","door":"main","direction":"entry","items":1,"counts":{"towel":1}}`,
  `{"event":"crossing","cartload":3,"time":"2027-01-11T08:00:02.500Z","door":"main","direction":"exit","tag":"T1","type":"towel","missed_return":false}`,
  `{"event":"cartload","cartload":3,"start":"2027-01-11T08:00:02.500Z","end":"2027-01-11T08:00:02.500Z","door":"main","direction":"exit","items":1,"counts":{"towel":1}}`,
  `{"event":"overdue","since":"2027-01-07T08:00:02.500Z","door":"main","tag":"S1","type":"sheet","maybe_back":false}`,
  `{"event":"overdue","since":"2027-01-07T08:00:02.750Z","door":"main","tag":"S2","type":"sheet","maybe_back":false}`,
  `{"event":"overdue","since":"2027-01-07T08:00:03.000Z","door":"main","tag":"X9","type":"unknown","maybe_back":false}`,
  `{"event":"stock","time":"2027-01-11T08:00:03.500Z","type":"sheet","in":0,"out":2,"overdue":2,"unseen":1}`,
  `{"event":"stock","time":"2027-01-11T08:00:03.500Z","type":"towel","in":1,"out":1,"overdue":0,"unseen":1}`,
  `{"event":"stock","time":"2027-01-11T08:00:03.500Z","type":"unknown","in":0,"out":1,"overdue":1,"unseen":0}`,
]

const scan_lines: List<Text> = [
  `{"event":"overdue","since":"2027-01-07T08:00:02.750Z","door":"main","tag":"S2","type":"sheet","maybe_back":false}`,
  `{"event":"stock","time":"2027-01-11T08:00:03.500Z","type":"sheet","in":1,"out":1,"overdue":1,"unseen":1}`,
  `{"event":"stock","time":"2027-01-11T08:00:03.500Z","type":"towel","in":2,"out":0,"overdue":0,"unseen":1}`,
  `{"event":"stock","time":"2027-01-11T08:00:03.500Z","type":"unknown","in":1,"out":0,"overdue":0,"unseen":0}`,
]

const after_scan_lines: List<Text> = [
  `{"event":"crossing","cartload":4,"time":"2027-01-15T08:00:02.500Z","door":"main","direction":"entry","tag":"S3","type":"sheet","missed_return":false}`,
  `{"event":"cartload","cartload":4,"start":"2027-01-15T08:00:02.500Z","end":"2027-01-15T08:00:02.500Z","door":"main","direction":"entry","items":1,"counts":{"sheet":1}}`,
  `{"event":"overdue","since":"2027-01-07T08:00:02.750Z","door":"main","tag":"S2","type":"sheet","maybe_back":false}`,
  `{"event":"stock","time":"2027-01-15T08:00:03.500Z","type":"sheet","in":2,"out":1,"overdue":1,"unseen":0}`,
  `{"event":"stock","time":"2027-01-15T08:00:03.500Z","type":"towel","in":2,"out":0,"overdue":0,"unseen":1}`,
  `{"event":"stock","time":"2027-01-15T08:00:03.500Z","type":"unknown","in":1,"out":0,"overdue":0,"unseen":0}`,
]

const late_scan_lines: List<Text> = [
  `{"event":"crossing","cartload":5,"time":"2027-01-16T08:00:02.500Z","door":"main","direction":"exit","tag":"T2","type":"towel","missed_return":false}`,
  `{"event":"cartload","cartload":5,"start":"2027-01-16T08:00:02.500Z","end":"2027-01-16T08:00:02.500Z","door":"main","direction":"exit","items":1,"counts":{"towel":1}}`,
  `{"event":"overdue","since":"2027-01-16T08:00:02.500Z","door":"main","tag":"T2","type":"towel","maybe_back":false}`,
  `{"event":"stock","time":"2027-01-16T08:00:03.500Z","type":"sheet","in":3,"out":0,"overdue":0,"unseen":0}`,
  `{"event":"stock","time":"2027-01-16T08:00:03.500Z","type":"towel","in":1,"out":1,"overdue":1,"unseen":1}`,
  `{"event":"stock","time":"2027-01-16T08:00:03.500Z","type":"unknown","in":1,"out":0,"overdue":0,"unseen":0}`,
]

const left_again_lines: List<Text> = [
  `{"event":"crossing","cartload":5,"time":"2027-01-16T08:00:02.500Z","door":"main","direction":"entry","tag":"S1","type":"sheet","missed_return":false}`,
  `{"event":"cartload","cartload":5,"start":"2027-01-16T08:00:02.500Z","end":"2027-01-16T08:00:02.500Z","door":"main","direction":"entry","items":1,"counts":{"sheet":1}}`,
  `{"event":"crossing","cartload":6,"time":"2027-01-17T08:00:02.500Z","door":"dock","direction":"exit","tag":"S1","type":"sheet","missed_return":false}`,
  `{"event":"cartload","cartload":6,"start":"2027-01-17T08:00:02.500Z","end":"2027-01-17T08:00:02.500Z","door":"dock","direction":"exit","items":1,"counts":{"sheet":1}}`,
  `{"event":"overdue","since":"2027-01-07T08:00:02.750Z","door":"main","tag":"S2","type":"sheet","maybe_back":false}`,
  `{"event":"overdue","since":"2027-01-17T08:00:02.500Z","door":"dock","tag":"S1","type":"sheet","maybe_back":false}`,
  `{"event":"stock","time":"2027-01-17T08:00:03.500Z","type":"sheet","in":1,"out":2,"overdue":2,"unseen":0}`,
  `{"event":"stock","time":"2027-01-17T08:00:03.500Z","type":"towel","in":2,"out":0,"overdue":0,"unseen":1}`,
  `{"event":"stock","time":"2027-01-17T08:00:03.500Z","type":"unknown","in":1,"out":0,"overdue":0,"unseen":0}`,
]

test "a few days in which the shelves are scanned" with scenarios {
  first_days = log_in_order(
    walk_through("main", "S1", :inside, 0s)
      + walk_through("main", "S2", :inside, 250ms)
      + walk_through("main", "X9", :inside, 500ms)
      + walk_through("main", "T2", :outside, 72h)
      + walk_through("main", "T1", :inside, 96h)
  )

  with_tool(() => {
    write_file("items", "tag,type\nS1,sheet\nS2,sheet\nS3,sheet\nT1,towel\nT2,towel\nT3,towel\n")
    write_file("scan", "shelf,Tag\nA,S1\nA,S1\n\nB, T1 \nB,T2\nB,T3\nC,X9\nC,Z0\n")
    write_file("late", "tag\nT2\nS2\n")
    write_file("empty", "")
    write_file("bad", "tag,shelf\nS2,A\n,B\n")
    expect_lines("--items items --save a --stock", first_days, before_scan_lines)
    expect_lines("--items items --resume a --save b --found scan --stock", "", scan_lines)
    expect_lines(
      "--items items --resume b --save c --stock",
      log_of(walk_through("main", "S3", :outside, 24h * 8)),
      after_scan_lines,
    )
    expect_lines(
      "--items items --resume c --found late --stock --overdue 0s",
      log_of(walk_through("main", "T2", :inside, 24h * 9)),
      late_scan_lines,
    )
    expect_lines(
      "--items items --resume c --found empty --stock --overdue 0s",
      log_of(
        walk_through("main", "S1", :outside, 24h * 9)
          + walk_through("dock", "S1", :inside, 24h * 10)
      ),
      left_again_lines,
    )
    expect_lines("--items items --resume c --save c --found bad --stock", "", [], exit_code: 2)
    expect_lines("--items items --resume c --stock", "", after_scan_lines[2..])
  })
}

test "a found sheet that leaves is out again, and is flagged, since no door saw it come back"
    with scenarios {
  with_tool(() => {
    save_one_exit("kept")
    write_file("scan", "\u{feff}tag\r\nA1\r\n")
    expect run_command("--resume kept --save ticked --found scan") == CommandResult {}

    stock = `{"event":"stock","time":"2027-01-08T08:00:03.500Z","type":"unknown",`
      + `"in":0,"out":1,"overdue":0,"unseen":0}`
    for arguments in ["--resume kept --found scan", "--resume ticked"] {
      expect run_command("{arguments} --stock", input: next_day_exit())
        == CommandResult { stdout: "{next_day_output()}{stock}\n" }
    }
  })
}

const cart_gap_lines: List<Text> = [
  `{"event":"crossing","cartload":1,"time":"2027-01-07T08:00:02.500Z","door":"main","direction":"exit","tag":"S1","type":"sheet","missed_return":false}`,
  `{"event":"crossing","cartload":1,"time":"2027-01-07T08:00:04.500Z","door":"main","direction":"exit","tag":"T1","type":"towel","missed_return":false}`,
  `{"event":"cartload","cartload":1,"start":"2027-01-07T08:00:02.500Z","end":"2027-01-07T08:00:04.500Z","door":"main","direction":"exit","items":2,"counts":{"sheet":1,"towel":1}}`,
  `{"event":"crossing","cartload":2,"time":"2027-01-07T08:00:06.750Z","door":"main","direction":"exit","tag":"S2","type":"sheet","missed_return":false}`,
  `{"event":"cartload","cartload":2,"start":"2027-01-07T08:00:06.750Z","end":"2027-01-07T08:00:06.750Z","door":"main","direction":"exit","items":1,"counts":{"sheet":1}}`,
]

const half_found_lines: List<Text> = [
  `{"event":"crossing","cartload":3,"time":"2027-01-08T08:00:02.500Z","door":"main","direction":"exit","tag":"S1","type":"sheet","missed_return":true}`,
  `{"event":"cartload","cartload":3,"start":"2027-01-08T08:00:02.500Z","end":"2027-01-08T08:00:02.500Z","door":"main","direction":"exit","items":1,"counts":{"sheet":1}}`,
  `{"event":"stock","time":"2027-01-08T08:00:03.500Z","type":"sheet","in":0,"out":2,"overdue":0,"unseen":0}`,
  `{"event":"stock","time":"2027-01-08T08:00:03.500Z","type":"towel","in":1,"out":0,"overdue":0,"unseen":0}`,
]

test "items just --cart-gap apart are one cartload, and of two that are found, one may leave again"
    with scenarios {
  first_day = log_in_order(
    walk_through("main", "S1", :inside, 0s)
      + walk_through("main", "T1", :inside, 2s)
      + walk_through("main", "S2", :inside, 4250ms)
  )

  second_day = log_of(walk_through("main", "S1", :inside, 24h))
  with_tool(() => {
    write_file("items", "tag,type\nS1,sheet\nS2,sheet\nT1,towel\n")
    write_file("scan", "tag\nS1\nT1\n")
    expect_lines("--items items --save a", first_day, cart_gap_lines)
    expect_lines("--items items --resume a --found scan --stock", second_day, half_found_lines)
  })
}

fn last_crossing_of(tag: Int, errands: [Errand]) -> Int? {
  errands.find_last_where(errand => errand.tag == tag and not errand.is_unsure)
}

const model_items = "tag,type\nT0,towel\nT1,sheet\nT2,towel\n"

// The report after these errands, a minute apart, worked out from all of them with no register.
fn slow_stock(errands: [Errand], limit: Duration) -> List<Text> {
  clock = start() + 1m * (errands.size - 1) + 3500ms
  kinds = ["towel", "sheet", "towel", "unknown"]
  var lines = List<Text>(), counted = List<Text>()
  for at, errand in errands {
    if last_crossing_of(errand.tag, errands) != at { continue }
    (kind, since) = (kinds[errand.tag], start() + 1m * at + 2500ms)
    is_found = errands[at + 1..].any(later => later.begins_a_run and later.scan.has(errand.tag))
    is_out = errand.from is :inside and not is_found
    counted.push("{kind} {if is_out { "out" } else { "in" }}")
    if not is_out or since + limit > clock { continue }

    counted.push("{kind} overdue")
    maybe_back = errands[at + 1..].any(later => later.tag == errand.tag and later.from is :outside)
    lines.push(
      `{"event":"overdue",`
        + "\"since\":\"{since}\",\"door\":\"{errand.door()}\","
        + "\"tag\":\"T{errand.tag}\",\"type\":\"{kind}\",\"maybe_back\":{maybe_back}}"
    )
  }

  for tag in 0..3 {
    if last_crossing_of(tag, errands) is none { counted.push("{kinds[tag]} unseen") }
  }

  for kind in ["sheet", "towel", "unknown"] {
    if not counted.any(entry => entry.starts_with(kind)) { continue }
    counts = ["in", "out", "overdue", "unseen"].map(state => {
      "\"{state}\":{counted.count(entry => entry == "{kind} {state}")}"
    })

    lines.push(`{"event":"stock",` + "\"time\":\"{clock}\",\"type\":\"{kind}\",{counts.join(",")}}")
  }

  lines
}

test "each run's flags and stock match a slow model of all the runs so far" (
  errands: List<Errand>,
  minutes: Few,
) with scenarios {
  limit = 1m * minutes + 1s  // An exit is a second before its errand's last two reads.
  with_tool(() => {
    write_file("items", model_items)
    expect run_command("--save kept") == CommandResult {}
    var reads = List<Read>(), flags = List<Bool>(), found = ""
    for at, errand in errands {
      if errand.begins_a_run {
        write_file("scan", "tag\n" + errand.scan.map(tag => "T{tag}\n").join(""))
        found = if errand.scan.is_empty() { "" } else { " --found scan" }
      }

      reads.append(errand.reads(minute: at))
      if not errand.is_unsure {
        was_out = last_crossing_of(errand.tag, errands[..at]) is some(last)
          and errands[last].from is :inside
        flags.push(was_out and errand.from is :inside)
      }

      if errands.get(at + 1) is some(next) and not next.begins_a_run { continue }
      arguments = "--items items --resume kept --save kept --stock --overdue {limit}{found}"
      result = run_command(arguments, input: log_of(reads))
      lines = result.stdout.lines().map(line => "{line}")
      expected = slow_stock(errands[..at + 1], limit)
      expect result.exit_code == 0 and lines.last_items(expected.size) == expected
      expect lines.count(line => line.contains("overdue")) == expected.size
      expect lines.filter(line => line.contains("crossing")).map(line => line.contains("true"))
        == flags
      reads.clear()
      flags.clear()
    }
  })
}
