import server/scenarios { CommandResult, read_file_bytes, run_command, write_file }
import ./command {
  expect_lines, expect_refused, log_in_order, next_day_exit, one_exit, save_one_exit,
}
import ./helpers { Few, UpToSix, log_of, walk_through }
import ./main { with_tool }

test "a crossing has its type from the inventory, which has to be right" with scenarios {
  with_tool(() => {
    write_file("log", log_of(one_exit()))
    write_file("items", "tag,type\nA1,\"sheet, 80\"\"\"\n")
    expect run_command("--items items log").stdout.contains(`"type":"sheet, 80\""`)

    write_file("items", "tag,type\nA1,sheet\nA1,towel\n")
    expect run_command("--items items log") == CommandResult {
      exit_code: 2,
      stderr: "linen: items:3: this tag is already listed with another type\n",
    }
  })
}

test "a blank tag or type in --items stops the run" with scenarios {
  (row, column) = each((",C3", "type"), ("sheet,", "tag"))
  with_tool(() => {
    write_file("items", "type,tag\nsheet,A1\n{row}\n")
    expect run_command("--items items --stock")
      == CommandResult { exit_code: 2, stderr: "linen: items:3: the {column} is blank\n" }
  })
}

test "with no log, listed linen is unseen, unless two files give a tag two types" with scenarios {
  with_tool(() => {
    write_file("items", "tag,type\nS1,sheet\nS2,sheet\nT1,towel\n")
    expect_lines("--items items --stock", "", [
      `{"event":"stock","time":null,"type":"sheet","in":0,"out":0,"overdue":0,"unseen":2}`,
      `{"event":"stock","time":null,"type":"towel","in":0,"out":0,"overdue":0,"unseen":1}`,
    ])

    write_file("robes", "tag,type\nR1,robe\nS2,robe\n")
    expect_refused("--items items --items robes --stock", "robes")
  })
}

test "--found needs --resume, and a list that's right in every line" with scenarios {
  with_tool(() => {
    save_one_exit("kept")
    before = read_file_bytes("kept")
    arguments = "--resume kept --save kept --found scan --stock"
    expect_refused(arguments, "scan")
    for contents in [
      "A1\n",
      "tag,Tag\nA1,A1\n",
      "tag,shelf\nA1,A\n,B\n",
      "tag\nA1\nB2,B\n",
      "tag\nA1\n\"B2\n",
      "tag\nA1\n{"x".repeat(1 << 20)}\n",
    ] {
      write_file("scan", contents)
      expect_refused(arguments, "scan")
    }

    expect read_file_bytes("kept") == before

    write_file("scan", "tag\nA1\n")
    result = run_command("--found scan --stock", input: next_day_exit())
    expect result.exit_code == 2 and result.stdout == "" and result.stderr.contains("--resume")
  })
}

// Saves a register in which S1, S2 and S3 are overdue, and T1 has just left.
fn save_four_exits(file: Str) {
  sheets: List<Name> = ["S1", "S2", "S3"]
  reads = sheets.flat_map(tag => walk_through("main", tag, :inside, 0s))
    + walk_through("main", "T1", :inside, 96h)
  expect run_command("--save {file}", input: log_in_order(reads)).exit_code == 0
}

const two_shelves_lines: List<Text> = [
  `{"event":"overdue","since":"2027-01-07T08:00:02.500Z","door":"main","tag":"S3","type":"sheet","maybe_back":false}`,
  `{"event":"stock","time":"2027-01-11T08:00:03.500Z","type":"sheet","in":2,"out":1,"overdue":1,"unseen":0}`,
  `{"event":"stock","time":"2027-01-11T08:00:03.500Z","type":"towel","in":1,"out":0,"overdue":0,"unseen":1}`,
]

test "two scans count as one, and so do two lists of items" with scenarios {
  with_tool(() => {
    save_four_exits("a")
    write_file("sheets", "tag,type\nS1,sheet\nS2,sheet\nS3,sheet\n")
    write_file("towels", "type,tag\ntowel,T1\ntowel,T2\nsheet,S3\n")
    write_file("one", "tag\nS1\nT1\n")
    write_file("two", "shelf,tag\nB,S2\nB,T1\n")
    expect_lines(
      "--items sheets --items towels --resume a --found one --found two --stock",
      "",
      two_shelves_lines,
    )
    expect_refused("--resume a --found gone --found two --stock", "gone")

    write_file("robes", "tag,type\nR1,robe\nS3,robe\n")
    expect run_command("--items sheets --items robes --stock") == CommandResult {
      exit_code: 2,
      stderr: "linen: robes:3: this tag is already listed with another type\n",
    }
  })
}

// One file of a list. Each row has a tag, S0 to S3, and whether that's a towel.
data Part { rows: List<(Few, Bool)>, is_tag_first: Bool }

fn Part.contents(self) -> Text {
  cells = [("tag", "type")]
    + @rows.map(((tag, is_towel)) => ("S{tag}", if is_towel { "towel" } else { "sheet" }))
  cells
    .map(((tag, kind)) => if @is_tag_first { "{tag},{kind}\n" } else { "{kind},{tag}\n" })
    .join("")
}

test "a list in several files gives the same as one file, in any order" (
  parts: UpToSix<Part>,
  is_scan: Bool,
) with scenarios {
  option = if is_scan { "--found" } else { "--items" }
  with_tool(() => {
    save_four_exits("a")
    whole = Part { rows: parts.flat_map(part => copy part.rows[..]), is_tag_first: true }
    write_file("whole", whole.contents())
    expected = run_command("--resume a --stock {option} whole")
    for at, part in parts { write_file("part{at}", part.contents()) }

    words = List.filled_by(parts.size, at => " {option} part{at}")
    for order in [words, words.reversed()] {
      result = run_command("--resume a --stock{order.join("")}")
      expect result.exit_code == expected.exit_code and result.stdout == expected.stdout
    }
  })
}
