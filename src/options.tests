import server/scenarios { read_file_bytes, run_command, write_file }
import ./command { count_crossings, expect_lines, next_day_exit, one_exit, save_one_exit }
import ./helpers { UpToSix, log_of, walk_through }
import ./main { with_tool }
import ./reads { Read }
import ./stretches { Stretch, reads_of }

test "each threshold is an option" with scenarios {
  with_tool(() => {
    expect count_crossings("--strong -50", one_exit()) == 1
    expect count_crossings("--strong -49.5", one_exit()) == 0

    there_and_back = one_exit() + walk_through("main", "A1", :outside, 8s)
    expect count_crossings("", there_and_back) == 2
    expect count_crossings("--settle 10s", there_and_back) == 0

    paused = one_exit()[..8] + walk_through("main", "A1", :inside, 5s)[8..]
    expect count_crossings("", paused) == 1
    expect count_crossings("--silence 3s", paused) == 0

    echoed = one_exit().flat_map(read => {
      [read, Read { ..read, side: read.side.opposite(), strength: -57 }]
    })

    expect count_crossings("", echoed) == 1
    expect count_crossings("--margin 8", echoed) == 0
    expect count_crossings("--max-delay 4s", one_exit().reversed()) == 1

    spaced = log_of(one_exit() + walk_through("main", "B2", :inside, 4s))
    expect run_command("", input: spaced).stdout.count(`"items":1`) == 2
    expect run_command("--cart-gap 4s", input: spaced).stdout.count(`"items":2`) == 1
  })
}

test "an option that's out of range is refused" with scenarios {
  with_tool(() => {
    for arguments in [
      "--strong 65", "--margin 0", "--settle 0s", "--silence 2h", "--max-delay=-1s",
    ] {
      expect run_command(arguments).exit_code == 2
    }
  })
}

test "a threshold may be repeated, and a log may be named like an option" with scenarios {
  with_tool(() => {
    write_file("--save", "")
    expect count_crossings("--save kept -- --save -", one_exit()) == 1
    expect count_crossings("--strong -49 --strong -50", one_exit()) == 1
  })
}

test "of two values for --settle, the last is used" with scenarios {
  log = log_of(reads_of([Stretch(2s, -50, none), Stretch(4s, none, -50), Stretch(2s, -50, none)]))
  line = `{"event":"turned_back","start":"2027-01-07T08:00:00.000Z",`
    + `"end":"2027-01-07T08:00:08.000Z","door":"main","tag":"S1","type":"unknown",`
    + `"inside_reads":16,"outside_reads":16}`

  with_tool(() => expect_lines("--settle 2s --settle 10s --explain", log, [line]))
}

test "a second --resume or --save is refused, even for the same file" with scenarios {
  (arguments, option) = each(
    ("--resume a --save b --save c", "--save"),
    ("--resume a --save b --save b", "--save"),
    ("--resume gone --resume a --save b", "--resume"),
    ("--resume a --resume=a --save b", "--resume"),
    ("--resume a --resume=a", "--resume"),
  )

  with_tool(() => {
    save_one_exit("a")
    result = run_command("{arguments} --stock", input: next_day_exit())
    expect result.exit_code == 2 and result.stdout == "" and result.stderr.contains(option)
    expect read_file_bytes("b") is none and read_file_bytes("c") is none
  })
}

type Role = log | items | found | resume | save

test "every file that's named is used, or the run is refused" (roles: UpToSix<Role>)
    with scenarios {
  with_tool(() => {
    var words = List<Text>()
    for at, role in roles {
      words.push(if role is :log { "file{at}" } else { "--{role.name} file{at}" })
      if role is :resume { save_one_exit("file{at}") }
      if role is :log | :items | :found { write_file("file{at}", "") }
    }

    (resumes, saves) = (roles.count(role => role is :resume), roles.count(role => role is :save))
    is_allowed = resumes <= 1 and saves <= 1 and (resumes == 1 or not roles.has(:found))
    arguments = words.join(" ")
    expect run_command(arguments).exit_code == if is_allowed { 0 } else { 2 }

    // A file was read if spoiling it stops the run.
    for at, role in roles {
      contents = read_file_bytes("file{at}")
      if role is :save {
        expect (contents is not none) == is_allowed
      } else if is_allowed {
        write_file("file{at}", "spoiled\n")
        result = run_command(arguments.replace("--save file", "--save other{at}-"))
        expect result.exit_code == 2 and result.stderr.contains("file{at}")
        write_file("file{at}", contents else panic("it was written"))
      }
    }
  })
}
