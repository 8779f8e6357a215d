# linen

Every sheet and towel in a hotel carries a radio tag, and the antennas at the linen room's doors report
each one hundreds of times. This command reduces that flood of reads to one line for each crossing. It
tells moving carts from linen that's parked near an antenna, groups the items that moved together
into cartloads, and flags an item that leaves twice without being seen to come back. It can remember
the linen from one run to the next, and say what's still out.

## Running it
From the top of this project, build the program, and give it a list of items and a log of reads:

    stet build -o out/linen
    out/linen --items example/items.csv example/reads.csv

It prints this:

```
{"event":"crossing","cartload":1,"time":"2027-01-07T08:00:01.500Z","door":"main","direction":"exit","tag":"S1","type":"sheet","missed_return":false}
{"event":"crossing","cartload":1,"time":"2027-01-07T08:00:01.750Z","door":"main","direction":"exit","tag":"T1","type":"towel","missed_return":false}
{"event":"cartload","cartload":1,"start":"2027-01-07T08:00:01.500Z","end":"2027-01-07T08:00:01.750Z","door":"main","direction":"exit","items":2,"counts":{"sheet":1,"towel":1}}
{"event":"crossing","cartload":2,"time":"2027-01-07T09:00:01.500Z","door":"main","direction":"exit","tag":"S1","type":"sheet","missed_return":true}
{"event":"cartload","cartload":2,"start":"2027-01-07T09:00:01.500Z","end":"2027-01-07T09:00:01.500Z","door":"main","direction":"exit","items":1,"counts":{"sheet":1}}
```

A sheet and a towel left together at 8:00. The same sheet left again at 9:00, so its return was missed.
Add `--explain` to see that S2 `turned_back` and S3 `sat_nearby`. To ship the program, build it with
`stet release` instead.

## What's proved, and what's only tested
The proofs cover what's done with a crossing once it's detected, and some cases in which there mustn't be
one. That a real crossing is detected at all is only tested, on a simulated doorway and never a real one. So
try a real door with `--explain` first. The [rules](#rules) below explain the terms, and the
[limits](#limits) say how often the program is wrong.

These things are proved of crossings and cartloads, for any reads and options:

- A crossing is only reported for a tag that was read on both sides of that door.
- In a run that finishes, each detected crossing is printed once, in exactly one cartload, with others of
  the same door and direction. Nothing else is in a cartload, and cartloads are numbered 1, 2, 3 and so
  on, or on from the resumed number.
- A cartload's count for each type is the number of its items of that type, and no tag is in it twice.
- A run's crossings are detected in order of time, and an exit is flagged exactly when that tag's previous
  crossing, in this run or else in the resumed register, was an exit. One visit's crossings alternate
  in direction.
- Each of a cartload's items is within `--cart-gap` of the one before. Until the input ends, a
  cartload is only closed when no later crossing could join it, or an item comes round again.
- Each accepted read is used once, in order of time. A read at or before the resumed clock is never used.
  Any other is only skipped as late if two accepted reads in a row were later by more than `--max-delay`.
- Each line of a log is blank, is the header, is used, gets a warning or stops the run. The exit code
  isn't 0 after a warning.
- A run that reads its logs only gives exit code 0 or 1 once the system has said that all of its output
  was written.

These are proved of the register, which one run leaves for the next, and of the stock:

- The register that a run leaves has each tag's last crossing and latest unsure entry, the number of
  cartloads and the clock, counting what was resumed. Its bytes read back as the same register.
- Ticking off a `--found` list marks just those of its tags that are out as found, and changes nothing
  else in the register. That's done before any log is read.
- A found tag counts as in, and isn't overdue, until it next crosses.
- A log is judged to be out of turn exactly when the run's first two reads are too old.
- Only the save writes a file. It's only tried once the input has ended and the output has been written,
  and no output follows it. With `--save`, a run only finishes with exit code 0 or 1 if the save worked.
- Each tag that has crossed or is listed is counted once under its type, as in, out or unseen. Each overdue
  tag is listed once, with its exit and `maybe_back`, and no other is. The overdue counts match that list,
  and the printed lines have those tags and counts.

These are proved within one visit to a door:

- **Parked linen** stays parked, whatever one antenna hears, as long as the other has kept within a
  quarter of the margin (1.5 dB) of its calm level. If it's at rest, it gives no crossing. If a crossing
  is still settling, that comes as it would have. Once both signals are back that close, the item is on
  the side where it would have been. Its *next* crossing isn't covered. This and the next leave out an item
  that may already be being fetched, because the signal that holds has just risen or fallen silent.
- **Overlapping disturbances.** Once a second one has been recognized, linen that's at rest stays parked and
  gives no crossing, whatever one antenna hears, as long as the other keeps within an eighth of the margin of
  the disturbed level that it has had for five seconds. Recognizing that second one is only tested.
- **Fetched linen.** An item that's at rest, and still counts as parked, gives no crossing until the door hasn't
  heard it for `--silence`. Whether it was fetched is only tested.
- **Seldom-read linen** gives no crossing, whatever the gaps, once its usual strengths are known and while
  each quarter-second's reads stay within half the margin of them. They mustn't have changed since the
  visit began. So linen that was wheeled to its place isn't covered, nor is linen that counted as parked
  before they were known, or that one antenna began to read late.
- **A visit with no crossing is unsure** exactly when its spells meet the rule, and each spell is the one
  that the antenna's reads define. Each unsure visit is reported once, with or without `--explain`.

The proofs are about runs that don't panic or hang, and that's only tested. A few things that can't
happen unless there's a bug are also checked as it runs, such as the clock passing the year 14,000.

These steps around the proved ones are only tested:

- **Input.** Tests check that every file that's named is used or the run is refused, that lines are split and
  parsed, that `--items` and `--found` are read, that a tag gets its type and that each option is passed on.
  `--offset` is tried against generated logs that were corrected.
- **Registers.** A slow model of several runs and scans checks that a crossing's time, door and direction are
  copied into a register, and that the right one is used for the run, the stock and the save. Other tests open
  one from before `--found`, see a damaged one or another file refused, stop with no output at a log that's
  out of turn, and check that new crossings are dated after the resumed clock.
- **Saving.** Tests check that the file is written, and that the exit code is 2 if that fails. A kill, a power
  cut and a failing disk are tried at each file operation, on a simulated machine.
- **Visits.** Tests check that each read goes to its visit, when a visit ends, and that it's then passed on.
  Unsure visits are tried against a slow model of the rule, and one stray read at every step of generated trips.
- **Parked linen.** When an item becomes parked or leaves, and its next crossing after a disturbance, are
  tried on generated places, options and disturbances, with signals that waver by an eighth of the margin.
  So are sudden changes that overlap and are five seconds apart. Passed reflections are tried at generated
  rates of reads, and carts in stages at a few sizes of stage. Noise that takes the steady side further than
  the proof allows is tried on carts that are parked a meter from the threshold.
- **Fetched linen.** That it crosses, and when, is tried on generated levels and timings, with reads that
  waver by up to 2 dB, and on the simulated doorway.
- **Seldom-read linen.** The kinds that the proof leaves out, and the real exit after the gaps, are tried on
  generated strengths and gaps.
- **Output.** Tests check how soon a cartload is printed, the printed times, the order of the overdue lines, the
  text of an `unsure` line, `--explain`, and the exit code on a real full disk.

To run the proofs and the tests, use `stet prove --thorough` and `stet test --thorough --scripts`.

## Rules
### Input and output
Name the logs oldest first, or pipe one in. A log is CSV with a header, and other columns are ignored.

| Column | What it holds |
|-|-|
| `time` | An RFC 3339 time, such as `2027-01-07T08:00:00.250Z` |
| `door` | The door's name |
| `side` | Which antenna heard it: `inside` the linen room, or `outside` |
| `tag` | The tag's id |
| `rssi` | The signal's strength in dBm, from -150 to 0 |

`--items` is CSV with the columns `tag` and `type`. A tag that isn't in it has the type `unknown`.

`--items` and `--found` may each be repeated. Every file has its own header, and they count as one list,
in any order. Other columns and blank lines are ignored, a tag may be repeated, and an empty file lists
nothing. A missing file, a bad line, or a tag with two types, even in different files, stops the run
before any output, with exit code 2 and the file's name.

The output is JSON Lines. Each cartload's crossings come together, and then its counts. A direction
is `exit` or `entry`. The exit code is 0 if all went well, 1 if lines of a log were skipped (each is
reported on standard error), and 2 if a wrong option or an unusable file stopped the run. In place of
0 or 1, it's 101 if the output couldn't be written, as on a full disk, and 141 if its reader went away.

| Option | Default | Meaning |
|-|-|-|
| `--offset` | None | A correction for one antenna, as described below |
| `--strong` | -65 | The weakest signal, in dBm, that shows a tag is near an antenna |
| `--margin` | 6 | The least difference, in dB, that isn't noise |
| `--settle` | 5s | An item that's back sooner than this has turned back |
| `--silence` | 10s | An item that isn't heard for this long has left the door |
| `--cart-gap` | 2s | The longest time between two items of one cartload |
| `--max-delay` | 2s | How far out of order a read may be |

### The daily routine
A *register* holds what a later run needs: each tag's last crossing and latest unsure entry, what has been
found, the last cartload's number and the clock. `--save FILE` writes one, and `--resume FILE` carries on
from it, so missed returns are found across days. On the first day, and then on each of the others:

    out/linen --items items.csv --save 01-07.reg --stock 01-07.csv
    out/linen --items items.csv --resume 01-07.reg --save 01-08.reg --stock 01-08.csv

On a day when you've scanned the shelves, add the scan, so that you only chase the laundry for the rest:

    out/linen --items items.csv --resume 01-08.reg --save 01-09.reg --found scan-01-09.csv --stock 01-09.csv

`--resume` and `--save` may name one file, but keeping yesterday's lets you redo today. Then redo any later
days too, each with its own scan if it had one. To redo the first day, remove its register.

    out/linen --items items.csv --resume 01-07.reg --save 01-08.reg --offset main:inside:12 01-08.csv

To see the stock without counting anything, give an empty log:

    out/linen --items items.csv --resume 01-08.reg --stock < /dev/null

**Where to cut logs.** Cut them at a quiet time, such as the middle of the night, when no linen has moved
near any door for a minute or so. Use the same time for every door, with no overlap. If a cut came at a
busy time, name both logs in one run.

**The clock** is the latest time that two reads in a row of one run have reached, or the latest
crossing's if that's later. If a run's first two reads are both more than `--max-delay` before the
resumed clock, the log was already counted or is out of turn, and the run stops with exit code 2 and no
output. Otherwise, a read at or before that clock is skipped as late.

**Saving** comes last, once all output is written, and only if the exit code would be 0 or 1. If it fails,
the code is 2. A run that's killed leaves the old file or the new, whole. So does a disk that fails
in the middle of a save, which may leave the new one although the code is 2. These stop a run before any
output, with exit code 2:

- `--resume` names a file that's missing, empty, cut short or not a register.
- `--save` names a file that exists, unless that's a register and `--resume` is given too.
- `--resume` or `--save` is given twice, even for the same file.

### The stock
`--stock` prints a report after all other lines, with or without a register. It doesn't change the exit
code or what's saved.

```
{"event":"overdue","since":"2027-01-07T08:00:02.500Z","door":"main","tag":"S2","type":"sheet","maybe_back":true}
{"event":"stock","time":"2027-01-10T08:00:02.500Z","type":"sheet","in":0,"out":3,"overdue":1,"unseen":1}
```

A tag is `out` if its last crossing was an exit, and `in` if that was an entry or it has since been found.
It's `unseen` if `--items` lists it and it has never crossed. Other tags aren't counted. Types come from
this run's `--items`.

A tag that's out is also *overdue* if its last exit was at least `--overdue` before the clock, which is 3d
by default. Each gets a line with that exit's time and door, in order of time and then of tag.
`maybe_back` is true if the tag has had an `unsure` entry whose `start` is after that exit, in this run or
those resumed, so search the shelves for it first. It still counts as out and overdue until it's found, and
its next exit is still flagged.

Then each type that has a counted tag gets a line, in order of name. Its `time` is the clock, or `null` if
there's none yet.

### Linen that's found on the shelves
`--found FILE` is CSV with the column `tag`. Without `--resume`, it stops the run before any output, with
exit code 2.

Each tag in the list that's out is *found*. It counts as `in`, and is never overdue, until it next crosses.
Other tags are left as they are, with no warning. `--found` prints nothing and doesn't move the clock, and
without `--save` it only affects this run.

The list is applied to the resumed register, before this run's logs are read, since linen can leave later
on the day of the scan. So a list is for one run, the one whose log covers the time of the scan. An old one
would tick off linen that has left again. `--save` remembers what was found, so later runs don't need it.

A find isn't a crossing. So if a found tag's next crossing is an exit, that's still flagged as a missed
return, since no door saw it come back.

### An antenna that's too weak or too strong
An item can go through a door unseen if one antenna reads much lower than the other. Such a visit is
printed when it ends, with or without `--explain`:

```
{"event":"unsure","start":"2027-01-07T08:00:01.750Z","end":"2027-01-07T08:00:10.250Z","door":"main","tag":"S1","type":"sheet","inside_reads":18,"outside_reads":34,"direction":"exit","inside_best":-60,"outside_best":-48}
```

An antenna's *spell* runs from its first to its last read that's less than `--margin` below its
strongest in that visit. A visit with no crossing is *unsure* if:

- Each antenna read the tag at least twice, and some read reached `--strong`.
- One spell both begins and ends at least half a second before the other.
- The spells are at most `--settle` apart, and overlap for at most half of the time from the first's
  beginning to the second's end.

The `direction` is `exit` if the inside spell came first. `inside_best` and `outside_best` are the
strongest reads, rounded down to whole dBm. The line is in no cartload, has no part in missed returns,
and doesn't change the exit code.

`--offset DOOR:SIDE:DB` adds DB, from -50 to 50, to every read by that antenna before anything is judged
or printed. A sum beyond -150 or 0 counts as that limit. DB may have decimals, and DOOR may contain
colons. Repeat it for each antenna that needs one.

**To choose an offset,** look at one door's `unsure` lines. An item that goes through passes both
antennas equally closely, so the two bests should be about equal. If one is lower on most lines, by a
similar amount, that's its offset. Take the middle of several differences, since single reads are noisy.
Above, the inside's -60 is 12 below the outside's -48, so run the log again with:

    out/linen --offset main:inside:12 reads.csv

That visit is then an exit. If the higher best is the one that's unlike those of your other doors, give
that antenna a negative offset instead. The bests include any offset, so add what's left of the
difference to it. If they're already about equal, no offset will help.

### Crossings
A *visit* is a tag's time at one door. A tag that the door doesn't hear for `--silence` starts a new visit,
and nothing that was known of its signals carries over. The end of the input counts as silence.

Four times a second, each side's reads of a tag are averaged over the last second. A side *leads* if
its signal is strong, and better than the other side's by a margin. An item has crossed when all of
these hold:

- The lead changed sides, and didn't change back while the item had time to settle.
- The new side's signal rose and the old side's faded, each by the margin. A person in front of an
  antenna, or a reflection, changes only one of them.
- The item isn't still standing in the doorway, and each side has read it at least twice.
- It doesn't go the same way as its last crossing in this visit to the door.
- If it was parked, both of its signals have since changed at the same time, or it was fetched, as below.

One *stray* read doesn't show where an item came from, or that it's back. A read is only taken for a
stray once the other side has heard the tag clearly better, and in six different quarters of a second.

### Parked linen
An item is *parked* once both of its signals have held steady, to about half the margin. That takes 3
to 5 seconds, and those are its *calm* levels. While one signal stays so, a rise, fall or silence of the other
is a *disturbance*, and gives no crossing however long it lasts. Once both are back, the item is where it was.

Disturbances may overlap, and one may stay for good. A *sudden* change in one signal is a disturbance if
the other holds steady from five seconds before it to five seconds after, even if that one is already
disturbed. Sudden means half the margin in about a second, and steady means within a quarter of the margin
and of that change. If the reads are noisy, it takes more to show either change.

The first signals to hold steady are taken for the item's own. If one signal then changes, and the other
side leads for longer than the first did, the item is put on that side with no crossing.

### Fetched linen
Whoever fetches a cart may block the antenna behind it, so that its move passes for disturbances. A parked
item has been *fetched*, and has crossed all the same, if it goes through and away:

- The signal ahead rises by the margin, and takes the lead.
- Less than five seconds before or after that rise, the signal behind falls silent or clearly falls, for good.
- The signal ahead outlasts it by half a second, and fades by two margins, to below `--strong` or below
  where it began.
- That fade is by degrees, with no one drop making up over two thirds of the way back. If the antenna behind was
  already silent, the rise has to be by degrees too.
- The last read is within 15 seconds of the rise, and the signal ahead hasn't been back where it began for five.

That's only decided once the tag has gone unheard for `--silence`, so it never moves linen that the door
goes on hearing. The crossing has the time when the lead changed. Later crossings wait for the answer.

### Seldom-read linen
A gap between reads isn't a move. A *gap* is a second or more in which an antenna doesn't read the tag and
the other does, after which the first reads it again.

Each antenna's *usual strength* for a tag is the average of its reads since the strengths last changed.
They've changed once the reads stray from it by more than half the margin, and the excess adds up to one and
a half margins (one read that's 12 dB off, or two that are 7.5 dB off). Until then, an antenna that falls
silent is taken to hear the tag as usual.

The usual strengths are known after two gaps, so inside, outside, inside, outside is enough. Being parked
where both antennas hear it counts as one gap. If it was parked with one antenna silent, that one's reads
are taken for reflections until there have been eight gaps at one strength.

A reflection has *passed* once the antenna that heard it has been silent for five times the average interval
between its reads, but at least 5 seconds and at most 30. Its reads then leave no trace, however many there
were. That goes for any antenna that was silent when the item was parked, or that only joined in after the
other had made five reads over four seconds.

## Limits
These are in the same order as the rules. A figure that's from a survey was measured once, and isn't in the tests.

### Limits of input and output
- Logs are read one after another, so those of separate doors have to be merged by time first.
- A last line with no line ending is used. If it was cut short, -70 may be read as -7, and lose a crossing.
- `--items` files that are joined by `cat` gain an item from the second header, which is taken for the tag
  `tag` of the type `type`. Name each file with its own `--items` instead.
- On a live feed, most cartloads are printed about 10 seconds after they pass. One that waits for a fetch may take
  15 seconds plus `--silence`. If no tag is still being read, they wait until reads resume or the input ends.
- Only exits are flagged, and two successive entries aren't.
- All doors lead to one linen room, so an exit by one door and then by another is a missed return. They
  have to be out of each other's range, or one cart that two doors hear gives a false flag.
- The default thresholds weren't tuned on a real log, so each one is an option.

### Limits of the daily routine and the stock
- Nothing checks that the resumed register is the latest. An older one leaves out the days between, with no
  warning, and `--save` will write the result over a newer one.
- A cart that's passing when a log is cut may be lost or split in two. Linen that's parked by a door starts a
  new visit in each run.
- The only clock is the times in the log. Two reads in a row from the future take it with them, and every later
  line is skipped as late, each with a warning. Remove those two from the log, and redo that day from the
  register before it.

### Limits of scans
- Any CSV with a `tag` column, even a log, is taken for a scan. It ticks off everything in it that's out, with
  no warning.
- A scan that's cut short can tick off the wrong tag, as when its last line, `S12`, is cut to `S1`.
- A tag that last exits in the logs of the scan's own run is out, even if it was back by the scan.

### Limits of antennas
- A dead antenna gives no warning, and its door then has no crossings. Nor does an offset whose door is
  mistyped, which does nothing.
- A door whose antennas differ by 10 dB loses a quarter to a half of a cart's items, until it's corrected.

### Limits of crossings
- A tag that's seldom read, or two stray reads, can still lose or add a crossing.
- A false flag is taken to be worse than a lost one. So if an item comes back unnoticed and leaves
  again, with the door hearing it all along, its second exit is often lost, and isn't flagged. That hit
  about 3 in 10 simulated items that came back while an antenna was disturbed.

With 2.5 dB of noise, the tests send 300 items on each of 16 trips that hurry, creep, pause, park and turn
back, and fail if more are wrong than these:

| Reads a second from each antenna | 2 | 4 | 12 |
|-|-:|-:|-:|
| Those 16 trips, of 4,800 items | 9 | 1 | 0 |
| A cart that stops in the doorway and then parks 1.5 m beyond it, of 300 | 11 | 17 | 16 |
| A cart that stops in the doorway and then goes back, of 300 | 69 | 72 | 82 |

The last row counts every crossing as wrong. But that cart is a meter long, and nearly all of those
items did stand beyond the threshold, and gave an exit and then an entry.

It does worse with more noise or fewer reads. At one read a second, about one item in seven was wrong
on a hurrying cart or one parked in the doorway itself.

### Limits of parked linen
- A disturbance that begins before the item is parked, because it's there when the tag is first heard or comes
  just as the cart stops, is taken for the item's own signal. So blocking a cart as it stops can look like a
  crossing, or hide one, and a move before the item is put on its real side may be missed or wrong.
- If just one antenna hears an item, and is blocked for `--silence`, the item is no longer parked.
- Changes less than five seconds apart, one on each side, may be taken for a move. So may a gradual change in a
  signal while the other is disturbed, since that's how a cart creeps.
- A short move out of the doorway itself can look like a disturbance, as can any stage of a move that leaves
  one signal steady. That crossing is reported when the item moves on, and never if it goes back, or the log
  ends, before then.
- Up to all of a cart's items can be missed or wrong if it goes through while an antenna is disturbed, unless
  it's fetched. That often happens if it's the antenna ahead. If the door goes on hearing the item, its next
  crossing may be lost too, along with any missed return.
- In a survey of noisy carts at 4 reads a second, up to 1 disturbed item in 200 was wrong a meter from the
  threshold, and about 1 in 17 in the doorway itself.
- With two disturbances that overlap, the tests allow 13 of 270 items to be wrong at 2 reads a second, 2 at 4
  and none at 12. In a survey with the same noise, a steel cart and then a person made about 1 in 8 cross at
  2 reads a second, and 1 in 400 at 4.

### Limits of fetched linen
Where the reads can't tell a fetch from disturbances, the item stays parked. That's so when a cart stops just
beyond the door and one signal holds steady throughout, or is left farther on but still in range. Its crossing
may stay lost when it moves on. In the tests, 200 items are parked 1.2 m inside, with 2 dB of noise. Inside is
15 dB down from 24 s to 32 s, and the cart leaves at 30 s. This many exits are still lost:

| Reads a second from each antenna | 2 | 4 | 8 |
|-|-:|-:|-:|
| Wheeled away at a meter a second | 0 | 0 | 0 |
| At two meters a second | 13 | 3 | 0 |
| Left 1.5 m beyond the threshold | 48 | 61 | 57 |
| Left 4 m beyond it | 26 | 38 | 29 |

In a survey, a pause of 3 seconds beyond the door lost up to 4 of the 200, and one of 8 or more lost up
to 22. A person who blocked the antenna completely lost about 11 at two reads a second.

The end of a log counts as a fetched item going away. So a reflection and a person, less than five seconds
apart, can pass for a fetch if the log then ends. They also can if both antennas are then blocked, or the item
is taken back into the room. In a survey of just such cases, that made up to 2 more in 100 cross when the log
was cut, and 4 more when they were taken back.

### Limits of seldom-read linen
- Before the usual strengths are known, at the start of a visit or just after a move, a long gap looks just
  like a crossing, and may be reported as one.
- Until a reflection has passed, its reads can't be told from those of seldom-read linen. So an item that
  leaves sooner can be missed, and an antenna that really does read an item seldom has to be learned again
  after so long a silence.
- Reads that are noisy, or more than a second apart, can keep an item from counting as parked. A disturbance
  can then make it cross, and a reflection that's there when it's at last parked can lose a later crossing.
- A real move that only shows in a read or two, close to the usual strengths, is taken for a gap. A
  seldom-read item that creeps through, or parks just beyond the door, may be dated late or missed.
- `--explain` may say `turned_back` of seldom-read linen that only sat nearby.

With reads at random times, one every two seconds from each antenna, 100 items that are parked for 20
minutes give at most this many false crossings. With no noise, they're all in the first ten seconds.
Noise adds a few later, where it looks like a change of strength.

| Noise | None | 2.5 dB |
|-|-:|-:|
| A meter inside | 2 | 7 |
| In the doorway itself | 8 | 13 |

At that rate, a survey missed nearly half of the items on a cart that walked through.

### Speed and memory
It handles over a million reads a second. A log of 42 million took 14 MB, since memory grows with
the number of tags and not with the number of reads. With a million tags, the register took 52 MB, and
resuming it, listing them all as overdue and saving it took 2 seconds and 700 MB. Ticking them off
from a scan of 5 million lines took 2 seconds and 240 MB.

## Finding your way in the code
The run is in src/main.stet, and src/filter.stet joins the stages that turn reads into events. Crossings are
decided in src/track.stet, whose heading names its three parts. Each file begins by saying what it's for.
Tests are in the .tests files, named for their module or their subject, and test/ has scripts for the built
program. NOTES.md has the rules that must always hold, and the small ones that aren't given here.
