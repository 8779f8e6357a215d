# Notes

## Open questions about the spec
The spec is a short brief, so these are decisions that the owner may want to change.

- **Which is worse, a missed return that isn't flagged or a false flag?** If an item comes back unnoticed
  and leaves again, with the door hearing it all along, its second exit is often lost, and isn't flagged
  as the spec asks. That hit about 3 in 10 simulated items that came back while an antenna was disturbed.
  Dropping rule 10 would find a seventh of those, but would falsely flag up to 7 in 10 items on a cart
  that's blocked as it stops or sets off, and only leaves once.
- **What do the readers' logs look like?** No format is given. The program reads CSV with the
  columns `time`, `door`, `side`, `tag` and `rssi`, and takes each tag's type from a second file. Logs
  are read one after another, so those of separate doors have to be merged by time first.
- **Can a reader's clock jump ahead?** After two reads in a row from the future, every later line is
  skipped as late, each with a warning. Each door could have a clock of its own instead.
- **Is a log ever read while it's being written?** A last line with no line ending is used, as CSV
  allows. If it was cut short, -70 may be read as -7, and lose a crossing. It could be skipped instead.
- **Are the default thresholds right for the hotel's doors?** There was no real log to tune them on,
  so each one is an option.
- **Do carts stop in the doorway itself, and then park just beyond it?** That move may change only one
  signal, so rules 2 and 8 clash. The crossing is held back until the item moves on, and is never
  reported if it goes back or the log ends first. At the simulated doorway, that's about 1 item in 25
  on such a cart.
- **Is an antenna often blocked, or a reflection there, while a cart goes through?** Rule 2 doesn't hold
  then. In a one-off survey, from a third to all of such a cart's items were missed or wrong. A
  door whose antennas differ by 10 dB loses a quarter to a half, and would need an offset for each.
- **Do all the doors lead to one linen room?** They're taken to, so an exit by one door and then an
  exit by another is a missed return. That's so even at the same moment, if two doors hear one cart.
- **Should two successive entries be flagged too?** The spec only names exits, so they aren't.
- **Will it be fed live?** Its only clock is the times in the log. So on a live feed a cartload is
  printed about 10 seconds after it passes if any tag is still being read, and otherwise when reads
  resume or the input ends.

## Rules that must always hold
1. A tag heard on only one side of a door never produces a crossing.
2. An item that's wheeled through a door gives one crossing, in the right direction, however many
   times it was read.
3. Linen that's parked near a door, or that turns back, gives no crossing.
4. Each crossing belongs to exactly one cartload.
5. A cartload's counts match its tags.
6. An exit is flagged as a missed return exactly when that item's last crossing was an exit too.
7. No line of input is dropped without my being told.
8. A change in one antenna's signal alone never makes parked linen cross.
9. A disturbance that has passed doesn't lose or add a crossing later, or change its time.
10. One visit's crossings alternate in direction. A visit lasts until the door hasn't heard the item for
    `--silence`, and no crossing is still settling.
11. Gaps between reads never make linen cross while both antennas go on hearing it at their usual
    strengths.

README.md says when linen counts as parked, and gives the limits of rules 8, 9 and 11.

## Other rules
- Nothing is kept between runs. To catch a missed return across days, name all of their logs.
- An item's first exit in a run is never flagged. A third exit in a row is flagged like the second.
- The end of the input counts as silence, so a crossing that was still settling is reported. But
  silence on both sides doesn't show that parked linen has moved.
- A crossing's time is a multiple of 250 ms, and is about when the item passed the threshold. It may
  be late for an item that creeps through, and up to `--settle` off for one that leaves while disturbed.
- The reads that a disturbance brings to parked linen don't count toward the two that each side needs,
  unless the item leaves while it lasts.
- Linen whose strengths haven't changed in a visit is on the side that usually hears it clearly better,
  whichever side read it first.
- Just after an item is first placed on a side, the other side's signal only has to rise by half the
  margin.
- A read has to be within `--max-delay` of the latest time that two reads in a row have reached. So
  one wrong timestamp in the future doesn't make the rest late.
- A cartload has one door and one direction, and a single item is a cartload too. An item that comes
  round again before there's a gap begins a new one.
- Cartloads are numbered from 1 as they're completed, so those that overlap may be out of time order.
- Tags, doors, sides and types are compared exactly, apart from spaces around them. Column names may
  be in any case.
- A row is one line, of at most 1 MiB with its line ending. Blank lines are ignored, and an empty file
  is an empty log.
- Any bad line in `--items`, or a tag that's listed with two types, stops the run.
- A run that stops at an unusable log doesn't print the cartloads that were still open.
- `--explain` gives one line for each visit to a door that had no crossing, when the visit ends. It's
  `turned_back` if the item reached the threshold and returned, and otherwise `sat_nearby`.
