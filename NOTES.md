# Notes

## Rules that must always hold
1. A tag heard on only one side of a door never produces a crossing.
2. An item that's wheeled through a door gives one crossing, in the right direction, however many
   times it was read. So does parked linen that's fetched through and away, even if its reads waver, if
   both of its signals clearly change less than five seconds apart. Rule 3 outranks this one: where the
   reads can't tell a move from a disturbance, the item stays parked. README.md gives the limits, such as
   a short move out of the doorway, and an antenna that's disturbed, or is too weak or strong.
3. Linen that's parked near a door, or that turns back, gives no crossing. While the door hears parked
   linen, it's never made to cross by a change in one signal alone, by disturbances whose changes are five
   seconds or more apart, or by being taken for fetched, however disturbances overlap. Nor does a
   disturbance that has passed lose, add or move a later crossing. README.md says when linen counts as
   parked, and gives the limits of this rule, such as a disturbance that begins before then.
4. Gaps between reads never make linen cross while both antennas go on hearing it at their usual
   strengths, once those are known. README.md gives that limit and others. Rule 3 outranks this one, so
   reads that may be a reflection's aren't taken to show that an antenna goes on hearing the item.
5. One visit's crossings alternate in direction. A visit lasts until the door hasn't heard the item for
   `--silence`, and no crossing is still settling.
6. Each crossing belongs to exactly one cartload, whose counts match its tags.
7. An exit is flagged as a missed return exactly when that item's last crossing, in this run or those
   resumed, was an exit too.
8. A visit is printed as unsure exactly when the rule in README.md says so.
9. An offset gives the same output as a log in which that antenna's reads were corrected.
10. The stock counts each tag that's listed or has crossed exactly once, as in, out or unseen, and its
    overdue counts match the overdue lines.
11. A found tag counts as in, and is never overdue, until it next crosses, in this run or one that resumes
    what it saved. The `--found` list changes nothing for a tag that isn't in it, or wasn't out. README.md
    gives the limit: a tag is only found if it was out before this run's logs.
12. Every file that I name is used, or the run is refused, and no line of input is dropped without my
    being told.
13. The exit code is never 0 or 1 if output was lost. A run that stops, or can't write its output, leaves
    the register as it was. README.md gives the limit: a run that's killed, or whose disk fails, in the
    middle of the save may leave the new one.

## Other rules
**Crossings**
- A crossing that's still settling when the input ends is reported. But silence on both sides doesn't
  by itself show that parked linen has moved.
- A crossing's time is a multiple of 250 ms, and is about when the item passed the threshold. It may
  be late for an item that creeps through, and up to `--settle` off for one that leaves while disturbed.
- The reads that a disturbance brings to parked linen don't count toward the two that each side needs,
  unless the item leaves while it lasts.
- A parked item that only one antenna hears may go unheard for less than `--silence`. If the other antenna
  alone then hears it, that's a crossing, and not two disturbances.
- Linen whose strengths haven't changed in a visit is on the side that usually hears it clearly better,
  whichever side read it first.
- Just after an item is first placed on a side, the other side's signal only has to rise by half the
  margin.

**Output**
- A single item is a cartload too. Cartloads are numbered as they're completed, so those that overlap
  may be out of time order.
- While a fetch is undecided, crossings at every door wait for it, but `unsure` and `--explain` lines don't.
- `--explain` gives one line for each visit to a door that had no crossing, when the visit ends. It's
  `turned_back` if the item reached the threshold and returned, and otherwise `sat_nearby`. An unsure visit
  gets its `unsure` line instead.
- A run that stops at an unusable log doesn't print the cartloads that were still open.

**Input**
- Tags, doors, sides and types are compared exactly, apart from spaces around them. Column names may
  be in any case.
- A row is one line, of at most 1 MiB with its line ending. A log's blank lines are ignored, and an empty
  file is an empty log.
- A read has to be within `--max-delay` of the latest time that two reads in a row have reached. So
  one wrong timestamp in the future doesn't make the rest late.
- A line whose own `rssi` is out of range is skipped, whatever the offset.
- A tag with two types is reported at the line that gives the second.
- Of two values for a threshold or a length of time, the last is used.

**The register and the stock**
- A line that's skipped has no part in the clock, so the reads on each side of it are in a row.
- A run's first two reads are its first two lines that parse as reads, even if they're in different
  logs. If they stop the run, the first has had its warning by then.
- The clock is kept to the microsecond, and printed to the millisecond.
- A register doesn't record the options or `--items`, so they may differ from run to run.
- A register with any damage is refused.
- If the `--save` file is made or changed by something else during the run, it's left alone, and the
  save fails.
- An unsure visit isn't a crossing. So a listed tag that has had no other is `unseen`, and a found tag
  stays in after an unsure exit.
