# Notes

## Open questions about the spec
- Should the end of a log count as a fetched item going away? It does, since the ticket's own logs end there. So
  a log that's cut just after a reflection and a person can give a crossing of parked linen. README.md says how often.

## Rules that must always hold
1. A tag heard on only one side of a door never produces a crossing.
2. An item that's wheeled through a door gives one crossing, in the right direction, however many
   times it was read. That has two limits: a short move out of the doorway, where rule 8 outranks this
   one, and an antenna that's disturbed, or is too weak or strong and hasn't been corrected.
3. Linen that's parked near a door, or that turns back, gives no crossing.
4. Each crossing belongs to exactly one cartload.
5. A cartload's counts match its tags.
6. An exit is flagged as a missed return exactly when that item's last crossing, in this run or those
   resumed, was an exit too.
7. No line of input is dropped without my being told.
8. A change in one antenna's signal alone never makes parked linen cross.
9. A disturbance that has passed doesn't lose or add a crossing later, or change its time.
10. One visit's crossings alternate in direction. A visit lasts until the door hasn't heard the item for
    `--silence`, and no crossing is still settling.
11. Gaps between reads never make linen cross while both antennas go on hearing it at their usual
    strengths.
12. A visit is printed as unsure exactly when the rule in README.md says so.
13. An offset gives the same output as a log in which that antenna's reads were corrected.
14. The stock counts each tag that's listed or has crossed exactly once, as in, out or unseen, and its
    overdue counts match the overdue lines.
15. A run that stops, or can't write its output, leaves the register as it was.
16. A found tag counts as in, and is never overdue, until it next crosses, in this run or a later one.
17. The `--found` list changes nothing for a tag that isn't in it, or wasn't out.
18. Every file that I name is used, or the run is refused.
19. The exit code is never 0 or 1 if output was lost.
20. While the door hears parked linen, disturbances whose changes are five seconds or more apart never
    make it cross, or lose or move its later crossing.
21. Linen that's wheeled through and away crosses even if its reads waver, if both of its signals clearly
    change less than five seconds apart.
22. Rule 21 never makes parked linen cross while the door goes on hearing it, however disturbances
    overlap. This outranks it: where the reads can't settle it, the item stays parked.

README.md says when linen counts as parked, and gives the limits of rules 8, 9, 11, 20 and 21.

## Other rules
- An item's first known exit is never flagged. A third exit in a row is flagged like the second.
- The end of the input counts as silence, so a crossing that was still settling is reported. But
  silence on both sides doesn't show that parked linen has moved.
- A crossing's time is a multiple of 250 ms, and is about when the item passed the threshold. It may
  be late for an item that creeps through, and up to `--settle` off for one that leaves while disturbed.
- The reads that a disturbance brings to parked linen don't count toward the two that each side needs,
  unless the item leaves while it lasts.
- Where rules 9 and 11 clash, rule 9 holds: an antenna that was silent when an item was parked isn't
  taken to go on hearing it until there have been eight gaps at one strength, nor once it has stopped.
- A parked item that only one antenna hears may go unheard for less than `--silence`. If the other antenna
  alone then hears it, that's a crossing, and not two disturbances.
- Linen whose strengths haven't changed in a visit is on the side that usually hears it clearly better,
  whichever side read it first.
- Just after an item is first placed on a side, the other side's signal only has to rise by half the
  margin.
- A read has to be within `--max-delay` of the latest time that two reads in a row have reached. So
  one wrong timestamp in the future doesn't make the rest late.
- A cartload has one door and one direction, and a single item is a cartload too. An item that comes
  round again before there's a gap begins a new one.
- Cartloads are numbered as they're completed, from 1 or from where the register left off. So those
  that overlap may be out of time order.
- While a fetch is undecided, later crossings at every door wait for it, but `unsure` and `--explain`
  lines don't.
- Tags, doors, sides and types are compared exactly, apart from spaces around them. Column names may
  be in any case.
- A row is one line, of at most 1 MiB with its line ending. Blank lines are ignored, and an empty file
  is an empty log.
- A tag with two types is reported at the line that gives the second.
- Of two values for a threshold or a length of time, the last is used.
- A run that stops at an unusable log doesn't print the cartloads that were still open.
- `--explain` gives one line for each visit to a door that had no crossing, when the visit ends. It's
  `turned_back` if the item reached the threshold and returned, and otherwise `sat_nearby`. An unsure visit
  gets its `unsure` line instead.
- A line whose own `rssi` is out of range is skipped, whatever the offset. An offset for a door that's
  in no log does nothing.
- A line that's skipped has no part in the clock, so the reads on each side of it are in a row.
- A run's first two reads are its first two lines that parse as reads, even if they're in different
  logs. If they stop the run, the first has had its warning by then. One old read alone is just skipped.
- The clock is kept to the microsecond, and printed to the millisecond.
- A register doesn't record the options or `--items`, so they may differ from run to run.
- A register with any damage is refused, like one that's cut short.
- If the `--save` file is made or changed by something else during the run, it's left alone, and the
  save fails.
- A tag whose only visits were unsure has never crossed. It's `unseen` if it's listed.
- An unsure visit isn't a crossing, so a found tag stays in after an unsure exit.
