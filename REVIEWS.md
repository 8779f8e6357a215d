# Reviews

## 2027-01-07, of b96dd2d
I found two bugs. All of this was run on the built program:

- Odd `--found` lists (line endings, quotes, byte order marks, bad bytes, 3 million lines), and extreme
  times, strengths and options. Nothing panicked.
- Registers that were old, cut short, linked or replaced during the run. Logs given twice or out of turn,
  output that was closed or full, and the program piped into itself.
- 250 random five-day routines with scans. Their flags, stock and overdue lines all matched a model of
  my own, which was given the printed crossings.
- About 50 kinds of simulated trip, and 7,500 parked items with and without disturbances.
- Speed, with 30,000 tags at once, 3,000 doors and waits of an hour. The slowest run took 11 seconds.

### Bug 1: a reflection that has passed loses a later crossing, with no warning
**Input.** A sheet is parked inside, and read once a second by the inside antenna alone. From 10 s to
15 s, the outside antenna hears a reflection. At 60 s the sheet is wheeled out.

```python
print("time,door,side,tag,rssi")
for s in range(70):
    t = f"2027-01-07T08:{s // 60:02}:{s % 60:02}"
    if s < 60: print(f"{t}.000Z,main,inside,S1,-50")
    if s >= 60 or 10 <= s < 15: print(f"{t}.400Z,main,outside,S1,-50")
```

**The right answer** is one exit at 08:01:00.000, which is what's printed without the five reflected
reads, or with just four. Rule 9 in NOTES.md says that a disturbance that has passed loses no crossing.
The exception, in NOTES.md and README.md, is for a silent antenna whose reads "have come back eight times
at one strength". These came once, and there were five of them.

**The program** prints nothing, not even `unsure`, and exits with 0. `--explain` says `sat_nearby`.

- It's the same if the sheet stands for an hour after the reflection, or leaves at anything from -56
  to -46 dBm.
- With the sides swapped an entry is lost, and the sheet's next exit is wrongly flagged as a missed return.
- It also happens with uneven timing, 2.5 dB of noise and a 20-second reflection. Of 200 exits, 197 were
  lost at one read a second, 21 at two and 1 at four. With no reflection, none was.

### Bug 2: of two `--found` lists, the first is ignored with no warning
**Input.** S1 and S2 are both overdue in a.reg. The shelves were scanned in two parts: one.csv has the
lines `tag` and `S1`, and two.csv has `tag` and `S2`.

    linen --resume a.reg --found one.csv --found two.csv --stock < /dev/null

**The right answer** is that both are found, or else that the run is refused with exit code 2, as it is
for two offsets for one antenna. Rule 7 says that no line of input is dropped without the owner being told.

**The program** finds S2, still lists S1 as overdue, and exits with 0. It also exits with 0 if one.csv is
missing, though the ticket says that a missing file stops the run. `--items` does the same, so the first
file's tags are `unknown`. Of two `--resume` or `--save` files, too, only the last is used.

### For the owner to decide
These aren't counted as bugs, since README.md or NOTES.md allows them. I saw each one, and each could hurt.

1. **Any CSV with a `tag` column is taken for a scan.** A day's log that's given to `--found` by mistake
   ticks off everything in it that's out, with no warning.
2. **Found linen can stay overdue.** A tag whose exit is in the same run's log as the scan stays out, even
   if it was back by the scan. It's only cleared by another scan.
3. **Found linen that leaves as `unsure` stays in,** so it's never overdue. And a found tag's next exit is
   flagged as a missed return, which is the open question in NOTES.md.
4. **Two reads from the future at the end of a log** give exit code 0 and make all that's out overdue. The
   next day's log is then refused. If `--resume` and `--save` named one file, there's none to go back to.
5. **Nothing checks that the register is the latest.** Resuming an older one leaves out the days between,
   with no warning, and `--save` will write the result over a newer one.
6. **Seldom-read linen still crosses by itself,** mostly because a gap of `--silence` starts a new visit.
   100 items were parked a meter inside for an hour, with no noise and a read every four seconds from each
   antenna, at random. They gave 66 crossings and 8 missed returns, or 9 and none with `--silence 120s`.
7. **Blocking the antenna ahead of a cart loses it.** With that one 20 dB down, all 200 items were lost,
   and at most a fifth were `unsure`. A disturbance in an item's first seconds can add crossings instead.
8. **A cart that's passing when the log is cut** can be lost with no line in either run, and one that
   two doors hear is flagged as a missed return.
