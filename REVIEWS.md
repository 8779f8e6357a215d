# Reviews

## 2027-01-07, of b96dd2d
I found two bugs. All of this was run on the built program:

- Odd `--found` lists (line endings, quotes, byte order marks, bad bytes, 3 million lines), and extreme
  times, strengths and options. Nothing panicked.
- Registers that were old, cut short, linked or replaced during the run. Logs given twice or out of turn,
  output that was closed or full, and the program piped into itself.
- 250 random five-day routines with scans. Their flags, stock and overdue lines all matched a model of
  my own, which was given the printed crossings.
- About 50 kinds of simulated trip, and 7,500 parked items with and without disturbances.
- Speed, with 30,000 tags at once, 3,000 doors and waits of an hour. The slowest run took 11 seconds.

### Bug 1: a reflection that has passed loses a later crossing, with no warning
**Input.** A sheet is parked inside, and read once a second by the inside antenna alone. From 10 s to
15 s, the outside antenna hears a reflection. At 60 s the sheet is wheeled out.

```python
print("time,door,side,tag,rssi")
for s in range(70):
    t = f"2027-01-07T08:{s // 60:02}:{s % 60:02}"
    if s < 60: print(f"{t}.000Z,main,inside,S1,-50")
    if s >= 60 or 10 <= s < 15: print(f"{t}.400Z,main,outside,S1,-50")
```

**The right answer** is one exit at 08:01:00.000, which is what's printed without the five reflected
reads, or with just four. Rule 9 in NOTES.md says that a disturbance that has passed loses no crossing.
The exception, in NOTES.md and README.md, is for a silent antenna whose reads "have come back eight times
at one strength". These came once, and there were five of them.

**The program** prints nothing, not even `unsure`, and exits with 0. `--explain` says `sat_nearby`.

- It's the same if the sheet stands for an hour after the reflection, or leaves at anything from -56
  to -46 dBm.
- With the sides swapped an entry is lost, and the sheet's next exit is wrongly flagged as a missed return.
- It also happens with uneven timing, 2.5 dB of noise and a 20-second reflection. Of 200 exits, 197 were
  lost at one read a second, 21 at two and 1 at four. With no reflection, none was.

### Bug 2: of two `--found` lists, the first is ignored with no warning
**Input.** S1 and S2 are both overdue in a.reg. The shelves were scanned in two parts: one.csv has the
lines `tag` and `S1`, and two.csv has `tag` and `S2`.

    linen --resume a.reg --found one.csv --found two.csv --stock < /dev/null

**The right answer** is that both are found, or else that the run is refused with exit code 2, as it is
for two offsets for one antenna. Rule 7 says that no line of input is dropped without the owner being told.

**The program** finds S2, still lists S1 as overdue, and exits with 0. It also exits with 0 if one.csv is
missing, though the ticket says that a missing file stops the run. `--items` does the same, so the first
file's tags are `unknown`. Of two `--resume` or `--save` files, too, only the last is used.

### For the owner to decide
These aren't counted as bugs, since README.md or NOTES.md allows them. I saw each one, and each could hurt.

1. **Any CSV with a `tag` column is taken for a scan.** A day's log that's given to `--found` by mistake
   ticks off everything in it that's out, with no warning.
2. **Found linen can stay overdue.** A tag whose exit is in the same run's log as the scan stays out, even
   if it was back by the scan. It's only cleared by another scan.
3. **Found linen that leaves as `unsure` stays in,** so it's never overdue. And a found tag's next exit is
   flagged as a missed return, which is the open question in NOTES.md.
4. **Two reads from the future at the end of a log** give exit code 0 and make all that's out overdue. The
   next day's log is then refused. If `--resume` and `--save` named one file, there's none to go back to.
5. **Nothing checks that the register is the latest.** Resuming an older one leaves out the days between,
   with no warning, and `--save` will write the result over a newer one.
6. **Seldom-read linen still crosses by itself,** mostly because a gap of `--silence` starts a new visit.
   100 items were parked a meter inside for an hour, with no noise and a read every four seconds from each
   antenna, at random. They gave 66 crossings and 8 missed returns, or 9 and none with `--silence 120s`.
7. **Blocking the antenna ahead of a cart loses it.** With that one 20 dB down, all 200 items were lost,
   and at most a fifth were `unsure`. A disturbance in an item's first seconds can add crossings instead.
8. **A cart that's passing when the log is cut** can be lost with no line in either run, and one that
   two doors hear is flagged as a missed return.

## 2027-01-07, of f796ca8
A second review of the same code, so bugs 1 and 2 are still there. I found two more, and both need a
disturbance on each side of the door. All of this was run on the built program:

- Parked linen with two or three disturbances that were apart, back to back or overlapping. With no noise,
  those that were at least a second apart changed no crossing. With noise, one disturbance that lasted
  half an hour made 1 item in 600 cross.
- 9,600 random routes of several legs, carts that shuttle, turns at the edge of `--settle`, an hour's wait
  after being wheeled up, and 12,000 patterns of gaps after parking. Few were wrong, and those were mostly
  read twice a second or less, as README.md warns.
- Logs with whole-second times, antennas that take turns of up to two seconds, and other thresholds.
- Time zones, leap seconds, forms of `--overdue`, files joined by `cat`, and pipes in place of files.
- A live feed and its interruption, a register's permissions, and 300 races to save one register. In none
  did both runs succeed.

### Bug 3: two disturbances that overlap make parked linen exit, though they begin 20 seconds apart
**Input.** A sheet is parked inside and never moves. Each antenna reads it four times a second, with no
noise. One person stands by the outside antenna from 20 s to 60 s, and another by the inside one from
40 s to 80 s.

```python
print("time,door,side,tag,rssi")
for q in range(480):
    s = q / 4
    t = f"2027-01-07T08:{q // 240:02}:{s % 60:06.3f}Z"
    print(f"{t},main,inside,S1,{-70 if 40 <= s < 80 else -50}")
    print(f"{t},main,outside,S1,{-80 if 20 <= s < 60 else -62}")
```

**The right answer** is no crossing (rules 3 and 8), as with either person alone. The outside signal never
gets above its usual -62, each change is in one signal, and the last 40 seconds are just like the first 20.
README.md says that a parked item only crosses once both signals have "changed at the same time", and that
"once both are back, the item is where it was". Its exception is for two disturbances "that begin together".

**The program** prints an exit at 08:01:00.500, and no entry after it. It exits with 0.

- The sheet stays out in the register, and goes overdue with `maybe_back` false. Its real exit the next
  day is flagged as a missed return.
- If it's really wheeled out in the same visit, even an hour later, that exit isn't printed (rule 9).
- With 2.5 dB of noise, 179 of 200 sheets had a false crossing at two reads a second, 199 at four and
  200 at twelve. None did when the changes were only three seconds apart.
- The first change can be long before the second. If the outside signal goes to -53 and stays there, as
  with a steel cart left by the door, then ten seconds of -70 inside, an hour later, give an exit.

### Bug 4: two overlapping reflections that have passed lose a later exit, with no warning
**Input.** The same sheet has a reflection inside from 20 s to 60 s, and one outside from 40 s to 80 s.
At 120 s it's wheeled out.

```python
print("time,door,side,tag,rssi")
for q in range(496):
    s = q / 4
    t = f"2027-01-07T08:{q // 240:02}:{s % 60:06.3f}Z"
    inside, outside = (-42 if 20 <= s < 60 else -50), (-48 if 40 <= s < 80 else -62)
    if s >= 120: inside, outside = (-45, -52) if s < 121 else (-52, -45) if s < 122 else (-62, -50)
    print(f"{t},main,inside,S1,{inside}")
    print(f"{t},main,outside,S1,{outside}")
```

**The right answer** is one exit at 08:02:01.500 (rules 2 and 9), which is what's printed with either
reflection alone. Both signals have been back to normal for 40 seconds when it leaves. Unlike in bug 1,
neither antenna is ever silent.

**The program** prints nothing, not even `unsure`, and exits with 0. `--explain` says `sat_nearby`.

- It's the same if the sheet stands for an hour after the reflections.
- With 2.5 dB of noise, 15 of 200 exits were lost at two reads a second, 41 at four and 67 at twelve.

### For the owner to decide
These are on top of the eight above. I saw each one, and README.md, NOTES.md or SPEC.md allows it.

9. **A dead antenna gives no warning.** A log in which one side of a door has no reads at all prints nothing,
   and the exit code is 0. Linen that came back that day would stay out.
10. **One disturbance that ends as another begins,** on the other side and within half a second, can add a
    crossing or lose a later one. That hit up to 1 in 10 of the pairs that I tried.
11. **A scan that's cut short can tick off the wrong tag.** If its last line, `S12`, is cut to `S1`, then
    S1 is found.
12. **An offset whose door is mistyped does nothing,** with no warning. That goes for `Main:inside:12`, and
    for `main:inside:12,main:outside:3`, which is taken for one door with a long name.
13. **Two `--items` files joined by `cat`** add an unseen item of the type `type` to the stock, since the
    second header is taken for a row.
