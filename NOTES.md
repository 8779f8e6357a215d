# Notes

## Open questions about the spec
The spec is a short brief, so these are decisions that the owner may want to change.

- **What do the readers' logs look like?** No format is given. The program reads CSV with the
  columns `time`, `door`, `side`, `tag` and `rssi`, and takes each tag's type from a second file.
- **Are the default thresholds right for the hotel's doors?** There was no real log to tune them on,
  so each one is an option.
- **Do all the doors lead to one linen room?** They're taken to, so an exit by one door and then an
  exit by another is a missed return.
- **Should two successive entries be flagged too?** The spec only names exits, so they aren't.

## Rules that must always hold
1. A tag heard on only one side of a door never produces a crossing.
2. An item that's wheeled through a door gives one crossing, in the right direction, however many
   times it was read.
3. Linen that's parked near a door, or that turns back, gives no crossing.
4. Each crossing belongs to exactly one cartload.
5. A cartload's counts match its tags.
6. An exit is flagged as a missed return exactly when that item's last crossing was an exit too.
7. No line of input is dropped without my being told.
