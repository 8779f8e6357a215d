// The terms that Track's claims use. None of this is in the built program.
//
// The first few say when a crossing can be dated. The rest are for rules 3 and 4 in NOTES.md: that
// linen isn't made to cross by one disturbance, by several that overlap, by being taken for fetched
// or by gaps in its reads.
part of track

// Whether the track is ready for the step that ends `now`, because it hasn't missed any.
pub spec fn Track.is_ready(self, now: Moment, tuning: Tuning) -> Bool {
  opaque
  @first_heard <= now
    and @place.is_ready(now, tuning)
    and @undisturbed.is_ready(now, tuning)
    and (@first_heard < now or (@place is :unknown and @undisturbed is :unknown))
}

// The earliest time of any crossing that the step that ends `now`, or a later one, can confirm.
pub spec fn Track.next_time(self, now: Moment, tuning: Tuning) -> Moment {
  opaque

  claim result <= now - tuning.delay() and result <= (@undecided_from() else result)

  settling = now - tuning.delay()
  min(settling, @undecided_from() else settling)
}

// Whether a crossing is no earlier than the track said that it could be, and before its next.
spec fn is_in_turn(
  before: Track,
  confirmed: Passage?,
  after: Track,
  now: Moment,
  tuning: Tuning,
) -> Bool {
  (first, next) = (before.next_time(now, tuning), after.next_time(now + signal.step, tuning))
  if confirmed is some(passage) { first <= passage.time < next } else { first <= next }
}

// Whether the item is parked, and this side has kept to within a quarter of the margin of its calm
// level, or to its calm silence.
pub spec fn Track.is_held_by(self, side: Side, tuning: Tuning) -> Bool {
  @parking.is_held_by(side, tuning.margin) and @is_kept_by(side, @parking.calm_level(side))
}

// Whether this side still does, with the reads of the current step.
spec fn Track.is_steady_on(self, side: Side, tuning: Tuning) -> Bool {
  @is_held_by(side, tuning) and @parking.is_calm(@signals, side, tuning.margin)
}

// Whether overlapping disturbances have left this side at this level, and it has kept to within an
// eighth of the margin of that for five seconds.
pub spec fn Track.is_held_at(self, side: Side, level: Decibels?, tuning: Tuning) -> Bool {
  @parking.is_held_at(side, level, tuning.margin) and @is_kept_by(side, level)
}

// Whether it still does, with the reads of the current step.
spec fn Track.is_steady_at(self, side: Side, level: Decibels?, tuning: Tuning) -> Bool {
  @is_held_at(side, level, tuning)
    and is_very_close(@signals.on(side).level(), level, tuning.margin)
}

// Whether no fetch can end in a crossing while this side hears the tag at this level.
spec fn Track.is_kept_by(self, side: Side, level: Decibels?) -> Bool {
  fetch = @fetch else return true
  fetch.from == side and level is not none
}

// Whether nothing is remembered of any disturbance. A fetch is only kept if it has taken the
// item out of the old side's hearing.
spec fn Track.is_as_it_was(self) -> Bool {
  @place == @undisturbed
    and @parking.is_as_it_was()
    and if @fetch is some(fetch) { @parking.calm_level(fetch.from) is none } else { true }
}

// Whether the item is parked, and nothing is left to settle of the move that brought it there.
spec fn Track.is_at_rest(self, tuning: Tuning) -> Bool {
  @parking.calm_signals() is some(calm) and @undisturbed.is_at_rest(calm, tuning)
}

// Whether the usual strengths are known, and haven't changed in this visit.
spec fn Track.is_unmoved(self) -> Bool {
  calm = @parking.calm_signals() else return @signals.is_unmoved()
  @signals.is_unmoved() and calm.baseline.is_unmoved() and calm.latecomer is none
}
