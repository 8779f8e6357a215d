// The terms of Track's claims about rule 3: that a change in one signal does nothing to
// parked linen.
part of track

// Whether the item is parked, and this side has kept to within a quarter of the margin of its calm
// level, or to its calm silence.
pub spec fn Track.is_held_by(self, side: Side, tuning: Tuning) -> Bool {
  @parking.is_held_by(side, tuning.margin) and @is_kept_by(side, @parking.calm_level(side))
}

// Whether this side still does, with the reads of the current step.
spec fn Track.is_steady_on(self, side: Side, tuning: Tuning) -> Bool {
  @is_held_by(side, tuning) and @parking.is_calm(@signals, side, tuning.margin)
}

// Whether overlapping disturbances have left this side at this level, and it has kept to within an
// eighth of the margin of that for five seconds.
pub spec fn Track.is_held_at(self, side: Side, level: Decibels?, tuning: Tuning) -> Bool {
  @parking.is_held_at(side, level, tuning.margin) and @is_kept_by(side, level)
}

// Whether it still does, with the reads of the current step.
spec fn Track.is_steady_at(self, side: Side, level: Decibels?, tuning: Tuning) -> Bool {
  @is_held_at(side, level, tuning)
    and is_very_close(@signals.on(side).level(), level, tuning.margin)
}

// Whether no fetch can end in a crossing while this side hears the tag at this level.
spec fn Track.is_kept_by(self, side: Side, level: Decibels?) -> Bool {
  fetch = @fetch else return true
  fetch.from == side and level is not none
}

// Whether nothing is remembered of any disturbance. A fetch is only kept if it has taken the
// item out of the old side's hearing.
spec fn Track.is_as_it_was(self) -> Bool {
  @place == @undisturbed
    and @parking.is_as_it_was()
    and if @fetch is some(fetch) { @parking.calm_level(fetch.from) is none } else { true }
}

// Whether the item is parked, and nothing is left to settle of the move that brought it there.
spec fn Track.is_at_rest(self, tuning: Tuning) -> Bool {
  @parking.calm_signals() is some(calm) and @undisturbed.is_at_rest(calm, tuning)
}
