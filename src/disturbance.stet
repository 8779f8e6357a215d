// The terms of Track's claims about rules 8 and 9: that a change in one signal does nothing to
// parked linen.
part of track

// Whether the item is parked, and this side has kept to within a quarter of the margin of its usual
// level, or to its usual silence.
pub spec fn Track.is_held_by(self, side: Side, tuning: Tuning) -> Bool {
  @parking.is_held_by(side, tuning.margin)
}

// Whether this side still does, with the reads of the current step.
spec fn Track.is_steady_on(self, side: Side, tuning: Tuning) -> Bool {
  @is_held_by(side, tuning) and @parking.is_usual(@signals, side, tuning.margin)
}

// Whether overlapping disturbances have left this side at this level, and it has kept to within an
// eighth of the margin of that for five seconds.
pub spec fn Track.is_held_at(self, side: Side, level: Decibels?, tuning: Tuning) -> Bool {
  @parking.is_held_at(side, level, tuning.margin)
}

// Whether it still does, with the reads of the current step.
spec fn Track.is_steady_at(self, side: Side, level: Decibels?, tuning: Tuning) -> Bool {
  @is_held_at(side, level, tuning)
    and parking.is_very_close(@signals.on(side).level(), level, tuning.margin)
}

// Whether the item is parked, and nothing is left to settle of the move that brought it there.
spec fn Track.is_at_rest(self, tuning: Tuning) -> Bool {
  @parking.usual_signals() is some(usual) and @undisturbed.is_at_rest(usual, tuning)
}

// Whether no crossing is under way, and these signals don't put the item on the other side.
spec fn Place.is_at_rest(self, signals: Signals, tuning: Tuning) -> Bool {
  match self {
    :unknown => true
    :staying(stay) => leader(signals, tuning)?.0 != stay.side.opposite()
    :crossing(_, _) => false
  }
}

// Returns the place and the crossing that `advance` would give.
fn Place.after_step(self, signals: Signals, now: Moment, tuning: Tuning) -> (Place, Passage?) {
  var place = self
  passage = place.advance(signals, now, tuning)
  (place, passage)
}
