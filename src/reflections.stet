// Tells a reflection from an antenna that only reads a tag seldom. Either brings a few reads to a
// side that was silent, but only the second belongs in the baseline.
//
// There are two ways to tell. An antenna that joins in late is a `latecomer`, and its reads are
// forgotten if it stops. And while an item is parked, a silent side's reads are all taken for
// disturbances, until `with_disturbances` shows that they keep coming back at one strength.
part of signals

// Notices a latecomer. Once it stops, its reads were a reflection, however many there were.
fn Signals.follow_latecomer(edit self) {
  for side in Side.all {
    is_heard = @on(side).current_step().count > 0
    is_new = is_heard and not @streaks[Int(side)].is_going()
    if is_new and @alone.is_long() and not @baseline.is_known() { @latecomer = side }
    @streaks[Int(side)].end_step(is_heard)
  }

  if @is_read_on_both_sides() {
    @alone = Streak.new()
  } else {
    @alone.end_step(is_heard: Side.all.any(side => @on(side).current_step().count > 0))
  }

  late = @latecomer else return
  if not @streaks[Int(late)].is_going() {
    @forget_latecomer(late)
    @alone = @streaks[Int(late.opposite())]
  } else if @streaks[Int(late.opposite())].has_paused() {
    @latecomer = none  // The tag has moved, or both antennas read it seldom.
  }
}

fn Signals.forget_latecomer(edit self, late: Side) {
  @latecomer = none
  @baseline.forget(late)
  @with_disturbances.forget(late)
}

fn Signals.is_read_on_both_sides(self) -> Bool { @streaks.all(streak => streak.is_going()) }

// Returns the calm signals of an item that has just been parked at these levels. They have no noise
// and no disturbance, and count no later reads, since a disturbance may have made those.
pub fn Signals.parked_at(self, levels: Reading) -> Signals {
  var calm = Signals {
    ..self,
    inside: Signal.held_at(levels.inside, @inside.read_count),
    outside: Signal.held_at(levels.outside, @outside.read_count),
  }

  // The item may be parked before a reflection is known to have passed.
  if @latecomer is some(late) and levels.on(late) is none { calm.forget_latecomer(late) }
  calm
}

// Forgets what a disturbance has added to a parked item's signals.
pub fn Signals.forget_disturbance(edit self, calm: Signals) {
  for side in Side.all { @on(side).discount_after(calm.on(side).read_count) }
  if @latecomer is some(side) and calm.on(side).level() is not none { @latecomer = calm.latecomer }

  @baseline = calm.baseline
  if calm.inside.level() is not none and calm.outside.level() is not none {
    @baseline.note_parked()
  } else if @with_disturbances.is_persistent() and @is_read_on_both_sides() {
    // The side that was taken to be silent is only reading the tag seldom.
    @baseline = @with_disturbances
  }
}
