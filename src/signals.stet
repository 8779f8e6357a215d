// Keeps all that a door's two antennas have heard of one tag: each side's signal, its usual
// strengths and how noisy it is.
part reflections

import ./baseline { Baseline }
import ./levels { Reading }
import ./noise { Noise }
import ./reads { Margin, Side }
import ./signal { Signal }
import ./streak { Streak }

pub data Signals {
  inside: Signal = Signal.new(),
  outside: Signal = Signal.new(),
  baseline: Baseline = Baseline.new(),
  noise: Noise = Noise.new(),
  // The rest are for reflections.stet.
  with_disturbances: Baseline = Baseline.new(),  // The baseline, with only reflections forgotten.
  streaks: [Streak; 2] = [Streak.new(); 2],      // By side.
  alone: Streak = Streak.new(),                  // Of the reads since both streaks were last going.
  // An antenna that only began to read the tag long after the other, and hasn't stopped. It may be
  // reading it seldom, or hearing a reflection.
  latecomer: Side? = none,
}

pub fn Signals.on(self, side: Side) -> edit Signal {
  match side {
    :inside => @inside
    :outside => @outside
  }
}

pub fn Signals.reading(self) -> Reading {
  Reading { inside: @inside.level(), outside: @outside.level() }
}

pub spec fn Signals.is_unmoved(self) -> Bool {
  @baseline.is_unmoved() and @with_disturbances.is_unmoved() and @latecomer is none
}

// Whether each side has heard the tag at about its usual strength in this step, or not at all.
pub spec fn Signals.are_as_usual(self, margin: Margin) -> Bool {
  every side: Side {
    @baseline.expects(side, @on(side).current_step().level(), margin)
      and @with_disturbances.expects(side, @on(side).current_step().level(), margin)
  }
}

// Adds the current step's reads to the baselines.
pub fn Signals.update_baselines(edit self, margin: Margin) {
  claim @inside == old @inside and @outside == old @outside
  claim if (old self).is_unmoved() and (old self).are_as_usual(margin) { @is_unmoved() }

  @follow_latecomer()
  for side in Side.all {
    level = @on(side).current_step().level() else continue
    ends_gap = @on(side).earlier_steps_heard() == 0
    @baseline.hear(side, level, ends_gap, margin)
    @with_disturbances.hear(side, level, ends_gap, margin)
    @noise.hear(side, level, margin)
  }
}

pub fn Signals.start_step(edit self) {
  @inside.start_step()
  @outside.start_step()
}
