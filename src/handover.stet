// Keeps a run from counting reads that the runs before it have covered.

// Only this read is affected.
pub data BehindClock { clock: Moment }

// The log has been counted, or comes before one that has.
pub data OutOfTurn { clock: Moment }

// How far the run's first two reads have got.
type Opening = no_reads | one_old_read | over

pub type Handover {
  pub readonly clock: Moment?,  // The resumed one.
  pub readonly max_delay: Duration,
  opening: Opening = :no_reads,
  pub readonly offered: ProofOnly<List<Moment>> = proof_only([]),
}
  claim (@opening is :no_reads) == @offered.is_empty()
  claim (@opening is :one_old_read)
    == (@offered.size == 1 and is_long_before(@offered[0], @clock, @max_delay))

pub spec fn is_long_before(time: Moment, resumed: Moment?, max_delay: Duration) -> Bool {
  resumed is some(clock) and clock - time > max_delay
}

pub spec fn is_covered(time: Moment, resumed: Moment?) -> Bool {
  resumed is some(clock) and time <= clock
}

// Whether the run has had just two reads, and both were long before the resumed clock.
pub spec fn Handover.is_out_of_turn(self) -> Bool {
  @offered.size == 2 and every time in @offered { is_long_before(time, @clock, @max_delay) }
}

pub fn Handover.new(clock: Moment?, max_delay: Duration) -> Handover {
  claim result.clock == clock and result.max_delay == max_delay and result.offered == []

  Handover { clock, max_delay }
}

// Has to be given the time of each of the run's reads, and fails unless that read may be used.
pub fn Handover.admit(edit self, time: Moment) {
  claim @clock == old @clock and @max_delay == old @max_delay and @offered == old @offered + [time]
  claim if @is_out_of_turn() {
    fails OutOfTurn
  } else if is_covered(time, @clock) {
    fails BehindClock
  } else {
    succeeds
  }

  is_old = @clock is some(resumed) and resumed - time > @max_delay
  before = @opening
  @opening = if is_old and before is :no_reads { :one_old_read } else { :over }
  @offered = proof_only(@offered + [time])

  clock = @clock else return
  if is_old and before is :one_old_read { fail OutOfTurn { clock } }
  if time <= clock { fail BehindClock { clock } }
}
