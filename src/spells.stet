// Notices a visit that looks like a crossing by the timing of its reads, whatever their strengths.
//
// An antenna's spell runs from its first to its last read that's less than the margin below its
// strongest in that visit. So it's the same for an antenna that's too weak as for a sound one.
import ./reads { Decibels, Margin, Side, Strength }
import ./tuning { Tuning }

pub data Sample { time: Moment, strength: Strength }

pub data Spell { start: Moment, end: Moment, best: Strength }

// One antenna's reads of one tag, of which only enough are kept to find its spell.
pub type Samples {
  pub readonly margin: Margin,
  // The reads that were stronger than all before them. There's at most one for each strength.
  records: List<Sample> = [],
  end: Moment = Moment.epoch(),  // The spell's, once there has been a read.
  pub readonly count: Size = 0,
  pub readonly heard: ProofOnly<List<Sample>> = proof_only([]),
}
  claim @count == @heard.size and @records.is_empty() == @heard.is_empty()
  claim every level: Decibels {
    @records.first_where(read => read.strength > level)
      == @heard.first_where(read => read.strength > level)
  }
  claim if @records.last() is some(best) {
    is_strongest(best.strength, @heard)
      and @heard.last_where(read => read.strength > best.strength - @margin)?.time == @end
  }

spec fn is_strongest(best: Decibels, heard: [Sample]) -> Bool {
  heard.any(read => read.strength == best) and heard.all(read => read.strength <= best)
}

// Whether this is the spell of an antenna that made these reads.
pub spec fn Spell.is_of(self, heard: [Sample], margin: Margin) -> Bool {
  is_strongest(@best, heard)
    and heard.first_where(read => read.strength > @best - margin)?.time == @start
    and heard.last_where(read => read.strength > @best - margin)?.time == @end
}

pub fn Samples.new(margin: Margin) -> Samples {
  claim result.heard == [] and result.margin == margin

  Samples { margin }
}

// Reads have to come in order of time.
pub fn Samples.add(edit self, read: Sample) {
  claim @heard == old @heard + [read] and @margin == old @margin

  best = @records.last()?.strength
  if not (best is some(level) and read.strength <= level) { @records.push(read) }
  if not (best is some(level) and read.strength <= level - @margin) { @end = read.time }
  @count += 1
  @heard = proof_only(@heard + [read])
}

// Returns none if there were no reads.
pub fn Samples.spell(self) -> Spell? {
  claim match result {
    some(spell) => spell.is_of(@heard, @margin)
    none => @heard == []
  }

  best = (try @records.last()).strength
  floor = best - @margin
  first = @records.first_where(read => read.strength > floor)
    else panic("the strongest read is in the spell")
  prove @heard.first_where(read => read.strength > floor) == first
  Spell { start: first.time, end: @end, best }
}

// Why a visit is unsure: where the item may have gone, and each side's strongest read.
pub data Doubt { to: Side, inside_best: Strength, outside_best: Strength }

// The rule in README.md, for a visit that had no crossing and enough reads.
pub spec fn suggests_move(first: Spell, second: Spell, tuning: Tuning) -> Bool {
  apart = second.start.micros() - first.end.micros()
  overlap = min(first.end, second.end).micros() - max(first.start, second.start).micros()
  (first.best >= tuning.strong or second.best >= tuning.strong)
    and first.start.micros() + 500_000 <= second.start.micros()
    and first.end.micros() + 500_000 <= second.end.micros()
    and apart <= tuning.settle.micros()
    and 2 * overlap <= second.end.micros() - first.start.micros()
}

const min_lag = 500ms

fn Spell.leads_into(self, next: Spell, tuning: Tuning) -> Bool {
  between = next.start - @end  // It's negative if they overlap.
  min(next.start - @start, next.end - @end) >= min_lag
    and between <= tuning.settle
    and -2 * between.micros() <= (next.end - @start).micros()
}

// For a visit that had no crossing. Returns none unless it's unsure.
pub fn doubt_of(inside: Samples, outside: Samples, tuning: Tuning) -> Doubt? {
  claim if inside.heard.size < 2 or outside.heard.size < 2 {
    result is none
  } else {
    inside.spell() is some(inner)
      and outside.spell() is some(outer)
      and (result?.to == :outside) == suggests_move(inner, outer, tuning)
      and (result?.to == :inside) == suggests_move(outer, inner, tuning)
      and (result is none
        or (result?.inside_best == inner.best and result?.outside_best == outer.best))
  }

  if min(inside.count, outside.count) < 2 { return none }
  (inner, outer) = (try inside.spell(), try outside.spell())
  if max(inner.best, outer.best) < tuning.strong { return none }

  (to, first, second) = if inner.start < outer.start {
    (Side.outside, inner, outer)
  } else {
    (Side.inside, outer, inner)
  }

  if not first.leads_into(second, tuning) { return none }
  Doubt { to, inside_best: inner.best, outside_best: outer.best }
}
