// Learns each antenna's usual strength for a tag that's seldom read.
//
// A window with no reads looks like a signal that has faded. A baseline goes by the reads alone, so
// no gap between them changes it.
import ./reads { Decibels, Margin, Side }
import ./signal { Average }

// An item that's wheeled through is heard by one antenna and then by the other. So the usual
// strengths are only known once an antenna has come back from a gap this many times.
const min_gaps = 2

// A reflection may come and go too, but not this often at one strength.
const persistent_gaps = 8

// One side's reads since the strengths last changed.
type Trend {
  average: Average = Average {},
  is_followed: Bool = false,  // Whether the other side has read the tag since this one did.
}

pub type Baseline {
  trends: [Trend; 2] = [Trend {}; 2],  // By side.
  gaps: Size = 0,
  drift: Decibels = 0,  // The evidence that the strengths have changed.
  pub readonly changes: Size = 0,
}

pub fn Baseline.new() -> Baseline { Baseline {} }

pub fn Baseline.is_known(self) -> Bool { @gaps >= min_gaps }

pub fn Baseline.is_persistent(self) -> Bool { @gaps >= persistent_gaps }

// Whether the usual strengths are known, and are those at which the tag was first heard.
pub fn Baseline.is_unmoved(self) -> Bool { @is_known() and @changes == 0 }

// Returns none until it's known.
pub fn Baseline.level(self, side: Side) -> Decibels? {
  if @is_known() { @trends[Int(side)].average.level() } else { none }
}

// Whether a step's level is within half the margin of this side's usual one, or is a gap.
pub spec fn Baseline.expects(self, side: Side, level: Decibels?, margin: Margin) -> Bool {
  heard = level else return true
  @level(side) is some(usual) and (heard.units - usual.units).abs() * 2 <= margin.units
}

// Takes one side's level for a step in which it read the tag.
pub fn Baseline.hear(edit self, side: Side, level: Decibels, ends_gap: Bool, margin: Margin) {
  claim if (old self).expects(side, level, margin) {
    @is_known()
      and @changes == old @changes
      and @level(side.opposite()) == (old self).level(side.opposite())
  }

  if @trends[Int(side)].average.level() is some(usual) {
    // Noise seldom adds up to this much, but a move does in a read or two.
    excess = (level - usual).abs() - margin.div(2, :ceiling)
    @drift = max(@drift + excess, 0)
    if excess > 0 and @drift * 2 >= margin * 3 {
      self = Baseline { changes: @changes + 1 }
    } else if ends_gap and @trends[Int(side)].is_followed {
      @gaps += 1
    }
  }

  @trends[Int(side)] = Trend { average: @trends[Int(side)].average.plus(Average.of(level)) }
  @trends[Int(side.opposite())].is_followed = true
}

// For reads that turn out to have been a reflection. The gaps in and around them go too.
pub fn Baseline.forget(edit self, side: Side) {
  @trends[Int(side)] = Trend {}
  @gaps = 0
}

// For an item that's parked where both antennas hear it, which shows as much as one gap does.
pub fn Baseline.note_parked(edit self) { @gaps = max(@gaps, 1) }
