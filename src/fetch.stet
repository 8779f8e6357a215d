// Tells when parked linen has been fetched: wheeled through the door and away, though its changes
// passed for disturbances.
//
// Whoever fetches a cart blocks the antenna behind it, so that signal may hardly change until the
// cart is through. In the time that a crossing takes to settle, a reflection and a second person
// can look just the same. But parked linen goes on being heard, so this waits until the tag has
// gone.
import ./levels { distance, quarter }
import ./optionals { greater }
import ./parking { Spot }
import ./place { Passage, is_heard_enough, leader }
import ./reads { Decibels, Margin, Side }
import ./signal { Signal }
import ./signals { Signals }
import ./tuning { Tuning }

// Changes in the two signals that are five seconds apart are two disturbances.
const apart_steps = 20

// A tag that's still heard 15 seconds after the rise hasn't been wheeled away. Later crossings have
// to wait for the answer, so this also limits how late they're printed.
const most_steps = 60

// Nor has one whose signal ahead is back where it was for this many steps.
const back_steps = 20

// When reads stop short, either antenna may have had the last turn. So the one ahead has to go on
// for this many more steps.
const outlasting_steps = 2

// The course of the signal ahead, since it rose.
type Hump {
  before: Decibels,
  peak: Decibels,
  latest: Decibels,            // As of its last read.
  reads: List<Decibels> = [],  // How far each step's weakest read was above `before`, if at all.
  steps_back: Size = 0,
}

fn Hump.follow(edit self, ahead: Signal, margin: Margin) {
  level = ahead.level() else return
  if (level - @before).abs() * 2 < margin { @steps_back += 1 }
  if ahead.current_step().count == 0 { return }

  // An average would split a sudden drop in two, if it came in the middle of a step.
  @reads.push(max(ahead.weakest - @before, 0))
  @peak = max(@peak, level)
  @latest = level
}

fn Hump.has_gone_far(self, tuning: Tuning) -> Bool {
  is_weak = @latest < tuning.strong or (@before - @latest) * 4 >= tuning.margin
  is_weak and @peak - @latest >= tuning.margin * 2
}

// A reflection comes and goes all at once, but the signal of a passing item doesn't.
fn Hump.rose_by_degrees(self, margin: Margin) -> Bool {
  @reads.first() is some(first) and (@peak - @before - first) * 2 >= margin
}

// No one drop may be over two thirds of the fall. Each is down to the best of the later reads, so
// wavering doesn't add to it.
fn Hump.fell_by_degrees(self) -> Bool {
  last = @reads.last() else return false
  var best = last
  var steepest: Decibels = 0
  for read in reverse @reads {
    steepest = max(steepest, read - best)
    best = max(best, read)
  }

  steepest * 3 <= (best - last) * 2
}

pub type Fetch {
  pub readonly from: Side,
  began: Moment,  // When the signal ahead rose.
  ahead: Hump,
  best_behind: Decibels,  // Less than five seconds before the rise, or after it.
  // Steps are numbered from the rise.
  step: Size = 0,
  led_at: Size? = none,  // When the side ahead took the lead.
  last_ahead: Size = 0,  // Each side's last read.
  last_behind: Size? = none,
}

// Returns the earliest time that its crossing could have.
pub fn Fetch.earliest(self) -> Moment { @began - signal.window / 2 }

// Returns one if this step's reads on the far side of a parked item have clearly risen, from both
// their calm level and the one that they had five seconds ago.
pub fn Fetch.begin(
  spot: Spot,
  from: Side,
  signals: Signals,
  now: Moment,
  tuning: Tuning,
) -> Fetch? {
  to = from.opposite()
  read = try signals.on(to).current_step().level()
  (calm, earlier) = (spot.calm.on(to), spot.five_seconds_ago().on(to))
  before = greater(calm, earlier) else (tuning.strong - tuning.margin)
  if read - before < tuning.margin { return none }

  // One step is a quarter of the window, so it's enough to stir the level.
  level = try signals.on(to).level()
  if not (has_stirred(level, calm, tuning.margin) and has_stirred(level, earlier, tuning.margin)) {
    return none
  }

  best_behind = try best_lately(spot, from)
  ahead = Hump { before, peak: level, latest: level }
  Fetch { from, began: now, ahead, best_behind }
}

fn has_stirred(level: Decibels, before: Decibels?, margin: Margin) -> Bool {
  distance(level, before, margin) >= quarter(margin)
}

// Returns a side's best level of the last five seconds, unless that side is silent when it's calm.
fn best_lately(spot: Spot, side: Side) -> Decibels? {
  claim if result is not none {
    spot.calm.on(side) is not none
      and any reading in spot.last_five_seconds() { reading.on(side) is not none }
  }

  if spot.calm.on(side) is none { return none }
  spot.last_five_seconds().filter_map(reading => reading.on(side)).max()
}

// What the rest of the track has made of a step.
pub data News {
  settled: Passage?,  // A crossing that has settled in the ordinary way.
  is_calm: Bool,      // Whether the item is parked, and nothing disturbs it.
  has_gone: Bool,     // Whether the tag has gone unheard for --silence, with nothing settling.
}

// A fetch that's over gives the step's crossing, which is its own, the one that settled, or none.
pub type Decision = undecided | over(Passage?)

pub fn Fetch.end_step(
  edit self,
  signals: Signals,
  news: News,
  now: Moment,
  tuning: Tuning,
) -> Decision {
  if not @follow(signals, tuning) { return :over(news.settled) }
  if news.settled is some(settled) { return :over(@redate(settled, signals, tuning)) }
  if not (news.is_calm or news.has_gone) { return :undecided }

  // An item's last faint reads can be steady enough for it to count as parked again. So being calm
  // only ends a fetch that shows no crossing.
  passage = @passage(signals, tuning) else return :over(none)

  // A fetch has to settle too, which may outlast a short silence.
  if news.has_gone and now - passage.time >= tuning.delay() { :over(passage) } else { :undecided }
}

// A crossing that had to wait again, while the item still counted as parked, is dated late. This
// gives it the fetch's time instead.
fn Fetch.redate(self, settled: Passage, signals: Signals, tuning: Tuning) -> Passage {
  fetched = @passage(signals, tuning) else return settled
  is_late = fetched.to == settled.to and settled.time - fetched.time > tuning.settle / 2
  if is_late { fetched } else { settled }
}

// Takes in the current step's reads, and returns whether this may still be a fetch.
fn Fetch.follow(edit self, signals: Signals, tuning: Tuning) -> Bool {
  claim @from == old @from and @earliest() == (old self).earliest()

  is_possible = @follow_behind(signals.on(@from), tuning.margin)
    and @follow_ahead(signals.on(@from.opposite()), leader(signals, tuning)?.0, tuning.margin)
  @step += 1
  is_possible
}

// The signal behind has to be down before five seconds are up, and to stay down.
fn Fetch.follow_behind(edit self, behind: Signal, margin: Margin) -> Bool {
  is_due = @step + 1 >= apart_steps
  if not is_due and behind.level() is some(level) { @best_behind = max(@best_behind, level) }

  read = behind.current_step().level() else return true
  @last_behind = @step
  not is_due or ((@best_behind - read) * 2 >= margin and @step < most_steps)
}

// The signal ahead has to stay up until it leads, or else its rise was noise.
fn Fetch.follow_ahead(edit self, ahead: Signal, leading: Side?, margin: Margin) -> Bool {
  @ahead.follow(ahead, margin)
  if @ahead.steps_back >= back_steps { return false }
  if leading == @from and @last_behind == @step {
    @led_at = none
  } else if leading == @from.opposite() and @ahead.latest - @ahead.before >= margin {
    @led_at = @led_at else @step
  }

  read = ahead.current_step().level() else return true
  @last_ahead = @step
  (@led_at is not none or (read - @ahead.before) * 2 >= margin) and @step < most_steps
}

// Returns the crossing that the item has made, supposing that it isn't heard again.
fn Fetch.passage(self, signals: Signals, tuning: Tuning) -> Passage? {
  // As with any crossing, neither a stray read nor a gap can make one.
  if not is_heard_enough(signals) or signals.baseline.is_unmoved() { return none }

  is_left_behind = match @last_behind {
    some(last) => @last_ahead - last >= outlasting_steps
    none => @ahead.rose_by_degrees(tuning.margin)  // Only the signal ahead shows which way it went.
  }

  has_faded = @ahead.has_gone_far(tuning) and @ahead.fell_by_degrees()
  if not (is_left_behind and has_faded and signals.on(@from).level() is none) { return none }
  Passage { time: @earliest() + signal.step * (try @led_at), to: @from.opposite() }
}
