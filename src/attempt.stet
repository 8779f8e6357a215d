// Follows a change of lead while it settles, and then judges whether the item has crossed.
part of place

// When reads stop short, as at the end of a log, whichever antenna had the last turn takes the lead
// for a moment. So the new side has to hear the tag for longer than that.
const min_steps = 2

// A tag that's seldom read may only get one read on its way past an antenna. So one read is only
// taken for a stray if the other side has heard the tag in this many steps.
const well_heard_steps = 6

// One stray read can only sway an average of up to this many.
const few_reads = 4

// An average of fewer reads than this is too noisy to overrule the baseline.
const clear_reads = 3

// A crossing that may be under way, because the other side has taken the lead.
type Attempt {
  since: Moment,
  peak: Decibels,     // The best that the new side has heard it.
  steps_heard: Size,  // By the new side, from the start of the window in which it took the lead.
  changes: Size,      // The baseline's, when it began.
  // What each side hears in the second half of the wait, when the item should be clear of the door.
  behind: Average = Average {},
  ahead: Average = Average {},
  weakest: Decibels = 0,  // Of the reads in `ahead`.
}

// Lets any attempt settle for another step, and places the item when its time is up.
fn Place.settle(edit self, signals: Signals, now: Moment, tuning: Tuning) -> Passage? {
  :crossing(stay, so_far) = self else return none
  var attempt = copy so_far
  attempt.follow(stay.side, signals, now, tuning)
  if now - attempt.since < tuning.settle {
    self = :crossing(stay, attempt)
    return none
  }

  attempt.drop_strays(stay, tuning)
  attempt.fill_gap(stay.side, signals)
  verdict = attempt.judge(stay, signals, tuning)

  to = stay.side.opposite()
  var moved = Stay.new(to, attempt.peak, attempt.behind.level(), tuning)
  moved.is_guess = verdict is :misplaced
  self = :staying(if verdict is :stayed { stay } else { moved })
  if verdict is not :crossed { return none }
  Passage { time: attempt.since - signal.window / 2, to }
}

// Takes in the current step's reads.
fn Attempt.follow(edit self, from: Side, signals: Signals, now: Moment, tuning: Tuning) {
  to = from.opposite()
  if signals.on(to).current_step().count > 0 { @steps_heard += 1 }
  if now - @since > tuning.settle / 2 {
    @behind = @behind.plus(signals.on(from).current_step())
    @ahead = @ahead.plus(signals.on(to).current_step())
    @weakest = min(@weakest, signals.on(to).weakest)
  }
}

// A stray read on either side could make it look as if the item were back in the doorway.
fn Attempt.drop_strays(edit self, stay: Stay, tuning: Tuning) {
  if @is_stray(@behind, stay, tuning) { @behind = Average {} }
  @ahead = @ahead_without_stray(tuning)
}

// If the strengths haven't changed in the wait, the old side's silence is a gap, and not a fade.
// Both sides are then taken at their usual strengths, so that like is compared with like.
fn Attempt.fill_gap(edit self, from: Side, signals: Signals) {
  if @has_kept_strengths(signals) and @behind.count == 0 {
    @behind = Average.of(signals.baseline.level(from))
    @ahead = Average.of(signals.baseline.level(from.opposite()))
  }
}

// Whether the usual strengths are known, and haven't changed since the attempt began.
fn Attempt.has_kept_strengths(self, signals: Signals) -> Bool {
  signals.baseline.is_known() and signals.baseline.changes == @changes
}

// `misplaced` means that the item has been on the new side all along, as when a log begins with a
// parked tag's read by the farther antenna.
type Verdict = crossed | stayed | misplaced

// An item that moves through a door gets closer to one antenna and farther from the other. If only
// one signal changed, it was something else that moved, such as a person in front of an antenna.
// The item is then on the side that has led for longer, until the lead changes back.
fn Attempt.judge(self, stay: Stay, signals: Signals, tuning: Tuning) -> Verdict {
  if @came_of_gap(stay.side.opposite(), signals, tuning) { return :stayed }
  if @steps_heard < min_steps or @is_in_doorway(tuning) { return :stayed }

  has_risen = is_below(stay.recent_across, @peak, tuning)
  has_faded = is_below(@behind.level(), stay.peak, tuning)
  if has_risen and has_faded and is_heard_enough(signals) { return :crossed }
  if stay.lead < 0 or stay.is_guess { :misplaced } else { :stayed }
}

// Whether the new side may only have led because of a gap in the old side's reads.
fn Attempt.came_of_gap(self, to: Side, signals: Signals, tuning: Tuning) -> Bool {
  is_backed = @is_clear(tuning) or usually_leads(to, signals, tuning)
  signals.baseline.is_unmoved() or (@has_kept_strengths(signals) and not is_backed)
}

// Whether the old side still hears the tag strongly, and the new one doesn't hear it clearly
// better.
fn Attempt.is_in_doorway(self, tuning: Tuning) -> Bool {
  behind = @behind.level() else return false
  if behind < tuning.strong { return false }
  ahead = @ahead.level() else return true
  not is_below(behind, ahead, tuning)
}

// Whether both sides have gone on reading the tag, and the new one hears it clearly better.
fn Attempt.is_clear(self, tuning: Tuning) -> Bool {
  ahead = @ahead.level() else return false
  min(@behind.count, @ahead.count) >= clear_reads and is_below(@behind.level(), ahead, tuning)
}

// Whether the new side has heard the tag often, and clearly better than one read at this level.
fn Attempt.outweighs(self, level: Decibels?, tuning: Tuning) -> Bool {
  @steps_heard >= well_heard_steps and is_below(level, @peak, tuning)
}

// Whether what the old side has heard is a single read, and too weak for the item to be back there.
fn Attempt.is_stray(self, heard: Average, stay: Stay, tuning: Tuning) -> Bool {
  level = heard.level()
  heard.count == 1 and @outweighs(level, tuning) and is_below(level, stay.peak, tuning)
}

// Returns what the new side has heard, without its weakest read if that's a stray among a few.
fn Attempt.ahead_without_stray(self, tuning: Tuning) -> Average {
  if not 2 <= @ahead.count <= few_reads { return @ahead }
  rest = Average { total: @ahead.total - @weakest, count: @ahead.count - 1 }
  is_stray = rest.level() is some(level) and is_below(@weakest, level, tuning)
  if is_stray and @outweighs(@weakest, tuning) { rest } else { @ahead }
}
