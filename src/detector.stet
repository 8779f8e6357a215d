// Follows every tag at every door, and reports crossings in order of time.
import ./place { Passage }
import ./reads { Name, Read, Side }
import ./signal { end_of_time, step }
import ./spells { Sample }
import ./track { Outcome, Track }
import ./tuning { Tuning }

// An exit leaves the linen room, and an entry comes into it.
pub type Direction = exit | entry

pub fn direction_to(side: Side) -> Direction {
  if side is :outside { :exit } else { :entry }
}

pub data Crossing { time: Moment, door: Name, tag: Name, direction: Direction }

// A tag's time at a door, from the start of the step of its first read to the end of its last's.
pub data Visit {
  start: Moment,
  end: Moment,
  door: Name,
  tag: Name,
  outcome: Outcome,
  inside_reads: Size,
  outside_reads: Size,
}

// The crossings that were confirmed, and the visits that ended.
pub data Detections { crossings: List<Crossing> = [], visits: List<Visit> = [] }

fn Detections.append(edit self, more: Detections) {
  @crossings.extend(more.crossings)
  @visits.extend(more.visits)
}

pub type Detector {
  tuning: Tuning,
  now: Moment,                               // The end of the current step.
  tracks: Map<(Name, Name), Track> = Map(),  // By door and tag.
  undecided_from: Moment? = none,            // The earliest of the tracks'.
  waiting: List<Crossing> = [],              // Confirmed, but an earlier one may still come.
  pub readonly heard: ProofOnly<List<Read>> = proof_only([]),
  pub readonly detected: ProofOnly<List<Crossing>> = proof_only([]),
}
  // A tag that's heard on only one side of a door never produces a crossing there.
  claim every crossing in @detected { was_heard_on_both_sides(@heard, crossing) }
  claim every crossing in @waiting { was_heard_on_both_sides(@heard, crossing) }

  // No crossing is detected twice.
  claim every crossing: Crossing { @detected.count_of(crossing) <= 1 }
  claim every crossing: Crossing { @waiting.count_of(crossing) <= 1 }

  // Crossings are detected in order of time, and any that's still to be detected will be no
  // earlier.
  claim is_in_order(@detected)
  claim every crossing in @detected { crossing.time < @next_crossing_time() }
  claim every _, track in @tracks { track.is_ready(@now, @tuning) }
  claim every _, track in @tracks { track.next_time(@now, @tuning) >= @next_crossing_time() }
  claim @now >= reads.earliest

  // A crossing only waits for a track that's undecided, and its own track can't give it again.
  claim if @tracks.is_empty() { @undecided_from is none }
  claim every crossing in @waiting {
    @next_crossing_time() <= crossing.time and is_past(crossing, @tracks, @now, @tuning)
  }

  // A track counts reads on a side only if that tag was really read on that side of that door.
  claim every key, track in @tracks {
    every side: Side {
      if track.reads_on(side) > 0 { was_heard(@heard, key.0, key.1, side) }
    }
  }

spec fn Crossing.key(self) -> (Name, Name) { (@door, @tag) }

spec fn count_for(crossings: [Crossing], key: (Name, Name)) -> Int {
  crossings.count(crossing => crossing.key() == key)
}

spec fn Crossing.destination(self) -> Side {
  if @direction is :exit { :outside } else { :inside }
}

// Whether any further crossing by this tag at this door will be later.
spec fn is_past(
  crossing: Crossing,
  tracks: Map<(Name, Name), Track>,
  now: Moment,
  tuning: Tuning,
) -> Bool {
  if crossing.time >= now - tuning.delay() { return false }
  track = tracks.get(crossing.key()) else return true
  crossing.time < track.next_time(now, tuning)
}

pub spec fn is_in_order(crossings: [Crossing]) -> Bool {
  every later in 0..crossings.size {
    every earlier in 0..later { crossings[earlier].time <= crossings[later].time }
  }
}

pub spec fn was_heard(heard: [Read], door: Name, tag: Name, side: Side) -> Bool {
  any read in heard { read.door == door and read.tag == tag and read.side == side }
}

pub spec fn was_heard_on_both_sides(heard: [Read], crossing: Crossing) -> Bool {
  was_heard(heard, crossing.door, crossing.tag, :inside)
    and was_heard(heard, crossing.door, crossing.tag, :outside)
}

// The clock begins before any read can have been made.
pub fn Detector.new(tuning: Tuning) -> Detector {
  claim result.heard == [] and result.detected == [] and result.step_start() <= reads.earliest

  Detector { tuning, now: reads.earliest }
}

// The earliest time of any crossing that's still to be detected.
pub spec fn Detector.next_crossing_time(self) -> Moment {
  sooner(@now - @tuning.delay(), @undecided_from)
}

pub fn Detector.step_start(self) -> Moment { @now - step }

// Reads have to come in order of time. Returns what was detected before this one.
pub fn Detector.hear(edit self, read: Read) -> Detections {
  require read.time >= @step_start()
  proved require read.time >= @step_start()
  claim @heard == old @heard + [read] and @step_start() <= read.time
  claim @detected == old @detected + result.crossings
  claim every crossing in result.crossings { crossing.time >= (old self).next_crossing_time() }
  claim @next_crossing_time() >= (old self).next_crossing_time()

  var detected = Detections {}
  while read.time >= @now and not @tracks.is_empty() { detected.append(@end_step()) }
  if read.time >= @now { @now = end_of_step(read.time) }

  edit track =
    @tracks.get_or_insert_by((read.door, read.tag), () => Track.new(@now, @tuning.margin))
  track.hear(@now, read.side, Sample { time: read.time, strength: read.strength })
  @heard = proof_only(@heard + [read])
  detected
}

// Takes the end of the input as silence, and returns what was still to be detected.
pub fn Detector.finish(edit self) -> Detections {
  claim @heard == old @heard and @detected == old @detected + result.crossings
  claim @tracks.is_empty() and @waiting.is_empty()
  claim every crossing in result.crossings { crossing.time >= (old self).next_crossing_time() }

  var detected = Detections {}
  while not @tracks.is_empty() { detected.append(@end_step()) }
  detected
}

// Returns a time before which every crossing has been reported. One that settles is dated half a
// window before its wait began, and the wait is rounded up to whole steps.
pub fn Detector.reported_until(self) -> Moment {
  claim @next_crossing_time() - step <= result <= @next_crossing_time()

  sooner(@now - @tuning.settle - step - signal.window / 2, @undecided_from)
}

fn sooner(time: Moment, other: Moment?) -> Moment { min(time, other else time) }

fn end_of_step(time: Moment) -> Moment {
  Moment.from_ms(time.ms().floor_div(step.ms()) * step.ms()) + step
}

// A fetch takes longer to confirm than other crossings do, so those after it wait their turn.
fn Detector.end_step(edit self) -> Detections {
  require @now < end_of_time
  claim @heard == old @heard and @detected == old @detected + result.crossings
  claim @now == old @now + step
  claim every crossing in result.crossings { crossing.time >= (old self).next_crossing_time() }
  claim @next_crossing_time() >= (old self).next_crossing_time()

  // Each crossing that a track confirms is returned or waits, and none that waits is lost.
  claim every key, track in old @tracks {
    count_for(result.crossings, key) + count_for(@waiting, key)
      == count_for(old @waiting, key)
        + if track.next_passage(old @now, @tuning) is none { 0 } else { 1 }
  }

  claim every crossing in old @waiting { result.crossings.has(crossing) or @waiting.has(crossing) }

  @waiting.append(step_tracks(edit @tracks, @now, @tuning))
  var visits = List<Visit>()
  for (door, tag), track in @tracks {
    if track.is_over(@now, @tuning) { visits.push(Visit.of(door, tag, track, @tuning)) }
  }

  @tracks.retain((_, track) => not track.is_over(@now, @tuning))
  @now += step
  @undecided_from = first_undecided(@tracks)
  prove every _, track in @tracks {
    track.next_time(@now, @tuning) >= (old self).next_crossing_time()
  }

  crossings = take_before(edit @waiting, @undecided_from else @now)
  @detected = proof_only(@detected + crossings)
  Detections { crossings, visits }
}

fn first_undecided(tracks: Map<(Name, Name), Track>) -> Moment? {
  claim every _, track in tracks {
    if track.undecided_from() is some(time) { result is some(first) and first <= time }
  }

  claim result is none or any _, track in tracks { track.undecided_from() == result }

  var first: Moment? = none
  for _, track in tracks {
    if track.undecided_from() is some(time) { first = sooner(time, first) }
  }

  first
}

// Removes the crossings from before this time, and returns them in order.
fn take_before(edit waiting: List<Crossing>, time: Moment) -> List<Crossing> {
  claim is_in_order(result)
  claim every crossing in result { crossing.time < time and (old waiting).has(crossing) }
  claim every crossing in waiting { crossing.time >= time and (old waiting).has(crossing) }
  claim every crossing: Crossing {
    result.count_of(crossing) + waiting.count_of(crossing) == (old waiting).count_of(crossing)
  }

  claim every key: (Name, Name) {
    count_for(result, key) + count_for(waiting, key) == count_for(old waiting, key)
  }

  var due = waiting.filter(crossing => crossing.time < time)
  waiting.retain(crossing => crossing.time >= time)
  due.sort_by(crossing => (crossing.time, crossing.door[..], crossing.tag[..]))
  due
}

// Takes each track through the step that ends `now`, and returns the crossings that they confirm.
fn step_tracks(
  edit tracks: Map<(Name, Name), Track>,
  now: Moment,
  tuning: Tuning,
) -> List<Crossing> {
  proved require reads.earliest <= now < end_of_time
  proved require every _, track in tracks { track.is_ready(now, tuning) }
  claim every _, track in tracks { track.is_ready(now + step, tuning) }
  claim every crossing in result {
    (old tracks).get(crossing.key()) is some(track)
      and crossing.time >= track.next_time(now, tuning)
      and is_past(crossing, tracks, now + step, tuning)
  }

  claim every key, track in tracks {
    (old tracks).get(key) is some(before)
      and track.next_time(now + step, tuning) >= before.next_time(now, tuning)
      and every side: Side { track.reads_on(side) == before.reads_on(side) }
  }

  claim every crossing in result {
    tracks.get(crossing.key()) is some(track) and every side: Side { track.reads_on(side) > 0 }
  }

  // There's one crossing for each track that confirms one, and it goes the way that the track says.
  claim every key, track in old tracks {
    result.count(crossing => crossing.key() == key)
      == if track.next_passage(now, tuning) is none { 0 } else { 1 }
  }

  claim every crossing in result {
    (old tracks).get(crossing.key()) is some(track)
      and track.next_passage(now, tuning)?.to == crossing.destination()
  }

  claim every crossing: Crossing { result.count_of(crossing) <= 1 }

  // That's never the way of the visit's last crossing.
  claim every crossing in result {
    (old tracks).get(crossing.key()) is some(track) and track.crossed_to != crossing.destination()
  }

  claim every crossing in result {
    tracks.get(crossing.key()) is some(track) and track.crossed_to == crossing.destination()
  }

  var crossings = List<Crossing>()
  for key, edit track in tracks {
    invariant every done, before in old tracks {
      crossings.count(crossing => crossing.key() == done)
        == if _rest.has(done) or before.next_passage(now, tuning) is none { 0 } else { 1 }
    }

    invariant every crossing in crossings { not _rest.has(crossing.key()) }
    invariant every crossing: Crossing { crossings.count_of(crossing) <= 1 }

    passage = step_track(edit track, now, tuning) else continue
    direction = direction_to(passage.to)
    crossings.push(Crossing { time: passage.time, door: key.0, tag: key.1, direction })
  }

  crossings
}

// This has just those of `Track.end_step`'s claims that the loop needs, which keeps its proof
// short.
fn step_track(edit track: Track, now: Moment, tuning: Tuning) -> Passage? {
  proved require reads.earliest <= now < end_of_time and track.is_ready(now, tuning)
  claim result == (old track).next_passage(now, tuning) and track.is_ready(now + step, tuning)
  claim track.next_time(now + step, tuning) >= (old track).next_time(now, tuning)
  claim every side: Side { track.reads_on(side) == (old track).reads_on(side) }
  claim if result is some(passage) {
    (old track).next_time(now, tuning) <= passage.time < track.next_time(now + step, tuning)
      and (old track).crossed_to != passage.to
      and track.crossed_to == passage.to
      and every side: Side { track.reads_on(side) > 0 }
  }

  track.end_step(now, tuning)
}

fn Visit.of(door: Name, tag: Name, track: Track, tuning: Tuning) -> Visit {
  Visit {
    start: track.first_heard - step,
    end: track.last_heard,
    door,
    tag,
    outcome: track.outcome(tuning),
    inside_reads: track.reads_on(:inside),
    outside_reads: track.reads_on(:outside),
  }
}
