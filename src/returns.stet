// Notices an item that leaves twice with no entry in between. It must have come back unseen.
import ./detector { Crossing, Direction }
import ./reads { Name }
import ./register { LastCrossing }

pub type Returns {
  pub readonly latest: Map<Name, LastCrossing>,  // By tag, whichever door it was at.
  pub readonly resumed: ProofOnly<Map<Name, LastCrossing>>,
  pub readonly history: ProofOnly<List<Crossing>> = proof_only([]),
}
  claim every tag: Name { @latest.get(tag) == last_crossing(@resumed, @history, tag) }

// The tag's latest crossing in this run, or else in those that were resumed.
pub spec fn last_crossing(
  resumed: Map<Name, LastCrossing>,
  history: [Crossing],
  tag: Name,
) -> LastCrossing? {
  claim result == resumed.get(tag)
    or any earlier in history { earlier.tag == tag and result == LastCrossing.of(earlier) }

  // A tag that was found stays so until it next crosses, and no longer.
  claim if any earlier in history { earlier.tag == tag } {
    result is some(latest) and not latest.is_found
  } else {
    result == resumed.get(tag)
  }

  last = history.last() else return resumed.get(tag)
  if last.tag == tag {
    LastCrossing.of(last)
  } else {
    last_crossing(resumed, history[..history.size - 1], tag)
  }
}

// Whether the tag has crossed, and its latest crossing was an exit.
pub spec fn last_was_exit(
  resumed: Map<Name, LastCrossing>,
  history: [Crossing],
  tag: Name,
) -> Bool {
  last_crossing(resumed, history, tag)?.direction == :exit
}

pub fn Returns.new(take resumed: Map<Name, LastCrossing> = Map()) -> Returns {
  claim result.history == [] and identical(result.resumed, old resumed)

  Returns { resumed: proof_only(resumed), latest: resumed }
}

// Returns true if the crossing shows a missed return.
pub fn Returns.record(edit self, crossing: Crossing) -> Bool {
  proved require every earlier in @history { earlier.time <= crossing.time }
  claim result
    == (crossing.direction is :exit and last_was_exit(@resumed, old @history, crossing.tag))
  claim @history == old @history + [crossing] and identical(@resumed, old @resumed)

  // Nobody is sent to look for an item that has never left.
  claim if result {
    @resumed.get(crossing.tag)?.direction == :exit
      or any earlier in old @history { earlier.tag == crossing.tag and earlier.direction is :exit }
  }

  was_away = @latest.get(crossing.tag)?.direction == :exit
  @latest[crossing.tag] = LastCrossing.of(crossing)
  @history = proof_only(@history + [crossing])
  was_away and crossing.direction is :exit
}

test "only an exit that follows the same item's exit is flagged, by any door" {
  var returns = Returns.new()
  steps: List<(Name, Name, Direction, Bool)> = [
    ("a", "east", :exit, false),
    ("b", "east", :exit, false),
    ("b", "east", :entry, false),
    ("a", "west", :exit, true),
    ("a", "west", :exit, true),
    ("a", "east", :entry, false),
    ("a", "east", :entry, false),
    ("a", "west", :exit, false),
  ]

  for (tag, door, direction, is_flagged) in steps {
    expect returns.record(Crossing { time: Moment.epoch(), door, tag, direction }) == is_flagged
  }
}
