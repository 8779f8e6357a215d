// Notices an item that leaves twice with no entry in between. It must have come back unseen.
import ./detector { Crossing, Direction }
import ./reads { Name }

pub type Returns {
  away: Set<Name> = Set(),  // Tags, whichever door they left by.
  pub readonly history: ProofOnly<List<Crossing>> = proof_only([]),
}
  claim every tag: Name { @away.has(tag) == last_was_exit(@history, tag) }

// Whether the tag has crossed, and its latest crossing was an exit.
pub spec fn last_was_exit(history: [Crossing], tag: Name) -> Bool {
  claim if result {
    any earlier in history { earlier.tag == tag and earlier.direction is :exit }
  }

  last = history.last() else return false
  if last.tag == tag {
    last.direction is :exit
  } else {
    last_was_exit(history[..history.size - 1], tag)
  }
}

pub fn Returns.new() -> Returns {
  claim result.history == []

  Returns {}
}

// Returns true if the crossing shows a missed return.
pub fn Returns.record(edit self, crossing: Crossing) -> Bool {
  proved require every earlier in @history { earlier.time <= crossing.time }
  claim result == (crossing.direction is :exit and last_was_exit(old @history, crossing.tag))
  claim @history == old @history + [crossing]

  // Nobody is sent to look for an item that has never left.
  claim if result {
    any earlier in old @history { earlier.tag == crossing.tag and earlier.direction is :exit }
  }

  was_away = @away.has(crossing.tag)
  match crossing.direction {
    :exit => _ = @away.add(crossing.tag)
    :entry => _ = @away.swap_remove(crossing.tag)
  }

  @history = proof_only(@history + [crossing])
  was_away and crossing.direction is :exit
}

test "only an exit that follows the same item's exit is flagged, by any door" {
  var returns = Returns.new()
  steps: List<(Name, Name, Direction, Bool)> = [
    ("a", "east", :exit, false),
    ("b", "east", :exit, false),
    ("b", "east", :entry, false),
    ("a", "west", :exit, true),
    ("a", "west", :exit, true),
    ("a", "east", :entry, false),
    ("a", "east", :entry, false),
    ("a", "west", :exit, false),
  ]

  for (tag, door, direction, is_flagged) in steps {
    expect returns.record(Crossing { time: Moment.epoch(), door, tag, direction }) == is_flagged
  }
}
