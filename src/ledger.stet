// Turns what the detector finds into events: gives each crossing its type and its flag, and puts it
// in a cartload.
import ./cartloads { Cartload, Item, Loader }
import ./detector { Crossing, Findings, Visit, is_in_order }
import ./inventory { Inventory }
import ./reads { Name }
import ./returns { Returns }

// Something to tell the user.
pub type Event = cartload(number: Int, Cartload) | visit(Visit, kind: Name)

pub type Ledger {
  inventory: Inventory,
  returns: Returns,
  loader: Loader,
  explains: Bool,  // Whether to report the visits that had no crossing.
  loads_reported: Int = 0,
}
  claim every crossing in @returns.history {
    every time: Moment {
      if @loader.expects(time) { crossing.time <= time }
    }
  }

// Whether a crossing from this time would come in order.
pub spec fn Ledger.expects(self, time: Moment) -> Bool { @loader.expects(time) }

pub spec fn Ledger.crossings(self) -> [Crossing] { @returns.history }

pub fn Ledger.new(take inventory: Inventory, cart_gap: Duration, explains: Bool) -> Ledger {
  claim result.crossings() == []
  claim every time: Moment { result.expects(time) }

  Ledger { inventory, returns: Returns.new(), loader: Loader.new(cart_gap), explains }
}

// Adds the events that these findings complete.
pub fn Ledger.record(edit self, found: Findings, edit events: List<Event>) {
  proved require is_in_order(found.crossings)
  proved require every crossing in found.crossings { @expects(crossing.time) }
  claim @crossings() == (old self).crossings() + found.crossings
  claim every time: Moment {
    @expects(time) == ((old self).expects(time) and found.crossings.all(each => each.time <= time))
  }

  for at, crossing in found.crossings {
    invariant @crossings() == (old self).crossings() + found.crossings[..at]
    invariant every time: Moment {
      @expects(time)
        == ((old self).expects(time) and found.crossings[..at].all(each => each.time <= time))
    }

    @add(crossing, edit events)
  }

  for visit in found.visits {
    if @explains and visit.outcome is not :crossed {
      events.push(:visit(visit, @inventory.kind_of(visit.tag)))
    }
  }
}

// Adds the cartloads that are complete if no crossing is still to come from before this time.
pub fn Ledger.advance_to(edit self, time: Moment, edit events: List<Event>) {
  claim @crossings() == (old self).crossings()
  claim every later: Moment {
    @expects(later) == ((old self).expects(later) and later >= time)
  }

  announce(@loader.advance_to(time), edit @loads_reported, edit events)
}

// Adds every cartload that's still open.
pub fn Ledger.finish(edit self, edit events: List<Event>) {
  claim @crossings() == (old self).crossings()

  announce(@loader.finish(), edit @loads_reported, edit events)
}

fn Ledger.add(edit self, crossing: Crossing, edit events: List<Event>) {
  proved require @expects(crossing.time)
  claim @crossings() == (old self).crossings() + [crossing]
  claim every time: Moment { @expects(time) == (time >= crossing.time) }

  kind = @inventory.kind_of(crossing.tag)
  item = Item { crossing, kind, is_missed_return: @returns.record(crossing) }
  announce(@loader.add(item), edit @loads_reported, edit events)
}

fn announce(take loads: List<Cartload>, edit count: Int, edit events: List<Event>) {
  for load in take loads {
    count += 1
    events.push(:cartload(count, load))
  }
}
