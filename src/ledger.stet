// Turns what the detector reports into events: gives each crossing its type and its flag, and puts
// it in a cartload.
import ./cartloads { Cartload, Item, Loader, times_loaded }
import ./detector { Crossing, Detections, Visit, is_in_order }
import ./inventory { Inventory }
import ./reads { Name }
import ./register { Register }
import ./returns { Returns, last_crossing, last_was_exit }

// Something to tell the user.
pub type Event = cartload(number: Int, Cartload) | visit(Visit, kind: Name)

pub type Ledger {
  pub readonly inventory: Inventory,
  returns: Returns,
  loader: Loader,
  explains: Bool,  // Whether to report the visits that turned back or sat nearby.
  pub readonly latest_crossing: Moment? = none,  // Of this run.
  unsure_entries: Map<Name, Moment>,
  loads_reported: Size,  // In this run and those that were resumed.
  pub readonly resumed: ProofOnly<Register>,
  pub readonly items: ProofOnly<List<Item>> = proof_only([]),
  pub readonly reported: ProofOnly<List<Event>> = proof_only([]),
}
  // Each crossing has become one item, which is in one cartload that's been reported or is open.
  claim describes(@items, @returns.history, @inventory, @resumed)
  claim @latest_crossing == @returns.history.last()?.time
  claim identical(@returns.resumed, @resumed.last_crossings)
  claim every item: Item {
    times_reported(@reported, item) + times_loaded(@loader.open, item) == @items.count_of(item)
  }
  claim is_numbered(@reported, @resumed.cartloads)
  claim @loads_reported == @resumed.cartloads + count_loads(@reported)
  claim every event in @reported {
    if event is :cartload(_, load) { load.is_unbroken(@loader.cart_gap) }
  }

  claim has_unsure_entries(@unsure_entries, @resumed, @reported)

  claim every method {
    identical(@inventory, old @inventory) and identical(@resumed, old @resumed)
  }
  claim every crossing in @returns.history {
    every time: Moment {
      if @loader.expects(time) { crossing.time <= time }
    }
  }

// Whether there's an item for each crossing, with its tag's type, which is flagged exactly if it's
// an exit and that tag's last crossing, in this run or those resumed, was too.
pub spec fn describes(
  items: [Item],
  crossings: [Crossing],
  inventory: Inventory,
  resumed: Register,
) -> Bool {
  items.size == crossings.size and every at, crossing in crossings {
    items[at].crossing == crossing
      and items[at].kind == inventory.kind_of(crossing.tag)
      and items[at].is_missed_return
        == (crossing.direction is :exit
          and last_was_exit(resumed.last_crossings, crossings[..at], crossing.tag))
  }
}

// How many times an item appears in these events' cartloads.
pub spec fn times_reported(events: [Event], item: Item) -> Int {
  events.sum(event => match event {
    :cartload(_, load) => load.items.count(each => each == item)
    :visit(_, _) => 0
  })
}

// Whether each tag's entry starts after a time just if a resumed one or a reported one does.
pub spec fn has_unsure_entries(
  entries: Map<Name, Moment>,
  resumed: Register,
  events: [Event],
) -> Bool {
  every tag: Name {
    every time: Moment {
      (entries.get(tag) is some(start) and start > time)
        == ((resumed.unsure_entries.get(tag) is some(earlier) and earlier > time)
          or any event in events { is_unsure_entry_after(event, tag, time) })
    }
  }
}

spec fn is_unsure_entry_after(event: Event, tag: Name, time: Moment) -> Bool {
  event is :visit(visit, _)
    and visit.tag == tag
    and visit.start > time
    and visit.outcome is :unsure(doubt)
    and doubt.to is :inside
}

spec fn times_visited(events: [Event], visit: Visit) -> Int {
  events.count(event => event is :visit(reported, _) and reported == visit)
}

spec fn Ledger.should_report(self, visit: Visit) -> Bool {
  match visit.outcome {
    :crossed => false
    :unsure(_) => true
    :turned_back | :sat_nearby => @explains
  }
}

pub spec fn count_loads(events: [Event]) -> Int { events.count(event => event is :cartload(_, _)) }

// Whether the cartloads are numbered one by one, after so many in earlier runs.
pub spec fn is_numbered(events: [Event], earlier: Int) -> Bool {
  every at, event in events {
    if event is :cartload(number, _) {
      number == earlier + count_loads(events[..at]) + 1
    } else {
      true
    }
  }
}

// Whether a crossing from this time would come in order.
pub spec fn Ledger.expects(self, time: Moment) -> Bool { @loader.expects(time) }

pub spec fn Ledger.crossings(self) -> [Crossing] { @returns.history }

pub fn Ledger.new(
  take inventory: Inventory,
  cart_gap: Duration,
  explains: Bool,
  resumed: Register,
) -> Ledger {
  claim result.crossings() == []
    and result.reported == []
    and identical(result.inventory, inventory)
    and identical(result.resumed, resumed)
  claim every time: Moment { result.expects(time) }

  Ledger {
    inventory,
    returns: Returns.new(resumed.last_crossings),
    loader: Loader.new(cart_gap),
    explains,
    unsure_entries: resumed.unsure_entries,
    loads_reported: resumed.cartloads,
    resumed: proof_only(resumed),
  }
}

// Returns what a later run needs to carry on from here.
pub fn Ledger.register(self, clock: Moment?) -> Register {
  claim has_unsure_entries(result.unsure_entries, @resumed, @reported)
  claim result.clock == clock and result.cartloads == @resumed.cartloads + count_loads(@reported)
  claim every tag: Name {
    result.last_crossings.get(tag) == last_crossing(@resumed.last_crossings, @crossings(), tag)
  }

  Register {
    clock,
    cartloads: @loads_reported,
    last_crossings: @returns.latest,
    unsure_entries: @unsure_entries,
  }
}

// Returns the events that these detections complete.
pub fn Ledger.record(edit self, detected: Detections) -> List<Event> {
  proved require is_in_order(detected.crossings)
  proved require every crossing in detected.crossings { @expects(crossing.time) }
  claim @crossings() == (old self).crossings() + detected.crossings
  claim identical(@reported, old @reported + result)
  claim every time: Moment {
    @expects(time)
      == ((old self).expects(time) and detected.crossings.all(each => each.time <= time))
  }

  claim every visit: Visit {
    times_visited(result, visit)
      == if @should_report(visit) { detected.visits.count(each => each == visit) } else { 0 }
  }

  var events = List<Event>()
  for crossing in detected.crossings {
    invariant every event in events { event is :cartload(_, _) }

    events.append(@add(crossing))
  }

  for visit in detected.visits {
    if visit.outcome is :unsure(doubt) and doubt.to is :inside {
      @unsure_entries[visit.tag] = max(@unsure_entries.get(visit.tag) else visit.start, visit.start)
    }

    if visit.outcome is :unsure(_) or (@explains and visit.outcome is not :crossed) {
      event: Event = :visit(visit, @inventory.kind_of(visit.tag))
      @reported = proof_only(@reported + [event])
      events.push(event)
    }
  }

  events
}

// Returns the cartloads that are complete if no crossing is still to come from before this time.
pub fn Ledger.advance_to(edit self, time: Moment) -> List<Event> {
  claim @crossings() == (old self).crossings()
  claim identical(@reported, old @reported + result)
  claim every later: Moment {
    @expects(later) == ((old self).expects(later) and later >= time)
  }

  announce(@loader.advance_to(time), edit @loads_reported, edit @reported)
}

// Returns every cartload that's still open.
pub fn Ledger.finish(edit self) -> List<Event> {
  claim @crossings() == (old self).crossings()
  claim identical(@reported, old @reported + result)
  claim every item: Item { times_reported(@reported, item) == @items.count_of(item) }

  announce(@loader.finish(), edit @loads_reported, edit @reported)
}

fn Ledger.add(edit self, crossing: Crossing) -> List<Event> {
  proved require @expects(crossing.time)
  claim @crossings() == (old self).crossings() + [crossing]
  claim identical(@reported, old @reported + result)
  claim every time: Moment { @expects(time) == (time >= crossing.time) }

  kind = @inventory.kind_of(crossing.tag)
  item = Item { crossing, kind, is_missed_return: @returns.record(crossing) }
  @latest_crossing = crossing.time
  @items = proof_only(@items + [item])
  announce(@loader.add(item), edit @loads_reported, edit @reported)
}

// Gives each of these cartloads the next number.
fn announce(
  take loads: List<Cartload>,
  edit count: Size,
  edit reported: ProofOnly<List<Event>>,
) -> List<Event> {
  proved require is_numbered(reported, count - count_loads(reported))
  claim is_numbered(reported, count - count_loads(reported))
  claim count - count_loads(reported) == old count - count_loads(old reported)
  claim identical(reported, old reported + result)
  claim result.size == old loads.size
  claim every at, event in result {
    event is :cartload(_, load) and identical(load, (old loads)[at])
  }

  claim every item: Item {
    times_reported(result, item) == times_loaded(old loads, item)
  }

  var events = List<Event>()
  for load in take loads {
    count += 1
    events.push(:cartload(count, load))
  }

  reported = proof_only(reported + events)
  events
}
