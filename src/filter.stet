// Joins the stages that turn reads into events. Nothing from here down uses a port.
import ./cartloads { Item }
import ./detector { Detector, was_heard_on_both_sides }
import ./handover { Handover, is_covered }
import ./inventory { Inventory }
import ./ledger {
  Event, Ledger, count_loads, describes, has_unsure_entries, is_numbered, times_reported,
}
import ./optionals { greater }
import ./reads { Name, Read, earliest }
import ./register { Register }
import ./returns { last_crossing }
import ./sorter { Sorter, is_late, was_reached }
import ./stock { Stock }
import ./tuning { Tuning }

pub data Settings { max_delay: Duration, tuning: Tuning, cart_gap: Duration, explains: Bool }

pub type Filter { handover: Handover, sorter: Sorter, detector: Detector, ledger: Ledger }
  // Each stage has been given just what came out of the one before.
  claim @detector.heard == @sorter.released
  claim @ledger.crossings() == @detector.detected

  // No read is counted that a resumed run could have counted.
  claim @handover.clock == @ledger.resumed.clock and @handover.max_delay == @sorter.max_delay
  claim every read in @sorter.accepted { not is_covered(read.time, @handover.clock) }

  // No stage will be given anything out of order.
  claim @sorter.is_finished or is_ready(@detector, @ledger)

// Whether the detector can hear any read from the last one's time on, and the ledger can take any
// crossing that it will detect.
spec fn is_ready(detector: Detector, ledger: Ledger) -> Bool {
  detector.step_start() <= (detector.heard.last()?.time else earliest)
    and ledger.expects(detector.next_crossing_time())
}

// The reads that it has been given, apart from those that were too late.
pub spec fn Filter.accepted(self) -> [Read] { @sorter.accepted }

// The events that it has returned.
pub spec fn Filter.reported(self) -> [Event] { @ledger.reported }

// The register that it began with.
pub spec fn Filter.resumed(self) -> Register { @ledger.resumed }

pub spec fn Filter.is_finished(self) -> Bool { @sorter.is_finished }

// Whether the tag had been found when this run began, and hasn't crossed since.
spec fn Filter.is_still_found(self, tag: Name) -> Bool {
  @resumed().last_crossings.get(tag)?.is_found == true
    and every crossing in @detector.detected { crossing.tag != tag }
}

// A tag that's heard on only one side of a door is never reported to cross it, and nothing is
// reported twice.
pub proof fn reports_real_crossings(filter: Filter, item: Item) {
  require times_reported(filter.reported(), item) > 0

  claim was_heard_on_both_sides(filter.accepted(), item.crossing)
  claim times_reported(filter.reported(), item) == 1

  prove filter.detector.detected.has(item.crossing)

  has_no_repeats(filter, item)
}

proof fn has_no_repeats(filter: Filter, item: Item) {
  claim filter.ledger.items.count_of(item) <= 1

  prove filter.ledger.items.map(each => each.crossing) == filter.detector.detected
  prove filter.ledger.items.count_of(item)
    <= filter.ledger.items.map(each => each.crossing).count_of(item.crossing)
}

pub fn Filter.new(
  settings: Settings,
  take inventory: Inventory,
  resumed: Register = Register {},
) -> Filter {
  claim result.accepted() == [] and result.reported() == [] and not result.is_finished()
  claim identical(result.resumed(), resumed)

  Filter {
    handover: Handover.new(resumed.clock, settings.max_delay),
    sorter: Sorter.new(settings.max_delay),
    detector: Detector.new(settings.tuning),
    ledger: Ledger.new(inventory, settings.cart_gap, settings.explains, resumed),
  }
}

// Returns the events that are now ready. A read that's refused changes nothing, except that it
// may be one of the run's first two.
pub fn Filter.add(edit self, take read: Read) -> List<Event> uses nothing {
  proved require not @is_finished()
  claim not @is_finished() and identical(@resumed(), (old self).resumed())
  claim never uses cartloads.Loader.finish  // That would close a cartload that could still grow.
  claim if succeeds {
    @accepted() == (old self).accepted() + [old read]
      and identical(@reported(), (old self).reported() + result)
  }

  claim if fails { identical(self, Filter { ..old self, handover: @handover }) }
  claim if fails and @sorter.max_delay >= 0s {
    is_covered((old read).time, @resumed().clock)
      or is_late(old read, @accepted(), @sorter.max_delay)
  }

  @handover.admit(read.time)
  due = @sorter.add(read)
  hear_all(due, edit @detector, edit @ledger)
}

// Returns the rest of the events, at the end of the input.
pub fn Filter.finish(edit self) -> List<Event> uses nothing {
  proved require not @is_finished()
  claim @is_finished() and identical(@reported(), (old self).reported() + result)
  claim identical(@resumed(), (old self).resumed())

  // The detector has heard each read once, in order of time.
  claim is_permutation(@detector.heard, (old self).accepted())
  claim sorter.is_in_order(@detector.heard) and detector.is_in_order(@detector.detected)

  // Each crossing that it detected has its type and its flag, and is in exactly one of the
  // cartloads that were reported. Nothing else is in any of them.
  claim describes(@ledger.items, @detector.detected, @ledger.inventory, @resumed())
  claim every item: Item {
    times_reported(@reported(), item) == if @ledger.items.has(item) { 1 } else { 0 }
  }

  claim is_numbered(@reported(), @resumed().cartloads)

  var events = hear_all(@sorter.finish(), edit @detector, edit @ledger)
  events.append(@ledger.record(@detector.finish()))
  events.append(@ledger.finish())
  prove every item: Item { @ledger.items.count_of(item) <= 1 } by { has_no_repeats(self, item) }
  events
}

// Returns what a later run needs to carry on from this one.
pub fn Filter.register(self) -> Register uses nothing {
  proved require @is_finished()

  // The clock has got to a time just if the resumed one, two reads in a row or a crossing has.
  claim every time: Moment {
    is_covered(time, result.clock)
      == (is_covered(time, @resumed().clock)
        or was_reached(@accepted(), time)
        or any crossing in @detector.detected { time <= crossing.time })
  }

  // The rest is what the resumed runs left, brought up to date by this one.
  claim every tag: Name {
    result.last_crossings.get(tag)
      == last_crossing(@resumed().last_crossings, @detector.detected, tag)
  }

  claim every tag: Name {
    (result.last_crossings.get(tag)?.is_found == true) == @is_still_found(tag)
  }

  claim result.cartloads == @resumed().cartloads + count_loads(@reported())
  claim has_unsure_entries(result.unsure_entries, @resumed(), @reported())

  @ledger.register(greater(@handover.clock, greater(@sorter.clock(), @ledger.latest_crossing)))
}

// An item is overdue once it has been out for `limit`.
pub fn Filter.stock(self, limit: Duration) -> Stock uses nothing {
  proved require @is_finished()

  // Nobody chases the laundry for linen that was found on the shelves, and hasn't left since.
  claim every item in result.overdue { not @is_still_found(item.tag) }

  Stock.of(@register(), @ledger.inventory, limit)
}

fn hear_all(due: [Read], edit detector: Detector, edit ledger: Ledger) -> List<Event> {
  proved require sorter.is_in_order(detector.heard + due)
  proved require is_ready(detector, ledger) and ledger.crossings() == detector.detected
  claim detector.heard == old detector.heard + due
  claim identical(ledger.reported, old ledger.reported + result)
  claim is_ready(detector, ledger) and ledger.crossings() == detector.detected

  var events = List<Event>()
  for read in due {
    invariant is_ready(detector, ledger) and ledger.crossings() == detector.detected

    events.append(ledger.record(detector.hear(read)))
    events.append(ledger.advance_to(detector.reported_until()))
  }

  events
}
