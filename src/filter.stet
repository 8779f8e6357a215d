// Joins the stages that turn reads into events. Nothing from here down uses a port.
import ./detector { Detector }
import ./inventory { Inventory }
import ./ledger { Event, Ledger }
import ./reads { Read, earliest }
import ./sorter { Sorter }
import ./track { Tuning }

pub data Settings { max_delay: Duration, tuning: Tuning, cart_gap: Duration, explains: Bool }

pub type Filter { sorter: Sorter, detector: Detector, ledger: Ledger }
  // Each stage has been given just what came out of the one before.
  claim @detector.heard == @sorter.released
  claim @ledger.crossings() == @detector.found

  // Nor will one be given anything out of order.
  claim @sorter.is_finished or is_ready(@detector, @ledger)

// Whether the detector can hear any read from the last one's time on, and the ledger can take any
// crossing that it will find.
spec fn is_ready(detector: Detector, ledger: Ledger) -> Bool {
  detector.step_start() <= (detector.heard.last()?.time else earliest)
    and ledger.expects(detector.next_crossing_time())
}

pub spec fn Filter.is_finished(self) -> Bool { @sorter.is_finished }

pub fn Filter.new(settings: Settings, take inventory: Inventory) -> Filter {
  claim not result.is_finished()

  Filter {
    sorter: Sorter.new(settings.max_delay),
    detector: Detector.new(settings.tuning),
    ledger: Ledger.new(inventory, settings.cart_gap, settings.explains),
  }
}

// Returns the events that are now ready. A read that's too late changes nothing.
pub fn Filter.add(edit self, take read: Read) -> List<Event> uses nothing {
  proved require not @is_finished()
  claim not @is_finished()

  due = @sorter.add(read)
  hear_all(due, edit @detector, edit @ledger)
}

// Returns the rest of the events, at the end of the input.
pub fn Filter.finish(edit self) -> List<Event> uses nothing {
  proved require not @is_finished()

  var events = hear_all(@sorter.finish(), edit @detector, edit @ledger)
  events.append(@ledger.record(@detector.finish()))
  events.append(@ledger.finish())
  events
}

fn hear_all(due: [Read], edit detector: Detector, edit ledger: Ledger) -> List<Event> {
  proved require sorter.is_in_order(detector.heard + due)
  proved require is_ready(detector, ledger) and ledger.crossings() == detector.found
  claim detector.heard == old detector.heard + due
  claim is_ready(detector, ledger) and ledger.crossings() == detector.found

  var events = List<Event>()
  for at, read in due {
    invariant detector.heard == old detector.heard + due[..at]
    invariant is_ready(detector, ledger) and ledger.crossings() == detector.found

    events.append(ledger.record(detector.hear(read)))
    events.append(ledger.advance_to(detector.settled_until()))
  }

  events
}
