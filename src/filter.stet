// Joins the stages that turn reads into lines of output. Nothing from here down uses a port.
import ./cartloads { Cartload, Item, Loader }
import ./detector { Crossing, Detector }
import ./inventory { Inventory }
import ./reads { Read }
import ./report
import ./returns { Returns }
import ./sorter { Sorter }
import ./track { Tuning }

pub data Settings { max_delay: Duration, tuning: Tuning, cart_gap: Duration }

pub type Filter {
  sorter: Sorter,
  detector: Detector,
  inventory: Inventory,
  returns: Returns,
  loader: Loader,
  loads_reported: Int = 0,
}

pub fn Filter.new(settings: Settings, take inventory: Inventory) -> Filter {
  Filter {
    sorter: Sorter.new(settings.max_delay),
    detector: Detector.new(settings.tuning),
    inventory,
    returns: Returns.new(),
    loader: Loader.new(settings.cart_gap),
  }
}

// Returns the lines that are now ready. A read that's too late changes nothing.
pub fn Filter.add(edit self, take read: Read) -> List<Text> uses nothing {
  var lines = List<Text>()
  for due in @sorter.add(read) { @hear(due, edit lines) }
  lines
}

// Returns the rest of the lines, at the end of the input.
pub fn Filter.finish(edit self) -> List<Text> uses nothing {
  var lines = List<Text>()
  for due in @sorter.finish() { @hear(due, edit lines) }
  @load(@detector.finish(), edit lines)
  @report(@loader.finish(), edit lines)
  lines
}

fn Filter.hear(edit self, read: Read, edit lines: List<Text>) {
  @load(@detector.hear(read), edit lines)
  @report(@loader.advance_to(@detector.settled_until()), edit lines)
}

fn Filter.load(edit self, crossings: [Crossing], edit lines: List<Text>) {
  for crossing in crossings {
    kind = @inventory.kind_of(crossing.tag)
    item = Item { crossing, kind, is_missed_return: @returns.record(crossing) }
    @report(@loader.add(item), edit lines)
  }
}

fn Filter.report(edit self, loads: [Cartload], edit lines: List<Text>) {
  for load in loads {
    @loads_reported += 1
    lines.append(report.cartload_lines(load, @loads_reported))
  }
}
