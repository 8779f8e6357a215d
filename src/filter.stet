// Joins the stages that turn reads into lines of output. Nothing from here down uses a port.
import ./cartloads { Cartload, Item, Loader }
import ./detector { Detector, Findings }
import ./inventory { Inventory }
import ./reads { Read }
import ./report
import ./returns { Returns }
import ./sorter { Sorter }
import ./track { Tuning }

pub data Settings { max_delay: Duration, tuning: Tuning, cart_gap: Duration, explains: Bool }

pub type Filter {
  sorter: Sorter,
  detector: Detector,
  inventory: Inventory,
  returns: Returns,
  loader: Loader,
  explains: Bool,  // Whether to report the visits that had no crossing.
  loads_reported: Int = 0,
}

pub fn Filter.new(settings: Settings, take inventory: Inventory) -> Filter {
  Filter {
    sorter: Sorter.new(settings.max_delay),
    detector: Detector.new(settings.tuning),
    inventory,
    returns: Returns.new(),
    loader: Loader.new(settings.cart_gap),
    explains: settings.explains,
  }
}

// Returns the lines that are now ready. A read that's too late changes nothing.
pub fn Filter.add(edit self, take read: Read) -> List<Text> uses nothing {
  var lines = List<Text>()
  for due in @sorter.add(read) { @hear(due, edit lines) }
  lines
}

// Returns the rest of the lines, at the end of the input.
pub fn Filter.finish(take self) -> List<Text> uses nothing {
  var lines = List<Text>()
  for due in (copy @sorter).finish() { @hear(due, edit lines) }
  @pass_on(@detector.finish(), edit lines)
  @report(@loader.finish(), edit lines)
  lines
}

fn Filter.hear(edit self, read: Read, edit lines: List<Text>) {
  @pass_on(@detector.hear(read), edit lines)
  @report(@loader.advance_to(@detector.settled_until()), edit lines)
}

fn Filter.pass_on(edit self, found: Findings, edit lines: List<Text>) {
  for crossing in found.crossings {
    kind = @inventory.kind_of(crossing.tag)
    item = Item { crossing, kind, is_missed_return: @returns.record(crossing) }
    @report(@loader.add(item), edit lines)
  }

  for visit in found.visits {
    if @explains and visit.outcome is not :crossed {
      lines.push(report.visit_line(visit, @inventory.kind_of(visit.tag)))
    }
  }
}

fn Filter.report(edit self, loads: [Cartload], edit lines: List<Text>) {
  for load in loads {
    @loads_reported += 1
    lines.append(report.cartload_lines(load, @loads_reported))
  }
}
