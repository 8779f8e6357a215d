// Joins the stages that turn reads into lines of output. Nothing from here down uses a port.
import ./detector { Crossing, Detector }
import ./inventory { Inventory }
import ./reads { Read }
import ./report
import ./returns { Returns }
import ./sorter { Sorter }
import ./track { Tuning }

pub type Filter { sorter: Sorter, detector: Detector, inventory: Inventory, returns: Returns }

pub fn Filter.new(tuning: Tuning, max_delay: Duration, take inventory: Inventory) -> Filter {
  Filter {
    sorter: Sorter.new(max_delay),
    detector: Detector.new(tuning),
    inventory,
    returns: Returns.new(),
  }
}

// Returns the lines that are now ready. A read that's too late changes nothing.
pub fn Filter.add(edit self, take read: Read) -> List<Text> uses nothing {
  var lines = List<Text>()
  for due in @sorter.add(read) { lines.append(@lines_for(@detector.hear(due))) }
  lines
}

// Returns the rest of the lines, at the end of the input.
pub fn Filter.finish(edit self) -> List<Text> uses nothing {
  var lines = List<Text>()
  for due in @sorter.finish() { lines.append(@lines_for(@detector.hear(due))) }
  lines + @lines_for(@detector.finish())
}

fn Filter.lines_for(edit self, crossings: [Crossing]) -> List<Text> {
  crossings.map(crossing => {
    report.crossing_line(crossing, @inventory.kind_of(crossing.tag), @returns.record(crossing))
  })
}
