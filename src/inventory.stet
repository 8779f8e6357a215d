// Which type of linen each tag is on.
import ./reads { Name, parse_name }
import ./rows { BadLine, Rows }

pub type Inventory { pub readonly kinds: Map<Name, Name> = Map() }  // By tag.

pub fn Inventory.new() -> Inventory { Inventory {} }

// A tag that isn't listed still crosses, so it has to be counted as something.
pub fn Inventory.kind_of(self, tag: Name) -> Name { @kinds.get(tag) else "unknown" }

// Reads the lines of an inventory file.
pub type Parser { rows: Rows }

pub fn Parser.new() -> Parser { Parser { rows: Rows.new(["tag", "type"]) } }

pub fn Parser.parse_into(edit self, line: [u8], edit inventory: Inventory) {
  if not @rows.add_line(line) { return }
  tag = parse_name(@rows.cell(0), "tag")
  kind = parse_name(@rows.cell(1), "type")
  if inventory.kinds.get_or_insert(tag, kind) != kind {
    fail BadLine { message: "this tag is already listed with another type" }
  }
}

test "a tag has one type, however often it's listed" {
  var inventory = Inventory.new(), parser = Parser.new()
  for line in ["type,tag", "sheet,A1", "towel,B2", "sheet,A1"] {
    parser.parse_into(line, edit inventory)
  }

  expect parser.parse_into(each("towel,A1", ",C3", "sheet,"), edit inventory) fails BadLine { .. }
  expect inventory.kind_of("A1") == "sheet" and inventory.kind_of("B2") == "towel"
  expect inventory.kind_of("C3") == "unknown"
}
