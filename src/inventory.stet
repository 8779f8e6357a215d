// Which type of linen each tag is on.
import ./reads { Name }
import ./rows { BadLine }

pub type Inventory { pub readonly kinds: Map<Name, Name> = Map() }  // By tag.

pub fn Inventory.new() -> Inventory { Inventory {} }

// A tag that isn't listed still crosses, so it has to be counted as something.
pub fn Inventory.kind_of(self, tag: Name) -> Name { @kinds.get(tag) else "unknown" }

pub fn Inventory.add(edit self, tag: Name, kind: Name) {
  if @kinds.get_or_insert(tag, kind) != kind {
    fail BadLine { message: "this tag is already listed with another type" }
  }
}

test "a tag has one type, however often it's listed" {
  var inventory = Inventory.new()
  inventory.add("A1", "sheet")
  inventory.add("B2", "towel")
  inventory.add("A1", "sheet")

  expect inventory.add("A1", "towel") fails BadLine { .. }
  expect inventory.kind_of("A1") == "sheet" and inventory.kind_of("B2") == "towel"
  expect inventory.kind_of("C3") == "unknown"
}
