// Reads the lists that --items and --found name. Unlike logs, these have to be right in every line,
// and they're read before anything is printed.
import cli
import ./inventory { Inventory }
import ./lines { each_line, too_long }
import ./reads { Name, parse_name }
import ./rows { BadLine, Rows }

pub fn read_inventory(files: [cli.File]) -> Inventory {
  var items = Inventory.new()
  each_row(files, ["tag", "type"], row => {
    items.add(parse_name(row.cell(0), "tag"), parse_name(row.cell(1), "type"))
  })

  items
}

// Returns the tags that were found on the shelves.
pub fn read_scan(files: [cli.File]) -> Set<Name> {
  var tags = Set<Name>()
  each_row(files, ["tag"], row => { tags.add(parse_name(row.cell(0), "tag")) })
  tags
}

// The files count as one list, but each has its own header.
fn each_row(files: [cli.File], columns: List<Text>, handle: fn(Rows) fails BadLine) {
  for file in files {
    var rows = Rows.new(columns)
    each_line(file.path(), file.text(), (line, _) => {
      if rows.add_line(line else fail BadLine { message: too_long }) { handle(rows) }
    })
  }
}
