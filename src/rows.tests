fn after_header(header: Str) -> Rows {
  var rows = Rows.new(["tag", "type"])
  is_row = rows.add_line("") or rows.add_line(header)
  expect not is_row
  rows
}

test "columns are found by name, and others are ignored" {
  var rows = after_header(" Type ,bought,TAG")
  expect rows.add_line(`"sheet, king",2026, A1`)
  expect rows.cell(0) == "A1" and rows.cell(1) == "sheet, king"
  expect not rows.add_line("  ")
}

test "a header has each wanted column once" {
  expect after_header("tag,kind") fails BadHeader { message: "the header has no column named type" }
  expect after_header(each("tag,type,Tag", `tag,"type`)) fails BadHeader { .. }
}

test "a line that only holds a byte-order mark isn't passed over as blank" {
  var rows = Rows.new(["tag", "type"])
  expect rows.add_line("\u{feff}") fails BadLine { message: "the line has no cells" }
  expect not rows.add_line("tag,type") and rows.add_line("c,d")
}

test "a bad line doesn't affect the next" {
  var rows = after_header("tag,type")
  expect rows.add_line(each("a", "a,b,c", `a,"b`, `a,b"c`)) fails BadLine { .. }
  expect rows.add_line(['a', ',', 255]) fails BadLine { .. }
  expect rows.add_line("c,d") and rows.cell(0) == "c"
}

test "a line that's too long and ends inside quotes doesn't affect the next" {
  var rows = after_header("tag,type")
  expect rows.add_line(`a,"` + "b".repeat(2_000_000)) fails BadLine { .. }
  expect rows.add_line("c,d") and rows.cell(0) == "c"
}
