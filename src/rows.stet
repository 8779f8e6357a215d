// Reads a CSV file a line at a time, and finds the wanted columns by their names in its header.
import csv

// Nothing in the file can be read.
pub data BadHeader { message: Text }

// Only this line is affected.
pub data BadLine { message: Text }

pub type Rows { wanted: List<Text>, reader: csv.LineReader, header: Header? = none }

type Header { width: Size, positions: List<Size> }  // There's a position for each wanted column.

pub fn Rows.new(take wanted: List<Text>) -> Rows { Rows { wanted, reader: csv.line_reader(',') } }

pub spec fn Rows.has_header(self) -> Bool { @header is not none }

pub spec fn is_blank(line: [u8]) -> Bool {
  every byte in line { byte.is_space() }
}

// Returns true if the line is a row, and false if it's the header or blank.
pub fn Rows.add_line(edit self, line: [u8]) -> Bool {
  // No other line is passed over without a failure, and there's only one header.
  claim if succeeds and not result {
    is_blank(line) or (not (old self).has_header() and @has_header())
  }

  claim if (old self).has_header() { @has_header() }

  if line.trim().is_empty() { return false }

  // A row ends with its line, so that a quote that's never closed can't swallow later ones.
  var outcome = @reader.add_line(line)
  if @reader.is_mid_row() {
    ending = @reader.end()
    if outcome is :need_input { outcome = ending }
  }

  match outcome {
    :row => {}
    :need_input => fail BadLine { message: "the line has no cells" }
    :invalid(kind) if @header is none => fail BadHeader { message: "{kind.message()}" }
    :invalid(kind) => fail BadLine { message: "{kind.message()}" }
  }

  some(header) = @header else {
    @header = Header.of(@reader.row, @wanted)
    return false
  }

  if @reader.row.size != header.width {
    fail BadLine { message: "expected {header.width} cells, but found {@reader.row.size}" }
  }

  true
}

fn Header.of(cells: [Text], wanted: [Text]) -> Header {
  names = cells.map(cell => cell.trim().lower_ascii())
  positions: List<Size> = wanted.map(column => {
    if names.count(name => name == column) > 1 {
      fail BadHeader { message: "the header has more than one column named {column}" }
    }

    names.find(column) else fail BadHeader { message: "the header has no column named {column}" }
  })

  Header { width: cells.size, positions }
}

// Returns a cell of the row that was just added, by the column's place among the wanted ones.
pub fn Rows.cell(self, column: Size) -> Str {
  some(header) = @header else panic("a row comes after the header")
  @reader.row[header.positions[column]].trim()
}
