import ./helpers { start }

fn parse(line: Str) -> Read? {
  var parser = Parser.new()
  expect parser.parse("time,door,side,tag,rssi") is none
  parser.parse(line)
}

expect parse("2027-01-07T09:00:00.25+01:00,main,outside,A1,-61.128")
  == Read { time: start() + 250ms, door: "main", side: :outside, tag: "A1", strength: -61.13 }

test "each cell of a log's row is checked" {
  (line, problem) = each(
    ("2027-01-07 08:00,main,inside,A1,-50", "the time isn't"),
    ("2027-01-07T08:00:00Z, ,inside,A1,-50", "the door is blank"),
    ("2027-01-07T08:00:00Z,main,left,A1,-50", "the side isn't"),
    ("2027-01-07T08:00:00Z,main,inside,,-50", "the tag is blank"),
    ("2027-01-07T08:00:00Z,main,inside,A1,", "the rssi isn't"),
  )

  _ = parse(line) catch BadLine(bad) {
    expect bad.message.starts_with(problem)
    return
  }

  panic("the line was accepted")
}

expect parse_strength("0") == 0 and parse_strength("-150") == -150
expect parse_strength(each("0.01", "-150.01", "nan", "-inf", "-1e300", "loud")) is none

fn parse_with_offset(rssi: Str, correction: Str) -> Strength? {
  var parser = Parser.new([try Offset.read("main:inside:{correction}")])
  expect parser.parse("time,door,side,tag,rssi") is none
  parser.parse("2027-01-07T08:00:00Z,main,inside,A1,{rssi}")?.strength
}

type Rssi = Int where -150_000 <= it <= 0  // These are in thousandths.
type Change = Int where -50_000 <= it <= 50_000
type Thousandths = Decimal(3)

test "a read with an offset is rounded as the corrected read would be" (
  rssi: Rssi,
  change: Change,
) {
  corrected = Thousandths.units((rssi + change).clamp(-150_000, 0))
  expect parse_with_offset("{Thousandths.units(rssi)}", "{Thousandths.units(change)}")
    == parse_strength("{corrected}")
}

expect parse_with_offset("-61.128", "0.004") == -61.12
expect parse_with_offset("-140", "-50") == -150 and parse_with_offset("-10", "50") == 0
expect parse_with_offset("-151", "10") fails BadLine { .. }
