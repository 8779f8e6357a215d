// Writes the output, which is one JSON object on each line.
import json { Json }
import time
import ./cartloads { Cartload, Item }
import ./detector { Visit, direction_to }
import ./ledger { Event }
import ./reads { Name }
import ./stock { Counts, Overdue, Stock, counts_of }

data CrossingLine {
  event: Text = "crossing",
  cartload: Int,
  time: Text,
  door: Text,
  direction: Text,
  tag: Text,
  kind: Text,
  missed_return: Bool,
}

CrossingLine is Json { kind as "type" }

data CartloadLine is Json {
  event: Text = "cartload",
  cartload: Int,
  start: Text,
  end: Text,
  door: Text,
  direction: Text,
  items: Int,
  counts: Map<Text, Int>,
}

data VisitLine {
  event: Text,
  start: Text,
  end: Text,
  door: Text,
  tag: Text,
  kind: Text,
  inside_reads: Int,
  outside_reads: Int,
  // Only an unsure visit has these.
  direction: Text? = none,
  inside_best: Int? = none,
  outside_best: Int? = none,
}

VisitLine is Json { kind as "type" }

data OverdueLine {
  event: Text = "overdue",
  since: Text,
  door: Text,
  tag: Text,
  kind: Text,
  maybe_back: Bool,
}

OverdueLine is Json { kind as "type" }

data StockLine {
  event: Text = "stock",
  time: Text?,
  kind: Text,
  in_room: Int,
  out: Int,
  overdue: Int,
  unseen: Int,
}

StockLine is Json {
  kind as "type"
  in_room as "in"
  writes_null = true
}

pub fn lines_of(event: Event) -> List<Text> {
  // A cartload has a line for each of its crossings, and then one that sums them up.
  claim if event is :cartload(number, load) {
    result.size == load.items.size + 1
      and every at, item in load.items { json.means(result[at], CrossingLine.of(item, number)) }
      and json.means(result[load.items.size], CartloadLine.of(load, number))
  }

  match event {
    :cartload(number, load) => {
      crossings = load.items.map(item => json.encode(CrossingLine.of(item, number)))
      crossings + [json.encode(CartloadLine.of(load, number))]
    }
    :visit(visit, kind) => [visit_line(visit, kind)]
  }
}

fn CrossingLine.of(item: Item, cartload: Int) -> CrossingLine {
  claim result.cartload == cartload and result.missed_return == item.is_missed_return
  claim result.tag == item.crossing.tag and result.kind == item.kind
  claim result.door == item.crossing.door
  claim result.direction == if item.crossing.direction is :exit { "exit" } else { "entry" }

  CrossingLine {
    cartload,
    time: time.format_ms(item.crossing.time),
    door: item.crossing.door,
    direction: item.crossing.direction.name,
    tag: item.crossing.tag,
    kind: item.kind,
    missed_return: item.is_missed_return,
  }
}

fn CartloadLine.of(load: Cartload, cartload: Int) -> CartloadLine {
  claim result.cartload == cartload and result.items == load.items.size
  claim every item in load.items {
    result.door == item.crossing.door
      and result.direction == if item.crossing.direction is :exit { "exit" } else { "entry" }
  }

  claim every kind: Name {
    (result.counts.get(kind) else 0) == load.items.count(item => item.kind == kind)
  }

  var counts = Map<Text, Int>()
  for kind in load.counts.keys().sorted() { counts[kind] = load.counts[kind] }
  CartloadLine {
    cartload,
    start: time.format_ms(load.start),
    end: time.format_ms(load.end),
    door: load.door,
    direction: load.direction.name,
    items: load.items.size,
    counts,
  }
}

fn visit_line(visit: Visit, kind: Str) -> Text {
  var line = VisitLine {
    event: match visit.outcome {
      :crossed => "crossed"
      :unsure(_) => "unsure"
      :turned_back => "turned_back"
      :sat_nearby => "sat_nearby"
    },
    start: time.format_ms(visit.start),
    end: time.format_ms(visit.end),
    door: visit.door,
    tag: visit.tag,
    kind,
    inside_reads: visit.inside_reads,
    outside_reads: visit.outside_reads,
  }

  if visit.outcome is :unsure(doubt) {
    line.direction = direction_to(doubt.to).name
    line.inside_best = doubt.inside_best.to_int(:floor)
    line.outside_best = doubt.outside_best.to_int(:floor)
  }

  json.encode(line)
}

// A line for each overdue tag, and then one for each type.
pub fn stock_lines(stock: Stock) -> List<Text> {
  claim result.size == stock.overdue.size + stock.counts.size
  claim every at, item in stock.overdue { json.means(result[at], OverdueLine.of(item)) }
  claim every at, kind in stock.counts.keys().sorted() {
    json.means(
      result[stock.overdue.size + at],
      StockLine.of(stock.time, kind, counts_of(stock.counts, kind)),
    )
  }

  overdue = stock.overdue.map(item => json.encode(OverdueLine.of(item)))
  kinds = stock.counts.keys().sorted()
  overdue + kinds.map(kind => json.encode(StockLine.of(stock.time, kind, stock.counts[kind])))
}

fn OverdueLine.of(item: Overdue) -> OverdueLine {
  claim result.tag == item.tag and result.kind == item.kind and result.door == item.door
  claim result.maybe_back == item.maybe_back

  OverdueLine {
    since: time.format_ms(item.since),
    door: item.door,
    tag: item.tag,
    kind: item.kind,
    maybe_back: item.maybe_back,
  }
}

fn StockLine.of(clock: Moment?, kind: Name, counts: Counts) -> StockLine {
  claim result.kind == kind and result.in_room == counts.in_room and result.out == counts.out
  claim result.overdue == counts.overdue and result.unseen == counts.unseen

  StockLine {
    time: clock.map(moment => time.format_ms(moment)),
    kind,
    in_room: counts.in_room,
    out: counts.out,
    overdue: counts.overdue,
    unseen: counts.unseen,
  }
}
