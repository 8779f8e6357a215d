// Writes the output, which is one JSON object on each line.
import json { Json }
import time
import ./cartloads { Cartload, Item }
import ./detector { Visit }
import ./ledger { Event }

data CrossingLine {
  event: Text = "crossing",
  cartload: Int,
  time: Text,
  door: Text,
  direction: Text,
  tag: Text,
  kind: Text,
  missed_return: Bool,
}

CrossingLine is Json { kind as "type" }

data CartloadLine is Json {
  event: Text = "cartload",
  cartload: Int,
  start: Text,
  end: Text,
  door: Text,
  direction: Text,
  items: Int,
  counts: Map<Text, Int>,
}

data VisitLine {
  event: Text,
  start: Text,
  end: Text,
  door: Text,
  tag: Text,
  kind: Text,
  inside_reads: Int,
  outside_reads: Int,
}

VisitLine is Json { kind as "type" }

pub fn lines_of(event: Event) -> List<Text> {
  match event {
    :cartload(number, load) => cartload_lines(load, number)
    :visit(visit, kind) => [visit_line(visit, kind)]
  }
}

// Returns a line for each of the cartload's crossings, and then one that sums them up.
fn cartload_lines(load: Cartload, number: Int) -> List<Text> {
  load.items.map(item => crossing_line(item, number)) + [summary_line(load, number)]
}

fn crossing_line(item: Item, cartload: Int) -> Text {
  json.encode(CrossingLine {
    cartload,
    time: time.format_ms(item.crossing.time),
    door: item.crossing.door,
    direction: item.crossing.direction.name,
    tag: item.crossing.tag,
    kind: item.kind,
    missed_return: item.is_missed_return,
  })
}

fn summary_line(load: Cartload, cartload: Int) -> Text {
  var counts = Map<Text, Int>()
  for kind in load.counts.keys().sorted() { counts[kind] = load.counts[kind] }
  json.encode(CartloadLine {
    cartload,
    start: time.format_ms(load.start),
    end: time.format_ms(load.end),
    door: load.door,
    direction: load.direction.name,
    items: load.items.size,
    counts,
  })
}

fn visit_line(visit: Visit, kind: Str) -> Text {
  json.encode(VisitLine {
    event: visit.outcome.name,
    start: time.format_ms(visit.start),
    end: time.format_ms(visit.end),
    door: visit.door,
    tag: visit.tag,
    kind,
    inside_reads: visit.inside_reads,
    outside_reads: visit.outside_reads,
  })
}
