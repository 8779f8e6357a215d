// Writes the output, which is one JSON object on each line.
import json { Json }
import time
import ./detector { Crossing }

data CrossingLine {
  event: Text = "crossing",
  time: Text,
  door: Text,
  direction: Text,
  tag: Text,
  kind: Text,
  missed_return: Bool,
}

CrossingLine is Json { kind as "type" }

pub fn crossing_line(crossing: Crossing, kind: Str, missed_return: Bool) -> Text {
  json.encode(CrossingLine {
    time: time.format_ms(crossing.time),
    door: crossing.door,
    direction: crossing.direction.name,
    tag: crossing.tag,
    kind,
    missed_return,
  })
}
