// Writes the output, which is one JSON object on each line.
import json { Json }
import time
import ./detector { Crossing }

data CrossingLine is Json {
  event: Text = "crossing",
  time: Text,
  door: Text,
  direction: Text,
  tag: Text,
  missed_return: Bool,
}

pub fn crossing_line(crossing: Crossing, missed_return: Bool) -> Text {
  json.encode(CrossingLine {
    time: time.format_ms(crossing.time),
    door: crossing.door,
    direction: crossing.direction.name,
    tag: crossing.tag,
    missed_return,
  })
}
