import ./helpers { Few, start }

fn item(
  after: Duration,
  tag: Name,
  kind: Name = "sheet",
  door: Name = "main",
  direction: Direction = :exit,
) -> Item {
  crossing = Crossing { time: start() + after, door, tag, direction }
  Item { crossing, kind, is_missed_return: false }
}

fn load_all(items: [Item]) -> List<Cartload> {
  var loader = Loader.new(2s), loads = List<Cartload>()
  for each in items { loads.append(loader.add(each)) }
  loads + loader.finish()
}

fn tags_of(loads: [Cartload]) -> List<Text> {
  loads.map(load => load.items.map(each => "{each.crossing.tag}").join(""))
}

test "a cartload lasts until no item comes within --cart-gap, and is counted by type" {
  loads = load_all([item(0s, "a"), item(2s, "b", "towel"), item(4s, "c"), item(6001ms, "d")])
  expect tags_of(loads) == ["abc", "d"]
  expect loads[0].counts == Map.of_pairs([("sheet", 2), ("towel", 1)])
  expect loads[0].start == start() and loads[0].end == start() + 4s
}

test "carts at other doors, or going the other way, are apart" {
  items = [item(0s, "a"), item(0s, "b", door: "dock"), item(0s, "c", direction: :entry)]
  expect tags_of(load_all(items + [item(1s, "d")])) == ["ad", "b", "c"]
}

test "an item that comes round again begins another cartload" {
  items = [item(0s, "a"), item(1s, "b"), item(2s, "a"), item(3s, "c")]
  expect tags_of(load_all(items)) == ["ab", "ac"]
}

test "a cartload is complete as soon as nothing more could join it" {
  var loader = Loader.new(2s)
  expect loader.add(item(0s, "a")).is_empty()
  expect loader.advance_to(start() + 2s).is_empty()
  expect tags_of(loader.advance_to(start() + 2001ms)) == ["a"]
  expect loader.finish().is_empty()
}

data Step { wait: Few, tag: Few, is_dock: Bool, direction: Direction }

test "items are grouped into the cartloads that a plain model gives" (steps: List<Step>) {
  var items = List<Item>(), after = 0s
  for step in steps {
    after += 1s * step.wait
    door: Name = if step.is_dock { "dock" } else { "main" }
    items.push(item(after, "{step.tag}", "kind {step.tag % 2}", door, step.direction))
  }

  var expected = List<List<Item>>()
  for each in items {
    new = each.crossing
    latest = expected.find_last_where(load => {
      load[0].crossing.door == new.door and load[0].crossing.direction == new.direction
    })

    if latest is some(index)
        and expected[index].any(other => new.time - other.crossing.time <= 2s)
        and expected[index].all(other => other.crossing.tag != new.tag) {
      expected[index].push(each)
    } else {
      expected.push([each])
    }
  }

  loads = load_all(items).map(load => load.items)
  expect loads.size == expected.size and expected.all(load => loads.has(load))
}
