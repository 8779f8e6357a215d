import ./helpers { start }
import ./detector { Direction }

fn listing(rows: [(Name, Name)]) -> Inventory {
  var items = Inventory.new()
  for (tag, kind) in rows { items.add(tag, kind) }
  items
}

// Its clock is an hour after the start.
fn register_of(crossings: [(Name, Duration, Direction)]) -> Register {
  last_crossings = Map.of(crossings, ((tag, after, direction)) => {
    (tag, LastCrossing { time: start() + after, door: "main", direction })
  })

  Register { clock: start() + 1h, last_crossings }
}

test "each tag that's listed or has crossed is counted once" {
  var register = register_of([("a", 0s, :exit), ("b", 0s, :entry), ("x", 0s, :exit)])
  register.unsure_entries = Map.of_pairs([("c", start()), ("y", start())])
  items =
    listing([("a", "sheet"), ("b", "sheet"), ("c", "sheet"), ("c", "sheet"), ("d", "unknown")])
  stock = Stock.of(register, items, 2h)
  expect stock.overdue == []
    and stock.counts == Map.of_pairs([
      ("sheet", Counts { in_room: 1, out: 1, unseen: 1 }),
      ("unknown", Counts { out: 1, unseen: 1 }),
    ])
}

test "linen is overdue from just the limit, and is listed by time and then by tag" {
  register = register_of([
    ("b", 0s, :exit),
    ("recent", 1us, :exit),
    ("a", 0s, :exit),
    ("z", -1s, :exit),
    ("back", -9h, :entry),
    ("B", 0s, :exit),
  ])

  stock = Stock.of(register, Inventory.new(), 1h)
  expect stock.overdue.map(item => "{item.tag}") == ["z", "B", "a", "b"]
  expect stock.counts["unknown"] == Counts { in_room: 1, out: 5, overdue: 4 }
}

test "only an unsure entry that starts after the exit means that it may be back" {
  var register = register_of([("a", 0s, :exit)])
  after = each(-250ms, 0s, 250ms)
  register.unsure_entries["a"] = start() + after
  expect Stock.of(register, Inventory.new(), 0s).overdue[0].maybe_back == (after == 250ms)
}

test "linen that's ticked off is in, whether or not it was overdue or is listed" {
  var register = register_of([
    ("late", 0s, :exit),
    ("recent", 1h, :exit),
    ("unlisted", 0s, :exit),
    ("lost", 0s, :exit),
    ("back", 0s, :entry),
  ])

  register.unsure_entries["late"] = start() + 1m
  register.tick_off(Set.of(["late", "recent", "unlisted", "back", "unseen", "stranger"]))
  items = listing([
    ("late", "sheet"),
    ("recent", "sheet"),
    ("lost", "sheet"),
    ("back", "sheet"),
    ("unseen", "sheet"),
  ])
  stock = Stock.of(register, items, 1h)
  expect stock.overdue.map(item => "{item.tag}") == ["lost"]
    and stock.counts == Map.of_pairs([
      ("sheet", Counts { in_room: 3, out: 1, overdue: 1, unseen: 1 }),
      ("unknown", Counts { in_room: 1 }),
    ])
}
