import ./helpers { start }

fn read_at(after: Duration, tag: Int = 0) -> Read {
  Read { time: start() + after, door: "main", side: :inside, tag: "{tag}", strength: -50 }
}

test "a read may be late by the limit, and no more" {
  var sorter = Sorter.new(2s)
  expect sorter.add(read_at(10s)) == [] and sorter.add(read_at(10s)) == []
  expect sorter.add(read_at(8s)) == [read_at(8s)]
  expect sorter.add(read_at(7999ms)) fails TooLate { by: 2001ms }
  expect sorter.finish() == [read_at(10s), read_at(10s)]
}

test "one read from the far future doesn't make the rest late" {
  var sorter = Sorter.new(0s), sorted = List<Read>()
  for after in [1s, 9000h, 2s, 3s] { sorted.append(sorter.add(read_at(after))) }
  expect sorted + sorter.finish() == [1s, 2s, 3s, 9000h].map(after => read_at(after))
}

type Second = Int where 0 <= it <= 12

test "each read comes out once and in order, unless it's refused as late" (
  seconds: List<Second>,
  max_delay: Second,
) {
  var sorter = Sorter.new(1s * max_delay), accepted = List<Read>(), sorted = List<Read>()
  for index, second in seconds {
    read = read_at(1s * second, tag: index)
    due = sorter.add(read) catch _ {
      expect seconds[..index].count(earlier => earlier > second + max_delay) >= 2
      continue
    }

    accepted.push(read)
    sorted.append(due)
  }

  sorted.append(sorter.finish())
  expect sorted.map(read => read.time).is_sorted()
  expect sorted.size == accepted.size and accepted.all(read => sorted.has(read))
}
