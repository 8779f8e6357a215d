// Counts where the linen is, and lists what has been out for too long.
import ./inventory { Inventory }
import ./reads { Name }
import ./register { LastCrossing, Register }

pub data Overdue { since: Moment, door: Name, tag: Name, kind: Name, maybe_back: Bool }

// Of one type of linen. Those that are overdue are also out.
pub data Counts { in_room: Size = 0, out: Size = 0, overdue: Size = 0, unseen: Size = 0 }

pub data Stock {
  time: Moment?,
  overdue: List<Overdue>,     // By the time of the exit, and then by tag.
  counts: Map<Name, Counts>,  // By type.
}

pub spec fn counts_of(by_kind: Map<Name, Counts>, kind: Name) -> Counts {
  by_kind.get(kind) else Counts {}
}

spec fn is_in(last: LastCrossing) -> Bool { last.direction is :entry or last.is_found }

spec fn is_overdue(last: LastCrossing, register: Register, limit: Duration) -> Bool {
  not is_in(last) and register.clock is some(clock) and clock - last.time >= limit
}

// Whether each overdue tag is in the list once, and no other is.
spec fn lists_overdue(list: [Overdue], register: Register, limit: Duration) -> Bool {
  every tag: Name {
    list.count(item => item.tag == tag)
      == if register.last_crossings.get(tag) is some(last) and is_overdue(last, register, limit) {
        1
      } else {
        0
      }
  }
}

// Whether this tag last went out, at that time and door, and the rest is true of it too.
spec fn Overdue.is_true_to(self, register: Register, inventory: Inventory) -> Bool {
  register.last_crossings.get(@tag) == LastCrossing { time: @since, door: @door, direction: :exit }
    and @kind == inventory.kind_of(@tag)
    and @maybe_back == (register.unsure_entries.get(@tag) is some(start) and start > @since)
}

spec fn count_crossed(
  crossings: [MapEntry<Name, LastCrossing>],
  inventory: Inventory,
  kind: Name,
  in_room: Bool,
) -> Int {
  crossings.count(each => inventory.kind_of(each.key) == kind and is_in(each.value) == in_room)
}

spec fn count_unseen(listed: [MapEntry<Name, Name>], register: Register, kind: Name) -> Int {
  listed.count(each => each.value == kind and not register.last_crossings.has(each.key))
}

spec fn has_no_empty_type(by_kind: Map<Name, Counts>) -> Bool {
  every _, counts in by_kind { counts.in_room + counts.out + counts.unseen > 0 }
}

pub fn Stock.of(register: Register, inventory: Inventory, limit: Duration) -> Stock {
  claim result.time == register.clock and has_no_empty_type(result.counts)
  claim lists_overdue(result.overdue, register, limit)
  claim every item in result.overdue { item.is_true_to(register, inventory) }

  // Each tag that has crossed is counted once, as in or out, and each other listed one as unseen.
  // The overdue counts match the list.
  spec crossings = register.last_crossings.entry_list()
  claim every kind: Name {
    counts_of(result.counts, kind).in_room
        == count_crossed(crossings, inventory, kind, in_room: true)
      and counts_of(result.counts, kind).out
        == count_crossed(crossings, inventory, kind, in_room: false)
      and counts_of(result.counts, kind).unseen
        == count_unseen(inventory.kinds.entry_list(), register, kind)
      and counts_of(result.counts, kind).overdue == result.overdue.count(item => item.kind == kind)
  }

  overdue = list_overdue(register, inventory, limit)
  var counts = count_in_and_out(register.last_crossings.entry_list(), inventory)
  add_unseen(edit counts, inventory.kinds.entry_list(), register)
  add_overdue(edit counts, overdue)
  Stock { time: register.clock, overdue, counts }
}

fn count_in_and_out(
  crossings: [MapEntry<Name, LastCrossing>],
  inventory: Inventory,
) -> Map<Name, Counts> {
  claim has_no_empty_type(result)
  claim every kind: Name {
    counts_of(result, kind).in_room == count_crossed(crossings, inventory, kind, in_room: true)
      and counts_of(result, kind).out == count_crossed(crossings, inventory, kind, in_room: false)
      and counts_of(result, kind).unseen == 0
      and counts_of(result, kind).overdue == 0
  }

  var counts = Map<Name, Counts>()
  for crossed in crossings {
    edit own = counts.get_or_insert(inventory.kind_of(crossed.key), Counts {})
    if crossed.value.is_out() { own.out += 1 } else { own.in_room += 1 }
  }

  counts
}

fn add_unseen(edit counts: Map<Name, Counts>, listed: [MapEntry<Name, Name>], register: Register) {
  claim if has_no_empty_type(old counts) { has_no_empty_type(counts) }
  claim every kind: Name {
    counts_of(counts, kind)
        == Counts { ..counts_of(old counts, kind), unseen: counts_of(counts, kind).unseen }
      and counts_of(counts, kind).unseen
        == counts_of(old counts, kind).unseen + count_unseen(listed, register, kind)
  }

  for item in listed {
    if not register.last_crossings.has(item.key) {
      counts.get_or_insert(item.value, Counts {}).unseen += 1
    }
  }
}

fn add_overdue(edit counts: Map<Name, Counts>, overdue: [Overdue]) {
  claim if has_no_empty_type(old counts) { has_no_empty_type(counts) }
  claim every kind: Name {
    counts_of(counts, kind)
        == Counts { ..counts_of(old counts, kind), overdue: counts_of(counts, kind).overdue }
      and counts_of(counts, kind).overdue
        == counts_of(old counts, kind).overdue + overdue.count(item => item.kind == kind)
  }

  for item in overdue { counts[item.kind].overdue += 1 }
}

fn list_overdue(register: Register, inventory: Inventory, limit: Duration) -> List<Overdue> {
  claim lists_overdue(result, register, limit)
  claim every item in result { item.is_true_to(register, inventory) }

  var overdue = List<Overdue>()
  clock = register.clock else return overdue
  for tag, last in register.last_crossings {
    if not last.is_out() or clock - last.time < limit { continue }
    maybe_back = register.unsure_entries.get(tag) is some(start) and start > last.time
    overdue.push(Overdue {
      since: last.time,
      door: last.door,
      tag,
      kind: inventory.kind_of(tag),
      maybe_back,
    })
  }

  overdue.sort_by(item => (item.since, item.tag[..]))
  overdue
}
