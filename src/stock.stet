// Counts where the linen is, and finds what has been out for too long.
import ./inventory { Inventory }
import ./reads { Name }
import ./register { LastCrossing, Register }

pub data Overdue { since: Moment, door: Name, tag: Name, kind: Name, maybe_back: Bool }

// Of one type of linen. Those that are overdue are also out.
pub data Counts { in_room: Size = 0, out: Size = 0, overdue: Size = 0, unseen: Size = 0 }

pub data Stock {
  time: Moment?,
  overdue: List<Overdue>,     // By the time of the exit, and then by tag.
  counts: Map<Name, Counts>,  // By type.
}

pub spec fn Stock.counts_of(self, kind: Name) -> Counts { @counts.get(kind) else Counts {} }

spec fn is_overdue(last: LastCrossing, register: Register, limit: Duration) -> Bool {
  last.direction is :exit and register.clock is some(clock) and clock - last.time >= limit
}

pub fn Stock.of(register: Register, inventory: Inventory, limit: Duration) -> Stock {
  claim result.time == register.clock

  // Each tag that has crossed is counted once, as in or out, and each other listed one as unseen.
  claim every kind: Name {
    result.counts_of(kind).in_room == register.last_crossings.count(
      (tag, last) => inventory.kind_of(tag) == kind and last.direction is :entry
    )
      and result.counts_of(kind).out == register.last_crossings.count(
        (tag, last) => inventory.kind_of(tag) == kind and last.direction is :exit
      )
      and result.counts_of(kind).unseen == inventory.kinds.count(
        (tag, listed) => listed == kind and not register.last_crossings.has(tag)
      )
  }

  claim every _, counts in result.counts { counts.in_room + counts.out + counts.unseen > 0 }

  // Each overdue tag is listed once, and no other is. The counts match that list.
  claim every tag: Name {
    result.overdue.count(item => item.tag == tag)
      == if register.last_crossings.get(tag) is some(last) and is_overdue(last, register, limit) {
        1
      } else {
        0
      }
  }

  claim every kind: Name {
    result.counts_of(kind).overdue == result.overdue.count(item => item.kind == kind)
  }

  // The laundry is only asked for linen that last went out, and it's told when and where.
  claim every item in result.overdue {
    register.last_crossings.get(item.tag)
        == LastCrossing { time: item.since, door: item.door, direction: :exit }
      and item.kind == inventory.kind_of(item.tag)
      and item.maybe_back
        == (register.unsure_entries.get(item.tag) is some(start) and start > item.since)
  }

  var overdue = List<Overdue>(), by_kind = Map<Name, Counts>()
  for tag, last in register.last_crossings {
    kind = inventory.kind_of(tag)
    edit counts = by_kind.get_or_insert(kind, Counts {})
    match last.direction {
      :entry => counts.in_room += 1
      :exit => {
        counts.out += 1
        if register.clock is some(clock) and clock - last.time >= limit {
          counts.overdue += 1
          maybe_back = register.unsure_entries.get(tag) is some(start) and start > last.time
          overdue.push(Overdue { since: last.time, door: last.door, tag, kind, maybe_back })
        }
      }
    }
  }

  for tag, kind in inventory.kinds {
    if not register.last_crossings.has(tag) { by_kind.get_or_insert(kind, Counts {}).unseen += 1 }
  }

  overdue.sort_by(item => (item.since, item.tag[..]))
  Stock { time: register.clock, overdue, counts: by_kind }
}
