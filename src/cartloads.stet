// Groups crossings into cartloads: items that went through one door the same way, each within
// --cart-gap of the one before.
import ./detector { Crossing, Direction }
import ./reads { Name }

// A crossing, with what's known of the item that made it.
pub data Item { crossing: Crossing, kind: Name, is_missed_return: Bool }

pub type Cartload {
  pub readonly door: Name,
  pub readonly direction: Direction,
  pub readonly start: Moment,
  pub readonly end: Moment,
  pub readonly items: List<Item>,
  pub readonly counts: Map<Name, Int>,  // By type of linen.
  tags: Set<Name>,
}
  claim @items.size > 0
  claim every item in @items {
    item.crossing.door == @door and item.crossing.direction == @direction
  }

  // It runs from its first item's time to its last's, and the rest are in order between them.
  claim @start == @items[0].crossing.time and @end == @items[@items.size - 1].crossing.time
  claim every at in 1..@items.size { @items[at - 1].crossing.time <= @items[at].crossing.time }

  // The counts match the tags: each type's count is how many items have it, and no tag is in twice.
  claim every kind: Name {
    (@counts.get(kind) else 0) == @items.count(item => item.kind == kind)
  }
  claim @counts.values().sum() == @items.size
  claim every tag: Name {
    @items.count(item => item.crossing.tag == tag) == if @tags.has(tag) { 1 } else { 0 }
  }

fn Cartload.new(item: Item) -> Cartload {
  claim result.items == [item]

  crossing = item.crossing
  var counts = Map<Name, Int>(), tags = Set<Name>()
  counts[item.kind] = 1
  tags.add(crossing.tag)
  Cartload {
    door: crossing.door,
    direction: crossing.direction,
    start: crossing.time,
    end: crossing.time,
    items: [item],
    counts,
    tags,
  }
}

fn Cartload.goes_the_way_of(self, crossing: Crossing) -> Bool {
  @door == crossing.door and @direction == crossing.direction
}

fn Cartload.has_room_for(self, crossing: Crossing) -> Bool {
  @goes_the_way_of(crossing) and not @tags.has(crossing.tag)
}

fn Cartload.add(edit self, take item: Item) {
  proved require @has_room_for(item.crossing) and item.crossing.time >= @end
  claim @items == old @items + [old item]

  @end = item.crossing.time
  @tags.add(item.crossing.tag)
  @counts.increment(item.kind)
  @items.push(item)
}

pub type Loader {
  pub readonly cart_gap: Duration,
  pub readonly open: List<Cartload> = [],  // In the order in which they began.
  reached: ProofOnly<Moment?> = proof_only(none),
}
  claim every load in @open { @reached is some(time) and load.end <= time }
  claim every load in @open { load.is_unbroken(@cart_gap) }

  // Items that go the same way through one door don't fill two cartloads at once.
  claim every later in 0..@open.size {
    every earlier in 0..later {
      @open[earlier].door != @open[later].door or @open[earlier].direction != @open[later].direction
    }
  }

// Whether each item came within `cart_gap` of the one before.
pub spec fn Cartload.is_unbroken(self, cart_gap: Duration) -> Bool {
  every at in 1..@items.size {
    @items[at].crossing.time - @items[at - 1].crossing.time <= cart_gap
  }
}

// Whether an item may still come from this time. It can't be before an earlier item, or before a
// time that the loader was advanced to, since its cartload might have been closed without it.
pub spec fn Loader.expects(self, time: Moment) -> Bool { time >= (@reached else time) }

// How many times an item appears in all of these cartloads.
pub spec fn times_loaded(loads: [Cartload], item: Item) -> Int {
  loads.sum(load => load.items.count(each => each == item))
}

pub fn Loader.new(cart_gap: Duration) -> Loader {
  claim result.open.is_empty() and result.cart_gap == cart_gap
  claim every time: Moment { result.expects(time) }

  Loader { cart_gap }
}

// Returns the cartloads that this item shows to be complete.
pub fn Loader.add(edit self, item: Item) -> List<Cartload> {
  proved require @expects(item.crossing.time)
  claim @cart_gap == old @cart_gap
  claim every time: Moment { @expects(time) == (time >= item.crossing.time) }

  // A cartload only ends once --cart-gap is up, or when one of its items comes round again.
  claim every load in result {
    item.crossing.time - load.end > @cart_gap or any earlier in load.items {
      earlier.crossing == Crossing { ..item.crossing, time: earlier.crossing.time }
    }
  }

  claim every load in result { load.is_unbroken(@cart_gap) }

  // The item goes in exactly one cartload, and no other is lost or repeated.
  claim every each: Item {
    times_loaded(result, each) + times_loaded(@open, each)
      == times_loaded(old @open, each) + if each == item { 1 } else { 0 }
  }

  // In steady traffic an item may come round again within --cart-gap. That's another cartload.
  crossing = item.crossing
  cart_gap = @cart_gap
  complete = @close(load => {
    crossing.time - load.end > cart_gap
      or (load.goes_the_way_of(crossing) and not load.has_room_for(crossing))
  })

  @reached = proof_only(crossing.time)
  match @open.find_where(load => load.has_room_for(crossing)) {
    some(index) => @open[index].add(item)
    none => @open.push(Cartload.new(item))
  }

  complete
}

// Returns the cartloads that are complete if no item is still to come from before this time.
pub fn Loader.advance_to(edit self, time: Moment) -> List<Cartload> {
  claim every each: Item {
    times_loaded(result, each) + times_loaded(@open, each) == times_loaded(old @open, each)
  }

  claim @cart_gap == old @cart_gap
  claim every later: Moment {
    @expects(later) == ((old self).expects(later) and later >= time)
  }

  // Those are just the ones that no such item could join.
  claim every load in result { time - load.end > @cart_gap and load.is_unbroken(@cart_gap) }
  claim every load in @open { time - load.end <= @cart_gap }

  @reached = proof_only(max(@reached else time, time))
  cart_gap = @cart_gap
  @close(load => time - load.end > cart_gap)
}

// Returns every cartload that's still open.
pub fn Loader.finish(edit self) -> List<Cartload> {
  claim identical(result, old @open) and @open.is_empty()

  replace(edit @open, [])
}

fn Loader.close(edit self, is_complete: fn(Cartload) -> Bool) -> List<Cartload> {
  claim every each: Item {
    times_loaded(result, each) + times_loaded(@open, each) == times_loaded(old @open, each)
  }

  claim @cart_gap == old @cart_gap and @reached == old @reached
  claim every load in result { is_complete(load) and load.is_unbroken(@cart_gap) }
  claim every load in @open { not is_complete(load) }

  var complete = List<Cartload>()
  while @open.find_where(is_complete) is some(index) { complete.push(@open.remove(index)) }
  complete
}
