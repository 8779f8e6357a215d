// Puts reads back in order of time. Logs that merge several readers are always a little shuffled.
import ./reads { Read, earliest }

pub data TooLate { by: Duration }

pub type Sorter {
  pub readonly max_delay: Duration,
  waiting: Heap<Read> = Heap(),
  // The time that the log has reached. It takes two reads in a row to move it, so that one wrong
  // timestamp in the future can't make all the rest late.
  reached: Moment = earliest,
  previous: Moment = earliest,
  count: Size = 0,  // Of the reads that were accepted.
  pub readonly accepted: ProofOnly<List<Read>> = proof_only([]),
  pub readonly released: ProofOnly<List<Read>> = proof_only([]),
  pub readonly is_finished: ProofOnly<Bool> = proof_only(false),
}
  // Each read that was accepted has been released once, or is waiting.
  claim is_permutation(@released + @waiting.items(), @accepted)

  // Nothing that's waiting, or that could still be accepted, comes before a read that's released.
  claim is_in_order(@released)
  claim every gone in @released {
    every read in @waiting.items() { gone.time <= read.time }
  }
  claim @is_finished or every gone in @released { @reached - gone.time >= @max_delay }
  claim is_heap(@waiting.items(), is_earlier)

  // The log has only reached a time that its reads have.
  claim @previous == (@accepted.last()?.time else earliest)
  claim @reached == earliest or was_reached(@accepted, @reached)

  // And they've reached none that's later.
  claim @count == @accepted.size and @reached >= earliest
  claim every at in 1..@accepted.size {
    min(@accepted[at - 1].time, @accepted[at].time) <= @reached
  }

pub spec fn is_in_order(reads: [Read]) -> Bool {
  every later in 0..reads.size {
    every earlier in 0..later { reads[earlier].time <= reads[later].time }
  }
}

// Whether two reads in a row were at this time or after it.
pub spec fn was_reached(reads: [Read], time: Moment) -> Bool {
  any at in 1..reads.size { reads[at - 1].time >= time and reads[at].time >= time }
}

// Whether two earlier reads in a row were later than this one, by more than the limit.
pub spec fn is_late(read: Read, before: [Read], max_delay: Duration) -> Bool {
  any at in 1..before.size {
    before[at - 1].time - read.time > max_delay and before[at].time - read.time > max_delay
  }
}

pub fn Sorter.new(max_delay: Duration) -> Sorter {
  claim result.accepted == [] and result.released == [] and result.max_delay == max_delay
  claim not result.is_finished

  Sorter { max_delay }
}

// Returns the latest time that two reads in a row have reached, or none before there are two.
pub fn Sorter.clock(self) -> Moment? {
  claim every time: Moment {
    (result is some(clock) and time <= clock) == was_reached(@accepted, time)
  }

  if @count < 2 { none } else { @reached }
}

fn is_earlier(a: Read, b: Read) -> Bool { a.time < b.time }

// Returns the reads that no other can now come before, in order.
pub fn Sorter.add(edit self, take read: Read) -> List<Read> {
  proved require not @is_finished
  claim if succeeds {
    @accepted == old @accepted + [old read] and @released == old @released + result
  }

  claim @max_delay == old @max_delay and not @is_finished

  // A read is only refused if it's late, and then it changes nothing.
  claim if fails { identical(self, old self) }
  claim if fails and @max_delay >= 0s { is_late(old read, @accepted, @max_delay) }

  delay = @reached - read.time
  if delay > @max_delay { fail TooLate { by: delay } }
  @reached = max(@reached, min(@previous, read.time))
  @previous = read.time
  @count += 1
  @accepted = proof_only(@accepted + [read])
  @waiting.push(read, is_earlier)

  var due = List<Read>()
  while @waiting.peek() is some(first) and @reached - first.time >= @max_delay {
    invariant every gone in @released + due {
      @reached - gone.time >= @max_delay
        and every other in @waiting.items() { gone.time <= other.time }
    }

    due.push(@waiting.pop(is_earlier) else panic("the heap has a first read"))
  }

  @released = proof_only(@released + due)
  due
}

// Returns the reads that are still waiting, in order.
pub fn Sorter.finish(edit self) -> List<Read> {
  claim @accepted == old @accepted and @released == old @released + result
  claim @is_finished and is_permutation(@released, @accepted)

  var rest = List<Read>()
  while not @waiting.is_empty() {
    invariant is_permutation(@released + rest + @waiting.items(), @accepted)
    invariant every gone in @released + rest {
      every other in @waiting.items() { gone.time <= other.time }
    }

    rest.push(@waiting.pop(is_earlier) else panic("the heap has a first read"))
  }

  @released = proof_only(@released + rest)
  @is_finished = proof_only(true)
  rest
}
