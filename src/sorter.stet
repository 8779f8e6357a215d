// Puts reads back in order of time. Logs that merge several readers are always a little shuffled.
import time
import ./reads { Read }

pub data TooLate { by: Duration }

pub type Sorter {
  max_delay: Duration,
  waiting: Heap<Read> = Heap(),
  // The time that the log has reached. It takes two reads in a row to move it, so that one wrong
  // timestamp in the future can't make all the rest late.
  reached: Moment = Moment.from_ms(time.min_millis),
  previous: Moment = Moment.from_ms(time.min_millis),
}

pub fn Sorter.new(max_delay: Duration) -> Sorter { Sorter { max_delay } }

fn is_earlier(a: Read, b: Read) -> Bool { a.time < b.time }

// Returns the reads that no other can now come before, in order.
pub fn Sorter.add(edit self, take read: Read) -> List<Read> {
  delay = @reached - read.time
  if delay > @max_delay { fail TooLate { by: delay } }
  @reached = max(@reached, min(@previous, read.time))
  @previous = read.time
  @waiting.push(read, is_earlier)

  var due = List<Read>()
  while @waiting.peek() is some(first) and @reached - first.time >= @max_delay {
    due.push(@waiting.pop(is_earlier) else panic("the heap has a first read"))
  }

  due
}

// Returns the reads that are still waiting, in order.
pub fn Sorter.finish(edit self) -> List<Read> {
  var rest = List<Read>()
  while @waiting.pop(is_earlier) is some(read) { rest.push(read) }
  rest
}
