// Made-up signals, as a run of steady levels.
import ./helpers { start }
import ./reads { Name, Read, Side, Strength }
import ./signal { step }

// So many steps in which each side hears a tag at a steady strength, or doesn't hear it.
pub data Stretch { steps: Int, inside: Strength? = none, outside: Strength? = none }

pub fn Stretch.new(length: Duration, inside: Strength?, outside: Strength?) -> Stretch {
  Stretch { steps: length.ms() / step.ms(), inside, outside }
}

pub fn Stretch.on(self, side: Side) -> Strength? {
  if side is :inside { @inside } else { @outside }
}

// Each side that hears the tag reads it so many times a second.
pub fn reads_of(
  stretches: [Stretch],
  per_second: Int = 4,
  from: Moment = start(),
  door: Name = "main",
  tag: Name = "S1",
) -> List<Read> {
  var reads = List<Read>(), time = from
  for stretch in stretches {
    for _ in 0..stretch.steps * per_second / 4 {
      for side in Side.all {
        if stretch.on(side) is some(strength) {
          reads.push(Read { time, door, side, tag, strength })
        }
      }

      time += 1s / per_second
    }
  }

  reads
}
