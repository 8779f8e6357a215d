// What the prelude lacks for optionals.

// Returns the greater of those that there are.
pub fn greater<T: Ordered + Plain>(first: T?, second: T?) -> T? {
  if first is some(one) and second is some(other) { max(one, other) } else { first else second }
}
