// Returns what `items.partition_point(is_before)` does, but tries the end first. Most entries are
// made in date order, and a large register opens several times faster this way.
pub inline fn partition_point<T: Any>(items: [T], is_before: fn(T) -> Bool) -> Int {
  if items.last() is some(last) and is_before(last) {
    items.size
  } else {
    items.partition_point(is_before)
  }
}
