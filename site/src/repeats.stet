// Keeps the first of each item, in order. It suits only a short list.
pub fn without_repeats<T: Equal + Copy + Owned>(items: [T]) -> List<T> {
  var kept = List<T>()
  for item in items {
    if not kept.has(item) { kept.push(item) }
  }

  kept
}
