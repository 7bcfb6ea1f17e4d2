// The punctuation that isn't a word or a token itself, since most things are read across it. Words
// and tokens both keep it in this one shape.

pub type Mark =
  | full_stop
  | inner_stop  // It's inside the token, as the first of "p.m." is.
  | comma
  | hyphen   // It joins two words.
  | bracket  // A bar counts as one.
  | dash     // It doesn't mark a range.

// Each mark is kept under the place of the item that follows it.
pub data Marked<T> { all: List<T> = [], marks: Map<Int, List<Mark>> = Map() }

// Puts the mark before whichever item is added next.
pub fn Marked.add_mark(edit self, mark: Mark) { @marks.get_or_insert(@all.size, []).push(mark) }

pub fn Marked.has(self, mark: Mark, at: Int) -> Bool {
  @marks.get(at) is some(found) and found.has(mark)
}

pub fn Marked.has_stop(self, at: Int) -> Bool {
  @marks.get(at) is some(found) and found.any(mark => mark is :full_stop | :inner_stop)
}

pub fn Marked.has_pause(self, at: Int) -> Bool {
  @marks.get(at) is some(found) and found.any(mark => mark is :full_stop | :comma | :hyphen)
}
