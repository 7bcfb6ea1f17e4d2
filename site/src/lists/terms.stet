// The words that a guest list may use.
import unicode
import ../language { Language, is_written, visible_part }

// Is equal for two cells that differ only in case, or in the spaces around them.
pub fn key_of(cell: Str) -> Text { unicode.name_key(visible_part(cell)) }

// A row with no group goes in this one.
pub const default_group = "Guests"

pub fn group_name_in(cell: Str) -> Text {
  if is_written(cell) { visible_part(cell) } else { default_group }
}

pub fn group_key(name: Str) -> Text { key_of(group_name_in(name)) }

// Whether the cell invites. An "x" is neither, since families use it both ways.
pub fn read_answer(cell: Str) -> Bool? {
  word = key_of(cell)
  if word is "yes" | "y" | "✓" | "हाँ" | "हां" { return true }
  if word is "" | "no" | "n" | "-" | "नहीं" { return false }
  if not word.chars.all(digit => digit is '0'..='9' | '०'..='९') { return none }
  word.chars.any(digit => digit is not '0' | '०')
}

pub fn read_language(cell: Str) -> Language? {
  word = key_of(cell)
  if word == "english" or word == key_of("अंग्रेज़ी") { return :english }
  if word is "hindi" | "हिंदी" | "हिन्दी" { :hindi } else { none }
}

// Excel saves each Hindi letter as a question mark, unless it's asked for UTF-8.
pub fn is_name(cell: Str) -> Bool { is_written(cell.replace("?", "")) }
