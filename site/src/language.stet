// The two languages of an order, and a text that's written in both.
import json { Json }
import unicode

pub table Language | label: Str | tag: Literal {
  english          | "English"  | "en"
  hindi            | "Hindi"    | "hi"
}

pub fn Language.other(self) -> Language {
  claim result != self

  if self == :english { :hindi } else { :english }
}

// Each version is kept exactly as it was typed.
pub data Versions is Json { english: Text = "", hindi: Text = "" }

pub fn both(english: Str, hindi: Str) -> Versions { Versions { english, hindi } }

pub fn Versions.get(self, language: Language) -> Text {
  // Every claim about "its own language" rests on this. A blank isn't filled in from the other.
  claim if language == :english { result == @english }
  claim if language == :hindi { result == @hindi }

  if language == :english { @english } else { @hindi }
}

pub fn Versions.set(edit self, language: Language, text: Str) {
  claim @get(language) == text
  claim @get(language.other()) == old @get(language.other())

  if language == :english { @english = text } else { @hindi = text }
}

// Pasted text often has characters that draw nothing, and `is_blank` only knows some of them.
pub fn is_written(text: Str) -> Bool { not visible_part(text).is_empty() }

pub fn visible_part(text: Str) -> Str { unicode.trim_where(text, is_invisible) }

fn is_invisible(character: Char) -> Bool {
  character.is_space() or unicode.is_default_ignorable(character)
}

// What the page calls a thing in its own lists, which are in English where they can be.
pub fn Versions.either(self) -> Text? { [@english, @hindi].first_where(text => is_written(text)) }

// Gives the same character for those that people type for each other, and none for one that they
// may leave out. It's only for reading and searching, and never changes what goes on a card.
pub fn fold_character(character: Char) -> Char? {
  if unicode.digit_value(character) is some(digit) { return Char(u8('0') + u8(digit)) }
  if unicode.is_default_ignorable(character) { return none }
  match character {
    '\u{93c}' => none       // The nukta is optional, as in फ़रवरी and फरवरी.
    '\u{901}' => '\u{902}'  // A chandrabindu is often written as an anusvara.
    '\u{903}' => ':'        // A visarga looks like a colon, and people type each for the other.
    '\u{2010}' => '-'       // This is the typesetter's hyphen.
    else => character
  }
}
