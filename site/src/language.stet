// The two languages of an order, and a text that's written in both.
import json { Json }
import unicode

pub table Language | label: Str | tag: Literal {
  english          | "English"  | "en"
  hindi            | "Hindi"    | "hi"
}

pub fn Language.other(self) -> Language {
  claim result != self

  if self == :english { :hindi } else { :english }
}

// Each version is kept exactly as it was typed.
pub data Versions is Json { english: Text = "", hindi: Text = "" }

pub fn both(english: Str, hindi: Str) -> Versions { Versions { english, hindi } }

pub fn Versions.get(self, language: Language) -> Text {
  // Every claim about "its own language" rests on this. A blank isn't filled in from the other.
  claim if language == :english { result == @english }
  claim if language == :hindi { result == @hindi }

  if language == :english { @english } else { @hindi }
}

pub fn Versions.set(edit self, language: Language, text: Str) {
  claim @get(language) == text
  claim @get(language.other()) == old @get(language.other())

  if language == :english { @english = text } else { @hindi = text }
}

// Pasted text often has spaces that aren't ASCII, which `is_blank` would take for writing.
pub fn is_written(text: Str) -> Bool { not unicode.trim(text).is_empty() }

// What the page calls a thing in its own lists, which are in English where they can be.
pub fn Versions.either(self) -> Text? { [@english, @hindi].first_where(text => is_written(text)) }
