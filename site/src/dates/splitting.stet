// Splits wording into words, and the marks between them.
import unicode
import ../language { fold_character }
import ./marks { Marked }
import ./vocabulary { meaning_of }

// Each run of digits is a word. So is each run of letters, and each sign that isn't a Mark.
pub type Words = Marked<Text>

pub fn split_words(text: Str) -> Words {
  characters = fold(text).chars.list()
  var words = Words {}
  for at, character in characters {
    (before, after) = (characters.get(at - 1) else ' ', characters.get(at + 1) else ' ')
    if kind_of(character) != :sign and kind_of(character) == kind_of(before) {
      words.all[words.all.size - 1].push_char(character)
    } else if character is ':' | '.' | '/' {
      if before.is_digit() and after.is_digit() {
        words.all.push("{character}")
      } else if character == '.'
          and after != ','
          and words.all.last() is some(last)
          and not is_abbreviation(last) {
        words.add_mark(:full_stop)
      }
    } else if character == '-' and kind_of(before) == :letter and kind_of(after) == :letter {
      words.add_mark(:hyphen)
    } else if character == ',' {
      words.add_mark(:comma)
    } else if character is '(' | ')' | '|' | '·' | '•' {
      words.add_mark(:bracket)
    } else if character != ' ' {
      words.all.push("{character}")
    }
  }

  words
}

// Removes the differences in spelling that don't change a date. The result is only ever read, and
// never goes on a card.
fn fold(text: Str) -> Text {
  var folded = ""
  for character in unicode.lower(unicode.nfkd(text)).chars {
    if fold_character(character) is some(kept) { folded.push_char(kept) }
  }

  for (typed, plain) in vocabulary.respellings { folded = folded.replace(typed, plain) }

  folded
}

type Kind = digit | letter | sign

fn kind_of(character: Char) -> Kind {
  if character.is_digit() { return :digit }
  if unicode.is_word_char(character) { :letter } else { :sign }
}

fn is_abbreviation(word: Str) -> Bool {
  meaning_of(word) is :short_weekday(_) or vocabulary.abbreviations.has(word)
}
