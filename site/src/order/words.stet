// Splits wording into words that are equal wherever a reader would take them for the same. They're
// only compared, and never go on a card.
import unicode
import ../language { fold_character }

// Each row has the usual spellings of one ceremony, and the first stands for them all.
const spellings: List<List<Text>> = [
  ["mehndi", "mehendi", "mehandi", "mehendhi", "mehndhi"],
  ["मेहंदी", "मेंहदी", "मेहदी", "महंदी", "मेंहंदी"],
  ["sangeet", "sangit"],
  ["puja", "pooja"],
  ["baraat", "barat", "baarat"],
  ["बारात", "बरात"],
  ["pheras", "phere", "phera", "feras", "fere"],
  ["vivah", "vivaah"],
]

// These are left out, as "&" is.
const conjunctions: List<Text> = ["and", "व", "एवं", "और", "तथा"]

// An anusvara may be written for any of these, as in सन्ध्या and संध्या.
const half_nasals: List<Text> = ["ङ्", "ञ्", "ण्", "न्", "म्"]

// A zero-width space is as invisible as a joiner, but it stands between two words.
pub fn words_of(text: Str) -> List<Text> {
  var folded = ""
  for character in unicode.lower(unicode.nfd(text)).replace("\u{200b}", " ").chars {
    if fold_character(character) is some(kept) { folded.push_char(kept) }
  }

  for nasal in half_nasals { folded = folded.replace(nasal, "\u{902}") }

  unicode
    .split_where(folded, character => not unicode.is_word_char(character))
    .filter(word => not word.is_empty() and not conjunctions.has(word))
    .map(word => usual_spelling(word))
}

fn usual_spelling(word: Str) -> Text {
  if spellings.first_where(row => row.has(word)) is some(row) { row[0] } else { word }
}
