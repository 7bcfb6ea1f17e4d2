import ./calendar
import ./vocabulary

test "Devanagari digits read as the same number" (number: u32) {
  expect tokens_of(calendar.with_devanagari_digits("{number}")).all == [:digits("{number}")]
}

test "a word is known however its nukta was typed" {
  expect tokens_of(each("फरवरी", "फ\u{93c}रवरी", "\u{95e}रवरी", "FEB.")).all == [:month(2)]
}

test "numbers are read from words" {
  expect tokens_of("the twenty-first").all == [:spelled(21)]
  expect tokens_of(each("पाँच", "पांच")).all == [:spelled(5)]
  expect tokens_of(each("two thousand and twenty-seven", "दो हज़ार सत्ताईस")).all == [:spelled(2027)]
}

test "a full stop only joins digits that it touches" {
  expect tokens_of("2.10").all == [:digits("2"), :joint('.'), :digits("10")]
  expect tokens_of("2. 10 p.m.").all == [:digits("2"), :digits("10"), :suffix(:pm)]
}

test "a visarga and a colon stand for each other" {
  expect tokens_of("प्रात: ७ः३०").all
    == [:period(:morning), :digits("7"), :joint(':'), :digits("30")]
}

test "every word of the vocabulary is spelled so that it can be found" {
  for word, _ in vocabulary.meanings { expect split_words(word).all == [word] }
}
