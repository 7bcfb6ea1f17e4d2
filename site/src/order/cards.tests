import sim
import ./fixtures { insert, main_card, small_wedding }

fn lines_on(wedding: Wedding, card: Card) -> List<Text> {
  face_of(wedding, card).lines.map(line => line.text)
}

test "an insert has its own event and hosts, in its own language" {
  expect lines_on(small_wedding(), insert("sangeet", :hindi))
    == ["संगीत", "१९ फ़रवरी २०२७", "सायं ७ बजे", "घर", "निमंत्रक", "डॉ० हल्दी", "बुआ"]
}

test "the main card gives only the events that were put on it" {
  expect lines_on(small_wedding(), main_card(:english)) == [
    "Smt. & Shri  d'Souza-RAO",
    "request the pleasure of your company at the marriage of",
    "Ira",
    "with",
    "Dev",
    "Pheras",
    "19 February 2027",
    "7 pm",
    "Home",
  ]
}

test "a missing name stops that card, and isn't filled in from the other language" {
  var wedding = small_wedding()
  wedding.hosts[1].name.hindi = ""
  expect not lines_on(wedding, insert("sangeet", :hindi)).has("Dr (Mrs) Haldi")
  expect not is_correct(wedding, insert("sangeet", :hindi))
  expect is_correct(wedding, each(insert("sangeet", :english), main_card(:hindi)))
}

test "a wrong date stops every card that prints it" {
  var wedding = small_wedding()
  wedding.events[2].date.hindi = "१८ फ़रवरी २०२७"
  expect not is_correct(
    wedding,
    each(insert("pheras", :english), main_card(:english), main_card(:hindi)),
  )
  expect is_correct(wedding, insert("haldi", :hindi))
}

fn mentioning(wedding: Wedding, event: Event) -> List<Piece> {
  pieces_of(wedding.events).filter(piece => mentions(wedding, piece, event))
}

test "an event is mentioned by its insert, by the main card that gives it, and by name" {
  wedding = small_wedding()
  expect mentioning(wedding, wedding.events[0]) == [:insert("haldi")]
  expect mentioning(wedding, wedding.events[1]) == [:insert("haldi"), :insert("sangeet")]
  expect mentioning(wedding, wedding.events[2]) == [:main, :insert("pheras")]
}

test "a mention is a whole name, in either language" {
  var wedding = small_wedding()
  wedding.wording.closing = both("Ask Sangeeta", "हल्दी में संगीता से मिलें")
  expect mentions(wedding, :main, wedding.events[0])
  expect not mentions(wedding, :main, each(wedding.events[1], Event { id: "unnamed" }))
}

fn is_named_in(closing: Versions, name: Versions) -> Bool {
  wedding = Wedding { wording: Wording { request: Versions {}, closing } }
  mentions(wedding, :main, Event { id: "a", name })
}

// Each row has ways of typing or spelling one word, which a reader would take for the same. No two
// rows are the same word, though some are parts of others.
const typings: List<List<Text>> = [
  ["Sangeet", "SANGEET", "sangeet", "San\u{ad}geet", "Sangit"],
  ["Sangeeta"],
  ["geet"],
  ["Soir\u{e9}e", "soire\u{301}e", "SOIR\u{c9}E"],
  ["संगीत", "सङ्गीत"],
  ["संगीता"],
  ["मेहंदी", "मेहँदी", "मेहन्दी", "मेंहदी", "मेहदी"],
  ["हल्दी", "हल्\u{200d}दी", "हल्\u{200c}दी"],
  ["फेरे", "फ\u{93c}\u{947}रे", "\u{95e}\u{947}रे"],
  ["प्रातः", "प्रात:"],
  ["2", "२"],
  ["25", "२५"],
  ["Mehndi", "Mehendi", "Mehandi"],
  ["Puja", "Pooja"],
  ["Baraat", "Barat"],
  ["Pheras", "Phere", "Phera"],
  ["संध्या", "सन्ध्या"],
  ["मंडप", "मण्डप"],
  ["आरंभ", "आरम्भ"],
  ["Haldi"],
  ["Holi"],
]

const gaps: List<Text> = [
  " ",
  "  ",
  "\n",
  "\u{a0}",
  "\u{200b}",
  "-",
  ", ",
  "। ",
  "’",
  " (",
  " & ",
  " and ",
  " एवं ",
  " व ",
  " और ",
  "\u{2764}\u{fe0f}",
]

test "a name is found however it was typed, and no other word is taken for it" {
  for i, names in typings {
    for j, words in typings {
      for name in names {
        for word in words {
          expect is_named_in(both("", word), both("", name)) == (i == j)
        }
      }
    }
  }
}

test "a name is found whatever stands around it" {
  for gap in gaps {
    expect is_named_in(both("the{gap}Sangeet{gap}s", ""), both("Sangeet", ""))
  }
}

test "a name isn't pieced together from the two versions" {
  expect not is_named_in(both("With a DJ", "संध्या को पधारें"), both("", "DJ संध्या"))
}

type Word = Int where 0 <= it < 21

fn any_typing(words: [Word]) -> Text {
  sim.one_of(gaps) + words.map(word => sim.one_of(typings[word]) + sim.one_of(gaps)).join("")
}

fn in_any_language(text: Str) -> Versions { sim.one_of([both(text, ""), both("", text)]) }

fn has_words(wording: [Word], name: [Word]) -> Bool {
  is_named_in(in_any_language(any_typing(wording)), in_any_language(any_typing(name)))
}

test "a name of any length is found anywhere in either version" (
  before: List<Word>,
  name: List<Word>,
  after: List<Word>,
) {
  expect has_words(before + name + after, name) == not name.is_empty()
}

test "a name's words have to be together, and in order" (first: Word, second: Word, other: Word) {
  if first == second or other == first or other == second { return }
  expect not has_words([first], [first, second]) and not has_words([second], [first, second])
  expect not has_words([second, first], [first, second])
  expect not has_words([first, other, second], [first, second])
  expect has_words([first, first, second], [first, second])
}

test "a weekday in an event's name is checked" {
  var wedding = small_wedding()
  wedding.events[0].name = both("Sunday Brunch", "शनिवार भोज")
  expect not is_correct(wedding, insert("haldi", :english))
}

test "a name with nothing to see in it is missing" {
  var wedding = small_wedding()
  wedding.wording.first_name.hindi = each("\u{200d}", "\u{200c} ", "\u{ad}")
  expect not is_correct(wedding, main_card(:hindi))
}
