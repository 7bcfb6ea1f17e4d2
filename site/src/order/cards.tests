import ./fixtures { insert, main_card, small_wedding }

fn lines_on(wedding: Wedding, card: Card) -> List<Text> {
  face_of(wedding, card).lines.map(line => line.text)
}

test "an insert has its own event and hosts, in its own language" {
  expect lines_on(small_wedding(), insert("sangeet", :hindi))
    == ["संगीत", "१९ फ़रवरी २०२७", "सायं ७ बजे", "घर", "निमंत्रक", "डॉ० हल्दी", "बुआ"]
}

test "the main card gives only the events that were put on it" {
  expect lines_on(small_wedding(), main_card(:english)) == [
    "Smt. & Shri  d'Souza-RAO",
    "request the pleasure of your company at the marriage of",
    "Ira",
    "with",
    "Dev",
    "Pheras",
    "19 February 2027",
    "7 pm",
    "Home",
  ]
}

test "a missing name stops that card, and isn't filled in from the other language" {
  var wedding = small_wedding()
  wedding.hosts[1].name.hindi = ""
  expect not lines_on(wedding, insert("sangeet", :hindi)).has("Dr (Mrs) Haldi")
  expect not is_correct(wedding, insert("sangeet", :hindi))
  expect is_correct(wedding, each(insert("sangeet", :english), main_card(:hindi)))
}

test "a wrong date stops every card that prints it" {
  var wedding = small_wedding()
  wedding.events[2].date.hindi = "१८ फ़रवरी २०२७"
  expect not is_correct(
    wedding,
    each(insert("pheras", :english), main_card(:english), main_card(:hindi)),
  )
  expect is_correct(wedding, insert("haldi", :hindi))
}

fn mentioning(wedding: Wedding, event: Event) -> List<Piece> {
  pieces_of(wedding.events).filter(piece => mentions(wedding, piece, event))
}

test "an event is mentioned by its insert, by the main card that gives it, and by name" {
  wedding = small_wedding()
  expect mentioning(wedding, wedding.events[0]) == [:insert("haldi")]
  expect mentioning(wedding, wedding.events[1]) == [:insert("haldi"), :insert("sangeet")]
  expect mentioning(wedding, wedding.events[2]) == [:main, :insert("pheras")]
}

test "a mention is a whole name, in either language" {
  var wedding = small_wedding()
  wedding.wording.closing = both("Ask Sangeeta", "हल्दी में संगीता से मिलें")
  expect mentions(wedding, :main, wedding.events[0])
  expect not mentions(wedding, :main, each(wedding.events[1], Event { id: "unnamed" }))
}

test "a weekday in an event's name is checked" {
  var wedding = small_wedding()
  wedding.events[0].name = both("Sunday Brunch", "शनिवार भोज")
  expect not is_correct(wedding, insert("haldi", :english))
}
