// "May" is a month, and also the start of a blessing.
import sim
import ./checks { Content }
import ./generators { any_of, spellings }
import ./reading { Reading, WrittenDate, read_prose }
import ./trials { dates_in, remarks_after }

test "a blessing isn't a date" {
  blessing = each("May the two families be blessed", "Two hearts become one. May they be blessed.")
  expect remarks_after(:closing, blessing, "दोनों परिवारों पर कृपा बनी रहे") == []
}

test "the second of May is a date" {
  expect remarks_after(:closing, "Reply by the second of May", "३ मई तक सूचित करें")
    == List.filled(2, "Closing: The dates differ: 2 May in English, but 3 May in Hindi.")
}

expect read_prose("On one of May’s finest days") == Reading {}
expect read_prose("2-May-2027").dates == [WrittenDate { day: 2, month: 5, year: 2027 }]
expect read_prose("the first and second of May").dates.map(date => date.day) == [1, 2]

test "May with a spelled day needs an 'of', a year or a date line" (is_day_first: Bool) {
  (day, words) = sim.one_of(spellings)
  (number, may) = (any_of(words), any_of("May|may|MAY"))
  phrase = if is_day_first {
    "{number}{any_of(" |, | – ")}{may}"
  } else {
    "{may} {any_of("|the ")}{number}"
  }

  content = sim.one_of([Content.prose, Content.time_line])
  expect dates_in("As {phrase} be blessed", content) == ""
  expect dates_in("By {phrase}, 2027", content) == "{day} May 2027"
  expect dates_in("By the {number} of {may}", content) == "{day} May"
  expect dates_in(phrase, :date_line) == "{day} May"
  expect dates_in(phrase.replace(may, "मई"), content) == "{day} May"
}

test "May joins no number across a full stop" (is_spelled: Bool) {
  (day, words) = sim.one_of(spellings)
  (number, stop) = (if is_spelled { any_of(words) } else { "{day}" }, any_of(". |.|... |. The "))
  expect dates_in("We are {number}{stop}May {any_of("we|2027")} be blessed", :prose) == ""
  expect dates_in("Come in May{stop}{number} buses will run", :prose) == ""
  date = any_of("{day} May|May {day}th|{number} of May")
  expect dates_in("Gate 5{stop}{date}{stop}1500 lamps", :prose) == "{day} May"
}
