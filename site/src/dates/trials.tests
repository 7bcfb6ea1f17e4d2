// The ways that the tests try a piece of wording.
import sim
import ../language { Language, both }
import ../order/cards { Card, Piece, Role }
import ../order/order { Order }
import ../order/review { remarks_about, status_of }
import ../order/sample { sample_order }
import ./checks { Content, problems_with, read_as }
import ./generators { in_any_digits }
import ./reading { WrittenDate }
import ./times { WrittenTime, first_times }
import ./tokens { tokens_of }

pub const nineteenth = WrittenDate { day: 19, month: 2, year: 2027 }

// Whether the text passes on its own merits, in a kind of digit that's drawn.
pub fn passes(text: Str, content: Content) -> Bool {
  typed = in_any_digits(text)
  not problems_with(both(typed, typed), content, true).any(problem => problem.must_be_fixed())
}

pub fn dates_in(text: Str, content: Content) -> Text {
  read_as(content, in_any_digits(text)).dates.map(date => date.describe()).join(", ")
}

// Describes the time or the range that the text begins with.
pub fn first_times_in(text: Str) -> Text {
  (found, _) = first_times(tokens_of(text).all) else return "none"
  found.map(written => written.describe()).join(", ")
}

pub fn times_in(text: Str) -> List<WrittenTime> {
  content = sim.one_of([Content.time_line, Content.prose, Content.address, Content.date_line])
  read_as(content, in_any_digits(text)).times
}

// Types a line of the sample's main card or of its Mehndi's insert, and returns all that the
// English proof and then the Hindi one says of it. A remark that stops nothing begins with
// "Caution".
pub fn remarks_after(role: Role, english: Str, hindi: Str) -> List<Text> {
  var wedding = sample_order().wedding
  text = both(english, hindi)
  match role {
    :invocation => wedding.wording.invocation = text
    :closing => wedding.wording.closing = text
    :date => wedding.events[0].date = text
    :time => wedding.events[0].time = text
    :venue => wedding.events[0].venue = text
    :note => wedding.events[0].note = text
    else => panic("no test types this line")
  }

  piece = if role is :invocation | :closing { Piece.main } else { Piece.insert("mehndi") }
  var said = List<Text>()
  for language in Language.all {
    card = Card { piece, language }
    remarks = remarks_about(wedding, card)
    expect status_of(Order(wedding), card)
      == if remarks.any(remark => remark.must_be_fixed) { :needs_fixing } else { :waiting }
    said += remarks.map(remark => if remark.must_be_fixed {
      remark.text
    } else {
      "Caution. {remark.text}"
    })
  }

  said
}

// The caution for wording on the Mehndi's insert that gives other days than its own.
pub fn clash(days: Str) -> Text {
  "Caution. Wording: This says {days}, but Mehndi is on Thursday, 18 February 2027."
}
