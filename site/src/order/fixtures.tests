// A small wedding for the rules' tests.
import time { Date }
import ../language { Language, both }
import ./cards { Card, face_of }
import ./guests { Group }
import ./order { Order }
import ./print_runs { every_card }
import ./wedding { Event, Host, Wedding, Wording }

// The main card gives the Pheras, and the Haldi's wording names the Sangeet.
pub fn small_wedding() -> Wedding {
  Wedding {
    wording: Wording {
      host_ids: ["parents"],
      first_name: both("Ira", "इरा"),
      second_name: both("Dev", "देव"),
    },
    hosts: [
      Host { id: "parents", name: both("Smt. & Shri  d'Souza-RAO", "श्रीमती एवं श्री राव") },
      Host { id: "aunt", name: both("Dr (Mrs) Haldi", "डॉ० हल्दी"), relation: both("Aunt", "बुआ") },
    ],
    events: [
      Event { ..event("haldi", "Haldi", "हल्दी"), note: both("Stay for the SANGEET!", "रुकिएगा") },
      Event { ..event("sangeet", "Sangeet", "संगीत"), host_ids: ["aunt"] },
      Event { ..event("pheras", "Pheras", "फेरे"), is_on_main_card: true },
    ],
  }
}

fn event(id: Str, english: Str, hindi: Str) -> Event {
  Event {
    id,
    name: both(english, hindi),
    date: both("19 February 2027", "१९ फ़रवरी २०२७"),
    time: both("7 pm", "सायं ७ बजे"),
    venue: both("Home", "घर"),
  }
}

pub fn insert(id: Str, language: Language) -> Card { Card { piece: :insert(id), language } }

pub fn main_card(language: Language) -> Card { Card { piece: :main, language } }

pub const today = Date { year: 2027, month: 1, day: 8 }

// Approves the card as it reads now. Returns false if it has to be fixed first.
pub fn sign(edit order: Order, card: Card, approver: Str = "Ma") -> Bool {
  order.approve(card, face_of(order.wedding, card), approver, today)
}

// Approves each card that needs no fixing, whether or not anyone gets it.
pub fn sign_all(edit order: Order) {
  for card in every_card(order.wedding.events) { _ = sign(edit order, card) }
}

// Iyer has Hindi. The second Rao has an address, and the Haldi in place of the Sangeet.
pub fn mixed_group() -> Group {
  var group = Group {
    id: "club",
    name: "Club",
    event_ids: ["sangeet", "pheras"],
    unnamed: 2,
  }.with_names(["Rao", "Iyer", "Rao"])

  group.households[1].language = :hindi
  group.households[2].address = "12 Bani Park\nJaipur"
  group.households[2].event_ids = ["pheras", "haldi"]
  group
}

// An order as it was saved when a tick didn't know its cards' wording. Rao was ticked with the
// Haldi's insert and later without it, and Iyer only without it. The blank envelopes were ticked
// with it.
pub const order_with_old_ticks = """
  \{"wedding":\{"events":[\{"id":"haldi","name":\{"english":"Haldi"},"venue":\{"english":"Home"}}]},
  "groups":[\{"id":"kin","name":"Kin","event_ids":["haldi"],"households":["Rao","Iyer"],"unnamed":3}],
  "stuffed":[
  \{"group_id":"kin","addressee":"Rao","namesakes_before":0,"count":1,"cards":[{old_main},{old_haldi}]},
  \{"group_id":"kin","addressee":"Rao","namesakes_before":0,"count":1,"cards":[{old_main}]},
  \{"group_id":"kin","addressee":"Iyer","namesakes_before":0,"count":1,"cards":[{old_main}]},
  \{"group_id":"kin","namesakes_before":0,"count":3,"cards":[{old_main},{old_haldi}]}]}
  """

const old_main = `{"piece":"main","language":"english"}`
const old_haldi = `{"piece":{"insert":"haldi"},"language":"english"}`

// An order as it was saved when a household was only a name. The second Rao and the blank envelopes
// are ticked, and so is Sen, who has since been removed.
pub const order_with_bare_names = """
  \{"wedding":\{"wording":\{"request":\{"english":"Come"},"first_name":\{"english":"Ira"},
  "second_name":\{"english":"Dev"}},
  "events":[\{"id":"haldi","name":\{"english":"Haldi"},"venue":\{"english":"Home"}}]},
  "approvals":[\{"card":{old_main},"face":{old_main_face},"approver":"Ma","day":"2027-01-08"}],
  "groups":[\{"id":"kin","name":"Kin","language":"english","event_ids":["haldi"],
  "households":["Rao","Iyer","Rao"],"unnamed":3},
  \{"id":"town","name":"Town","language":"hindi","event_ids":[],"households":["Rao"],"unnamed":0}],
  "ticks":\{"lots":[\{"faces":[[{old_main},{old_main_face}],[{old_haldi},{old_haldi_face}]],
  "counts":[[\{"group_id":"kin","addressee":"Rao","namesakes_before":1},1],
  [\{"group_id":"kin","addressee":"Sen","namesakes_before":0},1],
  [\{"group_id":"kin","namesakes_before":0},3]]}]},"stuffed":[],"is_sample":false}
  """

const old_main_face = """
  \{"paper":"ivory","lines":[\{"role":"request","text":"Come"},\{"role":"couple","text":"Ira"},
  \{"role":"caption","text":"with"},\{"role":"couple","text":"Dev"}]}
  """

const old_haldi_face =
  `{"paper":"rose","lines":[{"role":"title","text":"Haldi"},{"role":"venue","text":"Home"}]}`
