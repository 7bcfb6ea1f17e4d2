// The usual ceremonies, which give a new event its name and its card stock.
import ../language { both }
import ./ids { Id }
import ./wedding { Event, Paper }

pub table Ceremony | english: Str  | hindi: Str       | paper: Paper {
  puja             | "Ganesh Puja" | "गणेश पूजन"        | :rose
  tilak            | "Tilak"       | "तिलकोत्सव"       | :rose
  haldi            | "Haldi"       | "हल्दी"           | :turmeric
  mehndi           | "Mehndi"      | "मेहंदी"           | :henna
  sangeet          | "Sangeet"     | "संगीत संध्या"      | :indigo
  pheras           | "Pheras"      | "पाणिग्रहण संस्कार" | :vermilion
  reception        | "Reception"   | "प्रीतिभोज"       | :peacock
}

pub fn Ceremony.as_event(self, id: Id) -> Event {
  Event { id, paper: @paper, name: both(@english, @hindi) }
}
