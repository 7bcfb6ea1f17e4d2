import ../language { both }
import ../order/fixtures { small_wedding }

test "headings are read in any order, case and usual spelling" {
  headings: List<Text> = [
    " PHERE ", "संगीत", "address", "Phone", "", "NAME", "group ", "Language", "Household",
    "Haldi day",
  ]
  expect meanings_of(headings, small_wedding()) == [
    :event("pheras"), :event("sangeet"), :address, :ignored, :ignored, :name, :group, :language,
    :name, :ignored,
  ]
}

test "events that share a name are known only by their numbered titles" {
  var wedding = small_wedding()
  wedding.events[0].name = both("Reception", "प्रीतिभोज")
  wedding.events[2].name = both("Reception", "प्रीतिभोज")
  expect meanings_of(["Reception", "प्रीतिभोज", "reception (2 of 2)"], wedding)
    == [:ignored, :ignored, :event("pheras")]
}

test "a heading with no words isn't taken for an event with no Hindi name" {
  var wedding = small_wedding()
  wedding.events[0].name = both("🌼", "")
  expect meanings_of(["#", " ", "🌼"], wedding) == [:ignored, :ignored, :event("haldi")]
}

test "a choice takes the place of a heading" {
  chosen: Map<Int, Meaning> = Map.of_pairs([(0, Meaning.name), (1, :ignored), (2, :event("gone"))])
  expect meanings_of(["Guest", "Name", "Haldi", "Group"], small_wedding(), chosen: chosen)
    == [:name, :ignored, :ignored, :group]
}
