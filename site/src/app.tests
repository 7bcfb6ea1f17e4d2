import test_tabs { css, open_tab }

with test_tabs

test "what's typed is still there after a reload" {
  tab = open_tab("/")
  tab.type("Venue in English", "The terrace")
  tab.reload()
  expect tab.value("Venue in English") == "The terrace"
}

test "Undo takes back one field's typing at a time" {
  tab = open_tab("/?open=pheras")
  tab.type("Name in English", "Viv")
  tab.type("Name in English", "Vivah")
  tab.type("Name in Hindi", "विवाह")
  tab.click("Undo")
  expect tab.texts(css(".line-title")) == ["Vivah", "पाणिग्रहण संस्कार"]
  tab.click("Undo")
  expect tab.value("Name in English") == "Pheras" and tab.is_disabled("Undo")
  tab.click("Redo")
  expect tab.value("Name in English") == "Vivah"
}

test "two tabs share the order, and Undo can't erase the other's work" {
  (first, second) = (open_tab("/?open=haldi"), open_tab("/?open=haldi"))
  first.type("Venue in English", "The terrace")
  second.type("Venue in Hindi", "छत")
  expect first.texts(css(".line-venue")) == ["The terrace", "छत"]
  expect first.is_disabled("Undo")
}
