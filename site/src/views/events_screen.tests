import test_tabs { css, open_tab }
import ./page_helpers { open_approved_order, type_at }

with test_tabs

test "the list marks the event that has a mistake, and opens it" {
  tab = open_tab("/")
  expect tab.texts(css(".event-button")) == ["Mehndi", "Sangeet Check", "Haldi", "Pheras"]
  tab.click("Haldi")
  expect tab.value("Time in English") == "10.15 am"
}

test "a new event opens with its names, and the calendar writes when it is" {
  tab = open_tab("/")
  tab.click("Add an event")
  tab.click("Reception")
  expect tab.texts(css(".twin .danger")) == List.filled(3, "This is needed in both languages.")
  tab.click("Pick the date and time")
  tab.type("Day", "2027-02-22")
  tab.type("Starts at", "20:30")
  tab.click("Write it in both languages")
  expect tab.texts(css(".face p")) == [
    "Reception",
    "Monday, 22 February 2027",
    "8:30 pm",
    "प्रीतिभोज",
    "सोमवार, २२ फ़रवरी २०२७",
    "रात्रि ८:३० बजे",
  ]
}

test "the calendar keeps each Hindi line's own kind of digit" {
  set_time_limit(180s)
  tab = open_approved_order()
  type_at(tab, "/?open=mehndi", "Date in Hindi", "गुरुवार, 18 फरवरी 2027")
  tab.click("Pick the date and time")
  tab.type("Day", "2027-02-17")
  tab.type("Starts at", "00:30")
  tab.click("Write it in both languages")
  expect tab.texts(css(".line-date")) == ["Wednesday, 17 February 2027", "बुधवार, 17 फ़रवरी 2027"]
  expect tab.texts(css(".line-time")) == ["12:30 am", "रात्रि १२:३० बजे"]
}

test "a calendar that's canceled changes nothing" {
  tab = open_tab("/")
  tab.click("Pick the date and time")
  tab.type("Day", "2027-02-22")
  tab.click("Cancel")
  expect tab.is_disabled("Undo")
}

test "every event can be removed, and brought back" {
  tab = open_tab("/?open=mehndi")
  for name in ["Mehndi", "Sangeet", "Haldi", "Pheras"] {
    tab.click("Remove {name}")
    tab.click("Remove")
  }

  expect tab.has_text(css(".empty"), "There are no events yet.")
  tab.click("Undo")
  expect tab.texts(css(".event-button")) == ["Pheras"]
}

test "events are put in order with the keys" {
  tab = open_tab("/?open=mehndi")
  tab.press_in("Move Mehndi", "space")
  tab.press("right")
  tab.press("space")
  expect tab.texts(css(".event-button")) == ["Sangeet Check", "Mehndi", "Haldi", "Pheras"]
}
