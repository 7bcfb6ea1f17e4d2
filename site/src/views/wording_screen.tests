import test_tabs { BrowserTab, css, open_tab }
import ./page_helpers { open_corrected_order }

with test_tabs

test "each field goes to its own line of the main card" {
  tab = open_tab("/?step=wording")
  for field in [
    "Invocation", "Host 1", "Relation of host 1", "Request", "Named first", "First family line",
    "Named second", "Second family line", "Closing",
  ] {
    tab.type("{field} in English", field)
  }

  expect tab.texts(css(".face[lang=en] p")).join(" / ")
    == "Invocation / Host 1 / Relation of host 1 / Request / Named first / First family line / "
      + "with / Named second / Second family line / "
      + "Pheras / Sunday, 21 February 2027 / 9.45 pm / Gulab Mahal, Jaipur / Closing"
}

test "a name keeps its case, its stops and its code points, through a reload too" {
  tab = open_tab("/?step=wording")
  (english, hindi) =
    ("smt.ZOYA d’souza-Agrawaal (Retd.)", "डॉ० \u{95b}\u{094b}या ज\u{93c}\u{0948}दी")
  tab.type("Host 1 in English", english)
  tab.type("Host 1 in Hindi", hindi)
  tab.reload()
  expect tab.texts(css(".line-host")) == [english, hindi]
  expect tab.attribute("Host 1 in English", "autocorrect") == "off"
}

test "a new host is printed only on the cards that they're chosen for" {
  tab = open_tab("/?step=wording")
  tab.click("Add a host")
  tab.type("Host 3 in English", "Bua ji")
  expect tab.texts(css(".face[lang=en] .line-host")) == ["Smt. Sunita & Shri Rajesh Agarwal"]
  tab.visit("/?open=mehndi")
  tab.click("Bua ji")
  expect tab.texts(css(".face[lang=en] .line-host")) == ["Smt. Kamla Devi Aggarwal", "Bua ji"]
}

test "a host who's removed leaves the card" {
  tab = open_tab("/?step=wording")
  tab.click("Smt. Kamla Devi Aggarwal")
  tab.click("Remove host 1")
  tab.click("Remove")
  expect tab.texts(css(".face[lang=en] .line-host")) == ["Smt. Kamla Devi Aggarwal"]
}

test "versions that differ in the date for replies are stopped" {
  tab = open_tab("/?step=wording")
  tab.type("Closing in Hindi", "कृपया ७ फ़रवरी तक सूचित करें")
  expect tab.texts(css(".twin .danger"))
    == ["The dates differ: 1 February in English, but 7 February in Hindi."]
}

test "an event is put on the main card by its switch" {
  tab = open_tab("/?open=haldi")
  tab.click("Also print this event on the main card, which everyone gets")
  tab.click("Wording")
  expect tab.texts(css(".face[lang=en] .line-title")) == ["Haldi", "Pheras"]
}

test "an order's first host starts out on the main card" {
  tab = open_tab("/?step=wording")
  tab.click("Start your own")
  tab.click("Wording")
  tab.click("Add a host")
  tab.type("Host 1 in English", "Smt. Rao")
  expect tab.texts(css(".line-host")) == ["Smt. Rao"]
}

test "a wrong weekday for replies is explained in each language, and holds up both cards" {
  tab = open_tab("/?step=wording")
  tab.type("Closing in English", "Kindly reply by Sunday, 1 February 2027")
  tab.type("Closing in Hindi", "कृपया १ फरवरी २०२७, दिन रविवार तक सूचित करें")
  expect tab.texts(css(".twin .danger")) == [
    "The English says Sunday, but 1 February 2027 is a Monday.",
    "The Hindi says Sunday, but 1 February 2027 is a Monday.",
  ]
  expect tab.texts(css(".preview .badge")) == ["Needs fixing", "Needs fixing"]

  tab.type("Closing in English", "Kindly reply by Monday, 1 February 2027")
  tab.type("Closing in Hindi", "कृपया सोमवार, दि० १ फरवरी २०२७ तक सूचित करें")
  expect tab.texts(css(".twin .remark")) == ["Both say Monday, 1 February 2027"]
  expect tab.texts(css(".preview .badge")) == ["To approve", "To approve"]
}

test "a closing that names an event is compared with its date" {
  caution = "This says 17 February, but Mehndi is on Thursday, 18 February 2027."
  tab = open_corrected_order()
  tab.click("Wording")
  expect tab.count(css(".twin .warning")) == 0
  tab.type("Closing in English", "Mehndi on 17 February")
  tab.type("Closing in Hindi", "मेहंदी १७ फरवरी को")
  expect tab.texts(css("[aria-label=Closing] .warning")) == [caution]
  expect tab.texts(css(".preview .badge")) == ["To approve", "To approve"]

  tab.click("Proofs")
  tab.click("Read Main card in English")
  expect tab.texts(css("dialog .remark.warning")) == ["Closing: {caution}"]

  tab.click("Edit this card")
  tab.type("Closing in English", "Mehndi on 18 February")
  tab.type("Closing in Hindi", "मेहंदी १८ फरवरी को")
  expect tab.texts(css(".twin .remark")) == ["Both say 18 February"]
}

fn card_in(tab: BrowserTab, tag: Str) -> Text { tab.texts(css(".face[lang={tag}] p")).join(" / ") }

test "each host is followed by their own relation, after the insert's wording" {
  tab = open_corrected_order()
  tab.click("Wording")
  tab.type("Relation of host 1 in English", "the bride's parents")
  tab.type("Relation of host 1 in Hindi", "वधू के माता-पिता")
  tab.visit("/?open=mehndi")
  tab.click("Smt. Sunita & Shri Rajesh Agarwal")
  expect card_in(tab, "en").ends_with(
    "Jaipur / Come with bare hands and stay for chai. / Hosted by / "
      + "Smt. Sunita & Shri Rajesh Agarwal / the bride's parents / "
      + "Smt. Kamla Devi Aggarwal / the bride's Nani"
  )
  expect card_in(tab, "hi").ends_with(
    "जयपुर / मेहंदी की महक और चाय की चुस्कियों में आपका स्वागत है। / निमंत्रक / "
      + "श्रीमती सुनीता एवं श्री राजेश अग्रवाल / वधू के माता-पिता / "
      + "श्रीमती कमला देवी अग्रवाल / वधू की नानी"
  )
}

test "the Hindi main card has its invocation, its request and its closing, in their places" {
  tab = open_corrected_order()
  tab.click("Wording")
  expect card_in(tab, "hi").starts_with(
    "॥ श्री गणेशाय नमः ॥ / श्रीमती सुनीता एवं श्री राजेश अग्रवाल / "
      + "आपको इस मंगल परिणय में सपरिवार सादर आमंत्रित करते हैं / सौ. कां. अनन्या / "
  )
  expect card_in(tab, "hi").ends_with("गुलाब महल, जयपुर / कृपया १ फ़रवरी तक सूचित करें")
}

test "an event on the main card and the main card each keep their own hosts" {
  tab = open_corrected_order()
  tab.visit("/?open=pheras")
  tab.click("Smt. Sunita & Shri Rajesh Agarwal")
  tab.click("Smt. Kamla Devi Aggarwal")
  expect tab.texts(css(".line-host")) == ["Smt. Kamla Devi Aggarwal", "श्रीमती कमला देवी अग्रवाल"]
  tab.click("Wording")
  expect tab.texts(css(".line-host"))
    == ["Smt. Sunita & Shri Rajesh Agarwal", "श्रीमती सुनीता एवं श्री राजेश अग्रवाल"]
}
