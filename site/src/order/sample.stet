// The order that a first visit shows. Its Sangeet has a wrong digit, for the checks to find.
import ../language { both }
import ./guests { Group }
import ./order { Order }
import ./wedding { Event, Host, Wedding, Wording }

pub fn sample_order() -> Order {
  var order = Order(Wedding { wording, hosts, events })
  for group in groups { order.put_group(group) }

  order.is_sample = true
  order
}

const wording = Wording {
  invocation: both("Shri Ganeshaya Namah", "॥ श्री गणेशाय नमः ॥"),
  host_ids: ["parents"],
  first_name: both("Ananya", "सौ. कां. अनन्या"),
  first_family: both(
    "granddaughter of Late Shri Mohanlal Agarwal",
    "सुपौत्री स्व. श्री मोहनलाल अग्रवाल",
  ),
  second_name: both("Rohan", "चि. रोहन"),
  second_family: both(
    "son of Dr. Meera & Col. Vikram Choudhary",
    "सुपुत्र डॉ. मीरा एवं कर्नल विक्रम चौधरी",
  ),
  closing: both("Kindly reply by 1 February", "कृपया १ फ़रवरी तक सूचित करें"),
}

const hosts: List<Host> = [
  Host {
    id: "parents",
    name: both("Smt. Sunita & Shri Rajesh Agarwal", "श्रीमती सुनीता एवं श्री राजेश अग्रवाल"),
  },
  Host {
    id: "nani",
    name: both("Smt. Kamla Devi Aggarwal", "श्रीमती कमला देवी अग्रवाल"),
    relation: both("the bride's Nani", "वधू की नानी"),
  },
]

const events: List<Event> = [
  Event {
    id: "mehndi",
    paper: :henna,
    name: both("Mehndi", "मेहंदी"),
    date: both("Thursday, 18 February 2027", "गुरुवार, १८ फ़रवरी २०२७"),
    time: both("3 to 6 pm", "दोपहर ३ से ६ बजे तक"),
    venue: both("Agarwal Niwas\n14 Civil Lines, Jaipur", "अग्रवाल निवास\n१४ सिविल लाइंस, जयपुर"),
    note: both(
      "Come with bare hands and stay for chai.",
      "मेहंदी की महक और चाय की चुस्कियों में आपका स्वागत है।",
    ),
    host_ids: ["nani"],
  },
  Event {
    id: "sangeet",
    paper: :indigo,
    name: both("Sangeet", "संगीत संध्या"),
    date: both("Friday, 19 February 2027", "शुक्रवार, १६ फ़रवरी २०२७"),
    time: both("7.30 pm onwards", "सायं साढ़े सात बजे से"),
    venue: both("Chandni Bagh\nAmer Road, Jaipur", "चाँदनी बाग\nआमेर रोड, जयपुर"),
    note: both(
      "An evening of song and dance. Dinner is served at 9 pm.",
      "गीत और नृत्य की एक शाम। भोजन रात्रि ९ बजे।",
    ),
  },
  Event {
    id: "haldi",
    paper: :turmeric,
    name: both("Haldi", "हल्दी"),
    date: both("Saturday, 20 February 2027", "शनिवार, २० फ़रवरी २०२७"),
    time: both("10.15 am", "प्रातः सवा दस बजे"),
    venue: both("Agarwal Niwas\n14 Civil Lines, Jaipur", "अग्रवाल निवास\n१४ सिविल लाइंस, जयपुर"),
    note: both(
      "Wear yellow, and bring your songs from the Sangeet.",
      "पीले वस्त्रों में पधारें, संगीत संध्या के गीतों के साथ।",
    ),
  },
  Event {
    id: "pheras",
    paper: :vermilion,
    name: both("Pheras", "पाणिग्रहण संस्कार"),
    date: both("Sunday, 21 February 2027", "रविवार, २१ फ़रवरी २०२७"),
    time: both("9.45 pm", "रात्रि पौने दस बजे"),
    venue: both("Gulab Mahal, Jaipur", "गुलाब महल, जयपुर"),
    note: both("We welcome the baraat at 7 pm.", "स्वागत बारात सायं ७ बजे।"),
    host_ids: ["parents"],
    is_on_main_card: true,
  },
]

const groups: List<Group> = [
  Group {
    id: "family",
    name: "Close family",
    language: :hindi,
    event_ids: ["mehndi", "sangeet", "haldi", "pheras"],
    unnamed: 20,
  }.with_names([
    "श्री सुरेश जी अग्रवाल सपरिवार",
    "श्रीमती शांति देवी गोयल",
    "पं. रामनाथ शास्त्री",
    "डॉ. आलोक बंसल",
  ]),
  Group {
    id: "friends",
    name: "College friends",
    event_ids: ["mehndi", "sangeet", "pheras"],
    unnamed: 12,
  }.with_names([
    "Ms Fatima Shaikh",
    "Mr & Mrs D'Souza",
    "Dr. Priya Iyer",
    "Sardar Harpreet Singh Gill",
    "Ms Neha Agrawal",
    "Mr Arjun Chowdhury",
  ]),
  Group {
    id: "neighbours",
    name: "Neighbours",
    language: :hindi,
    event_ids: ["sangeet", "pheras"],
    unnamed: 58,
  }.with_names(["श्री गोपाल जी शर्मा", "ठाकुर भवानी सिंह राठौड़"]),
  Group { id: "office", name: "Papa's office", event_ids: ["pheras"], unnamed: 37 }.with_names([
    "Shri K. R. Venkataraman",
    "Justice (Retd.) Leela Menon",
    "Adv. Farokh Daruwalla",
  ]),
]
