expect read_answer(
  each("yes", " Y ", "YES\u{a0}", "✓", "✓\u{fe0f}", "हाँ", "हां", "1", "04", "२", "१०")
) == true

expect read_answer("99999999999999999999999") == true
expect read_answer(each("", "  ", "No", "n", "0", "00", "०", "-", " नहीं")) == false

expect read_answer(each("x", "X", "maybe", "-1", "+1", "1.5", "2 3", "y es", "--", "?", "૨"))
  is none

expect read_language(each("English", " ENGLISH ", "अंग्रे\u{95b}ी", "अंग्रेज\u{93c}ी")) == :english
expect read_language(each("hindi", "हिंदी", "हिन्दी ")) == :hindi
expect read_language(each("", "Gujarati", "Eng", "Hindi, English")) is none

expect group_key(each("Guests", " guests", "", " \u{200b}")) == "guests"
expect group_key("Mama's side") != group_key(each("Mamas side", "Mama's  side"))

expect not is_name(each("", " ", "?", "???? ?????", "?\u{a0}?"))
expect is_name(each("Mr Sen?", "श्री", "-"))
