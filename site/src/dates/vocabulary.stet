// The words that invitations use for dates and times. Spellings of one word are separated by
// spaces, and are written as `splitting.fold` leaves them: in lower case, with no nukta or visarga.
import unicode
import ./calendar { Weekday }
import ./tokens { Token }
import ./twelves

// A Hindi weekday is one of these, and then one of the endings.
const weekday_stems: [Str; 7] = [
  "सोम",
  "मंगल",
  "बुध बुद्ध",
  "गुरु गुरू बृहस्पति वृहस्पति ब्रहस्पति वीर",
  "शुक्र",
  "शनि शनी शनिचर",
  "रवि रवी इत",
]

const weekday_endings = "वार वासर वासरे"

const short_weekdays: [Str; 7] = [
  "mon सोम",
  "tue tues मंगल",
  "wed बुध",
  "thu thur thurs गुरु",
  "fri शुक्र",
  "sat शनि",
  "sun रवि",
]

const months: [Str; 12] = [
  "january jan जनवरी",
  "february feb फरवरी",
  "march mar मार्च",
  "april apr अप्रैल अप्रेल",
  "मई",
  "june jun जून",
  "july jul जुलाई",
  "august aug अगस्त",
  "september sep sept सितंबर सितम्बर",
  "october oct अक्टूबर अक्तूबर",
  "november nov नवंबर नवम्बर",
  "december dec दिसंबर दिसम्बर",
]

// The numbers from 1 to 59. English builds those above twenty from two words.
const numbers = """
  one first एक पहली
  two second दो
  three third तीन
  four fourth चार
  five fifth पांच
  six sixth छह छ छे
  seven seventh सात
  eight eighth आठ
  nine ninth नौ
  ten tenth दस
  eleven eleventh ग्यारह
  twelve twelfth बारह
  thirteen thirteenth तेरह
  fourteen fourteenth चौदह
  fifteen fifteenth पंद्रह पन्द्रह
  sixteen sixteenth सोलह
  seventeen seventeenth सत्रह
  eighteen eighteenth अठारह अट्ठारह
  nineteen nineteenth उन्नीस
  twenty twentieth बीस
  इक्कीस
  बाईस बाइस
  तेईस तेइस
  चौबीस
  पच्चीस
  छब्बीस
  सत्ताईस सत्ताइस
  अट्ठाईस अट्ठाइस अठाईस
  उनतीस उन्तीस
  thirty thirtieth तीस
  इकतीस इकत्तीस
  बत्तीस
  तैंतीस तेंतीस तैतीस
  चौंतीस चौतीस
  पैंतीस
  छत्तीस
  सैंतीस
  अडतीस
  उनतालीस उन्तालीस उनचालीस
  forty चालीस
  इकतालीस
  बयालीस बियालीस
  तैंतालीस तिरालीस
  चौवालीस चौंवालीस चवालीस
  पैंतालीस
  छियालीस छयालीस
  सैंतालीस
  अडतालीस
  उनचास उन्चास
  fifty पचास
  इक्यावन
  बावन
  तिरपन तिरेपन
  चौवन चौअन
  पचपन
  छप्पन
  सत्तावन
  अट्ठावन अठावन
  उनसठ
  """

const other_words: List<(Text, Token)> = [
  ("thousand हजार", :spelled(1000)),
  ("may", :may),
  ("am", :suffix(:am)),
  ("pm", :suffix(:pm)),
  ("morning प्रात सुबह सवेरे भोर पूर्वाह्न पूर्वान्ह", :period(:morning)),
  ("afternoon दोपहर दोप अपराह्न अपरान्ह", :period(:afternoon)),
  ("evening सायं सांय सायंकाल सांयकाल शाम", :period(:evening)),
  ("संध्या सन्ध्या", :during(:sandhya)),
  ("night रात रात्रि रात्री", :period(:night)),
  ("oclock hrs बजे", :oclock),
  ("बजकर बजके", :and_minutes),
  ("मिनट मिनिट मि", :minutes),
  ("past", :minutes_from(1)),
  ("सवा", :fraction(15)),
  ("साढे साडे", :fraction(30)),
  ("पौने पौन", :fraction(-15)),
  ("to till until से", :to),
  ("and व एवं और", :also),
  ("तक", :until),
  ("the of st nd rd th दिनांक सन् को के काल", :filler),
  ("दि तदनुसार", :link),
  ("a on दिन", :loose_link),
  ("onwards पर", :other),
]

// These are rewritten wherever they stand, before the text is split into words.
pub const respellings: List<(Text, Text)> = [
  (" : ", ":"),
  ("o'clock", "oclock"),
  ("o’clock", "oclock"),
  ("दि0", "दि."),  // The zero of दि० marks an abbreviation.
  ("मि0", "मि."),
  ("मि॰", "मि."),
  ("डेढ", "साढे एक"),
  ("ढाई", "साढे दो"),
]

// The dot after one of these, or after a short weekday, isn't a full stop.
pub const abbreviations: List<Text> = [
  "jan", "feb", "mar", "apr", "jun", "jul", "aug", "sep", "sept", "oct", "nov", "dec", "दि",
  "दिनांक", "दोप", "मि",
]

// Before one of these, मंगल means auspicious, and not Tuesday.
pub const occasions: List<Text> = ["परिणय", "विवाह", "बेला", "अवसर", "उत्सव", "कार्यक्रम", "गीत", "फेरे"]

pub const english_minutes: List<Text> = ["minutes", "minute", "mins", "min"]

pub const streets: List<Text> = ["road", "rd", "marg", "street"]

// A number after one of these is a tithi.
pub const fortnights: List<Text> = [
  "शुक्ल", "शुक्ला", "कृष्ण", "कृष्णा", "पक्ष", "सुदी", "सुदि", "बदी", "बदि", "वदी", "वदि", "तिथि", "shukla",
  "krishna", "paksha", "sudi", "badi",
]

pub fn meaning_of(word: Str) -> Token {
  match word {
    ":" | "." | "/" | "-" => :joint(Char(word[0]))
    "–" | "—" => :joint('–')
    "&" => :also
    "[" | "]" | "\{" | "}" | "‒" | "―" | "−" | "॰" | "\t" => :link
    "\n" | "\r" => :line_break
    _ if not word.chars.list().any(unicode.is_word_char) => :other
    _ if word[0].is_digit() => :digits(word)
    else => meanings.get(word) else :word
  }
}

pub fn is_number(word: Str) -> Bool { meaning_of(word).number() is not none }

pub const meanings: Map<Text, Token> = collect_meanings()

fn collect_meanings() -> Map<Text, Token> {
  var found = Map<Text, Token>()
  for i, weekday in Weekday.all {
    found[weekday.name] = :weekday(weekday)
    for stem in weekday_stems[i].words() {
      for ending in weekday_endings.words() { found["{stem}{ending}"] = :weekday(weekday) }
    }
  }

  for i, words in short_weekdays { define(edit found, words, :short_weekday(Weekday.all[i])) }
  for i, words in months { define(edit found, words, :month(i + 1)) }
  for i, words in numbers.lines() { define(edit found, words, :spelled(i + 1)) }
  for (words, token) in other_words + twelves.names { define(edit found, words, token) }

  found
}

fn define(edit found: Map<Text, Token>, spellings: Str, token: Token) {
  for word in spellings.words() { found[word] = token }
}
