# Nimantran

Nimantran is an order form for Indian wedding stationery, in English and Hindi. A wedding has several ceremonies, each on its own insert card, and not everyone is invited to all of them. The family enters its wording and its guests. The page checks that the two languages agree on weekdays, dates and times, works out how many of each card to print, and says what goes in every envelope.

It runs in the browser, with no server. It's written in Stet, whose pages are experimental.

## Try it

Run this, and open http://127.0.0.1:8080. It needs Node 22.15 or later.

    stet run --watch

A first visit shows a sample order for Ananya and Rohan, with four events, 142 households and one wrong Devanagari digit.

1. Follow the link **a slip on its Sangeet card**. Under Date, the page says "The dates differ: 19 February 2027 in English, but 16 February 2027 in Hindi."
2. Press **Make the Hindi “शुक्रवार, १९ फ़रवरी २०२७”**. The page now says "Both say Friday, 19 February 2027".
3. Go to **Proofs**, which says "0 of 9 approved". Nobody gets the Haldi in English, so it has no proof. Open the first card, type your name, and press **Approve this card**. Press **Next proof** and approve each of the other eight, and then press **Close**. It says "9 of 9 approved".
4. Go to **Print run**, which says "Ananya & Rohan: 546 cards in all." Each run has a tenth to spare, rounded up, and five extras. **Print the job sheet** and **Download as CSV** both give these figures.

   | Item | Stock | For guests | Spares | Already printed | To print |
   |-|-|-:|-:|-:|-:|
   | Main card in English | Ivory | 58 | 11 | 0 | 69 |
   | Main card in Hindi | Ivory | 84 | 14 | 0 | 98 |
   | Mehndi in English | Henna | 18 | 7 | 0 | 25 |
   | Mehndi in Hindi | Henna | 24 | 8 | 0 | 32 |
   | Sangeet in English | Indigo | 18 | 7 | 0 | 25 |
   | Sangeet in Hindi | Indigo | 84 | 14 | 0 | 98 |
   | Haldi in Hindi | Turmeric | 24 | 8 | 0 | 32 |
   | Pheras in English | Vermilion | 58 | 11 | 0 | 69 |
   | Pheras in Hindi | Vermilion | 84 | 14 | 0 | 98 |
   | Envelopes | Vermilion | 142 | 20 | 0 | 162 |

5. Go to **Envelopes**, which has four piles, of 24, 18, 60 and 40 envelopes. Each of the Neighbours' 60 gets the main card, the Sangeet and the Pheras, all in Hindi. Tick **58 to address by hand** in that pile, and the page says "58 of 142 stuffed".

For your own order, press **Start your own**. Write each ceremony on **Events**, the main card and the hosts on **Wording**, and the households on **Guests**, and then go on from step 3.

## What's proved, and what's only tested

Stet's prover has shown that these hold for every order:

- Each household's envelope gets the main card and the inserts for its own events, in its own language, and nothing else.
- Each print run, with what's already printed, covers its envelopes and the spares, in the fewest whole batches.
- Names and wording go on a card exactly as they were typed.
- A card can't be approved while the weekdays, dates or times that the page has read in it disagree with the other language or with the calendar.
- Changing an event withdraws the approval of each card that the page finds to mention it, and there's no job sheet to download until every card that a guest gets is approved.
- An envelope shows as stuffed only if it was ticked with its cards as they read now.
- Once a guest list has been split into rows, importing it makes each row exactly one household.

**Reading the dates and times out of the words is only tested.** The page passes over words that it doesn't know, so it can pass a wrong card or stop a right one, as under [Limits](#limits) and [Known faults](#known-faults). Once both versions of a field are written and agree, a "Both say" line gives what they were read as, so check that.

Splitting a text into words, and a list into rows, is only tested too. So is the page around the rules: what it shows and prints, that each control applies the right rule to the right group, household or line, saving and opening an order, and Undo. No proof rules out a crash or a hang.

Each subject below says which of its rules are proved.

## The rules

### What's on a card

Proved:
- The main card is the invocation, its hosts, the request, the couple, its events and the closing, in that order. An insert is its event's details, its wording and its hosts, on that event's stock. Apart from the page's own captions, there's nothing else.
- An event's details are its name, date, time and venue. The main card has those of just the events that were put on it.
- A card has just the hosts who were chosen for it, each followed by their own relation. The couple are in order, each with their own family line.
- All of that is byte for byte as it was typed in the card's language, and is left off only if it's blank there.

Only tested:
- The captions are "with" and "Hosted by". Where they go is only tested, and so is what counts as blank.
- A card's title names it and tells it from the others. Events that have the same name are numbered in their order, as in "Reception (2 of 2)", on every screen and sheet. The number isn't printed on the card.

### What stops a card

These are proved, of the weekdays, dates, times and numbers that were read:
- Every line of an approved card gives the same weekdays, dates and times as its other version, if that's written. They have to be in the same order, since the page couldn't tell another order from two that had been swapped.
- Its dates are on the calendar, and a weekday that's given for a date is that date's. No time is impossible, has minutes that can't be read, or could be either morning or evening.
- A date line has a date, and each of its dates has a year. If it has as many weekdays as dates, they pair off in order. Otherwise each weekday is that of one of its dates. A time line has a time.
- Only one version of a date or time line may have extra numbers. So "7 pm to 10" beside "सायं ७ बजे से ११ तक" is stopped.
- No line is blank that's required, or whose other version gives a weekday, a date or a time.
- A card that meets all of that can be approved, whatever cautions it has. No other card counts as approved, even if its approval came from a file.
- Any two approved cards that give an event's details, in either language, give the same dates in its date line and the same times in its time line, and no other numbers in them conflict.

These rules compare a line with its other version and with the calendar, and not with the card's other lines.

### What only brings a caution

When a caution shows is only tested. These bring one:
- One version of a date or time line has extra numbers, such as a tithi, or the numbers differ in any other line, as a house number may.
- A household is listed twice, or a card mentions an event that its readers aren't invited to. A caution that isn't about a whole group names the households that it's about.
- A text gives a weekday or a date that's a day of none of its events, as "Sunday Brunch" does above a Saturday's date. That caution is under its field and on its proof.
  - An event's name and wording are about that event. They, the invocation, the request and the closing are also about each event that they name. A date for replies is compared too, if its text is about an event.
  - An event's days run from the earliest date in its date line to the latest, and a date with no year is compared by its day and month.
  - A text goes by the date line in its own language, or by the other if that can't be read. A date line can be read if it has dates, and they're all on the calendar, with their years. There's no caution for a text that's about no event, or about one whose date can't be read.

### How dates are read

All of this is only tested, in either kind of digit. Names, relations and family lines aren't read, and a venue only for times. Tithis aren't converted, and words such as "tomorrow" aren't read. A date or time line that can't be read stops its card, but in other wording such a phrase is passed over.

- **A numeric date** has the day first.
- **A weekday in wording** belongs to a date, before it or after, when nothing stands between them but commas, brackets, dashes, a part of the day, or a, the, on, दिन, दि., दि०, दिनांक or तदनुसार. Nor does a line break, a colon, a bar, "of", को or के part them, but a full stop does. Any other weekday is only compared with the other version.
  - Between two dates, it goes the way of the others in its list, or else to the nearer date.
  - Weekdays beside as many days, as in "Thursday & Friday, 18 & 19 February 2027", pair off in order. Beside more days, as in "Thursday to Saturday, 18, 19 & 20 February 2027", the first and the last do.
  - In Hindi it may end in वार, वासर or वासरे. A misspelling that the page doesn't know, such as "Thrusday", isn't read as a weekday.
  - A short one, such as Wed or मंगल, counts only beside a date, and not in "to be wed on 19 February" or "१९ फरवरी – मंगल परिणय". Before परिणय, विवाह, बेला and the like, मंगल is never Tuesday.
- **In a date line** whose weekdays and dates don't pair off, a lone weekday beside a single date still has to be that date's.
- **Days that share a month** are each a date, as in "18, 19 & 20 February", "February 18 & 19" and "Thursday 18 & Friday 19 February". With only a comma before a single date, a number is a day just if it's the day before, so "Hall 2, 19 February" is one date. A number after शुक्ल, कृष्ण, सुदी or बदी is a tithi.
- **A range** that stands beside as many weekdays as it has days counts as each of those days, paired off in order, as in "Thursday, Friday & Saturday, 18 to 20 February 2027". It may cross a month, and its first date may then leave its year to the last. Any other range is just its two ends, so "Friday, 18 to 20 February 2027" is stopped. "18 & 20 February" isn't a range.
- **"May",** outside a date line, never joins a number across a full stop. With a day in words, it's a date there only as "second of May", or when a year follows.
- **A line break** between a date's day, month and year counts as a space, with three exceptions.
  1. It adds no part that the date already has on its own line. So "Hall 2" above "February 18" isn't 2 February. A number after the month isn't its day if it begins a time, or if a comma, a full stop or को sets it off and no year follows.
  2. A year that begins the next line has to be from 2000 to 2099, so a telephone number there isn't one.
  3. Outside a date line, "May" on the next line is a month only when such a year follows.
- **A list of days** goes on across a line break that has "and", "to", a comma, a dash or a weekday beside it. But a comma or a dash doesn't make a day of a label, as in "Day 1 –" above "18 February", or of a count, as in "– 20 rooms" under "February 18". A line break still ends a time, or a number that's written in words.
- **The other numbers in a date or time line** go by their values, in digits or in words, so "ten" is 10 and "पौने ग्यारह" has the numbers of "10.45". One that's given twice counts twice. Elsewhere, only digits are compared.

### How times are read

This is only tested too. Each language may use its own words, so "7.30 pm" and "सायं साढ़े सात बजे" are the same time.

- **Hindi parts of the day.** संध्या and सन्ध्या mean evening, unless the time gives another part of the day. दोप. and दोपहर बाद mean afternoon. दिन में and दिन के mean from 6:00 am to 5:59 pm. Any part of the day may be followed by में.
- **A part of the day after a comma or a full stop** is about the word that follows it, if there is one. So "संध्या ५ बजे, रात्रि भोज" is 5 pm, and "८ बजे, रात्रि भोज" is refused, since it doesn't give its half of the day.
- **Noon and midnight.** In a time line, when they have no hour of their own, "noon", "midday", मध्याह्न and "दोपहर तक" are 12:00 pm, and "midnight", मध्यरात्रि and "आधी रात" are 12:00 am. In other wording they're passed over. "12 noon" and "मध्यरात्रि १ बजे" are each one time. So are "11.45 pm (midnight)" and "1 am, after midnight", since the word can also describe a time from an hour before it to three after. "11am-noon" and "noon, 1 pm" are each two.
- **A hyphen before the minutes.** In a time that gives its half of the day, an hour from 1 to 12, a hyphen, and then 00 or 13 to 59 is one time. "7-10 pm" is a range, and so is anything with a longer dash.
- **Minutes that stand apart.** The same minutes may follow a space, as in "7: 15 pm". But "7: 10 pm" is read as 10 pm, since it looks like "Day 7: 10 pm". "20 past 7", "10 minutes to 7", "a quarter before seven", "पौन सात", "७ बजे ३० मिनट", "७ बजे और ३० मिनट" and "७ बजे ३० मि." are read too, with any number of minutes in digits or in words. "10 to 7 pm" is a range.
  - Minutes that a comma, a full stop, a bracket or a bar sets off from बजे aren't the time's, as in "सायं ७ बजे, १५ मिनट पहले पधारें". Nor are those of "come 15 minutes before 7 pm", though those of "at 15 minutes before 7 pm" are.
  - am and pm go with the hour that's named, so "10 minutes to 12 pm" is 11:50 am.
  - Where a word that the page doesn't know stands alone between बजे or बजकर and मिनट, the time can't be read. That stops its card, in other wording too, and no offer is made from it.
- **A verse,** such as "Mark 10:9", belongs in the invocation. There alone, two numbers joined by a colon are a time only with am, pm, a part of the day, or बजे, which in English is "o'clock" or "hrs". Otherwise they're just numbers.
- **A street's initials** aren't a.m. or p.m. in "12A, M.G. Road", "14 P.M. Road" or "5, A.M. Jain Hall". Without its comma, the last has a time in it.

### Approval

Proved:
- An approved card is just what was approved. There's a job sheet to download just when the order has a guest, and every card that a guest gets is approved. So a family can leave one language blank.
- Changing or removing an event withdraws the approval of every card that mentioned it. Any change counts, even to its stock or to the other language. When its name is typed, the first key does that, and a later key does it for any card that has been approved since.
- The cards that mention an event are its insert, the main card if it's printed there, and just those others that have all the words of its name, together and in order. Both versions of the name are looked for in both versions of the invocation, the request, the closing, an insert's wording, and each event name, date, time and venue on the card. So one in a venue counts, even in "Tilak Nagar", and one in a person's name, relation or family line doesn't.
- An edit withdraws an approved card's approval only if it changes that card, or an event that it mentions. While an event's name is being typed, that goes by the name that it had when the typing began, so a half-typed name costs no approval.
- No edit restores an approval that was withdrawn, not even changing the wording back, or typing a name over with itself. Undo can, since it returns the whole order to how it was.

Only tested:
- In a mention, case, punctuation, "and" or एवं, a nukta, the way that a nasal is written, invisible characters and the kind of digit make no difference. Nor do the usual spellings of the usual ceremonies, such as Mehendi for Mehndi. A nickname, a part of the name or any other spelling isn't noticed.
- From entering a name's field to leaving it, typing a new name leaves the same approvals as pasting it. The name is finished when its field is left, even for another window. The next change then withdraws the cards that have that name, so finish a name before you leave it.
- If an approval is withdrawn, its proof shows what changed.
- An approved card is held back, without being withdrawn, while an edit to the other language makes a line disagree. It counts as approved again once they agree. A saved approval is held back in the same way if a newer page reads its card as wrong.

### Groups and households

A group has a language and events, which its unnamed households follow. A named household has an optional address, and its own language and events, which start as its group's. Counts, proofs, runs, cautions and ticks go by each household's own cards.

Proved:
- Setting a group's invitation to an event sets it for all its households, and changes nothing else.
- Saving a group's form makes the edits that were made in it, and keeps any that another tab has made to the rest of the group. A language or an invitation that's chosen there is set for every household, and a new household starts as its group.
- Saving a household's form makes the edits that were made in it, and keeps any that another tab has made to its other details. Saving or removing a household changes no other in its group.
- Editing a household, in its own form or by an import, keeps the id that its tick is kept under.

Only tested:
- The list under **Households** finds one by its name, address or group, and opens its form. Correcting its name or address there keeps everything else, including its tick.
- Where a group's households differ, its box for an event shows how many are invited, and pressing it invites all. The box goes by the households that are there, so inviting each of them in turn ticks it, but doesn't change what the next one starts with.
- A group's form lists its households by name, one to a line, to add, reorder or take off several at once. A line that's changed there is another household, so the form says who would be removed. It won't take off only some of the households that share a name, since it can't tell which are meant. What counts as chosen in that form is only tested too.
- Either form keeps nothing until it's saved, so Escape, Back and a reload ask first. Cancel doesn't.

### Importing a list

**Import a list** takes a UTF-8 CSV file, or cells pasted from a spreadsheet. **Download the guest list** gives every named household in the same form.

These are proved, once the list has been split into rows and its columns have their meanings:
- Each row is exactly one household, in the group that it names. It has the row's name and address byte for byte, and its language and invitations. A detail that has no column stays as it was, or is the group's for a new household.
- A row only updates a household that has exactly its name, and no two rows update the same one. Among namesakes in a group, a row goes first to one at its own address. It adds a household only if they all have rows already.
- Every other household stays as it was, unless "Remove those who aren't in this list" is ticked and the list has rows for its group, when it's removed. A group that was there keeps its name, language, events and unnamed households.
- A list isn't imported if it has an answer or a language that can't be read, a name that's blank or only question marks and spaces, or two columns for one thing. A refused import changes nothing, and no import changes a card, an approval, a tick or what's already printed.

The rest is only tested, as is telling that a name is blank, and that a sound list is accepted. The whole import is also compared with a slow model.
- **Cells.** A file's cells may be parted by commas, tabs or semicolons, whichever its headings have first in that order. Pasted cells are parted by tabs alone. In both, quotes around a whole cell aren't part of it, and blank rows are skipped. A file that can't be read is refused.
- **A pasted list is either refused or keeps every row.** It's refused if a cell's quotes would take in a tab, as two ditto marks do, and the row where they open is named. Quotes can also run two rows together without a tab, so a cell of several lines is refused in the same way if its row is wider than the headings, or if the list has only one column. Any other quoted address of several lines imports. A refused list can be imported as a file, where quotes may take in anything.
- **The first row that isn't blank has the headings,** in any order: Household or Name (required), Group, Language, Address, and events, by their title on the page or their Hindi name, in the spellings that mentions allow. Any other column is ignored, as are a heading that could be either of two events and cells beyond the last heading. Any column's meaning can be chosen in the preview, which also settles two columns for one thing.
- **Under an event,** yes, y, ✓, हाँ, हां or a whole number above 0, in either digits, invites. Blank, no, n, 0, ०, - or नहीं doesn't.
- **A language** is English, Hindi, अंग्रेज़ी, हिंदी or हिन्दी, and blank means the group's. Those words, the answers, headings and groups ignore case and surrounding spaces.
- **A blank under Address** clears the address.
- **A row with no group** goes in "Guests", as every row does if there's no Group column. An unknown group is made, with the language and events of its first row, which must give a language. A name that two groups share is a problem, but only in the rows that use it.
- **Namesakes** that their addresses don't settle pair off in order. So only their order tells apart rows with the same name, group and address. If an import has just given namesakes the same address, importing it again may swap their rows, as the preview then shows.
- **The preview** shows who'd be added, changed and removed, the ignored columns, the events with no column, and each card's To print before and after. If there are problems, it lists each with its row as the spreadsheet numbers it. Nothing changes until it's confirmed, and one Undo takes it all back.
- **A downloaded list** imports without changing anything, since the ' that a download puts before a formula is taken off again. Any other stays, as in "'89 Batch". But the list is refused while two groups with named households share a name, or a household's name is only question marks.

### Print runs and top-ups

Each card and the envelopes have a figure, **Already printed,** so that a later job sheet asks only for what's still missing.

Proved:
- Every card that's in some envelope has a run, and no other does. No card has two, so long as no two events have the same id. A file that repeats one is refused, and new ids are random.
- With what's already printed, **To print** covers a card's envelopes, the percentage and the extras, in the fewest whole batches, which may be none. **Spares** is all that will be left over, so For guests plus Spares is always Already printed plus To print.
- The job sheet has a row for each run, with its title, stock and figures under the right headings. Its only other job is the envelopes, which cover every household in the same way.
- Printed copies of a card count only if they were counted with the wording and stock that it has now.
- Setting one row's Already printed changes no other, and nothing else in the order.
- **Mark all as printed** adds each row's To print to its Already printed, and leaves nothing to print. A card that has no row keeps its figure, and the rest of the order stays as it was. Without a job sheet it does nothing.

Only tested:
- A figure starts at 0, in an older order too, and is saved with the order. Any whole number can be typed there, even before its card is approved, and anything else is refused. That includes a blank, and a number above 9,223,372,036,854,775,807, which the page can't hold. Undo takes back a typed figure or a press of the button, which is available just when the job sheet is.
- Guests and spares never change a figure. A card that nobody gets has no row, but its figure is there again when someone does.
- While a card has other wording or stock than when its figure was given, Print run says how many old copies were left out. If they'll do, type the number again. Changing the card back restores the figure, unless the changed card has been marked as printed or given a figure, since only the latest is remembered. A change that withdraws a card's approval but leaves it as it was, such as one to the other language, leaves its figure too.
- A row with nothing missing stays, with 0 to print, on the screen, on both job sheets and in an import's preview. The heading's total and the paper proofs go by To print.
- The job sheet orders the envelopes in Vermilion. That, and writing its rows as CSV, is only tested.

The limits on a figure, on the spares and on a group's blank envelopes are checked at run time, as a number is typed or read from a file.

### Stuffing the envelopes

Proved:
- Each household has one envelope, with its name and address. That has the main card and the insert for each of its own events, once each, in its own language, and nothing else. Removing an event takes its insert out of every envelope, and leaves every other card in.
- A group's checklist has a line for each named household, and one that counts its blank envelopes. Each line is for just its own household's cards. It's in one pile, with the group's other lines that get the same cards.
- The envelope list has one row for each household, with its name, group, language, the titles of its cards and its address under the right headings, and no other rows.
- A tick records the wording and stock of its line's cards, in place of that line's earlier tick. Ticking or unticking a line changes no other.
- No two lines of the guide ever share a tick, however their households were added. A tick is kept under its group's id and its household's, and no order can repeat that pair.
- A line shows as stuffed only if its tick is for that many envelopes, with just the cards that they're owed, each with the wording and stock that it has now.

Only tested:
- A line does show as stuffed then, even after the events are put in another order, or its cards are changed and changed back. While its tick has lapsed, it names the cards to replace, but not those to add or take out.
- The main card goes in front of the inserts. A group's largest pile comes first, and the guide shows addresses. The envelope list has them in its last column, and writing it as CSV is only tested.

### Saving

The browser keeps one order. **Order** saves it to a file, which the printer can open on the same page. All of this is only tested.

Orders that older pages saved still open. In one from before ticks knew their cards' wording, a tick is for the cards as they are when it's first opened.

## Limits

- Nobody may approve a card that the page has stopped, even if the page has misread it. Its wording has to be changed.
- In a time line, मध्याह्न भोज and "Midnight Pheras" count as twelve o'clock, which stops a right card. Write भोजन or "Pheras" there, and keep the longer name for the event's name or its wording.
- "Gate 2" above "March with the baraat" is a date, and a house number from 2000 to 2099 under "1 February" is its year. Begin the lower line with another word, as in "Then march with the baraat" or "House 2045".
- "सायं ७ बजे तीस" and "सायं ७ बजे कुछ ही मिनट" pass beside "7 pm". Give the minutes in digits, as in "सायं ७:३० बजे".
- "Sunday at 7 pm on 22 February 2027" passes in wording, though that's a Monday. Put the weekday beside its date, as in "Sunday, 22 February 2027 at 7 pm", and it's checked.
- An approval records a typed name and the day. It isn't a signature, and anyone who has the file can change it.
- The numbers of events that share a name change if the events are put in another order, so a guide can disagree with a job sheet that was printed before that.
- A household can't be moved to another group. A row that gives it one adds a new household there.
- In a downloaded sheet, a cell that a spreadsheet could run as a formula, such as the household "- Rao", gets a ' in front. A mail merge would print that mark on the label.
- An order that this page has saved can't be opened by a page from before households had their own details. A page from before top-ups opens it, but without its figures, which are lost if that page saves it.
- Hindi is drawn in the device's own Devanagari font. The page was built where there was none, so its Hindi has been tested as text but never seen in type. The page's own Hindi phrases haven't been read by a native speaker.

## Known faults

These nine aren't fixed. The first two can pass a wrong card.

- **A day before तथा is lost,** so "१८ तथा १९ फरवरी" is only the 19th. Write व, एवं or और, and don't take the offer to drop the day from the English.
- **The first time in a list of three is lost,** as in "4, 6 and 7 pm". Give each its own half of the day, as in "4 pm, 6 pm and 7 pm" and "सायं ४ बजे, सायं ६ बजे और सायं ७ बजे".
- **A place's number before से is read as an hour or a day,** as in "सेक्टर १४ से सायं ६ बजे". Put the time or the date first, as in "सायं ६ बजे सेक्टर १४ से".
- **A telephone number after a date is read as its year,** as in "1 February. 0141-2345678". Put it on the next line, or put a word such as "Phone" before it.
- **The verb "may" after a number is read as the month,** as in "Children under 12 may attend". Write "can".
- **A label's number before a colon can become an hour,** as in "Day 1 : 7 pm" and "Day 1: noon". Write a comma in place of the colon.
- **A hall or a person after a date is read as its weekday,** as in "१८ फरवरी २०२७ को मंगल भवन में" and "18 February 2027, Sun City Club". Put the name before the date, or write "at" before it.
- **A long main card's proof runs on to the next sheet,** which puts its "Approved by" above another card. Print at a smaller scale, or go by the Proofs screen.
- **A name that's wider than the card is cut in two,** as LAKSHMINARAYANAN is. Write it with small letters, or break the line yourself where the name divides.

## The code

    stet prove      # proves the claims
    stet test       # runs the tests, some of them in Chromium
    stet release    # writes the site to site/dist

In site/src, three folders have the rules, and none of them has vars or views. desk.stet holds the open order, and views/ draws it.

- **dates/** reads and checks the wording. The top of tokens.stet says where a new word or exception belongs. Each subject has a file of tests, and they share generators.tests and trials.tests.
- **lists/** imports and downloads guest lists.
- **order/** has the rest. order.stet has a part for each subject, and card_rules.stet has the terms of the claims about cards. ticks.stet remembers what went into each envelope, shelf.stet remembers what's been printed, and older_orders.stet opens what older pages saved.

The page uses Stet's look, data_table, sortable, diff_view, undo, uploads, icons, dialog, toasts and menus. It leaves these parts:

- **tabs:** the steps are links, so that Back and reload work, and the events have to be dragged.
- **combobox's MultiSelect:** there are few hosts and events, and checkboxes show them all at once.
- **data_table's grid and clipboard_text:** a household is edited in a form, Already printed is a plain field that refuses an entry as the spares do, and pasted cells are read as CSV is, since clipboard_text splits an address into rows if any name starts with a quote.
- **zoomable and panes:** a proof opens at full size, and the form has no need to be resized.
- **shortcuts and tooltips:** there are few commands, and Ctrl+Z is left to the field that's being typed in.
