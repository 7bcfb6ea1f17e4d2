# Nimantran

An order form for Indian wedding stationery, in English and Hindi. It checks that the two versions of each card agree on weekdays, dates and times, works out how many of each to print, and says what goes in every envelope. It runs in the browser, with no server. It's written in Stet, whose pages are experimental.

    stet run --watch    # serves it at http://127.0.0.1:8080, and needs Node 22.15 or later
    stet prove          # proves the claims
    stet test           # runs the tests, some of them in Chromium
    stet release        # writes the site to site/dist

## Using it

A first visit shows a sample order with one wrong Devanagari digit. Fix it, or press **Start your own**.

1. **Events.** Write each ceremony in both languages, in your own words. "7.30 pm" and "सायं साढ़े सात बजे" are read as the same time.
2. **Wording.** Write the main card and the hosts. A verse such as "Mark 10:9" belongs in the invocation, since anywhere else its numbers are read as a time.
3. **Guests.** Make groups of households, each with a language, and tick their events, or import a list from a spreadsheet. Any named household can have an address, and its own language and events.
4. **Proofs.** Read and approve each card. If an approval is withdrawn, its proof shows what changed.
5. **Print run.** Choose the spares. Once every card is approved, print or download the job sheet. Mark what's been printed, and a later sheet asks only for what's still missing.
6. **Envelopes.** See what each household gets, and tick off the envelopes as you stuff them. If a card in a ticked envelope is changed, its line is unticked and names the cards to replace.

The browser keeps one order. **Order** saves it to a file, which the printer can open on the same page.

## The rules

The proofs cover the rules, and not the page around them. These are only tested: what the page shows and prints, that each control applies the right rule to the right group, household or line, saving and opening an order, and Undo. No proof rules out a crash or a hang.

### Every envelope gets exactly its inserts

Proved:
- Each household has one envelope, with its name and address. That has the main card and the insert for each of its own events, once each, in its own language, and nothing else. An unnamed household has its group's language and events.
- A group's checklist has a line for each named household, and one that counts its blank envelopes. Each line is for just its own household's cards. It's in one pile, with the group's other lines that get the same cards.
- The envelope list has one row for each household, with its name, group, language, the titles of its cards and its address under the right headings, and no other rows.
- Setting a group's invitation to an event sets it for all its households, and changes nothing else.
- Saving a group's form makes the edits that were made in it, and keeps any that another tab has made to the rest of the group. A language or an invitation that's chosen there is set for every household, and a new household starts as its group.
- Saving a household's form makes the edits that were made in it, and keeps any that another tab has made to its other details. Saving or removing a household changes no other in its group.
- Removing an event takes its insert out of every envelope, and leaves every other card in.

Only tested: that a card's title names it and tells it from the others, and writing the rows as CSV. So are what a group's box shows, what counts as chosen in its form, which household each line there stands for, and the cautions.

### A stuffed envelope holds its cards as they read now

Proved:
- A tick records the wording and stock of its line's cards, in place of that line's earlier tick. Ticking or unticking a line changes no other.
- No two lines of the guide ever share a tick, however their households were added. A tick is kept under its group's id and its household's, and no order can repeat that pair. Editing a household, in its own form or by an import, keeps its id.
- A line shows as stuffed only if its tick is for that many envelopes, with just the cards that they're owed, each with the wording and stock that it has now.

Only tested: that it does show as stuffed then, even after the events are put in another order. So are which cards it names to replace, and the ticks of an order that an older page saved.

### After an import, each row is one household

Proved, once the list has been split into rows and its columns have their meanings:
- Each row is exactly one household, in the group that it names. It has the row's name and address byte for byte, and its language and invitations. A detail that has no column stays as it was, or is the group's for a new household.
- A row only updates a household that has exactly its name, and no two rows update the same one. Among namesakes in a group, a row goes first to one at its own address. It adds a household only if they all have rows already.
- Every other household stays as it was, unless removal is ticked and the list has rows for its group, when it's removed. A group that was there keeps its name, language, events and unnamed households.
- A list isn't imported if it has an answer or a language that can't be read, a name that's blank or only question marks, or two columns for one thing. A refused import changes nothing, and no import changes a card, an approval, a tick or what's already printed.

Only tested: **splitting a file or pasted cells into rows,** and so that a pasted list is either refused or keeps every row. So is reading the headings, answers, languages and group names, and telling that a name is blank.

Also only tested: that a sound list is accepted, which problems are listed, refusing a group name that's shared, what a new group starts with, that the remaining namesakes pair off in order, the preview, and that a downloaded list changes nothing. The whole import is also compared with a slow model.

### Print runs cover the envelopes and the spares

Proved:
- Every card that's in some envelope has a run, and no other does. With what's already printed, a run covers its envelopes, the percentage and the extras, in the fewest whole batches, which may be none. That holds with nothing printed too.
- No card has two runs, so long as no two events have the same id. A file that repeats one is refused, and new ids are random.
- The job sheet has a row for each run, with its title, stock and figures under the right headings. Its only other job is the envelopes, which cover every household in the same way. In each row, For guests plus Spares is Already printed plus To print.
- Printed copies of a card count only if they were counted with the wording and stock that it has now.
- Setting one row's Already printed changes no other, and nothing else in the order.
- Marking all as printed adds each row's To print to its Already printed, and leaves nothing to print. A card that has no row keeps its figure, and the rest of the order stays as it was. Without a job sheet it does nothing.

Only tested: the titles, writing the rows as CSV, the heading's total and the note about old copies. So is that Already printed starts at 0 in an older order, outlasts a change of guests or spares, and comes back when a card is changed back. It doesn't come back once the changed card has been marked as printed or given a figure. The limits on a figure, on the spares and on a group's blank envelopes are checked at run time, as a number is typed or read from a file.

### Names are never respelled, and a card has all its wording

Proved:
- The hosts, the couple and the family lines on a card are byte for byte what's in the order for that language. A host who's chosen for a card, and written in its language, is on it.
- The main card has the couple in order, each with their own family line. It has the name, date, time and venue of each event that was put on it, and an insert has those of its own event, on that event's stock. Neither has any other event's. Each is as it was typed in the card's language, and is left off only if it's blank there.
- A card has just the hosts who were chosen for it, each followed by their own relation.
- Apart from the page's own captions, the main card is the invocation, its hosts, the request, the couple, its events and the closing, in that order. An insert is its event's details, its wording and its hosts. All of that is as it was typed in the card's language, unless it's blank there, and there's nothing else.

Only tested: splitting a group's list of names into lines, and what counts as blank. So are the captions, "with" and "Hosted by", and where they go.

### Changing an event withdraws approval

Proved:
- Changing or removing an event withdraws the approval of every card that mentioned it. When its name is typed, the first key does that, and a later key does it for any card that has been approved since.
- The cards that mention an event are its insert, the main card if it's printed there, and just those others that have all the words of its name, together and in order. Both versions of the name are looked for in both versions of the invocation, the request, the closing, an insert's wording, and each event name, date, time and venue on the card.
- An edit withdraws an approved card's approval only if it changes that card, or an event that it mentions. While an event's name is being typed, that goes by the name that it had when the typing began, so a half-typed name costs no approval.
- No edit restores an approval that was withdrawn. Undo can, since it goes back to an earlier order.
- An approved card is just what was approved. There's a job sheet to download just when the order has a guest, and every card that a guest gets is approved.

Only tested: splitting a text into words, and which typings and spellings count as the same word. So is keeping track of when the typing began, and so that from entering a name's field to leaving it, typing leaves the same approvals as pasting the finished name.

### The versions agree

The page first reads the weekdays, dates, times and other numbers out of the words. **That reading is only tested,** in either kind of digit, and so is which date a weekday stands beside. Words that it doesn't know are passed over, so it can pass a wrong card or stop a right one, as under [Known faults](#known-faults). Check the "Both say" line under each field. Names, relations and family lines aren't read, and a venue only for times.

Proved, of what was read:
- Every line of an approved card gives the same weekdays, dates and times as its other version, if that's written. Its dates are on the calendar, a weekday that's given for a date is that date's, and no time is impossible, has minutes that can't be read, or could be either morning or evening. That holds for an approval that came from a file too.
- Its date lines have a date with a year, and its time lines a time. Each weekday in a date line is that of one of its dates, and in order if there are as many of each.
- Only one version of a date or time line may have extra numbers. So "7 pm to 10" beside "सायं ७ बजे से ११ तक" is stopped.
- An approved card leaves no line blank that's required, or whose other version gives a weekday, a date or a time.
- A card that meets all of that can be approved.
- Any two approved cards that give an event's details, in either language, give the same dates in its date line and the same times in its time line, and no other numbers in them conflict.

These rules compare a line with its other version and with the calendar, and not with the card's other lines.

### Wording that clashes with an event's date brings a caution

An event's name and wording are about that event. They, the invocation, the request and the closing are also about each event that they name. If such a text gives a weekday or a date that's a day of none of its events, as "Sunday Brunch" does above a Saturday's date, there's a caution under its field and on its proof.

It's proved that this never stops a card, since any card that meets the rules above can be approved. When the caution shows is only tested.

## How wording is read

- **A weekday in wording** belongs to a date, before it or after, when nothing stands between them but commas, brackets, dashes, a part of the day, or a, the, on, दिन, दि., दि०, दिनांक or तदनुसार. Nor does a line break, a colon, a bar, "of", को or के part them, but a full stop does. Any other weekday is only compared with the other version.
  - Between two dates, it goes the way of the others in its list, or else to the nearer date.
  - Weekdays beside as many days, as in "Thursday & Friday, 18 & 19 February 2027", pair off in order. Beside more days, the first and the last do.
  - In Hindi it may end in वार, वासर or वासरे. A misspelling that the page doesn't know, such as "Thrusday", isn't read as a weekday.
  - A short one, such as Wed or मंगल, counts only beside a date, and not in "to be wed on 19 February" or "१९ फरवरी – मंगल परिणय". Before परिणय, विवाह, बेला and the like, मंगल is never Tuesday.
- **A line break** between a date's day, month and year counts as a space, with three exceptions.
  - It adds no part that the date already has on its own line. So "Hall 2" above "February 18" isn't 2 February. A number after the month isn't its day if it begins a time, or if a comma, a full stop or को sets it off and no year follows.
  - A year that begins the next line has to be from 2000 to 2099, so a telephone number there isn't one.
  - Outside a date line, "May" on the next line is a month only when such a year follows.
- **A list of days** goes on across a line break that has "and", "to", a comma, a dash or a weekday beside it. But a comma or a dash doesn't make a day of a label, as in "Day 1 –" above "18 February", or of a count, as in "– 20 rooms" under "February 18". A line break still ends a time, or a number that's written in words.
- **A date line** with as many weekdays as dates pairs them off in order. Otherwise each weekday must be that of one of its dates, and a lone weekday beside a single date must be that date's.
- **Days that share a month** are each a date, as in "18, 19 & 20 February", "February 18 & 19" and "Thursday 18 & Friday 19 February". With only a comma before a single date, a number is a day just if it's the day before, so "Hall 2, 19 February" is one date. A number after शुक्ल, कृष्ण, सुदी or बदी is a tithi.
- **A range** that stands beside as many weekdays as it has days counts as each of those days, paired off in order, as in "Thursday, Friday & Saturday, 18 to 20 February 2027". It may cross a month, and its first date may then leave its year to the last. Any other range is just its two ends, so "Friday, 18 to 20 February 2027" is stopped. "18 & 20 February" isn't a range.
- **The other numbers in a date or time line** go by their values, in digits or in words, so "ten" is 10 and "पौने ग्यारह" has the numbers of "10.45". One that's given twice counts twice. Elsewhere, only digits are compared.
- **"May",** outside a date line, never joins a number across a full stop. With a day in words, it's a date there only as "second of May", or when a year follows.
- **Hindi parts of the day.** संध्या and सन्ध्या mean evening, unless the time gives another part of the day. दोप. and दोपहर बाद mean afternoon. दिन में and दिन के mean from 6:00 am to 5:59 pm. Any part of the day may be followed by में.
- **Noon and midnight.** In a time line, when they have no hour of their own, "noon", "midday", मध्याह्न and "दोपहर तक" are 12:00 pm, and "midnight", मध्यरात्रि and "आधी रात" are 12:00 am. In other wording they're passed over. "12 noon" and "मध्यरात्रि १ बजे" are each one time. So are "11.45 pm (midnight)" and "1 am, after midnight", since the word can also describe a time from an hour before it to three after. "11am-noon" and "noon, 1 pm" are each two.
- **A part of the day after a comma or a full stop** is about the word that follows it, if there is one. So "संध्या ५ बजे, रात्रि भोज" is 5 pm, and "८ बजे, रात्रि भोज" is refused, since it doesn't give its half of the day.
- **A hyphen before the minutes.** In a time that gives its half of the day, an hour from 1 to 12, a hyphen, and then 00 or 13 to 59 is one time. "7-10 pm" is a range, and so is anything with a longer dash.
- **A verse.** In the invocation alone, two numbers joined by a colon are a time only with am, pm, a part of the day, or बजे, which in English is "o'clock" or "hrs". Otherwise they're just numbers, and only bring a caution if they differ.
- **A street's initials** aren't a.m. or p.m. in "12A, M.G. Road", "14 P.M. Road" or "5, A.M. Jain Hall". Without its comma, the last has a time in it.
- **Minutes that stand apart.** The same minutes may follow a space, as in "7: 15 pm". But "7: 10 pm" is read as 10 pm, since it looks like "Day 7: 10 pm". "20 past 7", "10 minutes to 7", "a quarter before seven", "पौन सात", "७ बजे ३० मिनट", "७ बजे और ३० मिनट" and "७ बजे ३० मि." are read too, with any number of minutes in digits or in words. "10 to 7 pm" is a range.
  - Minutes that a comma, a full stop, a bracket or a bar sets off from बजे aren't the time's, as in "सायं ७ बजे, १५ मिनट पहले पधारें". Nor are those of "come 15 minutes before 7 pm", though those of "at 15 minutes before 7 pm" are.
  - am and pm go with the hour that's named, so "10 minutes to 12 pm" is 11:50 am.
  - Where a word that the page doesn't know stands alone between बजे or बजकर and मिनट, the time can't be read. That stops its card, in other wording too, and no offer is made from it.

## Top-ups

- Each card and the envelopes have a figure, **Already printed,** which starts at 0, in an older order too. Any whole number can be typed there, and anything else is refused.
- **To print** is For guests and the spares that were asked for, less Already printed, rounded up to whole batches, and never below 0. **Spares** is what will be left over once that's printed. So For guests plus Spares is always Already printed plus To print.
- **Mark all as printed** adds each row's To print to its Already printed. It's available just when the job sheet is.
- A row with nothing missing stays, with 0 to print, on the screen, on both job sheets and in an import's preview. The heading's total, the preview and the paper proofs go by To print.
- Guests and spares never change a figure. A card that nobody gets has no row, but its figure is there again when someone does.
- The figures are saved with the order, and Undo takes back a typed one or a press of the button.

Where those rules are silent:

- **A card's figure is for the wording and stock that it had when the figure was given.** While it has others, the copies on the shelf can't go in an envelope, so its figure is 0 and Print run says how many were left out. If they'll do, type the number again. Changing the card back restores the figure, and only the latest is remembered. A change that withdraws a card's approval but leaves it as it was, such as one to the other language, leaves its figure too.
- A figure can be typed before its card is approved. A blank is refused, and so is a number above 9,223,372,036,854,775,807, which the page can't hold.

## Households

- A named household has an optional address, and its own language and events, which start as its group's. Unnamed households follow their group.
- No two lines of the guide share a tick, however their households were added.
- The list under **Households** finds one by its name, address or group, and opens its form. Correcting its name or address there keeps everything else, including its tick.
- A group's form lists its households by name, to add, reorder or take off several at once. A line that's changed there is another household, so the form says who would be removed. It won't take off only some of the households that share a name, since it can't tell which are meant.
- A group's box for an event, or its language, sets that one thing for all its households. Where they differ, the box shows how many are invited, and pressing it invites all. The box goes by the households that are there, so inviting each of them in turn ticks it, but doesn't change what the next one starts with.
- Counts, proofs, runs, cautions and ticks go by each household's own cards. The guide gives a group one pile for each different set of cards, and shows addresses. So does the envelope list, in its last column.
- A group's largest pile comes first. A caution that isn't about a whole group names the households that it's about.

## Importing a list

**Import a list** takes a UTF-8 CSV file, or cells pasted from a spreadsheet. **Download the guest list** gives every named household in the same form, and importing that unedited changes nothing.

- **The first row has headings,** in any order: Household or Name (required), Group, Language, Address, and events, by their title on the page or their Hindi name, in the spellings that mentions allow. Any other column is ignored, unless its meaning is chosen in the preview.
- **Under an event,** yes, y, ✓, हाँ, हां or a whole number above 0, in either digits, invites. Blank, no, n, 0, - or नहीं doesn't.
- **A language** is English, Hindi, अंग्रेज़ी, हिंदी or हिन्दी, and blank means the group's.
- Headings, groups and those words ignore case and surrounding spaces. Names and addresses are kept exactly. Blank rows are skipped.
- **A row with no group** goes in "Guests". An unknown group is made, with the language and events of its first row, which must give a language.
- **A row updates the household** in its group that has exactly its name, or else adds one. Namesakes pair off by equal address first, and then in order.
- **A missing column** leaves that detail as it is, and a new household takes its group's.
- **Nobody is removed** unless "Remove those who aren't in this list" is ticked. That removes the unmatched named households, only in groups that the list has rows for.
- **The preview** shows who'd be added, changed and removed, the ignored columns, the events with no column, and each card's quantity before and after. Nothing changes until it's confirmed, and one Undo takes it all back.
- **Any problem stops the whole import,** and each is listed with its row as the spreadsheet numbers it: an unknown language or answer, a name that's blank or only question marks and spaces, a group name that two groups share, or two columns for one thing. A file that can't be read is refused.
- **A pasted list is refused if a cell's quotes would take in a tab,** as two ditto marks do, and the row where they open is named. A quoted address of several lines still imports.

Where those rules are silent:

- A file's cells may be parted by commas, tabs or semicolons, whichever its headings have first in that order. Pasted cells are parted by tabs alone. In both, quotes around a whole cell aren't part of it. The headings are the first row that isn't blank.
- Quotes can run two pasted rows together without taking in a tab. So a pasted cell of several lines is refused in the same way if its row is wider than the headings, or if the list has only one column. Such a list can be imported as a file, where quotes may take in anything.
- Any column's meaning can be chosen, which also settles two columns for one thing. A heading that could be either of two events is ignored until then, and so are cells beyond the last heading.
- A list with no Group column puts every row in "Guests". A blank under Address clears the address, and ० is 0.
- A shared group name is a problem only in the rows that use it. So a downloaded list is refused while two groups with named households share a name, or a household's name is only question marks.
- The ' that a download puts before a formula is taken off again. Any other stays, as in "'89 Batch".
- Only their order tells apart rows with the same name, group and address. If an import has just given namesakes the same address, importing it again may swap their rows, as the preview then shows.
- The preview's quantities are those still to print, with their spares.

## Limits

These are the page's limits, and its decisions where the brief was silent.

- Nobody may approve a card that the page has stopped, even if the page has misread it. Its wording has to be changed.
- Every envelope has a main card in front of its inserts.
- A card that nobody gets isn't printed, has no spares and needs no approval. So a family can leave one language blank.
- A card mentions an event if it gives its details, or has its whole name in its wording in either language. Case, punctuation, "and" or एवं, a nukta, the way that a nasal is written, invisible characters and the kind of digit make no difference. Nor do the usual spellings of the usual ceremonies, such as Mehendi for Mehndi. A nickname, a part of the name or any other spelling isn't noticed. Nor is a name in a person's name, relation or family line. One in a venue counts, even in "Tilak Nagar".
- An approved card is held back, without being withdrawn, while an edit to the other language makes a line disagree. It counts as approved again once they agree. So is a saved approval held back if a newer page reads its card as wrong.
- Events that have the same name are numbered in their order, as in "Reception (2 of 2)", on every screen and sheet. The number isn't printed on the card, and changes if the events are put in another order, so a guide can disagree with a job sheet that was printed before that.
- In a downloaded sheet, a cell that a spreadsheet could run as a formula, such as the household "- Rao", gets a ' in front. A mail merge would print that mark on the label.
- The two versions have to give their weekdays, dates and times in the same order, since the page couldn't tell another order from two that had been swapped.
- Any change to an event counts, even to its card stock or to the other language. Changing it back doesn't restore an approval. Undo does, since it returns the whole order to how it was. That holds for a name that's typed over with itself too.
- An event's name is finished when its field is left, even for another window. The next change then withdraws the cards that have that name, so finish a name before you leave it.
- A numeric date has the day first. A date line needs a year, and a time has to say which half of the day it's in, so "८ बजे, रात्रि भोज" is refused.
- A list of days needs no weekday for each of them, as in "Thursday to Saturday, 18, 19 & 20 February 2027".
- People's names are never read for dates, and a venue only for times. Tithis aren't converted, and words such as "tomorrow" aren't read. A date or time line that can't be read stops its card, but in other wording such a phrase is passed over, unless it's a time with an unknown word for its minutes. Once both versions are written, a field says what they were read as.
- An event's days run from the earliest date in its date line to the latest, and a date with no year is compared by its day and month. A text goes by the date line in its own language, or by the other if that can't be read. A date line can be read if it has dates, and they're all on the calendar, with their years. A text brings no caution if it's about no event, or about one whose date can't be read. A date for replies does bring one, if its text is about an event.
- Extra numbers in just one version of a date or time line, such as a tithi, only bring a caution. So do numbers that differ in any other line, such as a house number. So do a household that's listed twice, and a card that mentions an event that its readers aren't invited to.
- A household can't be moved to another group. A row that gives it one adds a new household there.
- A group's or a household's form keeps nothing until it's saved, so Escape, Back and a reload ask first. Cancel doesn't.
- The job sheet orders the envelopes in Vermilion, with the same spares as a card.
- An envelope's tick lapses while it needs a different set of cards, or while one of them has other wording or stock than when it was ticked. Changing the cards back restores it. Only its latest tick is remembered, and the line names the cards that have changed, but not those to add or take out.
- In an order that was saved before ticks knew their cards' wording, a tick is for the cards as they are when it's first opened.
- An order that this page has saved can't be opened by a page from before households had their own details. A page from before top-ups opens it, but without its figures, which are lost if that page saves it.
- An approval records a typed name and the day. It isn't a signature, and anyone who has the file can change it.
- In a time line, मध्याह्न भोज and "Midnight Pheras" count as twelve o'clock, which stops a right card. Write भोजन or "Pheras" there, and keep the longer name for the event's name or its wording.
- "Gate 2" above "March with the baraat" is a date, and a house number from 2000 to 2099 under "1 February" is its year. Begin the lower line with another word, as in "Then march with the baraat" or "House 2045".
- "सायं ७ बजे तीस" and "सायं ७ बजे कुछ ही मिनट" pass beside "7 pm". Give the minutes in digits, as in "सायं ७:३० बजे".
- "Sunday at 7 pm on 22 February 2027" passes in wording, though that's a Monday. Put the weekday beside its date, as in "Sunday, 22 February 2027 at 7 pm", and it's checked.

Hindi is drawn in the device's own Devanagari font. The page was built where there was none, so its Hindi has been tested as text but never seen in type. The page's own Hindi phrases haven't been read by a native speaker.

### Known faults

These nine aren't fixed. The first two can pass a wrong card.

- **A day before तथा is lost,** so "१८ तथा १९ फरवरी" is only the 19th. Write व, एवं or और, and don't take the offer to drop the day from the English.
- **The first time in a list of three is lost,** as in "4, 6 and 7 pm". Give each its own half of the day, as in "4 pm, 6 pm and 7 pm" and "सायं ४ बजे, सायं ६ बजे और सायं ७ बजे".
- **A place's number before से is read as an hour or a day,** as in "सेक्टर १४ से सायं ६ बजे". Put the time or the date first, as in "सायं ६ बजे सेक्टर १४ से".
- **A telephone number after a date is read as its year,** as in "1 February. 0141-2345678". Put it on the next line, or put a word such as "Phone" before it.
- **The verb "may" after a number is read as the month,** as in "Children under 12 may attend". Write "can".
- **A label's number before a colon can become an hour,** as in "Day 1 : 7 pm" and "Day 1: noon". Write a comma in place of the colon.
- **A hall or a person after a date is read as its weekday,** as in "१८ फरवरी २०२७ को मंगल भवन में" and "18 February 2027, Sun City Club". Put the name before the date, or write "at" before it.
- **A long main card's proof runs on to the next sheet,** which puts its "Approved by" above another card. Print at a smaller scale, or go by the Proofs screen.
- **A name that's wider than the card is cut in two,** as LAKSHMINARAYANAN is. Write it with small letters, or break the line yourself where the name divides.

## The code

In site/src, dates/ reads and checks the wording, lists/ imports and downloads guest lists, and order/ has the rest of the rules. None of them has vars or views. order/card_rules.stet has the terms of the claims about cards. order/ticks.stet remembers what went into each envelope, and order/shelf.stet what's been printed. desk.stet holds the open order, and views/ draws it.

The page uses Stet's look, data_table, sortable, diff_view, undo, uploads, icons, dialog, toasts and menus. It leaves these parts:

- **tabs:** the steps are links, so that Back and reload work, and the events have to be dragged.
- **combobox's MultiSelect:** there are few hosts and events, and checkboxes show them all at once.
- **data_table's grid and clipboard_text:** a household is edited in a form, Already printed is a plain field that refuses an entry as the spares do, and pasted cells are read as CSV is, since clipboard_text splits an address into rows if any name starts with a quote.
- **zoomable and panes:** a proof opens at full size, and the form has no need to be resized.
- **shortcuts and tooltips:** there are few commands, and Ctrl+Z is left to the field that's being typed in.
