# Reviews

Of the bugs below, the first review's 1 and 2 and the second's 1, 2 and 3 are fixed. README.md lists the other nine under Known faults. The owner has answered all the questions: the page's behavior stands, and nobody may approve a card that it has stopped.

## 8 January 2027, at b480f65

I read the rules and the views, gave the checks some 130 pairs of wordings, and drove the page in the simulated browser and in Chromium. Each bug below was seen on the page, starting from the sample order.

Nothing was wrong with top-ups: odd and huge figures, typing and then pressing a button, Undo, a sorted table, a card changed and changed back, and the printed sheet. Nor with replacing an order and getting it back, forms open in two tabs, removing an event, or a full or damaged store. Importing 3,000 rows, in up to 300 groups or with only five names, took seconds, as did typing and ticking afterward. No proved rule failed.

### Bugs, worst first

1. **Ditto marks in pasted cells lose a household, and no problem is listed.** Paste this into Import a list, with tabs for the bars:

   ```
   Name|Group|Address
   Mr Sen|Neighbours|12 Bani Park
   Mr Das|Neighbours|"
   Mr Rao|Neighbours|"
   Mr Pal|Neighbours|Kota
   ```

   - Right: four households are added, since each row is exactly one. Or else the list is refused, as one with a single such mark is.
   - Seen: "3 added", and 145 households once it's confirmed. Mr Rao gets no envelope, and Mr Das's address is "Mr Rao Neighbours". A household that's already there fares worse: with the same marks beside Dr. Priya Iyer and then Ms Neha Agrawal, in College friends, ticking removal lists Ms Neha Agrawal as removed, though she's in the list.

2. **Some times are read without their minutes, so cards that disagree are approved.** Give the Mehndi the time "a quarter before seven in the evening" and "सायं पौने सात बजे".
   - Right: both say 6:45 pm. Or else the English can't be read and stops its card, as README.md says.
   - Seen: "7:00 pm in English, but 6:45 pm in Hindi", and an offer to make the Hindi "सायं ७:०० बजे". After that, both inserts are approved with no remark, a quarter of an hour apart.
   - These pass too, with "Both say 7:00 pm": "7 pm" beside "पौन सात बजे सायं" (6:45) or "सायं ७ बजे बयालीस मिनट" (7:42). With only a caution about numbers, so do "7 pm" beside "सायं ७ बजे ३० मि." (7:30), and "10 minutes to 7 pm" beside "सायं ७ बजे".

3. **A place's number before से is read as an hour, so a right card can't be approved.** Give the Mehndi the wording "The baraat leaves Sector 14 at 6 pm" and "बारात सेक्टर १४ से सायं ६ बजे प्रस्थान करेगी".
   - Right: both say 6 pm, and pass. Here से is "from", in the usual Hindi order.
   - Seen: "6:00 pm in English, but 2:00 pm and 6:00 pm in Hindi", and both inserts need fixing. "मकान नं. ४५ से सायं ६ बजे" has "a time that isn't on the clock", and "सेक्टर १४ से १९ फरवरी २०२७ को" gains 14 February.

4. **A telephone number after a date is read as its year, even across a full stop.** Make the closing "Kindly reply by 1 February. 0141-2345678" and "कृपया १ फ़रवरी तक सूचित करें। ०१४१-२३४५६७८".
   - Right: both say 1 February, and pass. 0141 is Jaipur's code.
   - Seen: "1 February 141 in English, but 1 February in Hindi". Neither main card can be approved, so there's no job sheet. A comma or a bracket before the number does the same.

5. **The verb "may" after a number is read as the month.** Give the Mehndi the wording "Children under 12 may attend" and "१२ वर्ष से छोटे बच्चे आ सकते हैं".
   - Right: neither has a date, and both pass.
   - Seen: "12 May in English, but none in Hindi", and both inserts need fixing.

6. **A numbered label and a spaced colon become a time.** Give the Mehndi the time "Day 1 : 7 pm" and "पहला दिन : सायं ७ बजे".
   - Right: both say 7 pm, as README.md has it for "Day 7: 10 pm".
   - Seen: "1:07 pm in English", both inserts need fixing, and the page offers to make the Hindi "दोपहर १:०७ बजे".

### For the owner to decide

Each of these was tried. README.md names or allows it, but it could hurt.

- **Should there be a way to approve a card that the page has misread?** In bugs 3 to 6, the family has to change wording that's right.
- **Should a date or time line be compared with the rest of its card?** The time "Friday, 7 pm" passes under a Thursday's date with no caution, and so does a date line that ends "11 am" above the time "3 to 6 pm".
- **Should a date in the request be compared with the events?** "on 21 February 2027" names no event, so it brings no caution when the Pheras, on the same card, moves to the 22nd.
- **Should a part of an event's name count as a mention?** "The morning after the Mehndi" stays approved when "Mehndi Night" is changed.
- **Should an unknown weekday bring a caution?** "Thrusday, 19 February 2027", which is a Friday, passes beside "१९ फरवरी २०२७". So do "Weds" and "Guruvar", and "Thurday" beside "गुरवार".
- **Should a range differ from a list, and "from" from "until"?** "18 to 20 February 2027" passes beside "१८ व २० फरवरी २०२७", and "7 pm onwards" beside "सायं ७ बजे तक". "Saturday to Thursday, 18, 19 & 20 February 2027" passes too, if both versions have it backward.
- **Should a bare day or hour in wording be checked?** "Reply by the fifth" beside "दस तारीख तक सूचित करें", and "Dinner at nine" beside "भोजन आठ पर", bring no remark. In digits they bring only a caution.
- **Should a change that can't be seen cancel what's printed?** After Mark all as printed, a space at the end of the Pheras' English venue asks for 138 cards again. Print run says that the cards have changed.
- **Should the guide remember blank envelopes that are stuffed?** Tick "58 to address by hand" and raise it to 78, as in a top-up. The line is then 78, with none stuffed, though only 20 are new.
- **Should the guide name a card to take out?** Take a ticked household off the Mehndi, and its line looks as if it had never been stuffed, while its envelope still has that insert.
- **Should lost Hindi with a dot in it be refused?** "डॉ. आलोक बंसल" comes out of Excel as "??. ???? ????", which the preview accepts as a new household. An address of "????" is accepted too.
- **Should events that share a name keep their numbers?** Download the guest list, swap two such events, and import it unedited. Their invitations are swapped, which only the preview's changes show.

## 8 January 2027, again, at 04b69d0

The code is as it was, so all of the above is still open. This time I drove the released page in Chromium with real keys and clicks, read its printed sheets as A4 PDFs, and tried some 160 more pairs of wordings. Each bug below was seen on the page, starting from the sample order with its Sangeet put right and all nine cards approved. In the wordings, ⏎ is a line break.

Nothing was wrong with the printed job sheet or guide, even with ticks or a pile that fills several sheets. Nor with composing Hindi in an input method, Ctrl+Z, double clicks, dragging events, the date picker, or a proof's list of changes. Order files that were cut short, doubled or from a newer page were refused, and an old one kept its ticks. Quoted nicknames, a file that's corrected and chosen again, and downloading and importing 20 awkward names all worked. With 15 events, 32 approvals, 800 named households and 40,000 envelopes, each screen took about a second or less.

### Bugs, worst first

1. **A line break hides a date, so cards that disagree are approved.** Give the Mehndi the wording "Lunch follows on 18⏎February 2027" and "भोजन १८⏎मार्च २०२७ को".
   - Right: February isn't March, so both inserts are stopped, as they are without the breaks. A family breaks its lines to lay out the card.
   - Seen: no remark at all, and 9 of 9 approved.
   - It stops right cards too. The date line "Thursday, the eighteenth of February⏎two thousand twenty-seven", which is the usual formal layout, "needs a year". So does "Thursday, 18 February⏎2027".

2. **"Noon" and "midnight" aren't read as times without a 12.** Give the Mehndi the time "10 am to noon" and "प्रातः १० बजे से मध्यरात्रि तक" (until midnight).
   - Right: they end twelve hours apart, so both inserts are stopped.
   - Seen: "Both say 10:00 am", no caution, and 9 of 9 approved.
   - The right Hindi, "प्रातः १० बजे से दोपहर १२ बजे तक", is stopped, with an offer to make it "प्रातः १०:०० बजे". After that both are approved, and the Hindi has lost its end. "7 pm till midnight" beside "सायं ७ बजे से रात्रि १२ बजे तक" is stopped with the same kind of offer.

3. **Typing an event's name withdraws the approval of cards that have nothing to do with it.** Press Add an event, choose Something else, and type "Wedding Lunch" as its English name, a key at a time.
   - Right: all nine approvals stand, as they do if the name is put in all at once. No card changes or has that name, and README.md says that only then is an approval withdrawn.
   - Seen: 7 of 9 approved, and the order isn't ready for the press. Both Pheras inserts are "withdrawn because Wedding Lunch was changed", though they never mention it. The English one says "We welcome the baraat".
   - Typing "Anand Karaj" withdraws two approvals, "सेहरा बंदी" or "कीर्तन" four, and "The Reception" five. Typing over the name of a newly added Reception does the same.

4. **A day before तथा ("and") is lost.** Give the Mehndi the date "18 & 19 February 2027" and "१८ तथा १९ फरवरी २०२७".
   - Right: both give the same two days, and pass. README.md says that days that share a month are each a date.
   - Seen: "18 February 2027 and 19 February 2027 in English, but 19 February 2027 in Hindi", and an offer to make the English "19 February 2027". After that, "Both say 19 February 2027", with only a caution about numbers. Both inserts can be approved, one for one day and one for two.

5. **The first time in a list of three is lost.** Give the Mehndi the wording "Buses leave at 4, 6 and 7 pm" and "बसें ५, ६ और ७ बजे सायं चलेंगी".
   - Right: the first bus is at 4 in one and at 5 in the other, so both inserts are stopped.
   - Seen: "Both say 6:00 pm, 7:00 pm", and only a caution about numbers.
   - The right pair "Buses leave at 5 pm, 6 pm and 7 pm" and "बसें सायं ५, ६ और ७ बजे चलेंगी" is stopped, since the Hindi "doesn't say whether 6:00 is morning or evening".

6. **A hall or a person after a date is read as its weekday.** Give the Mehndi the wording "Join us on 18 February 2027 at Mangal Bhawan" and "१८ फरवरी २०२७ को मंगल भवन में पधारें".
   - Right: neither has a weekday, and both pass. Date, को and then the place is the usual Hindi order.
   - Seen: "The Hindi says Tuesday, but 18 February 2027 is a Thursday", and both inserts need fixing. "… को गुरु नानक भवन में" gains a Thursday. "… को रवि को आशीर्वाद दें" (bless Ravi) and "18 February 2027, Sun City Club" each gain a Sunday.

7. **One card's approval is printed on the next card's sheet.** Put all four events on the main card, approve everything, take back the English Mehndi's approval, and print the proofs on A4.
   - Right: each sheet has its own card's verdict, and no other.
   - Seen: the Hindi main card's sheet has no verdict. The next sheet begins "Approved by Sunita on Friday, 8 January 2027", just above "Mehndi in English: 25 to print", and ends "This is a proof, and isn't approved for printing". The English main card is cut across two sheets too. This was with no Devanagari font, so the Hindi card may break elsewhere with one.

8. **A long name is cut in two on the card.** On Wording, make Named second "LAKSHMINARAYANAN".
   - Right: the name stays whole, since names are printed letter for letter.
   - Seen: the proof has "LAKSHMINARAYAN" on one line and "AN" on the next. "Lakshminarasimhaswamy" leaves "my". The length at which this begins will vary with the device's font.

### For the owner to decide

Each of these was tried, and none is in the list above.

- **Should a row at another address replace a namesake?** Import "Mr Sharma" at Kota into Neighbours, tick his envelope, and later import a list of new guests with "Mr Sharma" at Ajmer. The preview says "1 changed". The Kota household is then gone, and the Ajmer one shows as stuffed.
- **Should the preview warn of a household that's already in another group?** A row for Dr. Priya Iyer in Papa's office adds a second envelope, and the caution comes only afterward. A row with a language and a blank group is added to "Guests" in the same way.
- **Should a curly apostrophe make another group or household?** With a Language column, "Papa’s office" is made beside "Papa's office", and "Mr & Mrs D’Souza" is added beside "Mr & Mrs D'Souza". Phones and word processors type that mark unasked.
- **Should Remove group ask first,** as removing an event or a host does? One press took away the Neighbours' 60 households, and after a reload Undo couldn't bring them back.
- **Should a date that's past bring a caution?** "18 February 2026" beside "१८ फरवरी २०२६" passes, though the other events are in 2027. So does the year 2072.
- **Should a date borrow a missing year?** "Kindly reply by Monday, 1 February" is right, but "needs a year", though it doesn't without its weekday. So does the date line "28 February to 2 March 2027".
- **Should a venue's dates, or a month by itself, be compared?** The venue "Agarwal Niwas, on Friday 19 February" beside "अग्रवाल निवास, शनिवार १९ मार्च" brings no remark. Nor does "Reply by the end of January" beside "फरवरी के अंत तक सूचित करें".
- **Should numbers that have changed places bring a caution?** "Hall 2, Gate 4" beside "हॉल ४, गेट २" brings none.
- **Should the envelope list keep addresses as they were typed?** "12 Bani Park⏎- near the temple" is downloaded with a ' before its second line, which a mail merge would print. README.md only tells of one at the front of a cell.
