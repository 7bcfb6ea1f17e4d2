# Reviews

## 8 January 2027, at b480f65

I read the rules and the views, gave the checks some 130 pairs of wordings, and drove the page in the simulated browser and in Chromium. Each bug below was seen on the page, starting from the sample order.

Nothing was wrong with top-ups: odd and huge figures, typing and then pressing a button, Undo, a sorted table, a card changed and changed back, and the printed sheet. Nor with replacing an order and getting it back, forms open in two tabs, removing an event, or a full or damaged store. Importing 3,000 rows, in up to 300 groups or with only five names, took seconds, as did typing and ticking afterward. No proved rule failed.

### Bugs, worst first

1. **Ditto marks in pasted cells lose a household, and no problem is listed.** Paste this into Import a list, with tabs for the bars:

   ```
   Name|Group|Address
   Mr Sen|Neighbours|12 Bani Park
   Mr Das|Neighbours|"
   Mr Rao|Neighbours|"
   Mr Pal|Neighbours|Kota
   ```

   - Right: four households are added, since each row is exactly one. Or else the list is refused, as one with a single such mark is.
   - Seen: "3 added", and 145 households once it's confirmed. Mr Rao gets no envelope, and Mr Das's address is "Mr Rao Neighbours". A household that's already there fares worse: with the same marks beside Dr. Priya Iyer and then Ms Neha Agrawal, in College friends, ticking removal lists Ms Neha Agrawal as removed, though she's in the list.

2. **Some times are read without their minutes, so cards that disagree are approved.** Give the Mehndi the time "a quarter before seven in the evening" and "सायं पौने सात बजे".
   - Right: both say 6:45 pm. Or else the English can't be read and stops its card, as README.md says.
   - Seen: "7:00 pm in English, but 6:45 pm in Hindi", and an offer to make the Hindi "सायं ७:०० बजे". After that, both inserts are approved with no remark, a quarter of an hour apart.
   - These pass too, with "Both say 7:00 pm": "7 pm" beside "पौन सात बजे सायं" (6:45) or "सायं ७ बजे बयालीस मिनट" (7:42). With only a caution about numbers, so do "7 pm" beside "सायं ७ बजे ३० मि." (7:30), and "10 minutes to 7 pm" beside "सायं ७ बजे".

3. **A place's number before से is read as an hour, so a right card can't be approved.** Give the Mehndi the wording "The baraat leaves Sector 14 at 6 pm" and "बारात सेक्टर १४ से सायं ६ बजे प्रस्थान करेगी".
   - Right: both say 6 pm, and pass. Here से is "from", in the usual Hindi order.
   - Seen: "6:00 pm in English, but 2:00 pm and 6:00 pm in Hindi", and both inserts need fixing. "मकान नं. ४५ से सायं ६ बजे" has "a time that isn't on the clock", and "सेक्टर १४ से १९ फरवरी २०२७ को" gains 14 February.

4. **A telephone number after a date is read as its year, even across a full stop.** Make the closing "Kindly reply by 1 February. 0141-2345678" and "कृपया १ फ़रवरी तक सूचित करें। ०१४१-२३४५६७८".
   - Right: both say 1 February, and pass. 0141 is Jaipur's code.
   - Seen: "1 February 141 in English, but 1 February in Hindi". Neither main card can be approved, so there's no job sheet. A comma or a bracket before the number does the same.

5. **The verb "may" after a number is read as the month.** Give the Mehndi the wording "Children under 12 may attend" and "१२ वर्ष से छोटे बच्चे आ सकते हैं".
   - Right: neither has a date, and both pass.
   - Seen: "12 May in English, but none in Hindi", and both inserts need fixing.

6. **A numbered label and a spaced colon become a time.** Give the Mehndi the time "Day 1 : 7 pm" and "पहला दिन : सायं ७ बजे".
   - Right: both say 7 pm, as README.md has it for "Day 7: 10 pm".
   - Seen: "1:07 pm in English", both inserts need fixing, and the page offers to make the Hindi "दोपहर १:०७ बजे".

### For the owner to decide

Each of these was tried. README.md names or allows it, but it could hurt.

- **Should there be a way to approve a card that the page has misread?** In bugs 3 to 6, the family has to change wording that's right.
- **Should a date or time line be compared with the rest of its card?** The time "Friday, 7 pm" passes under a Thursday's date with no caution, and so does a date line that ends "11 am" above the time "3 to 6 pm".
- **Should a date in the request be compared with the events?** "on 21 February 2027" names no event, so it brings no caution when the Pheras, on the same card, moves to the 22nd.
- **Should a part of an event's name count as a mention?** "The morning after the Mehndi" stays approved when "Mehndi Night" is changed.
- **Should an unknown weekday bring a caution?** "Thrusday, 19 February 2027", which is a Friday, passes beside "१९ फरवरी २०२७". So do "Weds" and "Guruvar", and "Thurday" beside "गुरवार".
- **Should a range differ from a list, and "from" from "until"?** "18 to 20 February 2027" passes beside "१८ व २० फरवरी २०२७", and "7 pm onwards" beside "सायं ७ बजे तक". "Saturday to Thursday, 18, 19 & 20 February 2027" passes too, if both versions have it backward.
- **Should a bare day or hour in wording be checked?** "Reply by the fifth" beside "दस तारीख तक सूचित करें", and "Dinner at nine" beside "भोजन आठ पर", bring no remark. In digits they bring only a caution.
- **Should a change that can't be seen cancel what's printed?** After Mark all as printed, a space at the end of the Pheras' English venue asks for 138 cards again. Print run says that the cards have changed.
- **Should the guide remember blank envelopes that are stuffed?** Tick "58 to address by hand" and raise it to 78, as in a top-up. The line is then 78, with none stuffed, though only 20 are new.
- **Should the guide name a card to take out?** Take a ticked household off the Mehndi, and its line looks as if it had never been stuffed, while its envelope still has that insert.
- **Should lost Hindi with a dot in it be refused?** "डॉ. आलोक बंसल" comes out of Excel as "??. ???? ????", which the preview accepts as a new household. An address of "????" is accepted too.
- **Should events that share a name keep their numbers?** Download the guest list, swap two such events, and import it unedited. Their invitations are swapped, which only the preview's changes show.
