# Nimantran

An order form for Indian wedding stationery, in English and Hindi. It checks that the two versions of each card agree on weekdays, dates and times, works out how many of each to print, and says what goes in every envelope. It runs in the browser, with no server. It's written in Stet, whose pages are experimental.

    stet run --watch    # serves it at http://127.0.0.1:8080, and needs Node 22.15 or later
    stet prove          # proves the claims
    stet test           # runs the tests, some of them in Chromium
    stet release        # writes the site to site/dist

## Using it

A first visit shows a sample order with one wrong Devanagari digit. Fix it, or press **Start your own**.

1. **Events.** Write each ceremony in both languages, in your own words. "7.30 pm" and "सायं साढ़े सात बजे" are read as the same time.
2. **Wording.** Write the main card and the hosts.
3. **Guests.** Make groups of households, each with a language, and tick their events.
4. **Proofs.** Read and approve each card. If an approval is withdrawn, its proof shows what changed.
5. **Print run.** Choose the spares. Once every card is approved, print or download the job sheet.
6. **Envelopes.** See what each household gets, and tick off the envelopes as you stuff them.

The browser keeps one order. **Order** saves it to a file, which the printer can open on the same page.

## The rules

| Rule | Proved | Only tested |
|-|-|-|
| Every envelope gets exactly its inserts | Each household has one envelope, with its name. That has the main card and the insert for each of its events, once each, in its language, and nothing else. | The checklist and the downloaded list. |
| Print runs cover the envelopes and the spares | Every card that's in some envelope has a run, and no other does. A run covers its envelopes, the percentage and the extras, in the fewest whole batches. | That no card is listed twice, the job sheet, and the number of envelopes to supply. |
| Names are never respelled | The hosts, the couple and the family lines on a card are byte for byte what's in the order for that language. A host who's chosen for a card, and written in its language, is on it. | The fields, saving, and splitting a guest list into lines. |
| Changing an event withdraws approval | Changing or removing an event withdraws the approval of every card that mentions it, which includes its insert, and the main card if it's printed there. No edit restores an approval, and one that doesn't touch a card leaves its approval standing. An approved card is just what was approved, and an order is ready only if every card that a guest gets is approved. | Finding an event's name in another card's wording, and holding back the job sheet until the order is ready. |
| The versions agree | The check of a text stops both cards if its versions were read as different weekdays, dates or times. It stops one card if its version has the wrong weekday for a date, an impossible date, or a time that could be morning or evening. In a date line that passes, each weekday that was read is that of one of its dates, and in order if there are as many of each. Sound versions that agree pass. | **Reading the weekdays, dates and times out of the words,** in either kind of digit, which date a weekday stands beside, the weekday of a date, and running the check on each line of a card. |

The proofs are about calls that return. What the page draws is only tested.

## How wording is read

- **A weekday in wording** belongs to a date, before it or after, when nothing stands between them but commas, brackets, dashes, a part of the day, or a, the, on, दिन, दि., दि०, दिनांक or तदनुसार. Nor does a line break, a colon, a bar, "of", को or के part them, but a full stop does. Any other weekday is only compared with the other version.
  - Between two dates, it goes the way of the others in its list, or else to the nearer date.
  - Two weekdays beside two days, as in "Thursday & Friday, 18 & 19 February 2027", pair off in order.
  - A short one, such as Wed or मंगल, counts only beside a date, and not in "to be wed on 19 February" or "१९ फरवरी – मंगल परिणय".
- **A date line** with as many weekdays as dates pairs them off in order. Otherwise each weekday must be that of one of its dates, and a lone weekday beside a single date must be that date's. The 18 of "18, 19 & 20 February" is a date only if the line has three weekdays, and "18–20 February" is two dates.
- **"May",** outside a date line, never joins a number across a full stop. With a day in words, it's a date there only as "second of May", or when a year follows.
- **Hindi parts of the day.** संध्या and सन्ध्या mean evening, unless the time gives another part of the day. दोप. and दोपहर बाद mean afternoon. दिन में and दिन के mean from 6:00 am to 5:59 pm. Any part of the day may be followed by में.
- **A hyphen before the minutes.** In a time that gives its half of the day, an hour from 1 to 12, a hyphen, and then 00 or 13 to 59 is one time. "7-10 pm" is a range, and so is anything with a longer dash.

## Where the brief was silent

- Every envelope has a main card in front of its inserts. A household with its own invitations needs its own group.
- A card that nobody gets isn't printed, has no spares and needs no approval. So a family can leave one language blank.
- A card mentions an event if it gives its details, or has its whole name in its wording in either language. A nickname isn't noticed.
- Any change to an event counts, even to its card stock or to the other language. Changing it back doesn't restore an approval. Undo does, since it returns the whole order to how it was.
- A numeric date has the day first. A date line needs a year, and a time has to say which half of the day it's in.
- People's names are never read for dates, and a venue only for times. Tithis aren't converted, and words such as "tomorrow" aren't read. A date or time line that can't be read stops its card, but in other wording such a phrase is passed over. Once both versions are written, a field says what they were read as.
- Other numbers that differ, such as a house number, only bring a caution. So do a household that's listed twice, and a card that mentions an event that its readers aren't invited to.
- An envelope's tick lapses while it needs a different set of cards.
- An approval records a typed name and the day. It isn't a signature, and anyone who has the file can change it.

Hindi is drawn in the device's own Devanagari font. The page was built where there was none, so its Hindi has been tested as text but never seen in type. The page's own Hindi phrases haven't been read by a native speaker.

## The code

In site/src, dates/ reads and checks the wording, and order/ has the rest of the rules. Neither has vars or views. desk.stet holds the open order, and views/ draws it.

The page uses Stet's look, data_table, sortable, diff_view, undo, uploads, icons, dialog, toasts and menus. It leaves these parts:

- **tabs:** the steps are links, so that Back and reload work, and the events have to be dragged.
- **combobox's MultiSelect:** there are few hosts and events, and checkboxes show them all at once.
- **zoomable and panes:** a proof opens at full size, and the form has no need to be resized.
- **shortcuts and tooltips:** there are few commands, and Ctrl+Z is left to the field that's being typed in.
