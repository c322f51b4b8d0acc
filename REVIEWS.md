# Reviews
The seven numbered bugs in the two reviews of 2027-01-08 are closed. Six were fixed, and the owner chose to keep names that differ by a space apart.

## 2027-01-08, at 2ccba4b
Four bugs, all in names. With the first three, a keeper can put a fault of their own shift on a colleague, or on nobody, and nothing can correct the page. I found none in sorting, dates, repairs, notices or sealed lists.

### Bugs, worst first
Each begins with a new crossing. Amr, Badr and Dina are posted, and Amr is on duty. Each address is the name at example.com. The first three were done with the form under "Your account", and read on the inspector's screens.

**1. A keeper can sign the book with a colleague's name and address.**
- Input: Amr hands over to Dina, with everything good. She changes her name to `Badr (Badr@example.com)`. She hands over to Amr, and both mark the whistle faulty. She changes her name back to "Dina".
- Right: the name is refused, or the book shows that this wasn't Badr. It was Dina's shift, and NOTES.md says that a page names those who had the hut "and nobody else". An address is how the app says which person is meant.
- Seen: the Hut screen and page 2 say "Began in shift 2, kept by Badr (Badr@example.com)". The page is headed "Badr (Badr@example.com) handed over to Amr", and Dina is nowhere on it. Badr never had the hut.
- In a second run, Badr kept shift 2 and Dina kept shift 3 under that name, and she then took the name "Badr". Both shifts' faults read "kept by Badr (Badr@example.com)", and so did the outgoing keeper of both rows in the Book. README.md said that no two people read the same, whatever names they take.

**2. One invisible mark makes a name read as a colleague's, with no address.**
- Input: Amr hands over to Badr, with everything good. Badr pastes in the name U+202E (right-to-left override) followed by `rmA`. He hands over to Dina, and both mark the red lamp faulty. He changes his name back to "Badr".
- Right: the name is refused, or it doesn't read as Amr's, or it has Badr's address. It was Badr's shift, and NOTES.md has namesakes told apart in spite of invisible marks.
- Seen, in Chromium: the Hut screen and page 2 say "Began in shift 2, kept by Amr", and Badr's mark is under "Amr". Two lines of the page's heading also run backwards, as in "MA 00:11 ,7202 ,1 raM no tsil rieht devas Amr".

**3. A name that shows as nothing is accepted.**
- Input: Dina has a shift that began with the whistle agreed good, and her name is changed to U+200F (right-to-left mark) alone. She hands over to Amr, and both mark the whistle faulty. She changes her name back.
- Right: it's refused with a reason, as three spaces and U+200B are. NOTES.md says that a name isn't blank, and that invisible marks don't count.
- Seen, in Chromium: the fault says "Began in shift 3, kept by", and no more. A page that she's on has a mark with no name over it. The server also accepts U+3164, U+2800 or U+0000 as a whole name, and U+200F as a crossing's.

**4. Names that differ only by a space aren't namesakes.**
- Input: Badr is called `عبد الله` and Dina `عبدالله`, the two usual ways to type Abdullah.
- Right: each has their address. NOTES.md says that spacing doesn't make a name different.
- Seen: Amr's buttons are "سلّم إلى عبد الله" and "سلّم إلى عبدالله", and neither they nor the book has an address. A crossing "MitGhamr" can also be opened beside "Mit Ghamr". Extra spaces are ignored, and if that's all that the owner means, it's NOTES.md that should change.

### For the owner to decide
I tried each of these. They follow README.md and NOTES.md, but could hurt someone.
- **Any name will do for one handover.** Badr sealed his list, the inspector renamed him "Hassan", and his name was changed back once the page was written. The fault names "Hassan" for good, and no screen says who that was, or who renamed him. This is the open question in NOTES.md, and it will outlast fixes for bugs 1 to 3.
- **Lookalike letters make a different name.** "Аmr" with a Cyrillic А gets no address beside "Amr". Nor does "کریم" in Persian letters beside "كريم", or the everyday "احمد" beside "أحمد".
- **Taking a name shows its owner's address.** Amr called himself "Dina", and was shown hers, which is all that bug 1 needs. A stranger who had only joined did the same to put Amr's address on a finished page, though they couldn't see it themselves.
- **An admin can get round "another inspector has to do that".** Badr, made an admin while on duty, invited a second address as an inspector, and with it recorded a repair in his own shift.
- **A keeper who denies a fault is never named.** Badr marked the lamp good and Dina marked it faulty. It was disputed, and then inherited with nobody named.
- **A shared shift names everyone in it,** even Dina, who was put on duty and relieved at once.
- **A notice that both keepers overlook at the handover leaves "Waiting for repair",** with no repair.
- **Any posted keeper can hold up the relief** by beginning to take over and sealing a list. Only they or an inspector can call that off. A sealed list also never expires, and one was matched three days later.
- **Marks that a keeper is correcting are dropped if the other keeper saves first.** The page has the earlier marks, and no message says so.
- **A called-off list's note can still be read in the data folder.**

### What else I tried, and found right
- 4,200 random handovers, notices, cancellings, repairs, take-backs, reliefs, renames and kills on the built server. A separate model agreed on each fault's length, note, outcome and names, on what's waiting for repair, and on when an address is added.
- A stranger, a signed-out caller, a repeated save, someone else's repeat key, and numbers at the ends of their range. Eight renames at once, eight repairs at once, and both lists at once.
- Inviting an address again, and restarting with ADMIN_EMAIL set to a renamed admin, a keeper, an invited inspector and a new address.
- A ten-year book with 10,000 renames and 5,000 open notices. It starts in 0.4 s, and the first screen's and the Faults screen's replies took at most 0.12 s and 3 MB each.
- A data folder behind a link, and a second server on it, which is refused. A data file that's cut short is refused, or opens at an earlier point with a warning in the log.
- On the page: a rename under an open form or a half-marked list, a lost reply, a double press, equipment that changed while offline, a shared phone, and long and Arabic names on a phone. A 100-letter name is cut off in the bottom menu, which still shows its link.

## 2027-01-08, at e546088
This review looked where the one above didn't: at the keyboard, the browser's history, the tables, mail, upgrades and many crossings. It found three bugs, all on the page, and none on the server. The code hasn't changed, so the four bugs above are still open.

### Bugs, worst first
Each was seen in Chromium, against the built server. The crossing has the usual equipment, and Amr, Badr and Dina are posted.

**1. An arrow key on the checklist changes the mark of another item.**
- Input: everything was agreed good at handover 1. At handover 2, Dina saves everything as good. Badr, at a computer, clicks Good on all six items, ending with the telephone. He presses the Up arrow once, as if to scroll back, and clicks "Save my list".
- Right: the whistle is still good. An arrow key should move only among one item's three choices, since each item is marked separately, and a finished page can never be corrected.
- Seen: the key changed the whistle from Good to Missing, and the count still read "6 of 6 marked". Page 2 says for good that the whistle is disputed, and that Badr marked it missing. The changed mark does show on the form, if he looks before saving.
- Left does the same. Right, on an item's Missing, marks the next item Good, though nobody has looked at it. It happens under "Correct my list" too, where a red lamp went from Faulty to Missing.

**2. A keeper who leaves an unsaved list gets one mark back, and is told that the list was put back.**
- Input: on a phone, Dina marks all six items, with the red lamp and telephone faulty and the whistle missing. She writes "No dial tone" on the telephone. She taps the crossing's name to look at the hut, and then "Check the hut".
- Right: all of the list comes back, or none does, and any message is true. NOTES.md says only that a reload clears it.
- Seen: the page says "What you had typed here has been put back", but only the red lamp is marked, and the count is "1 of 6 marked". A second message quotes her note as maybe not saved. She isn't asked before leaving.
- With the browser's Back, or Back and then Forward, the same one mark returns. If she had written no note, there's no message at all.

**3. Searching a fault table misses what its rows say.**
- Input: the red lamp is an inherited fault, and the whistle is newly missing. The telephone is disputed, as "Amr: Faulty / Badr: Good". The inspector searches "Waiting for repair", or the Faults screen, for `Missing`, `Faulty`, `Inherited` or `Badr`.
- Right: each finds the rows that show that word under "Last report".
- Seen: each finds no row, and `مفقود` gives "لا توجد نتائج" in Arabic.
- A partial answer is more misleading. With a lamp that went missing after an earlier fault, and a whistle with a notice that it's missing, `Missing` lists just the lamp.

### For the owner to decide
I tried each of these. No rule forbids them, but they could hurt someone.
- **A mistaken repair blames the keeper on duty for good.** The lamp broke in Badr's shift, and a repair was recorded in Dina's. She at once raised the notice "Nobody came". After the handover it read "Began in shift 3, kept by Dina", and the repair could no longer be taken back.
- **The incoming keeper's note hides the outgoing keeper's** in the fault tables and on the Hut screen. "Same" hid "Cable cut at the pole". That's so even if the note is on a Good mark: Badr wrote "Glass cracked" and Dina "Works fine", and after the next handover the lamp read Faulty, "Works fine". NOTES.md doesn't say whose note is shown.
- **Enter in a note saves the whole list,** if every item is marked. When the other keeper had saved, that finished the handover with no question, before a second note could be written.
- **Withdrawing an item and adding it again wipes its fault.** A faulty telephone left "Waiting for repair" with no repair. At the next handover it had lasted 1 shift, and nobody was named.
- **Nobody is named for losing a faulty item.** The whistle went missing in Dina's shift, and the only name beside it is Badr's, for the earlier fault.
- **A keeper who's made an inspector on duty can put off their own handover.** Amr disabled both the other keepers before it began, and then nobody could take over.
- **An invitation can fail with no word to the inspector.** If the relay refuses the mail, the request succeeds, People says "invited", and only the server's log has the failure. Disabling and enabling someone who's invited also ends their link.
- **"Waiting for repair" comes after every crossing's card.** With 50 crossings, it's over four screens down on a computer.

### What else I tried, and found right
- Upgrades from three earlier releases (7b96550, 5d4f225 and f1d852e), each with 60 random handovers, repairs and a sealed list. Pages and faults read the same afterwards, also after renames and a restart. The sealed list went into the book, and a mailed link still worked.
- Mail through a local relay that refused, deferred or stalled on some addresses, which held up no others. A withdrawn or replaced link is refused, and a reset signs the person out.
- 1,300 crossings with 12 handovers each. The server started in 0.3 s, the inspector's first screen showed in 4.7 s, and a new notice reached it in 0.5 s.
- After signing out, neither Back nor a second tab showed a sealed list, and the next keeper got none of an unsaved one. An open screen is cleared when its keeper is disabled or taken off, or its inspector demoted.
- Saving a list while offline, correcting one on two devices, cancelling a correction, a note of 201 characters, and changing language halfway through a list.
- An open repair form while notices reorder the rows behind it, and odd page and handover numbers in the address.
- Seven screens in both languages, at 360 and 1,200 pixels wide, with Arabic names and 200-letter notes. None made the page scroll sideways.
