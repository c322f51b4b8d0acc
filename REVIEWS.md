# Reviews

## 2027-01-08, at 2ccba4b
Four bugs, all in names. With the first three, a keeper can put a fault of their own shift on a colleague, or on nobody, and nothing can correct the page. I found none in sorting, dates, repairs, notices or sealed lists.

### Bugs, worst first
Each begins with a new crossing. Amr, Badr and Dina are posted, and Amr is on duty. Each address is the name at example.com. The first three were done with the form under "Your account", and read on the inspector's screens.

**1. A keeper can sign the book with a colleague's name and address.**
- Input: Amr hands over to Dina, with everything good. She changes her name to `Badr (Badr@example.com)`. She hands over to Amr, and both mark the whistle faulty. She changes her name back to "Dina".
- Right: the name is refused, or the book shows that this wasn't Badr. It was Dina's shift, and NOTES.md says that a page names those who had the hut "and nobody else". An address is how the app says which person is meant.
- Seen: the Hut screen and page 2 say "Began in shift 2, kept by Badr (Badr@example.com)". The page is headed "Badr (Badr@example.com) handed over to Amr", and Dina is nowhere on it. Badr never had the hut.
- In a second run, Badr kept shift 2 and Dina kept shift 3 under that name, and she then took the name "Badr". Both shifts' faults read "kept by Badr (Badr@example.com)", and so did the outgoing keeper of both rows in the Book. README.md said that no two people read the same, whatever names they take.

**2. One invisible mark makes a name read as a colleague's, with no address.**
- Input: Amr hands over to Badr, with everything good. Badr pastes in the name U+202E (right-to-left override) followed by `rmA`. He hands over to Dina, and both mark the red lamp faulty. He changes his name back to "Badr".
- Right: the name is refused, or it doesn't read as Amr's, or it has Badr's address. It was Badr's shift, and NOTES.md has namesakes told apart in spite of invisible marks.
- Seen, in Chromium: the Hut screen and page 2 say "Began in shift 2, kept by Amr", and Badr's mark is under "Amr". Two lines of the page's heading also run backwards, as in "MA 00:11 ,7202 ,1 raM no tsil rieht devas Amr".

**3. A name that shows as nothing is accepted.**
- Input: Dina has a shift that began with the whistle agreed good, and her name is changed to U+200F (right-to-left mark) alone. She hands over to Amr, and both mark the whistle faulty. She changes her name back.
- Right: it's refused with a reason, as three spaces and U+200B are. NOTES.md says that a name isn't blank, and that invisible marks don't count.
- Seen, in Chromium: the fault says "Began in shift 3, kept by", and no more. A page that she's on has a mark with no name over it. The server also accepts U+3164, U+2800 or U+0000 as a whole name, and U+200F as a crossing's.

**4. Names that differ only by a space aren't namesakes.**
- Input: Badr is called `عبد الله` and Dina `عبدالله`, the two usual ways to type Abdullah.
- Right: each has their address. NOTES.md says that spacing doesn't make a name different.
- Seen: Amr's buttons are "سلّم إلى عبد الله" and "سلّم إلى عبدالله", and neither they nor the book has an address. A crossing "MitGhamr" can also be opened beside "Mit Ghamr". Extra spaces are ignored, and if that's all that the owner means, it's NOTES.md that should change.

### For the owner to decide
I tried each of these. They follow README.md and NOTES.md, but could hurt someone.
- **Any name will do for one handover.** Badr sealed his list, the inspector renamed him "Hassan", and his name was changed back once the page was written. The fault names "Hassan" for good, and no screen says who that was, or who renamed him. This is the open question in NOTES.md, and it will outlast fixes for bugs 1 to 3.
- **Lookalike letters make a different name.** "Аmr" with a Cyrillic А gets no address beside "Amr". Nor does "کریم" in Persian letters beside "كريم", or the everyday "احمد" beside "أحمد".
- **Taking a name shows its owner's address.** Amr called himself "Dina", and was shown hers, which is all that bug 1 needs. A stranger who had only joined did the same to put Amr's address on a finished page, though they couldn't see it themselves.
- **An admin can get round "another inspector has to do that".** Badr, made an admin while on duty, invited a second address as an inspector, and with it recorded a repair in his own shift.
- **A keeper who denies a fault is never named.** Badr marked the lamp good and Dina marked it faulty. It was disputed, and then inherited with nobody named.
- **A shared shift names everyone in it,** even Dina, who was put on duty and relieved at once.
- **A notice that both keepers overlook at the handover leaves "Waiting for repair",** with no repair.
- **Any posted keeper can hold up the relief** by beginning to take over and sealing a list. Only they or an inspector can call that off. A sealed list also never expires, and one was matched three days later.
- **Marks that a keeper is correcting are dropped if the other keeper saves first.** The page has the earlier marks, and no message says so.
- **A called-off list's note can still be read in the data folder.**

### What else I tried, and found right
- 4,200 random handovers, notices, cancellings, repairs, take-backs, reliefs, renames and kills on the built server. A separate model agreed on each fault's length, note, outcome and names, on what's waiting for repair, and on when an address is added.
- A stranger, a signed-out caller, a repeated save, someone else's repeat key, and numbers at the ends of their range. Eight renames at once, eight repairs at once, and both lists at once.
- Inviting an address again, and restarting with ADMIN_EMAIL set to a renamed admin, a keeper, an invited inspector and a new address.
- A ten-year book with 10,000 renames and 5,000 open notices. It starts in 0.4 s, and the first screen's and the Faults screen's replies took at most 0.12 s and 3 MB each.
- A data folder behind a link, and a second server on it, which is refused. A data file that's cut short is refused, or opens at an earlier point with a warning in the log.
- On the page: a rename under an open form or a half-marked list, a lost reply, a double press, equipment that changed while offline, a shared phone, and long and Arabic names on a phone. A 100-letter name is cut off in the bottom menu, which still shows its link.
