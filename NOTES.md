# Notes
There are no open questions. Each subject has its rules that must always hold, and then the others that neither SPEC.md nor README.md gives.

## People and their powers
Must always hold:
- A keeper sees only the crossings that they're posted to, so someone who has only joined sees none. An inspector sees every crossing, and an admin is an inspector who also gives out roles.
- Only an inspector opens a crossing, changes its sign or equipment, posts keepers, puts one on duty without a handover, or records a repair.
- Nobody uses an inspector's powers on a shift or a handover while they're part of it. One who has had the hut in the shift under way, or is taking it over, can change no more at that crossing than a keeper in their place could.

Other rules:
- An inspector who's part of a shift still sees everything, keeps their powers at other crossings, and is told that another inspector has to make the change. That lasts until the shift ends or, for one who was only taking over, until the handover is called off. During that shift's handover, they also can't disable, enable, rename or change the role of either of its keepers.
- Only a keeper who can sign in can be posted, put on duty, offered the hut or handed over to. If nobody can take over, the keeper on duty is told to ask the inspector.
- A keeper who's disabled or promoted stays posted until the inspector takes them off. If that happens to the incoming keeper during a handover, no list can be saved until it's undone, or the handover is called off.
- Inviting an address again, before its owner has joined, replaces the invitation's name and its link.

## Shifts and handovers
Must always hold:
- A shift ends only by a handover, and its page names everyone who had the hut during it and nobody else. Not even an inspector can renumber a shift, or drop a keeper from it.
- A handover is between the keeper on duty and one other keeper of that crossing. While it's under way, the hut's equipment and who is on duty can't be changed.
- An item is never renamed or deleted. A withdrawn one stays in the old pages of the book, and is never brought back.

Other rules:
- Shifts are numbered at each crossing, and handover 7 ends shift 7. There's no timetable.
- If the keeper on duty can't hand over, the inspector puts another on duty. It's still one shift, which the book marks as shared. Its new faults name all its keepers, even one who was put on duty by mistake, or who left before the item was repaired.
- Either of the two keepers may begin a handover, without the other's agreement. A crossing has one at a time.
- An inspector may call off an unfinished handover, and so may either keeper until the other has saved a list. Its list is thrown away unread.
- The keeper on duty, and one who is taking over, can't be taken off the crossing. A hut keeps at least one item.

## Lists
Must always hold:
- Each of the two keepers marks every item. Nobody can write a list for someone else, and a keeper can't throw away the other's.
- Marking one item never changes another's mark. An arrow key moves only among the three choices of the item that has the focus.
- Nobody else sees a keeper's list until both are saved, not even an inspector. An unsaved list never shows to anyone else, or in another handover.
- Once both lists are saved, they go into the book just as they were written, each with the time at which it was last saved, and nobody can change or remove that page. No time is guessed for a list that was saved before times were kept.

Other rules:
- A keeper may correct their own list until the other's is saved. A sealed list never expires.
- A handover is dated by its second list. A page that was written before lists had times shows only that date.
- An unsaved list or correction is as its keeper left it when they come back to it in that tab, with no message. It isn't stored on the device, so a reload or signing out clears it, as do Cancel and the end of its handover.
- If the list was corrected on another device meanwhile, the unsaved changes go on top of that. An unsaved first list is dropped once one has been sealed.

## Faults
Must always hold:
- A fault is new only if the item was agreed good at the previous handover, or has been repaired or replaced since. So nobody is blamed for a fault that they reported when they took over, unless it was repaired in between.
- Any other fault that both keepers agree on is inherited, and an item that they mark differently is disputed, even "faulty" against "missing".
- A fault keeps the date on which it was first reported, however many shifts inherit it.
- A faulty item that goes missing is still the same fault, and nobody is named for the loss.

Other rules:
- A fault has lasted one shift for each handover at which either keeper reported it. The shift that's under way isn't counted.
- A fault ends when it's repaired or replaced, when two keepers agree that the item is good, or when the item is withdrawn.
- An item that has just been added doesn't count as good until two keepers agree that it is, or it's repaired. So an agreed fault in it is inherited, as is every one at a crossing's first handover.
- A dispute stays on the inspector's list as any fault does, and is inherited if the next two keepers agree on the fault. The Hut screen and the fault tables say which keeper gave each mark.
- Wherever a fault's beginning is shown, take the unbroken run of its reports, ending with the one shown, in which either keeper marked the item missing. If that began after the fault's first report, the app says "Reported missing since handover 3", and that the beginning is the earlier fault's.
- If a fault is first reported while its item has open notices, "First noticed" follows its beginning, with the earliest one's time and keeper. That goes for a disputed or inherited fault too.
- The Hut screen and the fault tables show a fault's latest note, which is the incoming keeper's if both wrote one. If no handover has one, they show the note of the notice that gives its "First noticed", and never a later notice's. A page's marks show only their own notes.

## Notices
Must always hold:
- Every notice was raised by the keeper who then had the hut, and is never altered or lost. It ends up on its own shift's page, where neither it nor its ending ever changes.
- No notice changes how an item is sorted, a fault's date or whom it names. Only a recorded repair can.
- An item with an open notice is always waiting for repair.

Other rules:
- Only the keeper on duty, even one who has been promoted, raises or cancels a notice, and not during a handover. They may cancel any open one, whoever raised it. That's no repair.
- A notice says that an item in use is faulty or missing, with a note of up to 200 characters. An item may have several, and an open fault too.
- A notice is open until it's cancelled, its item is repaired or withdrawn, or its shift ends.
- Whoever sees a crossing sees its notices, and no mail is sent. A handover's page lists its shift's in order, each with how it ended, and shows those that were still open beside their item's marks. The Faults screen lists them all, newest first.
- Items with open notices head "Waiting for repair", in the order of their earliest open notices, even if the book has an older fault in one. Each is listed and counted once. "In dispute" and "Longest wait" come from the book alone.

## Repairs
Must always hold:
- A repair can't be recorded or taken back where that would change how a handover is sorted, once that handover has begun.

Other rules:
- A repair counts from when it's recorded, and closes the item's open fault and all its open notices. An item with an open notice can be repaired even if it has never been checked, or was repaired earlier in the shift.
- A repair may also be noted later on a fault that the keepers have since found good. That closes no notice, and belongs to the shift after the fault's last report.
- A repair is refused if another was recorded for the item after the inspector opened the form.
- Of an item's repairs in one shift, the Book shows the first, which is the one that ends a fault. Only the latest can be taken back, which reopens just what it closed. One that closed a notice is fixed for good once its shift ends.

## Names
Must always hold:
- A person's name is changed only by its owner, or by someone who may manage that account.
- Whatever names people take, a name on a record is what its author is called today, or has that author's own address beside it.
- Changing a name alters nobody's address, password, role, postings or duty, and neither opens nor loses a sealed list.

Other rules:
- Anyone who's signed in can change their own name, at any time and any number of times. An inspector or admin can change someone else's just when they could disable or enable them, even if that person is disabled or only invited. No mail is sent. A change is refused if the name has changed since its form was opened, until the person chooses which to keep.
- A person's name has 1 to 100 characters and no @. It needs a letter or digit that can be seen, and so does a crossing's. A crossing that was saved without one has to be given one at the next change to its name or place.
- Marks that steer the direction of text are accepted in a person's name and dropped, and no screen shows those in one that's already saved. A crossing's name and an item's label keep theirs.
- Two names are the same if they differ only in case, extra spaces or invisible marks. A space that one has and the other lacks makes them different, and so does a lookalike letter. A lookalike of @, such as the full-width ＠, is like any lookalike letter.
- Two crossings can't have the same name, nor two items in one hut, in either language. Two people can, and every screen that names either then adds that person's email address. Every account counts, even one that's only invited, disabled, or posted elsewhere or nowhere.
- A name that was saved with an @, or with no letter or digit that can be seen, always has its owner's real address after it. If nothing else of it is left to show, the address stands alone.
- A new name shows at once for who someone is today, and on whatever they do from then on. A page keeps the names that its keepers had when its second list was saved, and so do the faults that are read from it. A notice, its cancelling and a repair each keep the name of their own moment.
- A name on such a record has its address if its owner doesn't have that name today, even after an honest correction. It also has it if another account has that name today, or had it then. An account's first name counts from the start of the book, and a name that was corrected before an invitation was accepted doesn't count.

## Screens
- Times are Cairo's, whatever the device says.
- A search in a table of faults or notices finds the rows that show each of its words, or part of one, in the reader's language. That includes times, and the reason why a repair can't be recorded, but not buttons' labels.
