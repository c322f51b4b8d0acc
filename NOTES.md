# Notes

## Open questions
The brief leaves these open. Each says what the app does today.

- **Is an item that was faulty, and is now missing, a new fault?** Not here. It wasn't agreed good, so it's the same fault, inherited. The book shows when it went missing, but the list of faults says "Missing" beside the keeper in whose shift it first broke.
- **Does an item that the inspector has just added count as good?** Not here. Until two keepers have agreed that it's good, or it has been repaired, a fault in it is inherited. So is every agreed fault at a crossing's first handover.
- **Is "faulty" against "missing" a dispute?** Yes. Any two marks that differ are.
- **Who settles a dispute?** Nobody rules on it. It stays on the inspector's list until the item is repaired or agreed good. If the next two keepers agree on the fault, it's inherited. So a keeper who always marks everything good is never blamed.
- **What if the keeper on duty can't hand over?** The inspector puts another on duty. It's still one shift, which the book marks as shared, so a new fault is dated to it without saying which keeper had the hut. It names them all, even one who was put on duty by mistake, or who left before the item was repaired.
- **Should a sealed list expire?** It doesn't. The other keeper can save days later, and the book shows only that second time.
- **Should the keeper on duty have to agree to a handover?** Not here. Any keeper of the crossing can begin to take over and seal a list, and then nobody else can take over until an inspector calls it off.
- **May someone who's promoted while on duty act as inspector of their own shift?** Here they may. They can call off their own handover, which throws away the other's list, and change the repairs that their shift is judged by.
- **How are two keepers with one name told apart?** Only under People, and as they're being posted. The book and the handover buttons show just the name, and nobody can change a name once its owner has joined.

## Rules that must always hold
Who may see and do what:
- A keeper sees only the crossings that they're posted to. Someone who has only joined sees none.
- An inspector sees every crossing. Only an inspector opens a crossing, changes its equipment, posts keepers, puts one on duty without a handover, or records a repair.
- An admin is an inspector who also gives out roles.

Handovers:
- A handover is between the keeper on duty and one other keeper of that crossing.
- Each of the two marks every item, and nobody can write a list for someone else.
- Nobody sees a keeper's list until both are saved, not even an inspector.
- Once both lists are saved, the handover goes into the book just as they were written, and nobody can change or remove it.
- A keeper can't throw away the other keeper's list.
- A shift ends only by a handover, and its page names everyone who had the hut during it and nobody else. Not even an inspector can renumber a shift, or drop a keeper from it.
- During a handover, the hut's equipment and who is on duty can't be changed.
- An item is never renamed or deleted. A withdrawn one stays in the old pages of the book, and is never brought back.

Faults:
- A fault is new only if the item was agreed good at the previous handover, or has been repaired or replaced since.
- Any other fault that both keepers agree on is inherited, and an item that they mark differently is disputed.
- Nobody is blamed for a fault that they reported when they took over, unless it was repaired in between.
- A fault keeps the date on which it was first reported, however many shifts inherit it.
- A repair can't be recorded or taken back where that would change how a handover is sorted, once that handover has begun.

## Other rules
- Shifts are numbered at each crossing, and handover 7 ends shift 7. There's no timetable.
- A fault has lasted one shift for each handover at which either keeper reported it. The shift that's under way isn't counted.
- A fault ends when it's repaired or replaced, when two keepers agree that the item is good, or when the item is withdrawn.
- Either of the two keepers may begin a handover. A crossing has one at a time.
- A keeper may correct their own list until the other's is saved.
- An inspector may call off an unfinished handover, and so may either keeper until the other has saved a list. Its list is thrown away unread.
- The keeper on duty, and one who is taking over, can't be taken off the crossing.
- A repair counts from when it's recorded. One may also be noted later on a fault that the keepers have since found good.
- Only a keeper who can sign in can be posted, put on duty or handed over to. One who is disabled or promoted stays posted until the inspector takes them off. If that happens to the incoming keeper during a handover, no list can be saved until it's undone, or the handover is called off.
- Two crossings can't share a name, nor two items in one hut, in either language. Case, spacing and invisible marks don't make a name different. A hut keeps at least one item.
- A list that hasn't been saved isn't stored on the device, so a reload clears it.
- Times are Cairo's, whatever the device says.
