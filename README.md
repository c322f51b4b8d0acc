# The Keeper's Handover

The equipment book of an Egyptian level crossing, in English and Arabic. At each change of shift, the outgoing and incoming keepers separately mark every item as good, faulty or missing. The app compares the two lists and sorts each problem as new, inherited or disputed, so a fault is dated to one shift and never blamed on a later one. The inspector sees how many shifts each fault has lasted, and records its repair or replacement.

NOTES.md has the rules, and the questions that the brief left open.

## Starting it
It needs Stet, and Node 22.15 or later.

    ADMIN_EMAIL=you@example.com ADMIN_PASSWORD=… stet run --watch    # http://127.0.0.1:8081

1. Sign in as that admin, and add a crossing. It comes with two lamps, two flags, a whistle and a telephone.
2. Have two keepers create accounts, or invite them under People. With no mail settings, the mail is printed.
3. Under the crossing's Set-up, post them and put one on duty. Either can then begin a handover.

The admin can make other people inspectors or admins. Any admin can demote or disable another.

## What's proved
**Every change.** No mutation can break these, including one that's added later, and they're checked again on every change (src/state.stet):
- Each item is sorted just as the brief says. A fault is new only if the item was agreed good at the previous handover, or has been repaired since, and a lasting fault keeps its date.
- A finished handover is never changed or removed. It has the number and the two keepers of the handover that was under way, and names just those who had that shift.
- A shift ends only by a handover, whose incoming keeper has the next. Otherwise only an inspector can change who is on duty, and not during a handover. Even an inspector can't renumber a shift or drop a keeper from it.
- The hut isn't given to anyone who's disabled or promoted.
- A handover is begun by one of its own two keepers: the one on duty, and another who's posted there. Both stay posted, and only they or an inspector can end it.
- Only those two save lists, each their own, and each marks every item that's in use. A keeper can't throw away the other's list, and no list outlasts its handover. The first goes into the book exactly as it was sealed, and only by the other keeper's save.
- Only an inspector sets up a crossing. An item is never renamed, removed or brought back, a hut keeps at least one, and the equipment is fixed during a handover.
- Only an inspector changes a repair, which is of a reported fault and says who recorded it and when. It's fixed once the next handover begins, unless that handover is called off or finds the item good.
- Only an inspector can set someone else's name.

**The whole book.** However long it grows, a fault was reported at every handover since its date, with no repair in between, and is blamed on no later shift (src/blame.stet).

**What's saved and shown.**
- The marks and notes that are saved for a keeper are those that they sent, whether their list is the first or the second (src/lists.stet).
- The fault that's read from a handover has the right date and the right number of shifts. It names the keepers of the shift in which it began if it was new there, and otherwise nobody (src/faults.stet).

**Who sees what** (src/privacy.stet).
- The compiler checks that only two exports can open a sealed list, apart from the rules: `lists.mine` and `lists.save`. What either replies, and whether and why it refuses, doesn't depend on the marks or notes that someone else has sealed.
- The first screen lists just the crossings that a keeper is posted to, or all of them for an inspector. Each export by which a keeper reads or changes one crossing turns away a stranger, just as if that crossing didn't exist.

### Where the proofs stop
- They trust Stet's store and its sign-in, and say nothing of a call that panics. Two things are checked as a handover finishes, and would panic: that the sealed list is one of its two keepers', and that both lists cover the same items.
- They don't show that a fair request is accepted. That's tested.
- The proof about strangers names today's exports. A new one has to be added to it, though the access test finds it by itself.
- The proof about a sealed list doesn't cover timing, what a successful save might copy elsewhere, or code that compares a sealed list with a guess. The store's files aren't encrypted.
- The rules cover this build's changes. Of rows that an earlier release saved, a start checks each line's date and that it's new only where it may be, and refuses to go on otherwise.

## What's only tested
- That the server accepts just what NOTES.md allows, and writes the same book as a plain model, when handovers, reliefs, postings, call-offs, repairs and restarts come in any order (src/book.tests).
- That no reply from the whole server gives away a sealed list. A test plays the same handover with two different lists, and compares all that everyone else is sent, including their refused saves.
- Which handover a fault is read from, how it ended and which note it shows, and copying the book's pages into replies.
- That only an admin gives roles, that only a keeper who can sign in is posted, that two crossings or items can't share a name, and that an invitation can't rename a keeper.
- That each rule in src/state.stet refuses a bad change.
- Races, screens that are out of date, lost replies and crashes, and a year's book in the built server.
- Everything on the page. No native speaker has read the Arabic, and mail is in English only.

Run it all with `stet prove --thorough` and `stet test --thorough --scripts`. One script needs Python 3.

## The code
Start with src/sorting.stet, src/lists.stet and src/book.stet, which are a handover from end to end. src/access.stet says who may see what. The screens are in site/src/, and the Arabic is in site/catalogs/ar.json.

The page uses Stet's look, data_table, dialog, toasts, tabs, menus, tooltips, combobox, avatar and icons. Two parts that might have fitted were left:
- Keepers are posted with the plain combobox and not its MultiSelect, since each has a row with a duty and a menu of their own.
- The equipment is drawn here and not taken from icons, since a red lamp has to look different from a green one.

## Putting it online
Stet's pages are experimental, and `stet doc KNOWN.pages` lists their known bugs.

For a hosting service, run `stet release --verify --target x86_64-linux-gnu` and then `stet deploy docker`, which adds a Dockerfile and out/backup. Ship everything in out/, and give it these settings. `stet doc DEPLOY BACKUPS` has the rest.
- HOST=0.0.0.0 serves other machines, and PORT is 8080 by default. HOSTS lists the names that people call it by, separated by commas, such as notes.example.com or a router's nas.lan or nas.fritz.box. The server refuses any other, apart from an address or a local name such as localhost.
- STET_BEHIND_PROXY=https says that a proxy in front of it handles TLS. With no proxy, as on a local network, set it to `none`. Passwords and cookies then travel unencrypted.
- DATA is the folder that it saves in, which has to be on a disk that lasts. After the first start, set DATA_THERE=1, so that it won't start empty if that disk is missing. Back it up with `out/backup --from FOLDER --to NEW_FOLDER`, and never with cp.
- ADMIN_EMAIL and ADMIN_PASSWORD add an admin. Use an address that's yours, since its mail can reset the password. If no admin can sign in, a new address adds another.
- SMTP is the mail relay's HOST:PORT, and SMTP_LOGIN is user:password@HOST if it needs a login. MAIL_FROM is the sender's address, and SITE_URL is where a mail's links lead.
