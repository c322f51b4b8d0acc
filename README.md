# The Keeper's Handover

The equipment book of an Egyptian level crossing, in English and Arabic. At each change of shift, the outgoing and incoming keepers separately mark every item as good, faulty or missing. The app compares the two lists and sorts each problem as new, inherited or disputed, so a fault is dated to one shift and never blamed on a later one. The inspector sees how many shifts each fault has lasted, and records its repair or replacement.

Between handovers, the keeper on duty can report a fault at once by raising a notice. That puts the item at the head of the inspector's list, and changes nothing about how the next handover is sorted.

NOTES.md has the rules.

## Starting it
It needs Stet, and Node 22.15 or later.

    ADMIN_EMAIL=you@example.com ADMIN_PASSWORD=… stet run --watch    # http://127.0.0.1:8081

1. Sign in as that admin, and add a crossing. It comes with two lamps, two flags, a whistle and a telephone.
2. Have two keepers create accounts, or invite them under People. With no mail settings, the mail is printed.
3. Under the crossing's Set-up, post them and put one on duty. Either can then begin a handover.

The admin can make other people inspectors or admins. Any admin can demote or disable another.

Anyone can change their own name under "Your account", and the first admin should, before recording a repair as "Admin". Under People, an inspector can correct the name of anyone whom they could disable. What's already in the book keeps the name that it was written with, and has its owner's address beside it once they're called something else.

Two people with the same name are told apart by their addresses. That goes by how a name is spelled, apart from case, extra spaces and invisible marks. So lookalike letters, such as a Cyrillic а in "Bаdr", make a different name, and so does a space in one that the other lacks, as in "عبد الله" and "عبدالله". Neither has an address while its owner keeps it.

## What's proved
An admin counts as an inspector here. An inspector who has had a crossing's hut in the shift under way, or is taking it over, is *part of that shift*. They still see everything, but can change no more at that crossing than a keeper could.

**Every change** keeps these rules, even one that's added to the app later (src/state.stet):
- A fault that both keepers agree on is new if the item was agreed good at the previous handover, or has been repaired since. Otherwise it's inherited. Marks that differ are disputed.
- A handover is begun by one of its two keepers: the one on duty, and another who's posted there. Both stay posted, and only they or an inspector can end it.
- Each of the two saves their own list, and marks every item that's in use. The first list goes into the book just as it was sealed, and only when the other keeper saves.
- Only its author or an inspector can throw away a sealed list, and it's never carried over to another handover.
- A list has the time at which it was last saved, and its page has both lists' times. One that an earlier release sealed is given none.
- A finished handover is never changed or removed. It records its number, its two keepers, and just those who had the shift that it ended.
- A shift ends only by a handover, whose incoming keeper has the next. Only an inspector can put someone on duty without one, and not while one is under way. Nobody can renumber a shift or drop a keeper from it.
- The hut isn't given to anyone who's disabled or promoted.
- Only an inspector sets up a crossing. An item is never renamed, deleted or brought back once withdrawn. A hut keeps at least one, and its equipment is fixed during a handover.
- Only an inspector records or takes back a repair. It's of a reported fault or an open notice, and says who recorded it and when.
- Once the next handover begins, a repair can't be recorded or taken back, unless that handover is called off or finds the item good. One that closed a notice can't be taken back after its shift.
- A repair closes all its item's open notices, unless it's noted late for an earlier shift, when it closes none. Of an item's repairs in one shift, only the latest can be taken back, and that reopens just the notices that it closed.
- A notice is raised by the keeper on duty, with their account and the time, and is never altered or removed. Only an item that's in use has an open one.
- A notice is cancelled only by the keeper on duty, and says that it was repaired or withdrawn only if it was. Its ending can't change during its shift's handover, or afterwards.
- A name is changed only by its owner, by an admin, or by an inspector if it's a keeper's. Nobody who's part of a shift renames someone else who's in its handover.
- A person's new name has no @. It has a letter or digit that can be seen, and so does a crossing's. Which characters count as seen is only tested.
- A name that's replaced is kept for good, unless its owner was only invited. A page, a notice, a cancelling and a repair each record which names were in use when they were written.

**Dates and blame** (src/blame.stet, src/faults.stet).
- However long the book grows, a fault keeps the date of its first report, and is blamed on no later shift.
- A fault has lasted one shift for each handover from its first report to its latest. Finding the latest, and whether the fault is still open, are only tested.
- A fault names the keepers of the shift in which it was new. If it was never new, it names nobody.
- If a faulty item goes missing, "Reported missing since" gives the handover from which one keeper or both have marked it missing without a break. It's left out if that's also the fault's first report.

**Names** (src/account.stet, src/people.stet, src/renames.stet).
- "Change name" changes that one name, and keeps the old one. Addresses, passwords, roles, postings, duty, sealed lists and the book stay as they were. A refused change alters nothing. That the name saved is the one typed is only tested.
- Once someone has joined, no change of name alters what they were called at an earlier time. An address may still appear beside the old name, or go.
- A fault's keepers, "First noticed", and the notices on a page have the names of their own time. That a page's heading, the Book, a dispute and a fault's repair do too is only tested.
- Each of those names is what its author is called today, or has their own address beside it. When two names count as the same is only tested.
- A name that was saved with an @, or with nothing that can be seen, has its owner's address, both on a record and as their name today. That every screen shows it that way is only tested.
- An address that the app adds to a name is that person's own. That it's added for namesakes, and left out otherwise, is only tested. So is dropping the marks that steer the direction of text.

**Notices** (src/notices.stet, src/crossings.stet, src/reports.stet, src/faults.stet).
- Raising or cancelling one changes nothing but notices. The rules above for sorting, dates and blame don't read those.
- A notice is saved with the item, the condition and the note that the keeper sent.
- In the replies for the first screen and the hut, an item with an open notice is marked as waiting for repair. What else is on that list, its order and drawing it are only tested.
- A handover's page has all of its shift's notices and no others, each as it was raised and as it ended. Their order is only tested.
- "First noticed" is the earliest of the item's notices that were still open at the fault's first report, and is left out just when there was none.

**Lists** (src/lists.stet, src/privacy.stet).
- The marks and notes that are saved for a keeper are those that they sent.
- Only two requests can open a sealed list: reading your own list, and saving it. What someone else has sealed makes no difference to the reply to either, or to whether it's refused.

**Who sees a crossing** (src/privacy.stet).
- The first screen lists just the crossings that a keeper is posted to, or all of them for an inspector.
- A keeper who asks to read or change any other crossing is answered as if it didn't exist.

### Where the proofs stop
- They're about the server, and trust Stet's store and its sign-in. They don't show that a fair request is accepted, or that it never ends in an error.
- The proofs put a fault on the right account, but don't show that a reader can tell whose that is. A name that only looks like a colleague's, or has a lookalike of @ in it, gets its address once its owner gives it up, and not before.
- The proofs go by accounts, and one person can have two. An admin who's part of a shift can invite a second address of their own, and act as an inspector with that.
- The rule for who may rename someone is proved. That it's the same as Stet's rule for who may disable them is only tested.
- The screens read roles and addresses from profiles, which are copies of the accounts (src/profiles.stet). A profile is proved to be true when it's written. That it's kept up to date is only tested.
- What else an inspector may do to accounts during their own shift is only tested.
- Times come from the server's clock.
- A sealed list isn't hidden from whoever can read the server's files or backups. Those aren't encrypted, and can still hold a list that was thrown away.
- The proof about a sealed list doesn't cover how long a reply takes, or new code that copies a list elsewhere or compares it with a guess.
- The proof about other people's crossings covers today's requests. A new one has to be added to it, though the access test finds it by itself.
- Pages that an earlier release saved aren't proved. A new release checks their dates, and that a fault is new only where it may be, and won't start if they're wrong.

## What's only tested
- That the server accepts just what NOTES.md allows, and writes the same book as a plain model, when handovers, reliefs, postings, call-offs, notices, repairs, renames, promotions and restarts come in any order (src/book.tests).
- That no reply from the whole server gives away a sealed list. A test plays the same handover with two different lists, and compares all that everyone else is sent, including their refused saves.
- Finding each fault's latest report, how it ended, which note it shows and who disputed it, and copying the book's pages into replies.
- The Faults screen's list of notices, and the owner's seven cases for them (src/notice_cases.tests).
- The owner's cases for names (src/rename_cases.tests, src/disguise_cases.tests), and that three people who take and swap a few names, some of them disguises, never read the same on any record (src/renames.tests).
- That a book which an earlier release saved with such names opens, and that they can be changed (src/old_book.tests).
- That an arrow key stays within its item, and that an unsaved list comes back whole, and only to its keeper in its handover (src/checklist.tests).
- That a search of faults or notices finds just the rows that show each word (src/search.tests).
- That only an admin gives roles, that only a keeper who can sign in is posted, and that two crossings or items can't share a name.
- That the hut is offered to just those who can take it, and that every screen adds the addresses of two people with the same name.
- That each rule in src/state.stet refuses a bad change.
- Races, screens that are out of date, lost replies and crashes, and a year's book with 2,000 open notices and 2,000 renames in the built server.
- Everything on the page. No native speaker has read the Arabic, and mail is in English only.

Run it all with `stet prove --thorough` and `stet test --thorough --scripts`. One script needs Python 3, and the tests of arrow keys need Chromium.

## The code
Start with src/sorting.stet, src/lists.stet and src/book.stet, which are a handover from end to end. src/notices.stet and src/repairs.stet are what happens between two. src/access.stet says who may see what, and src/renames.stet how the book keeps its names. The screens are in site/src/, and the Arabic is in site/catalogs/ar.json.

The page uses Stet's look, data_table, dialog, toasts, tabs, menus, tooltips, combobox, avatar and icons. Two parts that might have fitted were left:
- Keepers are posted with the plain combobox and not its MultiSelect, since each has a row with a duty and a menu of their own.
- The equipment is drawn here and not taken from icons, since a red lamp has to look different from a green one.

## Putting it online
Stet's pages are experimental, and `stet doc KNOWN.pages` lists their known bugs.

For a hosting service, run `stet release --verify --target x86_64-linux-gnu` and then `stet deploy docker`, which adds a Dockerfile and out/backup. Ship everything in out/, and give it these settings. `stet doc DEPLOY BACKUPS` has the rest. Back up before you upgrade, since an earlier release may not open what a later one has saved.
- HOST=0.0.0.0 serves other machines, and PORT is 8080 by default. HOSTS lists the names that people call it by, separated by commas, such as notes.example.com or a router's nas.lan or nas.fritz.box. The server refuses any other, apart from an address or a local name such as localhost.
- STET_BEHIND_PROXY=https says that a proxy in front of it handles TLS. With no proxy, as on a local network, set it to `none`. Passwords and cookies then travel unencrypted.
- DATA is the folder that it saves in, which has to be on a disk that lasts. After the first start, set DATA_THERE=1, so that it won't start empty if that disk is missing. Back it up with `out/backup --from FOLDER --to NEW_FOLDER`, and never with cp.
- ADMIN_EMAIL and ADMIN_PASSWORD add an admin. Use an address that's yours, since its mail can reset the password. If no admin can sign in, a new address adds another.
- SMTP is the mail relay's HOST:PORT, and SMTP_LOGIN is user:password@HOST if it needs a login. MAIL_FROM is the sender's address, and SITE_URL is where a mail's links lead.
