# The Keeper's Handover

This is the equipment book of an Egyptian level crossing, in English and Arabic. Its keepers share lamps, flags, a whistle and a telephone, and the book settles in whose shift one of those went wrong.

At each change of shift, the outgoing and incoming keepers separately mark every item as good, faulty or missing. The app compares the two lists and sorts each problem as new, inherited or disputed, so a fault is dated to one shift and never blamed on a later one. The inspector sees how many shifts each fault has lasted, and records its repair or replacement. Between handovers, the keeper on duty can report a fault at once by raising a notice.

NOTES.md has the rules in full.

## From an empty book to a repair
You need Stet, and Node 22.15 or later. Run this in the project's folder, and open http://127.0.0.1:8081 once it has started.

    ADMIN_EMAIL=admin@example.com ADMIN_PASSWORD=try-the-keepers-book stet run --watch

You'll play three people in one browser, so sign out before you sign in as the next.

1. Choose "Create an account", and join as Amr, with amr@example.com and the same password as above. The code that it asks for is printed in the terminal, in place of a mail. Then do the same for Badr, with badr@example.com.
2. Sign in as admin@example.com, who is also an inspector. Choose "Add a crossing", name it Mit Ghamr, and choose "Open its book". It comes with two lamps, two flags, a whistle and a telephone.
3. Under "Post a keeper", pick Amr and then Badr. Choose "Put on duty" beside Amr.
4. Sign in as Amr, and choose "Hand over to Badr". Mark all six items Good, and choose "Save my list". Sign in as Badr, choose "Check the hut", and save the same marks. That finishes handover 1, and Badr is on duty.
5. Still as Badr, go to Crossings and choose "Hand over to Amr". Mark the telephone Faulty and the rest Good, and save the list. Sign in as Amr, choose "Check the hut", and save the same marks. The page lists the telephone as New, and says "Began in shift 2, kept by Badr".
6. Sign in as the admin. The telephone is under "Waiting for repair", and has lasted 1 shift. Choose "Record a repair", "It was repaired" and "Record it". No fault is open now, and the crossing's Faults screen shows the telephone as Repaired.

The book is saved in the folder data, so remove that to begin again. In a real book, the first admin should change their name from "Admin" under "Your account", since a record keeps the name that it was written with. Under People, an admin can invite others and make them inspectors or admins.

## What's proved
These hold for every change that the server can make, even one that's added later (src/rules/). An admin counts as an inspector here.

- **Sorting.** A fault that both keepers agree on is new if the item was agreed good at the previous handover, or has been repaired since, and is otherwise inherited. Marks that differ are disputed. However long the book grows, a fault keeps the date of its first report, and is blamed on no later shift.
- **Handovers.** A shift ends only by a handover, between the keeper on duty and another who's posted there. Each saves their own list, which marks every item in use, and only its author or an inspector can throw one away. The first list goes into the book just as it was sealed, and a finished page is never changed or removed.
- **An inspector's powers.** Only an inspector sets up a crossing, puts a keeper on duty without a handover, or records or takes back a repair. One who has had that hut in the shift under way, or is taking it over, can do none of those there.
- **Repairs.** A repair is of a reported fault or an open notice, and says who recorded it and when. Once its shift's handover begins, it can't be recorded or taken back, unless that handover is called off or finds the item good.
- **Notices.** A notice is raised by the keeper on duty, and is never altered or removed. Its ending says what happened to it, and can't change during its shift's handover or afterwards.
- **Names.** A name is changed only by its owner or by someone who may manage them, and a new one has no @. The one that it replaces is kept, unless its owner was only invited.

These are proved of today's requests.

- **Sealed lists.** The marks that are saved are those that the keeper sent. Only two requests can open a sealed list, which are reading your own and saving it. What someone else has sealed makes no difference to the reply to either.
- **Strangers.** The first screen lists just a keeper's own crossings. A keeper's request about any other is answered as if that crossing didn't exist.
- **Faults.** A fault has lasted one shift for each handover from its first report to its latest. It names the keepers of the shift in which it was new, or nobody if it never was. "Reported missing since" and "First noticed" are as NOTES.md defines them.
- **Notices.** Raising or cancelling one changes nothing but notices. An item with an open notice is marked as waiting for repair, and a page has all of its shift's notices and no others.
- **Names.** "Change name" changes nothing but that name. A fault's keepers, "First noticed" and the notices on a page have the names of their own time. Each of those is what its owner is called today, or has their own address beside it.

### Where the proofs stop
- They're about the server. They trust Stet's store, its sign-in and the server's clock, and don't show that a fair request is accepted, or that it never ends in an error.
- They go by accounts, and one person can have two. An admin who's part of a shift can invite a second address of their own, and act as an inspector with that.
- They put a fault on the right account, but don't show that a reader can tell whose that is. A name that only looks like a colleague's, or has a lookalike of @ in it, gets its address once its owner gives it up, and not before.
- A sealed list isn't hidden from whoever can read the server's files or backups. Those aren't encrypted, and can still hold a list that was thrown away. Nor does its proof cover how long a reply takes, or new code that copies a list or compares it with a guess.
- A new request has to be added to the proof about strangers by hand, though the access test finds it by itself.
- Pages that an earlier release saved aren't proved. A new release checks their dates, and that a fault is new only where it may be, and won't start if they're wrong.

## What's only tested
- **That fair requests work.** The server has to accept just what a plain model of NOTES.md does, and write the same book, whatever order the requests and restarts come in (src/book.tests). Each rule also has to refuse a bad change (src/state.tests).
- **Reading the book.** The tests cover finding a fault's latest report, how it ended, its note and who disputed it. They also cover what else is waiting for repair, the order of every list, and copying pages and notices into the other replies.
- **The rest of names.** That means which characters can be seen, when two names are the same, that namesakes get their addresses, and that direction marks are dropped. It also means that the name saved is the one typed, and that a page's heading, the Book, a dispute and a fault's repair keep their old names.
- **Accounts.** The tests cover who gives roles, who can be posted or offered the hut, and what an inspector may do to accounts during their own shift. They check that renaming someone takes the same rank as disabling them, and that the copy of each account which the screens read is kept up to date.
- **The whole server.** No reply may give away a sealed list. There are also tests of races, lost replies, crashes, a book that an earlier release saved, and a year's book with 2,000 open notices and 2,000 renames.
- **Everything on the page,** including the example above, search, the arrow keys and unsaved lists. No native speaker has read the Arabic, and mail is in English only.

Run it all with `stet prove --thorough` and `stet test --thorough --scripts`. One script needs Python 3, and a few of the checklist's tests need Chromium.

## The code
Start with src/sorting.stet, src/lists.stet and src/book.stet, which are a handover from end to end. src/notices.stet and src/repairs.stet are what happens between two. src/access.stet says who may see what, and src/names.stet what each person is called. Each subject's tests are in the .tests file of that name, and what they share is in src/helpers.tests. The screens are in site/src/, and the Arabic is in site/catalogs/ar.json.

The page uses Stet's look, data_table, dialog, toasts, tabs, menus, tooltips, combobox, avatar and icons. Two parts that might have fitted were left:
- Keepers are posted with the plain combobox and not its MultiSelect, since each has a row with a duty and a menu of their own.
- The equipment is drawn here and not taken from icons, since a red lamp has to look different from a green one.

## Putting it online
Stet's pages are experimental, and `stet doc KNOWN.pages` lists their known bugs.

For a hosting service, run `stet release --verify --target x86_64-linux-gnu` and then `stet deploy docker`, which adds a Dockerfile and out/backup. Ship everything in out/, and give it these settings. `stet doc DEPLOY BACKUPS` has the rest. Back up before you upgrade, since an earlier release may not open what a later one has saved.
- HOST=0.0.0.0 serves other machines, and PORT is 8080 by default. HOSTS lists the names that people call it by, separated by commas, such as notes.example.com or a router's nas.lan or nas.fritz.box. The server refuses any other, apart from an address or a local name such as localhost.
- STET_BEHIND_PROXY=https says that a proxy in front of it handles TLS. With no proxy, as on a local network, set it to `none`. Passwords and cookies then travel unencrypted.
- DATA is the folder that it saves in, which has to be on a disk that lasts. After the first start, set DATA_THERE=1, so that it won't start empty if that disk is missing. Back it up with `out/backup --from FOLDER --to NEW_FOLDER`, and never with cp.
- ADMIN_EMAIL and ADMIN_PASSWORD add an admin. Use an address that's yours, since its mail can reset the password. If no admin can sign in, a new address adds another.
- SMTP is the mail relay's HOST:PORT, and SMTP_LOGIN is user:password@HOST if it needs a login. MAIL_FROM is the sender's address, and SITE_URL is where a mail's links lead.
