# The Keeper's Handover

The equipment book of an Egyptian level crossing, in English and Arabic. At each change of shift, the outgoing and incoming keepers separately mark every item as good, faulty or missing. The app compares the two lists and sorts each problem as new, inherited or disputed, so a fault is dated to one shift and never blamed on a later one. The inspector sees how many shifts each fault has lasted, and records its repair or replacement.

NOTES.md has the rules, and the questions that the brief left open.

## Starting it
It needs Stet, and Node 22.15 or later.

    ADMIN_EMAIL=you@example.com ADMIN_PASSWORD=… stet run --watch    # http://127.0.0.1:8081

1. Sign in as that admin, and add a crossing. It comes with two lamps, two flags, a whistle and a telephone.
2. Have two keepers create accounts, or invite them under People. With no mail settings, the mail is printed.
3. Under the crossing's Set-up, post them and put one on duty. Either can then begin a handover.

The admin can make other people inspectors or admins. Any admin can demote or disable another.

## What's proved
`stet prove` shows that no mutation can break these, and they're checked again on every change (src/state.stet):
- A fault is new only if the item was agreed good at the previous handover, or has been repaired since.
- A finished handover is never changed or removed.
- A handover is begun by one of its own two keepers: the one on duty, and another who's posted there. Without one, only an inspector can change who is on duty.
- Only those two save lists, each their own, and a keeper can't throw away the other's. The first list goes into the book exactly as it was sealed, and only by the other keeper's save.
- Only an inspector sets up a crossing or changes a repair. A repair is fixed once the next handover begins, unless that handover is called off or finds the item good.

That the sealed list is one of those two keepers', and that both lists cover the same items, is checked each time that a handover is finished.

Given two marks and an item's past, it's also proved that the item is sorted just as the brief says, that neither keeper can hide the other's report, and that a lasting fault keeps its date (src/sorting.stet).

The compiler checks that only three functions can open a sealed list: the one that reads it for its author, the one that writes it into the book, and the rule that checks that copy.

## What's only tested
- That no reply gives away a sealed list. A test plays the same handover with two different lists, and compares all that everyone else is sent.
- That keepers see only their own crossings, and that what people may do does work.
- Turning a keeper's form into a list, and finding the date that a lasting fault is to keep.
- How many shifts a fault has lasted, how it ended and whose name is shown, which are compared with a plain model.
- Races, screens that are out of date, lost replies and crashes, and a year's book in the built server.
- Everything on the page. No native speaker has read the Arabic, and mail is in English only.

Run it all with `stet prove --thorough` and `stet test --thorough --scripts`. One script needs Python 3.

## The code
Start with src/sorting.stet, src/lists.stet and src/book.stet, which are a handover from end to end. src/access.stet says who may see what. The screens are in site/src/, and the Arabic is in site/catalogs/ar.json.

The page uses Stet's look, data_table, dialog, toasts, tabs, menus, tooltips, combobox, avatar and icons. Two parts that might have fitted were left:
- Keepers are posted with the plain combobox and not its MultiSelect, since each has a row with a duty and a menu of their own.
- The equipment is drawn here and not taken from icons, since a red lamp has to look different from a green one.

## Putting it online
Stet's pages are experimental, and `stet doc KNOWN.pages` lists their known bugs.

For a hosting service, run `stet release --verify --target x86_64-linux-gnu` and then `stet deploy docker`, which adds a Dockerfile and out/backup. Ship everything in out/, and give it these settings. `stet doc DEPLOY BACKUPS` has the rest.
- HOST=0.0.0.0 serves other machines, and PORT is 8080 by default. HOSTS lists the names that people call it by, separated by commas, such as notes.example.com or a router's nas.lan or nas.fritz.box. The server refuses any other, apart from an address or a local name such as localhost.
- STET_BEHIND_PROXY=https says that a proxy in front of it handles TLS. With no proxy, as on a local network, set it to `none`. Passwords and cookies then travel unencrypted.
- DATA is the folder that it saves in, which has to be on a disk that lasts. After the first start, set DATA_THERE=1, so that it won't start empty if that disk is missing. Back it up with `out/backup --from FOLDER --to NEW_FOLDER`, and never with cp.
- ADMIN_EMAIL and ADMIN_PASSWORD add an admin. Use an address that's yours, since its mail can reset the password. If no admin can sign in, a new address adds another.
- SMTP is the mail relay's HOST:PORT, and SMTP_LOGIN is user:password@HOST if it needs a login. MAIL_FROM is the sender's address, and SITE_URL is where a mail's links lead.
