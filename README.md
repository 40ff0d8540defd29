# Under the New Street

Under the New Street is a web app for the engineers who lay a new town's water, sewer, power and telephone lines. Each of them places their own pipes or cables in a street's cross-section. The app draws the section to scale, sizes each trench, says who has to dig first, and proposes a timetable.

It also shows each clash to both of the engineers whose lines it's between. Two lines clash if they're too close, if one's trench would uncover the other, or if their trenches would be open together with too little ground between them. A clash is a warning, and doesn't stop a line from being saved or recorded as laid. The two engineers can settle it in the street's diary.

The chief engineer adds the streets, sets the gaps and gives everyone their role. An observer, such as a contractor, can read all of the streets and print their sheets. Anyone may create an account, but sees nothing until they have a role. [NOTES.md](NOTES.md) has all the rules.

## From an empty town to a clash

With Stet installed, start the app from this folder:

    ADMIN_EMAIL=chief@example.com ADMIN_PASSWORD='a long password' stet run

1. Open http://127.0.0.1:8080, and sign in with that address and password. You're now the chief.
2. Press **Add a street**. Enter the name Nile Street, a width of 12 and a sidewalk of 2, choose **Firm gravel**, and press **Add**.
3. Under **People**, invite Omar at omar@example.com as a sewer engineer, and Salma at salma@example.com as a telephone engineer. Their invitations are printed in the terminal. Sign out, open the link in each, and set a password.
4. Sign in as Omar, open Nile Street, and press **Place a line**. The form starts with a sewer that's 6 m from the left boundary, 2.5 m deep and due today. Press **Save**, and it becomes S1.
5. Sign in as Salma, and place a line in the same street. Hers starts as a duct that's 0.6 m deep and due today. Change its position to 7. The form warns her of a clash, but save it anyway, as T1.
6. Under **Clashes**, Salma and Omar now both read:

   > S1's trench would uncover T1

7. As Salma, open Nile Street, select T1, and press **Move or edit**. The form suggests ways to clear the clash. Press **Lay it on**, which has tomorrow's date, and then **Save**.

The street now says "Nothing clashes in this street." to both of them, and **Who digs first** has S1 and then T1.

The gaps and trench figures that a new town starts with are from no code of practice. Before you plan a real street, have the chief save your own under **Standards**.

## What's proved

Stet's prover shows that these hold for every input, and not just for the ones that we tried.

- **Your lines are yours.** Only a line's own engineer places it, edits it, removes it or records it as laid. The chief can hand it to another engineer of its service, and can confirm or correct the day that it was laid. Only the chief changes the streets and the standards.
- **A line stays where it was put.** A line that the server accepts is inside its street, and at the position that was sent, even if the left boundary has moved since. A change of width moves no line in the ground. A laid line is never moved, resized, removed or made a plan again.
- **The record is kept.** No line is recorded as laid on a day that hasn't come. A street's diary is only added to, under the writer's own account. It gains an entry whenever the chief changes the width or settles a day.
- **No clash is missed, and none is made up.** The checks agree with definitions of a gap, a trench and a day of work that are written apart from the code. Gaps are rounded down to a centimeter, and trenches are rounded up.
- **Both engineers are told.** The server sends each engineer every clash of their own lines, in every street. If a trench passes through a line that was already recorded as laid, no day that its engineer types can hide that without the chief.
- **The digging order is safe.** No trench in it passes through a line that had an earlier turn. A planned line is only stuck, with no turn, if it's in another stuck line's trench.
- **A suggestion clears the line's clashes,** since each is checked before it's offered. It changes just the one thing that it names, and a suggested date never needs work to have begun before today.
- **The timetable's dates work together.** Two lines that are both at their proposed dates are neither dug out of turn nor open together, and taking one date changes no other. A line can still clash with one that's too close, laid, stuck or not yet at its proposed date.
- **Someone who has joined and has no role learns nothing of the town** from any of today's calls on streets, lines, standards or diaries.

The proofs take an engineer's word for where a line is and how it's dug, and the chief's for a day. They go by today's gaps, trench figures and ground, so changing those can end a clash, even between laid lines. They trust Stet's store and its sign-in, and say nothing of a call that crashes or never ends. Data that another release saved is only checked for its lines being inside their streets.

## What's only tested

- The proofs stop at what the server and the checks work out. What a screen or a printout shows is only tested, and so is what a form sends, and how the server reads it. The drawing's colors were only checked by eye.
- Tests alone show that a change that's allowed is accepted and saved in full, and that its diary entry or a refusal has the right words.
- They also show that a suggestion is found and is the nearest, that the street's finish is right, that today is Cairo's, and which street names count as the same.
- A visitor sees nothing of the town, only the chief sees email addresses, and only the chief gives roles or sets another's name. These are tested, and the last is also checked as each change is saved.
- Tests try people acting at once, screens that are out of date, lost replies, crashes, and a town of 300 full streets.

## A limit on old pages and scripts

A street's left boundary can move, so the page sends each position with its boundary. For example, `"4.00 (+2.00 on the left)"` was measured when the street had gained 2 m there since it was added. A script, or a page from an earlier release, may send a bare number instead.

While the left boundary isn't where it began, a bare number is refused, with a word to reload the page. Whenever it is where it began, a bare number is accepted, even if the boundary has moved and come back. So one that was typed while the boundary was elsewhere can be saved in the wrong place.

## The code

The geometry and the checks are in share/, and the server and the page both run them. Start at section.stet. The server is in src/, with its data in state.stet, the rules on that data in rules/, and who may do what in access.stet. The page is in site/src/. A file whose name ends in _proofs.stet has only proofs, and never runs.

While you work on the page, `stet run --watch` serves it at port 8081, so change the 8080 in a printed link to that. To check a change, run `stet prove --thorough` and then `stet test --thorough --scripts`. The tests need Node 22.15 or later, Python 3 and Chromium.

The page uses Stet's look, data tables, zoomable picture, drafts, dialogs, menus, toasts and tooltips. It leaves out tabs and panes, so that a street reads and prints as one sheet; sortable, since the digging order is worked out and not chosen; combobox, since each list to pick from is short; and shortcuts, since the only keys are the arrows on a line's handle. The chart of gaps is a form, and not a data table. Nor is the timetable one, since its order is worked out and its bars share one calendar.

## Putting it online
Stet's pages are experimental, and `stet doc KNOWN.pages` lists their known bugs.

For a hosting service, run `stet release --verify --target x86_64-linux-gnu` and then `stet deploy docker`, which adds a Dockerfile and out/backup. Ship everything in out/, and give it these settings. `stet doc DEPLOY BACKUPS` has the rest.
- HOST=0.0.0.0 serves other machines, and PORT is 8080 by default. HOSTS lists the names that people call it by, separated by commas, such as notes.example.com or a router's nas.lan or nas.fritz.box. The server refuses any other, apart from an address or a local name such as localhost.
- STET_BEHIND_PROXY=https says that a proxy in front of it handles TLS. With no proxy, as on a local network, set it to `none`. Passwords and cookies then travel unencrypted.
- DATA is the folder that it saves in, which has to be on a disk that lasts. After the first start, set DATA_THERE=1, so that it won't start empty if that disk is missing. Back it up with `out/backup --from FOLDER --to NEW_FOLDER`, and never with cp.
- ADMIN_EMAIL and ADMIN_PASSWORD add the chief engineer. Use an address that's yours, since its mail can reset the password. If no chief can sign in, a new address adds another.
- SMTP is the mail relay's HOST:PORT, and SMTP_LOGIN is user:password@HOST if it needs a login. MAIL_FROM is the sender's address, and SITE_URL is where a mail's links lead.
