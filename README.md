# Under the New Street

A web app in which a new town's water, sewer, power and telephone engineers share each street's cross-section. It draws the section to scale, sizes each trench, marks the lines that are too close or would be uncovered and the trenches that would be open together, says who has to dig first, and proposes a timetable.

- **Engineers** type or drag their own lines into place. They see any clash before they save, with a date, a shored trench or a position that would clear it, if one is found. A clash doesn't stop a line from being saved or recorded as laid. Each is put to both of its engineers, who can settle it in the street's diary. Each takes the timetable's date for their own line with one press.
- **The chief engineer** adds the streets, changes their widths on either side, sets the gaps and the trench figures, and gives roles. They also confirm or correct the day that a line was laid, and hand over the lines of anyone who has left.
- **Observers,** such as a contractor, can read it all, and print all but the diaries. A street's sheet says which trenches are shored.

[NOTES.md](NOTES.md) has the rules.

**A limit on old pages and scripts.** The page sends each position with its boundary, as in `"4.00 (+2.00 on the left)"`, which gives what the street had then gained there since it was added. A page from an earlier release may send a bare number. While a street's left boundary isn't where it began, placing or editing a line by one is refused, with a word to reload the page. Whenever the boundary is where it began, even if it has moved and come back, a bare number is accepted.

## Starting it

    ADMIN_EMAIL=you@example.com ADMIN_PASSWORD='a long password' stet run --watch

Open http://127.0.0.1:8081 and sign in with those, as the chief. The gaps that it starts with are from no code of practice, so save your own under Standards, add a street, and invite the engineers under People. Mail is printed in the terminal. Anyone may join, but sees nothing until they have a role. Chiefs can demote or disable each other.

To check a change, run `stet prove --thorough` and `stet test --thorough --scripts`. The tests need Node 22.15 or later, Python 3 and Chromium.

## What's proved

Every change that the server saves keeps these rules, which are also checked as it's saved (src/state.stet):

- Only a line's own engineer places it, edits it, removes it or records it as laid.
- The chief can do just three things to a line: hand it to an engineer of its service who can sign in, confirm or correct the day that it was laid, and have it measured from a new left boundary.
- A laid line is never moved in the ground, resized, removed or made a plan again. A street's lines keep the order in which they were recorded as laid.
- No line is recorded as laid on a day after today or before 1900, and no plan is given a date before today.
- Only the chief confirms or changes a laid line's day, and the street's diary gains an entry each time. What that entry says is only tested.
- Only the chief changes the standards or the streets. No change leaves a line outside its street, puts over 40 lines in one, or gives two streets the same name.
- A street's left boundary only moves out as the street widens, or in as it narrows, and by no more than the change of width. The position of every saved line in it, laid or planned, changes by just what the left gained or lost, and nothing else about the line does.
- Each change of width adds an entry to the street's diary, in the chief's name. It's made from the two widths, and what each side really gained or lost. Putting those figures into words is only tested.
- A diary is only added to, and only under the writer's own account.

When the chief edits a street (src/streets.stet and share/widths.stet):

- An edit that's refused leaves all the town's data as it was. One that's accepted moves the left boundary by the left's share.
- The two sides' shares add up to the change of width. All of it is on the side that's chosen, or else half is on each, with an odd centimeter on the right.
- The check for room refuses a width exactly when part of a line would be outside the new boundaries.

When an engineer places or edits a line (src/placing_proofs.stet):

- If it's accepted, the line is saved in the ground that the call's position and boundary name, however the left boundary has moved since. A position with no boundary is only accepted while that's where it began.

In the server's replies (src/sections.stet, src/handover.stet and src/privacy_proofs.stet):

- Anyone with a role gets any street that they ask for, or all of them, with every line and the chief's figures as they're saved.
- An engineer's list has every clash of their lines, in every street, each once, and no others. The chief's list and an observer's have all of the town's. A list is sent ten streets to a page, and the count beside "Clashes" is of the open ones on all its pages.
- A handover takes all of the leaver's lines of the new engineer's service, and no others.
- A line is reported as waiting for a handover exactly when its engineer can't sign in, or doesn't have its service's role.
- Someone who has joined and has no role gets the same refusal, whatever is saved, from each call that's listed in privacy_proofs.stet. Those are all that touch streets, lines, standards or diaries today.

The checks agree with these definitions, which are written apart from the code (share/meaning_proofs.stet):

- Two lines are too close exactly when part of one is nearer to the other than the chief's gap for their services.
- A trench passes through a line exactly when some point is in both, with the floor and walls that NOTES.md describes. A line is inside its street exactly when all of it is.
- A gap, or the ground between two trenches, is the true one rounded down to a centimeter, and a trench's figures are the true ones rounded up.
- A laid line comes before a planned one. Two laid lines go by their days, and then by which was recorded first. A plan comes before another exactly when all of its days of work are before all of the other's, and an overdue line's run on to today.
- Two plans are open together exactly when they share a day of work, less than the chief's ground lies between their trenches' true edges at the surface, and neither trench passes through the other's line. The shared days that are worked out are just those that both have.
- A clash waits for the chief exactly when a laid line's trench passes through another laid line, its day is the earlier but it was recorded after, and the chief has neither confirmed nor corrected that day.

In a street's clashes, digging order and suggestions, for any lines (share/):

- Every pair that's too close, dug in the wrong order or open together is a clash of the right kind, and no clash is made up. A clash between two laid lines is "built", unless it waits for the chief. Every other clash is open.
- If two planned trenches share a day of work with less than the chief's ground between them, both engineers have an open clash between those lines.
- Measuring two lines from a new left boundary changes neither the gap nor the ground between them, nor whether they're too close, dug out of turn, waiting for the chief or open together.
- A planned trench through a laid line is an open clash for both engineers, whatever its date, and says which line would be uncovered. Only two plans, each in the other's trench, are told that no order works.
- If a trench passes through a line that was recorded as laid before its own, both engineers have a clash, open or built, whatever day is given, until the chief confirms or corrects that day.
- The digging order has each planned line once, with a turn or as stuck. A line is only stuck if it's in another stuck line's trench, and two lines for which no order works are both stuck.
- No trench passes through a line that had an earlier turn. A line still gets a turn if its trench passes through one that's already laid.
- The turns go by first days of work, except where a line has to wait for a trench that passes through it. With no open clash, nothing is stuck and no line is held back.
- A suggested change leaves the line inside the street, with no clash, since each suggestion is checked before it's offered. It changes just the thing that it names.
- A suggested date never needs work to have begun before today.

When a line is dragged to a place that was inside the street as the drag began, the position that's worked out is that place in the ground, however the width has changed since (share/sketch.stet). Following the pointer is only tested.

In the timetable, for any of a street's saved lines (share/timetable.stet and timetable_proofs.stet):

- Each planned line has one turn or is stuck, and the stuck ones are those of the digging order. A line is ready once no remaining line's trench passes through it. Of the ready lines, the one with the deepest trench goes next, or in a tie the one further left.
- Each turn has the earliest date at which it's neither dug out of turn nor open together with the turns before it. That's never before today or the line's own date. A turn only has no date if it would be after the year 9999.
- Two lines that are both at their proposed dates have neither of those clashes. But taking a date can make a new clash with a stuck line, or with one whose date hasn't been taken yet.
- Taking one date leaves every turn and every proposed date as it was, so they can be taken in any order.
- A line is found to be still clashing with just the lines that are too close to it, and the laid ones in its trench.

The proofs take an engineer's word for where a line is, for its days of work and for its trench's walls, and the chief's for a day. They go by today's gaps, trench figures and ground, even for laid lines, so changing those can end any clash that's promised above.

The proofs stop at what the server's functions and the checks return, and say nothing of a call that panics or never ends. They trust Stet's store, and that sign-in finds the right person. Rows that another release saved are only checked for lying inside their street, at a start.

## What's only checked as it runs

As each change is saved: only the chief gives roles, or sets someone else's name.

## What's only tested

- Everything that a screen or a printout shows, including which trenches are shored, that the tables fit A4, what each side of a street would gain, where the keyboard's focus goes, and that the page passes the checks the right lines.
- That Standards warns of any figure that isn't in force.
- That today is Cairo's, the engineer's name that's sent with each line, and how many lines each person has waiting for a handover.
- That a change that's allowed is accepted, is saved as it was asked for and is written in the diary, that a correction needs a reason, and the wording of refusals.
- Which trenches and keys have each kind of clash's marks. Their colors and dots were only checked by eye.
- Which street names count as the same, and that the streets with the most open clashes come first.
- That a line in a form is saved where the form showed it, and keeps its place in the ground as the left boundary moves. The server's part is proved, and so is the sum for a drag, but not what the form sends, or how a call's text is read.
- That a suggestion is found, and is the nearest. Positions are only tried in steps of 5 cm, and where the trench would stay inside the street.
- The street's finish, the chart, and that the timetable's button saves the date that's shown and nothing else.
- That a visitor learns nothing of a line, that a call that's added later refuses those with no role, and that only the chief sees email addresses. The compiler does check that no query can open a line without the test of who is asking, and that only the chief's list goes through all the accounts.
- Screens that are out of date, people acting at once, lost replies, crashes, and that the server answers for a town of 300 full streets.

## The code

share/ has the geometry and the checks, which the server and the page both run: start at section.stet. Its meaning_proofs.stet, geometry_proofs.stet and timetable_proofs.stet are only proofs. src/ is the server, with the data and its rules in state.stet, and who may do what in access.stet. site/src/ is the page.

The page uses Stet's look, data tables, zoomable picture, drafts, dialogs, menus, toasts and tooltips. It leaves out tabs and panes, so that a street reads and prints as one sheet; sortable, since the digging order is worked out and not chosen; combobox, since each list to pick from is short; and shortcuts, since the only keys are the arrows on a line's handle. The chart of gaps is a form, and not a data table. Nor is the timetable one, since its order is worked out and its bars share one calendar.

## Putting it online
Stet's pages are experimental, and `stet doc KNOWN.pages` lists their known bugs.

For a hosting service, run `stet release --verify --target x86_64-linux-gnu` and then `stet deploy docker`, which adds a Dockerfile and out/backup. Ship everything in out/, and give it these settings. `stet doc DEPLOY BACKUPS` has the rest.
- HOST=0.0.0.0 serves other machines, and PORT is 8080 by default. HOSTS lists the names that people call it by, separated by commas, such as notes.example.com or a router's nas.lan or nas.fritz.box. The server refuses any other, apart from an address or a local name such as localhost.
- STET_BEHIND_PROXY=https says that a proxy in front of it handles TLS. With no proxy, as on a local network, set it to `none`. Passwords and cookies then travel unencrypted.
- DATA is the folder that it saves in, which has to be on a disk that lasts. After the first start, set DATA_THERE=1, so that it won't start empty if that disk is missing. Back it up with `out/backup --from FOLDER --to NEW_FOLDER`, and never with cp.
- ADMIN_EMAIL and ADMIN_PASSWORD add the chief engineer. Use an address that's yours, since its mail can reset the password. If no chief can sign in, a new address adds another.
- SMTP is the mail relay's HOST:PORT, and SMTP_LOGIN is user:password@HOST if it needs a login. MAIL_FROM is the sender's address, and SITE_URL is where a mail's links lead.
