# Under the New Street

A web app in which a new town's water, sewer, power and telephone engineers share each street's cross-section. It draws the section to scale, sizes each trench, marks the lines that are too close or would be uncovered, and says who has to dig first.

- **Engineers** type or drag their own lines into place. They see any clash before they save, with a date, a shored trench or a position that would clear it, if one is found. Each clash is put to both of its engineers, who can settle it in the street's diary.
- **The chief engineer** adds the streets, sets the gaps and the trench figures, and gives roles.
- **Observers,** such as a contractor, can read and print it all.

[NOTES.md](NOTES.md) has the rules, and the questions that the brief leaves open.

## Starting it

    ADMIN_EMAIL=you@example.com ADMIN_PASSWORD='a long password' stet run --watch

Open http://127.0.0.1:8081 and sign in with those, as the chief. Save your own gaps under Standards, add a street, and invite the engineers under People. Mail is printed in the terminal. Anyone may join, but sees nothing until they have a role. Chiefs can demote or disable each other.

To check a change, run `stet prove --thorough` and `stet test --thorough --scripts`. The tests need Node 22.15 or later, Python 3 and Chromium.

## What's proved

Of every call to the server, and also checked as each change is saved (src/state.stet):

- Only a line's own engineer places, moves or removes it. The chief can change whose it is, and nothing else about it.
- A laid line is never moved or removed, and none is laid on a day after today. That today is Cairo's is only tested.
- Only the chief changes the standards or the streets, and no change leaves a line outside its street. What counts as outside is only tested.
- A diary is only added to, and only under the writer's own account.

Of the checks on a section, for any lines (share/):

- Every pair that's too close, or dug in the wrong order, is in both engineers' lists of clashes, and no clash is made up.
- Two lines are too close exactly when the gap that's worked out for them is less than the required one.
- If any point is in both a trench and a line, the trench counts as passing through it. That it doesn't otherwise is only tested, against a slow search.
- A planned trench through a laid line is a clash, whatever its date. Between two plans it's a clash unless the trench is due on an earlier day, and the other line is due after today.
- The digging order has each planned line once, in its turn or as stuck, and no line's turn digs through an earlier one. A line is only stuck if it's in a stuck line's trench.
- A suggested change leaves the line inside the street, with no clash, since each suggestion is checked before it's offered. That one is found, and is the nearest, is only tested.

## What's only tested

- The size of a trench, the measuring of a gap, and which of the chief's figures applies.
- Everything that a screen shows, and that the server passes the checks the right lines and the right engineer.
- That what's allowed is accepted, the wording of each refusal, and who may take a line over.
- That a stranger learns nothing of a line, and only the chief sees email addresses. The compiler does check that no query can open a line without the test of who is asking.
- Screens that are out of date, people acting at once, lost replies, crashes, and a town of 300 streets.

## The code

share/ has the geometry and the checks, which the server and the page both run: start at section.stet. src/ is the server, with the data and its rules in state.stet, and who may do what in access.stet. site/src/ is the page.

The page uses Stet's look, data tables, zoomable picture, dialogs, menus, toasts and tooltips. It leaves out tabs and panes, so that a street reads and prints as one sheet; sortable, since the digging order is worked out and not chosen; combobox, since each list to pick from is short; and shortcuts, since the only keys are the arrows on a line's handle. The chart of gaps is a form, and not a data table.

## Putting it online
Stet's pages are experimental, and `stet doc KNOWN.pages` lists their known bugs.

For a hosting service, run `stet release --verify --target x86_64-linux-gnu` and then `stet deploy docker`, which adds a Dockerfile and out/backup. Ship everything in out/, and give it these settings. `stet doc DEPLOY BACKUPS` has the rest.
- HOST=0.0.0.0 serves other machines, and PORT is 8080 by default. HOSTS lists the names that people call it by, separated by commas, such as notes.example.com or a router's nas.lan or nas.fritz.box. The server refuses any other, apart from an address or a local name such as localhost.
- STET_BEHIND_PROXY=https says that a proxy in front of it handles TLS. With no proxy, as on a local network, set it to `none`. Passwords and cookies then travel unencrypted.
- DATA is the folder that it saves in, which has to be on a disk that lasts. After the first start, set DATA_THERE=1, so that it won't start empty if that disk is missing. Back it up with `out/backup --from FOLDER --to NEW_FOLDER`, and never with cp.
- ADMIN_EMAIL and ADMIN_PASSWORD add the chief engineer. Use an address that's yours, since its mail can reset the password. If no chief can sign in, a new address adds another.
- SMTP is the mail relay's HOST:PORT, and SMTP_LOGIN is user:password@HOST if it needs a login. MAIL_FROM is the sender's address, and SITE_URL is where a mail's links lead.
