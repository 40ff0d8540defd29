# Reviews

## 9 January 2027, at 7816642

Tried in scenes, and on the built server with Chromium: the ticket's limits on widths; a boundary that moves under a form that's open, kept, offline or being dragged, and under "Record as laid"; two chiefs; lost and late calls; a kill and a restart; an upgrade from the last release with a tab open; odd and huge positions; Arabic and German browsers; visitors and the wrong roles; phone and print; 300 full streets on the main screens; and a handover of 24,000 lines. Nothing panicked or was slow. There are two bugs, and each saves a line in the wrong place without warning.

### Bugs

**1. A tab that was open through the upgrade saves new lines in the wrong place.**

- Input: run the last release (13bde44), with Nile Street 12 m wide in gravel, and S1 at 6 m, 2.7 m deep and 200 mm. Omar opens the street and leaves the tab open. Restart on this release, with the same data. The chief makes the street 14 m wide on the left. Omar's tab follows, and doesn't ask for a reload. He presses "Place a line", types a position of 5.5 and a depth of 2.7, reads "S2 clashes with nothing", and saves.
- Right: S2 is at 5.50 m, or else the save is refused until he reloads. The ticket says that positions are "measured from the left boundary, wherever that now is".
- Seen: S2 is saved at **7.50 m**. It's then too close to S1, at 8.00 m, and neither can go first. Changing S1's depth from that tab is refused each time with "this has changed since you saw it", and with no word of a reload.
- Any caller that sends a plain number gets the same: in that street, `lines/place` with `"position": 3` saves 5.00 m. Neither README.md nor NOTES.md says so.

**2. A line that's being dragged as the left boundary moves loses its place in the ground.**

- Input: in a 12 m street, an engineer opens "Place a line", types a position of 9, and begins to drag the line straight down. While they hold it, the chief makes the street 14 m wide on the left. They drag it a little further down, let go, and save.
- Right: 11.00 m. NOTES.md says, "If the left boundary moves while a line is being placed or moved, the line keeps its place in the ground".
- Seen: the field changes to 11.00, and goes back to 9.00 at the pointer's next move. The line is saved at **9.00 m**, 2 m to the left of where it was, and nothing stops the save. A saved line's form jumps back too, from 8.00 to 6.00, though its first Save is stopped. The boundary has to move during the drag, so this will be rare.

### For the owner to decide

Each of these was seen, and may be meant.

1. **An engineer can close a clash by digging through the other's line.** Salma's duct is laid, and Omar's planned trench passes through it. Once he records his line as laid today, the clash is "Built", her count goes from 1 to 0, and nothing waits for the chief. If he first changes his walls to shored, it's no longer listed at all. Nobody confirms the walls, and they can't be corrected afterwards.
2. **New trench figures can end a clash that waits for the chief, and leave no record.** With Omar's line backdated to before that duct, changing gravel's slope from 0.5 to 0.1 took the clash off Salma's list. The diary says nothing, and the old figures aren't kept.
3. **Taking a proposed date can make new clashes with stuck lines.** In Nile Street, two sewers at 2 and 2.3 m, 1 m deep, are stuck and due on 21 March. A third, at 6.5 m and 1.5 m deep, and a duct at 4.5 m and 0.6 m deep, are due on 20 March. The timetable offers the duct 21 March, with no warning. Taking that swaps its one clash for two.
4. **"No simple change of date, walls or position clears it" can be untrue in a narrow street.** In 6 m of sand, a 200 mm sewer at 3.2 m and 2.5 m deep is too close to a later 100 mm duct at 3 m and 1.8 m deep. The form says that, but at 3.7 m it "clashes with nothing". Its trench runs past the boundary in both places.
5. **One street can be added twice under Arabic names that read the same.** "شارع أحمد" is accepted beside "شارع احمد", or beside itself with a stretching stroke (أحـمد). So is "شارع ١٠" beside "شارع 10". Engineers who each picked a different one would see no clash.
6. **A kept form is quoted from the old boundary.** Type a position of 4, close the tab, and add 2 m on the left. The form's notice then says "Position (m) 4", with no word of the boundary. "Continue here" rightly gives 6.00, but someone who copies the figure is 2 m out.

## 9 January 2027, a second review, at 2d03b56

This looked where the first didn't, on the built server with Chromium: the Standards screen; invitations, two chiefs demoting each other at once, and a role or an account that ends under an open tab; handovers; a street that's removed while in use; kept forms, a second device, and typing before the page has loaded or during a slow save; dragging off the drawing, and with two fingers; searching and sorting; bad addresses and diary cursors; printing to A4; an upgrade from the first layout of saved data (797fddd), and going back; and a town of 4,000 streets and 32,000 lines, where Streets, Schedule and Clashes each showed within a second. Nothing panicked, and no saved data was lost. There's one new bug. The code hasn't changed since the review above, so its two still stand.

### Bugs

**1. After a reload, Standards shows a figure that was never saved as the town's standard.**

- Input: the chief has saved the standards, with 1.50 m from sewer to water. They type 3.00 there and press Save while the server can't be reached. Once it's back, the form says, "That didn't get through, and wasn't saved." They reload the page to see how things stand.
- Right: 1.50, or else 3.00 with a word that it isn't saved, as a line's form has. NOTES.md says, "One set of gaps covers the whole town", and this is the screen that gives them.
- Seen: the warning has gone, and the chart reads **3.00** under "Set for the whole town by Chief engineer" and the time of the last save. Another reload changes nothing. Lines are still checked against 1.50 m, so a street with a sewer and a water main 2 m apart says "Nothing clashes in this street". Only that tab shows the wrong figure, but the chief has every reason to think that it's in force.
- The same happens if Save is never pressed, after a reload or Back, and the figure then prints under that heading too. If the save was refused because another chief had just changed the bedding, the reload shows the unsaved gap as "Set for the whole town by" that other chief.

### For the owner to decide

Each of these was seen, and may be meant.

1. **A street's printout doesn't say that a trench has to be shored.** S1, at 6 m, 2.7 m deep and 200 mm, misses a laid duct at 7 m and 0.6 m deep only because it's shored. The contractor's sheet says "Nothing clashes", and draws the trench upright and 0.70 m wide. But the word "shored" is nowhere on it, unless that line was selected first. Dug with the usual slope, the trench goes through the duct.
2. **The diary can't be printed.** README.md says that observers "can read and print it all", but the sheet leaves the diary out, and with it any note on how a clash was settled. Also, a drawing that's zoomed in prints just the part that was showing, which may have no tags and no scale.
3. **A suggested date can need work to have begun last week.** On 9 January, S1 has ten days of work and is due on 29 January, and a duct in its trench is due on 13 January. The first suggestion is "Lay it on 12 Jan 2027". It doesn't say that the work would have had to begin on 3 January. Taking it clears the clash for both engineers, though ten days of work that begin today can't end before the duct is laid.
4. **A handover to the wrong person can't be undone.** The chief hands Omar's 11 lines to Hany, who has one of his own. Handing them back gives Omar all 12, and there's no way to return just that one. The diary says who got each line, but not from whom.
5. **Disabling a chief doesn't end the invitations that they sent.** A chief invites a second address as chief, and is then disabled. That link still works, and the new account can disable the chief who is left. People does list the invitation, but doesn't say who sent it.
6. **Narrowing a street can put a planned trench on a neighbor's plot, and nobody is warned.** At 6.10 m on the left, S1's trench runs 1.75 m past the boundary. The drawing shows that, but only the line's own panel and form say it. The chief's form doesn't, and the street reads "No open clashes".
7. **Removing an empty street takes its diary off every screen.** That includes notes such as "Old gas main found at 4 m". The question is only "Remove …?", and there's no way back.
