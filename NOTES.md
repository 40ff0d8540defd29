# Notes

## Open questions

- A bare number is accepted whenever the left boundary is where it began, as the owner asked. If the
  boundary moves and then moves back while an old page has a position typed, that line is saved from
  the boundary as it then is, and the server can't tell. Should bare numbers be refused in any
  street whose left boundary has ever moved?

## Rules that always hold

Who may do what:

- A visitor, or someone who has joined and has no role yet, sees nothing of the town.
- An observer sees every street, line and clash, and changes nothing.
- A water, sewer, power or telephone engineer also places lines of their own service, and writes
  notes in a street's diary.
- Only the chief engineer sets the gaps and trench figures, adds, edits and removes streets, gives
  roles, and sees email addresses. The chief writes notes too, but places no lines.

Lines:

- Engineers move, remove and record as laid only their own lines. The chief can hand a line to
  another engineer of its service, who has accepted their invitation and isn't disabled, but can't
  move it.
- A laid line is never moved in the ground, resized, removed or made a plan again, even by the
  chief. It can be handed over.
- Only the chief confirms or changes a laid line's day, and the diary always shows it.
- Nobody records a line as laid on a day that hasn't come, or before 1 January 1900.
- A street's laid lines keep the order in which they were recorded, whatever the server's clock does.
- A line is saved at the place in the ground where its engineer put it, or the save is refused.
- Every line lies inside its street. A street isn't narrowed past a line, or removed while it has one.
- A street's diary is never rewritten, and nobody writes in it under another's account.

Standards:

- The screen never shows a figure that isn't in force without saying so, on paper too.

A street's width:

- Only the chief changes it, and the diary always shows how much each side gained or lost.
- A change of width that's refused changes nothing at all.
- A change of width moves no line in the ground, whether it's planned or laid. If the left boundary
  moves, every position in the street changes by just that much, and nothing else about a line does.

Clashes:

- Two lines that are nearer than the chief's gap for their services are marked as too close.
- A line must be laid before the first day of work on any line that its trench would pass through,
  or both engineers see the clash.
- Two planned trenches are never due to be open on one day, nearer than the chief allows, without
  both engineers seeing a clash.
- No day that an engineer types can, without the chief, hide that their trench passes through a line
  that was already recorded as laid.
- No suggested date needs work to have begun before today.
- The digging order never has someone dig through a line that it put in the ground earlier.

The timetable:

- Once all the proposed dates are taken, in any order, those lines have no clash of dates with each
  other. Taking one changes no other proposed date.
- Only a line's own engineer takes its date, and no date changes by itself.

## Other rules

- The chief can correct any laid line's day, to one from 1 January 1900 to today, with a reason that
  isn't blank. The diary gives both days and the reason. Clashes follow the new day at once, and
  nothing else about the line changes, not even when it was recorded.
- The chief confirms a day, and not a clash, so no clash waits on that line's day again. Nor does
  one after a correction, even to the same day. A saved day before 1900 can only be corrected.
- A chief may vouch for a day that they typed themselves, as an engineer.
- A clash is a warning. It doesn't stop a line from being saved or recorded as laid.
- A line's position is from the street's left boundary to its center. Its depth is from the surface
  to its top, and its size is its outside diameter.
- A street gains or loses its ground on the right, on the left, or half on each side, with an odd
  centimeter on the right. Its form always opens with the right chosen, and says what each side would
  gain or lose. The choice does nothing if the width stays the same, and a new street has none.
- A change of width has an entry of its own in the diary, with both widths and both sides. Earlier
  entries keep their figures, so their positions are from where the left boundary was then.
- If the left boundary moves while a line is being placed or moved, the line keeps its place in the
  ground, and its form's position changes to match. That goes for a form that's kept on the device,
  for a new line that's on its way, and for one that's being dragged. A saved line's form stops once
  before it saves, to show that the position has changed.
- A line that's held over ground that the street loses stays there, and can't be saved until it's
  moved inside.
- A position with no boundary is a bare number whether or not it's in quotes. In an edit, that goes
  for the position that was seen too, and the reply's is then bare as well.
- A gap is the shortest distance between the outsides of two lines, in any direction. One set of
  gaps covers the whole town.
- The gaps and trench figures that a new server starts with are placeholders, from no code of
  practice. The Streets and Standards screens say so until the chief has saved them.
- What the chief has typed in Standards may come back after a reload or Back. While any field differs
  from the saved figure, a warning takes the place of who set them, and one press brings them back.
- A trench clashes with any line that it passes through, even one that isn't shallower. If each of
  two planned trenches passes through the other's line, both engineers are told that no order works.
- A line has 1 to 365 days of work, and 1 until that's changed. They're calendar days, and its laying
  date is the last. The first may be in the past. A laid line keeps the number, but its trench is
  closed, and its clashes go by the day that it was laid.
- Two planned lines are "open together" if they share a day of work, neither trench passes through
  the other's line, and less ground lies between the trenches' true edges at the surface than the
  chief has set. That's 0 to 10 m, and 1 m until it's changed. Exactly that much is enough. The clash
  gives the shared days, and the ground that's left or that the trenches overlap.
- In a drawing, only a trench that uncovers a line is outlined in red. Trenches that would be open
  together have a heavy dotted outline, and a red bar on the ground between them. A trench that has
  both clashes is red, and has the bar.
- The tables of lines and the digging order say "Shored" of each trench that is, on screen and on
  paper, and the tables still do once its line is laid. They say nothing of sloped walls.
- A suggested change clears every kind of clash, and keeps the days of work. A suggested date is the
  nearest whose first day is today or later, and there may be none. An engineer may still type a date
  whose first day has passed, and a suggestion of walls or position keeps that date.
- Of two lines that were laid on one day, the one recorded first counts as first, even after a
  correction.
- A trench's floor is the line's size plus the working room on each side, and lies the bedding's
  thickness under the line. Its walls slope as the street's ground needs, or are upright if shored.
- Exactly the required gap is enough, and a trench that only touches a line doesn't uncover it.
- Gaps and the ground between trenches are shown rounded down to the centimeter, and trenches
  rounded up.
- "Today" is the date in Cairo. A laying date can't be set in the past. A line that's overdue keeps
  its date and its first day, and its days of work run on to today.
- A line that's being placed or moved is kept on the engineer's device, even through a sign-out,
  until they save, cancel or discard it.
- Midnight doesn't change the date in "Record as laid", or in a new line's form once it's begun.
- The digging order gives each turn to the line with the earliest first day, even an overdue one,
  that isn't waiting for another's trench.
- The timetable takes next the line with the deepest trench floor, of those that no remaining line's
  trench passes through, and of equals the one further left. It proposes the earliest laying date,
  no earlier than the line's own or today, with no clash of dates with the lines before it at their
  proposed dates. A clash of dates is a planned trench out of turn, or two that are open together.
- The timetable may propose a later date for a line whose first day has passed. Only its engineer
  knows whether digging has begun, and they needn't take the date.
- A line that's stuck in the digging order gets no date, holds up no other, and says why. A line
  whose date would fall after 31 December 9999 gets none either. The street's finish is the last
  proposed date, and says when it leaves lines out.
- A line that's too close to another, or whose trench passes through a laid line, gets a date, but
  is marked as still clashing. A clash of dates with a stuck line is only in the list of clashes.
- Taking a proposed date is an ordinary edit, of the laying date alone.
- After Older or Newest in a diary, the keyboard's focus is on Older, or on Newest if there's no
  older page, unless the reader has gone to a field meanwhile.
- A line that's already in the ground is placed first, and then recorded with the day it was laid.
- Two laid lines have an open clash, which waits for the chief, while one's trench passes through
  the other by today's figures, its day is the earlier but it was recorded after, and the chief has
  neither confirmed nor corrected its day. The record is still accepted, and locks the line.
- Any other clash between two laid lines is still shown to both engineers, as "built", but isn't
  counted as open, since neither line can move.
- New gaps, trench figures or ground apply at once to every line, including those that are laid.
  The old figures aren't kept, so a clash between laid lines can go, or come back.
- An engineer whose role changes can't touch their old lines.
- A line, planned or laid, is marked "Waiting for a handover" while its engineer is disabled or
  doesn't have its service's role. Everyone sees that in the tables of lines, the digging order,
  the line's panel and each of its clashes. It doesn't say why, and changes no clash and no count.
- The chief's Streets screen names each person who has such lines, with how many, and leads to the
  handover.
- A street holds up to 40 lines, and no two streets have the same name. Case, extra spaces and
  invisible marks don't make a name different, but another spelling does, such as ا for أ.
- Two people may have one name, and the diary and the clashes show only names.
- A new line's tag, such as W2, follows the highest of its service that's now in the street, so it
  may be one that the diary has used for a line that was removed.
- A handover takes all of a person's lines that are of the new engineer's service, in every street.
