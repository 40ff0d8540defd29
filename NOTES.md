# Notes

## Rules that always hold

Who may do what:

- A visitor, or someone who has joined and has no role yet, sees nothing of the town.
- An observer sees every street, line and clash, and changes nothing.
- A water, sewer, power or telephone engineer also places lines of their own service, and writes
  notes in a street's diary. They move, remove and record as laid only their own lines, and only
  while they have that service's role.
- Only the chief engineer sets the gaps and trench figures, adds, edits and removes streets, gives
  roles, and sees email addresses. The chief writes notes too, but places and moves no lines.
- Only the chief hands a line over, planned or laid, and only to an engineer of its service who has
  accepted their invitation and isn't disabled.
- Only the chief confirms or changes a laid line's day, and the diary always shows it.
- A street's diary is never rewritten, and nobody writes in it under another's account.

Lines:

- A line is saved at the place in the ground where its engineer put it, or the save is refused.
- Every line lies inside its street. A street isn't narrowed past a line, or removed while it has one.
- A laid line is never moved in the ground, resized, removed or made a plan again, even by the chief.
- Nobody records a line as laid on a day that hasn't come, or before 1 January 1900.
- A street's laid lines keep the order in which they were recorded, whatever the server's clock does.

A street's width:

- A change of width moves no line in the ground, whether it's planned or laid. If the left boundary
  moves, every position in the street changes by just that much, and nothing else about a line does.
- The diary always shows both widths, and how much each side gained or lost.
- A change of width that's refused changes nothing at all.

Standards:

- The screen never shows a figure that isn't in force without saying so, on paper too. What the
  chief has typed may come back after a reload or Back, so while any field differs from the saved
  figure, a warning takes the place of who set them, and one press brings them back.

Clashes:

- Two lines that are nearer than the chief's gap for their services are marked as too close.
- A line must be laid before the first day of work on any line that its trench would pass through,
  even one that isn't shallower, or both engineers see the clash.
- Two planned trenches are never due to be open on one day, nearer than the chief allows, without
  both engineers seeing a clash.
- No day that an engineer types can, without the chief, hide that their trench passes through a line
  that was already recorded as laid.
- A suggested change clears every kind of clash, and changes just one thing about the line. A
  suggested date is the nearest that needs no work to have begun before today, and there may be none.
- The digging order never has someone dig through a line that it put in the ground earlier.

The timetable:

- Once all the proposed dates are taken, in any order, those lines have no clash of dates with each
  other. Taking one changes no other proposed date.
- Only a line's own engineer takes its date, as an ordinary edit of the laying date alone. No date
  changes by itself.

## Other rules

Measuring:

- A line's position is from the street's left boundary to its center. Its depth is from the surface
  to its top, and its size is its outside diameter.
- A gap is the shortest distance between the outsides of two lines, in any direction. Exactly the
  required gap is enough.
- A trench's floor is the line's size plus the working room on each side, and lies the bedding's
  thickness under the line. Its walls slope as the street's ground needs, or are upright if shored.
  A trench that only touches a line doesn't uncover it.
- Gaps and the ground between trenches are shown rounded down to the centimeter, and trenches
  rounded up.
- One set of gaps and trench figures covers the whole town. The Streets and Standards screens call
  them placeholders until the chief has saved them.
- New gaps, trench figures or ground apply at once to every line, including those that are laid.
  The old figures aren't kept, so a clash between laid lines can go, or come back.

Streets:

- A street holds up to 40 lines, and no two streets have the same name. Case, extra spaces and
  invisible marks don't make a name different, but another spelling does, such as ا for أ.
- A new line's tag, such as W2, follows the highest of its service that's now in the street, so it
  may be one that the diary has used for a line that was removed.
- A street gains or loses its ground on the right, on the left, or half on each side, with an odd
  centimeter on the right. Its form always opens with the right chosen, and says what each side would
  gain or lose. The choice does nothing if the width stays the same, and a new street has none.
- A change of width has an entry of its own in the diary. Positions in earlier entries are from
  where the left boundary was then.
- A line that isn't saved yet keeps its place in the ground as the left boundary moves, whether it's
  in a form, kept on the device, being dragged, or new and on its way. Its form's position changes to
  match, and a saved line's form stops once to show that. If the street loses that ground, the line
  can't be saved until it's moved inside.
- A position with no boundary is a bare number whether or not it's in quotes. In an edit, that goes
  for the position that was seen too, and the reply's is then bare as well.

Days:

- "Today" is the date in Cairo. A laying date can't be set in the past, so a line that's already in
  the ground is placed first, and then recorded with the day that it was laid.
- A line has 1 to 365 days of work, and 1 until that's changed. They're calendar days, its laying
  date is the last, and the first may be in the past. An overdue line keeps its date and its first
  day, and its days of work run on to today.
- A laid line keeps its days of work, but its trench is closed, and its clashes go by the day that it
  was laid. Of two that were laid on one day, the one recorded first counts as first.
- The chief can confirm any laid line's day, even one that they typed as an engineer, or correct it
  with a reason that isn't blank. Either way the day has to be from 1 January 1900 to today, and no
  clash waits on it again. The diary gives a correction's two days and its reason. Clashes follow the
  new day at once, and nothing else about the line changes, not even when it was recorded.

Clashes:

- If each of two planned trenches passes through the other's line, both engineers are told that no
  order works.
- Two planned lines are "open together" if they share a day of work, neither trench passes through
  the other's line, and less ground lies between the trenches' true edges at the surface than the
  chief has set. That's 0 to 10 m, and 1 m until it's changed. Exactly that much is enough. The clash
  gives the shared days, and the ground that's left or that the trenches overlap.
- Two laid lines have an open clash, which waits for the chief, while one's trench passes through
  the other, its day is the earlier but it was recorded after, and the chief has neither confirmed
  nor corrected its day. Any other clash between two laid lines is shown to both engineers as
  "built", and isn't counted as open, since neither line can move.

The digging order and the timetable:

- The digging order gives each turn to the line with the earliest first day, even an overdue one,
  that isn't waiting for another's trench.
- The timetable takes next the line with the deepest trench floor, of those that no remaining line's
  trench passes through, and of equals the one further left. Whether or not its first day has passed,
  it's proposed the earliest laying date, no earlier than its own or today, with no clash of dates
  with the lines before it at their proposed dates. A clash of dates is a planned trench out of turn,
  or two that are open together.
- A line that's stuck in the digging order gets no date, holds up no other, and says why. A line
  whose date would fall after 31 December 9999 gets none either. The street's finish is the last
  proposed date, and says when it leaves lines out.
- A line that's too close to another, or whose trench passes through a laid line, gets a date, but
  is marked as still clashing. A clash of dates with a stuck line is only in the list of clashes.

People:

- A line, planned or laid, is marked "Waiting for a handover" while its engineer is disabled or
  doesn't have its service's role. Everyone sees that in the tables of lines, the digging order,
  the line's panel and each of its clashes. It doesn't say why, and changes no clash and no count.
- The chief's Streets screen names each person who has such lines, with how many, and leads to the
  handover. That takes all of their lines that are of the new engineer's service, in every street.
- Chiefs can demote or disable each other, but not themselves.
- Two people may have one name, and the diary and the clashes show only names.

Screens:

- In a drawing, only a trench that uncovers a line is outlined in red. Trenches that would be open
  together have a heavy dotted outline, and a red bar on the ground between them. A trench that has
  both clashes is red, and has the bar.
- The tables of lines and the digging order say "Shored" of each trench that is, on screen and on
  paper, and the tables still do once its line is laid. They say nothing of sloped walls.
- A street's printout leaves out its diary.
- A line that's being placed or moved is kept on the engineer's device, even through a sign-out,
  until they save, cancel or discard it.
- Midnight doesn't change the date in "Record as laid", or in a new line's form once it's begun.
- After Older or Newest in a diary, the keyboard's focus is on Older, or on Newest if there's no
  older page, unless the reader has gone to a field meanwhile.
