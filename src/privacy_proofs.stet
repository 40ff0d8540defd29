// Proves that someone who has no role learns nothing of the town, not even from a refusal. Nothing
// here runs.
import calls { Edit, Seen }
import time { Date }
import server/backend { Now, Request, Tx, User }
import ../share/line { Plan }
import ../share/sketch { Sketch }
import ../share/standards { Standards }
import ../share/street { Street }
import ../share/widths { Side }
import ./diary { Note }
import ./handover
import ./laying_days
import ./lines
import ./rulebook
import ./sections
import ./state { State }
import ./streets

// Every export that touches the town, with its arguments. Add a case for each new one.
pub type Call =
  | section(Text)
  | all_sections
  | my_clashes(sections.PageNumber)
  | my_open_count
  | standards
  | set_standards(Edit<Standards>)
  | diary_page(Text, Text)
  | add_note(Text, Note)
  | add_street(Street)
  | update_street(Text, Edit<Street>, Side)
  | remove_street(Text, Seen<Street>)
  | place_line(Text, Sketch)
  | update_line(Text, Text, Edit<Sketch>)
  | remove_line(Text, Text, Seen<Plan>)
  | record_laid(Text, Text, Seen<Plan>, Date)
  | confirm_day(Text, Text, Seen<Date>)
  | correct_day(Text, Text, Seen<Date>, Date, laying_days.Reason)
  | leavers
  | hand_over(Text, Text)

// Whatever is saved, each call gets the same refusal. Rank 0 is what everyone joins with.
pub fn newcomers_learn_nothing(
  user: User,
  edit db: State,
  edit tx: Tx,
  now: Now,
  request: Request,
  take call: Call,
) -> ProofOnly<Bool> fails nothing {
  claim result

  if user.role != 0 or tx.role != 0 { return proof_only(true) }
  expected = calls.forbidden("You've joined. Now ask the chief engineer to give you a role.")
  send(user, edit db, edit tx, now, request, call) catch failure {
    return proof_only(failure is calls.CallError(refusal) and identical(refusal, expected))
  }

  proof_only(false)
}

fn send(user: User, edit db: State, edit tx: Tx, now: Now, request: Request, take call: Call) {
  match take call {
    :section(id) => _ = sections.get(user, db, now, id)
    :all_sections => _ = sections.all(user, db, now)
    :my_clashes(page) => _ = sections.my_clashes(user, db, now, page)
    :my_open_count => _ = sections.my_open_count(user, db, now)
    :standards => _ = rulebook.get(user, db)
    :set_standards(change) => _ = rulebook.update(user, edit db, edit tx, change)
    :diary_page(street, cursor) => _ = diary.page(user, db, street, cursor)
    :add_note(street, text) => diary.add_note(user, edit db, edit tx, street, text)
    :add_street(street) => _ = streets.add(user, edit db, edit tx, street)
    :update_street(id, change, side) => _ = streets.update(user, edit db, edit tx, id, change, side)
    :remove_street(id, seen) => streets.remove(user, edit db, edit tx, id, seen)
    :place_line(street, plan) => _ = lines.place(user, edit db, edit tx, street, plan)
    :update_line(street, id, change) => _ = lines.update(user, edit db, edit tx, street, id, change)
    :remove_line(street, id, seen) => lines.remove(user, edit db, edit tx, street, id, seen)
    :record_laid(street, id, seen, day) =>
      lines.record_laid(user, edit db, edit tx, street, id, seen, day)
    :confirm_day(street, id, seen) => laying_days.confirm(user, edit db, edit tx, street, id, seen)
    :correct_day(street, id, seen, day, reason) =>
      laying_days.correct(user, edit db, edit tx, street, id, seen, day, reason)
    :leavers => _ = handover.leavers(user, request)
    :hand_over(leaver, successor) =>
      _ = handover.hand_over(user, edit db, edit tx, leaver, successor)
  }
}
