// What the server saves, and the rules that it follows. Rows are held in memory, and each change is
// synced to a log on disk before the reply is sent.
import server/members
import server/private_rows { Private }
import server/saved_state
import server/store
import ../share/standards { Standards }
import ../share/street { Street }
import ./calendar
import ./diary { width_entry }
import ../share/line { Laying, Plan }
import ../share/measures { Meters }
import ../share/roles { Role }
import ../share/services { Service }
import ../share/spot { Spot }
import ../share/widths { Gains }
import ./street_names { name_key }

part rules/days, rules/diaries, rules/lines, rules/people, rules/streets, rules/widths

// A form shows the message that follows each `where`.
pub type UserName = Text
  where not it.is_blank() and it.char_count() <= 100, "Enter a name of up to 100 characters."

pub data SavedStandards { figures: Standards, set_by: Text, set_at: Moment }

// `left_gain` is how far the left boundary has moved out since the street was added.
pub data SavedStreet { details: Street, left_gain: Meters = 0 }

pub data SavedLine { service: Service, number: Int, plan: Plan, laid: Laying? = none }

pub fn SavedLine.tag(self) -> Text { @service.tag(@number) }

pub data SavedEntry { at: Moment, text: Text, is_note: Bool }

pub type State {
  // By user id. Show these to others, and not email addresses.
  pub names: store.Table<Text, UserName> = store.Table(),
  pub standards: SavedStandards? = none,
  pub streets: store.Table<Text, SavedStreet> = store.Table(),  // by id

  // By the street's id and the line's. A row's owner is the line's engineer.
  pub lines: store.Table<(Text, Text), Private<SavedLine>> = store.Table(),

  // By the street's id and the entry's. A row's owner is its author.
  pub diary: store.Table<(Text, Text), Private<SavedEntry>> = store.Table(),
}

pub State is store.Tables

pub fn State.left_gain(self, street_id: Str) -> Meters { @streets.get(street_id)?.left_gain else 0 }

pub const database = saved_state.Database<State>.new()

// Users sign in with an email address that they've shown is theirs. Their session is in a cookie.
pub const store_options: saved_state.Options = saved_state.Options {
  members: members.Options {
    token_transport: :cookie,
    names: :confirmed_emails,
    // So that a chief who leaves can be removed by another.
    top_role: Role.chief.rank,
  },
}

pub State is saved_state.Stored {
  keeps_members = true
  keeps_jobs = true
  staff_role = Role.chief.rank  // The lowest rank for an export that takes `Staff`.

  // This runs after every change, whichever mutation, job or sign-up made it. If a rule is broken,
  // nothing is saved. The rules are in rules/, where each is followed by its helpers. A rule's
  // `proved require` has `stet prove` show that no mutation breaks it.
  fn rules(before: State, after: State, edit tx: saved_state.Tx) {
    // A new table won't compile until it's listed here, so that its rules aren't forgotten.
    State { names: _, standards, streets: _, lines: _, diary: _ } = after

    // This one is written out, since only a function that has a `proved require` of its own passes
    // the others' on to the mutations (stet doc SPEC.18.2). The same goes for `invariants`.
    holds = is_chief(tx) or standards == before.standards
    is_kept = tx.keeps_rule("only the chief sets the standards", holds)
    proved require is_kept

    // rules/streets.stet
    only_the_chief_changes_streets(before, after, edit tx)
    street_names_differ(before, after, edit tx)
    streets_hold_up_to_40_lines(before, after, edit tx)

    // rules/widths.stet
    boundaries_follow_the_width(before, after, edit tx)
    lines_stay_put(before, after, edit tx)
    widths_are_told_in_the_diary(before, after, edit tx)

    // rules/lines.stet
    engineers_change_only_their_own_lines(before, after, edit tx)
    lines_go_only_to_their_service(before, after, edit tx)
    laid_lines_stay_as_they_are(before, after, edit tx)

    // rules/days.stet
    only_the_chief_settles_days(before, after, edit tx)
    no_line_is_laid_after_today(before, after, edit tx)
    no_line_is_laid_before_1900(before, after, edit tx)
    no_date_is_set_in_the_past(before, after, edit tx)
    lines_are_recorded_in_turn(before, after, edit tx)

    // rules/diaries.stet
    diaries_are_only_added_to(before, after, edit tx)

    // rules/people.stet
    only_the_chief_names_others(before, after, edit tx)
    only_the_chief_gives_roles(edit tx)
  }

  // These also run after every change, and a new release tests them on the rows that it finds.
  fn invariants(before: State, after: State, edit checks: saved_state.Checks) {
    // rules/streets.stet
    lines_fit = lines_lie_inside_their_street(before, after)
    kept_lines_fit = checks.keeps_rule("a line lies inside its street", lines_fit)
    proved require kept_lines_fit

    streets_fit = streets_keep_room_for_their_lines(before, after)
    kept_streets_fit = checks.keeps_rule("a street keeps room for its lines", streets_fit)
    proved require kept_streets_fit
  }
}

fn is_chief(tx: saved_state.Tx) -> Bool { roles.with_rank(tx.role) is :chief }

// For the rules alone. Queries and mutations read a line through access.stet.
fn contents(stored: Private<SavedLine>) -> SavedLine {
  stored.read(private_rows.read_as(stored.owner)) else never
}

// ## What other modules' claims say of a saved line

pub spec fn is_of_service(line: Private<SavedLine>, service: Service) -> Bool {
  contents(line).service == service
}

// Whether the line is saved at this place in the ground.
pub spec fn State.has_line_at(self, key: (Text, Text), spot: Spot) -> Bool {
  @lines.row(key) is some(stored) and spot.is_at(contents(stored).plan.position, @left_gain(key.0))
}
