// What the server saves, and the rules that it follows. Rows are held in memory, and each change is
// synced to a log on disk before the reply is sent.
import unicode
import server/members
import server/private_rows { Private }
import server/saved_state
import server/store
import ../share/standards { Standards }
import ../share/street { Street }
import ./calendar
import ./diary { width_entry }
import ../share/line { Laying, Plan }
import ../share/measures { Meters }
import ../share/roles { Role }
import ../share/services { Service }
import ../share/spot { Spot }
import ../share/widths { Gains }

// A form shows the message that follows each `where`.
pub type UserName = Text
  where not it.is_blank() and it.char_count() <= 100, "Enter a name of up to 100 characters."

pub data SavedStandards { figures: Standards, set_by: Text, set_at: Moment }

// `left_gain` is how far the left boundary has moved out since the street was added.
pub data SavedStreet { details: Street, left_gain: Meters = 0 }

pub data SavedLine { service: Service, number: Int, plan: Plan, laid: Laying? = none }

pub fn SavedLine.tag(self) -> Text { @service.tag(@number) }

pub data SavedEntry { at: Moment, text: Text, is_note: Bool }

pub type State {
  // By user id. Show these to others, and not email addresses.
  pub names: store.Table<Text, UserName> = store.Table(),
  pub standards: SavedStandards? = none,
  pub streets: store.Table<Text, SavedStreet> = store.Table(),  // by id

  // By the street's id and the line's. A row's owner is the line's engineer.
  pub lines: store.Table<(Text, Text), Private<SavedLine>> = store.Table(),

  // By the street's id and the entry's. A row's owner is its author.
  pub diary: store.Table<(Text, Text), Private<SavedEntry>> = store.Table(),
}

pub State is store.Tables

pub fn State.left_gain(self, street_id: Str) -> Meters { @streets.get(street_id)?.left_gain else 0 }

pub const database = saved_state.Database<State>.new()

// Users sign in with an email address that they've shown is theirs. Their session is in a cookie.
pub const store_options: saved_state.Options = saved_state.Options {
  members: members.Options {
    token_transport: :cookie,
    names: :confirmed_emails,
    // So that a chief who leaves can be removed by another.
    top_role: Role.chief.rank,
  },
}

pub State is saved_state.Stored {
  keeps_members = true
  keeps_jobs = true
  staff_role = Role.chief.rank  // The lowest rank for an export that takes `Staff`.

  // This runs after every change, whichever mutation, job or sign-up made it. If a rule is broken,
  // nothing is saved. `proved require` has `stet prove` show that no mutation breaks that rule.
  fn rules(before: State, after: State, edit tx: saved_state.Tx) {
    State { names, standards, streets, lines, diary } = after
    is_chief = roles.with_rank(tx.role) is :chief

    only_own_name = names.all_changes(before.names, (member_id, _, _) => member_id == tx.user_id)
    tx.guard_rule("only the chief can set someone else's name", is_chief or only_own_name)

    same_standards = standards == before.standards
    kept_standards = tx.keeps_rule("only the chief sets the standards", is_chief or same_standards)
    proved require kept_standards

    chief_keeps_streets = streets.all_changes(before.streets, (_, _, _) => is_chief)
    kept_streets = tx.keeps_rule("only the chief changes streets", chief_keeps_streets)
    proved require kept_streets

    names_differ = streets.all_changes(before.streets, (id, _, new_street) => {
      saved = new_street else return true
      after.is_name_free(id, saved.details.name)
    })

    kept_street_names = tx.keeps_rule("no two streets have the same name", names_differ)
    proved require kept_street_names

    left_follows_width = streets.all_changes(before.streets, (_, old_street, new_street) => {
      Gains { left, right } =
        gains_between(old_street else return true, new_street else return true)
      (left >= 0 and right >= 0) or (left <= 0 and right <= 0)
    })

    kept_sides = tx.keeps_rule("a boundary only moves as the width does", left_follows_width)
    proved require kept_sides

    lines_stay_put = streets.all_changes(before.streets, (id, old_street, new_street) => {
      gain = gains_between(old_street else return true, new_street else return true).left
      gain == 0 or before.lines.all().under(id).keys().all(key => is_remeasured(before, after, key))
    })

    kept_places = tx.keeps_rule("lines stay put as the left boundary moves", lines_stay_put)
    proved require kept_places

    width_is_told = streets.all_changes(before.streets, (id, old_street, new_street) => {
      (was, saved) = (old_street else return true, new_street else return true)
      if was.details.width == saved.details.width { return true }
      text = width_entry(was.details.width, saved.details.width, gains_between(was, saved))
      entry = Private(tx.user_id, SavedEntry { at: tx.now, text, is_note: false })
      not diary.all_changes(before.diary, (key, _, added) => key.0 != id or added != entry)
    })

    kept_widths = tx.keeps_rule("the diary shows what each side gained or lost", width_is_told)
    proved require kept_widths

    only_own_lines = lines.all_changes(before.lines, (key, old_line, new_line) => {
      (is_callers(old_line, tx) and is_callers(new_line, tx))
        or (is_chief and (is_handover(old_line, new_line) or is_vouching(old_line, new_line)))
        or (is_chief and is_remeasured(before, after, key))
    })

    kept_own_lines = tx.keeps_rule("engineers change only their own lines", only_own_lines)
    proved require kept_own_lines

    goes_to_an_engineer = lines.all_changes(before.lines, (_, old_line, new_line) => {
      (was, stored) = (old_line else return true, new_line else return true)
      stored.owner == was.owner or works_on(tx.members.get(stored.owner), contents(stored).service)
    })

    kept_handovers =
      tx.keeps_rule("a line only goes to an engineer of its service", goes_to_an_engineer)
    proved require kept_handovers

    laid_lines_stay = lines.all_changes(before.lines, (key, old_line, new_line) => {
      was = contents(old_line else return true)
      was.laid is none
        or (new_line is some(stored) and differs_only_in_day(was, contents(stored)))
        or is_remeasured(before, after, key)
    })

    kept_laid_lines = tx.keeps_rule("a laid line stays as it is, but for its day", laid_lines_stay)
    proved require kept_laid_lines

    chief_settles_days = lines.all_changes(before.lines, (key, old_line, new_line) => {
      laying = laying_of(new_line) else return true
      is_settled = if laying_of(old_line) is some(was) {
        laying != was
      } else {
        laying.is_vouched_for
      }

      not is_settled or (is_chief and diary.count_under(key.0) > before.diary.count_under(key.0))
    })

    kept_days = tx.keeps_rule("only the chief settles a day, and in the diary", chief_settles_days)
    proved require kept_days

    not_laid_early = lines.all_new_values(
      before.lines,
      stored => contents(stored).laid?.day,
      laid_on => if laid_on is some(day) { day <= calendar.today(tx.now) } else { true },
    )
    kept_laying_days = tx.keeps_rule("no line is laid on a day that hasn't come", not_laid_early)
    proved require kept_laying_days

    not_before_1900 = lines.all_new_values(
      before.lines,
      stored => contents(stored).laid?.day,
      laid_on => if laid_on is some(day) { day.year >= 1900 } else { true },
    )
    kept_years = tx.keeps_rule("no line is laid before 1900", not_before_1900)
    proved require kept_years

    not_backdated = lines.all_new_values(
      before.lines,
      stored => contents(stored).plan.date,
      date => date >= calendar.today(tx.now),
    )
    kept_dates = tx.keeps_rule("a laying date isn't set in the past", not_backdated)
    proved require kept_dates

    within_limit = lines.all_changes(before.lines, (key, old_line, _) => {
      old_line is not none or lines.count_under(key.0) <= 40
    })

    kept_limit = tx.keeps_rule("a street holds up to 40 lines", within_limit)
    proved require kept_limit

    recorded_in_turn = lines.all_changes(before.lines, (key, old_line, new_line) => {
      laying = laying_of(new_line) else return true
      laying_of(old_line) is not none or before.all_laid_before(key.0, laying.recorded_at)
    })

    kept_turns = tx.keeps_rule("a street's lines are recorded as laid in turn", recorded_in_turn)
    proved require kept_turns

    may_write = roles.with_rank(tx.role).takes_part()
    only_added_to = diary.all_changes(before.diary, (_, old_entry, new_entry) => {
      may_write and old_entry is none and new_entry?.owner == tx.user_id
    })

    kept_diary = tx.keeps_rule("a diary is only added to, in one's own name", only_added_to)
    proved require kept_diary

    // This is only guarded, since a proof doesn't know that a change begins with no new roles.
    tx.guard_rule("only the chief gives roles", is_chief or tx.members.new_roles().is_empty())
  }

  // These also run after every change, and a new release tests them on the rows that it finds.
  fn invariants(before: State, after: State, edit checks: saved_state.Checks) {
    State { streets, lines, .. } = after

    lines_fit = lines.all_changes(before.lines, (key, old_line, new_line) => {
      stored = new_line else return true
      has_stayed = old_line is some(was) and contents(was).plan == contents(stored).plan
      has_stayed or after.has_room(key.0, stored)
    })

    kept_lines_fit = checks.keeps_rule("a line lies inside its street", lines_fit)
    proved require kept_lines_fit

    streets_fit = streets.all_changes(before.streets, (id, old_street, _) => {
      old_street is none or after.has_room_for_all(id)
    })

    kept_streets_fit = checks.keeps_rule("a street keeps room for its lines", streets_fit)
    proved require kept_streets_fit
  }
}

// For the rules alone. Queries and mutations read a line through access.stet.
fn contents(stored: Private<SavedLine>) -> SavedLine {
  stored.read(private_rows.read_as(stored.owner)) else never
}

fn laying_of(line: Private<SavedLine>?) -> Laying? { contents(try line).laid }

// Whether the line, if there is one, belongs to the caller and is of their service.
fn is_callers(line: Private<SavedLine>?, tx: saved_state.Tx) -> Bool {
  stored = line else return true
  stored.owner == tx.user_id and roles.with_rank(tx.role).service == contents(stored).service
}

// Whether this is an engineer of the service, who can sign in.
pub fn works_on(account: members.Member?, service: Service) -> Bool {
  member = account else return false
  roles.with_rank(member.role).service == service and not member.disabled and not member.invited
}

pub spec fn is_of_service(line: Private<SavedLine>, service: Service) -> Bool {
  contents(line).service == service
}

// Whether nothing has changed but whose line it is.
pub fn is_handover(old_line: Private<SavedLine>?, new_line: Private<SavedLine>?) -> Bool {
  old_line is some(was) and new_line is some(stored) and contents(stored) == contents(was)
}

// Whether nothing has changed but a laid line's day, which is now vouched for.
fn is_vouching(old_line: Private<SavedLine>?, new_line: Private<SavedLine>?) -> Bool {
  (was, stored) = (old_line else return false, new_line else return false)
  stored.owner == was.owner
    and differs_only_in_day(contents(was), contents(stored))
    and contents(stored).laid?.is_vouched_for == true
}

// Whether both are laid, and are the same line in the same place, recorded at the same time.
fn differs_only_in_day(was: SavedLine, line: SavedLine) -> Bool {
  (first, laying) = (was.laid else return false, line.laid else return false)
  line == SavedLine { ..was, laid: laying } and laying.recorded_at == first.recorded_at
}

fn gains_between(was: SavedStreet, saved: SavedStreet) -> Gains {
  left = saved.left_gain - was.left_gain
  Gains { left, right: saved.details.width - was.details.width - left }
}

// Whether nothing has changed but the line's position, and that by just this much.
pub fn is_shifted(
  old_line: Private<SavedLine>?,
  new_line: Private<SavedLine>?,
  gain: Meters,
) -> Bool {
  (first, stored) = (old_line else return false, new_line else return false)
  (was, line) = (contents(first), contents(stored))
  stored.owner == first.owner
    and line == SavedLine { ..was, plan: Plan { ..was.plan, position: line.plan.position } }
    and line.plan.position - was.plan.position == gain
}

// Whether the line is where it was in the ground, and is measured from where the boundary now is.
fn is_remeasured(before: State, after: State, key: (Text, Text)) -> Bool {
  gain = after.left_gain(key.0) - before.left_gain(key.0)
  is_shifted(before.lines.get(key), after.lines.get(key), gain)
}

// Whether the line is saved at this place in the ground.
pub spec fn State.has_line_at(self, key: (Text, Text), spot: Spot) -> Bool {
  @lines.row(key) is some(stored) and spot.is_at(contents(stored).plan.position, @left_gain(key.0))
}

fn State.has_room(self, street_id: Str, stored: Private<SavedLine>) -> Bool {
  @streets.get(street_id) is some(saved) and contents(stored).plan.fits_in(saved.details)
}

fn State.has_room_for_all(self, street_id: Str) -> Bool {
  claim result == every key: (Text, Text) {
    if key.0 == street_id and @lines.row(key) is some(stored) {
      @streets.row(street_id) is some(saved) and contents(stored).plan.fits_in(saved.details)
    }
  }

  @lines.all().under(street_id).to_list().all(((_, stored)) => @has_room(street_id, stored))
}

// Whether each of the street's laid lines was recorded before this time.
pub fn State.all_laid_before(self, street_id: Str, time: Moment) -> Bool {
  claim result == every key: (Text, Text) {
    if key.0 == street_id
        and @lines.row(key) is some(stored)
        and contents(stored).laid is some(laying) {
      laying.recorded_at < time
    }
  }

  @lines.all().under(street_id).to_list().all(((_, stored)) => {
    if contents(stored).laid is some(laying) { laying.recorded_at < time } else { true }
  })
}

// Names that read the same have one key, whatever their case, spacing and invisible marks.
pub fn name_key(name: Str) -> Text {
  var visible = ""
  for c in name.chars {
    if not unicode.is_default_ignorable(c) { visible.push_char(c) }
  }

  unicode.name_key(unicode.words(unicode.nfkc(visible)).join(" "))
}

// Whether no other street has this name, however it's typed.
fn State.is_name_free(self, street_id: Str, name: Str) -> Bool {
  claim result == every id: Text {
    if id != street_id and @streets.row(id) is some(other) {
      name_key(other.details.name) != name_key(name)
    }
  }

  wanted = name_key(name)
  rows = @streets.all().to_list()
  (id, other) = rows.first_where(
    ((id, other)) => id != street_id and name_key(other.details.name) == wanted
  ) else return true
  prove identical(@streets.row(id), some(other))
  false
}
