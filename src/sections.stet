// The streets with their lines, as the screens show them.
import time { Date }
import server/backend { Now, User }
import ../share/clashes { Clash }
import ../share/roles { Role }
import ../share/section { Section }
import ./access { Viewer }
import ./calendar
import ./state { State }

// `movable` has the ids of the lines that this user may change.
pub data Sheet { section: Section, movable: List<Text> }

export query get(user: User, db: State, now: Now, id: Text) -> Sheet {
  claim succeeds == (has_role(user) and db.streets.row(id) is not none)
  claim if succeeds {
    result.section.id == id and access.is_as_saved(result.section, db)
  }

  claim if succeeds { result.section.today == calendar.today(now) }

  viewer = access.viewer(user)
  section = access.section(db, viewer, id, calendar.today(now))
  Sheet { section, movable: section.lines.filter(it => viewer.may_change(it)).map(it => it.id) }
}

export query all(user: User, db: State, now: Now) -> List<Section> {
  claim succeeds == has_role(user)
  claim if succeeds { is_whole_town(result, db, calendar.today(now)) }

  whole_town(db, access.viewer(user), calendar.today(now))
}

pub data Trouble { section: Section, found: List<Clash> }

pub type PageNumber = Int where it >= 1

// `number` is the last page's if the one that was asked for has gone, as clashes were mended.
pub data TroublePage { troubles: List<Trouble>, number: Int, page_count: Int }

// A street can have over a thousand clashes, so no query may hold the whole town's at once.
const streets_per_page = 10

// The streets with the most open clashes come first.
export query my_clashes(user: User, db: State, now: Now, page: PageNumber) -> TroublePage {
  claim succeeds == has_role(user)
  claim if succeeds and whole_list(user, db, now) returns listed { result.is_page_of(listed, page) }

  viewer = access.viewer(user)
  streets = tallies(viewer, all(user, db, now))
  page_count = max(1, streets.size.ceil_div(streets_per_page))
  number = min(page, page_count)
  shown = streets[(number - 1) * streets_per_page..min(streets.size, number * streets_per_page)]
  TroublePage { troubles: troubles_in(viewer, shown), number, page_count }
}

export query my_open_count(user: User, db: State, now: Now) -> Int {
  claim succeeds == has_role(user)
  claim if succeeds and whole_list(user, db, now) returns listed {
    result == listed.sum(trouble => trouble.found.count(it => it.is_open()))
  }

  tallies(access.viewer(user), all(user, db, now)).sum(it => it.open_count)
}

// What's kept of a street's clashes once they've been counted.
data Tally { section: Section, has_clashes: Bool, open_count: Int }

// The streets in which the viewer has clashes.
fn tallies(viewer: Viewer, town: [Section]) -> List<Tally> {
  proved require town.all_distinct(section => section.id)
  proved require every section in town { clashes.have_distinct_ids(section.lines) }
  claim are_troubles_for(troubles_in(viewer, result), town, viewer.id, viewer.role)
  claim every tally in result {
    tally.open_count == clashes.open_count(trouble_in(viewer, tally.section).found)
  }

  counted = town.map(section => tally_of(trouble_in(viewer, section)))
  counted.filter(it => it.has_clashes).sorted_by(it => -it.open_count)
}

fn tally_of(trouble: Trouble) -> Tally {
  Tally {
    section: trouble.section,
    has_clashes: not trouble.found.is_empty(),
    open_count: clashes.open_count(trouble.found),
  }
}

fn trouble_in(viewer: Viewer, section: Section) -> Trouble {
  Trouble { section, found: viewer.own_clashes(section) }
}

fn troubles_in(viewer: Viewer, streets: [Tally]) -> List<Trouble> {
  streets.map(it => trouble_in(viewer, it.section))
}

fn whole_town(db: State, viewer: Viewer, today: Date) -> List<Section> {
  claim succeeds and is_whole_town(result, db, today)

  access.streets(db, viewer).map(((id, _)) => access.section(db, viewer, id, today))
}

// ## What the replies have to say

spec fn role_of(user: User) -> Role { roles.with_rank(user.role) }
spec fn has_role(user: User) -> Bool { role_of(user) is not :newcomer }

spec fn is_whole_town(town: [Section], db: State, today: Date) -> Bool {
  has_every_street = every id: Text {
    if db.streets.row(id) is not none {
      any section in town { section.id == id }
    }
  }

  has_every_street
    and town.all_distinct(section => section.id)
    and every section in town { access.is_as_saved(section, db) and section.today == today }
}

// What the pages of someone's clashes add up to. Only claims call this.
fn whole_list(user: User, db: State, now: Now) -> List<Trouble> {
  claim succeeds == has_role(user)
  claim if succeeds {
    are_troubles_for(result, all(user, db, now), user.id, role_of(user))
  }

  viewer = access.viewer(user)
  troubles_in(viewer, tallies(viewer, all(user, db, now)))
}

// The pages have ten streets each, and between them the whole list.
spec fn TroublePage.is_page_of(self, listed: [Trouble], wanted: Int) -> Bool {
  @page_count == max(1, listed.size.ceil_div(10))
    and @number == min(wanted, @page_count)
    and @troubles.size <= 10
    and @troubles == listed[10 * (@number - 1)..min(listed.size, 10 * @number)]
}

// A street is listed once with the user's clashes in it, and is only left out if they have none.
spec fn are_troubles_for(listed: [Trouble], town: [Section], id: Text, role: Role) -> Bool {
  are_right = every trouble in listed {
    town.has(trouble.section) and access.are_clashes_for(trouble.found, trouble.section, id, role)
  }

  are_all = every section in town {
    access.are_clashes_for([], section, id, role)
      or any trouble in listed { trouble.section == section }
  }

  are_right and are_all and listed.all_distinct(trouble => trouble.section.id)
}
