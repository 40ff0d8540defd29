// The streets with their lines, as the screens show them.
import time { Date }
import server/backend { Now, User }
import ../share/clashes { Clash }
import ../share/roles { Role }
import ../share/section { Section }
import ./access { Viewer }
import ./calendar
import ./state { State }

// `movable` has the ids of the lines that this user may change.
pub data Sheet { section: Section, movable: List<Text> }

export query get(user: User, db: State, now: Now, id: Text) -> Sheet {
  claim succeeds == (has_role(user) and db.streets.row(id) is not none)
  claim if succeeds {
    result.section.id == id and access.is_as_saved(result.section, db)
  }

  claim if succeeds { result.section.today == calendar.today(now) }

  viewer = access.viewer(user)
  section = access.section(db, viewer, id, calendar.today(now))
  Sheet { section, movable: section.lines.filter(it => viewer.may_change(it)).map(it => it.id) }
}

export query all(user: User, db: State, now: Now) -> List<Section> {
  claim succeeds == has_role(user)
  claim if succeeds { is_whole_town(result, db, calendar.today(now)) }

  whole_town(db, access.viewer(user), calendar.today(now))
}

pub data Trouble { section: Section, found: List<Clash> }

fn Trouble.open_count(self) -> Int { @found.count(clash => clash.is_open()) }

// The streets with the most open clashes come first.
export query my_clashes(user: User, db: State, now: Now) -> List<Trouble> {
  claim succeeds == has_role(user)
  claim if succeeds {
    are_troubles_for(result, all(user, db, now), user.id, role_of(user))
  }

  // A street can have over a thousand clashes, so a reply mustn't grow with the town.
  claim if succeeds { result.size <= 10 }

  town = all(user, db, now)
  troubles(access.viewer(user), town).sorted_by(trouble => -trouble.open_count())
}

export query my_open_count(user: User, db: State, now: Now) -> Int {
  claim succeeds == has_role(user)
  claim if succeeds {
    result == my_clashes(user, db, now).sum(trouble => trouble.found.count(it => it.is_open()))
  }

  my_clashes(user, db, now).sum(trouble => trouble.open_count())
}

fn troubles(viewer: Viewer, town: [Section]) -> List<Trouble> {
  proved require town.all_distinct(section => section.id)
  proved require every section in town { clashes.have_distinct_ids(section.lines) }
  claim are_troubles_for(result, town, viewer.id, viewer.role)

  checked = town.map(section => Trouble { section, found: viewer.own_clashes(section) })
  checked.filter(trouble => not trouble.found.is_empty())
}

fn whole_town(db: State, viewer: Viewer, today: Date) -> List<Section> {
  claim succeeds and is_whole_town(result, db, today)

  access.streets(db, viewer).map(((id, _)) => access.section(db, viewer, id, today))
}

// ## What the replies have to say

spec fn role_of(user: User) -> Role { roles.with_rank(user.role) }
spec fn has_role(user: User) -> Bool { role_of(user) is not :newcomer }

spec fn is_whole_town(town: [Section], db: State, today: Date) -> Bool {
  has_every_street = every id: Text {
    if db.streets.row(id) is not none {
      any section in town { section.id == id }
    }
  }

  has_every_street
    and town.all_distinct(section => section.id)
    and every section in town { access.is_as_saved(section, db) and section.today == today }
}

// A street is listed once with the user's clashes in it, and is only left out if they have none.
spec fn are_troubles_for(listed: [Trouble], town: [Section], id: Text, role: Role) -> Bool {
  are_right = every trouble in listed {
    town.has(trouble.section) and access.are_clashes_for(trouble.found, trouble.section, id, role)
  }

  are_all = every section in town {
    access.are_clashes_for([], section, id, role)
      or any trouble in listed { trouble.section == section }
  }

  are_right and are_all and listed.all_distinct(trouble => trouble.section.id)
}
