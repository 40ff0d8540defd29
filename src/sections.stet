// The streets with their lines, as the screens show them.
import server/backend { Now, User }
import ../share/clashes { Clash }
import ../share/section { Section }
import ./access { Viewer }
import ./calendar
import ./state { State }

// `movable` has the ids of the lines that this user may change.
pub data Sheet { section: Section, movable: List<Text> }

export query get(user: User, db: State, now: Now, id: Text) -> Sheet {
  viewer = access.viewer(user)
  section = access.section(db, viewer, id, calendar.today(now))
  Sheet { section, movable: section.lines.filter(it => viewer.may_change(it)).map(it => it.id) }
}

export query all(user: User, db: State, now: Now) -> List<Section> {
  whole_town(db, access.viewer(user), now)
}

pub data Trouble { section: Section, found: List<Clash> }

fn Trouble.open_count(self) -> Int { @found.count(clash => clash.is_open()) }

// The streets with the most open clashes come first.
export query my_clashes(user: User, db: State, now: Now) -> List<Trouble> {
  troubles(db, access.viewer(user), now).sorted_by(trouble => -trouble.open_count())
}

export query my_open_count(user: User, db: State, now: Now) -> Int {
  troubles(db, access.viewer(user), now).sum(trouble => trouble.open_count())
}

fn troubles(db: State, viewer: Viewer, now: Moment) -> List<Trouble> {
  checked = whole_town(db, viewer, now)
    .map(section => Trouble { section, found: viewer.own_clashes(section) })
  checked.filter(trouble => not trouble.found.is_empty())
}

fn whole_town(db: State, viewer: Viewer, now: Moment) -> List<Section> {
  today = calendar.today(now)
  access.streets(db, viewer).map(((id, _)) => access.section(db, viewer, id, today))
}
