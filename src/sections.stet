// The streets with their lines, as the screens show them.
import server/backend { Now, User }
import ../share/section { Section }
import ./access
import ./calendar
import ./state { State }

// `movable` has the ids of the lines that this user may change.
pub data Sheet { section: Section, movable: List<Text> }

export query get(user: User, db: State, now: Now, id: Text) -> Sheet {
  viewer = access.viewer(user)
  section = access.section(db, viewer, id, calendar.today(now))
  Sheet { section, movable: section.lines.filter(it => viewer.may_change(it)).map(it => it.id) }
}
