// A street's timetable: each planned line's days on a calendar, and the date that's proposed for
// it.
import calls { Edit }
import locale
import time { Date }
import widgets/toasts
import ../../share/days { Days }
import ../../share/dig_order
import ../../share/line { Line }
import ../../share/section { Section }
import ../../share/sketch { Sketch }
import ../../share/timetable { Timetable, Turn }
import ../../src/lines
import ./calendar_axis { Axis }
import ./dates { during }
import ./tags { LayingDay, LineLink, tags_of }

// `movable` has the ids of the lines whose dates this user may take.
pub view TimetableChart(section: Section, movable: [Text]) {
  live table = timetable.of(section)
  live axis = Axis(days_shown(section, @table))

  if section.planned_lines().is_empty() {
    <p class="muted">"There are no planned lines."</p>
    return
  }
  <p class="finish">{finish(@table)}</p>
  <Key today={section.today}/>
  <ColumnHeads axis={@axis}/>
  <ol class="timetable">
    for turn in @table.turns key turn.line.id {
      <Row section={section} axis={@axis} line={turn.line} proposed={moved_days(turn)}>
        <Proposal section={section} turn={turn} may_take={movable.has(turn.line.id)}/>
      </Row>
    }
    for line in @table.stuck {
      <Row section={section} axis={@axis} line={line} proposed={none}>
        <small class="danger">"No date: {why_stuck(section, line, @table.stuck)}"</small>
      </Row>
    }
  </ol>
}

// The proposed days, if the date would change.
fn moved_days(turn: Turn) -> Days? {
  if (try turn.date()) == turn.line.plan.date { none } else { turn.days() }
}

// Just enough for every bar, and for today.
fn days_shown(section: Section, table: Timetable) -> Days {
  present = section.planned_lines().map(line => line.days(section.today))
  var shown = Days { first: section.today.day_number(), last: section.today.day_number() }
  for days in present + table.turns.filter_map(moved_days) {
    shown = Days { first: min(shown.first, days.first), last: max(shown.last, days.last) }
  }

  shown
}

fn finish(table: Timetable) -> Text {
  date = table.finish() else return "No finish can be proposed."
  undated = table.turns.filter(turn => turn.date() is none).map(turn => turn.line) + table.stuck
  exception = if undated.is_empty() { "" } else { ", not counting {tags_of(undated)}" }
  "At the proposed dates, the street finishes on {locale.date(date)}{exception}."
}

fn why_stuck(section: Section, line: Line, stuck: [Line]) -> Text {
  diggers = dig_order.waits_for(section, line, stuck)
  mutual = diggers.filter(it => section.digs_through(line, it))
  if mutual.is_empty() {
    return "it has to wait for {tags_of(diggers)}, which can't be dated."
  }

  "no order works with {tags_of(mutual)}, as each is in the other's trench."
}

view Key(today: Date) {
  <ul class="key">
    <li><span class="bar"></span>"Days of work"</li>
    <li><span class="bar proposed"></span>"Proposed"</li>
    <li><span class="today"></span>"Today, {locale.date(today)}"</li>
  </ul>
}

view ColumnHeads(axis: Axis) {
  <div class="axis" aria-hidden="true">
    <div class="track">
      for column in 0..axis.columns {
        date = Date.from_day_number(axis.column_start(column))
        <div class="column">{locale.date(date, :month_and_day)}<span>"{date.year}"</span></div>
      }
    </div>
  </div>
}

view Track(axis: Axis, today: Date, present: Days, proposed: Days?) {
  <div class="track">
    for _ in 0..axis.columns { <div class="column"></div> }
    <div
      class="today"
      style.left="{axis.left(today.day_number())}%"
      style.width="{axis.width(1)}%"
    ></div>
    <Bar axis={axis} days={present} is_proposed={false}/>
    if proposed is some(days) { <Bar axis={axis} days={days} is_proposed={true}/> }
  </div>
}

view Bar(axis: Axis, days: Days, is_proposed: Bool) {
  words = "{if is_proposed { "Proposed" } else { "Work" }} {during(days)}"

  <div
    class="bar"
    class.proposed={is_proposed}
    role="img"
    aria-label={words}
    data-tip={words}
    style.left="{axis.left(days.first)}%"
    style.width="{axis.width(days.last - days.first + 1)}%"
  ></div>
}

view Row(section: Section, axis: Axis, line: Line, proposed: Days?, children: view()) {
  <li class={line.service.name}>
    <div class="who">
      <LineLink street_id={section.id} line={line}>{line.plan.name}</LineLink>
      <small class="muted">
        <bdi>{line.engineer}</bdi>" · {line.plan.work_days.with_noun("day", "days")}"
      </small>
    </div>
    <div class="dates"><LayingDay line={line} today={section.today}/>children()</div>
    <Track
      axis={axis}
      today={section.today}
      present={line.days(section.today)}
      proposed={proposed}
    />
  </li>
}

view Proposal(section: Section, turn: Turn, may_take: Bool) {
  live line = turn.line
  live still_clashing = timetable.still_clashing(section, @line)

  match turn.date() {
    none => <small class="danger">"No date: the calendar ends first."</small>
    some(date) if date != @line.plan.date => {
      <b>"Proposed {locale.date(date)}"</b>
      if may_take {
        <TakeDate section={section} line={@line} date={date}/>
      }
    }
    some(_) => {}
  }
  if not @still_clashing.is_empty() {
    <small class="danger">"Still clashes with {tags_of(@still_clashing)}"</small>
  }
}

view TakeDate(section: Section, line: Line, date: Date) {
  <button
    class="small screen-only"
    on.click={
      shown = Sketch(line.plan, section.left_gain)
      await Server.lines.update(section.id, line.id, Edit.of(shown, Sketch { ..shown, date }))
      toasts.show("{line.tag()} is now due on {locale.date(date)}.", kind: :success)
    }
  >
    "Take this date for {line.tag()}"
  </button>
}
