// A street's timetable: each planned line's days, and the date that's proposed for it.
import calls { Edit }
import locale
import time { Date }
import widgets/toasts
import ../../share/line { Line, Plan }
import ../../share/section { Section }
import ../../share/timetable { Timetable, Turn }
import ../../src/lines
import ./tags { LayingDay, LineLink, tags_of }

// `movable` has the ids of the lines whose dates this user may take.
pub view TimetableChart(section: Section, movable: [Text]) {
  live table = timetable.of(section)

  if section.lines.all(line => line.is_laid()) {
    <p class="muted">"There are no planned lines."</p>
    return
  }
  <p class="finish">{finish(@table)}</p>
  <ol class="timetable">
    for turn in @table.turns key turn.line.id {
      <Row section={section} line={turn.line}>
        <Proposal section={section} turn={turn} may_take={movable.has(turn.line.id)}/>
      </Row>
    }
    for line in @table.stuck {
      <Row section={section} line={line}>
        <small class="danger">"No date: {why_stuck(section, line, @table.stuck)}"</small>
      </Row>
    }
  </ol>
}

fn finish(table: Timetable) -> Text {
  date = table.finish() else return "No finish can be proposed."
  undated = table.turns.filter(turn => turn.date() is none).map(turn => turn.line) + table.stuck
  exception = if undated.is_empty() { "" } else { ", not counting {tags_of(undated)}" }
  "At the proposed dates, the street finishes on {locale.date(date)}{exception}."
}

fn why_stuck(section: Section, line: Line, stuck: [Line]) -> Text {
  diggers = stuck.filter(it => section.digs_through(it, line))
  mutual = diggers.filter(it => section.digs_through(line, it))
  if mutual.is_empty() {
    return "it has to wait for {tags_of(diggers)}, which can't be dated."
  }

  "no order works with {tags_of(mutual)}, as each is in the other's trench."
}

view Row(section: Section, line: Line, children: view()) {
  <li class={line.service.name}>
    <div class="who">
      <LineLink street_id={section.id} line={line}>{line.plan.name}</LineLink>
      <small class="muted">
        <bdi>{line.engineer}</bdi>" · {line.plan.work_days.with_noun("day", "days")}"
      </small>
    </div>
    <div class="dates"><LayingDay line={line} today={section.today}/>children()</div>
  </li>
}

view Proposal(section: Section, turn: Turn, may_take: Bool) {
  live line = turn.line
  live in_the_way = timetable.still_clashing(section, @line)

  match turn.date() {
    none => <small class="danger">"No date: the calendar ends first."</small>
    some(date) if date != @line.plan.date => {
      <b>"Proposed {locale.date(date)}"</b>
      if may_take {
        <TakeDate street_id={section.id} line={@line} date={date}/>
      }
    }
    some(_) => {}
  }
  if not @in_the_way.is_empty() {
    <small class="danger">"Still clashes with {tags_of(@in_the_way)}"</small>
  }
}

view TakeDate(street_id: Text, line: Line, date: Date) {
  <button
    class="small screen-only"
    on.click={
      change = Edit.of(line.plan, Plan { ..line.plan, date })
      await Server.lines.update(street_id, line.id, change)
      toasts.show("{line.tag()} is now due on {locale.date(date)}.", kind: :success)
    }
  >
    "Take this date for {line.tag()}"
  </button>
}
