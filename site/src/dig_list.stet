// Who digs first in a street.
import ../../share/dig_order
import ../../share/leaver { Leaver }
import ../../share/line { Line }
import ../../share/section { Section }
import ./dates { written }
import ./tags { HandoverMark, LayingDay, LineLink, ShoredMark, tags_of }

pub view DigList(section: Section, leavers: [Leaver]) {
  live order = dig_order.of(section)

  if section.planned_lines().is_empty() {
    <p class="muted">"There's nothing left to dig."</p>
  }
  <ol class="list dig-order">
    for at, line in @order.in_turn {
      <DigRow section={section} line={line} leavers={leavers} turn="{at + 1}"/>
    }
    for line in @order.stuck {
      <DigRow section={section} line={line} leavers={leavers} turn="?"/>
    }
  </ol>
  if not @order.stuck.is_empty() {
    <p class="alert warning">
      "The lines marked ? are held up by trenches that pass through each other's lines."
    </p>
  }
}

view DigRow(section: Section, line: Line, leavers: [Leaver], turn: Str) {
  live diggers = dig_order.waits_for(section, line, section.planned_lines())
  live uncovered = section.laid_in_trench(line)
  live is_too_early = @diggers.any(digger => section.uncovers(digger, line))

  <li>
    <b class="turn">{turn}</b>
    <div>
      <LineLink street_id={section.id} line={line}>{line.plan.name}</LineLink>
      <small>
        <bdi>{line.engineer}</bdi>
        <HandoverMark leavers={leavers} engineer_id={line.engineer_id} service={line.service}/>
      </small>
    </div>
    <p class="when">
      <LayingDay line={line} today={section.today}/>
      if line.plan.work_days > 1 { <small>"First day {written(line.plan.first_day())}"</small> }
      <ShoredMark walls={line.plan.walls}/>
      if not @diggers.is_empty() {
        <small class.danger={@is_too_early}>"Must wait for {tags_of(@diggers)}"</small>
      }
      if not @uncovered.is_empty() {
        <small class="danger">"Would uncover {tags_of(@uncovered)}"</small>
      }
    </p>
  </li>
}
