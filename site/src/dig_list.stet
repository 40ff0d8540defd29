// Who digs first in a street.
import ../../share/dig_order
import ../../share/leaver { Leaver }
import ../../share/line { Line }
import ../../share/section { Section }
import ./dates { written }
import ./tags { HandoverMark, LayingDay, LineLink, ShoredMark, tags_of }

pub view DigList(section: Section, leavers: [Leaver]) {
  live order = dig_order.of(section)

  if section.lines.all(line => line.is_laid()) {
    <p class="muted">"There's nothing left to dig."</p>
  }
  <ol class="list dig-order">
    for at, line in @order.in_turn {
      <DigRow section={section} line={line} leavers={leavers} turn="{at + 1}"/>
    }
    for line in @order.stuck {
      <DigRow section={section} line={line} leavers={leavers} turn="?"/>
    }
  </ol>
  if not @order.stuck.is_empty() {
    <p class="alert warning">
      "The lines marked ? are held up by trenches that pass through each other's lines."
    </p>
  }
}

view DigRow(section: Section, line: Line, leavers: [Leaver], turn: Str) {
  live diggers = section.lines.filter(it => not it.is_laid() and section.digs_through(it, line))
  live in_the_way = section.lines.filter(it => it.is_laid() and section.digs_through(line, it))
  live is_too_early = @diggers.any(digger => section.uncovers(digger, line))

  <li>
    <b class="turn">{turn}</b>
    <div>
      <LineLink street_id={section.id} line={line}>{line.plan.name}</LineLink>
      <small>
        <bdi>{line.engineer}</bdi>
        <HandoverMark leavers={leavers} engineer_id={line.engineer_id} service={line.service}/>
      </small>
    </div>
    <p class="when">
      <LayingDay line={line} today={section.today}/>
      if line.plan.work_days > 1 { <small>"First day {written(line.plan.first_day())}"</small> }
      <ShoredMark walls={line.plan.walls}/>
      if not @diggers.is_empty() {
        <small class.danger={@is_too_early}>"Must wait for {tags_of(@diggers)}"</small>
      }
      if not @in_the_way.is_empty() {
        <small class="danger">"Would uncover {tags_of(@in_the_way)}"</small>
      }
    </p>
  </li>
}
