// Small labels for a service or a line.
import locale
import time { Date }
import ../../share/leaver { Leaver, are_waiting }
import ../../share/line { Line, Walls }
import ../../share/services { Service }

pub view ServiceName(service: Service) {
  <span class="service-name {service.name}">{service.label}</span>
}

pub view Tag(line: Line) { <span class="tag {line.service.name}">{line.tag()}</span> }

pub fn tags_of(lines: [Line]) -> Text { lines.map(line => line.tag()).join(", ") }

// Opens the line's street, with the line selected.
pub view LineLink(street_id: Str, line: Line, children: view()) {
  <a class="line-link" href="/streets/{street_id}?line={line.id}">
    <Tag line={line}/>" "<bdi>children()</bdi>
  </a>
}

pub view LayingDay(line: Line, today: Date) {
  if line.laid is some(laying) {
    <span>"Laid {locale.date(laying.day)}"</span>
  } else if line.is_overdue(today) {
    <span class="warning">"Overdue since {locale.date(line.plan.date)}"</span>
  } else {
    <span>"Due {locale.date(line.plan.date)}"</span>
  }
}

pub view HandoverMark(leavers: [Leaver], engineer_id: Str, service: Service) {
  if are_waiting(leavers, engineer_id, service) {
    " "<span class="badge warning">"Waiting for a handover"</span>
  }
}

pub view ShoredMark(walls: Walls) {
  if walls is :shored { " "<b class="shoring">{walls.label}</b> }
}

pub view ClashCount(count: Int) {
  if count == 0 {
    <span class="badge success">"No open clashes"</span>
  } else {
    <span class="badge danger">{count.with_noun("clash", "clashes")}</span>
  }
}
