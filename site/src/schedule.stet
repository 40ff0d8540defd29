// A table of lines: the whole town's on a screen of its own, and one street's under its drawing.
import fields
import locale
import time { Date }
import extra/data_table { Query, column }
import ../../share/clashes
import ../../share/leaver { Leaver }
import ../../share/line { Line, Walls }
import ../../share/measures { Meters }
import ../../share/section { Section }
import ../../share/services { Service }
import ../../src/handover
import ../../src/sections
import ./layout { Shell }
import ./tags { HandoverMark, ShoredMark }

view ScheduleScreen() at "/schedule" in Shell {
  live town = await Server.sections.all()
  live leavers = await Server.handover.leavers()

  <title>"Schedule"</title>
  <main class="flow">
    <header>
      <hgroup><h1>"Schedule"</h1><p>"Every line in the town, by its laying date."</p></hgroup>
    </header>
    <LineTable streets={@town} leavers={@leavers} is_whole_town={true}/>
  </main>
}

type Status = planned | overdue | laid

data Row {
  name: Text,
  id: Text,
  tag: Text,
  service: Service,
  street_id: Text,
  street: Text,
  engineer_id: Text,
  engineer: Text,
  position: Meters,
  depth: Meters,
  size: Int,
  trench: Meters,
  walls: Walls,
  work_days: Int,
  day: Date,
  status: Status,
  clash_count: Int,
}

Row is fields.Fields

fn rows_of(section: Section) -> List<Row> {
  open = clashes.find(section).filter(clash => clash.is_open())
  section.lines.map(line => Row {
    name: line.plan.name,
    id: line.id,
    tag: line.tag(),
    service: line.service,
    street_id: section.id,
    street: section.street.name,
    engineer_id: line.engineer_id,
    engineer: line.engineer,
    position: line.plan.position,
    depth: line.plan.depth,
    size: line.plan.size,
    trench: section.trench_size(line.plan).top,
    walls: line.plan.walls,
    work_days: line.plan.work_days,
    day: line.laid?.day else line.plan.date,
    status: status_of(line, section.today),
    clash_count: open.count(clash => clash.has_line(line.id)),
  })
}

fn status_of(line: Line, today: Date) -> Status {
  if line.is_laid() { :laid } else if line.is_overdue(today) { :overdue } else { :planned }
}

pub view LineTable(streets: [Section], leavers: [Leaver], is_whole_town: Bool) {
  live rows = streets.flat_map(section => rows_of(section))
  live columns = [
    column("name", "Line", cell_class: "wrap", also_shows: ["tag"]),
    column("street", "Street", hidden: not is_whole_town, cell_class: "wrap"),
    column("service", "Service", filter: true, hidden: true),
    column("engineer", "Engineer", filter: true, cell_class: "wrap"),
    column("position", "Position (m)", hidden: is_whole_town),
    column("depth", "Depth (m)"),
    column("size", "Size (mm)", hidden: is_whole_town),
    column("trench", "Trench (m)"),
    column("work_days", "Days of work"),
    column("day", "Laying date"),
    column("status", "Status", filter: true),
    column("clash_count", "Clashes"),
  ]
  var query = Query { page_size: 50 }  // A full street fits on one page.
  live table = data_table.table(
    @rows,
    row => row.id,
    @columns,
    @query,
    default_sort: "day",
    on.query: @query = value,
  )

  if is_whole_town { <data_table.Toolbar table={@table}/> }
  <data_table.Table table={@table} label="Lines" empty="No lines have been placed yet.">
    view cell(row, field) {
      text = @table.cell_text(row, field)
      match field {
        "name" => <a class="line-link" href="/streets/{row.street_id}?line={row.id}">
          <span class="tag {row.service.name}">{row.tag}</span>" "<bdi>{row.name}</bdi>
        </a>
        "engineer" => <span>
          <bdi>{text}</bdi>
          <HandoverMark leavers={leavers} engineer_id={row.engineer_id} service={row.service}/>
        </span>
        "trench" => <span>{text}<ShoredMark walls={row.walls}/></span>
        "status" => <span
          class="status"
          class.success={row.status is :laid}
          class.warning={row.status is :overdue}
        >
          {text}
        </span>
        "day" => "{locale.date(row.day)}"
        "clash_count" if row.clash_count > 0 => <span class="badge danger">{text}</span>
        else => "{text}"
      }
    }
  </data_table.Table>
  if is_whole_town { <data_table.Footer table={@table}/> }
}
