// Where an engineer places a line or moves one, and sees what it would clash with before saving.
import drafts
import editing { Draft }
import router
import ../../share/clashes
import ../../share/leaver { Leaver }
import ../../share/line { Depth, Diameter, Line, Plan, Position, Walls, next_number }
import ../../share/measures { Meters }
import ../../share/section { Section }
import ../../share/services { Service }
import ../../share/sketch { Sketch }
import ../../src/account
import ../../src/handover
import ../../src/lines
import ../../src/sections
import ./dragging { MovableDrawing }
import ./drawing { Legend }
import ./findings { Findings }
import ./layout { Field, MeasureField, Shell }
import ./position_field { PositionField }
import ./tags { ClashCount }

view NewLine(street_id: Text) at "/streets/{street_id}/new" in Shell {
  live sheet = await Server.sections.get(street_id)
  live leavers = await Server.handover.leavers()
  live me = await Server.account.me()

  if @me.role.service is some(service) {
    line = Line {
      id: "new",
      service,
      number: next_number(@sheet.section.lines, service),
      engineer_id: "",
      engineer: @me.name,
      plan: first_guess(@sheet.section, service),
      laid: none,
    }
    <LineForm section={@sheet.section} line={line} leavers={@leavers} is_new={true} key={line.id}/>
  } else {
    <Locked street_id={street_id}>"Only a service's engineers place lines."</Locked>
  }
}

view MoveLine(street_id: Text, id: Text) at "/streets/{street_id}/lines/{id}" in Shell {
  live sheet = await Server.sections.get(street_id)
  live leavers = await Server.handover.leavers()

  if @sheet.movable.has(id) and @sheet.section.line(id) is some(line) {
    <LineForm section={@sheet.section} line={line} leavers={@leavers} is_new={false} key={line.id}/>
  } else {
    <Locked street_id={street_id}>
      "Only your own lines can be moved, and only until they're laid."
    </Locked>
  }
}

view Locked(street_id: Str, children: view()) {
  <main class="flow narrow">
    <p class="alert">children()</p>
    <drafts.UnsavedDrafts/>
    <a href="/streets/{street_id}">"Back to the street"</a>
  </main>
}

table usual(service: Service) -> (Str, Depth, Diameter) {
  :water     => ("Water main", 1.2, 200)
  :sewer     => ("Foul sewer", 2.5, 300)
  :power     => ("Power cable", 0.8, 110)
  :telephone => ("Telephone duct", 0.6, 110)
}

fn first_guess(section: Section, service: Service) -> Plan {
  (name, depth, size) = usual(service)
  Plan {
    name,
    position: section.street.width.div(2, :down),
    depth,
    size,
    walls: :sloped,
    date: section.today,
  }
}

view LineForm(section: Section, line: Line, leavers: [Leaver], is_new: Bool) {
  live sketch = Sketch(line.plan, section.left_gain)
  live saved: Sketch? = if is_new { none } else { @sketch }

  // A draft follows what's saved. A new line's first guess is only a preset, so it stays put.
  var draft = Draft.of(@saved).preset((edit new) => if is_new { new.set(@sketch) })
  live trial = Line { ..line, plan: as_typed(@draft, line.plan, section.left_gain) }
  live found = clashes.against(section, @trial, section.lines)
  live is_complete =
    @draft.value()?.plan(section.left_gain) is some(plan) and plan.fits_in(section.street)
  live heading = "{if is_new { "Place" } else { "Move" }} {line.tag()}"

  <title>"{@heading} in {section.street.name}"</title>
  <main class="flow">
    <form
      class="full-width"
      edits={edit @draft}
      key={line.id}
      on.submit={
        var id = Text(line.id)
        if is_new {
          id = await Server.lines.place(section.id, form)
        } else {
          await Server.lines.update(section.id, id, form)
        }
        router.replace("/streets/{section.id}?line={id}")
      }
    >
      <header class="row">
        <h1>"{@heading} in " <bdi>{section.street.name}</bdi></h1>
        <span role="status">
          if @is_complete { <ClashCount count={@found.size}/> }
        </span>
        <button
          type="button"
          class="end"
          on.click={
            form.reset()
            router.return_to("/streets/{section.id}")
          }
        >
          "Cancel"
        </button>
        <button class="primary">"Save"</button>
      </header>
      <PlanFields plan={edit @draft} left_gain={section.left_gain}/>

      // Without this, the page would keep what's typed but not a drag or a suggestion.
      <drafts.Autosave name="plan"/>
    </form>
    <figure class="plate">
      <MovableDrawing
        section={section}
        line={@trial}
        found={@found}
        on.move={
          @draft.position.set(value.position)
          @draft.depth.set(value.depth)
        }
      />
      <Legend>"Drag {line.tag()} to move it"</Legend>
    </figure>
    if @is_complete {
      <Findings
        section={section}
        line={@trial}
        found={@found}
        leavers={leavers}
        on.fix={@draft.set(Sketch(value, section.left_gain))}
      />
    } else {
      <p class="alert">
        "Once every field is right and the line is inside the street, it will be checked."
      </p>
    }
  </main>
}

// While a field is half typed, the drawing goes by what it held at first. The draft then has no
// Sketch to give, so this reads each field by itself.
fn as_typed(draft: Draft<Sketch?>, first: Plan, left_gain: Meters) -> Plan {
  position = draft.position.value()?.position_after(left_gain) else first.position
  Plan {
    name: draft.name.value() else first.name,
    position: Position.of(position) else first.position,
    depth: draft.depth.value() else first.depth,
    size: draft.size.value() else first.size,
    walls: draft.walls.value() else first.walls,
    date: draft.date.value() else first.date,
    work_days: draft.work_days.value() else first.work_days,
  }
}

view PlanFields(edit plan: Draft<Sketch?>, left_gain: Meters) {
  <div class="fields">
    <Field label="What it is" value={edit @plan.name} dir="auto" required/>
    <PositionField spot={edit @plan.position} left_gain={left_gain}/>
    <MeasureField label="Depth" hint="Surface to top" value={edit @plan.depth}/>
    <MeasureField label="Size" unit="mm" hint="Outside diameter" value={edit @plan.size}/>
    <label>
      "Trench walls"
      <select value={edit @plan.walls}>
        for walls in Walls.all { <option value={walls}>{walls.label}</option> }
      </select>
    </label>
    <Field label="Laying date" type="date" value={edit @plan.date} required/>
    <div>
      <label>
        "Days of work"
        <input aria-label="Days of work" inputmode="numeric" value={edit @plan.work_days} required/>
        <small>"Ending on the laying date"</small>
      </label>
    </div>
  </div>
}
