// One street: its drawing, what clashes in it, who digs first, and its timetable.
import icons { Icon }
import extra/zoomable { Zoomable }
import ../../share/clashes
import ../../src/account
import ../../src/handover
import ../../src/sections
import ./clash_list { ClashList }
import ./dig_list { DigList }
import ./drawing { Drawing, Legend }
import ./frame { Frame }
import ./layout { Shell }
import ./line_panel { LinePanel }
import ./schedule { LineTable }
import ./street_diary { Diary }
import ./street_form { EditStreetDialog }
import ./tags { ClashCount }
import ./timetable_chart { TimetableChart }

// The selected `line` is kept in the address, so that a link can point at one.
view StreetScreen(id: Text, edit line: Text = "") at "/streets/{id}" in Shell {
  live sheet = await Server.sections.get(id)
  live leavers = await Server.handover.leavers()
  live me = await Server.account.me()
  live section = @sheet.section
  live street = @section.street
  live found = clashes.find(@section)
  var is_editing = false

  <title>{@street.name}</title>
  <main class="flow">
    <header>
      <hgroup>
        <h1><bdi>{@street.name}</bdi></h1>
        <p>
          "{@street.width} m wide · {@street.ground.label} "
          <ClashCount count={clashes.open_count(@found)}/>
        </p>
      </hgroup>
      <button class="ghost wide-only" on.click={Window.print()}>
        <Icon name={icons.printer}/>"Print"
      </button>
      if @me.is_chief {
        <button on.click={@is_editing = true}>"Edit the street"</button>
      }
      if @me.role.service is not none {
        <a class="button primary" href="/streets/{id}/new">
          <Icon name={icons.plus}/>"Place a line"
        </a>
      }
    </header>
    if @is_editing {
      <EditStreetDialog section={@section} key={id} on.close={@is_editing = false}/>
    }

    // With a tabindex, an element takes the focus from a button in it that goes when it's pressed.
    <figure class="plate" tabindex="-1">
      <Zoomable label="Drawing">
        <Drawing
          section={@section}
          frame={Frame(@section)}
          found={@found}
          selected={@line}
          on.pick={@line = value}
        />
      </Zoomable>
      <Legend>
        if not @section.lines.is_empty() { "Select a line for its details" }
      </Legend>
      if @section.line(@line) is some(chosen) {
        <LinePanel
          section={@section}
          line={chosen}
          leavers={@leavers}
          may_change={@sheet.movable.has(chosen.id)}
          is_chief={@me.is_chief}
          key={chosen.id}
          on.close={@line = ""}
        />
      }
    </figure>
    <div class="columns halves">
      <section tabindex="-1">
        <h2>"Clashes"</h2>
        if @found.is_empty() {
          <p class="alert success">"Nothing clashes in this street."</p>
        }
        <ClashList section={@section} found={@found} leavers={@leavers} is_chief={@me.is_chief}/>
      </section>
      <section><h2>"Who digs first"</h2><DigList section={@section} leavers={@leavers}/></section>
    </div>
    <section tabindex="-1">
      <h2>"Timetable"</h2><TimetableChart section={@section} movable={@sheet.movable}/>
    </section>
    <section>
      <h2>"Lines"</h2><LineTable streets={[@section]} leavers={@leavers} is_whole_town={false}/>
    </section>
    <section class="screen-only">
      <h2>"Diary"</h2><Diary street_id={id} may_write={@me.role.takes_part()}/>
    </section>
  </main>
}
