// One street: its drawing, what clashes in it, and who digs first.
import extra/zoomable { Zoomable }
import ../../share/clashes
import ../../src/account
import ../../src/sections
import ./clash_list { ClashList }
import ./dig_list { DigList }
import ./drawing { Drawing, Legend }
import ./frame { Frame }
import ./layout { Shell }

// The selected `line` is kept in the address, so that a link can point at one.
view StreetScreen(id: Text, edit line: Text = "") at "/streets/{id}" in Shell {
  live sheet = await Server.sections.get(id)
  live me = await Server.account.me()
  live section = @sheet.section
  live street = @section.street
  live found = clashes.find(@section)

  <title>{@street.name}</title>
  <main class="flow">
    <header>
      <hgroup>
        <h1><bdi>{@street.name}</bdi></h1>
        <p>"{@street.width} m wide · {@street.ground.label}"</p>
      </hgroup>
      if @me.role.service is not none {
        <a class="button primary" href="/streets/{id}/new">"Place a line"</a>
      }
    </header>
    <figure class="plate">
      <Zoomable label="Drawing">
        <Drawing
          section={@section}
          frame={Frame(@section)}
          found={@found}
          selected={@line}
          on.pick={@line = value}
        />
      </Zoomable>
      <Legend/>
    </figure>
    <div class="columns">
      <section class="wide">
        <h2>"Clashes"</h2>
        if @found.is_empty() {
          <p class="alert success">"Nothing clashes in this street."</p>
        }
        <ClashList section={@section} found={@found}/>
      </section>
      <section><h2>"Who digs first"</h2><DigList section={@section}/></section>
    </div>
  </main>
}
