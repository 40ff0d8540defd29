// The first screen, which lists the town's streets.
import ../../src/streets
import ./layout { Shell }

view StreetsScreen() at "/" in Shell {
  live town = await Server.streets.list()

  <main class="flow">
    <h1>"Streets"</h1>
    if @town.is_empty() { <p class="empty">"There are no streets yet."</p> }
    <ul class="list">
      for listed in @town { <li>{listed.street.name}</li> }
    </ul>
  </main>
}
