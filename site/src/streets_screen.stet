// The first screen, which lists the town's streets.
import ../../src/streets
import ./layout { Layout }

view StreetsScreen() at "/" in Layout {
  live town = await Server.streets.list()

  <header>
    <h1>"Streets"</h1>
    <button on.click={Server.sign_out("/")}>"Sign out"</button>
  </header>
  if @town.is_empty() { <p class="empty">"There are no streets yet."</p> }
  <ul class="list">
    for listed in @town { <li>{listed.street.name}</li> }
  </ul>
}
