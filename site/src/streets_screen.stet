// The first screen, which lists the town's streets.
import ../../src/account
import ../../src/streets
import ./layout { Shell }
import ./street_form { NewStreetDialog }

view StreetsScreen() at "/" in Shell {
  live town = await Server.streets.list()
  live me = await Server.account.me()
  var is_adding = false

  <main class="flow">
    <header>
      <h1>"Streets"</h1>
      if @me.is_chief {
        <button class="primary" on.click={@is_adding = true}>"Add a street"</button>
      }
    </header>
    if @is_adding { <NewStreetDialog on.close={@is_adding = false}/> }
    if @town.is_empty() { <p class="empty">"There are no streets yet."</p> }
    <ul class="list">
      for listed in @town {
        <li><a href="/streets/{listed.id}">{listed.street.name}</a></li>
      }
    </ul>
  </main>
}
