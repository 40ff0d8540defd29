// An engineer's own clashes in every street. The chief and observers get everyone's.
import ../../src/account
import ../../src/sections
import ./clash_list { ClashList }
import ./drawing { Thumbnail }
import ./layout { Shell }

view ClashesScreen() at "/clashes" in Shell {
  live troubles = await Server.sections.my_clashes()
  live me = await Server.account.me()

  <title>"Clashes"</title>
  <main class="flow">
    <header>
      <hgroup>
        <h1>
          if @me.role.service is none { "The town's clashes" } else { "Your clashes" }
        </h1>
        <p>"Each clash is shown to both of its engineers."</p>
      </hgroup>
    </header>
    if @troubles.is_empty() { <p class="empty">"There's nothing to sort out."</p> }
    for trouble in @troubles key trouble.section.id {
      section = trouble.section
      <section>
        <h2><a href="/streets/{section.id}"><bdi>{section.street.name}</bdi></a></h2>
        <div class="trouble">
          <ClashList section={section} found={trouble.found}/>
          <figure class="plate wide-only">
            <Thumbnail section={section} found={trouble.found}/>
          </figure>
        </div>
      </section>
    }
  </main>
}
