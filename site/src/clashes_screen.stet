// An engineer's own clashes in every street. The chief and observers get everyone's.
import extra/data_table/pagination { Pagination }
import ../../src/account
import ../../src/handover
import ../../src/sections
import ./clash_list { ClashList }
import ./drawing { Thumbnail }
import ./layout { Shell }

view ClashesScreen(edit page: Int = 1) at "/clashes" in Shell {
  live shown = await Server.sections.my_clashes(max(1, @page))
  live leavers = await Server.handover.leavers()
  live me = await Server.account.me()

  <title>"Clashes"</title>

  // This takes the focus from a clash that goes when the chief settles it.
  <main class="flow" tabindex="-1">
    <header>
      <hgroup>
        <h1>
          if @me.role.service is none { "The town's clashes" } else { "Your clashes" }
        </h1>
        <p>"Each clash is shown to both of its engineers."</p>
      </hgroup>
    </header>
    if @shown.troubles.is_empty() { <p class="empty">"There's nothing to sort out."</p> }
    for trouble in @shown.troubles key trouble.section.id {
      section = trouble.section
      <section>
        <h2><a href="/streets/{section.id}"><bdi>{section.street.name}</bdi></a></h2>
        <div class="trouble">
          <ClashList
            section={section}
            found={trouble.found}
            leavers={@leavers}
            is_chief={@me.is_chief}
          />
          <figure class="plate wide-only">
            <Thumbnail section={section} found={trouble.found}/>
          </figure>
        </div>
      </section>
    }
    if @shown.page_count > 1 {
      <Pagination page={@shown.number} page_count={@shown.page_count} on.change={@page = value}/>
    }
  </main>
}
