// The first screen, which has a card for each of the town's streets.
import icons { Icon }
import locale
import text_search
import extra/data_table/pagination { Pagination }
import ../../share/clashes
import ../../share/leaver { Leaver }
import ../../share/section { Section }
import ../../src/account
import ../../src/handover
import ../../src/rulebook
import ../../src/sections
import ./drawing { Thumbnail }
import ./layout { Shell }
import ./street_form { NewStreetDialog }
import ./tags { ClashCount }

view StreetsScreen() at "/" in Shell {
  live town = await Server.sections.all()
  live me = await Server.account.me()
  live book = await Server.rulebook.get()
  live leavers = await Server.handover.leavers()
  var is_adding = false

  <title>"Streets"</title>
  <main class="flow">
    <header>
      <h1>"Streets"</h1>
      if @me.is_chief {
        <button class="primary" on.click={@is_adding = true}>
          <Icon name={icons.plus}/>"Add a street"
        </button>
      }
    </header>
    if @is_adding { <NewStreetDialog on.close={@is_adding = false}/> }
    if @book.approval is none {
      <p class="alert warning">
        <span>
          "Lines are checked against placeholders until the chief engineer sets "
          <a href="/standards">"the required gaps"</a>"."
        </span>
      </p>
    }
    if @me.is_chief and not @leavers.is_empty() { <LeaverList leavers={@leavers}/> }
    if @town.is_empty() {
      <div class="empty">
        <p>"There are no streets yet."</p>
        <p>
          "The chief engineer adds each street, and the engineers then place their lines in it."
        </p>
      </div>
    } else {
      <Totals town={@town}/>
      <StreetCards town={@town}/>
    }
  </main>
}

view LeaverList(leavers: [Leaver]) {
  <div class="leavers card">
    <h2>"Waiting for a handover"</h2>
    <ul class="list">
      for leaver in by_name(leavers) {
        <li>
          <div>
            <bdi>{leaver.name}</bdi><small>{leaver.line_count.with_noun("line", "lines")}</small>
          </div>
          <a
            class="button small"
            href="/people?leaver={leaver.id}"
            aria-label="Hand over {leaver.name}'s lines"
          >
            "Hand over"
          </a>
        </li>
      }
    </ul>
  </div>
}

fn by_name(take leavers: List<Leaver>) -> List<Leaver> {
  locale.sort_by(edit leavers, leaver => leaver.name)
  leavers
}

view Totals(town: [Section]) {
  live line_count = town.sum(it => it.lines.size)
  live laid = town.sum(it => it.lines.count(line => line.is_laid()))
  live overdue = town.sum(it => it.lines.count(line => line.is_overdue(it.today)))
  live open = town.sum(it => clashes.open_count(clashes.find(it)))

  <dl class="stats">
    <div><dt>"Streets"</dt><dd>"{town.size}"</dd></div>
    <div><dt>"Lines laid"</dt><dd>"{@laid} of {@line_count}"</dd></div>
    <div><dt>"Lines overdue"</dt><dd class.warning={@overdue > 0}>"{@overdue}"</dd></div>
    <div><dt>"Open clashes in town"</dt><dd class.danger={@open > 0}>"{@open}"</dd></div>
  </dl>
}

const page_size = 18

view StreetCards(town: [Section]) {
  var search = ""
  var page_number: Size = 1
  live found = matching(town, @search)
  live skipped = min(@found.size, (@page_number - 1) * page_size)

  <input
    class="street-search"
    type="search"
    aria-label="Find a street"
    placeholder="Find a street"
    value={edit @search}
    on.input={@page_number = 1}
  />
  if @found.is_empty() { <p class="empty">"No street has that in its name."</p> }
  <ul class="street-cards">
    for section in @found.first_items(@page_number * page_size)[@skipped..] {
      <StreetCard section={section}/>
    }
  </ul>
  if @found.size > page_size or @page_number > 1 {
    <Pagination
      page={@page_number}
      page_count={@found.size.ceil_div(page_size)}
      on.change={@page_number = value}
    />
  }
}

fn matching(town: [Section], search: Str) -> List<Section> {
  var found = town.filter(section => text_search.contains(section.street.name, search))
  locale.sort_by(edit found, section => section.street.name)
  found
}

view StreetCard(section: Section) {
  live found = clashes.find(section)
  live laid = section.lines.count(line => line.is_laid())

  <li>
    <a class="plate" href="/streets/{section.id}">
      <Thumbnail section={section} found={@found}/>
      <div class="caption">
        <h2><bdi>{section.street.name}</bdi></h2>
        if not section.lines.is_empty() { <ClashCount count={clashes.open_count(@found)}/> }
        <small class="muted">
          "{section.street.width} m wide · "
          if section.lines.is_empty() {
            "No lines yet"
          } else {
            "{@laid} of {section.lines.size} laid"
          }
        </small>
      </div>
    </a>
  </li>
}
