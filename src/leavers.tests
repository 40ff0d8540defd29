// Lines whose engineer has left, as the screens show them.
import test_tabs { css }
import server/scenarios { wait }
import ../share/line { Plan }
import ../share/roles { Role }
import ../share/street { Street }
import ./handover
import ./lines
import ./main { play }
import ./people { id_of, invited }
import ./screens { tags_marked }
import ./streets
import ./town { Town, duct, nile_street, sewer, sewer_sketch }

with scenarios, test_tabs

const mark = "Waiting for a handover"
const in_table = "tbody tr"
const in_clashes = ".clashes .row > *"

test "a line is marked while its engineer is disabled or in another role, until it's handed over" {
  play(() => {
    (town, (hany, hany_id)) = (Town(), invited("Hany", :sewer))
    omar_id = town.line(town.place(town.omar, sewer)).engineer_id
    _ = town.place(town.salma, duct)
    (street, clashes) = (town.open_street(town.salma), town.salma.open_tab("/clashes"))
    office = town.chief.open_tab("/")

    town.chief.send(Server.people.set_disabled(omar_id, true))
    wait(5s)
    expect tags_marked(street, in_table, mark) == ["S1"]
      and tags_marked(street, in_clashes, mark) == ["S1"]
    expect tags_marked(clashes, in_clashes, mark) == ["S1"]
      and clashes.texts(css("nav .badge")) == ["1"]
    expect office.texts(css(".leavers li > div > *")) == ["Omar", "1 line"]

    town.chief.send(Server.people.set_disabled(omar_id, false))
    wait(5s)
    expect [street, clashes, office].all(tab => not tab.screen().contains(mark))

    town.chief.send(Server.people.set_role(omar_id, :water))
    wait(5s)
    expect tags_marked(street, in_table, mark) == ["S1"]
      and tags_marked(clashes, in_clashes, mark) == ["S1"]

    office.click("Hand over Omar's lines")
    expect office.has_text(css("dialog"), "omar@example.com")
    office.type("To", hany_id)
    office.click("Hand over")
    office.click("Streets")
    wait(5s)
    expect [street, clashes, office].all(tab => not tab.screen().contains(mark))
    expect hany.open_tab("/clashes").texts(css("nav .badge, .clashes h3"))
      == ["1", "S1's trench would uncover T1"]
  })
}

data Account { role: Role, is_disabled: Bool }

fn Account.can_work_on(self, role: Role) -> Bool { @role == role and not @is_disabled }

fn set_account(town: Town, name: Str, account: Account) {
  id = id_of(town.chief, name)
  town.chief.send(Server.people.set_role(id, account.role))
  town.chief.send(Server.people.set_disabled(id, account.is_disabled))
}

// Omar has S1, which is laid, and S2, and from another job W1. Salma has T1. All four clash.
fn mixed_town() -> Town {
  town = Town()
  town.lay(town.omar, town.place(town.omar, sewer))
  _ = town.place(town.omar, Plan { ..sewer, position: 6.4 })
  _ = town.place(town.salma, duct)
  set_account(town, "Omar", Account { role: :water, is_disabled: false })
  _ = town.place(town.omar, Plan { ..sewer, position: 5 })
  town
}

test "whatever becomes of the accounts, just the lines that nobody answers for are marked" (
  omar: Account,
  salma: Account,
) {
  set_time_limit(2m)
  play(() => {
    town = mixed_town()
    (street, office) = (town.open_street(invited("Dina").0), town.chief.open_tab("/"))
    clashes = css("nav .badge, hgroup .badge, .clashes :is(h3, p)")
    at_first = street.texts(clashes)
    set_account(town, "Omar", omar)
    set_account(town, "Salma", salma)
    wait(5s)

    var expected = List<Text>(), named = List<Text>()
    if not omar.can_work_on(:sewer) { expected.extend(["S1", "S2"]) }
    if not omar.can_work_on(:water) { expected.push("W1") }
    named.extend(["Omar", expected.size.with_noun("line", "lines")])
    if not salma.can_work_on(:telephone) {
      expected.push("T1")
      named.extend(["Salma", "1 line"])
    }

    expect tags_marked(street, in_table, mark) == expected.sorted()
    expect Set.of(tags_marked(street, in_clashes, mark)) == Set.of(expected)
    expect office.texts(css(".leavers li > div > *")) == named
    expect street.texts(clashes) == at_first
  })
}

test "the mark is in the line's panel, the digging order, the schedule and an unsaved clash" {
  play(() => {
    town = Town()
    id = town.place(town.omar, sewer)
    own_line = town.place(town.salma, duct)
    set_account(town, "Omar", Account { role: :sewer, is_disabled: true })
    tab = town.open_panel(town.salma, id)
    expect tags_marked(tab, ".line-panel", mark) == ["S1"]
    expect tags_marked(tab, ".dig-order li > div", mark) == ["S1"]
    tab.click("Select T1")
    expect tags_marked(tab, ".line-panel", mark).is_empty()
    tab.visit(town.form_address(each(none, some(own_line))))
    expect tags_marked(tab, in_clashes, mark) == ["S1"]
    tab.click("Schedule")
    expect tags_marked(tab, in_table, mark) == ["S1"]
    tab.click("Streets")
    expect tab.count(css(".leavers")) == 0
  })
}

test "what an engineer is sent doesn't say why a line is waiting" {
  play(() => {
    town = Town()
    _ = town.place(town.omar, sewer)
    set_account(town, "Omar", Account { role: :sewer, is_disabled: true })
    if_disabled = town.salma.send(Server.handover.leavers())
    set_account(town, "Omar", Account { role: each(:water, :observer), is_disabled: false })
    expect town.salma.send(Server.handover.leavers()) == if_disabled and if_disabled.size == 1
    expect not town.salma.post_call(Server.handover.leavers()).contains("@")
  })
}

test "the chief's count covers every street, and what a handover leaves behind" {
  play(() => {
    (town, (_, hany_id)) = (mixed_town(), invited("Hany", :sewer))
    palm_street = town.chief.send(Server.streets.add(Street { ..nile_street, name: "Palm Street" }))
    _ = town.omar.send(Server.lines.place(palm_street, sewer_sketch))
    set_account(town, "Omar", Account { role: :water, is_disabled: true })
    office = town.chief.open_tab("/")
    expect office.texts(css(".leavers li > div > *")) == ["Omar", "4 lines"]
    _ = town.chief.send(Server.handover.hand_over(id_of(town.chief, "Omar"), hany_id))
    wait(5s)
    expect office.texts(css(".leavers li > div > *")) == ["Omar", "2 lines"]
    expect tags_marked(town.open_street(town.salma), in_table, mark) == ["W1"]
  })
}
