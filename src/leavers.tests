// Lines whose engineer has left, as the screens show them.
import test_tabs { BrowserTab, css }
import server/scenarios { wait }
import ./main { play }
import ./people { invited }
import ./town { Town, duct, sewer }

with scenarios, test_tabs

const mark = "Waiting for a handover"

// The tags of the lines that have the mark, of those that these elements show.
fn marked(tab: BrowserTab, elements: Str) -> List<Text> {
  shown = tab.texts(css(elements)).filter(it => it.contains(mark))
  shown.map(it => Text(it.first_bytes(2))).sorted()
}

const in_table = "tbody tr"
const in_clashes = ".clashes .row > *"

test "a line is marked while its engineer is disabled or in another role, until it's handed over" {
  play(() => {
    (town, (hany, hany_id)) = (Town(), invited("Hany", :sewer))
    omar_id = town.line(town.place(town.omar, sewer)).engineer_id
    _ = town.place(town.salma, duct)
    (street, clashes) = (town.open_street(town.salma), town.salma.open_tab("/clashes"))
    office = town.chief.open_tab("/")

    town.chief.send(Server.people.set_disabled(omar_id, true))
    wait(5s)
    expect marked(street, in_table) == ["S1"] and marked(street, in_clashes) == ["S1"]
    expect marked(clashes, in_clashes) == ["S1"] and clashes.texts(css("nav .badge")) == ["1"]
    expect office.texts(css(".leavers li > div > *")) == ["Omar", "1 line"]

    town.chief.send(Server.people.set_disabled(omar_id, false))
    wait(5s)
    expect [street, clashes, office].all(tab => not tab.screen().contains(mark))

    town.chief.send(Server.people.set_role(omar_id, :water))
    wait(5s)
    expect marked(street, in_table) == ["S1"] and marked(clashes, in_clashes) == ["S1"]

    office.click("Hand over Omar's lines")
    expect office.has_text(css("dialog"), "omar@example.com")
    office.type("To", hany_id)
    office.click("Hand over")
    office.click("Streets")
    wait(5s)
    expect [street, clashes, office].all(tab => not tab.screen().contains(mark))
    expect hany.open_tab("/clashes").texts(css("nav .badge, .clashes h3"))
      == ["1", "S1's trench would uncover T1"]
  })
}
