import test_tabs { BrowserTab, css }
import server/scenarios { kill, start, wait }
import ../share/measures { Meters }
import ../share/services { Service }
import ../share/standards { Gaps, Standards, placeholders }
import ./account { signed_in }
import ./main { play }
import ./people { invited }

with scenarios

test "the chief sets the figures, and an engineer reads them" with test_tabs {
  play(() => {
    office = signed_in("chief").open_tab("/standards")
    expect office.has_text(css(".alert"), "placeholders")
    office.type("Sewer to water (m)", "11")
    office.click("Save")
    expect office.is_visible("Enter a gap from 0 to 10 m.")
    office.type("Sewer to water (m)", "3")
    office.type("Loose sand (m)", "1.5")
    office.click("Save")

    tab = invited("mona", :water).0.open_tab("/standards")
    expect tab.count(css(".alert")) == 0
    gaps = Gaps { ..placeholders.gaps, water_sewer: 3 }
    for row, one in Service.all {
      for other in Service.all[..row + 1] {
        expect tab.value("{one.label} to {other.name} (m)") == "{gaps.between(one, other)}"
      }
    }

    labels: [Str] = ["Working room", "Bedding", "Loose sand", "Firm gravel", "Limestone"]
    expect labels.map(label => tab.value("{label} (m)")) == ["0.25", "0.10", "1.50", "0.50", "0.10"]
  })
}

// Unless it's set apart, a right-to-left name takes the day of the month with it.
test "a chief's Arabic name is kept apart from the date that follows it" with test_tabs {
  play(() => {
    tab = invited("hany", :chief, called: "هاني سعيد").0.open_tab("/standards")
    tab.click("Save")
    expect tab.texts(css("hgroup p")) == ["Set for the whole town by هاني سعيد, 1 Mar 2027, 09:00"]
    expect tab.texts(css("hgroup bdi")) == ["هاني سعيد"]
  })
}

test "only the chief sets the figures" with test_tabs {
  play(() => {
    (mona, _) = invited("mona", each(:water, :observer))
    tab = mona.open_tab("/standards")
    expect tab.is_disabled("Sewer to water (m)") and not tab.is_visible("Save")
    saving = Server.rulebook.update(Edit.of(placeholders, placeholders))
    expect mona.send(saving) fails e and e.message == "Only the chief engineer can do that."
  })
}

test "a save from a screen that's behind doesn't undo a newer gap" {
  play(() => {
    chief = signed_in("chief")
    var wider = placeholders, thicker = placeholders
    wider.gaps.water_sewer = 3
    thicker.digging.bedding = 0.2
    _ = chief.send(Server.rulebook.update(Edit.of(placeholders, wider)))
    expect chief.send(Server.rulebook.update(Edit.of(placeholders, thicker))) fails e
      and e.code == "changed_elsewhere"
    expect chief.send(Server.rulebook.get()).standards == wider
  })
}

const gap_field = "Sewer to water (m)"
const warning = "These figures aren't saved. Lines are still checked against the saved ones."
const way_back = "Show the saved figures"

fn open_saved_standards() -> BrowserTab {
  tab = signed_in("chief").open_tab("/standards")
  tab.click("Save")
  tab
}

test "after a failed save and a reload, a gap is said to be unsaved, on paper too" with test_tabs {
  play(() => {
    tab = open_saved_standards()
    tab.type(gap_field, "3.00")
    kill()
    tab.click("Save")
    wait(40s)
    start([])
    wait(20s)
    expect tab.has_text(css(".form-error"), "wasn't saved")
    tab.reload()
    expect tab.value(gap_field) == "3.00" and tab.is_visible(warning)
    expect not tab.screen().contains("Set for the whole town")
    tab.set_printing(true)
    expect tab.is_visible(warning) and not tab.is_visible(way_back)
    tab.set_printing(false)

    tab.press_in(way_back, "enter")
    expect tab.value(gap_field) == "1.50" and not tab.is_visible(warning)
    expect tab.count(css("main :focus")) == 1
    tab.reload()
    expect tab.value(gap_field) == "1.50" and not tab.is_visible(warning)
  })
}

test "a bedding is said to be unsaved after a reload or Back, until it's saved" with test_tabs {
  play(() => {
    tab = open_saved_standards()
    tab.type("Bedding (m)", "0.20")
    if each(true, false) {
      tab.reload()
    } else {
      tab.click("Streets")
      tab.back()
    }

    expect tab.value("Bedding (m)") == "0.20" and tab.is_visible(warning)
    (button, expected) = each((way_back, "0.10"), ("Save", "0.20"))
    tab.click(button)
    expect tab.value("Bedding (m)") == expected and not tab.is_visible(warning)
    tab.reload()
    expect tab.value("Bedding (m)") == expected and not tab.is_visible(warning)
    expect tab.has_text(css("hgroup p"), "Set for the whole town by Chief engineer")
  })
}

test "on a phone, the warning is in view beside the last figure too" with test_tabs {
  play(() => {
    tab = open_saved_standards()
    tab.resize(390, 700)
    tab.type("Limestone (m)", "0.3")
    (bar, alert) = (tab.bounding_box(css(".shell > header")), tab.bounding_box(css(".unsaved")))
    expect bar.y + bar.height <= alert.y < tab.bounding_box("Limestone (m)").y
  })
}

// Each figure, with its field's label.
fn figures_of(standards: Standards) -> List<(Text, Meters)> {
  Standards { gaps, digging } = standards
  var figures: List<(Text, Meters)> = [
    ("Working room (m)", digging.working_room),
    ("Bedding (m)", digging.bedding),
    ("Ground to leave (m)", digging.ground_between),
    ("Loose sand (m)", digging.sand_slope),
    ("Firm gravel (m)", digging.gravel_slope),
    ("Limestone (m)", digging.rock_slope),
  ]
  for row, one in Service.all {
    for other in Service.all[..row + 1] {
      figures.push(("{one.label} to {other.name} (m)", gaps.between(one, other)))
    }
  }

  figures
}

type Entry = fitting | too_large | blank
type Sequel = save | lost_save | reload | back | link | new_tab | rival_save | demotion
data Round { field: u8, entry: Entry, sequels: [Sequel; 2] }

test "whatever happens, there's a warning just when a figure isn't the one in force" (
  rounds: [Round; 2],
) with test_tabs {
  set_time_limit(3m)
  play(() => {
    (rival, (chief, chief_id)) = (signed_in("chief"), invited("Nadia", :chief))
    labels = figures_of(placeholders).map(it => it.0)
    var tab = chief.open_tab("/standards")
    for round in rounds {
      label = labels[Int(round.field) % labels.size]
      if tab.is_enabled(label) {
        tab.type(label, match round.entry {
          :fitting => "0.7"
          :too_large => "11"
          :blank => ""
        })
      }

      for sequel in round.sequels {
        was = rival.send(Server.rulebook.get()).standards
        match sequel {
          :save => if tab.is_visible("Save") { tab.click("Save") }
          :lost_save => if tab.is_visible("Save") {
            tab.set_network(:offline)
            tab.click("Save")
            wait(40s)
            tab.set_network(:ok)
            wait(20s)
          }
          :reload => tab.reload()
          :back | :link => {
            tab.click("Streets")
            if sequel is :back { tab.back() } else { tab.click("Standards") }
          }
          :new_tab => {
            tab.close()
            tab = chief.open_tab("/standards")
          }
          :rival_save => {
            var now = copy was
            now.digging.bedding += 0.05
            _ = rival.send(Server.rulebook.update(Edit.of(was, now)))
          }
          :demotion => rival.send(Server.people.set_role(chief_id, :observer))
        }

        wait(5s)
        expect tab.is_visible(warning) != shows(tab, rival.send(Server.rulebook.get()).standards)
      }
    }

    if tab.is_visible(warning) { tab.click(way_back) }
    expect shows(tab, rival.send(Server.rulebook.get()).standards)
  })
}

fn shows(tab: BrowserTab, standards: Standards) -> Bool {
  figures_of(standards).all(((label, figure)) => Meters.read(tab.value(label)) == figure)
}
