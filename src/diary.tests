import calls { Edit, Seen }
import test_tabs { BrowserTab, css }
import server/scenarios { wait }
import ../share/section { march }
import ./lines
import ./main { play }
import ./people { invited }
import ./streets
import ./town { Town, Works, duct, nile_street, sewer }

with scenarios, test_tabs

test "the diary says who changed what in this street, newest first" {
  play(() => {
    town = Town()
    (deep, shallow) = (town.place(town.omar, sewer), town.place(town.salma, duct))
    town.update(town.omar, deep, sewer)
    town.update(town.omar, deep, Plan { ..sewer, position: 5, date: march(9) })
    town.lay(town.omar, deep)
    town.salma.send(Server.lines.remove(town.street, shallow, Seen.of(duct)))
    _ = town.chief.send(Server.streets.update(town.street, Edit.of(nile_street, Street {
      ..nile_street,
      ground: :sand,
    })))

    _ = town.chief.send(Server.streets.add(Street { ..nile_street, name: "Palm Street" }))

    expect town.open_street(town.omar).texts(css(".diary p")) == [
      "Chief engineer changed the street's ground from firm gravel to loose sand.",
      "Salma removed T1, “Fiber duct”.",
      "Omar recorded S1 as laid on 1 Mar 2027.",
      "Omar changed S1's position from 6.00 m to 5.00 m, laying date from 20 Mar 2027 to 9 Mar 2027.",
      "Salma placed T1, “Fiber duct”, at 7.00 m and 0.60 m deep.",
      "Omar placed S1, “Foul sewer”, at 6.00 m and 2.70 m deep.",
      "Chief engineer added the street.",
    ]
  })
}

test "a note reaches the others at once, and older entries are a page away" {
  play(() => {
    town = Town()
    for number in 1..=9 {
      town.chief.send(Server.diary.add_note(town.street, "Note {number}"))
    }

    (omar, salma) = (town.open_street(town.omar), town.open_street(town.salma))
    omar.type("Note", "Can you wait until the 21st?")
    omar.click("Add note")
    wait(5s)
    expect omar.value("Note") == ""
    expect salma.texts(css(".diary p"))[0] == "Omar Can you wait until the 21st?"
    salma.click("Older")
    expect salma.texts(css(".diary p")) == ["Chief engineer added the street."]
  })
}

test "a note can be finished after looking up an older entry, and then shows at the top" {
  play(() => {
    town = Town()
    town.fill_diary()
    tab = town.open_street(town.omar)
    tab.type("Note", "As we agreed")
    tab.click("Older")
    expect tab.texts(css(".diary p")) == ["Chief engineer added the street."]
    if each(true, false) { tab.click("Newest") }
    expect tab.value("Note") == "As we agreed"
    tab.click("Add note")
    expect tab.texts(css(".diary p"))[0] == "Omar As we agreed"
  })
}

test "the keyboard's focus stays on Older, or on Newest at the last page" {
  play(() => {
    town = Town()
    town.fill_diary(note_count: 25)
    tab = town.open_street(town.omar)
    tab.focus("Older")
    for (number, focused) in [(15, "Older"), (5, "Newest"), (25, "Older")] {
      tab.press("enter")
      expect tab.texts(css(".diary p"))[0] == "Chief engineer Note {number}"
      expect tab.is_focused(focused)
    }
  })
}

type Glance = turn_page | select_line | follow_clash | close_line | sort_lines | get_news

fn take_glance(town: Town, tab: BrowserTab, glance: Glance) {
  match glance {
    :turn_page => tab.click(if tab.is_visible("Older") { "Older" } else { "Newest" })
    :select_line => tab.click("Select T1")
    :follow_clash => tab.click(css(".clashes a", text: "T1 Fiber duct · Salma"))
    :close_line => if tab.is_visible("Close T1") { tab.click("Close T1") }
    :sort_lines => tab.click(css("th button", text: "Engineer"))
    :get_news => town.salma.send(Server.diary.add_note(town.street, "News"))
  }

  wait(3s)
}

test "a note stays in its field, whatever its writer looks at in the street" (
  glances: [Glance; 4],
) {
  set_time_limit(2m)
  play(() => {
    town = Town()
    _ = (town.place(town.omar, sewer), town.place(town.salma, duct))
    town.fill_diary()
    tab = town.open_street(town.omar)
    tab.type("Note", "As we agreed")
    for glance in glances {
      take_glance(town, tab, glance)
      expect tab.value("Note") == "As we agreed"
    }
  })
}

test "a note has up to 1,000 characters of any size, and isn't blank" {
  play(() => {
    town = Works().town
    (written, tab) = (town.diary(), town.open_street(town.omar))
    for refused in ["ش".repeat(1_001), Text(" ")] {
      tab.type("Note", refused)
      tab.click("Add note")
      expect tab.is_visible("Write a note of up to 1,000 characters.") and town.diary() == written
    }

    longest = "ش".repeat(1_000)
    tab.type("Note", longest)
    tab.click("Add note")
    expect town.diary() == ["Omar {longest}"] + written
  })
}

test "an observer can't write a note" {
  play(() => {
    (town, (dina, _)) = (Town(), invited("Dina"))
    expect not town.open_street(dina).is_visible("Add note")
    expect dina.send(Server.diary.add_note(town.street, "Hello")) fails e
      and e.message == "An observer can't change anything."
  })
}
