// The timetable on a street's screen.
import test_tabs { BrowserTab, css }
import time { Date }
import server/scenarios { wait }
import ../share/line { Plan }
import ../share/measures { Meters }
import ../share/section { march }
import ./main { play }
import ./people { invited }
import ./screens { clashes_on }
import ./town {
  Town, Works, duct, early_duct, late_cable, long_cable, long_duct, long_sewer, sewer,
  until_last_minute,
}

with scenarios, test_tabs

fn timetable_on(tab: BrowserTab) -> Text {
  tab.texts(css(".timetable .tag, .timetable .dates > :not(button)")).join(" | ")
}

fn finish_on(tab: BrowserTab) -> Text {
  tab.texts(css(".finish"))[0].replace("At the proposed dates, the street finishes on ", "")
}

fn buttons_on(tab: BrowserTab) -> List<Text> { tab.texts(css(".timetable button")) }

const as_planned = "S1 | Due 20 Mar 2027 | P1 | Due 10 Mar 2027 | T1 | Due 23 Mar 2027"
const settled = "S1 | Due 20 Mar 2027 | P1 | Due 25 Mar 2027 | T1 | Due 28 Mar 2027"
const cable_moved = "P1 | Due 18 Mar 2027 | Proposed 25 Mar 2027"
const duct_moved = "T1 | Due 7 Mar 2027 | Proposed 28 Mar 2027"

test "with no clash, no date would change" {
  play(() => {
    town = Works().town
    tab = town.open_street(town.omar)
    expect timetable_on(tab) == as_planned and finish_on(tab) == "23 Mar 2027."
    expect buttons_on(tab).is_empty()
  })
}

test "a street with nothing to dig, or nothing that can be, has no finish" {
  play(() => {
    town = Town()
    town.lay(town.salma, town.place(town.salma, Plan { ..duct, position: 1 }))
    expect town.open_street(town.omar).is_visible("There are no planned lines.")
    _ = (town.place(town.omar, sewer), town.place(town.omar, sewer))
    expect finish_on(town.open_street(town.omar)) == "No finish can be proposed."
  })
}

test "everyone sees the proposals, but only a line's engineer can take one" {
  play(() => {
    Works { town, p1, .. } = Works(t1: early_duct, p1: late_cable)
    for person in [town.omar, town.chief, invited("Dina").0, invited("Hany", :power).0] {
      tab = town.open_street(person)
      expect timetable_on(tab) == "S1 | Due 20 Mar 2027 | {cable_moved} | {duct_moved}"
      expect finish_on(tab) == "28 Mar 2027." and tab.is_visible("2 clashes")
      expect buttons_on(tab).is_empty()
      expect town.update(person, p1, Plan { ..late_cable, date: march(25) }) fails e
        and e.kind is :forbidden
    }

    expect town.lines().map(it => it.plan) == [long_sewer, early_duct, late_cable]
  })
}

// Where each of these begins and ends, in days from the chart's left edge.
fn charted(tab: BrowserTab, marks: Str, day_count: F64) -> List<Text> {
  chart = tab.bounding_box(css(".axis .track"))
  tab.bounding_boxes(css(".timetable {marks}")).map(box => {
    days =
      [box.x, box.x + box.width].map(x => ((x - chart.x) / chart.width * day_count).to_fixed(1))
    days.join(" to ")
  })
}

test "the chart has each line's days and proposed days, and today, on any screen and on paper" {
  set_time_limit(2m)
  play(() => {
    Works { town, karim, .. } = Works(t1: early_duct, p1: late_cable)
    wait(24h * 8)
    tab = town.open_street(karim)
    (width, is_printing) = each((1280, false), (390, false), (720, true))
    tab.resize(width, 900)
    tab.set_printing(is_printing)

    // It begins with T1's first day, and T1 is overdue, so its days run on to 9 March.
    expect tab.texts(css(".axis .column"))
      == ["5 Mar 2027", "12 Mar 2027", "19 Mar 2027", "26 Mar 2027"]
    expect charted(tab, ".bar:not(.proposed)", 28.0) == ["6.0 to 16.0", "9.0 to 14.0", "0.0 to 5.0"]
    expect charted(tab, ".proposed", 28.0) == ["16.0 to 21.0", "21.0 to 24.0"]
    expect charted(tab, ".today", 28.0) == ["4.0 to 5.0", "4.0 to 5.0", "4.0 to 5.0"]
    expect tab.name_of(css(".timetable .power .proposed"))
      == "Proposed from 21 Mar 2027 to 25 Mar 2027"
    expect tab.is_visible("Today, 9 Mar 2027") and tab.is_visible("Proposed 25 Mar 2027")
    expect tab.is_visible("Take this date for P1") != is_printing
    expect not tab.overflows_horizontally(css("html"))
  })
}

test "each engineer takes their date with one press, in either order" {
  play(() => {
    Works { town, karim, .. } = Works(t1: early_duct, p1: late_cable)
    salmas = (town.open_street(town.salma), "T1", duct_moved, "Salma changed T1's", 7, 28)
    karims = (town.open_street(karim), "P1", cable_moved, "Karim changed P1's", 18, 25)
    for (tab, tag, proposal, entry, from, to) in each([salmas, karims], [karims, salmas]) {
      expect timetable_on(tab).contains(proposal)
      expect buttons_on(tab) == ["Take this date for {tag}"]
      tab.press_in("Take this date for {tag}", "enter")
      wait(5s)
      expect tab.texts(css(".diary p"))[0]
        == "{entry} laying date from {from} Mar 2027 to {to} Mar 2027."
      expect buttons_on(tab).is_empty() and tab.count(css("main :focus")) == 1
    }

    expect timetable_on(karims.0) == settled and clashes_on(karims.0).is_empty()
    expect town.lines().map(it => it.plan)
      == [long_sewer, Plan { ..long_duct, date: march(28) }, Plan { ..long_cable, date: march(25) }]
  })
}

test "two engineers can take their dates at once, whatever the network does" {
  play(() => {
    Works { town, karim, .. } = Works(t1: early_duct, p1: late_cable)
    is_late = each(true, false)
    presses = [(town.open_street(town.salma), "T1"), (town.open_street(karim), "P1")]
    for (tab, tag) in presses {
      tab.set_network(
        if is_late { :late_request(2s) } else { :lost_reply(1) },
        only: "lines/update",
      )
      tab.click("Take this date for {tag}")
    }

    wait(45s)
    tab = town.open_street(town.chief)
    expect timetable_on(tab) == settled and clashes_on(tab).is_empty()
    expect tab.texts(css(".diary p")).count(it => it.contains("changed")) == 2
  })
}

test "a date that's taken from a screen that's behind doesn't undo a newer edit" {
  play(() => {
    Works { town, karim, p1, .. } = Works(t1: early_duct, p1: late_cable)
    tab = town.open_street(karim)
    tab.set_network(:late_request(5s), only: "lines/update")
    tab.click("Take this date for P1")
    town.update(karim, p1, Plan { ..late_cable, work_days: 6 })
    wait(30s)
    expect town.line(p1).plan == Plan { ..late_cable, work_days: 6 }
    expect timetable_on(tab).contains("P1 | Due 18 Mar 2027 | Proposed 26 Mar 2027")
  })
}

test "at midnight a proposal for today moves on, and the line's own date stays until it's taken" {
  play(() => {
    town = Town()
    id = town.place(town.omar, Plan { ..sewer, date: march(1) })
    wait(24h + until_last_minute)
    tab = town.open_street(town.omar)
    expect timetable_on(tab).ends_with("Proposed 2 Mar 2027")
    wait(2m)
    expect town.line(id).plan.date == march(1)
    expect timetable_on(tab).ends_with("Proposed 3 Mar 2027")
    tab.click("Take this date for S1")
    expect town.line(id).plan.date == march(3)
  })
}

test "a line is still proposed a later date once its first day has passed" {
  play(() => {
    Works { town, karim, p1, .. } = Works(p1: late_cable)
    wait(24h * 15)
    tab = town.open_street(karim)
    expect tab.is_visible("Today, 16 Mar 2027") and timetable_on(tab).contains(cable_moved)
    expect tab.is_visible("Take this date for P1") and town.line(p1).plan == late_cable
  })
}

test "a full street of the longest work is dated one line after another" {
  set_time_limit(2m)
  play(() => {
    town = Town()
    for at in 0..40 {
      depth = Meters.units(10 + 30 * at)
      _ = town.place(town.omar, Plan { ..sewer, depth, size: 10, work_days: 365 })
    }

    // That's 39 times 365 days after 20 March 2027.
    tab = town.open_street(town.omar)
    expect finish_on(tab) == "10 Mar 2066." and buttons_on(tab).size == 39
  })
}

test "an overdue line is proposed for today, and holds up the next until it's laid" {
  play(() => {
    Works { town, karim, s1, p1, .. } = Works()
    wait(24h * 9)
    town.lay(karim, p1, march(10))
    wait(24h * 10)
    on_time = town.open_street(town.salma)
    expect clashes_on(on_time).is_empty()
    on_time.close()

    wait(24h)
    tab = town.open_street(town.salma)
    expect clashes_on(tab)[0] == "S1's trench would uncover T1"
    expect timetable_on(tab)
      == "S1 | Overdue since 20 Mar 2027 | Proposed 21 Mar 2027 | T1 | Due 23 Mar 2027 | Proposed 24 Mar 2027"

    town.lay(town.omar, s1, march(20))
    wait(5s)
    expect clashes_on(tab).is_empty() and timetable_on(tab) == "T1 | Due 23 Mar 2027"
  })
}

test "stuck lines get no date, hold up no other, and say why" {
  play(() => {
    town = Works(p1: late_cable).town
    _ = town.place(town.salma, Plan { ..long_duct, position: 7.3 })
    _ = town.place(town.salma, Plan { ..long_duct, position: 7.9, depth: 0.1 })
    tab = town.open_street(town.salma)
    expect timetable_on(tab)
      == [
        "S1 | Due 20 Mar 2027 | {cable_moved}",
        "T1 | Due 23 Mar 2027 | No date: no order works with T2, as each is in the other's trench.",
        "T2 | Due 23 Mar 2027 | No date: no order works with T1, as each is in the other's trench.",
        "T3 | Due 23 Mar 2027 | No date: it has to wait for T2, which can't be dated.",
      ].join(" | ")
    expect finish_on(tab) == "25 Mar 2027, not counting T1, T2, T3." and buttons_on(tab).is_empty()
  })
}

test "a trench through a laid line gets a date, but is marked as still clashing" {
  play(() => {
    Works { town, t1, .. } = Works(p1: late_cable)
    town.lay(town.salma, t1)
    expect timetable_on(town.open_street(town.omar))
      == "S1 | Due 20 Mar 2027 | Still clashes with T1 | {cable_moved}"
  })
}

test "a line says so if the calendar has no date left for it" {
  play(() => {
    Works { town, s1, .. } = Works()
    town.update(town.omar, s1, Plan { ..long_sewer, date: Date { year: 9999, month: 12, day: 31 } })
    tab = town.open_street(town.salma)
    expect timetable_on(tab).ends_with("T1 | Due 23 Mar 2027 | No date: the calendar ends first.")
    expect finish_on(tab) == "31 Dec 9999, not counting T1." and buttons_on(tab).is_empty()
  })
}

// The requests are the last release's, which had no days of work.
test "lines that name no days have one each, which can be enough to clash" {
  play(() => {
    (town, karim) = (Town(), invited("Karim", :power).0)
    for (engineer, position, depth, size, day) in [
      (town.omar, "6", "2.7", 200, 20),
      (town.salma, "7", "0.6", 100, 21),
      (karim, "9.5", "1", 160, 20),
    ] {
      place = "\"position\":{position},\"depth\":{depth},\"size\":{size},\"date\":\"{march(day)}\""
      plan = "\{\"name\":\"Main\",\"walls\":\"sloped\",{place}}"
      body = "\{\"street_id\":\"{town.street}\",\"plan\":{plan}}"
      expect engineer.post("/_calls/lines/place", body).status() == 200
    }

    tab = town.open_street(town.chief)
    expect clashes_on(tab)[1..] == [
      "Both are open on 20 Mar 2027, with 0.69 m between them where 1.00 m is needed. They need different days, or more ground between them.",
    ]
    expect timetable_on(tab)
      == "S1 | Due 20 Mar 2027 | P1 | Due 20 Mar 2027 | Proposed 21 Mar 2027 | T1 | Due 21 Mar 2027 | Proposed 22 Mar 2027"
  })
}
