// Work that takes more than a day.
import test_tabs { css }
import server/scenarios { wait }
import ../share/line { Plan }
import ../share/section { march }
import ./main { play }
import ./screens { clashes_on, dig_order_on }
import ./town { Town, Works, long_cable, long_duct, long_sewer }

with scenarios, test_tabs

test "days of work are edited, and show in the diary, the panel and the tables" {
  play(() => {
    Works { town, t1, .. } = Works()
    tab = town.open_form(town.salma, t1)
    expect tab.value("Days of work") == "3"
    tab.type("Days of work", "4")
    tab.click("Save")
    expect town.line(t1).plan == Plan { ..long_duct, work_days: 4 }
    expect tab.texts(css(".diary p"))[0] == "Salma changed T1's days of work from 3 to 4."
    expect tab.texts(css(".line-panel dl > div"))[3] == "Days of work 4"
    expect tab.texts(css("table tr > :nth-child(7)")) == ["Days of work", "5", "10", "4"]
    tab.click("Schedule")
    expect tab.texts(css("table tr > :nth-child(6)")) == ["Days of work", "5", "10", "4"]
  })
}

test "a new line has one day of work" {
  play(() => {
    town = Town()
    tab = town.open_form(town.omar)
    expect tab.value("Days of work") == "1"
    tab.click("Save")
    expect town.lines().map(it => it.plan.work_days) == [1]
  })
}

test "days of work are a whole number from 1 to 365, and may begin in the past" {
  play(() => {
    Works { town, s1, .. } = Works()
    tab = town.open_form(town.omar, s1)
    for typed in ["0", "366", "2.5"] {
      tab.type("Days of work", typed)
      tab.click("Save")
      expect tab.has_text(css(".field-error"), "whole number") and town.line(s1).plan == long_sewer
    }

    tab.type("Days of work", "365")
    tab.click("Save")
    expect town.line(s1).plan == Plan { ..long_sewer, work_days: 365 }
  })
}

test "the server refuses those days too" {
  play(() => {
    town = Town()
    (days, status) = each(("0", 400), ("366", 400), ("2.5", 400), ("365", 200))
    plan = `"name":"Main","position":6,"depth":1,"size":200,"walls":"sloped","date":"2027-03-20"`
    body = "\{\"street_id\":\"{town.street}\",\"plan\":\{{plan},\"work_days\":{days}}}"
    expect town.omar.post("/_calls/lines/place", body).status() == status
  })
}

test "only a line's engineer changes its days of work, and only until it's laid" {
  play(() => {
    (Works { town, s1, .. }, longer) = (Works(), Plan { ..long_sewer, work_days: 11 })
    for other in [town.salma, town.chief] {
      expect town.update(other, s1, longer) fails e
        and e.message == "Only a line's own engineer can change it."
    }

    town.lay(town.omar, s1)
    expect town.update(town.omar, s1, longer) fails e
      and e.message == "That line has been laid, so it can't be changed."
    expect town.line(s1).plan == long_sewer
  })
}

test "a trench has to be closed before the first day of work on a line that it passes through" {
  play(() => {
    works = Works()
    Works { town, t1, .. } = works
    expect works.open_counts() == [0, 0, 0]
    town.update(town.salma, t1, Plan { ..long_duct, work_days: 4 })
    expect works.open_counts() == [1, 1, 0]
    tab = town.open_form(town.salma, t1)
    expect clashes_on(tab) == [
      "S1's trench would uncover T1",
      "S1 is due on 20 Mar 2027, and the first day of work on T1 is 20 Mar 2027. S1 has to be laid first.",
    ]

    tab.click("Lay it on 24 Mar 2027")
    tab.click("Save")
    expect town.line(t1).plan == Plan { ..long_duct, date: march(24), work_days: 4 }
    expect works.open_counts() == [0, 0, 0]
    town.update(town.salma, t1, Plan { ..long_duct, date: march(21), work_days: 1 })
    expect works.open_counts() == [0, 0, 0]
  })
}

test "who digs first goes by first days, and gives them" {
  play(() => {
    Works { town, karim, p1, .. } = Works()
    town.update(karim, p1, Plan { ..long_cable, date: march(18), position: 9.81 })
    expect dig_order_on(town.open_street(town.chief))
      == [
        "1 | S1 | Due 20 Mar 2027 | First day 11 Mar 2027",
        "2 | P1 | Due 18 Mar 2027 | First day 14 Mar 2027",
        "3 | T1 | Due 23 Mar 2027 | First day 21 Mar 2027 | Must wait for S1",
      ].join(" | ")
  })
}

test "a date whose year is mistyped is still checked, however long the work" {
  play(() => {
    Works { town, karim, p1, .. } = Works()
    town.update(town.omar, town.lines()[0].id, Plan { ..long_sewer, work_days: 365 })
    tab = town.open_form(karim, p1)
    tab.type("Days of work", "365")
    tab.type("Laying date", "1027-03-10")
    expect clashes_on(tab)[1].starts_with("Both are open from 21 Mar 2026 to 1 Mar 2027,")
  })
}
