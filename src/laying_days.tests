// The day that a line was laid: when an engineer's word is enough, and what the chief can do.
import tasks
import test_tabs { css }
import time { Date }
import server/saved_state
import server/scenarios { TestClient, kill, start, wait }
import ../share/line { Line, Plan }
import ../share/roles { Role }
import ../share/section { february, march }
import ../share/street { Street }
import ./handover
import ./main { play }
import ./people { invited }
import ./town { Town, duct, nile_street, sewer }

with scenarios, test_tabs

// Salma records T1 as laid on 20 February, and then Omar records S1 for the day before. Returns
// S1's id.
fn backdate_sewer(town: Town, plan: Plan = sewer) -> Text {
  (deep, shallow) = (town.place(town.omar, plan), town.place(town.salma, duct))
  town.lay(town.salma, shallow, february(20))
  town.lay(town.omar, deep, february(19))
  deep
}

// Expects Omar, Salma and the chief each to have this count in the bar, and these clashes.
fn expect_clashes(town: Town, expected: List<Text>) {
  for person in [town.omar, town.salma, town.chief] {
    tab = person.open_tab("/clashes")
    expect tab.texts(css("nav .badge, .clashes :is(h3, p, .badge)")) == expected
    tab.close()
  }
}

const waiting: List<Text> = [
  "1",
  "S1's trench may have uncovered T1",
  "S1 is recorded as laid on 19 Feb 2027, but T1 had already been recorded as laid on 20 Feb 2027. This is waiting for the chief to confirm or correct S1's day.",
]

test "an earlier day locks the line, but its clash waits for the chief, even after a restart" {
  play(() => {
    town = Town()
    id = backdate_sewer(town)
    expect town.update(town.omar, id, Plan { ..sewer, position: 3 }) fails e
      and e.message == "That line has been laid, so it can't be changed."
    expect_clashes(town, waiting)
    kill()
    start([])
    expect_clashes(town, waiting)
  })
}

test "a clash that waits for the chief is drawn and counted like any that's open" {
  play(() => {
    town = Town()
    _ = backdate_sewer(town)
    tab = town.open_street(town.salma)
    expect tab.texts(css("hgroup .badge, .clashes :is(h3, p)"))
      == ["1 clash", waiting[1], waiting[2]]
    expect tab.count(css(".drawing .uncovering")) == 1 and tab.count(css(".sewer.uncovering")) == 1
    expect tab.count(css(".drawing .marked")) == 1 and tab.count(css(".telephone.marked")) == 1
    expect tab.texts(css("tbody td:last-child")) == ["1", "1"]
    tab.click("Streets")
    expect tab.texts(css(".stats dd, .caption .badge")) == ["1", "2 of 2", "0", "1", "1 clash"]
  })
}

test "nothing waits if the earlier line was recorded first" {
  play(() => {
    town = Town()
    town.lay(town.omar, town.place(town.omar, sewer), february(19))
    town.lay(town.salma, town.place(town.salma, duct), february(20))
    expect_clashes(town, [])
  })
}

test "nothing waits if the trench was shored, and so missed the other line" {
  play(() => {
    town = Town()
    _ = backdate_sewer(town, plan: Plan { ..sewer, walls: :shored })
    expect_clashes(town, [])
  })
}

test "whether a clash waits goes by today's ground" {
  play(() => {
    town = Town()
    _ = backdate_sewer(town)
    town.edit_street(Street { ..nile_street, ground: :rock })
    expect_clashes(town, [])
    town.edit_street(nile_street)
    expect_clashes(town, waiting)
  })
}

test "an engineer is warned that an earlier day won't end their clash" {
  play(() => {
    town = Town()
    town.lay(town.salma, town.place(town.salma, duct), february(20))
    tab = town.open_panel(town.omar, town.place(town.omar, sewer))
    tab.click("Record as laid")
    tab.type("Day it was laid", "2027-02-19")
    expect tab.is_visible("Laid on that day, it will have 1 clash.")
  })
}

fn correct_day(town: Town, person: TestClient, id: Str, day: Date) {
  seen = Seen.of(town.line(id).laid?.day else panic("that line isn't laid"))
  person.send(Server.laying_days.correct(town.street, id, seen, day, "Site log"))
}

test "the chief confirms the day from the clash, which then goes for everyone" {
  play(() => {
    town = Town()
    _ = backdate_sewer(town)
    tab = town.chief.open_tab(each("/clashes", "/streets/{town.street}"))
    tab.click("Confirm S1's day")
    expect tab.is_visible("Was S1 laid on 19 Feb 2027?")
    tab.click("Confirm it")
    expect tab.is_visible("S1's day is confirmed.")
    tab.close()
    kill()
    start([])
    expect_clashes(town, [])
    expect town.diary()[0] == "Chief engineer confirmed that S1 was laid on 19 Feb 2027."
  })
}

test "confirming the other line's day doesn't end the wait" {
  play(() => {
    town = Town()
    _ = backdate_sewer(town)
    duct_id = town.lines()[1].id
    town.chief.send(Server.laying_days.confirm(town.street, duct_id, Seen.of(february(20))))
    expect_clashes(town, waiting)
  })
}

test "nobody else has a say on a day" {
  play(() => {
    town = Town()
    (id, seen) = (backdate_sewer(town), Seen.of(february(19)))
    written = town.diary()
    for other in [town.omar, town.salma, invited("Dina").0] {
      expect other.send(Server.laying_days.confirm(town.street, id, seen)) fails e
        and e.message == "Only the chief engineer can do that."
      expect correct_day(town, other, id, february(22)) fails e
        and e.message == "Only the chief engineer can do that."
      tab = town.open_panel(other, id)
      expect tab.count(css(".clashes button")) == 0 and not tab.is_visible("Correct S1's day")
      tab.close()
    }

    expect_clashes(town, waiting)
    expect town.diary() == written
  })
}

test "a line that's still planned has no day to settle" {
  play(() => {
    town = Town()
    (id, seen) = (town.place(town.omar, sewer), Seen.of(sewer.date))
    refusal = "That line hasn't been recorded as laid."
    expect town.chief.send(Server.laying_days.confirm(town.street, id, seen)) fails e
      and e.message == refusal
    expect town.chief.send(
      Server.laying_days.correct(town.street, id, seen, march(1), "Log")
    ) fails e and e.message == refusal
  })
}

const first_of_1900 = Date { year: 1900, month: 1, day: 1 }
const last_of_1899 = Date { year: 1899, month: 12, day: 31 }
const too_early = "Enter a day from 1 Jan 1900 on, with the year in four digits."

test "a line isn't recorded as laid before 1900" {
  play(() => {
    town = Town()
    id = town.place(town.omar, sewer)
    for day in [Date { ..march(1), year: 1027 }, last_of_1899] {
      expect town.lay(town.omar, id, day) fails e and e.message == too_early
      expect not town.line(id).is_laid()
    }

    town.lay(town.omar, id, first_of_1900)
    expect town.line(id).laid?.day == first_of_1900
  })
}

test "the chief puts a mistyped day right, though it's in no clash" {
  play(() => {
    town = Town()
    id = town.place(town.omar, sewer)
    town.lay(town.omar, id, Date { ..march(1), year: 1927 })
    tab = town.open_panel(town.chief, id)
    tab.click("Correct S1's day")
    expect tab.value("Day it was laid") == "1927-03-01"
    tab.type("Day it was laid", "2027-03-01")
    tab.type("Reason", "A slip in the year")
    tab.click("Correct it")
    expect tab.is_visible("Omar · Laid 1 Mar 2027") and tab.count(css("dialog")) == 0
    expect town.diary()[0]
      == "Chief engineer corrected the day that S1 was laid from 1 Mar 1927 to 1 Mar 2027: “A slip in the year”"
  })
}

fn built(day: Str) -> List<Text> {
  [
    "S1's trench may have uncovered T1",
    "S1 was laid on {day}, and T1 was laid on 20 Feb 2027. Neither can move now.",
    "Built",
  ]
}

test "the chief corrects the day from the clash, and clashes follow it, but nothing else does" {
  play(() => {
    town = Town()
    id = backdate_sewer(town)
    at_first = town.line(id)
    tab = town.chief.open_tab(each("/clashes", "/streets/{town.street}"))
    tab.click("Correct S1's day")
    tab.type("Day it was laid", "2027-02-22")
    tab.type("Reason", "Site log")
    tab.click("Correct it")
    expect tab.is_visible("S1's day is corrected.")
    tab.close()
    expect_clashes(town, built("22 Feb 2027"))
    expect town.diary()[0]
      == "Chief engineer corrected the day that S1 was laid from 19 Feb 2027 to 22 Feb 2027: “Site log”"

    correct_day(town, town.chief, id, february(20))
    expect_clashes(town, built("20 Feb 2027"))
    correct_day(town, town.chief, id, february(18))
    expect_clashes(town, [])
    expect Line { ..town.line(id), laid: at_first.laid } == at_first
  })
}

test "a line that's corrected to another's day still comes first if it was recorded first" {
  play(() => {
    town = Town()
    id = town.place(town.omar, sewer)
    town.lay(town.omar, id, february(22))
    town.lay(town.salma, town.place(town.salma, duct), february(20))
    correct_day(town, town.chief, id, february(20))
    expect_clashes(town, [])
  })
}

test "correcting the other line's day can leave a clash waiting" {
  play(() => {
    town = Town()
    shallow = town.place(town.salma, duct)
    town.lay(town.salma, shallow, february(10))
    town.lay(town.omar, town.place(town.omar, sewer), february(19))
    correct_day(town, town.chief, shallow, february(20))
    expect_clashes(town, waiting)
  })
}

test "a correction can be to any day from 1900 to today, even the one that it had" {
  play(() => {
    town = Town()
    (id, day) = (backdate_sewer(town), each(first_of_1900, february(19), march(1)))
    correct_day(town, town.chief, id, day)
    expect town.line(id).laid?.day == day and town.line(id).laid?.is_vouched_for == true
    expect town.diary()[0].contains("from 19 Feb 2027 to {calendar.written(day)}")
  })
}

test "a correction that's refused is explained, and changes neither the clash nor the diary" {
  play(() => {
    town = Town()
    _ = backdate_sewer(town)
    (written, tab) = (town.diary(), town.open_street(town.chief))
    (day, reason, message) = each(
      ("2027-03-02", "Site log", "That day hasn't come yet."),
      ("1899-12-31", "Site log", too_early),
      ("2027-02-22", " \u{a0} ", "Give a reason."),
    )
    tab.click("Correct S1's day")
    tab.type("Day it was laid", day)
    tab.type("Reason", reason)
    tab.click("Correct it")
    expect tab.has_text(css(".field-error"), message)
    tab.close()
    expect_clashes(town, waiting)
    expect town.diary() == written
  })
}

test "a chief's form keeps its day when another corrects it, and isn't saved unnoticed" {
  play(() => {
    (town, (other_chief, _)) = (Town(), invited("Laila", :chief))
    id = town.place(town.omar, sewer)
    town.lay(town.omar, id, february(19))
    tab = town.open_panel(town.chief, id)
    tab.click("Correct S1's day")
    tab.type("Reason", "It was right")
    correct_day(town, other_chief, id, february(22))
    wait(5s)
    expect tab.value("Day it was laid") == "2027-02-19"
      and tab.has_text(css("dialog"), "22 Feb 2027")
    tab.click("Correct it")
    expect town.line(id).laid?.day == february(22)
    expect town.chief.send(
      Server.laying_days.confirm(town.street, id, Seen.of(february(19)))
    ) fails e and e.code == "changed_elsewhere"
  })
}

test "of two corrections at once just one is saved, and neither undoes a handover" {
  play(() => {
    (town, (laila, _), (_, hany_id)) = (Town(), invited("Laila", :chief), invited("Hany", :sewer))
    (id, seen) = (backdate_sewer(town), Seen.of(february(19)))
    (chiefs, days) = ([town.chief, laila], [february(21), february(22)])
    handing = Server.handover.hand_over(town.line(id).engineer_id, hany_id)
    replies = simulate(only: [], () => tasks.map_index(3, i => {
      if i == 2 { return laila.post_call(handing) }
      chiefs[i].post_call(Server.laying_days.correct(town.street, id, seen, days[i], "Site log"))
    }))

    expect replies[..2].count(reply => reply.status() == 200) == 1
    expect town.line(id).laid?.day == if replies[0].status() == 200 { days[0] } else { days[1] }
    expect town.line(id).engineer == "Hany"
    expect town.diary().count(entry => entry.contains("corrected")) == 1
  })
}

// No call can save such a line now, so this begins from the tables.
test "a line that was saved as laid in 1027 can be corrected, but not confirmed" {
  (chief, mistyped) = (backend.fake_user("ann"), Date { ..march(1), year: 1027 })
  var db = State {}, tx = saved_state.fake_tx("ann", march(1).start_of_day(), Role.chief.rank)
  laid = Laying { day: mistyped, recorded_at: tx.now }
  db.lines.put(("nile", "s1"), Private("omar", SavedLine {
    service: :sewer,
    number: 1,
    plan: sewer,
    laid,
  }))

  expect confirm(chief, edit db, edit tx, "nile", "s1", Seen.of(mistyped)) fails _
  correct(chief, edit db, edit tx, "nile", "s1", Seen.of(mistyped), march(1), "A slip in the year")
  expect access.lines_in(db, access.chief(tx), "nile")[0].laid?.day == march(1)
}
