// The day that a line was laid: when an engineer's word is enough, and what the chief can do.
import test_tabs { css }
import server/scenarios { kill, start }
import ../share/line { Plan }
import ../share/section { february }
import ./main { play }
import ./town { Town, duct, sewer }

with scenarios, test_tabs

// Salma records T1 as laid on 20 February, and then Omar records S1 for the day before. Returns
// S1's id.
fn backdate_sewer(town: Town, plan: Plan = sewer) -> Text {
  (deep, shallow) = (town.place(town.omar, plan), town.place(town.salma, duct))
  town.lay(town.salma, shallow, february(20))
  town.lay(town.omar, deep, february(19))
  deep
}

// Expects Omar, Salma and the chief each to have this count in the bar, and these clashes.
fn expect_clashes(town: Town, expected: List<Text>) {
  for person in [town.omar, town.salma, town.chief] {
    tab = person.open_tab("/clashes")
    expect tab.texts(css("nav .badge, .clashes :is(h3, p, .badge)")) == expected
    tab.close()
  }
}

const waiting: List<Text> = [
  "1",
  "S1's trench may have uncovered T1",
  "S1 is recorded as laid on 19 Feb 2027, but T1 had already been recorded as laid on 20 Feb 2027. This is waiting for the chief to confirm or correct S1's day.",
]

test "an earlier day locks the line, but its clash waits for the chief, even after a restart" {
  play(() => {
    town = Town()
    id = backdate_sewer(town)
    expect town.update(town.omar, id, Plan { ..sewer, position: 3 }) fails e
      and e.message == "That line has been laid, so it can't be changed."
    expect_clashes(town, waiting)
    kill()
    start([])
    expect_clashes(town, waiting)
  })
}
