import calls { Edit, Seen }
import server/access_test { Customer }
import server/scenarios { TestClient, anonymous }
import server/two_worlds
import ../share/section { march }
import ../share/standards { placeholders }
import ../share/street { Street }
import ./account { joined, signed_in }
import ./main { play }
import ./people { invited }
import ./rulebook
import ./streets
import ./town { Town, nile_street, sewer, sewer_changed_to, sewer_sketch }
import ./laying_days
import ./lines
import ./handover
import ./sections
import ./diary

// Everyone with a role works on the same town, so all routes are shared. What this tests is that
// each one, including any that's added later, refuses the people who are listed in `refused`.
test "each route refuses the roles that may not use it" with scenarios {
  set_time_limit(5m)
  access_test.run(play, set_up_users, [:shared("/*")])
}

// The test above lets a `:shared` route send anything. This one plays a scene twice, changing only
// a secret, and fails if any route then sends an outsider something different. Copy it for each
// thing that your app hides, such as a private title or a bid.
test "only the chief can tell what a member's email address is" with scenarios {
  set_time_limit(5m)
  two_worlds.run(play, worlds => {
    (chief, (bo, _)) = (signed_in("chief"), invited("bo"))
    _ = worlds.secretly_either(
      owner: chief,
      outsiders: [bo, anonymous()],
      () => chief.post_call(Server.people.invite("Ann", "ann@example.com", :observer)),
      () => chief.post_call(Server.people.invite("Ann", "amy@example.com", :observer)),
    )
    for outsider in [bo, anonymous()] { try_other_calls(outsider, "no-such-street") }
  })
}

// In the test above, Ann has done nothing. Here everyone has lines, and is named in the diary.
test "nothing that's done in the town shows the others an email address" with scenarios {
  play(() => {
    (town, (_, hany_id)) = (Town.busy(), invited("Hany", :sewer))
    _ = town.chief.send(Server.rulebook.update(Edit.of(placeholders, placeholders)))
    _ = town.chief.send(Server.handover.hand_over(town.lines()[0].engineer_id, hany_id))
    reader = each(town.salma, invited("Dina").0)
    replies = [
      reader.post_call(Server.sections.get(town.street)),
      reader.post_call(Server.sections.all()),
      reader.post_call(Server.sections.my_clashes(1)),
      reader.post_call(Server.diary.page(town.street, "")),
    ]
    expect replies.all(reply => reply.contains("Hany") and not reply.contains("@"))
    approval = reader.post_call(Server.rulebook.get())
    expect approval.contains("Chief engineer") and not approval.contains("@")
  })
}

test "someone with no role can't tell where a line is" with scenarios {
  set_time_limit(5m)
  two_worlds.run(play, worlds => {
    (town, newcomer) = (Town(), joined("mal"))
    _ = worlds.secretly(
      owner: town.omar,
      outsiders: [newcomer, anonymous()],
      () => town.omar.post_call(Server.lines.place(town.street, sewer_sketch)),
    )
    for outsider in [newcomer, anonymous()] { try_other_calls(outsider, town.street) }
  })
}

// two_worlds can't make up arguments for these. A refusal to narrow a street would name a line in
// it.
fn try_other_calls(outsider: TestClient, street: Str) {
  narrowing = Edit.of(nile_street, Street { ..nile_street, width: 4 })
  seen = Seen.of(march(1))
  _ = outsider.post_call(Server.streets.add(nile_street))
  _ = outsider.post_call(Server.streets.update(street, narrowing))
  _ = outsider.post_call(Server.streets.remove(street, Seen.of(nile_street)))
  _ = outsider.post_call(Server.lines.update(street, "a line", sewer_changed_to(sewer)))
  _ = outsider.post_call(Server.rulebook.update(Edit.of(placeholders, placeholders)))
  _ = outsider.post_call(Server.laying_days.confirm(street, "a line", seen))
  _ = outsider.post_call(Server.laying_days.correct(street, "a line", seen, march(1), "Site log"))
  _ = outsider.post_call(Server.handover.hand_over("someone", "someone else"))
}

// What a role may use follows `except`, so that a route that's added later is refused too.
const own_account = "/_calls/account/* /_calls/reset/* /_calls/session /_calls/sign_out"
const not_for_newcomers = "/_calls/* except {own_account}"
const reading = "{own_account} /_calls/rulebook/get /_calls/sections/* /_calls/diary/page /_calls/handover/leavers"
const not_for_observers = "/_calls/* except {reading}"
const not_for_engineers = "{not_for_observers} /_calls/lines/* /_calls/diary/add_note"

// This is called for each of two engineers, on one server. If the test can't make an export work,
// it prints a line to add here, and a release waits for that.
fn set_up_users(name: Str) -> Customer {
  (chief, (engineer, _)) = (signed_in("chief"), invited(name, :water))
  (signed_out, newcomer) = (joined("old-{name}"), joined("new-{name}"))
  expect signed_out.post("/_calls/sign_out", "").status() == 204
  ((observer, _), (leaver, leaver_id)) = (invited("guest-{name}"), invited("left-{name}", :chief))
  chief.send(Server.people.set_disabled(leaver_id, true))
  street = chief.send(Server.streets.add(Street { ..nile_street, name: "{name} street" }))
  line = engineer.send(Server.lines.place(street, sewer_sketch))
  _ = engineer.send(Server.lines.update(street, line, sewer_changed_to(sewer)))
  spare = engineer.send(Server.lines.place(street, sewer_sketch))
  engineer.send(Server.lines.remove(street, spare, Seen.of(sewer)))
  laid = engineer.send(Server.lines.place(street, sewer_sketch))
  engineer.send(Server.lines.record_laid(street, laid, Seen.of(sewer), march(1)))
  chief.send(Server.laying_days.confirm(street, laid, Seen.of(march(1))))
  chief.send(Server.laying_days.correct(street, laid, Seen.of(march(1)), march(1), "Site log"))
  Customer {
    people: [copy chief, copy engineer],
    refused: [
      (signed_out, "/_calls/account/me"),
      (leaver, not_for_newcomers),
      (newcomer, not_for_newcomers),
      (observer, not_for_observers),
      (engineer, not_for_engineers),
    ],
  }
}
