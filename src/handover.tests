import calls { Edit }
import tasks
import test_tabs { css }
import server/scenarios
import ../share/line { Plan }
import ./main { play }
import ./people { id_of, invited }
import ./town { Town, Works, duct, sewer, sewer_changed_to }
import ./lines

with scenarios

test "the chief hands an engineer's lines to a colleague, and none of them moves" with test_tabs {
  play(() => {
    (town, (hany, hany_id)) = (Town(), invited("Hany", :sewer))
    (planned, laid) = (town.place(town.omar, sewer), town.place(town.omar, duct))
    town.lay(town.omar, laid)
    _ = town.place(invited("Nour", :sewer).0, sewer)
    tab = town.chief.open_tab("/people")
    tab.click("Change omar@example.com")
    tab.click("Hand over their lines…")
    tab.type("To", hany_id)
    tab.click("Hand over")
    expect tab.is_visible("Handed over 2 lines.")
    expect town.lines().map(it => it.engineer) == ["Hany", "Hany", "Nour"]
    expect town.lines().map(it => it.plan) == [sewer, duct, sewer]
    expect town.open_street(hany).texts(css(".diary p"))[0] == "Chief engineer handed S2 to Hany."

    moved = Plan { ..sewer, position: 3 }
    expect town.update(town.omar, planned, moved) fails e and e.kind is :forbidden
    expect town.update(hany, laid, moved) fails e and e.kind is :forbidden
    town.update(hany, planned, moved)
  })
}

test "only the chief hands a line over, and only to a working engineer of its service" {
  play(() => {
    (town, (hany, hany_id)) = (Town(), invited("Hany", :sewer))
    omar_id = town.line(town.place(town.omar, sewer)).engineer_id
    to_hany = Server.handover.hand_over(omar_id, hany_id)
    expect hany.send(to_hany) fails e and e.kind is :forbidden

    to_water = Server.handover.hand_over(omar_id, invited("Mona", :water).1)
    expect town.chief.send(to_water) fails e
      and e.message == "They have no water lines to hand over."

    town.chief.send(Server.people.set_disabled(hany_id, true))
    for call in [to_hany, Server.handover.hand_over(omar_id, invited("Dina").1)] {
      expect town.chief.send(call) fails e and e.message == "Choose an engineer who can sign in."
    }
  })
}

test "lines aren't handed to the engineer who has them" {
  play(() => {
    Works { town, s1, .. } = Works()
    omar_id = town.line(s1).engineer_id
    expect town.chief.send(Server.handover.hand_over(omar_id, omar_id)) fails e
      and e.message == "They already have those lines."
  })
}

test "an engineer who changes service can't touch their old lines" {
  play(() => {
    town = Town()
    id = town.place(town.omar, sewer)
    town.chief.send(
      Server.people.set_role(town.line(id).engineer_id, each(:water, :observer, :chief))
    )
    expect town.update(town.omar, id, duct) fails e
      and e.message.starts_with("You no longer work on that service.")
  })
}

test "an engineer who becomes chief can hand over their own lines" with test_tabs {
  play(() => {
    (town, (_, hany_id)) = (Town(), invited("Hany", :sewer))
    id = town.place(town.omar, sewer)
    town.chief.send(Server.people.set_role(town.line(id).engineer_id, :chief))
    tab = town.omar.open_tab("/people")
    tab.click("Change omar@example.com")
    expect not tab.is_visible("Disable the account")
    tab.click("Hand over their lines…")
    tab.type("To", hany_id)
    tab.click("Hand over")
    expect town.line(id).engineer == "Hany"
  })
}

// If the invitation were then withdrawn, the lines would belong to nobody that the chief can name.
test "a line isn't handed to someone who has only been invited" with test_tabs {
  play(() => {
    (town, _) = (Town(), invited("Hany", :sewer))
    omar_id = town.line(town.place(town.omar, sewer)).engineer_id
    town.chief.send(Server.people.invite("Nour", "nour@example.com", :sewer))
    handing = Server.handover.hand_over(omar_id, id_of(town.chief, "Nour"))
    expect town.chief.send(handing) fails e and e.message == "Choose an engineer who can sign in."

    tab = town.chief.open_tab("/people")
    tab.click("Change omar@example.com")
    tab.click("Hand over their lines…")
    expect tab.texts(css("dialog option")).sorted() == [
      "Choose an engineer",
      "Hany · Sewer engineer · hany@example.com",
      "Salma · Telephone engineer · salma@example.com",
    ]
  })
}

test "the chief can tell two engineers of one name apart" with test_tabs {
  play(() => {
    town = Town()
    _ = (invited("hany", :sewer, called: "Hany"), invited("hany2", :sewer, called: "Hany"))
    tab = town.chief.open_tab("/people")
    tab.click("Change omar@example.com")
    tab.click("Hand over their lines…")
    choices = tab.texts(css("dialog option")).filter(choice => choice.starts_with("Hany"))
    expect choices.size == 2 and choices[0] != choices[1]
  })
}

// Only an address is sure to be one person's.
test "whatever they're called, lines go between the addresses that the chief saw" with test_tabs {
  set_time_limit(2m)
  play(() => {
    (town, name) = (Town(), each("Omar", "Omar ", "عمر"))
    namesakes = [invited("first", :sewer, called: name), invited("second", :sewer, called: name)]
    (at, address) = each((0, "first@example.com"), (1, "second@example.com"))
    id = town.place(town.omar, sewer)
    tab = town.chief.open_tab("/people")
    tab.click("Change omar@example.com")
    tab.click("Hand over their lines…")
    expect tab.has_text(css("dialog"), "omar@example.com")
    [choice] = tab.texts(css("dialog option")).filter(it => it.ends_with(" {address}"))
      else panic("just one choice has that address")
    tab.type("To", choice)
    tab.click("Hand over")
    expect town.line(id).engineer_id == namesakes[at].1
  })
}

test "a move that races a handover doesn't take the line back, and isn't lost" {
  play(() => {
    (town, (_, hany_id)) = (Town(), invited("Hany", :sewer))
    (id, moved) = (town.place(town.omar, sewer), Plan { ..sewer, position: 3 })
    moving = Server.lines.update(town.street, id, sewer_changed_to(moved))
    handing = Server.handover.hand_over(town.line(id).engineer_id, hany_id)
    replies = simulate(only: [], () => tasks.map_index(2, i => {
      if i == 0 { town.omar.post_call(moving) } else { town.chief.post_call(handing) }
    }))

    expect replies[1].status() == 200 and town.line(id).engineer == "Hany"
    outcome = (replies[0].status(), town.line(id).plan)
    expect outcome == (200, moved) or outcome == (403, sewer)
  })
}
