import test_tabs { css, open_tab }
import server/scenarios
import ./account { sign_in_by_form, signed_in }
import ./main { play }
import ./people { invited }
import ./sections
import ./town { Town, nile_street, sewer }

test "a new town has no streets, and a sign-out clears every tab" with scenarios, test_tabs {
  play(() => {
    (_, tab) = (invited("mona"), open_tab("/"))
    sign_in_by_form(tab, "mona", "a-password")
    expect tab.is_visible("There are no streets yet.")
    open_tab("/").click("Sign out")
    expect tab.is_visible("Sign in") and not tab.is_visible("There are no streets yet.")
  })
}

test "the chief adds a street, once its sidewalks fit" with scenarios, test_tabs {
  play(() => {
    chief = signed_in("chief")
    tab = chief.open_tab("/")
    tab.click("Add a street")
    tab.type("Name", "Nile Street")
    tab.type("Width (m)", "12")
    tab.type("Sidewalk (m)", "6.5")
    tab.click("Add")
    expect tab.is_visible("The two sidewalks are wider than the street.")
    tab.type("Sidewalk (m)", "2")
    tab.click("Add")
    expect chief.send(Server.sections.all()).map(it => it.street) == [nile_street]
  })
}

test "no two streets have one name" with scenarios {
  play(() => {
    chief = signed_in("chief")
    (other, same) =
      (Street { ..nile_street, name: "شارع النيل" }, Street { ..nile_street, name: " nile STREET" })
    _ = chief.send(Server.streets.add(nile_street))
    id = chief.send(Server.streets.add(other))
    refusal = "There's already a street called Nile Street."
    expect chief.send(Server.streets.add(same)) fails e and e.message == refusal
    expect chief.send(Server.streets.update(id, Edit.of(other, same))) fails e
      and e.message == refusal
  })
}

test "a second space or an invisible mark doesn't make another name" with scenarios {
  play(() => {
    town = Town()
    same = Street { ..nile_street, name: each("Nile  Street", "Nile Street\u{200f}") }
    expect town.chief.send(Server.streets.add(same)) fails e
      and e.message == "There's already a street called Nile Street."
  })
}

test "only the chief adds, edits or removes a street" with scenarios, test_tabs {
  play(() => {
    (chief, (mona, _)) = (signed_in("chief"), invited("mona", each(:water, :observer)))
    id = chief.send(Server.streets.add(nile_street))
    widening = Server.streets.update(id, Edit.of(nile_street, Street { ..nile_street, width: 14 }))
    removing = Server.streets.remove(id, Seen.of(nile_street))
    expect not mona.open_tab("/").is_visible("Add a street")
    expect mona.send(Server.streets.add(nile_street)) fails e and e.kind is :forbidden
    expect mona.send(widening) fails e and e.kind is :forbidden
    expect mona.send(removing) fails e and e.kind is :forbidden

    wider = chief.send(widening)
    expect chief.send(removing) fails e and e.code == "changed_elsewhere"
    chief.send(Server.streets.remove(id, Seen.of(wider)))
    expect mona.send(Server.sections.all()).is_empty()
  })
}

test "the chief changes the ground, which widens the trenches" with scenarios, test_tabs {
  play(() => {
    town = Town()
    _ = town.place(town.omar, sewer)
    expect not town.open_street(town.omar).is_visible("Edit the street")
    tab = town.open_street(town.chief)
    tab.click("Edit the street")
    expect not tab.is_visible("Remove the street")
    tab.type("Ground", "sand")
    tab.click("Save")
    expect tab.texts(css(".label text")) == ["S1", "6.70 m wide"]
  })
}

test "the chief removes an empty street" with scenarios, test_tabs {
  play(() => {
    town = Town()
    tab = town.open_street(town.chief)
    for button in ["Edit the street", "Remove the street", "Remove it"] { tab.click(button) }
    expect tab.is_visible("There are no streets yet.")
    expect town.place(town.omar, sewer) fails e
      and e.message == "That street isn't in the town's plan."
  })
}
