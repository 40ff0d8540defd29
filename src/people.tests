import test_tabs { css, open_tab, role }
import server/scenarios { TestClient, anonymous, checkpoint }
import ./account { join_by_form, mailed_code, signed_in }
import ./main { play }
import ./people
import ./reset
import ../share/roles { Role }

// Returns someone whom the chief has invited, and their account's id.
// Their address is made from `name`, which is also what they're called unless `called` says.
pub fn invited(name: Str, given: Role = :observer, called: Str? = none) -> (TestClient, Text) {
  (chief, since) = (signed_in("chief"), checkpoint())
  chief.send(Server.people.invite(called else name, "{name.lower_ascii()}@example.com", given))
  anonymous().send(Server.reset.set_password(mailed_code(name, since), "a-password"))
  (signed_in(name), id_of(chief, name))
}

pub fn id_of(chief: TestClient, name: Str) -> Text {
  everyone = chief.send(Server.people.list())
  copy (everyone.first_where(it => it.email.equals_no_case_ascii("{name}@example.com"))
    else panic("not listed")).id
}

test "the chief invites another chief, demotes them, and disables them" with scenarios, test_tabs {
  play(() => {
    (office, since) = (signed_in("chief").open_tab("/"), checkpoint())
    office.click("People")
    office.type("Their name", "ann")
    office.type("Their email", "ann@example.com")
    office.type("Their role", "chief")
    office.click("Invite")
    anonymous().send(Server.reset.set_password(mailed_code("ann", since), "a-password"))

    ann = signed_in("ann")
    expect ann.send(Server.people.list()).size == 2
    office.click("Change ann@example.com")
    office.click(role(:menuitemradio, "Water engineer"))
    expect ann.send(Server.people.list()) fails e and e.kind is :forbidden
    office.click("Change ann@example.com")
    office.click("Disable the account")
    expect ann.send(Server.people.list()) fails e and e.kind is :signed_out
  })
}

test "someone who joins sees the town only once they have a role" with scenarios, test_tabs {
  play(() => {
    (tab, chief) = (open_tab("/"), signed_in("chief"))
    join_by_form(tab, "ann")
    expect tab.is_visible("You've joined. Now ask the chief engineer to give you a role.")
    chief.send(Server.people.set_role(id_of(chief, "ann"), :sewer))
    tab.click("Go to the streets")
    expect tab.texts(css("h1")) == ["Streets"] and tab.is_visible("Sewer engineer")
    expect not tab.is_visible("People")
  })
}

test "an engineer can't invite anyone, give a role or disable an account" with scenarios {
  play(() => {
    ((ann, _), _) = (invited("ann", :telephone), invited("bo", :water))
    inviting = Server.people.invite("cy", "cy@example.com", :observer)
    expect ann.send(inviting) fails e and e.kind is :forbidden
    for person in signed_in("chief").send(Server.people.list()) {
      expect ann.send(Server.people.set_role(person.id, :power)) fails e and e.kind is :forbidden
      expect ann.send(Server.people.set_disabled(person.id, true)) fails e and e.kind is :forbidden
    }
  })
}

test "a chief can disable another, even the first, but not themselves" with scenarios {
  play(() => {
    ((ann, ann_id), first) = (invited("ann", :chief), signed_in("chief"))
    ann.send(Server.people.set_disabled(id_of(ann, "chief"), true))
    expect first.send(Server.people.list()) fails e and e.kind is :signed_out
    expect ann.send(Server.people.set_disabled(ann_id, true)) fails e and e.kind is :forbidden
  })
}

test "an invitation that's withdrawn ends its link, and frees its address"
    with scenarios, test_tabs {
  play(() => {
    (chief, since) = (signed_in("chief"), checkpoint())
    chief.send(Server.people.invite("Dina", "dina@example.com", :observer))
    (code, office) = (mailed_code("Dina", since), chief.open_tab("/people"))
    office.click("Change dina@example.com")
    office.click("Withdraw the invitation")
    expect office.count(css("tbody tr")) == 1 and not office.screen().contains("Dina")
    expect anonymous().send(Server.reset.set_password(code, "a-password")) fails e
      and e.message == "This link has been used or has expired."

    (dina, _) = invited("Dina")
    expect dina.send(Server.account.me()).role is :observer
  })
}

test "an account that's in use can't be withdrawn" with scenarios {
  play(() => {
    (_, omar_id) = invited("Omar", :sewer)
    expect signed_in("chief").send(Server.people.withdraw(omar_id)) fails e
      and e.message == "That account may be in use, so it can't be withdrawn."
  })
}
