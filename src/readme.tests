// README.md's example, press by press. If this has to change, so does that.
import test_tabs { BrowserTab, css, open_tab }
import server/scenarios { checkpoint, move_clock }
import ./account { mailed_code, sign_in_by_form }
import ./main { play }

with scenarios, test_tabs

fn switch_to(tab: BrowserTab, name: Str) {
  if tab.is_visible("Sign out") { tab.click("Sign out") }
  tab.visit("/")
  sign_in_by_form(tab, name, "a-password")
}

fn open_nile_street(tab: BrowserTab) {
  tab.click("Streets")
  tab.click(css("h2", text: "Nile Street"))
}

// Besides 1 March 2027, it's tried on the last day of that year and on the eve of a leap day.
test "a newcomer goes from an empty town to a clash, and clears it, on any day" {
  set_time_limit(2m)
  play(() => {
    (days_on, tomorrow) = each((0, "2 Mar 2027"), (305, "1 Jan 2028"), (364, "29 Feb 2028"))
    move_clock(24h * days_on)
    (tab, since) = (open_tab("/"), checkpoint())
    switch_to(tab, "chief")
    tab.click("Add a street")
    tab.type("Name", "Nile Street")
    tab.type("Width (m)", "12")
    tab.type("Sidewalk (m)", "2")
    tab.type("Ground", "Firm gravel")
    tab.click("Add")

    tab.click("People")
    for (name, role) in [("Omar", "Sewer engineer"), ("Salma", "Telephone engineer")] {
      tab.type("Their name", name)
      tab.type("Their email", "{name.lower_ascii()}@example.com")
      tab.type("Their role", role)
      tab.click("Invite")
    }

    tab.click("Sign out")
    for name in ["omar", "salma"] {
      tab.visit("/reset#{mailed_code(name, since)}")
      tab.type("Password", "a-password")
      tab.click("Set password")
      tab.click("Sign in with it")
    }

    switch_to(tab, "omar")
    open_nile_street(tab)
    tab.click("Place a line")
    expect (tab.value("Position (m)"), tab.value("Depth (m)")) == ("6.00", "2.50")
    tab.click("Save")

    switch_to(tab, "salma")
    open_nile_street(tab)
    tab.click("Place a line")
    tab.type("Position (m)", "7")
    expect tab.value("Depth (m)") == "0.60" and tab.is_visible("1 clash")
    tab.click("Save")

    for name in ["omar", "salma"] {
      switch_to(tab, name)
      tab.visit("/clashes")
      expect tab.texts(css(".clashes h3")) == ["S1's trench would uncover T1"]
    }

    open_nile_street(tab)
    for button in ["Select T1", "Move or edit", "Lay it on {tomorrow}", "Save"] {
      tab.click(button)
    }

    for name in ["omar", "salma"] {
      switch_to(tab, name)
      open_nile_street(tab)
      expect tab.is_visible("Nothing clashes in this street.")
      expect tab.texts(css(".dig-order .tag")) == ["S1", "T1"]
    }
  })
}
