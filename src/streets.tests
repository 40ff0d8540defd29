import test_tabs { open_tab }
import server/scenarios
import ./account { sign_in_by_form }
import ./main { play }
import ./people { invited }

test "a new town has no streets, and a sign-out clears every tab" with scenarios, test_tabs {
  play(() => {
    (_, tab) = (invited("mona"), open_tab("/"))
    sign_in_by_form(tab, "mona", "a-password")
    expect tab.is_visible("There are no streets yet.")
    open_tab("/").click("Sign out")
    expect tab.is_visible("Sign in") and not tab.is_visible("There are no streets yet.")
  })
}
