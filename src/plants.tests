import test_tabs { open_tab }
import server/scenarios
import ./account { sign_in_by_form }
import ./main { play }

test "a new studbook is empty, and signing out clears every tab" with scenarios, test_tabs {
  play(() => {
    tab = open_tab("/")
    sign_in_by_form(tab, "admin", "a-password")
    expect tab.is_visible("No plants have been recorded yet.")
    open_tab("/").click("Sign out")
    expect tab.is_visible("Sign in") and not tab.is_visible("No plants have been recorded yet.")
  })
}
