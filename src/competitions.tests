import test_tabs { open_tab }
import server/scenarios
import ./account { join_by_form }
import ./main { play }

test "a visitor is told that there's no competition yet, and can join" with scenarios, test_tabs {
  play(() => {
    tab = open_tab("/")
    expect tab.is_visible("No competition has been opened yet.")
    tab.click("Sign in")
    join_by_form(tab, "ann")
    expect tab.address() == "/" and tab.is_visible("Sign out")
    open_tab("/").click("Sign out")
    expect tab.is_visible("Sign in") and not tab.is_visible("Sign out")
  })
}
