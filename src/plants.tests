import test_tabs { css, open_tab }
import server/scenarios
import ./account { sign_in_by_form }
import ./main { play }
import ./test_garden { ada, planted }

test "a new studbook is empty, and signing out clears every tab" with scenarios, test_tabs {
  play(() => {
    tab = open_tab("/plants")
    sign_in_by_form(tab, "admin", "a-password")
    expect tab.is_visible("No plants have been recorded yet.")
    open_tab("/plants").click("Sign out")
    expect tab.is_visible("Sign in") and not tab.is_visible("No plants have been recorded yet.")
  })
}

test "the list has each plant's parents, curator and ancestry" with scenarios, test_tabs {
  play(() => {
    tab = planted().bo.open_tab("/plants")
    expect tab.texts(css("td a")) == ["Ada", "Bea", "Cai", "Dov", "P1", "P2", "Q"]
    expect tab.is_visible("P1 × Cai") and tab.is_visible("7 recorded, 7 living")
    expect tab.count(css(`[aria-label="Cai 50%, Ada 25%, Bea 25%"]`)) == 1
    expect tab.count(css(`[aria-label="Ada 50%, Bea 50%"]`)) == 2
    tab.click("Mine")
    expect tab.texts(css("td a")) == ["Cai", "Dov", "P2"]
  })
}

test "a curator sets the limit of their own plant, and no other's" with scenarios, test_tabs {
  play(() => {
    team = planted()
    tab = team.bo.open_tab("/plants")
    tab.type("Limit for Cai", "-1")
    tab.click("Save the limit for Cai")
    expect tab.is_visible("Enter a number from 0 to 999.")
    tab.type("Limit for Cai", "5")
    tab.click("Save the limit for Cai")
    expect team.ann.send(Server.plants.list()).map(plant => Int(plant.limit))
      == [3, 3, 5, 3, 3, 3, 3]

    expect not tab.is_visible("Limit for Ada")
    expect team.bo.send(Server.plants.set_limit(ada, Edit.of(3, 4))) fails e
      and e.message == "You don't look after Ada."
  })
}
