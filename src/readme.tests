// Follows README.md's example, so change the two together.
import test_tabs { css, open_tab }
import server/scenarios
import ./account { sign_in_by_form }
import ./main { play }

const sheet = """
  name,seed parent,pollen parent,limit
  Ada,,,2
  Bea,,,2
  Cai,,,2
  Dov,,,2
  P1,Ada,Bea,2
  """

test "README.md's example goes from signing in to the chart that it shows"
    with scenarios, test_tabs {
  play(() => {
    tab = open_tab("/")
    sign_in_by_form(tab, "admin", "a-password")
    tab.click("Import a spreadsheet, or try an example")
    tab.type("Rows from your spreadsheet", sheet)
    tab.click("Import")
    expect tab.is_visible("Added 5 plants.")

    tab.click("Crosses")
    tab.click("Propose a cross")
    tab.click("Cross P1")
    expect tab.texts(css("td a")) == ["Cai", "Dov", "Ada", "Bea"]
    expect tab.texts(css(".kin"))[..2] == ["Unrelated", "Unrelated"]
    expect tab.texts(css(".kin .badge")) == ["Parent and offspring", "Parent and offspring"]
    tab.click("Try Cai")
    tab.click("Add to the plan")

    tab.click("Plan")
    expect tab.is_visible("Dov is fading or missing.")
    expect tab.texts(css(".bars a")) == ["Ada", "Bea", "Cai", "Dov"]
    expect tab.texts(css(".bars .share")) == ["25%", "25%", "50%", "0%"]
    expect tab.texts(css(".standing")) == ["Kept", "Kept", "Kept", "Missing"]
    expect tab.texts(css(".unused-name")) == ["Dov"]
    tab.click("Find a partner for Dov")
    expect tab.texts(css("h1")) == ["A partner for Dov"]
  })
}
