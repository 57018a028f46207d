import test_tabs { css }
import server/scenarios
import ./main { play }
import ./plan { lopsided }
import ./test_garden { cai, dov, p1, p2, planted, proposal, q }

with scenarios

test "unused plants are ranked by need, and one with no neglected founder is left out"
    with test_tabs {
  play(() => {
    // P1 is unused too. Cai has a third of an even share, and Dov has none.
    team = lopsided()
    _ = team.ann.send(proposal(p1, cai))
    tab = team.ann.open_tab("/")
    expect tab.texts(css(".unused-name")) == ["Dov", "Cai"]
    expect tab.texts(css(".need")) == ["100", "67"]
    expect tab.count(css("td .badge", text: "Proposed")) == 1
    tab.click("Find a partner for Dov")
    expect tab.address() == "/crosses/new/{dov}"
  })
}

test "an unused plant shows only its neglected founders" with test_tabs {
  play(() => {
    team = planted()
    _ = team.plan(p1, p2)
    team.set_limit(dov, 0)
    tab = team.ann.open_tab("/")
    expect tab.texts(css(".unused-name")) == ["Dov", "Cai", "Q"]
    expect tab.texts(css("td .share-list")) == ["Dov 100%", "Cai 100%", "Cai 50%"]
    expect tab.is_visible("Its limit is 0")
  })
}

test "the rarest come first in an empty plan, and none are listed in an even one" with test_tabs {
  play(() => {
    team = planted()
    tab = team.ann.open_tab("/")
    expect tab.texts(css(".unused-name")) == ["Dov", "Cai", "Q", "Ada", "Bea", "P1", "P2"]
    _ = (team.plan(p1, p2), team.bo.send(proposal(cai, dov)))
    tab.reload()
    expect tab.is_visible("No unused plant carries a neglected founder.")
  })
}

test "a plant that's in the plan isn't listed, though its founders are neglected" {
  play(() => {
    team = planted()
    _ = team.plan(q, dov)
    expect team.ann.send(Server.unused.list()).map(it => copy it.name) == ["Ada", "Bea", "P1", "P2"]
  })
}
