import calls { Edit, Seen }
import test_tabs { css }
import server/scenarios { TestClient, becomes_true, wait }
import ./account
import ./main { play }
import ./test_calls { agreement, withdrawal }
import ./test_garden { TestGarden, four_founders, small_family, three_founders }

with scenarios

test "a proposal reaches the other curator's screen, flagged, and they agree" with test_tabs {
  play(() => {
    garden = small_family()
    (ann, bo) = (garden.ann.open_tab("/crosses"), garden.bo.open_tab("/crosses"))
    _ = garden.propose(garden.ann, "P1", "P2", "Both flower in May.")
    expect becomes_true(
      15s,
      () => bo.is_visible("Waiting for you") and ann.is_visible("Waiting for bo"),
    )
    expect bo.is_visible("“Both flower in May.”") and not ann.is_visible("Agree to P1 × P2")
    expect bo.texts(css(".kin")) == ["Full siblings through Ada and Bea, 25% inbreeding"]

    outsider = garden.cy.open_tab("/crosses")
    expect outsider.is_visible("Waiting for bo") and outsider.count(css(".proposal button")) == 0

    bo.click("Agree to P1 × P2")
    expect bo.texts(css("dialog .kin")) == ["Full siblings through Ada and Bea, 25% inbreeding"]
    bo.click("Agree to the cross")
    expect becomes_true(15s, () => ann.texts(css("td .pair")) == ["P1 × P2"])
    expect ann.is_visible("ann and bo") and ann.count(css(".proposal")) == 0
  })
}

test "a flag lists three ancestors with a comma" with test_tabs {
  play(() => {
    garden = three_founders()
    garden.add("P", "A × B", garden.ann)
    garden.add("Q", "A × B", garden.ann)
    garden.add("R", "A × C", garden.ann)
    garden.add("S", "A × C", garden.ann)
    garden.add("T", "P × R", garden.ann)
    garden.add("U", "Q × S", garden.bo)
    _ = garden.propose(garden.ann, "T", "U")
    expect garden.bo.open_tab("/crosses").texts(css(".kin"))
      == ["Close relatives through A, B and C, 18.8% inbreeding"]
  })
}

test "a curator declines a proposal, and the proposer reads why" with test_tabs {
  play(() => {
    garden = small_family()
    _ = garden.propose(garden.ann, "Ada", "Dov")
    bo = garden.bo.open_tab("/crosses")
    expect bo.texts(css(".kin")) == ["Unrelated"]
    bo.click("Decline Ada × Dov")
    bo.type("Reason (optional)", "Dov flowers too late.")
    bo.click("Decline the cross")
    expect garden.ann.open_tab("/crosses").is_visible("Called off by bo: Dov flowers too late.")
    expect not garden.propose(garden.ann, "Ada", "Dov").is_planned
  })
}

test "of two curators who agree to a plant's last place, the second is told" with test_tabs {
  play(() => {
    garden = small_family()
    garden.set_limit("Ada", 1)
    _ = (garden.propose(garden.ann, "Ada", "Cai"), garden.propose(garden.bo, "Dov", "Ada"))
    (ann, bo) = (garden.ann.open_tab("/crosses"), garden.bo.open_tab("/crosses"))
    ann.click("Agree to Dov × Ada")
    bo.click("Agree to Ada × Cai")
    ann.set_network(:late_request(2s))
    ann.click("Agree to the cross")
    bo.click("Agree to the cross")
    wait(10s)
    expect ann.has_text(css("dialog"), "Ada is at its limit of 1 for this season.")
    expect ann.is_disabled("Agree to the cross")
    ann.click("Cancel")
    expect ann.is_disabled("Agree to Dov × Ada") and ann.texts(css("td .pair")) == ["Ada × Cai"]
  })
}

test "an agreement is saved once, whatever the network does" with test_tabs {
  play(() => {
    garden = small_family()
    _ = garden.propose(garden.ann, "Bea", "Cai")
    bo = garden.bo.open_tab("/crosses")
    bo.set_network(each(:lost_request(1), :lost_reply(1), :repeat(5s)))
    bo.click("Agree to Bea × Cai")
    bo.click("Agree to the cross")
    wait(45s)
    expect bo.texts(css("td .pair")) == ["Bea × Cai"]
    expect garden.planned_counts() == [0, 1, 1, 0, 0, 0, 0]
  })
}

test "a cross that has been ticked as pollinated can't be called off" with test_tabs {
  play(() => {
    garden = small_family()
    (terms, unagreed) = (garden.plan("Ada", "Cai"), garden.propose(garden.ann, "Ada", "Dov"))
    bo = garden.bo.open_tab("/crosses")
    bo.click("Ada × Cai has been pollinated")
    expect not bo.is_visible("Call off Ada × Cai")
    expect garden.ann.send(withdrawal(terms)) fails e
      and e.message == "That cross has been pollinated, so it stays in the plan."
    expect garden.ann.send(Server.crosses.set_pollinated(unagreed.id, true)) fails e
      and e.message == "That cross hasn't been agreed yet."
    expect garden.cy.send(Server.crosses.set_pollinated(terms.id, false)) fails e
      and e.kind is :forbidden

    bo.click("Ada × Cai has been pollinated")
    bo.click("Call off Ada × Cai")
    bo.click("Call off the cross")
    expect bo.is_visible("No cross has been agreed yet.") and bo.is_visible("Called off by bo")
  })
}

test "a cross keeps its proposer and its note, and names whoever recorded a death" with test_tabs {
  play(() => {
    garden = small_family()
    terms = garden.propose(garden.ann, "Ada", "Cai", "In May")
    proposed_at = garden.ann.send(Server.board.list())[0].proposed_at
    wait(1m)
    garden.bo.send(agreement(terms))
    for is_ticked in [true, false] {
      garden.bo.send(Server.crosses.set_pollinated(terms.id, is_ticked))
      row = garden.ann.send(Server.board.list())[0]
      expect row.proposer == "ann" and row.note == "In May" and row.proposed_at == proposed_at
    }

    garden.mark_dead("Cai")
    expect garden.ann.open_tab("/crosses").is_visible("Called off by Geneticist: Cai has died.")
  })
}

test "the download has the planned crosses, and no proposals" with test_tabs {
  play(() => {
    garden = small_family()
    _ = (
      garden.plan("P2", "P1"),
      garden.propose(garden.ann, "Ada", "Bea", "In May"),
      garden.propose(garden.ann, "Ada", "Dov"),
    )
    tab = garden.bo.open_tab("/crosses")
    tab.click("Download")
    expect tab.downloads()[0].text().lines()[1..]
      == ["P2,P1,bo and ann,Full siblings,no,,bo and ann", "Ada,Bea,ann,,no,In May,ann"]
  })
}

test "the download has just the planned crosses that match the search" with test_tabs {
  play(() => {
    garden = four_founders()
    _ = garden.bo.send(Server.account.rename(Edit.of("bo", "Bo")))
    _ = (garden.propose(garden.ann, "A", "B"), garden.propose(garden.bo, "C", "D"))
    tab = garden.ann.open_tab("/crosses")
    tab.type(css("input[type=search]"), "Bo")
    wait(1s)
    expect tab.texts(css("td .pair")) == ["C × D"]
    tab.click("Download")
    expect tab.downloads()[0].text().lines()[1..] == ["C,D,Bo,,no,,Bo"]
  })
}

test "a cross that a geneticist planned with borrowed plants says who agreed" with test_tabs {
  play(() => {
    garden = small_family()
    for name in ["P1", "P2"] { garden.give(name, garden.geneticist) }
    _ = garden.propose(garden.geneticist, "P1", "P2")
    garden.give("P1", garden.ann)
    garden.give("P2", garden.bo)
    garden.give("Dov", garden.cy)
    garden.bo.send(agreement(garden.propose(garden.cy, "Dov", "P2")))
    tab = garden.ann.open_tab("/crosses")
    expect tab.is_visible("ann and bo") and tab.is_visible("cy and bo")
    expect tab.texts(css(".agreed-by")) == ["Agreed by Geneticist"]
    expect tab.has_text(css("tbody tr:first-child"), "Agreed by Geneticist")
    tab.click("Download")
    sheet = tab.downloads()[0].text().lines()
    expect sheet[0].ends_with(",Note,Agreed by")
    expect sheet[1..]
      == ["P1,P2,ann and bo,Full siblings,no,,Geneticist", "Dov,P2,cy and bo,,no,,cy and bo"]

    tab.visit("/")
    expect tab.texts(css(".flagged small"))[..2] == ["ann and bo", "Agreed by Geneticist"]
  })
}

fn shown_after_giving(garden: TestGarden, name: Str, curator: TestClient) -> List<Text> {
  garden.give(name, curator)
  garden.ann.open_tab("/crosses").texts(css(".agreed-by"))
}

test "who agreed is shown just when they aren't the curators, whatever their names" with test_tabs {
  play(() => {
    garden = small_family()
    _ = garden.cy.send(Server.account.rename(Edit.of("cy", "bo")))
    _ = (garden.plan("Cai", "Ada"), garden.plan("Bea", "P1"))
    expect shown_after_giving(garden, "Cai", garden.cy) == ["Agreed by bo and ann"]
    expect shown_after_giving(garden, "Cai", garden.ann) == ["Agreed by bo and ann"]
    expect shown_after_giving(garden, "Ada", garden.bo).is_empty()  // They've now swapped plants.
    expect shown_after_giving(garden, "P1", garden.bo) == ["Agreed by ann"]
  })
}

test "a proposal says what it would do for the plan" with test_tabs {
  play(() => {
    garden = small_family()
    _ = (
      garden.plan("P1", "P2"),
      garden.propose(garden.ann, "Ada", "Dov"),
      garden.propose(garden.ann, "Ada", "P2"),
    )
    tab = garden.bo.open_tab("/crosses")
    expect tab.texts(css(".proposal .number")) == ["50%", "50%", "75%", "25%"]
    expect tab.texts(css(".gain")) == ["+0.67", "−0.12"]
  })
}

test "a planned cross's founders can be read with only a keyboard" with test_tabs {
  play(() => {
    garden = small_family()
    _ = garden.plan("P1", "Dov")
    tab = garden.bo.open_tab("/crosses")
    tab.press_in("Dov", "tab")
    wait(1s)
    expect tab.texts(css("[role=tooltip]")) == ["Dov 50%, Ada 25%, Bea 25%"]
  })
}
