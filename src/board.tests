import calls { Edit, Seen }
import test_tabs { css }
import server/scenarios { becomes_true, wait }
import ./account
import ./main { play }
import ./people { id_of, invited }
import ./plants
import ./records { PlantId }
import ./team { Team, ada, bea, cai, dov, p1, p2, planted, proposal }
import ./test_calls { agreement, withdrawal }
import ./test_garden { three_founders }

with scenarios

test "a proposal reaches the other curator's screen, flagged, and they agree" with test_tabs {
  play(() => {
    team = planted()
    (ann, bo) = (team.ann.open_tab("/crosses"), team.bo.open_tab("/crosses"))
    _ = team.ann.send(proposal(p1, p2, "Both flower in May."))
    expect becomes_true(
      15s,
      () => bo.is_visible("Waiting for you") and ann.is_visible("Waiting for bo"),
    )
    expect bo.is_visible("“Both flower in May.”") and not ann.is_visible("Agree to P1 × P2")
    expect bo.texts(css(".kin")) == ["Full siblings through Ada and Bea, 25% inbreeding"]

    outsider = invited("cy").0.open_tab("/crosses")
    expect outsider.is_visible("Waiting for bo") and outsider.count(css(".proposal button")) == 0

    bo.click("Agree to P1 × P2")
    expect bo.texts(css("dialog .kin")) == ["Full siblings through Ada and Bea, 25% inbreeding"]
    bo.click("Agree to the cross")
    expect becomes_true(15s, () => ann.texts(css("td .pair")) == ["P1 × P2"])
    expect ann.is_visible("ann and bo") and ann.count(css(".proposal")) == 0
  })
}

test "a flag lists three ancestors with a comma" with test_tabs {
  play(() => {
    garden = three_founders()
    garden.add("P", "A × B", garden.ann)
    garden.add("Q", "A × B", garden.ann)
    garden.add("R", "A × C", garden.ann)
    garden.add("S", "A × C", garden.ann)
    garden.add("T", "P × R", garden.ann)
    garden.add("U", "Q × S", garden.bo)
    _ = garden.propose(garden.ann, "T", "U")
    expect garden.bo.open_tab("/crosses").texts(css(".kin"))
      == ["Close relatives through A, B and C, 18.8% inbreeding"]
  })
}

test "a curator declines a proposal, and the proposer reads why" with test_tabs {
  play(() => {
    team = planted()
    _ = team.ann.send(proposal(ada, dov))
    bo = team.bo.open_tab("/crosses")
    expect bo.texts(css(".kin")) == ["Unrelated"]
    bo.click("Decline Ada × Dov")
    bo.type("Reason (optional)", "Dov flowers too late.")
    bo.click("Decline the cross")
    expect team.ann.open_tab("/crosses").is_visible("Called off by bo: Dov flowers too late.")
    expect not team.ann.send(proposal(ada, dov)).is_planned
  })
}

test "of two curators who agree to a plant's last place, the second is told" with test_tabs {
  play(() => {
    team = planted()
    team.set_limit(ada, 1)
    _ = (team.ann.send(proposal(ada, cai)), team.bo.send(proposal(dov, ada)))
    (ann, bo) = (team.ann.open_tab("/crosses"), team.bo.open_tab("/crosses"))
    ann.click("Agree to Dov × Ada")
    bo.click("Agree to Ada × Cai")
    ann.set_network(:late_request(2s))
    ann.click("Agree to the cross")
    bo.click("Agree to the cross")
    wait(10s)
    expect ann.has_text(css("dialog"), "Ada is at its limit of 1 for this season.")
    expect ann.is_disabled("Agree to the cross")
    ann.click("Cancel")
    expect ann.is_disabled("Agree to Dov × Ada") and ann.texts(css("td .pair")) == ["Ada × Cai"]
  })
}

test "an agreement is saved once, whatever the network does" with test_tabs {
  play(() => {
    team = planted()
    _ = team.ann.send(proposal(bea, cai))
    bo = team.bo.open_tab("/crosses")
    bo.set_network(each(:lost_request(1), :lost_reply(1), :repeat(5s)))
    bo.click("Agree to Bea × Cai")
    bo.click("Agree to the cross")
    wait(45s)
    expect bo.texts(css("td .pair")) == ["Bea × Cai"]
    expect team.planned_counts() == [0, 1, 1, 0, 0, 0, 0]
  })
}

test "a cross that has been ticked as pollinated can't be called off" with test_tabs {
  play(() => {
    team = planted()
    (terms, unagreed) = (team.plan(ada, cai), team.ann.send(proposal(ada, dov)))
    bo = team.bo.open_tab("/crosses")
    bo.click("Ada × Cai has been pollinated")
    expect not bo.is_visible("Call off Ada × Cai")
    expect team.ann.send(withdrawal(terms)) fails e
      and e.message == "That cross has been pollinated, so it stays in the plan."
    expect team.ann.send(Server.crosses.set_pollinated(unagreed.id, true)) fails e
      and e.message == "That cross hasn't been agreed yet."
    expect invited("cy").0.send(Server.crosses.set_pollinated(terms.id, false)) fails e
      and e.kind is :forbidden

    bo.click("Ada × Cai has been pollinated")
    bo.click("Call off Ada × Cai")
    bo.click("Call off the cross")
    expect bo.is_visible("No cross has been agreed yet.") and bo.is_visible("Called off by bo")
  })
}

test "a cross keeps its proposer and its note, and names whoever recorded a death" with test_tabs {
  play(() => {
    team = planted()
    terms = team.ann.send(proposal(ada, cai, "In May"))
    proposed_at = team.ann.send(Server.board.list())[0].proposed_at
    wait(1m)
    team.bo.send(agreement(terms))
    for is_ticked in [true, false] {
      team.bo.send(Server.crosses.set_pollinated(terms.id, is_ticked))
      row = team.ann.send(Server.board.list())[0]
      expect row.proposer == "ann" and row.note == "In May" and row.proposed_at == proposed_at
    }

    team.geneticist.send(Server.plants.mark_dead(cai, Seen.of(1)))
    expect team.ann.open_tab("/crosses").is_visible("Called off by Geneticist: Cai has died.")
  })
}

test "the download has the planned crosses, and no proposals" with test_tabs {
  play(() => {
    team = planted()
    _ = (
      team.plan(p2, p1),
      team.ann.send(proposal(ada, bea, "In May")),
      team.ann.send(proposal(ada, dov)),
    )
    tab = team.bo.open_tab("/crosses")
    tab.click("Download")
    expect tab.downloads()[0].text().lines()[1..]
      == ["P2,P1,bo and ann,Full siblings,no,,bo and ann", "Ada,Bea,ann,,no,In May,ann"]
  })
}

test "a cross that a geneticist planned with borrowed plants says who agreed" with test_tabs {
  play(() => {
    (team, (cy, cy_id)) = (planted(), invited("cy"))
    for id in [p1, p2] { team.give(id, id_of(team.geneticist, "admin")) }
    _ = team.geneticist.send(proposal(p1, p2))
    for (id, curator_id) in [(p1, team.ann_id), (p2, team.bo_id), (dov, cy_id)] {
      team.give(id, curator_id)
    }

    team.bo.send(agreement(cy.send(proposal(dov, p2))))
    tab = team.ann.open_tab("/crosses")
    expect tab.is_visible("ann and bo") and tab.is_visible("cy and bo")
    expect tab.texts(css(".agreed-by")) == ["Agreed by Geneticist"]
    expect tab.has_text(css("tbody tr:first-child"), "Agreed by Geneticist")
    tab.click("Download")
    sheet = tab.downloads()[0].text().lines()
    expect sheet[0].ends_with(",Note,Agreed by")
    expect sheet[1..]
      == ["P1,P2,ann and bo,Full siblings,no,,Geneticist", "Dov,P2,cy and bo,,no,,cy and bo"]

    tab.visit("/")
    expect tab.texts(css(".flagged small"))[..2] == ["ann and bo", "Agreed by Geneticist"]
  })
}

fn shown_after_giving(team: Team, id: PlantId, curator_id: Str) -> List<Text> {
  team.give(id, curator_id)
  team.ann.open_tab("/crosses").texts(css(".agreed-by"))
}

test "who agreed is shown just when they aren't the curators, whatever their names" with test_tabs {
  play(() => {
    (team, (namesake, namesake_id)) = (planted(), invited("cy"))
    _ = namesake.send(Server.account.rename(Edit.of("cy", "bo")))
    _ = (team.plan(cai, ada), team.plan(bea, p1))
    expect shown_after_giving(team, cai, namesake_id) == ["Agreed by bo and ann"]
    expect shown_after_giving(team, cai, team.ann_id) == ["Agreed by bo and ann"]
    expect shown_after_giving(team, ada, team.bo_id).is_empty()  // They've now swapped plants.
    expect shown_after_giving(team, p1, team.bo_id) == ["Agreed by ann"]
  })
}

test "a proposal says what it would do for the plan" with test_tabs {
  play(() => {
    team = planted()
    _ = (team.plan(p1, p2), team.ann.send(proposal(ada, dov)), team.ann.send(proposal(ada, p2)))
    tab = team.bo.open_tab("/crosses")
    expect tab.texts(css(".proposal .number")) == ["50%", "50%", "75%", "25%"]
    expect tab.texts(css(".gain")) == ["+0.67", "−0.12"]
  })
}

test "a planned cross's founders can be read with only a keyboard" with test_tabs {
  play(() => {
    team = planted()
    _ = team.plan(p1, dov)
    tab = team.bo.open_tab("/crosses")
    tab.press_in("Dov", "tab")
    wait(1s)
    expect tab.texts(css("[role=tooltip]")) == ["Dov 50%, Ada 25%, Bea 25%"]
  })
}
