import calls { Edit }
import test_tabs { css }
import server/scenarios { wait }
import ./board
import ./main { play }
import ./seasons { Choices }
import ./team { ada, bea, cai, dov, p1, p2, planted, proposal, q }
import ./test_calls { bred }

with scenarios

test "a curator compares partners, previews a cross and proposes it" with test_tabs {
  play(() => {
    team = planted()
    _ = team.plan(ada, cai)
    tab = team.ann.open_tab("/")
    tab.click("Propose a cross")
    expect tab.texts(css(".choice strong")) == ["Ada", "Bea", "P1", "Q"]
    expect tab.texts(css(".choice small"))[..2]
      == ["Can bear 2 more crosses", "Can bear 3 more crosses"]

    // With Dov, the shares would be 3, 1, 2 and 2 eighths, which is 64/18 effective founders.
    tab.click("Cross P1")
    expect tab.texts(css("td a")) == ["Dov", "Cai", "Bea", "Q", "P2", "Ada"]
    expect tab.texts(css(".gain")) == ["+1.56", "+0.46", "+0.91", "+0.72", "+0.67", "+0.13"]
    expect tab.texts(css(".kin .badge"))
      == ["Parent and offspring", "Parent and offspring", "Full siblings", "Parent and offspring"]

    tab.click("Try Dov")
    expect tab.texts(css(".bars .share")) == ["50% → 37.5%", "0% → 12.5%", "50% → 25%", "0% → 25%"]
    tab.click(css("dialog label", text: "Dov"))
    tab.click("Propose to bo")
    expect tab.texts(css(".proposal .pair")) == ["Dov × P1"] and tab.is_visible("Waiting for bo")
  })
}

test "for someone else's plant, only the curator's own are offered, and a full one is last"
    with test_tabs {
  play(() => {
    team = planted()
    team.set_limit(p1, 0)
    tab = team.ann.open_tab("/crosses/new/{dov}")
    expect tab.texts(css("td a")) == ["Q", "Ada", "Bea", "P1"]
    expect tab.is_visible("No room") and not tab.is_visible("Try P1")
  })
}

test "a cross between a curator's own plants goes straight into the plan" with test_tabs {
  play(() => {
    team = planted()
    team.set_limit(bea, 1)
    tab = team.ann.open_tab("/crosses/new/{bea}")
    tab.click("Try Ada")
    tab.click("Add to the plan")
    expect tab.texts(css("td .pair")) == ["Bea × Ada"]

    tab.visit("/crosses/new/{bea}")
    expect tab.has_text(css(".alert"), "Bea is at its limit of 1") and tab.is_disabled("Try Dov")
    expect tab.is_visible("Already paired") and tab.texts(css(".gain")).last() == "−0.12"
  })
}

test "a pair that was shown as unrelated isn't planned once it's a parent and its offspring"
    with test_tabs {
  play(() => {
    team = planted()
    tab = team.ann.open_tab("/crosses/new/{bea}")
    tab.click("Try Ada")
    expect tab.texts(css("dialog .kin")) == ["Unrelated"]
    tab.set_network(:late_request(5s))
    tab.click("Add to the plan")
    team.correct(bea, bred("Bea", ada, dov, team.ann_id))
    wait(20s)
    expect team.planned_counts() == [0, 0, 0, 0, 0, 0, 0]
    expect tab.texts(css("dialog .kin .badge")) == ["Parent and offspring"]

    tab.set_network(:ok)
    tab.click("Add to the plan")
    expect team.planned_counts() == [1, 1, 0, 0, 0, 0, 0]
  })
}

// What can happen while Ann looks at Q and P2, who begin as close relatives through Ada and Bea.
table Meanwhile      | changes_flag: Bool {
  closer             | true
  unrelated          | true
  one_ancestor_fewer | true
  less_depth         | true
  other_plant        | false
}

test "each way to agree asks again just when the flag has changed" with test_tabs {
  set_time_limit(5m)
  play(() => {
    (is_proposing, is_late, change) =
      (each(true, false), each(true, false), Meanwhile.all[each(0..5)])
    team = planted()
    if not is_proposing { _ = team.bo.send(proposal(q, p2)) }
    tab = team.ann.open_tab(if is_proposing { "/crosses/new/{q}" } else { "/crosses" })
    tab.click(if is_proposing { "Try P2" } else { "Agree to Q × P2" })
    button = if is_proposing { "Propose to bo" } else { "Agree to the cross" }
    if is_late {
      tab.set_network(:late_request(5s))
      tab.click(button)
    }

    match change {
      :closer => team.correct(q, bred("Q", p2, cai, team.ann_id))
      :unrelated => team.correct(q, bred("Q", dov, cai, team.ann_id))
      :one_ancestor_fewer => team.correct(p1, bred("P1", ada, dov, team.ann_id))
      :other_plant => team.correct(dov, bred("Dov", ada, cai, team.bo_id))
      :less_depth => {
        seen = team.geneticist.send(Server.seasons.settings())
        _ = team.geneticist.send(Server.seasons.change_settings(Edit.of(seen, Choices {
          ..seen,
          closeness: 1,
        })))
      }
    }

    wait(20s)
    if not is_late and tab.is_enabled(button) { tab.click(button) }
    has_agreed = team.ann.send(Server.board.list()).any(cross => cross.status is not :awaiting_you)
    expect has_agreed != change.changes_flag
  })
}
