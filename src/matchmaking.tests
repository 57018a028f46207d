import calls { Edit }
import test_tabs { css }
import server/scenarios { wait }
import ./board
import ./main { play }
import ./test_garden { small_family }

with scenarios

test "a curator compares partners, previews a cross and proposes it" with test_tabs {
  play(() => {
    garden = small_family()
    _ = garden.plan("Ada", "Cai")
    tab = garden.ann.open_tab("/")
    tab.click("Propose a cross")
    expect tab.texts(css(".choice strong")) == ["Ada", "Bea", "P1", "Q"]
    expect tab.texts(css(".choice small"))[..2]
      == ["Can bear 2 more crosses", "Can bear 3 more crosses"]

    // With Dov, the shares would be 3, 1, 2 and 2 eighths, which is 64/18 effective founders.
    tab.click("Cross P1")
    expect tab.texts(css("td a")) == ["Dov", "Cai", "Bea", "Q", "P2", "Ada"]
    expect tab.texts(css(".gain")) == ["+1.56", "+0.46", "+0.91", "+0.72", "+0.67", "+0.13"]
    expect tab.texts(css(".kin .badge"))
      == ["Parent and offspring", "Parent and offspring", "Full siblings", "Parent and offspring"]

    tab.click("Try Dov")
    expect tab.texts(css(".bars .share")) == ["50% → 37.5%", "0% → 12.5%", "50% → 25%", "0% → 25%"]
    tab.click(css("dialog label", text: "Dov"))
    tab.click("Propose to bo")
    expect tab.texts(css(".proposal .pair")) == ["Dov × P1"] and tab.is_visible("Waiting for bo")
  })
}

test "for someone else's plant, only the curator's own are offered, and a full one is last"
    with test_tabs {
  play(() => {
    garden = small_family()
    garden.set_limit("P1", 0)
    tab = garden.ann.open_tab("/crosses/new/{garden.id("Dov")}")
    expect tab.texts(css("td a")) == ["Q", "Ada", "Bea", "P1"]
    expect tab.is_visible("No room") and not tab.is_visible("Try P1")
  })
}

test "a cross between a curator's own plants goes straight into the plan" with test_tabs {
  play(() => {
    garden = small_family()
    garden.set_limit("Bea", 1)
    tab = garden.ann.open_tab("/crosses/new/{garden.id("Bea")}")
    tab.click("Try Ada")
    tab.click("Add to the plan")
    expect tab.texts(css("td .pair")) == ["Bea × Ada"]

    tab.visit("/crosses/new/{garden.id("Bea")}")
    expect tab.has_text(css(".alert"), "Bea is at its limit of 1") and tab.is_disabled("Try Dov")
    expect tab.is_visible("Already paired") and tab.texts(css(".gain")).last() == "−0.12"
  })
}

test "a pair that was shown as unrelated isn't planned once it's a parent and its offspring"
    with test_tabs {
  play(() => {
    garden = small_family()
    tab = garden.ann.open_tab("/crosses/new/{garden.id("Bea")}")
    tab.click("Try Ada")
    expect tab.texts(css("dialog .kin")) == ["Unrelated"]
    tab.set_network(:late_request(5s))
    tab.click("Add to the plan")
    garden.correct("Bea", "Ada × Dov")
    wait(20s)
    expect garden.planned_counts() == [0, 0, 0, 0, 0, 0, 0]
    expect tab.texts(css("dialog .kin .badge")) == ["Parent and offspring"]

    tab.set_network(:ok)
    tab.click("Add to the plan")
    expect garden.planned_counts() == [1, 1, 0, 0, 0, 0, 0]
  })
}

// What can happen while Ann looks at Q and P2, who begin as close relatives through Ada and Bea.
table Meanwhile      | changes_flag: Bool {
  closer             | true
  unrelated          | true
  one_ancestor_fewer | true
  less_depth         | true
  other_plant        | false
}

test "each way to agree asks again just when the flag has changed" with test_tabs {
  set_time_limit(5m)
  play(() => {
    (is_proposing, is_late, change) =
      (each(true, false), each(true, false), Meanwhile.all[each(0..5)])
    garden = small_family()
    if not is_proposing { _ = garden.propose(garden.bo, "Q", "P2") }
    address = if is_proposing { "/crosses/new/{garden.id("Q")}" } else { "/crosses" }
    tab = garden.ann.open_tab(address)
    tab.click(if is_proposing { "Try P2" } else { "Agree to Q × P2" })
    button = if is_proposing { "Propose to bo" } else { "Agree to the cross" }
    if is_late {
      tab.set_network(:late_request(5s))
      tab.click(button)
    }

    match change {
      :closer => garden.correct("Q", "P2 × Cai")
      :unrelated => garden.correct("Q", "Dov × Cai")
      :one_ancestor_fewer => garden.correct("P1", "Ada × Dov")
      :other_plant => garden.correct("Dov", "Ada × Cai")
      :less_depth => garden.set_depth(1)
    }

    wait(20s)
    if not is_late and tab.is_enabled(button) { tab.click(button) }
    has_agreed =
      garden.ann.send(Server.board.list()).any(cross => cross.status is not :awaiting_you)
    expect has_agreed != change.changes_flag
  })
}
