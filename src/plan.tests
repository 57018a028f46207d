import test_tabs { css }
import server/scenarios { becomes_true }
import ./main { play }
import ./test_calls { withdrawal }
import ./test_garden { TestGarden, four_founders, small_family }

with scenarios

// Of the three crosses, Ada has 4/8 + 3/8 + 6/8, Bea has 4/8 + 3/8 + 2/8, and Cai has 2/8.
pub fn lopsided() -> TestGarden {
  garden = small_family()
  _ = (garden.plan("Ada", "Bea"), garden.plan("Q", "P2"), garden.plan("Ada", "P2"))
  garden
}

test "the chart has every founder's share of the agreed crosses, and of no others" with test_tabs {
  play(() => {
    garden = lopsided()
    garden.bo.send(withdrawal(garden.plan("P1", "P2")))
    _ = garden.propose(garden.ann, "Q", "Cai")
    tab = garden.bo.open_tab("/")
    expect tab.texts(css(".bars a")) == ["Ada", "Bea", "Cai", "Dov"]
    expect tab.texts(css(".bars .share")) == ["54.2%", "37.5%", "8.3%", "0%"]
    expect tab.texts(css(".standing")) == ["Dominant", "Kept", "Fading", "Missing"]
    expect tab.texts(css(".stats dt + dd")) == ["3", "3 of 4", "2.27", "2"]
    expect tab.texts(css(".flagged .pair")) == ["Q × P2", "Ada × P2"]
    expect tab.has_text(css(".legend"), "an even share, 25%.")
    expect tab.is_visible("Cai and Dov are fading or missing.")
    expect tab.is_visible("1 proposal is waiting for you")
  })
}

test "a bar's length and a petal's area are in proportion to the share" with test_tabs {
  play(() => {
    garden = small_family()
    _ = garden.plan("Q", "Dov")
    tab = garden.bo.open_tab("/")
    expect tab.texts(css(".bars .share")) == ["12.5%", "12.5%", "25%", "50%"]
    expect tab.attribute(css(".bars li:nth-child(1) .fill"), "style") == "width: 25%;"
    expect tab.attribute(css(".bars li:nth-child(4) .fill"), "style") == "width: 100%;"
    expect tab.attribute(css(".bars li:nth-child(4) .even"), "style") == "width: 50%;"
    expect tab.attribute(css(".flower > g:nth-child(1) .petal"), "transform") == "scale(0.5)"
    expect tab.attribute(css(".flower > g:nth-child(4) .petal"), "transform") == "scale(1)"
  })
}

test "the chart follows an agreement, and a corrected parent" with test_tabs {
  play(() => {
    garden = small_family()
    tab = garden.ann.open_tab("/")
    expect tab.is_visible("No cross has been agreed yet.")
    expect tab.texts(css(".bars .share")) == ["0%", "0%", "0%", "0%"]
    _ = garden.plan("Q", "Dov")
    expect becomes_true(15s, () => tab.is_visible("The plan keeps every surviving founder."))
    garden.correct("P1", "Ada × Ada")
    expect becomes_true(15s, () => tab.texts(css(".bars .share")) == ["25%", "0%", "25%", "50%"])
    expect tab.is_visible("Bea is fading or missing.")
  })
}

test "the first screen names up to five founders that are fading, and counts more" with test_tabs {
  play(() => {
    garden = four_founders()
    _ = garden.plan("A", "B")
    _ = garden.import_sheet("name,seed parent,pollen parent\nE,,\nF,,\nG,,")
    tab = garden.ann.open_tab("/")
    expect tab.texts(css(".verdict")) == ["C, D, E, F and G are fading or missing."]
    garden.add("H", "founder", garden.ann)
    tab.reload()
    expect tab.texts(css(".verdict")) == ["6 founders are fading or missing."]
  })
}

test "the preview adds only the proposals that there's room for" with test_tabs {
  play(() => {
    garden = small_family()
    garden.set_limit("Ada", 2)
    _ = (
      garden.plan("Ada", "Bea"),
      garden.propose(garden.ann, "Ada", "Dov"),
      garden.propose(garden.ann, "Ada", "Cai"),
    )
    tab = garden.ann.open_tab("/")
    tab.click("Preview with 1 proposal")
    expect tab.texts(css(".bars .share")) == ["50% → 50%", "50% → 25%", "0% → 0%", "0% → 25%"]
  })
}
