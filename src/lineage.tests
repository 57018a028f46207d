import test_tabs { css }
import server/scenarios
import ./main { play }
import ./test_garden { small_family }

with scenarios

test "a plant's page has its founders, its inbreeding and its family tree" with test_tabs {
  play(() => {
    garden = small_family()
    garden.add("R", "Q × P2", garden.ann)
    tab = garden.bo.open_tab("/plants/{garden.id("R")}")
    expect tab.texts(css(".share-list a")) == ["Ada", "Bea", "Cai"]
    expect tab.texts(css(".share-list .number")) == ["37.5%", "37.5%", "25%"]
    cai_stripe = css(".tree > .branch > .forebear .strip > :nth-child(3)")
    expect tab.attribute(cai_stripe, "style")?.contains("width: 25%") == true
    expect tab.texts(css(".inbreeding")) == ["12.5%"]
    expect tab.texts(css(".forebear strong"))
      == ["R", "Q", "P1", "Ada", "Bea", "Cai", "P2", "Ada", "Bea"]
    expect tab.texts(css(".forebear small"))[..3] == ["This plant", "Seed", "Seed"]
    expect tab.texts(css(".repeated strong")) == ["Ada", "Bea", "Ada", "Bea"]
  })
}

test "a founder's page has its offspring, and every living plant that carries it" with test_tabs {
  play(() => {
    garden = small_family()
    tab = garden.bo.open_tab("/plants/{garden.id("Ada")}")
    expect tab.texts(css(".offspring a")) == ["P1", "P2"]
    expect tab.texts(css(".carriers a")) == ["Ada", "P1", "P2", "Q"]
    expect tab.texts(css(".carriers .number")) == ["100%", "50%", "50%", "25%"]
    tab.visit("/plants/99")
    expect tab.is_visible("That plant isn't in the studbook.")
  })
}
