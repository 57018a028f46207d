// A screen's lists of plants come a page at a time, so that it opens as fast in a large garden.
import test_tabs { BrowserTab, css }
import server/scenarios { wait }
import ./main { play }
import ./test_garden { TestGarden, two_proposals }

with scenarios

// Gives Ann some seedlings, such as S01, and returns their names.
fn sow(garden: TestGarden, prefix: Str, count: Int, seed: Str, pollen: Str) -> List<Text> {
  names = List.filled_by(count, i => "{prefix}{(i + 1).zero_pad(2)}")
  rows = names.map(name => "{name},{seed},{pollen},ann,1")
  sheet = "name,seed parent,pollen parent,curator,limit\n{rows.join("\n")}"
  _ = garden.import_sheet(sheet)
  names
}

fn on_every_page(tab: BrowserTab, target: Str) -> List<Text> {
  var shown = tab.texts(target)
  while tab.is_enabled("Next page") {
    tab.click("Next page")
    shown.append(tab.texts(target))
  }

  shown
}

fn search(tab: BrowserTab, typed: Str) {
  tab.type("Search by name", typed)
  wait(1s)
}

test "a founder's carriers come a page at a time, and the search covers them all" with test_tabs {
  play(() => {
    garden = two_proposals()
    seedlings = sow(garden, "S", 60, "B", "C")
    tab = garden.ann.open_tab("/plants/{garden.id("B")}")
    (names, percents) = (css(".carriers a"), css(".carriers .number"))
    expect tab.count(names) == 25
    expect tab.is_visible("61 living plants carry this founder.")
    expect tab.texts(percents)[..3] == ["100%", "50%", "50%"]
    expect on_every_page(tab, names) == [Text("B")] + seedlings

    tab.reload()
    search(tab, "S60")
    expect tab.texts(names) == ["S60"] and tab.texts(percents) == ["50%"]
    tab.click(names)
    expect tab.texts(css("h1")) == ["S60"]
  })
}

test "the plants to begin a cross with come a page at a time, and can be searched" with test_tabs {
  play(() => {
    garden = two_proposals()
    seedlings = sow(garden, "S", 60, "B", "C")
    tab = garden.ann.open_tab("/crosses/new")
    names = css(".choice strong")
    expect tab.count(names) == 25
    expect tab.is_visible("You have 62 plants to choose from.")
    expect on_every_page(tab, names) == [Text("A"), "B"] + seedlings
    search(tab, "s01")
    expect tab.texts(names) == ["S01"]
    search(tab, "ann")
    expect tab.is_visible("None of them has that name.") and tab.count(names) == 0

    tab.reload()
    search(tab, "S60")
    expect tab.texts(names) == ["S60"]
    tab.click("Cross S60")
    expect tab.texts(css("h1")) == ["A partner for S60"]
  })
}

fn elements_on(tab: BrowserTab, address: Str) -> Int {
  tab.visit(address)
  tab.count(css("main *"))
}

// The plants all descend from B, through P, and are all Ann's. The only list that has them whole is
// P's own offspring.
test "no screen draws something for each plant in the garden" with test_tabs {
  set_time_limit(5m)
  play(() => {
    garden = two_proposals()
    garden.add("P", "B × C", garden.ann)
    _ = sow(garden, "S", 60, "P", "P")
    (b, last) = (garden.id("B"), garden.id("S60"))
    (ann, geneticist) = (garden.ann.open_tab("/"), garden.geneticist.open_tab("/"))
    screens: List<(BrowserTab, Text)> = [
      (ann, "/"), (ann, "/crosses"), (ann, "/crosses/new"), (ann, "/crosses/new/{b}"),
      (ann, "/plants"), (ann, "/plants/{b}"), (ann, "/plants/{last}"), (ann, "/seasons"),
      (geneticist, "/plants/new"), (geneticist, "/plants/{last}/edit"),
    ]

    before = screens.map(((tab, address)) => elements_on(tab, address))
    added = sow(garden, "T", 60, "P", "P").size
    var growing = List<Text>()
    for i, (tab, address) in screens {
      if elements_on(tab, address) - before[i] >= added { growing.push(address) }
    }

    expect growing == []
  })
}
