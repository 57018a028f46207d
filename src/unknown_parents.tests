// An unknown parent's half is carried along, and is never credited to a founder.
import calls { Edit, Seen }
import test_tabs { css }
import server/scenarios
import ./account { signed_in }
import ./main { play }
import ./plants
import ./records { PlantName }
import ./seasons
import ./people { id_of }
import ./studbook
import ./test_calls { bred, proposal_seeing }
import ./test_garden { TestGarden, in_words, three_founders }

with scenarios

fn shares_of(garden: TestGarden, name: Str) -> List<Text> {
  garden.plant(name).shares.map(it => "{it.founder?.name else "?"} {it.percent.to_fixed(0)}%")
}

// The unknown share, an even share and the effective founders.
fn figures(garden: TestGarden) -> List<Text> {
  chart = garden.chart()
  [chart.unknown_percent, chart.even_percent, chart.effective_founders].map(it => it.to_fixed(2))
}

// O is A × unknown, and N is C × unknown. Only O × B is planned.
fn partly_unknown() -> TestGarden {
  garden = three_founders()
  garden.add("O", "A × unknown", garden.ann)
  garden.add("N", "C × unknown", garden.cy)
  _ = garden.propose(garden.ann, "O", "B")
  garden.agree(garden.bo)
  garden
}

test "the chart has the plan's unknown share, until the parent is corrected" {
  play(() => {
    garden = partly_unknown()
    expect shares_of(garden, "O") == ["A 50%", "? 50%"]
    expect garden.plant("O").generation == 1 and garden.plant("O").parentage == "A × unknown"
    expect garden.bars() == ["A 25% kept", "B 50% kept", "C 0% missing"]
    expect figures(garden) == ["25.00", "25.00", "1.80"] and garden.needs() == ["C 100", "N 50"]

    garden.correct("O", "A × C")
    expect garden.last_cross().status is :planned
    expect garden.bars() == ["A 25% kept", "B 50% kept", "C 25% kept"]
    expect figures(garden) == ["0.00", "33.33", "2.67"]
  })
}

test "the unknown share comes last, even if it's the largest" {
  play(() => {
    garden = three_founders()
    garden.add("O", "unknown × A", garden.ann)
    garden.add("R", "unknown × O", garden.ann)
    expect shares_of(garden, "R") == ["A 25%", "? 75%"]
    expect garden.plant("R").generation == 2 and garden.plant("R").parentage == "unknown × O"
  })
}

test "unknown parents aren't in common, and correcting one ends an agreement if the flag changes" {
  play(() => {
    garden = three_founders()
    garden.add("O", "A × unknown", garden.ann)
    garden.add("M", "A × unknown", garden.bo)
    garden.add("N", "C × unknown", garden.cy)
    expect in_words(garden.kin(garden.ann, "O", "N")) == "No flag, at least 0%"
    expect in_words(garden.kin(garden.ann, "O", "M")) == "Half siblings through A, at least 12.5%"

    _ = garden.propose(garden.ann, "O", "M")
    garden.correct("O", "A × B")
    expect in_words(garden.last_cross().kin) == "Half siblings through A, at least 12.5%"
    expect garden.last_cross().explanation == "Waiting for bo"
    garden.correct("M", "A × B")
    expect in_words(garden.last_cross().kin) == "Full siblings through A and B, 25%"
    expect garden.last_cross().explanation == "Waiting for ann and bo"

    garden.agree(garden.ann)
    garden.correct("M", "A × unknown")
    expect garden.last_cross().explanation == "Waiting for ann and bo"
  })
}

test "a plan of wholly unknown plants misses every founder" {
  play(() => {
    garden = three_founders()
    garden.add("U", "unknown × unknown", garden.ann)
    garden.add("V", "unknown × unknown", garden.ann)
    garden.add("U1", "cutting of U", garden.ann)
    for name in ["U", "V", "U1"] { expect shares_of(garden, name) == ["? 100%"] }
    expect in_words(garden.kin(garden.ann, "U", "V")) == "No flag, at least 0%"
    expect in_words(garden.kin(garden.ann, "U", "U1")) == "Same clone through U, at least 50%"

    _ = garden.propose(garden.ann, "U", "V")
    expect garden.bars() == ["A 0% missing", "B 0% missing", "C 0% missing"]
    expect figures(garden) == ["100.00", "33.33", "0.00"]
    expect garden.needs() == ["A 100", "B 100", "C 100"]
  })
}

// ## Through the page

test "a geneticist records an unknown parent, and the plant's page shows it" with test_tabs {
  play(() => {
    garden = three_founders()
    tab = garden.geneticist.open_tab("/plants/new")
    tab.type("Name or accession number", "O")
    tab.type("Seed parent", "Unknown")
    tab.type("Pollen parent", "A")
    tab.type("Curator", "ann (ann@example.com)")
    tab.click("Add to the studbook")
    expect tab.texts(css("hgroup p")) == ["unknown × A, generation 1"]
    expect tab.texts(css(".share-list > span")) == ["A 50%", "Unknown 50%"]
    expect tab.attribute(css(".strip > .unknown"), "style") == "width: 50%;"
    expect tab.texts(css(".inbreeding")) == ["at least 0%"]
    expect tab.texts(css(".forebear strong")) == ["O", "Unknown", "A"]

    tab.click("Edit")
    expect tab.value("Seed parent") == "Unknown"
    tab.type("Seed parent", "B")
    tab.click("Save")
    expect tab.texts(css(".inbreeding")) == ["0%"] and not tab.is_visible("Unknown")
  })
}

test "a plant that's called Unknown can be told from an unknown parent" with test_tabs {
  play(() => {
    garden = three_founders()
    garden.add("Unknown", "founder", garden.ann)
    garden.add("O", "A × B", garden.ann)
    tab = garden.geneticist.open_tab("/plants/{garden.id("O")}/edit")
    tab.type("Seed parent", "Unknown")
    tab.type("Pollen parent", "Unknown (and not the plant with that name)")
    tab.click("Save")
    expect shares_of(garden, "O") == ["Unknown 50%", "? 50%"]
  })
}

test "a tree has unknown parents as far back as it goes, and they're never repeats" with test_tabs {
  play(() => {
    garden = three_founders()
    garden.add("G1", "A × B", garden.ann)
    for n in 2..=4 {
      garden.add(PlantName("G{n}"), "G{n - 1} × unknown", garden.ann)
    }

    tab = garden.bo.open_tab("/plants/{garden.id("G4")}")
    expect tab.texts(css(".forebear strong"))
      == ["G4", "G3", "G2", "G1", "Unknown", "Unknown", "Unknown"]
    expect tab.count(css(".repeated")) == 0
  })
}

test "a pair with any unknown ancestry is never called unrelated" with test_tabs {
  play(() => {
    garden = three_founders()
    garden.set_depth(1)
    garden.add("O", "A × unknown", garden.ann)
    garden.add("M", "A × unknown", garden.bo)
    garden.add("N", "C × unknown", garden.cy)
    garden.add("R", "M × B", garden.bo)
    tab = garden.ann.open_tab("/crosses/new/{garden.id("O")}")
    (names, notes) = (tab.texts(css("td a")), tab.texts(css(".kin")))
    expect List.filled_by(names.size, i => "{names[i]}: {notes[i]}").sorted() == [
      "A: Parent and offspring through A, at least 25% inbreeding",
      "B: No known ancestor in common",
      "C: No known ancestor in common",
      "M: Half siblings through A, at least 12.5% inbreeding",
      "N: No known ancestor in common",
      "R: No close ancestor, at least 6.3% inbreeding",
    ]

    tab.visit("/crosses/new/{garden.id("A")}")
    expect tab.count(css(".kin", text: "Unrelated")) == 2
  })
}

test "the chart ends with Unknown, which has no petal and no standing" with test_tabs {
  play(() => {
    garden = partly_unknown()
    tab = garden.ann.open_tab("/")
    expect tab.texts(css(".bars li > :first-child")) == ["A", "B", "C", "Unknown"]
    expect tab.texts(css(".bars .share")) == ["25%", "50%", "0%", "25%"]
    expect tab.attribute(css(".bars li:last-child .fill"), "style") == "width: 50%;"
    expect tab.texts(css(".standing")) == ["Kept", "Kept", "Missing"]
    expect tab.count(css(".petal")) == 3 and tab.count(css(".bars .even")) == 3
    expect tab.texts(css(".stats dt + dd")) == ["1", "2 of 3", "1.80", "0"]
    expect tab.has_text(css(".legend"), "an even share, 25%.")
    expect tab.texts(css("td .share-list")) == ["C 100%", "C 50%"]

    tab.visit("/crosses/new/{garden.id("O")}")
    tab.click("Try N")
    expect tab.texts(css(".bars .share")) == ["25% → 25%", "50% → 25%", "0% → 12.5%", "25% → 37.5%"]
    tab.click("Propose to cy")
    expect tab.texts(css(".proposal .share-list > span")) == ["A 25%", "C 25%", "Unknown 50%"]
    expect tab.count(css(`td [aria-label="B 50%, A 25%, Unknown 25%"]`)) == 1

    garden.correct("O", "A × C")
    tab.visit("/")
    expect tab.texts(css(".bars li > :first-child")) == ["A", "B", "C"]
  })
}

test "the seasons' table ends with Unknown, however it's sorted" with test_tabs {
  play(() => {
    garden = partly_unknown()
    garden.geneticist.send(Server.seasons.start_next(Seen.of(1), "2028", true))
    _ = garden.propose(garden.ann, "A", "B")
    garden.agree(garden.bo)
    tab = garden.ann.open_tab("/seasons")
    expect tab.texts(css(".trend")) == ["50%", "25%", "50%", "50%", "0%", "0%", "0%", "25%"]
    expect tab.texts(css(".unknown-share")) == ["Unknown 25%"]
    tab.click("Founder")
    tab.click("Founder")
    expect tab.texts(css("td:first-child")) == ["C", "B", "A", "Unknown"]
  })
}

test "a garden with plants and no founders has a plan" with test_tabs {
  play(() => {
    geneticist = signed_in("admin")
    for name in [PlantName("U"), "V"] {
      id = geneticist.send(Server.studbook.add(bred(name, none, none, id_of(geneticist, "admin"))))
      _ = geneticist.send(Server.plants.set_limit(id, Edit.of(0, 2)))
    }

    _ = geneticist.send(proposal_seeing(none, 1, 2))
    tab = geneticist.open_tab("/")
    expect tab.texts(css(".bars .share")) == ["100%"] and tab.is_visible("Unknown")
    tab.visit("/seasons")
    expect tab.texts(css(".trend")) == ["100%"]
  })
}
