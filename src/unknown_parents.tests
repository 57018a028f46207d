// An unknown parent's half is carried along, and is never credited to a founder.
import calls { Edit, Seen }
import test_tabs { css }
import server/scenarios
import ./account { signed_in }
import ./board { Kin }
import ./main { play }
import ./plants
import ./records { PlantName }
import ./seasons
import ./three_founders { Trio, three_founders }
import ./test_garden { bred, proposal_seeing }
import ./people { id_of }
import ./studbook

with scenarios

fn shares_of(trio: Trio, name: Str) -> List<Text> {
  trio.plant(name).shares.map(it => "{it.founder?.name else "?"} {it.percent.to_fixed(0)}%")
}

// The unknown share, an even share and the effective founders.
fn figures(trio: Trio) -> List<Text> {
  chart = trio.chart()
  [chart.unknown_percent, chart.even_percent, chart.effective_founders].map(it => it.to_fixed(2))
}

// O is A × unknown, and N is C × unknown. Only O × B is planned.
fn partly_unknown() -> Trio {
  trio = three_founders()
  trio.add("O", "A × unknown", trio.ann)
  trio.add("N", "C × unknown", trio.cy)
  trio.propose(trio.ann, "O", "B")
  trio.agree(trio.bo)
  trio
}

test "the chart has the plan's unknown share, until the parent is corrected" {
  play(() => {
    trio = partly_unknown()
    expect shares_of(trio, "O") == ["A 50%", "? 50%"]
    expect trio.plant("O").generation == 1 and trio.plant("O").parentage == "A × unknown"
    expect trio.bars() == ["A 25% kept", "B 50% kept", "C 0% missing"]
    expect figures(trio) == ["25.00", "25.00", "1.80"] and trio.needs() == ["C 100", "N 50"]

    trio.correct("O", "A × C")
    expect trio.last_cross().status is :planned
    expect trio.bars() == ["A 25% kept", "B 50% kept", "C 25% kept"]
    expect figures(trio) == ["0.00", "33.33", "2.67"]
  })
}

test "the unknown share comes last, even if it's the largest" {
  play(() => {
    trio = three_founders()
    trio.add("O", "unknown × A", trio.ann)
    trio.add("R", "unknown × O", trio.ann)
    expect shares_of(trio, "R") == ["A 25%", "? 75%"]
    expect trio.plant("R").generation == 2 and trio.plant("R").parentage == "unknown × O"
  })
}

fn flag_of(kin: Kin) -> (Text, F64, Bool) {
  flag = kin.warning.map(it => "{it.relation} through {it.ancestors}") else ""
  (flag, kin.inbreeding_percent, kin.has_unknown_ancestry)
}

test "unknown parents aren't in common, and correcting one ends an agreement if the flag changes" {
  play(() => {
    trio = three_founders()
    trio.add("O", "A × unknown", trio.ann)
    trio.add("M", "A × unknown", trio.bo)
    trio.add("N", "C × unknown", trio.cy)
    expect flag_of(trio.kin(trio.ann, "O", "N")) == ("", 0.0, true)
    expect flag_of(trio.kin(trio.ann, "O", "M")) == ("Half siblings through A", 12.5, true)

    trio.propose(trio.ann, "O", "M")
    trio.correct("O", "A × B")
    expect flag_of(trio.last_cross().kin) == ("Half siblings through A", 12.5, true)
    expect trio.last_cross().explanation == "Waiting for bo"
    trio.correct("M", "A × B")
    expect flag_of(trio.last_cross().kin) == ("Full siblings through A and B", 25.0, false)
    expect trio.last_cross().explanation == "Waiting for ann and bo"

    trio.agree(trio.ann)
    trio.correct("M", "A × unknown")
    expect trio.last_cross().explanation == "Waiting for ann and bo"
  })
}

test "a plan of wholly unknown plants misses every founder" {
  play(() => {
    trio = three_founders()
    trio.add("U", "unknown × unknown", trio.ann)
    trio.add("V", "unknown × unknown", trio.ann)
    trio.add("U1", "cutting of U", trio.ann)
    for name in ["U", "V", "U1"] { expect shares_of(trio, name) == ["? 100%"] }
    expect flag_of(trio.kin(trio.ann, "U", "V")) == ("", 0.0, true)
    expect flag_of(trio.kin(trio.ann, "U", "U1")) == ("Same clone through U", 50.0, true)

    trio.propose(trio.ann, "U", "V")
    expect trio.bars() == ["A 0% missing", "B 0% missing", "C 0% missing"]
    expect figures(trio) == ["100.00", "33.33", "0.00"]
    expect trio.needs() == ["A 100", "B 100", "C 100"]
  })
}

// ## Through the page

test "a geneticist records an unknown parent, and the plant's page shows it" with test_tabs {
  play(() => {
    trio = three_founders()
    tab = trio.geneticist.open_tab("/plants/new")
    tab.type("Name or accession number", "O")
    tab.type("Seed parent", "Unknown")
    tab.type("Pollen parent", "A")
    tab.type("Curator", "ann (ann@example.com)")
    tab.click("Add to the studbook")
    expect tab.texts(css("hgroup p")) == ["unknown × A, generation 1"]
    expect tab.texts(css(".share-list > span")) == ["A 50%", "Unknown 50%"]
    expect tab.attribute(css(".strip > .unknown"), "style") == "width: 50%;"
    expect tab.texts(css(".inbreeding")) == ["at least 0%"]
    expect tab.texts(css(".forebear strong")) == ["O", "Unknown", "A"]

    tab.click("Edit")
    expect tab.value("Seed parent") == "Unknown"
    tab.type("Seed parent", "B")
    tab.click("Save")
    expect tab.texts(css(".inbreeding")) == ["0%"] and not tab.is_visible("Unknown")
  })
}

test "a plant that's called Unknown can be told from an unknown parent" with test_tabs {
  play(() => {
    trio = three_founders()
    trio.add("Unknown", "founder", trio.ann)
    trio.add("O", "A × B", trio.ann)
    tab = trio.geneticist.open_tab("/plants/{trio.id("O")}/edit")
    tab.type("Seed parent", "Unknown")
    tab.type("Pollen parent", "Unknown (and not the plant with that name)")
    tab.click("Save")
    expect shares_of(trio, "O") == ["Unknown 50%", "? 50%"]
  })
}

test "a tree has unknown parents as far back as it goes, and they're never repeats" with test_tabs {
  play(() => {
    trio = three_founders()
    trio.add("G1", "A × B", trio.ann)
    for n in 2..=4 { trio.add(PlantName("G{n}"), "G{n - 1} × unknown", trio.ann) }
    tab = trio.bo.client.open_tab("/plants/{trio.id("G4")}")
    expect tab.texts(css(".forebear strong"))
      == ["G4", "G3", "G2", "G1", "Unknown", "Unknown", "Unknown"]
    expect tab.count(css(".repeated")) == 0
  })
}

test "a pair with any unknown ancestry is never called unrelated" with test_tabs {
  play(() => {
    trio = three_founders()
    trio.set_depth(1)
    trio.add("O", "A × unknown", trio.ann)
    trio.add("M", "A × unknown", trio.bo)
    trio.add("N", "C × unknown", trio.cy)
    trio.add("R", "M × B", trio.bo)
    tab = trio.ann.client.open_tab("/crosses/new/{trio.id("O")}")
    (names, notes) = (tab.texts(css("td a")), tab.texts(css(".kin")))
    expect List.filled_by(names.size, i => "{names[i]}: {notes[i]}").sorted() == [
      "A: Parent and offspring through A, at least 25% inbreeding",
      "B: No known ancestor in common",
      "C: No known ancestor in common",
      "M: Half siblings through A, at least 12.5% inbreeding",
      "N: No known ancestor in common",
      "R: No close ancestor, at least 6.3% inbreeding",
    ]

    tab.visit("/crosses/new/{trio.id("A")}")
    expect tab.count(css(".kin", text: "Unrelated")) == 2
  })
}

test "the chart ends with Unknown, which has no petal and no standing" with test_tabs {
  play(() => {
    trio = partly_unknown()
    tab = trio.ann.client.open_tab("/")
    expect tab.texts(css(".bars li > :first-child")) == ["A", "B", "C", "Unknown"]
    expect tab.texts(css(".bars .share")) == ["25%", "50%", "0%", "25%"]
    expect tab.attribute(css(".bars li:last-child .fill"), "style") == "width: 50%;"
    expect tab.texts(css(".standing")) == ["Kept", "Kept", "Missing"]
    expect tab.count(css(".petal")) == 3 and tab.count(css(".bars .even")) == 3
    expect tab.texts(css(".stats dt + dd")) == ["1", "2 of 3", "1.80", "0"]
    expect tab.has_text(css(".legend"), "an even share, 25%.")
    expect tab.texts(css("td .share-list")) == ["C 100%", "C 50%"]

    tab.visit("/crosses/new/{trio.id("O")}")
    tab.click("Try N")
    expect tab.texts(css(".bars .share")) == ["25% → 25%", "50% → 25%", "0% → 12.5%", "25% → 37.5%"]
    tab.click("Propose to cy")
    expect tab.texts(css(".proposal .share-list > span")) == ["A 25%", "C 25%", "Unknown 50%"]
    expect tab.count(css(`td [aria-label="B 50%, A 25%, Unknown 25%"]`)) == 1

    trio.correct("O", "A × C")
    tab.visit("/")
    expect tab.texts(css(".bars li > :first-child")) == ["A", "B", "C"]
  })
}

test "the seasons' table ends with Unknown, however it's sorted" with test_tabs {
  play(() => {
    trio = partly_unknown()
    trio.geneticist.send(Server.seasons.start_next(Seen.of(1), "2028", true))
    trio.propose(trio.ann, "A", "B")
    trio.agree(trio.bo)
    tab = trio.ann.client.open_tab("/seasons")
    expect tab.texts(css(".trend")) == ["50%", "25%", "50%", "50%", "0%", "0%", "0%", "25%"]
    expect tab.texts(css(".unknown-share")) == ["Unknown 25%"]
    tab.click("Founder")
    tab.click("Founder")
    expect tab.texts(css("td:first-child")) == ["C", "B", "A", "Unknown"]
  })
}

test "a garden with plants and no founders has a plan" with test_tabs {
  play(() => {
    geneticist = signed_in("admin")
    for name in [PlantName("U"), "V"] {
      id = geneticist.send(Server.studbook.add(bred(name, none, none, id_of(geneticist, "admin"))))
      _ = geneticist.send(Server.plants.set_limit(id, Edit.of(0, 2)))
    }

    _ = geneticist.send(proposal_seeing(none, 1, 2))
    tab = geneticist.open_tab("/")
    expect tab.texts(css(".bars .share")) == ["100%"] and tab.is_visible("Unknown")
    tab.visit("/seasons")
    expect tab.texts(css(".trend")) == ["100%"]
  })
}
