// A cutting is its original genetically, and a plant of its own in every other way.
import tasks
import test_tabs { css }
import server/scenarios
import ./lineage
import ./main { play }
import ./records { PlantName }
import ./test_garden { in_words, three_founders }

with scenarios

test "a dead founder isn't lost while a cutting of it is living" {
  play(() => {
    garden = three_founders()
    garden.mark_dead("A")
    garden.add("A1", "cutting of A", garden.ann)
    garden.add("A2", "cutting of A1", garden.ann)
    expect garden.bars() == ["A 0% missing", "B 0% missing", "C 0% missing"]
    a2 = garden.plant("A2")
    expect a2.parentage == "Cutting of A1" and a2.generation == 0
    expect a2.shares == garden.plant("A").shares and a2.shares.map(it => it.percent) == [100.0]
    expect garden.delete("A1") fails e
      and e.message == "A1 can't be deleted, since A2 is a cutting of it."

    _ = garden.propose(garden.ann, "A2", "B")
    garden.agree(garden.bo)
    expect garden.bars() == ["A 50% kept", "B 50% kept", "C 0% missing"]
    expect garden.needs() == ["C 100"]

    garden.mark_dead("A2")
    expect garden.last_cross().status is :called_off and garden.bars()[0] == "A 0% missing"
    garden.mark_dead("A1")
    expect garden.bars()[0] == "A 0% lost"
  })
}

test "flags and inbreeding treat every cutting as its original" {
  play(() => {
    garden = three_founders()
    ann = garden.ann
    garden.set_depth(1)
    garden.add("A1", "cutting of A", ann)
    garden.add("A2", "cutting of A1", ann)
    garden.add("P", "A1 × B", ann)
    garden.add("Q", "A2 × B", ann)
    garden.add("R", "A × C", ann)
    garden.add("S", "A1 × A2", ann)
    garden.add("P1", "cutting of P", ann)
    garden.add("S1", "cutting of S", ann)
    for name in ["S", "S1"] {
      shown = ann.send(Server.lineage.of_plant(garden.id(name)))
      expect shown.plant.shares == garden.plant("A").shares and shown.plant.generation == 1
      expect shown.inbreeding_percent == 50.0
    }

    expect in_words(garden.kin(ann, "A", "A2")) == "Same clone through A, 50%"
    expect in_words(garden.kin(ann, "S", "S1")) == "Same clone through S, 75%"
    expect in_words(garden.kin(ann, "P1", "Q")) == "Full siblings through A and B, 25%"
    expect in_words(garden.kin(ann, "P", "R")) == "Half siblings through A, 12.5%"
    expect in_words(garden.kin(ann, "A2", "P")) == "Parent and offspring through A, 25%"

    _ = garden.propose(ann, "A", "A2")
    expect garden.bars()[0] == "A 100% dominant"
  })
}

test "a cutting has its own curator, limit and crosses" {
  play(() => {
    garden = three_founders()
    garden.add("A1", "cutting of A", garden.cy)
    garden.set_limit("A", 1)
    garden.set_limit("A1", 1)
    _ = garden.propose(garden.ann, "A", "B")
    garden.agree(garden.bo)

    _ = garden.propose(garden.bo, "A1", "B")
    expect garden.last_cross().explanation == "Waiting for cy"
    expect garden.agree(garden.ann) fails e and e.kind is :forbidden
    garden.agree(garden.cy)
    expect garden.chart().cross_count == 2
    expect garden.bars() == ["A 50% kept", "B 50% kept", "C 0% missing"]
  })
}

test "a cutting is unused though its original is in the plan" {
  play(() => {
    garden = three_founders()
    garden.add("A1", "cutting of A", garden.ann)
    garden.add("B1", "cutting of B", garden.ann)
    garden.add("P", "B × C", garden.ann)
    _ = garden.propose(garden.ann, "A", "P")
    _ = garden.propose(garden.ann, "B1", "P")
    expect garden.needs() == ["C 25", "A1 25"]
  })
}

test "correcting a plant to a cutting ends an agreement that it flags, and can't make a circle" {
  play(() => {
    garden = three_founders()
    _ = garden.propose(garden.ann, "A", "B")
    garden.correct("B", "cutting of A")
    expect garden.last_cross().kin.warning?.relation == "Same clone"
    expect garden.last_cross().explanation == "Waiting for ann and bo"
    expect garden.bars() == ["A 0% missing", "C 0% missing"]
    for circle in ["cutting of B", "B × C", "cutting of A"] {
      expect garden.correct("A", circle) fails e
        and e.message == "That would make a plant its own ancestor."
    }
  })
}

test "correcting a parent to one of its cuttings ends no agreement" {
  play(() => {
    garden = three_founders()
    garden.add("A1", "cutting of A", garden.ann)
    garden.add("P", "A × C", garden.bo)
    _ = garden.propose(garden.ann, "A", "P")
    garden.correct("P", "A1 × C")
    expect garden.last_cross().explanation == "Waiting for bo"
    garden.agree(garden.bo)
    expect garden.last_cross().status is :planned
  })
}

test "of two corrections that race to make a circle, just one is saved" {
  play(() => {
    garden = three_founders()
    corrections: List<(PlantName, Text)> = [
      ("A", "cutting of B"),
      ("B", each("cutting of A", "A × unknown")),
    ]
    simulate(only: [], () => {
      refusals = tasks.map(corrections, ((name, origin)) => {
        garden.correct(name, origin) catch e { return e.message }
        ""
      })

      expect refusals.sorted() == ["", "That would make a plant its own ancestor."]
      expect garden.chart().bars.size == 2
    })
  })
}

// ## Through the page

test "a geneticist records a cutting, and corrects a founder to one and back" with test_tabs {
  play(() => {
    garden = three_founders()
    tab = garden.geneticist.open_tab("/plants/new")
    tab.type("Name or accession number", "A1")
    tab.click("It's a cutting, a division or a graft")
    tab.type("Cutting of", "A")
    tab.type("Curator", "cy (cy@example.com)")
    tab.click("Add to the studbook")
    expect tab.texts(css("hgroup p")) == ["Cutting of A, generation 0"]

    tab.visit("/plants/{garden.id("B")}/edit")
    tab.click("It's a founder, collected in the wild")
    tab.click("It's a cutting, a division or a graft")
    tab.type("Cutting of", "A1")
    tab.click("Save")
    expect tab.texts(css("hgroup p")) == ["Cutting of A1, generation 0"]

    tab.click("Edit")
    expect tab.value("Cutting of") == "A1"
    tab.click("It's a founder, collected in the wild")
    tab.click("Save")
    expect tab.texts(css("hgroup p")) == ["Founder"]
  })
}

test "a founder's cutting isn't shown as a founder, and is listed by its source" with test_tabs {
  play(() => {
    garden = three_founders()
    garden.add("A1", "cutting of A", garden.ann)
    garden.add("A2", "cutting of A1", garden.ann)
    tab = garden.geneticist.open_tab("/plants")
    expect tab.texts(css("a.founder")) == ["A", "B", "C"] and tab.is_visible("Cutting of A1")

    tab.visit("/plants/{garden.id("A2")}")
    expect tab.texts(css(".share-list")) == ["A 100%"] and tab.texts(css(".inbreeding")) == ["0%"]
    expect not tab.is_visible("Where it was collected") and not tab.is_visible("Cuttings")
    tab.click(css("hgroup a"))
    expect tab.texts(css("h1")) == ["A1"] and tab.texts(css(".cuttings a")) == ["A2"]
    expect tab.texts(css(".offspring a")).is_empty()
    tab.click(css("hgroup a"))
    expect tab.texts(css(".cuttings a")) == ["A1"]
    expect tab.texts(css(".carriers a")) == ["A", "A1", "A2"]
  })
}

test "in a family tree, a cutting names its source and stands for its original" with test_tabs {
  play(() => {
    garden = three_founders()
    garden.add("A1", "cutting of A", garden.ann)
    garden.add("P", "A1 × B", garden.ann)
    garden.add("P1", "cutting of P", garden.ann)
    garden.add("R", "P1 × A", garden.ann)
    tab = garden.bo.open_tab("/plants/{garden.id("R")}")
    expect tab.texts(css(".forebear strong")) == ["R", "P1", "A1", "B", "A"]
    expect tab.texts(css(".forebear small")) == [
      "This plant", "Seed", "Cutting of P", "Seed", "Cutting of A", "Pollen · founder",
      "Pollen · founder",
    ]
    expect tab.texts(css(".repeated strong")) == ["A1", "A"]
    expect tab.texts(css(".inbreeding")) == ["25%"]
  })
}
