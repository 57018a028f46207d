// A cutting is its original genetically, and a plant of its own in every other way.
import tasks
import test_tabs { css }
import server/scenarios
import ./board { Kin }
import ./lineage
import ./main { play }
import ./records { PlantName }
import ./three_founders { three_founders }

with scenarios

test "a dead founder isn't lost while a cutting of it is living" {
  play(() => {
    trio = three_founders()
    trio.mark_dead("A")
    trio.add("A1", "cutting of A", trio.ann)
    trio.add("A2", "cutting of A1", trio.ann)
    expect trio.bars() == ["A 0% missing", "B 0% missing", "C 0% missing"]
    a2 = trio.plant("A2")
    expect a2.parentage == "Cutting of A1" and a2.generation == 0
    expect a2.shares == trio.plant("A").shares and a2.shares.map(it => it.percent) == [100.0]
    expect trio.delete("A1") fails e
      and e.message == "A1 can't be deleted, since A2 is a cutting of it."

    trio.propose(trio.ann, "A2", "B")
    trio.agree(trio.bo)
    expect trio.bars() == ["A 50% kept", "B 50% kept", "C 0% missing"]
    expect trio.needs() == ["C 100"]

    trio.mark_dead("A2")
    expect trio.last_cross().status is :called_off and trio.bars()[0] == "A 0% missing"
    trio.mark_dead("A1")
    expect trio.bars()[0] == "A 0% lost"
  })
}

fn flag_of(kin: Kin) -> (Text, F64) {
  (kin.warning.map(it => "{it.relation} through {it.ancestors}") else "", kin.inbreeding_percent)
}

test "flags and inbreeding treat every cutting as its original" {
  play(() => {
    trio = three_founders()
    ann = trio.ann
    trio.set_depth(1)
    trio.add("A1", "cutting of A", ann)
    trio.add("A2", "cutting of A1", ann)
    trio.add("P", "A1 × B", ann)
    trio.add("Q", "A2 × B", ann)
    trio.add("R", "A × C", ann)
    trio.add("S", "A1 × A2", ann)
    trio.add("P1", "cutting of P", ann)
    trio.add("S1", "cutting of S", ann)
    for name in ["S", "S1"] {
      shown = ann.client.send(Server.lineage.of_plant(trio.id(name)))
      expect shown.plant.shares == trio.plant("A").shares and shown.plant.generation == 1
      expect shown.inbreeding_percent == 50.0
    }

    expect flag_of(trio.kin(ann, "A", "A2")) == ("Same clone through A", 50.0)
    expect flag_of(trio.kin(ann, "S", "S1")) == ("Same clone through S", 75.0)
    expect flag_of(trio.kin(ann, "P1", "Q")) == ("Full siblings through A and B", 25.0)
    expect flag_of(trio.kin(ann, "P", "R")) == ("Half siblings through A", 12.5)
    expect flag_of(trio.kin(ann, "A2", "P")) == ("Parent and offspring through A", 25.0)

    trio.propose(ann, "A", "A2")
    expect trio.bars()[0] == "A 100% dominant"
  })
}

test "a cutting has its own curator, limit and crosses" {
  play(() => {
    trio = three_founders()
    trio.add("A1", "cutting of A", trio.cy)
    trio.set_limit("A", 1)
    trio.set_limit("A1", 1)
    trio.propose(trio.ann, "A", "B")
    trio.agree(trio.bo)

    trio.propose(trio.bo, "A1", "B")
    expect trio.last_cross().explanation == "Waiting for cy"
    expect trio.agree(trio.ann) fails e and e.kind is :forbidden
    trio.agree(trio.cy)
    expect trio.chart().cross_count == 2
    expect trio.bars() == ["A 50% kept", "B 50% kept", "C 0% missing"]
  })
}

test "a cutting is unused though its original is in the plan" {
  play(() => {
    trio = three_founders()
    trio.add("A1", "cutting of A", trio.ann)
    trio.add("B1", "cutting of B", trio.ann)
    trio.add("P", "B × C", trio.ann)
    trio.propose(trio.ann, "A", "P")
    trio.propose(trio.ann, "B1", "P")
    expect trio.needs() == ["C 25", "A1 25"]
  })
}

test "correcting a plant to a cutting ends an agreement that it flags, and can't make a circle" {
  play(() => {
    trio = three_founders()
    trio.propose(trio.ann, "A", "B")
    trio.correct("B", "cutting of A")
    expect trio.last_cross().kin.warning?.relation == "Same clone"
    expect trio.last_cross().explanation == "Waiting for ann and bo"
    expect trio.bars() == ["A 0% missing", "C 0% missing"]
    for circle in ["cutting of B", "B × C", "cutting of A"] {
      expect trio.correct("A", circle) fails e
        and e.message == "That would make a plant its own ancestor."
    }
  })
}

test "correcting a parent to one of its cuttings ends no agreement" {
  play(() => {
    trio = three_founders()
    trio.add("A1", "cutting of A", trio.ann)
    trio.add("P", "A × C", trio.bo)
    trio.propose(trio.ann, "A", "P")
    trio.correct("P", "A1 × C")
    expect trio.last_cross().explanation == "Waiting for bo"
    trio.agree(trio.bo)
    expect trio.last_cross().status is :planned
  })
}

test "of two corrections that race to make a circle, just one is saved" {
  play(() => {
    trio = three_founders()
    corrections: List<(PlantName, Text)> = [
      ("A", "cutting of B"),
      ("B", each("cutting of A", "A × unknown")),
    ]
    simulate(only: [], () => {
      refusals = tasks.map(corrections, ((name, origin)) => {
        trio.correct(name, origin) catch e { return e.message }
        ""
      })

      expect refusals.sorted() == ["", "That would make a plant its own ancestor."]
      expect trio.chart().bars.size == 2
    })
  })
}

// ## Through the page

test "a geneticist records a cutting, and corrects a founder to one and back" with test_tabs {
  play(() => {
    trio = three_founders()
    tab = trio.geneticist.open_tab("/plants/new")
    tab.type("Name or accession number", "A1")
    tab.click("It's a cutting, a division or a graft")
    tab.type("Cutting of", "A")
    tab.type("Curator", "cy (cy@example.com)")
    tab.click("Add to the studbook")
    expect tab.texts(css("hgroup p")) == ["Cutting of A, generation 0"]

    tab.visit("/plants/{trio.id("B")}/edit")
    tab.click("It's a founder, collected in the wild")
    tab.click("It's a cutting, a division or a graft")
    tab.type("Cutting of", "A1")
    tab.click("Save")
    expect tab.texts(css("hgroup p")) == ["Cutting of A1, generation 0"]

    tab.click("Edit")
    expect tab.value("Cutting of") == "A1"
    tab.click("It's a founder, collected in the wild")
    tab.click("Save")
    expect tab.texts(css("hgroup p")) == ["Founder"]
  })
}

test "a founder's cutting isn't shown as a founder, and is listed by its source" with test_tabs {
  play(() => {
    trio = three_founders()
    trio.add("A1", "cutting of A", trio.ann)
    trio.add("A2", "cutting of A1", trio.ann)
    tab = trio.geneticist.open_tab("/plants")
    expect tab.texts(css("a.founder")) == ["A", "B", "C"] and tab.is_visible("Cutting of A1")

    tab.visit("/plants/{trio.id("A2")}")
    expect tab.texts(css(".share-list")) == ["A 100%"] and tab.texts(css(".inbreeding")) == ["0%"]
    expect not tab.is_visible("Where it was collected") and not tab.is_visible("Cuttings")
    tab.click(css("hgroup a"))
    expect tab.texts(css("h1")) == ["A1"] and tab.texts(css(".cuttings a")) == ["A2"]
    expect tab.texts(css(".offspring a")).is_empty()
    tab.click(css("hgroup a"))
    expect tab.texts(css(".cuttings a")) == ["A1"]
    expect tab.texts(css(".carriers a")) == ["A", "A1", "A2"]
  })
}

test "in a family tree, a cutting names its source and stands for its original" with test_tabs {
  play(() => {
    trio = three_founders()
    trio.add("A1", "cutting of A", trio.ann)
    trio.add("P", "A1 × B", trio.ann)
    trio.add("P1", "cutting of P", trio.ann)
    trio.add("R", "P1 × A", trio.ann)
    tab = trio.bo.client.open_tab("/plants/{trio.id("R")}")
    expect tab.texts(css(".forebear strong")) == ["R", "P1", "A1", "B", "A"]
    expect tab.texts(css(".forebear small")) == [
      "This plant", "Seed", "Cutting of P", "Seed", "Cutting of A", "Pollen · founder",
      "Pollen · founder",
    ]
    expect tab.texts(css(".repeated strong")) == ["A1", "A"]
    expect tab.texts(css(".inbreeding")) == ["25%"]
  })
}
