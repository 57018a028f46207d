import test_tabs { css }
import server/scenarios
import ./main { play }
import ./people
import ./test_calls { bred, cutting, founder }
import ./test_garden { small_family }

with scenarios

test "an entry that would spoil the studbook is refused, with the reason" {
  play(() => {
    garden = small_family()
    (ada, bea) = (garden.id("Ada"), garden.id("Bea"))
    ann_id = garden.account_id(garden.ann)
    mistakes: List<(Entry, Text)> = [
      (founder(" ADA ", ann_id), "Another plant is already called ADA."),
      (founder("Eli", "nobody"), "Choose a curator who has been let in."),
      (bred("R", ada, 99, ann_id), "One of those parents isn't in the studbook."),
      (bred("R", ada, 8, ann_id), "That would make a plant its own ancestor."),
      (cutting("R", 99, ann_id), "The plant that it's a cutting of isn't in the studbook."),
      (cutting("R", 8, ann_id), "That would make a plant its own ancestor."),
      (
        Entry { ..cutting("R", ada, ann_id), source: none },
        "Choose the plant that it's a cutting of.",
      ),
      (
        Entry { ..bred("R", ada, bea, ann_id), pollen_parent: none },
        "Choose both parents, or say that it was collected in the wild.",
      ),
    ]

    for (mistake, reason) in mistakes {
      expect garden.geneticist.send(Server.studbook.add(mistake)) fails e and e.message == reason
    }
  })
}

test "parentage can be corrected, but not into a circle" {
  play(() => {
    garden = small_family()
    (ada, dov, p1) = (garden.id("Ada"), garden.id("Dov"), garden.id("P1"))
    ann_id = garden.account_id(garden.ann)
    garden.correct("P1", "Ada × Dov")
    expect garden.correct("P1", "Q × Dov") fails e
      and e.message == "That would make a plant its own ancestor."
    expect garden.geneticist.send(Server.studbook.entry(p1)) == bred("P1", ada, dov, ann_id)
  })
}

test "a plant isn't given to someone who has left" {
  play(() => {
    garden = small_family()
    garden.geneticist.send(Server.people.set_disabled(garden.account_id(garden.bo), true))
    expect garden.give("Ada", garden.bo) fails e and e.kind is :invalid
    expect garden.geneticist.send(Server.studbook.curators()).map(it => copy it.name)
      == ["Geneticist", "ann", "cy"]
  })
}

test "a mistaken record can be deleted, unless it's a parent or has changed since it was seen" {
  play(() => {
    garden = small_family()
    (ada, dov) = (garden.id("Ada"), garden.id("Dov"))
    (ann_id, bo_id) = (garden.account_id(garden.ann), garden.account_id(garden.bo))
    geneticist = garden.geneticist
    expect geneticist.send(Server.studbook.remove(ada, Seen.of(founder("Ada", ann_id)))) fails e
      and e.message == "Ada can't be deleted, since it's a parent of P1."
    expect geneticist.send(Server.studbook.remove(dov, Seen.of(founder("Dove", bo_id)))) fails e
      and e.code == "changed_elsewhere"
    geneticist.send(Server.studbook.remove(dov, Seen.of(founder("Dov", bo_id))))
    expect geneticist.send(Server.studbook.entry(dov)) fails e and e.kind is :not_found
  })
}

test "a curator can't write in the studbook, even about their own plant" {
  play(() => {
    garden = small_family()
    dov = garden.id("Dov")
    bo_id = garden.account_id(garden.bo)
    (own, renamed) = (founder("Dov", bo_id), founder("Eli", bo_id))
    expect garden.bo.send(Server.studbook.add(renamed)) fails e and e.kind is :forbidden
    expect garden.bo.send(Server.studbook.update(dov, Edit.of(own, renamed))) fails e
      and e.kind is :forbidden
    expect garden.bo.send(Server.studbook.remove(dov, Seen.of(own))) fails e
      and e.kind is :forbidden
  })
}

// ## Through the page

test "a geneticist records a founder and its offspring, and corrects a parent" with test_tabs {
  play(() => {
    tab = small_family().geneticist.open_tab("/plants/new")
    tab.type("Name or accession number", "Eli")
    tab.click("It's a founder, collected in the wild")
    tab.type("Curator", "bo (bo@example.com)")
    tab.click("Add to the studbook")
    expect tab.address() == "/plants/8" and tab.is_visible("Founder")

    tab.visit("/plants/new")
    tab.type("Name or accession number", "R")
    tab.type("Seed parent", "Eli")
    tab.type("Pollen parent", "P1")
    tab.type("Curator", "ann (ann@example.com)")
    tab.click("Add to the studbook")
    expect tab.texts(css(".share-list a")) == ["Eli", "Ada", "Bea"]

    tab.click("Edit")
    expect tab.value("Seed parent") == "Eli"
    tab.type("Pollen parent", "Dov")
    tab.click("Save")
    expect tab.is_visible("Eli × Dov, generation 1")
  })
}

test "a plant whose curator has left can still be corrected, and deleted" with test_tabs {
  play(() => {
    garden = small_family()
    garden.geneticist.send(Server.people.set_disabled(garden.account_id(garden.bo), true))
    tab = garden.geneticist.open_tab("/plants/{garden.id("Dov")}/edit")
    tab.type("Name or accession number", "ada")
    tab.click("Save")
    expect tab.is_visible("Another plant is already called ada.")
    tab.type("Name or accession number", "Dove")
    tab.click("Save")
    tab.click("Edit")
    tab.click("Delete")
    tab.click("Delete it")
    expect tab.is_visible("6 recorded, 6 living")
  })
}

test "two curators with the same name can be told apart" with test_tabs {
  play(() => {
    garden = small_family()
    _ = garden.ann.send(Server.account.rename(Edit.of("ann", "bo")))
    options = garden.geneticist.open_tab("/plants/new").texts(css("select option"))
    expect options[2..] == ["bo (ann@example.com)", "bo (bo@example.com)", "cy (cy@example.com)"]
  })
}
