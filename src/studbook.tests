import test_tabs { css }
import server/scenarios
import ./main { play }
import ./people
import ./team { ada, bea, dov, p1, planted, q }
import ./test_calls { bred, cutting, founder }

with scenarios

test "an entry that would spoil the studbook is refused, with the reason" {
  play(() => {
    team = planted()
    mistakes: List<(Entry, Text)> = [
      (founder(" ADA ", team.ann_id), "Another plant is already called ADA."),
      (founder("Eli", "nobody"), "Choose a curator who has been let in."),
      (bred("R", ada, 99, team.ann_id), "One of those parents isn't in the studbook."),
      (bred("R", ada, 8, team.ann_id), "That would make a plant its own ancestor."),
      (cutting("R", 99, team.ann_id), "The plant that it's a cutting of isn't in the studbook."),
      (cutting("R", 8, team.ann_id), "That would make a plant its own ancestor."),
      (
        Entry { ..cutting("R", ada, team.ann_id), source: none },
        "Choose the plant that it's a cutting of.",
      ),
      (
        Entry { ..bred("R", ada, bea, team.ann_id), pollen_parent: none },
        "Choose both parents, or say that it was collected in the wild.",
      ),
    ]

    for (mistake, reason) in mistakes {
      expect team.geneticist.send(Server.studbook.add(mistake)) fails e and e.message == reason
    }
  })
}

test "parentage can be corrected, but not into a circle" {
  play(() => {
    team = planted()
    team.correct(p1, bred("P1", ada, dov, team.ann_id))
    expect team.correct(p1, bred("P1", q, dov, team.ann_id)) fails e
      and e.message == "That would make a plant its own ancestor."
    expect team.geneticist.send(Server.studbook.entry(p1)) == bred("P1", ada, dov, team.ann_id)
  })
}

test "a plant isn't given to someone who has left" {
  play(() => {
    team = planted()
    team.geneticist.send(Server.people.set_disabled(team.bo_id, true))
    expect team.correct(ada, founder("Ada", team.bo_id)) fails e and e.kind is :invalid
    expect team.geneticist.send(Server.studbook.curators()).map(it => copy it.name)
      == ["Geneticist", "ann"]
  })
}

test "a mistaken record can be deleted, unless it's a parent or has changed since it was seen" {
  play(() => {
    team = planted()
    geneticist = team.geneticist
    expect geneticist.send(
      Server.studbook.remove(ada, Seen.of(founder("Ada", team.ann_id)))
    ) fails e and e.message == "Ada can't be deleted, since it's a parent of P1."
    expect geneticist.send(
      Server.studbook.remove(dov, Seen.of(founder("Dove", team.bo_id)))
    ) fails e and e.code == "changed_elsewhere"
    geneticist.send(Server.studbook.remove(dov, Seen.of(founder("Dov", team.bo_id))))
    expect geneticist.send(Server.studbook.entry(dov)) fails e and e.kind is :not_found
  })
}

test "a curator can't write in the studbook, even about their own plant" {
  play(() => {
    team = planted()
    (own, renamed) = (founder("Dov", team.bo_id), founder("Eli", team.bo_id))
    expect team.bo.send(Server.studbook.add(renamed)) fails e and e.kind is :forbidden
    expect team.bo.send(Server.studbook.update(dov, Edit.of(own, renamed))) fails e
      and e.kind is :forbidden
    expect team.bo.send(Server.studbook.remove(dov, Seen.of(own))) fails e and e.kind is :forbidden
  })
}

// ## Through the page

test "a geneticist records a founder and its offspring, and corrects a parent" with test_tabs {
  play(() => {
    tab = planted().geneticist.open_tab("/plants/new")
    tab.type("Name or accession number", "Eli")
    tab.click("It's a founder, collected in the wild")
    tab.type("Curator", "bo (bo@example.com)")
    tab.click("Add to the studbook")
    expect tab.address() == "/plants/8" and tab.is_visible("Founder")

    tab.visit("/plants/new")
    tab.type("Name or accession number", "R")
    tab.type("Seed parent", "Eli")
    tab.type("Pollen parent", "P1")
    tab.type("Curator", "ann (ann@example.com)")
    tab.click("Add to the studbook")
    expect tab.texts(css(".share-list a")) == ["Eli", "Ada", "Bea"]

    tab.click("Edit")
    expect tab.value("Seed parent") == "Eli"
    tab.type("Pollen parent", "Dov")
    tab.click("Save")
    expect tab.is_visible("Eli × Dov, generation 1")
  })
}

test "a plant whose curator has left can still be corrected, and deleted" with test_tabs {
  play(() => {
    team = planted()
    team.geneticist.send(Server.people.set_disabled(team.bo_id, true))
    tab = team.geneticist.open_tab("/plants/{dov}/edit")
    tab.type("Name or accession number", "ada")
    tab.click("Save")
    expect tab.is_visible("Another plant is already called ada.")
    tab.type("Name or accession number", "Dove")
    tab.click("Save")
    tab.click("Edit")
    tab.click("Delete")
    tab.click("Delete it")
    expect tab.is_visible("6 recorded, 6 living")
  })
}

test "two curators with the same name can be told apart" with test_tabs {
  play(() => {
    team = planted()
    _ = team.ann.send(Server.account.rename(Edit.of("ann", "bo")))
    options = team.geneticist.open_tab("/plants/new").texts(css("select option"))
    expect options[2..] == ["bo (ann@example.com)", "bo (bo@example.com)"]
  })
}
