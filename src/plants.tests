import test_tabs { css, open_tab }
import server/scenarios
import ./account { sign_in_by_form }
import ./board
import ./crosses
import ./main { play }
import ./test_calls { proposal_seeing }
import ./test_garden { small_family }

test "a new studbook is empty, and signing out clears every tab" with scenarios, test_tabs {
  play(() => {
    tab = open_tab("/plants")
    sign_in_by_form(tab, "admin", "a-password")
    expect tab.is_visible("No plants have been recorded yet.")
    open_tab("/plants").click("Sign out")
    expect tab.is_visible("Sign in") and not tab.is_visible("No plants have been recorded yet.")
  })
}

test "the list has each plant's parents, curator and ancestry" with scenarios, test_tabs {
  play(() => {
    tab = small_family().bo.open_tab("/plants")
    expect tab.texts(css("td a")) == ["Ada", "Bea", "Cai", "Dov", "P1", "P2", "Q"]
    expect tab.is_visible("P1 × Cai") and tab.is_visible("7 recorded, 7 living")
    expect tab.count(css(`[aria-label="Cai 50%, Ada 25%, Bea 25%"]`)) == 1
    expect tab.count(css(`[aria-label="Ada 50%, Bea 50%"]`)) == 2
    tab.click("Mine")
    expect tab.texts(css("td a")) == ["Cai", "Dov", "P2"]
  })
}

test "a curator sets the limit of their own plant, and no other's" with scenarios, test_tabs {
  play(() => {
    garden = small_family()
    tab = garden.bo.open_tab("/plants")
    tab.type("Limit for Cai", "-1")
    tab.click("Save the limit for Cai")
    expect tab.is_visible("Enter a number from 0 to 999.")
    tab.type("Limit for Cai", "5")
    tab.click("Save the limit for Cai")
    expect garden.ann.send(Server.plants.list()).map(plant => Int(plant.limit))
      == [3, 3, 5, 3, 3, 3, 3]

    expect not tab.is_visible("Limit for Ada")
    expect garden.bo.send(Server.plants.set_limit(garden.id("Ada"), Edit.of(3, 4))) fails e
      and e.message == "You don't look after that plant."
  })
}

test "a death calls off the plant's crosses, unless they've been pollinated"
    with scenarios, test_tabs {
  play(() => {
    garden = small_family()
    garden.ann.send(Server.crosses.set_pollinated(garden.plan("Ada", "Cai").id, true))
    _ = (
      garden.plan("Bea", "Cai"),
      garden.plan("Bea", "Dov"),
      garden.propose(garden.ann, "Cai", "P1"),
    )
    cai = garden.id("Cai")
    expect garden.ann.send(Server.plants.mark_dead(cai, Seen.of(2))) fails e
      and e.kind is :forbidden
    expect garden.bo.send(Server.plants.mark_dead(cai, Seen.of(1))) fails e
      and e.code == "changed_elsewhere"
    expect not garden.ann.open_tab("/plants/{cai}").is_visible("Record its death")

    tab = garden.bo.open_tab("/plants/{cai}")
    expect tab.texts(css(".planned")) == ["2"]
    tab.click("Record its death")
    tab.click("Mark it as dead")
    expect garden.planned_counts() == [1, 1, 1, 1, 0, 0, 0]
    called_off = "Called off by bo: Cai has died."
    expect garden.ann.send(Server.board.list()).map(it => copy it.explanation)
      == ["Agreed", called_off, "Agreed", called_off]
    expect garden.ann.send(proposal_seeing(none, garden.id("P1"), cai)) fails e
      and e.message == "Cai has died."
  })
}

test "a dead plant's cross keeps its tick, unless the death is undone" with scenarios, test_tabs {
  play(() => {
    garden = small_family()
    garden.ann.send(Server.crosses.set_pollinated(garden.plan("Ada", "Cai").id, true))
    name = each("Ada", "Cai")
    dead = garden.id(name)
    garden.geneticist.send(Server.plants.mark_dead(dead, Seen.of(1)))
    (tab, tick) = (garden.ann.open_tab("/crosses"), "Ada × Cai has been pollinated")
    tab.click(tick)
    expect tab.is_checked(tick)
    expect tab.has_text(css("#notices"), "{name} has died. To remove this tick")

    garden.geneticist.send(Server.plants.mark_living(dead))
    tab.click(tick)
    garden.geneticist.send(Server.plants.mark_dead(dead, Seen.of(1)))
    expect garden.planned_counts() == [0, 0, 0, 0, 0, 0, 0]
  })
}

test "a founder is lost with its last carrier, and a mistake can be undone"
    with scenarios, test_tabs {
  play(() => {
    garden = small_family()
    (cai, dov) = (garden.id("Cai"), garden.id("Dov"))
    for id in [cai, dov] { garden.bo.send(Server.plants.mark_dead(id, Seen.of(0))) }
    tab = garden.bo.open_tab("/")
    expect tab.texts(css(".standing")) == ["Missing", "Missing", "Missing", "Lost"]
    expect tab.is_visible("1 already lost") and tab.is_visible("3 if shares were even")
    expect tab.texts(css(".unused-name")) == ["Q", "Ada", "Bea", "P1", "P2"]

    tab.visit("/plants/{dov}")
    expect tab.is_visible("No living plant carries this founder.")
    expect garden.ann.send(Server.plants.mark_living(dov)) fails e and e.kind is :forbidden
    tab.click("It's living after all")
    expect tab.texts(css(".carriers a")) == ["Dov"]
  })
}

test "a limit can be lowered to the crosses that are planned, and no further" with scenarios {
  play(() => {
    garden = small_family()
    _ = (garden.plan("Ada", "Cai"), garden.plan("Dov", "Ada"))
    expect garden.set_limit("Ada", 1) fails e
      and e.message == "Ada is already in 2 planned crosses. Call one off first."
    garden.set_limit("Ada", 2)
  })
}

test "the list has each plant's crosses and limit, and can leave out the dead"
    with scenarios, test_tabs {
  play(() => {
    garden = small_family()
    garden.set_limit("Bea", 2)
    _ = garden.plan("Ada", "Cai")
    garden.bo.send(Server.plants.mark_dead(garden.id("Dov"), Seen.of(0)))
    tab = garden.cy.open_tab("/plants")
    expect tab.texts(css("td:nth-child(4)")) == ["ann", "ann", "bo", "bo", "ann", "bo", "ann"]
    expect tab.texts(css("td:nth-child(6)")) == ["1", "0", "1", "0", "0", "0", "0"]
    expect tab.texts(css("td:nth-child(7)")) == ["3", "2", "3", "Dead", "3", "3", "3"]
    tab.click("Living")
    expect tab.texts(css("td a")) == ["Ada", "Bea", "Cai", "P1", "P2", "Q"]
  })
}
