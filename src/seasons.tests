import test_tabs { css }
import server/scenarios { wait }
import ./board
import ./crosses
import ./main { play }
import ./plants
import ./test_calls { agreement, withdrawal }
import ./test_garden { small_family }

with scenarios

test "a new season starts empty, and the old plan is kept beside it" with test_tabs {
  play(() => {
    garden = small_family()
    garden.set_limit("Dov", 1)
    _ = (garden.plan("Q", "Dov"), garden.propose(garden.ann, "Bea", "Cai"))
    tab = garden.geneticist.open_tab("/seasons")
    tab.click("Start the next season")
    tab.type("The next season's name", "2028")
    tab.click("Keep each plant's limit")
    tab.click("End it and start the next")
    expect garden.bo.send(Server.board.list()).is_empty()

    _ = garden.plan("Ada", "Dov")
    tab.reload()
    expect tab.texts(css("article h2")) == ["2028", "First season"]
    expect tab.texts(css("summary"))
      == ["1 cross, 2.00 effective founders", "1 cross, 2.91 effective founders"]
    expect tab.texts(css(".trend")) == ["50%", "12.5%", "0%", "12.5%", "0%", "25%", "50%", "50%"]
  })
}

test "an ended season's crosses can't be changed, and its limits don't carry over unasked" {
  play(() => {
    garden = small_family()
    (planned, proposed) = (garden.plan("Q", "Dov"), garden.propose(garden.ann, "Bea", "Cai"))
    garden.geneticist.send(Server.seasons.start_next(Seen.of(1), "2028", false))
    for late in [
      agreement(proposed),
      withdrawal(planned),
      Server.crosses.set_pollinated(planned.id, true),
    ] {
      expect garden.bo.send(late) fails e
        and e.message == "That cross belongs to a season that has ended."
    }

    expect garden.bo.send(Server.plants.list())
      .all(plant => plant.limit == 0 and plant.planned == 0)
  })
}

test "two geneticists who both end a season only end one" with test_tabs {
  play(() => {
    garden = small_family()
    tab = garden.geneticist.open_tab("/seasons")
    tab.click("Start the next season")
    tab.type("The next season's name", "Spring")
    garden.geneticist.send(Server.seasons.start_next(Seen.of(1), "2028", true))
    wait(20s)
    tab.click("End it and start the next")
    expect tab.is_visible("That season has already ended.")
    expect garden.ann.send(Server.seasons.history()).size == 2
  })
}

test "a geneticist names the species and chooses how far back to flag" with test_tabs {
  play(() => {
    garden = small_family()
    _ = garden.plan("Q", "P2")
    tab = garden.geneticist.open_tab("/seasons")
    tab.click("Settings")
    tab.type("Species", "Cliff bellflower")
    tab.type("Flag a common ancestor as far back as", "Parents")
    tab.click("Save")
    tab.click("Crosses")
    expect tab.texts(css(".kin")) == ["No close ancestor, 12.5% inbreeding"]
    tab.click("Plan")
    expect tab.texts(css("h1")) == ["Cliff bellflower, First season"]
  })
}

test "a curator can't change the settings or end the season" with test_tabs {
  play(() => {
    ann = small_family().ann
    expect not ann.open_tab("/seasons").is_visible("Start the next season")
    seen = ann.send(Server.seasons.settings())
    change = Edit.of(seen, Choices { ..seen, closeness: 1 })
    expect ann.send(Server.seasons.change_settings(change)) fails e and e.kind is :forbidden
    expect ann.send(Server.seasons.start_next(Seen.of(1), "2028", true)) fails e
      and e.kind is :forbidden
  })
}

test "a season's record says which crosses were pollinated" with test_tabs {
  play(() => {
    garden = small_family()
    garden.ann.send(Server.crosses.set_pollinated(garden.plan("Q", "Dov").id, true))
    _ = garden.plan("Ada", "Cai")
    tab = garden.bo.open_tab("/seasons")
    tab.click(css("summary"))
    expect tab.texts(css("details li > div")) == ["Q × Dov", "Ada × Cai"]
    expect tab.texts(css("details li")).map(it => it.contains("Pollinated")) == [true, false]
  })
}
