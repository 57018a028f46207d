import test_tabs
import server/scenarios { anonymous }
import server/two_worlds
import ./importing
import ./main { play }
import ./test_garden { small_family }

with scenarios

test "a geneticist records a wild site, which not even the founder's curator can see"
    with test_tabs {
  play(() => {
    garden = small_family()
    ada = garden.id("Ada")
    tab = garden.geneticist.open_tab("/plants/{ada}")
    tab.type("Where it was collected", "The north ledge")
    tab.click("Save the site")
    expect garden.geneticist.send(Server.wild_sites.of_plant(ada)) == "The north ledge"

    expect not garden.ann.open_tab("/plants/{ada}").is_visible("Where it was collected")
    expect garden.ann.send(Server.wild_sites.of_plant(ada)) fails e and e.kind is :forbidden
  })
}

test "nothing that a curator reads or does depends on a wild site" {
  set_time_limit(5m)
  two_worlds.run(play, worlds => {
    garden = small_family()
    ada = garden.id("Ada")
    _ = worlds.secretly(owner: garden.geneticist, outsiders: [copy garden.ann, anonymous()], () => {
      garden.geneticist.post_call(Server.wild_sites.describe(ada, Edit.of("", "ledge")))
    })

    _ = garden.ann.post_call(Server.wild_sites.describe(ada, Edit.of("ledge", "a guess")))
    _ = garden.ann.post_call(Server.importing.add_sheet("name,seed parent,pollen parent\nledge,,"))
  })
}
