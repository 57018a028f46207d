import test_tabs
import server/scenarios { anonymous }
import server/two_worlds
import ./importing
import ./main { play }
import ./team { ada, planted }

with scenarios

test "a geneticist records a wild site, which not even the founder's curator can see"
    with test_tabs {
  play(() => {
    team = planted()
    tab = team.geneticist.open_tab("/plants/{ada}")
    tab.type("Where it was collected", "The north ledge")
    tab.click("Save the site")
    expect team.geneticist.send(Server.wild_sites.of_plant(ada)) == "The north ledge"

    expect not team.ann.open_tab("/plants/{ada}").is_visible("Where it was collected")
    expect team.ann.send(Server.wild_sites.of_plant(ada)) fails e and e.kind is :forbidden
  })
}

test "nothing that a curator reads or does depends on a wild site" {
  set_time_limit(5m)
  two_worlds.run(play, worlds => {
    team = planted()
    _ = worlds.secretly(owner: team.geneticist, outsiders: [copy team.ann, anonymous()], () => {
      team.geneticist.post_call(Server.wild_sites.describe(ada, Edit.of("", "ledge")))
    })

    _ = team.ann.post_call(Server.wild_sites.describe(ada, Edit.of("ledge", "a guess")))
    _ = team.ann.post_call(Server.importing.add_sheet("name,seed parent,pollen parent\nledge,,"))
  })
}
