import calls { Seen }
import tasks
import server/scenarios { TestClient }
import ./board
import ./crosses { Terms }
import ./main { play }
import ./people { invited }
import ./seasons
import ./studbook { Entry }
import ./test_garden { Team, ada, agreement, cai, dov, founder, planted, proposal }

with scenarios

// What each of this season's crosses says about itself.
fn shown(team: Team) -> List<Text> {
  team.geneticist.send(Server.board.list()).map(row => copy row.explanation)
}

// Agrees to the first cross, as it's shown now.
fn agree(curator: TestClient) {
  curator.send(agreement(curator.send(Server.board.list())[0].terms))
}

// Ann proposes to cross Ada with Bo's Cai, from either side. Returns who is awaited once her
// agreement has ended.
fn propose_either_way(team: Team) -> Text {
  (seed, pollen, both) = each((ada, cai, "ann and bo"), (cai, ada, "bo and ann"))
  _ = team.ann.send(proposal(seed, pollen))
  "Waiting for {both}"
}

// ## Handovers

test "an agreement doesn't come back with its plant" {
  play(() => {
    (team, (_, cy_id)) = (planted(), invited("cy"))
    waiting_for_both = propose_either_way(team)
    team.give(ada, cy_id)
    team.give(ada, team.ann_id)
    expect shown(team) == [waiting_for_both]
    agree(team.bo)
    expect shown(team) == ["Waiting for ann"]
    agree(team.ann)
    expect shown(team) == ["Agreed"]
  })
}

test "an agreement stands when the other plant changes hands" {
  play(() => {
    (team, (cy, cy_id)) = (planted(), invited("cy"))
    _ = propose_either_way(team)
    team.give(cai, cy_id)
    expect shown(team) == ["Waiting for cy"]
    agree(cy)
    expect shown(team) == ["Agreed"]
  })
}
