import calls { ExportCall, Seen }
import tasks
import server/rules
import server/saved_state
import server/scenarios { TestClient, kill, main_host, start }
import ./account { signed_in }
import ./board
import ./crosses { Terms }
import ./main { play }
import ./people { invited }
import ./plan
import ./roles { Role }
import ./seasons
import ./state { database, store_options }
import ./studbook { Entry }
import ./test_garden { Team, ada, agreement, cai, dov, founder, planted, proposal }

with scenarios

// What each of this season's crosses says about itself.
fn shown(team: Team) -> List<Text> {
  team.geneticist.send(Server.board.list()).map(row => copy row.explanation)
}

// Agrees to the first cross, as it's shown now.
fn agree(curator: TestClient) {
  curator.send(agreement(curator.send(Server.board.list())[0].terms))
}

// Ann proposes to cross Ada with Bo's Cai, from either side. Returns who is awaited once her
// agreement has ended.
fn propose_either_way(team: Team) -> Text {
  (seed, pollen, both) = each((ada, cai, "ann and bo"), (cai, ada, "bo and ann"))
  _ = team.ann.send(proposal(seed, pollen))
  "Waiting for {both}"
}

// ## Accounts

type Absence = disabled | waiting

fn leaving(id: Str, absence: Absence) -> ExportCall<()> {
  match absence {
    :disabled => Server.people.set_disabled(id, true)
    :waiting => Server.people.set_role(id, :waiting)
  }
}

fn returning(id: Str, absence: Absence) -> ExportCall<()> {
  match absence {
    :disabled => Server.people.set_disabled(id, false)
    :waiting => Server.people.set_role(id, :curator)
  }
}

fn percents(team: Team) -> List<F64> {
  team.geneticist.send(Server.plan.overview()).planned.bars.map(bar => bar.percent)
}

test "a proposal waits for a curator who has been shut out, even once they're back" {
  play(() => {
    (team, absence) = (planted(), each(Absence.all))
    waiting_for_both = propose_either_way(team)
    team.geneticist.send(leaving(team.ann_id, absence))
    expect shown(team) == [waiting_for_both]
    agree(team.bo)
    expect shown(team) == ["Waiting for ann"] and percents(team) == [0.0, 0.0, 0.0, 0.0]

    team.geneticist.send(returning(team.ann_id, absence))
    expect shown(team) == ["Waiting for ann"]
    agree(signed_in("ann"))
    expect percents(team) == [50.0, 0.0, 50.0, 0.0]
    team.geneticist.send(leaving(team.ann_id, absence))
    expect shown(team) == ["Agreed"] and percents(team) == [50.0, 0.0, 50.0, 0.0]
  })
}

test "an agreement doesn't come back with its curator" {
  play(() => {
    (team, absence) = (planted(), each(Absence.all))
    _ = propose_either_way(team)
    team.geneticist.send(leaving(team.ann_id, absence))
    team.geneticist.send(returning(team.ann_id, absence))
    agree(team.bo)
    expect shown(team) == ["Waiting for ann"]
  })
}

test "an agreement stands through other changes to accounts" {
  play(() => {
    (team, absence) = (planted(), each(Absence.all))
    _ = propose_either_way(team)
    team.geneticist.send(Server.people.set_role(team.ann_id, :geneticist))
    team.geneticist.send(returning(team.ann_id, absence))
    team.geneticist.send(leaving(team.bo_id, absence))
    expect shown(team) == ["Waiting for bo"]
  })
}

// Saves what earlier versions did, which was to change the account and leave its agreements.
fn shut_out_the_old_way(id: Str, absence: Absence) {
  kill()
  main_host().run_function(() => {
    with saved_state.Store = database.open(store_options) {
      database.change(rules.no_caller(), (_, tx) => match absence {
        :disabled => members.disable(edit tx, id, members.allowed_by_app(), database)
        :waiting =>
          members.set_role(edit tx, id, Role.waiting.rank, members.allowed_by_app(), database)
      })
    }
  })

  start([])
}

test "in a garden that an earlier version saved, a shut-out curator's agreement plans nothing" {
  play(() => {
    (team, absence) = (planted(), each(Absence.all))
    waiting_for_both = propose_either_way(team)
    shut_out_the_old_way(team.ann_id, absence)
    expect shown(team) == [waiting_for_both]
    if each(false, true) { team.geneticist.send(returning(team.ann_id, absence)) }
    agree(team.bo)
    expect shown(team) == ["Waiting for ann"]
  })
}

// ## Handovers

test "an agreement doesn't come back with its plant" {
  play(() => {
    (team, (_, cy_id)) = (planted(), invited("cy"))
    waiting_for_both = propose_either_way(team)
    team.give(ada, cy_id)
    team.give(ada, team.ann_id)
    expect shown(team) == [waiting_for_both]
    agree(team.bo)
    expect shown(team) == ["Waiting for ann"]
    agree(team.ann)
    expect shown(team) == ["Agreed"]
  })
}

test "an agreement stands when the other plant changes hands" {
  play(() => {
    (team, (cy, cy_id)) = (planted(), invited("cy"))
    _ = propose_either_way(team)
    team.give(cai, cy_id)
    expect shown(team) == ["Waiting for cy"]
    agree(cy)
    expect shown(team) == ["Agreed"]
  })
}
