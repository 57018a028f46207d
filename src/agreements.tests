import calls { Edit, ExportCall, Seen }
import tasks
import server/rules
import server/saved_state
import server/scenarios { TestClient, kill, main_host, start, stored_rows }
import ./account { signed_in }
import ./board
import ./crosses { Terms }
import ./main { play }
import ./people { id_of, invited }
import ./plan
import ./records { Closeness, InbreedingLevel }
import ./roles { Role }
import ./seasons { Choices }
import ./state { database, store_options }
import ./team { Team, ada, bea, cai, dov, p1, p2, planted, proposal, q }
import ./test_calls { agreement, bred, founder, proposal_seeing }

with scenarios

// What each of this season's crosses says about itself.
fn shown(team: Team) -> List<Text> {
  team.geneticist.send(Server.board.list()).map(row => copy row.explanation)
}

// Agrees to the first cross, as it's shown now.
fn agree(curator: TestClient) {
  curator.send(agreement(curator.send(Server.board.list())[0].terms))
}

// Ann proposes to cross Ada with Bo's Cai, from either side. Returns who is awaited once her
// agreement has ended.
fn propose_either_way(team: Team) -> Text {
  (seed, pollen, both) = each((ada, cai, "ann and bo"), (cai, ada, "bo and ann"))
  _ = team.ann.send(proposal(seed, pollen))
  "Waiting for {both}"
}

// ## Accounts

type Absence = disabled | waiting

fn leaving(id: Str, absence: Absence) -> ExportCall<()> {
  match absence {
    :disabled => Server.people.set_disabled(id, true)
    :waiting => Server.people.set_role(id, :waiting)
  }
}

fn returning(id: Str, absence: Absence) -> ExportCall<()> {
  match absence {
    :disabled => Server.people.set_disabled(id, false)
    :waiting => Server.people.set_role(id, :curator)
  }
}

fn percents(team: Team) -> List<F64> {
  team.geneticist.send(Server.plan.overview()).planned.bars.map(bar => bar.percent)
}

test "a proposal waits for a curator who has been shut out, even once they're back" {
  play(() => {
    (team, absence) = (planted(), each(Absence.all))
    waiting_for_both = propose_either_way(team)
    team.geneticist.send(leaving(team.ann_id, absence))
    expect shown(team) == [waiting_for_both]
    agree(team.bo)
    expect shown(team) == ["Waiting for ann"] and percents(team) == [0.0, 0.0, 0.0, 0.0]

    team.geneticist.send(returning(team.ann_id, absence))
    expect shown(team) == ["Waiting for ann"]
    agree(signed_in("ann"))
    expect percents(team) == [50.0, 0.0, 50.0, 0.0]
    team.geneticist.send(leaving(team.ann_id, absence))
    expect shown(team) == ["Agreed"] and percents(team) == [50.0, 0.0, 50.0, 0.0]
  })
}

test "an agreement doesn't come back with its curator" {
  play(() => {
    (team, absence) = (planted(), each(Absence.all))
    _ = propose_either_way(team)
    team.geneticist.send(leaving(team.ann_id, absence))
    team.geneticist.send(returning(team.ann_id, absence))
    agree(team.bo)
    expect shown(team) == ["Waiting for ann"]
  })
}

test "an agreement stands through other changes to accounts" {
  play(() => {
    (team, absence) = (planted(), each(Absence.all))
    _ = propose_either_way(team)
    team.geneticist.send(Server.people.set_role(team.ann_id, :geneticist))
    team.geneticist.send(returning(team.ann_id, absence))
    team.geneticist.send(leaving(team.bo_id, absence))
    expect shown(team) == ["Waiting for bo"]
  })
}

// Saves what earlier versions did, which was to change the account and leave its agreements.
fn shut_out_the_old_way(id: Str, absence: Absence) {
  kill()
  main_host().run_function(() => {
    with saved_state.Store = database.open(store_options) {
      database.change(rules.no_caller(), (_, tx) => match absence {
        :disabled => members.disable(edit tx, id, members.allowed_by_app(), database)
        :waiting =>
          members.set_role(edit tx, id, Role.waiting.rank, members.allowed_by_app(), database)
      })
    }
  })

  start([])
}

test "in a garden that an earlier version saved, a shut-out curator's agreement plans nothing" {
  play(() => {
    (team, absence) = (planted(), each(Absence.all))
    waiting_for_both = propose_either_way(team)
    shut_out_the_old_way(team.ann_id, absence)
    expect shown(team) == [waiting_for_both]
    if each(false, true) { team.geneticist.send(returning(team.ann_id, absence)) }
    agree(team.bo)
    expect shown(team) == ["Waiting for ann"]
  })
}

// ## Handovers

test "an agreement doesn't come back with its plant" {
  play(() => {
    (team, (_, cy_id)) = (planted(), invited("cy"))
    waiting_for_both = propose_either_way(team)
    team.give(ada, cy_id)
    team.give(ada, team.ann_id)
    expect shown(team) == [waiting_for_both]
    agree(team.bo)
    expect shown(team) == ["Waiting for ann"]
    agree(team.ann)
    expect shown(team) == ["Agreed"]
  })
}

test "an agreement stands when the other plant changes hands" {
  play(() => {
    (team, (cy, cy_id)) = (planted(), invited("cy"))
    _ = propose_either_way(team)
    team.give(cai, cy_id)
    expect shown(team) == ["Waiting for cy"]
    agree(cy)
    expect shown(team) == ["Agreed"]
  })
}

// ## Flags

fn relation(team: Team) -> Text {
  team.geneticist.send(Server.board.list())[0].kin.warning?.relation else "No flag"
}

fn set_depth(team: Team, closeness: Closeness) {
  seen = team.geneticist.send(Server.seasons.settings())
  change = Edit.of(seen, Choices { ..seen, closeness })
  _ = team.geneticist.send(Server.seasons.change_settings(change))
}

fn set_level(team: Team, inbreeding_level: InbreedingLevel) {
  seen = team.geneticist.send(Server.seasons.settings())
  change = Edit.of(seen, Choices { ..seen, inbreeding_level })
  _ = team.geneticist.send(Server.seasons.change_settings(change))
}

test "a corrected parent that flags a pair ends its agreement, even if it's undone" {
  play(() => {
    team = planted()
    waiting_for_both = propose_either_way(team)
    team.correct(cai, bred("Cai", ada, dov, team.bo_id))
    expect relation(team) == "Parent and offspring" and shown(team) == [waiting_for_both]
    team.correct(cai, founder("Cai", team.bo_id))
    expect relation(team) == "No flag" and shown(team) == [waiting_for_both]
    agree(team.bo)
    agree(team.ann)
    expect shown(team) == ["Agreed"]
  })
}

test "a depth that flags a pair ends its agreement, but renaming or losing the flag doesn't" {
  play(() => {
    team = planted()
    team.give(q, team.bo_id)
    set_depth(team, 1)
    _ = team.ann.send(proposal_seeing(none, ada, q))
    set_depth(team, 2)
    expect relation(team) == "Ancestor and descendant" and shown(team) == ["Waiting for ann and bo"]

    agree(team.ann)
    team.correct(ada, founder("Adela", team.ann_id))
    set_depth(team, 3)
    set_depth(team, 1)
    expect relation(team) == "No flag" and shown(team) == ["Waiting for bo"]
    agree(team.bo)
    expect shown(team) == ["Agreed"]
  })
}

test "correcting a plant that's in neither side of a pair ends its agreement if the flag changes" {
  play(() => {
    // Q and P2 are related through Ada and Bea, who are the parents of Q's parent P1.
    team = planted()
    _ = team.ann.send(proposal(q, p2))
    team.correct(p1, bred("P1", bea, ada, team.ann_id))
    expect relation(team) == "Close relatives" and shown(team) == ["Waiting for bo"]
    team.correct(p1, bred("P1", ada, dov, team.ann_id))
    expect relation(team) == "Close relatives" and shown(team) == ["Waiting for ann and bo"]
  })
}

test "a flag that keeps its ancestors and changes its relation ends an agreement" {
  play(() => {
    team = planted()
    team.give(q, team.bo_id)
    _ = team.ann.send(proposal(ada, q))
    team.correct(q, bred("Q", ada, cai, team.bo_id))
    expect relation(team) == "Parent and offspring" and shown(team) == ["Waiting for ann and bo"]
  })
}

test "a level that flags a pair ends its agreement, but one that keeps or lifts the flag doesn't" {
  play(() => {
    (team, unflagged) = with_proposal()
    set_level(team, :one_in_4)
    expect relation(team) == "No flag" and shown(team) == ["Waiting for bo"]
    set_level(team, :one_in_8)
    expect relation(team) == "High inbreeding" and shown(team) == ["Waiting for ann and bo"]
    expect team.bo.send(agreement(unflagged)) fails e and e.code == "changed_elsewhere"
    expect team.bo.send(proposal_seeing(none, q, ada)) fails e and e.code == "changed_elsewhere"

    agree(team.ann)
    set_level(team, :one_in_32)
    expect relation(team) == "High inbreeding" and shown(team) == ["Waiting for bo"]
    set_level(team, :off)
    expect relation(team) == "No flag" and shown(team) == ["Waiting for bo"]
    set_level(team, :one_in_8)
    expect shown(team) == ["Waiting for ann and bo"]
  })
}

test "a correction that takes a pair up to the level ends its agreement, and one beyond doesn't" {
  play(() => {
    (team, _) = with_proposal()
    team.correct(p1, bred("P1", p2, bea, team.ann_id))
    set_level(team, :one_in_8)
    expect relation(team) == "No flag" and shown(team) == ["Waiting for bo"]
    team.correct(p2, bred("P2", ada, ada, team.bo_id))
    expect relation(team) == "High inbreeding" and shown(team) == ["Waiting for ann and bo"]

    agree(team.ann)
    team.correct(p1, bred("P1", p2, p2, team.ann_id))
    expect team.ann.send(Server.board.list())[0].kin.inbreeding_percent == 25.0
    expect relation(team) == "High inbreeding" and shown(team) == ["Waiting for bo"]
  })
}

test "a depth that leaves a pair with high inbreeding in place of its flag ends its agreement" {
  play(() => {
    team = planted()
    _ = team.ann.send(proposal(q, p2))
    set_level(team, :one_in_8)
    expect relation(team) == "Close relatives" and shown(team) == ["Waiting for bo"]
    set_depth(team, 1)
    expect relation(team) == "High inbreeding" and shown(team) == ["Waiting for ann and bo"]
  })
}

// ## Every ending

type Change = absence(Absence) | handover | correction | depth | level

const changes: List<Change> = [
  :absence(:disabled), :absence(:waiting), :handover, :correction, :depth, :level,
]

// Ann proposes to cross Ada with Bo's Q, which is Ada's grandchild but isn't flagged at this depth.
fn with_proposal() -> (Team, Terms) {
  team = planted()
  team.give(q, team.bo_id)
  set_depth(team, 1)
  terms = team.ann.send(proposal_seeing(none, ada, q))
  (team, terms)
}

fn end_anns_agreement(team: Team, change: Change) {
  match change {
    :absence(absence) => team.geneticist.send(leaving(team.ann_id, absence))
    :handover => team.give(ada, id_of(team.geneticist, "admin"))
    :correction => team.correct(q, bred("Q", ada, cai, team.bo_id))
    :depth => set_depth(team, 2)
    :level => set_level(team, :one_in_8)
  }
}

test "no ending touches a planned cross, or an earlier season" {
  play(() => {
    (team, terms) = with_proposal()
    if each(true, false) {
      team.bo.send(agreement(terms))
    } else {
      team.geneticist.send(Server.seasons.start_next(Seen.of(1), "Next", true))
    }

    saved = stored_rows("crosses")
    end_anns_agreement(team, each(changes))
    expect saved.size == 1 and stored_rows("crosses") == saved
  })
}

test "when an agreement ends just as the last one arrives, the cross isn't planned after it" {
  play(() => {
    ((team, terms), change) = (with_proposal(), each(changes))
    simulate(only: [], () => {
      seen_planned = tasks.map_index(3, i => {
        if i == 0 {
          end_anns_agreement(team, change)
        } else {
          // It takes the geneticist a few calls to make some changes, so Bo also tries a bit later.
          if i == 2 { _ = shown(team) }
          team.bo.send(agreement(terms)) catch refusal {
            expect refusal.code == "changed_elsewhere"
          }
        }

        shown(team) == ["Agreed"]
      })

      expect (shown(team) == ["Agreed"]) == seen_planned[0]
    })
  })
}
