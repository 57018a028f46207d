// Which changes end an agreement, and which leave it standing.
import calls { Edit, ExportCall, Seen }
import tasks
import server/rules
import server/saved_state
import server/scenarios { Call, TestClient, kill, main_host, start, stored_rows }
import ./account { signed_in }
import ./crosses { Terms }
import ./main { play }
import ./people { id_of, invited }
import ./roles { Role }
import ./seasons { Choices }
import ./state { database, store_options }
import ./test_calls { agreement, proposal_seeing }
import ./test_garden { TestGarden, four_founders, in_words, small_family }

with scenarios

// Ann proposes to cross Ada with Bo's Cai, from either side. Returns the cross's title, and both
// curators as it names them.
fn propose_either_way(garden: TestGarden) -> (Text, Text) {
  (seed, pollen, both) = each(("Ada", "Cai", "ann and bo"), ("Cai", "Ada", "bo and ann"))
  _ = garden.propose(garden.ann, seed, pollen)
  ("{seed} × {pollen}", both)
}

// ## Accounts

type Absence = disabled | waiting

fn leaving(id: Str, absence: Absence) -> ExportCall<()> {
  match absence {
    :disabled => Server.people.set_disabled(id, true)
    :waiting => Server.people.set_role(id, :waiting)
  }
}

fn shut_out(garden: TestGarden, person: TestClient, absence: Absence) {
  garden.geneticist.send(leaving(garden.account_id(person), absence))
}

fn let_back_in(garden: TestGarden, person: TestClient, absence: Absence) {
  id = garden.account_id(person)
  match absence {
    :disabled => garden.geneticist.send(Server.people.set_disabled(id, false))
    :waiting => garden.geneticist.send(Server.people.set_role(id, :curator))
  }
}

fn percents(garden: TestGarden) -> List<F64> { garden.chart().bars.map(bar => bar.percent) }

test "a proposal waits for a curator who has been shut out, even once they're back" {
  play(() => {
    (garden, absence) = (small_family(), each(Absence.all))
    (pair, both) = propose_either_way(garden)
    shut_out(garden, garden.ann, absence)
    expect garden.crosses() == ["{pair}: Waiting for {both}"]
    garden.agree(garden.bo)
    expect garden.crosses() == ["{pair}: Waiting for ann"]
      and percents(garden) == [0.0, 0.0, 0.0, 0.0]

    let_back_in(garden, garden.ann, absence)
    expect garden.crosses() == ["{pair}: Waiting for ann"]
    garden.agree(signed_in("ann"))
    expect percents(garden) == [50.0, 0.0, 50.0, 0.0]
    shut_out(garden, garden.ann, absence)
    expect garden.crosses() == ["{pair}: Agreed"] and percents(garden) == [50.0, 0.0, 50.0, 0.0]
  })
}

test "an agreement doesn't come back with its curator" {
  play(() => {
    (garden, absence) = (small_family(), each(Absence.all))
    (pair, _) = propose_either_way(garden)
    shut_out(garden, garden.ann, absence)
    let_back_in(garden, garden.ann, absence)
    garden.agree(garden.bo)
    expect garden.crosses() == ["{pair}: Waiting for ann"]
  })
}

test "an agreement stands through other changes to accounts" {
  play(() => {
    (garden, absence) = (small_family(), each(Absence.all))
    (pair, _) = propose_either_way(garden)
    garden.geneticist.send(Server.people.set_role(garden.account_id(garden.ann), :geneticist))
    let_back_in(garden, garden.ann, absence)
    shut_out(garden, garden.bo, absence)
    expect garden.crosses() == ["{pair}: Waiting for bo"]
  })
}

// Saves what earlier versions did, which was to change the account and leave its agreements.
fn shut_out_the_old_way(id: Str, absence: Absence) {
  kill()
  main_host().run_function(() => {
    with saved_state.Store = database.open(store_options) {
      database.change(rules.no_caller(), (_, tx) => match absence {
        :disabled => members.disable(edit tx, id, members.allowed_by_app(), database)
        :waiting =>
          members.set_role(edit tx, id, Role.waiting.rank, members.allowed_by_app(), database)
      })
    }
  })

  start([])
}

test "in a garden that an earlier version saved, a shut-out curator's agreement plans nothing" {
  play(() => {
    (garden, absence) = (small_family(), each(Absence.all))
    (pair, both) = propose_either_way(garden)
    shut_out_the_old_way(garden.account_id(garden.ann), absence)
    expect garden.crosses() == ["{pair}: Waiting for {both}"]
    if each(false, true) { let_back_in(garden, garden.ann, absence) }
    garden.agree(garden.bo)
    expect garden.crosses() == ["{pair}: Waiting for ann"]
  })
}

test "a plant whose curator's invitation was deleted waits until it's given out again" {
  play(() => {
    garden = four_founders()
    garden.geneticist.send(Server.people.invite("di", "di@example.com", :curator))
    _ = garden.import_sheet("name,seed parent,pollen parent,curator,limit\nE,,,di,2")
    _ = garden.propose(garden.ann, "A", "E")
    garden.geneticist.send(Server.people.withdraw(id_of(garden.geneticist, "di")))
    expect garden.plant("E").curator == "Someone who has left"
    expect garden.crosses() == ["A × E: Waiting for Someone who has left"]

    (di, _) = invited("di")
    expect garden.agree(di) fails e and e.kind is :forbidden
    garden.give("E", di)
    expect garden.crosses() == ["A × E: Waiting for di"]
    garden.agree(di)
    expect garden.crosses() == ["A × E: Agreed"]
  })
}

// ## Handovers

test "an agreement doesn't come back with its plant" {
  play(() => {
    garden = small_family()
    (pair, both) = propose_either_way(garden)
    garden.give("Ada", garden.cy)
    garden.give("Ada", garden.ann)
    expect garden.crosses() == ["{pair}: Waiting for {both}"]
    garden.agree(garden.bo)
    expect garden.crosses() == ["{pair}: Waiting for ann"]
    garden.agree(garden.ann)
    expect garden.crosses() == ["{pair}: Agreed"]
  })
}

test "an agreement stands when the other plant changes hands" {
  play(() => {
    garden = small_family()
    (pair, _) = propose_either_way(garden)
    garden.give("Cai", garden.cy)
    expect garden.crosses() == ["{pair}: Waiting for cy"]
    garden.agree(garden.cy)
    expect garden.crosses() == ["{pair}: Agreed"]
  })
}

// ## Flags

fn relation(garden: TestGarden) -> Text { garden.last_cross().kin.warning?.relation else "No flag" }

test "a corrected parent that flags a pair ends its agreement, even if it's undone" {
  play(() => {
    garden = small_family()
    (pair, both) = propose_either_way(garden)
    garden.correct("Cai", "Ada × Dov")
    expect relation(garden) == "Parent and offspring"
      and garden.crosses() == ["{pair}: Waiting for {both}"]
    garden.correct("Cai", "founder")
    expect relation(garden) == "No flag" and garden.crosses() == ["{pair}: Waiting for {both}"]
    garden.agree(garden.bo)
    garden.agree(garden.ann)
    expect garden.crosses() == ["{pair}: Agreed"]
  })
}

test "a depth that flags a pair ends its agreement, but renaming or losing the flag doesn't" {
  play(() => {
    garden = small_family()
    garden.give("Q", garden.bo)
    garden.set_depth(1)
    expect garden.propose(garden.ann, "Ada", "Q").flag is none
    garden.set_depth(2)
    expect relation(garden) == "Ancestor and descendant"
      and garden.crosses() == ["Ada × Q: Waiting for ann and bo"]

    garden.agree(garden.ann)
    _ = garden.geneticist.send(garden.plant_edit("Ada", new_name: "Adela"))
    garden.set_depth(3)
    garden.set_depth(1)
    expect relation(garden) == "No flag" and garden.crosses() == ["Adela × Q: Waiting for bo"]
    garden.agree(garden.bo)
    expect garden.crosses() == ["Adela × Q: Agreed"]
  })
}

test "correcting a plant that's in neither side of a pair ends its agreement if the flag changes" {
  play(() => {
    // Q and P2 are related through Ada and Bea, who are the parents of Q's parent P1.
    garden = small_family()
    _ = garden.propose(garden.ann, "Q", "P2")
    garden.correct("P1", "Bea × Ada")
    expect relation(garden) == "Close relatives" and garden.crosses() == ["Q × P2: Waiting for bo"]
    garden.correct("P1", "Ada × Dov")
    expect relation(garden) == "Close relatives"
      and garden.crosses() == ["Q × P2: Waiting for ann and bo"]
  })
}

test "a flag that keeps its ancestors and changes its relation ends an agreement" {
  play(() => {
    garden = small_family()
    garden.give("Q", garden.bo)
    _ = garden.propose(garden.ann, "Ada", "Q")
    garden.correct("Q", "Ada × Cai")
    expect relation(garden) == "Parent and offspring"
      and garden.crosses() == ["Ada × Q: Waiting for ann and bo"]
  })
}

test "a level that flags a pair ends its agreement, but one that keeps or lifts the flag doesn't" {
  play(() => {
    (garden, unflagged) = with_proposal()
    garden.set_level(:one_in_4)
    expect relation(garden) == "No flag" and garden.crosses() == ["Ada × Q: Waiting for bo"]
    garden.set_level(:one_in_8)
    expect relation(garden) == "High inbreeding"
      and garden.crosses() == ["Ada × Q: Waiting for ann and bo"]
    expect garden.bo.send(agreement(unflagged)) fails e and e.code == "changed_elsewhere"
    reverse_cross = proposal_seeing(none, garden.id("Q"), garden.id("Ada"))
    expect garden.bo.send(reverse_cross) fails e and e.code == "changed_elsewhere"

    garden.agree(garden.ann)
    garden.set_level(:one_in_32)
    expect relation(garden) == "High inbreeding" and garden.crosses() == ["Ada × Q: Waiting for bo"]
    garden.set_level(:off)
    expect relation(garden) == "No flag" and garden.crosses() == ["Ada × Q: Waiting for bo"]
    garden.set_level(:one_in_8)
    expect garden.crosses() == ["Ada × Q: Waiting for ann and bo"]
  })
}

test "a correction that takes a pair up to the level ends its agreement, and one beyond doesn't" {
  play(() => {
    (garden, _) = with_proposal()
    garden.correct("P1", "P2 × Bea")
    garden.set_level(:one_in_8)
    expect relation(garden) == "No flag" and garden.crosses() == ["Ada × Q: Waiting for bo"]
    garden.correct("P2", "Ada × Ada")
    expect relation(garden) == "High inbreeding"
      and garden.crosses() == ["Ada × Q: Waiting for ann and bo"]

    garden.agree(garden.ann)
    garden.correct("P1", "P2 × P2")
    expect garden.last_cross().kin.inbreeding_percent == 25.0
    expect relation(garden) == "High inbreeding" and garden.crosses() == ["Ada × Q: Waiting for bo"]
  })
}

test "a depth that leaves a pair with high inbreeding in place of its flag ends its agreement" {
  play(() => {
    garden = small_family()
    _ = garden.propose(garden.ann, "Q", "P2")
    garden.set_level(:one_in_8)
    expect relation(garden) == "Close relatives" and garden.crosses() == ["Q × P2: Waiting for bo"]
    garden.set_depth(1)
    expect relation(garden) == "High inbreeding"
      and garden.crosses() == ["Q × P2: Waiting for ann and bo"]
  })
}

// ## Two changes in one save

test "a handover with a correction ends the other plant's agreement only if the pair is flagged" {
  play(() => {
    (origin, flag, awaited) = each(
      ("B × D", "No flag, 0%", "cy"),
      ("cutting of A", "Same clone through A, 50%", "ann and cy"),
    )

    garden = four_founders()
    _ = garden.propose(garden.ann, "A", "C")
    _ = garden.geneticist.send(garden.plant_edit("C", origin: origin, curator: garden.cy))
    expect in_words(garden.last_cross().kin) == flag
    expect garden.crosses() == ["A × C: Waiting for {awaited}"]
  })
}

test "a depth and a level that are saved together give no flag on the way, as two saves do" {
  play(() => {
    garden = four_founders()
    garden.add("P", "A × B", garden.ann)
    garden.add("R", "P × C", garden.bo)
    garden.set_level(:one_in_8)
    _ = garden.propose(garden.ann, "A", "R")
    expect relation(garden) == "Ancestor and descendant"
    if each(true, false) {
      _ = garden.geneticist.send(garden.settings_edit(depth: 1, level: :off))
      expect relation(garden) == "No flag" and garden.crosses() == ["A × R: Waiting for bo"]
    } else {
      garden.set_depth(1)
      expect relation(garden) == "High inbreeding"
      garden.set_level(:off)
      expect relation(garden) == "No flag" and garden.crosses() == ["A × R: Waiting for ann and bo"]
    }
  })
}

// ## Every ending

type Change = absence(Absence) | handover | correction | depth | level

const changes: List<Change> = [
  :absence(:disabled), :absence(:waiting), :handover, :correction, :depth, :level,
]

// Ann proposes to cross Ada with Bo's Q, which is Ada's grandchild but isn't flagged at this depth.
fn with_proposal() -> (TestGarden, Terms) {
  garden = small_family()
  garden.give("Q", garden.bo)
  garden.set_depth(1)
  terms = garden.propose(garden.ann, "Ada", "Q")
  expect terms.flag is none
  (garden, terms)
}

// The geneticist's request, ready to send, so that it can race with an agreement.
fn ending_anns_agreement(garden: TestGarden, change: Change) -> Call {
  geneticist = garden.geneticist
  match change {
    :absence(absence) => geneticist.new_call(leaving(garden.account_id(garden.ann), absence))
    :handover => geneticist.new_call(garden.plant_edit("Ada", curator: geneticist))
    :correction => geneticist.new_call(garden.plant_edit("Q", origin: "Ada × Cai"))
    :depth => geneticist.new_call(garden.settings_edit(depth: 2))
    :level => geneticist.new_call(garden.settings_edit(level: :one_in_8))
  }
}

test "no ending touches a planned cross, or an earlier season" {
  play(() => {
    (garden, terms) = with_proposal()
    if each(true, false) {
      garden.bo.send(agreement(terms))
    } else {
      garden.geneticist.send(Server.seasons.start_next(Seen.of(1), "Next", true))
    }

    saved = stored_rows("crosses")
    expect ending_anns_agreement(garden, each(changes)).send().status() == 200
    expect saved.size == 1 and stored_rows("crosses") == saved
  })
}

test "when an agreement ends just as the last one arrives, the cross isn't planned after it" {
  play(() => {
    ((garden, terms), change) = (with_proposal(), each(changes))
    ending = ending_anns_agreement(garden, change)
    simulate(only: [], () => {
      seen_planned = tasks.map_index(3, i => {
        if i == 0 {
          expect ending.send().status() == 200
        } else {
          // Bo tries once at the same moment, and once a bit later.
          if i == 2 { _ = garden.crosses() }
          garden.bo.send(agreement(terms)) catch refusal {
            expect refusal.code == "changed_elsewhere"
          }
        }

        garden.crosses() == ["Ada × Q: Agreed"]
      })

      expect (garden.crosses() == ["Ada × Q: Agreed"]) == seen_planned[0]
    })
  })
}
