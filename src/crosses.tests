// These call the server directly, as anyone could.
import calls { Edit }
import tasks
import server/scenarios { TestClient, anonymous, kill, start }
import ./account { joined }
import ./board
import ./genetics/flags { flag_by_paths }
import ./genetics/pedigree { origins_of }
import ./main { play }
import ./people { invited }
import ./plants
import ./test_calls { agreement, proposal_seeing, withdrawal }
import ./test_garden { four_founders, small_family }

with scenarios

test "a cross enters the plan only when the other plant's curator agrees" {
  play(() => {
    garden = small_family()
    (bea, dov) = (garden.id("Bea"), garden.id("Dov"))
    terms = garden.propose(garden.ann, "Ada", "Cai")
    garden.ann.send(agreement(terms))
    for outsider in [copy garden.geneticist, garden.cy, joined("mal")] {
      expect outsider.send(agreement(terms)) fails e and e.kind is :forbidden
      expect outsider.send(proposal_seeing(none, bea, dov)) fails e and e.kind is :forbidden
    }

    expect anonymous().send(agreement(terms)) fails e and e.kind is :signed_out
    expect garden.planned_counts() == [0, 0, 0, 0, 0, 0, 0]
    garden.bo.send(agreement(terms))
    expect garden.planned_counts() == [1, 0, 1, 0, 0, 0, 0]
  })
}

test "a proposal that can't work is refused, with the reason" {
  play(() => {
    garden = small_family()
    (ada, bea, cai, dov) = (garden.id("Ada"), garden.id("Bea"), garden.id("Cai"), garden.id("Dov"))
    garden.set_limit("Dov", 0)
    garden.set_limit("Bea", 1)
    expect garden.propose(garden.ann, "Ada", "Bea").is_planned
    mistakes = [
      (ada, ada, "Choose two different plants."),
      (ada, 99, "That plant isn't in the studbook."),
      (ada, bea, "That cross has already been proposed this season."),
      (ada, dov, "Dov can't bear any crosses this season."),
      (bea, cai, "Bea is at its limit of 1 for this season."),
    ]

    for (seed, pollen, reason) in mistakes {
      expect garden.ann.send(proposal_seeing(none, seed, pollen)) fails e and e.message == reason
    }
  })
}

test "any pair can be proposed with the flag that following every path gives it" {
  play(() => {
    garden = small_family()
    origins = origins_of(4, [(1, 2), (1, 2), (5, 3)])
    rows = garden.ann.send(Server.plants.list())
    for seed in rows {
      curator = if seed.is_mine { garden.ann } else { garden.bo }
      for pollen in rows.filter(other => other.id != seed.id) {
        flag = flag_by_paths(origins, seed.id, pollen.id, 2)
        curator.send(withdrawal(curator.send(proposal_seeing(flag, seed.id, pollen.id))))
      }
    }
  })
}

test "five agreements race for a plant's two places, and exactly two get them" {
  play(() => {
    garden = four_founders()
    _ = garden.import_sheet("name,seed parent,pollen parent,curator,limit\nE,,,bo,2")
    for_bo = ["C", "D", "E"].map(partner => garden.propose(garden.ann, "A", partner))
    for_ann = ["C", "D"].map(partner => garden.propose(garden.bo, partner, "A"))
    simulate(only: [], () => {
      replies = tasks.map_index(5, i => {
        if i < 3 {
          garden.bo.post_call(agreement(for_bo[i]))
        } else {
          garden.ann.post_call(agreement(for_ann[i - 3]))
        }
      })

      expect replies.count(reply => reply.status() == 200) == 2
      expect replies.count(reply => reply.contains("A is at its limit of 2")) == 3
    })

    expect garden.planned_counts()[0] == 2
  })
}

test "when a limit is lowered just as a cross is agreed, one of the two is refused" {
  play(() => {
    garden = four_founders()
    terms = garden.propose(garden.ann, "A", "C")
    lowering = Server.plants.set_limit(garden.id("A"), Edit.of(2, 0))
    simulate(only: [], () => {
      replies = tasks.map_index(2, i => {
        if i == 0 { garden.bo.post_call(agreement(terms)) } else { garden.ann.post_call(lowering) }
      })

      expect replies.count(reply => reply.status() == 200) == 1
      expect replies.count(it => it.contains("A is already in") or it.contains("A can't bear")) == 1
    })
  })
}

test "when a plant dies just as its cross is agreed or unticked, nothing is left to pollinate" {
  play(() => {
    garden = four_founders()
    a = garden.id("A")
    terms = garden.propose(garden.ann, "A", "C")
    var racing = agreement(terms)
    if each(true, false) {
      garden.bo.send(racing)
      garden.bo.send(Server.crosses.set_pollinated(terms.id, true))
      racing = Server.crosses.set_pollinated(terms.id, false)
    }

    death = Server.plants.mark_dead(a, Seen.of(garden.planned_counts()[0]))
    simulate(only: [], () => {
      replies = tasks.map_index(2, i => {
        if i == 0 { garden.bo.post_call(racing) } else { garden.ann.post_call(death) }
      })

      expect replies.any(reply => reply.status() == 200)
      expect replies.all(reply => reply.status() < 500)
    })

    cross = garden.ann.send(Server.board.list())[0]
    is_pending = cross.status is not :called_off and not cross.is_pollinated
    expect is_pending == garden.ann.send(Server.plants.one(a)).is_living
  })
}

test "calling a cross off frees its places, and an outsider can't do it" {
  play(() => {
    garden = small_family()
    garden.set_limit("Ada", 1)
    (first, second) =
      (garden.propose(garden.ann, "Ada", "Cai"), garden.propose(garden.ann, "Ada", "Dov"))
    garden.bo.send(agreement(first))
    expect garden.ann.send(withdrawal(first)) fails e and e.code == "changed_elsewhere"

    planned = Terms { ..first, is_planned: true }
    expect garden.cy.send(withdrawal(planned)) fails e and e.kind is :forbidden
    each(copy garden.ann, copy garden.bo, copy garden.geneticist).send(withdrawal(planned))
    expect garden.bo.send(agreement(first)) fails e
      and e.message.ends_with("has already called off that cross.")
    garden.bo.send(agreement(second))
    expect garden.planned_counts() == [1, 0, 0, 1, 0, 0, 0]
  })
}

test "when a plant changes hands, its new curator has to agree" {
  play(() => {
    garden = small_family()
    terms = garden.propose(garden.ann, "Ada", "Cai")
    garden.give("Ada", garden.cy)
    shown = garden.cy.send(Server.board.list())
    expect shown[0].status is :awaiting_you and shown[0].explanation == "Waiting for cy and bo"
    garden.bo.send(agreement(terms))
    expect garden.ann.send(agreement(terms)) fails e and e.kind is :forbidden
    expect garden.planned_counts()[0] == 0
    garden.cy.send(agreement(terms))
    expect garden.planned_counts()[0] == 1
  })
}

test "a curator who is put back to waiting can't act for their plants, or see them" {
  play(() => {
    garden = small_family()
    (cai, dov) = (garden.id("Cai"), garden.id("Dov"))
    terms = garden.propose(garden.ann, "Ada", "Cai")
    garden.geneticist.send(Server.people.set_role(garden.account_id(garden.bo), :waiting))
    for call in [agreement(terms), withdrawal(terms), Server.plants.mark_dead(cai, Seen.of(0))] {
      expect garden.bo.send(call) fails e and e.kind is :forbidden
    }

    expect garden.bo.send(proposal_seeing(none, cai, dov)) fails e and e.kind is :forbidden
    expect garden.bo.send(Server.plants.one(cai)) fails e and e.kind is :forbidden
  })
}

test "a curator is asked again if a pair has become close kin since they saw it" {
  play(() => {
    garden = small_family()
    terms = garden.propose(garden.ann, "P1", "Dov")
    garden.correct("P1", "Ada × Dov")
    expect garden.bo.send(agreement(terms)) fails e and e.code == "changed_elsewhere"
  })
}

test "a plant that has been in a proposal can't be deleted" {
  play(() => {
    garden = small_family()
    _ = garden.propose(garden.ann, "Ada", "Dov")
    expect garden.delete("Dov") fails e
      and e.message == "Dov can't be deleted, since a cross has been proposed with it."
  })
}

test "an agreement is saved once, through a crash, a failing disk and a restart" {
  play(() => {
    garden = small_family()
    terms = garden.propose(garden.ann, "Ada", "Cai")
    same_call = garden.bo.with_header("idempotency-key", "agreement")
    _ = simulate(() => same_call.post_call(agreement(terms)))
    same_call.send(agreement(terms))
    kill()
    start([])
    expect garden.planned_counts() == [1, 0, 1, 0, 0, 0, 0]
  })
}

// ## Any sequence of steps

// The small family's founders were recorded first. Two are Ann's and two are Bo's.
type FounderId = Int where 1 <= it <= 4
type SmallLimit = Int where 0 <= it <= 2

type Step =
  | propose(FounderId, FounderId)
  | agree_to_all
  | call_off_oldest
  | set_limit(FounderId, SmallLimit)
  | mark_dead(FounderId)

fn take_step(curator: TestClient, step: Step) {
  rows = curator.send(Server.plants.list())
  open = curator.send(Server.board.list()).filter(cross => cross.status is not :called_off)
  match step {
    :propose(seed, pollen) => _ = curator.send(proposal_seeing(none, seed, pollen))
    :agree_to_all => for cross in open.filter(it => it.status is :awaiting_you) {
      curator.send(agreement(cross.terms))
    }
    :call_off_oldest => if open.first() is some(cross) { curator.send(withdrawal(cross.terms)) }
    :set_limit(id, limit) =>
      _ = curator.send(Server.plants.set_limit(id, Edit.of(rows[id - 1].limit, limit)))
    :mark_dead(id) => curator.send(Server.plants.mark_dead(id, Seen.of(rows[id - 1].planned)))
  }
}

// The rules count a plant's crosses by an index. This counts the ones that a curator is shown.
test "no plant is ever shown in more crosses than it can bear" (steps: List<(Bool, Step)>) {
  set_time_limit(5m)
  play(() => {
    garden = small_family()
    for name in ["Ada", "Cai"] { garden.set_limit(name, 1) }
    for partner in ["Cai", "Dov"] { _ = garden.propose(garden.ann, "Ada", partner) }
    for (is_ann, step) in steps {
      take_step(if is_ann { garden.ann } else { garden.bo }, step) catch refusal {
        expect refusal.kind is :invalid | :forbidden
      }

      planned = garden.ann.send(Server.board.list()).filter(cross => cross.status is :planned)
      for plant in garden.ann.send(Server.plants.list()) {
        count = planned.count(cross => cross.seed.id == plant.id or cross.pollen.id == plant.id)
        expect count == plant.planned and count <= if plant.is_living { plant.limit } else { 0 }
      }
    }
  })
}
