// These call the server directly, as anyone could.
import calls { Edit }
import tasks
import server/scenarios { TestClient, anonymous, kill, start }
import ./account { joined }
import ./board
import ./main { play }
import ./people { invited }
import ./plants
import ./studbook
import ./team { ada, bea, cai, dov, p1, p2, planted, proposal }
import ./test_calls { agreement, bred, founder, withdrawal }

with scenarios

test "a cross enters the plan only when the other plant's curator agrees" {
  play(() => {
    team = planted()
    terms = team.ann.send(proposal(ada, cai))
    team.ann.send(agreement(terms))
    for outsider in [copy team.geneticist, invited("cy").0, joined("mal")] {
      expect outsider.send(agreement(terms)) fails e and e.kind is :forbidden
      expect outsider.send(proposal(bea, dov)) fails e and e.kind is :forbidden
    }

    expect anonymous().send(agreement(terms)) fails e and e.kind is :signed_out
    expect team.planned_counts() == [0, 0, 0, 0, 0, 0, 0]
    team.bo.send(agreement(terms))
    expect team.planned_counts() == [1, 0, 1, 0, 0, 0, 0]
  })
}

test "a proposal that can't work is refused, with the reason" {
  play(() => {
    team = planted()
    team.set_limit(dov, 0)
    team.set_limit(bea, 1)
    expect team.ann.send(proposal(ada, bea)).is_planned
    mistakes = [
      (ada, ada, "Choose two different plants."),
      (ada, 99, "That plant isn't in the studbook."),
      (ada, bea, "That cross has already been proposed this season."),
      (ada, dov, "Dov can't bear any crosses this season."),
      (bea, cai, "Bea is at its limit of 1 for this season."),
    ]

    for (seed, pollen, reason) in mistakes {
      expect team.ann.send(proposal(seed, pollen)) fails e and e.message == reason
    }
  })
}

test "five agreements race for a plant's two places, and exactly two get them" {
  play(() => {
    team = planted()
    team.set_limit(ada, 2)
    for_bo = [cai, dov, p2].map(partner => team.ann.send(proposal(ada, partner)))
    for_ann = [cai, dov].map(partner => team.bo.send(proposal(partner, ada)))
    simulate(only: [], () => {
      replies = tasks.map_index(5, i => {
        if i < 3 {
          team.bo.post_call(agreement(for_bo[i]))
        } else {
          team.ann.post_call(agreement(for_ann[i - 3]))
        }
      })

      expect replies.count(reply => reply.status() == 200) == 2
      expect replies.count(reply => reply.contains("Ada is at its limit of 2")) == 3
    })

    expect team.planned_counts()[0] == 2
  })
}

test "when a limit is lowered just as a cross is agreed, one of the two is refused" {
  play(() => {
    team = planted()
    terms = team.ann.send(proposal(ada, cai))
    lowering = Server.plants.set_limit(ada, Edit.of(3, 0))
    simulate(only: [], () => {
      replies = tasks.map_index(2, i => {
        if i == 0 { team.bo.post_call(agreement(terms)) } else { team.ann.post_call(lowering) }
      })

      expect replies.count(reply => reply.status() == 200) == 1
      expect replies.count(reply => reply.contains("Ada ")) == 1
    })
  })
}

test "when a plant dies just as its cross is agreed or unticked, nothing is left to pollinate" {
  play(() => {
    team = planted()
    terms = team.ann.send(proposal(ada, cai))
    var racing = agreement(terms)
    if each(true, false) {
      team.bo.send(racing)
      team.bo.send(Server.crosses.set_pollinated(terms.id, true))
      racing = Server.crosses.set_pollinated(terms.id, false)
    }

    death = Server.plants.mark_dead(ada, Seen.of(team.planned_counts()[0]))
    simulate(only: [], () => {
      replies = tasks.map_index(2, i => {
        if i == 0 { team.bo.post_call(racing) } else { team.ann.post_call(death) }
      })

      expect replies.any(reply => reply.status() == 200)
      expect replies.all(reply => reply.status() < 500)
    })

    cross = team.ann.send(Server.board.list())[0]
    is_pending = cross.status is not :called_off and not cross.is_pollinated
    expect is_pending == team.ann.send(Server.plants.one(ada)).is_living
  })
}

test "calling a cross off frees its places, and an outsider can't do it" {
  play(() => {
    team = planted()
    team.set_limit(ada, 1)
    (first, second) = (team.ann.send(proposal(ada, cai)), team.ann.send(proposal(ada, dov)))
    team.bo.send(agreement(first))
    expect team.ann.send(withdrawal(first)) fails e and e.code == "changed_elsewhere"

    planned = Terms { ..first, is_planned: true }
    expect invited("cy").0.send(withdrawal(planned)) fails e and e.kind is :forbidden
    each(copy team.ann, copy team.bo, copy team.geneticist).send(withdrawal(planned))
    expect team.bo.send(agreement(first)) fails e
      and e.message.ends_with("has already called off that cross.")
    team.bo.send(agreement(second))
    expect team.planned_counts() == [1, 0, 0, 1, 0, 0, 0]
  })
}

test "when a plant changes hands, its new curator has to agree" {
  play(() => {
    (team, (cy, cy_id)) = (planted(), invited("cy"))
    terms = team.ann.send(proposal(ada, cai))
    team.correct(ada, founder("Ada", cy_id))
    shown = cy.send(Server.board.list())
    expect shown[0].status is :awaiting_you and shown[0].explanation == "Waiting for cy and bo"
    team.bo.send(agreement(terms))
    expect team.ann.send(agreement(terms)) fails e and e.kind is :forbidden
    expect team.planned_counts()[0] == 0
    cy.send(agreement(terms))
    expect team.planned_counts()[0] == 1
  })
}

test "a curator who is put back to waiting can't act for their plants, or see them" {
  play(() => {
    team = planted()
    terms = team.ann.send(proposal(ada, cai))
    team.geneticist.send(Server.people.set_role(team.bo_id, :waiting))
    for call in [agreement(terms), withdrawal(terms), Server.plants.mark_dead(cai, Seen.of(0))] {
      expect team.bo.send(call) fails e and e.kind is :forbidden
    }

    expect team.bo.send(proposal(cai, dov)) fails e and e.kind is :forbidden
    expect team.bo.send(Server.plants.one(cai)) fails e and e.kind is :forbidden
  })
}

test "a curator is asked again if a pair has become close kin since they saw it" {
  play(() => {
    team = planted()
    terms = team.ann.send(proposal(p1, dov))
    team.correct(p1, bred("P1", ada, dov, team.ann_id))
    expect team.bo.send(agreement(terms)) fails e and e.code == "changed_elsewhere"
  })
}

test "a plant that has been in a proposal can't be deleted" {
  play(() => {
    team = planted()
    _ = team.ann.send(proposal(ada, dov))
    expect team.geneticist.send(
      Server.studbook.remove(dov, Seen.of(founder("Dov", team.bo_id)))
    ) fails e and e.message == "Dov can't be deleted, since a cross has been proposed with it."
  })
}

test "an agreement is saved once, through a crash, a failing disk and a restart" {
  play(() => {
    team = planted()
    terms = team.ann.send(proposal(ada, cai))
    same_call = team.bo.with_header("idempotency-key", "agreement")
    _ = simulate(() => same_call.post_call(agreement(terms)))
    same_call.send(agreement(terms))
    kill()
    start([])
    expect team.planned_counts() == [1, 0, 1, 0, 0, 0, 0]
  })
}

// ## Any sequence of steps

// Two founders are Ann's and two are Bo's.
type FounderId = Int where ada <= it <= dov
type SmallLimit = Int where 0 <= it <= 2

type Step =
  | propose(FounderId, FounderId)
  | agree_to_all
  | call_off_oldest
  | set_limit(FounderId, SmallLimit)
  | mark_dead(FounderId)

fn take_step(curator: TestClient, step: Step) {
  rows = curator.send(Server.plants.list())
  open = curator.send(Server.board.list()).filter(cross => cross.status is not :called_off)
  match step {
    :propose(seed, pollen) => _ = curator.send(proposal(seed, pollen))
    :agree_to_all => for cross in open.filter(it => it.status is :awaiting_you) {
      curator.send(agreement(cross.terms))
    }
    :call_off_oldest => if open.first() is some(cross) { curator.send(withdrawal(cross.terms)) }
    :set_limit(id, limit) =>
      _ = curator.send(Server.plants.set_limit(id, Edit.of(rows[id - 1].limit, limit)))
    :mark_dead(id) => curator.send(Server.plants.mark_dead(id, Seen.of(rows[id - 1].planned)))
  }
}

// The rules count a plant's crosses by an index. This counts the ones that a curator is shown.
test "no plant is ever shown in more crosses than it can bear" (steps: List<(Bool, Step)>) {
  set_time_limit(5m)
  play(() => {
    team = planted()
    for id in [ada, cai] { team.set_limit(id, 1) }
    for partner in [cai, dov] { _ = team.ann.send(proposal(ada, partner)) }
    for (is_ann, step) in steps {
      take_step(if is_ann { team.ann } else { team.bo }, step) catch refusal {
        expect refusal.kind is :invalid | :forbidden
      }

      planned = team.ann.send(Server.board.list()).filter(cross => cross.status is :planned)
      for plant in team.ann.send(Server.plants.list()) {
        count = planned.count(cross => cross.seed.id == plant.id or cross.pollen.id == plant.id)
        expect count == plant.planned and count <= if plant.is_living { plant.limit } else { 0 }
      }
    }
  })
}
