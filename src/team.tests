// The small collection that most scenes begin with. Each plant can bear three crosses.
//
//   Ann has Ada, Bea, P1 (Ada × Bea) and Q (P1 × Cai).
//   Bo has Cai, Dov and P2 (Ada × Bea).
import calls { Edit, ExportCall, Seen }
import server/scenarios { TestClient }
import ./account { signed_in }
import ./crosses { Terms }
import ./genetics/kinship { Flag, flag_by_paths }
import ./genetics/pedigree { origins_of }
import ./people { invited }
import ./plants
import ./records { Limit, Note, Parents, PlantId, PlantName }
import ./studbook { Entry }
import ./test_calls { agreement, bred, founder, proposal_seeing }

pub const ada = 1
pub const bea = 2
pub const cai = 3
pub const dov = 4
pub const p1 = 5
pub const p2 = 6
pub const q = 7

pub data Team { geneticist: TestClient, ann: TestClient, bo: TestClient, ann_id: Text, bo_id: Text }

pub fn planted() -> Team {
  (geneticist, (ann, ann_id), (bo, bo_id)) = (signed_in("admin"), invited("ann"), invited("bo"))
  entries = [
    founder("Ada", ann_id),
    founder("Bea", ann_id),
    founder("Cai", bo_id),
    founder("Dov", bo_id),
    bred("P1", ada, bea, ann_id),
    bred("P2", ada, bea, bo_id),
    bred("Q", p1, cai, ann_id),
  ]

  for entry in entries {
    id = geneticist.send(Server.studbook.add(entry))
    _ = geneticist.send(Server.plants.set_limit(id, Edit.of(0, 3)))
  }

  Team { geneticist, ann, bo, ann_id, bo_id }
}

pub fn Team.correct(self, id: PlantId, corrected: Entry) {
  seen = @geneticist.send(Server.studbook.entry(id))
  _ = @geneticist.send(Server.studbook.update(id, Edit.of(seen, corrected)))
}

pub fn Team.give(self, id: PlantId, curator_id: Str) {
  @correct(id, Entry { ..@geneticist.send(Server.studbook.entry(id)), curator_id })
}

pub fn Team.set_limit(self, id: PlantId, limit: Limit) {
  _ = @geneticist.send(Server.plants.set_limit(id, Edit.of(3, limit)))
}

// How many planned crosses each plant is in, in the order of the constants above.
pub fn Team.planned_counts(self) -> List<Int> {
  @geneticist.send(Server.plants.list()).map(plant => plant.planned)
}

// The proposer has seen the flag that the pair has in the collection above.
pub fn proposal(seed: PlantId, pollen: PlantId, note: Note = "") -> ExportCall<Terms> {
  origins = origins_of(4, [(ada, bea), (ada, bea), (p1, cai)])
  proposal_seeing(flag_by_paths(origins, seed, pollen, 2), seed, pollen, note)
}

// Ann proposes a cross, and Bo agrees to it if he has to.
pub fn Team.plan(self, seed: PlantId, pollen: PlantId) -> Terms {
  terms = @ann.send(proposal(seed, pollen))
  if not terms.is_planned { @bo.send(agreement(terms)) }
  Terms { ..terms, is_planned: true }
}
