// The small collection that most scenes begin with. Each plant can bear three crosses.
//
//   Ann has Ada, Bea, P1 (Ada × Bea) and Q (P1 × Cai).
//   Bo has Cai, Dov and P2 (Ada × Bea).
import calls { Edit, ExportCall, Seen }
import server/scenarios { TestClient }
import ./account { signed_in }
import ./crosses { Terms }
import ./genetics/kinship { Flag, flag_by_paths }
import ./genetics/pedigree { origins_of }
import ./people { invited }
import ./plants
import ./records { Limit, Note, Parents, PlantId, PlantName }
import ./studbook { Entry }

pub const ada = 1
pub const bea = 2
pub const cai = 3
pub const dov = 4
pub const p1 = 5
pub const p2 = 6
pub const q = 7

pub data Team { geneticist: TestClient, ann: TestClient, bo: TestClient, ann_id: Text, bo_id: Text }

pub fn planted() -> Team {
  (geneticist, (ann, ann_id), (bo, bo_id)) = (signed_in("admin"), invited("ann"), invited("bo"))
  entries = [
    founder("Ada", ann_id),
    founder("Bea", ann_id),
    founder("Cai", bo_id),
    founder("Dov", bo_id),
    bred("P1", ada, bea, ann_id),
    bred("P2", ada, bea, bo_id),
    bred("Q", p1, cai, ann_id),
  ]

  for entry in entries {
    id = geneticist.send(Server.studbook.add(entry))
    _ = geneticist.send(Server.plants.set_limit(id, Edit.of(0, 3)))
  }

  Team { geneticist, ann, bo, ann_id, bo_id }
}

pub fn founder(name: PlantName, curator_id: Str) -> Entry {
  Entry { name, is_founder: true, curator_id }
}

pub fn bred(name: PlantName, seed: PlantId?, pollen: PlantId?, curator_id: Str) -> Entry {
  Entry { name, seed_parent: as_typed(seed), pollen_parent: as_typed(pollen), curator_id }
}

fn as_typed(parent: PlantId?) -> Text { parent.map(id => "{id}") else "unknown" }

pub fn cutting(name: PlantName, source: PlantId, curator_id: Str) -> Entry {
  Entry { name, is_cutting: true, source: "{source}", curator_id }
}

pub fn Team.correct(self, id: PlantId, corrected: Entry) {
  seen = @geneticist.send(Server.studbook.entry(id))
  _ = @geneticist.send(Server.studbook.update(id, Edit.of(seen, corrected)))
}

pub fn Team.give(self, id: PlantId, curator_id: Str) {
  @correct(id, Entry { ..@geneticist.send(Server.studbook.entry(id)), curator_id })
}

pub fn Team.set_limit(self, id: PlantId, limit: Limit) {
  _ = @geneticist.send(Server.plants.set_limit(id, Edit.of(3, limit)))
}

// How many planned crosses each plant is in, in the order of the constants above.
pub fn Team.planned_counts(self) -> List<Int> {
  @geneticist.send(Server.plants.list()).map(plant => plant.planned)
}

// The proposer has seen the flag that the pair has in the collection above.
pub fn proposal(seed: PlantId, pollen: PlantId, note: Note = "") -> ExportCall<Terms> {
  origins = origins_of(4, [(ada, bea), (ada, bea), (p1, cai)])
  proposal_seeing(flag_by_paths(origins, seed, pollen, 2), seed, pollen, note)
}

pub fn proposal_seeing(
  flag: Flag?,
  seed: PlantId,
  pollen: PlantId,
  note: Note = "",
) -> ExportCall<Terms> {
  Server.crosses.propose(Parents { seed, pollen }, Seen.of(flag), note)
}

pub fn agreement(terms: Terms) -> ExportCall<()> { Server.crosses.agree(Seen.of(terms)) }
pub fn withdrawal(terms: Terms) -> ExportCall<()> { Server.crosses.call_off(Seen.of(terms), "") }

// Ann proposes a cross, and Bo agrees to it if he has to.
pub fn Team.plan(self, seed: PlantId, pollen: PlantId) -> Terms {
  terms = @ann.send(proposal(seed, pollen))
  if not terms.is_planned { @bo.send(agreement(terms)) }
  Terms { ..terms, is_planned: true }
}
