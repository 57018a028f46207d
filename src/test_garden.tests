// The gardens that scenes begin with, and the steps that they take there. Plants go by name.
import calls { Edit, ExportCall, Seen }
import server/scenarios { TestClient }
import ./account { signed_in }
import ./board { CrossRow, Kin }
import ./crosses { Terms }
import ./importing
import ./matchmaking { Partner }
import ./people { id_of, invited }
import ./plan { Chart }
import ./plants { PlantRow }
import ./records { Depth, InbreedingLevel, Limit, Note, PlantId, PlantName }
import ./seasons { Choices }
import ./studbook { Entry }
import ./test_calls { agreement, bred, cutting, founder, proposal_seeing, withdrawal }
import ./unused

// Every garden has a geneticist and three curators, who are all signed in.
pub data TestGarden { geneticist: TestClient, ann: TestClient, bo: TestClient, cy: TestClient }

// ## Gardens to begin with

fn no_plants() -> TestGarden {
  TestGarden {
    geneticist: signed_in("admin"),
    ann: invited("ann").0,
    bo: invited("bo").0,
    cy: invited("cy").0,
  }
}

// Ann has A, Bo has B, and Cy has C. Each can bear two crosses.
pub fn three_founders() -> TestGarden {
  garden = no_plants()
  garden.add("A", "founder", garden.ann)
  garden.add("B", "founder", garden.bo)
  garden.add("C", "founder", garden.cy)
  garden
}

// Ann has A and B, and Bo has C and D. Each can bear two crosses. This garden takes the fewest
// calls, so a race that begins with it is tried in the most orders.
pub fn four_founders() -> TestGarden {
  garden = no_plants()
  _ = garden.import_sheet("""
    name,seed parent,pollen parent,curator,limit
    A,,,ann,2
    B,,,ann,2
    C,,,bo,2
    D,,,bo,2
    """)
  garden
}

// The same, once Ann has proposed A × D, and then B × C.
pub fn two_proposals() -> TestGarden {
  garden = four_founders()
  _ = garden.propose(garden.ann, "A", "D")
  _ = garden.propose(garden.ann, "B", "C")
  garden
}

// Ann has Ada, Bea, P1 and Q, and Bo has Cai, Dov and P2. Each can bear three crosses.
pub fn small_family() -> TestGarden {
  garden = no_plants()
  garden.add("Ada", "founder", garden.ann, limit: 3)
  garden.add("Bea", "founder", garden.ann, limit: 3)
  garden.add("Cai", "founder", garden.bo, limit: 3)
  garden.add("Dov", "founder", garden.bo, limit: 3)
  garden.add("P1", "Ada × Bea", garden.ann, limit: 3)
  garden.add("P2", "Ada × Bea", garden.bo, limit: 3)
  garden.add("Q", "P1 × Cai", garden.ann, limit: 3)
  garden
}

// ## The geneticist's steps

// An origin is written "founder", "cutting of A", "A × B" or "A × unknown".
pub fn TestGarden.add(self, name: PlantName, origin: Str, curator: TestClient, limit: Limit = 2) {
  id = @geneticist.send(Server.studbook.add(@entry(name, origin, @account_id(curator))))
  _ = @geneticist.send(Server.plants.set_limit(id, Edit.of(0, limit)))
}

pub fn TestGarden.correct(self, name: Str, origin: Str) {
  _ = @geneticist.send(@plant_edit(name, origin: origin))
}

pub fn TestGarden.give(self, name: Str, curator: TestClient) {
  _ = @geneticist.send(@plant_edit(name, curator: curator))
}

pub fn TestGarden.delete(self, name: Str) {
  seen = @geneticist.send(Server.studbook.entry(@id(name)))
  @geneticist.send(Server.studbook.remove(@id(name), Seen.of(seen)))
}

// Returns how many plants were added.
pub fn TestGarden.import_sheet(self, sheet: Str) -> Int {
  @geneticist.send(Server.importing.add_sheet(sheet))
}

pub fn TestGarden.set_limit(self, name: Str, limit: Limit) {
  plant = @plant(name)
  _ = @geneticist.send(Server.plants.set_limit(plant.id, Edit.of(plant.limit, limit)))
}

pub fn TestGarden.mark_dead(self, name: Str) {
  plant = @plant(name)
  @geneticist.send(Server.plants.mark_dead(plant.id, Seen.of(plant.planned)))
}

pub fn TestGarden.set_depth(self, depth: Depth) {
  _ = @geneticist.send(@settings_edit(depth: depth))
}

pub fn TestGarden.set_level(self, level: InbreedingLevel) {
  _ = @geneticist.send(@settings_edit(level: level))
}

// ## Edits that haven't been sent
// These let a test change several things in one save, or choose who sends it and when.

pub fn TestGarden.plant_edit(
  self,
  name: Str,
  new_name: PlantName? = none,
  origin: Str? = none,
  curator: TestClient? = none,
) -> ExportCall<Entry> {
  id = @id(name)
  seen = @geneticist.send(Server.studbook.entry(id))
  var typed = copy seen
  if new_name is some(chosen) { typed.name = chosen }
  if curator is some(chosen) { typed.curator_id = @account_id(chosen) }
  if origin is some(chosen) { typed = @entry(typed.name, chosen, typed.curator_id) }
  Server.studbook.update(id, Edit.of(seen, typed))
}

pub fn TestGarden.settings_edit(
  self,
  depth: Depth? = none,
  level: InbreedingLevel? = none,
) -> ExportCall<Choices> {
  seen = @geneticist.send(Server.seasons.settings())
  Server.seasons.change_settings(Edit.of(seen, Choices {
    ..seen,
    closeness: depth else seen.closeness,
    inbreeding_level: level else seen.inbreeding_level,
  }))
}

fn TestGarden.entry(self, name: PlantName, origin: Str, curator_id: Str) -> Entry {
  if origin == "founder" { return founder(name, curator_id) }
  if origin.strip_prefix("cutting of ") is some(source) {
    return cutting(name, @id(source), curator_id)
  }

  (seed, some(pollen)) = origin.cut_text(" × ") else panic("{origin} isn't an origin")
  bred(name, @parent(seed), @parent(pollen), curator_id)
}

fn TestGarden.parent(self, name: Str) -> PlantId? {
  if name == "unknown" { none } else { @id(name) }
}

// ## A curator's steps

// They've seen the flag that their list of partners shows.
pub fn TestGarden.propose(
  self,
  curator: TestClient,
  seed: Str,
  pollen: Str,
  note: Note = "",
) -> Terms {
  seed_id = @id(seed)
  partner = offered_to(curator, seed_id, pollen)
  curator.send(proposal_seeing(partner.kin.warning?.flag, seed_id, partner.id, note))
}

// They agree to the last cross that was proposed, as it's shown now.
pub fn TestGarden.agree(self, curator: TestClient) { curator.send(agreement(@last_cross().terms)) }

// Ann proposes a cross, and Bo agrees to it if he has to.
pub fn TestGarden.plan(self, seed: Str, pollen: Str) -> Terms {
  terms = @propose(@ann, seed, pollen)
  if not terms.is_planned { @bo.send(agreement(terms)) }
  Terms { ..terms, is_planned: true }
}

pub fn TestGarden.call_off(self, curator: TestClient, title: Str) {
  rows = curator.send(Server.board.list())
  cross = rows.last_where(row => row.title == title) else panic("{title} hasn't been proposed")
  curator.send(withdrawal(cross.terms))
}

// ## What the screens are sent

pub fn TestGarden.account_id(self, person: TestClient) -> Text { id_of(@geneticist, person.name) }

pub fn TestGarden.plant(self, name: Str) -> PlantRow {
  rows = @geneticist.send(Server.plants.list())
  rows.first_where(row => row.name == name) else panic("there's no plant called {name}")
}

pub fn TestGarden.id(self, name: Str) -> PlantId { @plant(name).id }

// How many planned crosses each plant is in, in the order that they were recorded.
pub fn TestGarden.planned_counts(self) -> List<Int> {
  @geneticist.send(Server.plants.list()).map(plant => plant.planned)
}

// How a pair is related, as a curator of one of its plants is shown.
pub fn TestGarden.kin(self, curator: TestClient, seed: Str, pollen: Str) -> Kin {
  offered_to(curator, @id(seed), pollen).kin
}

fn offered_to(curator: TestClient, seed_id: PlantId, pollen: Str) -> Partner {
  partners = curator.send(Server.matchmaking.partners(seed_id))
  partners.first_where(it => it.name == pollen) else panic("{pollen} isn't offered")
}

// A pair's flag and its unrounded inbreeding, as in "Half siblings through A, at least 12.5%" or
// "No flag, 0%".
pub fn in_words(kin: Kin) -> Text {
  flag = match kin.warning {
    none => Text("No flag")
    some(warning) if warning.ancestors.is_empty() => warning.relation
    some(warning) => "{warning.relation} through {warning.ancestors}"
  }

  "{flag}, {if kin.has_unknown_ancestry { "at least " } else { "" }}{kin.inbreeding_percent}%"
}

// This season's crosses, as in "A × D: Waiting for bo".
pub fn TestGarden.crosses(self) -> List<Text> {
  @geneticist.send(Server.board.list()).map(cross => "{cross.title}: {cross.explanation}")
}

pub fn TestGarden.last_cross(self) -> CrossRow {
  @geneticist.send(Server.board.list()).last() else panic("no cross has been proposed")
}

pub fn TestGarden.chart(self) -> Chart { @geneticist.send(Server.plan.overview()).planned }

// The chart's bars, as in "A 50% kept".
pub fn TestGarden.bars(self) -> List<Text> {
  @chart().bars.map(bar => "{bar.founder.name} {bar.percent.to_fixed(0)}% {bar.standing.name}")
}

// The unused plants and their needs, as in "C 100".
pub fn TestGarden.needs(self) -> List<Text> {
  @geneticist.send(Server.unused.list()).map(plant => "{plant.name} {plant.need.to_fixed(0)}")
}
