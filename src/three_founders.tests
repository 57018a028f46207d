// A garden whose founders A, B and C belong to Ann, Bo and Cy. Each plant can bear two crosses.
import calls { Edit, Seen }
import server/scenarios { TestClient }
import ./account { signed_in }
import ./board { CrossRow, Kin }
import ./matchmaking
import ./people { invited }
import ./plan { Chart }
import ./plants { PlantRow }
import ./records { Closeness, InbreedingLevel, Limit, PlantId, PlantName }
import ./seasons { Choices }
import ./studbook { Entry }
import ./test_garden { agreement, bred, cutting, founder, proposal_seeing }
import ./unused

pub data Keeper { client: TestClient, id: Text }
pub data Trio { geneticist: TestClient, ann: Keeper, bo: Keeper, cy: Keeper }

fn keeper(name: Str) -> Keeper {
  (client, id) = invited(name)
  Keeper { client, id }
}

pub fn three_founders() -> Trio {
  trio = Trio {
    geneticist: signed_in("admin"),
    ann: keeper("ann"),
    bo: keeper("bo"),
    cy: keeper("cy"),
  }

  trio.add("A", "founder", trio.ann)
  trio.add("B", "founder", trio.bo)
  trio.add("C", "founder", trio.cy)
  trio
}

// ## The studbook

pub fn Trio.plant(self, name: Str) -> PlantRow {
  rows = @geneticist.send(Server.plants.list())
  rows.first_where(row => row.name == name) else panic("there's no plant called {name}")
}

pub fn Trio.id(self, name: Str) -> PlantId { @plant(name).id }

// An origin is written "founder", "cutting of A", "A × B" or "A × unknown".
fn Trio.entry(self, name: PlantName, origin: Str, curator_id: Str) -> Entry {
  if origin.strip_prefix("cutting of ") is some(source) {
    return cutting(name, @id(source), curator_id)
  }

  (seed, some(pollen)) = origin.cut_text(" × ") else return founder(name, curator_id)
  bred(name, @parent(seed), @parent(pollen), curator_id)
}

fn Trio.parent(self, name: Str) -> PlantId? {
  if name == "unknown" { none } else { @id(name) }
}

pub fn Trio.add(self, name: PlantName, origin: Str, curator: Keeper) {
  id = @geneticist.send(Server.studbook.add(@entry(name, origin, curator.id)))
  _ = @geneticist.send(Server.plants.set_limit(id, Edit.of(0, 2)))
}

pub fn Trio.correct(self, name: PlantName, origin: Str) {
  seen = @geneticist.send(Server.studbook.entry(@id(name)))
  corrected = @entry(name, origin, seen.curator_id)
  _ = @geneticist.send(Server.studbook.update(@id(name), Edit.of(seen, corrected)))
}

pub fn Trio.give(self, name: Str, curator: Keeper) {
  seen = @geneticist.send(Server.studbook.entry(@id(name)))
  given = Entry { ..seen, curator_id: curator.id }
  _ = @geneticist.send(Server.studbook.update(@id(name), Edit.of(seen, given)))
}

pub fn Trio.delete(self, name: Str) {
  seen = @geneticist.send(Server.studbook.entry(@id(name)))
  @geneticist.send(Server.studbook.remove(@id(name), Seen.of(seen)))
}

pub fn Trio.set_limit(self, name: Str, limit: Limit) {
  _ = @geneticist.send(Server.plants.set_limit(@id(name), Edit.of(2, limit)))
}

pub fn Trio.mark_dead(self, name: Str) {
  plant = @plant(name)
  @geneticist.send(Server.plants.mark_dead(plant.id, Seen.of(plant.planned)))
}

pub fn Trio.set_depth(self, closeness: Closeness) {
  seen = @geneticist.send(Server.seasons.settings())
  _ = @geneticist.send(Server.seasons.change_settings(Edit.of(seen, Choices { ..seen, closeness })))
}

pub fn Trio.set_level(self, inbreeding_level: InbreedingLevel) {
  seen = @geneticist.send(Server.seasons.settings())
  change = Edit.of(seen, Choices { ..seen, inbreeding_level })
  _ = @geneticist.send(Server.seasons.change_settings(change))
}

// ## Crosses

// How a pair is related, as a curator of one of its plants is shown.
pub fn Trio.kin(self, curator: Keeper, seed: Str, pollen: Str) -> Kin {
  partners = curator.client.send(Server.matchmaking.partners(@id(seed)))
  partners.first_where(it => it.name == pollen)?.kin else panic("{pollen} isn't offered")
}

pub fn Trio.propose(self, curator: Keeper, seed: Str, pollen: Str) {
  flag = @kin(curator, seed, pollen).warning?.flag
  _ = curator.client.send(proposal_seeing(flag, @id(seed), @id(pollen)))
}

pub fn Trio.last_cross(self) -> CrossRow {
  @geneticist.send(Server.board.list()).last() else panic("no cross has been proposed")
}

pub fn Trio.agree(self, curator: Keeper) { curator.client.send(agreement(@last_cross().terms)) }

// ## The plan

pub fn Trio.chart(self) -> Chart { @geneticist.send(Server.plan.overview()).planned }

pub fn Trio.bars(self) -> List<Text> {
  @chart().bars.map(bar => "{bar.founder.name} {bar.percent.to_fixed(0)}% {bar.standing.name}")
}

pub fn Trio.needs(self) -> List<Text> {
  @geneticist.send(Server.unused.list()).map(plant => "{plant.name} {plant.need.to_fixed(0)}")
}
