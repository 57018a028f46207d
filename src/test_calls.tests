// What the page sends, for a test that makes a call itself. These take ids, as the server does.
// Most tests only need the steps in test_garden.tests.
import calls { ExportCall, Seen }
import ./crosses { Terms }
import ./genetics/flags { Flag }
import ./records { Note, Parents, PlantId, PlantName }
import ./studbook { Entry }

pub fn founder(name: PlantName, curator_id: Str) -> Entry {
  Entry { name, is_founder: true, curator_id }
}

pub fn bred(name: PlantName, seed: PlantId?, pollen: PlantId?, curator_id: Str) -> Entry {
  Entry { name, seed_parent: as_typed(seed), pollen_parent: as_typed(pollen), curator_id }
}

fn as_typed(parent: PlantId?) -> Text { parent.map(id => "{id}") else "unknown" }

pub fn cutting(name: PlantName, source: PlantId, curator_id: Str) -> Entry {
  Entry { name, is_cutting: true, source: "{source}", curator_id }
}

// `flag` is the one that the proposer has seen.
pub fn proposal_seeing(
  flag: Flag?,
  seed: PlantId,
  pollen: PlantId,
  note: Note = "",
) -> ExportCall<Terms> {
  Server.crosses.propose(Parents { seed, pollen }, Seen.of(flag), note)
}

pub fn agreement(terms: Terms) -> ExportCall<()> { Server.crosses.agree(Seen.of(terms)) }
pub fn withdrawal(terms: Terms) -> ExportCall<()> { Server.crosses.call_off(Seen.of(terms), "") }
