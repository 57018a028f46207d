// Helps a curator to choose a cross, before they propose it.
import fields
import server/backend { User }
import ./access
import ./board { Kin }
import ./garden { Garden, Share }
import ./genetics/balance
import ./genetics/kinship { Kinships }
import ./plan { Chart }
import ./records { Parents, PlantId }
import ./state { State }

pub data Partner {
  key id: PlantId,
  name: Text,
  curator: Text,
  is_mine: Bool,
  shares: List<Share>,
  kin: Kin,
  // How much this cross would add to the plan's effective founders.
  gain: F64,
  obstacle: Text?,
  is_already_paired: Bool,
}

pub Partner is fields.Fields

// The living plants that this person could propose to cross with `id`. Those that are free come
// first, then those that aren't flagged, and then those that do most for the plan.
export query partners(user: User, db: State, id: PlantId) -> List<Partner> {
  garden = Garden(db, user)
  is_own_plant = garden.viewer.looks_after(garden.plant(id))
  planned = garden.balance(garden.planned_pairs()).planned
  kinships = Kinships(garden.pedigree)
  var found = List<Partner>()
  for other in garden.living() {
    plant = garden.plant(other)
    is_mine = garden.viewer.looks_after(plant)
    if other == id or not (is_own_plant or is_mine) { continue }
    pair = Parents { seed: id, pollen: other }
    found.push(Partner {
      id: other,
      name: plant.name,
      curator: garden.person(plant.curator_id),
      is_mine,
      shares: garden.shares(garden.pedigree.ancestry(other)),
      kin: Kin(garden, kinships, pair),
      gain: balance.gain(planned, garden.pedigree.offspring(pair)),
      obstacle: garden.obstacle(other),
      is_already_paired: db.has_open_cross(pair)
        or db.has_open_cross(Parents { seed: other, pollen: id }),
    })
  }

  found.sort_with((a, b) => a.gain > b.gain)
  found.sort_by(partner => (partner.obstacle is not none, partner.kin.warning is not none))
  found
}

pub data Preview { before: Chart, after: Chart }

export query preview(user: User, db: State, a: PlantId, b: PlantId) -> Preview {
  garden = Garden(db, user)
  if not (garden.plants.has(a) and garden.plants.has(b)) { fail access.no_such_plant() }
  planned = garden.planned_pairs()
  Preview {
    before: Chart(garden, planned),
    after: Chart(garden, planned + [Parents { seed: a, pollen: b }]),
  }
}
