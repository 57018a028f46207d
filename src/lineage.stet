// One plant's place in the pedigree.
import fields
import server/backend { User }
import ./garden { Garden, Named, Share }
import ./genetics/kinship { Kinships }
import ./plants { PlantRow }
import ./records { PlantId }
import ./state { State }

pub data Lineage {
  plant: PlantRow,
  source: Named?,
  note: Text,
  inbreeding_percent: F64,
  has_unknown_ancestry: Bool,
  tree: List<Forebear>,
  offspring: List<PlantRow>,
  cuttings: List<PlantRow>,
  carriers: List<Carrier>,
  may_edit: Bool,
}

// The plant itself is in slot 1. The seed parent of slot n is in 2n, and its pollen parent follows.
// A cutting stands for its original, and so has that plant's parents above it.
pub data Forebear {
  slot: Int,
  plant: Named,
  source: Named?,
  original_id: PlantId,
  shares: List<Share>,
  is_founder: Bool,
  has_parents: Bool,  // Any parent that isn't in the tree is unknown.
}

// A living plant, and how much of it comes from the founder that's being shown.
pub data Carrier { plant: Named, shares: List<Share>, percent: F64 }

pub Carrier is fields.Fields

// The tree goes back to the great-grandparents.
const last_slot = 15

export query of_plant(user: User, db: State, id: PlantId) -> Lineage {
  garden = Garden(db, user)
  plant = garden.plant(id)
  children = garden.plants.filter((_, other) => other.is_child_of(id))
  cuttings = garden.plants.filter((_, other) => other.is_cutting_of(id))
  Lineage {
    plant: PlantRow(garden, id),
    source: source(garden, id),
    note: plant.note,
    inbreeding_percent: inbreeding_percent(garden, id),
    has_unknown_ancestry: garden.pedigree.ancestry(id).unknown > 0,
    tree: forebears(garden, id),
    offspring: children.keys().map(child => PlantRow(garden, child)),
    cuttings: cuttings.keys().map(cutting => PlantRow(garden, cutting)),
    carriers: carriers(garden, id),
    may_edit: garden.viewer.is_geneticist,
  }
}

fn source(garden: Garden, id: PlantId) -> Named? {
  :cutting(source_id) = garden.pedigree.origin(id) else return none
  garden.named(source_id)
}

fn inbreeding_percent(garden: Garden, id: PlantId) -> F64 {
  :seedling(some(seed), some(pollen)) =
    garden.pedigree.origin(garden.pedigree.original(id)) else return 0.0
  Kinships(garden.pedigree).between(seed, pollen).percent()
}

fn forebears(garden: Garden, root: PlantId) -> List<Forebear> {
  var in_slot = Map<Int, PlantId>(), tree = List<Forebear>()
  in_slot[1] = root
  for slot in 1..=last_slot {
    id = in_slot.get(slot) else continue
    original_id = garden.pedigree.original(id)
    origin = garden.pedigree.origin(original_id)
    tree.push(Forebear {
      slot,
      plant: garden.named(id),
      source: source(garden, id),
      original_id,
      shares: garden.shares(garden.pedigree.ancestry(id)),
      is_founder: garden.pedigree.origin(id) is :founder,
      has_parents: origin is :seedling(_, _) and 2 * slot <= last_slot,
    })

    if origin is :seedling(seed, pollen) {
      if seed is some(known) { in_slot[2 * slot] = known }
      if pollen is some(known) { in_slot[2 * slot + 1] = known }
    }
  }

  tree
}

fn carriers(garden: Garden, founder: PlantId) -> List<Carrier> {
  garden.living()
    .filter(id => garden.pedigree.ancestry(id).part(founder) > 0)
    .sorted_by(id => -garden.pedigree.ancestry(id).part(founder))
    .map(id => Carrier {
      plant: garden.named(id),
      shares: garden.shares(garden.pedigree.ancestry(id)),
      percent: garden.pedigree.ancestry(id).percent(founder),
    })
}
