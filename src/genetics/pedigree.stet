// The family tree of a collection, traced back to its founders.
import ../records { Parents, PlantId }
import ./ancestry { Ancestry, max_generation }

// Each plant's parents. A founder has none.
pub type Parentage = Map<PlantId, Parents?>

// Why some plant can't be traced back to founders.
pub type Flaw = missing_parent | own_ancestor | too_many_generations

pub type Pedigree { parentage: Parentage, ancestries: Map<PlantId, Ancestry> = Map() }

// A plant may be listed before its parents, so each pass traces the plants that are ready.
pub fn Pedigree.trace(parentage: Parentage) -> Pedigree {
  var pedigree = Pedigree { parentage }, waiting = parentage.keys()
  while not waiting.is_empty() {
    var still_waiting = List<PlantId>()
    for id in waiting {
      match pedigree.ancestry_if_ready(id) {
        some(found) => pedigree.ancestries[id] = found
        none => still_waiting.push(id)
      }
    }

    if still_waiting.size == waiting.size { fail Flaw.own_ancestor }
    waiting = still_waiting
  }

  pedigree
}

fn Pedigree.ancestry_if_ready(self, id: PlantId) -> Ancestry? {
  parents = @parents(id) else return Ancestry.of_founder(id)
  if not (@parentage.has(parents.seed) and @parentage.has(parents.pollen)) {
    fail Flaw.missing_parent
  }

  child = Ancestry.of_cross(try @ancestries.get(parents.seed), try @ancestries.get(parents.pollen))
  if child.generation > max_generation { fail Flaw.too_many_generations }
  child
}

pub fn flaw_in(parentage: Parentage) -> Flaw? {
  _ = Pedigree.trace(parentage) catch flaw { return flaw }
  none
}

pub fn Pedigree.parents(self, id: PlantId) -> Parents? { try @parentage.get(id) }

pub fn Pedigree.founders(self) -> List<PlantId> {
  @parentage.keys().filter(id => @parents(id) is none)
}

pub fn Pedigree.ancestry(self, id: PlantId) -> read Ancestry {
  @ancestries.get(id) else panic("that plant isn't in the pedigree")
}

pub fn Pedigree.offspring(self, parents: Parents) -> Ancestry {
  Ancestry.of_cross(@ancestry(parents.seed), @ancestry(parents.pollen))
}
