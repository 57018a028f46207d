// The family tree of a collection, traced back to its founders and its unknown parents.
import ../records { Origin, Parents, PlantId }
import ./ancestry { Ancestry, max_generation, whole }
import ./parentage { Parentage }

// Why some plant can't be traced back. Those that name a plant name one that's at fault, and not
// one that only descends from it.
pub type Flaw =
  | missing_parent
  | missing_source
  | own_ancestor(PlantId)
  | too_many_generations(PlantId)

pub type Pedigree {
  pub readonly parentage: Parentage,
  pub readonly ancestries: Map<PlantId, Ancestry> = Map(),
}
  claim every id, ancestry in @ancestries { is_inherited(@parentage, @ancestries, id, ancestry) }
  // No part of a plant is put down to anything but a founder, where the chart wouldn't show it.
  claim every _, ancestry in @ancestries {
    every id: PlantId {
      ancestry.part(id) == 0 or @parentage.origins.get(id) is some(:founder)
    }
  }

// A founder is wholly itself, a seedling has half of each of its recorded parents, and a cutting is
// the same as its original.
spec fn is_inherited(
  parentage: Parentage,
  ancestries: Map<PlantId, Ancestry>,
  id: PlantId,
  ancestry: Ancestry,
) -> Bool {
  match parentage.origins.get(id) {
    none => false
    some(:founder) => ancestry.unknown == 0
      and ancestry.generation == 0
      and every founder: PlantId {
        ancestry.part(founder) == if founder == id { whole } else { 0 }
      }
    some(:seedling(seed_id, pollen_id)) => of_parent(ancestries, seed_id) is some(seed)
      and of_parent(ancestries, pollen_id) is some(pollen)
      and ancestry.generation == max(seed.generation, pollen.generation) + 1
      and 2 * ancestry.unknown == seed.unknown + pollen.unknown
      and every founder: PlantId {
        2 * ancestry.part(founder) == seed.part(founder) + pollen.part(founder)
      }
    some(:cutting(_)) =>
      ancestries.get(parentage.original(id)) is some(original) and identical(ancestry, original)
  }
}

spec fn of_parent(ancestries: Map<PlantId, Ancestry>, parent: PlantId?) -> Ancestry? {
  if parent is some(id) { ancestries.get(id) } else { Ancestry.of_unknown_parent() }
}

// How many of a plant's parts come from this founder.
pub spec fn Pedigree.part(self, id: PlantId, founder: PlantId) -> Int {
  @ancestries.get(id)?.part(founder) else 0
}

// The same for two plants together, which is twice what their offspring gets.
pub spec fn Pedigree.in_pair(self, pair: Parents, founder: PlantId) -> Int {
  @part(pair.seed, founder) + @part(pair.pollen, founder)
}

// The same for the parts that come from unknown parents.
pub spec fn Pedigree.unknown_in_pair(self, pair: Parents) -> Int {
  (@ancestries.get(pair.seed)?.unknown else 0) + (@ancestries.get(pair.pollen)?.unknown else 0)
}

// A plant may be listed before its parents, so each pass traces the plants that are ready.
pub fn Pedigree.trace(parentage: Parentage) -> Pedigree {
  // Every plant is traced, and from the parents that it was given.
  claim if succeeds {
    identical(result.parentage, parentage)
      and every id, _ in parentage.origins { result.ancestries.has(id) }
  }

  var pedigree = Pedigree { parentage }, waiting = parentage.origins.keys()
  while not waiting.is_empty() {
    invariant identical(pedigree.parentage, parentage) and waiting.all_distinct(id => id)
    invariant every id: PlantId {
      waiting.has(id) == (parentage.origins.has(id) and not pedigree.ancestries.has(id))
    }

    var still_waiting = List<PlantId>()
    for done, id in waiting {
      invariant (still_waiting + waiting[done..]).all_distinct(other => other)
      invariant every other: PlantId {
        (still_waiting.has(other) or waiting[done..].has(other))
          == (parentage.origins.has(other) and not pedigree.ancestries.has(other))
      }

      match pedigree.ancestry_if_ready(id) {
        some(found) => pedigree.ancestries[id] = found
        none => still_waiting.push(id)
      }
    }

    if still_waiting.size == waiting.size {
      fail Flaw.own_ancestor(pedigree.in_circle_above(waiting[0]))
    }

    waiting = still_waiting
  }

  pedigree
}

// A cutting has the shares and the generation of the plant that it was taken from, so either gives
// an offspring the same.
pub proof fn a_cutting_is_as_its_source(pedigree: Pedigree, cutting: PlantId, source: PlantId) {
  require pedigree.parentage.origins.get(cutting) == some(Origin.cutting(source))
  require pedigree.ancestries.has(cutting) and pedigree.ancestries.has(source)
  claim identical(pedigree.ancestries.get(cutting), pedigree.ancestries.get(source))
}

fn Pedigree.ancestry_if_ready(self, id: PlantId) -> Ancestry? {
  proved require @parentage.origins.has(id)
  claim if succeeds and result is some(found) { is_inherited(@parentage, @ancestries, id, found) }

  match @origin(id) {
    :founder => Ancestry.of_founder(id)
    :seedling(seed, pollen) => {
      child = Ancestry.of_cross(try @parent_if_ready(seed), try @parent_if_ready(pollen))
      if child.generation > max_generation { fail Flaw.too_many_generations(id) }
      child
    }
    :cutting(source) => {
      if not @parentage.origins.has(source) { fail Flaw.missing_source }
      copy try @ancestries.get(@parentage.original(id))
    }
  }
}

const wholly_unknown = Ancestry.of_unknown_parent()

fn Pedigree.parent_if_ready(self, parent: PlantId?) -> read Ancestry? {
  id = parent else return wholly_unknown
  if not @parentage.origins.has(id) { fail Flaw.missing_parent }
  @ancestries.get(id)
}

// When tracing is stuck, each plant that's left waits for another. Going from one to the next has
// to come round to a plant that descends from itself.
fn Pedigree.in_circle_above(self, start: PlantId) -> PlantId {
  var seen = Set<PlantId>(), id = start
  while not seen.has(id) {
    seen.add(id)
    origin = @origin(id)
    above: List<PlantId> = if origin is :cutting(source) {
      [source]
    } else {
      origin.known_parents()
    }

    id = above.first_where(it => not @ancestries.has(it)) else panic("that plant could be traced")
  }

  id
}

pub fn flaw_in(parentage: Parentage) -> Flaw? {
  _ = Pedigree.trace(parentage) catch flaw { return flaw }
  none
}

pub fn Pedigree.origin(self, id: PlantId) -> Origin {
  @parentage.origins.get(id) else panic("that plant isn't in the pedigree")
}

pub fn Pedigree.original(self, id: PlantId) -> PlantId { @parentage.original(id) }

pub fn Pedigree.founders(self) -> List<PlantId> {
  claim every id: PlantId {
    result.has(id) == (@parentage.origins.get(id) is some(:founder))
  }

  claim result.all_distinct(id => id)

  @parentage.origins.keys().filter(id => @origin(id) is :founder)
}

pub fn Pedigree.ancestry(self, id: PlantId) -> read Ancestry {
  claim every founder: PlantId { result.part(founder) == @part(id, founder) }

  @ancestries.get(id) else panic("that plant isn't in the pedigree")
}

pub fn Pedigree.offspring(self, parents: Parents) -> Ancestry {
  claim every founder: PlantId { 2 * result.part(founder) == @in_pair(parents, founder) }
  claim 2 * result.unknown == @unknown_in_pair(parents)

  Ancestry.of_cross(@ancestry(parents.seed), @ancestry(parents.pollen))
}
