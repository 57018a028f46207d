// Where each plant came from, with every cutting followed back to its original.
import ../records { Origin, PlantId }

pub type Origins = Map<PlantId, Origin>

// `originals` has only the cuttings, so that nobody has to follow a long chain twice.
pub type Parentage { pub readonly origins: Origins, originals: Map<PlantId, PlantId> }
  // A cutting has its source's original, and any other plant is its own.
  claim every id: PlantId {
    original_in(@originals, id)
      == if source_of(@origins, id) is some(source) { original_in(@originals, source) } else { id }
  }

// A circle of cuttings gets one of them as its original, and can't be traced to a Pedigree.
pub fn Parentage.new(take origins: Origins) -> Parentage {
  claim identical(result.origins, origins)

  var originals = Map<PlantId, PlantId>()
  for id, origin in origins {
    invariant is_consistent(origins, originals)
    invariant every other: PlantId {
      if source_of(origins, other) is not none and not _rest.has(other) { originals.has(other) }
    }

    if origin is :cutting(_) { follow_chain(origins, edit originals, id) }
  }

  Parentage { origins, originals }
}

// Finds the original of a cutting, and of each one above it that hasn't been followed yet.
fn follow_chain(origins: Origins, edit originals: Map<PlantId, PlantId>, start: PlantId) {
  proved require is_consistent(origins, originals)
  claim is_consistent(origins, originals)
  claim every id: PlantId {
    if (old originals).has(id) { originals.has(id) }
  }

  claim if source_of(origins, start) is not none { originals.has(start) }

  var chain = Set<PlantId>(), top = start
  while not (originals.has(top) or chain.has(top)) {
    invariant top == start or chain.has(start)
    invariant every id: PlantId {
      if chain.has(id) {
        not originals.has(id)
          and source_of(origins, id) is some(next)
          and (next == top or chain.has(next))
      }
    }

    source = source_of(origins, top) else break
    chain.add(top)
    top = source
  }

  original = original_in(originals, top)
  for cutting in chain {
    invariant every id: PlantId {
      originals.get(id)
        == if chain.has(id) and not _rest.has(id) {
          some(original)
        } else {
          (old originals).get(id)
        }
    }

    originals[cutting] = original
  }
}

// Whether it has only cuttings, each with the original of its source, which has been followed too.
spec fn is_consistent(origins: Origins, originals: Map<PlantId, PlantId>) -> Bool {
  every id: PlantId {
    if originals.has(id) {
      source_of(origins, id) is some(source)
        and original_in(originals, id) == original_in(originals, source)
        and (originals.has(source) or source_of(origins, source) is none)
    }
  }
}

fn source_of(origins: Origins, id: PlantId) -> PlantId? {
  some(:cutting(source)) = origins.get(id) else return none
  source
}

fn original_in(originals: Map<PlantId, PlantId>, id: PlantId) -> PlantId {
  originals.get(id) else id
}

// The plant that begins its chain of cuttings, which is the plant itself if it isn't one.
pub fn Parentage.original(self, id: PlantId) -> PlantId { original_in(@originals, id) }
