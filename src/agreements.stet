// Ends the agreements that no longer stand. They're erased, so undoing the change that ended one
// can't bring it back.
import server/members { Members }
import ./access
import ./genetics/flags { Flags }
import ./records { Cross, Parents, Plant, PlantId }
import ./state { State }

// Earlier versions erased nothing, so a saved agreement may have ended all the same.
pub fn stands(accounts: Members, plant: Plant, agreed_by: Text?) -> Bool {
  agreed_by == plant.curator_id and access.is_active(accounts.get(plant.curator_id))
}

// ## The three ways that an agreement ends

pub fn end_for_person(edit db: State, person_id: Str) { end(edit db, :shut_out(person_id)) }
pub fn end_for_plant(edit db: State, id: PlantId) { end(edit db, :handover(id)) }

// Makes a change, and ends the agreements to each pair that it gives a new flag. Flags are slow to
// work out, so the caller says whether the change could touch them.
pub fn end_if_flagged_by<E>(
  edit db: State,
  may_change_flags: Bool,
  change: fn(edit State) fails E,
) {
  if not may_change_flags { return change(edit db) }
  before = db.flags()
  change(edit db)
  spec after = db.flags()
  end(edit db, :flagged(newly_flagged(db, before)))

  // The proof of the rule about new flags needs these: ending agreements changes no flag, and
  // leaves none under a new one.
  prove identical(db.flags(), after)
  prove none_is_newly_flagged(db, before, after)
}

// The proposed pairs that have a flag, and didn't have the same one before.
fn newly_flagged(db: State, before: Flags) -> Set<Parents> {
  claim every id: Text {
    if db.crosses.row(id) is some(cross)
        and cross.season == db.season
        and cross.stage is :proposed {
      flag = db.flags().of(cross.parents)
      result.has(cross.parents) == (flag is not none and flag != before.of(cross.parents))
    }
  }

  now = db.flags()
  proposals = db.crosses_in(db.season).values().filter(cross => cross.stage is :proposed)
  pairs = proposals.map(cross => cross.parents)
  prove every id: Text {
    if db.crosses.row(id) is some(cross)
        and cross.season == db.season
        and cross.stage is :proposed {
      pairs.has(cross.parents)
    }
  }

  Set.of(pairs.filter(pair => now.of(pair) is some(flag) and before.of(pair) != flag))
}

// ## Erasing them

type Cause = shut_out(person_id: Text) | handover(PlantId) | flagged(Set<Parents>)

// Whether it ends the agreement that was given for one plant of this pair.
fn Cause.ends(self, pair: Parents, plant: PlantId, agreed_by: Text?) -> Bool {
  match self {
    :shut_out(person_id) => agreed_by == person_id
    :handover(given) => plant == given
    :flagged(pairs) => pairs.has(pair)
  }
}

// Only this season's proposals change, and they go on waiting for whoever has yet to agree.
fn end(edit db: State, cause: Cause) {
  claim every id: Text { is_outcome(old db, id, db.crosses.row(id), cause) }

  crosses = db.crosses_in(db.season)
  for id, cross in crosses {
    invariant every other: Text {
      now = db.crosses.row(other)
      if _rest.has(other) {
        now == (old db).crosses.row(other)
      } else {
        is_outcome(old db, other, now, cause)
      }
    }

    if cross.stage is not :proposed { continue }
    remaining = without_ended(cross, cause)
    if remaining == cross { continue }
    if not (db.is_living(cross.parents.seed) and db.is_living(cross.parents.pollen)) {
      panic("a death calls off the plant's proposals")
    }

    db.crosses.put(id, remaining)
  }
}

fn without_ended(take cross: Cross, cause: Cause) -> Cross {
  pair = cross.parents
  if cause.ends(pair, pair.seed, cross.seed_agreed_by) { cross.seed_agreed_by = none }
  if cause.ends(pair, pair.pollen, cross.pollen_agreed_by) { cross.pollen_agreed_by = none }
  cross
}

// ## What the claims mean

// Whether `now` is what should become of a saved cross.
spec fn is_outcome(before: State, id: Str, now: Cross?, cause: Cause) -> Bool {
  was = before.crosses.row(id) else return now is none
  if was.season != before.season or was.stage is not :proposed { return now == was }
  now == without_ended(was, cause)
    and (now == was
      or (before.is_living(was.parents.seed) and before.is_living(was.parents.pollen)))
}

// Whether none of this season's proposals has this person's agreement.
pub spec fn has_none_open(db: State, person_id: Str) -> Bool {
  every id: Text {
    if db.crosses.row(id) is some(cross)
        and cross.season == db.season
        and cross.stage is :proposed {
      cross.seed_agreed_by != person_id and cross.pollen_agreed_by != person_id
    }
  }
}

// Whether each of this season's proposals that has an agreement has no flag, or the one that it
// had.
spec fn none_is_newly_flagged(db: State, before: Flags, now: Flags) -> Bool {
  every id: Text {
    if db.crosses.row(id) is some(cross)
        and cross.season == db.season
        and cross.stage is :proposed
        and (cross.seed_agreed_by is not none or cross.pollen_agreed_by is not none) {
      now.of(cross.parents) is none or now.of(cross.parents) == before.of(cross.parents)
    }
  }
}
