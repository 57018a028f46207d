// Reading the studbook, and what curators say about their own plants.
import calls { Edit, Seen }
import fields
import server/backend { User }
import ./access
import ./garden { Garden, Share }
import ./records { Cross, Ending, Limit, Origin, Plant, PlantId }
import ./state { State }

pub data PlantRow {
  key id: PlantId,
  name: Text,
  parentage: Text,
  is_founder: Bool,
  generation: Int,
  shares: List<Share>,
  curator: Text,
  place: Text,
  is_living: Bool,
  limit: Limit,
  planned: Int,
  obstacle: Text?,  // Why it can't take another cross.
  is_mine: Bool,
  may_tend: Bool,
}

pub PlantRow is fields.Fields

pub fn PlantRow.new(garden: Garden, id: PlantId) -> PlantRow {
  plant = garden.plant(id)
  ancestry = garden.pedigree.ancestry(id)
  PlantRow {
    id,
    name: plant.name,
    parentage: describe(garden, plant.origin),
    is_founder: plant.origin is :founder,
    generation: ancestry.generation,
    shares: garden.shares(ancestry),
    curator: garden.person(plant.curator_id),
    place: plant.place,
    is_living: plant.is_living,
    limit: plant.limit,
    planned: garden.planned_count(id),
    obstacle: garden.obstacle(id),
    is_mine: garden.viewer.looks_after(plant),
    may_tend: garden.viewer.may_tend(plant),
  }
}

fn describe(garden: Garden, origin: Origin) -> Text {
  match origin {
    :founder => "Founder"
    :seedling(seed, pollen) => "{parent_name(garden, seed)} × {parent_name(garden, pollen)}"
    :cutting(source) => "Cutting of {garden.plant(source).name}"
  }
}

fn parent_name(garden: Garden, parent: PlantId?) -> Text {
  id = parent else return "unknown"
  garden.plant(id).name
}

export query list(user: User, db: State) -> List<PlantRow> {
  garden = Garden(db, user)
  garden.plants.keys().map(id => PlantRow(garden, id))
}

export query one(user: User, db: State, id: PlantId) -> PlantRow { PlantRow(Garden(db, user), id) }

export mutation set_limit(user: User, edit db: State, id: PlantId, change: Edit<Limit>) -> Limit {
  plant = access.plant_to_tend(db, user, id)
  limit = change.over(plant.limit)
  planned = db.planned_count(id)
  if limit < planned {
    crosses = planned.with_noun("planned cross", "planned crosses")
    fail calls.invalid("{plant.name} is already in {crosses}. Call one off first.")
  }

  db.plants.put(id, Plant { ..plant, limit })
  limit
}

// This calls off the plant's crosses, apart from those that have already been pollinated.
export mutation mark_dead(user: User, edit db: State, id: PlantId, seen_planned: Seen<Int>) {
  plant = access.plant_to_tend(db, user, id)
  seen_planned.check_unchanged(db.planned_count(id))
  db.plants.put(id, Plant { ..plant, is_living: false })

  ending = Ending { by: user.id, reason: "{plant.name} has died." }
  cross_ids = db.crosses.all_with_key(it => it.season, db.season).keys()
  for done, cross_id in cross_ids {
    invariant every i in 0..done {
      if db.crosses.row(cross_ids[i]) is some(now) and now.parents.has(id) {
        now.is_called_off() or now.is_pollinated
      }
    }

    invariant every other: Text {
      db.crosses.row(other) == (old db).crosses.row(other)
        or ((old db).crosses.row(other) is some(was)
          and db.crosses.row(other) is some(now)
          and was.season == db.season
          and was.parents.has(id)
          and not (was.is_called_off() or was.is_pollinated)
          and now == Cross { ..was, stage: :called_off(ending) })
    }

    cross = db.crosses.get(cross_id) else continue
    if cross.parents.has(id) and not cross.is_called_off() and not cross.is_pollinated {
      db.crosses.put(cross_id, Cross { ..cross, stage: :called_off(ending) })
    }
  }
}

// Its crosses aren't brought back, since their places may have gone to others.
export mutation mark_living(user: User, edit db: State, id: PlantId) {
  plant = access.plant_to_tend(db, user, id)
  db.plants.put(id, Plant { ..plant, is_living: true })
}
