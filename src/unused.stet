// The plants that the plan leaves out, and that would do most for its neglected founders.
import fields
import server/backend { User }
import ./garden { Garden, Share }
import ./genetics/balance { Balance }
import ./records { PlantId }
import ./state { State }

pub data UnusedPlant {
  key id: PlantId,
  name: Text,
  curator: Text,
  // Its shares of the founders that have less than an even share of the plan.
  carries: List<Share>,
  need: F64,
  is_proposed: Bool,
  has_room: Bool,
}

pub UnusedPlant is fields.Fields

// Everyone's first screen reloads this list after each change, so it has to stay small.
const most_listed = 50

export query list(user: User, db: State) -> List<UnusedPlant> {
  // Nobody is sent to a plant that has died, or that the plan already uses.
  claim if succeeds {
    every listed in result {
      db.plants.row(listed.id)?.is_living == true and db.counted_from_rows(listed.id) == 0
    }
  }

  garden = Garden(db, user)
  balance = garden.balance(garden.planned_pairs())
  var rows = List<UnusedPlant>()
  for id in most_needed(garden, balance) { rows.push(UnusedPlant(garden, balance, id)) }
  rows
}

// The most needed come first. In a tie, as when the plan is empty, the rarest come first.
fn most_needed(garden: Garden, balance: Balance) -> List<PlantId> {
  claim result.size <= 50 and result.all_distinct(id => id)
  claim every id in result { is_worth_listing(garden, balance, id) }
  claim every later in 0..result.size {
    every earlier in 0..later { may_precede(garden, balance, result[earlier], result[later]) }
  }

  // No plant that could help is left out, unless 50 that rank at least as high are listed.
  claim every id: PlantId {
    if is_worth_listing(garden, balance, id) and not result.has(id) {
      result.size == 50 and every listed in result { may_precede(garden, balance, listed, id) }
    }
  }

  // No neglected founder's best unused carrier is crowded out by other founders' plants.
  claim every founder: PlantId {
    every id: PlantId {
      if balance.is_neglected(founder) and is_worth_listing(garden, balance, id) {
        part = garden.pedigree.part(id, founder)
        result.any(listed => garden.pedigree.part(listed, founder) >= part)
      }
    }
  }

  unused = garden.living().filter(id => garden.planned_count(id) == 0)
  scores = unused.map(id => Score(garden, balance, id))
  prove scores.all_distinct(score => score.id)
  needed = scores.filter(score => score.need > 0)
  prove every score in needed {
    score.is_right(garden, balance) and is_worth_listing(garden, balance, score.id)
  }

  prove every id: PlantId {
    if is_worth_listing(garden, balance, id) { needed.any(score => score.id == id) }
  }

  best = highest(needed)
  prove every score in best { score.is_right(garden, balance) }
  best.map(score => score.id)
}

fn highest(scores: [Score]) -> List<Score> {
  proved require scores.all_distinct(score => score.id)
  claim result.size <= most_listed and result.all_distinct(score => score.id)
  claim every score in result { scores.has(score) }
  claim every later in 0..result.size {
    every earlier in 0..later { result[earlier].is_at_least(result[later]) }
  }

  claim every score in scores {
    result.has(score)
      or (result.size == most_listed and every kept in result { kept.is_at_least(score) })
  }

  var ranked = scores.sorted_by(score => (-score.need, score.commonness))
  ranked.truncate(most_listed)
  ranked
}

spec fn is_worth_listing(garden: Garden, balance: Balance, id: PlantId) -> Bool {
  garden.plants.get(id)?.is_living == true
    and garden.planned_count(id) == 0
    and any founder: PlantId {
      garden.pedigree.part(id, founder) > 0 and balance.is_neglected(founder)
    }
}

spec fn may_precede(garden: Garden, balance: Balance, first: PlantId, second: PlantId) -> Bool {
  a = garden.pedigree.ancestries.get(first) else return false
  b = garden.pedigree.ancestries.get(second) else return false
  if balance.need_of(a) != balance.need_of(b) { return balance.need_of(a) > balance.need_of(b) }
  balance.commonness_of(a) <= balance.commonness_of(b)
}

data Score { id: PlantId, need: i128, commonness: i128 }

fn Score.new(garden: Garden, balance: Balance, id: PlantId) -> Score {
  claim result.id == id and result.is_right(garden, balance)

  ancestry = garden.pedigree.ancestry(id)
  Score { id, need: balance.exact_need(ancestry), commonness: balance.commonness(ancestry) }
}

spec fn Score.is_right(self, garden: Garden, balance: Balance) -> Bool {
  garden.pedigree.ancestries.get(@id) is some(ancestry)
    and @need == balance.need_of(ancestry)
    and @commonness == balance.commonness_of(ancestry)
}

spec fn Score.is_at_least(self, other: Score) -> Bool {
  @need > other.need or (@need == other.need and @commonness <= other.commonness)
}

fn UnusedPlant.new(garden: Garden, balance: Balance, id: PlantId) -> UnusedPlant {
  plant = garden.plant(id)
  ancestry = garden.pedigree.ancestry(id)
  UnusedPlant {
    id,
    name: plant.name,
    curator: garden.person(plant.curator_id),
    carries: garden.shares(ancestry).filter(share => balance.lack(share.founder.id) > 0),
    need: balance.need_for(ancestry),
    is_proposed: garden.crosses.any(
      (_, cross) => cross.stage is :proposed and cross.parents.has(id)
    ),
    has_room: garden.obstacle(id) is none,
  }
}
