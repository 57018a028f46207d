// The plants that the plan leaves out, and that would do most for its neglected founders. The
// method is in `most_needed`: rank them, keep the first 50, and add the best carriers. The words
// that the claims use are defined in unused_spec.stet.
part unused_spec

import fields
import server/backend { User }
import ./garden { Garden, Share }
import ./genetics/balance { Balance }
import ./records { PlantId }
import ./state { State }

pub data UnusedPlant {
  key id: PlantId,
  name: Text,
  curator: Text,
  // Its shares of the founders that have less than an even share of the plan.
  carries: List<Share>,
  need: F64,
  is_proposed: Bool,
  has_room: Bool,
}

pub UnusedPlant is fields.Fields

export query list(user: User, db: State) -> List<UnusedPlant> {
  // Nobody is sent to a plant that has died, or that the plan already uses.
  claim if succeeds {
    every listed in result {
      db.plants.row(listed.id)?.is_living == true and db.counted_from_rows(listed.id) == 0
    }
  }

  claim if succeeds {
    any most_needed(_, _) returned ids { result.map(listed => listed.id) == ids }
  }

  garden = Garden(db, user)
  balance = garden.balance(garden.planned_pairs())
  ids = most_needed(garden, balance)
  var rows = List<UnusedPlant>()
  for done, id in ids {
    invariant rows.map(row => row.id) == ids[..done]

    rows.push(UnusedPlant(garden, balance, id))
  }

  rows
}

fn UnusedPlant.new(garden: Garden, balance: Balance, id: PlantId) -> UnusedPlant {
  plant = garden.plant(id)
  ancestry = garden.pedigree.ancestry(id)
  UnusedPlant {
    id,
    name: plant.name,
    curator: garden.person(plant.curator_id),
    carries: garden.shares(ancestry).filter(share => {
      share.founder is some(founder) and balance.lack(founder.id) > 0
    }),
    need: balance.need_percent(ancestry),
    is_proposed: garden.crosses.any(
      (_, cross) => cross.stage is :proposed and cross.parents.has(id)
    ),
    has_room: garden.obstacle(id) is none,
  }
}

// ## The method

// Everyone's first screen reloads this list after each change, so it has to stay small.
const always_listed = 50

// The top of the ranking, and then any neglected founder's best carriers that come lower in it.
fn most_needed(garden: Garden, balance: Balance) -> List<PlantId> {
  claim is_ranked(garden, balance, result)

  // No plant that could help is left out, unless 50 that rank at least as high are listed.
  claim every id: PlantId {
    if is_worth_listing(garden, balance, id) and not result.has(id) {
      result.size >= 50 and every i in 0..50 { ranks_no_lower(garden, balance, result[i], id) }
    }
  }

  // No neglected founder's best unused carrier is crowded out by other founders' plants.
  claim every founder: PlantId {
    every id: PlantId {
      if balance.is_neglected(founder) and is_worth_listing(garden, balance, id) {
        one_has_as_much(garden, result, founder, id)
      }
    }
  }

  // Nor is its best usable carrier crowded out by seedlings that can't be crossed yet.
  claim every founder: PlantId {
    every id: PlantId {
      if balance.is_neglected(founder)
          and is_worth_listing(garden, balance, id)
          and has_limit_above_0(garden, id) {
        usable_one_has_as_much(garden, result, founder, id)
      }
    }
  }

  // The list is short: nothing follows the first 50 but those best carriers.
  claim result.size <= 50 + 2 * garden.pedigree.founders().count(it => balance.is_neglected(it))
  claim every i in 50..result.size { earns_extra_place(garden, balance, result, result[i]) }

  ranked = ranking(garden, balance)
  carriers = carriers_to_keep(garden, balance, ranked)
  cut = min(ranked.size, always_listed)
  lower = ranked[cut..].filter(id => carriers.has(id))
  proof pigeonhole(lower, id => id, carriers)
  listed = ranked[..cut] + lower
  prove every best in carriers { listed.has(best) }
  prove every best in carriers { earns_extra_place(garden, balance, listed, best) } by {
    keeps_extra_place(garden, balance, ranked, cut, carriers, best)
  }

  listed
}

// ## The ranking

// The usable plants come first, and in each group the most needed. In a tie, as when the plan is
// empty, the one with the lowest commonness comes first.
fn ranking(garden: Garden, balance: Balance) -> List<PlantId> {
  claim is_ranked(garden, balance, result)
  claim every id: PlantId {
    if is_worth_listing(garden, balance, id) { result.has(id) }
  }

  unused = garden.living().filter(id => garden.planned_count(id) == 0)
  scores = unused.map(id => Score(garden, balance, id))
  prove scores.all_distinct(score => score.id)
  needed = scores.filter(score => score.need > 0)
  prove every score in needed {
    score.is_right(garden, balance) and is_worth_listing(garden, balance, score.id)
  }

  prove every id: PlantId {
    if is_worth_listing(garden, balance, id) { needed.any(score => score.id == id) }
  }

  ranked = highest_first(needed)
  prove every score in ranked { score.is_right(garden, balance) }
  ranked.map(score => score.id)
}

data Score { id: PlantId, is_usable: Bool, need: i128, commonness: i128 }

fn Score.new(garden: Garden, balance: Balance, id: PlantId) -> Score {
  claim result.id == id and result.is_right(garden, balance)

  ancestry = garden.pedigree.ancestry(id)
  Score {
    id,
    is_usable: is_usable(garden, id),
    need: balance.need(ancestry),
    commonness: balance.commonness(ancestry),
  }
}

fn is_usable(garden: Garden, id: PlantId) -> Bool {
  plant = garden.plants.get(id) else panic("that plant isn't in the garden")
  plant.limit > 0
}

fn highest_first(scores: [Score]) -> List<Score> {
  proved require scores.all_distinct(score => score.id)
  claim result.all_distinct(score => score.id)
  claim every score in result { scores.has(score) }
  claim every score in scores { result.has(score) }
  claim every later in 0..result.size {
    every earlier in 0..later { result[earlier].is_at_least(result[later]) }
  }

  scores.sorted_by(score => (not score.is_usable, -score.need, score.commonness))
}

// ## The best carriers

// Each neglected founder's best carrier, and its best usable one.
fn carriers_to_keep(garden: Garden, balance: Balance, ranked: [PlantId]) -> List<PlantId> {
  proved require is_ranked(garden, balance, ranked)
  proved require every id: PlantId {
    if is_worth_listing(garden, balance, id) { ranked.has(id) }
  }

  claim result.size <= 2 * garden.pedigree.founders().count(it => balance.is_neglected(it))
  claim every best in result {
    ranked.has(best) and earns_extra_place(garden, balance, ranked, best)
  }

  claim every founder: PlantId {
    every id in ranked {
      if balance.is_neglected(founder) { one_has_as_much(garden, result, founder, id) }
    }
  }

  claim every founder: PlantId {
    every id in ranked {
      if balance.is_neglected(founder) and has_limit_above_0(garden, id) {
        usable_one_has_as_much(garden, result, founder, id)
      }
    }
  }

  usable = ranked[..ranked.find_where(id => not is_usable(garden, id)) else ranked.size]
  prove every i in 0..ranked.size { has_limit_above_0(garden, ranked[i]) == (i < usable.size) }
  prove every id: PlantId {
    usable.has(id) == (is_worth_listing(garden, balance, id) and has_limit_above_0(garden, id))
  }

  of_all = best_carriers(garden, balance, ranked)
  of_usable = best_carriers(garden, balance, usable)
  prove every best in of_all { earns_extra_place(garden, balance, ranked, best) }
  prove every best in of_usable {
    has_limit_above_0(garden, best) and earns_extra_place(garden, balance, ranked, best)
  }

  of_all + of_usable
}

// For each neglected founder, the plant that has most of it. In a tie, it's the first.
fn best_carriers(garden: Garden, balance: Balance, ids: [PlantId]) -> List<PlantId> {
  proved require ids.all_distinct(id => id)
  claim result.size <= garden.pedigree.founders().count(it => balance.is_neglected(it))
  claim every best in result {
    ids.has(best) and any founder: PlantId {
      balance.is_neglected(founder) and is_first_with_most(garden, ids, founder, best)
    }
  }

  claim every founder: PlantId {
    every id in ids {
      if balance.is_neglected(founder) { one_has_as_much(garden, result, founder, id) }
    }
  }

  neglected = garden.pedigree.founders().filter(founder => balance.lack(founder) > 0)
  prove neglected.size == garden.pedigree.founders().count(it => balance.is_neglected(it))
  prove every founder: PlantId {
    every id in ids {
      if balance.is_neglected(founder) and garden.pedigree.part(id, founder) != 0 {
        neglected.has(founder)
      }
    }
  }

  found = neglected.filter_map(founder => best_carrier(garden, ids, founder))
  prove every founder in neglected {
    every id in ids { one_has_as_much(garden, found, founder, id) }
  }

  found
}

fn best_carrier(garden: Garden, ids: [PlantId], founder: PlantId) -> PlantId? {
  proved require ids.all_distinct(id => id)
  claim (result is none) == ids.is_empty()
  claim if result is some(best) {
    ids.has(best) and is_first_with_most(garden, ids, founder, best)
  }

  ids.max_by(id => garden.pedigree.ancestry(id).part(founder))
}
