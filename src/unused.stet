// The plants that the plan leaves out, and that would do most for its neglected founders.
import fields
import server/backend { User }
import ./garden { Garden, Share }
import ./genetics/balance { Balance }
import ./records { PlantId }
import ./state { State }

pub data UnusedPlant {
  key id: PlantId,
  name: Text,
  curator: Text,
  // Its shares of the founders that have less than an even share of the plan.
  carries: List<Share>,
  need: F64,
  is_proposed: Bool,
  has_room: Bool,
}

pub UnusedPlant is fields.Fields

// Everyone's first screen reloads this list after each change, so it has to stay small.
const most_listed = 50

// The most needed come first. In a tie, as when the plan is empty, the rarest come first.
export query list(user: User, db: State) -> List<UnusedPlant> {
  garden = Garden(db, user)
  balance = garden.balance(garden.planned_pairs())
  var ranked = garden.living()
    .filter(id => garden.planned_count(id) == 0)
    .sorted_by(id => sort_key(balance.commonness(garden.pedigree.ancestry(id))))
    .map(id => UnusedPlant(garden, balance, id))
    .filter(plant => not plant.carries.is_empty())
    .sorted_by(plant => -sort_key(plant.need))
  ranked.truncate(most_listed)
  ranked
}

// Two sums that differ only by the order of their terms have to tie.
fn sort_key(score: F64) -> Int {
  (score * 1e9).round().to_int() else panic("a score is small")
}

fn UnusedPlant.new(garden: Garden, balance: Balance, id: PlantId) -> UnusedPlant {
  plant = garden.plant(id)
  ancestry = garden.pedigree.ancestry(id)
  UnusedPlant {
    id,
    name: plant.name,
    curator: garden.person(plant.curator_id),
    carries: garden.shares(ancestry).filter(share => balance.neglect(share.founder.id) > 0.0),
    need: balance.need_for(ancestry),
    is_proposed: garden.crosses.any(
      (_, cross) => cross.stage is :proposed and cross.parents.has(id)
    ),
    has_room: garden.obstacle(id) is none,
  }
}
