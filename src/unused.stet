// The plants that the plan leaves out, and that would do most for its neglected founders.
import fields
import server/backend { User }
import ./garden { Garden, Share }
import ./genetics/balance { Balance }
import ./records { PlantId }
import ./state { State }

pub data UnusedPlant {
  key id: PlantId,
  name: Text,
  curator: Text,
  // Its shares of the founders that have less than an even share of the plan.
  carries: List<Share>,
  need: F64,
  is_proposed: Bool,
  has_room: Bool,
}

pub UnusedPlant is fields.Fields

// Everyone's first screen reloads this list after each change, so it has to stay small.
const most_listed = 50

export query list(user: User, db: State) -> List<UnusedPlant> {
  garden = Garden(db, user)
  balance = garden.balance(garden.planned_pairs())
  most_needed(garden, balance).map(id => UnusedPlant(garden, balance, id))
}

// The most needed come first. In a tie, as when the plan is empty, the rarest come first.
fn most_needed(garden: Garden, balance: Balance) -> List<PlantId> {
  var ranked = garden.living()
    .filter(id => garden.planned_count(id) == 0)
    .map(id => Score(garden, balance, id))
    .filter(score => score.need > 0)
  ranked.sort_by(score => (-score.need, score.commonness))
  ranked.truncate(most_listed)
  ranked.map(score => score.id)
}

data Score { id: PlantId, need: i128, commonness: i128 }

fn Score.new(garden: Garden, balance: Balance, id: PlantId) -> Score {
  ancestry = garden.pedigree.ancestry(id)
  Score { id, need: balance.exact_need(ancestry), commonness: balance.commonness(ancestry) }
}

fn UnusedPlant.new(garden: Garden, balance: Balance, id: PlantId) -> UnusedPlant {
  plant = garden.plant(id)
  ancestry = garden.pedigree.ancestry(id)
  UnusedPlant {
    id,
    name: plant.name,
    curator: garden.person(plant.curator_id),
    carries: garden.shares(ancestry).filter(share => balance.lack(share.founder.id) > 0),
    need: balance.need_for(ancestry),
    is_proposed: garden.crosses.any(
      (_, cross) => cross.stage is :proposed and cross.parents.has(id)
    ),
    has_room: garden.obstacle(id) is none,
  }
}
