// The collection as one person sees it, with its pedigree traced. Queries build their answers from
// this.
import fields
import server/backend { User }
import ./access { Viewer }
import ./crosses
import ./genetics/ancestry { Ancestry, Pool }
import ./genetics/balance { Balance }
import ./genetics/flags { Criteria, Flag }
import ./genetics/kinship { Kinship, Kinships }
import ./genetics/pedigree { Pedigree }
import ./records { Cross, Parents, Plant, PlantId, UserName }
import ./roles { Role }
import ./state { State }

pub type Garden {
  pub readonly viewer: Viewer,
  pub readonly plants: Map<PlantId, Plant>,
  pub readonly pedigree: Pedigree,
  pub readonly founders: List<Founder>,
  pub readonly crosses: Map<Text, Cross>,  // Only this season's.
  planned_counts: Map<PlantId, Int>,
  pub readonly criteria: Criteria,
  names: Map<Text, UserName>,
}
  claim @founders.map(founder => founder.id) == @pedigree.founders()

// Whether it has the saved plants, parents, depth and level, and just this season's crosses and
// counts.
pub spec fn Garden.mirrors(self, db: State) -> Bool {
  has_plants = every id: PlantId {
    @plants.get(id) == db.plants.row(id)
      and @pedigree.parentage.origins.get(id) == db.plants.row(id).map(plant => plant.origin)
  }

  has_crosses = every id: Text {
    saved = db.crosses.row(id)
    @crosses.get(id) == if saved?.season == db.season { saved } else { none }
  }

  has_counts = every id, _ in @plants { @planned_count(id) == db.counted_from_rows(id) }

  has_settings =
    @criteria.depth == db.settings.closeness and @criteria.level == db.settings.inbreeding_level
  has_plants and has_crosses and has_counts and has_settings
}

// Refuses anyone who hasn't been let in.
pub fn Garden.new(db: State, user: User) -> Garden {
  claim if succeeds { user.role >= Role.curator.rank }
  claim if succeeds { result.mirrors(db) }

  // The screens go by the same flags as the changes and their rules do.
  claim if succeeds and db.flags() returns saved and Kinships(result.pedigree) returns kinships {
    every pair: Parents {
      if kinships.between(pair.seed, pair.pollen) returns inbreeding
          and result.flag(pair, inbreeding) returns shown
          and saved.of(pair) returns flag {
        shown == flag
      }
    }
  }

  viewer = access.viewer(user)
  plants = db.plants.all().to_map()
  pedigree = Pedigree.trace(db.parentage()) catch _ { panic("an invariant keeps it traceable") }
  founder_ids = pedigree.founders()
  var founders = List<Founder>()
  for i, id in founder_ids {
    invariant founders.map(founder => founder.id) == founder_ids[..i]

    hue = (first_hue + 360 * i / founder_ids.size) % 360
    founders.push(Founder { id, name: access.plant(db, id).name, hue })
  }

  Garden {
    viewer,
    plants,
    pedigree,
    founders,
    crosses: db.crosses_in(db.season),
    planned_counts: db.planned_counts(),
    criteria: Criteria(db.settings),
    names: db.names.all().to_map(),
  }
}

// The founders are spread around the color wheel, starting at red, so that each has one color on
// every screen.
const first_hue = 25

pub data Founder { key id: PlantId, name: Text, hue: Int }
pub data Share { founder: Founder?, percent: F64 }  // The unknown share has no founder.
pub data Named { key id: PlantId, name: Text }

pub Founder is fields.Fields

pub fn Garden.plant(self, id: PlantId) -> read Plant {
  @plants.get(id) else fail access.no_such_plant()
}

pub fn Garden.living(self) -> List<PlantId> {
  claim every id: PlantId { result.has(id) == (@plants.get(id)?.is_living == true) }
  claim result.all_distinct(id => id)

  @plants.filter((_, plant) => plant.is_living).keys()
}

pub fn Garden.named(self, id: PlantId) -> Named { Named { id, name: @plant(id).name } }

pub fn Garden.title(self, parents: Parents) -> Text {
  "{@plant(parents.seed).name} × {@plant(parents.pollen).name}"
}

pub fn Garden.person(self, id: Str) -> Text { @names.get(id) else "Someone who has left" }

// The founders that an ancestry has, with the largest share first, and then any unknown share.
pub fn Garden.shares(self, ancestry: Ancestry) -> List<Share> {
  var shares = @founders
    .filter(founder => ancestry.part(founder.id) > 0)
    .sorted_by(founder => -ancestry.part(founder.id))
    .map(founder => Share { founder, percent: ancestry.percent(founder.id) })
  if ancestry.unknown > 0 {
    shares.push(Share { founder: none, percent: ancestry.unknown_percent() })
  }

  shares
}

pub fn Garden.planned_count(self, id: PlantId) -> Int { @planned_counts.get(id) else 0 }

// Why a plant couldn't take another cross, after `more` had been added to its planned ones.
pub fn Garden.obstacle(self, id: PlantId, more: Int = 0) -> Text? {
  crosses.obstacle(@plant(id), @planned_count(id) + more)
}

pub fn Garden.flag(self, parents: Parents, inbreeding: Kinship) -> Flag? {
  claim (result is not none)
    == (@are_close(parents.seed, parents.pollen) or flags.reaches(inbreeding, @criteria.level))

  flags.of_pair(@pedigree.parentage, @criteria, parents, inbreeding)
}

pub spec fn Garden.flag_by_depth(self, parents: Parents) -> Flag? {
  claim (result is not none) == @are_close(parents.seed, parents.pollen)

  flags.by_depth(@pedigree.parentage, parents.seed, parents.pollen, @criteria.depth)
}

pub spec fn Garden.are_close(self, a: PlantId, b: PlantId) -> Bool {
  flags.are_close(@pedigree.parentage, a, b, @criteria.depth)
}

pub fn Garden.planned_pairs(self) -> List<Parents> {
  @crosses.values().filter(cross => cross.is_planned()).map(cross => cross.parents)
}

// Where the founders would stand if these were the planned crosses.
pub fn Garden.balance(self, pairs: [Parents]) -> Balance {
  claim result.planned.size == pairs.size
  claim 2 * result.planned.unknown == pairs.sum(pair => @pedigree.unknown_in_pair(pair))
  claim every founder: PlantId {
    2 * result.planned.part(founder) == pairs.sum(pair => @pedigree.in_pair(pair, founder))
  }

  claim every founder: PlantId {
    (result.living.part(founder) > 0) == @is_carried_by_the_living(founder)
  }

  // An even share is divided among these.
  claim result.surviving == @pedigree.founders().filter(founder => {
    @is_carried_by_the_living(founder) or result.planned.part(founder) > 0
  })

  living = Pool.of(@living().map(id => copy @pedigree.ancestry(id)))
  Balance(@pedigree.founders(), living, Pool.of(pairs.map(pair => @pedigree.offspring(pair))))
}

pub spec fn Garden.is_carried_by_the_living(self, founder: PlantId) -> Bool {
  any id, plant in @plants { plant.is_living and @pedigree.part(id, founder) > 0 }
}
