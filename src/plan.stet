// What this season's plan does for each founder.
import server/backend { User }
import ./garden { Founder, Garden }
import ./genetics/ancestry { whole }
import ./genetics/balance { Balance, Standing, effective_founders }
import ./records { Parents, PlantId }
import ./state { State }

// Every founder's share of the offspring of some crosses, and the share that's unknown.
pub data Chart {
  bars: List<Bar>,
  unknown_percent: F64,
  cross_count: Int,
  even_percent: F64,
  effective_founders: F64,
}

pub data Bar { founder: Founder, percent: F64, standing: Standing }

pub fn Chart.new(garden: Garden, pairs: [Parents]) -> Chart {
  claim result.cross_count == pairs.size
  claim result.has_every_founder(garden)
  claim every bar in result.bars {
    bar.shows(pairs.sum(pair => garden.pedigree.in_pair(pair, bar.founder.id)), pairs.size)
  }

  claim result.shows_unknown(pairs.sum(pair => garden.pedigree.unknown_in_pair(pair)))

  // Nobody is told to give up on a founder that could still be saved, or to save one that's gone.
  claim every bar in result.bars {
    is_carried = garden.is_carried_by_the_living(bar.founder.id)
    if is_carried { bar.standing is not :lost } else { bar.standing is not :missing }
  }

  balance = garden.balance(pairs)
  Chart {
    bars: garden.founders.map(founder => Bar {
      founder,
      percent: balance.planned.percent(founder.id),
      standing: balance.standing(founder.id),
    }),
    unknown_percent: balance.planned.unknown_percent(),
    cross_count: pairs.size,
    even_percent: balance.even_percent(),
    effective_founders: effective_founders(balance.planned),
  }
}

// Each plant that's recorded as a founder has one bar, and there are no others.
spec fn Chart.has_every_founder(self, garden: Garden) -> Bool {
  @bars.all_distinct(bar => bar.founder.id) and every id: PlantId {
    @bars.any(bar => bar.founder.id == id)
      == (garden.pedigree.parentage.origins.get(id) is some(:founder))
  }
}

// `in_parents` is the founder's parts in both plants of each of the crosses, added up.
spec fn Bar.shows(self, in_parents: Int, cross_count: Int) -> Bool {
  percent = 100.0 * F64(in_parents / 2) / F64(whole) / F64(cross_count)
  identical(@percent, if cross_count == 0 { 0.0 } else { percent })
    and (@standing is :lost | :missing) == (in_parents == 0)
}

spec fn Chart.shows_unknown(self, in_parents: Int) -> Bool {
  percent = 100.0 * F64(in_parents / 2) / F64(whole) / F64(@cross_count)
  identical(@unknown_percent, if @cross_count == 0 { 0.0 } else { percent })
}

// Whether it charts the garden's planned crosses, each counted once, and no others.
spec fn Chart.is_of_plan(self, garden: Garden) -> Bool {
  planned = garden.crosses.values().filter(cross => cross.stage is :planned)
  unknown = planned.sum(cross => garden.pedigree.unknown_in_pair(cross.parents))
  @cross_count == planned.size
    and @has_every_founder(garden)
    and @shows_unknown(unknown)
    and every bar in @bars {
      in_parents = planned.sum(cross => garden.pedigree.in_pair(cross.parents, bar.founder.id))
      bar.shows(in_parents, planned.size)
    }
}

pub data Overview { planned: Chart, with_proposals: Chart, has_plants: Bool }

export query overview(user: User, db: State) -> Overview {
  claim if succeeds {
    any Garden.new(_, _) returned garden {
      garden.mirrors(db) and result.planned.is_of_plan(garden)
    }
  }

  garden = Garden(db, user)
  planned = garden.planned_pairs()
  chart = Chart(garden, planned)
  spec crosses = garden.crosses.values().filter(cross => cross.stage is :planned)
  prove planned == crosses.map(cross => cross.parents)
  prove crosses.sum(cross => garden.pedigree.unknown_in_pair(cross.parents))
    == planned.sum(pair => garden.pedigree.unknown_in_pair(pair))
  prove every founder: PlantId {
    crosses.sum(cross => garden.pedigree.in_pair(cross.parents, founder))
      == planned.sum(pair => garden.pedigree.in_pair(pair, founder))
  }

  Overview {
    planned: chart,
    with_proposals: Chart(garden, planned + proposals_that_fit(garden)),
    has_plants: not garden.plants.is_empty(),
  }
}

// The proposals that would enter the plan if each were agreed in turn, from the oldest.
fn proposals_that_fit(garden: Garden) -> List<Parents> {
  var fitting = List<Parents>()
  for _, cross in garden.crosses {
    if cross.stage is not :proposed { continue }
    has_room = cross.parents.both().all(id => {
      garden.obstacle(id, more: fitting.count(pair => pair.has(id))) is none
    })

    if has_room { fitting.push(cross.parents) }
  }

  fitting
}
