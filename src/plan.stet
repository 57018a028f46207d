// What this season's plan does for each founder.
import server/backend { User }
import ./garden { Founder, Garden }
import ./genetics/balance { Balance, Standing, effective_founders }
import ./records { Parents }
import ./state { State }

// Every founder's share of the offspring of some crosses.
pub data Chart { bars: List<Bar>, cross_count: Int, even_percent: F64, effective_founders: F64 }
pub data Bar { founder: Founder, percent: F64, standing: Standing }

pub fn Chart.new(garden: Garden, pairs: [Parents]) -> Chart {
  balance = garden.balance(pairs)
  Chart {
    bars: garden.founders.map(founder => Bar {
      founder,
      percent: balance.planned.percent(founder.id),
      standing: balance.standing(founder.id),
    }),
    cross_count: pairs.size,
    even_percent: balance.even_percent(),
    effective_founders: effective_founders(balance.planned),
  }
}

pub data Overview { planned: Chart, with_proposals: Chart }

export query overview(user: User, db: State) -> Overview {
  garden = Garden(db, user)
  planned = garden.planned_pairs()
  Overview {
    planned: Chart(garden, planned),
    with_proposals: Chart(garden, planned + proposals_that_fit(garden)),
  }
}

// The proposals that would enter the plan if each were agreed in turn, from the oldest.
fn proposals_that_fit(garden: Garden) -> List<Parents> {
  var fitting = List<Parents>()
  for _, cross in garden.crosses {
    if cross.stage is not :proposed { continue }
    has_room = cross.parents.both().all(id => {
      garden.obstacle(id, more: fitting.count(pair => pair.has(id))) is none
    })

    if has_room { fitting.push(cross.parents) }
  }

  fitting
}
