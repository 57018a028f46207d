// The season that's being planned, and those before it.
import calls { Edit, Seen }
import server/backend { Staff, User }
import ./access
import ./agreements
import ./garden { Garden }
import ./genetics/flags { Criteria }
import ./plan { Chart }
import ./records { Closeness, InbreedingLevel, PlantId, SeasonName, Settings, Species }
import ./state { State }

// The settings as the page has them.
pub data Choices {
  species: Species,
  season_name: SeasonName,
  closeness: Closeness,
  inbreeding_level: InbreedingLevel,
}

fn Choices.new(saved: Settings) -> Choices {
  Choices {
    species: saved.species,
    season_name: saved.season_name,
    closeness: saved.closeness,
    inbreeding_level: saved.inbreeding_level,
  }
}

export query settings(user: User, db: State) -> Choices {
  _ = access.viewer(user)
  Choices(db.settings)
}

export mutation change_settings(_: Staff, edit db: State, change: Edit<Choices>) -> Choices {
  Choices { species, season_name, closeness, inbreeding_level } = change.over(Choices(db.settings))
  chosen = Settings { species, season_name, closeness, inbreeding_level }
  may_change_flags = Criteria(chosen) != Criteria(db.settings)
  agreements.end_if_flagged_by(edit db, may_change_flags, it => { it.settings = chosen })
  Choices(db.settings)
}

// `ending` is the number of the season that they saw, so two presses can't end two seasons.
export mutation start_next(
  _: Staff,
  edit db: State,
  ending: Seen<Int>,
  name: SeasonName,
  keeps_limits: Bool,
) {
  ending.check_unchanged(db.season, message: "That season has already ended.")
  db.past_seasons.insert(db.season, db.settings.season_name)
  db.season += 1
  db.settings.season_name = name
  if keeps_limits { return }
  for id in db.plants.all().keys() {
    invariant every other: PlantId {
      db.plants.row(other).map(plant => (plant.is_living, plant.curator_id, plant.origin))
        == (old db).plants.row(other)
          .map(plant => (plant.is_living, plant.curator_id, plant.origin))
    }

    if db.planned_count(id) > 0 { panic("a new season has no crosses") }
    _ = db.plants.update(id, plant => { plant.limit = 0 })
  }
}

pub data Season { key number: Int, name: Text, chart: Chart, crosses: List<SeasonCross> }
pub data SeasonCross { title: Text, is_pollinated: Bool }

// From the first season to the current one. Their charts follow the studbook as it is today.
export query history(user: User, db: State) -> List<Season> {
  garden = Garden(db, user)
  var seasons = List<Season>()
  for number in 1..=db.season {
    planned = db.crosses_in(number).values().filter(cross => cross.is_planned())
    seasons.push(Season {
      number,
      name: db.past_seasons.get(number) else db.settings.season_name,
      chart: Chart(garden, planned.map(cross => cross.parents)),
      crosses: planned.map(cross => SeasonCross {
        title: garden.title(cross.parents),
        is_pollinated: cross.is_pollinated,
      }),
    })
  }

  seasons
}
