// What the server saves, and the rules that it follows. Rows are held in memory, and each change is
// synced to a log on disk before the reply is sent.
part rules

import unicode
import server/members
import server/private_rows { Private }
import server/saved_state
import server/store
import ./genetics/flags { Criteria, Flags }
import ./genetics/parentage { Parentage }
import ./genetics/pedigree
import ./records { Cross, Parents, Plant, PlantId, SeasonName, Settings, UserName, WildSite }
import ./roles { Role }

pub type State {
  // By user id. Show these to others, and not email addresses.
  pub names: store.Table<Text, UserName> = store.Table(),
  pub plants: store.Table<PlantId, Plant, store.InMemory, PlantIndexes> = store.Table(),
  last_plant_id: PlantId = 0,
  pub wild_sites: store.Table<PlantId, Private<WildSite>> = store.Table(),
  pub crosses: store.Table<Text, Cross, store.InMemory, CrossIndexes> = store.Table(),
  pub season: Int = 1,  // The number of the season that's being planned.
  pub past_seasons: store.Table<Int, SeasonName> = store.Table(),
  pub settings: Settings = Settings {},
}

pub State is store.Tables

pub data PlantIndexes { name: store.Index<Text> }

pub PlantIndexes is store.Indexes<PlantId, Plant> {
  fn add_keys(edit self, _id: PlantId, plant: Plant) {
    @name.add_unique(unicode.name_key(plant.name))
  }
}

pub fn State.plant_named(self, name: Str) -> PlantId? {
  @plants.find(it => it.name, unicode.name_key(name))?.0
}

pub fn State.parentage(self) -> Parentage {
  claim every id: PlantId {
    result.origins.get(id) == @plants.row(id).map(plant => plant.origin)
  }

  Parentage(Map.of(@plants.all().to_list(), ((id, plant)) => (id, plant.origin)))
}

// This is slow while a level is chosen, since it works out every plant's inbreeding.
pub fn State.flags(self) -> Flags { Flags(@parentage(), Criteria(@settings)) }

pub fn State.new_plant_id(edit self) -> PlantId {
  @last_plant_id += 1
  @last_plant_id
}

pub data CrossIndexes {
  season: store.Index<Int>,
  plant: store.Index<PlantId>,
  planned: store.Index<(Int, PlantId)>,             // By season and plant.
  open_pair: store.Index<(Int, PlantId, PlantId)>,  // By season, seed parent and pollen parent.
}

pub CrossIndexes is store.Indexes<Text, Cross> {
  fn add_keys(edit self, _id: Text, cross: Cross) {
    Parents { seed, pollen } = cross.parents
    @season.add(cross.season)
    @plant.add(seed)
    @plant.add(pollen)
    if not cross.is_called_off() { @open_pair.add_unique((cross.season, seed, pollen)) }
    if cross.is_planned() {
      @planned.add((cross.season, seed))
      @planned.add((cross.season, pollen))
    }
  }
}

pub fn State.crosses_in(self, season: Int) -> Map<Text, Cross> {
  claim every id: Text {
    result.get(id) == if @crosses.row(id)?.season == season { @crosses.row(id) } else { none }
  }

  @crosses.all_with_key(it => it.season, season).to_map()
}

// The number of this season's planned crosses that a plant is in, as either parent.
pub fn State.planned_count(self, id: PlantId) -> Int {
  claim result == @counted_from_rows(id)

  @crosses.count_by(it => it.planned, (@season, id))
}

pub fn State.planned_counts(self) -> Map<PlantId, Int> {
  claim every id: PlantId {
    if @plants.row(id) is not none { (result.get(id) else 0) == @counted_from_rows(id) }
  }

  ids = @plants.all().keys()
  var counts = Map<PlantId, Int>()
  for done, id in ids {
    invariant every other in ids[..done] { (counts.get(other) else 0) == @counted_from_rows(other) }

    counts[id] = @planned_count(id)
  }

  counts
}

// This reads the rows themselves, so it doesn't share a mistake in the index.
pub spec fn State.counted_from_rows(self, id: PlantId) -> Int {
  planned = @crosses.contents().filter((_, cross) => {
    cross.season == @season
      and cross.stage is :planned
      and (cross.parents.seed == id or cross.parents.pollen == id)
  })

  min(planned.size(), 1 << 50)  // The store stops counting there.
}

pub fn State.has_open_cross(self, parents: Parents) -> Bool {
  @crosses.count_by(it => it.open_pair, (@season, parents.seed, parents.pollen)) > 0
}

pub fn State.was_ever_proposed(self, id: PlantId) -> Bool {
  @crosses.count_by(it => it.plant, id) > 0
}

pub const database = saved_state.Database<State>.new()

// Users sign in with an email address that they've shown is theirs. Their session is in a cookie.
pub const store_options: saved_state.Options = saved_state.Options {
  members: members.Options {
    token_transport: :cookie,
    names: :confirmed_emails,
    // This lets one geneticist remove another who has left.
    top_role: Role.geneticist.rank,
  },
}

pub State is saved_state.Stored {
  keeps_members = true
  keeps_jobs = true
  staff_role = Role.geneticist.rank  // The lowest rank for an export that takes `Staff`.

  // This runs after every change, whichever mutation, job or sign-up made it. If a rule is broken,
  // nothing is saved. A `proved require` has the prover show that no mutation can break that rule.
  fn rules(before: State, after: State, edit tx: saved_state.Tx) {
    // A new table won't compile until it's listed here, which is a reminder to give it a rule.
    State {
      names: _,
      plants: _,
      last_plant_id: _,
      wild_sites: _,
      crosses: _,
      season: _,
      past_seasons: _,
      settings: _,
    } = after

    caller = Caller(tx)

    tx.guard_rule(
      "only a geneticist sets someone else's name",
      sets_only_own_name(before, after, caller),
    )

    kept_out = tx.keeps_rule(
      "nobody changes a plant or a cross until they're let in",
      changes_only_if_let_in(before, after, caller),
    )
    proved require kept_out

    kept_studbook =
      tx.keeps_rule("only a geneticist keeps the studbook", keeps_studbook(before, after, caller))
    proved require kept_studbook

    kept_sites = tx.keeps_rule(
      "only a geneticist changes a wild site",
      keeps_wild_sites(before, after, caller),
    )
    proved require kept_sites

    kept_own_crosses = tx.keeps_rule(
      "only its curators or a geneticist change a cross",
      changes_own_crosses(before, after, caller),
    )
    proved require kept_own_crosses

    kept_own_agreements = tx.keeps_rule(
      "nobody agrees for someone else's plant",
      agrees_for_own_plants(before, after, caller),
    )
    proved require kept_own_agreements

    kept_both_agree = tx.keeps_rule(
      "a cross is only planned when the curators of two living plants agree",
      plans_only_agreed_crosses(before, after),
    )
    proved require kept_both_agree

    kept_shut_out = tx.keeps_rule(
      "a disabled or waiting person's agreement plans nothing",
      plans_nothing_for_the_shut_out(before, after, tx.members),
    )
    proved require kept_shut_out

    kept_handovers = tx.keeps_rule(
      "an agreement ends when its plant goes to another curator",
      ends_agreements_at_handovers(before, after),
    )
    proved require kept_handovers

    kept_flags = tx.keeps_rule(
      "an agreement ends when its pair gets a new flag",
      ends_agreements_at_new_flags(before, after),
    )
    proved require kept_flags

    kept_limits = tx.keeps_rule("no plant goes over its limit", stays_within_limits(before, after))
    proved require kept_limits

    kept_history = tx.keeps_rule(
      "a cross keeps its plants, and only changes in its own season",
      keeps_history(before, after),
    )
    proved require kept_history

    kept_stages = tx.keeps_rule(
      "a cross only leaves the plan by being called off, which is final",
      moves_only_forward(before, after),
    )
    proved require kept_stages

    kept_records = tx.keeps_rule(
      "a cross keeps its note, its proposer and its time, and who agreed once it's planned",
      keeps_records(before, after),
    )
    proved require kept_records

    kept_true_names = tx.keeps_rule(
      "nobody else is named as proposing a cross or calling it off",
      names_only_the_caller(before, after, caller),
    )
    proved require kept_true_names

    kept_pollinated =
      tx.keeps_rule("a pollinated cross stays in the plan", keeps_pollinated_crosses(before, after))
    proved require kept_pollinated

    kept_deaths = tx.keeps_rule(
      "a dead plant is left with no proposal and no unpollinated cross",
      leaves_nothing_pending_for_the_dead(before, after),
    )
    proved require kept_deaths

    kept_seasons = tx.keeps_rule(
      "only a geneticist changes the settings or the season",
      keeps_seasons(before, after, caller),
    )
    proved require kept_seasons
  }

  // These are also tested on all the saved rows when a new release starts.
  fn invariants(before: State, after: State, edit checks: saved_state.Checks) {
    checks.guard_rule("every plant traces back to founders", traces_to_founders(before, after))

    kept_crossed_plants =
      checks.keeps_rule("a cross's plants are in the studbook", crossed_plants_exist(before, after))
    proved require kept_crossed_plants
  }
}
