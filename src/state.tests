// These tests break each rule on purpose. The mutations never do, so nothing else would notice if a
// rule were weakened or removed.
import ./records { Ending, Origin }

// Ann looks after plant 1, and Bo after plants 2 and 3. Gwen is the geneticist.
fn sample_state() -> State {
  var sample = State {}
  sample.plants.insert(1, Plant { name: "Ada", curator_id: "ann", limit: 1 })
  sample.plants.insert(2, Plant { name: "Bea", curator_id: "bo", limit: 1 })
  child = Plant { name: "P1", origin: :seedling(1, 2), curator_id: "bo", limit: 1 }
  sample.plants.insert(3, child)
  sample
}

// Returns the name of the rule that this edit breaks, if there is one.
fn broken_by(user_id: Str, before: State = sample_state(), make_edit: fn(edit State)) -> Text? {
  role: Role = match user_id {
    "gwen" => :geneticist
    "wes" => :waiting
    else => :curator
  }

  var after = copy before, tx = saved_state.fake_tx(user_id, Moment.epoch(), role.rank)
  make_edit(edit after)
  saved_state.run_rules(before, after, edit tx)
  tx.broken_rule.map(rule => "{rule.text()}")
}

fn State.change_plant(edit self, id: PlantId, change: fn(edit Plant)) {
  _ = @plants.update(id, change)
}

test "names" {
  expect broken_by(each("ann", "gwen"), db => db.names.put("ann", "Ann")) is none
  expect broken_by("bo", db => db.names.put("ann", "Ann"))
    == "only a geneticist sets someone else's name"
}

test "the studbook" {
  rule = "only a geneticist keeps the studbook"
  expect broken_by(each("ann", "gwen"), db => db.change_plant(1, it => { it.limit = 5 })) is none
  expect broken_by("bo", db => db.change_plant(1, it => { it.limit = 5 })) == rule
  expect broken_by("bo", db => db.change_plant(1, it => { it.curator_id = "bo" })) == rule
  expect broken_by("bo", db => db.change_plant(3, it => { it.origin = :founder })) == rule
  expect broken_by("bo", db => db.plants.remove(3)) == rule
  expect broken_by("bo", db => db.plants.put(4, Plant { name: "Cai", curator_id: "bo" })) == rule
}

test "the pedigree" {
  rule = "every plant traces back to founders"
  circle = each(Origin.seedling(3, 2), :cutting(3), :cutting(1))
  expect broken_by("gwen", db => db.plants.remove(3)) is none
  expect broken_by("gwen", db => db.plants.remove(1)) == rule
  expect broken_by("gwen", db => db.change_plant(1, it => { it.origin = circle })) == rule
}

// ## Crosses

// Ann has proposed to cross her plant with each of Bo's, though it can only bear one cross.
fn with_proposals() -> State {
  var db = sample_state()
  db.crosses.insert("first", proposal(1, 2))
  db.crosses.insert("second", Cross {
    ..proposal(3, 1),
    seed_agreed_by: none,
    pollen_agreed_by: "ann",
  })

  db
}

fn proposal(seed: PlantId, pollen: PlantId) -> Cross {
  parents = Parents { seed, pollen }
  Cross {
    season: 1,
    parents,
    proposer_id: "ann",
    proposed_at: Moment.epoch(),
    seed_agreed_by: "ann",
  }
}

fn State.change_cross(edit self, id: Str, change: fn(edit Cross)) {
  _ = @crosses.update(id, change)
}

fn State.force_into_plan(edit self, id: Str, for_seed: Text?, for_pollen: Text?) {
  @change_cross(id, it => {
    it = Cross { ..it, seed_agreed_by: for_seed, pollen_agreed_by: for_pollen, stage: :planned }
  })
}

test "agreement" {
  db = with_proposals()
  expect broken_by("bo", db, it => it.force_into_plan("first", "ann", "bo")) is none
  expect broken_by(
    each("ann", "gwen"),
    db,
    it => it.force_into_plan("first", "ann", each("ann", "bo")),
  ) == "nobody agrees for someone else's plant"
  expect broken_by("ann", db, it => it.force_into_plan("second", "bo", "ann"))
    == "nobody agrees for someone else's plant"
}

test "entering the plan" {
  rule = "a cross is only planned when the curators of two living plants agree"
  var db = with_proposals()
  expect broken_by("ann", db, it => it.force_into_plan("first", "ann", none)) == rule
  expect broken_by("ann", db, it => it.force_into_plan("second", none, "ann")) == rule
  db.change_plant(1, it => if each(true, false) {
    it.curator_id = "cy"
  } else {
    it.is_living = false
  })

  expect broken_by("bo", db, it => it.force_into_plan("first", "ann", "bo")) == rule
}

test "an agreement from someone who is disabled or waiting" {
  var tx = saved_state.fake_tx("bo", Moment.epoch(), Role.curator.rank)
  cy = members.add_account(edit tx, "cy@example.com", members.no_password(), database).id
  (role, is_disabled) = (each(Role.waiting, :curator), each(false, true))
  members.set_role(edit tx, cy, role.rank, members.allowed_by_app(), database)
  if is_disabled {
    members.disable(edit tx, cy, members.allowed_by_app(), database)
  }

  var before = sample_state()
  before.change_plant(1, it => { it.curator_id = cy })
  (agreed, for_seed, for_pollen) = each(
    (Cross { ..proposal(1, 2), seed_agreed_by: cy }, copy cy, Text("bo")),
    (Cross { ..proposal(2, 1), seed_agreed_by: none, pollen_agreed_by: cy }, Text("bo"), copy cy),
  )

  before.crosses.insert("first", agreed)
  var after = copy before
  after.force_into_plan("first", for_seed, for_pollen)
  saved_state.run_rules(before, after, edit tx)
  broken = tx.broken_rule.map(rule => "{rule.text()}")
  if role is :curator and not is_disabled {
    expect broken is none
  } else {
    expect broken == "a disabled or waiting person's agreement plans nothing"
  }
}

fn State.erase_agreements(edit self, id: Str) {
  @change_cross(id, it => {
    it = Cross { ..it, seed_agreed_by: none, pollen_agreed_by: none }
  })
}

test "a handover" {
  (one, other) = each(("first", "second"), ("second", "first"))
  var db = with_proposals()
  expect broken_by("gwen", db, it => it.change_plant(2, plant => { plant.curator_id = "cy" }))
    is none

  db.erase_agreements(one)
  expect broken_by("gwen", db, it => it.change_plant(1, plant => { plant.curator_id = "cy" }))
    == "an agreement ends when its plant goes to another curator"
  expect broken_by("gwen", db, it => {
    it.change_plant(1, plant => { plant.curator_id = "cy" })
    it.erase_agreements(other)
  }) is none
}

test "a new flag" {
  // Plant 3 is plant 1's offspring. It becomes the offspring of plant 4, and so its grandchild.
  rule = "an agreement ends when its pair gets a new flag"
  (of_first, of_fourth) = (Origin.seedling(1, 2), Origin.seedling(4, 2))
  var db = with_proposals()
  db.plants.insert(4, Plant { name: "P2", origin: of_first, curator_id: "bo" })
  expect broken_by("gwen", db, it => it.change_plant(3, plant => { plant.origin = :founder }))
    is none
  expect broken_by("gwen", db, it => it.change_plant(3, plant => { plant.origin = of_fourth }))
    == rule
  expect broken_by("gwen", db, it => {
    it.change_plant(3, plant => { plant.origin = of_fourth })
    it.erase_agreements("second")
  }) is none

  expect broken_by("gwen", db, it => it.change_plant(3, plant => { plant.origin = :cutting(1) }))
    == rule

  db.crosses.put("second", proposal(1, 3))
  db.change_plant(3, plant => { plant.origin = of_fourth })
  expect broken_by("gwen", db, it => { it.settings.closeness = each(1, 3) }) is none
  db.settings.closeness = 1
  expect broken_by("gwen", db, it => { it.settings.closeness = 2 }) == rule
}

test "a new flag for high inbreeding" {
  // Plant 3 is the offspring of plant 4, and so plant 1's grandchild. A depth of 1 doesn't flag it.
  rule = "an agreement ends when its pair gets a new flag"
  var db = with_proposals()
  db.plants.insert(4, Plant { name: "P2", origin: :seedling(1, 2), curator_id: "bo" })
  db.change_plant(3, plant => { plant.origin = :seedling(4, 2) })
  db.settings.closeness = 1
  expect broken_by("gwen", db, it => { it.settings.inbreeding_level = :one_in_4 }) is none
  expect broken_by("gwen", db, it => { it.settings.inbreeding_level = :one_in_8 }) == rule

  db.settings.inbreeding_level = :one_in_4
  expect broken_by("gwen", db, it => it.change_plant(3, plant => {
    plant.origin = :seedling(4, 4)
  })) == rule
}

test "limits" {
  rule = "no plant goes over its limit"
  var db = with_proposals()
  db.force_into_plan("first", "ann", "bo")
  expect broken_by("bo", db, it => it.force_into_plan("second", "bo", "ann")) == rule
  expect broken_by("gwen", db, it => it.change_plant(each(1, 2), plant => { plant.limit = 0 }))
    == rule

  db = with_proposals()
  db.force_into_plan("second", "bo", "ann")
  expect broken_by("bo", db, it => it.force_into_plan("first", "ann", "bo")) == rule
}

fn with_planned_cross() -> State {
  var db = with_proposals()
  db.force_into_plan("first", "ann", "bo")
  db
}

fn State.call_off(edit self, id: Str, by: Str) {
  @change_cross(id, it => {
    it = Cross { ..it, stage: :called_off(Ending { by, reason: "" }), is_pollinated: false }
  })
}

fn State.tick(edit self, id: Str, is_pollinated: Bool) {
  @change_cross(id, it => { it.is_pollinated = is_pollinated })
}

test "calling off" {
  rule = "a cross only leaves the plan by being called off, which is final"
  user = each("ann", "bo", "gwen")
  var db = with_planned_cross()
  expect broken_by(user, db, it => it.call_off(each("first", "second"), user)) is none
  expect broken_by(user, db, it => it.crosses.put("first", proposal(1, 2))) == rule

  db.call_off("first", "bo")
  expect broken_by(user, db, it => it.force_into_plan("first", "ann", "bo")) == rule
  expect broken_by(user, db, it => it.crosses.put("first", proposal(1, 2))) == rule
  expect broken_by(user, db, it => it.call_off("first", "ann")) == rule
  expect broken_by("ann", db, it => it.crosses.put("again", proposal(1, 2))) is none
}

test "a called-off cross's agreements can't be copied to a new one" {
  var db = with_planned_cross()
  planned = db.crosses.get("first") else panic("it was just planned")
  db.call_off("first", "bo")
  expect broken_by("ann", db, it => it.crosses.put("again", planned))
    == "nobody agrees for someone else's plant"
}

const record_rule =
  "a cross keeps its note, its proposer and its time, and who agreed once it's planned"

test "a cross's note, proposer and time" {
  (user, id, db) = (each("ann", "bo", "gwen"), each("first", "second"), with_planned_cross())
  later = Moment.epoch() + 1s
  expect broken_by(user, db, it => it.change_cross(id, cross => { cross.note = "No" }))
    == record_rule
  expect broken_by(user, db, it => it.change_cross(id, cross => { cross.proposer_id = "bo" }))
    == record_rule
  expect broken_by(user, db, it => it.change_cross(id, cross => { cross.proposed_at = later }))
    == record_rule
}

test "who agreed to a planned cross" {
  var db = with_planned_cross()
  db.change_plant(1, it => { it.curator_id = "bo" })
  expect broken_by("bo", db, it => it.force_into_plan("first", each("bo", none), "bo"))
    == record_rule
  expect broken_by("bo", db, it => {
    it.change_cross("first", cross => { cross.pollen_agreed_by = none })
    it.call_off("first", "bo")
  }) == record_rule
}

test "who proposed a cross or called it off" {
  rule = "nobody else is named as proposing a cross or calling it off"
  for_bo = Cross { ..proposal(1, 2), proposer_id: "bo" }
  expect broken_by("ann", it => it.crosses.put("new", for_bo)) == rule
  expect broken_by(
    each("bo", "gwen"),
    with_planned_cross(),
    it => it.call_off(each("first", "second"), "ann"),
  ) == rule
}

test "pollinated crosses" {
  user = each("ann", "bo", "gwen")
  var db = with_planned_cross()
  expect broken_by(user, db, it => it.tick("first", true)) is none
  db.tick("first", true)
  expect broken_by(user, db, it => it.tick("first", false)) is none
  expect broken_by(user, db, it => it.call_off("first", user))
    == "a pollinated cross stays in the plan"
}

const deaths_rule = "a dead plant is left with no proposal and no unpollinated cross"

fn State.mark_dead(edit self, id: PlantId) {
  @change_plant(id, it => { it.is_living = false })
}

test "a death" {
  var db = with_planned_cross()
  expect broken_by("gwen", db, it => it.mark_dead(each(1, 2, 3))) == deaths_rule

  last_season = State { ..with_planned_cross(), season: 2 }
  db.tick("first", true)
  db.call_off("second", "bo")
  expect broken_by("gwen", each(db, last_season), it => it.mark_dead(1)) is none
}

test "a dead plant's crosses" {
  var db = with_planned_cross()
  db.tick("first", true)
  db.call_off("second", "bo")
  db.mark_dead(each(1, 2))
  reverse = Cross { ..proposal(2, 1), proposer_id: "bo", seed_agreed_by: "bo" }
  expect broken_by("bo", db, it => it.tick("first", false)) == deaths_rule
  expect broken_by("bo", db, it => it.crosses.put("new", reverse)) == deaths_rule
}

test "other people's crosses" {
  rule = "only its curators or a geneticist change a cross"
  expect broken_by("cy", with_proposals(), db => db.change_cross("first", it => { it.note = "No" }))
    == rule
  expect broken_by("gwen", db => db.crosses.put("new", Cross {
    ..proposal(1, 2),
    seed_agreed_by: none,
  })) == rule
}

test "someone who is waiting" {
  rule = "nobody changes a plant or a cross until they're let in"
  var db = with_proposals()
  db.change_plant(2, it => { it.curator_id = "wes" })
  expect broken_by("wes", db, it => it.names.put("wes", "Wes")) is none
  expect broken_by("wes", db, it => it.change_plant(2, plant => { plant.limit = 5 })) == rule
  expect broken_by("wes", db, it => it.force_into_plan("first", "ann", "wes")) == rule
}

test "history" {
  rule = "a cross keeps its plants, and only changes in its own season"
  var db = with_proposals()
  expect broken_by("ann", db, it => it.crosses.put("first", proposal(1, 3))) == rule
  expect broken_by("ann", db, it => it.crosses.remove("first")) == rule
  expect broken_by("gwen", db, it => it.plants.remove(3)) == "a cross's plants are in the studbook"
  db.season = 2
  expect broken_by("bo", db, it => it.force_into_plan("first", "ann", "bo")) == rule
  expect broken_by("gwen", db, it => { it.season = 1 }) == rule
}

test "seasons" {
  rule = "only a geneticist changes the settings or the season"
  expect broken_by("gwen", db => { db.season = 2 }) is none
  expect broken_by("ann", db => { db.season = 2 }) == rule
  expect broken_by("ann", db => { db.settings.closeness = 1 }) == rule
  expect broken_by("ann", db => { db.settings.inbreeding_level = :one_in_8 }) == rule
  expect broken_by("ann", db => db.past_seasons.put(1, "2026")) == rule
}

test "wild sites" {
  site = Private("geneticists", WildSite { description: "A ledge" })
  expect broken_by("gwen", db => db.wild_sites.put(1, site)) is none
  expect broken_by("ann", db => db.wild_sites.put(1, site))
    == "only a geneticist changes a wild site"
}
