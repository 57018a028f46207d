// These tests break each rule on purpose. The mutations never do, so nothing else would notice if a
// rule were weakened or removed.
import ./records { Parents }

// Ann looks after plant 1, and Bo after plants 2 and 3. Gwen is the geneticist.
fn sample_state() -> State {
  var sample = State {}
  sample.plants.insert(1, Plant { name: "Ada", curator_id: "ann", limit: 1 })
  sample.plants.insert(2, Plant { name: "Bea", curator_id: "bo", limit: 1 })
  child = Plant { name: "P1", parents: Parents { seed: 1, pollen: 2 }, curator_id: "bo", limit: 1 }
  sample.plants.insert(3, child)
  sample
}

// Returns the name of the rule that this edit breaks, if there is one.
fn broken_by(user_id: Str, before: State = sample_state(), make_edit: fn(edit State)) -> Text? {
  role = if user_id == "gwen" { Role.geneticist } else { Role.curator }
  var after = copy before, tx = saved_state.fake_tx(user_id, Moment.epoch(), role.rank)
  make_edit(edit after)
  saved_state.run_rules(before, after, edit tx)
  tx.broken_rule.map(rule => "{rule.text()}")
}

fn State.change_plant(edit self, id: PlantId, change: fn(edit Plant)) {
  _ = @plants.update(id, change)
}

test "names" {
  expect broken_by(each("ann", "gwen"), db => db.names.put("ann", "Ann")) is none
  expect broken_by("bo", db => db.names.put("ann", "Ann"))
    == "only a geneticist sets someone else's name"
}

test "the studbook" {
  rule = "only a geneticist keeps the studbook"
  expect broken_by(each("ann", "gwen"), db => db.change_plant(1, it => { it.limit = 5 })) is none
  expect broken_by("bo", db => db.change_plant(1, it => { it.limit = 5 })) == rule
  expect broken_by("bo", db => db.change_plant(1, it => { it.curator_id = "bo" })) == rule
  expect broken_by("bo", db => db.change_plant(3, it => { it.parents = none })) == rule
  expect broken_by("bo", db => db.plants.remove(3)) == rule
  expect broken_by("bo", db => db.plants.put(4, Plant { name: "Cai", curator_id: "bo" })) == rule
}

test "the pedigree" {
  rule = "every plant traces back to founders"
  circle = Parents { seed: 3, pollen: 2 }
  expect broken_by("gwen", db => db.plants.remove(3)) is none
  expect broken_by("gwen", db => db.plants.remove(1)) == rule
  expect broken_by("gwen", db => db.change_plant(1, it => { it.parents = circle })) == rule
}
