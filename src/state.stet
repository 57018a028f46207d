// What the server saves, and the rules that it follows. Rows are held in memory, and each change is
// synced to a log on disk before the reply is sent.
part rules

import unicode
import server/members
import server/saved_state
import server/store
import ./genetics/pedigree { Parentage }
import ./records { Plant, PlantId, UserName }
import ./roles { Role }

pub type State {
  // By user id. Show these to others, and not email addresses.
  pub names: store.Table<Text, UserName> = store.Table(),
  pub plants: store.Table<PlantId, Plant, store.InMemory, PlantIndexes> = store.Table(),
  last_plant_id: PlantId = 0,
}

pub State is store.Tables

pub data PlantIndexes { name: store.Index<Text> }

pub PlantIndexes is store.Indexes<PlantId, Plant> {
  fn add_keys(edit self, _id: PlantId, plant: Plant) {
    @name.add_unique(unicode.name_key(plant.name))
  }
}

pub fn State.plant_named(self, name: Str) -> PlantId? {
  @plants.find(it => it.name, unicode.name_key(name))?.0
}

pub fn State.parentage(self) -> Parentage {
  Map.of(@plants.all().to_list(), ((id, plant)) => (id, plant.parents))
}

pub fn State.new_plant_id(edit self) -> PlantId {
  @last_plant_id += 1
  @last_plant_id
}

pub const database = saved_state.Database<State>.new()

// Users sign in with an email address that they've shown is theirs. Their session is in a cookie.
pub const store_options: saved_state.Options = saved_state.Options {
  members: members.Options {
    token_transport: :cookie,
    names: :confirmed_emails,
    // This lets one geneticist remove another who has left.
    top_role: Role.geneticist.rank,
  },
}

pub State is saved_state.Stored {
  keeps_members = true
  keeps_jobs = true
  staff_role = Role.geneticist.rank  // The lowest rank for an export that takes `Staff`.

  // This runs after every change, whichever mutation, job or sign-up made it. If a rule is broken,
  // nothing is saved. A `proved require` has the prover show that no mutation can break that rule.
  fn rules(before: State, after: State, edit tx: saved_state.Tx) {
    // A new table won't compile until it's listed here, which is a reminder to give it a rule.
    State { names: _, plants: _, last_plant_id: _ } = after
    caller = Caller(tx)

    tx.guard_rule(
      "only a geneticist sets someone else's name",
      sets_only_own_name(before, after, caller),
    )

    kept_studbook =
      tx.keeps_rule("only a geneticist keeps the studbook", keeps_studbook(before, after, caller))
    proved require kept_studbook
  }

  // These are also tested on all the saved rows when a new release starts.
  fn invariants(before: State, after: State, edit checks: saved_state.Checks) {
    checks.guard_rule("every plant traces back to founders", traces_to_founders(before, after))
  }
}
