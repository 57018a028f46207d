// The rules that every change to the saved data has to follow. `State.rules` names each of them.
part of state

// Whoever is making a change.
type Caller { id: Text, is_geneticist: Bool }

fn Caller.new(tx: saved_state.Tx) -> Caller {
  Caller { id: tx.user_id, is_geneticist: tx.role >= Role.geneticist.rank }
}

fn sets_only_own_name(before: State, after: State, caller: Caller) -> Bool {
  caller.is_geneticist or after.names.all_changes(before.names, (id, _, _) => id == caller.id)
}

// ## Plants

// All that a curator can change is their own plant's limit, and whether it's living.
fn keeps_studbook(before: State, after: State, caller: Caller) -> Bool {
  caller.is_geneticist or after.plants.all_changes(before.plants, (_, old_plant, new_plant) => {
    (some(was), some(plant)) = (old_plant, new_plant) else return false
    was.curator_id == caller.id
      and plant == Plant { ..was, limit: plant.limit, is_living: plant.is_living }
  })
}

fn traces_to_founders(before: State, after: State) -> Bool {
  has_same_parentage = after.plants.all_changes(before.plants, (_, old_plant, new_plant) => {
    old_plant is some(was) and new_plant is some(plant) and was.parents == plant.parents
  })

  has_same_parentage or pedigree.flaw_in(after.parentage()) is none
}
