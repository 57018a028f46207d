// The rules that every change to the saved data has to follow. `State.rules` names each of them.
part of state

// Whoever is making a change.
type Caller { id: Text, is_let_in: Bool, is_geneticist: Bool }

fn Caller.new(tx: saved_state.Tx) -> Caller {
  Caller {
    id: tx.user_id,
    is_let_in: tx.role >= Role.curator.rank,
    is_geneticist: tx.role >= Role.geneticist.rank,
  }
}

fn sets_only_own_name(before: State, after: State, caller: Caller) -> Bool {
  caller.is_geneticist or after.names.all_changes(before.names, (id, _, _) => id == caller.id)
}

// A curator who is put back to waiting keeps their plants, so the other rules wouldn't stop them.
fn changes_only_if_let_in(before: State, after: State, caller: Caller) -> Bool {
  if caller.is_let_in { return true }
  after.plants.all_changes(before.plants, (_, _, _) => false)
    and after.crosses.all_changes(before.crosses, (_, _, _) => false)
}

// ## Plants

// All that a curator can change is their own plant's limit, and whether it's living.
fn keeps_studbook(before: State, after: State, caller: Caller) -> Bool {
  caller.is_geneticist or after.plants.all_changes(before.plants, (_, old_plant, new_plant) => {
    (some(was), some(plant)) = (old_plant, new_plant) else return false
    was.curator_id == caller.id
      and plant == Plant { ..was, limit: plant.limit, is_living: plant.is_living }
  })
}

fn keeps_wild_sites(before: State, after: State, caller: Caller) -> Bool {
  caller.is_geneticist or after.wild_sites.all_changes(before.wild_sites, (_, _, _) => false)
}

fn traces_to_founders(before: State, after: State) -> Bool {
  has_same_parentage = after.plants.all_changes(before.plants, (_, old_plant, new_plant) => {
    old_plant is some(was) and new_plant is some(plant) and was.origin == plant.origin
  })

  has_same_parentage or pedigree.flaw_in(after.parentage()) is none
}

// ## Crosses

fn State.curator_of(self, id: PlantId) -> Text? { @plants.get(id)?.curator_id }

// A geneticist may change any cross, but can't propose one for other people's plants.
fn changes_own_crosses(before: State, after: State, caller: Caller) -> Bool {
  after.crosses.all_changes(before.crosses, (_, was, new_cross) => {
    cross = new_cross else return true
    before.curator_of(cross.parents.seed) == caller.id
      or before.curator_of(cross.parents.pollen) == caller.id
      or (caller.is_geneticist and was is not none)
  })
}

fn agrees_for_own_plants(before: State, after: State, caller: Caller) -> Bool {
  for_seed = after.crosses.all_new_values(
    before.crosses,
    cross => (cross.parents.seed, cross.seed_agreed_by),
    ((plant, agreed_by)) => before.may_record(caller, plant, agreed_by),
  )

  for_pollen = after.crosses.all_new_values(
    before.crosses,
    cross => (cross.parents.pollen, cross.pollen_agreed_by),
    ((plant, agreed_by)) => before.may_record(caller, plant, agreed_by),
  )

  for_seed and for_pollen
}

fn State.may_record(self, caller: Caller, plant: PlantId, agreed_by: Text?) -> Bool {
  agreed_by is none or (agreed_by == caller.id and @curator_of(plant) == caller.id)
}

fn plans_only_agreed_crosses(before: State, after: State) -> Bool {
  after.crosses.all_changes(before.crosses, (_, was, new_cross) => {
    cross = entering_plan(was, new_cross) else return true
    after.is_agreed(cross.parents.seed, cross.seed_agreed_by)
      and after.is_agreed(cross.parents.pollen, cross.pollen_agreed_by)
  })
}

fn entering_plan(was: Cross?, cross: Cross?) -> Cross? {
  if cross?.stage == :planned and was?.stage != :planned { cross } else { none }
}

fn State.is_agreed(self, id: PlantId, agreed_by: Text?) -> Bool {
  @plants.get(id) is some(plant) and plant.is_living and agreed_by == plant.curator_id
}

fn plans_nothing_for_the_shut_out(before: State, after: State, accounts: members.Members) -> Bool {
  after.crosses.all_changes(before.crosses, (_, was, new_cross) => {
    cross = entering_plan(was, new_cross) else return true
    not (is_shut_out(accounts, cross.seed_agreed_by)
      or is_shut_out(accounts, cross.pollen_agreed_by))
  })
}

// This checks the code that calls `access.is_active`, so it doesn't call that. Nor is it quite the
// opposite, since someone with no account is neither active nor shut out. Only an invitation that
// was never accepted can be deleted, so such a person has agreed to nothing, and the rules have
// nothing to say about them. They still mustn't be given a plant.
pub fn is_shut_out(accounts: members.Members, person_id: Text?) -> Bool {
  id = person_id else return false
  accounts.get(id) is some(member) and (member.disabled or member.role < Role.curator.rank)
}

fn ends_agreements_at_handovers(before: State, after: State) -> Bool {
  after.plants.all_changes(before.plants, (id, old_plant, new_plant) => {
    (some(was), some(plant)) = (old_plant, new_plant) else return true
    plant.curator_id == was.curator_id or not after.has_open_agreement_for(id)
  })
}

fn State.has_open_agreement_for(self, id: PlantId) -> Bool {
  claim result == any key: Text {
    @crosses.row(key) is some(cross) and cross.season == @season and is_proposed_for(cross, id)
  }

  @crosses_in(@season).any((_, cross) => is_proposed_for(cross, id))
}

// Whether it's a proposal that someone has agreed to for this plant.
fn is_proposed_for(cross: Cross, id: PlantId) -> Bool {
  for_seed = cross.parents.seed == id and cross.seed_agreed_by is not none
  for_pollen = cross.parents.pollen == id and cross.pollen_agreed_by is not none
  cross.stage is :proposed and (for_seed or for_pollen)
}

fn ends_agreements_at_new_flags(before: State, after: State) -> Bool {
  has_same_parents = after.plants.all_changes(before.plants, (_, old_plant, new_plant) => {
    (some(was), some(plant)) = (old_plant, new_plant) else return true
    plant.origin == was.origin
  })

  has_same_settings = after.settings.closeness == before.settings.closeness
    and after.settings.inbreeding_level == before.settings.inbreeding_level
  if has_same_parents and has_same_settings { return true }
  (old_flags, new_flags) = (before.flags(), after.flags())
  after.crosses_in(after.season).all((_, cross) => {
    if cross.stage is not :proposed { return true }
    if cross.seed_agreed_by is none and cross.pollen_agreed_by is none { return true }
    flag = new_flags.of(cross.parents)
    flag is none or flag == old_flags.of(cross.parents)
  })
}

// A plant could go over its limit by gaining a cross, or by having the limit lowered.
fn stays_within_limits(before: State, after: State) -> Bool {
  new_crosses_fit = after.crosses.all_changes(before.crosses, (_, was, new_cross) => {
    cross = entering_plan(was, new_cross) else return true
    after.is_within_limit(cross.parents.seed) and after.is_within_limit(cross.parents.pollen)
  })

  new_limits_fit = after.plants.all_changes(before.plants, (id, old_plant, new_plant) => {
    (some(was), some(plant)) = (old_plant, new_plant) else return true
    plant.limit >= was.limit or after.is_within_limit(id)
  })

  new_crosses_fit and new_limits_fit
}

fn State.is_within_limit(self, id: PlantId) -> Bool {
  @planned_count(id) <= (@plants.get(id)?.limit else 0)
}

fn keeps_history(before: State, after: State) -> Bool {
  after.season >= before.season
    and after.crosses.all_changes(before.crosses, (_, old_cross, new_cross) => {
      cross = new_cross else return false
      was = old_cross else return cross.season == after.season
      was.season == after.season and cross.season == was.season and cross.parents == was.parents
    })
}

// A cross keeps both agreements when it leaves the plan, so they mustn't be able to bring it back.
fn moves_only_forward(before: State, after: State) -> Bool {
  after.crosses.all_changes(before.crosses, (_, old_cross, new_cross) => {
    was = old_cross else return true
    match was.stage {
      :proposed => true
      :planned => new_cross?.stage != :proposed
      :called_off(_) => false
    }
  })
}

fn keeps_records(before: State, after: State) -> Bool {
  after.crosses.all_changes(before.crosses, (_, old_cross, new_cross) => {
    (some(was), some(cross)) = (old_cross, new_cross) else return true
    has_same_agreements =
      cross.seed_agreed_by == was.seed_agreed_by and cross.pollen_agreed_by == was.pollen_agreed_by
    cross.note == was.note
      and cross.proposer_id == was.proposer_id
      and cross.proposed_at == was.proposed_at
      and (was.stage is :proposed or has_same_agreements)
  })
}

// Other rules keep both names from changing afterward.
fn names_only_the_caller(before: State, after: State, caller: Caller) -> Bool {
  after.crosses.all_changes(before.crosses, (_, was, new_cross) => {
    cross = new_cross else return true
    if was is none and cross.proposer_id != caller.id { return false }
    :called_off(ending) = cross.stage else return true
    ending.by == caller.id
  })
}

fn keeps_pollinated_crosses(before: State, after: State) -> Bool {
  after.crosses.all_changes(before.crosses, (_, was, cross) => {
    was?.is_pollinated != true or cross?.stage == :planned
  })
}

// This could be broken by a death, or by a change to a cross whose plant has already died.
fn leaves_nothing_pending_for_the_dead(before: State, after: State) -> Bool {
  pending_are_living = after.crosses.all_changes(before.crosses, (_, _, new_cross) => {
    cross = new_cross else return true
    not is_pending(cross)
      or (after.is_living(cross.parents.seed) and after.is_living(cross.parents.pollen))
  })

  deaths_leave_none = after.plants.all_changes(before.plants, (id, was, plant) => {
    has_just_died = was?.is_living == true and plant?.is_living == false
    not (has_just_died and after.has_pending_cross(id))
  })

  pending_are_living and deaths_leave_none
}

fn is_pending(cross: Cross) -> Bool {
  cross.stage is :proposed or (cross.stage is :planned and not cross.is_pollinated)
}

pub fn State.is_living(self, id: PlantId) -> Bool { @plants.get(id)?.is_living == true }

fn State.has_pending_cross(self, id: PlantId) -> Bool {
  claim result == any key: Text {
    @crosses.row(key) is some(cross)
      and cross.season == @season
      and (cross.parents.seed == id or cross.parents.pollen == id)
      and is_pending(cross)
  }

  @crosses_in(@season).any((_, cross) => cross.parents.has(id) and is_pending(cross))
}

fn crossed_plants_exist(before: State, after: State) -> Bool {
  after.crosses.all_new_values(
    before.crosses,
    cross => cross.parents,
    parents => {
      after.plants.has(parents.seed) and after.plants.has(parents.pollen)
    },
  )
    and after.plants.all_changes(before.plants, (id, _, plant) => {
      plant is not none or not after.was_ever_proposed(id)
    })
}

// ## Seasons

fn keeps_seasons(before: State, after: State, caller: Caller) -> Bool {
  is_unchanged = after.season == before.season
    and after.settings == before.settings
    and after.past_seasons.all_changes(before.past_seasons, (_, _, _) => false)
  caller.is_geneticist or is_unchanged
}
