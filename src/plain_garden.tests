// A slow, plain model of the garden, written from NOTES.md. It calls none of the server's code.
import ./genetics/flags { Flag, flag_by_paths }
import ./records { Depth, InbreedingLevel, Limit, Origin, PlantId }

// The small family's plants, by their ids.
pub const ada = 1
pub const bea = 2
pub const cai = 3
pub const dov = 4
pub const p1 = 5
pub const p2 = 6
pub const q = 7

pub type Person = ann | bo | geneticist
pub type Progress = proposed | planned | pollinated | called_off

pub data PlainPlant {
  id: PlantId,
  origin: Origin = :founder,
  curator: Person,
  limit: Limit = 3,
  is_living: Bool = true,
}

// Each agreement is one person's, for one plant.
pub data PlainCross {
  season: Int,
  seed: PlantId,
  pollen: PlantId,
  agreements: List<(PlantId, Person)> = [],
  progress: Progress = :proposed,
}

pub fn PlainCross.plants(self) -> List<PlantId> { [@seed, @pollen] }
pub fn PlainCross.is_in_plan(self) -> Bool { @progress is :planned | :pollinated }

pub data PlainGarden {
  plants: List<PlainPlant>,
  crosses: List<PlainCross> = [],
  season: Int = 1,
  depth: Int = 2,
  level: InbreedingLevel = :off,
  disabled: List<Person> = [],
  waiting: List<Person> = [],
}

pub fn PlainGarden.is_out(self, who: Person) -> Bool { @disabled.has(who) or @waiting.has(who) }

// The same collection as test_garden's.
pub fn PlainGarden.small_family() -> PlainGarden {
  PlainGarden {
    plants: [
      PlainPlant { id: 1, curator: :ann },
      PlainPlant { id: 2, curator: :ann },
      PlainPlant { id: 3, curator: :bo },
      PlainPlant { id: 4, curator: :bo },
      PlainPlant { id: 5, origin: :seedling(ada, bea), curator: :ann },
      PlainPlant { id: 6, origin: :seedling(ada, bea), curator: :bo },
      PlainPlant { id: 7, origin: :seedling(p1, cai), curator: :ann },
    ],
  }
}

pub fn PlainGarden.plant(self, id: PlantId) -> PlainPlant { @plants[id - 1] }

pub fn PlainGarden.crosses_in(self, season: Int) -> List<PlainCross> {
  @crosses.filter(cross => cross.season == season)
}

pub fn PlainGarden.plan(self) -> List<PlainCross> {
  @crosses_in(@season).filter(cross => cross.is_in_plan())
}

pub fn places_taken(plan: [PlainCross], id: PlantId) -> Int {
  plan.count(cross => cross.plants().has(id))
}

pub fn PlainGarden.has_room(self, plan: [PlainCross], id: PlantId) -> Bool {
  @plant(id).is_living and places_taken(plan, id) < @plant(id).limit
}

pub fn PlainGarden.flag(self, a: PlantId, b: PlantId) -> Flag? {
  origins = Map.of(@plants, plant => (plant.id, plant.origin))
  if flag_by_paths(origins, a, b, @depth) is some(flag) { return flag }
  if @level is :off or 100.0 * @kinship(a, b) < percent_of(@level) { return none }
  Flag { relation: :high_inbreeding, ancestors: [] }
}

table percent_of(level: InbreedingLevel) -> F64 {
  :off       => 0.0
  :one_in_32 => 3.125
  :one_in_16 => 6.25
  :one_in_8  => 12.5
  :one_in_4  => 25.0
}

// The chance that a gene from each plant is a copy of the same ancestor's.
pub fn PlainGarden.kinship(self, first: PlantId?, second: PlantId?) -> F64 {
  (some(a), some(b)) = (first, second) else return 0.0
  if a != b and @descends_from(b, a) { return @kinship(b, a) }
  match @plant(a).origin {
    :cutting(source) => @kinship(source, if a == b { source } else { b })
    :founder => if a == b { 0.5 } else { 0.0 }
    :seedling(seed, pollen) if a == b => (1.0 + @kinship(seed, pollen)) / 2.0
    :seedling(seed, pollen) => (@kinship(seed, b) + @kinship(pollen, b)) / 2.0
  }
}

// ## Shares

// A small pedigree's shares are sums of a few halvings, so these floats are exact.
pub fn PlainGarden.share(self, plant: PlantId?, founder: PlantId) -> F64 {
  id = plant else return 0.0  // An unknown parent has nothing of any founder.
  match @plant(id).origin {
    :founder => if id == founder { 1.0 } else { 0.0 }
    :seedling(seed, pollen) => (@share(seed, founder) + @share(pollen, founder)) / 2.0
    :cutting(source) => @share(source, founder)
  }
}

pub fn PlainGarden.founders(self) -> List<PlantId> {
  @plants.filter(plant => plant.origin is :founder).map(plant => plant.id)
}

// How many whole plants' worth of a founder there are among the living.
pub fn PlainGarden.in_living(self, founder: PlantId) -> F64 {
  @plants.filter(plant => plant.is_living).sum(plant => @share(plant.id, founder))
}

// How many whole crosses' worth of a founder there are in a plan.
pub fn PlainGarden.in_plan(self, plan: [PlainCross], founder: PlantId) -> F64 {
  plan.sum(cross => @share(cross.seed, founder) + @share(cross.pollen, founder)) / 2.0
}

pub fn PlainGarden.surviving_count(self, plan: [PlainCross]) -> F64 {
  F64(@founders().count(founder => @in_living(founder) + @in_plan(plan, founder) > 0.0))
}

// How many whole crosses' worth of a plan come from founders.
pub fn PlainGarden.known(self, plan: [PlainCross]) -> F64 {
  @founders().sum(founder => @in_plan(plan, founder))
}

// The percentage of a plan that's divided into even shares.
pub fn PlainGarden.percent_to_divide(self, plan: [PlainCross]) -> F64 {
  if @known(plan) == 0.0 { 100.0 } else { 100.0 * @known(plan) / F64(plan.size) }
}

// A founder's share of a plan, as a multiple of an even share.
pub fn PlainGarden.even_shares(self, plan: [PlainCross], founder: PlantId) -> F64 {
  ratio(@in_plan(plan, founder) * @surviving_count(plan), @known(plan))
}

pub fn PlainGarden.effective_founders(self, plan: [PlainCross]) -> F64 {
  shares = @founders().map(founder => ratio(@in_plan(plan, founder), F64(plan.size)))
  ratio(shares.sum() * shares.sum(), shares.sum(share => share * share))
}

// The screens show 0 where there's nothing to divide among.
pub fn ratio(part: F64, total: F64) -> F64 {
  if total == 0.0 { 0.0 } else { part / total }
}

pub fn is_near(a: F64, b: F64) -> Bool { (a - b).abs() < 1e-9 }

// ## Steps

pub type AnyPlant = Int where ada <= it <= q
pub type AnyOrigin = founder | seedling(AnyPlant?, AnyPlant?) | cutting(AnyPlant)
pub type SmallLimit = Int where 0 <= it <= 3

// Picks a cross of any season, counting back from the newest.
pub type Recent = Int where 0 <= it <= 5

pub type Step =
  | propose(AnyPlant, AnyPlant)
  | agree(Recent)
  | call_off(Recent)
  | tick(Recent, Bool)
  | set_limit(AnyPlant, SmallLimit)
  | mark_dead(AnyPlant)
  | mark_living(AnyPlant)
  | give(AnyPlant, Person)
  | correct(AnyPlant, AnyOrigin)
  | set_depth(Depth)
  | set_level(InbreedingLevel)
  | start_season(keeps_limits: Bool)
  | set_disabled(Person, Bool)
  | set_waiting(Person, Bool)

pub type Refusal = signed_out | forbidden | invalid

pub fn PlainGarden.position(self, recent: Recent) -> Int {
  @crosses.size - 1 - recent % @crosses.size
}

// A step that's refused changes nothing.
pub fn PlainGarden.apply(edit self, who: Person, step: Step) {
  if @disabled.has(who) { fail Refusal.signed_out }
  check_allowed(not @waiting.has(who))
  old_flags = @crosses.map(cross => @flag(cross.seed, cross.pollen))
  @take_step(who, step)
  for i, old_flag in old_flags {
    cross = copy @crosses[i]
    if cross.season != @season or cross.progress is not :proposed { continue }
    flag = @flag(cross.seed, cross.pollen)
    is_newly_flagged = flag is not none and flag != old_flag
    @crosses[i].agreements = cross.agreements.filter(((id, person)) => {
      @plant(id).curator == person and not @is_out(person) and not is_newly_flagged
    })
  }
}

fn PlainGarden.take_step(edit self, who: Person, step: Step) {
  match step {
    :propose(seed, pollen) => {
      @check_looks_after(who, [seed, pollen])
      is_repeat = @crosses_in(@season).any(cross => {
        cross.seed == seed and cross.pollen == pollen and cross.progress is not :called_off
      })

      check_valid(seed != pollen and not is_repeat)
      @crosses.push(@agreed(PlainCross { season: @season, seed, pollen }, who))
    }
    :agree(recent) => {
      cross = @open_cross(who, recent)
      @check_looks_after(who, cross.plants())
      if cross.progress is :proposed { @crosses[@position(recent)] = @agreed(cross, who) }
    }
    :call_off(recent) => {
      check_valid(@open_cross(who, recent).progress is not :pollinated)
      @crosses[@position(recent)].progress = :called_off
    }
    :tick(recent, is_ticked) => {
      cross = @open_cross(who, recent)
      check_valid(cross.is_in_plan())
      check_valid(is_ticked or cross.plants().all(id => @plant(id).is_living))
      @crosses[@position(recent)].progress = if is_ticked { :pollinated } else { :planned }
    }
    :set_limit(id, limit) => {
      @check_may_tend(who, [id])
      check_valid(places_taken(@plan(), id) <= limit)
      @plants[id - 1].limit = limit
    }
    :mark_dead(id) => {
      @check_may_tend(who, [id])
      @plants[id - 1].is_living = false
      for edit cross in @crosses {
        if cross.season == @season
            and cross.plants().has(id)
            and cross.progress is not :pollinated {
          cross.progress = :called_off
        }
      }
    }
    :mark_living(id) => {
      @check_may_tend(who, [id])
      @plants[id - 1].is_living = true
    }
    :give(id, curator) => {
      check_allowed(who is :geneticist)
      check_valid(curator == @plant(id).curator or not @is_out(curator))
      @plants[id - 1].curator = curator
    }
    :correct(id, recorded) => {
      check_allowed(who is :geneticist)
      @plants[id - 1].origin = match recorded {
        :founder => :founder
        :seedling(seed, pollen) => {
          check_valid(not @descends_from(seed, id) and not @descends_from(pollen, id))
          :seedling(seed.map(it => Int(it)), pollen.map(it => Int(it)))
        }
        :cutting(source) => {
          check_valid(not @descends_from(source, id))
          :cutting(source)
        }
      }
    }
    :set_depth(depth) => {
      check_allowed(who is :geneticist)
      @depth = depth
    }
    :set_level(level) => {
      check_allowed(who is :geneticist)
      @level = level
    }
    :start_season(keeps_limits) => {
      check_allowed(who is :geneticist)
      @season += 1
      if not keeps_limits {
        for edit plant in @plants { plant.limit = 0 }
      }
    }
    :set_disabled(person, is_disabled) => {
      check_allowed(who is :geneticist and person != who)
      if is_disabled { @disabled.push(person) } else { @disabled.retain(it => it != person) }
    }
    :set_waiting(person, is_waiting) => {
      check_allowed(who is :geneticist and person != who)
      if is_waiting { @waiting.push(person) } else { @waiting.retain(it => it != person) }
    }
  }
}

fn PlainGarden.descends_from(self, plant: PlantId?, ancestor: PlantId) -> Bool {
  id = plant else return false
  if id == ancestor { return true }
  if @plant(id).origin is :cutting(source) { return @descends_from(source, ancestor) }
  :seedling(seed, pollen) = @plant(id).origin else return false
  @descends_from(seed, ancestor) or @descends_from(pollen, ancestor)
}

fn PlainGarden.agreed(self, take cross: PlainCross, who: Person) -> PlainCross {
  check_valid(cross.plants().all(id => @has_room(@plan(), id)))
  cross.agreements.extend(cross.plants().map(id => (id, who)))
  cross.agreements.retain(((id, person)) => @plant(id).curator == person)
  if @awaited(cross).is_empty() { cross.progress = :planned }
  cross
}

pub fn PlainGarden.awaited(self, cross: PlainCross) -> List<Person> {
  cross.plants()
    .filter(id => not cross.agreements.has((id, @plant(id).curator)))
    .map(id => @plant(id).curator)
}

fn PlainGarden.open_cross(self, who: Person, recent: Recent) -> PlainCross {
  cross = @crosses[@position(recent)]
  @check_may_tend(who, cross.plants())
  check_valid(cross.season == @season and cross.progress is not :called_off)
  cross
}

fn PlainGarden.check_looks_after(self, who: Person, ids: [PlantId]) {
  check_allowed(ids.any(id => @plant(id).curator == who))
}

fn PlainGarden.check_may_tend(self, who: Person, ids: [PlantId]) {
  if who is not :geneticist { @check_looks_after(who, ids) }
}

fn check_allowed(is_allowed: Bool) {
  if not is_allowed { fail Refusal.forbidden }
}

fn check_valid(is_valid: Bool) {
  if not is_valid { fail Refusal.invalid }
}
