// Takes the same steps on the server and in the plain model. The server has to accept just those
// that the model does, and then show what the model has.
import calls { Edit, Seen }
import random
import server/scenarios { TestClient }
import ./account { signed_in }
import ./board { CrossRow, Kin, Status }
import ./crosses { Terms }
import ./garden { Share }
import ./genetics/balance { Standing }
import ./main { play }
import ./matchmaking { Partner }
import ./people
import ./plain_garden {
  AnyPlant, Person, PlainCross, PlainGarden, Recent, Refusal, SmallLimit, Step, ada, bea, cai, dov,
  is_near, p1, p2, places_taken, q, ratio,
}
import ./plan { Chart }
import ./plants
import ./records { Depth, InbreedingLevel, PlantId }
import ./seasons { Choices }
import ./studbook { Entry }
import ./test_calls { agreement, bred, cutting, founder, proposal_seeing, withdrawal }
import ./test_garden { TestGarden, small_family }
import ./unused { compare_unused }

with scenarios

// There's then a cross at each stage, and a proposal whose plant is full.
const opening: List<(Person, Step)> = [
  (:ann, :propose(p1, p2)),
  (:bo, :agree(0)),
  (:bo, :call_off(0)),
  (:ann, :propose(ada, bea)),
  (:ann, :tick(0, true)),
  (:bo, :propose(cai, ada)),
  (:ann, :agree(0)),
  (:ann, :propose(ada, dov)),
  (:ann, :set_limit(ada, 2)),
  (:bo, :propose(p2, q)),
]

test "the server follows the plain model through any steps" (steps: List<(Person, Step)>) {
  set_time_limit(5m)
  play(() => {
    var both = Both.opened()
    for (who, step) in steps {
      _ = both.take_step(who, step)
      both.compare(who)
    }
  })
}

// Generated steps are few, and most are refused. Here each person tries a step until one may.
test "the server follows the plain model through a long walk" (seed: u32) {
  set_time_limit(5m)
  play(() => walk(Both.opened(), seed))
}

// At a greater depth, so few generations leave little for the level to flag.
test "the server follows the plain model through a walk that begins with a level" (seed: u32) {
  set_time_limit(5m)
  play(() => {
    var both = Both.opened()
    expect both.take_step(:geneticist, :set_depth(1))
    expect both.take_step(:geneticist, :set_level(InbreedingLevel.all[1 + seed % 4]))
    walk(both, seed)
  })
}

fn walk(take both: Both, seed: u32) {
  var rng = random.new(seed)
  for _ in 0..40 {
    step = random_step(edit rng)
    var people: List<Person> = [:ann, :bo, :geneticist]
    rng.shuffle(edit people)
    for who in people {
      if both.take_step(who, step) { break }
    }

    both.compare(people[0])
  }
}

fn random_plant(edit rng: random.Rng) -> AnyPlant { AnyPlant(1 + rng.below(7)) }

fn random_step(edit rng: random.Rng) -> Step {
  (plant, other, recent) = (random_plant(edit rng), random_plant(edit rng), Recent(rng.below(4)))
  match rng.below(37) {
    0..=6 => :propose(plant, other)
    7..=11 => :agree(recent)
    12 => :call_off(recent)
    13..=15 => :tick(recent, rng.below(3) > 0)
    16 | 17 => :set_limit(plant, SmallLimit(rng.below(4)))
    18 => :mark_dead(plant)
    19 | 20 => :mark_living(plant)
    21 | 22 => :give(plant, Person.all[rng.below(3)])
    23 | 24 => :correct(
      plant,
      if rng.below(4) > 0 { :seedling(other, random_plant(edit rng)) } else { :founder },
    )
    25 => :set_depth(Depth(1 + rng.below(4)))
    26 | 27 => :set_disabled(Person.all[rng.below(2)], rng.below(3) == 0)
    28 | 29 => :set_waiting(Person.all[rng.below(2)], rng.below(3) == 0)
    30 | 31 => :correct(plant, :cutting(other))
    32 => :correct(plant, :seedling(other, none))
    33 => :correct(plant, :seedling(none, if rng.below(2) == 0 { other } else { none }))
    34 | 35 => :set_level(InbreedingLevel.all[rng.below(5)])
    else => :start_season(rng.below(4) > 0)
  }
}

// `proposed` has the server's reply for each of the model's crosses.
type Both { garden: TestGarden, model: PlainGarden, proposed: List<Terms> = [] }

fn Both.opened() -> Both {
  var both = Both { garden: small_family(), model: PlainGarden.small_family() }
  for (who, step) in opening { expect both.take_step(who, step) }
  both
}

fn Both.client(self, who: Person) -> TestClient {
  match who {
    :ann => @garden.ann
    :bo => @garden.bo
    :geneticist => @garden.geneticist
  }
}

// Returns whether the step was accepted.
fn Both.take_step(edit self, who: Person, step: Step) -> Bool {
  var refusal: Text? = none, expected: Text? = none
  @send(who, step) catch e { refusal = e.kind.name }
  @model.apply(who, step) catch e { expected = e.name }
  expect refusal == expected
  refusal is none
}

fn Both.send(edit self, who: Person, step: Step) {
  client = @client(who)
  match step {
    :propose(seed, pollen) =>
      @proposed.push(client.send(proposal_seeing(@model.flag(seed, pollen), seed, pollen)))
    :agree(recent) => client.send(agreement(@terms(recent)))
    :call_off(recent) => client.send(withdrawal(@terms(recent)))
    :tick(recent, is_ticked) =>
      client.send(Server.crosses.set_pollinated(@terms(recent).id, is_ticked))
    :set_limit(id, limit) =>
      _ = client.send(Server.plants.set_limit(id, Edit.of(@model.plant(id).limit, limit)))
    :mark_dead(id) =>
      client.send(Server.plants.mark_dead(id, Seen.of(places_taken(@model.plan(), id))))
    :mark_living(id) => client.send(Server.plants.mark_living(id))
    :give(id, curator) => {
      name = @garden.geneticist.send(Server.studbook.entry(id)).name
      _ = client.send(@garden.plant_edit(name, curator: @client(curator)))
    }
    :correct(id, origin) => {
      seen = @garden.geneticist.send(Server.studbook.entry(id))
      corrected = match origin {
        :seedling(seed, pollen) => bred(seen.name, seed, pollen, seen.curator_id)
        :cutting(source) => cutting(seen.name, source, seen.curator_id)
        :founder => founder(seen.name, seen.curator_id)
      }

      _ = client.send(Server.studbook.update(id, Edit.of(seen, corrected)))
    }
    :set_depth(depth) => _ = client.send(@garden.settings_edit(depth: depth))
    :set_level(level) => _ = client.send(@garden.settings_edit(level: level))
    :start_season(keeps_limits) =>
      client.send(Server.seasons.start_next(Seen.of(@model.season), "Next", keeps_limits))
    :set_disabled(person, is_disabled) => {
      client.send(Server.people.set_disabled(@id_of(person), is_disabled))
      if @model.disabled.has(person) and not is_disabled {
        if person is :ann { @garden.ann = signed_in("ann") } else { @garden.bo = signed_in("bo") }
      }
    }
    :set_waiting(person, is_waiting) => client.send(
      Server.people.set_role(@id_of(person), if is_waiting { :waiting } else { :curator })
    )
  }
}

fn Both.id_of(self, who: Person) -> Text { @garden.account_id(@client(who)) }

// A cross's terms as they're shown now, or as they were proposed if its season has ended.
fn Both.terms(self, recent: Recent) -> Terms {
  proposed = @proposed[@model.position(recent)]
  rows = @garden.geneticist.send(Server.board.list())
  rows.first_where(row => row.id == proposed.id)?.terms else proposed
}

// ## What's shown

fn Both.compare(self, asked: Person) {
  who: Person = if @model.is_out(asked) { :geneticist } else { asked }
  client = @client(who)
  compare_plants(client, @model, who)
  compare_crosses(client, @model, who)
  compare_charts(client, @model)
  compare_unused(client, @model)
  compare_partners(client, @model, who, id: 1 + @model.crosses.size % @model.plants.size)
}

fn compare_plants(client: TestClient, model: PlainGarden, who: Person) {
  rows = client.send(Server.plants.list())
  expect rows.map(row => row.id) == model.plants.map(plant => plant.id)
  for row in rows {
    plant = model.plant(row.id)
    expect row.is_living == plant.is_living and row.is_mine == (plant.curator == who)
    expect row.limit == plant.limit and row.planned == places_taken(model.plan(), row.id)
    expect (row.obstacle is none) == model.has_room(model.plan(), row.id)
    expect row.planned <= row.limit
    compare_shares(row.shares, model, row.id)
  }
}

fn compare_shares(shares: [Share], model: PlainGarden, id: PlantId) {
  var expected = model.founders().map(founder => (some(founder), 100.0 * model.share(id, founder)))
  expected.sort_with((a, b) => a.1 > b.1)
  expected.push((none, 100.0 - expected.sum(it => it.1)))
  expect shares.map(it => (it.founder?.id, it.percent)) == expected.filter(it => it.1 > 0.0)
}

fn compare_crosses(client: TestClient, model: PlainGarden, who: Person) {
  (rows, crosses) = (client.send(Server.board.list()), model.crosses_in(model.season))
  expect rows.size == crosses.size
  for i, cross in crosses {
    row = rows[i]
    status: Status = match cross.progress {
      :proposed => if model.awaited(cross).has(who) { :awaiting_you } else { :awaiting_others }
      :planned | :pollinated => :planned
      :called_off => :called_off
    }

    expect (row.seed.id, row.pollen.id, row.status) == (cross.seed, cross.pollen, status)
    expect row.is_pollinated == (cross.progress is :pollinated)
    if cross.progress is :proposed {
      expect row.explanation == "Waiting for {names(model.awaited(cross))}"
    }

    if cross.is_in_plan() { compare_agreed(row, model, cross) }
    compare_flag(row.kin, model, cross)
  }
}

fn compare_agreed(row: CrossRow, model: PlainGarden, cross: PlainCross) {
  agreed = cross.plants().filter_map(id => cross.agreements.first_where(it => it.0 == id)?.1)
  curators = cross.plants().map(id => model.plant(id).curator)
  expect row.agreed_by == names(agreed) and row.curators == names(curators)
  expect row.has_changed_hands == Person.all.any(who => agreed.has(who) != curators.has(who))
}

fn names(pair: [Person]) -> Text {
  distinct = if pair.first() == pair.last() { pair[..1] } else { pair }
  distinct.map(who => if who is :geneticist { "Geneticist" } else { who.name }).join(" and ")
}

fn compare_flag(kin: Kin, model: PlainGarden, cross: PlainCross) {
  flag = model.flag(cross.seed, cross.pollen)
  expect kin.warning?.flag == flag
  expect (kin.warning?.relation else "") == (flag?.relation.label else "")
  expect kin.inbreeding_percent == 100.0 * model.kinship(cross.seed, cross.pollen)
  expect kin.has_unknown_ancestry == (model.known([copy cross]) < 1.0)
}

fn compare_charts(client: TestClient, model: PlainGarden) {
  overview = client.send(Server.plan.overview())
  compare_chart(overview.planned, model, model.plan())

  var preview = model.plan()
  for cross in model.crosses_in(model.season).filter(it => it.progress is :proposed) {
    if cross.plants().all(id => model.has_room(preview, id)) { preview.push(cross) }
  }

  compare_chart(overview.with_proposals, model, preview)

  history = client.send(Server.seasons.history())
  expect history.size == model.season
  for i, season in history {
    compare_chart(season.chart, model, model.crosses_in(i + 1).filter(it => it.is_in_plan()))
  }
}

fn compare_chart(chart: Chart, model: PlainGarden, plan: [PlainCross]) {
  expect chart.bars.map(bar => bar.founder.id) == model.founders()
  expect chart.cross_count == plan.size
  expect is_near(
    chart.even_percent,
    ratio(model.percent_to_divide(plan), model.surviving_count(plan)),
  )
  expect is_near(
    chart.unknown_percent,
    100.0 * ratio(F64(plan.size) - model.known(plan), F64(plan.size)),
  )
  expect is_near(chart.effective_founders, model.effective_founders(plan))
  for bar in chart.bars {
    id = bar.founder.id
    even_shares = model.even_shares(plan, id)
    standing: Standing = if even_shares == 0.0 {
      if model.in_living(id) > 0.0 { :missing } else { :lost }
    } else if even_shares < 0.5 {
      :fading
    } else if even_shares > 2.0 {
      :dominant
    } else {
      :kept
    }

    expect is_near(bar.percent, 100.0 * ratio(model.in_plan(plan, id), F64(plan.size)))
    expect bar.standing == standing
  }
}

fn compare_partners(client: TestClient, model: PlainGarden, who: Person, id: PlantId) {
  partners = client.send(Server.matchmaking.partners(id))
  offered = model.plants.filter(plant => {
    plant.is_living and plant.id != id and (plant.curator == who or model.plant(id).curator == who)
  })

  expect partners.map(partner => partner.id).sorted() == offered.map(plant => plant.id)
  plan = model.plan()
  for i, partner in partners {
    cross = PlainCross { season: model.season, seed: id, pollen: partner.id }
    with_cross = plan + [copy cross]
    expect is_near(
      partner.gain,
      model.effective_founders(with_cross) - model.effective_founders(plan),
    )
    expect (partner.obstacle is none) == model.has_room(plan, partner.id)
    compare_flag(partner.kin, model, cross)
    if i == 0 {
      preview = client.send(Server.matchmaking.preview(id, partner.id))
      compare_chart(preview.before, model, plan)
      compare_chart(preview.after, model, with_cross)
    } else {
      expect may_precede(partners[i - 1], partner)
    }
  }
}

fn may_precede(a: Partner, b: Partner) -> Bool {
  if (a.obstacle is none) != (b.obstacle is none) { return a.obstacle is none }
  if (a.kin.warning is none) != (b.kin.warning is none) { return a.kin.warning is none }
  a.gain >= b.gain
}
