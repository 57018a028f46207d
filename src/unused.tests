import calls { Edit, Seen }
import random
import test_tabs { css }
import server/scenarios { TestClient }
import ./account { signed_in }
import ./importing
import ./main { play }
import ./plain_garden { PlainCross, PlainGarden, PlainPlant, is_near, places_taken }
import ./plan { lopsided }
import ./plants
import ./test_calls { proposal_seeing }
import ./test_garden { small_family }

with scenarios

test "unused plants are ranked by need, and one with no neglected founder is left out"
    with test_tabs {
  play(() => {
    // P1 is unused too. Cai has a third of an even share, and Dov has none.
    garden = lopsided()
    _ = garden.propose(garden.ann, "P1", "Cai")
    tab = garden.ann.open_tab("/")
    expect tab.texts(css(".unused-name")) == ["Dov", "Cai"]
    expect tab.texts(css(".need")) == ["100", "67"]
    expect tab.count(css("td .badge", text: "Proposed")) == 1
    tab.click("Find a partner for Dov")
    expect tab.address() == "/crosses/new/{garden.id("Dov")}"
  })
}

test "an unused plant shows only its neglected founders, and the usable come first" with test_tabs {
  play(() => {
    garden = small_family()
    _ = garden.plan("P1", "P2")
    garden.set_limit("Dov", 0)
    tab = garden.ann.open_tab("/")
    expect tab.texts(css(".unused-name")) == ["Cai", "Q", "Dov"]
    expect tab.texts(css("td .share-list")) == ["Cai 100%", "Cai 50%", "Dov 100%"]
    expect tab.screen().contains("Usable plants, whose limit is above 0, come first.")
    expect tab.is_visible("Its limit is 0")
  })
}

test "the rarest come first in an empty plan, and none are listed in an even one" with test_tabs {
  play(() => {
    garden = small_family()
    tab = garden.ann.open_tab("/")
    expect tab.texts(css(".unused-name")) == ["Dov", "Cai", "Q", "Ada", "Bea", "P1", "P2"]
    _ = (garden.plan("P1", "P2"), garden.propose(garden.bo, "Cai", "Dov"))
    tab.reload()
    expect tab.is_visible("No unused plant carries a neglected founder.")
  })
}

test "a plant that's in the plan isn't listed, though its founders are neglected" {
  play(() => {
    garden = small_family()
    _ = garden.plan("Q", "Dov")
    expect garden.ann.send(Server.unused.list()).map(it => copy it.name)
      == ["Ada", "Bea", "P1", "P2"]
  })
}

test "a slightly greater need still comes first, however deep the pedigree" {
  play(() => {
    // Each generation has half as much of G0 as the one before. Only the last two are living.
    var rows: List<Text> = ["Ada,,,yes", "Bea,,,yes", "G0,,,no"]
    for n in 1..=38 { rows.push("G{n},G{n - 1},Ada,no") }
    rows += ["G39,G38,Ada,yes", "G40,G39,Bea,yes"]
    geneticist = importer_of(rows)
    _ = geneticist.send(proposal_seeing(none, 1, 2))
    expect geneticist.send(Server.unused.list()).map(it => copy it.name) == ["G39", "G40"]
  })
}

test "a missing founder's last carrier is listed, however many seedlings outrank it" {
  play(() => {
    var rows: List<Text> = ["Ada,,,yes", "Bea,,,yes", "Cai,,,no", "Zed,,,no"]
    rows += ["Z1,Zed,Ada,no", "Last,Z1,Ada,yes"]
    for n in 1..=60 { rows.push("S{n},Cai,Bea,yes") }
    geneticist = importer_of(rows)
    _ = geneticist.send(proposal_seeing(none, 1, 2))
    names = geneticist.send(Server.unused.list()).map(it => copy it.name)
    expect names[48..] == ["S49", "S50", "Last"]
  })
}

fn seedlings(last: Int) -> List<Text> { List.filled_by(last, i => "S{i + 1}") }

test "60 seedlings don't hide the one plant that's ready" {
  play(() => {
    var rows: List<Text> = ["A,,,yes,0", "B,,,yes,0", "C,,,yes,2", "D,,,yes,2", "R,A,C,yes,2"]
    rows += seedlings(60).map(name => "{name},A,B,yes,0")
    geneticist = importer_with_limits(rows)
    _ = geneticist.send(proposal_seeing(none, 3, 4))
    listed = geneticist.send(Server.unused.list())
    expect listed.map(it => copy it.name).join(" ") == "R B {seedlings(48).join(" ")} A"
    expect listed[0].need == 50.0 and listed[1..].all(it => it.need == 100.0)

    _ = geneticist.send(Server.plants.set_limit(5, Edit.of(2, 0)))
    names = geneticist.send(Server.unused.list()).map(it => copy it.name)
    expect names.join(" ") == "B {seedlings(49).join(" ")} A"
  })
}

test "a founder's best usable carrier is listed beside its best, and a tie goes to the usable" {
  play(() => {
    // Of Zed, Young has a half and the two Readys a quarter. Tied and Early have a quarter of Yan.
    var rows: List<Text> = ["Ada,,,yes,9", "Bea,,,yes,9", "Cai,,,no,0", "Zed,,,no,0", "Yan,,,no,0"]
    rows += ["Young,Zed,Ada,yes,0", "Ready,Young,Ada,yes,1", "Ready too,Young,Ada,yes,1"]
    rows += ["Y1,Yan,Ada,no,0", "Early,Y1,Bea,yes,0", "Tied,Y1,Bea,yes,1"]
    rows += seedlings(60).map(name => "{name},Cai,Bea,yes,1")
    geneticist = importer_with_limits(rows)
    _ = geneticist.send(proposal_seeing(none, 1, 2))
    names = geneticist.send(Server.unused.list()).map(it => copy it.name)
    expect names[49..] == ["S50", "Ready", "Tied", "Young"]
  })
}

fn importer_of(rows: [Text]) -> TestClient { importer_with_limits(rows.map(row => "{row},99")) }

fn importer_with_limits(rows: [Text]) -> TestClient {
  geneticist = signed_in("admin")
  sheet = "name,seed parent,pollen parent,living,limit\n" + rows.join("\n")
  _ = geneticist.send(Server.importing.add_sheet(sheet))
  geneticist
}

// ## Against the plain model

type PlantCount = Int where 2 <= it <= 90

test "the list agrees with the plain model, in any garden" (size: PlantCount, seed: u32) {
  set_time_limit(5m)
  play(() => compare_in(random_garden(size, seed)))
}

test "the list agrees with it among cuttings and unknown parents too" (
  size: PlantCount,
  seed: u32,
) {
  set_time_limit(5m)
  play(() => compare_in(random_garden(size, seed, has_every_origin: true)))
}

test "the list keeps the 50 that are needed most, and the best carriers below them" {
  play(() => {
    model = random_garden(120, 1)
    expect ranked_plainly(model).size > listed_plainly(model).size > 50
    compare_in(model)
  })
}

fn random_garden(size: Int, seed: Int, has_every_origin: Bool = false) -> PlainGarden {
  var rng = random.new(seed), model = PlainGarden { plants: [] }
  founder_count = 2 + rng.below(7)
  for id in 1..=size {
    var plant = PlainPlant { id, curator: :geneticist, limit: 99, is_living: rng.below(6) > 0 }
    if id > founder_count {
      plant.origin = :seedling(1 + rng.below(id - 1), 1 + rng.below(id - 1))
      if has_every_origin {
        match rng.below(8) {
          0 | 1 => plant.origin = :cutting(1 + rng.below(id - 1))
          2 => plant.origin = :seedling(1 + rng.below(id - 1), none)
          3 => plant.origin = :seedling(none, if id % 2 == 0 { id - 1 } else { none })
          else => {}
        }
      }
    }

    model.plants.push(plant)
  }

  var living = model.plants.filter(plant => plant.is_living).map(plant => plant.id)
  rng.shuffle(edit living)
  for i in 1..min(living.size, rng.below(9)) {
    model.crosses.push(PlainCross {
      season: 1,
      seed: living[i],
      pollen: living[rng.below(i)],
      progress: :planned,
    })
  }

  // Anything from none to all of the unused plants have a limit of 0.
  (plan, tenths) = (model.plan(), rng.below(11))
  for edit plant in model.plants {
    if places_taken(plan, plant.id) == 0 and rng.below(10) < tenths { plant.limit = 0 }
  }

  model
}

fn written(parent: PlantId?) -> Text { parent.map(id => "P{id}") else "unknown" }

fn compare_in(model: PlainGarden) {
  rows = model.plants.map(plant => {
    origin = match plant.origin {
      :founder => ",,"
      :seedling(seed, pollen) => "{written(seed)},{written(pollen)},"
      :cutting(source) => ",,P{source}"
    }

    "P{plant.id},{origin},{if plant.is_living { "yes" } else { "no" }},{plant.limit}"
  })

  geneticist = signed_in("admin")
  sheet = "name,seed parent,pollen parent,cutting of,living,limit\n" + rows.join("\n")
  _ = geneticist.send(Server.importing.add_sheet(sheet))
  for cross in model.crosses {
    _ = geneticist.send(
      proposal_seeing(model.flag(cross.seed, cross.pollen), cross.seed, cross.pollen)
    )
  }

  compare_unused(geneticist, model)
}

pub fn compare_unused(client: TestClient, model: PlainGarden) {
  (listed, ranked) = (client.send(Server.unused.list()), listed_plainly(model))
  expect listed.map(plant => plant.id) == ranked.map(plant => plant.id)
  proposals = model.crosses_in(model.season).filter(cross => cross.progress is :proposed)
  for i, plant in listed {
    expect is_near(plant.need, ranked[i].need)
    expect plant.carries.map(share => share.founder?.id else 0).sorted() == ranked[i].carries
    expect plant.is_proposed == proposals.any(cross => cross.plants().has(plant.id))
    expect plant.has_room == (model.plant(plant.id).limit > 0)
  }
}

data Ranked { id: PlantId, is_usable: Bool, carries: List<PlantId>, need: F64, commonness: F64 }

fn listed_plainly(model: PlainGarden) -> List<Ranked> {
  ranked = ranked_plainly(model)
  usable = ranked.filter(plant => plant.is_usable)
  var listed = List<Ranked>()
  for i, plant in ranked {
    if i < 50 or is_best_of(model, ranked, plant) or is_best_of(model, usable, plant) {
      listed.push(plant)
    }
  }

  listed
}

// Whether it has more of some neglected founder than any plant above it, and no less than any
// below.
fn is_best_of(model: PlainGarden, group: [Ranked], plant: Ranked) -> Bool {
  i = group.find_where(it => it.id == plant.id) else return false
  plant.carries.any(founder => {
    share = model.share(plant.id, founder)
    group[..i].all(above => model.share(above.id, founder) < share)
      and group[i..].all(below => model.share(below.id, founder) <= share)
  })
}

fn ranked_plainly(model: PlainGarden) -> List<Ranked> {
  (plan, founders) = (model.plan(), model.founders())
  (known, surviving) = (model.known(plan), model.surviving_count(plan))
  even = if known == 0.0 { 1.0 } else { known }
  lacks = founders.map(founder => (founder, even - model.in_plan(plan, founder) * surviving))
  in_living = founders.map(founder => (founder, model.in_living(founder)))
  var ranked = List<Ranked>()
  for plant in model.plants {
    id = plant.id
    neglected = lacks.filter(((founder, lack)) => lack > 0.0 and model.share(id, founder) > 0.0)
    if not plant.is_living or places_taken(plan, id) > 0 or neglected.is_empty() { continue }
    ranked.push(Ranked {
      id,
      is_usable: plant.limit > 0,
      carries: neglected.map(it => it.0),
      // Nothing is rounded before the division, so equal needs stay equal.
      need: 100.0 * neglected.sum(((founder, lack)) => model.share(id, founder) * lack) / even,
      commonness: in_living.sum(((founder, total)) => model.share(id, founder) * total),
    })
  }

  ranked.sort_with((a, b) => a.need > b.need or (a.need == b.need and a.commonness < b.commonness))
  ranked.filter(plant => plant.is_usable) + ranked.filter(plant => not plant.is_usable)
}
