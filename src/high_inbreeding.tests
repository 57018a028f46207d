// A pair with no close ancestor is flagged all the same if it reaches the geneticist's level.
import calls { Edit, Seen }
import test_tabs { css }
import server/scenarios { TestClient, kill, start }
import ./account { signed_in }
import ./main { play }
import ./records { InbreedingLevel, PlantId, PlantName }
import ./seasons { Choices }
import ./plants
import ./matchmaking
import ./test_garden { TestGarden, in_words, three_founders }

with scenarios

// Ann has A, and Bo has the rest. At a depth of 2, neither U nor W is close to A.
fn inbred_line() -> TestGarden {
  garden = three_founders()
  garden.give("C", garden.bo)
  garden.add("D", "founder", garden.bo)
  garden.add("P", "A × B", garden.bo)
  garden.add("Q", "A × B", garden.bo)
  garden.add("T", "P × Q", garden.bo)
  garden.add("U", "T × C", garden.bo)
  garden.add("R", "P × C", garden.bo)
  garden.add("W", "R × D", garden.bo)
  garden
}

test "a pair is flagged at or above the level, which begins at Off" {
  play(() => {
    garden = inbred_line()
    expect garden.ann.send(Server.seasons.settings()).inbreeding_level is :off
    (unflagged, high) = ("No flag", "High inbreeding")
    for (level, with_u, with_w) in [
      (InbreedingLevel.off, unflagged, unflagged),
      (InbreedingLevel.one_in_8, high, unflagged),
      (InbreedingLevel.one_in_16, high, high),
      (InbreedingLevel.one_in_32, high, high),
      (InbreedingLevel.one_in_4, unflagged, unflagged),
    ] {
      garden.set_level(level)
      expect in_words(garden.kin(garden.ann, "A", "U")) == "{with_u}, 12.5%"
      expect in_words(garden.kin(garden.bo, "U", "A")) == "{with_u}, 12.5%"
      expect in_words(garden.kin(garden.ann, "A", "W")) == "{with_w}, 6.25%"
      expect in_words(garden.kin(garden.bo, "C", "D")) == "No flag, 0%"
    }
  })
}

test "a pair that the depth flags keeps that flag alone" {
  play(() => {
    garden = inbred_line()
    garden.set_level(:one_in_16)
    expect in_words(garden.kin(garden.bo, "P", "Q")) == "Full siblings through A and B, 25%"
    expect in_words(garden.kin(garden.ann, "A", "R")) == "Ancestor and descendant through A, 12.5%"
    garden.set_depth(1)
    expect in_words(garden.kin(garden.bo, "P", "Q")) == "Full siblings through A and B, 25%"
    expect in_words(garden.kin(garden.ann, "A", "R")) == "High inbreeding, 12.5%"
  })
}

test "the level goes by a cutting's original, and by what's known of a pair" {
  play(() => {
    garden = inbred_line()
    garden.set_level(:one_in_8)
    garden.add("V", "T × unknown", garden.bo)
    garden.add("A1", "cutting of A", garden.bo)
    garden.add("U1", "cutting of U", garden.bo)
    expect in_words(garden.kin(garden.ann, "A", "V")) == "High inbreeding, at least 12.5%"
    expect in_words(garden.kin(garden.bo, "A1", "U1")) == "High inbreeding, 12.5%"
    expect in_words(garden.kin(garden.ann, "A", "A1")) == "Same clone through A, 50%"
  })
}

// A × Z is then 255/2048 inbred, which is shown as 12.5%.
fn add_backcrosses(garden: TestGarden) {
  garden.add("X1", "A × B", garden.bo)
  for n in 2..=8 { garden.add(PlantName("X{n}"), "X{n - 1} × A", garden.bo) }
  garden.add("Y", "X8 × C", garden.bo)
  garden.add("Z", "Y × D", garden.bo)
}

test "the figure is compared before it's rounded" {
  play(() => {
    garden = inbred_line()
    add_backcrosses(garden)
    garden.set_level(:one_in_8)
    expect in_words(garden.kin(garden.ann, "A", "Z")) == "No flag, 12.451171875%"
    garden.set_level(:one_in_16)
    expect in_words(garden.kin(garden.ann, "A", "Z")) == "High inbreeding, 12.451171875%"
  })
}

// A request to change the level from Off, which the page's types wouldn't let it make up.
fn request_for(level: Str) -> Text {
  rest = `"species": "", "season_name": "First season", "closeness": 2, "inbreeding_level"`
  `{"change": {"was": {` + rest + `: "off"}, "now": {` + rest + ": {level}}}}"
}

test "only a geneticist sets the level, to one that's offered, and it outlasts a season" {
  play(() => {
    garden = inbred_line()
    (geneticist, ann) = (garden.geneticist, garden.ann)
    seen = ann.send(Server.seasons.settings())
    change = Edit.of(seen, Choices { ..seen, inbreeding_level: :one_in_16 })
    expect ann.send(Server.seasons.change_settings(change)) fails e and e.kind is :forbidden
    path = "/_calls/seasons/change_settings"
    for ten_percent in [`"one_in_10"`, `"10%"`, "10"] {
      expect geneticist.post(path, request_for(ten_percent)).status() == 400
    }

    expect ann.send(Server.seasons.settings()) == seen
    expect geneticist.post(path, request_for(`"one_in_16"`)).status() == 200
    geneticist.send(Server.seasons.start_next(Seen.of(1), "2028", false))
    kill()
    start([])
    expect ann.send(Server.seasons.settings()).inbreeding_level is :one_in_16
    expect in_words(garden.kin(garden.ann, "A", "W")) == "High inbreeding, 6.25%"
  })
}

// ## The page

// Chooses a level in Settings, by the words that it's offered with.
fn choose_level(geneticist: TestClient, choice: Str) {
  tab = geneticist.open_tab("/seasons")
  tab.click("Settings")
  tab.type("Also flag inbreeding from", choice)
  tab.click("Save")
  tab.close()
}

const half_siblings = "12.5%, as for half siblings"

test "each choice in Settings saves its own level" with test_tabs {
  play(() => {
    geneticist = signed_in("admin")
    for (choice, level) in [
      ("3.125%", InbreedingLevel.one_in_32),
      ("6.25%, as for first cousins", InbreedingLevel.one_in_16),
      (half_siblings, InbreedingLevel.one_in_8),
      ("25%, as for full siblings", InbreedingLevel.one_in_4),
      ("Off", InbreedingLevel.off),
    ] {
      choose_level(geneticist, choice)
      expect geneticist.send(Server.seasons.settings()).inbreeding_level == level
    }
  })
}

// Each of a plant's partners, in their order, with what's said of the pair.
fn partners_shown(client: TestClient, id: PlantId) -> List<Text> {
  tab = client.open_tab("/crosses/new/{id}")
  (names, notes) = (tab.texts(css("td a")), tab.texts(css(".kin")))
  tab.close()
  List.filled_by(names.size, i => "{names[i]}: {notes[i]}")
}

test "the flag is followed by just the figure" with test_tabs {
  play(() => {
    garden = inbred_line()
    garden.add("V", "T × unknown", garden.bo)
    add_backcrosses(garden)
    expect partners_shown(garden.ann, garden.id("A")).has("U: No close ancestor, 12.5% inbreeding")

    garden.set_level(:one_in_8)
    shown = partners_shown(garden.ann, garden.id("A"))
    expect shown.has("U: High inbreeding 12.5% inbreeding")
    expect shown.has("V: High inbreeding at least 12.5% inbreeding")
    expect shown.has("Z: No close ancestor, 12.5% inbreeding")
    expect shown.has("D: Unrelated")
  })
}

test "the flag follows a cross from its proposal to the download, and forbids nothing"
    with test_tabs {
  play(() => {
    garden = inbred_line()
    garden.set_level(:one_in_8)
    note = "High inbreeding 12.5% inbreeding"
    ann = garden.ann.open_tab("/crosses/new/{garden.id("A")}")
    ann.click("Try U")
    expect ann.texts(css("dialog .kin")) == [note]
    ann.click("Propose to bo")

    bo = garden.bo.open_tab("/crosses")
    expect bo.texts(css(".proposal .kin")) == [note]
    bo.click("Agree to A × U")
    expect bo.texts(css("dialog .kin")) == [note]
    bo.click("Agree to the cross")
    expect bo.texts(css("td .kin")) == [note]
    bo.click("Download")
    expect bo.downloads()[0].text().lines()[1..]
      == ["A,U,ann and bo,High inbreeding,no,,ann and bo"]
    bo.click("Plan")
    expect bo.texts(css(".stats > :last-child > *"))
      == ["Flagged pairs", "1", "Close ancestor or high inbreeding"]
    expect bo.is_visible("Planned pairs with a close ancestor in common or high inbreeding")
    expect bo.texts(css(".flagged .pair")) == ["A × U"] and bo.texts(css(".flagged .kin")) == [note]

    garden.set_level(:off)
    bo.reload()
    expect bo.texts(css(".stats dt + dd")).last() == "0" and bo.count(css(".flagged")) == 0
    bo.click("Crosses")
    bo.click("Download")
    expect bo.downloads().last()?.text().lines()[1..] == ["A,U,ann and bo,,no,,ann and bo"]
  })
}

// How many pairs of living plants there are, and how many of them are flagged.
fn count_pairs(curator: TestClient) -> (Int, Int) {
  living = curator.send(Server.plants.list()).filter(plant => plant.is_living)
  pairs = living.flat_map(plant => {
    curator.send(Server.matchmaking.partners(plant.id)).filter(other => other.id > plant.id)
  })

  (pairs.size, pairs.count(pair => pair.kin.warning is not none))
}

test "in the example garden, a level puts Okafor's inbred partners after the others"
    with test_tabs {
  play(() => {
    geneticist = signed_in("admin")
    tab = geneticist.open_tab("/plants/import")
    tab.click("Fill in an example")
    tab.click("Import")
    ids = Map.of(geneticist.send(Server.plants.list()), plant => (plant.name, plant.id))
    (some(okafor), some(cousin)) = (ids.get("Okafor"), ids.get("15-021")) else panic("no example")
    through_three = "16-063: Close relatives through Okafor, Lindqvist and Marchetti, "
    expect partners_shown(geneticist, okafor)[..2]
      == ["11-040: Unrelated", "22-019: No close ancestor, 12.5% inbreeding"]
    expect partners_shown(geneticist, cousin).any(it => it.starts_with(through_three))
    expect count_pairs(geneticist) == (153, 96)

    choose_level(geneticist, half_siblings)
    shown = partners_shown(geneticist, okafor)
    expect shown[..5] == [
      "11-040: Unrelated",
      "Marchetti: Unrelated",
      "Quispe: Unrelated",
      "Novak: Unrelated",
      "22-019: High inbreeding 12.5% inbreeding",
    ]
    expect shown.has("21-031: High inbreeding 18.8% inbreeding")
    expect geneticist.send(Server.matchmaking.partners(okafor))[4..]
      .all(it => it.kin.warning is not none)
    expect partners_shown(geneticist, cousin).any(it => it.starts_with(through_three))
    expect count_pairs(geneticist) == (153, 107)
  })
}
