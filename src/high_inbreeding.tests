// A pair with no close ancestor is flagged all the same if it reaches the geneticist's level.
import calls { Edit, Seen }
import test_tabs { css }
import server/scenarios { TestClient, kill, start }
import ./account { signed_in }
import ./main { play }
import ./records { InbreedingLevel, PlantId, PlantName }
import ./seasons { Choices }
import ./three_founders { Trio, three_founders }
import ./plants
import ./matchmaking

with scenarios

// Ann has A, and Bo has the rest. At a depth of 2, neither U nor W is close to A.
fn inbred_line() -> Trio {
  trio = three_founders()
  trio.give("C", trio.bo)
  trio.add("D", "founder", trio.bo)
  trio.add("P", "A × B", trio.bo)
  trio.add("Q", "A × B", trio.bo)
  trio.add("T", "P × Q", trio.bo)
  trio.add("U", "T × C", trio.bo)
  trio.add("R", "P × C", trio.bo)
  trio.add("W", "R × D", trio.bo)
  trio
}

// The flag's relation and ancestors, and the inbreeding.
fn flag_of(trio: Trio, seed: Str, pollen: Str) -> (Text, Text, F64) {
  kin = trio.kin(if seed == "A" { trio.ann } else { trio.bo }, seed, pollen)
  (kin.warning?.relation else "", kin.warning?.ancestors else "", kin.inbreeding_percent)
}

const high = "High inbreeding"

test "a pair is flagged at or above the level, which begins at Off" {
  play(() => {
    trio = inbred_line()
    expect trio.ann.client.send(Server.seasons.settings()).inbreeding_level is :off
    for (level, with_u, with_w) in [
      (InbreedingLevel.off, "", ""),
      (InbreedingLevel.one_in_8, high, ""),
      (InbreedingLevel.one_in_16, high, high),
      (InbreedingLevel.one_in_32, high, high),
      (InbreedingLevel.one_in_4, "", ""),
    ] {
      trio.set_level(level)
      expect flag_of(trio, "A", "U") == (with_u, "", 12.5)
      expect flag_of(trio, "U", "A") == (with_u, "", 12.5)
      expect flag_of(trio, "A", "W") == (with_w, "", 6.25)
      expect flag_of(trio, "C", "D") == ("", "", 0.0)
    }
  })
}

test "a pair that the depth flags keeps that flag alone" {
  play(() => {
    trio = inbred_line()
    trio.set_level(:one_in_16)
    expect flag_of(trio, "P", "Q") == ("Full siblings", "A and B", 25.0)
    expect flag_of(trio, "A", "R") == ("Ancestor and descendant", "A", 12.5)
    trio.set_depth(1)
    expect flag_of(trio, "P", "Q") == ("Full siblings", "A and B", 25.0)
    expect flag_of(trio, "A", "R") == (high, "", 12.5)
  })
}

test "the level goes by a cutting's original, and by what's known of a pair" {
  play(() => {
    trio = inbred_line()
    trio.set_level(:one_in_8)
    trio.add("V", "T × unknown", trio.bo)
    trio.add("A1", "cutting of A", trio.bo)
    trio.add("U1", "cutting of U", trio.bo)
    expect flag_of(trio, "A", "V") == (high, "", 12.5)
    expect trio.kin(trio.ann, "A", "V").has_unknown_ancestry
    expect flag_of(trio, "A1", "U1") == (high, "", 12.5)
    expect flag_of(trio, "A", "A1") == ("Same clone", "A", 50.0)
  })
}

// A × Z is then 255/2048 inbred, which is shown as 12.5%.
fn add_backcrosses(trio: Trio) {
  trio.add("X1", "A × B", trio.bo)
  for n in 2..=8 { trio.add(PlantName("X{n}"), "X{n - 1} × A", trio.bo) }
  trio.add("Y", "X8 × C", trio.bo)
  trio.add("Z", "Y × D", trio.bo)
}

test "the figure is compared before it's rounded" {
  play(() => {
    trio = inbred_line()
    add_backcrosses(trio)
    trio.set_level(:one_in_8)
    expect flag_of(trio, "A", "Z") == ("", "", 100.0 * 255.0 / 2048.0)
    trio.set_level(:one_in_16)
    expect flag_of(trio, "A", "Z") == (high, "", 100.0 * 255.0 / 2048.0)
  })
}

// A request to change the level from Off, which the page's types wouldn't let it make up.
fn request_for(level: Str) -> Text {
  rest = `"species": "", "season_name": "First season", "closeness": 2, "inbreeding_level"`
  `{"change": {"was": {` + rest + `: "off"}, "now": {` + rest + ": {level}}}}"
}

test "only a geneticist sets the level, to one that's offered, and it outlasts a season" {
  play(() => {
    trio = inbred_line()
    (geneticist, ann) = (trio.geneticist, trio.ann.client)
    seen = ann.send(Server.seasons.settings())
    change = Edit.of(seen, Choices { ..seen, inbreeding_level: :one_in_16 })
    expect ann.send(Server.seasons.change_settings(change)) fails e and e.kind is :forbidden
    path = "/_calls/seasons/change_settings"
    for ten_percent in [`"one_in_10"`, `"10%"`, "10"] {
      expect geneticist.post(path, request_for(ten_percent)).status() == 400
    }

    expect ann.send(Server.seasons.settings()) == seen
    expect geneticist.post(path, request_for(`"one_in_16"`)).status() == 200
    geneticist.send(Server.seasons.start_next(Seen.of(1), "2028", false))
    kill()
    start([])
    expect ann.send(Server.seasons.settings()).inbreeding_level is :one_in_16
    expect flag_of(trio, "A", "W") == (high, "", 6.25)
  })
}

// ## The page

// Chooses a level in Settings, by the words that it's offered with.
fn choose_level(geneticist: TestClient, choice: Str) {
  tab = geneticist.open_tab("/seasons")
  tab.click("Settings")
  tab.type("Also flag inbreeding from", choice)
  tab.click("Save")
  tab.close()
}

const half_siblings = "12.5%, as for half siblings"

test "each choice in Settings saves its own level" with test_tabs {
  play(() => {
    geneticist = signed_in("admin")
    for (choice, level) in [
      ("3.125%", InbreedingLevel.one_in_32),
      ("6.25%, as for first cousins", InbreedingLevel.one_in_16),
      (half_siblings, InbreedingLevel.one_in_8),
      ("25%, as for full siblings", InbreedingLevel.one_in_4),
      ("Off", InbreedingLevel.off),
    ] {
      choose_level(geneticist, choice)
      expect geneticist.send(Server.seasons.settings()).inbreeding_level == level
    }
  })
}

// Each of a plant's partners, in their order, with what's said of the pair.
fn partners_shown(client: TestClient, id: PlantId) -> List<Text> {
  tab = client.open_tab("/crosses/new/{id}")
  (names, notes) = (tab.texts(css("td a")), tab.texts(css(".kin")))
  tab.close()
  List.filled_by(names.size, i => "{names[i]}: {notes[i]}")
}

test "the flag is followed by just the figure" with test_tabs {
  play(() => {
    trio = inbred_line()
    trio.add("V", "T × unknown", trio.bo)
    add_backcrosses(trio)
    expect partners_shown(trio.ann.client, trio.id("A"))
      .has("U: No close ancestor, 12.5% inbreeding")

    trio.set_level(:one_in_8)
    shown = partners_shown(trio.ann.client, trio.id("A"))
    expect shown.has("U: High inbreeding 12.5% inbreeding")
    expect shown.has("V: High inbreeding at least 12.5% inbreeding")
    expect shown.has("Z: No close ancestor, 12.5% inbreeding")
    expect shown.has("D: Unrelated")
  })
}

test "the flag follows a cross from its proposal to the download, and forbids nothing"
    with test_tabs {
  play(() => {
    trio = inbred_line()
    trio.set_level(:one_in_8)
    note = "High inbreeding 12.5% inbreeding"
    ann = trio.ann.client.open_tab("/crosses/new/{trio.id("A")}")
    ann.click("Try U")
    expect ann.texts(css("dialog .kin")) == [note]
    ann.click("Propose to bo")

    bo = trio.bo.client.open_tab("/crosses")
    expect bo.texts(css(".proposal .kin")) == [note]
    bo.click("Agree to A × U")
    expect bo.texts(css("dialog .kin")) == [note]
    bo.click("Agree to the cross")
    expect bo.texts(css("td .kin")) == [note]
    bo.click("Download")
    expect bo.downloads()[0].text().lines()[1..]
      == ["A,U,ann and bo,High inbreeding,no,,ann and bo"]
    bo.click("Plan")
    expect bo.texts(css(".stats > :last-child > *"))
      == ["Flagged pairs", "1", "Close ancestor or high inbreeding"]
    expect bo.is_visible("Planned pairs with a close ancestor in common or high inbreeding")
    expect bo.texts(css(".flagged .pair")) == ["A × U"] and bo.texts(css(".flagged .kin")) == [note]

    trio.set_level(:off)
    bo.reload()
    expect bo.texts(css(".stats dt + dd")).last() == "0" and bo.count(css(".flagged")) == 0
    bo.click("Crosses")
    bo.click("Download")
    expect bo.downloads().last()?.text().lines()[1..] == ["A,U,ann and bo,,no,,ann and bo"]
  })
}

// How many pairs of living plants there are, and how many of them are flagged.
fn count_pairs(curator: TestClient) -> (Int, Int) {
  living = curator.send(Server.plants.list()).filter(plant => plant.is_living)
  pairs = living.flat_map(plant => {
    curator.send(Server.matchmaking.partners(plant.id)).filter(other => other.id > plant.id)
  })

  (pairs.size, pairs.count(pair => pair.kin.warning is not none))
}

test "in the example garden, a level puts Okafor's inbred partners after the others"
    with test_tabs {
  play(() => {
    geneticist = signed_in("admin")
    tab = geneticist.open_tab("/plants/import")
    tab.click("Fill in an example")
    tab.click("Import")
    ids = Map.of(geneticist.send(Server.plants.list()), plant => (plant.name, plant.id))
    (some(okafor), some(cousin)) = (ids.get("Okafor"), ids.get("15-021")) else panic("no example")
    through_three = "16-063: Close relatives through Okafor, Lindqvist and Marchetti, "
    expect partners_shown(geneticist, okafor)[..2]
      == ["11-040: Unrelated", "22-019: No close ancestor, 12.5% inbreeding"]
    expect partners_shown(geneticist, cousin).any(it => it.starts_with(through_three))
    expect count_pairs(geneticist) == (153, 96)

    choose_level(geneticist, half_siblings)
    shown = partners_shown(geneticist, okafor)
    expect shown[..5] == [
      "11-040: Unrelated",
      "Marchetti: Unrelated",
      "Quispe: Unrelated",
      "Novak: Unrelated",
      "22-019: High inbreeding 12.5% inbreeding",
    ]
    expect shown.has("21-031: High inbreeding 18.8% inbreeding")
    expect geneticist.send(Server.matchmaking.partners(okafor))[4..]
      .all(it => it.kin.warning is not none)
    expect partners_shown(geneticist, cousin).any(it => it.starts_with(through_three))
    expect count_pairs(geneticist) == (153, 107)
  })
}
