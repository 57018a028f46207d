// A pair with no close ancestor is flagged all the same if it reaches the geneticist's level.
import calls { Edit, Seen }
import server/scenarios { kill, start }
import ./main { play }
import ./records { InbreedingLevel, PlantName }
import ./seasons { Choices }
import ./three_founders { Trio, three_founders }

with scenarios

// Ann has A, and Bo has the rest. At a depth of 2, neither U nor W is close to A.
fn inbred_line() -> Trio {
  trio = three_founders()
  trio.give("C", trio.bo)
  trio.add("D", "founder", trio.bo)
  trio.add("P", "A × B", trio.bo)
  trio.add("Q", "A × B", trio.bo)
  trio.add("T", "P × Q", trio.bo)
  trio.add("U", "T × C", trio.bo)
  trio.add("R", "P × C", trio.bo)
  trio.add("W", "R × D", trio.bo)
  trio
}

// The flag's relation and ancestors, and the inbreeding.
fn flag_of(trio: Trio, seed: Str, pollen: Str) -> (Text, Text, F64) {
  kin = trio.kin(if seed == "A" { trio.ann } else { trio.bo }, seed, pollen)
  (kin.warning?.relation else "", kin.warning?.ancestors else "", kin.inbreeding_percent)
}

const high = "High inbreeding"

test "a pair is flagged at or above the level, which begins at Off" {
  play(() => {
    trio = inbred_line()
    expect trio.ann.client.send(Server.seasons.settings()).inbreeding_level is :off
    for (level, with_u, with_w) in [
      (InbreedingLevel.off, "", ""),
      (InbreedingLevel.one_in_8, high, ""),
      (InbreedingLevel.one_in_16, high, high),
      (InbreedingLevel.one_in_32, high, high),
      (InbreedingLevel.one_in_4, "", ""),
    ] {
      trio.set_level(level)
      expect flag_of(trio, "A", "U") == (with_u, "", 12.5)
      expect flag_of(trio, "U", "A") == (with_u, "", 12.5)
      expect flag_of(trio, "A", "W") == (with_w, "", 6.25)
      expect flag_of(trio, "C", "D") == ("", "", 0.0)
    }
  })
}

test "a pair that the depth flags keeps that flag alone" {
  play(() => {
    trio = inbred_line()
    trio.set_level(:one_in_16)
    expect flag_of(trio, "P", "Q") == ("Full siblings", "A and B", 25.0)
    expect flag_of(trio, "A", "R") == ("Ancestor and descendant", "A", 12.5)
    trio.set_depth(1)
    expect flag_of(trio, "P", "Q") == ("Full siblings", "A and B", 25.0)
    expect flag_of(trio, "A", "R") == (high, "", 12.5)
  })
}

test "the level goes by a cutting's original, and by what's known of a pair" {
  play(() => {
    trio = inbred_line()
    trio.set_level(:one_in_8)
    trio.add("V", "T × unknown", trio.bo)
    trio.add("A1", "cutting of A", trio.bo)
    trio.add("U1", "cutting of U", trio.bo)
    expect flag_of(trio, "A", "V") == (high, "", 12.5)
    expect trio.kin(trio.ann, "A", "V").has_unknown_ancestry
    expect flag_of(trio, "A1", "U1") == (high, "", 12.5)
    expect flag_of(trio, "A", "A1") == ("Same clone", "A", 50.0)
  })
}

// A × Z is then 255/2048 inbred, which is shown as 12.5%.
fn add_backcrosses(trio: Trio) {
  trio.add("X1", "A × B", trio.bo)
  for n in 2..=8 { trio.add(PlantName("X{n}"), "X{n - 1} × A", trio.bo) }
  trio.add("Y", "X8 × C", trio.bo)
  trio.add("Z", "Y × D", trio.bo)
}

test "the figure is compared before it's rounded" {
  play(() => {
    trio = inbred_line()
    add_backcrosses(trio)
    trio.set_level(:one_in_8)
    expect flag_of(trio, "A", "Z") == ("", "", 100.0 * 255.0 / 2048.0)
    trio.set_level(:one_in_16)
    expect flag_of(trio, "A", "Z") == (high, "", 100.0 * 255.0 / 2048.0)
  })
}

// A request to change the level from Off, which the page's types wouldn't let it make up.
fn request_for(level: Str) -> Text {
  rest = `"species": "", "season_name": "First season", "closeness": 2, "inbreeding_level"`
  `{"change": {"was": {` + rest + `: "off"}, "now": {` + rest + ": {level}}}}"
}

test "only a geneticist sets the level, to one that's offered, and it outlasts a season" {
  play(() => {
    trio = inbred_line()
    (geneticist, ann) = (trio.geneticist, trio.ann.client)
    seen = ann.send(Server.seasons.settings())
    change = Edit.of(seen, Choices { ..seen, inbreeding_level: :one_in_16 })
    expect ann.send(Server.seasons.change_settings(change)) fails e and e.kind is :forbidden
    path = "/_calls/seasons/change_settings"
    for ten_percent in [`"one_in_10"`, `"10%"`, "10"] {
      expect geneticist.post(path, request_for(ten_percent)).status() == 400
    }

    expect ann.send(Server.seasons.settings()) == seen
    expect geneticist.post(path, request_for(`"one_in_16"`)).status() == 200
    geneticist.send(Server.seasons.start_next(Seen.of(1), "2028", false))
    kill()
    start([])
    expect ann.send(Server.seasons.settings()).inbreeding_level is :one_in_16
    expect flag_of(trio, "A", "W") == (high, "", 6.25)
  })
}
