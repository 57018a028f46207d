// What an import adds to the studbook, or why it's refused. spreadsheet.tests reads the cells.
import calls { Edit }
import test_tabs
import server/scenarios { TestClient }
import ./account { UserName, signed_in }
import ./main { play }
import ./people
import ./plants
import ./spreadsheet { spaces }
import ./studbook
import ./test_garden { TestGarden, four_founders, small_family, three_founders }

with scenarios

test "rows may come in any order, and may name plants that are already recorded" {
  play(() => {
    garden = small_family()
    sheet = """
      Name;Seed_parent; Pollen parent;Curator;Living;Limit;Height
      R; eli ;Q;BO;;4;12
      ;;;;;;
      Eli;;;;No;;30
      """
    expect garden.ann.send(Server.importing.add_sheet(sheet)) fails e and e.kind is :forbidden
    expect garden.import_sheet(sheet) == 2
    rows = garden.bo.send(Server.plants.list())
    (r, eli) = (rows[7], rows[8])
    expect r.parentage == "Eli × Q" and r.is_mine and r.is_living and r.limit == 4
    expect eli.parentage == "Founder" and eli.curator == "Geneticist" and not eli.is_living
  })
}

const name_refusal = "On line 2, the name has a line break in it. Nothing was imported."

test "a note may have a line break, but a name may not" {
  play(() => {
    garden = four_founders()
    headings = "name,seed parent,pollen parent,note\n"
    expect garden.import_sheet(headings + "\"Two\nlines\",,,") fails e and e.message == name_refusal
    for row in ["N,,,\"Tall.\nFlowers late.\"", "M,,,\"\""] {
      expect garden.import_sheet(headings + row) == 1
    }

    expect ["N", "M"].map(
      name => garden.geneticist.send(Server.studbook.entry(garden.id(name))).note
    ) == ["Tall.\nFlowers late.", ""]
  })
}

test "a name may have any space in it but a line break" {
  space = spaces[each(0..spaces.size)]
  sheet = "name,seed parent,pollen parent\n\"Two{space}lines\",,"
  row = spreadsheet.read_rows(sheet, required_columns)[0]
  if ["\n", "\r\n", "\r", "\u{b}", "\u{c}", "\u{85}", "\u{2028}", "\u{2029}"].has(space) {
    expect name_in(row) fails e and e.message == name_refusal
  } else {
    expect name_in(row) == "Two{space}lines"
  }
}

test "a plant that was saved with a line break in its name is still usable" with test_tabs {
  play(() => {
    garden = three_founders()
    garden.add("Two\nlines", "founder", garden.ann)
    sheet = with_headings(["O,\"Two\nlines\",A,"])
    expect garden.import_sheet(sheet) == 1
    _ = garden.propose(garden.ann, "Two\nlines", "A")
    id = garden.id("Two\nlines")
    tab = garden.geneticist.open_tab("/plants/{id}/edit")
    tab.type("Place in the garden", "Bed 1")
    tab.click("Save")
    expect garden.geneticist.send(Server.plants.one(id)).place == "Bed 1"
    expect garden.plant("O").parentage == "Two\nlines × A"
      and garden.last_cross().status is :planned
  })
}

const bad_rows: List<(Text, Text)> = [
  ("eli,,,,,", "On line 3, another plant is already called eli."),
  (",Ada,Bea,,,", "On line 3, the name needs 1 to 40 characters."),
  ("R,Ada,,,,", "On line 3, the pollen parent is missing."),
  ("R,Ada,Zed,,,", "On line 3, there's no plant called Zed."),
  ("R,,,di,,", "On line 3, there's no curator called di."),
  ("R,,,,maybe,", "On line 3, “living” has to be yes or no."),
  ("R,,,,,-1", "On line 3, the limit has to be a number from 0 to 999."),
  ("R,R,Ada,,,", "On line 3, R would be its own ancestor."),
  ("R,Ada", "That can't be read as a table"),
]

test "one bad row is explained, and nothing is imported" {
  play(() => {
    garden = small_family()
    for (row, reason) in bad_rows {
      sheet = "name,seed parent,pollen parent,curator,living,limit\nEli,,,,,\n{row}"
      expect garden.import_sheet(sheet) fails e and e.message.starts_with(reason)
    }

    expect garden.import_sheet("name,mother,father\nR,Ada,Bea") fails e
      and e.message == "The first line needs a heading called “seed parent”."
    expect garden.ann.send(Server.plants.list()).size == 7
  })
}

fn with_headings(rows: [Text]) -> Text {
  "name,seed parent,pollen parent,cutting of\n" + rows.join("\n")
}

test "a cutting may come before its source, and a parent may be unknown" {
  play(() => {
    garden = three_founders()
    sheet = with_headings(["O1,,,O", "O,A,UNKNOWN,"])
    expect garden.import_sheet(sheet) == 2
    for name in ["O1", "O"] {
      shares = garden.plant(name).shares.map(it => (it.founder?.id, it.percent))
      expect shares == [(garden.id("A"), 50.0), (none, 50.0)]
    }

    expect garden.plant("O1").parentage == "Cutting of O" and garden.chart().bars.size == 3
  })
}

test "“unknown” means the plant that has that name, in the studbook or later in the sheet" {
  play(() => {
    garden = three_founders()
    for rows in [["O,A,unknown,", "Unknown,,,"], ["N,UNKNOWN,C,", "U1,,,unknown"]] {
      _ = garden.import_sheet(with_headings(rows.map(it => Text(it))))
    }

    expect ["O", "N", "U1"].map(name => copy garden.plant(name).parentage)
      == ["A × Unknown", "Unknown × C", "Cutting of Unknown"]
  })
}

const bad_origins: List<(Text, Text)> = [
  ("X,A,,", "On line 2, the pollen parent is missing. If nobody knows it, write “unknown”."),
  ("X,,unknown,", "On line 2, the seed parent is missing. If nobody knows it, write “unknown”."),
  ("X,A,B,C", "On line 2, a cutting's parents have to be blank."),
  ("X,,unknown,C", "On line 2, a cutting's parents have to be blank."),
  ("X,,,Nobody", "On line 2, there's no plant called Nobody."),
  ("X,,,unknown", "On line 2, there's no plant called unknown."),
  ("X,,,X", "On line 2, X would be its own ancestor."),
  ("W,X,B,\nX,,,Y\nY,X,B,", "On line 3, X would be its own ancestor."),
  ("W,,,X\n,,,\nX,,,Y\nY,,,X", "On line 4, X would be its own ancestor."),
]

test "an origin that can't be is refused with the line of a plant that's at fault" {
  play(() => {
    garden = three_founders()

    // G41 is on line 4, after a cutting and an offspring of its own.
    var deep: List<Text> = ["Cut,,,G41", "G42,G41,A,", "G41,G40,A,", "G0,,,A"]
    for n in 1..=40 { deep.push("G{n},G{n - 1},unknown,") }
    too_deep = (deep.join("\n"), Text("On line 4, G41 would be more than 40 generations deep."))
    for (rows, reason) in bad_origins + [too_deep] {
      expect garden.import_sheet(with_headings([copy rows])) fails e
        and e.message == "{reason} Nothing was imported."
    }

    expect garden.geneticist.send(Server.plants.list()).size == 3
    expect garden.import_sheet(with_headings(deep[3..])) == 41
  })
}

test "a curator who takes an email address as their name doesn't get that person's plants" {
  play(() => {
    garden = small_family()
    _ = garden.ann.send(Server.account.rename(Edit.of("ann", "di@example.com")))
    sheet = "name,seed parent,pollen parent,curator\nEli,,,di@example.com"
    expect garden.import_sheet(sheet) fails e
      and e.message.starts_with("On line 2, there's no curator called di@example.com.")
  })
}

test "an email address only ever means its owner, whatever people call themselves" {
  play(() => {
    garden = small_family()
    names: List<UserName> = ["ann", "bo", "ann@example.com", "BO@example.com", "di@example.com"]
    _ = garden.ann.send(Server.account.rename(Edit.of("ann", names[each(0..5)])))
    _ = garden.bo.send(Server.account.rename(Edit.of("bo", names[each(0..5)])))
    for who in ["ann", "bo", "di"] {
      sheet = "name,seed parent,pollen parent,curator\nFor {who},,,{who}@example.com"
      _ = garden.geneticist.post_call(Server.importing.add_sheet(sheet))
    }

    expect imported_for(garden.ann) == ["For ann"] and imported_for(garden.bo) == ["For bo"]
  })
}

fn imported_for(curator: TestClient) -> List<Text> {
  curator.send(Server.plants.list())[7..].filter(plant => plant.is_mine).map(it => copy it.name)
}

test "a geneticist who is alone can try the example" with test_tabs {
  play(() => {
    tab = signed_in("admin").open_tab("/plants/import")
    expect tab.screen().contains("cutting of") and tab.screen().contains("Write “unknown”")
    tab.click("Fill in an example")
    tab.click("Import")
    expect tab.is_visible("26 recorded, 18 living")
  })
}

// Why a sheet is refused. A refusal that names a line has to end by saying that nothing was added.
fn refusal_of(garden: TestGarden, lines: [Text]) -> Text {
  _ = garden.import_sheet(lines.join("\n")) catch e {
    if not e.message.starts_with("On line") { return e.message }
    return e.message.strip_suffix(" Nothing was imported.") else panic("it ends otherwise")
  }

  panic("that sheet was imported")
}

test "a place, a note and a limit may be as large as the form allows, and no larger" {
  play(() => {
    garden = four_founders()
    headings = "name,seed parent,pollen parent,place,note,limit"
    (place, note) = ("é".repeat(60), "n".repeat(500))
    expect refusal_of(garden, [headings]) == "There are no plants under the headings."
    expect refusal_of(garden, [headings, "E,,,{place}é,{note},999"])
      == "On line 2, the place is over 60 characters."
    expect refusal_of(garden, [headings, "E,,,{place},{note}n,999"])
      == "On line 2, the note is over 500 characters."
    expect refusal_of(garden, [headings, "E,,,{place},{note},1000"])
      == "On line 2, the limit has to be a number from 0 to 999."

    expect garden.import_sheet("{headings}\nE,,,{place},{note},999") == 1
    entry = garden.geneticist.send(Server.studbook.entry(garden.id("E")))
    expect entry.place == place and entry.note == note and garden.plant("E").limit == 999
  })
}

test "of several faults, a ditto mark comes first, then a name, another cell, and a circle" {
  play(() => {
    garden = four_founders()
    lines: List<Text> = [
      "name,seed parent,pollen parent,limit",
      "E,F,A,1",
      "F,E,A,x",
      "a,,,1",
      "G,,,\"",
      "H,,,\"",
    ]
    expect refusal_of(garden, lines).starts_with("On line 5, a lone \" opens a cell")
    expect refusal_of(garden, lines[..4]) == "On line 4, another plant is already called a."
    expect refusal_of(garden, lines[..3])
      == "On line 3, the limit has to be a number from 0 to 999."
    expect refusal_of(garden, lines[..2] + ["F,E,A,1"]) == "On line 2, E would be its own ancestor."
    expect garden.geneticist.send(Server.plants.list()).size == 4
  })
}

test "a name that two curators share means neither, until one of them is disabled" {
  play(() => {
    garden = four_founders()
    headings = "name,seed parent,pollen parent,curator"
    _ = garden.cy.send(Server.account.rename(Edit.of("cy", "Bo")))
    expect refusal_of(garden, [headings, "E,,,bo"])
      == "On line 2, several curators are called bo, so give an email address."

    garden.geneticist.send(Server.people.set_disabled(garden.account_id(garden.cy), true))
    expect refusal_of(garden, [headings, "E,,,cy@example.com"])
      == "On line 2, there's no curator called cy@example.com."
    expect garden.import_sheet("{headings}\nE,,,bo") == 1
    expect garden.bo.send(Server.plants.one(garden.id("E"))).is_mine
  })
}
