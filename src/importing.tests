import calls { Edit }
import test_tabs
import server/scenarios { TestClient }
import ./account { UserName, signed_in }
import ./main { play }
import ./plants
import ./test_garden { planted }

with scenarios

test "rows may come in any order, and may name plants that are already recorded" {
  play(() => {
    team = planted()
    sheet = """
      Name;Seed_parent; Pollen parent;Curator;Living;Limit;Height
      R; eli ;Q;BO;;4;12
      ;;;;;;
      Eli;;;;No;;30
      """
    expect team.ann.send(Server.importing.add_sheet(sheet)) fails e and e.kind is :forbidden
    expect team.geneticist.send(Server.importing.add_sheet(sheet)) == 2
    rows = team.bo.send(Server.plants.list())
    (r, eli) = (rows[7], rows[8])
    expect r.parentage == "Eli × Q" and r.is_mine and r.is_living and r.limit == 4
    expect eli.parentage == "Founder" and eli.curator == "Geneticist" and not eli.is_living
  })
}

test "a no-break space after the heading “living” doesn't bring a dead plant to life" {
  play(() => {
    geneticist = signed_in("admin")
    sheet = "name,seed parent,pollen parent,living\u{a0}\nEli,,,no"
    _ = geneticist.send(Server.importing.add_sheet(sheet))
    expect not geneticist.send(Server.plants.one(1)).is_living
  })
}

const bad_rows: List<(Text, Text)> = [
  ("eli,,,,,", "On line 3, another plant is already called eli."),
  (",Ada,Bea,,,", "On line 3, the name needs 1 to 40 characters."),
  ("R,Ada,,,,", "On line 3, the pollen parent is missing."),
  ("R,Ada,Zed,,,", "On line 3, there's no plant called Zed."),
  ("R,,,cy,,", "On line 3, there's no curator called cy."),
  ("R,,,,maybe,", "On line 3, “living” has to be yes or no."),
  ("R,,,,,-1", "On line 3, the limit has to be a number from 0 to 999."),
  ("R,R,Ada,,,", "That would make a plant its own ancestor."),
  ("R,Ada", "That can't be read as a table"),
]

test "one bad row is explained, and nothing is imported" {
  play(() => {
    team = planted()
    for (row, reason) in bad_rows {
      sheet = "name,seed parent,pollen parent,curator,living,limit\nEli,,,,,\n{row}"
      expect team.geneticist.send(Server.importing.add_sheet(sheet)) fails e
        and e.message.starts_with(reason)
    }

    expect team.geneticist.send(Server.importing.add_sheet("name,mother,father\nR,Ada,Bea")) fails e
      and e.message == "The first line needs a heading called “seed parent”."
    expect team.ann.send(Server.plants.list()).size == 7
  })
}

test "a curator who takes an email address as their name doesn't get that person's plants" {
  play(() => {
    team = planted()
    _ = team.ann.send(Server.account.rename(Edit.of("ann", "cy@example.com")))
    sheet = "name,seed parent,pollen parent,curator\nEli,,,cy@example.com"
    expect team.geneticist.send(Server.importing.add_sheet(sheet)) fails e
      and e.message.starts_with("On line 2, there's no curator called cy@example.com.")
  })
}

test "an email address only ever means its owner, whatever people call themselves" {
  play(() => {
    team = planted()
    names: List<UserName> = ["ann", "bo", "ann@example.com", "BO@example.com", "cy@example.com"]
    _ = team.ann.send(Server.account.rename(Edit.of("ann", names[each(0..5)])))
    _ = team.bo.send(Server.account.rename(Edit.of("bo", names[each(0..5)])))
    for who in ["ann", "bo", "cy"] {
      sheet = "name,seed parent,pollen parent,curator\nFor {who},,,{who}@example.com"
      _ = team.geneticist.post_call(Server.importing.add_sheet(sheet))
    }

    expect imported_for(team.ann) == ["For ann"] and imported_for(team.bo) == ["For bo"]
  })
}

fn imported_for(curator: TestClient) -> List<Text> {
  curator.send(Server.plants.list())[7..].filter(plant => plant.is_mine).map(it => copy it.name)
}

test "a geneticist who is alone can try the example" with test_tabs {
  play(() => {
    tab = signed_in("admin").open_tab("/plants/import")
    tab.click("Fill in an example")
    tab.click("Import")
    expect tab.is_visible("26 recorded, 18 living")
  })
}
