// The studbook: every plant that the garden has or once had.
import extra/data_table { DataTable, column }
import ../../src/account
import ../../src/plants { PlantRow }
import ./layout { Shell }
import ./limit_form { LimitForm }
import ./shares { FounderLink, Strip }

table Showing | label: Str {
  every       | "All"
  living      | "Living"
  mine        | "Mine"
}

table is_shown(showing: Showing, plant: PlantRow) -> Bool {
  :every  | _ => true
  :living | _ => plant.is_living
  :mine   | _ => plant.is_living and plant.is_mine
}

view PlantsScreen(edit show: Showing = :every) at "/plants" in Shell {
  live me = await Server.account.me()
  live all_plants = await Server.plants.list()
  live founders =
    @all_plants.filter(plant => plant.is_founder).filter_map(plant => copy plant.shares[0].founder)
  live columns = [
    column("name", "Plant"),
    column("parentage", "Parents"),
    column("ancestry", "Ancestry", has_data: false),
    column("curator", "Curator", filter: true),
    column("place", "Place"),
    column("planned", "Planned"),
    column("can_bear", "Can bear", has_data: false),
  ]
  live shown = @all_plants.filter(plant => is_shown(@show, plant))
  live table = data_table.table(@shown, plant => "{plant.id}", @columns)

  <title>"Plants"</title>
  <header>
    <hgroup>
      <h1>"Plants"</h1>
      <p>"{@all_plants.size} recorded, {@all_plants.count(plant => plant.is_living)} living"</p>
    </hgroup>
    if @me.role is :geneticist {
      <a class="button" href="/plants/import">"Import"</a>
      <a class="button primary" href="/plants/new">"Record a plant"</a>
    }
  </header>
  <div class="row">
    for founder in @founders { <FounderLink founder={founder}/> }
  </div>
  <DataTable
    table={@table}
    label="Plants"
    empty={if @show is :every { "No plants have been recorded yet." } else { "There are none." }}
  >
    view cell(plant, field) {
      match field {
        "name" => <a href="/plants/{plant.id}">{plant.name}</a>
        "ancestry" => <Strip shares={plant.shares}/>
        "can_bear" => <LimitCell plant={plant}/>
        else => "{@table.cell_text(plant, field)}"
      }
    }
    view filters() {
      <div class="segmented" role="group" aria-label="Which plants">
        for choice in Showing.all key choice {
          <button aria-pressed={@show == choice} on.click={@show = choice}>{choice.label}</button>
        }
      </div>
    }
  </DataTable>
}

view LimitCell(plant: PlantRow) {
  if not plant.is_living {
    <span class="badge">"Dead"</span>
  } else if plant.may_tend {
    <LimitForm plant={plant}/>
  } else {
    "{plant.limit}"
  }
}
