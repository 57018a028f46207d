import extra/data_table { Query, column }
import ../../src/unused { UnusedPlant }
import ./shares { ShareList }

const rows_per_page = 10

pub view UnusedPlants(plants: List<UnusedPlant>) {
  var query = Query { page_size: rows_per_page }
  live columns = [
    column("name", "Plant"),
    column("need", "Need"),
    column("founders", "Neglected founders", cell_class: "wrap", has_data: false),
    column("curator", "Curator"),
    data_table.actions_column("Actions", width: 130),
  ]
  live table =
    data_table.table(plants, plant => "{plant.id}", @columns, @query, on.query: @query = value)

  <section class="stack">
    <hgroup>
      <h2>"Unused plants that carry the most neglected founders"</h2>
      <p>
        "Usable plants, whose limit is above 0, come first. Need is 100 if a plant comes wholly from founders that are missing from the plan, and falls to 0 as they reach an even share. Unknown ancestry adds nothing to it."
      </p>
    </hgroup>
    <data_table.Table
      table={@table}
      label="Unused plants"
      empty="No unused plant carries a neglected founder."
    >
      view cell(plant, field) {
        match field {
          "name" => {
            <a class="unused-name" href="/plants/{plant.id}">{plant.name}</a>
            if plant.is_proposed { " " <span class="badge">"Proposed"</span> }
          }
          "need" => <strong class="need">
            if plant.need < 1.0 { "<1" } else { {plant.need.round().to_fixed(0)} }
          </strong>
          "founders" => <ShareList shares={plant.carries}/>
          "actions" if plant.has_room => <a
            class="button small"
            href="/crosses/new/{plant.id}"
            aria-label="Find a partner for {plant.name}"
          >
            "Find a partner"
          </a>
          "actions" => <small class="muted">"Its limit is 0"</small>
          else => "{@table.cell_text(plant, field)}"
        }
      }
    </data_table.Table>
    if plants.size > rows_per_page { <data_table.Footer table={@table}/> }
  </section>
}
