// Proposing a cross takes two steps: choosing a plant, and then choosing its partner.
import extra/data_table { DataTable, column }
import ../../src/matchmaking { Partner }
import ../../src/plants { PlantRow }
import ./layout { Shell }
import ./paged_plants { PagedPlants }
import ./pairs { Gain, KinNote }
import ./proposal_dialog { ProposalDialog }
import ./shares { ShareList, Strip }

view ChoosePlantScreen() at "/crosses/new" in Shell {
  live all_plants = await Server.plants.list()
  live mine = @all_plants.filter(plant => plant.is_mine and plant.is_living)
  live table = data_table.table(@mine, plant => "{plant.id}", [column("name", "Plant")])

  <title>"Propose a cross"</title>
  <hgroup><h1>"Propose a cross"</h1><p>"Begin with one of your plants."</p></hgroup>
  if @mine.is_empty() {
    <p class="empty">"You don't look after any living plants. A geneticist can give you some."</p>
    return
  }
  <p class="muted">"You have {@mine.size.with_noun("plant", "plants")} to choose from."</p>
  <PagedPlants table={@table}>
    <div class="choices">
      for row in @table.page key row.id {
        plant = row.record

        <a class="card stack choice" href="/crosses/new/{plant.id}" aria-label="Cross {plant.name}">
          <strong>{plant.name}</strong>
          <Strip shares={plant.shares}/>
          <small class="muted">{plant.obstacle else room_left(plant)}</small>
        </a>
      }
    </div>
  </PagedPlants>
}

fn room_left(plant: PlantRow) -> Text {
  "Can bear {(plant.limit - plant.planned).with_noun("more cross", "more crosses")}"
}

view ChoosePartnerScreen(id: Int) at "/crosses/new/{id}" in Shell {
  live plant = await Server.plants.one(id)
  live partners = await Server.matchmaking.partners(id)
  var chosen: Int? = none

  <title>"A partner for {@plant.name}"</title>
  <hgroup>
    <h1>"A partner for {@plant.name}"</h1>
    <p>
      if not @plant.is_mine {
        "{@plant.curator} looks after it, so these are your own plants. "
      }
      "The best matches come first. The more effective founders a cross adds, the more it evens out the plan."
    </p>
  </hgroup>
  <ShareList shares={@plant.shares}/>
  if @plant.obstacle is some(obstacle) {
    <p class="alert warning">
      <span>"{obstacle} " <a href="/plants/{id}">"Open its page"</a></span>
    </p>
  }
  <PartnerTable
    partners={@partners}
    has_room={@plant.obstacle is none}
    on.choose={@chosen = value}
  />
  if @partners.first_where(partner => @chosen == partner.id) is some(partner) {
    <ProposalDialog plant={@plant} partner={partner} on.close={@chosen = none}/>
  }
}

view PartnerTable(partners: List<Partner>, has_room: Bool, on.choose: Int) {
  live columns = [
    column("name", "Partner"),
    column("ancestry", "Ancestry", has_data: false),
    column("kinship", "Kinship", has_data: false),
    column("curator", "Curator", filter: true),
    column("gain", "Effective founders"),
    data_table.actions_column("Actions", width: 100),
  ]
  live table = data_table.table(partners, partner => "{partner.id}", @columns)

  <DataTable table={@table} label="Partners" empty="You have no living plant to cross it with.">
    view cell(partner, field) {
      match field {
        "name" => {
          <a href="/plants/{partner.id}">{partner.name}</a>
          if partner.is_already_paired { " " <span class="badge">"Already paired"</span> }
        }
        "ancestry" => <Strip shares={partner.shares}/>
        "kinship" => <KinNote kin={partner.kin}/>
        "gain" => <Gain gain={partner.gain}/>
        "actions" if partner.obstacle is not none => <small class="muted">"No room"</small>
        "actions" => <button
          class="small"
          aria-label="Try {partner.name}"
          disabled={not has_room}
          on.click={on.choose(partner.id)}
        >
          "Try it"
        </button>
        else => "{@table.cell_text(partner, field)}"
      }
    }
  </DataTable>
}
