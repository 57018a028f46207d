// One plant: where it came from, and what has come from it.
import calls
import extra/data_table { column }
import widgets/dialog
import ../../src/lineage { Carrier, Lineage }
import ../../src/plants { PlantRow }
import ./family_tree { FamilyTree }
import ./layout { Shell }
import ./limit_form { LimitForm }
import ./paged_plants { PagedPlants }
import ./shares { ShareList, Strip, inbreeding, percent }
import ./wild_site { WildSite }

view PlantScreen(id: Int) at "/plants/{id}" in Shell {
  live shown = await Server.lineage.of_plant(id)
  live plant = @shown.plant

  <title>{@plant.name}</title>
  <header>
    <hgroup>
      <h1>{@plant.name}</h1>
      <p>
        if @shown.source is some(source) {
          "Cutting of " <a href="/plants/{source.id}">{source.name}</a>
        } else {
          {@plant.parentage}
        }
        if not @plant.is_founder { ", generation {@plant.generation}" }
        if not @plant.is_living { ", no longer living" }
      </p>
    </hgroup>
    if @plant.may_tend { <LifeButton plant={@plant}/> }
    if @shown.may_edit { <a class="button" href="/plants/{id}/edit">"Edit"</a> }
    if @plant.is_living {
      <a class="button primary" href="/crosses/new/{id}">"Find a partner"</a>
    }
  </header>
  <Facts shown={@shown}/>
  if not @shown.note.is_blank() { <p class="note">{@shown.note}</p> }
  <div class="columns">
    <section class="wide stack">
      if @plant.is_founder {
        <Carriers carriers={@shown.carriers}/>
      } else {
        <Ancestors shown={@shown}/>
      }
    </section>
    <section class="stack">
      <h2>"Offspring"</h2>
      if @shown.offspring.is_empty() { <p class="muted">"None have been recorded."</p> }
      <PlantList plants={@shown.offspring} class="offspring"/>
      if not @shown.cuttings.is_empty() {
        <h2>"Cuttings"</h2>
        <PlantList plants={@shown.cuttings} class="cuttings"/>
      }
      if @shown.may_edit and @plant.is_founder { <WildSite founder_id={id}/> }
    </section>
  </div>
}

view LifeButton(plant: PlantRow) {
  live decision = calls.deciding_on(plant.planned)

  fn mark_dead() {
    detail =
      "Its proposals will be called off, and so will its crosses that haven't been pollinated."
    if await dialog.confirm(
      "Has {plant.name} died?",
      detail,
      accept: "Mark it as dead",
      is_destructive: true,
    ) {
      await Server.plants.mark_dead(plant.id, @decision.seen)
    }
  }

  if plant.is_living {
    <button on.click={await mark_dead()}>"Record its death"</button>
  } else {
    <button on.click={await Server.plants.mark_living(plant.id)}>"It's living after all"</button>
  }
}

view Facts(shown: Lineage) {
  plant = shown.plant

  <dl class="stats">
    if plant.is_living {
      <div><dt>"Curator"</dt><dd>{plant.curator}</dd><dd>{plant.place}</dd></div>
      <div>
        <dt>"Can bear this season"</dt>
        <dd>
          if plant.may_tend { <LimitForm plant={plant}/> } else { "{plant.limit}" }
        </dd>
      </div>
    }
    <div><dt>"Planned crosses"</dt><dd class="planned">"{plant.planned}"</dd></div>
    if not plant.is_founder {
      <div>
        <dt>"Inbreeding"</dt>
        <dd class="inbreeding">
          {inbreeding(shown.inbreeding_percent, shown.has_unknown_ancestry)}
        </dd>
      </div>
    }
  </dl>
}

view Ancestors(shown: Lineage) {
  <h2>"Ancestry"</h2>
  <ShareList shares={shown.plant.shares}/>
  <FamilyTree tree={shown.tree}/>
  <small>
    "An ancestor that appears more than once is outlined. Open one to go further back."
    if shown.tree.any(it => it.source is not none) {
      " A cutting counts as its original, and is drawn with any parents that plant has."
    }
  </small>
}

view Carriers(carriers: List<Carrier>) {
  live table = data_table.table(carriers, it => "{it.plant.id}", [column("plant.name", "Plant")])

  <h2>"Living plants that carry this founder"</h2>
  if carriers.is_empty() {
    <p class="empty">"No living plant carries this founder."</p>
    return
  }
  <p class="muted">
    "{carriers.size.with_noun("living plant carries", "living plants carry")} this founder."
  </p>
  <PagedPlants table={@table}>
    <ul class="list carriers">
      for row in @table.page key row.id {
        carrier = row.record

        <li>
          <div><a href="/plants/{carrier.plant.id}">{carrier.plant.name}</a></div>
          <Strip shares={carrier.shares}/>
          <span class="number" style.width="3.5rem">{percent(carrier.percent)}</span>
        </li>
      }
    </ul>
  </PagedPlants>
}

view PlantList(plants: [PlantRow], ...ul) {
  <ul class="list" ...>
    for plant in plants {
      <li>
        <div>
          <a href="/plants/{plant.id}">{plant.name}</a>
          <small>
            {plant.parentage} if not plant.is_living { " · dead" }
          </small>
        </div>
        <Strip shares={plant.shares}/>
      </li>
    }
  </ul>
}
