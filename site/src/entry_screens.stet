// Where a geneticist records a plant, or corrects its record.
import calls
import editing { Draft }
import router
import text_search
import widgets/combobox { Option }
import widgets/dialog
import ../../share/parent_choice { unknown_parent }
import ../../src/plants { PlantRow }
import ../../src/studbook { Curator, Entry }
import ./layout { Field, Shell }

view NewPlantScreen() at "/plants/new" in Shell {
  live curators = await Server.studbook.curators()
  live all_plants = await Server.plants.list()
  var draft = Draft<Entry>.blank()

  <title>"Record a plant"</title>
  <form
    class="card short-form"
    edits={edit @draft}
    key={1}
    on.submit={
      id = await Server.studbook.add(form)
      form.reset()
      router.push("/plants/{id}")
    }
  >
    <h1>"Record a plant"</h1>
    <EntryFields entry={edit @draft} curators={@curators} others={@all_plants}/>
    <footer>
      <button class="primary">"Add to the studbook"</button>
      <button type="button" on.click={router.push("/plants")}>"Cancel"</button>
    </footer>
  </form>
}

view EditPlantScreen(id: Int) at "/plants/{id}/edit" in Shell {
  live saved = await Server.studbook.entry(id)
  live curators = await Server.studbook.curators()
  live all_plants = await Server.plants.list()
  live decision = calls.deciding_on(@saved)
  var draft = Draft.of(@saved)

  fn delete() {
    detail = "Delete a record only if it was a mistake. If the plant has died, say so on its page."
    if await dialog.confirm(
      "Delete {@saved.name}?",
      detail,
      accept: "Delete it",
      is_destructive: true,
    ) {
      await Server.studbook.remove(id, @decision.seen)
      router.replace("/plants")
    }
  }

  <title>"Edit {@saved.name}"</title>
  <form
    class="card short-form"
    edits={edit @draft}
    key={id}
    on.submit={
      await Server.studbook.update(id, form)
      router.push("/plants/{id}")
    }
  >
    <h1>"Edit {@saved.name}"</h1>
    <EntryFields
      entry={edit @draft}
      curators={@curators}
      others={@all_plants.filter(plant => plant.id != id)}
    />
    <footer>
      <button class="primary">"Save"</button>
      <button type="button" on.click={router.push("/plants/{id}")}>"Cancel"</button>
      <button type="button" class="ghost danger end" on.click={await delete()}>"Delete"</button>
    </footer>
  </form>
}

view EntryFields(edit entry: Draft<Entry>, curators: [Curator], others: [PlantRow]) {
  live plant_options = others.map(plant => Option { value: "{plant.id}", label: plant.name })
  live parent_options = [unknown_option(others)] + @plant_options

  <Field label="Name or accession number" value={edit @entry.name} required/>
  <label>
    <input type="checkbox" checked={edit @entry.is_founder}/>
    "It's a founder, collected in the wild"
  </label>
  if @entry.is_founder.value() != true {
    <label>
      <input type="checkbox" checked={edit @entry.is_cutting}/>
      "It's a cutting, a division or a graft"
    </label>
    <div class="columns parent-fields">
      if @entry.is_cutting.value() == true {
        <PlantField label="Cutting of" chosen={edit @entry.source} options={@plant_options}/>
      } else {
        <PlantField label="Seed parent" chosen={edit @entry.seed_parent} options={@parent_options}/>
        <PlantField
          label="Pollen parent"
          chosen={edit @entry.pollen_parent}
          options={@parent_options}
        />
      }
    </div>
    if @entry.is_cutting.value() != true {
      <small class="muted">"If nobody saw which plant a parent was, choose Unknown."</small>
    }
  }
  <CuratorField curator_id={edit @entry.curator_id} curators={curators}/>
  <Field label="Place in the garden" value={edit @entry.place}/>
  <label>
    "Notes, which every curator can read" <textarea value={edit @entry.note}></textarea>
  </label>
}

// A field finds its option by the label, so this one mustn't have a plant's name.
fn unknown_option(plants: [PlantRow]) -> Option {
  is_taken = plants.any(plant => plant.name.lower_ascii() == "unknown")
  label = if is_taken { "Unknown (and not the plant with that name)" } else { "Unknown" }
  Option { value: unknown_parent, label }
}

view CuratorField(edit curator_id: Draft<Text>, curators: [Curator]) {
  live chosen = @curator_id.text()

  <label>
    "Curator"
    <select value={edit @curator_id} required>
      if not curators.any(curator => curator.id == @chosen) {
        <option value={@chosen}>
          if @chosen.is_empty() { "Choose someone" } else { "Someone who has left" }
        </option>
      }
      for curator in curators {
        <option value={curator.id}>"{curator.name} ({curator.email})"</option>
      }
    </select>
  </label>
}

const most_options = 50

view PlantField(label: Str, edit chosen: Draft<Text?>, options: [Option]) {
  var search = ""

  // After Unknown, the shortest come first, so that a name that's typed in full is never cut from
  // the list.
  live matches = options
    .filter(it => text_search.contains(it.label, @search))
    .sorted_by(it => (it.value != unknown_parent, it.label.size))

  <div>
    <label>
      {label}
      <combobox.SelectField
        value={edit @chosen}
        options={@matches[..min(@matches.size, most_options)]}
        saved={options.first_where(option => option.value == @chosen.text())}
        on.search={@search = value}
      />
    </label>
  </div>
}
