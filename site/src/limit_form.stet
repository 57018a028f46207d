import editing { Draft }
import ../../src/plants { PlantRow }

// Sets how many crosses a plant can bear this season. Its button shows once the number has changed.
pub view LimitForm(plant: PlantRow) {
  var draft = Draft.of(plant.limit)

  <form
    class="row limit-form"
    edits={edit @draft}
    key={plant.id}
    on.submit={await Server.plants.set_limit(plant.id, form)}
  >
    <input type="number" aria-label="Limit for {plant.name}" value={edit @draft} required/>
    if @draft.value() != plant.limit {
      <button class="small primary" aria-label="Save the limit for {plant.name}">"Save"</button>
    }
  </form>
}
