import editing { Draft }
import widgets/toasts
import ../../src/records { Note }
import ../../src/wild_sites

pub view WildSite(founder_id: Int) {
  live description = Server.wild_sites.of_plant(founder_id)

  if @description is some(saved) { <SiteForm founder_id={founder_id} saved={saved}/> }
}

view SiteForm(founder_id: Int, saved: Note) {
  var draft = Draft.of(saved)

  // The greenhouse's computer may be shared, so what's typed here isn't kept on it.
  <form
    class="card"
    data-never-store=""
    edits={edit @draft}
    key={founder_id}
    on.submit={
      await Server.wild_sites.describe(founder_id, form)
      toasts.show("The site has been saved.", kind: :success)
    }
  >
    <label>
      "Where it was collected"
      <textarea aria-label="Where it was collected" value={edit @draft}></textarea>
      <small>"Only geneticists can see this."</small>
    </label>
    <button>"Save the site"</button>
  </form>
}
