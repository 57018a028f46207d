// What a geneticist decides for the whole garden.
import calls { Seen }
import editing { Draft }
import widgets/dialog
import ../../src/seasons { Choices, Season }
import ./layout { Field }

pub view SettingsDialog(settings: Choices, on.close) {
  var draft = Draft.of(settings)

  <dialog.Dialog aria-label="The garden's settings" on.close={on.close()}>
    <form
      edits={edit @draft}
      key={1}
      on.submit={
        await Server.seasons.change_settings(form)
        on.close()
      }
    >
      <h2>"Settings"</h2>
      <Field label="Species" value={edit @draft.species}/>
      <Field label="This season's name" value={edit @draft.season_name} required/>
      <label>
        "Flag a common ancestor as far back as"
        <select value={edit @draft.closeness}>
          <option value="1">"Parents"</option>
          <option value="2">"Grandparents"</option>
          <option value="3">"Great-grandparents"</option>
          <option value="4">"Great-great-grandparents"</option>
        </select>
      </label>
      <label>
        "Also flag inbreeding from"
        <select value={edit @draft.inbreeding_level}>
          <option value="off">"Off"</option>
          <option value="one_in_32">"3.125%"</option>
          <option value="one_in_16">"6.25%, as for first cousins"</option>
          <option value="one_in_8">"12.5%, as for half siblings"</option>
          <option value="one_in_4">"25%, as for full siblings"</option>
        </select>
      </label>
      <footer>
        <button class="primary">"Save"</button>
        <button type="button" on.click={on.close()}>"Cancel"</button>
      </footer>
    </form>
  </dialog.Dialog>
}

pub view NextSeasonDialog(current: Season, on.close) {
  // This stays as it was when the dialog opened, even if another geneticist ends the season first.
  var ending = current

  <dialog.Dialog aria-label="The next season" on.close={on.close()}>
    <form
      on.submit={
        // allow(unchecked-edit): `ending` is a var, so a refresh doesn't change it.
        await Server.seasons.start_next(Seen.of(@ending.number), form)
        on.close()
      }
    >
      <h2>"End “{@ending.name}”?"</h2>
      <p>
        "Its plan is kept as a record that can't be changed, and its proposals lapse. This can't be undone."
      </p>
      <Field label="The next season's name" name="name" required/>
      <label>
        <input type="checkbox" name="keeps_limits"/>
        "Keep each plant's limit"
      </label>
      <small class="muted">"Otherwise every limit is 0 until its curator sets it."</small>
      <footer>
        <button class="primary">"End it and start the next"</button>
        <button type="button" on.click={on.close()}>"Cancel"</button>
      </footer>
    </form>
  </dialog.Dialog>
}
