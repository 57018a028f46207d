// Shows what a cross would do to the plan, and then proposes it.
import calls
import router
import widgets/dialog
import widgets/toasts
import ../../src/crosses
import ../../src/matchmaking { Partner }
import ../../src/plants { PlantRow }
import ../../src/records { Note, Parents }
import ./founder_bars { FounderBars }
import ./pairs { KinNote }

pub view ProposalDialog(plant: PlantRow, partner: Partner, on.close) {
  live preview = Server.matchmaking.preview(plant.id, partner.id)
  live decision = calls.deciding_on(partner.kin.warning?.flag)
  live other_curator = if plant.is_mine { partner.curator } else { plant.curator }

  fn send(seed: Int, note: Note) {
    pollen = if seed == plant.id { partner.id } else { plant.id }
    terms = await Server.crosses.propose(Parents { seed, pollen }, @decision.seen, note)
    outcome = if terms.is_planned {
      "It's in the plan."
    } else {
      "It's waiting for {@other_curator}."
    }

    toasts.show(outcome, kind: :success)
    router.push("/crosses")
  }

  <dialog.Dialog class="proposal-dialog" aria-label="Propose this cross" on.close={on.close()}>
    // allow(unchecked-edit): this adds a cross, and replaces nothing.
    <form on.submit={await send(form)}>
      <h2>"{plant.name} with {partner.name}"</h2>
      <KinNote kin={partner.kin}/>
      if @preview is some(charts) {
        <FounderBars chart={charts.after} before={charts.before}/>
      }
      <fieldset class="row">
        <legend>"Which plant bears the seed?"</legend>
        <label><input type="radio" name="seed" value="{plant.id}" checked/> {plant.name}</label>
        <label><input type="radio" name="seed" value="{partner.id}"/> {partner.name}</label>
      </fieldset>
      <label>"Note (optional)" <input name="note"/></label>
      <footer>
        <button class="primary">
          if plant.is_mine and partner.is_mine {
            "Add to the plan"
          } else {
            "Propose to {@other_curator}"
          }
        </button>
        <button type="button" on.click={on.close()}>"Cancel"</button>
      </footer>
    </form>
  </dialog.Dialog>
}
