import calls
import widgets/dialog
import ../../src/board { CrossRow }
import ../../src/crosses

// A button that calls a cross off, once the person has had the chance to say why.
pub view CallOffButton(cross: CrossRow, ...button) {
  live decision = calls.deciding_on(cross.terms)
  live verb = if cross.status is :awaiting_you { "Decline" } else { "Call off" }
  var is_asking = false

  <button aria-label="{@verb} {cross.title}" on.click={@is_asking = true} ...>{@verb}</button>
  if @is_asking {
    <dialog.Dialog aria-label="{@verb} this cross?" on.close={@is_asking = false}>
      <form on.submit={await Server.crosses.call_off(@decision.seen, form)}>
        <h2>"{@verb} {cross.title}?"</h2>
        <label>"Reason (optional)" <textarea name="reason" autofocus></textarea></label>
        <footer>
          <button class="danger">"{@verb} the cross"</button>
          <button type="button" on.click={@is_asking = false}>"Keep it"</button>
        </footer>
      </form>
    </dialog.Dialog>
  }
}
