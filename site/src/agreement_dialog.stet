// Asks a curator whether they agree to one proposal.
import calls { Seen }
import widgets/dialog
import ../../src/board { CrossRow }
import ../../src/crosses
import ./pairs { KinNote }

// `asked` is the proposal as it was when the question opened, and `all_crosses` are as they are
// now. If it changes, the question stays open to say so, and a late press can't land behind it.
pub view AgreementDialog(asked: CrossRow, all_crosses: [CrossRow], on.close) {
  live current = all_crosses.first_where(cross => cross.id == asked.id)
  live shown = @current else asked
  var has_flag_changed = false
  live refusal = refusal_of(@current, @has_flag_changed)

  // A changed flag ends the question, even if it's changed back.
  task watch_flag {
    run while @shown.terms.flag != asked.terms.flag

    @has_flag_changed = true
  }

  fn send() {
    // allow(unchecked-edit): no refresh changes `asked`.
    await Server.crosses.agree(Seen.of(asked.terms))
    on.close()
  }

  <dialog.AlertDialog aria-label="Agree to this cross?" on.close={on.close()}>
    <form on.submit={await send()}>
      <h2>"Agree to {@shown.title}?"</h2>
      <KinNote kin={@shown.kin} always_has_figure={true}/>

      // While the agreement is being sent, a change may be its own doing.
      if @refusal is some(refusal) and Server.crosses.agree.pending.is_empty() {
        <p class="alert warning" role="alert">{refusal}</p>
      }
      <footer>
        <button class="primary" disabled={@refusal is not none}>"Agree to the cross"</button>
        <button type="button" autofocus on.click={on.close()}>"Cancel"</button>
      </footer>
    </form>
  </dialog.AlertDialog>
}

fn refusal_of(current: CrossRow?, has_flag_changed: Bool) -> Text? {
  cross = current else return "This proposal has lapsed, since its season has ended."
  match cross.status {
    :called_off => "{cross.title} has gone. {cross.explanation}"
    :planned | :awaiting_others => "{cross.title} is no longer waiting for you."
    _ if has_flag_changed => "The flag on {cross.title} has changed. Cancel, and decide again."
    :awaiting_you => cross.obstacle
  }
}
