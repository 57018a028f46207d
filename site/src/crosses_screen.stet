// This season's crosses, beginning with those that are waiting for the person who is looking.
import extra/data_table { DataTable, column }
import widgets/relative_time { RelativeTime }
import ../../src/board { CrossRow }
import ../../src/crosses
import ./agreement_dialog { AgreementDialog }
import ./call_off { CallOffButton }
import ./layout { Shell }
import ./pairs { AgreedBy, Gain, KinNote, PairLinks }
import ./shares { ShareList, Strip }
import ./work_list

view CrossesScreen() at "/crosses" in Shell {
  live all_crosses = await Server.board.list()

  // The screen keeps the question, since a proposal's card may move or go while it's being asked.
  var asked: CrossRow? = none

  <title>"Crosses"</title>
  <header>
    <hgroup>
      <h1>"Crosses"</h1>
      <p>
        "A cross enters the plan when the curators of both plants agree. The seed parent comes first."
      </p>
    </hgroup>
    <a class="button primary" href="/crosses/new">"Propose a cross"</a>
  </header>
  <Proposals
    heading="Waiting for you"
    proposals={@all_crosses.filter(it => it.status is :awaiting_you)}
    on.agree={@asked = value}
  />
  <Proposals
    heading="Waiting for others"
    proposals={@all_crosses.filter(it => it.status is :awaiting_others)}
  />
  <Planned planned={@all_crosses.filter(it => it.status is :planned)}/>
  <CalledOff called_off={@all_crosses.filter(it => it.status is :called_off)}/>
  if @asked is some(asked) {
    <AgreementDialog
      key={asked.id}
      asked={asked}
      all_crosses={@all_crosses}
      on.close={@asked = none}
    />
  }
}

view Proposals(heading: Str, proposals: [CrossRow], on.agree: CrossRow) {
  if proposals.is_empty() { return }
  <section class="stack">
    <h2>{heading}</h2>
    <div class="proposals">
      for cross in proposals { <Proposal cross={cross} on.agree={on.agree(cross)}/> }
    </div>
  </section>
}

view Proposal(cross: CrossRow, on.agree) {
  <article class="card stack proposal">
    <hgroup>
      <h3><PairLinks cross={cross}/></h3>
      <p>"Proposed by {cross.proposer} · " <RelativeTime at={cross.proposed_at} is_past={true}/></p>
    </hgroup>
    <Strip shares={cross.shares}/>
    <small><ShareList shares={cross.shares}/></small>
    <KinNote kin={cross.kin}/>
    <small><Gain gain={cross.gain}/> " effective founders if it's agreed"</small>
    if not cross.note.is_blank() { <p class="note">"“{cross.note}”"</p> }
    if cross.obstacle is some(obstacle) { <p class="alert warning">{obstacle}</p> }
    <footer class="row">
      if cross.status is :awaiting_you {
        <button
          class="primary"
          aria-label="Agree to {cross.title}"
          disabled={cross.obstacle is not none}
          on.click={on.agree()}
        >
          "Agree"
        </button>
      } else {
        <span class="status">{cross.explanation}</span>
      }
      if cross.may_change { <CallOffButton cross={cross} class="ghost end"/> }
    </footer>
  </article>
}

view Planned(planned: List<CrossRow>) {
  live columns = [
    column("title", "Cross"),
    column("offspring", "Offspring", has_data: false),
    column("kinship", "Kinship", has_data: false),
    column("curators", "Curators"),
    column("note", "Note", hidden: true, cell_class: "wrap"),
    column("is_pollinated", "Pollinated"),
    data_table.actions_column("Actions", width: 100),
  ]
  live table = data_table.table(planned, cross => cross.id, @columns)

  <section class="stack">
    <h2>"In the plan"</h2>
    <DataTable table={@table} label="Planned crosses" empty="No cross has been agreed yet.">
      view cell(cross, field) {
        match field {
          "title" => <PairLinks cross={cross}/>
          "offspring" => <Strip shares={cross.shares} tabindex="0"/>
          "kinship" => <KinNote kin={cross.kin}/>
          "curators" => { <span>{cross.curators}</span><AgreedBy cross={cross}/> }
          "is_pollinated" => <PollinatedBox cross={cross}/>
          "actions" => if cross.may_change and not cross.is_pollinated {
            <CallOffButton cross={cross} class="small ghost"/>
          }
          else => "{@table.cell_text(cross, field)}"
        }
      }
      view buttons() {
        <button disabled={planned.is_empty()} on.click={work_list.download(@table.matching_rows())}>
          "Download"
        </button>
      }
    </DataTable>
  </section>
}

view PollinatedBox(cross: CrossRow) {
  // The box shows what's being saved until the server replies, and goes back if that's refused.
  live is_ticked =
    Server.crosses.set_pollinated.pending_for(cross.id)?.is_pollinated else cross.is_pollinated

  <input
    type="checkbox"
    aria-label="{cross.title} has been pollinated"
    checked={@is_ticked}
    disabled={not cross.may_change}
    on.change={Server.crosses.set_pollinated(cross.id, checked)}
  />
}

view CalledOff(called_off: [CrossRow]) {
  if called_off.is_empty() { return }
  <section class="stack">
    <h2>"Called off"</h2>
    <ul class="list called-off">
      for cross in called_off.reversed() {
        <li>
          <div><PairLinks cross={cross}/><small class="note">{cross.explanation}</small></div>
        </li>
      }
    </ul>
  </section>
}
