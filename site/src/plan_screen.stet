// The first screen: which founders the plan keeps, and which are fading.
import ../../share/wording { listed }
import ../../src/account
import ../../src/board { CrossRow }
import ../../src/plan { Chart, Overview }
import ../../src/seasons
import ../../src/unused
import ./flower { Flower }
import ./founder_bars { FounderBars }
import ./layout { Shell }
import ./pairs { AgreedBy, KinNote, PairLinks }
import ./unused_plants { UnusedPlants }

view PlanScreen() at "/" in Shell {
  live me = await Server.account.me()
  live overview = await Server.plan.overview()
  live settings = await Server.seasons.settings()
  live crosses = await Server.board.list()
  live unused_plants = await Server.unused.list()
  live waiting_count = @crosses.count(cross => cross.status is :awaiting_you)
  live flagged =
    @crosses.filter(cross => cross.status is :planned and cross.kin.warning is not none)

  <title>"The plan"</title>
  if not @overview.has_plants {
    <NoPlants is_geneticist={@me.role is :geneticist}/>
    return
  }
  <header>
    <hgroup>
      <h1>
        if not @settings.species.is_blank() { <i>{@settings.species}</i> ", " } {
          @settings.season_name
        }
      </h1>
      <p class="verdict">{verdict(@overview.planned)}</p>
    </hgroup>
    if @waiting_count > 0 {
      <a class="button" href="/crosses">
        "{@waiting_count.with_noun("proposal is", "proposals are")} waiting for you"
      </a>
    }
    <a class="button primary" href="/crosses/new">"Propose a cross"</a>
  </header>
  <Figures chart={@overview.planned} flagged_count={@flagged.size}/>
  <Shares overview={@overview}/>
  <UnusedPlants plants={@unused_plants}/>
  <Flagged flagged={@flagged}/>
}

view NoPlants(is_geneticist: Bool) {
  <div class="empty">
    <h1>"Begin with the founders"</h1>
    <p>"No plants have been recorded yet."</p>
    if is_geneticist {
      <div class="row">
        <a class="button primary" href="/plants/new">"Record a plant"</a>
        <a class="button" href="/plants/import">"Import a spreadsheet, or try an example"</a>
      </div>
    }
  </div>
}

fn verdict(chart: Chart) -> Text {
  if chart.cross_count == 0 { return "No cross has been agreed yet." }
  at_risk =
    chart.bars.filter(bar => bar.standing is :missing | :fading).map(bar => copy bar.founder.name)
  match at_risk {
    [] => "The plan keeps every surviving founder."
    [only] => "{only} is fading or missing."
    _ if at_risk.size > 5 => "{at_risk.size} founders are fading or missing."
    else => "{listed(at_risk)} are fading or missing."
  }
}

view Figures(chart: Chart, flagged_count: Int) {
  lost = chart.bars.count(bar => bar.standing is :lost)

  <dl class="stats">
    <div>
      <dt>"Planned crosses"</dt><dd>"{chart.cross_count}"</dd><dd>"Each counts equally"</dd>
    </div>
    <div>
      <dt>"Founders in the plan"</dt>
      <dd>"{chart.bars.count(bar => bar.percent > 0.0)} of {chart.bars.size}"</dd>
      <dd>"{lost} already lost"</dd>
    </div>
    <div>
      <dt>"Effective founders"</dt>
      <dd>{chart.effective_founders.to_fixed(2)}</dd>
      <dd>"{chart.bars.size - lost} if shares were even"</dd>
    </div>
    <div>
      <dt>"Flagged pairs"</dt><dd>"{flagged_count}"</dd><dd>"Close ancestor or high inbreeding"</dd>
    </div>
  </dl>
}

view Shares(overview: Overview) {
  var wants_preview = false
  live proposal_count = overview.with_proposals.cross_count - overview.planned.cross_count
  live is_preview = @wants_preview and @proposal_count > 0
  live chart = if @is_preview { overview.with_proposals } else { overview.planned }

  <div class="card stack">
    <div class="row">
      <h2>"Each founder's share of the planned offspring"</h2>
      if @proposal_count > 0 {
        <label class="end">
          <input type="checkbox" role="switch" checked={edit @wants_preview}/>
          "Preview with {@proposal_count.with_noun("proposal", "proposals")}"
        </label>
      }
    </div>
    <div class="charts">
      <Flower chart={@chart}/>
      <FounderBars
        chart={@chart}
        before={if @is_preview { some(copy overview.planned) } else { none }}
      />
    </div>
  </div>
}

view Flagged(flagged: [CrossRow]) {
  if flagged.is_empty() { return }
  <section class="stack">
    <h2>"Planned pairs with a close ancestor in common or high inbreeding"</h2>
    <ul class="list flagged">
      for cross in flagged {
        <li>
          <div>
            <PairLinks cross={cross}/><small>{cross.curators}</small><AgreedBy cross={cross}/>
          </div>
          <KinNote kin={cross.kin}/>
        </li>
      }
    </ul>
  </section>
}
