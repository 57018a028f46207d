// Every season's plan side by side, which shows a founder that has been fading for years.
import extra/data_table { column }
import ../../src/account
import ../../src/garden { Founder }
import ../../src/seasons { Season }
import ./flower { Flower }
import ./layout { Shell }
import ./season_dialogs { NextSeasonDialog, SettingsDialog }
import ./shares { FounderLink, UnknownLabel, percent }

view SeasonsScreen() at "/seasons" in Shell {
  live me = await Server.account.me()
  live history = await Server.seasons.history()
  live settings = await Server.seasons.settings()
  var is_editing = false
  var is_ending = false

  <title>"Seasons"</title>
  <header>
    <h1>"Seasons"</h1>
    if @me.role is :geneticist {
      <button on.click={@is_editing = true}>"Settings"</button>
      <button class="primary" on.click={@is_ending = true}>"Start the next season"</button>
    }
  </header>
  <div class="seasons">
    for season in @history.reversed() {
      <SeasonCard season={season} is_current={season.number == @history.size}/>
    }
  </div>
  <Trends seasons={@history.reversed()}/>
  if @is_editing {
    <SettingsDialog settings={@settings} on.close={@is_editing = false}/>
  }
  if @is_ending and @history.last() is some(current) {
    <NextSeasonDialog key={1} current={current} on.close={@is_ending = false}/>
  }
}

view SeasonCard(season: Season, is_current: Bool) {
  <article class="card stack">
    <div class="row">
      <h2>{season.name}</h2>
      if is_current { <span class="badge success">"Being planned"</span> }
    </div>
    <Flower chart={season.chart}/>
    if season.chart.unknown_percent > 0.0 {
      <small class="unknown-share">
        <UnknownLabel/> " {percent(season.chart.unknown_percent)}"
      </small>
    }
    <details>
      <summary>
        "{season.crosses.size.with_noun("cross", "crosses")}, {season.chart.effective_founders.to_fixed(2)} effective founders"
      </summary>
      <ul class="list">
        for i, cross in season.crosses key i {
          <li>
            <div>{cross.title}</div> if cross.is_pollinated {
              <span class="badge">"Pollinated"</span>
            }
          </li>
        }
      </ul>
    </details>
  </article>
}

// A season's column is named by its number.
fn share_in(seasons: [Season], column_name: Str, founder: Founder) -> F64? {
  season = try seasons.first_where(it => "{it.number}" == column_name)
  season.chart.bars.first_where(bar => bar.founder.id == founder.id)?.percent
}

view Trends(seasons: [Season]) {
  live columns = [column("name", "Founder")]
    + seasons.map(season => column("{season.number}", season.name, numeric: true, has_data: false))
  live founders = seasons[0].chart.bars.map(bar => copy bar.founder)
  live table = data_table.table(@founders, founder => "{founder.id}", @columns, is_paged: false)

  <section class="stack">
    <h2>"Each founder's share, season by season"</h2>
    <data_table.Table
      table={@table}
      label="Shares by season"
      empty="There are no founders yet."
      cards={false}
      class="pin-first"
      style.max-height="80vh"
    >
      // Unknown isn't one of the table's own rows, so it stays last however those are sorted.
      view body() {
        <data_table.Rows table={@table}>
          view row(index, row) {
            <data_table.TableRow table={@table} index={index} row={row}>
              view cell(founder, field) {
                <TrendCell seasons={seasons} founder={founder} field={field}/>
              }
            </data_table.TableRow>
          }
        </data_table.Rows>
        if seasons.any(season => season.chart.unknown_percent > 0.0) {
          <UnknownTrend seasons={seasons}/>
        }
      }
    </data_table.Table>
  </section>
}

view TrendCell(seasons: [Season], founder: Founder, field: Str) {
  match share_in(seasons, field, founder) {
    some(share) => <span class="trend tinted" style.--hue="{founder.hue}" style.--share="{share}%">
      {percent(share)}
    </span>
    none => <FounderLink founder={founder}/>
  }
}

view UnknownTrend(seasons: [Season]) {
  <tr>
    <td><UnknownLabel/></td>
    for season in seasons {
      share = season.chart.unknown_percent
      <td><span class="trend unknown" style.--share="{share}%">{percent(share)}</span></td>
    }
  </tr>
}
