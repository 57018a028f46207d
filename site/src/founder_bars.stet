// A bar chart of every founder's share of the planned offspring.
import ../../src/genetics/balance { Standing }
import ../../src/plan { Chart }
import ./shares { FounderLink, percent }

// With `before`, each bar also shows the share that it would be changing from.
pub view FounderBars(chart: Chart, before: Chart? = none) {
  live largest = (chart.bars + (before?.bars else [])).map(bar => bar.percent).max() else 0.0
  live stretch = 100.0 / max(1.0, max(@largest, 2.0 * chart.even_percent))

  <div class="stack">
    <ul class="bars" aria-label="Each founder's share of the planned offspring">
      for i, bar in chart.bars key bar.founder.id {
        was = before?.bars.get(i)?.percent
        <li class="tinted is-{bar.standing.name}" style.--hue="{bar.founder.hue}">
          <FounderLink founder={bar.founder}/>
          <span class="track">
            <span class="fill" style.width="{bar.percent * @stretch}%"></span>
            if was is some(share) { <span class="was" style.width="{share * @stretch}%"></span> }
            <span class="even" style.width="{chart.even_percent * @stretch}%"></span>
          </span>
          <span class="number share">
            if was is some(share) { <small class="muted">"{percent(share)} → "</small> }
            {percent(bar.percent)}
          </span>
          <span class="badge standing {tone(bar.standing)}">{bar.standing.label}</span>
        </li>
      }
    </ul>
    <small class="muted legend">
      "The dashed line is an even share, {percent(chart.even_percent)}. "
      "A founder is fading below half an even share, and dominant above double."
      if before is not none { " The thin bars are the plan as it stands." }
    </small>
  </div>
}

table tone(standing: Standing) -> Literal {
  :lost     => ""
  :missing  => "danger"
  :fading   => "warning"
  :kept     => "success"
  :dominant => "hue-1"
}
