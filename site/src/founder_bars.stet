// A bar chart of every founder's share of the planned offspring.
import ../../src/genetics/balance { Standing }
import ../../src/plan { Chart }
import ./shares { FounderLink, UnknownLabel, percent }

// With `before`, each bar also shows the share that it would be changing from.
pub view FounderBars(chart: Chart, before: Chart? = none) {
  live largest = max(largest_in(chart), before.map(largest_in) else 0.0)
  live stretch = 100.0 / max(1.0, max(@largest, 2.0 * chart.even_percent))

  <div class="stack">
    <ul class="bars" aria-label="Each founder's share of the planned offspring">
      for i, bar in chart.bars key bar.founder.id {
        <li class="tinted is-{bar.standing.name}" style.--hue="{bar.founder.hue}">
          <FounderLink founder={bar.founder}/>
          <Measure
            now={bar.percent}
            was={before?.bars.get(i)?.percent}
            even={chart.even_percent}
            stretch={@stretch}
          />
          <span class="badge standing {tone(bar.standing)}">{bar.standing.label}</span>
        </li>
      }
      if chart.unknown_percent > 0.0 {
        <li class="unknown">
          <UnknownLabel/>
          <Measure now={chart.unknown_percent} was={before?.unknown_percent} stretch={@stretch}/>
        </li>
      }
    </ul>
    <small class="muted legend">
      "The dashed line is an even share, {percent(chart.even_percent)}. "
      if 0.0 < chart.unknown_percent < 100.0 { "Only the known part is divided into even shares. " }
      "A founder is fading below half an even share, and dominant above double."
      if before is not none { " The thin bars are the plan as it stands." }
    </small>
  </div>
}

fn largest_in(chart: Chart) -> F64 {
  max(chart.bars.map(bar => bar.percent).max() else 0.0, chart.unknown_percent)
}

// One bar and its figure.
view Measure(now: F64, was: F64?, stretch: F64, even: F64? = none) {
  <span class="track">
    <span class="fill" style.width="{now * stretch}%"></span>
    if was is some(share) { <span class="was" style.width="{share * stretch}%"></span> }
    if even is some(share) { <span class="even" style.width="{share * stretch}%"></span> }
  </span>
  <span class="number share">
    if was is some(share) { <small class="muted">"{percent(share)} → "</small> }
    {percent(now)}
  </span>
}

table tone(standing: Standing) -> Literal {
  :lost     => ""
  :missing  => "danger"
  :fading   => "warning"
  :kept     => "success"
  :dominant => "hue-1"
}
