// The plan as a flower, with a petal for each founder. A petal's area is that founder's share, and
// its dashed outline is an even share, so a balanced plan is a whole flower.
import ../../src/plan { Bar, Chart }
import ./shares { percent }

// With more founders than this, their names would run into each other.
const most_names = 16
const radians_per_degree = 3.141592653589793 / 180.0

pub view Flower(chart: Chart) {
  live largest = max(chart.bars.map(bar => bar.percent).max() else 0.0, chart.even_percent)
  live outline = petal_outline(chart.bars.size)

  <svg
    class="flower"
    viewBox="-160 -128 320 256"
    role="img"
    aria-label="The founders' shares, as petals"
  >
    for i, bar in chart.bars key bar.founder.id {
      angle = 360.0 * F64(i) / F64(chart.bars.size)
      <g
        class="tinted is-{bar.standing.name}"
        style.--hue="{bar.founder.hue}"
        data-tip="{bar.founder.name} {percent(bar.percent)}"
      >
        <g transform="rotate({angle})">
          <path class="petal" d={@outline} transform="scale({petal_scale(bar.percent, @largest)})"/>
          <path
            class="even"
            d={@outline}
            transform="scale({petal_scale(chart.even_percent, @largest)})"
          />
        </g>
        if chart.bars.size <= most_names {
          <PetalName
            bar={bar}
            angle={angle}
            reach={petal_scale(max(bar.percent, chart.even_percent), @largest)}
          />
        }
      </g>
    }
    <circle class="heart" r="7"/>
  </svg>
}

// A name goes just beyond its petal's tip, but never so near the middle that the names crowd.
view PetalName(bar: Bar, angle: F64, reach: F64) {
  radius = 10.0 + 100.0 * max(reach, 0.7)
  x = radius * (angle * radians_per_degree).sin()
  y = -radius * (angle * radians_per_degree).cos()

  <text x={x} y={y} class.leftward={x < -20.0} class.rightward={x > 20.0}>{bar.founder.name}</text>
}

// A petal that's 100 long and points up. The more there are, the narrower each is.
fn petal_outline(count: Int) -> Text {
  width = min(46.0, 250.0 / F64(max(count, 1)))
  "M 0 0 C {width * 0.6} -25 {width * 1.3} -72 0 -100 C {-width * 1.3} -72 {-width * 0.6} -25 0 0 Z"
}

fn petal_scale(share: F64, largest: F64) -> F64 {
  if share == 0.0 { 0.0 } else { (share / largest).sqrt() }
}
