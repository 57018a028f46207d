// An unknown parent's half is carried along, and is never credited to a founder.
import server/scenarios
import ./board { Kin }
import ./main { play }
import ./three_founders { Trio, three_founders }

with scenarios

fn shares_of(trio: Trio, name: Str) -> List<Text> {
  trio.plant(name).shares.map(it => "{it.founder?.name else "?"} {it.percent.to_fixed(0)}%")
}

// The unknown share, an even share and the effective founders.
fn figures(trio: Trio) -> List<Text> {
  chart = trio.chart()
  [chart.unknown_percent, chart.even_percent, chart.effective_founders].map(it => it.to_fixed(2))
}

// O is A × unknown, and N is C × unknown. Only O × B is planned.
fn partly_unknown() -> Trio {
  trio = three_founders()
  trio.add("O", "A × unknown", trio.ann)
  trio.add("N", "C × unknown", trio.cy)
  trio.propose(trio.ann, "O", "B")
  trio.agree(trio.bo)
  trio
}

test "the chart has the plan's unknown share, until the parent is corrected" {
  play(() => {
    trio = partly_unknown()
    expect shares_of(trio, "O") == ["A 50%", "? 50%"]
    expect trio.plant("O").generation == 1 and trio.plant("O").parentage == "A × unknown"
    expect trio.bars() == ["A 25% kept", "B 50% kept", "C 0% missing"]
    expect figures(trio) == ["25.00", "25.00", "1.80"] and trio.needs() == ["C 100", "N 50"]

    trio.correct("O", "A × C")
    expect trio.last_cross().status is :planned
    expect trio.bars() == ["A 25% kept", "B 50% kept", "C 25% kept"]
    expect figures(trio) == ["0.00", "33.33", "2.67"]
  })
}

test "the unknown share comes last, even if it's the largest" {
  play(() => {
    trio = three_founders()
    trio.add("O", "unknown × A", trio.ann)
    trio.add("R", "unknown × O", trio.ann)
    expect shares_of(trio, "R") == ["A 25%", "? 75%"]
    expect trio.plant("R").generation == 2 and trio.plant("R").parentage == "unknown × O"
  })
}

fn flag_of(kin: Kin) -> (Text, F64, Bool) {
  flag = kin.warning.map(it => "{it.relation} through {it.ancestors}") else ""
  (flag, kin.inbreeding_percent, kin.has_unknown_ancestry)
}

test "unknown parents aren't in common, and correcting one ends an agreement if the flag changes" {
  play(() => {
    trio = three_founders()
    trio.add("O", "A × unknown", trio.ann)
    trio.add("M", "A × unknown", trio.bo)
    trio.add("N", "C × unknown", trio.cy)
    expect flag_of(trio.kin(trio.ann, "O", "N")) == ("", 0.0, true)
    expect flag_of(trio.kin(trio.ann, "O", "M")) == ("Half siblings through A", 12.5, true)

    trio.propose(trio.ann, "O", "M")
    trio.correct("O", "A × B")
    expect flag_of(trio.last_cross().kin) == ("Half siblings through A", 12.5, true)
    expect trio.last_cross().explanation == "Waiting for bo"
    trio.correct("M", "A × B")
    expect flag_of(trio.last_cross().kin) == ("Full siblings through A and B", 25.0, false)
    expect trio.last_cross().explanation == "Waiting for ann and bo"

    trio.agree(trio.ann)
    trio.correct("M", "A × unknown")
    expect trio.last_cross().explanation == "Waiting for ann and bo"
  })
}

test "a plan of wholly unknown plants misses every founder" {
  play(() => {
    trio = three_founders()
    trio.add("U", "unknown × unknown", trio.ann)
    trio.add("V", "unknown × unknown", trio.ann)
    trio.add("U1", "cutting of U", trio.ann)
    for name in ["U", "V", "U1"] { expect shares_of(trio, name) == ["? 100%"] }
    expect flag_of(trio.kin(trio.ann, "U", "V")) == ("", 0.0, true)
    expect flag_of(trio.kin(trio.ann, "U", "U1")) == ("Same clone through U", 50.0, true)

    trio.propose(trio.ann, "U", "V")
    expect trio.bars() == ["A 0% missing", "B 0% missing", "C 0% missing"]
    expect figures(trio) == ["100.00", "33.33", "0.00"]
    expect trio.needs() == ["A 100", "B 100", "C 100"]
  })
}
