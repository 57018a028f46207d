// Small ways to show how much of something comes from each founder.
import ../../src/garden { Founder, Share }

// Rounding never makes a founder look absent when it's there, or alone when it isn't.
pub fn percent(value: F64) -> Text {
  if 0.0 < value < 0.1 { return "<0.1%" }
  if 99.9 < value < 100.0 { return ">99.9%" }
  digits = ((value * 10.0).round() / 10.0).to_fixed(1)
  "{digits.strip_suffix(".0") else digits}%"
}

expect [0.0, 0.001, 6.25, 50.0, 99.99].map(percent) == ["0%", "<0.1%", "6.3%", "50%", ">99.9%"]

// Unknown ancestry could only add to it. "At least <0.1%" would make no sense.
pub fn inbreeding(value: F64, has_unknown_ancestry: Bool) -> Text {
  if not has_unknown_ancestry { return percent(value) }
  "at least {percent(if value < 0.1 { 0.0 } else { min(value, 99.9) })}"
}

test inbreeding {
  0.01, false => "<0.1%"
  0.01, true  => "at least 0%"
  12.5, true  => "at least 12.5%"
  99.99, true => "at least 99.9%"
}

pub fn in_words(shares: [Share]) -> Text {
  shares.map(share => "{share.founder?.name else "Unknown"} {percent(share.percent)}").join(", ")
}

// A bar that's divided among the founders. If no screen has its shares in words, give it a
// `tabindex`, so that a keyboard can open its tooltip.
pub view Strip(shares: [Share], ...span) {
  <span class="strip" role="img" aria-label={in_words(shares)} data-tip={in_words(shares)} ...>
    for share in shares key share.founder?.id {
      if share.founder is some(founder) {
        <span class="tinted" style.--hue="{founder.hue}" style.width="{share.percent}%"></span>
      } else {
        <span class="unknown" style.width="{share.percent}%"></span>
      }
    }
  </span>
}

pub view FounderLink(founder: Founder) {
  <a class="founder tinted" style.--hue="{founder.hue}" href="/plants/{founder.id}">
    {founder.name}
  </a>
}

pub view UnknownLabel() { <span class="unknown unknown-label">"Unknown"</span> }

pub view ShareList(shares: [Share]) {
  <span class="share-list">
    for share in shares key share.founder?.id {
      <span>
        if share.founder is some(founder) {
          <FounderLink founder={founder}/>
        } else {
          <UnknownLabel/>
        }
        " "
        <span class="number muted">{percent(share.percent)}</span>
      </span>
    }
  </span>
}
