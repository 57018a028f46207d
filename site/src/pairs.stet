// What's shown for a pair of plants, wherever they appear.
import icons { Icon }
import ../../src/board { CrossRow, Kin }
import ./shares { inbreeding }

pub view PairLinks(cross: CrossRow) {
  <span class="pair">
    <a href="/plants/{cross.seed.id}">{cross.seed.name}</a>
    " × "
    <a href="/plants/{cross.pollen.id}">{cross.pollen.name}</a>
  </span>
}

// A planned cross mustn't pass for the decision of someone who was given its plant afterward.
pub view AgreedBy(cross: CrossRow) {
  if cross.has_changed_hands {
    <small class="agreed-by">"Agreed by {cross.agreed_by}"</small>
  }
}

pub view KinNote(kin: Kin, always_has_figure: Bool = false) {
  figure = "{inbreeding(kin.inbreeding_percent, kin.has_unknown_ancestry)} inbreeding"

  <span class="kin">
    if kin.warning is some(warning) {
      <span class="badge warning"><Icon name={icons.flag}/>{warning.relation}</span>
      " "
      if warning.ancestors.is_empty() {
        <small>{figure}</small>
      } else {
        <small>"through {warning.ancestors}, {figure}"</small>
      }
    } else if kin.inbreeding_percent > 0.0 {
      <small>"No close ancestor, {figure}"</small>
    } else {
      <small>
        if kin.has_unknown_ancestry { "No known ancestor in common" } else { "Unrelated" }
        if always_has_figure { ", {figure}" }
      </small>
    }
  </span>
}

// A change in the number of effective founders.
pub view Gain(gain: F64) {
  amount = gain.abs().to_fixed(2)

  if amount == "0.00" {
    <span class="gain muted">{amount}</span>
  } else if gain > 0.0 {
    <strong class="gain success">"+{amount}"</strong>
  } else {
    <span class="gain danger">"−{amount}"</span>
  }
}
