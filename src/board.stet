// This season's crosses, as one person sees them.
import fields
import server/backend { User }
import server/members { Members }
import ../share/wording { listed }
import ./agreements
import ./crosses { Terms }
import ./garden { Garden, Named, Share }
import ./genetics/ancestry { Pool }
import ./genetics/balance
import ./genetics/flags { Flag }
import ./genetics/kinship { Kinships }
import ./records { Cross, Parents }
import ./state { database }

pub type Status = awaiting_you | awaiting_others | planned | called_off

pub data CrossRow {
  key id: Text,
  terms: Terms,
  title: Text,
  seed: Named,
  pollen: Named,
  curators: Text,
  // Who agreed to a planned cross, and whether its plants now have other curators than those.
  agreed_by: Text,
  has_changed_hands: Bool,
  shares: List<Share>,
  kin: Kin,
  proposer: Text,
  proposed_at: Moment,
  note: Text,
  status: Status,
  is_pollinated: Bool,
  // Whom it's waiting for, or who called it off and why.
  explanation: Text,
  // What would keep a proposal out of the plan.
  obstacle: Text?,
  // How many effective founders a proposal would add to the plan.
  gain: F64,
  may_change: Bool,
}

pub CrossRow is fields.Fields

// How a pair is related. `warning` is there if they have a close ancestor in common, or are highly
// inbred. With any unknown ancestry, the inbreeding could be higher.
pub data Kin { inbreeding_percent: F64, has_unknown_ancestry: Bool, warning: Warning? }
pub data Warning { flag: Flag, relation: Text, ancestors: Text }

pub fn Kin.new(garden: Garden, kinships: Kinships, pair: Parents) -> Kin {
  claim if succeeds {
    is_high = flags.reaches(kinships.between(pair.seed, pair.pollen), garden.criteria.level)
    (result.warning is not none) == (garden.are_close(pair.seed, pair.pollen) or is_high)
      and result.has_unknown_ancestry == (garden.pedigree.unknown_in_pair(pair) > 0)
  }

  // The level never removes or changes a flag that the depth gives.
  claim if succeeds and garden.are_close(pair.seed, pair.pollen) {
    result.warning?.flag == garden.flag_by_depth(pair)
  }

  claim if succeeds
      and not garden.are_close(pair.seed, pair.pollen)
      and result.warning is some(shown) {
    shown.flag.relation is :high_inbreeding and shown.flag.ancestors.is_empty()
  }

  inbreeding = kinships.between(pair.seed, pair.pollen)
  warning = garden.flag(pair, inbreeding).map(flag => Warning {
    flag,
    relation: flag.relation.label,
    ancestors: listed(flag.ancestors.map(id => garden.named(id).name)),
  })

  Kin {
    inbreeding_percent: inbreeding.percent(),
    has_unknown_ancestry: pair.both().any(id => garden.pedigree.ancestry(id).unknown > 0),
    warning,
  }
}

export query list(user: User) -> List<CrossRow> {
  // The accounts are read first, so that nobody is seen to be back before their agreements are
  // gone.
  accounts = database.members()
  garden = Garden(database.state(), user)
  planned = garden.balance(garden.planned_pairs()).planned
  kinships = Kinships(garden.pedigree)
  var rows = List<CrossRow>()
  for id, cross in garden.crosses {
    kin = Kin(garden, kinships, cross.parents)
    rows.push(CrossRow(garden, accounts, id, cross, kin, planned))
  }

  rows
}

fn CrossRow.new(
  garden: Garden,
  accounts: Members,
  id: Str,
  cross: Cross,
  kin: Kin,
  planned: Pool,
) -> CrossRow {
  offspring = garden.pedigree.offspring(cross.parents)
  pair = cross.parents.both()
  curator_ids = pair.map(plant => copy garden.plant(plant).curator_id)
  agreed_ids = cross.planned_by()
  awaited = yet_to_agree(garden, accounts, cross)
  CrossRow {
    id,
    terms: Terms(id, cross, kin.warning?.flag),
    title: garden.title(cross.parents),
    seed: garden.named(cross.parents.seed),
    pollen: garden.named(cross.parents.pollen),
    curators: people(garden, curator_ids),
    agreed_by: people(garden, agreed_ids),
    has_changed_hands: cross.is_planned() and Set.of(agreed_ids) != Set.of(curator_ids),
    shares: garden.shares(offspring),
    kin,
    proposer: garden.person(cross.proposer_id),
    proposed_at: cross.proposed_at,
    note: cross.note,
    status: status_of(garden, cross, awaited),
    is_pollinated: cross.is_pollinated,
    explanation: explain(garden, cross, awaited),
    obstacle: pair.filter_map(plant => garden.obstacle(plant)).first(),
    gain: balance.gain(planned, offspring),
    may_change: pair.any(plant => garden.viewer.may_tend(garden.plant(plant))),
  }
}

fn status_of(garden: Garden, cross: Cross, awaited: [Text]) -> Status {
  match cross.stage {
    :proposed if awaited.has(garden.viewer.id) => :awaiting_you
    :proposed => :awaiting_others
    :planned => :planned
    :called_off(_) => :called_off
  }
}

fn explain(garden: Garden, cross: Cross, awaited: [Text]) -> Text {
  match cross.stage {
    :proposed => "Waiting for {people(garden, awaited)}"
    :planned => "Agreed"
    :called_off(ending) if ending.reason.is_blank() => "Called off by {garden.person(ending.by)}"
    :called_off(ending) => "Called off by {garden.person(ending.by)}: {ending.reason}"
  }
}

fn yet_to_agree(garden: Garden, accounts: Members, cross: Cross) -> List<Text> {
  sides = [
    (cross.parents.seed, cross.seed_agreed_by),
    (cross.parents.pollen, cross.pollen_agreed_by),
  ]
  sides.filter_map(((id, agreed_by)) => {
    plant = garden.plant(id)
    if agreements.stands(accounts, plant, agreed_by) { none } else { some(copy plant.curator_id) }
  })
}

fn people(garden: Garden, ids: [Text]) -> Text {
  var names = List<Text>()
  for id in Set.of(ids) { names.push(garden.person(id)) }
  names.join(" and ")
}
