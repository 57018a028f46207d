// Which pairs are flagged, and what each flag says.
part close_relatives

import ../records { Depth, InbreedingLevel, Origin, Parents, PlantId, Settings }
import ./kinship { Kinship, Kinships, all_parts }
import ./parentage { Parentage }
import ./pedigree { Pedigree }

pub table Relation | label: Str {
  same_clone       | "Same clone"
  parent           | "Parent and offspring"
  full_siblings    | "Full siblings"
  half_siblings    | "Half siblings"
  direct_line      | "Ancestor and descendant"
  shared_ancestor  | "Close relatives"
  high_inbreeding  | "High inbreeding"
}

// A warning that two plants have these close ancestors in common. One for high inbreeding has none.
pub data Flag { relation: Relation, ancestors: List<PlantId> }

// What the geneticist has chosen to flag.
pub data Criteria { depth: Depth, level: InbreedingLevel }

pub fn Criteria.new(settings: Settings) -> Criteria {
  Criteria { depth: settings.closeness, level: settings.inbreeding_level }
}

// A pair's flag, for the screens and for changes alike. The caller works out the pair's inbreeding,
// which is slow, and which a screen also shows.
pub fn of_pair(
  parentage: Parentage,
  criteria: Criteria,
  pair: Parents,
  inbreeding: Kinship,
) -> Flag? {
  depth_flag = by_depth(parentage, pair.seed, pair.pollen, criteria.depth)
  with_level(depth_flag, inbreeding, criteria.level)
}

// Every pair's flag, as it was at one moment.
pub type Flags {
  parentage: Parentage,
  criteria: Criteria,
  kinships: Kinships?,  // These are slow to work out, so there are none while the level is off.
}

pub fn Flags.new(take parentage: Parentage, criteria: Criteria) -> Flags {
  if criteria.level is :off { return Flags { parentage, criteria, kinships: none } }
  traced = Pedigree.trace(parentage) catch _ { panic("an invariant keeps it traceable") }
  Flags { parentage, criteria, kinships: Kinships(traced) }
}

pub fn Flags.of(self, pair: Parents) -> Flag? {
  // While the level is off, any figure gives the same flag.
  inbreeding = @kinships?.between(pair.seed, pair.pollen) else Kinship { parts: 0 }
  of_pair(@parentage, @criteria, pair, inbreeding)
}

// ## The level

// Whether it's at or above the level, which is given here in thousandths of a percent.
pub spec fn reaches(inbreeding: Kinship, level: InbreedingLevel) -> Bool {
  match level {
    :off => false
    :one_in_32 => 100_000 * inbreeding.parts >= 3_125 * all_parts
    :one_in_16 => 100_000 * inbreeding.parts >= 6_250 * all_parts
    :one_in_8 => 100_000 * inbreeding.parts >= 12_500 * all_parts
    :one_in_4 => 100_000 * inbreeding.parts >= 25_000 * all_parts
  }
}

table lowest_flagged(level: InbreedingLevel) -> i128? {
  :off       => none
  :one_in_32 => all_parts / 32
  :one_in_16 => all_parts / 16
  :one_in_8  => all_parts / 8
  :one_in_4  => all_parts / 4
}

// The flag that the depth gives a pair, or else one for reaching the level.
fn with_level(take depth_flag: Flag?, inbreeding: Kinship, level: InbreedingLevel) -> Flag? {
  claim (result is not none) == (old depth_flag is not none or reaches(inbreeding, level))
  claim if old depth_flag is not none or level is :off { result == old depth_flag }
  claim if old depth_flag is none and result is some(warning) {
    warning.relation is :high_inbreeding and warning.ancestors.is_empty()
  }

  if depth_flag is not none { return depth_flag }
  if inbreeding.parts < try lowest_flagged(level) { return none }
  Flag { relation: :high_inbreeding, ancestors: [] }
}

// Once the level flags a pair, no pair that's more inbred can look safer. And whichever level is
// chosen, nobody crosses a pair that's as inbred as full siblings without a warning.
pub proof fn worse_pairs_are_flagged(
  depth_flag: Flag?,
  milder: Kinship,
  worse: Kinship,
  level: InbreedingLevel,
) {
  claim if with_level(none, milder, level) is not none and worse.parts >= milder.parts {
    with_level(depth_flag, worse, level) is not none
  }

  claim if level is not :off and 4 * worse.parts >= all_parts {
    with_level(depth_flag, worse, level) is not none
  }
}
