// Each account has one role, which is saved as its rank (`user.role`). Everyone who joins is
// waiting until a geneticist lets them in. An export that takes `Staff` is only for geneticists.

// The gaps are for roles that are added later, since a saved rank can't change its meaning.
pub table Role | rank: Int | label: Str {
  waiting      | 0         | "Waiting"
  curator      | 2         | "Curator"
  geneticist   | 5         | "Geneticist"
}

pub fn with_rank(rank: Int) -> Role {
  Role.all.filter(role => role.rank <= rank).max_by(role => role.rank) else :waiting
}
