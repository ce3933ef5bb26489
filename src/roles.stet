// Each account has one role, which is saved as its rank (`user.role`). An export that takes `Staff`
// in place of `User` refuses everyone but organizers.

// `waiting` is a newcomer's role, and has nothing to do with a round that waits. Open tabs know it
// by that name.
pub type Role = waiting | member | organizer

// Whoever joins starts at 0. The gap is for later roles, since a saved rank can't change its
// meaning.
pub table Role.rank(self) -> Int {
  :waiting   => 0
  :member    => 1
  :organizer => 5
}

// Every claim about who may do what compares ranks, so only this one would notice a mistake in
// them.
claim Role.waiting.rank() == 0 and Role.waiting.rank() < Role.member.rank() < Role.organizer.rank()

pub fn with_rank(rank: Int) -> Role {
  Role.all.filter(role => role.rank() <= rank).max_by(role => role.rank()) else :waiting
}
