// Each account has one role, which is saved as its rank. A higher rank may do all that a lower one
// may.

pub type Role = helper | teacher | owner

// The gap is for roles that are added later, since a saved rank can't change its meaning.
pub table Role.rank(self) -> Int {
  :helper  => 0
  :teacher => 1
  :owner   => 5
}

pub fn with_rank(rank: Int) -> Role {
  Role.all.filter(role => role.rank() <= rank).max_by(role => role.rank()) else :helper
}

pub fn is_owner(rank: Int) -> Bool { rank >= Role.owner.rank() }

// The rules and the code both ask `is_owner`, so only this would notice a mistake in it.
claim every role: Role { is_owner(role.rank()) == (role is :owner) }

// They both test for a teacher by rank, too.
claim Role.helper.rank() < Role.teacher.rank()
