// Each account has one role, which is saved as its rank (`user.role`). An export that takes `Staff`
// in place of `User` is only for organizers.

pub type Role = family | marshal | organizer

// The gap is for roles that are added later, since a saved rank can't change its meaning.
pub table Role.rank(self) -> Int {
  :family    => 0
  :marshal   => 1
  :organizer => 5
}

pub fn with_rank(rank: Int) -> Role {
  Role.all.filter(role => role.rank() <= rank).max_by(role => role.rank()) else :family
}

// An organizer is a marshal too.
pub fn is_marshal(rank: Int) -> Bool { rank >= Role.marshal.rank() }

pub fn is_organizer(rank: Int) -> Bool { rank >= Role.organizer.rank() }
