// Each account has one role, which is saved as its rank (`user.role`). An export that takes `Staff`
// in place of `User` is only for organizers.
import ./stated

pub type Role = family | marshal | organizer

// The gap is for roles that are added later, since a saved rank can't change its meaning.
pub table Role.rank(self) -> Int {
  :family    => 0
  :marshal   => 1
  :organizer => 5
}

pub fn with_rank(rank: Int) -> Role {
  Role.all.filter(role => role.rank() <= rank).max_by(role => role.rank()) else :family
}

// An organizer is a marshal too.
pub fn is_marshal(rank: Int) -> Bool {
  claim result == (rank >= stated.marshal_rank)

  rank >= Role.marshal.rank()
}

pub fn is_organizer(rank: Int) -> Bool {
  claim result == (rank >= stated.organizer_rank)

  rank >= Role.organizer.rank()
}

// Whoever is given a role is shown as having it, and has its powers and no others.
pub proof fn a_role_gives_just_its_powers(role: Role) {
  claim is_marshal(role.rank()) == (role is :marshal | :organizer)
  claim is_organizer(role.rank()) == (role is :organizer)
  claim with_rank(role.rank()) == role
}
