// Each account has one role, which is saved as its rank (`user.role`).
import calls
import server/backend

pub type Role = staff | supervisor | admin

// An export that takes this in place of `User` refuses the shop's staff. The library's name for it
// would suggest the opposite.
pub type Supervisor = backend.Staff

// The gap is for roles that are added later, since a saved rank can't change its meaning.
pub table Role.rank(self) -> Int {
  :staff      => 0
  :supervisor => 1
  :admin      => 5
}

pub fn with_rank(rank: Int) -> Role {
  Role.all.filter(role => role.rank() <= rank).max_by(role => role.rank()) else :staff
}

pub fn supervises(rank: Int) -> Bool { rank >= Role.supervisor.rank() }

pub fn check_is_admin(rank: Int) {
  if rank < Role.admin.rank() { fail calls.forbidden("Only an admin can give out roles.") }
}
