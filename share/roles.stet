// Each account has one role, which is saved as its rank (`user.role`). The engineers' ranks only
// tell them apart, and don't put one above another.
import ./services { Service }

// Everyone who joins starts at rank 0. A saved rank can't change its meaning.
pub table Role | rank: Int | title: Str           | service: Service? {
  newcomer     | 0         | "Waiting for a role" | none
  observer     | 1         | "Observer"           | none
  water        | 2         | "Water engineer"     | :water
  sewer        | 3         | "Sewer engineer"     | :sewer
  power        | 4         | "Power engineer"     | :power
  telephone    | 5         | "Telephone engineer" | :telephone
  chief        | 20        | "Chief engineer"     | none
}

pub fn with_rank(rank: Int) -> Role {
  claim result.rank == rank or result is :newcomer
  claim every role: Role {
    if role.rank == rank { result == role }
  }

  Role.all.first_where(role => role.rank == rank) else :newcomer
}

pub fn Role.takes_part(self) -> Bool { self is :chief or @service is not none }

// The server's checks and its rules both go by the table above, so this says again who is what.
pub proof fn roles_are_as_named(role: Role) {
  claim (role.rank == 0) == (role is :newcomer)
  claim role.takes_part() == (role is not :newcomer | :observer)
  claim (role.service is none) == (role is :newcomer | :observer | :chief)
  claim if role.service is some(service) { service.name == role.name }

  // The store lets in as `Staff` any rank from the chief's up.
  claim (role.rank >= Role.chief.rank) == (role is :chief)
}
