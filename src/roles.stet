// What a member is to the library. Being a child's guardian is apart from this, so a volunteer or a
// coordinator can be one too.
import json { Json }

// `rank` is the role as server/members stores it. Everyone joins as `family`.
pub table Role | rank: Int {
  family       | 0
  volunteer    | 1
  coordinator  | 2
}

pub Role is Json

pub fn Role.of(rank: Int) -> Role {
  if rank >= Role.coordinator.rank { return :coordinator }
  if rank == Role.volunteer.rank { :volunteer } else { :family }
}

pub fn Role.is_staff(self) -> Bool { self is :volunteer | :coordinator }
