// Who is calling, and which rows they may reach.
import json { Json }

// An account keeps its role as a rank, so a rank can never change its meaning.
pub table Role | rank: Int {
  surveyor     | 0
  engineer     | 1
  supervisor   | 2
}

pub Role is Json

// People can only manage those of a lower rank. The supervisor whom the settings name is above the
// others, so that somebody can disable a supervisor who has left.
pub const first_supervisor_rank = 3

pub fn role_of(rank: Int) -> Role {
  Role.all.last_where(role => role.rank <= rank) else panic("a rank is never negative")
}

expect Role.all.all(role => role_of(role.rank) == role)
expect role_of(first_supervisor_rank) == :supervisor
