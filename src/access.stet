// Who may do what. A handler's first parameter is one of the callers here.
import error
import json { Json }
import server/http
import server/members { Member }
import server/verbs

const agent_rank = 2

// `rank` is the role's number in server/members, which saves it.
pub table Role | rank: Int {
  owner        | 1
  agent        | agent_rank
  manager      | 3
}

pub Role is Json

pub fn role_of(member: Member) -> Role {
  Role.all.first_where(role => role.rank == member.role) else panic("every member is given a role")
}

// main.stet makes managers the library's staff.
pub type Manager = http.Staff<Text>

// A manager may do whatever an agent may.
pub type Agent = verbs.HasRole<Text, agent_rank>

// A manager may dismiss anyone else, even another manager. So there's always one left.
pub fn permission_to_dismiss(manager: Manager, id: Str) -> members.Permission {
  if id == manager.id { fail error.forbidden("you can't dismiss yourself") }
  members.allowed_by_app()
}
