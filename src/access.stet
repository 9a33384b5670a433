// Who may do what. A handler's first parameter is one of the callers here.
import server/http

// `rank` is the role's number in server/members, which saves it.
pub table Role | rank: Int {
  owner        | 1
  agent        | 2
  manager      | 3
}

// main.stet makes managers the library's staff.
pub type Manager = http.Staff<Text>
