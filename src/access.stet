// Who may do what. A handler's first parameter is one of the callers here.
import error
import json { Json }
import server/api_keys
import server/http { SignedIn }
import server/members { Member }
import server/saved_state { Tx }
import server/verbs
import ./paging { Page, Paging }
import ./state { database, State, Villa }

const agent_rank = 2
pub const manager_rank = 3

// `rank` is the role's number in server/members, which saves it.
pub table Role | rank: Int {
  owner        | 1
  agent        | agent_rank
  manager      | manager_rank
}

pub Role is Json

pub fn role_of(member: Member) -> Role {
  Role.all.first_where(role => role.rank == member.role) else panic("every member is given a role")
}

// main.stet makes managers the library's staff.
pub type Manager = http.Staff<Text>

// A manager too, in the form that server/api_keys takes.
pub type KeyIssuer = verbs.HasRole<Text, manager_rank>

// A manager may do whatever an agent may.
pub type Agent = verbs.HasRole<Text, agent_rank>

// A portal, which its key names. The key works on no other routes, and nothing else works on these.
pub check Portal { pub readonly id: Text }

pub const portal_keys_only = http.Options { caller_kinds: ["team_key"] }

pub Portal is verbs.Caller<Text> {
  checks = ["portal"]

  fn admit(take by: SignedIn<Text>, _given: (), edit _tx: verbs.NoDatabase) -> Portal {
    Portal { id: api_keys.team_of(database.members(), by) else fail error.new(401) }
  }
}

// A manager may dismiss anyone else, even another manager. So there's always one left.
pub fn permission_to_dismiss(manager: Manager, id: Str) -> members.Permission {
  if id == manager.id { fail error.forbidden("you can't dismiss yourself") }
  members.allowed_by_app()
}

// Otherwise a dismissed manager could get back in with a code that they'd kept.
pub fn check_invitation_stands(state: State, tx: Tx, invited: Member) {
  inviter_id = state.inviters.get(invited.id) else panic("every code comes from an invitation")
  inviter = tx.members.get(inviter_id) else panic("members are never removed")
  if inviter.disabled {
    fail error.forbidden("this invitation has been withdrawn", code: "bad_code")
  }
}

// Agents and managers work with every villa.
pub fn is_staff(rank: Int) -> Bool { rank >= agent_rank }

// Someone else's villa gets 404, as if it didn't exist.
pub fn visible_villa(state: State, caller: SignedIn<Text>, id: Str) -> Villa {
  claim if succeeds { caller.role >= agent_rank or result.owner_id == caller.id }
  claim if state.villas.row(id) is some(row)
      and (caller.role >= agent_rank or row.owner_id == caller.id) {
    succeeds and result == row
  }

  villa = error.found(state.villas.get(id))
  if not is_staff(caller.role) and villa.owner_id != caller.id { fail error.not_found() }
  villa
}

// Inside a change, this asks `tx` who is calling, so that a proof of the rules knows it too.
pub fn villa_to_confirm(state: State, caller: SignedIn<Text>, tx: Tx, id: Str) -> Villa {
  villa = visible_villa(state, caller, id)
  if villa.owner_id != tx.user_id { fail error.forbidden("only its owner can confirm a villa") }
  villa
}

pub fn visible_villas<T: Owned>(
  state: State,
  caller: SignedIn<Text>,
  wanted: Paging,
  to_item: fn(Str, Villa) -> T,
) -> Page<T> {
  page = if is_staff(caller.role) {
    state.villas.all().page(wanted.from, wanted.limit, (id, villa) => to_item(id, villa))
  } else {
    own = state.villas.all_with_key(it => it.owner, caller.id)
    own.page(wanted.from, wanted.limit, (id, villa) => to_item(id, villa))
  }

  Page { items: page.items, next: page.next }
}

// Staff can't be named as a villa's owner, or they could confirm their own drafts.
pub fn may_own_villas(member: Member) -> Bool { role_of(member) is :owner and not member.disabled }
