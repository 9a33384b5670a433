// The routes by which a manager invites and dismisses people. Nobody joins by themselves.
import error
import json { Json }
import server/account { Password }
import server/auth
import server/config
import server/http { Request, Response }
import server/members { Member }
import server/password_reset
import server/saved_state { Tx }
import server/verbs { Verbs }
import ./access { Agent, Manager, Role }
import ./paging { Page, Paging }
import ./state { database, State }

pub fn add_routes(edit router: http.Router<Text>) {
  router.read("GET /people", list)
  router.with(members.slow, group => group.write("POST /people", invite))
  router.write("POST /people/:id/invitation", invite_again)

  // This takes all of an owner's villas off every portal in one change, which may be 200,000
  // editions.
  router.with(http.Options { cpu: 30s, memory: 1 << 30, time_limit: 5m }, group => {
    group.write("DELETE /people/:id", dismiss)
  })
}

data Person {
  id: Text,
  name: Text,
  role: Role,
  is_invited: Bool,
  is_dismissed: Bool,
  invited_by: Text?,  // the manager who gave their latest code
}

Person is Json { writes_null = true }

fn person(state: State, member: Member) -> Person {
  Person {
    id: member.id,
    name: member.name,
    role: access.role_of(member),
    is_invited: member.invited,
    is_dismissed: member.disabled,
    invited_by: state.inviters.get(member.id),
  }
}

fn list(_: Agent, wanted: Paging) -> Page<Person> {
  page = database.members().list(wanted.from, wanted.limit)
  state = database.state()  // This is read second, so that it has every listed member's inviter.
  Page { items: page.items.map(member => person(state, member)), next: page.next }
}

// `password` is the inviter's own.
data Invitation is Json { name: Text, role: Role, password: Password? = none }

// The response has a code to hand over, with which the person chooses their own password.
fn invite(manager: Manager, request: Request, invitation: Invitation) -> Response {
  // A new manager can dismiss all the others, so a stolen session alone mustn't be enough.
  if invitation.role is :manager {
    password = error.check_field("password", invitation.password, "is needed to invite a manager")
    members.confirm_password(request, http.caller_of_staff(manager), password, database)
  }

  code = auth.new_token()
  response = database.write(request, manager, (state, tx) => {
    if tx.members.by_name(invitation.name) is not none { fail error.conflict(code: "taken") }
    permission = members.as_staff(manager)
    member = password_reset.invite_by_hand(edit tx, invitation.name, code, permission, database)
    members.set_role(edit tx, member.id, invitation.role.rank, permission, database)
    state.inviters.put(member.id, tx.user_id)
    http.json_of(201, person(state, Member { ..member, role: invitation.role.rank }))
  })

  response.with_token("code", code)
}

// This is for someone who has lost their code or their password, or who was dismissed. It ends
// their sessions and their old password. The library refuses it for another manager.
fn invite_again(manager: Manager, request: Request, id: Str) -> Response {
  code = auth.new_token()
  response = database.write(request, manager, (state, tx) => {
    name = error.found(tx.members.get(id)).name
    permission = members.as_staff(manager)
    members.enable(edit tx, id, permission, database)
    members.set_password(edit tx, id, members.no_password(), permission, database)
    member = password_reset.invite_by_hand(edit tx, name, code, permission, database)
    state.inviters.put(member.id, tx.user_id)
    http.json_of(201, person(state, member))
  })

  response.with_token("code", code)
}

fn dismiss(manager: Manager, request: Request, id: Str) -> Response {
  // If memory is short, the villas come down first, so that their owner is never dismissed with one
  // still up. That has to be decided in advance, since a request gets only one try at its write.
  confirmed = confirmed_villas(database.state(), id)
  if not config.has_memory_for_growth(bytes_to_retract(database.state(), confirmed)) {
    if earlier_response(manager, request) is some(response) { return response }
    retract_one_by_one(manager, confirmed)
  }

  database.write(request, manager, (state, tx) => {
    shut_out(edit state, edit tx, manager, id)
    http.empty(204)
  })
}

data Confirmed { villa: Text, at: Moment }

fn confirmed_villas(state: State, owner: Str) -> List<Confirmed> {
  state.villas_of(owner).filter_map(villa => {
    Confirmed { villa, at: try state.confirmations.get(villa)?.confirmed_at }
  })
}

// While it runs, a change needs 1 to 2 KB for each villa and edition. This leaves a margin.
const bytes_per_row = 4_096

fn bytes_to_retract(state: State, confirmed: [Confirmed]) -> Int {
  portals = state.portals.all().keys()
  editions = confirmed.sum(it => portals.count(portal => state.is_released(portal, it.villa)))
  (confirmed.size + editions) * bytes_per_row
}

// What a finished request under the same idempotency key got. Only a write can look that up, and
// one that's rolled back and refused doesn't count as the request's try.
fn earlier_response(manager: Manager, request: Request) -> Response? {
  response = database.write(request, manager, (_, tx) => {
    tx.rollback()
    http.empty(409)
  })

  if response.is_repeat { response } else { none }
}

// A twin of this request may finish the dismissal meanwhile, and the owner may then come back. So
// this only retracts what was confirmed before the key was looked up.
fn retract_one_by_one(manager: Manager, confirmed: [Confirmed]) {
  for Confirmed { villa, at } in confirmed {
    database.change(manager, (state, tx) => {
      tx.allow_when_full()
      if state.confirmations.get(villa)?.confirmed_at == at { state.retract(villa, tx.now) }
    })
  }
}

// The account is kept, since villas refer to their owners.
fn shut_out(edit state: State, edit tx: Tx, manager: Manager, id: Str) {
  tx.allow_when_full()
  state.retract_all_of(id, tx.now)  // An owner who is shut out can't do that themselves.
  members.disable(edit tx, id, access.permission_to_dismiss(manager, id), database)
}
