// The routes by which a manager invites people, and staff list them. Nobody joins by themselves.
import error
import json { Json }
import server/account { Password }
import server/auth
import server/http { Request, Response }
import server/members { Member }
import server/password_reset
import server/verbs { Verbs }
import ./access { Agent, Manager, Role }
import ./paging { Page, Paging }
import ./state { database, State }

pub fn add_routes(edit router: http.Router<Text>) {
  router.read("GET /people", list)
  router.with(members.slow, group => group.write("POST /people", invite))
  router.write("POST /people/:id/invitation", invite_again)
}

data Person {
  id: Text,
  name: Text,
  role: Role,
  is_invited: Bool,
  is_dismissed: Bool,
  invited_by: Text?,  // the manager who gave their latest code
}

Person is Json { writes_null = true }

fn person(state: State, member: Member) -> Person {
  Person {
    id: member.id,
    name: member.name,
    role: access.role_of(member),
    is_invited: member.invited,
    is_dismissed: member.disabled,
    invited_by: state.inviters.get(member.id),
  }
}

fn list(_: Agent, wanted: Paging) -> Page<Person> {
  page = database.members().list(wanted.from, wanted.limit)
  state = database.state()  // This is read second, so that it has every listed member's inviter.
  Page { items: page.items.map(member => person(state, member)), next: page.next }
}

// `password` is the inviter's own.
data Invitation is Json { name: Text, role: Role, password: Password? = none }

// The response has a code to hand over, with which the person chooses their own password.
fn invite(manager: Manager, request: Request, invitation: Invitation) -> Response {
  // A new manager can dismiss all the others, so a stolen session alone mustn't be enough.
  if invitation.role is :manager {
    password = error.check_field("password", invitation.password, "is needed to invite a manager")
    members.confirm_password(request, http.caller_of_staff(manager), password, database)
  }

  code = auth.new_token()
  response = database.write(request, manager, (state, tx) => {
    if tx.members.by_name(invitation.name) is not none { fail error.conflict(code: "taken") }
    permission = members.as_staff(manager)
    member = password_reset.invite_by_hand(edit tx, invitation.name, code, permission, database)
    members.set_role(edit tx, member.id, invitation.role.rank, permission, database)
    state.inviters.put(member.id, tx.user_id)
    http.json_of(201, person(state, Member { ..member, role: invitation.role.rank }))
  })

  response.with_token("code", code)
}

// This is for someone who has lost their code or their password, or who was dismissed. It ends
// their sessions and their old password. The library refuses it for another manager.
fn invite_again(manager: Manager, request: Request, id: Str) -> Response {
  code = auth.new_token()
  response = database.write(request, manager, (state, tx) => {
    name = error.found(tx.members.get(id)).name
    permission = members.as_staff(manager)
    members.enable(edit tx, id, permission, database)
    members.set_password(edit tx, id, members.no_password(), permission, database)
    member = password_reset.invite_by_hand(edit tx, name, code, permission, database)
    state.inviters.put(member.id, tx.user_id)
    http.json_of(201, person(state, member))
  })

  response.with_token("code", code)
}
