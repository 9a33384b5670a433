// The routes by which a manager defines portals and issues their keys, and agents read their
// definitions.
import error
import format
import json { Json }
import server/account { Password }
import server/api_keys
import server/http { Request, Response }
import server/members
import server/verbs { Verbs }
import ./access { Agent, KeyIssuer, Manager }
import ./listing/legibility
import ./listing/profile { Profile }
import ./paging { Page, Paging }
import ./state { Allowance, State, database, Shortfall, StaleRevision, WouldRemove }

pub fn add_routes(edit router: http.Router<Text>) {
  router.read("GET /portals", list)
  router.read("GET /portals/:portal", show)

  // This checks all of the portal's villas in one change, so that none is ever out of date.
  router.with(http.Options { cpu: 60s, time_limit: 60s }, group => {
    group.write("PUT /portals/:portal", define)
  })

  router.read("GET /portals/:portal/keys", list_keys)
  router.with(members.slow, group => group.write("POST /portals/:portal/keys", issue_key))
  router.write("DELETE /portals/:portal/keys/:id", revoke_key)
}

data PortalResponse is Json { id: Text, revision: Int, profile: Profile }

fn portal_response(state: State, id: Str, take profile: Profile) -> PortalResponse {
  PortalResponse { id, revision: state.revision_of(id), profile }
}

fn list(_: Agent, request: Request, wanted: Paging) -> Page<PortalResponse> {
  database.read(request, state => {
    page = state.portals.all()
      .page(wanted.from, wanted.limit, (id, profile) => { portal_response(state, id, profile) })

    Page { items: page.items, next: page.next }
  })
}

fn show(_: Agent, portal: Str) -> PortalResponse {
  state = database.state()
  portal_response(state, portal, error.found(state.portals.get(portal)))
}

type Revision = Int where it >= 0

// Which revision the definition may replace, and how many editions it may take down.
data Conditions is http.Query { revision: Revision = 0, remove_up_to: Allowance = 0 }

data Defined is Json { portal: format.Flat<PortalResponse>, removed: List<Text> }

// The usual refusal, with the villas that would come down.
data Refused is Json { error: Text, message: Text, villas: List<Shortfall> }

fn define(
  manager: Manager,
  request: Request,
  portal: Str,
  conditions: Conditions,
  body: http.Later<Profile>,
) -> Response {
  check_id(portal)

  // allow(mass-assignment): a manager sets every field of a profile.
  profile = body.read()

  database.write(request, manager, (state, tx) => {
    check_codes(profile)
    Conditions { revision, remove_up_to } = conditions
    is_new = not state.portals.has(portal)
    removed = state.define_portal(portal, profile, revision, remove_up_to, tx.now) catch refusal {
      match refusal {
        StaleRevision(stale) => fail stale_revision(stale)
        WouldRemove(excess) => return would_remove(excess)
      }
    }

    defined = Defined { portal: format.Flat(portal_response(state, portal, profile)), removed }
    http.json_of(if is_new { 201 } else { 200 }, defined)
  })
}

const id_characters = ascii_set("abcdefghijklmnopqrstuvwxyz0123456789-")

type PortalId = Text where 1 <= it.size <= 40 and it.bytes.all(byte => id_characters.has(byte))

// As the type of a handler's parameter, PortalId would give a bad id 404.
fn check_id(portal: Str) {
  _ = error.check_field(
    "portal",
    PortalId.of(portal),
    "an id is 1 to 40 lower-case letters, digits or hyphens",
  )
}

fn check_codes(profile: Profile) {
  if profile.beach is some(scale) and not scale.is_unambiguous() {
    fail error.bad_request("beach: can't give one code to two distances")
  }

  if legibility.flaw_in_profile(profile) is some(field) {
    fail error.with_field(error.bad_request("can't have control characters"), field)
  }
}

fn stale_revision(refusal: StaleRevision) -> error.Error {
  error.conflict("the portal is now at revision {refusal.current}", code: "stale_revision")
}

fn would_remove(refusal: WouldRemove) -> Response {
  message = "this takes villas off the portal, so it needs ?remove_up_to={refusal.villas.size}"
  http.json(409, json.encode(Refused { error: "would_remove", message, villas: refusal.villas }))
}

data KeysResponse is Json { items: List<api_keys.Key> }

fn list_keys(_: Manager, portal: Str) -> KeysResponse {
  if not database.state().portals.has(portal) { fail error.not_found() }
  KeysResponse { items: api_keys.list(database.members(), :team(portal)) }
}

// A key outlasts the session that makes it, so a stolen session alone mustn't be enough.
data NewKey is Json { label: Text, password: Password }

fn issue_key(manager: KeyIssuer, request: Request, portal: Str, new: NewKey) -> Response {
  api_keys.create(
    request,
    manager.caller,
    new.password,
    new.label,
    database,
    password_grace: 0s,
    rights: :team(portal),
    (state, _, key) => {
      if not state.portals.has(portal) { fail error.not_found() }
      http.json_of(201, key)
    },
  )
}

fn revoke_key(manager: Manager, request: Request, portal: Str, id: Str) -> Response {
  database.write(request, manager, (_, tx) => {
    api_keys.revoke(edit tx, :team(portal), id)
    http.empty(204)
  })
}
