// The routes by which agents draft villas, and owners confirm them.
import error
import json { Json }
import server/http { Request, Response, SignedIn }
import server/verbs { Verbs }
import ./access { Agent, Role }
import ./listing/facts { Facts }
import ./listing/legibility
import ./listing/translations
import ./paging { Page, Paging }
import ./state { Confirmation, database, Listing, State, Status, Villa }

pub fn add_routes(edit router: http.Router<Text>) {
  router.read("GET /villas", list)
  router.read("GET /villas/:id", show)
  router.write("POST /villas", create)
  router.write("PUT /villas/:id", revise)
  router.write("DELETE /villas/:id", delete)
  router.write("DELETE /villas/:id/confirmation", retract)

  // This checks the villa against all of its portals in one change.
  router.with(
    http.Options { cpu: 3s },
    group => group.write("PUT /villas/:id/confirmation", confirm),
  )
}

data Summary { id: Text, owner_id: Text, title: Text, revision: Int, confirmed_revision: Int? }
Summary is Json { writes_null = true }

fn summary(state: State, id: Str, villa: Villa) -> Summary {
  Summary {
    id,
    owner_id: villa.owner_id,
    title: villa.draft.titles[0],
    revision: villa.revision,
    confirmed_revision: state.confirmations.read(id, confirmed => confirmed.revision),
  }
}

fn list(caller: SignedIn<Text>, request: Request, wanted: Paging) -> Page<Summary> {
  database.read(request, state => summaries_for(state, caller, wanted))
}

fn summaries_for(state: State, caller: SignedIn<Text>, wanted: Paging) -> Page<Summary> {
  claim every item in result.items {
    state.villas.row(item.id) is some(villa)
      and item == summary(state, item.id, villa)
      and if caller.role == Role.owner.rank { villa.owner_id == caller.id }
  }

  access.visible_villas(state, caller, wanted, (id, villa) => summary(state, id, villa))
}

pub data PortalStatus is Json { portal: Text, status: Status, changed_at: Moment }

pub data Details {
  id: Text,
  owner_id: Text,
  revision: Int,
  draft: Facts,
  confirmed: Confirmation?,
  releases: List<PortalStatus>,
}

pub Details is Json { writes_null = true }

fn details(state: State, id: Str, villa: Villa) -> Details {
  Details {
    id,
    owner_id: villa.owner_id,
    revision: villa.revision,
    draft: villa.draft,
    confirmed: state.confirmations.get(id),
    releases: state.portals.all().keys().filter_map(portal => {
      Listing { status, changed_at, .. } = try state.listings.get((portal, id))
      PortalStatus { portal, status, changed_at }
    }),
  }
}

fn show(caller: SignedIn<Text>, request: Request, id: Str) -> Details {
  database.read(request, state => details_for(state, caller, id))
}

// privacy.stet proves that this gives away nothing of a villa that the caller can't see.
pub fn details_for(state: State, caller: SignedIn<Text>, id: Str) -> Details {
  details(state, id, access.visible_villa(state, caller, id))
}

data NewVilla is Json { owner_id: Text, draft: Facts }

fn create(agent: Agent, request: Request, new: NewVilla) -> Response {
  database.write(request, agent.caller, (state, tx) => {
    check_is_legible(new.draft)
    check_translations(new.draft)
    if not (tx.members.get(new.owner_id) is some(owner) and access.may_own_villas(owner)) {
      fail error.bad_request("owner_id isn't the id of an owner", code: "not_an_owner")
    }

    id = tx.new_id()
    villa = Villa { owner_id: new.owner_id, revision: 1, draft: new.draft }
    state.villas.insert(id, villa)
    http.json_of(201, details(state, id, villa))
  })
}

// `revision` is the one that the agent started from, so that they can't undo a colleague's edit.
data Revised is Json { revision: Int, draft: Facts }

fn revise(agent: Agent, request: Request, id: Str, revised: Revised) -> Response {
  database.write(request, agent.caller, (state, _) => {
    check_is_legible(revised.draft)
    check_translations(revised.draft)
    current = error.found(state.villas.get(id))
    check_is_latest(current, revised.revision)
    villa = Villa { ..current, revision: current.revision + 1, draft: revised.draft }
    state.villas.put(id, villa)
    http.json_of(200, details(state, id, villa))
  })
}

// The portals' removal notices outlast the villa.
fn delete(agent: Agent, request: Request, id: Str) -> Response {
  database.write(request, agent.caller, (state, tx) => {
    if not state.villas.has(id) { fail error.not_found() }
    state.retract(id, tx.now)
    state.villas.remove(id)
    http.empty(204)
  })
}

// `revision` is the one that the owner read, so that they never confirm an edit that they haven't
// seen.
data Seen is Json { revision: Int }

fn confirm(caller: SignedIn<Text>, request: Request, id: Str, seen: Seen) -> Response {
  database.write(request, caller, (state, tx) => {
    villa = access.villa_to_confirm(state, caller, tx, id)
    check_is_latest(villa, seen.revision)
    if state.confirmations.get(id)?.revision != villa.revision {
      confirmation = Confirmation {
        revision: villa.revision,
        confirmed_at: tx.now,
        facts: villa.draft,
      }

      state.confirm(id, confirmation, tx.now)
    }

    // Otherwise it's stored under each idempotency key, and an owner could fill the store.
    tx.mark_response_secret()
    http.json_of(200, details(state, id, villa))
  })
}

// The owner or the staff do this when the confirmed facts are no longer true.
fn retract(caller: SignedIn<Text>, request: Request, id: Str) -> Response {
  database.write(request, caller, (state, tx) => {
    _ = access.visible_villa(state, caller, id)
    state.retract(id, tx.now)
    http.empty(204)
  })
}

fn check_is_legible(draft: Facts) {
  field = legibility.flaw_in_draft(draft) else return
  refusal = error.bad_request("needs a letter or a number, and can't have control characters")
  fail error.with_field(refusal, "draft.{field}")
}

fn check_translations(draft: Facts) {
  flaw = translations.flaw_in(draft) else return
  fail error.with_field(error.bad_request(explanation(flaw.fault)), "draft.{flaw.field}")
}

table explanation(fault: translations.Fault) -> error.Sentence {
  :no_language        => "is needed if there are translations"
  :unknown_text       => "must be exactly one of the draft's titles, sentences or notices"
  :repeated_text      => "already has an entry"
  :own_language       => "is the draft's own language"
  :too_many_languages => "can be into up to ten languages"
  :not_a_title        => "must be one line of up to 200 characters"
  :not_a_sentence     => "must be one line of up to 1,000 characters that ends with . ! ? … 。 ！ ？ ؟ or ।"
}

fn check_is_latest(villa: Villa, revision: Int) {
  claim succeeds == (revision == villa.revision)

  if revision != villa.revision {
    fail error.conflict("the draft is now at revision {villa.revision}", code: "stale_revision")
  }
}
