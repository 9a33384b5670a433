// The routes by which staff preview a villa's editions, release them and withdraw them.
import error
import json { Json }
import server/http { Request, Response }
import server/verbs { Verbs }
import ./access { Agent }
import ./listing/edition { Edition }
import ./listing/gaps { Gap }
import ./listing/losses { Loss }
import ./listing/texts
import ./listing/words { Language }
import ./state { database, State }

pub fn add_routes(edit router: http.Router<Text>) {
  router.read("GET /villas/:id/editions/:portal", preview)
  router.write("PUT /villas/:id/releases/:portal", release)
  router.write("DELETE /villas/:id/releases/:portal", withdraw)
}

type Source = confirmed | draft
data Previewed is http.Query { of: Source = :confirmed }

data Preview is Json {
  revision: Int,
  edition: Edition,
  lost: List<Loss>,
  missing: List<Gap>,
  untranslated: Map<Language, List<Text>>?,  // none if the portal lists no languages
}

fn preview(_: Agent, request: Request, id: Str, portal: Str, wanted: Previewed) -> Preview {
  database.read(request, state => {
    villa = error.found(state.villas.get(id))
    profile = error.found(state.portals.get(portal))
    (revision, facts) = match wanted.of {
      :draft => (villa.revision, villa.draft)
      :confirmed => {
        confirmed = state.confirmations.get(id) else fail unconfirmed()
        (confirmed.revision, confirmed.facts)
      }
    }

    untranslated =
      Map.of(profile.languages, language => (language, texts.unavailable_in(facts, language)))
    Preview {
      revision,
      edition: edition.edition_for(facts, profile),
      lost: losses.losses_in(facts, profile),
      missing: gaps.gaps_in(facts, profile),
      untranslated: if profile.languages.is_empty() { none } else { untranslated },
    }
  })
}

fn release(agent: Agent, request: Request, id: Str, portal: Str) -> Response {
  database.write(request, agent.caller, (state, tx) => {
    check_both_exist(state, id, portal)
    match state.release(portal, id, tx.now) {
      none => http.empty(204)
      some(:unconfirmed) => fail unconfirmed()
      some(:incomplete) =>
        fail error.conflict("the preview lists what this edition is missing", code: "incomplete")
    }
  })
}

fn withdraw(agent: Agent, request: Request, id: Str, portal: Str) -> Response {
  database.write(request, agent.caller, (state, tx) => {
    check_both_exist(state, id, portal)
    tx.allow_when_full()  // The store doesn't count this as a removal.
    state.withdraw(portal, id, tx.now)
    http.empty(204)
  })
}

fn check_both_exist(state: State, villa: Str, portal: Str) {
  if not (state.villas.has(villa) and state.portals.has(portal)) { fail error.not_found() }
}

fn unconfirmed() -> error.Error {
  error.conflict("the owner hasn't confirmed this villa", code: "unconfirmed")
}
