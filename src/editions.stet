// The routes by which staff preview a villa's editions.
import error
import json { Json }
import server/http { Request }
import server/verbs { Verbs }
import ./access { Agent }
import ./listing/edition { Edition }
import ./listing/gaps { Gap }
import ./listing/losses { Loss }
import ./state { database, Confirmation, State }

pub fn add_routes(edit router: http.Router<Text>) {
  router.read("GET /villas/:id/editions/:portal", preview)
}

type Source = confirmed | draft
data Previewed is http.Query { of: Source = :confirmed }

data Preview is Json { revision: Int, edition: Edition, lost: List<Loss>, missing: List<Gap> }

fn preview(_: Agent, request: Request, id: Str, portal: Str, wanted: Previewed) -> Preview {
  database.read(request, state => {
    villa = error.found(state.villas.get(id))
    profile = error.found(state.portals.get(portal))
    (revision, facts) = match wanted.of {
      :draft => (villa.revision, villa.draft)
      :confirmed => {
        confirmed = confirmation_of(state, id)
        (confirmed.revision, confirmed.facts)
      }
    }

    Preview {
      revision,
      edition: edition.edition_for(facts, profile),
      lost: losses.losses_in(facts, profile),
      missing: gaps.gaps_in(facts, profile),
    }
  })
}

fn confirmation_of(state: State, id: Str) -> Confirmation {
  state.confirmations.get(id)
    else fail error.conflict("the owner hasn't confirmed this villa", code: "unconfirmed")
}
