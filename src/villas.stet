// The routes by which agents draft villas, and owners read theirs.
import error
import json { Json }
import server/http { Request, Response, SignedIn }
import server/verbs { Verbs }
import ./access { Agent }
import ./listing/facts { Facts }
import ./paging { Page, Paging }
import ./state { database, Villa }

pub fn add_routes(edit router: http.Router<Text>) {
  router.read("GET /villas", list)
  router.read("GET /villas/:id", show)
  router.write("POST /villas", create)
  router.write("PUT /villas/:id", revise)
}

data Summary is Json { id: Text, owner_id: Text, title: Text, revision: Int }

fn list(caller: SignedIn<Text>, request: Request, wanted: Paging) -> Page<Summary> {
  database.read(request, state => {
    access.visible_villas(state, caller, wanted, (id, villa) => {
      Summary {
        id,
        owner_id: villa.owner_id,
        title: villa.draft.titles[0],
        revision: villa.revision,
      }
    })
  })
}

data Details is Json { id: Text, owner_id: Text, revision: Int, draft: Facts }

fn details(id: Str, villa: Villa) -> Details {
  Details { id, owner_id: villa.owner_id, revision: villa.revision, draft: villa.draft }
}

fn show(caller: SignedIn<Text>, request: Request, id: Str) -> Details {
  database.read(request, state => details(id, access.visible_villa(state, caller, id)))
}

data NewVilla is Json { owner_id: Text, draft: Facts }

fn create(agent: Agent, request: Request, new: NewVilla) -> Response {
  database.write(request, agent.caller, (state, tx) => {
    if not (tx.members.get(new.owner_id) is some(owner) and access.may_own_villas(owner)) {
      fail error.bad_request("owner_id isn't the id of an owner", code: "not_an_owner")
    }

    id = tx.new_id()
    villa = Villa { owner_id: new.owner_id, revision: 1, draft: new.draft }
    state.villas.insert(id, villa)
    http.json_of(201, details(id, villa))
  })
}

// `revision` is the one that the agent started from, so that they can't undo a colleague's edit.
data Revised is Json { revision: Int, draft: Facts }

fn revise(agent: Agent, request: Request, id: Str, revised: Revised) -> Response {
  database.write(request, agent.caller, (state, _) => {
    current = error.found(state.villas.get(id))
    check_is_latest(current, revised.revision)
    villa = Villa { ..current, revision: current.revision + 1, draft: revised.draft }
    state.villas.put(id, villa)
    http.json_of(200, details(id, villa))
  })
}

fn check_is_latest(villa: Villa, revision: Int) {
  claim succeeds == (revision == villa.revision)

  if revision != villa.revision {
    fail error.conflict("the draft is now at revision {villa.revision}", code: "stale_revision")
  }
}
