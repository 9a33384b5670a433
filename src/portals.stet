// The routes by which a manager defines portals, and agents read their definitions.
import error
import json { Json }
import server/http { Request, Response }
import server/verbs { Verbs }
import ./access { Agent, Manager }
import ./listing/profile { Profile }
import ./paging { Page, Paging }
import ./state { database }

pub fn add_routes(edit router: http.Router<Text>) {
  router.read("GET /portals", list)
  router.read("GET /portals/:portal", show)

  // allow(mass-assignment): a manager sets every field of a profile.
  router.write("PUT /portals/:portal", define)
}

const id_characters = ascii_set("abcdefghijklmnopqrstuvwxyz0123456789-")

type PortalId = Text where 1 <= it.size <= 40 and it.bytes.all(byte => id_characters.has(byte))

data PortalResponse is Json { id: Text, profile: Profile }

fn list(_: Agent, request: Request, wanted: Paging) -> Page<PortalResponse> {
  database.read(request, state => {
    page = state.portals.all()
      .page(wanted.from, wanted.limit, (id, profile) => PortalResponse { id, profile })
    Page { items: page.items, next: page.next }
  })
}

fn show(_: Agent, portal: Str) -> PortalResponse {
  PortalResponse { id: portal, profile: error.found(database.state().portals.get(portal)) }
}

fn define(manager: Manager, request: Request, portal: PortalId, profile: Profile) -> Response {
  database.write(request, manager, (state, tx) => {
    is_new = not state.portals.has(portal)
    state.define_portal(portal, profile, tx.now)
    http.json_of(if is_new { 201 } else { 200 }, PortalResponse { id: portal, profile })
  })
}
