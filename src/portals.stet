// The routes by which a manager defines portals.
import json { Json }
import server/http { Request, Response }
import server/verbs { Verbs }
import ./access { Manager }
import ./listing/profile { Profile }
import ./state { database }

pub fn add_routes(edit router: http.Router<Text>) {
  // allow(mass-assignment): a manager sets every field of a profile.
  router.write("PUT /portals/:portal", define)
}

const id_characters = ascii_set("abcdefghijklmnopqrstuvwxyz0123456789-")

type PortalId = Text where 1 <= it.size <= 40 and it.bytes.all(byte => id_characters.has(byte))

data PortalResponse is Json { id: Text, profile: Profile }

fn define(manager: Manager, request: Request, portal: PortalId, profile: Profile) -> Response {
  database.write(request, manager, (state, _) => {
    is_new = not state.portals.has(portal)
    state.portals.put(portal, profile)
    http.json_of(if is_new { 201 } else { 200 }, PortalResponse { id: portal, profile })
  })
}
