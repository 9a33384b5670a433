// The route by which a manager dismisses someone, which takes an owner's villas off every portal.
import server/config
import server/http { Request, Response }
import server/members
import server/saved_state { Tx }
import server/verbs { Verbs }
import ./access { Manager }
import ./state { database, State }

pub fn add_routes(edit router: http.Router<Text>) {
  // One request may take down 200,000 editions.
  router.with(http.Options { cpu: 30s, memory: 1 << 30, time_limit: 5m }, group => {
    group.write("DELETE /people/:id", dismiss)
  })
}

fn dismiss(manager: Manager, request: Request, id: Str) -> Response {
  // This has to be decided in advance, since a request gets only one try at its write.
  villas = confirmed_villas(database.state(), id)
  if config.has_memory_for_growth(bytes_to_retract(database.state(), villas)) {
    dismiss_in_one_change(manager, request, id)
  } else {
    dismiss_in_parts(manager, request, id, villas)
  }
}

fn dismiss_in_one_change(manager: Manager, request: Request, id: Str) -> Response {
  database.write(request, manager, (state, tx) => {
    shut_out(edit state, edit tx, manager, id)
    http.empty(204)
  })
}

// The account is kept, since villas refer to their owners.
fn shut_out(edit state: State, edit tx: Tx, manager: Manager, id: Str) {
  tx.allow_when_full()
  state.retract_all_of(id, tx.now)  // An owner who is shut out can't do that themselves.
  members.disable(edit tx, id, access.permission_to_dismiss(manager, id), database)
}

// The villas come down one at a time, and the owner goes last, so that they're never dismissed with
// one still up.
fn dismiss_in_parts(
  manager: Manager,
  request: Request,
  id: Str,
  villas: [VillaToRetract],
) -> Response {
  // A repeat of a finished dismissal mustn't retract anything. Only a write can look up its
  // idempotency key, and one that's rolled back and refused doesn't count as the request's try.
  earlier = database.write(request, manager, (_, tx) => {
    tx.rollback()
    http.empty(409)
  })

  if earlier.is_repeat { return earlier }

  // A twin of this request may finish the dismissal meanwhile, and the owner may then come back. So
  // this only retracts what was confirmed before the key was looked up.
  for villa in villas {
    database.change(manager, (state, tx) => {
      tx.allow_when_full()
      if state.confirmations.get(villa.id)?.confirmed_at == villa.confirmed_at {
        state.retract(villa.id, tx.now)
      }
    })
  }

  dismiss_in_one_change(manager, request, id)
}

data VillaToRetract { id: Text, confirmed_at: Moment }

fn confirmed_villas(state: State, owner: Str) -> List<VillaToRetract> {
  state.villas_of(owner).filter_map(id => {
    VillaToRetract { id, confirmed_at: try state.confirmations.get(id)?.confirmed_at }
  })
}

// While it runs, a change needs 1 to 2 KB for each villa and edition. This leaves a margin.
const bytes_per_row = 4_096

fn bytes_to_retract(state: State, villas: [VillaToRetract]) -> Int {
  portals = state.portals.all().keys()
  editions = villas.sum(villa => portals.count(portal => state.is_released(portal, villa.id)))
  (villas.size + editions) * bytes_per_row
}
