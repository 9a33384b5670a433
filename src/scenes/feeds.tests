// Examples of what a portal's key collects. feeds_model.tests tries generated histories.
import tasks
import server/rules
import server/saved_state
import server/scenarios { day, kill, start, wait }
import ../listing/facts { Facts }
import ../listing/samples { casa_azul, plain_portal }
import ../main { with_server }
import ../state { database }
import ./agencies { Agency, agency_with_portals, agency_with_releases, without_pool }
import ./steps { add_villa, as_portal, confirm, define, issue_key, release, revise, sequences }

test "each portal collects its own edition, of the confirmed facts and not of the draft"
    with scenarios {
  with_server(() => {
    Agency { marta, ana, olga, villa } = agency_with_releases()
    (sol, mar) = (as_portal(marta, "sol"), as_portal(marta, "mar"))
    expect revise(ana, villa, 1, without_pool()).status() == 200
    expect sol.get("/feeds/editions").json_at("items.0.edition.features") == `["PISCINA"]`
    expect mar.get("/feeds/editions").json_at("items.0.edition")
      == ana.get("/villas/{villa}/editions/mar").json_at("edition")
    expect sequences(sol, "editions", after: 1) == []

    expect confirm(olga, villa, 2).status() == 200
    expect sol.get("/feeds/editions?after=1").json_at("items.0.edition.features") == "[]"
  })
}

test "a villa moves between the feeds, and a repeated request isn't news" with scenarios {
  with_server(() => {
    Agency { marta, ana, olga, villa } = agency_with_releases()
    sol = as_portal(marta, "sol")
    expect release(ana, villa, "sol").status() == 204
    expect confirm(olga, villa, 1).status() == 200
    expect define(marta, "sol", plain_portal()).status() == 200
    expect (sequences(sol, "editions"), sequences(sol, "removals")) == ([1], [])

    for _ in 0..2 {
      expect ana.delete("/villas/{villa}/releases/sol").status() == 204
    }

    expect (sequences(sol, "editions"), sequences(sol, "removals")) == ([], [2])
    expect sequences(as_portal(marta, "mar"), "removals") == []

    expect release(ana, villa, "sol").status() == 204
    expect (sequences(sol, "editions"), sequences(sol, "removals")) == ([3], [])
    expect sol.get("/feeds/editions?after=4").text_at("error") == "unknown_position"
  })
}

test "each item of a feed says when its news happened" with scenarios {
  with_server(() => {
    Agency { marta, ana, villa, .. } = agency_with_releases()
    wait(day)
    expect ana.delete("/villas/{villa}/releases/sol").status() == 204
    wait(day)
    released = as_portal(marta, "mar").get("/feeds/editions").text_at("items.0.updated_at")
    removed = as_portal(marta, "sol").get("/feeds/removals").text_at("items.0.removed_at")
    expect released.starts_with("2027-03-01T") and removed.starts_with("2027-03-02T")
  })
}

test "a feed comes in batches" with scenarios {
  with_server(() => {
    Agency { marta, ana, olga, villa } = agency_with_releases()
    second =
      add_villa(ana, olga.get("/villas/{villa}").text_at("owner_id"), casa_azul()).text_at("id")
    expect confirm(olga, second, 1).status() == 200 and release(ana, second, "sol").status() == 204

    sol = as_portal(marta, "sol")
    first = sol.get("/feeds/editions?limit=1")
    expect first.text_at("items.0.villa_id") == villa and first.json_at("has_more") == "true"
    last = sol.get("/feeds/editions?limit=1&after={first.int_at("next")}")
    expect last.text_at("items.0.villa_id") == second and last.json_at("has_more") == "false"
    expect sol.get("/feeds/editions?after=2").body == `{"items":[],"next":2,"has_more":false}`
  })
}

test "a portal's key opens only the feeds, until it's revoked" with scenarios {
  with_server(() => {
    Agency { marta, ana, villa, .. } = agency_with_releases()
    expect issue_key(ana, "sol").status() == 403 and issue_key(marta, "nowhere").status() == 404
    sol = as_portal(marta, "sol")
    expect sol.get("/villas/{villa}").status() == 401
    expect marta.get("/feeds/editions").status() == 401

    key = marta.get("/portals/sol/keys").text_at("items.0.id")
    expect marta.delete("/portals/sol/keys/{key}").status() == 204
    expect sol.get("/feeds/editions").status() == 401
  })
}

test "deleting a villa leaves a removal notice for each portal that had it" with scenarios {
  with_server(() => {
    Agency { marta, ana, olga, villa } = agency_with_releases()
    expect olga.delete("/villas/{villa}").status() == 403
    expect ana.delete("/villas/{villa}").status() == 204
    expect olga.get("/villas/{villa}").status() == 404
    for portal in [as_portal(marta, "sol"), as_portal(marta, "mar")] {
      expect sequences(portal, "editions") == []
      expect portal.get("/feeds/removals").text_at("items.0.villa_id") == villa
    }
  })
}

// Leaves the stopped server's data as if an earlier build had issued the portal's editions.
fn backdate(portal: Str) {
  scenarios.main_host().run_function(() => {
    with saved_state.Store = database.open() {
      database.change(rules.no_caller(), (state, tx) => {
        state.reissue_portal(portal, tx.now)
        state.versions.remove(portal)
      })
    }
  })
}

test "editions that an earlier build issued are reissued, just once" with scenarios {
  with_server(() => {
    Agency { marta, .. } = agency_with_releases()
    (sol, mar) = (as_portal(marta, "sol"), as_portal(marta, "mar"))
    kill()
    backdate("sol")  // This takes the sequence number 2.
    for _ in 0..2 {
      start([])
      expect (sequences(sol, "editions"), sequences(mar, "editions")) == ([3], [1])
      kill()
    }
  })
}

test "a release that races with a retraction never leaves the villa on the portal" with scenarios {
  with_server(() => {
    Agency { marta, ana, olga, villa } = agency_with_portals()
    sol = as_portal(marta, "sol")
    expect confirm(olga, villa, 1).status() == 200
    statuses = simulate(only: [], () => {
      tasks.map_index(2, i => {
        if i == 0 { return release(ana, villa, "sol").status() }
        olga.delete("/villas/{villa}/confirmation").status()
      })
    })

    expect statuses == [204, 204] or statuses == [409, 204]
    expect sequences(sol, "editions") == []
    expect sequences(sol, "removals").size == if statuses[0] == 204 { 1 } else { 0 }
  })
}

// This runs many times, each with a different crash, power loss or disk fault inside `simulate`.
test "whatever fails, the owner and both portals see the same confirmed facts" with scenarios {
  with_server(() => {
    Agency { marta, ana, olga, villa } = agency_with_releases()
    (sol, mar) = (as_portal(marta, "sol"), as_portal(marta, "mar"))
    expect revise(ana, villa, 1, Facts { ..without_pool(), licence: none }).status() == 200
    reply = simulate(() => confirm(olga, villa, 2))

    is_saved = olga.get("/villas/{villa}").int_at("confirmed.revision") == 2
    if reply.end is :status(200) { expect is_saved }
    expect sequences(sol, "editions") == if is_saved { [2] } else { [1] }
    expect sol.get("/feeds/editions").contains("PISCINA") == not is_saved
    expect sequences(mar, "removals").size == if is_saved { 1 } else { 0 }

    // An owner who got no answer tries again.
    expect confirm(olga, villa, 2).status() == 200
    expect sequences(sol, "editions") == [2] and sequences(mar, "removals") == [2]
  })
}
