// Dismissing people, and what that does to their invitations and their villas.
import runtime
import tasks
import server/scenarios { Reply, TestClient, anonymous, as_user, kill, start }
import ../main { with_server }
import ./agencies {
  Agency, Coast, agency_advertising, agency_with_releases, coast, demanding, limits_only, roomy,
  small_draft, without_pool,
}
import ./steps {
  accept, add_person, as_portal, confirm, define, invite, issue_key, log_in, news, release, revise,
  sequences,
}

test "someone who is dismissed is kept out until they're invited again" with scenarios {
  with_server(() => {
    marta = log_in("marta")
    (ana, id) = add_person(marta, "ana", "agent")
    expect marta.delete("/people/{id}").status() == 204
    expect ana.get("/people").status() == 401
    expect anonymous().post("/login", "name=ana&password=ana+password", :form).status() == 403

    expect accept(marta.post("/people/{id}/invitation", "")).status() == 204
    expect log_in("ana").get("/people").status() == 200
  })
}

test "dismissing someone ends their invitation" with scenarios {
  with_server(() => {
    marta = log_in("marta")
    invitation = invite(marta, "ana", "agent")
    expect marta.delete("/people/{invitation.text_at("id")}").status() == 204
    expect accept(invitation).status() == 403
  })
}

test "dismissing a manager ends the invitations that they gave" with scenarios {
  with_server(() => {
    marta = log_in("marta")
    (mia, id) = add_person(marta, "mia", "manager")
    (spare, owner) = (invite(mia, "spare", "manager"), invite(mia, "olga", "owner"))
    expect marta.delete("/people/{id}").status() == 204
    expect accept(spare).status() == 403 and accept(owner).status() == 403
    expect accept(marta.post("/people/{owner.text_at("id")}/invitation", "")).status() == 204
  })
}

test "one manager is always left, even if two dismiss each other at once" with scenarios {
  with_server(() => {
    marta = log_in("marta")
    (mia, mia_id) = add_person(marta, "mia", "manager")
    (max, max_id) = add_person(marta, "max", "manager")
    expect mia.delete("/people/{mia_id}").status() == 403
    expect mia.post("/people/{max_id}/invitation", "").status() == 403

    dismissals = [(mia, max_id), (max, mia_id)]
    statuses = simulate(only: [], () => {
      tasks.map(dismissals, ((manager, id)) => manager.delete("/people/{id}").status())
    })

    expect statuses.count(status => status == 204) == 1
  })
}

test "dismissing an owner takes their villas down, until they confirm and staff release afresh"
    with scenarios {
  with_server(() => {
    Coast { marta, ana, olga_id, azul, mirador, casa, sol, mar, .. } = coast()
    expect define(marta, "sol", demanding, revision: 1, remove_up_to: 2).status() == 200
    expect define(marta, "sol", roomy, revision: 2).status() == 200
    sol_seen = sol.get("/feeds/editions").int_at("next")

    // Dismissing her again adds nothing, and nor does a restart.
    for step in 0..3 {
      if step < 2 {
        expect marta.delete("/people/{olga_id}").status() == 204
      } else {
        kill()
        start([])
      }

      expect news(mar) == ([casa], [azul, mirador]) and sequences(mar, "removals") == [4, 5]
      expect news(sol).0 == [casa] and news(sol, after: sol_seen) == ([], [])
      expect ana.get("/villas/{azul}").text_at("draft.titles.0") == "Casa Azul"
      expect ana.get("/villas/{mirador}").text_at("draft.licence") == "VT-2-A"
      expect release(ana, azul, "mar").text_at("error") == "unconfirmed"
    }

    expect accept(marta.post("/people/{olga_id}/invitation", "")).status() == 204
    expect release(ana, azul, "mar").text_at("error") == "unconfirmed"
    expect confirm(log_in("olga"), azul, 1).status() == 200
    expect news(mar, after: 5) == ([], []) and news(sol, after: sol_seen) == ([], [])
    expect release(ana, azul, "mar").status() == 204
    expect news(mar) == ([casa, azul], [mirador])
  })
}

test "dismissing staff takes nothing down" with scenarios {
  with_server(() => {
    Coast { marta, azul, mirador, casa, sol, .. } = coast()
    (mario, id) = add_person(marta, "mario", each("agent", "manager"))
    expect mario.delete("/villas/{casa}/releases/sol").status() == 204
    expect release(mario, casa, "sol").status() == 204
    expect marta.delete("/people/{id}").status() == 204
    expect news(sol) == ([azul, mirador, casa], [])
  })
}

test "a dismissed manager's key works until it's revoked under its own portal" with scenarios {
  with_server(() => {
    Agency { marta, villa, .. } = agency_advertising(small_draft, [("sol", limits_only)])
    (mona, mona_id) = add_person(marta, "mona", "manager")
    expect define(marta, "mar", limits_only).status() == 201
    guess = mona.post("/portals/sol/keys", `{"label":"sol","password":"the wrong password"}`)
    expect guess.status() == 403 and guess.text_at("error") == "bad_password"
    issued = issue_key(mona, "sol")
    expect issued.status() == 201 and marta.delete("/people/{mona_id}").status() == 204

    sol = as_user("sol").with_login(issued, token_at: "key")
    keys = marta.get("/portals/sol/keys")
    expect keys.int_at("items.size") == 1 and keys.text_at("items.0.creator") == mona_id
    expect news(sol) == ([villa], [])

    key = keys.text_at("items.0.id")
    expect marta.delete("/portals/mar/keys/{key}").status() == 404 and news(sol) == ([villa], [])
    expect marta.delete("/portals/sol/keys/{key}").status() == 204
    expect sol.get("/feeds/editions").status() == 401
  })
}

test "a dismissal that races with a confirmation and a release leaves the villa on no portal"
    with scenarios {
  with_server(() => {
    Agency { marta, ana, olga, villa } = agency_with_releases()
    (sol, mar) = (as_portal(marta, "sol"), as_portal(marta, "mar"))
    olga_id = revise(ana, villa, 1, without_pool()).text_at("owner_id")
    expect ana.delete("/villas/{villa}/releases/sol").status() == 204
    statuses = simulate(only: [], () => {
      tasks.map_index(3, i => match i {
        0 => marta.delete("/people/{olga_id}").status()
        1 => confirm(olga, villa, 2).status()
        else => release(ana, villa, "sol").status()
      })
    })

    expect statuses[0] == 204 and statuses[1] is 200 | 401 and statuses[2] is 204 | 409
    expect ana.get("/villas/{villa}").json_at("confirmed") == "null"
    expect news(sol) == ([], [villa]) and news(mar) == ([], [villa])
  })
}

test "whatever fails, an owner is dismissed just if all of their villas come down" with scenarios {
  with_server(() => {
    Coast { marta, olga_id, azul, mirador, casa, sol, mar, .. } = coast()
    olga = log_in("olga")
    reply = simulate(() => marta.delete("/people/{olga_id}"))

    is_dismissed = olga.get("/villas").status() == 401
    if reply.end is :status(204) { expect is_dismissed }
    for portal in [sol, mar] {
      expect news(portal).0 == if is_dismissed { [casa] } else { [azul, mirador, casa] }
      expect news(portal).1 == if is_dismissed { [azul, mirador] } else { [] }
    }
  })
}

test "a refused dismissal doesn't use up its idempotency key" with scenarios {
  with_server(() => {
    Coast { marta, olga_id, .. } = coast()
    (olga, keyed) = (log_in("olga"), marta.with_header("idempotency-key", "dis"))
    expect keyed.delete("/people/nobody").status() == 404
    expect keyed.delete("/people/{olga_id}").status() == 204
    expect olga.get("/villas").status() == 401
  })
}

// Olga is invited back, and Casa Azul goes up on "sol" again. Returns her client.
fn bring_olga_back(coast: Coast) -> TestClient {
  expect accept(coast.marta.post("/people/{coast.olga_id}/invitation", "")).status() == 204
  olga = log_in("olga")
  expect confirm(olga, coast.azul, 1).status() == 200
  expect release(coast.ana, coast.azul, "sol").status() == 204
  olga
}

fn dismiss_olga(coast: Coast, key: Str) -> Reply {
  coast.marta.with_header("idempotency-key", key).delete("/people/{coast.olga_id}")
}

test "a finished dismissal isn't done again under its key, however little memory there is"
    with scenarios {
  with_server(() => {
    people = coast()
    Coast { marta, otto_id, azul, mirador, sol, .. } = people
    runtime.simulate_memory_shortage(each(false, true))
    statuses =
      simulate(only: [], () => tasks.map_index(2, _ => dismiss_olga(people, "dis").status()))
    expect statuses == [204, 204] and news(sol, after: 3) == ([], [azul, mirador])

    runtime.simulate_memory_shortage(false)
    olga = bring_olga_back(people)
    runtime.simulate_memory_shortage(each(false, true))
    expect dismiss_olga(people, "dis").status() == 204
    reused = marta.with_header("idempotency-key", "dis").delete("/people/{otto_id}")
    expect reused.text_at("error") == "key_reused"
    expect olga.get("/villas/{azul}").int_at("confirmed.revision") == 1
    expect news(sol, after: 6) == ([], [])

    expect dismiss_olga(people, "new").status() == 204
    expect olga.get("/villas").status() == 401 and news(sol, after: 6) == ([], [azul])
  })
}

test "whatever cuts off a dismissal that goes in parts, sending it again finishes it for good"
    with scenarios {
  with_server(() => {
    people = coast()
    Coast { azul, mirador, casa, sol, .. } = people
    olga = log_in("olga")
    runtime.simulate_memory_shortage(true)
    reply = simulate(() => dismiss_olga(people, "dis"))

    if olga.get("/villas").status() != 401 {
      expect reply.end is not :status(204)
      expect dismiss_olga(people, "dis").status() == 204
    }

    expect olga.get("/villas").status() == 401 and news(sol) == ([casa], [azul, mirador])
    runtime.simulate_memory_shortage(false)
    back = bring_olga_back(people)
    expect dismiss_olga(people, "dis").status() == 204
    expect back.get("/villas").status() == 200 and news(sol) == ([casa, azul], [mirador])
  })
}
