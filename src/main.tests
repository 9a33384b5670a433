// These tests run the real server on a simulated network, disk and clock.
import json
import tasks
import server/access_test { Customer }
import server/request_search
import server/rules
import server/scenarios { TestClient, anonymous, as_user, day, kill, start, wait }
import server/two_worlds
import ./listing/facts { Facts }
import ./listing/profile { Profile }
import ./listing/samples { casa_azul, plain_portal, rich_portal, translation }
import ./scenes/agencies { Agency, agency_with_portals, agency_with_releases, without_pool }
import ./scenes/steps {
  add_person, add_villa, as_portal, confirm, define, invite, issue_key, log_in, release, revise,
  sequences,
}

pub fn with_server(scene: fn()) {
  scenarios.run(main, settings: ["MANAGER_NAME=marta", "MANAGER_PASSWORD=marta password"], scene)
}

// ## Editions

test "each list comes in pages" with scenarios {
  with_server(() => {
    Agency { marta, ana, olga, villa } = agency_with_portals()
    owner_id = olga.get("/villas/{villa}").text_at("owner_id")
    expect add_villa(ana, owner_id, casa_azul()).status() == 201
    for (client, path) in [
      (marta, "/people"),
      (ana, "/portals"),
      (ana, "/villas"),
      (olga, "/villas"),
    ] {
      first = client.get("{path}?limit=1")
      second = client.get("{path}?limit=1&from={first.text_at("next")}")
      expect second.json_at("items.0") == client.get(path).json_at("items.1")
      expect client.get(path).json_at("next") == "null"
    }
  })
}

// ## Feeds

test "each portal collects its own edition, of the confirmed facts and not of the draft"
    with scenarios {
  with_server(() => {
    Agency { marta, ana, olga, villa } = agency_with_releases()
    (sol, mar) = (as_portal(marta, "sol"), as_portal(marta, "mar"))
    expect revise(ana, villa, 1, without_pool()).status() == 200
    expect sol.get("/feeds/editions").json_at("items.0.edition.features") == `["PISCINA"]`
    expect mar.get("/feeds/editions").json_at("items.0.edition")
      == ana.get("/villas/{villa}/editions/mar").json_at("edition")
    expect sequences(sol, "editions", after: 1) == []

    expect confirm(olga, villa, 2).status() == 200
    expect sol.get("/feeds/editions?after=1").json_at("items.0.edition.features") == "[]"
  })
}

test "a villa moves between the feeds, and a repeated request isn't news" with scenarios {
  with_server(() => {
    Agency { marta, ana, olga, villa } = agency_with_releases()
    sol = as_portal(marta, "sol")
    expect release(ana, villa, "sol").status() == 204
    expect confirm(olga, villa, 1).status() == 200
    expect define(marta, "sol", plain_portal()).status() == 200
    expect (sequences(sol, "editions"), sequences(sol, "removals")) == ([1], [])

    for _ in 0..2 {
      expect ana.delete("/villas/{villa}/releases/sol").status() == 204
    }

    expect (sequences(sol, "editions"), sequences(sol, "removals")) == ([], [2])
    expect sequences(as_portal(marta, "mar"), "removals") == []

    expect release(ana, villa, "sol").status() == 204
    expect (sequences(sol, "editions"), sequences(sol, "removals")) == ([3], [])
    expect sol.get("/feeds/editions?after=4").text_at("error") == "unknown_position"
  })
}

test "each item of a feed says when its news happened" with scenarios {
  with_server(() => {
    Agency { marta, ana, villa, .. } = agency_with_releases()
    wait(day)
    expect ana.delete("/villas/{villa}/releases/sol").status() == 204
    wait(day)
    released = as_portal(marta, "mar").get("/feeds/editions").text_at("items.0.updated_at")
    removed = as_portal(marta, "sol").get("/feeds/removals").text_at("items.0.removed_at")
    expect released.starts_with("2027-03-01T") and removed.starts_with("2027-03-02T")
  })
}

test "a feed comes in batches" with scenarios {
  with_server(() => {
    Agency { marta, ana, olga, villa } = agency_with_releases()
    second =
      add_villa(ana, olga.get("/villas/{villa}").text_at("owner_id"), casa_azul()).text_at("id")
    expect confirm(olga, second, 1).status() == 200 and release(ana, second, "sol").status() == 204

    sol = as_portal(marta, "sol")
    first = sol.get("/feeds/editions?limit=1")
    expect first.text_at("items.0.villa_id") == villa and first.json_at("has_more") == "true"
    last = sol.get("/feeds/editions?limit=1&after={first.int_at("next")}")
    expect last.text_at("items.0.villa_id") == second and last.json_at("has_more") == "false"
    expect sol.get("/feeds/editions?after=2").body == `{"items":[],"next":2,"has_more":false}`
  })
}

test "a portal's key opens only the feeds, until it's revoked" with scenarios {
  with_server(() => {
    Agency { marta, ana, villa, .. } = agency_with_releases()
    expect issue_key(ana, "sol").status() == 403 and issue_key(marta, "nowhere").status() == 404
    sol = as_portal(marta, "sol")
    expect sol.get("/villas/{villa}").status() == 401
    expect marta.get("/feeds/editions").status() == 401

    key = marta.get("/portals/sol/keys").text_at("items.0.id")
    expect marta.delete("/portals/sol/keys/{key}").status() == 204
    expect sol.get("/feeds/editions").status() == 401
  })
}

test "deleting a villa leaves a removal notice for each portal that had it" with scenarios {
  with_server(() => {
    Agency { marta, ana, olga, villa } = agency_with_releases()
    expect olga.delete("/villas/{villa}").status() == 403
    expect ana.delete("/villas/{villa}").status() == 204
    expect olga.get("/villas/{villa}").status() == 404
    for portal in [as_portal(marta, "sol"), as_portal(marta, "mar")] {
      expect sequences(portal, "editions") == []
      expect portal.get("/feeds/removals").text_at("items.0.villa_id") == villa
    }
  })
}

// Leaves the stopped server's data as if an earlier build had issued the portal's editions.
fn backdate(portal: Str) {
  scenarios.main_host().run_function(() => {
    with saved_state.Store = database.open() {
      database.change(rules.no_caller(), (state, tx) => {
        state.reissue_portal(portal, tx.now)
        state.versions.remove(portal)
      })
    }
  })
}

test "editions that an earlier build issued are reissued, just once" with scenarios {
  with_server(() => {
    Agency { marta, .. } = agency_with_releases()
    (sol, mar) = (as_portal(marta, "sol"), as_portal(marta, "mar"))
    kill()
    backdate("sol")  // This takes the sequence number 2.
    for _ in 0..2 {
      start([])
      expect (sequences(sol, "editions"), sequences(mar, "editions")) == ([3], [1])
      kill()
    }
  })
}

// ## Races and failures

test "a release that races with a retraction never leaves the villa on the portal" with scenarios {
  with_server(() => {
    Agency { marta, ana, olga, villa } = agency_with_portals()
    sol = as_portal(marta, "sol")
    expect confirm(olga, villa, 1).status() == 200
    statuses = simulate(only: [], () => {
      tasks.map_index(2, i => {
        if i == 0 { return release(ana, villa, "sol").status() }
        olga.delete("/villas/{villa}/confirmation").status()
      })
    })

    expect statuses == [204, 204] or statuses == [409, 204]
    expect sequences(sol, "editions") == []
    expect sequences(sol, "removals").size == if statuses[0] == 204 { 1 } else { 0 }
  })
}

// This runs many times, each with a different crash, power loss or disk fault inside `simulate`.
test "whatever fails, the owner and both portals see the same confirmed facts" with scenarios {
  with_server(() => {
    Agency { marta, ana, olga, villa } = agency_with_releases()
    (sol, mar) = (as_portal(marta, "sol"), as_portal(marta, "mar"))
    expect revise(ana, villa, 1, Facts { ..without_pool(), licence: none }).status() == 200
    reply = simulate(() => confirm(olga, villa, 2))

    is_saved = olga.get("/villas/{villa}").int_at("confirmed.revision") == 2
    if reply.end is :status(200) { expect is_saved }
    expect sequences(sol, "editions") == if is_saved { [2] } else { [1] }
    expect sol.get("/feeds/editions").contains("PISCINA") == not is_saved
    expect sequences(mar, "removals").size == if is_saved { 1 } else { 0 }

    // An owner who got no answer tries again.
    expect confirm(olga, villa, 2).status() == 200
    expect sequences(sol, "editions") == [2] and sequences(mar, "removals") == [2]
  })
}

// ## Every route

// One owner, and a portal that has one of their villas and has had another. The staff serve
// everyone.
fn set_up_owner(name: Str) -> Customer {
  marta = log_in("marta")
  (agent, _) = add_person(marta, "{name}-agent", "agent")
  (newcomer, owner_id) = add_person(marta, name, "owner")
  passwords =
    json.object().put("old_password", "{name} password").put("new_password", "{name} new password")
  owner = as_user(name).with_login(newcomer.post("/password", passwords.finish()))
  portal = "{name}-portal"
  profile = Profile { ..plain_portal(), languages: ["de", "en"] }
  expect define(marta, portal, profile).status() == 201

  draft = Facts {
    ..casa_azul(),
    titles: ["Casa {name}"],
    language: "en",
    translations: [translation("Casa {name}", [("de", "Haus {name}")])],
  }

  villa = add_villa(agent, owner_id, draft).text_at("id")
  expect revise(agent, villa, 1, draft).status() == 200
  expect confirm(owner, villa, 2).status() == 200
  expect release(agent, villa, portal).status() == 204

  deleted = add_villa(agent, owner_id, draft).text_at("id")
  expect confirm(owner, deleted, 1).status() == 200
  expect release(agent, deleted, portal).status() == 204
  expect agent.delete("/villas/{deleted}").status() == 204

  // The test copies these requests. Left to make up its own, it would aim them at the owner.
  guest_id = invite(marta, "{name}-guest", "owner").text_at("id")
  expect marta.delete("/people/{guest_id}").status() == 204
  expect marta.post("/people/{guest_id}/invitation", "").status() == 201
  expect invite(marta, "{name}-manager", "manager").status() == 201

  (spare, spare_id) = add_person(marta, "{name}-spare", "agent")
  Customer {
    people: [owner, as_portal(marta, portal)],
    staff: [marta, agent],
    staff_only: [
      "/people/*",
      "/portals/*",
      "POST /villas",
      "PUT DELETE /villas/:id",
      "/villas/:id/editions/*",
      "/villas/:id/releases/*",
    ],
    refused: [
      (agent, "POST PUT DELETE /people/*"),
      (agent, "PUT /portals/:portal"),
      (agent, "/portals/:portal/keys/*"),
    ],
    leavers: [(spare, marta.new_request("DELETE", "/people/{spare_id}", ""))],
  }
}

test "each route keeps owners apart, and portals too" with scenarios {
  set_time_limit(5m)

  // An invitation's code works for whoever has it.
  access_test.run(with_server, set_up_owner, [:shared_input("POST /join", "code")])
}

// This sends thousands of generated requests, and fails if one breaks a rule in state.stet, causes
// a panic or gets a 500.
test "no sequence of requests breaks a rule" (seed: request_search.Seed) with scenarios {
  set_time_limit(5m)
  request_search.run(with_server, seed, name => {
    customer = set_up_owner(name)

    // A made-up definition seldom names the right revision, so the search needs one to vary.
    reply = define(log_in("marta"), "{name}-portal", rich_portal(), revision: 1, remove_up_to: 1)
    expect reply.status() == 200
    customer
  })
}

test "no other owner or portal can tell that a villa has been released" with scenarios {
  two_worlds.run(with_server, worlds => {
    Agency { marta, ana, olga, villa } = agency_with_portals()
    (otto, _) = add_person(marta, "otto", "owner")
    expect confirm(olga, villa, 1).status() == 200
    _ = worlds.secretly(
      owner: olga,
      outsiders: [otto, as_portal(marta, "mar"), anonymous()],
      () => release(ana, villa, "sol"),
    )
  })
}

// Each write takes two more runs for each secret, so only the test above tries these.
const writes_without_villas: List<Str> = [
  "POST /join",
  "POST /login",
  "POST /logout",
  "POST /password",
  "POST /people",
  "POST /people/:id/invitation",
  "DELETE /people/:id",
  "POST /portals/:portal/keys",
  "DELETE /portals/:portal/keys/:id",
]

type Secret = drafted | revised | confirmed | retracted | deleted

// Otto has a villa of his own on "mar", so his list and its feed aren't empty. Olga's is on "sol".
test "no other owner or portal can tell what happens to a villa" with scenarios {
  set_time_limit(5m)
  secret = each(Secret.all)
  two_worlds.run(with_server, except: writes_without_villas, worlds => {
    Agency { marta, ana, olga, villa } = agency_with_portals()
    (otto, otto_id) = add_person(marta, "otto", "owner")
    own = add_villa(ana, otto_id, without_pool()).text_at("id")
    expect confirm(otto, own, 1).status() == 200 and release(ana, own, "mar").status() == 204
    expect confirm(olga, villa, 1).status() == 200 and release(ana, villa, "sol").status() == 204
    olga_id = revise(ana, villa, 1, without_pool()).text_at("owner_id")

    // Even its own portal hears nothing of a draft.
    var outsiders: List<TestClient> = [otto, as_portal(marta, "mar"), anonymous()]
    if secret is :drafted | :revised { outsiders.push(as_portal(marta, "sol")) }

    _ = worlds.secretly(owner: olga, outsiders, () => match secret {
      :drafted => add_villa(ana, olga_id, casa_azul())
      :revised => revise(ana, villa, 2, Facts { ..casa_azul(), town: "Dénia" })
      :confirmed => confirm(olga, villa, 2)
      :retracted => olga.delete("/villas/{villa}/confirmation")
      :deleted => ana.delete("/villas/{villa}")
    })

    // A cursor, or a refusal of a position, could count what's hidden.
    worlds.also_get(["/villas?limit=1", "/feeds/editions?after=2", "/feeds/removals?after=2"])
  })
}
