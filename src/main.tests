// These tests run the real server on a simulated network, disk and clock.
import json
import random
import tasks
import server/access_test { Customer }
import server/request_search
import server/rules
import server/scenarios { TestClient, anonymous, as_user, day, kill, start, wait }
import server/two_worlds
import ./listing/facts { Facts }
import ./listing/profile { Profile }
import ./listing/samples { casa_azul, plain_portal, plain_portal_json, rich_portal, translation }
import ./listing/words
import ./scenes/agencies {
  Agency, Coast, agency, agency_with_portals, agency_with_releases, coast, demanding, limits_only,
  roomy, without_pool,
}
import ./scenes/steps {
  add_person, add_villa, as_portal, confirm, define, invite, is_stale, issue_key, log_in, news,
  release, revise, sequences,
}

pub fn with_server(scene: fn()) {
  scenarios.run(main, settings: ["MANAGER_NAME=marta", "MANAGER_PASSWORD=marta password"], scene)
}

// ## Portals

test "only a manager defines a portal, and it survives a crash" with scenarios {
  with_server(() => {
    marta = log_in("marta")
    (ana, _) = add_person(marta, "ana", "agent")
    expect anonymous().put("/portals/sol", plain_portal_json).status() == 401
    expect ana.put("/portals/sol", plain_portal_json).status() == 403
    expect marta.put("/portals/sol", `{"title_limit":0,"description_limit":500}`).status() == 400
    expect marta.put("/portals/sol", plain_portal_json).status() == 201

    kill()
    start([])
    expect ana.get("/portals/sol").json_at("profile") == json.encode(plain_portal())
    expect ana.get("/portals").text_at("items.0.id") == "sol"
    expect marta.put("/portals/sol", plain_portal_json).status() == 200
  })
}

test "defining a portal under a bad id says what an id may hold" with scenarios {
  with_server(() => {
    marta = log_in("marta")
    for id in [Text("Airbnb"), "Bad_Id", "a".repeat(41), "j%C3%A1vea", "a%20b", "booking.com"] {
      for body in [plain_portal_json, `{}`] {
        refusal = marta.put("/portals/{id}?revision=1", body)
        expect refusal.status() == 400 and refusal.text_at("field") == "portal"
        expect refusal.contains("1 to 40 lower-case letters, digits or hyphens")
      }

      expect anonymous().put("/portals/{id}", plain_portal_json).status() == 401
      expect marta.get("/portals/{id}").status() == 404
      expect marta.get("/portals/{id}/keys").status() == 404
    }

    expect marta.put("/portals/{"a-1b".repeat(10)}", plain_portal_json).status() == 201
  })
}

test "a portal can't give one code to two distances from the beach" with scenarios {
  with_server(() => {
    marta = log_in("marta")
    bands = `[{"code":"FRONT","up_to_metres":50},{"code":"WALK","up_to_metres":5000}]`
    profile =
      `{"title_limit":50,"description_limit":500,"beach":{"type":"bands","bands":` + bands + "}}"
    expect marta.put("/portals/sol", profile.replace("WALK", "FRONT")).status() == 400
    expect marta.put("/portals/sol", profile).status() == 201
  })
}

// ## Villas

test "an owner sees only their own villas, and can't edit them" with scenarios {
  with_server(() => {
    Agency { marta, ana, olga, villa } = agency()
    (otto, _) = add_person(marta, "otto", "owner")
    for client in [ana, olga] {
      expect client.get("/villas/{villa}").json_at("draft") == json.encode(casa_azul())
      expect client.get("/villas").text_at("items.0.id") == villa
    }

    expect otto.get("/villas/{villa}").status() == 404
    expect otto.get("/villas").int_at("items.size") == 0
    expect revise(olga, villa, 1, casa_azul()).status() == 403
  })
}

test "only an owner can be named as a villa's owner" with scenarios {
  with_server(() => {
    marta = log_in("marta")
    (ana, agent_id) = add_person(marta, "ana", "agent")
    dismissed_id = invite(marta, "otto", "owner").text_at("id")
    expect marta.delete("/people/{dismissed_id}").status() == 204
    for id in [agent_id, dismissed_id, "nobody"] {
      expect add_villa(ana, id, casa_azul()).text_at("error") == "not_an_owner"
    }
  })
}

test "a draft or a portal with invisible text is refused, naming the field" with scenarios {
  with_server(() => {
    Agency { marta, ana, olga, villa } = agency()
    owner_id = olga.get("/villas/{villa}").text_at("owner_id")
    for (field, draft) in [
      ("draft.licence", Facts { ..casa_azul(), licence: "\u{200b}" }),
      ("draft.titles[0]", Facts { ..casa_azul(), titles: ["a\u{2028}b"] }),
      ("draft.town", Facts { ..casa_azul(), town: "Já\u{85}vea" }),
      ("draft.description[0]", Facts { ..casa_azul(), description: ["."] }),
      ("draft.notices[0]", Facts { ..casa_azul(), notices: ["Not \u{202e}fenced."] }),
    ] {
      for refusal in [add_villa(ana, owner_id, draft), revise(ana, villa, 1, draft)] {
        expect refusal.status() == 400 and refusal.text_at("field") == field
      }
    }

    refusal = marta.put("/portals/sol", plain_portal_json.replace("PISCINA", "PO\u{2029}OL"))
    expect refusal.status() == 400 and refusal.text_at("field") == "features[0].code"

    legible = Facts {
      titles: ["Casa 🌊", "海の家"],
      town: "Jávea",
      licence: "123",
      notices: ["¿Niños? ¡Sí!"],
    }

    expect add_villa(ana, owner_id, legible).status() == 201
    expect revise(ana, villa, 1, legible).status() == 200
  })
}

test "when two people edit the same revision, only one succeeds" with scenarios {
  with_server(() => {
    Agency { marta, ana, villa, .. } = agency()
    statuses = simulate(only: [], () => {
      tasks.map([marta, ana], client => revise(client, villa, 1, casa_azul()).status())
    })

    expect statuses.sorted() == [200, 409]
    expect ana.get("/villas/{villa}").int_at("revision") == 2
  })
}

// ## Confirming

test "only the owner confirms a villa, and only the revision that they read" with scenarios {
  with_server(() => {
    Agency { marta, ana, olga, villa } = agency()
    (otto, _) = add_person(marta, "otto", "owner")
    expect [marta, ana, otto].map(client => confirm(client, villa, 1).status()) == [403, 403, 404]

    expect revise(ana, villa, 1, without_pool()).status() == 200
    expect confirm(olga, villa, 1).text_at("error") == "stale_revision"
    expect confirm(olga, villa, 2).json_at("confirmed.facts") == json.encode(without_pool())
  })
}

test "the confirmed facts outlast an edit of the draft, until they're retracted" with scenarios {
  with_server(() => {
    Agency { marta, ana, olga, villa } = agency()
    expect confirm(olga, villa, 1).status() == 200
    expect revise(ana, villa, 1, without_pool()).json_at("confirmed.facts")
      == json.encode(casa_azul())
    expect olga.get("/villas").int_at("items.0.confirmed_revision") == 1

    (otto, _) = add_person(marta, "otto", "owner")
    expect otto.delete("/villas/{villa}/confirmation").status() == 404
    expect olga.delete("/villas/{villa}/confirmation").status() == 204
    expect olga.get("/villas/{villa}").json_at("confirmed") == "null"
  })
}

test "an edit that races with a confirmation is never what's confirmed" with scenarios {
  with_server(() => {
    Agency { ana, olga, villa, .. } = agency()
    statuses = simulate(only: [], () => {
      tasks.map_index(2, i => {
        (if i == 0 {
          confirm(olga, villa, 1)
        } else {
          revise(ana, villa, 1, without_pool())
        }).status()
      })
    })

    saved = olga.get("/villas/{villa}")
    if statuses == [200, 200] {
      expect saved.json_at("confirmed.facts") == json.encode(casa_azul())
    } else {
      expect statuses == [409, 200] and saved.json_at("confirmed") == "null"
    }
  })
}

fn stored_size() -> Int { scenarios.stored_rows().sum(row => row.value.size) }

// A draft whose reply is far larger than a request to confirm it. It doesn't compress well.
fn wordy_villa() -> Facts {
  var rng = random.new(1)
  description = List.filled_by(50, _ => {
    words.Sentence(List.filled_by(50, _ => "{rng.below(1 << 40)}").join(" ") + ".")
  })

  Facts { ..casa_azul(), description }
}

test "an owner can't fill the store by confirming again under new idempotency keys" with scenarios {
  with_server(() => {
    Agency { ana, olga, villa, .. } = agency()
    expect revise(ana, villa, 1, wordy_villa()).status() == 200
    expect confirm(olga, villa, 2).status() == 200

    before = stored_size()
    for i in 0..10 {
      expect confirm(olga.with_header("idempotency-key", "{i}"), villa, 2).status() == 200
    }

    expect stored_size() - before < 10_000
  })
}

test "once a villa is confirmed, no request of its owner's stores much" with scenarios {
  with_server(() => {
    Agency { ana, olga, villa, .. } = agency_with_portals()
    expect revise(ana, villa, 1, wordy_villa()).status() == 200
    for (method, route) in scenarios.served_routes() {
      if method == "GET" { continue }
      owner = log_in("olga").with_header("idempotency-key", "{method}{route}")
      expect confirm(olga, villa, 2).status() == 200

      before = stored_size()
      path = route.replace(":id", villa).replace(":portal", "sol")
      _ = owner.call(method, path, `{"revision":2}`)
      expect stored_size() - before < 1_000
    }
  })
}

test "a confirmation that's sent again under its key doesn't undo a retraction" with scenarios {
  with_server(() => {
    Agency { ana, olga, villa, .. } = agency()
    keyed = olga.with_header("idempotency-key", "once")
    expect confirm(keyed, villa, 1).status() == 200
    expect ana.delete("/villas/{villa}/confirmation").status() == 204
    expect confirm(keyed, villa, 1).text_at("error") == "already_done"
    expect olga.get("/villas/{villa}").json_at("confirmed") == "null"
  })
}

// ## Editions

test "staff preview an edition, with what it loses and lacks" with scenarios {
  with_server(() => {
    Agency { ana, olga, villa, .. } = agency_with_portals()
    expect ana.get("/villas/{villa}/editions/sol").text_at("error") == "unconfirmed"
    expect confirm(olga, villa, 1).status() == 200
    expect revise(ana, villa, 1, Facts { ..casa_azul(), licence: none }).status() == 200

    on_sol = ana.get("/villas/{villa}/editions/sol")
    expect on_sol.json_at("edition.features") == `["PISCINA"]` and on_sol.int_at("lost.size") == 8
    expect ana.get("/villas/{villa}/editions/mar").json_at("missing") == "[]"
    expect ana.get("/villas/{villa}/editions/mar?of=draft").json_at("missing")
      == `[{"field":"licence","reason":"not_given"}]`
    expect ana.get("/villas/{villa}/editions/nowhere").status() == 404
  })
}

test "each list comes in pages" with scenarios {
  with_server(() => {
    Agency { marta, ana, olga, villa } = agency_with_portals()
    owner_id = olga.get("/villas/{villa}").text_at("owner_id")
    expect add_villa(ana, owner_id, casa_azul()).status() == 201
    for (client, path) in [
      (marta, "/people"),
      (ana, "/portals"),
      (ana, "/villas"),
      (olga, "/villas"),
    ] {
      first = client.get("{path}?limit=1")
      second = client.get("{path}?limit=1&from={first.text_at("next")}")
      expect second.json_at("items.0") == client.get(path).json_at("items.1")
      expect client.get(path).json_at("next") == "null"
    }
  })
}

// ## Releases

// The villa's status on "mar", and then on "sol".
fn statuses_of(client: TestClient, villa: Str) -> List<Text> {
  reply = client.get("/villas/{villa}")
  List.filled_by(2, at => reply.text_at("releases.{at}.status"))
}

test "only a confirmed and complete edition is released" with scenarios {
  with_server(() => {
    Agency { ana, olga, villa, .. } = agency_with_portals()
    expect revise(ana, villa, 1, Facts { ..casa_azul(), licence: none }).status() == 200
    expect release(ana, villa, "sol").text_at("error") == "unconfirmed"

    expect confirm(olga, villa, 2).status() == 200
    expect revise(ana, villa, 2, casa_azul()).status() == 200
    expect release(ana, villa, "mar").text_at("error") == "incomplete"
    expect release(ana, villa, "nowhere").status() == 404
    expect release(olga, villa, "sol").status() == 403
    expect release(ana, villa, "sol").status() == 204
    expect ana.delete("/villas/{villa}/releases/sol").status() == 204
    expect olga.get("/villas/{villa}").text_at("releases.0.status") == "withdrawn"
  })
}

test "an edition that new facts leave incomplete stays down until it's released again"
    with scenarios {
  with_server(() => {
    Agency { ana, olga, villa, .. } = agency_with_releases()
    expect revise(ana, villa, 1, Facts { ..casa_azul(), licence: none }).status() == 200
    expect statuses_of(ana, villa) == ["released", "released"]
    expect confirm(olga, villa, 2).status() == 200
    expect statuses_of(ana, villa) == ["incomplete", "released"]

    expect revise(ana, villa, 2, casa_azul()).status() == 200
    expect confirm(olga, villa, 3).status() == 200
    expect statuses_of(ana, villa) == ["incomplete", "released"]
    expect release(ana, villa, "mar").status() == 204
    expect statuses_of(ana, villa) == ["released", "released"]
  })
}

test "a tighter limit or a retraction takes an edition down" with scenarios {
  with_server(() => {
    Agency { marta, olga, villa, .. } = agency_with_releases()
    tighter = Profile { title_limit: 50, description_limit: 22 }
    expect define(marta, "sol", tighter, revision: 1, remove_up_to: 1).status() == 200
    expect statuses_of(olga, villa) == ["released", "incomplete"]
    expect olga.delete("/villas/{villa}/confirmation").status() == 204
    expect statuses_of(olga, villa) == ["unconfirmed", "incomplete"]
  })
}

// ## Feeds

test "each portal collects its own edition, of the confirmed facts and not of the draft"
    with scenarios {
  with_server(() => {
    Agency { marta, ana, olga, villa } = agency_with_releases()
    (sol, mar) = (as_portal(marta, "sol"), as_portal(marta, "mar"))
    expect revise(ana, villa, 1, without_pool()).status() == 200
    expect sol.get("/feeds/editions").json_at("items.0.edition.features") == `["PISCINA"]`
    expect mar.get("/feeds/editions").json_at("items.0.edition")
      == ana.get("/villas/{villa}/editions/mar").json_at("edition")
    expect sequences(sol, "editions", after: 1) == []

    expect confirm(olga, villa, 2).status() == 200
    expect sol.get("/feeds/editions?after=1").json_at("items.0.edition.features") == "[]"
  })
}

test "a villa moves between the feeds, and a repeated request isn't news" with scenarios {
  with_server(() => {
    Agency { marta, ana, olga, villa } = agency_with_releases()
    sol = as_portal(marta, "sol")
    expect release(ana, villa, "sol").status() == 204
    expect confirm(olga, villa, 1).status() == 200
    expect define(marta, "sol", plain_portal()).status() == 200
    expect (sequences(sol, "editions"), sequences(sol, "removals")) == ([1], [])

    for _ in 0..2 {
      expect ana.delete("/villas/{villa}/releases/sol").status() == 204
    }

    expect (sequences(sol, "editions"), sequences(sol, "removals")) == ([], [2])
    expect sequences(as_portal(marta, "mar"), "removals") == []

    expect release(ana, villa, "sol").status() == 204
    expect (sequences(sol, "editions"), sequences(sol, "removals")) == ([3], [])
    expect sol.get("/feeds/editions?after=4").text_at("error") == "unknown_position"
  })
}

test "each item of a feed says when its news happened" with scenarios {
  with_server(() => {
    Agency { marta, ana, villa, .. } = agency_with_releases()
    wait(day)
    expect ana.delete("/villas/{villa}/releases/sol").status() == 204
    wait(day)
    released = as_portal(marta, "mar").get("/feeds/editions").text_at("items.0.updated_at")
    removed = as_portal(marta, "sol").get("/feeds/removals").text_at("items.0.removed_at")
    expect released.starts_with("2027-03-01T") and removed.starts_with("2027-03-02T")
  })
}

test "a feed comes in batches" with scenarios {
  with_server(() => {
    Agency { marta, ana, olga, villa } = agency_with_releases()
    second =
      add_villa(ana, olga.get("/villas/{villa}").text_at("owner_id"), casa_azul()).text_at("id")
    expect confirm(olga, second, 1).status() == 200 and release(ana, second, "sol").status() == 204

    sol = as_portal(marta, "sol")
    first = sol.get("/feeds/editions?limit=1")
    expect first.text_at("items.0.villa_id") == villa and first.json_at("has_more") == "true"
    last = sol.get("/feeds/editions?limit=1&after={first.int_at("next")}")
    expect last.text_at("items.0.villa_id") == second and last.json_at("has_more") == "false"
    expect sol.get("/feeds/editions?after=2").body == `{"items":[],"next":2,"has_more":false}`
  })
}

test "a portal's key opens only the feeds, until it's revoked" with scenarios {
  with_server(() => {
    Agency { marta, ana, villa, .. } = agency_with_releases()
    expect issue_key(ana, "sol").status() == 403 and issue_key(marta, "nowhere").status() == 404
    sol = as_portal(marta, "sol")
    expect sol.get("/villas/{villa}").status() == 401
    expect marta.get("/feeds/editions").status() == 401

    key = marta.get("/portals/sol/keys").text_at("items.0.id")
    expect marta.delete("/portals/sol/keys/{key}").status() == 204
    expect sol.get("/feeds/editions").status() == 401
  })
}

test "deleting a villa leaves a removal notice for each portal that had it" with scenarios {
  with_server(() => {
    Agency { marta, ana, olga, villa } = agency_with_releases()
    expect olga.delete("/villas/{villa}").status() == 403
    expect ana.delete("/villas/{villa}").status() == 204
    expect olga.get("/villas/{villa}").status() == 404
    for portal in [as_portal(marta, "sol"), as_portal(marta, "mar")] {
      expect sequences(portal, "editions") == []
      expect portal.get("/feeds/removals").text_at("items.0.villa_id") == villa
    }
  })
}

// Leaves the stopped server's data as if an earlier build had issued the portal's editions.
fn backdate(portal: Str) {
  scenarios.main_host().run_function(() => {
    with saved_state.Store = database.open() {
      database.change(rules.no_caller(), (state, tx) => {
        state.reissue_portal(portal, tx.now)
        state.versions.remove(portal)
      })
    }
  })
}

test "editions that an earlier build issued are reissued, just once" with scenarios {
  with_server(() => {
    Agency { marta, .. } = agency_with_releases()
    (sol, mar) = (as_portal(marta, "sol"), as_portal(marta, "mar"))
    kill()
    backdate("sol")  // This takes the sequence number 2.
    for _ in 0..2 {
      start([])
      expect (sequences(sol, "editions"), sequences(mar, "editions")) == ([3], [1])
      kill()
    }
  })
}

// ## Taking many villas down

test "a definition that would take down more than was allowed is refused, and says which"
    with scenarios {
  with_server(() => {
    Coast { marta, azul, mirador, sol, .. } = coast()
    for most in [none, some(0), some(1)] {
      refusal = define(marta, "sol", demanding, revision: 1, remove_up_to: most)
      expect refusal.status() == 409 and refusal.text_at("error") == "would_remove"
      expect refusal.int_at("villas.size") == 2
      expect refusal.text_at("villas.0.villa_id") == azul
      expect refusal.json_at("villas.0.missing") == `[{"field":"licence","reason":"not_given"}]`
      expect refusal.text_at("villas.1.villa_id") == mirador
      expect refusal.json_at("villas.1.missing") == `[{"field":"title","reason":"too_long"}]`
    }

    for most in ["-1", "all", "2.5"] {
      refusal = marta.put("/portals/sol?revision=1&remove_up_to={most}", json.encode(demanding))
      expect refusal.status() == 400
    }

    expect marta.get("/portals/sol").int_at("profile.title_limit") == 30
    expect news(sol, after: 3) == ([], [])
  })
}

test "an accepted definition says what it took down, and undoing it brings nothing back"
    with scenarios {
  with_server(() => {
    Coast { marta, azul, mirador, casa, sol, mar, .. } = coast()
    accepted = define(marta, "sol", demanding, revision: 1, remove_up_to: 2)
    expect accepted.status() == 200 and accepted.int_at("profile.title_limit") == 10
    expect accepted.json_at("removed") == json.encode([azul, mirador])
    expect news(sol, after: 3) == ([casa], [azul, mirador]) and news(mar, after: 3) == ([], [])

    undone = define(marta, "sol", roomy, revision: 2)
    expect undone.status() == 200 and undone.json_at("removed") == "[]"
    expect news(sol) == ([casa], [azul, mirador])
    expect define(marta, "new", demanding).json_at("removed") == "[]"
  })
}

test "a release that races with a definition is never taken down unasked" with scenarios {
  with_server(() => {
    Coast { marta, ana, azul, mirador, casa, sol, .. } = coast()
    expect ana.delete("/villas/{azul}/releases/sol").status() == 204
    statuses = simulate(only: [], () => {
      tasks.map_index(2, i => {
        if i == 0 { return release(ana, azul, "sol").status() }
        define(marta, "sol", demanding, revision: 1, remove_up_to: 1).status()
      })
    })

    expect statuses == [204, 409] or statuses == [409, 200]
    expect news(sol).0 == if statuses[0] == 204 { [mirador, casa, azul] } else { [casa] }
  })
}

// ## Revisions of a portal

test "a manager can't undo a ban that she hasn't seen" with scenarios {
  with_server(() => {
    Agency { marta, ana, olga, villa } = agency()
    (mona, _) = add_person(marta, "mona", "manager")
    created = define(marta, "sol", limits_only)
    draft = Facts { titles: ["Casa WhatsApp", "Casa Azul"], town: "Jávea" }
    expect revise(ana, villa, 1, draft).status() == 200 and confirm(olga, villa, 2).status() == 200
    expect release(ana, villa, "sol").status() == 204
    sol = as_portal(marta, "sol")

    ban = Profile { ..limits_only, banned_words: ["whatsapp"] }
    banned = define(marta, "sol", ban, revision: 1)
    expect sol.get("/feeds/editions?after=1").text_at("items.0.edition.title") == "Casa Azul"

    (wider, cramped) =
      (Profile { ..limits_only, title_limit: 60 }, Profile { ..limits_only, title_limit: 5 })
    for revision in [1, 3] { expect is_stale(define(mona, "sol", wider, revision)) }
    expect is_stale(define(mona, "sol", wider))
    expect define(mona, "sol", wider, revision: -1).status() == 400
    expect is_stale(define(mona, "sol", cramped, revision: 1))
    expect define(mona, "sol", cramped, revision: 2).text_at("error") == "would_remove"
    repeated = define(marta, "sol", ban, revision: 1)
    expect news(sol, after: 2) == ([], [])

    merged = define(mona, "sol", Profile { ..ban, title_limit: 60 }, revision: 2)
    expect [created, banned, repeated, merged].map(it => (it.status(), it.int_at("revision")))
      == [(201, 1), (200, 2), (200, 2), (200, 3)]

    kill()
    start([])
    expect ana.get("/portals").int_at("items.0.revision") == 3
    expect ana.get("/portals/sol").int_at("revision") == 3
  })
}

test "a new portal replaces revision 0, and a bad definition gets 400 under any" with scenarios {
  with_server(() => {
    marta = log_in("marta")
    expect is_stale(define(marta, "airbnb", limits_only, revision: 1))
    expect marta.get("/portals/airbnb").status() == 404
    for revision in ["-1", "1.5", "latest"] {
      refusal = marta.put("/portals/airbnb?revision={revision}", plain_portal_json)
      expect refusal.status() == 400 and refusal.text_at("field") == "revision"
    }

    illegible = plain_portal_json.replace("PISCINA", "PO\u{2029}OL")
    expect marta.put("/portals/airbnb?revision=1", illegible).status() == 400
    expect define(marta, "airbnb", limits_only, revision: 0).status() == 201
  })
}

test "when two managers redefine the same revision, only one succeeds" with scenarios {
  with_server(() => {
    marta = log_in("marta")
    (mona, _) = add_person(marta, "mona", "manager")
    expect define(marta, "sol", limits_only, revision: 0).status() == 201
    replies = simulate(only: [], () => {
      tasks.map([(marta, 60), (mona, 70)], ((manager, title_limit)) => {
        define(manager, "sol", Profile { ..limits_only, title_limit }, revision: 1)
      })
    })

    saved = marta.get("/portals/sol")
    expect saved.int_at("revision") == 2
    expect replies.filter(reply => not is_stale(reply)).map(reply => reply.json_at("profile"))
      == [saved.json_at("profile")]
  })
}

// ## Races and failures

test "a release that races with a retraction never leaves the villa on the portal" with scenarios {
  with_server(() => {
    Agency { marta, ana, olga, villa } = agency_with_portals()
    sol = as_portal(marta, "sol")
    expect confirm(olga, villa, 1).status() == 200
    statuses = simulate(only: [], () => {
      tasks.map_index(2, i => {
        if i == 0 { return release(ana, villa, "sol").status() }
        olga.delete("/villas/{villa}/confirmation").status()
      })
    })

    expect statuses == [204, 204] or statuses == [409, 204]
    expect sequences(sol, "editions") == []
    expect sequences(sol, "removals").size == if statuses[0] == 204 { 1 } else { 0 }
  })
}

// This runs many times, each with a different crash, power loss or disk fault inside `simulate`.
test "whatever fails, the owner and both portals see the same confirmed facts" with scenarios {
  with_server(() => {
    Agency { marta, ana, olga, villa } = agency_with_releases()
    (sol, mar) = (as_portal(marta, "sol"), as_portal(marta, "mar"))
    expect revise(ana, villa, 1, Facts { ..without_pool(), licence: none }).status() == 200
    reply = simulate(() => confirm(olga, villa, 2))

    is_saved = olga.get("/villas/{villa}").int_at("confirmed.revision") == 2
    if reply.end is :status(200) { expect is_saved }
    expect sequences(sol, "editions") == if is_saved { [2] } else { [1] }
    expect sol.get("/feeds/editions").contains("PISCINA") == not is_saved
    expect sequences(mar, "removals").size == if is_saved { 1 } else { 0 }

    // An owner who got no answer tries again.
    expect confirm(olga, villa, 2).status() == 200
    expect sequences(sol, "editions") == [2] and sequences(mar, "removals") == [2]
  })
}

// ## Every route

// One owner, and a portal that has one of their villas and has had another. The staff serve
// everyone.
fn set_up_owner(name: Str) -> Customer {
  marta = log_in("marta")
  (agent, _) = add_person(marta, "{name}-agent", "agent")
  (newcomer, owner_id) = add_person(marta, name, "owner")
  passwords =
    json.object().put("old_password", "{name} password").put("new_password", "{name} new password")
  owner = as_user(name).with_login(newcomer.post("/password", passwords.finish()))
  portal = "{name}-portal"
  profile = Profile { ..plain_portal(), languages: ["de", "en"] }
  expect define(marta, portal, profile).status() == 201

  draft = Facts {
    ..casa_azul(),
    titles: ["Casa {name}"],
    language: "en",
    translations: [translation("Casa {name}", [("de", "Haus {name}")])],
  }

  villa = add_villa(agent, owner_id, draft).text_at("id")
  expect revise(agent, villa, 1, draft).status() == 200
  expect confirm(owner, villa, 2).status() == 200
  expect release(agent, villa, portal).status() == 204

  deleted = add_villa(agent, owner_id, draft).text_at("id")
  expect confirm(owner, deleted, 1).status() == 200
  expect release(agent, deleted, portal).status() == 204
  expect agent.delete("/villas/{deleted}").status() == 204

  // The test copies these requests. Left to make up its own, it would aim them at the owner.
  guest_id = invite(marta, "{name}-guest", "owner").text_at("id")
  expect marta.delete("/people/{guest_id}").status() == 204
  expect marta.post("/people/{guest_id}/invitation", "").status() == 201
  expect invite(marta, "{name}-manager", "manager").status() == 201

  (spare, spare_id) = add_person(marta, "{name}-spare", "agent")
  Customer {
    people: [owner, as_portal(marta, portal)],
    staff: [marta, agent],
    staff_only: [
      "/people/*",
      "/portals/*",
      "POST /villas",
      "PUT DELETE /villas/:id",
      "/villas/:id/editions/*",
      "/villas/:id/releases/*",
    ],
    refused: [
      (agent, "POST PUT DELETE /people/*"),
      (agent, "PUT /portals/:portal"),
      (agent, "/portals/:portal/keys/*"),
    ],
    leavers: [(spare, marta.new_request("DELETE", "/people/{spare_id}", ""))],
  }
}

test "each route keeps owners apart, and portals too" with scenarios {
  set_time_limit(5m)

  // An invitation's code works for whoever has it.
  access_test.run(with_server, set_up_owner, [:shared_input("POST /join", "code")])
}

// This sends thousands of generated requests, and fails if one breaks a rule in state.stet, causes
// a panic or gets a 500.
test "no sequence of requests breaks a rule" (seed: request_search.Seed) with scenarios {
  set_time_limit(5m)
  request_search.run(with_server, seed, name => {
    customer = set_up_owner(name)

    // A made-up definition seldom names the right revision, so the search needs one to vary.
    reply = define(log_in("marta"), "{name}-portal", rich_portal(), revision: 1, remove_up_to: 1)
    expect reply.status() == 200
    customer
  })
}

test "no other owner or portal can tell that a villa has been released" with scenarios {
  two_worlds.run(with_server, worlds => {
    Agency { marta, ana, olga, villa } = agency_with_portals()
    (otto, _) = add_person(marta, "otto", "owner")
    expect confirm(olga, villa, 1).status() == 200
    _ = worlds.secretly(
      owner: olga,
      outsiders: [otto, as_portal(marta, "mar"), anonymous()],
      () => release(ana, villa, "sol"),
    )
  })
}

// Each write takes two more runs for each secret, so only the test above tries these.
const writes_without_villas: List<Str> = [
  "POST /join",
  "POST /login",
  "POST /logout",
  "POST /password",
  "POST /people",
  "POST /people/:id/invitation",
  "DELETE /people/:id",
  "POST /portals/:portal/keys",
  "DELETE /portals/:portal/keys/:id",
]

type Secret = drafted | revised | confirmed | retracted | deleted

// Otto has a villa of his own on "mar", so his list and its feed aren't empty. Olga's is on "sol".
test "no other owner or portal can tell what happens to a villa" with scenarios {
  set_time_limit(5m)
  secret = each(Secret.all)
  two_worlds.run(with_server, except: writes_without_villas, worlds => {
    Agency { marta, ana, olga, villa } = agency_with_portals()
    (otto, otto_id) = add_person(marta, "otto", "owner")
    own = add_villa(ana, otto_id, without_pool()).text_at("id")
    expect confirm(otto, own, 1).status() == 200 and release(ana, own, "mar").status() == 204
    expect confirm(olga, villa, 1).status() == 200 and release(ana, villa, "sol").status() == 204
    olga_id = revise(ana, villa, 1, without_pool()).text_at("owner_id")

    // Even its own portal hears nothing of a draft.
    var outsiders: List<TestClient> = [otto, as_portal(marta, "mar"), anonymous()]
    if secret is :drafted | :revised { outsiders.push(as_portal(marta, "sol")) }

    _ = worlds.secretly(owner: olga, outsiders, () => match secret {
      :drafted => add_villa(ana, olga_id, casa_azul())
      :revised => revise(ana, villa, 2, Facts { ..casa_azul(), town: "Dénia" })
      :confirmed => confirm(olga, villa, 2)
      :retracted => olga.delete("/villas/{villa}/confirmation")
      :deleted => ana.delete("/villas/{villa}")
    })

    // A cursor, or a refusal of a position, could count what's hidden.
    worlds.also_get(["/villas?limit=1", "/feeds/editions?after=2", "/feeds/removals?after=2"])
  })
}
