// Defining a portal, and replacing its definition.
import json
import tasks
import server/scenarios { anonymous, kill, start }
import ../listing/facts { Facts }
import ../listing/profile { Profile }
import ../listing/samples { plain_portal, plain_portal_json }
import ../main { with_server }
import ./agencies {
  Agency, Coast, agency, agency_advertising, coast, demanding, limits_only, roomy, small_draft,
}
import ./steps { add_person, as_portal, confirm, define, is_stale, log_in, news, release, revise }

test "only a manager defines a portal, and it survives a crash" with scenarios {
  with_server(() => {
    marta = log_in("marta")
    (ana, _) = add_person(marta, "ana", "agent")
    expect anonymous().put("/portals/sol", plain_portal_json).status() == 401
    expect ana.put("/portals/sol", plain_portal_json).status() == 403
    expect marta.put("/portals/sol", `{"title_limit":0,"description_limit":500}`).status() == 400
    expect marta.put("/portals/sol", plain_portal_json).status() == 201

    kill()
    start([])
    expect ana.get("/portals/sol").json_at("profile") == json.encode(plain_portal())
    expect ana.get("/portals").text_at("items.0.id") == "sol"
    expect marta.put("/portals/sol", plain_portal_json).status() == 200
  })
}

test "defining a portal under a bad id says what an id may hold" with scenarios {
  with_server(() => {
    marta = log_in("marta")
    for id in [Text("Airbnb"), "Bad_Id", "a".repeat(41), "j%C3%A1vea", "a%20b", "booking.com"] {
      for body in [plain_portal_json, `{}`] {
        refusal = marta.put("/portals/{id}?revision=1", body)
        expect refusal.status() == 400 and refusal.text_at("field") == "portal"
        expect refusal.contains("1 to 40 lower-case letters, digits or hyphens")
      }

      expect anonymous().put("/portals/{id}", plain_portal_json).status() == 401
      expect marta.get("/portals/{id}").status() == 404
      expect marta.get("/portals/{id}/keys").status() == 404
    }

    expect marta.put("/portals/{"a-1b".repeat(10)}", plain_portal_json).status() == 201
  })
}

test "a portal can't give one code to two distances from the beach" with scenarios {
  with_server(() => {
    marta = log_in("marta")
    bands = `[{"code":"FRONT","up_to_metres":50},{"code":"WALK","up_to_metres":5000}]`
    profile =
      `{"title_limit":50,"description_limit":500,"beach":{"type":"bands","bands":` + bands + "}}"
    expect marta.put("/portals/sol", profile.replace("WALK", "FRONT")).status() == 400
    expect marta.put("/portals/sol", profile).status() == 201
  })
}

test "a definition's beach is checked first, then its codes, and then its revision" with scenarios {
  with_server(() => {
    marta = agency_advertising(small_draft, [("sol", limits_only)]).marta
    fields =
      `{"title_limit":50,"description_limit":500,` + `"beds":[{"code":"D\u2028B","means":"double"}]`
    illegible = marta.put("/portals/sol?revision=9", fields + "}")
    expect illegible.status() == 400 and illegible.text_at("field") == "beds[0].code"

    beach = `"beach":{"type":"bands","bands":`
      + `[{"code":"NEAR","up_to_metres":100},{"code":"NEAR","up_to_metres":500}]}`
    ambiguous = marta.put("/portals/sol?revision=9", "{fields},{beach}}")
    expect ambiguous.status() == 400 and not ambiguous.body.contains(`"field"`)
    expect ambiguous.text_at("message") == "beach: can't give one code to two distances"
  })
}

test "a portal is shown in one form, and a definition's reply adds what it removed" with scenarios {
  with_server(() => {
    marta = agency_advertising(small_draft, [("sol", limits_only)]).marta
    fields = `{"id":"sol","revision":1,"profile":{"title_limit":50,"description_limit":500,`
      + `"required":[],"features":[],"beds":[],"languages":[],"banned_words":[]}`
    expect marta.get("/portals/sol").body == fields + "}"
    expect marta.get("/portals").json_at("items") == "[{fields}}]"

    repeated = define(marta, "sol", limits_only, revision: 9)
    expect repeated.status() == 200 and repeated.body == fields + `,"removed":[]}`
  })
}

test "a definition that would take down more than was allowed is refused, and says which"
    with scenarios {
  with_server(() => {
    Coast { marta, azul, mirador, sol, .. } = coast()
    for most in [none, some(0), some(1)] {
      refusal = define(marta, "sol", demanding, revision: 1, remove_up_to: most)
      expect refusal.status() == 409 and refusal.text_at("error") == "would_remove"
      expect refusal.int_at("villas.size") == 2
      expect refusal.text_at("villas.0.villa_id") == azul
      expect refusal.json_at("villas.0.missing") == `[{"field":"licence","reason":"not_given"}]`
      expect refusal.text_at("villas.1.villa_id") == mirador
      expect refusal.json_at("villas.1.missing") == `[{"field":"title","reason":"too_long"}]`
    }

    for most in ["-1", "all", "2.5"] {
      refusal = marta.put("/portals/sol?revision=1&remove_up_to={most}", json.encode(demanding))
      expect refusal.status() == 400
    }

    expect marta.get("/portals/sol").int_at("profile.title_limit") == 30
    expect news(sol, after: 3) == ([], [])
  })
}

test "an accepted definition says what it took down, and undoing it brings nothing back"
    with scenarios {
  with_server(() => {
    Coast { marta, azul, mirador, casa, sol, mar, .. } = coast()
    accepted = define(marta, "sol", demanding, revision: 1, remove_up_to: 2)
    expect accepted.status() == 200 and accepted.int_at("profile.title_limit") == 10
    expect accepted.json_at("removed") == json.encode([azul, mirador])
    expect news(sol, after: 3) == ([casa], [azul, mirador]) and news(mar, after: 3) == ([], [])

    undone = define(marta, "sol", roomy, revision: 2)
    expect undone.status() == 200 and undone.json_at("removed") == "[]"
    expect news(sol) == ([casa], [azul, mirador])
    expect define(marta, "new", demanding).json_at("removed") == "[]"
  })
}

test "a release that races with a definition is never taken down unasked" with scenarios {
  with_server(() => {
    Coast { marta, ana, azul, mirador, casa, sol, .. } = coast()
    expect ana.delete("/villas/{azul}/releases/sol").status() == 204
    statuses = simulate(only: [], () => {
      tasks.map_index(2, i => {
        if i == 0 { return release(ana, azul, "sol").status() }
        define(marta, "sol", demanding, revision: 1, remove_up_to: 1).status()
      })
    })

    expect statuses == [204, 409] or statuses == [409, 200]
    expect news(sol).0 == if statuses[0] == 204 { [mirador, casa, azul] } else { [casa] }
  })
}

test "a manager can't undo a ban that she hasn't seen" with scenarios {
  with_server(() => {
    Agency { marta, ana, olga, villa } = agency()
    (mona, _) = add_person(marta, "mona", "manager")
    created = define(marta, "sol", limits_only)
    draft = Facts { titles: ["Casa WhatsApp", "Casa Azul"], town: "Jávea" }
    expect revise(ana, villa, 1, draft).status() == 200 and confirm(olga, villa, 2).status() == 200
    expect release(ana, villa, "sol").status() == 204
    sol = as_portal(marta, "sol")

    ban = Profile { ..limits_only, banned_words: ["whatsapp"] }
    banned = define(marta, "sol", ban, revision: 1)
    expect sol.get("/feeds/editions?after=1").text_at("items.0.edition.title") == "Casa Azul"

    (wider, cramped) =
      (Profile { ..limits_only, title_limit: 60 }, Profile { ..limits_only, title_limit: 5 })
    for revision in [1, 3] { expect is_stale(define(mona, "sol", wider, revision)) }
    expect is_stale(define(mona, "sol", wider))
    expect define(mona, "sol", wider, revision: -1).status() == 400
    expect is_stale(define(mona, "sol", cramped, revision: 1))
    expect define(mona, "sol", cramped, revision: 2).text_at("error") == "would_remove"
    repeated = define(marta, "sol", ban, revision: 1)
    expect news(sol, after: 2) == ([], [])

    merged = define(mona, "sol", Profile { ..ban, title_limit: 60 }, revision: 2)
    expect [created, banned, repeated, merged].map(it => (it.status(), it.int_at("revision")))
      == [(201, 1), (200, 2), (200, 2), (200, 3)]

    kill()
    start([])
    expect ana.get("/portals").int_at("items.0.revision") == 3
    expect ana.get("/portals/sol").int_at("revision") == 3
  })
}

test "a new portal replaces revision 0, and a bad definition gets 400 under any" with scenarios {
  with_server(() => {
    marta = log_in("marta")
    expect is_stale(define(marta, "airbnb", limits_only, revision: 1))
    expect marta.get("/portals/airbnb").status() == 404
    for revision in ["-1", "1.5", "latest"] {
      refusal = marta.put("/portals/airbnb?revision={revision}", plain_portal_json)
      expect refusal.status() == 400 and refusal.text_at("field") == "revision"
    }

    illegible = plain_portal_json.replace("PISCINA", "PO\u{2029}OL")
    expect marta.put("/portals/airbnb?revision=1", illegible).status() == 400
    expect define(marta, "airbnb", limits_only, revision: 0).status() == 201
  })
}

test "when two managers redefine the same revision, only one succeeds" with scenarios {
  with_server(() => {
    marta = log_in("marta")
    (mona, _) = add_person(marta, "mona", "manager")
    expect define(marta, "sol", limits_only, revision: 0).status() == 201
    replies = simulate(only: [], () => {
      tasks.map([(marta, 60), (mona, 70)], ((manager, title_limit)) => {
        define(manager, "sol", Profile { ..limits_only, title_limit }, revision: 1)
      })
    })

    saved = marta.get("/portals/sol")
    expect saved.int_at("revision") == 2
    expect replies.filter(reply => not is_stale(reply)).map(reply => reply.json_at("profile"))
      == [saved.json_at("profile")]
  })
}
