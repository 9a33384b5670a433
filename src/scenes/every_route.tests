// What holds across the routes: paging, who may use each, and that none gives away a secret or
// breaks a rule.
import json
import server/access_test { Customer }
import server/request_search
import server/scenarios { TestClient, anonymous, as_user }
import server/two_worlds
import ../listing/beds { Bed }
import ../listing/facts { Facts }
import ../listing/profile { Field, Profile }
import ../listing/samples { casa_azul, plain_portal, rich_portal, translation }
import ../listing/words { Code }
import ../main { with_server }
import ./agencies { Agency, agency_with_portals, without_pool }
import ./steps {
  add_person, add_villa, as_portal, confirm, define, invite, log_in, release, revise,
}

test "each list comes in pages" with scenarios {
  with_server(() => {
    Agency { marta, ana, olga, villa } = agency_with_portals()
    owner_id = olga.get("/villas/{villa}").text_at("owner_id")
    expect add_villa(ana, owner_id, casa_azul()).status() == 201
    for (client, path) in [
      (marta, "/people"),
      (ana, "/portals"),
      (ana, "/villas"),
      (olga, "/villas"),
    ] {
      first = client.get("{path}?limit=1")
      second = client.get("{path}?limit=1&from={first.text_at("next")}")
      expect second.json_at("items.0") == client.get(path).json_at("items.1")
      expect client.get(path).json_at("next") == "null"
    }
  })
}

// One owner, and a portal that has one of their villas and has had another. The staff serve
// everyone.
fn set_up_owner(name: Str) -> Customer {
  marta = log_in("marta")
  (agent, _) = add_person(marta, "{name}-agent", "agent")
  (newcomer, owner_id) = add_person(marta, name, "owner")
  passwords =
    json.object().put("old_password", "{name} password").put("new_password", "{name} new password")
  owner = as_user(name).with_login(newcomer.post("/password", passwords.finish()))
  portal = "{name}-portal"
  profile = Profile { ..plain_portal(), languages: ["de", "en"] }

  // Since this names a revision, the test looks for the current one when it copies the request.
  expect define(marta, portal, profile, revision: 0, remove_up_to: 0).status() == 201

  // It's complete in either language, or a definition that kept just one could be refused.
  draft = Facts {
    ..casa_azul(),
    titles: ["Casa {name}"],
    language: "en",
    translations: [
      translation("Casa {name}", [("de", "Haus {name}")]),
      translation("The pool is not fenced.", [("de", "Pool ohne Zaun.")]),
    ],
  }

  villa = add_villa(agent, owner_id, draft).text_at("id")
  expect revise(agent, villa, 1, draft).status() == 200
  expect confirm(owner, villa, 2).status() == 200
  expect release(agent, villa, portal).status() == 204

  deleted = add_villa(agent, owner_id, draft).text_at("id")
  expect confirm(owner, deleted, 1).status() == 200
  expect release(agent, deleted, portal).status() == 204
  expect agent.delete("/villas/{deleted}").status() == 204

  // The test copies these requests. Left to make up its own, it would aim them at the owner.
  guest_id = invite(marta, "{name}-guest", "owner").text_at("id")
  expect marta.delete("/people/{guest_id}").status() == 204
  expect marta.post("/people/{guest_id}/invitation", "").status() == 201
  expect invite(marta, "{name}-manager", "manager").status() == 201

  (spare, spare_id) = add_person(marta, "{name}-spare", "agent")
  Customer {
    people: [owner, as_portal(marta, portal)],
    staff: [marta, agent],
    staff_only: [
      "/people/*",
      "/portals/*",
      "POST /villas",
      "PUT DELETE /villas/:id",
      "/villas/:id/editions/*",
      "/villas/:id/releases/*",
    ],
    refused: [
      (agent, "POST PUT DELETE /people/*"),
      (agent, "PUT /portals/:portal"),
      (agent, "/portals/:portal/keys/*"),
    ],
    leavers: [(spare, marta.new_request("DELETE", "/people/{spare_id}", ""))],
  }
}

// The access test varies one input at a time, so a definition in which it varies anything but the
// revision is stale. This sends each required field and kind of bed, under the current revision.
fn set_up_owner_and_redefine(name: Str) -> Customer {
  customer = set_up_owner(name)
  (marta, portal) = (customer.staff[0], "{name}-portal")
  for at, field in Field.all {
    profile = Profile {
      ..rich_portal(),
      required: [field, :title],
      beds: Bed.all.map(means => beds.Category { code: Code(means.name), means }),
      languages: ["de", "en"],
      banned_words: ["whatsapp", "cash"],
    }

    expect define(marta, portal, profile, revision: at + 1, remove_up_to: 0).status() == 200
  }

  customer
}

test "each route keeps owners apart, and portals too" with scenarios {
  set_time_limit(5m)

  // An invitation's code works for whoever has it.
  access_test.run(with_server, set_up_owner_and_redefine, [:shared_input("POST /join", "code")])
}

// This sends thousands of generated requests, and fails if one breaks a rule in state.stet, causes
// a panic or gets a 500.
test "no sequence of requests breaks a rule" (seed: request_search.Seed) with scenarios {
  set_time_limit(5m)
  request_search.run(with_server, seed, name => {
    customer = set_up_owner(name)

    // A made-up definition seldom names the right revision, so the search needs one to vary.
    reply = define(log_in("marta"), "{name}-portal", rich_portal(), revision: 1, remove_up_to: 1)
    expect reply.status() == 200
    customer
  })
}

test "no other owner or portal can tell that a villa has been released" with scenarios {
  two_worlds.run(with_server, worlds => {
    Agency { marta, ana, olga, villa } = agency_with_portals()
    (otto, _) = add_person(marta, "otto", "owner")
    expect confirm(olga, villa, 1).status() == 200
    _ = worlds.secretly(
      owner: olga,
      outsiders: [otto, as_portal(marta, "mar"), anonymous()],
      () => release(ana, villa, "sol"),
    )
  })
}

// Each write takes two more runs for each secret, so only the test above tries these.
const writes_without_villas: List<Str> = [
  "POST /join",
  "POST /login",
  "POST /logout",
  "POST /password",
  "POST /people",
  "POST /people/:id/invitation",
  "DELETE /people/:id",
  "POST /portals/:portal/keys",
  "DELETE /portals/:portal/keys/:id",
]

type Secret = drafted | revised | confirmed | retracted | deleted

// Otto has a villa of his own on "mar", so his list and its feed aren't empty. Olga's is on "sol".
test "no other owner or portal can tell what happens to a villa" with scenarios {
  set_time_limit(5m)
  secret = each(Secret.all)
  two_worlds.run(with_server, except: writes_without_villas, worlds => {
    Agency { marta, ana, olga, villa } = agency_with_portals()
    (otto, otto_id) = add_person(marta, "otto", "owner")
    own = add_villa(ana, otto_id, without_pool()).text_at("id")
    expect confirm(otto, own, 1).status() == 200 and release(ana, own, "mar").status() == 204
    expect confirm(olga, villa, 1).status() == 200 and release(ana, villa, "sol").status() == 204
    olga_id = revise(ana, villa, 1, without_pool()).text_at("owner_id")

    // Even its own portal hears nothing of a draft.
    var outsiders: List<TestClient> = [otto, as_portal(marta, "mar"), anonymous()]
    if secret is :drafted | :revised { outsiders.push(as_portal(marta, "sol")) }

    _ = worlds.secretly(owner: olga, outsiders, () => match secret {
      :drafted => add_villa(ana, olga_id, casa_azul())
      :revised => revise(ana, villa, 2, Facts { ..casa_azul(), town: "Dénia" })
      :confirmed => confirm(olga, villa, 2)
      :retracted => olga.delete("/villas/{villa}/confirmation")
      :deleted => ana.delete("/villas/{villa}")
    })

    // A cursor, or a refusal of a position, could count what's hidden.
    worlds.also_get(["/villas?limit=1", "/feeds/editions?after=2", "/feeds/removals?after=2"])
  })
}
