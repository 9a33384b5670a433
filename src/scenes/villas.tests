// Drafting a villa, and confirming it.
import json
import random
import tasks
import server/scenarios
import ../listing/facts { Facts }
import ../listing/samples { casa_azul, plain_portal_json, translation }
import ../listing/words
import ../main { with_server }
import ./agencies {
  Agency, agency, agency_advertising, agency_with_portals, limits_only, small_draft, without_pool,
}
import ./steps { add_person, add_villa, confirm, invite, is_stale, log_in, revise }

test "an owner sees only their own villas, and can't edit them" with scenarios {
  with_server(() => {
    Agency { marta, ana, olga, villa } = agency()
    (otto, _) = add_person(marta, "otto", "owner")
    for client in [ana, olga] {
      expect client.get("/villas/{villa}").json_at("draft") == json.encode(casa_azul())
      expect client.get("/villas").text_at("items.0.id") == villa
    }

    expect otto.get("/villas/{villa}").status() == 404
    expect otto.get("/villas").int_at("items.size") == 0
    expect revise(olga, villa, 1, casa_azul()).status() == 403
  })
}

test "only an owner can be named as a villa's owner" with scenarios {
  with_server(() => {
    marta = log_in("marta")
    (ana, agent_id) = add_person(marta, "ana", "agent")
    dismissed_id = invite(marta, "otto", "owner").text_at("id")
    expect marta.delete("/people/{dismissed_id}").status() == 204
    for id in [agent_id, dismissed_id, "nobody"] {
      expect add_villa(ana, id, casa_azul()).text_at("error") == "not_an_owner"
    }
  })
}

test "a draft or a portal with invisible text is refused, naming the field" with scenarios {
  with_server(() => {
    Agency { marta, ana, olga, villa } = agency()
    owner_id = olga.get("/villas/{villa}").text_at("owner_id")
    for (field, draft) in [
      ("draft.licence", Facts { ..casa_azul(), licence: "\u{200b}" }),
      ("draft.titles[0]", Facts { ..casa_azul(), titles: ["a\u{2028}b"] }),
      ("draft.town", Facts { ..casa_azul(), town: "Já\u{85}vea" }),
      ("draft.description[0]", Facts { ..casa_azul(), description: ["."] }),
      ("draft.notices[0]", Facts { ..casa_azul(), notices: ["Not \u{202e}fenced."] }),
    ] {
      for refusal in [add_villa(ana, owner_id, draft), revise(ana, villa, 1, draft)] {
        expect refusal.status() == 400 and refusal.text_at("field") == field
      }
    }

    refusal = marta.put("/portals/sol", plain_portal_json.replace("PISCINA", "PO\u{2029}OL"))
    expect refusal.status() == 400 and refusal.text_at("field") == "features[0].code"

    legible = Facts {
      titles: ["Casa 🌊", "海の家"],
      town: "Jávea",
      licence: "123",
      notices: ["¿Niños? ¡Sí!"],
    }

    expect add_villa(ana, owner_id, legible).status() == 201
    expect revise(ana, villa, 1, legible).status() == 200
  })
}

test "a draft's legibility is checked first, then its translations, and then the rest"
    with scenarios {
  with_server(() => {
    Agency { marta, villa, .. } = agency_advertising(small_draft, [("sol", limits_only)])
    unowned = add_villa(marta, "nobody", small_draft)
    expect unowned.status() == 400 and unowned.text_at("error") == "not_an_owner"
    expect is_stale(revise(marta, villa, 9, small_draft))
    expect revise(marta, "nowhere", 1, small_draft).status() == 404

    unmatched = Facts { ..small_draft, language: "es", translations: [translation("Villa", [])] }
    for (field, draft) in [
      ("draft.translations[0].text", unmatched),
      ("draft.licence", Facts { ..unmatched, licence: "-" }),
    ] {
      for refusal in [
        add_villa(marta, "nobody", draft),
        revise(marta, villa, 9, draft),
        revise(marta, "nowhere", 1, draft),
      ] {
        expect refusal.status() == 400 and refusal.text_at("field") == field
      }
    }
  })
}

test "when two people edit the same revision, only one succeeds" with scenarios {
  with_server(() => {
    Agency { marta, ana, villa, .. } = agency()
    statuses = simulate(only: [], () => {
      tasks.map([marta, ana], client => revise(client, villa, 1, casa_azul()).status())
    })

    expect statuses.sorted() == [200, 409]
    expect ana.get("/villas/{villa}").int_at("revision") == 2
  })
}

test "only the owner confirms a villa, and only the revision that they read" with scenarios {
  with_server(() => {
    Agency { marta, ana, olga, villa } = agency()
    (otto, _) = add_person(marta, "otto", "owner")
    expect [marta, ana, otto].map(client => confirm(client, villa, 1).status()) == [403, 403, 404]

    expect revise(ana, villa, 1, without_pool()).status() == 200
    expect confirm(olga, villa, 1).text_at("error") == "stale_revision"
    expect confirm(olga, villa, 2).json_at("confirmed.facts") == json.encode(without_pool())
  })
}

test "the confirmed facts outlast an edit of the draft, until they're retracted" with scenarios {
  with_server(() => {
    Agency { marta, ana, olga, villa } = agency()
    expect confirm(olga, villa, 1).status() == 200
    expect revise(ana, villa, 1, without_pool()).json_at("confirmed.facts")
      == json.encode(casa_azul())
    expect olga.get("/villas").int_at("items.0.confirmed_revision") == 1

    (otto, _) = add_person(marta, "otto", "owner")
    expect otto.delete("/villas/{villa}/confirmation").status() == 404
    expect olga.delete("/villas/{villa}/confirmation").status() == 204
    expect olga.get("/villas/{villa}").json_at("confirmed") == "null"
  })
}

test "an edit that races with a confirmation is never what's confirmed" with scenarios {
  with_server(() => {
    Agency { ana, olga, villa, .. } = agency()
    statuses = simulate(only: [], () => {
      tasks.map_index(2, i => {
        (if i == 0 {
          confirm(olga, villa, 1)
        } else {
          revise(ana, villa, 1, without_pool())
        }).status()
      })
    })

    saved = olga.get("/villas/{villa}")
    if statuses == [200, 200] {
      expect saved.json_at("confirmed.facts") == json.encode(casa_azul())
    } else {
      expect statuses == [409, 200] and saved.json_at("confirmed") == "null"
    }
  })
}

fn stored_size() -> Int { scenarios.stored_rows().sum(row => row.value.size) }

// A draft whose reply is far larger than a request to confirm it. It doesn't compress well.
fn wordy_villa() -> Facts {
  var rng = random.new(1)
  description = List.filled_by(50, _ => {
    words.Sentence(List.filled_by(50, _ => "{rng.below(1 << 40)}").join(" ") + ".")
  })

  Facts { ..casa_azul(), description }
}

test "an owner can't fill the store by confirming again under new idempotency keys" with scenarios {
  with_server(() => {
    Agency { ana, olga, villa, .. } = agency()
    expect revise(ana, villa, 1, wordy_villa()).status() == 200
    expect confirm(olga, villa, 2).status() == 200

    before = stored_size()
    for i in 0..10 {
      expect confirm(olga.with_header("idempotency-key", "{i}"), villa, 2).status() == 200
    }

    expect stored_size() - before < 10_000
  })
}

test "once a villa is confirmed, no request of its owner's stores much" with scenarios {
  with_server(() => {
    Agency { ana, olga, villa, .. } = agency_with_portals()
    expect revise(ana, villa, 1, wordy_villa()).status() == 200
    for (method, route) in scenarios.served_routes() {
      if method == "GET" { continue }
      owner = log_in("olga").with_header("idempotency-key", "{method}{route}")
      expect confirm(olga, villa, 2).status() == 200

      before = stored_size()
      path = route.replace(":id", villa).replace(":portal", "sol")
      _ = owner.call(method, path, `{"revision":2}`)
      expect stored_size() - before < 1_000
    }
  })
}

test "a confirmation that's sent again under its key doesn't undo a retraction" with scenarios {
  with_server(() => {
    Agency { ana, olga, villa, .. } = agency()
    keyed = olga.with_header("idempotency-key", "once")
    expect confirm(keyed, villa, 1).status() == 200
    expect ana.delete("/villas/{villa}/confirmation").status() == 204
    expect confirm(keyed, villa, 1).text_at("error") == "already_done"
    expect olga.get("/villas/{villa}").json_at("confirmed") == "null"
  })
}
