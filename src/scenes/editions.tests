// Previewing, releasing and withdrawing an edition.
import server/scenarios { TestClient }
import ../listing/facts { Facts }
import ../listing/profile { Profile }
import ../listing/samples { casa_azul }
import ../main { with_server }
import ./agencies { Agency, agency_with_portals, agency_with_releases }
import ./steps { confirm, define, release, revise }

test "staff preview an edition, with what it loses and lacks" with scenarios {
  with_server(() => {
    Agency { ana, olga, villa, .. } = agency_with_portals()
    expect ana.get("/villas/{villa}/editions/sol").text_at("error") == "unconfirmed"
    expect confirm(olga, villa, 1).status() == 200
    expect revise(ana, villa, 1, Facts { ..casa_azul(), licence: none }).status() == 200

    on_sol = ana.get("/villas/{villa}/editions/sol")
    expect on_sol.json_at("edition.features") == `["PISCINA"]` and on_sol.int_at("lost.size") == 8
    expect ana.get("/villas/{villa}/editions/mar").json_at("missing") == "[]"
    expect ana.get("/villas/{villa}/editions/mar?of=draft").json_at("missing")
      == `[{"field":"licence","reason":"not_given"}]`
    expect ana.get("/villas/{villa}/editions/nowhere").status() == 404
  })
}

// The villa's status on "mar", and then on "sol".
fn statuses_of(client: TestClient, villa: Str) -> List<Text> {
  reply = client.get("/villas/{villa}")
  List.filled_by(2, at => reply.text_at("releases.{at}.status"))
}

test "only a confirmed and complete edition is released" with scenarios {
  with_server(() => {
    Agency { ana, olga, villa, .. } = agency_with_portals()
    expect revise(ana, villa, 1, Facts { ..casa_azul(), licence: none }).status() == 200
    expect release(ana, villa, "sol").text_at("error") == "unconfirmed"

    expect confirm(olga, villa, 2).status() == 200
    expect revise(ana, villa, 2, casa_azul()).status() == 200
    expect release(ana, villa, "mar").text_at("error") == "incomplete"
    expect release(ana, villa, "nowhere").status() == 404
    expect release(olga, villa, "sol").status() == 403
    expect release(ana, villa, "sol").status() == 204
    expect ana.delete("/villas/{villa}/releases/sol").status() == 204
    expect olga.get("/villas/{villa}").text_at("releases.0.status") == "withdrawn"
  })
}

test "an edition that new facts leave incomplete stays down until it's released again"
    with scenarios {
  with_server(() => {
    Agency { ana, olga, villa, .. } = agency_with_releases()
    expect revise(ana, villa, 1, Facts { ..casa_azul(), licence: none }).status() == 200
    expect statuses_of(ana, villa) == ["released", "released"]
    expect confirm(olga, villa, 2).status() == 200
    expect statuses_of(ana, villa) == ["incomplete", "released"]

    expect revise(ana, villa, 2, casa_azul()).status() == 200
    expect confirm(olga, villa, 3).status() == 200
    expect statuses_of(ana, villa) == ["incomplete", "released"]
    expect release(ana, villa, "mar").status() == 204
    expect statuses_of(ana, villa) == ["released", "released"]
  })
}

test "a tighter limit or a retraction takes an edition down" with scenarios {
  with_server(() => {
    Agency { marta, olga, villa, .. } = agency_with_releases()
    tighter = Profile { title_limit: 50, description_limit: 22 }
    expect define(marta, "sol", tighter, revision: 1, remove_up_to: 1).status() == 200
    expect statuses_of(olga, villa) == ["released", "incomplete"]
    expect olga.delete("/villas/{villa}/confirmation").status() == 204
    expect statuses_of(olga, villa) == ["unconfirmed", "incomplete"]
  })
}
