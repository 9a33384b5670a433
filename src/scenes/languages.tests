// Translated drafts, and portals that list languages.
import json
import tasks
import server/scenarios { kill, start }
import ../listing/facts { Facts }
import ../listing/profile { Profile }
import ../listing/samples { spanish_villa, translation }
import ../main { with_server }
import ./agencies { Agency, agency, agency_advertising }
import ./steps {
  as_portal, confirm, define, definition_with, edition_after, log_in, news, release, revise, worded,
}

const no_parties = "No se admiten fiestas."

// The Spanish villa with a second notice, which is in English, and in German if that's given.
fn without_parties(german: Text?) -> Facts {
  var draft = spanish_villa(), entry = translation(no_parties, [("en", "No parties.")])
  if german is some(text) { entry.into["de"] = text }
  draft.notices.push(no_parties)
  draft.translations.push(entry)
  draft
}

test "a draft whose translations break a rule is refused, naming the field" with scenarios {
  with_server(() => {
    Agency { ana, villa, .. } = agency()
    draft = without_parties("Keine Partys.")
    saved = revise(ana, villa, 1, draft)
    expect saved.json_at("draft") == json.encode(draft)

    created = json.object().put("owner_id", saved.text_at("owner_id")).put("draft", draft).finish()
    revised = json.object().put("revision", 2).put("draft", draft).finish()
    for (right, wrong, field) in [
      (`["Piscina sin vallar."`, `["Piscina vallada."`, "translations[5].text"),
      (`"text":"Casa Azul con vistas"`, `"text":"Casa Azul"`, "translations[1].text"),
      ("Keine Partys.", "Keine Partys", "translations[6].into.de"),
      ("Keine Partys.", "", "translations[6].into.de"),
      (`"Blaues Haus"`, `""`, "translations[1].into.de"),
      (`"Blaues Haus"`, `"\u200b"`, "translations[1].into.de"),
      (`"en":"Blue House"`, `"es":"Blue House"`, "translations[1].into.es"),
      (`"de":"Blaues Haus"`, `"DE":"Blaues Haus"`, "translations[1].into.DE"),
      (`"en":"Blue House"`, `"de":"Blue House"`, "translations[1].into.de"),
      (`"language":"es",`, "", "language"),
      (`"language":"es"`, `"language":"spa"`, "language"),
    ] {
      for refusal in [
        ana.post("/villas", created.replace(right, wrong)),
        ana.put("/villas/{villa}", revised.replace(right, wrong)),
      ] {
        expect refusal.status() == 400 and refusal.text_at("field") == "draft.{field}"
      }
    }

    expect ana.get("/villas/{villa}").body == saved.body
    expect ana.get("/villas").int_at("items.size") == 1
  })
}

test "a translation may end with its own script's full stop" with scenarios {
  with_server(() => {
    Agency { ana, villa, .. } = agency()
    var draft = spanish_villa()
    draft.translations[5].into["zh"] = "泳池没有围栏。"
    expect revise(ana, villa, 1, draft).status() == 200

    draft.translations[5].into["zh"] = "泳池没有围栏"
    refusal = revise(ana, villa, 2, draft)
    expect refusal.status() == 400 and refusal.text_at("field") == "draft.translations[5].into.zh"
  })
}

test "a portal lists up to five different languages" with scenarios {
  with_server(() => {
    marta = log_in("marta")
    five: List<Text> = ["de", "en", "es", "fr", "nl"]
    for (languages, field) in [
      (five + ["sv"], "languages"),
      (["de", "de"], "languages"),
      (["de", "EN"], "languages[1]"),
    ] {
      refusal = marta.put("/portals/nord", definition_with("languages", languages))
      expect refusal.status() == 400 and refusal.text_at("field") == field
    }

    expect marta.put("/portals/nord", definition_with("languages", five)).status() == 201
    expect marta.get("/portals/nord").json_at("profile.languages") == json.encode(five)
  })
}

const terse = Profile { title_limit: 20, description_limit: 80, required: [:description] }
const bilingual = Profile { ..terse, languages: ["de", "en"] }
const only_german = Profile { ..terse, languages: ["de"] }

fn spanish_agency() -> Agency {
  agency_advertising(spanish_villa(), [("sol", terse), ("nord", bilingual), ("haus", only_german)])
}

const in_german = "Haus mit Meerblick. Der Pool ist nicht eingezäunt."
const description_too_long = `[{"field":"description","reason":"too_long"}]`

test "each portal gets its own language, or the villa's text if it lists none" with scenarios {
  with_server(() => {
    Agency { marta, .. } = spanish_agency()
    (sol, nord, haus) =
      (as_portal(marta, "sol"), as_portal(marta, "nord"), as_portal(marta, "haus"))
    in_spanish = "Casa con vistas al mar. Terraza al sur. Hay barbacoa. Piscina sin vallar."
    expect edition_after(sol, 0) == worded(none, "Casa Azul con vistas", in_spanish)
    for portal in [nord, haus] {
      expect edition_after(portal, 0) == worded("de", "Blaues Haus", in_german)
    }
  })
}

const last_two_dropped = `{"about":"description","dropped":["Terraza al sur.","Hay barbacoa."]}`

test "a preview lists what's left to translate, if its portal has languages" with scenarios {
  with_server(() => {
    Agency { ana, villa, .. } = spanish_agency()
    on_sol = ana.get("/villas/{villa}/editions/sol")
    expect on_sol.json_at("lost") == "[]" and not on_sol.contains("untranslated")

    for portal in ["nord", "haus"] {
      expect ana.get("/villas/{villa}/editions/{portal}").json_at("lost")
        == `[{"about":"title","too_long":"Casa Azul con vistas"},` + "{last_two_dropped}]"
    }

    expect ana.get("/villas/{villa}/editions/nord").json_at("untranslated")
      == `{"de":["Terraza al sur."],"en":["Casa Azul con vistas"]}`
  })
}

test "a gap in another field doesn't change the edition's language" with scenarios {
  with_server(() => {
    Agency { marta, ana, olga, villa } = spanish_agency()
    sol = as_portal(marta, "sol")
    draft = without_parties(german: "Keine Partys.")
    expect revise(ana, villa, 2, draft).status() == 200 and confirm(olga, villa, 3).status() == 200
    costa = Profile { ..terse, required: [:licence], languages: ["fr", "es"] }
    expect define(marta, "costa", costa).status() == 201

    preview = ana.get("/villas/{villa}/editions/costa")
    description = sol.get("/feeds/editions").text_at("items.0.edition.description")
    expect preview.json_at("edition") == worded("es", "Casa Azul con vistas", description)
    expect preview.json_at("missing") == `[{"field":"licence","reason":"not_given"}]`
    expect preview.json_at("lost")
      == `[{"about":"language","language":"fr","missing":[`
        + `{"field":"title","reason":"untranslated"},{"field":"notices","reason":"untranslated"}]},`
        + "{last_two_dropped}]"

    all_seven = json.encode(draft.translations.map(entry => entry.text))
    expect preview.json_at("untranslated") == `{"fr":` + all_seven + `,"es":[]}`
  })
}

test "an edition that changes language under a new definition isn't a removal" with scenarios {
  with_server(() => {
    Agency { marta, ana, villa, .. } = spanish_agency()
    (nord, haus) = (as_portal(marta, "nord"), as_portal(marta, "haus"))
    just_enough = Profile { ..bilingual, description_limit: 50 }
    expect define(marta, "nord", just_enough, revision: 1).status() == 200
    expect edition_after(nord, 1) == worded("de", "Blaues Haus", in_german)

    tighter = define(marta, "nord", Profile { ..bilingual, description_limit: 49 }, revision: 2)
    expect tighter.status() == 200 and tighter.json_at("removed") == "[]"
    expect edition_after(nord, 2)
      == worded("en", "Blue House", "House with sea views. Unfenced pool.")

    expect ana.get("/villas/{villa}/editions/nord").json_at("lost")
      == `[{"about":"language","language":"de","missing":`
        + description_too_long
        + `},{"about":"title","untranslated":"Casa Azul con vistas"},`
        + "{last_two_dropped}]"

    refusal = define(marta, "haus", Profile { ..only_german, description_limit: 49 }, revision: 1)
    expect refusal.status() == 409 and refusal.text_at("error") == "would_remove"
    expect refusal.json_at("villas.0.missing") == description_too_long
    expect news(haus, after: 1) == ([], [])

    expect define(marta, "nord", bilingual, revision: 3).status() == 200
    expect edition_after(nord, 3) == worded("de", "Blaues Haus", in_german)
  })
}

test "a new notice reaches each portal in one of its languages, or takes the villa down"
    with scenarios {
  with_server(() => {
    Agency { marta, ana, olga, villa } = spanish_agency()
    (sol, nord, haus) =
      (as_portal(marta, "sol"), as_portal(marta, "nord"), as_portal(marta, "haus"))
    expect revise(ana, villa, 2, without_parties(german: none)).status() == 200
    for portal in [sol, nord, haus] { expect news(portal, after: 1) == ([], []) }

    expect confirm(olga, villa, 3).status() == 200
    in_spanish = "Casa con vistas al mar. Piscina sin vallar. No se admiten fiestas."
    in_english = "House with sea views. South terrace. Barbecue. Unfenced pool. No parties."
    expect edition_after(sol, 1) == worded(none, "Casa Azul con vistas", in_spanish)
    expect edition_after(nord, 1) == worded("en", "Blue House", in_english)
    expect news(haus) == ([], [villa])

    preview = ana.get("/villas/{villa}/editions/haus")
    expect preview.json_at("edition")
      == `{"language":"de","title":"Blaues Haus","town":"Jávea","sleeps":0,"beds":[],"features":[]}`
    expect preview.json_at("missing")
      == `[{"field":"description","reason":"untranslated"},`
        + `{"field":"notices","reason":"untranslated"}]`
    expect preview.json_at("untranslated") == `{"de":["Terraza al sur.","No se admiten fiestas."]}`

    refusal = release(ana, villa, "haus")
    expect refusal.status() == 409 and refusal.text_at("error") == "incomplete"
  })
}

test "a translation only counts once the owner has confirmed it" with scenarios {
  with_server(() => {
    Agency { marta, ana, olga, villa } = spanish_agency()
    (nord, haus) = (as_portal(marta, "nord"), as_portal(marta, "haus"))
    expect revise(ana, villa, 2, without_parties(german: none)).status() == 200
    expect confirm(olga, villa, 3).status() == 200

    expect revise(ana, villa, 3, without_parties(german: "Keine Partys.")).status() == 200
    expect ana.get("/villas/{villa}/editions/haus?of=draft").json_at("missing") == "[]"
    expect release(ana, villa, "haus").text_at("error") == "incomplete"

    expect confirm(olga, villa, 4).status() == 200
    german = worded("de", "Blaues Haus", "{in_german} Keine Partys.")
    expect edition_after(nord, 2) == german and news(haus, after: 2) == ([], [])
    expect release(ana, villa, "haus").status() == 204
    expect edition_after(haus, 2) == german

    kill()
    start([])
    for portal in [nord, haus] {
      expect edition_after(portal, 2) == german and news(portal, after: 3) == ([], [])
    }
  })
}

test "a new notice that races with a change of languages is never left out" with scenarios {
  with_server(() => {
    Agency { marta, ana, olga, villa } = spanish_agency()
    nord = as_portal(marta, "nord")
    expect revise(ana, villa, 2, without_parties(german: none)).status() == 200
    statuses = simulate(only: [], () => {
      tasks.map_index(2, i => {
        if i == 0 { return confirm(olga, villa, 3).status() }
        define(marta, "nord", only_german, revision: 1).status()
      })
    })

    expect statuses == [200, 200] or statuses == [200, 409]
    if statuses[1] == 200 {
      expect news(nord) == ([], [villa])
    } else {
      expect edition_after(nord, 1).contains("Unfenced pool. No parties.")
    }
  })
}
