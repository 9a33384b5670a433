// Portals that ban words.
import json
import tasks
import server/scenarios { Reply, kill, start }
import ../listing/bans { BannedWord }
import ../listing/facts { Facts }
import ../listing/profile { Profile }
import ../listing/samples { translation }
import ../listing/words
import ../main { with_server }
import ./agencies { Agency, agency, agency_advertising, limits_only }
import ./steps {
  as_portal, confirm, define, definition_with, edition_after, news, release, revise, worded,
}

const by_whatsapp = "Casa Azul, reserva por WhatsApp"
const with_cash = "Casa con vistas al mar. Descuento en EFECTIVO. Hay barbacoa. Piscina sin vallar."
const cash_dropped = `{"about":"description","dropped":["Descuento en EFECTIVO.","Hay barbacoa."]}`

fn cash_villa() -> Facts {
  Facts {
    titles: [by_whatsapp, "Casa Azul"],
    town: "Jávea",
    description: ["Casa con vistas al mar.", "Descuento en EFECTIVO.", "Hay barbacoa."],
    notices: ["Piscina sin vallar."],
    language: "es",
    translations: [
      translation("Casa Azul", [("de", "Blaues Haus"), ("en", "Blue House")]),
      translation("Casa con vistas al mar.", [
        ("de", "Mit Meerblick."),
        ("en", "House with sea views."),
      ]),
      translation("Descuento en EFECTIVO.", [
        ("de", "Rabatt bei Barzahlung."),
        ("en", "Discount for cash."),
      ]),
      translation("Hay barbacoa.", [("de", "Mit Grill."), ("en", "Barbecue.")]),
      translation("Piscina sin vallar.", [("de", "Pool ohne Zaun."), ("en", "Unfenced pool.")]),
    ],
  }
}

const sol_profile = Profile { title_limit: 40, description_limit: 120, required: [:description] }
const nord_profile = Profile { ..sol_profile, languages: ["de", "en"] }

// Neither portal bans anything yet.
fn cash_agency() -> Agency {
  agency_advertising(cash_villa(), [("sol", sol_profile), ("nord", nord_profile)])
}

fn expect_removes_nothing(reply: Reply) {
  expect reply.status() == 200 and reply.json_at("removed") == "[]"
}

test "text with a banned word is left out on that portal alone, until the ban is lifted"
    with scenarios {
  with_server(() => {
    Agency { marta, ana, villa, .. } = cash_agency()
    (sol, nord) = (as_portal(marta, "sol"), as_portal(marta, "nord"))
    expect edition_after(sol, 0) == worded(none, by_whatsapp, with_cash)
    ban = Profile { ..sol_profile, banned_words: ["whatsapp", "efectivo"] }
    expect_removes_nothing(define(marta, "sol", ban, revision: 1))
    for _ in 0..2 {
      expect edition_after(sol, 1)
        == worded(none, "Casa Azul", "Casa con vistas al mar. Piscina sin vallar.")
      expect ana.get("/villas/{villa}/editions/sol").json_at("lost")
        == `[{"about":"title","banned":"Casa Azul, reserva por WhatsApp"},` + "{cash_dropped}]"
      expect news(sol, after: 2) == ([], []) and news(nord, after: 1) == ([], [])
      kill()
      start([])
    }

    near_misses = Profile { ..sol_profile, banned_words: ["bar", "vista", "descuénto", "Jávea"] }
    expect_removes_nothing(define(marta, "sol", near_misses, revision: 2))
    expect edition_after(sol, 2) == worded(none, by_whatsapp, with_cash)
    preview = ana.get("/villas/{villa}/editions/sol")
    expect preview.json_at("lost") == "[]" and preview.json_at("missing") == "[]"
  })
}

const title_banned = `{"field":"title","reason":"banned"}`
const description_banned = `{"field":"description","reason":"banned"}`

test "a ban takes a villa down only if the manager allows it" with scenarios {
  with_server(() => {
    Agency { marta, ana, villa, .. } = cash_agency()
    sol = as_portal(marta, "sol")
    for (profile, missing) in [
      (Profile { ..sol_profile, banned_words: ["AZUL"] }, Text(title_banned)),
      (
        Profile { ..sol_profile, banned_words: ["whatsapp"], title_limit: 5 },
        `{"field":"title","reason":"too_long"}`,
      ),
      (Profile { ..sol_profile, banned_words: ["casa"] }, "{title_banned},{description_banned}"),
      (
        Profile { ..sol_profile, banned_words: ["vallar"] },
        description_banned + `,{"field":"notices","reason":"banned"}`,
      ),
    ] {
      refusal = define(marta, "sol", profile, revision: 1)
      expect refusal.status() == 409 and refusal.text_at("error") == "would_remove"
      expect refusal.text_at("villas.0.villa_id") == villa
      expect refusal.json_at("villas.0.missing") == "[{missing}]"
    }

    expect news(sol, after: 1) == ([], [])
    ban = Profile { ..sol_profile, banned_words: ["casa"] }
    expect define(marta, "sol", ban, revision: 1, remove_up_to: 1).status() == 200
    expect news(sol) == ([], [villa])
    refusal = release(ana, villa, "sol")
    expect refusal.status() == 409 and refusal.text_at("error") == "incomplete"
  })
}

test "a ban is on the text that the portal would get, and may change its language" with scenarios {
  with_server(() => {
    Agency { marta, ana, villa, .. } = cash_agency()
    nord = as_portal(marta, "nord")
    spanish_ban = Profile { ..nord_profile, banned_words: ["casa", "efectivo"] }
    expect_removes_nothing(define(marta, "nord", spanish_ban, revision: 1))
    german = "Mit Meerblick. Rabatt bei Barzahlung. Mit Grill. Pool ohne Zaun."
    expect edition_after(nord, 1) == worded("de", "Blaues Haus", german)

    foreign_ban = Profile { ..nord_profile, banned_words: ["haus", "cash"] }
    expect_removes_nothing(define(marta, "nord", foreign_ban, revision: 2))
    expect edition_after(nord, 2)
      == worded("en", "Blue House", "House with sea views. Unfenced pool.")

    preview = ana.get("/villas/{villa}/editions/nord")
    expect preview.json_at("lost")
      == `[{"about":"language","language":"de","missing":[`
        + title_banned
        + `]},{"about":"title","untranslated":"Casa Azul, reserva por WhatsApp"},`
        + "{cash_dropped}]"
    expect preview.json_at("untranslated")
      == `{"de":["Casa Azul, reserva por WhatsApp"],"en":["Casa Azul, reserva por WhatsApp"]}`
  })
}

// Whether "sol" would get this sentence, if it came second in the villa's description.
fn is_kept(people: Agency, sentence: words.Sentence) -> Bool {
  Agency { ana, villa, .. } = people
  draft = Facts { titles: ["Casa"], town: "Jávea", description: ["Casa.", sentence] }
  expect revise(ana, villa, ana.get("/villas/{villa}").int_at("revision"), draft).status() == 200
  said = ana.get("/villas/{villa}/editions/sol?of=draft").text_at("edition.description")
  expect said == "Casa." or said == "Casa. {sentence}"
  said != "Casa."
}

test "an invisible character or a Turkish capital doesn't get a word past a ban" with scenarios {
  with_server(() => {
    people = agency()
    profile = Profile {
      ..limits_only,
      banned_words: ["barzahlung", "whatsapp", "indirim", "kapıda", "NAKİT"],
    }

    expect define(people.marta, "sol", profile).status() == 201

    dropped: List<words.Sentence> = [
      "Nur Bar\u{ad}zahlung.",
      "Por Whats\u{200b}App.",
      "Por\u{200b}WhatsApp.",
      "1\u{fe0f}\u{20e3}WhatsApp.",
      "İndirim var.",
      "KAPIDA.",
      "Sadece nakit.",
      "NAKI\u{307}T.",
    ]

    kept: List<words.Sentence> = ["Nakít.", "Por Whats App.", "Mit Meer\u{ad}blick."]
    for sentence in dropped + kept { expect is_kept(people, sentence) == kept.has(sentence) }
  })
}

test "a banned word may have combining marks, and is shown as it was sent" with scenarios {
  with_server(() => {
    people = agency()
    for word in ["\u{301}a", "a\u{fe0f}"] {
      refusal = people.marta.put("/portals/sol", definition_with("banned_words", [word]))
      expect refusal.status() == 400 and refusal.text_at("field") == "banned_words[0]"
    }

    banned: List<Text> = ["नकदी", "depo\u{301}sito"]
    defined = people.marta.put("/portals/sol", definition_with("banned_words", banned))
    expect defined.status() == 201
      and defined.json_at("profile.banned_words") == json.encode(banned)
    expect not is_kept(people, "केवल नकदी।") and not is_kept(people, "Con depósito.")
    expect is_kept(people, "केवल नकद।") and is_kept(people, "Con deposito.")
  })
}

test "a portal bans up to 50 words, of 1 to 40 letters or numbers" with scenarios {
  with_server(() => {
    Agency { marta, .. } = cash_agency()
    sol = as_portal(marta, "sol")
    before = marta.get("/portals/sol").body
    fifty = List.filled_by(50, at => "word{at}")
    bad: List<(List<Text>, Str)> = [
      (fifty + ["more"], "banned_words"),
      ([""], "banned_words[0]"),
      (["en efectivo"], "banned_words[0]"),
      (["whatsapp", "e-mail"], "banned_words[1]"),
      (["a".repeat(41)], "banned_words[0]"),
    ]

    for (banned, field) in bad {
      refusal = marta.put("/portals/sol?revision=1", definition_with("banned_words", banned))
      expect refusal.status() == 400 and refusal.text_at("field") == field
    }

    expect marta.get("/portals/sol").body == before and news(sol, after: 1) == ([], [])
    for at, banned in [fifty, ["ñ".repeat(40)], ["Cash", "cash", "cash"]] {
      profile = Profile { ..sol_profile, banned_words: banned.map(word => BannedWord(word)) }
      expect_removes_nothing(define(marta, "sol", profile, revision: at + 1))
      expect marta.get("/portals/sol").json_at("profile.banned_words") == json.encode(banned)
    }
  })
}

test "a notice that races with a ban on one of its words stops the ban, or comes down"
    with scenarios {
  with_server(() => {
    Agency { marta, ana, olga, villa } = cash_agency()
    sol = as_portal(marta, "sol")
    var draft = cash_villa()
    draft.notices.push("Fianza por Bizum.")
    expect revise(ana, villa, 2, draft).status() == 200
    statuses = simulate(only: [], () => {
      tasks.map_index(2, i => {
        if i == 0 { return confirm(olga, villa, 3).status() }
        define(marta, "sol", Profile { ..sol_profile, banned_words: ["bizum"] }, revision: 1)
          .status()
      })
    })

    expect statuses == [200, 200] or statuses == [200, 409]
    if statuses[1] == 200 {
      expect news(sol) == ([], [villa])
    } else {
      expect edition_after(sol, 1).contains("Fianza por Bizum.")
      expect marta.get("/portals/sol").json_at("profile.banned_words") == "[]"
    }
  })
}
