import ./samples { casa_azul, plain_portal, rich_portal, spanish_villa }

test "nothing is lost on a portal that can say everything" {
  expect losses_in(Facts { ..casa_azul(), max_guests: 6 }, rich_portal()) == []
}

test "everything that's broadened, rounded or dropped is reported" {
  expect losses_in(casa_azul(), plain_portal()).map(loss => json.encode(loss)) == [
    `{"about":"title","too_long":"Casa Azul, a quiet villa above the bay"}`,
    `{"about":"description","dropped":["The terrace faces south."]}`,
    `{"about":"sleeps","max_guests":8,"listed_as":6}`,
    `{"about":"bed","bed":"king","count":1,"listed_as":"DOBLE"}`,
    `{"about":"bed","bed":"double_sofa_bed","count":1}`,
    `{"about":"feature","feature":{"kind":"pool","qualities":["private","heated"]},"listed_as":["PISCINA"],"unstated":["private","heated"]}`,
    `{"about":"feature","feature":{"kind":"barbecue","qualities":[]},"listed_as":[],"unstated":[]}`,
    `{"about":"beach","metres":430,"listed_as":{"code":"CERCA","within_metres":500}}`,
  ]
}

test "only the qualities that no category states are lost" {
  pool = Feature { kind: "pool", qualities: ["private", "infinity"] }
  expect feature_loss(pool, rich_portal())?.unstated == ["infinity"]
}

test "the beach is lost on a portal that has no scale for it" {
  portal = Profile { ..rich_portal(), beach: none }
  expect beach_loss(casa_azul(), portal) == BeachLoss { metres: 430, listed_as: none }
}

test "the whole description is lost if the notices don't fit" {
  portal = Profile { ..rich_portal(), description_limit: 5 }
  villa = casa_azul()
  expect description_loss(texts_in(villa, none, []), villa, portal)?.dropped == villa.description
}

fn portal_with(categories: features.Categories) -> Profile {
  Profile { ..rich_portal(), features: categories }
}

test "a code that also means something else doesn't state the feature in full" {
  (sauna, hot_tub) = (Feature { kind: "sauna" }, Feature { kind: "hot_tub" })
  wellness = [sauna, hot_tub].map(means => features.Category { code: "WELLNESS", means })
  expect feature_loss(sauna, portal_with(wellness))
    == FeatureLoss { feature: sauna, listed_as: ["WELLNESS"], unstated: [] }
}

test "a quality is lost unless each of a code's meanings has it" {
  pool = Feature { kind: "pool", qualities: ["indoor", "private", "heated"] }
  either = [Word("private"), "heated"].map(quality => features.Category {
    code: "INDOOR_PLUS",
    means: Feature { kind: "pool", qualities: ["indoor", quality] },
  })

  expect feature_loss(pool, portal_with(either))
    == FeatureLoss { feature: pool, listed_as: ["INDOOR_PLUS"], unstated: ["private", "heated"] }
}

test "a loss of text quotes the villa's own, whatever the edition's language" {
  (language, why) = each((Language("de"), "too_long"), (Language("en"), "untranslated"))
  portal = Profile { title_limit: 20, description_limit: 50, languages: [language] }
  expect losses_in(spanish_villa(), portal).map(loss => json.encode(loss)) == [
    json.object().put("about", "title").put(why, "Casa Azul con vistas").finish(),
    `{"about":"description","dropped":["Terraza al sur.","Hay barbacoa."]}`,
  ]
}

test "the preferred title isn't lost by being translated" {
  expect title_loss(spanish_villa(), rich_portal(), "de") is none
}

test "each language that was passed over is lost, in order, with its gaps in the text" {
  portal = Profile {
    title_limit: 10,
    description_limit: 80,
    required: [:licence],
    languages: ["fr", "de", "en", "nl"],
  }

  expect losses_in(spanish_villa(), portal).map(loss => json.encode(loss)) == [
    `{"about":"language","language":"fr","missing":[{"field":"title","reason":"untranslated"},{"field":"notices","reason":"untranslated"}]}`,
    `{"about":"language","language":"de","missing":[{"field":"title","reason":"too_long"}]}`,
    `{"about":"title","untranslated":"Casa Azul con vistas"}`,
  ]
}

test "if no language will do, the edition is in the first, so none was passed over" {
  portal = Profile { title_limit: 1, description_limit: 80, languages: ["fr", "de", "es"] }
  expect edition.edition_for(spanish_villa(), portal).language == "fr"
  expect not losses_in(spanish_villa(), portal).any(loss => loss is :language(_))
}

test "a preferred title is lost as banned even if it's too long, and quotes the villa's own" {
  portal = Profile { title_limit: each(20, 40), description_limit: 80, banned_words: ["meerblick"] }
  expect title_loss(spanish_villa(), portal, "de") == TitleLoss { banned: "Casa Azul con vistas" }
  expect title_loss(spanish_villa(), portal, "es") is none
}
