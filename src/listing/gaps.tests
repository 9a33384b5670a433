import ./samples { casa_azul, plain_portal, rich_portal, spanish_villa }

fn described(villa: Facts, portal: Profile) -> List<Text> {
  gaps_in(villa, portal).map(gap => "{gap.field.name} {gap.reason.name}")
}

test "a full record has no gaps, whatever is required" {
  expect gaps_in(casa_azul(), Profile {
    ..each(rich_portal(), plain_portal()),
    required: Field.all,
  }) == []
}

test "a fact that wasn't given is missing only where it's required" {
  bare = Facts { titles: ["Casa"], town: "Dénia" }
  expect gaps_in(bare, plain_portal()) == []
  expect described(bare, rich_portal())
    == ["description not_given", "licence not_given", "sleeps not_given"]
  expect gaps_in(bare, Profile { ..rich_portal(), required: Field.all })
      .count(gap => gap.reason is :not_given)
    == 9
}

test "a required field is missing if the portal has no truthful category for it" {
  villa = Facts {
    ..casa_azul(),
    beds: [:sofa_bed],
    features: [features.Feature { kind: "barbecue" }],
    beach_metres: 501,
  }

  portal = Profile { ..plain_portal(), required: [:beds, :features, :beach] }
  expect described(villa, portal)
    == ["beds no_category", "features no_category", "beach no_category"]
}

test "a title and the notices have to fit, even if the portal doesn't require them" {
  portal = Profile { title_limit: 8, description_limit: 22 }
  expect described(casa_azul(), portal) == ["title too_long", "notices too_long"]
}

test "notices alone don't make a required description" {
  portal = Profile { title_limit: 9, description_limit: 58, required: [:description] }
  expect described(casa_azul(), portal) == ["description too_long"]
}

fn described_in(language: Language, villa: Facts, portal: Profile) -> List<Text> {
  gaps = gaps_among(Field.all, texts_in(villa, language, portal.banned_words), villa, portal)
  gaps.map(gap => "{gap.field.name} {gap.reason.name}")
}

test "the limits count the text of the edition's language" {
  portal = Profile { title_limit: 10, description_limit: 29, required: [:description] }
  expect described_in("es", spanish_villa(), portal) == ["description too_long"]
  expect described_in("de", spanish_villa(), portal)
    == ["title too_long", "description too_long", "notices too_long"]
}

test "text that the villa has, but not in that language, is missing as untranslated" {
  portal = Profile { title_limit: 1, description_limit: 1, required: [:description, :notices] }
  expect described_in("fr", spanish_villa(), portal)
    == ["title untranslated", "description untranslated", "notices untranslated"]
  expect described_in("fr", Facts { titles: ["Casa"], town: "Dénia" }, portal)
    == ["title untranslated", "description not_given", "notices not_given"]
}

test "an untranslated first sentence is a gap only if a description is required" {
  var villa = spanish_villa()
  villa.description.swap(0, 1)
  portal = Profile { title_limit: 20, description_limit: 80 }
  expect described_in("de", villa, portal) == []
  expect described_in("de", villa, Profile { ..portal, required: [:description] })
    == ["description untranslated"]
}

test "a title is missing as banned only if every available one is" {
  portal = Profile { title_limit: 5, description_limit: 80, banned_words: ["vistas", "blue"] }
  expect described_in("es", spanish_villa(), portal) == ["title too_long"]
  expect described_in("en", spanish_villa(), portal) == ["title banned"]
}

test "a banned first sentence is a gap only if a description is required" {
  portal = Profile { title_limit: 20, description_limit: 80, banned_words: ["mar"] }
  expect described(spanish_villa(), portal) == []
  expect described(spanish_villa(), Profile { ..portal, required: [:description] })
    == ["description banned"]
}

test "a banned notice is never just left out" {
  portal = Profile { title_limit: 20, description_limit: 80, banned_words: ["piscina"] }
  expect described(spanish_villa(), portal) == ["notices banned"]
  expect edition.edition_for(spanish_villa(), portal).description is none
  expect described(spanish_villa(), Profile { ..portal, required: [:description] })
    == ["description banned", "notices banned"]
}

test "untranslated comes before banned, and banned before too long" {
  portal = Profile {
    title_limit: 1,
    description_limit: 1,
    required: [:description],
    banned_words: ["haus", "pool"],
  }

  var villa = spanish_villa()
  expect described_in("de", villa, portal)
    == ["title banned", "description banned", "notices banned"]

  villa.description.swap(0, 1)
  expect described_in("de", villa, portal)
    == ["title banned", "description untranslated", "notices banned"]

  villa = spanish_villa()
  villa.notices.insert(each(0, 1), "No se admiten fiestas.")
  expect described_in("de", villa, portal)
    == ["title banned", "description untranslated", "notices untranslated"]
}
