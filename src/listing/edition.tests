import random { Rng }
import ./bans { BannedWord }
import ./samples { casa_azul, plain_portal, rich_portal, translation }
import ./words { Sentence, Title }

test "a portal with room for everything gets everything" {
  expect edition_for(casa_azul(), rich_portal()) == Edition {
    language: none,
    title: "Casa Azul, a quiet villa above the bay",
    town: "Jávea",
    description: "A whitewashed house with sea views. The terrace faces south. The pool is not fenced.",
    licence: "VT-123456-A",
    bedrooms: 3,
    bathrooms: 2,
    sleeps: 6,
    beds: [
      beds.Line { code: "king", count: 1 },
      beds.Line { code: "twin", count: 2 },
      beds.Line { code: "sofa", count: 1 },
    ],
    features: ["pool.private", "pool.heated", "bbq"],
    beach: beach.Distance { code: "m", count: 430, within_metres: 430 },
  }
}

test "a portal with few categories gets broader ones" {
  expect edition_for(casa_azul(), plain_portal()) == Edition {
    language: none,
    title: "Casa Azul",
    town: "Jávea",
    description: "A whitewashed house with sea views. The pool is not fenced.",
    licence: "VT-123456-A",
    bedrooms: 3,
    bathrooms: 2,
    sleeps: 6,
    beds: [beds.Line { code: "DOBLE", count: 1 }, beds.Line { code: "INDIVIDUAL", count: 2 }],
    features: ["PISCINA"],
    beach: beach.Distance { code: "CERCA", within_metres: 500 },
  }
}

test "the town, the licence and codes aren't checked for banned words" {
  banning = Profile { ..plain_portal(), banned_words: ["Jávea", "VT", "PISCINA", "DOBLE", "CERCA"] }
  expect edition_for(casa_azul(), banning) == edition_for(casa_azul(), plain_portal())
}

// Each word in two cases. Some are the start of another, or two others run together.
const spellings: List<(BannedWord, Str)> = [
  ("bar", "BAR"),
  ("bare", "Bare"),
  ("baré", "BARE\u{301}"),
  ("2", "2"),
  ("bar2", "Bar2"),
  ("ño", "ÑO"),
]

const separators: List<Str> = ["-", ", ", "…", "»", "。", "☎\u{fe0f}", " "]

fn some_sentence(edit rng: Rng) -> Sentence {
  said = List.filled_by(rng.between(1, 3), _ => {
    (lower, upper) = spellings[rng.below(spellings.size)]
    if rng.chance(0.5) { Str(lower) } else { upper }
  })

  Sentence(said.join(separators[rng.below(separators.size)]) + ["。", ".»"][rng.below(2)])
}

// This reads a whole title or description as a portal would, and shares no code with `Ban`.
fn mentions(text: Str, word: Str) -> Bool {
  var spaced = text.replace(".", " ")
  for separator in separators { spaced = spaced.replace(separator, " ") }
  spellings.any(((lower, upper)) => {
    lower == word and spaced.split(' ').any(said => said == lower or said == upper)
  })
}

test "no whole title or description has a banned word, and a ban on unused words changes nothing" (
  seed: u64,
) {
  var rng = random.new(seed)
  for _ in 0..50 {
    var villa = Facts {
      titles: List.filled_by(rng.between(1, 3), _ => Title(some_sentence(edit rng))),
      town: "Jávea",
      description: List.filled_by(rng.between(0, 4), _ => some_sentence(edit rng)),
      notices: List.filled_by(rng.between(0, 2), _ => some_sentence(edit rng)),
      language: "es",
    }

    villa.translations = texts.unavailable_in(villa, "de")
      .map(text => translation(text, [("de", some_sentence(edit rng))]))
    lax = Profile {
      title_limit: rng.between(1, 20),
      description_limit: rng.between(1, 80),
      languages: rng.sample([Language("de"), "es"], rng.between(0, 2)),
    }

    banned = rng.sample(spellings, rng.between(1, 2)).map(((lower, _)) => lower)
    before = edition_for(villa, lax)
    after = edition_for(villa, Profile { ..lax, banned_words: banned })
    expect not banned.any(word => after.mentions(word))
    if gaps.gaps_in(villa, lax).is_empty() and not banned.any(word => before.mentions(word)) {
      expect after == before
    }
  }
}

fn Edition.mentions(self, word: Str) -> Bool {
  mentions(@title else "", word) or mentions(@description else "", word)
}
