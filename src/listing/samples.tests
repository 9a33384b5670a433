// The villas and portals that the tests share, as a client would send them.
import json
import ./facts { Facts, Translated, Translation }
import ./profile { Profile }
import ./words { Language }

pub const casa_azul_json = `
  {
    "titles": ["Casa Azul, a quiet villa above the bay", "Casa Azul"],
    "town": "Jávea",
    "licence": "VT-123456-A",
    "bedrooms": 3,
    "bathrooms": 2,
    "beds": ["king", "single", "single", "double_sofa_bed"],
    "max_guests": 8,
    "features": [{"kind": "pool", "qualities": ["private", "heated"]}, {"kind": "barbecue"}],
    "beach_metres": 430,
    "description": ["A whitewashed house with sea views.", "The terrace faces south."],
    "notices": ["The pool is not fenced."]
  }
  `

const spanish_villa_json = `
  {
    "titles": ["Casa Azul con vistas", "Casa Azul"],
    "town": "Jávea",
    "description": ["Casa con vistas al mar.", "Terraza al sur.", "Hay barbacoa."],
    "notices": ["Piscina sin vallar."],
    "language": "es",
    "translations": [
      {"text": "Casa Azul con vistas", "into": {"de": "Blaues Haus mit Meerblick"}},
      {"text": "Casa Azul", "into": {"de": "Blaues Haus", "en": "Blue House"}},
      {"text": "Casa con vistas al mar.",
       "into": {"de": "Haus mit Meerblick.", "en": "House with sea views."}},
      {"text": "Terraza al sur.", "into": {"en": "South terrace."}},
      {"text": "Hay barbacoa.", "into": {"de": "Mit Grill.", "en": "Barbecue."}},
      {"text": "Piscina sin vallar.",
       "into": {"de": "Der Pool ist nicht eingezäunt.", "en": "Unfenced pool."}}
    ]
  }
  `

// A portal that has a category for everything at Casa Azul, and room for all of its text.
const rich_portal_json = `
  {
    "title_limit": 60,
    "description_limit": 2000,
    "required": ["licence", "sleeps", "description"],
    "features": [
      {"code": "pool", "means": {"kind": "pool"}},
      {"code": "pool.private", "means": {"kind": "pool", "qualities": ["private"]}},
      {"code": "pool.heated", "means": {"kind": "pool", "qualities": ["heated"]}},
      {"code": "bbq", "means": {"kind": "barbecue"}}
    ],
    "beds": [
      {"code": "king", "means": "king"},
      {"code": "twin", "means": "single"},
      {"code": "sofa", "means": "double_sofa_bed"}
    ],
    "beach": {"type": "units", "unit": "m", "metres": 1}
  }
  `

// A portal that has few categories and little room.
pub const plain_portal_json = `
  {
    "title_limit": 20,
    "description_limit": 60,
    "features": [{"code": "PISCINA", "means": {"kind": "pool"}}],
    "beds": [{"code": "DOBLE", "means": "double"}, {"code": "INDIVIDUAL", "means": "single"}],
    "beach": {"type": "bands", "bands": [{"code": "CERCA", "up_to_metres": 500}]}
  }
  `

pub fn casa_azul() -> Facts {
  json.decode_strict<Facts>(casa_azul_json) catch e { panic("{e}") }
}

pub fn spanish_villa() -> Facts {
  json.decode_strict<Facts>(spanish_villa_json) catch e { panic("{e}") }
}

pub fn translation(text: Str, into: List<(Language, Translated)>) -> Translation {
  Translation { text, into: Map.of_pairs(into) }
}

pub fn rich_portal() -> Profile {
  json.decode_strict<Profile>(rich_portal_json) catch e { panic("{e}") }
}

pub fn plain_portal() -> Profile {
  json.decode_strict<Profile>(plain_portal_json) catch e { panic("{e}") }
}
