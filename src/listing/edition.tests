import ./samples { casa_azul, plain_portal, rich_portal }

test "a portal with room for everything gets everything" {
  expect edition_for(casa_azul(), rich_portal()) == Edition {
    language: none,
    title: "Casa Azul, a quiet villa above the bay",
    town: "Jávea",
    description: "A whitewashed house with sea views. The terrace faces south. The pool is not fenced.",
    licence: "VT-123456-A",
    bedrooms: 3,
    bathrooms: 2,
    sleeps: 6,
    beds: [
      beds.Line { code: "king", count: 1 },
      beds.Line { code: "twin", count: 2 },
      beds.Line { code: "sofa", count: 1 },
    ],
    features: ["pool.private", "pool.heated", "bbq"],
    beach: beach.Distance { code: "m", count: 430, within_metres: 430 },
  }
}

test "a portal with few categories gets broader ones" {
  expect edition_for(casa_azul(), plain_portal()) == Edition {
    language: none,
    title: "Casa Azul",
    town: "Jávea",
    description: "A whitewashed house with sea views. The pool is not fenced.",
    licence: "VT-123456-A",
    bedrooms: 3,
    bathrooms: 2,
    sleeps: 6,
    beds: [beds.Line { code: "DOBLE", count: 1 }, beds.Line { code: "INDIVIDUAL", count: 2 }],
    features: ["PISCINA"],
    beach: beach.Distance { code: "CERCA", within_metres: 500 },
  }
}

test "the town, the licence and codes aren't checked for banned words" {
  banning = Profile { ..plain_portal(), banned_words: ["Jávea", "VT", "PISCINA", "DOBLE", "CERCA"] }
  expect edition_for(casa_azul(), banning) == edition_for(casa_azul(), plain_portal())
}
