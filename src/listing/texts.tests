import ./samples { spanish_villa }

test "in its own language, or for a portal that lists none, a villa has all of its text" {
  villa = spanish_villa()
  texts = texts_in(villa, each(some(Language("es")), none), [])
  expect texts.titles == ["Casa Azul con vistas", "Casa Azul"]
  expect texts.sentences == ["Casa con vistas al mar.", "Terraza al sur.", "Hay barbacoa."]
  expect texts.notices is some(["Piscina sin vallar."])
}

test "an untranslated title is skipped, but an untranslated sentence ends the description" {
  villa = spanish_villa()
  expect texts_in(villa, "en", []).titles == ["Blue House"]
  expect texts_in(villa, "de", []).sentences == ["Haus mit Meerblick."]
}

test "a language has all of the notices, or none" {
  var villa = spanish_villa()
  expect texts_in(villa, "en", []).notices is some(["Unfenced pool."])
  villa.notices.insert(each(0, 1), "No se admiten fiestas.")
  expect texts_in(villa, "en", []).notices is none
}

test "a villa that gives no language has nothing in any" {
  villa = Facts { ..spanish_villa(), language: none }
  texts = texts_in(villa, Language(each("es", "de")), [])
  expect texts.titles.is_empty() and texts.sentences.is_empty() and texts.notices is none
}

test "the translator's list has titles, sentences and then notices, once each" {
  villa = Facts {
    titles: ["Sol", "¡Ven!", "Sol"],
    town: "Jávea",
    description: ["Zona tranquila.", "¡Ven!", "Hay barbacoa."],
    notices: ["Sin vallar.", "Zona tranquila."],
    language: "es",
  }

  expect unavailable_in(villa, "de")
    == ["Sol", "¡Ven!", "Zona tranquila.", "Hay barbacoa.", "Sin vallar."]
  expect unavailable_in(villa, "es") == []
}

test "a title with a banned word is skipped, but such a sentence ends the description" {
  villa = spanish_villa()
  own = texts_in(villa, each(some(Language("es")), none), ["con", "meerblick"])
  expect own.titles == ["Casa Azul"] and own.sentences.is_empty()
  expect texts_in(villa, "en", ["terrace"]).sentences == ["House with sea views."]
}

test "a translation is checked in place of its text" {
  villa = spanish_villa()
  expect texts_in(villa, "de", ["casa", "piscina", "house"]).titles.size == 2
  expect texts_in(villa, "de", ["meerblick"]).titles == ["Blaues Haus"]
  expect texts_in(villa, "de", ["piscina"]).notices is not none
  expect texts_in(villa, "de", ["pool"]).notices is none
}
