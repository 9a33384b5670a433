import ./facts { Translated, Translation }
import ./samples { casa_azul, spanish_villa, translation }

fn described(translations: List<Translation>) -> Text? {
  draft = Facts {
    titles: ["Casa", "¡Ven!"],
    town: "Jávea",
    description: ["¡Ven!", "Hay barbacoa."],
    notices: ["Sin vallar."],
    language: "es",
    translations,
  }

  flaw = try flaw_in(draft)
  "{flaw.field} {flaw.fault.name}"
}

test "any text may be left untranslated" {
  expect flaw_in(each(casa_azul(), spanish_villa())) is none
  expect described([]) is none and described([translation("Casa", [])]) is none
}

test "translations need a language, and aren't into it" {
  expect flaw_in(Facts { ..spanish_villa(), language: none })
    == Flaw { field: "language", fault: :no_language }
  expect described([translation("Casa", [("de", "Haus"), ("es", "Casa")])])
    == "translations[0].into.es own_language"
}

test "an entry is for exactly one of the draft's texts, which has no other" {
  expect described([translation(each("Jávea", "casa", "Casa ", "Sin vallar", ""), [])])
    == "translations[0].text unknown_text"
  expect described([translation("Casa", [("de", "Haus")]), translation("Casa", [("en", "House")])])
    == "translations[1].text repeated_text"
}

fn in_german(text: Str, german: Str) -> Text? { described([translation(text, [("de", german)])]) }

test "a title's translation is a title" {
  expect in_german("Casa", "ü".repeat(200)) is none
  expect in_german("Casa", each("ü".repeat(201), " Haus", "Das\nHaus"))
    == "translations[0].into.de not_a_title"
}

test "a sentence's translation is a whole sentence, and so is a notice's" {
  text = each("Hay barbacoa.", "Sin vallar.")
  expect in_german(text, "ü".repeat(999) + ".") is none
  expect in_german(text, each("ü".repeat(1_000) + ".", "Kein Zaun", "Kein\nZaun."))
    == "translations[0].into.de not_a_sentence"
}

test "a text that's a title and a sentence has the rules of both" {
  expect in_german("¡Ven!", "Komm!") is none
  expect in_german("¡Ven!", "Komm") == "translations[0].into.de not_a_sentence"
  expect in_german("¡Ven!", "o".repeat(200) + "!") == "translations[0].into.de not_a_title"
}

fn into_each(text: Str, letters: Str) -> Translation {
  translation(text, letters.char_list().map(letter => (Language("a{letter}"), Translated("Ja."))))
}

test "the ten languages are counted over the whole draft" {
  title = into_each("Casa", "abcdef")
  expect described([title, into_each("Sin vallar.", "efghij")]) is none
  expect described([title, into_each("Sin vallar.", "ghijk")]) == "translations too_many_languages"
}
