test "a sentence has to be whole" {
  expect Sentence.of(each("It's approx. 200 m away.", "¿Quieres más?", "Known as «La Perla.»"))
    is not none
  expect Sentence.of(each("", " ", "It has a", "Lovely. ", "One.\nTwo.", ")")) is none
}

test "a sentence may end with another script's mark" {
  mark = each("。", "！", "？", "؟", "।")
  expect Sentence.of(each("泳池没有围栏{mark}", "「泳池没有围栏{mark}」")) is not none
  expect Sentence.of(each("泳池{mark}没有围栏", "泳池没有围栏、", "泳池没有围栏，")) is none
}

test "any closing quote or bracket may follow a sentence's last mark" {
  for pair in ["()", "[]", "«»", "»«", "‹›", "“”", "„“", "‘’", "‚‘", `""`, "''"] {
    [opening, closing] = pair.char_list() else panic("a pair")
    expect Sentence.of("{opening}La Perla.{closing}") is not none
    expect Sentence.of("{opening}La Perla{closing}") is none
  }

  expect Sentence.of(each("Sea views.(", "Sea views.[", "Sea views. «")) is none
}

test "a word has one spelling" {
  expect Word.of("sea_view") is not none
  expect Word.of(each("", "Pool", "sea view")) is none
}

test "a language is two lower-case letters" {
  expect Language.of(each("de", "az")) is not none
  expect Language.of(each("", "d", "DE", "deu", "d1", "ñ", "de-AT")) is none
}
