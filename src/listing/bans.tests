fn is_caught(word: BannedWord, text: Str) -> Bool { Ban(["other", word]).forbids(text) }

test "a banned word is 1 to 40 letters or numbers" {
  expect BannedWord.of(each("a", "24h", "½", "现金", "ñ".repeat(40))) is not none
  expect BannedWord.of(each("", "en efectivo", "e-mail", "a_b", "€", "e\u{301}", "a".repeat(41)))
    is none
}

test "only a whole word is caught" {
  expect is_caught("bar", each("bar", "Un bar.", "snack-bar", "bar's", "«bar»", "a_bar", "🍹bar🍹"))
  expect not is_caught("bar", each("", "barbacoa", "minibar", "bar2", "2bar", "barß", "b a r"))
  expect not is_caught("现金", "只收现金。")
}

test "case is ignored" {
  (one, other) = each(
    ("whatsapp", "WhatsApp"),
    ("señal", "SEÑAL"),
    ("наличные", "НАЛИЧНЫЕ"),
    ("οδός", "ΟΔΌΣ"),
    ("straße", "STRASSE"),
  )

  expect is_caught(one, "¡{other}!") and is_caught(other, "¡{one}!")
}

test "accents count, however they're typed" {
  accented = each("Un café.", "Un cafe\u{301}.", "UN CAFE\u{301}.")
  expect is_caught("café", accented)
  expect not is_caught(each("cafe", "cafè"), accented) and not is_caught("café", "Un cafe.")
}

test "a mark that has no letter of its own doesn't cut a word in two" {
  expect is_caught("कमर", "कमर।") and not is_caught("कमर", "कमरा।")
  expect not is_caught(each("x", "y"), "x\u{301}y")
}

test "an emoji's marks don't hide the word beside it" {
  expect is_caught(
    "whatsapp",
    each("☎\u{fe0f}WhatsApp", "1\u{fe0f}\u{20e3}WhatsApp", "WhatsApp\u{fe0f}"),
  )
}

test "any letter or number can be banned, and is caught in either case" {
  set_time_limit(120s)
  for code in 0..=0x10ffff {
    c = Char.of(u32(code)) else continue
    word = BannedWord.of("{c}") else continue
    ban = Ban([word])
    expect ban.forbids("a {c}.") and ban.forbids(unicode.nfd(word))
    expect ban.forbids(unicode.lower(word))

    // The dotless ı has the same capital as i.
    expect ban.forbids(unicode.upper(word)) == (c != 'ı')
  }
}
