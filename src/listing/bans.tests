import random { Rng }

fn is_caught(word: BannedWord, text: Str) -> Bool { Ban(["other", word]).forbids(text) }

test "a banned word is 1 to 40 letters or numbers" {
  expect BannedWord.of(each("a", "24h", "½", "现金", "ñ".repeat(40))) is not none
  expect BannedWord.of(each("", "en efectivo", "e-mail", "a_b", "€", "a".repeat(41))) is none
}

test "a banned word may have visible marks after a letter or number, which count toward its 40" {
  expect BannedWord.of(each("नकदी", "1\u{20e3}", "e\u{323}\u{302}", "e\u{301}".repeat(20)))
    is not none
  expect BannedWord.of(each("\u{301}", "\u{301}a", "a\u{fe0f}", "a\u{34f}b", "a\u{ad}b")) is none
  expect BannedWord.of("e\u{301}".repeat(20) + "e") is none
}

test "only a whole word is caught" {
  expect is_caught("bar", each("bar", "Un bar.", "snack-bar", "bar's", "«bar»", "a_bar", "🍹bar🍹"))
  expect not is_caught("bar", each("", "barbacoa", "minibar", "bar2", "2bar", "barß", "b a r"))
  expect not is_caught("现金", "只收现金。")
}

test "case is ignored" {
  (one, other) = each(
    ("whatsapp", "WhatsApp"),
    ("señal", "SEÑAL"),
    ("наличные", "НАЛИЧНЫЕ"),
    ("οδός", "ΟΔΌΣ"),
    ("straße", "STRASSE"),
  )

  expect is_caught(one, "¡{other}!") and is_caught(other, "¡{one}!")
}

test "accents count, however they're typed" {
  accented = each("Un café.", "Un cafe\u{301}.", "UN CAFE\u{301}.")
  expect is_caught("café", accented)
  expect not is_caught(each("cafe", "cafè"), accented) and not is_caught("café", "Un cafe.")
}

test "a mark that has no letter of its own doesn't cut a word in two" {
  expect is_caught("कमर", "कमर।") and not is_caught("कमर", "कमरा।")
  expect not is_caught(each("x", "y"), "x\u{301}y")
}

test "an emoji's marks don't hide the word beside it" {
  expect is_caught(
    "whatsapp",
    each("☎\u{fe0f}WhatsApp", "1\u{fe0f}\u{20e3}WhatsApp", "WhatsApp\u{fe0f}"),
  )
}

test "an invisible character still parts two words, and an invisible letter can be banned" {
  expect is_caught(each("bar", "zahlung", "barzahlung"), "Bar\u{ad}zahlung")
  expect is_caught("a\u{3164}", "A\u{3164}.") and not is_caught("a\u{3164}", "A.")
}

test "Greek capitals need a ban of their own, and a word that touches other letters is missed" {
  expect not is_caught("μετρητά", "ΜΕΤΡΗΤΑ") and is_caught("ΜΕΤΡΗΤΑ", "ΜΕΤΡΗΤΑ")
  expect not is_caught("whatsapp", each("WhatsAppℹ\u{fe0f}", "请用WhatsApp联系。"))
}

test "any letter or number can be banned, and is caught in either case" {
  set_time_limit(120s)
  for code in 0..=0x10ffff {
    c = Char.of(u32(code)) else continue
    word = BannedWord.of("{c}") else continue
    ban = Ban([word])
    expect ban.forbids("a {c}.") and ban.forbids(unicode.nfd(word))
    expect ban.forbids(unicode.lower(word)) and ban.forbids(unicode.upper(word))
  }
}

// Each row has ways to type one letter, and no two rows have the same letter.
const alphabet: List<List<Str>> = [
  ["i", "I", "İ", "ı", "I\u{307}", "i\u{307}"],
  ["í", "Í", "i\u{301}", "ı\u{301}", "İ\u{301}"],
  ["ị", "Ị", "ı\u{323}", "İ\u{323}", "I\u{307}\u{323}", "I\u{323}\u{307}"],
  ["z", "Z"],
  ["ż", "Ż", "Z\u{307}"],
  ["ß", "SS"],
  ["σ", "ς", "Σ"],
  ["한", "\u{1112}\u{1161}\u{11ab}"],
  ["2"],
]

// Unicode counts these as formatting, marks, a letter and unassigned.
const invisibles: List<Str> = [
  "\u{ad}",
  "\u{200b}",
  "\u{200d}",
  "\u{feff}",
  "\u{34f}",
  "\u{fe0f}",
  "\u{3164}",
  "\u{e0fff}",
]

fn some_letters(edit rng: Rng) -> List<List<Str>> {
  List.filled_by(rng.between(1, 3), _ => alphabet[rng.below(alphabet.size)])
}

fn typed_somehow(edit rng: Rng, letters: [List<Str>]) -> Text {
  letters.map(ways => ways[rng.below(ways.size)]).join("")
}

fn with_invisibles(edit rng: Rng, text: Str) -> Text {
  text.char_list().map(c => "{c}{rng.sample(invisibles, rng.below(3)).join("")}").join("")
}

test "a word is caught just if it has the banned letters, however they're typed" (seed: u64) {
  var rng = random.new(seed)
  for _ in 0..200 {
    (banned, other) = (some_letters(edit rng), some_letters(edit rng))
    word = BannedWord(typed_somehow(edit rng, banned))
    typed = typed_somehow(edit rng, banned)
    expect is_caught(word, "Por {typed}.")
    expect is_caught(word, "Por {with_invisibles(edit rng, typed)}.")
    expect is_caught(word, "Por {typed_somehow(edit rng, other)}.") == (other == banned)
  }
}

// How texts were folded before invisible characters and the Turkish i's were allowed for.
fn folded_by_default(text: Str) -> Text { unicode.nfc(unicode.fold_full(unicode.nfc(text))) }

test "any word of a text, as Unicode's default folding finds it, is caught" (seed: u64) {
  var rng = random.new(seed)
  pieces = "iIİıaßᾳﬁ1 .\u{301}\u{307}\u{323}\u{345}\u{20e3}\u{ad}\u{fe0f}\u{3164}".char_list()
  for _ in 0..200 {
    text = List.filled_by(6, _ => "{pieces[rng.below(pieces.size)]}").join("")
    for word in words_in(folded_by_default(text)) {
      expect is_caught(BannedWord.of(word) else continue, text)
    }
  }
}
