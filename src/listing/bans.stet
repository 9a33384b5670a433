// Finds the words that a portal bans. Case is ignored, but accents count.
import unicode
import ./words { is_letter_or_number }

pub type BannedWord = Text
  where 1 <= it.char_count() <= 40
      and is_letter_or_number(it.char_list()[0])
      and it.chars.all(c => is_letter_or_number(c) or is_accent(c)),
    "must be 1 to 40 letters, numbers or visible combining marks after them"

pub type BannedWords = List<BannedWord> where it.size <= 50, "can have up to 50 words"

pub spec fn has_banned_word(text: Str, banned: [BannedWord]) -> Bool {
  not banned.is_empty()
    and banned.size <= Size.max_items()
    and Ban(banned) returns _
    and Ban(banned).catches(text)
}

// A portal's banned words, made ready for checking many texts.
pub type Ban { folded_words: Set<Text> }

pub fn Ban.new(banned: [BannedWord]) -> Ban {
  Ban { folded_words: Set.of(banned.map(word => folded(word))) }
}

pub fn Ban.forbids(self, text: Str) -> Bool {
  claim result == @catches(text)

  not @folded_words.is_empty() and @is_in(text)
}

// What `forbids` says, in a form that has a value for every text. So the claims take `is_in` as
// given, and only bans.tests checks it.
pub spec fn Ban.catches(self, text: Str) -> Bool {
  not @folded_words.is_empty()
    and text.size <= Size.max_items()
    and @is_in(text) returns _
    and @is_in(text)
}

// An invisible character may be inside a word, or be all that parts two. So it's read both ways.
fn Ban.is_in(self, text: Str) -> Bool {
  if @is_written_in(text) { return true }
  visible = unicode.split_where(text, c => unicode.is_default_ignorable(c))
  visible.size > 1 and @is_written_in(visible.join(""))
}

fn Ban.is_written_in(self, text: Str) -> Bool {
  words_in(folded(text)).any(word => @folded_words.has(word))
}

// The one spelling of a text, whatever its case and however its accents were typed.
fn folded(text: Str) -> Text {
  with_plain_i(unicode.nfd(unicode.fold_full(unicode.nfc(text))))
}

const dot_above = '\u{307}'

// Folding leaves ı as it is, and makes İ an i and a dot, which other accents may come between.
fn with_plain_i(text: Str) -> Text {
  if not text.contains("ı") and not text.contains("{dot_above}") { return text }

  var plain = "", is_on_i = false
  for c in text.chars {
    if is_on_i and c == dot_above { continue }
    is_on_i = c is 'i' | 'ı' or (is_on_i and is_accent(c))
    plain.push_char(if c == 'ı' { 'i' } else { c })
  }

  plain
}

// Each whole run of letters and numbers, with their accents.
fn words_in(text: Str) -> List<Str> {
  var found = List<Str>(), rest = text
  loop {
    (_, from_word) = unicode.split_prefix_where(rest, c => not is_letter_or_number(c))
    if from_word.is_empty() { return found }
    (word, after) =
      unicode.split_prefix_where(from_word, c => is_letter_or_number(c) or is_accent(c))
    found.push(word)
    rest = after
  }
}

// An invisible mark, such as the one that makes a digit into an emoji, mustn't hide a word.
fn is_accent(c: Char) -> Bool {
  unicode.category(c) is :nonspacing_mark | :spacing_mark | :enclosing_mark
    and not unicode.is_default_ignorable(c)
}
