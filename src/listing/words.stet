// The kinds of short text that villas and portals are described in.
import unicode

const word_characters = ascii_set("abcdefghijklmnopqrstuvwxyz0123456789_")

// One of the agency's own terms, such as "pool" or "sea_view". Each has only one spelling, so words
// can be compared exactly.
pub type Word = Text
  where 1 <= it.size <= 40 and it.bytes.all(byte => word_characters.has(byte)),
    "must be 1 to 40 lower-case letters, digits or underscores"

pub type Language = Text
  where it.size == 2 and it.bytes.all(byte => byte is 'a'..='z'), "must be two lower-case letters"

// One of a portal's terms, spelled as that portal wants it.
pub type Code = Text
  where is_one_line(it) and it.char_count() <= 60, "must be one line of up to 60 characters"

pub type Title = Text
  where is_one_line(it) and it.char_count() <= 200, "must be one line of up to 200 characters"

// Text that's kept or dropped as a whole. The agent divides a description into these, since a
// program that looked for full stops would cut "approx. 200 m" in two. Sentences that mustn't be
// parted can share one.
pub type Sentence = Text
  where is_one_line(it) and it.char_count() <= 1_000 and ends_a_sentence(it),
    "must be one line of up to 1,000 characters that ends with . ! ? … 。 ！ ？ ؟ or ।"

fn ends_a_sentence(text: Str) -> Bool {
  (unquoted, _) = unicode.split_suffix_where(text, c => is_closer(c))
  [".", "!", "?", "…", "。", "！", "？", "؟", "।"].any(mark => unquoted.ends_with(mark))
}

// The quotes that open in one language close in another, as “ and « do in German.
fn is_closer(c: Char) -> Bool {
  c is '"' | '\''
    or unicode.category(c) is :close_punctuation | :final_punctuation | :initial_punctuation
}

fn is_one_line(text: Str) -> Bool {
  not text.is_empty() and unicode.trim(text) == text and text.bytes.all(byte => byte >= ' ')
}

pub fn is_letter_or_number(c: Char) -> Bool {
  unicode.is_letter(c) or unicode.category(c) is :decimal_number | :letter_number | :other_number
}
