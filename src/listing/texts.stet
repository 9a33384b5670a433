// Finds the titles, sentences and notices that a villa has in one language, without those that
// have a banned word.
//
// The language is none for a portal that lists none, which gets the villa's own text.
import ./bans { Ban, BannedWord, has_banned_word }
import ./facts { Facts, Translation }
import ./wording
import ./words { Language, Sentence, Title }

// What the villa says in `language` for one of its own texts, or none if that's unavailable.
pub spec fn said_in(villa: Facts, language: Language?, text: Str) -> Str? {
  wanted = language else return text
  if (try villa.language) == wanted { return text }
  translation_of(text, wanted, villa.translations)
}

// A draft has just one entry for a text, so it doesn't matter that this starts from the last.
spec fn translation_of(text: Str, language: Language, entries: [Translation]) -> Str? {
  claim if result is some(translated) { not translated.is_empty() }

  last = try entries.last()
  if last.text == text and last.into.get(language) is some(translated) { return Str(translated) }
  translation_of(text, language, entries[..entries.size - 1])
}

// The same as `said_in`, but none too if that has a banned word.
pub spec fn allowed_in(villa: Facts, language: Language?, banned: [BannedWord], text: Str) -> Str? {
  said = try said_in(villa, language, text)
  if has_banned_word(said, banned) { none } else { said }
}

pub spec fn titles_in(villa: Facts, language: Language?, banned: [BannedWord]) -> [Str] {
  claim if allowed_in(villa, language, banned, villa.titles[0]) is some(title) {
    result.first() == title
  } by {
    first_stays_first(villa.titles, villa, language, banned)
  }

  villa.titles.filter_map(title => allowed_in(villa, language, banned, title))
}

// The first `count` sentences and then every notice, or none if any of those is unavailable.
pub spec fn passage_in(villa: Facts, language: Language?, count: Int) -> [u8]? {
  require 0 <= count <= villa.description.size

  own = villa.description[..count] + villa.notices
  if own.any(text => said_in(villa, language, text) is none) { return none }
  own.map(text => said_in(villa, language, text) else "").join(" ")
}

// Whether each piece of that passage is available, and has no banned word.
pub spec fn is_passage_allowed(
  villa: Facts,
  language: Language?,
  banned: [BannedWord],
  count: Int,
) -> Bool {
  require 0 <= count <= villa.description.size

  (every text in villa.description[..count] {
    allowed_in(villa, language, banned, text) is not none
  }) and every text in villa.notices { allowed_in(villa, language, banned, text) is not none }
}

// All that an edition in `language` can be written from.
pub type Texts {
  pub readonly language: Language?,
  pub readonly titles: List<Str>,     // those that are available and allowed
  pub readonly sentences: List<Str>,  // those before the first that isn't
  pub readonly notices: List<Str>?,   // none if any isn't
}

// Whether these are just what the villa says in their language, without those words.
pub spec fn Texts.are_of(self, villa: Facts, banned: [BannedWord]) -> Bool {
  @titles == titles_in(villa, @language, banned)
    and @sentences.size <= villa.description.size
    and @sentences.all(sentence => not sentence.is_empty())
    and every count in 0..=villa.description.size {
      if count <= @sentences.size and @notices is some(notices) {
        is_passage_allowed(villa, @language, banned, count)
          and passage_in(villa, @language, count) == wording.passage(@sentences, count, notices)
      } else {
        not is_passage_allowed(villa, @language, banned, count)
      }
    }
}

pub fn texts_in(villa: Facts, language: Language?, banned: [BannedWord]) -> Texts {
  from villa
  claim result.language == language and result.are_of(villa, banned)

  whole_ban = Ban(banned)
  prove every text: Text { whole_ban.catches(text) == has_banned_word(text, banned) }
  (glossary, ban) = search_in_advance(glossary_for(villa, language), whole_ban)
  prove every text: Text {
    allowed(text, glossary, ban) == allowed_in(villa, language, banned, text)
  }

  notices = allowed_start(villa.notices, glossary, ban)
  Texts {
    language,
    titles: allowed_titles(villa.titles, glossary, ban),
    sentences: allowed_start(villa.description, glossary, ban),
    notices: if notices.size == villa.notices.size { notices } else { none },
  }
}

pub fn text_in(villa: Facts, language: Language?, text: Str) -> Text? {
  claim result == said_in(villa, language, text)

  glossary_for(villa, language).look_up(text)
}

// What's left to translate: titles, sentences and then notices, in order and once each.
pub fn unavailable_in(villa: Facts, language: Language) -> List<Text> {
  claim every text: Text {
    result.has(text) == (is_own_text(villa, text) and said_in(villa, language, text) is none)
  }

  claim every text in result { result.count_of(text) == 1 }

  own = villa.titles.map(title => Str(title))
    + villa.description.map(sentence => Str(sentence))
    + villa.notices.map(notice => Str(notice))

  glossary = glossary_for(villa, language)
  var unavailable = List<Text>()
  for done, text in own {
    invariant every other: Text {
      unavailable.has(other) == (own[..done].has(other) and said_in(villa, language, other) is none)
    }

    if glossary.look_up(text) is none { unavailable.push_unique(text) }
  }

  unavailable
}

spec fn is_own_text(villa: Facts, text: Str) -> Bool {
  villa.titles.any(title => title == text)
    or villa.description.any(sentence => sentence == text)
    or villa.notices.any(notice => notice == text)
}

// Redefining a portal looks up every text of every villa, so it can't search a list for each.
type Glossary = own_text | translated(Map<Str, Str>)

fn glossary_for(villa: Facts, language: Language?) -> Glossary {
  from villa
  claim every text: Text { result.look_up(text) == said_in(villa, language, text) }

  wanted = language else return :own_text
  own = villa.language else return :translated(Map())
  if own == wanted { return :own_text }

  var by_text = Map<Str, Str>()
  for done, entry in villa.translations {
    invariant every text: Text {
      by_text.get(text) == translation_of(text, wanted, villa.translations[..done])
    }

    if entry.into.get(wanted) is some(translated) { by_text[entry.text] = translated }
  }

  :translated(by_text)
}

// This is inline for speed.
inline fn Glossary.look_up(self, text: Str) -> Str? {
  match self {
    :own_text => text
    :translated(by_text) => try by_text.get(text)
  }
}

// What the glossary says for `text`, unless that has a banned word.
spec fn allowed(text: Str, glossary: Glossary, ban: Ban) -> Str? {
  said = try glossary.look_up(text)
  if ban.catches(said) { none } else { said }
}

// This only saves time. A long translation may be used hundreds of times, so each is searched once
// here, which leaves no ban to apply at each use.
fn search_in_advance(take glossary: Glossary, take ban: Ban) -> (Glossary, Ban) {
  from glossary
  claim every text: Text {
    allowed(text, result.0, result.1) == allowed(text, old glossary, old ban)
  }

  if edit glossary is :translated(by_text) {
    by_text.retain((_, said) => not ban.forbids(said))
    ban = Ban([])
  }

  (glossary, ban)
}

fn allowed_titles(own: [Title], glossary: Glossary, ban: Ban) -> List<Str> {
  from own, glossary
  claim result == own.filter_map(title => allowed(title, glossary, ban))

  var titles = List<Str>()
  for title in own {
    if glossary.look_up(title) is some(said) and not ban.forbids(said) { titles.push(said) }
  }

  titles
}

// This stops before the first sentence that isn't allowed.
fn allowed_start(own: [Sentence], glossary: Glossary, ban: Ban) -> List<Str> {
  from own, glossary
  claim result.size <= own.size
    and every at in 0..result.size { allowed(own[at], glossary, ban) == result[at] }
  claim result.size == own.size or allowed(own[result.size], glossary, ban) is none

  var pieces = List<Str>()
  for text in own {
    said = glossary.look_up(text) else break
    if ban.forbids(said) { break }
    pieces.push(said)
  }

  pieces
}

proof fn first_stays_first(
  titles: [Title],
  villa: Facts,
  language: Language?,
  banned: [BannedWord],
) {
  claim if titles.first() is some(own) and allowed_in(villa, language, banned, own) is some(said) {
    titles.filter_map(title => allowed_in(villa, language, banned, title)).first() == said
  }

  if titles.size > 1 {
    first_stays_first(titles[..titles.size - 1], villa, language, banned)
  }
}

pub proof fn passage_has_notice(villa: Facts, language: Language?, count: Int, notice: Sentence) {
  require 0 <= count <= villa.description.size, villa.notices.has(notice)
  claim if passage_in(villa, language, count) is some(passage) {
    said_in(villa, language, notice) is some(said) and passage.contains(said)
  }

  own = villa.description[..count] + villa.notices
  joined_has(
    own.map(text => said_in(villa, language, text) else ""),
    said_in(villa, language, notice) else "",
  )
}

// So a description that stops before a banned sentence isn't the whole one.
pub proof fn passage_grows(villa: Facts, language: Language?, count: Int) {
  require 0 <= count < villa.description.size
  claim if passage_in(villa, language, count) is some(part)
      and passage_in(villa, language, villa.description.size) is some(whole) {
    part.size < whole.size
  }

  sentences = villa.description.map(text => said_in(villa, language, text) else "")
  notices = villa.notices.map(text => said_in(villa, language, text) else "")
  if passage_in(villa, language, villa.description.size) is some(whole) {
    prove whole == (sentences + notices).join(" ")
    joined_grows(sentences, count, notices)
  }
}

proof fn joined_grows(parts: [Str], count: Int, rest: [Str]) {
  require 0 <= count < parts.size, not parts[count].is_empty()
  claim (parts[..count] + rest).join(" ").size < (parts + rest).join(" ").size

  size_of_joined(parts[..count] + rest)
  size_of_joined(parts + rest)
}

proof fn size_of_joined(parts: [Str]) {
  claim parts.join(" ").size == max(parts.sum(part => part.size + 1) - 1, 0)

  if parts.size > 1 { size_of_joined(parts[..parts.size - 1]) }
}

proof fn joined_has(parts: [Str], part: Str) {
  claim if parts.has(part) { parts.join(" ").contains(part) }

  if parts.size > 1 { joined_has(parts[..parts.size - 1], part) }
}
