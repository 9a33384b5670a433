// Finds the titles, sentences and notices that a villa has in one language.
//
// The language is none for a portal that lists none, which gets the villa's own text.
import ./facts { Facts, Translation }
import ./words { Language, Sentence }

// What the villa says in `language` for one of its own texts, or none if that's unavailable.
pub spec fn said_in(villa: Facts, language: Language?, text: Str) -> Str? {
  wanted = language else return text
  if (try villa.language) == wanted { return text }
  translation_of(text, wanted, villa.translations)
}

// A draft has just one entry for a text, so it doesn't matter that this starts from the last.
spec fn translation_of(text: Str, language: Language, entries: [Translation]) -> Str? {
  last = try entries.last()
  if last.text == text and last.into.get(language) is some(translated) { return Str(translated) }
  translation_of(text, language, entries[..entries.size - 1])
}

// All that an edition in `language` can be written from.
pub type Texts {
  pub readonly language: Language?,
  pub readonly titles: List<Str>,     // those that are available
  pub readonly sentences: List<Str>,  // those before the first that's unavailable
  pub readonly notices: List<Str>?,   // none if any is unavailable
}

// Whether `texts` has just what the villa says in its language.
pub spec fn Texts.are_of(self, villa: Facts) -> Bool {
  @titles == villa.titles.filter_map(title => said_in(villa, @language, title))
    and is_available_start(@sentences, villa.description, villa, @language)
    and match @notices {
      some(notices) => notices.size == villa.notices.size
        and is_available_start(notices, villa.notices, villa, @language)
      none => any notice in villa.notices { said_in(villa, @language, notice) is none }
    }
}

// Whether `pieces` are the first of `own` in `language`, up to one that's unavailable.
pub spec fn is_available_start(
  pieces: [Str],
  own: [Sentence],
  villa: Facts,
  language: Language?,
) -> Bool {
  pieces.size <= own.size
    and (pieces.size == own.size or said_in(villa, language, own[pieces.size]) is none)
    and every at in 0..pieces.size { said_in(villa, language, own[at]) == pieces[at] }
}

pub fn texts_in(villa: Facts, language: Language?) -> Texts {
  claim result.language == language and result.are_of(villa)

  glossary = glossary_for(villa, language)
  notices = glossary.available_start(villa.notices)
  Texts {
    language,
    titles: villa.titles.filter_map(title => glossary.look_up(title)),
    sentences: glossary.available_start(villa.description),
    notices: if notices.size == villa.notices.size { notices } else { none },
  }
}

// Redefining a portal looks up every text of every villa, so it can't search a list for each.
type Glossary = own_text | translated(Map<Str, Str>)

fn glossary_for(villa: Facts, language: Language?) -> Glossary {
  claim every text: Text { result.look_up(text) == said_in(villa, language, text) }

  wanted = language else return :own_text
  own = villa.language else return :translated(Map())
  if own == wanted { return :own_text }

  var by_text = Map<Str, Str>()
  for done, entry in villa.translations {
    invariant every text: Text {
      by_text.get(text) == translation_of(text, wanted, villa.translations[..done])
    }

    if entry.into.get(wanted) is some(translated) { by_text[entry.text] = translated }
  }

  :translated(by_text)
}

fn Glossary.look_up(self, text: Str) -> Str? {
  match self {
    :own_text => text
    :translated(by_text) => try by_text.get(text)
  }
}

fn Glossary.available_start(self, own: [Sentence]) -> List<Str> {
  claim result.size <= own.size and every at in 0..result.size { @look_up(own[at]) == result[at] }
  claim result.size == own.size or @look_up(own[result.size]) is none

  var pieces = List<Str>()
  for text in own { pieces.push(@look_up(text) else break) }
  pieces
}
