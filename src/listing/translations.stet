// Checks that a draft's translations belong to its text, and obey the same rules.
//
// This isn't a `where` on Facts, which couldn't name the entry that's at fault.
import ./facts { Facts }
import ./words { Language, Sentence, Title }

const max_languages = 10

pub type Fault =
  | no_language
  | unknown_text
  | repeated_text
  | own_language
  | too_many_languages
  | not_a_title
  | not_a_sentence

// `field` is a path, such as "translations[1].into.de".
pub data Flaw { field: Text, fault: Fault }

pub fn flaw_in(draft: Facts) -> Flaw? {
  claim if result is none {
    every at in 0..draft.translations.size { is_sound(draft, at) }
  }

  if draft.translations.is_empty() { return none }
  own = draft.language else return Flaw { field: "language", fault: :no_language }

  var languages = Set<Language>()
  for at, entry in draft.translations {
    invariant every earlier in 0..at { is_sound(draft, earlier) }

    if fault_in_text(draft, at) is some(fault) {
      return Flaw { field: "translations[{at}].text", fault }
    }

    for language, translated in entry.into {
      found = if language == own {
        Fault.own_language
      } else {
        broken_rule(draft, entry.text, translated)
      }

      if found is some(fault) {
        return Flaw { field: "translations[{at}].into.{language}", fault }
      }

      languages.add(language)
    }
  }

  if languages.size <= max_languages { return none }
  Flaw { field: "translations", fault: :too_many_languages }
}

fn fault_in_text(draft: Facts, at: Size) -> Fault? {
  text = draft.translations[at].text
  if not (is_title(draft, text) or is_sentence(draft, text)) { return :unknown_text }
  if draft.translations[..at].any(earlier => earlier.text == text) { :repeated_text } else { none }
}

// One text can be both a title and a sentence.
fn broken_rule(draft: Facts, text: Str, translated: Str) -> Fault? {
  if Title.of(translated) is none and is_title(draft, text) { return :not_a_title }
  if Sentence.of(translated) is none and is_sentence(draft, text) { :not_a_sentence } else { none }
}

fn is_title(draft: Facts, text: Str) -> Bool { draft.titles.any(title => title == text) }

fn is_sentence(draft: Facts, text: Str) -> Bool {
  draft.description.any(sentence => sentence == text) or draft.notices.any(notice => notice == text)
}

// Whether the entry is the first for a text that the draft has, and obeys that text's rules.
spec fn is_sound(draft: Facts, at: Int) -> Bool {
  require 0 <= at < draft.translations.size

  entry = draft.translations[at]
  of_title = any title in draft.titles { title == entry.text }
  of_sentence = any sentence in draft.description + draft.notices { sentence == entry.text }
  (of_title or of_sentence)
    and (every earlier in draft.translations[..at] { earlier.text != entry.text })
    and every _, translated in entry.into {
      (if of_title { Title.of(translated) is not none })
        and if of_sentence { Sentence.of(translated) is not none }
    }
}
