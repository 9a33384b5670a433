// A villa as one portal shows it.
import json { Json }
import ./bans { has_banned_word }
import ./beach
import ./beds
import ./facts { Facts }
import ./features
import ./gaps
import ./profile { Profile }
import ./texts { Texts, is_passage_allowed, passage_in, said_in, titles_in }
import ./wording
import ./words { Code, Language }

// Add one to this whenever the same facts and portal may get another edition than before, or other
// gaps. The server then reissues every edition as it starts, so that the portals hear of it.
// version.tests fails if you forget.
pub const version = 3

// Only this module can build or edit one, so every edition that's sent comes from `edition_for`. A
// field is none if there's nothing truthful to put in it.
pub type Edition {
  pub readonly language: Language?,  // none if the portal lists none
  pub readonly title: Text?,
  pub readonly town: Text,
  pub readonly description: Text?,
  pub readonly licence: Text?,
  pub readonly bedrooms: Int?,
  pub readonly bathrooms: Int?,
  pub readonly sleeps: Int,
  pub readonly beds: List<beds.Line>,
  pub readonly features: List<Code>,
  pub readonly beach: beach.Distance?,
}

pub Edition is Json

pub fn edition_for(villa: Facts, portal: Profile) -> Edition {
  claim is_best_language(result.language, villa, portal)

  // It overstates nothing, and is within the portal's limits.
  claim features.are_truthful(result.features, villa.features, portal.features)
  claim beds.are_truthful(result.beds, villa.beds, portal.beds)
  claim beds.add_up(result.beds, villa.beds, portal.beds)
  claim result.sleeps <= beds.capacity(villa.beds)
  claim if villa.max_guests is some(most) { result.sleeps <= most }
  claim if result.beach is some(distance) {
    villa.beach_metres is some(metres)
      and portal.beach is some(scale)
      and beach.is_truthful(distance, metres, scale)
  }

  claim if result.title is some(title) {
    villa.titles.any(given => said_in(villa, result.language, given) == title)
      and title.char_count() <= portal.title_limit
      and not has_banned_word(title, portal.banned_words)
  }

  claim if result.description is some(text) {
    text.char_count() <= portal.description_limit and any count in 0..=villa.description.size {
      result.has_sentences(villa, count)
        and is_passage_allowed(villa, result.language, portal.banned_words, count)
    }
  }

  // It says all that the portal allows, and has words and room for.
  claim features.are_most_specific(result.features, villa.features, portal.features)
  claim every code in result.features { result.features.count_of(code) == 1 }
  claim every feature in villa.features {
    features.is_covered(feature, result.features, portal.features)
  }

  claim beds.are_most_specific(result.beds, villa.beds, portal.beds)
  claim result.sleeps == beds.capacity(villa.beds) or result.sleeps == villa.max_guests
  claim if villa.beach_metres is some(metres) and portal.beach is some(scale) {
    beach.is_nearest(result.beach, metres, scale)
  }

  claim wording.is_first_within(
    result.title,
    titles_in(villa, result.language, portal.banned_words),
    portal.title_limit,
  )
  claim if result.description is none {
    not fits(villa, portal, result.language, 0)
  } else {
    any count in 0..=villa.description.size {
      result.has_sentences(villa, count)
        and (count == villa.description.size or not fits(villa, portal, result.language, count + 1))
    }
  }

  claim result.town == villa.town and result.licence == villa.licence
  claim result.bedrooms == villa.bedrooms and result.bathrooms == villa.bathrooms

  edition_from(gaps.texts_for(villa, portal), villa, portal)
}

// The edition as it would be in the language of `texts`.
internal fn edition_from(texts: Texts, villa: Facts, portal: Profile) -> Edition {
  Edition {
    language: texts.language,
    title: wording.first_title_within(texts.titles, portal.title_limit),
    town: villa.town,
    description: description_from(texts, portal),
    licence: villa.licence,
    bedrooms: villa.bedrooms,
    bathrooms: villa.bathrooms,
    sleeps: beds.sleeping_places(villa.beds, villa.max_guests),
    beds: beds.lines_for(villa.beds, portal.beds),
    features: features.codes_for(villa.features, portal.features),
    beach: beach_distance(villa, portal),
  }
}

fn description_from(texts: Texts, portal: Profile) -> Text? {
  wording.description_within(texts.sentences, try texts.notices, portal.description_limit)
}

// How many sentences that description has, or none if there's no description.
pub fn sentences_kept(texts: Texts, portal: Profile) -> Size? {
  wording.sentences_within(texts.sentences, try texts.notices, portal.description_limit)
}

pub fn beach_distance(villa: Facts, portal: Profile) -> beach.Distance? {
  beach.distance_on(try portal.beach, try villa.beach_metres)
}

// Whether the description is the villa's first `count` sentences and then every notice, each of
// them whole and in the edition's language.
pub spec fn Edition.has_sentences(self, villa: Facts, count: Int) -> Bool {
  require 0 <= count <= villa.description.size

  @description is some(text)
    and passage_in(villa, @language, count) is some(passage)
    and text == passage
}

// Whether the first `count` sentences and the notices are available, allowed and within the limit.
spec fn fits(villa: Facts, portal: Profile, language: Language?, count: Int) -> Bool {
  require 0 <= count <= villa.description.size

  is_passage_allowed(villa, language, portal.banned_words, count)
    and passage_in(villa, language, count) is some(passage)
    and passage.char_count() <= portal.description_limit
}

// Whether an edition in `language` would have a title, the notices and any other text that the
// portal requires.
pub spec fn is_usable(villa: Facts, portal: Profile, language: Language) -> Bool {
  titles_in(villa, language, portal.banned_words)
      .any(title => title.char_count() <= portal.title_limit)
    and fits(villa, portal, language, 0)
    and (if portal.required.has(:notices) { not villa.notices.is_empty() })
    and if portal.required.has(:description) {
      not villa.description.is_empty() and fits(villa, portal, language, 1)
    }
}

// Whether `chosen` is the portal's first usable language, or just its first if none is usable.
pub spec fn is_best_language(chosen: Language?, villa: Facts, portal: Profile) -> Bool {
  at = portal.languages.find_where(language => is_usable(villa, portal, language)) else 0
  chosen == portal.languages.get(at)
}
