// What a villa is missing for a portal. An edition with any gap can't be released.
//
// This doesn't build the edition, since redefining a portal asks about all of its villas in one
// change.
import json { Json }
import ./bans { has_banned_word }
import ./beds
import ./edition { Edition }
import ./facts { Facts }
import ./features
import ./profile { Field, Profile }
import ./texts {
  Texts, allowed_in, is_passage_allowed, passage_has_notice, passage_in, said_in, texts_in,
}
import ./wording
import ./words { Language, Sentence }

pub type Reason = not_given | no_category | too_long | untranslated | banned
pub data Gap is Json { field: Field, reason: Reason }

// Whether the edition has something in `field`. Notices alone don't make a description.
spec fn is_filled(listed: Edition, villa: Facts, field: Field) -> Bool {
  match field {
    :title => listed.title is not none
    :town => not listed.town.is_empty()
    :description => listed.description is some(text)
      and passage_in(villa, listed.language, 0) is some(notices)
      and text.char_count() > notices.char_count()
    :notices => listed.description is not none and not villa.notices.is_empty()
    :licence => listed.licence is not none
    :bedrooms => listed.bedrooms is not none
    :bathrooms => listed.bathrooms is not none
    :sleeps => listed.sleeps > 0
    :beds => not listed.beds.is_empty()
    :features => not listed.features.is_empty()
    :beach => listed.beach is not none
  }
}

// What a gap in `field` has to be put down to.
spec fn is_to_blame(
  reason: Reason,
  villa: Facts,
  portal: Profile,
  language: Language?,
  field: Field,
) -> Bool {
  if is_untranslated(villa, language, field) { return reason is :untranslated }
  if is_banned(villa, portal, language, field) { return reason is :banned }
  (is_given, otherwise) = match field {
    :title | :town => (true, Reason.too_long)
    :description => (not villa.description.is_empty(), Reason.too_long)
    :notices => (not villa.notices.is_empty(), Reason.too_long)
    :beds => (not villa.beds.is_empty(), Reason.no_category)
    :features => (not villa.features.is_empty(), Reason.no_category)
    :beach => (villa.beach_metres is not none, Reason.no_category)
    // Every portal can state these, if they're given.
    :licence | :bedrooms | :bathrooms | :sleeps => return reason is :not_given
  }

  reason == if is_given { otherwise } else { Reason.not_given }
}

spec fn is_untranslated(villa: Facts, language: Language?, field: Field) -> Bool {
  match field {
    :title => every title in villa.titles { said_in(villa, language, title) is none }
    :description => not villa.description.is_empty() and passage_in(villa, language, 1) is none
    :notices => passage_in(villa, language, 0) is none
    else => false
  }
}

// This is only asked of a field that isn't untranslated.
spec fn is_banned(villa: Facts, portal: Profile, language: Language?, field: Field) -> Bool {
  banned = portal.banned_words
  match field {
    :title => every title in villa.titles { allowed_in(villa, language, banned, title) is none }
    :description =>
      not villa.description.is_empty() and not is_passage_allowed(villa, language, banned, 1)
    :notices => not is_passage_allowed(villa, language, banned, 0)
    else => false
  }
}

// Why the edition would have nothing in `field`, or none if it would have something.
fn why_empty(texts: Texts, villa: Facts, portal: Profile, field: Field) -> Reason? {
  claim if texts.are_of(villa, portal.banned_words) {
    (result is none) == is_filled(edition.edition_from(texts, villa, portal), villa, field)
  }

  claim if texts.are_of(villa, portal.banned_words) and result is some(reason) {
    is_to_blame(reason, villa, portal, texts.language, field)
  }

  match field {
    :title => why_no_text(texts, villa, portal, field) else unless(
      wording.first_title_within(texts.titles, portal.title_limit) is not none,
      :too_long,
    )
    :town => none
    :description => unless(not villa.description.is_empty(), :not_given)
      else why_no_text(texts, villa, portal, field)
      else unless(edition.sentences_kept(texts, portal) is some(count) and count > 0, :too_long)
    :notices => unless(not villa.notices.is_empty(), :not_given)
      else why_no_text(texts, villa, portal, field)
      else unless(edition.sentences_kept(texts, portal) is not none, :too_long)
    :licence => unless(villa.licence is not none, :not_given)
    :bedrooms => unless(villa.bedrooms is not none, :not_given)
    :bathrooms => unless(villa.bathrooms is not none, :not_given)
    :sleeps => unless(beds.sleeping_places(villa.beds, villa.max_guests) > 0, :not_given)
    :beds => unless(not villa.beds.is_empty(), :not_given)
      else unless(not beds.lines_for(villa.beds, portal.beds).is_empty(), :no_category)
    :features => unless(not villa.features.is_empty(), :not_given)
      else unless(features.has_any_code(villa.features, portal.features), :no_category)
    :beach => unless(villa.beach_metres is not none, :not_given)
      else unless(edition.beach_distance(villa, portal) is not none, :no_category)
  }
}

// Why there's no text for `field`, of any length, or none if there is some.
fn why_no_text(texts: Texts, villa: Facts, portal: Profile, field: Field) -> Reason? {
  if has_text(texts, field) { return none }
  if portal.banned_words.is_empty() { return :untranslated }

  // A ban is only to blame if lifting it would be enough. `texts` can't say, since it stops at the
  // first piece that's left out, and a banned notice may come before an untranslated one.
  without_bans = texts_in(villa, texts.language, banned: [])
  if has_text(without_bans, field) { :banned } else { :untranslated }
}

fn has_text(texts: Texts, field: Field) -> Bool {
  match field {
    :title => not texts.titles.is_empty()
    :description => not texts.sentences.is_empty() and texts.notices is not none
    :notices => texts.notices is not none
    else => true
  }
}

fn unless(is_met: Bool, reason: Reason) -> Reason? {
  if is_met { none } else { reason }
}

// Every portal needs a title, and a villa's notices are mandatory whatever the portal asks for.
fn is_needed(villa: Facts, portal: Profile, field: Field) -> Bool {
  field is :title
    or (field is :notices and not villa.notices.is_empty())
    or portal.required.has(field)
}

// Whether the edition has a title, the villa's notices and every field that the portal requires.
pub spec fn is_complete(listed: Edition, villa: Facts, portal: Profile) -> Bool {
  listed.title is not none
    and listed.description is not none
    and every field in portal.required { is_filled(listed, villa, field) }
}

pub fn gaps_in(villa: Facts, portal: Profile) -> List<Gap> {
  gaps_among(Field.all, texts_for(villa, portal), villa, portal)
}

// What the villa's edition is written from. This returns the texts, and not just their language,
// since checking them for banned words a second time would double the cost of a redefinition.
pub fn texts_for(villa: Facts, portal: Profile) -> Texts {
  claim edition.is_best_language(result.language, villa, portal)
  claim result.are_of(villa, portal.banned_words)

  var first: Texts? = none
  for language in portal.languages {
    texts = texts_in(villa, language, portal.banned_words)
    if gaps_in_texts(texts, villa, portal).is_empty() { return texts }
    if first is none { first = texts }
  }

  first else texts_in(villa, none, portal.banned_words)
}

// The gaps that would stop the edition from being in `language`.
pub fn text_gaps(villa: Facts, portal: Profile, language: Language) -> List<Gap> {
  claim result.is_empty() == edition.is_usable(villa, portal, language)
  claim every gap in result { is_to_blame(gap.reason, villa, portal, language, gap.field) }
  claim if edition.edition_from(
    texts_in(villa, language, portal.banned_words),
    villa,
    portal,
  ) returns listed {
    every field: Field {
      result.any(gap => gap.field == field)
        == (field is :title | :description | :notices
          and is_needed(villa, portal, field)
          and not is_filled(listed, villa, field))
    }
  }

  gaps_in_texts(texts_in(villa, language, portal.banned_words), villa, portal)
}

fn gaps_in_texts(texts: Texts, villa: Facts, portal: Profile) -> List<Gap> {
  claim if texts.are_of(villa, portal.banned_words) and texts.language is some(language) {
    result.is_empty() == edition.is_usable(villa, portal, language)
  }

  gaps_among([:title, :description, :notices], texts, villa, portal)
}

fn gaps_among(fields: [Field], texts: Texts, villa: Facts, portal: Profile) -> List<Gap> {
  claim every gap in result {
    fields.has(gap.field)
      and is_needed(villa, portal, gap.field)
      and why_empty(texts, villa, portal, gap.field) == gap.reason
  }

  claim every field in fields {
    if is_needed(villa, portal, field) and why_empty(texts, villa, portal, field) is not none {
      result.any(gap => gap.field == field)
    }
  }

  claim result.is_empty() == every field in fields {
    if is_needed(villa, portal, field) { why_empty(texts, villa, portal, field) is none }
  }

  needed = fields.filter(field => is_needed(villa, portal, field))
  needed.filter_map(field => Gap { field, reason: try why_empty(texts, villa, portal, field) })
}

// A field is reported, with the right reason, just when it's wanted and the edition lacks it.
pub proof fn each_gap_is_named(villa: Facts, portal: Profile, field: Field) {
  claim if edition.edition_for(villa, portal) returns listed
      and gaps_in(villa, portal) returns gaps {
    is_wanted = portal.required.has(field)
      or field is :title
      or (field is :notices and not villa.notices.is_empty())
    gaps.any(gap => gap.field == field) == (is_wanted and not is_filled(listed, villa, field))
      and every gap in gaps {
        is_to_blame(gap.reason, villa, portal, listed.language, gap.field)
      }
  }
}

pub proof fn no_gaps_means_complete(villa: Facts, portal: Profile) {
  claim gaps_in(villa, portal).is_empty()
    == is_complete(edition.edition_for(villa, portal), villa, portal)

  if edition.edition_for(villa, portal) returns listed {
    prove (listed.title is not none) == is_filled(listed, villa, :title)

    if gaps_in(villa, portal) returns gaps {
      each_gap_is_named(villa, portal, :title)
      if gaps.first() is some(gap) { each_gap_is_named(villa, portal, gap.field) }
    }
  }
}

// The harm to rule out: a portal rejects a listing over one word. This holds of a preview too.
pub proof fn no_portal_gets_a_banned_word(villa: Facts, portal: Profile) {
  claim if edition.edition_for(villa, portal) returns listed {
    (if listed.title is some(title) { not has_banned_word(title, portal.banned_words) })
      and if listed.description is some(text) {
        any count in 0..=villa.description.size {
          pieces = (villa.description[..count] + villa.notices).map(
            own => said_in(villa, listed.language, own) else ""
          )
          text == pieces.join(" ")
            and every piece in pieces { not has_banned_word(piece, portal.banned_words) }
        }
      }
  }
}

// The harm to rule out: a guest books without a warning, since it was left out, cut short or in a
// language that their portal didn't ask for.
pub proof fn no_guest_goes_unwarned(villa: Facts, portal: Profile, notice: Sentence) {
  require villa.notices.has(notice)
  claim if gaps_in(villa, portal).is_empty() and edition.edition_for(villa, portal) returns listed {
    (portal.languages.is_empty() or portal.languages.any(language => language == listed.language))
      and listed.description is some(text)
      and text.char_count() <= portal.description_limit
      and said_in(villa, listed.language, notice) is some(warning)
      and text.contains(warning)
  }

  no_gaps_means_complete(villa, portal)
  if edition.edition_for(villa, portal) returns listed {
    prove every count in 0..=villa.description.size {
      if passage_in(villa, listed.language, count) is some(passage) {
        said_in(villa, listed.language, notice) is some(warning) and passage.contains(warning)
      }
    } by {
      passage_has_notice(villa, listed.language, count, notice)
    }
  }
}
