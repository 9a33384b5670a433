// What a villa's edition leaves out, or says less exactly than its facts do. A loss doesn't stop a
// release.
part loss_terms

import json { Json }
import ./bans { Ban, has_banned_word }
import ./beach
import ./beds { Bed }
import ./edition { Edition }
import ./facts { Facts }
import ./features { Feature }
import ./gaps { Gap }
import ./profile { Profile }
import ./texts { Texts, passage_grows, said_in, text_in, texts_in }
import ./words { Code, Language, Sentence, Word }

pub type Loss =
  | language(LanguageLoss)
  | title(TitleLoss)
  | description(DescriptionLoss)
  | sleeps(SleepsLoss)
  | bed(BedLoss)
  | feature(FeatureLoss)
  | beach(BeachLoss)

pub Loss is Json { tag = :member("about") }

// A language that the portal prefers to the edition's.
pub data LanguageLoss { language: Language, missing: List<Gap> }

// The preferred title, in the field that names why it was lost. It can't be a variant, since the
// API has that field beside "about", and a tagged case is only written from a record.
pub type TitleLoss { too_long: Text? = none, untranslated: Text? = none, banned: Text? = none }
  claim [@too_long, @untranslated, @banned].count(title => title is not none) == 1

pub TitleLoss is Json

// Like a TitleLoss, this quotes the villa's own text, whatever the edition's language.
pub data DescriptionLoss { dropped: List<Sentence> }

pub data SleepsLoss { max_guests: Int, listed_as: Int }

// In these, `listed_as` is none or empty if the thing was left out altogether.
pub data BedLoss { bed: Bed, count: Int, listed_as: Code? }
pub data FeatureLoss { feature: Feature, listed_as: List<Code>, unstated: List<Word> }
pub data BeachLoss { metres: Int, listed_as: beach.Distance? }

pub fn losses_in(villa: Facts, portal: Profile) -> List<Loss> {
  claim if edition.edition_for(villa, portal) returns listed {
    reports_all(result, listed, villa, portal)
  }

  claim if edition.edition_for(villa, portal) returns listed {
    are_real(result, listed, villa, portal)
  }

  texts = gaps.texts_for(villa, portal)
  var losses = language_losses(villa, portal, texts.language)
  if title_loss(villa, portal, texts.language) is some(loss) { losses.push(:title(loss)) }
  if description_loss(texts, villa, portal) is some(loss) { losses.push(:description(loss)) }
  if sleeps_loss(villa) is some(loss) { losses.push(:sleeps(loss)) }
  losses.append(bed_losses(villa, portal))
  losses.append(feature_losses(villa, portal))
  if beach_loss(villa, portal) is some(loss) { losses.push(:beach(loss)) }
  losses
}

fn language_losses(villa: Facts, portal: Profile, chosen: Language?) -> List<Loss> {
  claim if edition.edition_for(villa, portal) returns listed and listed.language == chosen {
    reports_languages(result, listed, portal) and are_real(result, listed, villa, portal)
  }

  at = portal.languages.find(chosen else return []) else panic("the portal listed it")
  portal.languages[..at].map(language => Loss.language(LanguageLoss {
    language,
    missing: gaps.text_gaps(villa, portal, language),
  }))
}

fn title_loss(villa: Facts, portal: Profile, language: Language?) -> TitleLoss? {
  claim if edition.edition_for(villa, portal) returns listed and listed.language == language {
    match result {
      some(loss) => is_real(:title(loss), listed, villa, portal)
      none => states_title(listed, villa)
    }
  }

  preferred = villa.titles[0]
  title = text_in(villa, language, preferred) else return TitleLoss { untranslated: preferred }
  if Ban(portal.banned_words).forbids(title) { return TitleLoss { banned: preferred } }
  if title.char_count() <= portal.title_limit { return none }
  TitleLoss { too_long: preferred }
}

fn description_loss(texts: Texts, villa: Facts, portal: Profile) -> DescriptionLoss? {
  claim if texts.are_of(villa, portal.banned_words)
      and edition.edition_from(texts, villa, portal) returns listed {
    match result {
      some(loss) => is_real(:description(loss), listed, villa, portal)
      none => states_description(listed, villa)
    }
  }

  // If the notices can't be shown, then none of the description is.
  kept = edition.sentences_kept(texts, portal) else 0
  if kept == villa.description.size { return none }
  proof if kept < villa.description.size { passage_grows(villa, texts.language, kept) }
  DescriptionLoss { dropped: copy villa.description[kept..] }
}

fn sleeps_loss(villa: Facts) -> SleepsLoss? {
  max_guests = try villa.max_guests
  places = beds.sleeping_places(villa.beds, max_guests)
  if places == max_guests { return none }
  SleepsLoss { max_guests, listed_as: places }
}

fn bed_losses(villa: Facts, portal: Profile) -> List<Loss> {
  claim if edition.edition_for(villa, portal) returns listed {
    reports_beds(result, listed, villa, portal) and are_real(result, listed, villa, portal)
  }

  Bed.all.filter_map(bed => Loss.bed(try bed_loss(bed, villa, portal)))
}

fn bed_loss(bed: Bed, villa: Facts, portal: Profile) -> BedLoss? {
  claim if edition.edition_for(villa, portal) returns listed {
    match result {
      some(loss) => is_real(:bed(loss), listed, villa, portal) and loss.bed == bed
      none => not villa.beds.has(bed) or states_bed(listed, bed, portal)
    }
  }

  count = villa.beds.count(other => other == bed)
  advertised = beds.advertised_as(bed, portal.beds)
  if count == 0 or advertised == bed { return none }
  category = portal.beds.first_where(offered => offered.means == advertised)
  BedLoss { bed, count, listed_as: category?.code }
}

fn feature_losses(villa: Facts, portal: Profile) -> List<Loss> {
  claim if edition.edition_for(villa, portal) returns listed {
    reports_features(result, listed, villa, portal) and are_real(result, listed, villa, portal)
  }

  villa.features.filter_map(feature => Loss.feature(try feature_loss(feature, portal)))
}

fn feature_loss(feature: Feature, portal: Profile) -> FeatureLoss? {
  claim (result is none) == is_told_in_full(feature, portal)
  claim if result is some(loss) { loss.feature == feature and is_true_of_feature(loss, portal) }

  listed_as = features.codes_for([feature], portal.features)
  unstated = feature.qualities.filter(quality => not codes_say(listed_as, feature, quality, portal))
  if codes_say(listed_as, feature, none, portal) and unstated.is_empty() { return none }
  FeatureLoss { feature, listed_as, unstated }
}

// Whether the feature's codes say its kind, and `quality` if that's given. A code that has several
// meanings only says what they all do.
fn codes_say(codes: [Code], feature: Feature, quality: Word?, portal: Profile) -> Bool {
  claim if features.are_most_specific(codes, [feature], portal.features) {
    result == is_told(feature, quality, portal)
  }

  codes.any(code => portal.features.all(category => {
    if category.code != code { return true }
    if quality is some(word) and not category.means.qualities.has(word) { return false }
    category.means.kind == feature.kind
  }))
}

fn beach_loss(villa: Facts, portal: Profile) -> BeachLoss? {
  metres = try villa.beach_metres
  distance = edition.beach_distance(villa, portal)
  if distance?.within_metres == metres { return none }
  BeachLoss { metres, listed_as: distance }
}
