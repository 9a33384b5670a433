// What it means for a list of losses to be right. These terms judge it by what the edition says,
// and share no code with how the losses are found.
part of losses

// Whether each fact that a portal can lose is either stated in full or reported. The edition always
// has the town, the licence and the rooms, and notices that don't fit are a gap.
spec fn reports_all(losses: [Loss], listed: Edition, villa: Facts, portal: Profile) -> Bool {
  reports_languages(losses, listed, portal)
    and reports_beds(losses, listed, villa, portal)
    and reports_features(losses, listed, villa, portal)
    and (states_title(listed, villa) or losses.any(loss => loss is :title(_)))
    and (states_description(listed, villa) or losses.any(loss => loss is :description(_)))
    and (states_guests(listed, villa) or losses.any(loss => loss is :sleeps(_)))
    and (states_beach(listed, villa) or losses.any(loss => loss is :beach(_)))
}

// Whether the losses begin with the languages that were passed over, in the portal's order.
spec fn reports_languages(losses: [Loss], listed: Edition, portal: Profile) -> Bool {
  skipped = passed_over(listed, portal)
  skipped.size <= losses.size and every at in 0..skipped.size {
    losses[at] is :language(lost) and lost.language == skipped[at]
  }
}

spec fn passed_over(listed: Edition, portal: Profile) -> [Language] {
  portal.languages[..portal.languages.find_where(language => language == listed.language) else 0]
}

spec fn reports_beds(losses: [Loss], listed: Edition, villa: Facts, portal: Profile) -> Bool {
  every bed in villa.beds {
    states_bed(listed, bed, portal) or any loss in losses { loss is :bed(lost) and lost.bed == bed }
  }
}

spec fn reports_features(losses: [Loss], listed: Edition, villa: Facts, portal: Profile) -> Bool {
  every feature in villa.features {
    states_feature(listed, feature, portal)
      or any loss in losses { loss is :feature(lost) and lost.feature == feature }
  }
}

spec fn are_real(losses: [Loss], listed: Edition, villa: Facts, portal: Profile) -> Bool {
  every loss in losses { is_real(loss, listed, villa, portal) }
}

// Whether `loss` is of a fact that the villa has and that isn't stated in full, and says just what
// the edition has in its place.
spec fn is_real(loss: Loss, listed: Edition, villa: Facts, portal: Profile) -> Bool {
  match loss {
    :language(lost) => passed_over(listed, portal).has(lost.language)
      and not lost.missing.is_empty()
      and if gaps.text_gaps(villa, portal, lost.language) returns missing {
        lost.missing == missing
      }
    :title(lost) =>
      not states_title(listed, villa) and is_true_of_title(lost, listed, villa, portal)
    :description(lost) =>
      not states_description(listed, villa) and is_the_rest(lost.dropped, listed, villa)
    :sleeps(lost) => not states_guests(listed, villa)
      and villa.max_guests == lost.max_guests
      and lost.listed_as == listed.sleeps
    :bed(lost) => not states_bed(listed, lost.bed, portal) and is_true_of_bed(lost, villa, portal)
    :feature(lost) => not states_feature(listed, lost.feature, portal)
      and villa.features.has(lost.feature)
      and is_true_of_feature(lost, portal)
    :beach(lost) => not states_beach(listed, villa)
      and villa.beach_metres == lost.metres
      and lost.listed_as == listed.beach
  }
}

spec fn states_title(listed: Edition, villa: Facts) -> Bool {
  listed.title is some(title) and said_in(villa, listed.language, villa.titles[0]) == title
}

spec fn states_description(listed: Edition, villa: Facts) -> Bool {
  villa.description.is_empty() or listed.has_sentences(villa, villa.description.size)
}

spec fn states_guests(listed: Edition, villa: Facts) -> Bool {
  villa.max_guests is none or villa.max_guests == listed.sleeps
}

spec fn states_beach(listed: Edition, villa: Facts) -> Bool {
  metres = villa.beach_metres else return true
  listed.beach is some(distance) and distance.within_metres == metres
}

spec fn states_bed(listed: Edition, bed: Bed, portal: Profile) -> Bool {
  any category in portal.beds {
    category.means == bed and beds.listed_under(category, listed.beds) > 0
  }
}

spec fn states_feature(listed: Edition, feature: Feature, portal: Profile) -> Bool {
  is_told_in_full(feature, portal) and every category in portal.features {
    if features.is_most_specific(category, feature, portal.features) {
      listed.features.has(category.code)
    }
  }
}

spec fn is_told_in_full(feature: Feature, portal: Profile) -> Bool {
  is_told(feature, none, portal)
    and every quality in feature.qualities { is_told(feature, quality, portal) }
}

// Whether one of the codes that `feature` is listed under tells a guest its kind, and `quality` if
// that's given, whichever of the code's meanings they take.
spec fn is_told(feature: Feature, quality: Word?, portal: Profile) -> Bool {
  any category in portal.features {
    features.is_most_specific(category, feature, portal.features)
      and every meaning in portal.features {
        if meaning.code == category.code {
          meaning.means.kind == feature.kind
            and if quality is some(word) { meaning.means.qualities.has(word) }
        }
      }
  }
}

spec fn is_true_of_title(loss: TitleLoss, listed: Edition, villa: Facts, portal: Profile) -> Bool {
  preferred = villa.titles[0]
  match said_in(villa, listed.language, preferred) {
    some(title) if has_banned_word(title, portal.banned_words) => loss
      == TitleLoss { banned: preferred }
    some(title) => title.char_count() > portal.title_limit
      and loss == TitleLoss { too_long: preferred }
    none => loss == TitleLoss { untranslated: preferred }
  }
}

// Whether `dropped` is just what follows the sentences that the edition has.
spec fn is_the_rest(dropped: [Sentence], listed: Edition, villa: Facts) -> Bool {
  kept = villa.description.size - dropped.size
  kept >= 0
    and dropped == villa.description[kept..]
    and if listed.description is none { kept == 0 } else { listed.has_sentences(villa, kept) }
}

spec fn is_true_of_bed(loss: BedLoss, villa: Facts, portal: Profile) -> Bool {
  0 < loss.count
    and loss.count == villa.beds.count(bed => bed == loss.bed)
    and match loss.listed_as {
      some(code) => any category in portal.beds {
        category.code == code and beds.is_most_specific(category, loss.bed, portal.beds)
      }
      none => every category in portal.beds { not beds.is_true_of(category.means, loss.bed) }
    }
}

spec fn is_true_of_feature(loss: FeatureLoss, portal: Profile) -> Bool {
  features.are_most_specific(loss.listed_as, [loss.feature], portal.features)
    and every quality: Word {
      loss.unstated.has(quality)
        == (loss.feature.qualities.has(quality) and not is_told(loss.feature, quality, portal))
    }
}
