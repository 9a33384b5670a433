// Maps a villa's features to a portal's categories.
import json { Json }
import ./words { Code, Word }

// A kind of thing, narrowed by each of its qualities. So a private, heated pool is a private pool,
// a heated pool and a pool.
pub data Feature is Json { kind: Word, qualities: Qualities = [] }

pub type Qualities = List<Word> where it.size <= 5, "can have up to 5 words"

// One of a portal's categories, and what a villa has to have to be in it. A code that covers
// several things, such as WELLNESS for a sauna or a hot tub, has a Category for each.
pub data Category is Json { code: Code, means: Feature }

pub type Categories = List<Category>
  where it.size <= 300 and has_distinct_meanings(it),
    "can have up to 300 categories, and no two that mean the same"

fn has_distinct_meanings(categories: [Category]) -> Bool {
  for at, one in categories {
    if categories[..at].any(other => one.means.is_a(other.means) and other.means.is_a(one.means)) {
      return false
    }
  }

  true
}

// Whether anyone who has `actual` may truthfully say that they have `advertised`.
pub spec fn is_true_of(advertised: Feature, actual: Feature) -> Bool {
  advertised.kind == actual.kind
    and every quality in advertised.qualities { actual.qualities.has(quality) }
}

pub fn Feature.is_a(self, broader: Feature) -> Bool {
  claim result == is_true_of(broader, self)

  @kind == broader.kind and broader.qualities.all(quality => @qualities.has(quality))
}

// Whether a guest who reads `code` knows that there's `told`, whichever of its meanings they take.
pub spec fn tells(code: Code, told: Feature, categories: [Category]) -> Bool {
  every meaning in categories {
    if meaning.code == code { is_true_of(told, meaning.means) }
  }
}

// The narrowest feature that both of them are, or none if they're of different kinds.
fn in_common(one: Feature, other: Feature) -> Feature? {
  claim every told: Feature {
    (result is some(common) and is_true_of(told, common))
      == (is_true_of(told, one) and is_true_of(told, other))
  }

  if one.kind != other.kind { return none }
  Feature { kind: one.kind, qualities: one.qualities.filter(word => other.qualities.has(word)) }
}

// What each code's meanings have in common, which is all that it tells a guest.
type Gists = Map<Text, Feature?>

spec fn are_gists_of(gists: Gists, categories: [Category]) -> Bool {
  every code: Code {
    match gists.get(code) {
      none => every category in categories { category.code != code }
      some(gist) => every told: Feature {
        (gist is some(common) and is_true_of(told, common)) == tells(code, told, categories)
      }
    }
  }
}

fn gists_of(categories: [Category]) -> Gists {
  claim are_gists_of(result, categories)

  var gists = Gists()
  for category in categories {
    gists[category.code] = match gists.get(category.code) {
      none => some(category.means)
      some(none) => none
      some(some(so_far)) => in_common(so_far, category.means)
    }
  }

  gists
}

// Whether `other` is narrower than `category`, and its code tells a guest as much. So a code that
// may mean either a private pool or a sauna doesn't take the place of the one for a pool.
spec fn displaces(other: Category, category: Category, categories: [Category]) -> Bool {
  tells(other.code, category.means, categories) and not is_true_of(other.means, category.means)
}

fn Category.takes_place_of(self, category: Category, gists: Gists) -> Bool {
  gists.get(@code) is some(some(gist))
    and gist.is_a(category.means)
    and not category.means.is_a(@means)
}

// Whether `category` is true of `feature`, and none of `categories` that displaces it is.
pub spec fn is_most_specific(category: Category, feature: Feature, categories: [Category]) -> Bool {
  is_true_of(category.means, feature) and every other in categories {
    if is_true_of(other.means, feature) { not displaces(other, category, categories) }
  }
}

// There can be several, as when a portal has "private pool" and "heated pool" but nothing for both.
fn most_specific(feature: Feature, categories: [Category], gists: Gists) -> List<Category> {
  proved require are_gists_of(gists, categories)
  claim every chosen in result {
    categories.has(chosen) and is_most_specific(chosen, feature, categories)
  }

  claim every category in categories {
    if is_most_specific(category, feature, categories) { result.has(category) }
  }

  prove every other in categories {
    every one in categories {
      other.takes_place_of(one, gists) == displaces(other, one, categories)
    }
  }

  truthful = categories.filter(category => feature.is_a(category.means))
  truthful.filter(one => not truthful.any(other => other.takes_place_of(one, gists)))
}

// Whether each of `codes` is a category that one of `features` really belongs to.
pub spec fn are_truthful(codes: [Code], features: [Feature], categories: [Category]) -> Bool {
  every code in codes {
    any category in categories {
      category.code == code and any feature in features { is_true_of(category.means, feature) }
    }
  }
}

// Whether `codes` has the most specific categories of each feature, and no others.
pub spec fn are_most_specific(codes: [Code], features: [Feature], categories: [Category]) -> Bool {
  has_all = every feature in features {
    every category in categories {
      if is_most_specific(category, feature, categories) { codes.has(category.code) }
    }
  }

  has_all and every code in codes {
    any feature in features {
      any category in categories {
        category.code == code and is_most_specific(category, feature, categories)
      }
    }
  }
}

// Whether each category that `feature` belongs to is listed, or else a code of its own that tells a
// guest as much is. So a pool is never left out of a portal that has a category for it.
pub spec fn is_covered(feature: Feature, codes: [Code], categories: [Category]) -> Bool {
  every wanted in categories {
    if is_true_of(wanted.means, feature) {
      any listed in categories {
        codes.has(listed.code)
          and is_true_of(listed.means, feature)
          and (listed.code == wanted.code or tells(listed.code, wanted.means, categories))
      }
    }
  }
}

// The codes to advertise.
pub fn codes_for(features: [Feature], categories: [Category]) -> List<Code> {
  claim are_truthful(result, features, categories)
  claim are_most_specific(result, features, categories)
  claim every code in result { result.count_of(code) == 1 }
  claim every feature in features { is_covered(feature, result, categories) } by {
    narrowing_ends(feature, categories)
  }

  gists = gists_of(categories)
  var codes = List<Code>()
  for feature in features {
    for category in most_specific(feature, categories, gists) { codes.push_unique(category.code) }
  }

  codes
}

pub fn has_any_code(features: [Feature], categories: [Category]) -> Bool {
  claim result == not codes_for(features, categories).is_empty()

  features.any(feature => categories.any(category => feature.is_a(category.means)))
}

// Narrowing a true category ends at one that's most specific.
proof fn narrowing_ends(feature: Feature, categories: [Category]) {
  claim every wanted in categories {
    if is_true_of(wanted.means, feature) {
      any best in categories {
        is_most_specific(best, feature, categories)
          and (best == wanted or tells(best.code, wanted.means, categories))
      }
    }
  } by {
    narrowing_ends_within(categories.size, wanted, feature, categories)
  }
}

// The same, where only the first `n` categories have to be beaten.
proof fn narrowing_ends_within(n: Int, wanted: Category, feature: Feature, categories: [Category]) {
  require 0 <= n <= categories.size, categories.has(wanted)
  claim if is_true_of(wanted.means, feature) {
    any best in categories {
      is_true_of(best.means, feature)
        and (best == wanted or tells(best.code, wanted.means, categories))
        and every other in categories[..n] {
          if is_true_of(other.means, feature) { not displaces(other, best, categories) }
        }
    }
  }

  if n > 0 { narrowing_ends_within(n - 1, wanted, feature, categories) }
}
