// Maps a villa's features to a portal's categories.
import json { Json }
import ./words { Code, Word }

// A kind of thing, narrowed by each of its qualities. So a private, heated pool is a private pool,
// a heated pool and a pool.
pub data Feature is Json { kind: Word, qualities: Qualities = [] }

pub type Qualities = List<Word> where it.size <= 5, "can have up to 5 words"

// One of a portal's categories, and what a villa has to have to be in it. A code that covers
// several things, such as WELLNESS for a sauna or a hot tub, has a Category for each.
pub data Category is Json { code: Code, means: Feature }

pub type Categories = List<Category>
  where it.size <= 300 and has_distinct_meanings(it),
    "can have up to 300 categories, and no two that mean the same"

fn has_distinct_meanings(categories: [Category]) -> Bool {
  for at, one in categories {
    if categories[..at].any(other => one.means.is_a(other.means) and other.means.is_a(one.means)) {
      return false
    }
  }

  true
}

// Whether anyone who has `actual` may truthfully say that they have `advertised`.
pub spec fn is_true_of(advertised: Feature, actual: Feature) -> Bool {
  advertised.kind == actual.kind
    and every quality in advertised.qualities { actual.qualities.has(quality) }
}

pub fn Feature.is_a(self, broader: Feature) -> Bool {
  claim result == is_true_of(broader, self)

  @kind == broader.kind and broader.qualities.all(quality => @qualities.has(quality))
}

fn Feature.is_narrower_than(self, other: Feature) -> Bool { @is_a(other) and not other.is_a(self) }

// Whether `category` is true of `feature`, and none of `categories` that says more is.
pub spec fn is_most_specific(category: Category, feature: Feature, categories: [Category]) -> Bool {
  is_true_of(category.means, feature) and every other in categories {
    if is_true_of(other.means, feature) and is_true_of(category.means, other.means) {
      is_true_of(other.means, category.means)
    }
  }
}

// There can be several, as when a portal has "private pool" and "heated pool" but nothing for both.
pub fn most_specific(feature: Feature, categories: [Category]) -> List<Category> {
  claim every chosen in result {
    categories.has(chosen) and is_most_specific(chosen, feature, categories)
  }

  claim every category in categories {
    if is_most_specific(category, feature, categories) { result.has(category) }
  }

  truthful = categories.filter(category => feature.is_a(category.means))
  truthful.filter(one => not truthful.any(other => other.means.is_narrower_than(one.means)))
}

// Whether each of `codes` is a category that one of `features` really belongs to.
pub spec fn are_truthful(codes: [Code], features: [Feature], categories: [Category]) -> Bool {
  every code in codes {
    any category in categories {
      category.code == code and any feature in features { is_true_of(category.means, feature) }
    }
  }
}

// Whether `codes` has the most specific categories of each feature, and no others.
pub spec fn are_most_specific(codes: [Code], features: [Feature], categories: [Category]) -> Bool {
  has_all = every feature in features {
    every category in categories {
      if is_most_specific(category, feature, categories) { codes.has(category.code) }
    }
  }

  has_all and every code in codes {
    any feature in features {
      any category in categories {
        category.code == code and is_most_specific(category, feature, categories)
      }
    }
  }
}

// Whether a guest who reads `code` knows that there's `told`, whichever of its meanings they take.
pub spec fn tells(code: Code, told: Feature, categories: [Category]) -> Bool {
  every meaning in categories {
    if meaning.code == code { is_true_of(told, meaning.means) }
  }
}

// Whether each category that `feature` belongs to is listed, or else a code of its own that tells a
// guest as much is. So a pool is never left out of a portal that has a category for it.
pub spec fn is_covered(feature: Feature, codes: [Code], categories: [Category]) -> Bool {
  every wanted in categories {
    if is_true_of(wanted.means, feature) {
      any listed in categories {
        codes.has(listed.code)
          and is_true_of(listed.means, feature)
          and (listed.code == wanted.code or tells(listed.code, wanted.means, categories))
      }
    }
  }
}

// The codes to advertise.
pub fn codes_for(features: [Feature], categories: [Category]) -> List<Code> {
  claim are_truthful(result, features, categories)
  claim are_most_specific(result, features, categories)
  claim every code in result { result.count_of(code) == 1 }
  claim every feature in features { is_covered(feature, result, categories) } by {
    narrowing_ends(feature, categories)
  }

  var codes = List<Code>()
  for feature in features {
    for category in most_specific(feature, categories) { codes.push_unique(category.code) }
  }

  codes
}

pub fn has_any_code(features: [Feature], categories: [Category]) -> Bool {
  claim result == not codes_for(features, categories).is_empty()

  features.any(feature => not most_specific(feature, categories).is_empty())
}

// Narrowing a true category ends at one that's most specific.
proof fn narrowing_ends(feature: Feature, categories: [Category]) {
  claim every wanted in categories {
    if is_true_of(wanted.means, feature) {
      any best in categories {
        is_most_specific(best, feature, categories) and is_true_of(wanted.means, best.means)
      }
    }
  } by {
    narrowing_ends_within(categories.size, wanted, feature, categories)
  }
}

// The same, where only the first `n` categories have to be beaten.
proof fn narrowing_ends_within(n: Int, wanted: Category, feature: Feature, categories: [Category]) {
  require 0 <= n <= categories.size, categories.has(wanted)
  claim if is_true_of(wanted.means, feature) {
    any best in categories {
      is_most_specific(best, feature, categories[..n]) and is_true_of(wanted.means, best.means)
    }
  }

  if n > 0 { narrowing_ends_within(n - 1, wanted, feature, categories) }
}
