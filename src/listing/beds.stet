// Maps a villa's beds to a portal's categories, and works out how many people they sleep.
import json { Json }
import ./words { Code }

pub table Bed     | sleeps: u8 {
  bed             | 1  // any permanent bed, of no stated size
  single          | 1
  double          | 2
  queen           | 2
  king            | 2
  bunk            | 2
  sofa_bed        | 1
  double_sofa_bed | 2
  cot             | 0
}

pub Bed is Json

// The kind that's one step broader. A sofa bed or a cot is never passed off as a bed.
table broader(kind: Bed) -> Bed? {
  :queen or :king             => :double
  :single or :double or :bunk => :bed
  :double_sofa_bed            => :sofa_bed
  :bed or :sofa_bed or :cot   => none
}

// Whether a guest who was promised `advertised` has it when they find `actual`.
pub spec fn is_true_of(advertised: Bed, actual: Bed) -> Bool {
  advertised == actual or match advertised {
    :bed => actual is not :sofa_bed | :double_sofa_bed | :cot
    :double => actual is :queen | :king
    :sofa_bed => actual is :double_sofa_bed
    else => false
  }
}

pub data Category is Json { code: Code, means: Bed }

pub type Categories = List<Category>
  where it.size <= Bed.all.size and are_distinct(it), "can't repeat a code or a kind of bed"

fn are_distinct(categories: [Category]) -> Bool {
  categories.all(one => {
    categories.count(other => other.code == one.code or other.means == one.means) == 1
  })
}

// What `actual` is advertised as, or none if the portal has no truthful category for it.
pub fn advertised_as(actual: Bed, categories: [Category]) -> Bed? {
  claim if result is some(kind) { is_true_of(kind, actual) and kind.sleeps <= actual.sleeps }
  claim if result is some(kind) { categories.any(category => category.means == kind) }
  claim every category in categories {
    if is_true_of(category.means, actual) {
      result is some(kind) and is_true_of(category.means, kind)
    }
  }

  var kind = actual
  while not categories.any(category => category.means == kind) { kind = try broader(kind) }
  kind
}

pub data Line is Json { code: Code, count: Int }

// Whether each line counts only beds that really are of its category.
pub spec fn are_truthful(lines: [Line], beds: [Bed], categories: [Category]) -> Bool {
  every line in lines {
    any category in categories {
      category.code == line.code
        and 1 <= line.count <= beds.count(bed => is_true_of(category.means, bed))
    }
  }
}

// Whether `category` is true of `bed`, and says at least as much as any of `categories` that is.
pub spec fn is_most_specific(category: Category, bed: Bed, categories: [Category]) -> Bool {
  is_true_of(category.means, bed) and every other in categories {
    if is_true_of(other.means, bed) { is_true_of(other.means, category.means) }
  }
}

// How many of `beds` have `category` as their most specific.
pub spec fn due_under(category: Category, beds: [Bed], categories: [Category]) -> Int {
  beds.count(bed => is_most_specific(category, bed, categories))
}

// How many beds a guest finds under `category`.
pub spec fn listed_under(category: Category, lines: [Line]) -> Int {
  lines.sum(line => if line.code == category.code { line.count } else { 0 })
}

// How many beds a guest finds that are of `kind`, or of a narrower one.
pub spec fn listed_as_kind(kind: Bed, lines: [Line], categories: [Category]) -> Int {
  categories.sum(category => Int(is_true_of(kind, category.means)) * listed_under(category, lines))
}

// Whether each category lists just the beds that it's the most specific for.
pub spec fn are_most_specific(lines: [Line], beds: [Bed], categories: [Category]) -> Bool {
  every category in categories {
    listed_under(category, lines) == due_under(category, beds, categories)
  }
}

// Whether a guest who adds up the lines finds no more places than there are, and no more beds of
// any kind. So one king can't be listed both as a double and as a bed.
pub spec fn add_up(lines: [Line], beds: [Bed], categories: [Category]) -> Bool {
  places = categories.sum(category => category.means.sleeps * listed_under(category, lines))
  places <= capacity(beds) and every kind: Bed {
    listed_as_kind(kind, lines, categories) <= beds.count(bed => is_true_of(kind, bed))
  }
}

// Each bed is counted under just one category.
pub fn lines_for(beds: [Bed], categories: Categories) -> List<Line> {
  claim are_truthful(result, beds, categories)
  claim are_most_specific(result, beds, categories)
  claim add_up(result, beds, categories) by { most_specific_lines_add_up(result, beds, categories) }

  var lines = List<Line>()
  for done, category in categories {
    invariant are_truthful(lines, beds, categories)
    invariant every at, other in categories {
      listed_under(other, lines) == if at < done { due_under(other, beds, categories) } else { 0 }
    }

    proof no_two_categories_match(categories)
    count = beds.count(bed => advertised_as(bed, categories) == category.means)
    if count > 0 { lines.push(Line { code: category.code, count }) }
  }

  lines
}

pub spec fn capacity(beds: [Bed]) -> Int { beds.sum(bed => bed.sleeps) }

// `max_guests` is the most that the owner or the licence allows.
pub fn sleeping_places(beds: [Bed], max_guests: Int?) -> Int {
  claim result <= capacity(beds)
  claim if max_guests is some(most) { result <= most }
  claim result == capacity(beds) or result == max_guests

  places = beds.sum(bed => Int(bed.sleeps))
  if max_guests is some(most) { min(places, most) } else { places }
}

proof fn no_two_categories_match(categories: Categories) {
  claim every i, one in categories {
    every j, other in categories {
      if one.code == other.code or one.means == other.means { i == j }
    }
  }
}

proof fn most_specific_lines_add_up(lines: [Line], beds: [Bed], categories: Categories) {
  require are_most_specific(lines, beds, categories)
  claim add_up(lines, beds, categories)

  no_bed_counts_twice(beds, categories, bed => bed.sleeps)
  prove every kind: Bed {
    listed_as_kind(kind, lines, categories) <= beds.count(bed => is_true_of(kind, bed))
  } by {
    no_bed_counts_twice(beds, categories, bed => Int(is_true_of(kind, bed)))
  }
}

// This holds for any measure of a bed's worth by which a broader kind is worth no more.
proof fn no_bed_counts_twice(beds: [Bed], categories: Categories, worth: fn(Bed) -> Int) {
  require every bed: Bed {
    worth(bed) >= 0 and every kind: Bed {
      if is_true_of(kind, bed) { worth(kind) <= worth(bed) }
    }
  }

  claim worth_due(categories.size, beds, categories, worth) <= beds.sum(worth)

  if beds.last() is some(last) {
    rest = beds[..beds.size - 1]
    no_bed_counts_twice(rest, categories, worth)
    no_two_categories_match(categories)
    prove every n in 0..=categories.size {
      is_counted = categories[..n].any(category => is_most_specific(category, last, categories))
      worth_due(n, beds, categories, worth)
        <= worth_due(n, rest, categories, worth) + Int(is_counted) * worth(last)
    }
  }
}

// The worth of what's due under the first `n` categories.
spec fn worth_due(n: Int, beds: [Bed], categories: [Category], worth: fn(Bed) -> Int) -> Int {
  require 0 <= n <= categories.size

  categories[..n].sum(category => worth(category.means) * due_under(category, beds, categories))
}
