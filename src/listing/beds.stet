// Maps a villa's beds to a portal's categories, and works out how many people they sleep.
import json { Json }
import ./words { Code }

pub table Bed     | sleeps: u8 {
  bed             | 1  // any permanent bed, of no stated size
  single          | 1
  double          | 2
  queen           | 2
  king            | 2
  bunk            | 2
  sofa_bed        | 1
  double_sofa_bed | 2
  cot             | 0
}

pub Bed is Json

// The kind that's one step broader. A sofa bed or a cot is never passed off as a bed.
table broader(kind: Bed) -> Bed? {
  :queen or :king             => :double
  :single or :double or :bunk => :bed
  :double_sofa_bed            => :sofa_bed
  :bed or :sofa_bed or :cot   => none
}

// Whether a guest who was promised `advertised` has it when they find `actual`.
pub spec fn is_true_of(advertised: Bed, actual: Bed) -> Bool {
  advertised == actual or match advertised {
    :bed => actual is not :sofa_bed | :double_sofa_bed | :cot
    :double => actual is :queen | :king
    :sofa_bed => actual is :double_sofa_bed
    else => false
  }
}

pub data Category is Json { code: Code, means: Bed }

pub type Categories = List<Category>
  where it.size <= Bed.all.size and are_distinct(it), "can't repeat a code or a kind of bed"

fn are_distinct(categories: [Category]) -> Bool {
  categories.all(one => {
    categories.count(other => other.code == one.code or other.means == one.means) == 1
  })
}

// What `actual` is advertised as, or none if the portal has no truthful category for it.
pub fn advertised_as(actual: Bed, categories: [Category]) -> Bed? {
  claim if result is some(kind) { is_true_of(kind, actual) and kind.sleeps <= actual.sleeps }
  claim if result is some(kind) { categories.any(category => category.means == kind) }
  claim every category in categories {
    if is_true_of(category.means, actual) {
      result is some(kind) and is_true_of(category.means, kind)
    }
  }

  var kind = actual
  while not categories.any(category => category.means == kind) { kind = try broader(kind) }
  kind
}

pub data Line is Json { code: Code, count: Int }

// Whether each line counts only beds that really are of its category.
pub spec fn are_truthful(lines: [Line], beds: [Bed], categories: [Category]) -> Bool {
  every line in lines {
    any category in categories {
      category.code == line.code
        and 1 <= line.count <= beds.count(bed => is_true_of(category.means, bed))
    }
  }
}

// Each bed is counted under just one category.
pub fn lines_for(beds: [Bed], categories: [Category]) -> List<Line> {
  claim are_truthful(result, beds, categories)

  categories.filter_map(category => {
    count = beds.count(bed => advertised_as(bed, categories) == category.means)
    if count > 0 { Line { code: category.code, count } } else { none }
  })
}

pub spec fn capacity(beds: [Bed]) -> Int { beds.sum(bed => bed.sleeps) }

// `max_guests` is the most that the owner or the licence allows.
pub fn sleeping_places(beds: [Bed], max_guests: Int?) -> Int {
  claim result <= capacity(beds)
  claim if max_guests is some(most) { result <= most }
  claim result == capacity(beds) or result == max_guests

  places = beds.sum(bed => Int(bed.sleeps))
  if max_guests is some(most) { min(places, most) } else { places }
}
