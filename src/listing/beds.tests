// A portal whose codes are the kinds' own names.
fn offering(kinds: [Bed]) -> List<Category> {
  kinds.map(means => Category { code: means.name, means })
}

test "a bed gets the narrowest category that's true of it" {
  expect advertised_as(:king, offering([:bed, :double, :king])) == :king
  expect advertised_as(:king, offering([:bed, :double, :queen])) == :double
  expect advertised_as(:king, offering([:bed, :single])) == :bed
  expect advertised_as(:double, offering([:queen, :king])) is none
}

test "a sofa bed or a cot is never passed off as a bed" {
  expect advertised_as(each(:sofa_bed, :double_sofa_bed, :cot), offering([:bed, :double])) is none
}

test "beds that share a category are added up" {
  lines = lines_for([:king, :queen, :single, :cot], offering([:double, :bunk, :bed]))
  expect lines == [Line { code: "double", count: 2 }, Line { code: "bed", count: 1 }]
}

test "a guest who adds up the lines finds no more beds or places than there are" (
  beds: List<Bed>,
  offered: List<Bed>,
) {
  lines = lines_for(beds, offering(Bed.all.filter(kind => offered.has(kind))))
  places = lines.sum(line => line.count * (Bed.from_name(line.code)?.sleeps else panic("a name")))
  expect lines.sum(line => line.count) <= beds.size
  expect places <= beds.sum(bed => Int(bed.sleeps))
}

test "sleeping places are limited by the beds and by the most guests allowed" {
  expect sleeping_places([:king, :bunk, :single, :cot], none) == 5
  expect sleeping_places([:king, :bunk, :single, :cot], 8) == 5
  expect sleeping_places([:king, :bunk, :single, :cot], 4) == 4
  expect sleeping_places([:bed, :double, :queen, :sofa_bed, :double_sofa_bed], none) == 8
  expect sleeping_places([], 4) == 0
}

test "a portal can't repeat a code or a kind of bed" {
  expect are_distinct(offering(Bed.all))
  expect not are_distinct(offering([:king]) + [Category { code: "king", means: :double }])
  expect not are_distinct(offering([:king]) + [Category { code: "XL", means: :king }])
}
