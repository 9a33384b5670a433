// How a portal describes villas: its categories, required fields and length limits.
import json { Json }
import ./beach
import ./beds
import ./features

// A portal's limits count characters (Unicode code points), and not bytes.
pub type LengthLimit = Int where 1 <= it <= 100_000

// The fields of an edition that a villa may have nothing for.
pub type Field = description | licence | bedrooms | bathrooms | sleeps | beds | features | beach

pub data Profile is Json {
  title_limit: LengthLimit,
  description_limit: LengthLimit,
  required: List<Field> = [],
  features: features.Categories = [],
  beds: beds.Categories = [],
  beach: beach.Scale? = none,
}
