// How a portal describes villas: its languages, categories, required fields, length limits and
// banned words.
import json { Json }
import ./bans { BannedWords }
import ./beach
import ./beds
import ./features
import ./words { Language }

// A portal's limits count characters (Unicode code points), and not bytes.
pub type LengthLimit = Int where 1 <= it <= 100_000

pub type Field =
  | title
  | town
  | description
  | notices
  | licence
  | bedrooms
  | bathrooms
  | sleeps
  | beds
  | features
  | beach

pub Field is Json

pub type Fields = List<Field> where it.size <= Field.all.size, "has too many fields"

pub type Languages = List<Language>
  where it.size <= 5 and it.all(language => it.count(other => other == language) == 1),
    "can have up to five different languages"

pub data Profile is Json {
  title_limit: LengthLimit,
  description_limit: LengthLimit,
  required: Fields = [],
  features: features.Categories = [],
  beds: beds.Categories = [],
  beach: beach.Scale? = none,
  languages: Languages = [],  // the best first
  banned_words: BannedWords = [],
}
