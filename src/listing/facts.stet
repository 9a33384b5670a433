// The one detailed record of a villa, which an agent drafts and its owner confirms.
import json { Json }
import ./beach { Metres }
import ./beds { Bed }
import ./features { Feature }
import ./words { Code, Language, Sentence, Title }

pub type Titles = List<Title> where 1 <= it.size <= 10, "must have 1 to 10 titles"
pub type Sentences = List<Sentence> where it.size <= 200, "can have up to 200 sentences"
pub type Beds = List<Bed> where it.size <= 100, "can have up to 100 beds"
pub type Features = List<Feature> where it.size <= 100, "can have up to 100 features"
pub type Rooms = Int where 0 <= it <= 100
pub type Guests = Int where 1 <= it <= 200
pub type Translated = Text where not it.is_empty(), "can't be empty"

// `text` is one of the villa's titles, sentences or notices. translations.stet has the rules.
pub data Translation { text: Text, into: Map<Language, Translated> }

pub data Facts is Json {
  titles: Titles,  // in order of preference
  town: Title,
  licence: Code? = none,  // the tourist registration number
  bedrooms: Rooms? = none,
  bathrooms: Rooms? = none,
  beds: Beds = [],
  max_guests: Guests? = none,
  features: Features = [],
  beach_metres: Metres? = none,
  description: Sentences = [],  // the most important first
  notices: Sentences = [],      // mandatory
  language: Language? = none,   // of the titles, the description and the notices
  translations: List<Translation> = [],
}
