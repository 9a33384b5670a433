// A villa as one portal shows it.
import json { Json }
import ./beach
import ./beds
import ./facts { Facts }
import ./features
import ./profile { Profile }
import ./wording
import ./words { Code }

// Add one to this whenever the same facts and portal may get another edition than before, or other
// gaps. The server then reissues every edition as it starts, so that the portals hear of it.
// version.tests fails if you forget.
pub const version = 2

// Only this module can build or edit one, so every edition that's sent comes from `edition_for`. A
// field is none if there's nothing truthful to put in it.
pub type Edition {
  pub readonly title: Text?,
  pub readonly town: Text,
  pub readonly description: Text?,
  pub readonly licence: Text?,
  pub readonly bedrooms: Int?,
  pub readonly bathrooms: Int?,
  pub readonly sleeps: Int,
  pub readonly beds: List<beds.Line>,
  pub readonly features: List<Code>,
  pub readonly beach: beach.Distance?,
}

pub Edition is Json

pub fn edition_for(villa: Facts, portal: Profile) -> Edition {
  // It overstates nothing, and is within the portal's limits.
  claim features.are_truthful(result.features, villa.features, portal.features)
  claim beds.are_truthful(result.beds, villa.beds, portal.beds)
  claim beds.add_up(result.beds, villa.beds, portal.beds)
  claim result.sleeps <= beds.capacity(villa.beds)
  claim if villa.max_guests is some(most) { result.sleeps <= most }
  claim if result.beach is some(distance) {
    villa.beach_metres is some(metres)
      and portal.beach is some(scale)
      and beach.is_truthful(distance, metres, scale)
  }

  claim if result.title is some(title) {
    villa.titles.any(given => given == title) and title.char_count() <= portal.title_limit
  }

  claim if result.description is some(text) {
    wording.is_faithful(text, villa.description, villa.notices)
      and text.char_count() <= portal.description_limit
  }

  // It says all that the portal has words and room for.
  claim features.are_most_specific(result.features, villa.features, portal.features)
  claim every code in result.features { result.features.count_of(code) == 1 }
  claim every feature in villa.features {
    features.is_covered(feature, result.features, portal.features)
  }

  claim beds.are_most_specific(result.beds, villa.beds, portal.beds)
  claim result.sleeps == beds.capacity(villa.beds) or result.sleeps == villa.max_guests
  claim if villa.beach_metres is some(metres) and portal.beach is some(scale) {
    beach.is_nearest(result.beach, metres, scale)
  }

  claim wording.is_first_within(result.title, villa.titles, portal.title_limit)
  claim match result.description {
    some(text) =>
      wording.is_fullest(text, villa.description, villa.notices, portal.description_limit)
    none => villa.notices.join(" ").char_count() > portal.description_limit
  }

  claim result.town == villa.town and result.licence == villa.licence
  claim result.bedrooms == villa.bedrooms and result.bathrooms == villa.bathrooms

  Edition {
    title: wording.first_title_within(villa.titles, portal.title_limit),
    town: villa.town,
    description: wording.description_within(
      villa.description, villa.notices, portal.description_limit,
    ),
    licence: villa.licence,
    bedrooms: villa.bedrooms,
    bathrooms: villa.bathrooms,
    sleeps: beds.sleeping_places(villa.beds, villa.max_guests),
    beds: beds.lines_for(villa.beds, portal.beds),
    features: features.codes_for(villa.features, portal.features),
    beach: beach_distance(villa, portal),
  }
}

pub fn beach_distance(villa: Facts, portal: Profile) -> beach.Distance? {
  beach.distance_on(try portal.beach, try villa.beach_metres)
}
