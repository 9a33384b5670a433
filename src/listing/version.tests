// Ties `edition.version` to what editions say, so that one can't change without its portal hearing.
import fnv
import json
import random { Rng }
import ./bans { BannedWord }
import ./beach
import ./beds { Bed }
import ./edition
import ./facts { Facts, Translated, Translation }
import ./features { Feature }
import ./gaps
import ./profile { Field, Profile }
import ./texts
import ./words { Code, Language, Sentence, Title, Word }

// Each set of cases adds to the one before: languages, and then banned words.
type Cases = plain | translated | banned

// What each version makes of each set. Only ever add to this, and never edit a line: a new
// fingerprint needs a new version. That goes for new cases too, since a needless reissue is
// harmless.
const fingerprints: List<(Int, List<u64>)> = [
  (2, [12858140176569768159, 785076269840081436, 5605432252042041593]),
  (3, [4258323387843575647, 1660958548161678336, 179679593311227641]),
]

test "raise edition.version whenever editions or their gaps change" {
  set_time_limit(120s)
  found = Cases.all.map(cases => fingerprint(cases))
  (latest, recorded) = fingerprints.last() else panic("there's a first version")
  if latest != edition.version or recorded != found {
    next = latest + 1
    panic("raise edition.version to {next}, and add ({next}, {found}) to `fingerprints`")
  }

  expect every at in 1..fingerprints.size { fingerprints[at - 1].0 < fingerprints[at].0 }
}

// A seed gives the same numbers on every machine, and in later releases of Stet.
fn fingerprint(cases: Cases) -> u64 {
  var rng = random.new(1), said = ""
  for number in 0..2_000 {
    // Most cases are small, so that they often land just on a limit.
    size = if number % 50 == 0 { 100 } else { 4 }
    var villa = some_villa(edit rng, size), portal = some_portal(edit rng, size)
    if cases is not :plain {
      translate(edit villa, edit rng, size)
      portal.languages = rng.sample(languages, rng.between(0, languages.size))
    }

    if cases is :banned {
      portal.banned_words = rng.sample(bannable, rng.between(1, 3))
    }

    said += json.encode(edition.edition_for(villa, portal))
      + json.encode(gaps.gaps_in(villa, portal))
  }

  fnv.hash_64(said)
}

const languages: List<Language> = ["es", "de", "en", "fr"]

// `some_text` often makes these, in another case or with the accent apart.
const bannable: List<BannedWord> = ["X", "xa", "xb", "xÑ", "x海", "xe", "xé", "xı", "1", "a"]

fn translate(edit villa: Facts, edit rng: Rng, size: Int) {
  if rng.chance(0.1) { return }
  villa.language = languages[0]
  villa.translations = texts.unavailable_in(villa, languages[1]).map(text => Translation {
    text,
    into: Map.of(
      languages[1..].filter(_ => rng.below(size) > 0),
      language => (language, Translated(some_text(edit rng, size) + ".")),
    ),
  })
}

fn some_villa(edit rng: Rng, size: Int) -> Facts {
  Facts {
    titles: List.filled_by(rng.between(1, 10), _ => Title(some_text(edit rng, size))),
    town: Title(some_text(edit rng, size)),
    licence: if rng.chance(0.7) { Code(some_text(edit rng, 4)) } else { none },
    bedrooms: if rng.chance(0.7) { rng.between(0, size) } else { none },
    bathrooms: if rng.chance(0.7) { rng.between(0, size) } else { none },
    beds: List.filled_by(rng.between(0, size), _ => Bed.all[rng.below(Bed.all.size)]),
    max_guests: if rng.chance(0.5) { rng.between(1, 2 * size) } else { none },
    features: List.filled_by(rng.between(0, size), _ => some_feature(edit rng)),
    beach_metres: if rng.chance(0.8) { rng.below(size * size * size) } else { none },
    description: some_sentences(edit rng, size),
    notices: some_sentences(edit rng, size / 2),
  }
}

fn some_portal(edit rng: Rng, size: Int) -> Profile {
  var categories = List<features.Category>()
  for _ in 0..rng.between(0, 2 * size) {
    means = some_feature(edit rng)
    if categories.any(other => other.means.is_a(means) and means.is_a(other.means)) { continue }
    categories.push(features.Category { code: Code("F{rng.below(6)}"), means })
  }

  Profile {
    title_limit: rng.between(1, size + 2),
    description_limit: rng.between(1, 2 * size * size),
    required: rng.sample(Field.all, rng.between(0, Field.all.size)),
    features: categories,
    beds: rng.sample(Bed.all, rng.between(0, Bed.all.size))
      .map(means => beds.Category { code: Code(means.name.upper_ascii()), means }),
    beach: some_scale(edit rng, size),
  }
}

// It has letters of both cases and of several sizes in UTF-8, a space, a combining accent and an
// invisible character.
fn some_text(edit rng: Rng, size: Int) -> Text {
  pieces = ["a", "B", "ñ", "海", "🌊", "e\u{301}", " 1", "İ", "\u{ad}"]
  "x" + List.filled_by(rng.below(size), _ => pieces[rng.below(pieces.size)]).join("")
}

fn some_sentences(edit rng: Rng, most: Int) -> List<Sentence> {
  List.filled_by(rng.between(0, most), _ => {
    Sentence(some_text(edit rng, most) + [".", "!", "?", "…", ".»"][rng.below(5)])
  })
}

fn some_feature(edit rng: Rng) -> Feature {
  kinds: List<Word> = ["pool", "pool", "sauna"]
  qualities: List<Word> = ["private", "heated", "indoor"]
  Feature { kind: kinds[rng.below(3)], qualities: rng.sample(qualities, rng.between(0, 3)) }
}

fn some_scale(edit rng: Rng, size: Int) -> beach.Scale? {
  match rng.below(3) {
    0 => none
    1 => :units(beach.Unit { unit: "min", metres: rng.between(1, size * size) })
    else => :bands(beach.Bands {
      bands: List.filled_by(rng.between(1, 4), at => {
        beach.Band { code: Code("B{at}"), up_to_metres: rng.below(size * size * size) }
      }),
    })
  }
}
