// States the distance to the beach on a portal's scale. It's only ever rounded up.
import json { Json }
import ./words { Code }

pub type Metres = Int where 0 <= it <= 1_000_000
pub type UnitMetres = Int where 1 <= it <= 1_000_000

// A portal counts whole units, such as kilometres or minutes on foot, or else it has bands.
pub type Scale = units(Unit) | bands(Bands)
pub Scale is Json { tag = :member("type") }

pub data Unit { unit: Code, metres: UnitMetres }
pub data Bands { bands: BandList }
pub data Band { code: Code, up_to_metres: Metres }
pub type BandList = List<Band> where 1 <= it.size <= 20, "must have 1 to 20 bands"

// `code` is a band, or else the unit that `count` is in. Either way, a guest who reads it expects
// the beach to be no farther than `within_metres`.
pub data Distance is Json { code: Code, count: Int? = none, within_metres: Int }

// Whether `distance` is on the scale, and puts the beach no nearer than it is.
pub spec fn is_truthful(distance: Distance, metres: Metres, scale: Scale) -> Bool {
  metres <= distance.within_metres and match scale {
    :units(unit) => distance.code == unit.unit
      and distance.count is some(count)
      and distance.within_metres == count * unit.metres
    :bands(list) => distance.count is none and any band in list.bands {
      band.code == distance.code and band.up_to_metres == distance.within_metres
    }
  }
}

// Whether each of the scale's codes stands for just one distance. This isn't part of the type,
// since definitions that were saved without it have to stay readable.
pub fn Scale.is_unambiguous(self) -> Bool {
  :bands(list) = self else return true
  list.bands.all(one => {
    list.bands.all(other => other.code != one.code or other.up_to_metres == one.up_to_metres)
  })
}

// A villa never gets the code of a band that it's beyond.
pub proof fn no_code_is_too_near(scale: Scale, metres: Metres) {
  require scale.is_unambiguous()
  claim if scale is :bands(list) and distance_on(scale, metres) is some(distance) {
    every band in list.bands {
      if band.code == distance.code { metres <= band.up_to_metres }
    }
  }
}

// Whether nothing nearer than `stated` would be true, and it's only none if nothing at all would
// be.
pub spec fn is_nearest(stated: Distance?, metres: Metres, scale: Scale) -> Bool {
  match scale {
    :units(unit) => stated is some(distance) and distance.within_metres - unit.metres < metres
    :bands(list) => every band in list.bands {
      if metres <= band.up_to_metres {
        stated is some(distance) and distance.within_metres <= band.up_to_metres
      }
    }
  }
}

// Returns none if the beach is beyond every band.
pub fn distance_on(scale: Scale, metres: Metres) -> Distance? {
  claim if result is some(distance) { is_truthful(distance, metres, scale) }
  claim is_nearest(result, metres, scale)

  match scale {
    :units(unit) => {
      count = metres.ceil_div(unit.metres)
      Distance { code: unit.unit, count, within_metres: count * unit.metres }
    }
    :bands(list) => {
      far_enough = list.bands.filter(band => metres <= band.up_to_metres)
      nearest = try far_enough.min_by(band => band.up_to_metres)
      Distance { code: nearest.code, within_metres: nearest.up_to_metres }
    }
  }
}
