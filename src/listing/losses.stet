// What a villa's edition leaves out, or says less exactly than its facts do. A loss doesn't stop a
// release.
import json { Json }
import ./beach
import ./beds { Bed }
import ./edition
import ./facts { Facts }
import ./features { Feature }
import ./profile { Profile }
import ./wording
import ./words { Code, Sentence, Word }

pub type Loss =
  | title(TitleLoss)
  | description(DescriptionLoss)
  | sleeps(SleepsLoss)
  | bed(BedLoss)
  | feature(FeatureLoss)
  | beach(BeachLoss)

pub Loss is Json { tag = :member("about") }

pub data TitleLoss { too_long: Text }
pub data DescriptionLoss { dropped: List<Sentence> }
pub data SleepsLoss { max_guests: Int, listed_as: Int }

// In these, `listed_as` is none or empty if the thing was left out altogether.
pub data BedLoss { bed: Bed, count: Int, listed_as: Code? }
pub data FeatureLoss { feature: Feature, listed_as: List<Code>, unstated: List<Word> }
pub data BeachLoss { metres: Int, listed_as: beach.Distance? }

pub fn losses_in(villa: Facts, portal: Profile) -> List<Loss> {
  var losses = List<Loss>()
  if title_loss(villa, portal) is some(loss) { losses.push(:title(loss)) }
  if description_loss(villa, portal) is some(loss) { losses.push(:description(loss)) }
  if sleeps_loss(villa) is some(loss) { losses.push(:sleeps(loss)) }
  for bed in Bed.all {
    if bed_loss(bed, villa, portal) is some(loss) { losses.push(:bed(loss)) }
  }

  for feature in villa.features {
    if feature_loss(feature, portal) is some(loss) { losses.push(:feature(loss)) }
  }

  if beach_loss(villa, portal) is some(loss) { losses.push(:beach(loss)) }
  losses
}

fn title_loss(villa: Facts, portal: Profile) -> TitleLoss? {
  preferred = villa.titles[0]
  if wording.first_title_within(villa.titles, portal.title_limit) == preferred { return none }
  TitleLoss { too_long: preferred }
}

fn description_loss(villa: Facts, portal: Profile) -> DescriptionLoss? {
  // If the notices don't fit, then none of the description is shown.
  kept = wording.sentences_within(villa.description, villa.notices, portal.description_limit) else 0
  if kept == villa.description.size { return none }
  DescriptionLoss { dropped: copy villa.description[kept..] }
}

fn sleeps_loss(villa: Facts) -> SleepsLoss? {
  max_guests = try villa.max_guests
  places = beds.sleeping_places(villa.beds, max_guests)
  if places == max_guests { return none }
  SleepsLoss { max_guests, listed_as: places }
}

fn bed_loss(bed: Bed, villa: Facts, portal: Profile) -> BedLoss? {
  count = villa.beds.count(other => other == bed)
  advertised = beds.advertised_as(bed, portal.beds)
  if count == 0 or advertised == bed { return none }
  category = portal.beds.first_where(offered => offered.means == advertised)
  BedLoss { bed, count, listed_as: category?.code }
}

fn feature_loss(feature: Feature, portal: Profile) -> FeatureLoss? {
  listed_as = features.codes_for([feature], portal.features)

  // A code that has several meanings only says what they all do.
  readings = listed_as.map(code => portal.features.filter(category => category.code == code))
  of_kind = readings.filter(meanings => meanings.all(one => one.means.kind == feature.kind))
  unstated = feature.qualities.filter(quality => {
    not of_kind.any(meanings => meanings.all(one => one.means.qualities.has(quality)))
  })

  if not of_kind.is_empty() and unstated.is_empty() { return none }
  FeatureLoss { feature, listed_as, unstated }
}

fn beach_loss(villa: Facts, portal: Profile) -> BeachLoss? {
  metres = try villa.beach_metres
  distance = edition.beach_distance(villa, portal)
  if distance?.within_metres == metres { return none }
  BeachLoss { metres, listed_as: distance }
}
