// Finds text that shows a guest nothing, or that disturbs the lines around it.
//
// This isn't part of the types, since records that were saved without it have to stay readable.
import unicode
import ./facts { Facts }
import ./profile { Profile }
import ./words { is_letter_or_number }

// The path of the first text that breaks the rule, such as "titles[1]", or none if none does.
pub fn flaw_in_draft(draft: Facts) -> Text? {
  if draft.titles.find_where(title => not is_legible(title)) is some(at) { return "titles[{at}]" }
  if not is_legible(draft.town) { return "town" }
  if draft.licence is some(licence) and not is_legible(licence) { return "licence" }
  if draft.description.find_where(sentence => not is_legible(sentence)) is some(at) {
    return "description[{at}]"
  }

  if draft.notices.find_where(notice => not is_legible(notice)) is some(at) {
    return "notices[{at}]"
  }

  // An entry's own text has to be one of those above.
  for at, entry in draft.translations {
    for language, translated in entry.into {
      if not is_legible(translated) { return "translations[{at}].into.{language}" }
    }
  }

  none
}

// The same for a portal's codes. They need no letter or number, since a portal may use a symbol.
pub fn flaw_in_profile(profile: Profile) -> Text? {
  if profile.features.find_where(category => has_control(category.code)) is some(at) {
    return "features[{at}].code"
  }

  if profile.beds.find_where(category => has_control(category.code)) is some(at) {
    return "beds[{at}].code"
  }

  match try profile.beach {
    :units(unit) => if has_control(unit.unit) { "beach.unit" } else { none }
    :bands(list) => "beach.bands[{try list.bands.find_where(band => has_control(band.code))}].code"
  }
}

fn is_legible(text: Str) -> Bool {
  text.chars.any(c => is_letter_or_number(c)) and not has_control(text)
}

// Besides the control characters, these are the ones that break a line or set its direction.
fn has_control(text: Str) -> Bool {
  text.chars.any(c => {
    unicode.category(c) is :control or c is '\u{2028}'..='\u{202e}' | '\u{2066}'..='\u{2069}'
  })
}
