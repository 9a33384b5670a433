import json
import ./samples { casa_azul, plain_portal, rich_portal, spanish_villa }

fn is_forbidden(code: Int) -> Bool {
  code is 0..=0x1f | 0x7f..=0x9f | 0x2028 | 0x2029 | 0x202a..=0x202e | 0x2066..=0x2069
}

test "beside a letter, just the forbidden characters are refused" {
  for code in 0..=0x10ffff {
    c = Char.of(u32(code)) else continue
    expect is_legible("a{c}") == not is_forbidden(code)
  }
}

test "by itself, just a letter or a number is legible" {
  for code in 0..=0x10ffff {
    c = Char.of(u32(code)) else continue
    expect is_legible("{c}") == (unicode.category(c).label[0] is 'L' | 'N')
  }
}

// Each way to put a letter and U+2028 after one of the JSON's quotes. Only those that begin a free
// text can still be decoded.
fn spoiled(sample: Str) -> List<Text> {
  var texts = List<Text>()
  for at in 1..sample.size {
    if sample[at - 1] == '"' { texts.push("{sample[..at]}a\u{2028}{sample[at..]}") }
  }

  texts
}

// These find the fields by themselves, so they cover any that's added to the samples later.
test "every text of a draft is checked, and named" {
  drafts = spoiled(json.encode(casa_azul())).filter_map(text => {
    json.decode_strict<Facts>(text) catch _ { return none }
  })

  expect drafts.map(draft => flaw_in_draft(draft) else "unchecked") == [
    "titles[0]", "titles[1]", "town", "licence", "description[0]", "description[1]", "notices[0]",
  ]
}

test "every translation is checked, and named" {
  for at, entry in spanish_villa().translations {
    for language, translated in entry.into {
      for illegible in ["…", "a\u{2028}{translated}"] {
        var draft = spanish_villa()
        draft.translations[at].into[language] = illegible
        expect flaw_in_draft(draft) == "translations[{at}].into.{language}"
      }
    }
  }
}

fn flaws_in_spoiled(sample: Profile) -> List<Text> {
  spoiled(json.encode(sample)).filter_map(text => {
    profile = json.decode_strict<Profile>(text) catch _ { return none }
    flaw_in_profile(profile) else "unchecked"
  })
}

test "every code of a portal is checked, and named" {
  expect flaws_in_spoiled(plain_portal())
    == ["features[0].code", "beds[0].code", "beds[1].code", "beach.bands[0].code"]
  expect flaws_in_spoiled(rich_portal()).last() == "beach.unit"
}

test "a portal's code needs no letter or number" {
  starred = json.decode<Profile>(json.encode(plain_portal()).replace("PISCINA", "★"))
  expect flaw_in_profile(starred) is none
}
