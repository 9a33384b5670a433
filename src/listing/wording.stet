// Fits a title and a description to a portal's length limits, without cutting either mid-way.

// Whether `chosen` is the first of `titles` that fits, or none if none does.
pub spec fn is_first_within(chosen: Text?, titles: [Str], limit: Int) -> Bool {
  title = chosen else return every given in titles { given.char_count() > limit }
  title.char_count() <= limit and any at in 0..titles.size {
    titles[at] == title and every earlier in titles[..at] { earlier.char_count() > limit }
  }
}

// `titles` are in the agent's order of preference.
pub fn first_title_within(titles: [Str], limit: Int) -> Text? {
  claim if result is some(title) { titles.has(title) and title.char_count() <= limit }
  claim is_first_within(result, titles, limit)

  titles.first_where(title => title.char_count() <= limit)
}

// The first `count` sentences, and then all of the notices.
pub spec fn passage(sentences: [Str], count: Int, notices: [Str]) -> [u8] {
  require 0 <= count <= sentences.size

  (sentences[..count] + notices).join(" ")
}

// How many sentences fit beside the notices, or none if the notices alone are too long.
//
// It stops at the first that doesn't fit. Going on to a shorter one could join "It's heated." to
// the wrong sentence.
pub fn sentences_within(sentences: [Str], notices: [Str], limit: Size) -> Size? {
  claim (result is none) == (notices.join(" ").char_count() > limit)
  claim if result is some(count) {
    count <= sentences.size
      and passage(sentences, count, notices).char_count() <= limit
      and (count == sentences.size or passage(sentences, count + 1, notices).char_count() > limit)
  }

  claim if result is some(count) {
    every other in 0..=sentences.size {
      (other <= count) == (passage(sentences, other, notices).char_count() <= limit)
    }
  }

  claim if result is some(count) and sentences.all(sentence => not sentence.is_empty()) {
    (count > 0)
      == (passage(sentences, count, notices).char_count() > notices.join(" ").char_count())
  }

  prove every count in 0..=sentences.size {
    passage(sentences, count, notices).char_count()
      == max(spaced_length(sentences[..count]) + spaced_length(notices) - 1, 0)
  } by {
    length_of_joined(sentences[..count] + notices)
  }

  // Each is followed by a space, apart from the last.
  var length = notices.sum(notice => notice.char_count() + 1) - 1
  if length > limit { return none }
  for count, sentence in sentences {
    invariant length == spaced_length(sentences[..count]) + spaced_length(notices) - 1
    invariant length <= limit

    length += sentence.char_count() + 1
    if length > limit { return count }
  }

  sentences.size
}

// Whether `text` is the first few sentences, each of them whole, and then every notice, with no
// room for the sentence that comes next.
pub spec fn is_fullest(text: Str, sentences: [Str], notices: [Str], limit: Int) -> Bool {
  any count in 0..=sentences.size {
    text == passage(sentences, count, notices)
      and (count == sentences.size or passage(sentences, count + 1, notices).char_count() > limit)
  }
}

// Returns none if the notices alone are too long.
pub fn description_within(sentences: [Str], notices: [Str], limit: Size) -> Text? {
  claim (result is none) == (notices.join(" ").char_count() > limit)
  claim if result is some(text) {
    is_fullest(text, sentences, notices, limit) and text.char_count() <= limit
  }

  claim if sentences_within(sentences, notices, limit) is some(count) {
    result is some(text) and text == passage(sentences, count, notices)
  }

  count = try sentences_within(sentences, notices, limit)
  (sentences[..count] + notices).join(" ")
}

// The length of the parts, with a space after each.
spec fn spaced_length(parts: [Str]) -> Int { parts.sum(part => part.char_count() + 1) }

proof fn length_of_joined(parts: [Str]) {
  claim parts.join(" ").char_count() == max(spaced_length(parts) - 1, 0)

  if parts.size > 1 { length_of_joined(parts[..parts.size - 1]) }
}
