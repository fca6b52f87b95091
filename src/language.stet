// The word tables that the operator supplies, one for each language.
import json { Json }
import unicode

// A line break in a table's words would break the transcript's lines.
pub type Phrase = Text where is_phrase(it), "must be words with single spaces between them"

pub data Scale { value: Int, word: Phrase }

pub type Scales = List<Scale> where is_rising_from_hundred(it), "must rise from 100"

// `symbols` and `between_numbers` use only keys that are one character and not a letter. They
// ignore others, such as "x", "Δ" and "cm". An ordinal matches only its own digits, so "2रा"
// doesn't cover "२रा".
pub data Language is Json {
  numbers: [Phrase; 100],  // Many Indian languages have a word of its own for each of 0 to 99.
  scales: Scales,
  point: Phrase,
  minus: Phrase,
  symbols: Map<Text, Phrase> = Map(),          // characters that are always read, such as %
  between_numbers: Map<Text, Phrase> = Map(),  // those that are read between two, as in 6/60
  ordinals: Map<Text, Phrase> = Map(),         // numbers with an ending, such as 2nd
  abbreviations: List<Text> = [],              // words whose dot ends no sentence, such as Dr.
  before_numbers: List<Text> = [],             // the same, but only before a digit, such as No.
  letters: Map<Text, Phrase> = Map(),          // names for spelling, by the capital letter
}

// The tables by their language tags, such as "hi".
pub type Languages = Map<Text, Language>
  where can_ask_for_each(it.keys()),
    "needs a table, and tags that have no space or comma and differ in more than case"

// Returns the tag of the first wanted language that has a table. A tag falls back only to its first
// part, so "hi-Latn-IN" gets "hi" and never "hi-Latn".
pub fn negotiate(wanted: [Text], languages: Languages) -> Text? {
  tags = languages.keys()
  for tag in wanted {
    for candidate in [tag[..], tag.cut('-').0] {
      if tags.first_where(each => each.equals_no_case_ascii(candidate)) is some(found) {
        return found
      }
    }
  }

  none
}

fn can_ask_for_each(tags: [Text]) -> Bool {
  not tags.is_empty()
    and tags.all(tag => unicode.words(tag) == [tag] and not tag.has(','))
    and Set.of(tags.map(tag => tag.lower_ascii())).size == tags.size
}

fn is_phrase(text: Str) -> Bool {
  not text.is_empty() and unicode.words(text).join(" ") == text
}

fn is_rising_from_hundred(scales: [Scale]) -> Bool {
  scales.first()?.value == 100
    and every i in 1..scales.size { scales[i - 1].value < scales[i].value }
}
