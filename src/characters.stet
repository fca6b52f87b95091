// What a character stands for, where both splitting sentences and reading them depend on that.
import unicode

// Puts ॰ for each ० that follows a Devanagari letter or its marks, since people type one for the
// other. Both take three bytes, so the result lines up with the word.
pub fn with_abbreviation_signs(word: Str) -> Text {
  if not word.contains("०") { return word }
  var meant = "", follows_devanagari = false
  for c in word.chars {
    meant.push_char(if c == '०' and follows_devanagari { '॰' } else { c })
    if not is_mark(c) {
      follows_devanagari = unicode.is_letter(c) and unicode.script(c) is :devanagari
    }
  }

  meant
}

pub fn is_letter_or_mark(c: Char) -> Bool { unicode.is_letter(c) or is_mark(c) }

// Indian scripts write vowels as marks, and shape their letters with invisible joiners.
fn is_mark(c: Char) -> Bool {
  unicode.category(c) is :nonspacing_mark | :spacing_mark or is_joiner(c)
}

pub fn is_joiner(c: Char) -> Bool { c is '\u{200c}' | '\u{200d}' }
