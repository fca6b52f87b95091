// What a character stands for, where both splitting sentences and reading them depend on that.
import unicode

// Puts ॰ for each ० that follows a Devanagari letter or its marks, since people type one for the
// other. Both take three bytes, so the result lines up with the word.
pub fn with_abbreviation_signs(word: Str) -> Text {
  if not word.contains("०") { return word }
  var meant = "", follows_devanagari = false
  for c in word.chars {
    meant.push_char(if c == '०' and follows_devanagari { '॰' } else { c })
    if not is_mark(c) {
      follows_devanagari = unicode.is_letter(c) and unicode.script(c) is :devanagari
    }
  }

  meant
}

// Whether a dot after this text can be a decimal point. Those in "No.5", "wait...5", "₹.500",
// "80%.20" and `"yes".3` can't.
pub fn can_precede_point(text: Str) -> Bool {
  match text.last_bytes(8).char_list() {  // Any two characters fit in eight bytes.
    [] => true
    [.., '.' | '₹'] => false
    [.., c, last] if is_quote(last) => not (can_end_phrase(c) or unicode.is_digit(c))
    [.., c] => not can_end_phrase(c)
  }
}

fn can_end_phrase(c: Char) -> Bool {
  is_letter_or_mark(c) or c is '%' | '°' or unicode.category(c) is :close_punctuation
}

pub fn is_quote(c: Char) -> Bool {
  c is '"' | '\'' or unicode.category(c) is :initial_punctuation | :final_punctuation
}

pub fn is_letter_or_mark(c: Char) -> Bool { unicode.is_letter(c) or is_mark(c) }

// Indian scripts write vowels as marks, and shape their letters with invisible joiners.
fn is_mark(c: Char) -> Bool {
  unicode.category(c) is :nonspacing_mark | :spacing_mark or is_joiner(c)
}

pub fn is_joiner(c: Char) -> Bool { c is '\u{200c}' | '\u{200d}' }
