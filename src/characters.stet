// What each character stands for in any language, for splitting sentences and for reading them.
import unicode

// Removes what the writer couldn't see, such as the direction marks that come with pasted text.
// Those could split a number, hide its sign or run two together. Hyphens all look alike, so
// each becomes the plain one.
pub fn as_seen(text: Str) -> Text {
  var seen = "", follows_letter = false
  for c in text.chars {
    if unicode.is_default_ignorable(c) and not (follows_letter and is_joiner(c)) { continue }
    seen.push_char(if is_hyphen(c) { '-' } else { c })
    follows_letter = is_letter_or_mark(c)
  }

  seen
}

// People type the digit ० for the abbreviation sign ॰. Rules go by what was meant, and the
// transcript shows what was typed. Both signs take three bytes, so a place in one text is the same
// in the other.
pub type WrittenWord { pub readonly typed: Str, pub readonly meant: Text }

pub fn WrittenWord.new(typed: Str) -> WrittenWord {
  WrittenWord { typed, meant: with_abbreviation_signs(typed) }
}

// A table's words may be typed with ० too.
pub fn WrittenWord.is_in(self, list: [Text]) -> Bool {
  list.has(@meant)
    or (@meant.contains("॰") and list.any(each => with_abbreviation_signs(each) == @meant))
}

// Puts ॰ for each ० that follows a Devanagari letter or its marks.
fn with_abbreviation_signs(word: Str) -> Text {
  if not word.contains("०") { return word }
  var meant = "", follows_devanagari = false
  for c in word.chars {
    meant.push_char(if c == '०' and follows_devanagari { '॰' } else { c })
    if not is_mark(c) {
      follows_devanagari = unicode.is_letter(c) and unicode.script(c) is :devanagari
    }
  }

  meant
}

// Whether a dot after this text can be a decimal point. Those in "No.5", "wait...5", "₹.500",
// "80%.20" and `"yes".3` can't.
pub fn can_precede_point(text: Str) -> Bool {
  var chars = text.chars
  last = chars.next_back() else return true
  if is_quote(last) and chars.next_back() is some(c) {
    return not (can_end_phrase(c) or unicode.is_digit(c))
  }

  not (last is '.' | '₹' or can_end_phrase(last))
}

fn can_end_phrase(c: Char) -> Bool {
  is_letter_or_mark(c) or c is '%' | '°' or is_closing_bracket(c)
}

// Whether a hyphen after this text can be a minus sign, if no number comes before it. Those in
// "B-2", "No.-5", "नं॰-5", "wait--5" and "(5)-2" can't, though the last two can if the table has a
// name for the sign before them.
pub fn can_precede_minus(text: Str, is_last_named: Bool) -> Bool {
  var chars = text.chars
  last = chars.next_back() else return true
  if last == '.' and chars.next_back() is some(c) { return not is_letter_or_mark(c) }
  if last == '-' or is_closing_bracket(last) { return is_last_named }
  not (last == '॰' or is_letter_or_mark(last))
}

pub fn is_letter_or_mark(c: Char) -> Bool { unicode.is_letter(c) or is_mark(c) }

// Indian scripts write vowels as marks, and shape their letters with invisible joiners.
fn is_mark(c: Char) -> Bool {
  unicode.category(c) is :nonspacing_mark | :spacing_mark or is_joiner(c)
}

fn is_joiner(c: Char) -> Bool { c is '\u{200c}' | '\u{200d}' }

pub fn is_capital(text: Str) -> Bool {
  text.char_list() is [c] and unicode.category(c) is :uppercase_letter
}

pub fn starts_with_digit(text: Str) -> Bool {
  text.bytes.decode_char(0) is some((c, _)) and unicode.is_digit(c)
}

// Such as ½ or ², which have no digits to read.
pub fn is_unread_number(mark: Str) -> Bool {
  mark.char_list().all(c => unicode.category(c) is :other_number)
}

// Quotes stand for feet and inches.
pub fn is_sign_of_number(c: Char) -> Bool {
  c is '%' | '‰' | '\'' | '"' | '’' | '”' | '\u{2032}' | '\u{2033}'
    or unicode.category(c) is :currency_symbol | :other_symbol
}

pub fn is_stop(c: Char) -> Bool { c is '.' | '!' | '?' | '۔' | '؟' or is_danda(c) }

// Many people type | for the danda.
pub fn is_danda(c: Char) -> Bool { c is '।' | '॥' | '|' }

pub fn is_pause(c: Char) -> Bool { c is ',' | ':' | ';' | '،' | '؛' or is_stop(c) }

pub fn is_dash_or_slash(c: Char) -> Bool { c == '/' or unicode.category(c) is :dash_punctuation }

fn is_hyphen(c: Char) -> Bool { c is '-' | '\u{2010}' | '\u{2011}' | '\u{fe63}' | '\u{ff0d}' }

fn is_quote(c: Char) -> Bool {
  c is '"' | '\'' or unicode.category(c) is :initial_punctuation | :final_punctuation
}

pub fn is_quote_or_bracket(c: Char) -> Bool {
  is_quote(c) or unicode.category(c) is :open_punctuation | :close_punctuation
}

fn is_closing_bracket(c: Char) -> Bool { unicode.category(c) is :close_punctuation }

// Whether it can come after a sentence's stop, and still belong to that sentence.
pub fn can_trail_stop(c: Char) -> Bool {
  c is '"' | '\'' | ','
    or is_stop(c)
    or unicode.category(c) is :close_punctuation | :final_punctuation
}
