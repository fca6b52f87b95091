// Finds a written number, in the digits of any script, and puts it into words.
import unicode
import ./language { Language }

// A longer number might not fit in an Int, and nobody could follow it in crores anyway.
const max_whole_digits = 18

pub type Digit = Int where 0 <= it <= 9

// The digits before and after a number's decimal point.
pub data Number { whole: List<Digit>, fraction: List<Digit> }

// Returns the number that the text begins with, and the text after it. In a list, a comma always
// ends it.
pub fn split_number(text: Str, is_in_list: Bool = false) -> (Number, Str)? {
  (whole, rest) = if is_in_list { split_digits(text) } else { split_whole(text) }
  if rest.strip_prefix(".") is some(after_point) {
    (fraction, after_fraction) = split_digits(after_point)
    if not fraction.is_empty() { return (Number { whole, fraction }, after_fraction) }
  }

  if whole.is_empty() { none } else { (Number { whole, fraction: [] }, rest) }
}

// Commas belong to a number only if they group it as in 1,00,000 or 100,000. So 1,2,3 is a list.
fn split_whole(text: Str) -> (List<Digit>, Str) {
  (first, after_first) = split_digits(text)
  if first.is_empty() { return (first, text) }  // Otherwise each comma of a list would rescan it.

  var groups: List<List<Digit>> = [first], rest = after_first
  while rest.strip_prefix(",") is some(after_comma) {
    (group, after_group) = split_digits(after_comma)
    if group.is_empty() { break }
    groups.push(group)
    rest = after_group
  }

  if is_grouping(groups) { (groups.flat_map(group => group), rest) } else { (first, after_first) }
}

fn is_grouping(groups: [List<Digit>]) -> Bool {
  [first, .., last] = groups else return false
  middle = groups[1..groups.size - 1]
  1 <= first.size <= 3
    and first[0] != 0
    and last.size == 3
    and (middle.all(group => group.size == 2) or middle.all(group => group.size == 3))
}

fn split_digits(text: Str) -> (List<Digit>, Str) {
  (digits, rest) = unicode.split_prefix_where(text, unicode.is_digit)
  (digits.char_list().filter_map(c => Digit.of(try unicode.digit_value(c))), rest)
}

// A number with a leading zero is a code, such as 007, so it's read digit by digit.
pub fn Number.words(self, language: Language) -> Text {
  if @whole is [] | [0, ..] or @whole.size > max_whole_digits { return @digit_words(language) }
  var value = 0
  for digit in @whole { value = value * 10 + digit }

  ([whole_words(value, language)] + @fraction_words(language)).join(" ")
}

pub fn Number.digit_words(self, language: Language) -> Text {
  (name_digits(@whole, language) + @fraction_words(language)).join(" ")
}

fn Number.fraction_words(self, language: Language) -> List<Text> {
  if @fraction.is_empty() { [] } else { [language.point] + name_digits(@fraction, language) }
}

fn name_digits(digits: [Digit], language: Language) -> List<Text> {
  digits.map(digit => language.numbers[digit])
}

// allow(may-not-terminate): every scale is at least 100, so each call has a smaller value.
fn whole_words(value: Int, language: Language) -> Text {
  scale =
    language.scales.last_where(each => each.value <= value) else return language.numbers[value]
  scaled = "{whole_words(value / scale.value, language)} {scale.word}"
  remainder = value % scale.value
  if remainder == 0 { scaled } else { "{scaled} {whole_words(remainder, language)}" }
}
