import ./reading { Mode }
import ./speech
import ./supplied { english, hindi }

// The words for the number that the text begins with, and then the rest of the text.
fn said(text: Str, language: Language = english) -> Text {
  (number, rest) = split_number(text) else return "no number"
  number.words(language) + rest
}

test "numbers are counted in lakhs and crores" {
  expect said("0") == "zero"
  expect said("100") == "one hundred"
  expect said("123456") == "one lakh twenty-three thousand four hundred fifty-six"
  expect said("1000000000000") == "one lakh crore"
  expect said("2500049", hindi) == "पच्चीस लाख उनचास"
}

test "the digits of Indian scripts are read too" {
  expect said("४२", hindi) == "बयालीस"
  expect said("௪௨") == "forty-two"
}

test "only commas that group a number belong to it" {
  expect said(each("12,34,000", "1,234,000")) == "twelve lakh thirty-four thousand"
  expect said("1,000, then") == "one thousand, then"
  expect said("1,2,3") == "one,2,3"
  expect said("10,20") == "ten,20"
  expect said("0,500") == "zero,500"
  expect said(",500") == "no number"
}

test "fractions, codes and very long numbers are read digit by digit" {
  expect said("12.50") == "twelve point five zero"
  expect said(".5") == "point five"
  expect said("3.") == "three."
  expect said("007") == "zero zero seven"
  expect said("9".repeat(19)) == "nine ".repeat(19).trim()
}

// Works out what a listener would take the words to mean: the largest scale splits them in two.
fn understood(words: [Str], language: Language) -> Int {
  for _, scale in reverse language.scales {
    at = words.find_last_where(word => word == scale.word) else continue
    return understood(words[..at], language) * scale.value + understood(words[at + 1..], language)
  }

  match words {
    [] => 0
    [word] => language.numbers.find_where(name => name == word) else panic("it isn't a number")
    else => panic("two numbers have no scale between them")
  }
}

type Half = Int where 0 <= it < 1_000_000_000

test "a listener understands the number that was written" (high: Half, low: Half) {
  for language in [english, hindi] {
    for value in [low, high * 1_000_000_000 + low] {
      expect understood(said("{value}", language).words().list(), language) == value
      expect said(value.with_commas(), language) == said("{value}", language)
    }
  }
}

table Sign | written: Str | meant: Str {
  unsigned | ""           | ""
  plus     | "+"          | "+"
  hyphen   | "-"          | "-"
  en_dash  | "–"          | "-"
  minus    | "−"          | "-"
}

table Script | digits: Str {
  latin      | "0123456789"
  devanagari | "०१२३४५६७८९"
  tamil      | "௦௧௨௩௪௫௬௭௮௯"
}

type Grouping = ungrouped | lakhs | thousands

// These sizes reach past the longest number that's read as a whole.
pub data Drawn {
  sign: Sign,
  whole: List<Digit>,
  fraction: List<Digit>,
  script: Script,
  grouping: Grouping,
} where 1 <= whole.size + fraction.size and whole.size <= 20 and fraction.size <= 6

fn Drawn.meant(self) -> Text {
  @sign.meant + Drawn { ..self, script: :latin, grouping: :ungrouped }.digits()
}

pub fn Drawn.digits(self) -> Text {
  names = @script.digits.char_list()
  var text = ""
  for i, digit in @whole {
    left = @whole.size - i
    starts_group = match @grouping {
      :ungrouped => false
      :lakhs => left >= 3 and left % 2 == 1
      :thousands => left % 3 == 0
    }

    if starts_group and i > 0 and @whole[0] != 0 { text.add(",") }
    text.push_char(names[digit])
  }

  if not @fraction.is_empty() { text.add(".") }
  for digit in @fraction { text.push_char(names[digit]) }

  text
}

// What a listener writes down. A number ends at a comma, or where the next one's sign is said.
fn written_down(heard: Str, language: Language) -> List<Text> {
  plus = language.symbols.get("+") else panic("the table has no plus")
  marked = heard.replace(language.minus, ", -").replace(plus, ", +")
  marked.split(',').filter(part => not part.is_blank()).map(part => {
    words = part.words().list()
    sign = if words[0] is "-" | "+" { words[0] } else { "" }
    parts = words[sign.size..].split_where(word => word == language.point)
    whole = digit_by_digit(parts[0], language) else "{understood(parts[0], language)}"
    fractions = parts[1..].map(each => digit_by_digit(each, language) else panic("it's no digit"))
    sign + ([whole] + fractions).join(".")
  })
}

fn digit_by_digit(words: [Str], language: Language) -> Text? {
  var digits = ""
  for word in words {
    digits.add_int(try language.numbers[..10].find_where(name => name == word))
  }

  digits
}

fn expect_read_back(drawn: [Drawn], gap: Str, mode: Mode) {
  text = drawn.map(each => each.sign.written + each.digits()).join(gap) + "."
  for language in [english, hindi] {
    sentences = speech.heard(text, language, mode)
    expect sentences.size == 1
    var heard = sentences[0].trim_suffix(".").char_list()
    heard.retain(c => c is not '(' | ')' | '–' | '—' | '/')  // The voice says nothing for these.
    expect written_down(heard.map(c => "{c}").join(""), language) == drawn.map(each => each.meant())
  }
}

test "a listener can write down each number of a message, with its sign and fraction" (
  first: Drawn,
  rest: List<Drawn>,
  mode: Mode,
) {
  for gap in [" ", ", ", " (", ") (", "(", " – ", "—", " / "] {
    expect_read_back([first] + rest, gap, mode)
  }
}

test "a number of any length is read back, on both sides of the limit for whole ones" {
  for size in 1..=20 {
    for grouping in Grouping.all {
      whole = List.filled_by(size, i => Digit(9 - i % 10))
      number = Drawn { sign: :hyphen, whole, fraction: [0, 5, 0], script: :latin, grouping }
      expect_read_back([number], " ", :words)
    }
  }

  expect said("1" + "0".repeat(17)) == "one thousand crore crore"
}
