import ./supplied { english, hindi }

// The words for the number that the text begins with, and then the rest of the text.
fn said(text: Str, language: Language = english) -> Text {
  (number, rest) = split_number(text) else return "no number"
  number.words(language) + rest
}

test "numbers are counted in lakhs and crores" {
  expect said("0") == "zero"
  expect said("100") == "one hundred"
  expect said("123456") == "one lakh twenty-three thousand four hundred fifty-six"
  expect said("1000000000000") == "one lakh crore"
  expect said("2500049", hindi) == "पच्चीस लाख उनचास"
}

test "the digits of Indian scripts are read too" {
  expect said("४२", hindi) == "बयालीस"
  expect said("௪௨") == "forty-two"
}

test "only commas that group a number belong to it" {
  expect said(each("12,34,000", "1,234,000")) == "twelve lakh thirty-four thousand"
  expect said("1,000, then") == "one thousand, then"
  expect said("1,2,3") == "one,2,3"
  expect said("10,20") == "ten,20"
  expect said("0,500") == "zero,500"
  expect said(",500") == "no number"
}

test "fractions, codes and very long numbers are read digit by digit" {
  expect said("12.50") == "twelve point five zero"
  expect said(".5") == "point five"
  expect said("3.") == "three."
  expect said("007") == "zero zero seven"
  expect said("9".repeat(19)) == "nine ".repeat(19).trim()
}

// Works out what a listener would take the words to mean: the largest scale splits them in two.
fn understood(words: [Str], language: Language) -> Int {
  for _, scale in reverse language.scales {
    at = words.find_last_where(word => word == scale.word) else continue
    return understood(words[..at], language) * scale.value + understood(words[at + 1..], language)
  }

  match words {
    [] => 0
    [word] => language.numbers.find_where(name => name == word) else panic("it isn't a number")
    else => panic("two numbers have no scale between them")
  }
}

type Half = Int where 0 <= it < 1_000_000_000

test "a listener understands the number that was written" (high: Half, low: Half) {
  for language in [english, hindi] {
    for value in [low, high * 1_000_000_000 + low] {
      expect understood(said("{value}", language).words().list(), language) == value
      expect said(value.with_commas(), language) == said("{value}", language)
    }
  }
}
