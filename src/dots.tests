// Whether a dot before a number is a decimal point. Splitting, reading and numbers all have a part.
import unicode
import ./language { Language, Phrase }
import ./numbers { Drawn }
import ./reading { Mode, read_aloud }
import ./speech { heard }
import ./supplied { english, hindi }

test "a dot is a decimal point after a space or a digit, and not after a letter or a dot" {
  (written, spoken) = each(
    ("No.5 and...5", "No. five and... five"),
    ("20 (...5)", "twenty (...five)"),
    ("100 .5", "one hundred, point five"),
    ("15.01.27", "fifteen point zero one point two seven"),
  )
  expect read_aloud(written, english) == spoken
}

test "a stop with no space after it doesn't make a fraction of the next number" {
  (written, spoken) = each(
    ("You scored 80%.20 trials are left.", "You scored eighty percent. twenty trials are left."),
    (
      "Cover one eye (the left).15 trials are left.",
      "Cover one eye (the left). fifteen trials are left.",
    ),
    (`Say "yes".3 more to go.`, `Say "yes". three more to go.`),
    ("Come on the 2nd.15 trials are left.", "Come on the second. fifteen trials are left."),
    (
      `Use (.5), ".5", -.5 or .5-.75.`,
      `Use (point five), "point five", minus point five or point five to point seven five.`,
    ),
    ("It costs US$.50 now.", "It costs US$ point five zero now."),
  )
  expect heard(written) == [spoken]
}

expect heard("(बैठिए।).15 बाकी हैं।", hindi) == ["(बैठिए।).", "पंद्रह बाकी हैं।"]

// What can come straight before a dot, labeled by hand with whether the dot is then a stop, and
// whether it is with a quote between them.
const dot_contexts: List<(Bool, Bool, Text)> = [
  (true, true, "eye आँखें (a) [5] \{a} （a） 80% % 45° 2nd 2रा (बैठिए।) [‘बैठिए।’]"),
  (true, false, "wait.. ₹"),
  (false, true, "5 ५"),
  (false, false, "( - 5- + = $ US$ 5, 5: 5/ 5′ ½ रु॰ रु० बैठिए।"),
]

const quotes: List<Text> = [`"`, "'", "”", "’", "»", "“"]

fn expect_dot_is_stop(before: Str, is_stop: Bool, language: Language, mode: Mode) {
  words = heard("{before}.15", language, mode).join(" ")
  if is_stop {
    apart = heard("{before}.", language, mode) + heard("15", language, mode)
    expect words.replace(" ", "") == apart.join("").replace(" ", "")
  } else {
    expect words.ends_with(heard(".15", language, mode)[0])
  }
}

test "a dot is a decimal point just where it can be one, and is otherwise heard as in eye.15" {
  named = Map.of("%°)\"".char_list(), c => ("{c}", Phrase("sign")))
  language = each(
    english,
    Language { ..hindi, ordinals: Map.of_pairs([("2रा", "दूसरा")]) },
    Language { ..english, symbols: named },
    Language { ..english, symbols: Map(), between_numbers: named },
  )
  mode = each(Mode.all)
  for (is_stop, is_stop_after_quote, contexts) in dot_contexts {
    for before in contexts.split(' ') {
      expect_dot_is_stop(before, is_stop, language, mode)
      for quote in quotes {
        // After a danda, an opening quote begins the next sentence.
        opens_sentence = quote == "“" and before.contains("।")
        expect_dot_is_stop(
          before + quote,
          is_stop_after_quote and not opens_sentence,
          language,
          mode,
        )
      }
    }
  }

  for quote in quotes { expect_dot_is_stop(quote, false, language, mode) }
}

test "after every closing bracket in Unicode, a dot is a stop" {
  for code in 0..0x10000 {
    c = Char.of(u32(code)) else continue
    if unicode.category(c) is :close_punctuation {
      expect_dot_is_stop("5{c}", true, english, :words)
    }
  }
}

test "a dot straight after ₹ isn't a decimal point" {
  (written, spoken) = each(
    ("You will get ₹.500 for travel.", "You will get ₹.five hundred for travel."),
    ("₹0.50", "₹zero point five zero"),
    ("$.50", "$point five zero"),
  )
  expect heard(written) == [spoken]
}

// A table may name the sign, or leave it unspoken.
test "any amount after ₹. is heard as it is alone" (drawn: Drawn, mode: Mode) {
  amount = drawn.digits().trim_prefix(".")
  named = Language { ..english, symbols: Map.of_pairs([("₹", "rupees")]) }
  for (language, sign) in [(english, "₹."), (hindi, "₹."), (named, "rupees. ")] {
    expect read_aloud("(₹.{amount})", language, mode)
      == "({sign}{read_aloud(amount, language, mode)})"
  }
}

test "a dot after any other currency's sign is a decimal point" {
  for code in 0..0x20000 {
    sign = Char.of(u32(code)) else continue
    if sign == '₹' or unicode.category(sign) is not :currency_symbol { continue }
    expect read_aloud("{sign}.50", english) == "{sign}point five zero"
  }
}
