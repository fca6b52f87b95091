import unicode
import ./language { Language, Phrase }
import ./supplied { english, hindi }

fn utterances_of(
  text: Str,
  language: Language = english,
  mode: reading.Mode = :words,
  rate: Rate = 60,
) -> List<Utterance> {
  prepare(text, Style { language: "any", rate, mode }, Map.of_pairs([("any", language)]))
}

// The words of each sentence that a message is spoken in.
pub fn heard(text: Str, language: Language = english, mode: reading.Mode = :words) -> List<Text> {
  utterances_of(text, language, mode).map(each => each.words)
}

test "a sentence is timed by its words, once its numbers are expanded" {
  prepared = utterances_of("Sit. Count to 105.", rate: 120)
  expect prepared.map(each => each.words) == ["Sit.", "Count to one hundred five."]
  expect prepared.map(each => each.duration_ms(120)) == [500, 2500]
}

fn counting(count: Int) -> Utterance { utterances_of("go ".repeat(count))[0] }

// At this rate, a word takes 857 ms and a seventh.
test "a sentence's time is rounded up once, and not for each word" {
  expect [1, 2, 7, 8].map(count => counting(count).duration_ms(70)) == [858, 1715, 6000, 6858]
}

test "at any rate, a word counts as heard within a millisecond after it has been said" {
  utterance = counting(7)
  for rate in slowest_rate..=fastest_rate {
    expect 0 <= utterance.duration_ms(rate) * rate - 7 * 60_000 < rate
    for count in 1..=7 {
      said = (count * 60_000).ceil_div(rate)
      expect utterance.words_within(said - 1, rate).words().count() == count - 1
      expect utterance.words_within(said + 1, rate).words().count() == count
    }
  }
}

// A sentence with no words would take no time, which an Utterance doesn't allow.
test "any text can be prepared" (text: Text, mode: reading.Mode, rate: Rate) {
  expect utterances_of(text, english, mode, rate).is_empty()
    == text.char_list().all(c => "{c}".is_blank() or unicode.is_default_ignorable(c))
}

expect heard("\u{200e}").is_empty()

test "an invisible character doesn't change a number" {
  (written, spoken) = each(
    ("100 \u{200b}5", "one hundred, five"),
    ("100 \u{200e} 5", "one hundred, five"),
    ("100\u{200b}5", "one thousand five"),
    ("2.\u{ad}5", "two point five"),
    ("\u{200e}-\u{200e}۵", "minus five"),
  )
  expect heard(written) == [spoken]
}

test "a message is heard as it looks, wherever an invisible character is" {
  text = "Use -2.50 or 1,000 5. Come on 15-01-27."
  for mark in "\u{ad}\u{200b}\u{200e}\u{200f}\u{202c}\u{2060}\u{fe0f}\u{feff}".chars {
    for at in 0..=text.size {
      expect heard("{text[..at]}{mark}{text[at..]}") == heard(text)
    }
  }
}

test "a joiner is kept only where it shapes a letter" {
  joiner = each("\u{200c}", "\u{200d}")
  expect heard("परीक्{joiner}षा") == ["परीक्{joiner}षा"]
  expect heard("{joiner}-100{joiner} {joiner}5") == ["minus one hundred, five"]
}

test "a hyphen that doesn't break a line is a minus sign too" {
  expect heard("Use \u{2011}2.50") == ["Use minus two point five zero"]
}

test "a range isn't heard as going to a negative number" {
  expect heard("Stand 5'-6' away.") == ["Stand five' to six' away."]
  expect heard("2½-3") == ["two½ to three"]
}

// What can come straight before a hyphen, and what that makes of it, labeled by hand.
type Meaning = minus | range | unspoken

const hyphen_contexts: List<(Meaning, Text)> = [
  (:minus, "( [ \{ \" ' “ ₹ x= 5= 5× 5+ 5< 5/ 5, 5: 5( 5%, 5°( 5. wait..."),
  (:range, "5 ५ 2.5 1st 5% 5° 5‰ 5€ 5₹ 5℃ 5' 5\" 5′ 5\u{2033} 5'' 5’ 5” ½ 2½ 2½° 5² 5½%"),
  (:unspoken, "B पी 5m wait- (5) [5] \{5} （5） No. a.m. 5ft. 2nd. नं. नं॰"),
]

// A table needn't name any signs, and may name more than the supplied ones do.
test "a hyphen is heard as a minus sign just where it is one, however it's typed" {
  hyphen = each("-", "\u{2010}", "\u{2011}", "\u{fe63}", "\u{ff0d}", "–")
  many = Map.of("=×+<%°€½॰".char_list(), c => ("{c}", Phrase("sign")))
  language = Language { ..english, symbols: each(Map(), many) }
  for (meaning, contexts) in hyphen_contexts {
    for before in contexts.split(' ') {
      words = heard("{before}{hyphen}7", language)[0]
      expect words.ends_with("minus seven") == (meaning is :minus)
      expect words.ends_with(" to seven") == (meaning is :range)
    }
  }
}

test "a hyphen is a minus sign after a bracket or a hyphen that the table names" {
  named = Language { ..english, symbols: Map.of_pairs([(")", "close"), ("-", "dash")]) }
  expect heard("(5)-2 B--2", named) == ["(five close minus two B dash minus two"]
}

test "a hyphen isn't a minus sign after an ordinal's dot, even if the ordinal has no letters" {
  language = Language { ..english, ordinals: Map.of_pairs([("1", "first")]) }
  expect heard("1.-2", language) == ["first.- two"]
}

test "a hyphen after an abbreviation isn't a minus sign" {
  (language, written, spoken) = each(
    (english, "Go to Room No.-5 now.", "Go to Room No.- five now."),
    (english, "Come between 9 a.m.-5 p.m.", "Come between nine a. m.- five p.m."),
    (english, "5 ft.-6 ft.", "five ft.- six ft."),
    (english, "Set it to -2.50.", "Set it to minus two point five zero."),
    (english, "Sph.−2.50", "Sph. minus two point five zero"),
    (hindi, "कमरा नं.-5 में जाइए।", "कमरा नं.- पाँच में जाइए।"),
    (hindi, "कमरा नं॰-5 में जाइए।", "कमरा नं॰- पाँच में जाइए।"),
  )
  expect heard(written, language) == [spoken]
}

test "after any letter's dot or ॰, a hyphen is heard as it is straight after the letter" {
  (stop, hyphen, mode) = (each(".", "॰"), each("-", "–"), each(reading.Mode.all))
  for language in [english, hindi] {
    for code in 0..0x1000 {
      c = Char.of(u32(code)) else continue
      is_mark = unicode.category(c) is :nonspacing_mark | :spacing_mark
      if not (unicode.is_letter(c) or is_mark) { continue }
      expect heard("क{c}{stop}{hyphen}2.5", language, mode)
        == heard("क{c}{hyphen}2.5", language, mode)
          .map(words => words.replace(hyphen, stop + hyphen))
    }
  }
}

test "a number in brackets isn't heard as part of the one before" {
  expect utterances_of("Read line 100 (5) now.")
    == [Utterance { words: "Read line one hundred, (five) now.", word_count: 6 }]
}

expect heard("Trial 3 | Block 2") == ["Trial three|", "Block two"]

// What a rule about dandas might look at on either side of one.
const danda_neighbors: List<Text> = [
  "",
  " ",
  "\n\n",
  "।",
  "!",
  ".",
  ",",
  "“",
  "”",
  `"`,
  "(",
  ")",
  "*",
  "-",
  "5",
  ".5",
  "go",
  "डॉ.",
]

fn expect_bar_is_danda(text: Str, mode: reading.Mode) {
  for language in [english, hindi] {
    expect utterances_of(text.replace("।", "|"), language, mode)
      == utterances_of(text.replace("|", "।"), language, mode)
        .map(each => { Utterance { ..each, words: each.words.replace("।", "|") } })
  }
}

test "a | is heard as a danda is, whatever is beside it" {
  mode = each(reading.Mode.all)
  for before in danda_neighbors {
    for after in danda_neighbors {
      for last in danda_neighbors { expect_bar_is_danda("20{before}|{after}{last}5", mode) }
    }
  }
}

test "a | is heard as a danda is, in any message" (parts: List<Text>, mode: reading.Mode) {
  expect_bar_is_danda(parts.join("|"), mode)
}

test "a ० that's typed for ॰ isn't heard as a zero" {
  (written, spoken) = each(
    ("आपको रु०500 मिलेंगे।", "आपको रु० पाँच सौ मिलेंगे।"),
    ("आपको रु० 500 मिलेंगे।", "आपको रु० पाँच सौ मिलेंगे।"),
    ("रु०५००", "रु० पाँच सौ"),
    ("डॉ० शर्मा आएँगे।", "डॉ० शर्मा आएँगे।"),
    ("कमरा नं०-5 में जाइए।", "कमरा नं०- पाँच में जाइए।"),
    ("कमरा१० में ० लिखिए।", "कमरा दस में शून्य लिखिए।"),
  )
  expect heard(written, hindi) == [spoken]
}

expect heard("डॉ० राम", hindi, :spelling) == ["डॉ०, रा म"]

// What a rule about ॰ might look at after it. None has a ० of its own.
const sign_neighbors: List<Text> = [
  "",
  " ",
  "-",
  ".",
  "/",
  ",",
  `"`,
  ")",
  "।",
  "5",
  "५",
  "राम",
  "के.",
]

// A table may have the sign in its abbreviations, typed either way, and may give it a name.
fn tables_with_sign() -> List<Language> {
  ordinals: Map<Text, Phrase> = Map.of_pairs([("2रा", "दूसरा")])
  [
    english,
    Language { ..hindi, ordinals, abbreviations: ["डॉ॰", "एम०ए."], before_numbers: ["क्र॰सं."] },
    Language { ..hindi, symbols: Map.of_pairs([("॰", "चिह्न")]) },
  ]
}

test "straight after a Devanagari letter or its marks, ० is heard as ॰ is, whatever follows" {
  (language, mode) = (each(tables_with_sign()), each(reading.Mode.all))
  var endings: List<Text> = [" ए. के. शर्मा", "ए. Rao", "सं. 5"]
  for first in sign_neighbors {
    for second in sign_neighbors { endings += ["{first}{second}", "{first}{second}5"] }
  }

  for word in ["डॉ", "एम", "(क्र", "नं", "ज\u{93c}", "क्\u{200d}", "\u{a8fb}", "2रा", "5-क"] {
    for ending in endings {
      expect heard("{word}०{ending}", language, mode)
        == heard("{word}॰{ending}", language, mode).map(words => words.replace("॰", "०"))
    }
  }
}

test "anywhere else, ० is heard as 0 is" {
  (language, mode) = (each(tables_with_sign()), each(reading.Mode.all))
  for before in ["", "रु ", "रु.", "रु॰", "रु०", "रु१", "रु-", "B", "B\u{902}", "\u{902}", "টা"] {
    for after in sign_neighbors {
      expect heard("{before}०{after}", language, mode) == heard("{before}0{after}", language, mode)
    }
  }
}

test "the notation that README.md warns of is misread as it says" {
  (language, written, spoken) = each(
    (english, "The lens is -½ D.", "The lens is -½ D."),
    (english, "-₹500", "-₹five hundred"),
    (english, "Time:-10 minutes.", "Time: minus ten minutes."),
    (english, "50 %-60 %", "fifty percent minus sixty percent"),
    (english, "₹500-₹600", "₹five hundred-₹, six hundred"),
    (english, "6/6-2", "six by six to two"),
    (english, "1-1/2 metres", "one to one by two metres"),
    (english, "Rs .500", "Rs point five zero zero"),
    (english, "25,50,100", "twenty-five lakh fifty thousand one hundred"),
    (english, "101st", "one hundred one st"),
    (hindi, "रु०.50", "रु० दशमलव पाँच शून्य"),
  )
  expect heard(written, language) == [spoken]
}

test "an abbreviation ends a sentence unless its language's table has it, in the same case" {
  (language, written, first, second) = each(
    (english, "Go to room no. 5 now.", "Go to room no.", "five now."),
    (english, "Pay ₹. 500 now.", "Pay ₹.", "five hundred now."),
    (english, "Sph. -2.50", "Sph.", "minus two point five zero"),
    (hindi, "कमरा नं. 5 में जाइए।", "कमरा नं.", "पाँच में जाइए।"),
    (hindi, "Dr. Rao आएँगे।", "Dr.", "Rao आएँगे।"),
  )
  expect heard(written, language) == [first, second]
}
