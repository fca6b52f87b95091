import ./supplied { english, hindi }

test "numbers and signs are read as their neighbors suggest" {
  (written, spoken) = each(
    ("Read line 3.", "Read line three."),
    ("Go to (B12), not B-2.", "Go to (B twelve), not B- two."),
    ("It's 6/60, up and/or down.", "It's six by sixty, up and/or down."),
    ("Use -2.5 or +.75", "Use minus two point five or plus point seven five"),
    ("−1/-2", "minus one/ minus two"),
    ("Wait 2-3s", "Wait two to three s"),
    ("10%-20%", "ten percent to twenty percent"),
    ("The 1st-3RD", "The first to third"),
    ("100 5", "one hundred, five"),
    ("5,5,100", "five, five, one hundred"),
    ("21st or 90th", "twenty-first or ninetieth"),
    ("20,5", "twenty, five"),
    ("Don't use your left-hand side.", "Don't use your left-hand side."),
  )
  expect read_aloud(written, english) == spoken
}

expect read_aloud("पंक्ति ३ को 45° पर पढ़िए।", hindi) == "पंक्ति तीन को पैंतालीस डिग्री पर पढ़िए।"

test "a date or a code isn't read as a range" {
  (written, spoken) = each(
    ("Come on 15-01-2027.", "Come on fifteen, zero one, two thousand twenty-seven."),
    ("20/1/2027", "twenty, one, two thousand twenty-seven"),
    ("P-017-2", "P- zero one seven, two"),
    ("1/2/27-3/2/27", "one, two, twenty-seven to three, two, twenty-seven"),
    ("-1-2-3rd", "minus one, two, third"),
  )
  expect read_aloud(written, english) == spoken
}

test "a date's numbers are kept apart in Hindi, and when they're spelled" {
  expect read_aloud("20/1/2027", hindi) == "बीस, एक, दो हज़ार सत्ताईस"
  expect read_aloud("15-01-27", english, :spelling) == "one five, zero one, two seven"
}

test "a code's signs aren't spoken even if the table always reads them" {
  language = Language { ..english, symbols: Map.of_pairs([("/", "slash")]) }
  expect read_aloud("P/7/2 P/7", language) == "P/ seven, two P slash seven"
}

test "a range that's much like a date is still a range" {
  (written, spoken) = each(
    ("6/60-6/18", "six by sixty to six by eighteen"),
    ("-2-3", "minus two to three"),
    ("5-6-year-old", "five to six- year- old"),
    ("1st-2nd-3rd", "first to second to third"),
    ("5%-6-7", "five percent to six to seven"),
    ("1-2-.5", "one to two to point five"),
    (
      "98765-43210",
      "ninety-eight thousand seven hundred sixty-five to forty-three thousand two hundred ten",
    ),
  )
  expect read_aloud(written, english) == spoken
}

test "no digit is left for the voice to guess at" (text: Text, mode: Mode) {
  spoken = read_aloud(text, english, mode)
  expect not WrittenWord(spoken).meant.char_list().any(unicode.is_digit)
}

test "spelling names each letter and digit, and keeps a number's sign and point" {
  expect read_aloud("Code, b12 2nd.", english, :spelling) == "C O D E, B one two, two N D."
  expect read_aloud("-12.5%", english, :spelling) == "minus one two point five percent"
  expect read_aloud("Ez 40 परीक्षा।", hindi, :spelling) == "ई ज़ेड, चार शून्य, प री क्षा।"
}

table Part   | text: Str | is_number: Bool {
  letter     | "P"       | false
  syllable   | "पी"      | false
  digit      | "5"       | true
  code       | "017"     | true
  devanagari | "२०"      | true
  decimal    | "2.5"     | true
  grouped    | "1,000"   | true
}

table Joint          | text: Str  | can_separate: Bool {
  hyphen             | "-"        | true
  unbreakable_hyphen | "\u{2011}" | true
  en_dash            | "–"        | true
  em_dash            | "—"        | true
  slash              | "/"        | true
  colon              | ":"        | false
}

// A word has only two kinds of joint, so that the same one often comes twice in a row.
test "each number in a word is heard as it is alone, and the right sign or a comma divides them" (
  first: Part,
  rest: List<(Bool, Part)>,
  usual: Joint,
  other: Joint,
  mode: Mode,
) {
  parts = [first] + rest.map(each => each.1)
  joints = rest.map(each => if each.0 { other } else { usual })
  is_enclosed = List.filled_by(parts.size, at => {
    0 < at < joints.size
      and parts[at].is_number
      and parts[at + 1].is_number
      and joints[at - 1] == joints[at]
      and joints[at].can_separate
  })

  for language in [english, hindi] {
    var written: Text = first.text, expected = read_aloud(first.text, language, mode)
    for at, joint in joints {
      heard: Text = if not (parts[at].is_number and parts[at + 1].is_number) {
        joint.text
      } else if is_enclosed[at] or is_enclosed[at + 1] {
        ","
      } else {
        unspoken: Text = if joint is :colon { joint.text } else { "{joint.text}," }
        language.between_numbers.get(joint.text).map(name => " {name}") else unspoken
      }

      written.add(joint.text + parts[at + 1].text)
      expected.add("{heard} {read_aloud(parts[at + 1].text, language, mode)}")
    }

    is_plain_word = mode is :words and parts.all(part => not part.is_number)
    expect read_aloud(written, language, mode) == if is_plain_word { written } else { expected }
  }
}

test "any two numbers with a space between them are heard apart" {
  forms = ["100", "5", "017", "२०", "1,000", "2.5", ".5", ".५"]
  (first, second) = (each(forms), each(forms))
  expect read_aloud("{first} {second}", english)
    == "{read_aloud(first, english)}, {read_aloud(second, english)}"
}

test "two numbers get a comma where only unspoken signs divide them" {
  (written, spoken) = each(
    ("20 - 5", "twenty, - five"),
    ("20—5", "twenty—, five"),
    ("(20) (5)", "(twenty), (five)"),
    ("20 (1st)", "twenty, (first)"),
    ("-2--1", "minus two--, one"),
    ("2½ 5", "two½, five"),
    ("1 (2) [3]", "one, (two), [three]"),
  )
  expect read_aloud(written, english) == spoken
}

expect read_aloud("20—5", english, :spelling) == "two zero—, five"
expect read_aloud("6 / 60", hindi) == "छह, / साठ"

test "two numbers that are already heard apart get no comma" {
  (written, spoken) = each(
    ("10:30", "ten: thirty"),
    ("20, 5", "twenty, five"),
    ("20 (-5)", "twenty (minus five)"),
    ("1st (20)", "first (twenty)"),
    ("20% (5)", "twenty percent (five)"),
    ("6/60", "six by sixty"),
    ("20 (or) 5", "twenty (or) five"),
    ("-2.50-0.75", "minus two point five zero to zero point seven five"),
  )
  expect read_aloud(written, english) == spoken
}

// What can stand between two numbers and isn't spoken, labeled by hand.
table Mark       | text: Str | is_pause: Bool {
  space          | " "       | false
  opening        | "("       | false
  closing        | "]"       | false
  dash           | "—"       | false
  quote          | "’"       | false
  currency       | "$"       | false
  times          | "×"       | false
  ellipsis       | "…"       | false
  comma          | ","       | true
  urdu_comma     | "،"       | true
  colon          | ":"       | true
  semicolon      | ";"       | true
  urdu_semicolon | "؛"       | true
  question       | "?"       | true
  danda          | "।"       | true
}

fn expect_heard_apart(first: Str, gap: [Mark], second: Str, mode: Mode) {
  // After these, the dot of .5 is a stop, and so is one more of the signs.
  has_stop = second.starts_with(".") and gap is [.., :closing] | [.., :closing, :quote] | [:quote]
  (stop, number) = if has_stop { (".", second[1..]) } else { ("", second) }
  written = gap.map(mark => mark.text).join("") + stop

  // The signs stay as written, with one space for each run of them, or else a space at the end.
  var runs = "<{written}>".words().map(run => run.trim_chars(ascii_set("<>")))
  if runs.size == 1 { runs.push("") }
  has_spaces = gap.has(:space)
  var heard = ""
  for at, run in runs[..runs.size - 1] {
    is_spelled_word = mode is :spelling and has_spaces and not run.ends_with(",")
    divides_numbers = at == 0 and not has_stop and not gap.any(mark => mark.is_pause)
    heard.add(if is_spelled_word or divides_numbers { "{run}, " } else { "{run} " })
  }

  heard.add(runs[runs.size - 1])
  for language in [english, hindi] {
    expect read_aloud("{first}{written}{number}", language, mode)
      == read_aloud(first, language, mode) + heard + read_aloud(number, language, mode)
  }
}

test "whatever unspoken signs divide two numbers, there's a pause and no more words" (
  first_mark: Mark,
  other_marks: List<Mark>,
  mode: Mode,
) {
  for first in ["100", "२०", "2.5"] {
    for second in ["5", "07", ".5", "1st"] {
      expect_heard_apart(first, [first_mark] + other_marks, second, mode)
    }
  }
}

test "any three unspoken signs or spaces keep two numbers apart" {
  mode = each(Mode.all)
  for a in Mark.all {
    for b in Mark.all {
      for c in Mark.all { expect_heard_apart("20", [a, b, c], "5", mode) }
    }
  }
}

test "no sign in Unicode lets two numbers run together" {
  (before, after) = (each("", " "), each("", " "))
  for code in 0..0x20000 {
    c = Char.of(u32(code)) else continue
    if not unicode.is_punctuation_or_symbol(c) { continue }
    spoken = read_aloud("20{before}{c}{after}5", english)
    heard = spoken.char_list().filter(x => x is 'a'..='z' or ",،:;؛.!?۔؟।॥|".contains("{x}"))
    expect heard != "twentyfive".char_list()
  }
}

test "a table's own comma isn't doubled" {
  with_comma = Language { ..english, scales: [language.Scale { value: 100, word: "hundred," }] }
  expect read_aloud("100 5", with_comma) == "one hundred, five"
}

// The word is far longer than a message, so that work which grows as its square runs out of time.
test "a long run of numbers isn't scanned again at each sign" {
  (sign, heard) = each((",", ","), ("-", ","), ("/", ","), (":", ":"))
  count = 30_000
  expect read_aloud("9{sign}".repeat(count) + "9", english) == "nine{heard} ".repeat(count) + "nine"
}
