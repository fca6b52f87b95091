import ./supplied { english, hindi }

fn divided(text: Str, language: Language = english) -> Text { split(text, language).join("|") }

test "a sentence ends at a stop, even inside quotes" {
  expect divided("Sit. Ready? Go!") == "Sit.|Ready?|Go!"
  expect divided(`Say "yes." Find the E. Or say no. Go`) == `Say "yes."|Find the E.|Or say no.|Go`
}

test "a danda ends a sentence however it's spaced" {
  expect divided("बैठिए। देखिए ।पढ़िए।रुकिए॥") == "बैठिए।|देखिए।|पढ़िए।|रुकिए॥"
}

test "a | ends a sentence however it's spaced" {
  expect split(each("बैठिए|देखिए|", "बैठिए | देखिए |"), hindi) == ["बैठिए|", "देखिए|"]
  expect split("बैठिए|| देखिए||", hindi) == ["बैठिए||", "देखिए||"]
}

test "a danda ends a sentence with a quote or a bracket straight after it" {
  expect divided("बैठिए।“देखिए।”(रुकिए।)पढ़िए।") == "बैठिए।|“देखिए।”|(रुकिए।)|पढ़िए।"
}

expect divided("*बैठिए।* देखिए।...5") == "*बैठिए।*|देखिए।...|5"
expect divided("Say «yes.» Go on.") == "Say «yes.»|Go on."

test "decimals and abbreviations don't end a sentence" {
  both = Language { ..english, abbreviations: english.abbreviations + hindi.abbreviations }
  expect divided("Ask (Dr. Rao) for 2.5 ml. डॉ. राव आएँगे।", both)
    == "Ask (Dr. Rao) for 2.5 ml.|डॉ. राव आएँगे।"
}

test "a dot ends no sentence before a lowercase letter" {
  expect divided("Come at 10 a.m.\ntomorrow. Stand 3 m. from the chart.")
    == "Come at 10 a.m. tomorrow.|Stand 3 m. from the chart."
  expect divided(`Say "yes." then wait... and sit.`) == `Say "yes." then wait... and sit.`
}

test "No. ends no sentence before a digit" {
  language = each(english, hindi)
  expect divided("Go to Room No. 5 now.", language) == "Go to Room No. 5 now."
  expect divided("कमरा (No.\n५) में जाइए।", language) == "कमरा (No. ५) में जाइए।"
}

test "the table says which words come before a number" {
  expect divided("No. 5 has Fig. 2", Language { ..english, before_numbers: ["Fig."] })
    == "No.|5 has Fig. 2"
}

test "initials after a title end no sentence" {
  expect divided("Dr. A. K. Sharma will see you. Sit down.")
    == "Dr. A. K. Sharma will see you.|Sit down."
  expect divided("डॉ. ए. के. शर्मा आएँगे।", hindi) == "डॉ. ए. के. शर्मा आएँगे।"

  // Keyboards write ज़ and É as one character or as two.
  expect split(each("डॉ. \u{95b}\u{0947}ड. खान", "डॉ. ज\u{93c}\u{0947}ड. खान"), hindi).size == 1
  expect split(each("Dr. \u{c9}. Roy", "Dr. E\u{301}. Roy"), english).size == 1
}

test "other dots end a sentence" {
  expect divided("Find the E. Say No. Trial 3 of 40. 75% done.")
    == "Find the E.|Say No.|Trial 3 of 40.|75% done."
  expect divided("Room No.\n\n5 is next.") == "Room No.|5 is next."
  expect divided("A. K. Sharma") == "A.|K.|Sharma"
  expect divided("Dr. A.K. Sharma") == "Dr. A.K.|Sharma"
}

test "a dot that stands alone doesn't reopen a sentence that has ended" {
  expect divided("Wait ... then go") == "Wait... then go"
  expect divided("Ready? ... then go") == "Ready?...|then go"
  expect divided("Part one\n\n... then go") == "Part one...|then go"
}

test "a blank line ends a sentence, and a line break doesn't" {
  expect divided("Part one\n \nCover your\n  left\teye.\n") == "Part one|Cover your left eye."
  expect split(" \n\n", english).is_empty()
}

test "nothing but spacing is lost or added" (text: Text) {
  sentences = split(text, english)
  visible_words = unicode.words(text).filter(word => not word.is_blank())
  expect unicode.words(sentences.join(" ")).join("") == visible_words.join("")
  expect sentences.all(sentence => not sentence.is_blank() and not sentence.has('\n'))
}

expect split("\u{feff}", english).is_empty()
expect divided("Sit. \u{200b}") == "Sit."

// A word of each kind that the rules tell apart, labeled by hand.
type Start = lowercase | digit | other
type End = open | stop | dot | abbreviation | initial | number_label

table Word        | text: Str | start: Start | end: End {
  capitalized     | "Room"    | :other       | :open
  lowercase       | "écran"   | :lowercase   | :open
  caseless        | "कमरा"    | :other       | :open
  number          | "५"       | :digit       | :open
  question        | "ready?"  | :lowercase   | :stop
  danda           | "बैठिए।"   | :other       | :stop
  unit            | "m."      | :lowercase   | :dot
  quoted          | `"no."`   | :lowercase   | :dot
  last_number     | "40."     | :digit       | :dot
  capitals        | "OK."     | :other       | :dot
  syllable        | "है."      | :other       | :dot
  title           | "डॉ."     | :other       | :abbreviation
  bracketed_title | "(प्रो."   | :other       | :abbreviation
  capital         | "K."      | :other       | :initial
  letter_name     | "के."      | :other       | :initial
  number_label    | "No."     | :other       | :number_label
}

table Gap    | text: Str {
  space      | " "
  line_break | "\n"
  blank_line | "\n \n"
}

// Each word comes with the gap after it.
fn expect_marked_sentences(message: [(Word, Gap)]) {
  var expected = List<Text>(), first = 0
  for at, (word, gap) in message {
    next = if gap is :blank_line { none } else { message.get(at + 1).map(each => each.0.start) }
    before_initials = message[first..at].last_where(each => each.0.end is not :initial)
    goes_on = next is not none and match word.end {
      :open | :abbreviation => true
      :stop => false
      :dot => next == :lowercase
      :number_label => next != :other
      :initial => next == :lowercase or before_initials.map(each => each.0.end) == :abbreviation
    }

    if not goes_on {
      expected.push(message[first..at + 1].map(each => each.0.text).join(" "))
      first = at + 1
    }
  }

  text = message.map(((word, gap)) => word.text + gap.text).join("")
  expect split(text, hindi) == expected
}

test "a message's words stay in order, in the sentences that the rules mark" (
  message: List<(Word, Gap)>,
) {
  expect_marked_sentences(message)
}

test "any three words are split as the rules say" {
  spaced = Word.all.flat_map(word => Gap.all.map(gap => (word, gap)))
  for first in spaced {
    for second in spaced {
      for third in Word.all { expect_marked_sentences([first, second, (third, :space)]) }
    }
  }
}

table Wrapping | opening: Str | closing: Str {
  bare         | ""           | ""
  straight     | `"`          | `"`
  curly        | "“"          | "”"
  guillemets   | "«"          | "»"
  round        | "("          | ")"
  braces       | "\{"         | "}"
  nested       | "[‘"         | "’]"
}

fn Wrapping.around(self, text: Str) -> Text { "{@opening}{text}{@closing}" }

test "quotes and brackets don't change where a sentence ends" {
  for first in Wrapping.all {
    for second in Wrapping.all {
      for word in Word.all {
        for next in Word.all {
          wrapped = "{first.around(word.text)} {second.around(next.text)}"
          expect split(wrapped, hindi).size == split("{word.text} {next.text}", hindi).size
        }
      }
    }
  }
}

// A straight quote could belong to either sentence, and isn't heard in either.
test "what follows a danda is a sentence of its own, with its sign or point" {
  (danda, next) = (each("।", "॥", "।।", "।!"), each("देखिए", "५", "-5", ".5", "+5", "₹5"))
  for first in Wrapping.all {
    for second in Wrapping.all {
      written = [first.around("बैठिए{danda}"), second.around(next)]
      marked = written.join("|").replace(`"`, "")

      // A dot after a closing bracket is a stop.
      is_bracketed = first is :round | :braces | :nested
      expected = if is_bracketed { marked.replace("|.", ".|") } else { marked }
      expect divided(written.join("")).replace(`"`, "") == expected
    }
  }
}
