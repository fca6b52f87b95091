import ./supplied { english, hindi }

fn divided(text: Str, language: Language = english) -> Text { split(text, language).join("|") }

test "a sentence ends at a stop, even inside quotes" {
  expect divided("Sit. Ready? Go!") == "Sit.|Ready?|Go!"
  expect divided(`Say "yes." Find the E. Or say no. Go`) == `Say "yes."|Find the E.|Or say no.|Go`
}

test "a danda ends a sentence however it's spaced" {
  expect divided("बैठिए। देखिए ।पढ़िए।रुकिए॥") == "बैठिए।|देखिए।|पढ़िए।|रुकिए॥"
}

test "decimals and abbreviations don't end a sentence" {
  both = Language { ..english, abbreviations: english.abbreviations + hindi.abbreviations }
  expect divided("Ask (Dr. Rao) for 2.5 ml. डॉ. राव आएँगे।", both)
    == "Ask (Dr. Rao) for 2.5 ml.|डॉ. राव आएँगे।"
}

test "a blank line ends a sentence, and a line break doesn't" {
  expect divided("Part one\n \nCover your\n  left\teye.\n") == "Part one|Cover your left eye."
  expect split(" \n\n", english).is_empty()
}

test "nothing but spacing is lost or added" (text: Text) {
  sentences = split(text, english)
  visible_words = unicode.words(text).filter(word => not word.is_blank())
  expect unicode.words(sentences.join(" ")).join("") == visible_words.join("")
  expect sentences.all(sentence => not sentence.is_blank() and not sentence.has('\n'))
}

expect split("\u{feff}", english).is_empty()
expect divided("Sit. \u{200b}") == "Sit."
