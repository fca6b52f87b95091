import ./protocol
import ./speech
import ./supplied

test "a table that would misread numbers is refused" {
  (good, bad) = each(
    (`"seven", `, ""),
    (`"seven"`, `""`),
    (`"seven"`, `"se\nven"`),
    (`"value": 100,`, `"value": 0,`),
    (`"value": 1000,`, `"value": 100,`),
  )
  damaged = supplied.words_json.replace(good, bad)
  expect json.decode<Map<Text, Language>>(damaged) fails json.Error { .. }
}

test "a language that no program could ask for is refused" {
  damaged = supplied.words_json.replace(`"hi":`, `"hi IN":`)
  expect json.decode<Languages>(damaged) fails json.Error { .. }
}

test "a table needn't list the words that come before numbers" {
  older = supplied.words_json.replace(`"before_numbers": ["No."],`, "")
  tables = json.decode<Map<Text, Language>>(older)
  expect tables.get("en") == Language { ..supplied.english, before_numbers: [] }
}

// The tests that read numbers back use the same tables as the voice, so a wrong word would pass.
test "the English table names each number by its tens and units" {
  small = (
    "zero one two three four five six seven eight nine ten eleven twelve thirteen fourteen"
      + " fifteen sixteen seventeen eighteen nineteen"
  ).words().map(word => copy word)
  tens = "twenty thirty forty fifty sixty seventy eighty ninety".words().list()
  for number, name in supplied.english.numbers {
    units = if number % 10 == 0 { "" } else { "-{small[number % 10]}" }
    expect name == if number < 20 { small[number] } else { tens[number / 10 - 2] + units }
  }
}

test "no two numbers in a supplied table sound the same" {
  language = each(supplied.english, supplied.hindi)
  words = language.numbers.map(name => "{name}")
    + language.scales.map(scale => "{scale.word}")
    + language.ordinals.map((_, name) => "{name}")
    + [language.point, language.minus]
  expect Set.of(words).size == words.size
  expect language.scales.map(scale => scale.value) == [100, 1000, 1_00_000, 1_00_00_000]
}

test "any tag that loads is listed as one word, and a HELLO that asks for it gets it" (
  tags: List<Text>,
) {
  tables = Map.of(tags, tag => (tag, supplied.english))
  languages = json.try_decode<Languages>(json.encode(tables)) else return
  expect not languages.is_empty()
  for tag in languages.keys() {
    :hello(hello) = protocol.parse_command("HELLO booth {tag} 60") else panic("HELLO is refused")
    expect tag.words().list() == [tag]
    expect negotiate(hello.languages, languages) == tag
  }
}

test "two tags can't differ only in case" {
  expect json.decode<Languages>(supplied.words_json.replace(`"hi":`, `"EN":`)) fails json.Error {
    ..,
  }

  expect json.decode<Languages>(supplied.words_json.replace(`"hi":`, `"en-IN":`)).size == 2
}

test "a table loads with a letter or a longer key among its signs, and those are ignored" {
  edited = supplied.words_json
    .replace(`"+": "plus"`, `"Δ": "prism", "cm": "centimetres", "+": "plus"`)
    .replace(`"/": "by"`, `"x": "by", "×": "by", "/": "by"`)
  tables = json.decode<Languages>(edited)
  english = tables.get("en") else panic("it has an English table")
  (written, spoken) =
    each(("5×3", "five by three"), ("5x3", "five x three"), ("5Δ", "five Δ"), ("5 cm", "five cm"))
  expect speech.heard(written, english) == [spoken]
}
