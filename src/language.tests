import ./supplied

test "a table that would misread numbers is refused" {
  (good, bad) = each(
    (`"seven", `, ""),
    (`"seven"`, `""`),
    (`"seven"`, `"se\nven"`),
    (`"value": 100,`, `"value": 0,`),
    (`"value": 1000,`, `"value": 100,`),
  )
  damaged = supplied.words_json.replace(good, bad)
  expect json.decode<Map<Text, Language>>(damaged) fails json.Error { .. }
}

test "a table needn't list the words that come before numbers" {
  older = supplied.words_json.replace(`"before_numbers": ["No."],`, "")
  tables = json.decode<Map<Text, Language>>(older)
  expect tables.get("en") == Language { ..supplied.english, before_numbers: [] }
}
