import ./supplied { english }

test "a sentence is timed by its words, once its numbers are expanded" {
  style = Style { language: "en", rate: 120 }
  prepared = prepare("Sit. Count to 105.", style, Map.of_pairs([("en", english)]))
  expect prepared.map(each => each.words) == ["Sit.", "Count to one hundred five."]
  expect prepared.map(each => each.duration_ms) == [500, 2500]
}
