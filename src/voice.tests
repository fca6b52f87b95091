// A message whose sentences take a second each.
fn message(id: Int, count: u32) -> List<Sentence> {
  utterance = Frozen.of(Utterance { words: "word", word_count: 1 })
  source = Frozen.of(Source { message: id, text: "word", language: "en" })
  List.filled_by(count, i => Sentence {
    message: id,
    number: u32(i + 1),
    count,
    utterance,
    rate: 60,
    source,
  })
}

// Lists each sentence that the voice goes on to finish, as "message.number@start".
fn Voice.play_out(edit self) -> Text {
  finished = @advance(@now + 1_000_000).filter_map(entry => {
    :spoken(_, sentence) = entry.event else return none
    "{sentence.message}.{sentence.number}@{entry.start}"
  })

  finished.join(" ")
}

test "an interrupted instruction resumes from the start of its unfinished sentence" {
  var voice = Voice()
  _ = voice.add(:instruction, message(1, 3))
  _ = voice.advance(1999)
  cut = Entry { start: 1000, end: 1999, event: :cut(:instruction, message(1, 3)[1]) }
  expect voice.add(:urgent, message(2, 1)) == [cut]
  expect voice.add(:urgent, message(3, 1)).is_empty()
  expect voice.play_out() == "2.1@1999 3.1@2999 1.2@3999 1.3@4999"
}

test "a sentence that ends just as a notice arrives isn't said again" {
  var voice = Voice()
  _ = voice.add(:instruction, message(1, 2))
  _ = voice.advance(1000)
  _ = voice.add(:urgent, message(2, 1))
  expect voice.play_out() == "2.1@1000 1.2@2000"
}

test "an instruction overtakes an update between its sentences" {
  var voice = Voice()
  _ = voice.add(:progress, message(1, 2))
  _ = voice.add(:instruction, message(2, 1))
  expect voice.play_out() == "1.1@0 2.1@1000 1.2@2000"
}

test "an update replaces all of an older one but the sentence under way" {
  var voice = Voice()
  _ = voice.add(:progress, message(1, 2))
  expect voice.add(:progress, message(2, 1)) == [instant(0, :replaced(1))]
  expect voice.add(:progress, message(3, 1)) == [instant(0, :replaced(2))]
  expect voice.play_out() == "1.1@0 3.1@1000"
}

test "an interrupted update resumes only if it's still the newest" {
  var voice = Voice()
  has_newer = each(false, true)
  _ = voice.add(:progress, message(1, 1))
  if has_newer { _ = voice.add(:progress, message(2, 1)) }
  _ = voice.add(:urgent, message(3, 1))
  expect voice.play_out() == if has_newer { "3.1@0 2.1@1000" } else { "3.1@0 1.1@1000" }
}

test "a hold stops a sentence at once, and lets only urgent notices through" {
  var voice = Voice()
  hold = each(Hold.all)
  _ = voice.add(:instruction, message(1, 2))
  _ = voice.advance(1500)
  _ = voice.set_hold(hold, true)
  _ = voice.add(:progress, message(2, 1))
  _ = voice.add(:urgent, message(3, 1))
  expect voice.play_out() == "3.1@1500"
  _ = voice.set_hold(hold, false)
  expect voice.play_out() == "1.2@1001500 2.1@1002500"
}

test "ending a hold that isn't in force interrupts nothing" {
  var voice = Voice()
  _ = voice.add(:instruction, message(1, 1))
  _ = voice.advance(500)
  expect voice.set_hold(each(Hold.all), false).is_empty()
  expect voice.play_out() == "1.1@0"
}

fn Voice.add_second_long_trial(edit self, number: Int) {
  @add_trial(Trial { number, duration_ms: 1000 })
}

test "a notice spoils a trial from its first millisecond until its time is up" {
  var voice = Voice()
  (at, outcome) = each((0, Outcome.spoiled), (999, Outcome.spoiled), (1000, Outcome.clean))
  voice.add_second_long_trial(1)
  entries = voice.advance(at) + voice.add(:urgent, message(2, 1)) + voice.advance(5000)
  expect entries.size == 2
  expect entries.has(Entry { start: 0, end: 1000, event: :trial(1, outcome) })
  expect entries.has(Entry { start: at, end: at + 1000, event: :spoken(:urgent, message(2, 1)[0]) })
}

test "a notice that ends together with a trial comes first, and the next trial is clean" {
  var voice = Voice()
  voice.add_second_long_trial(1)
  voice.add_second_long_trial(2)
  _ = voice.add(:urgent, message(3, 1))
  expect voice.advance(5000) == [
    Entry { start: 0, end: 1000, event: :spoken(:urgent, message(3, 1)[0]) },
    Entry { start: 0, end: 1000, event: :trial(1, :spoiled) },
    Entry { start: 1000, end: 2000, event: :trial(2, :clean) },
  ]
}

test "a new rate doesn't cut off a notice, whose later sentences take it" {
  var voice = Voice()
  _ = voice.add(:urgent, message(1, 2))
  _ = voice.add(:urgent, message(2, 2))
  _ = voice.advance(900)
  expect voice.set_rate(300) == [instant(900, :rate(300))]
  expect voice.play_out() == "1.1@0 1.2@1000 2.1@1200 2.2@1400"
}

test "a new rate doesn't begin an outdated update's sentence again" {
  var voice = Voice()
  _ = voice.add(:progress, message(1, 1))
  _ = voice.add(:progress, message(2, 2))
  _ = voice.advance(300)
  cut = Entry { start: 0, end: 300, event: :cut(:progress, message(1, 1)[0]) }
  expect voice.set_rate(120) == [cut, instant(300, :replaced(1)), instant(300, :rate(120))]
  expect voice.play_out() == "2.1@300 2.2@800"
}

test "an update that a new rate cuts off begins again after a waiting instruction" {
  var voice = Voice()
  _ = voice.add(:progress, message(1, 1))
  _ = voice.add(:instruction, message(2, 1))
  _ = voice.advance(300)
  _ = voice.set_rate(120)
  expect voice.play_out() == "2.1@300 1.1@800"
}

// At rates 296 and 297, one word takes 203 ms.
test "a sentence carries on at another rate that gives it the same time" {
  var voice = Voice()
  _ = voice.add(:instruction, message(1, 2))
  _ = voice.set_rate(296)
  _ = voice.advance(100)
  expect voice.set_rate(297) == [instant(100, :rate(297))]
  expect voice.play_out() == "1.1@0 1.2@203"
}
