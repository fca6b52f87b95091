import ./pages { lines_of }
import ./speech { Utterance }

fn sentence() -> Sentence {
  utterance = Frozen.of(Utterance { words: "Cover one eye.", word_count: 3 })
  source = Frozen.of(voice.Source { message: 7, text: "Sit. Cover 1 eye. Read.", language: "en" })
  Sentence { message: 7, number: 2, count: 3, utterance, rate: 120, source }
}

fn replacements(count: Size) -> List<Entry> {
  List.filled(count, Entry { start: 0, end: 0, event: :replaced(1) })
}

test "a sentence that was cut off shows only the words that were finished" {
  var transcript = Transcript()
  transcript.record([
    Entry { start: 0, end: 499, event: :cut(:instruction, sentence()) },
    Entry { start: 1000, end: 2000, event: :cut(:instruction, sentence()) },
    Entry { start: 3000, end: 4500, event: :spoken(:instruction, sentence()) },
  ])
  expect lines_of(transcript.page(none)) == [
    "1 0 499 cut instruction 7 2/3\n",
    "2 1000 2000 cut instruction 7 2/3 Cover one\n",
    "3 3000 4500 spoken instruction 7 2/3 Cover one eye.\n",
  ]
}

test "pages give every line once" {
  var transcript = Transcript(), lines = List<Text>()
  transcript.record(replacements(3000))
  expect transcript.page(none).remaining > 0
  while lines.size < 3000 {
    page = transcript.page(lines.size + 1)
    lines += lines_of(page)
    expect page.remaining == 3000 - lines.size
  }

  expect lines == List.filled_by(3000, i => "{i + 1} 0 0 replaced progress 1\n")
  expect transcript.page(9000) == Page { excerpts: [], line_count: 0, remaining: 0 }
}

test "a full transcript discards its oldest lines, and says so" {
  var transcript = Transcript()
  transcript.record(replacements(5), max_bytes: 60)
  expect lines_of(transcript.page(none))
    == ["4 0 0 replaced progress 1\n", "5 0 0 replaced progress 1\n"]
  expect transcript.page(3) fails :discarded
}

type WordCount = Int where 1 <= it <= 5000
type KeptBytes = Int where 0 <= it <= 100_000

// The longest of these lines fill a block by themselves.
test "from any line on, a page has the latest lines that fit the limit" (
  word_counts: List<WordCount>,
  max_bytes: KeptBytes,
) {
  var transcript = Transcript(), written = List<Text>(), discarded = 0
  for count in word_counts {
    utterance = Frozen.of(Utterance { words: "go ".repeat(count).trim(), word_count: u32(count) })
    event = voice.Event.spoken(:urgent, Sentence { ..sentence(), utterance })
    transcript.record([Entry { start: 0, end: 1, event }], max_bytes)
    written.push("{written.size + 1} 0 1 spoken urgent 7 2/3 {utterance.words}\n")
    while written[discarded..].sum(line => line.size) > max_bytes { discarded += 1 }
  }

  expect transcript.page(none) == transcript.page(discarded + 1)
  for skipped in 0..discarded { expect transcript.page(skipped + 1) fails :discarded }
  for skipped in discarded..=written.size {
    page = transcript.page(skipped + 1)
    expect lines_of(page) == written[skipped..written.size - page.remaining]
    expect page.remaining == 0 or lines_of(page).sum(line => line.size) >= page_bytes
    expect page.line_count == 0
      or lines_of(page)[..page.line_count - 1].sum(line => line.size) < page_bytes
  }
}
