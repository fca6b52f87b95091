// A station's numbered record of what was spoken.
import ./refusal { Refusal }
import ./voice { Entry, Kind, Sentence }

// This holds about a day of unbroken speech. Past it the oldest lines go, since a full
// transcript mustn't keep an urgent notice from being spoken.
const max_transcript_bytes = 8 << 20

// A page ends with the line that reaches this size.
const page_bytes = 32 << 10

// So does a block.
const block_bytes = 8 << 10

// A line takes no more than this, besides a sentence's words.
const max_bytes_besides_words = 80

// A run of lines. Those before `start` are discarded, and the one there has this number.
type Block { first_number: Int, text: Frozen<Text>, start: Size = 0 }

// A request copies its station, but shares the text of its blocks. A shared_state.Queue
// won't do: it grows by doubling, which can leap past the checks in memory.stet, and then
// it takes no more lines, even to end a pause.
pub type Transcript {
  blocks: List<Block> = [],
  next_number: Int = 1,
  bytes: Int = 0,
  pub readonly recorded: ProofOnly<List<Entry>> = proof_only([]),
}

// Whole lines of a block. A page shares their text, since one line can be hundreds of kilobytes,
// and every connection may be holding a page for a program that's slow to read.
pub type Excerpt { block_text: Frozen<Text>, start: Size, end: Size }

pub fn Excerpt.text(self) -> Str { @block_text.value[@start..@end] }

// `remaining` counts the lines after the page.
pub data Page { excerpts: List<Excerpt>, line_count: Size, remaining: Size }

pub fn Transcript.new() -> Transcript { Transcript {} }

pub fn Transcript.record(edit self, entries: [Entry], max_bytes: Size = max_transcript_bytes) {
  claim @recorded == old @recorded + entries

  @recorded = proof_only(@recorded + entries)
  for entry in entries {
    @add_line("{@next_number} {entry.start} {entry.end} {describe(entry)}\n")
  }

  while @bytes > max_bytes { @discard_oldest_line() }
}

fn Transcript.add_line(edit self, line: Text) {
  if @blocks.last() is some(last) and last.text.size < block_bytes {
    @blocks[@blocks.size - 1].text = Frozen.of(last.text.value + line)
  } else {
    @blocks.push(Block { first_number: @next_number, text: Frozen.of(line) })
  }

  @bytes += line.size
  @next_number += 1
}

fn Transcript.discard_oldest_line(edit self) {
  edit block = @blocks[0]
  end = block.end_of_line(block.start)
  @bytes -= end - block.start
  block.start = end
  block.first_number += 1
  if end == block.text.size { _ = @blocks.remove(0) }
}

fn Block.end_of_line(self, start: Size) -> Size {
  start + (@text.value[start..].find('\n') else panic("a block holds whole lines")) + 1
}

// Returns the lines from the given number on, or from the oldest that's kept.
pub fn Transcript.page(self, first: Size?) -> Page {
  oldest = @blocks.first()?.first_number else @next_number
  number = first else oldest
  if number < oldest { fail Refusal.discarded }
  if number >= @next_number { return Page { excerpts: [], line_count: 0, remaining: 0 } }

  var excerpts = List<Excerpt>(), line_count = 0, bytes = 0
  for block in @blocks[@blocks.partition_point(block => block.first_number <= number) - 1..] {
    var start = block.start
    for _ in block.first_number..number { start = block.end_of_line(start) }

    var end = start
    while end < block.text.size and bytes + end - start < page_bytes {
      end = block.end_of_line(end)
      line_count += 1
    }

    excerpts.push(Excerpt { block_text: block.text, start, end })
    bytes += end - start
    if bytes >= page_bytes { break }
  }

  Page { excerpts, line_count, remaining: @next_number - number - line_count }
}

// The most memory that it can take to record this many lines, with these words among them.
// The allocator may round a block up by a quarter.
pub fn bytes_to_record(lines: Int, word_bytes: Int) -> Int {
  (lines * max_bytes_besides_words + word_bytes) * 5 / 4
}

fn describe(entry: Entry) -> Text {
  match entry.event {
    :spoken(kind, sentence) => "spoken {label(kind, sentence)} {sentence.utterance.words}"
    :cut(kind, sentence) => {
      heard = sentence.utterance.words_within(entry.end - entry.start, sentence.rate)
      "cut {label(kind, sentence)} {heard}".trim_end()
    }
    :replaced(message) => "replaced progress {message}"
    :repeat(message, original) => "repeat instruction {original} as {message}"
    :hold(hold, is_on) => "{hold.name} {on_or_off(is_on)}"
    :trial(number, outcome) => "{outcome.name} trial {number}"
    :rate(rate) => "rate {rate}"
  }
}

fn label(kind: Kind, sentence: Sentence) -> Text {
  "{kind.name} {sentence.message} {sentence.number}/{sentence.count}"
}

pub fn on_or_off(is_on: Bool) -> Str {
  if is_on { "on" } else { "off" }
}
