// A station's numbered record of what was spoken.
import ./refusal { Refusal }
import ./trial { Ended }
import ./voice { Entry, Kind, Sentence, Source }

// This holds about a day of unbroken speech. Past it the oldest lines go, since a full
// transcript mustn't keep an urgent notice from being spoken.
const max_transcript_bytes = 8 << 20

// A page ends with the line that reaches this size.
const page_bytes = 32 << 10

// So does a block.
const block_bytes = 8 << 10

const max_ended_trials = 1000

// A run of lines, which begins with the one that has this number.
type Block { first_number: Int, lines: List<Text> = [], bytes: Int = 0 }

// A request copies its station, but shares the blocks that it doesn't edit. A shared_state.Queue
// won't do: it grows by doubling, which can leap past the memory checks in session.stet, and then
// it takes no more lines, even to end a pause.
pub type Transcript {
  blocks: List<Frozen<Block>> = [],
  next_number: Int = 1,
  bytes: Int = 0,
  pub readonly last_instruction: Frozen<Source>? = none,  // kept even if its lines are discarded
  pub readonly ended_trials: Deque<Ended> = Deque(),      // as are the latest of these
  pub readonly recorded: ProofOnly<List<Entry>> = proof_only([]),
}

// `remaining` counts the lines after the page.
pub data Page { lines: List<Text>, remaining: Size }

pub fn Transcript.new() -> Transcript { Transcript {} }

pub fn Transcript.record(edit self, entries: [Entry], max_bytes: Size = max_transcript_bytes) {
  claim @recorded == old @recorded + entries

  @recorded = proof_only(@recorded + entries)
  for entry in entries {
    @add_line("{@next_number} {entry.start} {entry.end} {describe(entry)}\n")
    if entry.event is :spoken(:instruction, sentence) | :cut(:instruction, sentence) {
      @last_instruction = sentence.source
    }

    if entry.event is :trial(number, outcome) {
      if @ended_trials.size == max_ended_trials { _ = @ended_trials.pop_front() }
      @ended_trials.push_back(Ended { number, start: entry.start, end: entry.end, outcome })
    }
  }

  while @bytes > max_bytes { @discard_oldest_line() }
}

fn Transcript.add_line(edit self, line: Text) {
  has_room = @blocks.last() is some(last) and last.bytes < block_bytes
  if not has_room {
    @blocks.push(Frozen.of(Block { first_number: @next_number }))
  }

  @blocks[@blocks.size - 1].edit_value((edit block) => {
    block.lines.push(line)
    block.bytes += line.size
  })

  @bytes += line.size
  @next_number += 1
}

fn Transcript.discard_oldest_line(edit self) {
  size = @blocks[0].lines[0].size
  @blocks[0].edit_value((edit block) => {
    _ = block.lines.remove(0)
    block.bytes -= size
    block.first_number += 1
  })

  @bytes -= size
  if @blocks[0].lines.is_empty() { _ = @blocks.remove(0) }
}

// Returns the lines from the given number on, or from the oldest that's kept.
pub fn Transcript.page(self, first: Size?) -> Page {
  oldest = @blocks.first()?.first_number else @next_number
  start = first else oldest
  if start < oldest { fail Refusal.discarded }
  var lines = List<Text>(), bytes = 0
  for block in @blocks {
    for at in max(start - block.first_number, 0)..block.lines.size {
      if bytes >= page_bytes {
        return Page { remaining: @next_number - start - lines.size, lines }
      }

      bytes += block.lines[at].size
      lines.push(block.lines[at])
    }
  }

  Page { lines, remaining: 0 }
}

fn describe(entry: Entry) -> Text {
  match entry.event {
    :spoken(kind, sentence) => "spoken {label(kind, sentence)} {sentence.utterance.words}"
    :cut(kind, sentence) => {
      heard = sentence.utterance.words_within(entry.end - entry.start, sentence.rate)
      "cut {label(kind, sentence)} {heard}".trim_end()
    }
    :replaced(message) => "replaced progress {message}"
    :repeat(message, original) => "repeat instruction {original} as {message}"
    :hold(hold, is_on) => "{hold.name} {on_or_off(is_on)}"
    :trial(number, outcome) => "{outcome.name} trial {number}"
    :rate(rate) => "rate {rate}"
  }
}

fn label(kind: Kind, sentence: Sentence) -> Text {
  "{kind.name} {sentence.message} {sentence.number}/{sentence.count}"
}

pub fn on_or_off(is_on: Bool) -> Str {
  if is_on { "on" } else { "off" }
}
