// A station's numbered record of what was spoken.
import shared_state { Queue, Visitor }
import ./refusal { Refusal }
import ./voice { Entry, Kind, Sentence, Source }

// This holds about a day of unbroken speech. Past it the oldest lines go, since a full
// transcript mustn't keep an urgent notice from being spoken.
const max_transcript_bytes = 8 << 20

// A page ends with the line that reaches this size.
const page_bytes = 32 << 10

pub type Transcript {
  lines: Queue<Text> = Queue(),
  first_number: Int = 1,
  bytes: Int = 0,
  pub readonly last_instruction: Frozen<Source>? = none,  // kept even if its lines are discarded
  pub readonly recorded: ProofOnly<List<Entry>> = proof_only([]),
}

// `remaining` counts the lines after the page.
pub data Page { lines: List<Text>, remaining: Size }

pub fn Transcript.new() -> Transcript { Transcript {} }

pub fn Transcript.visit_tables(edit self, edit visitor: Visitor) { @lines.visit(edit visitor) }

pub fn Transcript.record(edit self, entries: [Entry], max_bytes: Size = max_transcript_bytes) {
  claim @recorded == old @recorded + entries

  @recorded = proof_only(@recorded + entries)
  for entry in entries {
    line = "{@first_number + @lines.size()} {entry.start} {entry.end} {describe(entry)}\n"
    @bytes += line.size
    @lines.push_back(line)
    if entry.event is :spoken(:instruction, sentence) | :cut(:instruction, sentence) {
      @last_instruction = sentence.source
    }
  }

  while @bytes > max_bytes {
    oldest = @lines.pop_front() else panic("`bytes` counts only the lines that are kept")
    @bytes -= oldest.size
    @first_number += 1
  }
}

// Returns the lines from the given number on, or from the oldest that's kept.
pub fn Transcript.page(self, first: Size?) -> Page {
  start = (first else @first_number) - @first_number
  if start < 0 { fail Refusal.discarded }
  var lines = List<Text>(), bytes = 0
  while @lines.get(start + lines.size) is some(line) {
    if bytes >= page_bytes {
      return Page { remaining: @lines.size() - start - lines.size, lines }
    }

    bytes += line.size
    lines.push(line)
  }

  Page { lines, remaining: 0 }
}

fn describe(entry: Entry) -> Text {
  match entry.event {
    :spoken(kind, sentence) => "spoken {label(kind, sentence)} {sentence.utterance.words}"
    :cut(kind, sentence) => {
      heard = sentence.utterance.words_within(entry.end - entry.start)
      "cut {label(kind, sentence)} {heard}".trim_end()
    }
    :replaced(message) => "replaced progress {message}"
    :repeat(message, original) => "repeat instruction {original} as {message}"
    :hold(hold, is_on) => "{hold.name} {on_or_off(is_on)}"
  }
}

fn label(kind: Kind, sentence: Sentence) -> Text {
  "{kind.name} {sentence.message} {sentence.number}/{sentence.count}"
}

pub fn on_or_off(is_on: Bool) -> Str {
  if is_on { "on" } else { "off" }
}
