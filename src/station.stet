// One testing station. It belongs to no connection, so it carries on if its program reconnects.
import shared_state { Visitor }
import ./refusal { Refusal }
import ./speech { Utterance }
import ./transcript { Transcript }
import ./voice { Hold, Kind, Sentence, Voice }

// Each kind has this much room to itself, so instructions can't crowd out an urgent notice.
const max_waiting_sentences = 5000
const max_waiting_bytes = 1 << 20

pub type Station {
  pub readonly opened: Moment,
  pub readonly voice: Voice = Voice(),
  pub readonly transcript: Transcript = Transcript(),
  time_zero: MonotonicTime,
  message_count: Int = 0,
}

pub fn Station.new(opened: Moment, now: MonotonicTime) -> Station {
  Station { opened, time_zero: now }
}

pub fn Station.visit_tables(edit self, edit visitor: Visitor) {
  @transcript.visit_tables(edit visitor)
}

// The voice needs no timer, since what it said between two requests can be worked out exactly.
pub fn Station.catch_up(edit self, now: MonotonicTime) {
  @transcript.record(@voice.advance((now - @time_zero).ms()))
}

// Queues a message, and returns its number.
pub fn Station.say(edit self, kind: Kind, utterances: [Utterance]) -> Int {
  message = @admit(kind, utterances)
  @transcript.record(@voice.add(kind, message))
  @message_count
}

pub fn Station.set_hold(edit self, hold: Hold, is_on: Bool) {
  @transcript.record(@voice.set_hold(hold, is_on))
}

// Numbers a message's sentences, if there's room for all of them.
fn Station.admit(edit self, kind: Kind, utterances: [Utterance]) -> List<Sentence> {
  if utterances.is_empty() { fail Refusal.empty }

  // An update makes its own room, by replacing the one before it.
  if kind is not :progress and not has_room(@voice.queues.of_kind(kind), utterances) {
    fail Refusal.queue_full
  }

  @message_count += 1
  List.filled_by(utterances.size, i => Sentence {
    message: @message_count,
    number: i + 1,
    count: utterances.size,
    utterance: Frozen.of(utterances[i]),
  })
}

fn has_room(waiting: [Sentence], added: [Utterance]) -> Bool {
  bytes = waiting.sum(each => each.utterance.words.size) + added.sum(each => each.words.size)
  waiting.size + added.size <= max_waiting_sentences and bytes <= max_waiting_bytes
}
