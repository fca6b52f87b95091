// One testing station. It belongs to no connection, so it carries on if its program reconnects.
import ./language { Languages }
import ./refusal { Refusal }
import ./speech { Rate, Style, Utterance }
import ./transcript { Transcript }
import ./trial { Ended, Length, Stage, Trial }
import ./voice { Entry, Hold, Kind, Sentence, Source, Voice }

// Each kind has this much room to itself, so instructions can't crowd out an urgent notice. Every
// request copies its station's queues, which at these sizes takes about 100 microseconds.
const max_waiting_sentences = 5000
const max_waiting_bytes = 1 << 20

// This counts the one that's running.
const max_trials = 1000

const max_ended_trials = 1000

// A trial's place among the remembered ones, whose list grows by doubling.
const bytes_per_ended_trial = 64

pub type Station {
  pub readonly opened: Moment,
  pub readonly voice: Voice = Voice(),
  pub readonly past: Past = Past {},
  time_zero: MonotonicTime,
  last_number: Int = 0,  // the last that was given to a message or a trial
}
  // Messages and trials are numbered as they arrive, so the voice can tell the newer by its number.
  claim @voice.newest_update <= @last_number and @voice.newest_number <= @last_number

  // **Silence.** No message, repeat, trial, new rate or passing of time ends a hold.
  claim every method except [set_hold] {
    @voice.is_paused == old @voice.is_paused and @voice.is_silent == old @voice.is_silent
  }

  // **Transcript.** It's given every entry of the voice's, once and in order, and no others.
  claim @past.transcript.recorded == @voice.history

// What has happened at a station. The transcript discards its oldest lines, so what REPEAT, FINISH
// and a WAIT for a trial need is kept beside it.
pub type Past {
  pub readonly transcript: Transcript = Transcript(),
  last_instruction: Frozen<Source>? = none,  // the last to have a sentence end or be cut off
  ended_trials: Deque<Ended> = Deque(),
}

fn Past.record(edit self, entries: [Entry]) {
  @transcript.record(entries)
  for entry in entries {
    if entry.event is :spoken(:instruction, sentence) | :cut(:instruction, sentence) {
      @last_instruction = sentence.source
    }

    if entry.event is :trial(number, outcome) {
      if @ended_trials.size == max_ended_trials { _ = @ended_trials.pop_front() }
      @ended_trials.push_back(Ended { number, start: entry.start, end: entry.end, outcome })
    }
  }
}

// An accepted message's number, and how many sentences it has.
pub data Receipt { message: Int, sentences: Size }

// The counts are of unfinished sentences, and of waiting or running trials.
pub data Status {
  now: Int,
  speaking: Kind?,
  urgent: Size,
  instructions: Size,
  progress: Size,
  is_paused: Bool,
  is_silent: Bool,
  trials: Int,
  running_trial: Int?,
}

// No sentence or trial begins or ends before `next_end`, unless a request changes one of these.
pub data Outlook { next_end: Int?, running_trial: Int?, last_ended_trial: Int? }

pub fn Station.new(opened: Moment, now: MonotonicTime) -> Station {
  Station { opened, time_zero: now }
}

// The voice needs no timer, since what it said between two requests can be worked out exactly.
// If it fell quiet on the way, this returns the status at the first moment that it did.
pub fn Station.catch_up(edit self, now: MonotonicTime) -> ignorable Status? {
  claim @voice.now == (now - @time_zero).ms() and @time_zero == old @time_zero
  claim if old @voice.turn is not none and @voice.turn is none { result is not none }
  claim if result is some(quiet) {
    quiet.speaking is none and old @voice.now <= quiet.now <= @voice.now
  }

  time = (now - @time_zero).ms()
  var quiet: Status? = none

  // Go a sentence at a time, since a quiet can begin only as one ends.
  while @voice.sentence_end() is some(end) {
    invariant if old @voice.turn is not none and @voice.turn is none { quiet is not none }

    @past.record(@voice.advance(min(end, time)))
    quiet = @status_if_quiet()
    if end >= time { return quiet }
  }

  // The voice is quiet, but a trial may yet end and more speech follow. Only the first quiet
  // matters, so the rest takes one step.
  @past.record(@voice.advance(time))
  quiet
}

pub fn Station.say(
  edit self,
  kind: Kind,
  text: Str,
  style: Style,
  languages: Languages,
) -> Receipt {
  spec prepared = speech.prepare(text, style_for(kind, style), languages)
  spec before = old @voice.queues

  // **Nothing is dropped.** An accepted message is queued whole, behind the others of its kind.
  claim if succeeds {
    ends_with_message(@voice.queues.of_kind(kind), prepared, style.rate, result.message)
  }

  claim if succeeds and kind is not :progress {
    before.of_kind(kind).is_prefix_of(@voice.queues.of_kind(kind))
      and @voice.queues.of_kind(kind).size == before.of_kind(kind).size + prepared.size
  }

  claim if kind is not :instruction { @voice.queues.instructions == before.instructions }
  claim if kind is not :urgent { @voice.queues.urgent == before.urgent }
  claim if fails { identical(self, old self) }

  source = Frozen.of(Source { message: @last_number + 1, text, language: style.language })
  utterances = speech.prepare(text, style_for(kind, style), languages)
  message = @admit(kind, source, utterances, style.rate)
  @past.record(@voice.add(kind, message))
  Receipt { message: @last_number, sentences: message.size }
}

// A notice to leave the room mustn't come a letter at a time.
fn style_for(kind: Kind, style: Style) -> Style {
  if kind is :urgent { Style { ..style, mode: :words } } else { style }
}

spec fn ends_with_message(
  queue: [Sentence],
  utterances: [Utterance],
  rate: Rate,
  message: Int,
) -> Bool {
  first = queue.size - utterances.size
  first >= 0 and every i, utterance in utterances {
    sentence = queue[first + i]
    sentence.utterance == Frozen.of(utterance)
      and sentence.rate == rate
      and sentence.message == message
      and sentence.number == i + 1
      and sentence.count == utterances.size
  }
}

// Queues the instruction that was begun last. It keeps its language, but takes the style's rate and
// mode, so that it can be heard more slowly or spelled.
pub fn Station.repeat(edit self, style: Style, languages: Languages) -> Receipt {
  spec before = old @voice.queues

  // **Silence.** A repeat is queued as an instruction, so a hold applies to it.
  claim @voice.queues.urgent == before.urgent and @voice.queues.progress == before.progress
  claim if succeeds {
    @voice.queues.instructions.size == before.instructions.size + result.sentences
  }

  claim if fails { identical(self, old self) }

  source = @latest_instruction() else fail Refusal.nothing_to_repeat
  utterances = speech.prepare(source.text, Style { ..style, language: source.language }, languages)
  message = @admit(:instruction, source, utterances, style.rate)
  @past.record(@voice.add_repeat(message))
  Receipt { message: @last_number, sentences: message.size }
}

fn Station.latest_instruction(self) -> Frozen<Source>? {
  if @voice.turn?.kind == :instruction { return @voice.queues.instructions[0].source }
  @past.last_instruction
}

// Returns the trial's number.
pub fn Station.add_trial(edit self, duration_ms: Length) -> Int {
  claim fails == ((old @voice.queues).trial_count() >= max_trials)
  claim if fails { identical(self, old self) } else { result == old @last_number + 1 }

  if @voice.queues.trial_count() >= max_trials { fail Refusal.queue_full }
  @last_number += 1
  @voice.add_trial(Trial { number: @last_number, duration_ms })
  @last_number
}

pub fn Station.finish_trial(edit self, number: Int) { @past.record(@voice.finish_trial(number)) }

pub fn Station.stage_of(self, number: Int) -> Stage {
  if @voice.queues.running is some(run) and run.number == number { return :running(run) }
  if @voice.queues.trials.any(waiting => waiting.number == number) { return :waiting }
  for ended in @past.ended_trials {
    if ended.number == number { return :over(ended) }
  }

  fail Refusal.no_trial
}

pub fn Station.status(self) -> Status {
  queues = @voice.queues
  Status {
    now: @voice.now,
    speaking: @voice.turn?.kind,
    urgent: queues.urgent.size,
    instructions: queues.instructions.size,
    progress: queues.progress.size,
    is_paused: @voice.is_paused,
    is_silent: @voice.is_silent,
    trials: queues.trial_count(),
    running_trial: queues.running?.number,
  }
}

pub fn Station.status_if_quiet(self) -> Status? {
  if @voice.turn is none { @status() } else { none }
}

pub fn Station.outlook(self) -> Outlook {
  Outlook {
    next_end: @voice.next_end(),
    running_trial: @voice.queues.running?.number,
    last_ended_trial: @past.ended_trials.last()?.number,
  }
}

pub fn Station.set_hold(edit self, hold: Hold, is_on: Bool) {
  claim @voice.is_paused == if hold is :pause { is_on } else { old @voice.is_paused }
  claim @voice.is_silent == if hold is :silence { is_on } else { old @voice.is_silent }

  @past.record(@voice.set_hold(hold, is_on))
}

pub fn Station.set_rate(edit self, rate: Rate) {
  // **Nothing is dropped.** Every instruction keeps its words and its place.
  claim voice.is_at_rate(@voice.queues.instructions, old @voice.queues.instructions, rate, from: 0)

  @past.record(@voice.set_rate(rate))
}

// Closing a station mustn't be a way to drop a message, or to get around a silent period.
pub fn Station.can_close(self) -> Bool {
  spec queues = @voice.queues
  spec is_all_said = (queues.urgent + queues.instructions + queues.progress).is_empty()
  spec has_trial = queues.running is not none or not queues.trials.is_empty()
  claim result == (is_all_said and not has_trial and not @voice.is_paused and not @voice.is_silent)

  is_idle = @voice.turn is none and @voice.queues.running is none
  is_idle and not @voice.is_paused and not @voice.is_silent
}

// The memory that the transcript has yet to take for what can't be refused: the end of each
// sentence, trial and hold. A sentence's own memory is freed then, but may not suit a line.
pub fn Station.owed_bytes(self) -> Int {
  trials = @voice.queues.trial_count()
  var lines = trials + Hold.all.count(hold => @voice.has_hold(hold)), word_bytes = 0
  for kind in Kind.all {
    queue = @voice.queues.of_kind(kind)
    lines += queue.size
    word_bytes += queue.sum(sentence => sentence.utterance.words.size)
  }

  transcript.bytes_to_record(lines, word_bytes) + trials * bytes_per_ended_trial
}

// Numbers a message's sentences, if there's room for all of them.
fn Station.admit(
  edit self,
  kind: Kind,
  source: Frozen<Source>,
  utterances: [Utterance],
  rate: Rate,
) -> List<Sentence> {
  if utterances.is_empty() { fail Refusal.empty }
  message = List.filled_by(utterances.size, i => Sentence {
    message: @last_number + 1,
    number: u32(i + 1),
    count: u32(utterances.size),
    utterance: Frozen.of(utterances[i]),
    rate,
    source,
  })

  // An update makes its own room, by replacing the one before it.
  if kind is not :progress and not has_room(@voice.queues.of_kind(kind), message) {
    fail Refusal.queue_full
  }

  @last_number += 1
  message
}

fn has_room(waiting: [Sentence], added: [Sentence]) -> Bool {
  waiting.size + added.size <= max_waiting_sentences
    and waiting.sum(bytes_held) + added.sum(bytes_held) <= max_waiting_bytes
}

// A message's source is held until its last sentence has been spoken.
fn bytes_held(sentence: Sentence) -> Int {
  is_last = sentence.number == sentence.count
  sentence.utterance.words.size + if is_last { sentence.source.text.size } else { 0 }
}
