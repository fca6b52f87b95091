// A station's simulated voice, and the queues that it speaks from. It has no clock: `advance` tells
// it the time, in milliseconds. Each change returns the entries that it adds to the transcript.
import ./speech { Rate, Utterance }
import ./trial { Outcome, Run, Trial }

part voice/specs

pub type Kind = urgent | instruction | progress

// A message as it was sent, which its repeats share.
pub data Source { message: Int, text: Text, language: Text }

// Sentence `number` of the `count` that a message has. Its rate is kept out of its utterance, so
// that changing it copies no words. Its two u32s save memory, since a station can hold thousands.
pub data Sentence {
  message: Int,
  number: u32,
  count: u32,
  utterance: Frozen<Utterance>,
  rate: Rate,
  source: Frozen<Source>,
} where source.message <= message

fn Sentence.duration_ms(self) -> Int { @utterance.duration_ms(@rate) }

// A reason to say nothing but urgent notices. Ending one leaves the other in force.
pub type Hold = pause | silence

pub type Event =
  | spoken(Kind, Sentence)
  | cut(Kind, Sentence)
  | replaced(message: Int)
  | repeat(message: Int, original: Int)
  | hold(Hold, is_on: Bool)
  | trial(number: Int, Outcome)
  | rate(Rate)

pub data Entry { start: Int, end: Int, event: Event }

// The voice is saying the first sentence in this kind's queue.
pub data Turn { kind: Kind, start: Int }

// A sentence stays in its queue until it has been heard to its end. So one that's cut off is simply
// begun again when its turn comes.
pub data Queues {
  urgent: List<Sentence> = [],
  instructions: List<Sentence> = [],
  progress: List<Sentence> = [],
  trials: List<Trial> = [],  // the waiting ones
  running: Run? = none,
}

pub fn Queues.of_kind(self, kind: Kind) -> [Sentence] {
  match kind {
    :urgent => @urgent
    :instruction => @instructions
    :progress => @progress
  }
}

pub fn Queues.trial_count(self) -> Int {
  @trials.size + if @running is none { 0 } else { 1 }
}

// Begins whatever is next, and returns the voice's turn. A trial gives it none.
fn Queues.begin_next(edit self, start: Int, is_held: Bool) -> Turn? {
  if not @urgent.is_empty() { return Turn { kind: :urgent, start } }
  if is_held or @running is not none { return none }
  if @is_trial_next() {
    next = @trials.remove(0)
    @running = Run { number: next.number, start, end: start + next.duration_ms }
    return none
  }

  if not @instructions.is_empty() { return Turn { kind: :instruction, start } }
  if @progress.is_empty() { none } else { Turn { kind: :progress, start } }
}

// Trials and instructions go in the order of their numbers. A repeat goes by its original's, which
// puts it ahead of every waiting trial.
fn Queues.is_trial_next(self) -> Bool {
  next = @trials.first() else return false
  @instructions.is_empty() or next.number < @instructions[0].source.message
}

fn Queues.spoil_trial(edit self) {
  if edit @running is some(run) { run.is_spoiled = true }
}

fn Queues.end_trial(edit self, end: Int) -> Entry {
  run = @running.take() else panic("a trial is running")
  Entry { start: run.start, end, event: :trial(run.number, run.outcome()) }
}

fn Queues.end_of(self, turn: Turn) -> Int { turn.start + @of_kind(turn.kind)[0].duration_ms() }

fn Queues.remove_first(edit self, kind: Kind) -> Sentence {
  match kind {
    :urgent => @urgent.remove(0)
    :instruction => @instructions.remove(0)
    :progress => @progress.remove(0)
  }
}

// Cuts off any sentence under way, and begins whatever is next. An urgent notice is never cut off.
fn Queues.interrupt(edit self, edit turn: Turn?, now: Int, is_held: Bool) -> List<Entry> {
  if turn?.kind == :urgent { return [] }
  entries = if turn is some(under_way) { @cut(under_way, now) } else { List<Entry>() }
  turn = @begin_next(now, is_held)
  entries
}

// Stops a sentence partway. If a newer update was only waiting for it to end, it's dropped.
fn Queues.cut(edit self, turn: Turn, now: Int) -> List<Entry> {
  sentence = @of_kind(turn.kind)[0]
  var entries: List<Entry> = [
    Entry { start: turn.start, end: now, event: :cut(turn.kind, sentence) },
  ]
  if turn.kind is :progress and @progress.last()?.message != sentence.message {
    entries.push(instant(now, :replaced(@progress.remove(0).message)))
  }

  entries
}

// The sentence of a notice that's under way keeps its rate, since it can't be begun again.
fn Queues.set_rate(edit self, rate: Rate) {
  for i, edit sentence in @urgent {
    if i > 0 { sentence.rate = rate }
  }

  for edit sentence in @instructions { sentence.rate = rate }
  for edit sentence in @progress { sentence.rate = rate }
}

fn instant(now: Int, event: Event) -> Entry { Entry { start: now, end: now, event } }

pub type Voice {
  pub readonly queues: Queues = Queues {},
  pub readonly turn: Turn? = none,
  pub readonly now: Int = 0,
  pub readonly is_paused: Bool = false,
  pub readonly is_silent: Bool = false,

  // For proofs only: the newest number of any message or trial, that of the newest update, and
  // every entry that has been returned.
  pub readonly newest_number: ProofOnly<Int> = proof_only(0),
  pub readonly newest_update: ProofOnly<Int> = proof_only(0),
  pub readonly history: ProofOnly<List<Entry>> = proof_only([]),
}
  claim if @turn is some(turn) {
    @queues.of_kind(turn.kind).first() is some(sentence)
      and 0 <= @now - turn.start < sentence.duration_ms()
  }

  claim if @queues.running is some(run) { run.start <= @now <= run.end }

  // **Urgent notices.** Whenever there is one, the voice is saying the oldest.
  claim if not @queues.urgent.is_empty() { @turn?.kind == :urgent }

  // **Silence.** Nothing else is ever being spoken during a pause, a silent period or a trial.
  claim if @is_paused or @is_silent or @queues.running is not none {
    @turn is none or @turn?.kind == :urgent
  }

  // At other times, the voice is never quiet while it has something to say or a trial to begin.
  claim if @turn is none and not (@is_paused or @is_silent or @queues.running is not none) {
    @queues.instructions.is_empty() and @queues.progress.is_empty() and @queues.trials.is_empty()
  }

  // **Order.** No sentence of an update is begun while an instruction or a trial is waiting.
  claim every method {
    if @turn != old @turn and @turn?.kind == :progress {
      @queues.instructions.is_empty() and @queues.trials.is_empty()
    }
  }

  // Instructions are queued in the order of their originals' numbers.
  claim every j, later in @queues.instructions {
    later.message <= @newest_number and every i in 0..j {
      @queues.instructions[i].source.message <= later.source.message
    }
  }

  // So are trials, and none that's waiting is ahead of the instruction under way.
  claim every j, later in @queues.trials {
    later.number <= @newest_number and every i in 0..j { @queues.trials[i].number < later.number }
  }

  claim if @turn?.kind == :instruction { not @queues.is_trial_next() }

  // Once a trial has begun, no instruction that was sent before it is left, or is ever heard again.
  claim if @queues.running is some(run) { @has_only_instructions_after(run.number) }
  claim every entry in @history {
    if entry.event is :trial(number, :clean | :spoiled) { @has_only_instructions_after(number) }
  }

  claim every j, later in @history {
    every i in 0..j { not is_overtaking(@history[i], later) }
  }

  // **Progress.** Only the newest update is ever waiting. An older one may have a sentence under
  // way, but the voice never begins one.
  claim every i, sentence in @queues.progress {
    if i == 0 and @turn?.kind == :progress {
      sentence.message <= @newest_update
    } else {
      sentence.message == @newest_update
    }
  }

  claim every method {
    if @turn != old @turn { not @has_outdated_sentence() }
  }

  // An outdated sentence has the newest update behind it, which is how `cut` can tell.
  claim if @queues.progress.last() is some(last) { last.message == @newest_update }

  // **Trials.** A running one is spoiled if anything has been heard since it began, and only urgent
  // notices have been.
  claim if @queues.running is some(run) {
    (run.is_spoiled or @turn is none) and every entry in @history {
      if takes_time(entry) and not (run.is_spoiled and is_notice(entry)) { entry.end <= run.start }
    }
  }

  // Each begins unspoiled.
  claim every method {
    if @queues.running is some(run) and run.number != old @queues.running?.number {
      not run.is_spoiled
    }
  }

  // **Transcript.** Its entries are in the order that they ended. No two sentences or trials
  // overlap, apart from an urgent notice and a trial that's called spoiled.
  claim every entry in @history {
    entry.start <= entry.end <= @now
      and if takes_time(entry) and @turn is some(turn) {
        entry.end <= turn.start or (is_spoiled(entry) and turn.kind is :urgent)
      }
  }

  claim every j, later in @history {
    every i in 0..j { may_follow(@history[i], later) }
  }

  // A sentence is shown as spoken only if it had its full time, and as cut off only if it didn't.
  claim every entry in @history { is_timed_truly(entry) }

pub fn Voice.new() -> Voice { Voice {} }

pub fn Voice.has_hold(self, hold: Hold) -> Bool {
  if hold is :pause { @is_paused } else { @is_silent }
}

// A method can't call another partway through a change, while the claims on Voice don't hold. So
// each asks this first, takes its steps through Queues, and adds to `history` itself. `set_hold`
// has to write this out, since it needs the answer after its own change.
fn Voice.is_held(self) -> Bool { @is_paused or @is_silent }

// Speaks, and runs trials, until the given time.
pub fn Voice.advance(edit self, now: Int) -> List<Entry> {
  require now >= @now
  claim @history == old @history + result

  // **Nothing is dropped.** A sentence leaves its queue only by being heard, and in its order.
  claim heard(result, :instruction) + @queues.instructions == old @queues.instructions
  claim heard(result, :urgent) + @queues.urgent == old @queues.urgent
  claim heard(result, :progress) + @queues.progress == old @queues.progress

  // The voice keeps up, so a sentence whose time is over has been heard.
  claim @now == now and if @turn is some(turn) { now < @queues.end_of(turn) }
  claim if @queues.running is some(run) { now < run.end }

  // **Silence.** Time doesn't end a hold, and only urgent notices are heard during one.
  claim @is_paused == old @is_paused and @is_silent == old @is_silent
  claim if @is_paused or @is_silent {
    every entry in result { is_notice(entry) or is_trial(entry) }
  }

  // **Progress.** Each sentence that it begins on the way is from the newest update.
  claim @newest_update == old @newest_update and @newest_number == old @newest_number
  claim every i in 1..result.size {
    if result[i].event is :spoken(:progress, sentence) { sentence.message == @newest_update }
  }

  claim if not result.is_empty() { not @has_outdated_sentence() }

  // **Order.** It begins a sentence of an update only once every instruction has been heard.
  claim every i in 1..result.size {
    if result[i].event is :spoken(:progress, _) {
      @queues.instructions.is_empty()
        and every j in i..result.size { result[j].event is not :spoken(:instruction, _) }
    }
  }

  // **Whole sentences.** Each takes its full time, even if it was cut off before.
  claim every entry in result { (is_whole(entry) or is_trial(entry)) and entry.end <= now }

  // **Trials.** A running one stays as it is until its time is up, and ends just then.
  claim if old @queues.running is some(run) {
    if now < run.end { @queues.running == run } else { result.has(ending(run, run.end)) }
  }

  // **One at a time.** Each begins as the one before it ends, and the first was already under way.
  claim every i, entry in result {
    if entry.event is :spoken(kind, _) { entry.start == (old self).start_after(result[..i], kind) }
  }

  claim if @turn is some(turn) { turn.start == (old self).start_after(result, turn.kind) }
  claim if result.is_empty() { @turn == old @turn }

  var entries = List<Entry>()
  while @next_end() is some(end) and end <= now {
    // What has been heard, followed by what's left, is what there was.
    invariant heard(entries, :instruction) + @queues.instructions == old @queues.instructions
    invariant if not entries.is_empty() and @turn?.kind == :progress {
      @queues.instructions.is_empty()
    }

    // A notice outlasts at most one trial, since the next has to wait for it.
    invariant if @turn is not none and entries.last() is some(last) and is_trial(last) {
      @queues.running is none
    }

    entries.push(@end_next(end))
  }

  @now = now
  entries
}

pub fn Voice.sentence_end(self) -> Int? { @queues.end_of(try @turn) }

// The time when the sentence or the trial that's under way ends, whichever is sooner.
pub fn Voice.next_end(self) -> Int? {
  turn = @turn else return @queues.running?.end
  run = @queues.running else return @queues.end_of(turn)
  min(@queues.end_of(turn), run.end)
}

// If a notice and a trial end together, this ends the notice first.
fn Voice.end_next(edit self, end: Int) -> Entry {
  proved require end == @next_end()
  claim if old @queues.running is some(run) {
    if is_trial(result) { result == ending(run, run.end) } else { @queues.running == run }
  }

  is_held = @is_held()
  entry = if @turn is some(turn) and @queues.end_of(turn) == end {
    Entry { start: turn.start, end, event: :spoken(turn.kind, @queues.remove_first(turn.kind)) }
  } else {
    @queues.end_trial(end)
  }

  if entry.event is :spoken(_, _) or @turn is none { @turn = @queues.begin_next(end, is_held) }
  @now = end
  @history = proof_only(@history + [entry])
  entry
}

// Queues the sentences of one message.
pub fn Voice.add(edit self, kind: Kind, message: [Sentence]) -> List<Entry> {
  require not message.is_empty()
  proved require if kind is :progress { message[0].message > @newest_update }
  proved require every sentence in message {
    sentence.message == message[0].message
      and sentence.source.message == sentence.message
      and sentence.message > @newest_number
  }

  claim @newest_number == message[0].message
  claim @queues.instructions
    == old @queues.instructions + if kind is :instruction { message } else { [] }
  claim @queues.urgent == old @queues.urgent + if kind is :urgent { message } else { [] }
  claim @keeps_running(old @queues.running, is_disturbed: kind is :urgent)
  claim @is_paused == old @is_paused and @is_silent == old @is_silent

  // **Progress.** Of older updates, only the sentence that's being spoken is left.
  spec under_way = if old @turn?.kind == :progress { 1 } else { 0 }
  claim @newest_update == if kind is :progress { message[0].message } else { old @newest_update }
  claim @queues.progress == match kind {
    :progress => (old @queues.progress)[..under_way] + message
    :urgent => (old self).progress_after_cut()
    :instruction => old @queues.progress
  }

  // **Transcript.** It's told of the sentence that was cut off, and of the update that was dropped.
  claim @history == old @history + result
  claim result == match kind {
    :urgent => (old self).interruption()
    :instruction => []
    :progress => if (old @queues.progress).get(under_way) is some(unspoken) {
      [instant(@now, :replaced(unspoken.message))]
    } else {
      []
    }
  }

  // A sentence gets no credit for time that has already passed.
  claim @now == old @now and (@turn == old @turn or @turn?.start == @now)

  // Only an urgent notice interrupts, and it never interrupts another.
  claim if old @turn is some(turn) and (kind is not :urgent or turn.kind is :urgent) {
    @turn == turn
  }

  is_held = @is_held()
  var entries = List<Entry>()
  match kind {
    :urgent => {
      @queues.urgent.extend(message)
      @queues.spoil_trial()
      entries = @queues.interrupt(edit @turn, @now, is_held)
    }
    :instruction => @queues.instructions.extend(message)
    :progress => {
      kept = if @turn?.kind == :progress { 1 } else { 0 }
      if @queues.progress.get(kept) is some(unspoken) {
        entries.push(instant(@now, :replaced(unspoken.message)))
      }

      @queues.progress.truncate(kept)
      @queues.progress.extend(message)
      @newest_update = proof_only(message[0].message)
    }
  }

  if @turn is none { @turn = @queues.begin_next(@now, is_held) }
  @newest_number = proof_only(message[0].message)
  @history = proof_only(@history + entries)
  entries
}

// Queues a repeat behind what's left of its original, and ahead of the instructions after that.
pub fn Voice.add_repeat(edit self, repeat: [Sentence]) -> List<Entry> {
  require not repeat.is_empty()

  // Any other repeat would go ahead of the sentence under way, and take over its turn.
  proved require if @turn?.kind == :instruction {
    repeat[0].source.message == @queues.instructions[0].source.message
  }

  proved require every sentence in repeat {
    sentence.message == repeat[0].message
      and sentence.source.message == repeat[0].source.message
      and sentence.message > @newest_number
  }

  claim @newest_number == repeat[0].message

  spec before = old @queues.instructions
  spec place = place_for_repeat(before, repeat[0].source.message)
  claim @queues.instructions == before[..place] + repeat + before[place..]
  claim @queues.urgent == old @queues.urgent and @queues.progress == old @queues.progress
  claim @keeps_running(old @queues.running, is_disturbed: false)
  claim @newest_update == old @newest_update
  claim @is_paused == old @is_paused and @is_silent == old @is_silent
  claim @history == old @history + result
  claim result == [instant(@now, :repeat(repeat[0].message, repeat[0].source.message))]

  // It interrupts nothing, and if the voice is free, it begins now.
  claim @now == old @now
  claim if old @turn is some(turn) {
    @turn == turn and @queues.of_kind(turn.kind)[0] == (old @queues).of_kind(turn.kind)[0]
  } else if not @is_paused and not @is_silent and old @queues.running is none {
    @turn == Turn { kind: :instruction, start: @now }
  }

  is_held = @is_held()
  original = repeat[0].source.message
  later = @queues.instructions.split_off(place_for_repeat(@queues.instructions, original))
  @queues.instructions.extend(repeat)
  @queues.instructions.append(later)
  if @turn is none { @turn = @queues.begin_next(@now, is_held) }
  entries: List<Entry> = [instant(@now, :repeat(repeat[0].message, original))]
  @newest_number = proof_only(repeat[0].message)
  @history = proof_only(@history + entries)
  entries
}

fn place_for_repeat(instructions: [Sentence], original: Int) -> Size {
  instructions.find_where(sentence => sentence.source.message > original) else instructions.size
}

// Queues a trial behind the instructions and trials that are waiting.
pub fn Voice.add_trial(edit self, added: Trial) {
  proved require added.number > @newest_number
  claim @newest_number == added.number
  claim @keeps_speech(old self) and @history == old @history
  claim @keeps_running(old @queues.running, is_disturbed: false)

  is_held = @is_held()
  @queues.trials.push(added)
  @newest_number = proof_only(added.number)
  if @turn is none { @turn = @queues.begin_next(@now, is_held) }
}

// Ends a running trial at once, or cancels a waiting one. Any other number changes nothing.
pub fn Voice.finish_trial(edit self, number: Int) -> List<Entry> {
  claim @keeps_speech(old self) and @history == old @history + result
  claim if old @queues.running is some(run) {
    if run.number == number { result == [ending(run, @now)] } else { @queues.running == run }
  }

  is_held = @is_held()
  var entries = List<Entry>()
  if @queues.running?.number == number {
    entries.push(@queues.end_trial(@now))
    if @turn is none { @turn = @queues.begin_next(@now, is_held) }
  } else if @queues.trials.find_where(waiting => waiting.number == number) is some(place) {
    _ = @queues.trials.remove(place)
    entries.push(instant(@now, :trial(number, :cancelled)))
  }

  @history = proof_only(@history + entries)
  entries
}

// Begins or ends a hold, at once.
pub fn Voice.set_hold(edit self, hold: Hold, is_on: Bool) -> List<Entry> {
  claim @is_paused == if hold is :pause { is_on } else { old @is_paused }
  claim @is_silent == if hold is :silence { is_on } else { old @is_silent }
  claim @queues.instructions == old @queues.instructions and @queues.urgent == old @queues.urgent
  claim @queues.progress
    == if is_on { (old self).progress_after_cut() } else { old @queues.progress }
  claim @newest_update == old @newest_update
  claim @keeps_running(old @queues.running, is_disturbed: @is_paused and not old @is_paused)
  claim if old @turn?.kind == :urgent { @turn == old @turn }
  claim @now == old @now and (@turn is none or @turn == old @turn or @turn?.start == @now)

  // **Transcript.** It's told of the sentence that was cut off, and then of the hold.
  claim @history == old @history + result
  claim if @is_paused == old @is_paused and @is_silent == old @is_silent {
    result.is_empty() and @turn == old @turn
  } else {
    result == (old self).interruption() + [instant(@now, :hold(hold, is_on))]
  }

  edit flag = if hold is :pause { @is_paused } else { @is_silent }
  if flag == is_on { return [] }
  flag = is_on
  if hold is :pause and is_on { @queues.spoil_trial() }

  var entries = @queues.interrupt(edit @turn, @now, is_held: @is_paused or @is_silent)
  entries.push(instant(@now, :hold(hold, is_on)))
  @history = proof_only(@history + entries)
  entries
}

// Gives the queued sentences a new rate, at once.
pub fn Voice.set_rate(edit self, rate: Rate) -> List<Entry> {
  spec is_cut = (old self).is_cut_by(rate)

  // **Nothing is dropped.** Only the rates change, unless an outdated update is cut off.
  claim is_at_rate(@queues.instructions, old @queues.instructions, rate, from: 0)
  claim is_at_rate(@queues.urgent, old @queues.urgent, rate, from: 1)
  spec updates = if is_cut { (old self).progress_after_cut() } else { old @queues.progress }
  claim is_at_rate(@queues.progress, updates, rate, from: 0)
  claim @newest_update == old @newest_update and @newest_number == old @newest_number

  // **Silence.** It ends no hold, and neither ends nor spoils a trial.
  claim @is_paused == old @is_paused and @is_silent == old @is_silent
  claim @keeps_running(old @queues.running, is_disturbed: false)

  // A sentence either ends when it would have, or gets no credit for time that has already passed.
  claim @now == old @now
  claim if not is_cut {
    @turn == old @turn and @sentence_end() == (old self).sentence_end()
  } else if old @turn?.kind == :instruction {
    @turn == Turn { kind: :instruction, start: @now }
  } else {
    @turn is none or @turn?.start == @now
  }

  // **Transcript.** It's told of the sentence that was cut off, as it was, and then of the rate.
  claim @history == old @history + result
  claim result
    == (if is_cut { (old self).interruption() } else { [] }) + [instant(@now, :rate(rate))]

  is_held = @is_held()
  var entries = List<Entry>()
  if @turn is some(turn) {
    sentence = @queues.of_kind(turn.kind)[0]
    if sentence.utterance.duration_ms(rate) != sentence.duration_ms() {
      entries = @queues.interrupt(edit @turn, @now, is_held)
    }
  }

  @queues.set_rate(rate)
  entries.push(instant(@now, :rate(rate)))
  @history = proof_only(@history + entries)
  entries
}
