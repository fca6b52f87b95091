// Compares a station with a model that follows the rules a millisecond at a time, and writes its
// own transcript.
import ./pages { lines_of }
import ./speech { Rate }
import ./supplied { english }

const languages: Languages = Map.of_pairs([("en", english)])

table Line | text: Str           | word_count: Int {
  one      | "Sit."              | 1
  two      | "Look up."          | 2
  three    | "Cover one eye."    | 3
  four     | "Read the top row." | 4
}

type Lines = List<Line> where 1 <= it.size <= 3
type Milliseconds = Int where 0 <= it <= 3000
type TrialLength = Int where 100 <= it <= 3000
type Age = Int where 0 <= it <= 5  // how many numbers were given after this one
type Offset = Int where -1 <= it <= 1

type Step =
  | say(Kind, Lines, Rate)
  | hold(Hold, is_on: Bool)
  | repeat(Rate)
  | rate(Rate)
  | trial(TrialLength)
  | finish(Age)
  | wait(Milliseconds)
  | wait_for_end(Offset)    // until just before, at or after the end of the sentence under way
  | wait_for_trial(Offset)  // or of the running trial

// A message, or a trial, which is an instruction that has a time instead of lines.
data Pending {
  id: Int,
  original: Int,
  kind: Kind,
  lines: List<Line>,
  rate: Int,
  finished: Int = 0,
  is_stale: Bool = false,
  trial_ms: Int? = none,
}

fn Pending.is_over(self) -> Bool { @trial_ms is none and @finished == @lines.size }

// The first whole millisecond by which the next sentence can have been said at this rate.
fn Pending.duration(self) -> Int {
  var ms = 0
  while ms * @rate < @lines[@finished].word_count * 60_000 { ms += 1 }
  ms
}

fn Pending.describe(self, speaking: Speaking, now: Int) -> Text {
  line = @lines[@finished]
  duration = speaking.end - speaking.start
  elapsed = now - speaking.start
  var text = "{@kind.name} {@id} {@finished + 1}/{@lines.size}"
  for i, word in line.text.words().list() {
    if (i + 1) * duration <= elapsed * line.word_count { text.add(" {word}") }
  }

  text
}

data Speaking { id: Int, start: Int, end: Int }

data Running { id: Int, start: Int, end: Int, verdict: Text = "clean" }

data Model {
  pending: List<Pending> = [],
  holds: Set<Hold> = Set(),
  speaking: Speaking? = none,
  running: Running? = none,
  latest_instruction: Pending? = none,
  last_id: Int = 0,
  now: Int = 0,
  transcript: List<Text> = [],
  fell_quiet: Int? = none,  // the first time that it did in this step, if it was speaking before
}

fn Model.write(edit self, start: Int, event: Str) {
  @transcript.push("{@transcript.size + 1} {start} {@now} {event}\n")
}

fn Model.place_of(self, speaking: Speaking) -> Size {
  @pending.find_where(each => each.id == speaking.id) else panic("it's pending")
}

fn Model.apply(edit self, step: Step) {
  @fell_quiet = none
  match step {
    :say(kind, lines, rate) => {
      if kind is :urgent { @interrupt() }
      if kind is :progress { @outdate_update() }
      @last_id += 1
      @pending.push(Pending { id: @last_id, original: @last_id, kind, lines, rate })
    }
    :hold(hold, is_on) => if @holds.has(hold) != is_on {
      if is_on { _ = @holds.add(hold) } else { _ = @holds.swap_remove(hold) }
      if is_on { @interrupt() }
      if is_on and hold is :pause { @spoil() }
      @write(@now, "{hold.name} {if is_on { "on" } else { "off" }}")
    }
    :repeat(rate) => {
      latest = @latest_instruction else return
      @last_id += 1
      place = (@pending.find_last_where(each => each.original == latest.original) else -1) + 1
      @pending.insert(place, Pending { ..latest, id: @last_id, rate, finished: 0 })
      @write(@now, "repeat instruction {latest.original} as {@last_id}")
    }
    :rate(rate) => {
      for edit each in @pending { each.rate = rate }
      if @speaking is some(speaking) {
        if speaking.start + @pending[@place_of(speaking)].duration() != speaking.end {
          @interrupt()
        }
      }

      @write(@now, "rate {rate}")
    }
    :trial(ms) => {
      @last_id += 1
      id = @last_id
      @pending.push(Pending {
        id,
        original: id,
        kind: :instruction,
        lines: [],
        rate: 0,
        trial_ms: ms,
      })
    }
    :finish(age) => @finish(@last_id - age)
    :wait(ms) => @wait(ms)
    :wait_for_trial(offset) => if @running is some(running) { @wait(running.end + offset - @now) }
    :wait_for_end(offset) => if @speaking is some(speaking) { @wait(speaking.end + offset - @now) }
  }

  @choose()
}

fn Model.outdate_update(edit self) {
  at = @pending.find_last_where(each => each.kind is :progress) else return
  older = @pending[at]
  begun = older.finished + if @speaking?.id == older.id { 1 } else { 0 }
  if begun < older.lines.size { @write(@now, "replaced progress {older.id}") }
  @pending[at].is_stale = true
}

fn Model.interrupt(edit self) {
  speaking = @speaking else return
  message = @pending[@place_of(speaking)]
  if message.kind is :urgent { return }
  @write(speaking.start, "cut {message.describe(speaking, @now)}")
  if message.is_stale { @write(@now, "replaced progress {message.id}") }
  @speaking = none
}

fn Model.spoil(edit self) {
  if edit @running is some(running) { running.verdict = "spoiled" }
}

fn Model.end_trial(edit self) {
  running = @running.take() else return
  @write(running.start, "{running.verdict} trial {running.id}")
}

fn Model.finish(edit self, id: Int) {
  if @running?.id == id { @end_trial() }
  at = @pending.find_where(each => each.id == id and each.trial_ms is not none) else return
  _ = @pending.remove(at)
  @write(@now, "cancelled trial {id}")
}

fn Model.wait(edit self, ms: Int) {
  was_speaking = @speaking is not none
  for _ in 0..ms {
    @now += 1
    written = @transcript.size
    if @speaking is some(speaking) and speaking.end == @now {
      at = @place_of(speaking)
      @write(speaking.start, "spoken {@pending[at].describe(speaking, @now)}")
      @pending[at].finished += 1
      @speaking = none
    }

    if @running?.end == @now { @end_trial() }
    if @transcript.size > written { @choose() }
    if was_speaking and @speaking is none and @fell_quiet is none { @fell_quiet = @now }
  }
}

fn Model.choose(edit self) {
  speaking = @speaking?.id
  @pending.retain(each => not each.is_over() and (each.id == speaking or not each.is_stale))
  if speaking is not none { return }
  for kind in [Kind.urgent, Kind.instruction, Kind.progress] {
    if (not @holds.is_empty() or @running is not none) and kind is not :urgent { return }
    at = @pending.find_where(each => each.kind == kind) else continue
    next = @pending[at]
    if next.trial_ms is some(ms) {
      @running = Running { id: next.id, start: @now, end: @now + ms }
      _ = @pending.remove(at)
      return
    }

    @speaking = Speaking { id: next.id, start: @now, end: @now + next.duration() }
    if kind is :urgent { @spoil() }
    if kind is :instruction { @latest_instruction = next }
    return
  }
}

fn expect_models_transcript(steps: [Step]) {
  start = Clock.monotonic()
  var station = Station(Clock.now(), start), model = Model {}

  // At the end, lift the holds and let everything be said.
  releases: List<Step> = [:hold(:pause, false), :hold(:silence, false)]
  waits: List<Step> = [:wait_for_end(0), :wait_for_trial(0)]
  for step in steps + releases + List.filled_by(6 * steps.size, i => waits[i % 2]) {
    model.apply(step)
    promised = bytes_taken(station) + station.owed_bytes()
    match step {
      :say(kind, lines, rate) => {
        text = lines.map(line => line.text).join(" ")
        receipt = station.say(kind, text, Style { language: "en", rate }, languages)
        expect receipt == Receipt { message: model.last_id, sentences: lines.size }
      }
      :hold(hold, is_on) => station.set_hold(hold, is_on)
      :repeat(rate) if model.latest_instruction is none => {
        expect station.repeat(Style { language: "en", rate }, languages) fails :nothing_to_repeat
      }
      :repeat(rate) => {
        expect station.repeat(Style { language: "en", rate }, languages).message == model.last_id
      }
      :rate(rate) => station.set_rate(rate)
      :trial(ms) => expect station.add_trial(ms) == model.last_id
      :finish(age) => station.finish_trial(model.last_id - age)
      :wait(_) | :wait_for_end(_) | :wait_for_trial(_) => {
        expect station.catch_up(start + Duration.from_ms(model.now))?.now == model.fell_quiet
      }
    }

    // What can't be refused takes only memory that was set aside for it.
    if step is :hold(_, false) | :finish(_) | :wait(_) | :wait_for_end(_) | :wait_for_trial(_) {
      expect bytes_taken(station) + station.owed_bytes() <= promised
    }

    for id in 1..=model.last_id { expect_models_stage(station, model, id) }
    is_idle = model.pending.is_empty() and model.running is none
    expect station.can_close() == (is_idle and model.holds.is_empty())
  }

  expect model.pending.is_empty() and model.running is none
  expect all_lines(station.past.transcript) == model.transcript
  expect station.owed_bytes() == 0
}

fn bytes_taken(station: Station) -> Int {
  all_lines(station.past.transcript).sum(line => line.size) + 32 * station.past.ended_trials.size
}

fn expect_models_stage(station: Station, model: Model, id: Int) {
  line = model.transcript.first_where(line => line.ends_with(" trial {id}\n"))
  is_waiting = model.pending.any(each => each.id == id and each.trial_ms is not none)
  stage = station.stage_of(id) catch :no_trial {
    expect line is none and not is_waiting and model.running?.id != id
    return
  }

  expect match stage {
    :waiting => is_waiting
    :running(run) => {
      model.running == Running { id, start: run.start, end: run.end, verdict: run.outcome().name }
    }
    :over(ended) => {
      line?.cut(' ').1 == "{ended.start} {ended.end} {ended.outcome.name} trial {id}\n"
    }
  }
}

fn all_lines(transcript: Transcript) -> List<Text> {
  var lines = List<Text>()
  loop {
    page = transcript.page(lines.size + 1)
    lines += lines_of(page)
    if page.remaining == 0 { return lines }
  }
}

test "a participant hears the model's words at the model's times" (steps: List<Step>) {
  expect_models_transcript(steps)
}

// Generated times seldom tie. Here each sentence and trial takes a second.
test "the model's times hold for any three events around the ends of two trials" {
  second: List<Line> = [:one]
  events: List<Step> = [
    :say(:urgent, second, 60),
    :say(:progress, second, 60),
    :hold(:pause, true),
    :hold(:silence, true),
    :repeat(60),
    :finish(2),
    :wait_for_trial(-1),
    :wait(1000),
  ]
  instruction = Step.say(:instruction, second, 60)
  queued: List<Step> = [instruction, :trial(1000), :trial(1000), instruction, :wait(1000)]
  expect_models_transcript(queued + [each(events), each(events), each(events)])
}

test "the model's times hold for a new rate, or the same one, after any three events" {
  two_seconds: List<Line> = [:one, :one]
  events: List<Step> = [
    :say(:urgent, two_seconds, 60),
    :say(:instruction, two_seconds, 60),
    :say(:progress, two_seconds, 60),
    :hold(:silence, true),
    :repeat(60),
    :trial(1000),
    :rate(120),
    :wait_for_end(-1),
    :wait_for_end(0),
  ]
  expect_models_transcript([each(events), each(events), each(events), :rate(each(60, 120))])
}

test "a queue is limited by its bytes too" {
  style = Style { language: "en", rate: 60 }
  var station = Station(Clock.now(), Clock.monotonic())
  text = "x".repeat(8192)
  for _ in 0..64 { _ = station.say(:instruction, text, style, languages) }
  expect station.say(:instruction, "x", style, languages) fails :queue_full
  expect station.repeat(style, languages) fails :queue_full
}

test "the longest line takes no more memory than was set aside for it" {
  start = Clock.monotonic()
  var station = Station { ..Station(Clock.now(), start), last_number: 1_000_000_000 }
  station.catch_up(start + 87_600h)
  _ = station.say(:instruction, "%".repeat(8191), Style { language: "en", rate: 60 }, languages)
  owed = station.owed_bytes()
  station.catch_up(start + 87_610h)
  expect 65_000 < bytes_taken(station) <= owed
}

test "a late look finds the first quiet, though a trial and more speech have come since" {
  start = Clock.monotonic()
  var station = Station(Clock.now(), start)
  for text in ["Sit. Look up.", "Rest."] {
    _ = station.say(:instruction, text, Style { language: "en", rate: 60 }, languages)
    _ = station.add_trial(100)
  }

  expect station.catch_up(start + each(3s, 3500ms, 1h)) == Status {
    now: 3000,
    speaking: none,
    urgent: 0,
    instructions: 1,
    progress: 0,
    is_paused: false,
    is_silent: false,
    trials: 2,
    running_trial: 2,
  }
}
