// Compares a station with a model that follows the rules a second at a time. The voice says one
// word a second, and every sentence is "Look up."
import ./supplied { english }

type Few = Int where 1 <= it <= 3
type Step = say(Kind, sentences: Few) | hold(Hold, is_on: Bool) | repeat | wait(seconds: Few)

data Pending {
  id: Int,
  original: Int,
  kind: Kind,
  count: Int,
  sentence: Int = 1,
  is_stale: Bool = false,
}

data Model {
  pending: List<Pending> = [],
  holds: Set<Hold> = Set(),
  speaking: Int? = none,
  is_halfway: Bool = false,
  latest_instruction: Pending? = none,
  last_id: Int = 0,
  second: Int = 0,
  heard: List<Text> = [],
}

fn Model.apply(edit self, step: Step) {
  match step {
    :say(kind, count) => {
      for edit older in @pending {
        if kind is :progress and older.kind is :progress { older.is_stale = true }
      }

      @last_id += 1
      @pending.push(Pending { id: @last_id, original: @last_id, kind, count })
    }
    :hold(hold, true) => _ = @holds.add(hold)
    :hold(hold, false) => _ = @holds.swap_remove(hold)
    :repeat => {
      latest = @latest_instruction else return
      @last_id += 1
      place = (@pending.find_last_where(each => each.original == latest.original) else -1) + 1
      @pending.insert(place, Pending { ..latest, id: @last_id, sentence: 1 })
    }
    :wait(seconds) => for _ in 0..seconds {
      @say_word()
      @second += 1
      @choose()
    }
  }

  @choose()
}

fn Model.say_word(edit self) {
  id = @speaking else return
  edit message = @pending.first_where(each => each.id == id) else panic("it's pending")
  @heard.push(
    "{@second} {id} {message.sentence}/{message.count} {if @is_halfway { "up." } else { "Look" }}"
  )
  if @is_halfway {
    message.sentence += 1
    @speaking = none
  }

  @is_halfway = true
}

fn Model.choose(edit self) {
  is_urgent_only = not @holds.is_empty()
    or @pending.any(each => each.kind is :urgent and each.sentence <= each.count)
  if is_urgent_only and @pending.any(each => each.id == @speaking and each.kind is not :urgent) {
    @speaking = none
  }

  speaking = @speaking
  @pending.retain(
    each => each.sentence <= each.count and (each.id == speaking or not each.is_stale)
  )
  if speaking is not none { return }
  for kind in [Kind.urgent, Kind.instruction, Kind.progress] {
    if is_urgent_only and kind is not :urgent { return }
    next = @pending.first_where(each => each.kind == kind) else continue
    @speaking = next.id
    @is_halfway = false
    if kind is :instruction { @latest_instruction = next }
    return
  }
}

// Every word in the transcript, in the form that the model records it.
fn words_heard(station: Station) -> List<Text> {
  var heard = List<Text>(), next_line = 1
  loop {
    page = station.transcript.page(next_line)
    for line in page.lines {
      fields = line.words().list()
      [_, start, _, "spoken" | "cut", _, id, sentence, ..] = fields else continue
      second = (start.to_int() else panic("it's a time")) / 1000
      for i, word in fields[7..] { heard.push("{second + i} {id} {sentence} {word}") }
    }

    if page.remaining == 0 { return heard }
    next_line += page.lines.size
  }
}

test "a participant hears the model's words at the model's times" (steps: List<Step>) {
  languages: Languages = Map.of_pairs([("en", english)])
  style = Style { language: "en", rate: 60 }
  var now = Clock.monotonic(), station = Station(Clock.now(), now), model = Model {}

  // At the end, lift the holds and let everything be said.
  releases: List<Step> = [:hold(:pause, false), :hold(:silence, false)]
  for step in steps + releases + List.filled(2 * steps.size, Step.wait(3)) {
    match step {
      :say(kind, count) => _ = station.say(kind, "Look up. ".repeat(count), style, languages)
      :hold(hold, is_on) => station.set_hold(hold, is_on)
      :repeat if model.latest_instruction is none => {
        expect station.repeat(style, languages) fails :nothing_to_repeat
      }
      :repeat => _ = station.repeat(style, languages)
      :wait(seconds) => {
        now += 1s * seconds
        station.catch_up(now)
      }
    }

    model.apply(step)
  }

  expect model.pending.is_empty() and station.can_close()
  expect words_heard(station) == model.heard
}

test "a queue is limited by its bytes too" {
  languages: Languages = Map.of_pairs([("en", english)])
  style = Style { language: "en", rate: 60 }
  var station = Station(Clock.now(), Clock.monotonic())
  text = "x".repeat(8192)
  for _ in 0..64 { _ = station.say(:instruction, text, style, languages) }
  expect station.say(:instruction, "x", style, languages) fails :queue_full
  expect station.repeat(style, languages) fails :queue_full
}
