// Carries out a program's requests at its station, and words the replies.
import server/listener
import ./language { Languages }
import ./protocol { Hello, Request, TrialWait }
import ./refusal { Refusal }
import ./speech { Style }
import ./state
import ./station { Outlook, Receipt, Station, Status }
import ./transcript { on_or_off }
import ./trial { Stage }
import ./voice { Kind }

const shutdown_check_interval = 1s
const piece_bytes = 16 << 10

// What a connection agreed on in its latest HELLO.
pub type Session { station: Text, style: Style }

// Returns the new session, and the reply that gives its terms.
pub fn negotiate(hello: Hello, languages: Languages) -> (Session, Text) {
  tag = language.negotiate(hello.languages, languages) else fail Refusal.no_language
  style = Style { language: tag, rate: speech.negotiate_rate(hello.rate) }
  opened = state.open_station(hello.station)
  reply = "OK language={tag} rate={style.rate} opened={opened}\n"
  (Session { station: hello.station, style }, reply)
}

pub fn Session.say(self, kind: Kind, text: Str, languages: Languages) -> Text {
  accepted(state.change_station(@station, (station, room) => {
    room.check_message(kind, text)
    station.say(kind, text, @style, languages)
  }))
}

pub fn Session.answer(edit self, request: Request, languages: Languages) -> Text {
  match request {
    :repeat => accepted(@add_work(station => station.repeat(@style, languages)))
    :rate(wanted) => {
      rate = speech.negotiate_rate(wanted)
      @add_work(station => station.set_rate(rate))
      @style.rate = rate
      "OK rate={rate}\n"
    }
    :trial(duration_ms) => {
      number = @add_work(station => station.add_trial(duration_ms))
      "OK message={number}\n"
    }
    :finish(number) => state.change_station(@station, (station, _) => {
      station.finish_trial(number)
      trial_reply(number, station.stage_of(number), station.voice.now)
    })
    :hold(hold, is_on) => {
      state.change_station(@station, (station, room) => {
        // Ending a hold is never refused, since a station can't be closed until it has ended.
        if is_on and not station.voice.has_hold(hold) { room.check(:hold) }
        station.set_hold(hold, is_on)
      })

      "OK\n"
    }
    :spell(is_on) => {
      @style.mode = if is_on { :spelling } else { :words }
      "OK\n"
    }
    :close => {
      state.close_station(@station)
      "OK\n"
    }
    :status => state.look_at_station(@station, station => status_reply(station.status()))
  }
}

// Makes a change that's among the first to be refused when memory is short.
fn Session.add_work<R: Copy + Owned>(self, act: pure fn(edit Station) -> R fails Refusal) -> R {
  state.change_station(@station, (station, room) => {
    room.check(:work)
    act(edit station)
  })
}

// The page goes in small pieces, so that the connection never has to buffer a long line.
pub fn Session.send_transcript(self, edit connection: listener.Connection, first: Size?) {
  page = state.look_at_station(@station, station => station.past.transcript.page(first))
  connection.send("OK lines={page.line_count} remaining={page.remaining}\n")
  for excerpt in page.excerpts {
    for piece in excerpt.text().bytes.chunks(piece_bytes) { connection.send(piece) }
  }
}

// Replies with the status as it was when the voice first had nothing that it may say.
pub fn Session.wait_for_quiet(self, edit connection: listener.Connection) -> Text {
  watcher = state.watch_station(@station)
  connection.flush()
  loop {
    if watcher.first_quiet() is some(status) { return status_reply(status) }
    (now, outlook) = watcher.look(station => (station.voice.now, station.outlook()))
    @wait_for_change(edit connection, until_next_end(outlook, now), () => {
      watcher.first_quiet() is not none or watcher.has_news(outlook)
    })
  }
}

// Replies with a trial's state once it has reached the milestone, or the limit has passed.
pub fn Session.wait_for_trial(self, edit connection: listener.Connection, wait: TrialWait) -> Text {
  deadline = Clock.monotonic() + wait.limit
  watcher = state.watch_station(@station)
  connection.flush()
  loop {
    time_left = deadline - Clock.monotonic()
    (stage, now, outlook) =
      watcher.look(station => (station.stage_of(wait.number), station.voice.now, station.outlook()))
    if stage.has_reached(wait.milestone) or time_left <= 0s {
      return trial_reply(wait.number, stage, now)
    }

    timeout = min(time_left, until_next_end(outlook, now))
    @wait_for_change(edit connection, timeout, () => watcher.has_news(outlook))
  }
}

// This may return early, so its callers look at the station again.
fn Session.wait_for_change(
  self,
  edit connection: listener.Connection,
  timeout: Duration,
  has_changed: concurrent nonblocking fn() -> Bool,
) {
  connection.mark_idle()
  if listener.is_draining() { fail listener.EndReason.draining }

  // A program that has closed only its sending side still gets its replies.
  _ = connection.wait_for(
    state.changes_to(@station),
    min(timeout, shutdown_check_interval),
    has_changed,
  )
}

fn until_next_end(outlook: Outlook, now: Int) -> Duration {
  outlook.next_end.map(end => Duration.from_ms(end - now)) else forever
}

fn accepted(receipt: Receipt) -> Text {
  "OK message={receipt.message} sentences={receipt.sentences}\n"
}

fn status_reply(status: Status) -> Text {
  "OK now={status.now} speaking={status.speaking?.name else "nothing"}"
    + " urgent={status.urgent} instruction={status.instructions} progress={status.progress}"
    + " pause={on_or_off(status.is_paused)} silence={on_or_off(status.is_silent)}"
    + "{trial_fields(status)}\n"
}

fn trial_fields(status: Status) -> Text {
  if status.trials == 0 { return "" }
  running = if status.running_trial is some(number) { "{number}" } else { "none" }
  " trials={status.trials} running={running}"
}

fn trial_reply(number: Int, stage: Stage, now: Int) -> Text {
  fields = match stage {
    :waiting => "state=waiting"
    :running(run) => "state=running start={run.start} end={run.end}"
    :over(ended) if ended.outcome is :cancelled => "state=cancelled"
    :over(ended) => "state={ended.outcome.name} start={ended.start} end={ended.end}"
  }

  "OK trial={number} {fields} now={now}\n"
}
