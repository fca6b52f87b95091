// These tests run the real main on a simulated network and clock.
import tasks
import server/scenarios { checkpoint, send_sigterm, wait, write_bytes, write_bytes_until }
import ./supplied

// At this rate, each word takes a second.
pub const hello = "HELLO booth en 60\n"

// At this rate, each word takes half a second.
pub const quick_hello = "HELLO booth en 120\n"

const digits = ascii_set("0123456789")

pub fn with_server(scenario: fn()) {
  scenarios.run(
    main,
    settings: ["--listen", "127.0.0.1:8090"],
    files: [("words.json", supplied.words_json.bytes)],
    scenario,
  )
}

// Sends text on the named connection, which stays open, and returns the reply.
pub fn send(connection: Str, text: Str) -> Text {
  write_bytes(connection, text, 1s).bytes().utf8_lossy()
}

// Sends text, and waits for as long as a reply can take.
pub fn send_and_wait(connection: Str, text: Str) -> Text {
  reply = write_bytes_until(connection, text, 11m, sofar => sofar.bytes().ends_with("\n"))
  reply.bytes().utf8_lossy()
}

// Sends text, and returns the station's time as it arrives, since the network's delay varies.
pub fn send_timed(connection: Str, text: Str) -> Int {
  time_in(send(connection, text + "STATUS\n"))
}

// Sends text at about this time, and returns the exact one.
pub fn send_at(time: Int, text: Str) -> Int {
  wait_until(time)
  at = send_timed("b", quick_hello + text)
  expect time <= at < time + 50
  at
}

// Waits until the booth's clock shows this time, or is just past it.
pub fn wait_until(time: Int) {
  now = send_timed("clock", quick_hello) + 100  // A send waits this long for more of its reply.
  wait(Duration.from_ms(time - now))
}

// Returns the first time that the replies give.
pub fn time_in(replies: Str) -> Int {
  rest = replies.cut_text("now=").1 else panic("there's no time")
  number_in(rest[..rest.bytes.skip(0, digits)])
}

pub fn number_in(text: Str) -> Int { text.to_int() else panic("it isn't a number") }

// Returns the booth's transcript, without the reply's first line.
pub fn read_transcript() -> List<Text> {
  send("reader", hello + "TRANSCRIPT\n").lines()[2..].map(line => copy line)
}

// Gives the booth time to finish a short session, and then returns its transcript.
pub fn read_final_transcript() -> List<Text> {
  wait(20s)
  read_transcript()
}

// Sends an instruction, a trial and a question, and then any other requests, all at 0.
pub fn begin_chart_test(requests: Str = "") {
  script = "INSTRUCTION\nLook at the chart.\n.\nTRIAL 3000\nINSTRUCTION\nWhat did you see?\n.\n"
  replies = send("a", quick_hello + script + requests).lines()[1..4].join(", ")
  expect replies == "OK message=1 sentences=1, OK message=2, OK message=3 sentences=1"
}

// The requests that generated sessions are made of.
pub table Step | request: Str {
  instruction  | "INSTRUCTION\nLook up.\n.\n"
  progress     | "PROGRESS\nHalf done.\n.\n"
  urgent       | "URGENT\nStop.\n.\n"
  repeat       | "REPEAT\n"
  slower       | "RATE 60\n"
  faster       | "RATE 90\n"
  trial        | "TRIAL 1000\n"
  pause        | "PAUSE\n"
  resume       | "RESUME\n"
  silence_on   | "SILENCE ON\n"
  silence_off  | "SILENCE OFF\n"
  status       | "STATUS\n"
  transcript   | "TRANSCRIPT\n"
  join         | hello
}

test "a second program joins the station that the first opened" with scenarios {
  with_server(() => {
    first = send("a", hello)
    expect first.starts_with("OK language=en rate=60 opened=")
    wait(5s)
    expect send("b", hello) == first
    expect send("c", "HELLO other en 60\n") != first
  })
}

test "a program gets its first language that has a table, and the nearest rate" with scenarios {
  with_server(() => {
    expect send("a", "LANGUAGES\n") == "OK en hi\n"
    expect send("a", "HELLO booth ta,HI-in,en 150\r\n").starts_with("OK language=hi rate=150 ")
    expect send("a", "HELLO booth en,hi 999\n").starts_with("OK language=en rate=300 ")
    expect send("a", "HELLO booth en 1\n").starts_with("OK language=en rate=60 ")
    expect send("a", "HELLO booth ta 150\n") == "ERR no_language\n"
    expect write_bytes("a", "QUIT\n", 1s).is_closed()
  })
}

test "only a program that has said HELLO may stay quiet" with scenarios {
  with_server(() => {
    _ = send("a", hello)
    _ = send("b", "LANGUAGES\n")
    wait(5m)
    expect send("a", "LANGUAGES\n") == "OK en hi\n"
    expect send("b", "") == "BYE timeout\n"
  })
}

test "a program that hasn't said HELLO can do nothing at a station" with scenarios {
  with_server(() => {
    _ = send("a", hello + "SILENCE ON\n")
    request = each(
      "WAIT",
      "SILENCE OFF",
      "PAUSE",
      "REPEAT",
      "RATE 100",
      "TRANSCRIPT",
      "CLOSE",
      "TRIAL 100",
      "FINISH 1",
      "WAIT END 1 0",
    )
    expect send("b", "{request}\n") == "ERR no_station\n"
    expect send("a", "STATUS\n").ends_with(" pause=off silence=on\n")
  })
}

test "a line that isn't a command closes the connection" with scenarios {
  with_server(() => {
    line = each(
      "",
      "SING",
      "HELLO",
      "HELLO Booth en 60",
      "HELLO booth en 0",
      "SILENCE",
      "SILENCE off",
      "RATE",
      "RATE 0",
      "RATE -5",
      "RATE 1.5",
      "TRIAL",
      "TRIAL 99",
      "TRIAL 600001",
      "TRIAL 1s",
      "FINISH",
      "FINISH 0",
      "WAIT END 2",
      "WAIT END 2 -1",
      "WAIT BEGIN 2 600001",
      "WAIT START 2 0",
      "x".repeat(2000),
    )
    reply = write_bytes("a", "{line}\nHELLO booth en 60\n", 1s)
    expect reply.bytes() == "ERR bad_command\n"
    expect reply.is_closed()
  })
}

test "a full server still lets programs join its stations" with scenarios {
  with_server(() => {
    hellos = List.filled_by(256, i => "HELLO booth-{i} en 60\n").join("")
    expect send("a", hellos).count("OK ") == 256
    expect send("a", "HELLO another en 60\n") == "ERR too_many_stations\n"
    expect send("b", "HELLO booth-7 en 60\n").starts_with("OK ")
    expect send("b", "CLOSE\nHELLO another en 60\n").starts_with("OK\nOK ")
  })
}

test "a shutdown tells an idle program, and doesn't wait for it" with scenarios {
  with_server(() => {
    _ = send("a", hello)
    since = checkpoint()
    send_sigterm()
    expect since.exit_codes() == [0]
    expect checkpoint().at - since.at < 1000
    expect send("a", "") == "BYE stopping\n"
  })
}

test "a station closes only when all is said, and then opens afresh" with scenarios {
  with_server(() => {
    _ = send("a", hello + "INSTRUCTION\nSit.\n.\n")
    _ = send("b", hello)
    expect send("a", "CLOSE\nPAUSE\nCLOSE\nRESUME\n") == "ERR busy\nOK\nERR busy\nOK\n"
    wait(5s)
    expect send("a", "SILENCE ON\nCLOSE\nSILENCE OFF\nCLOSE\n") == "OK\nERR busy\nOK\nOK\n"
    expect send("b", "STATUS\n") == "ERR no_station\n"
    expect send("a", hello + "REPEAT\n").ends_with("ERR nothing_to_repeat\n")
    expect send("b", "TRANSCRIPT\n") == "OK lines=0 remaining=0\n"
  })
}

test "a CLOSE that races an instruction, a trial or a hold never undoes one that was accepted"
    with scenarios {
  with_server(() => {
    (request, status) = each(
      ("INSTRUCTION\n{"word ".repeat(60)}\n.\n", " instruction=1 "),
      ("TRIAL 60000\n", " running=1\n"),
      ("PAUSE\n", " pause=on "),
      ("SILENCE ON\n", " silence=on\n"),
    )
    requests: List<Text> = [request, "CLOSE\n"]
    for i in 0..2 { _ = send("program-{i}", hello) }

    replies = simulate(only: [], () => tasks.map_index(2, i => send("program-{i}", requests[i])))
    is_accepted = replies[0].starts_with("OK")
    expect if is_accepted {
      replies[1] == "ERR busy\n"
    } else {
      replies == ["ERR no_station\n", "OK\n"]
    }

    expect send("reader", hello + "STATUS\n").contains(status) == is_accepted
  })
}
