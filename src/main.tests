// Helpers for the tests in scenes/, which run the real main on a simulated network and clock.
import server/scenarios { wait, write_bytes, write_bytes_until }
import ./supplied

// At this rate, each word takes a second.
pub const hello = "HELLO booth en 60\n"

// At this rate, each word takes half a second.
pub const quick_hello = "HELLO booth en 120\n"

const digits = ascii_set("0123456789")

pub fn with_server(tables: Str = supplied.words_json, scenario: fn()) {
  scenarios.run(
    main,
    settings: ["--listen", "127.0.0.1:8090"],
    files: [("words.json", tables.bytes)],
    scenario,
  )
}

// Sends text on the named connection, which stays open, and returns the reply.
pub fn send(connection: Str, text: Str) -> Text {
  write_bytes(connection, text, 1s).bytes().utf8_lossy()
}

// Sends text, and waits for as long as a reply can take.
pub fn send_and_wait(connection: Str, text: Str) -> Text {
  reply = write_bytes_until(connection, text, 11m, sofar => sofar.bytes().ends_with("\n"))
  reply.bytes().utf8_lossy()
}

// Sends text, and returns the station's time as it arrives, since the network's delay varies.
pub fn send_timed(connection: Str, text: Str) -> Int {
  time_in(send(connection, text + "STATUS\n"))
}

// Sends text at about this time, and returns the exact one.
pub fn send_at(time: Int, text: Str) -> Int {
  wait_until(time)
  at = send_timed("b", quick_hello + text)
  expect time <= at < time + 50
  at
}

// Waits until the booth's clock shows this time, or is just past it.
pub fn wait_until(time: Int) {
  now = send_timed("clock", quick_hello) + 100  // A send waits this long for more of its reply.
  wait(Duration.from_ms(time - now))
}

// Returns the first time that the replies give.
pub fn time_in(replies: Str) -> Int {
  rest = replies.cut_text("now=").1 else panic("there's no time")
  number_in(rest[..rest.bytes.skip(0, digits)])
}

pub fn number_in(text: Str) -> Int { text.to_int() else panic("it isn't a number") }

// Returns the booth's transcript, without the reply's first line.
pub fn read_transcript() -> List<Text> {
  send("reader", hello + "TRANSCRIPT\n").lines()[2..].map(line => copy line)
}

// Gives the booth time to finish a short session, and then returns its transcript.
pub fn read_final_transcript() -> List<Text> {
  wait(20s)
  read_transcript()
}

// Sends an instruction, a trial and a question, and then any other requests, all at 0.
pub fn begin_chart_test(requests: Str = "") {
  script = "INSTRUCTION\nLook at the chart.\n.\nTRIAL 3000\nINSTRUCTION\nWhat did you see?\n.\n"
  replies = send("a", quick_hello + script + requests).lines()[1..4].join(", ")
  expect replies == "OK message=1 sentences=1, OK message=2, OK message=3 sentences=1"
}

// The requests that generated sessions are made of.
pub table Step | request: Str {
  instruction  | "INSTRUCTION\nLook up.\n.\n"
  progress     | "PROGRESS\nHalf done.\n.\n"
  urgent       | "URGENT\nStop.\n.\n"
  repeat       | "REPEAT\n"
  slower       | "RATE 60\n"
  faster       | "RATE 90\n"
  trial        | "TRIAL 1000\n"
  pause        | "PAUSE\n"
  resume       | "RESUME\n"
  silence_on   | "SILENCE ON\n"
  silence_off  | "SILENCE OFF\n"
  status       | "STATUS\n"
  transcript   | "TRANSCRIPT\n"
  join         | hello
}
