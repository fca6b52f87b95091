// These tests run the real main on a simulated network and clock.
import tasks
import server/scenarios { checkpoint, close, send_sigterm, wait, write_bytes, write_bytes_until }
import ./supplied

// At this rate, each word takes a second.
pub const hello = "HELLO booth en 60\n"

// At this rate, each word takes half a second.
pub const quick_hello = "HELLO booth en 120\n"

const digits = ascii_set("0123456789")

pub fn with_server(scenario: fn()) {
  scenarios.run(
    main,
    settings: ["--listen", "127.0.0.1:8090"],
    files: [("words.json", supplied.words_json.bytes)],
    scenario,
  )
}

// Sends text on the named connection, which stays open, and returns the reply.
pub fn send(connection: Str, text: Str) -> Text {
  write_bytes(connection, text, 1s).bytes().utf8_lossy()
}

// Sends text, and waits for as long as a reply can take.
pub fn send_and_wait(connection: Str, text: Str) -> Text {
  reply = write_bytes_until(connection, text, 11m, sofar => sofar.bytes().ends_with("\n"))
  reply.bytes().utf8_lossy()
}

// Sends text, and returns the station's time as it arrives, since the network's delay varies.
pub fn send_timed(connection: Str, text: Str) -> Int {
  time_in(send(connection, text + "STATUS\n"))
}

// Sends text at about this time, and returns the exact one.
pub fn send_at(time: Int, text: Str) -> Int {
  wait_until(time)
  at = send_timed("b", quick_hello + text)
  expect time <= at < time + 50
  at
}

// Waits until the booth's clock shows this time, or is just past it.
pub fn wait_until(time: Int) {
  now = send_timed("clock", quick_hello) + 100  // A send waits this long for more of its reply.
  wait(Duration.from_ms(time - now))
}

// Returns the first time that the replies give.
pub fn time_in(replies: Str) -> Int {
  rest = replies.cut_text("now=").1 else panic("there's no time")
  number_in(rest[..rest.bytes.skip(0, digits)])
}

pub fn number_in(text: Str) -> Int { text.to_int() else panic("it isn't a number") }

// Returns the booth's transcript, without the reply's first line.
pub fn read_transcript() -> List<Text> {
  send("reader", hello + "TRANSCRIPT\n").lines()[2..].map(line => copy line)
}

// Gives the booth time to finish a short session, and then returns its transcript.
pub fn read_final_transcript() -> List<Text> {
  wait(20s)
  read_transcript()
}

// Sends an instruction, a trial and a question, and then any other requests, all at 0.
pub fn begin_chart_test(requests: Str = "") {
  script = "INSTRUCTION\nLook at the chart.\n.\nTRIAL 3000\nINSTRUCTION\nWhat did you see?\n.\n"
  replies = send("a", quick_hello + script + requests).lines()[1..4].join(", ")
  expect replies == "OK message=1 sentences=1, OK message=2, OK message=3 sentences=1"
}

// The requests that generated sessions are made of.
pub table Step | request: Str {
  instruction  | "INSTRUCTION\nLook up.\n.\n"
  progress     | "PROGRESS\nHalf done.\n.\n"
  urgent       | "URGENT\nStop.\n.\n"
  repeat       | "REPEAT\n"
  slower       | "RATE 60\n"
  faster       | "RATE 90\n"
  trial        | "TRIAL 1000\n"
  pause        | "PAUSE\n"
  resume       | "RESUME\n"
  silence_on   | "SILENCE ON\n"
  silence_off  | "SILENCE OFF\n"
  status       | "STATUS\n"
  transcript   | "TRANSCRIPT\n"
  join         | hello
}

test "a second program joins the station that the first opened" with scenarios {
  with_server(() => {
    first = send("a", hello)
    expect first.starts_with("OK language=en rate=60 opened=")
    wait(5s)
    expect send("b", hello) == first
    expect send("c", "HELLO other en 60\n") != first
  })
}

test "a program gets its first language that has a table, and the nearest rate" with scenarios {
  with_server(() => {
    expect send("a", "LANGUAGES\n") == "OK en hi\n"
    expect send("a", "HELLO booth ta,HI-in,en 150\r\n").starts_with("OK language=hi rate=150 ")
    expect send("a", "HELLO booth en,hi 999\n").starts_with("OK language=en rate=300 ")
    expect send("a", "HELLO booth en 1\n").starts_with("OK language=en rate=60 ")
    expect send("a", "HELLO booth ta 150\n") == "ERR no_language\n"
    expect write_bytes("a", "QUIT\n", 1s).is_closed()
  })
}

test "only a program that has said HELLO may stay quiet" with scenarios {
  with_server(() => {
    _ = send("a", hello)
    _ = send("b", "LANGUAGES\n")
    wait(5m)
    expect send("a", "LANGUAGES\n") == "OK en hi\n"
    expect send("b", "") == "BYE timeout\n"
  })
}

test "a program that hasn't said HELLO can do nothing at a station" with scenarios {
  with_server(() => {
    _ = send("a", hello + "SILENCE ON\n")
    request = each(
      "WAIT",
      "SILENCE OFF",
      "PAUSE",
      "REPEAT",
      "RATE 100",
      "TRANSCRIPT",
      "CLOSE",
      "TRIAL 100",
      "FINISH 1",
      "WAIT END 1 0",
    )
    expect send("b", "{request}\n") == "ERR no_station\n"
    expect send("a", "STATUS\n").ends_with(" pause=off silence=on\n")
  })
}

test "a line that isn't a command closes the connection" with scenarios {
  with_server(() => {
    line = each(
      "",
      "SING",
      "HELLO",
      "HELLO Booth en 60",
      "HELLO booth en 0",
      "SILENCE",
      "SILENCE off",
      "RATE",
      "RATE 0",
      "RATE -5",
      "RATE 1.5",
      "TRIAL",
      "TRIAL 99",
      "TRIAL 600001",
      "TRIAL 1s",
      "FINISH",
      "FINISH 0",
      "WAIT END 2",
      "WAIT END 2 -1",
      "WAIT BEGIN 2 600001",
      "WAIT START 2 0",
      "x".repeat(2000),
    )
    reply = write_bytes("a", "{line}\nHELLO booth en 60\n", 1s)
    expect reply.bytes() == "ERR bad_command\n"
    expect reply.is_closed()
  })
}

test "a full server still lets programs join its stations" with scenarios {
  with_server(() => {
    hellos = List.filled_by(256, i => "HELLO booth-{i} en 60\n").join("")
    expect send("a", hellos).count("OK ") == 256
    expect send("a", "HELLO another en 60\n") == "ERR too_many_stations\n"
    expect send("b", "HELLO booth-7 en 60\n").starts_with("OK ")
    expect send("b", "CLOSE\nHELLO another en 60\n").starts_with("OK\nOK ")
  })
}

test "a shutdown tells an idle program, and doesn't wait for it" with scenarios {
  with_server(() => {
    _ = send("a", hello)
    since = checkpoint()
    send_sigterm()
    expect since.exit_codes() == [0]
    expect checkpoint().at - since.at < 1000
    expect send("a", "") == "BYE stopping\n"
  })
}

test "another program's notice interrupts an instruction, which then resumes" with scenarios {
  with_server(() => {
    reply = send("a", hello + "INSTRUCTION\nSit down. Read\nline 3.\n.\n")
    expect reply.ends_with("\nOK message=1 sentences=2\n")
    wait(3400ms)
    at = send_timed("b", "HELLO booth hi 120\nURGENT\n2 मिनट रुकिए।\n.\n")
    expect send("a", "STATUS\n").contains("speaking=urgent urgent=1 instruction=1 ")
    expect read_final_transcript() == [
      "1 0 2000 spoken instruction 1 1/2 Sit down.",
      "2 2000 {at} cut instruction 1 2/2 Read",
      "3 {at} {at + 1500} spoken urgent 2 1/1 दो मिनट रुकिए।",
      "4 {at + 1500} {at + 4500} spoken instruction 1 2/2 Read line three.",
    ]
    expect send("a", "TRANSCRIPT 4\n").starts_with("OK lines=1 remaining=0\n4 {at + 1500} ")
  })
}

test "an instruction that's cut after No. resumes from its sentence's start" with scenarios {
  with_server(() => {
    reply = send("a", hello + "INSTRUCTION\nGo to Room No. 5 now.\n.\n")
    expect reply.ends_with("\nOK message=1 sentences=1\n")
    wait(4500ms)
    at = send_timed("a", "URGENT\nWait.\n.\n")
    expect read_final_transcript() == [
      "1 0 {at} cut instruction 1 1/1 Go to Room No.",
      "2 {at} {at + 1000} spoken urgent 2 1/1 Wait.",
      "3 {at + 1000} {at + 7000} spoken instruction 1 1/1 Go to Room No. five now.",
    ]
  })
}

test "an instruction that's typed with | resumes from its unfinished sentence" with scenarios {
  with_server(() => {
    reply = send("a", "HELLO booth hi 60\nINSTRUCTION\nकुर्सी पर बैठिए| पंक्ति 5 पढ़िए|\n.\n")
    expect reply.ends_with("\nOK message=1 sentences=2\n")
    wait(4500ms)
    at = send_timed("a", "URGENT\nरुकिए।\n.\n")
    expect read_final_transcript() == [
      "1 0 3000 spoken instruction 1 1/2 कुर्सी पर बैठिए|",
      "2 3000 {at} cut instruction 1 2/2 पंक्ति",
      "3 {at} {at + 1000} spoken urgent 2 1/1 रुकिए।",
      "4 {at + 1000} {at + 4000} spoken instruction 1 2/2 पंक्ति पाँच पढ़िए|",
    ]
  })
}

test "a lost connection loses only the message that it hadn't finished sending" with scenarios {
  with_server(() => {
    _ = send(
      "a",
      hello + "INSTRUCTION\nSit.\n.\nPROGRESS\nOld\n.\nPROGRESS\n..5\n.\nURGENT\nHalf\n",
    )
    close("a")
    expect read_final_transcript() == [
      "1 0 0 replaced progress 2",
      "2 0 1000 spoken instruction 1 1/1 Sit.",
      "3 1000 3000 spoken progress 3 1/1 point five",
    ]
  })
}

test "a refused message is read to its end, and none of it is spoken" with scenarios {
  with_server(() => {
    expect send("a", "URGENT\nQUIT\n.\nSTATUS\n") == "ERR no_station\nERR no_station\n"
    _ = send("a", hello)
    expect send("a", "URGENT\n \n.\n") == "ERR empty\n"
    expect send("a", "URGENT\n\u{feff}\n.\n") == "ERR empty\n"
    expect send("a", "URGENT\na\rb\nQUIT\n.\n") == "ERR bad_text\n"
    expect write_bytes("a", concat(["URGENT\n", [255], "\n.\n"]), 1s).bytes() == "ERR bad_text\n"
    expect send("a", "URGENT\n{"x".repeat(9000)}\nQUIT\n.\n") == "ERR too_long\n"
    expect send("a", "URGENT\n{"QUIT\n".repeat(2000)}.\n") == "ERR too_long\n"
    expect read_final_transcript().is_empty()
  })
}

test "a full queue refuses an instruction, but not an urgent notice" with scenarios {
  with_server(() => {
    half_queue = "INSTRUCTION\n{"A. ".repeat(2500)}\n.\n"
    expect send("a", hello + half_queue + half_queue).ends_with("OK message=2 sentences=2500\n")
    expect send("a", "INSTRUCTION\nSit.\n.\n") == "ERR queue_full\n"
    expect send("a", "URGENT\nStop.\n.\n") == "OK message=3 sentences=1\n"
    wait(2s)
    expect send("a", "INSTRUCTION\nSit.\n.\n") == "OK message=4 sentences=1\n"
  })
}

test "programs that send at once are each heard whole, in the order accepted" with scenarios {
  with_server(() => {
    names = ["Asha", "Bina", "Chand"]
    replies = simulate(only: [], () => tasks.map(names, name => {
      send(name, hello + "INSTRUCTION\n{name}.\n{name}!\n.\n")
    }))

    lines = read_final_transcript()
    expect lines.size == 6
    for message in 1..=3 {
      sender = replies.find_where(reply => reply.contains("message={message} "))
        else panic("nobody got this number")
      expect lines[2 * message - 2].ends_with("spoken instruction {message} 1/2 {names[sender]}.")
      expect lines[2 * message - 1].ends_with("spoken instruction {message} 2/2 {names[sender]}!")
    }
  })
}

test "a silent period outlasts a RESUME and its own program, at its station only" with scenarios {
  with_server(() => {
    _ = send("a", hello + "INSTRUCTION\nLook straight ahead.\n.\n")
    wait(1400ms)
    silenced = send_timed("a", "SILENCE ON\n")
    wait(400ms)
    paused = send_timed("b", hello + "PAUSE\nRESUME\nURGENT\nWait.\n.\n")
    close("a")
    wait(1m)
    expect send("b", "STATUS\n").ends_with("instruction=1 progress=0 pause=off silence=on\n")
    elsewhere = send("c", "HELLO other en 60\nINSTRUCTION\nSit.\n.\nSTATUS\n")
    expect elsewhere.contains("speaking=instruction")
    expect read_transcript() == [
      "1 0 {silenced} cut instruction 1 1/1 Look",
      "2 {silenced} {silenced} silence on",
      "3 {paused} {paused} pause on",
      "4 {paused} {paused} pause off",
      "5 {paused} {paused + 1000} spoken urgent 2 1/1 Wait.",
    ]
    expect send("b", "SILENCE OFF\nSTATUS\n").contains("speaking=instruction")
  })
}

test "an instruction that races a silent period is held, whichever comes first" with scenarios {
  with_server(() => {
    requests = ["INSTRUCTION\nLook at the chart.\n.\n", "SILENCE ON\n", "URGENT\nWait.\n.\n"]
    _ = simulate(only: [], () => tasks.map_index(3, i => send("program-{i}", hello + requests[i])))
    expect read_final_transcript().count(line => line.contains("spoken urgent")) == 1
    expect read_transcript().count(line => line.contains("spoken instruction")) == 0
    _ = send("program-1", "SILENCE OFF\n")
    expect read_final_transcript().count(line => line.contains("spoken instruction")) == 1
  })
}

test "messages that are sent in spelling mode are spelled, unless they're urgent" with scenarios {
  with_server(() => {
    spelled = "SPELL ON\nURGENT\nGo.\n.\nINSTRUCTION\nB12\n.\n"
    _ = send("a", hello + spelled + "SPELL OFF\nPROGRESS\nB12\n.\n")
    expect read_final_transcript() == [
      "1 0 1000 spoken urgent 1 1/1 Go.",
      "2 1000 4000 spoken instruction 2 1/1 B one two",
      "3 4000 6000 spoken progress 3 1/1 B twelve",
    ]
  })
}

test "repeats follow the instruction under way, ahead of later ones" with scenarios {
  with_server(() => {
    instructions = "INSTRUCTION\nSit. Go.\n.\nINSTRUCTION\nRest.\n.\n"
    reply = send("a", hello + instructions + "REPEAT\nSPELL ON\nREPEAT\n")
    expect reply.ends_with("OK message=4 sentences=2\n")
    expect read_final_transcript() == [
      "1 0 0 repeat instruction 1 as 3",
      "2 0 0 repeat instruction 1 as 4",
      "3 0 1000 spoken instruction 1 1/2 Sit.",
      "4 1000 2000 spoken instruction 1 2/2 Go.",
      "5 2000 3000 spoken instruction 3 1/2 Sit.",
      "6 3000 4000 spoken instruction 3 2/2 Go.",
      "7 4000 7000 spoken instruction 4 1/2 S I T.",
      "8 7000 9000 spoken instruction 4 2/2 G O.",
      "9 9000 10000 spoken instruction 2 1/1 Rest.",
    ]
  })
}

test "a repeat keeps its language, takes the new rate, and waits out a silence" with scenarios {
  with_server(() => {
    _ = send("a", "HELLO booth hi 300\nINSTRUCTION\nपंक्ति 3\n.\nPROGRESS\n50%\n.\n")
    wait(5s)
    _ = send("b", hello + "SILENCE ON\nREPEAT\n")
    wait(5s)
    at = send_timed("b", "SILENCE OFF\n")
    expect read_final_transcript()[5..] == ["6 {at} {at + 2000} spoken instruction 3 1/1 पंक्ति तीन"]
  })
}

test "only an instruction that has begun can be repeated" with scenarios {
  with_server(() => {
    reply = send("a", hello + "URGENT\nWait.\n.\nINSTRUCTION\nSit.\n.\nREPEAT\n")
    expect reply.ends_with("\nERR nothing_to_repeat\n")
  })
}

test "a station closes only when all is said, and then opens afresh" with scenarios {
  with_server(() => {
    _ = send("a", hello + "INSTRUCTION\nSit.\n.\n")
    _ = send("b", hello)
    expect send("a", "CLOSE\nPAUSE\nCLOSE\nRESUME\n") == "ERR busy\nOK\nERR busy\nOK\n"
    wait(5s)
    expect send("a", "SILENCE ON\nCLOSE\nSILENCE OFF\nCLOSE\n") == "OK\nERR busy\nOK\nOK\n"
    expect send("b", "STATUS\n") == "ERR no_station\n"
    expect send("a", hello + "REPEAT\n").ends_with("ERR nothing_to_repeat\n")
    expect send("b", "TRANSCRIPT\n") == "OK lines=0 remaining=0\n"
  })
}

test "a CLOSE that races an instruction, a trial or a hold never undoes one that was accepted"
    with scenarios {
  with_server(() => {
    (request, status) = each(
      ("INSTRUCTION\n{"word ".repeat(60)}\n.\n", " instruction=1 "),
      ("TRIAL 60000\n", " running=1\n"),
      ("PAUSE\n", " pause=on "),
      ("SILENCE ON\n", " silence=on\n"),
    )
    requests: List<Text> = [request, "CLOSE\n"]
    for i in 0..2 { _ = send("program-{i}", hello) }

    replies = simulate(only: [], () => tasks.map_index(2, i => send("program-{i}", requests[i])))
    is_accepted = replies[0].starts_with("OK")
    expect if is_accepted {
      replies[1] == "ERR busy\n"
    } else {
      replies == ["ERR no_station\n", "OK\n"]
    }

    expect send("reader", hello + "STATUS\n").contains(status) == is_accepted
  })
}
