// How messages are accepted, interrupted, held, spelled and repeated.
import tasks
import server/scenarios { close, wait, write_bytes }
import ../main {
  hello, quick_hello, read_final_transcript, read_transcript, send, send_at, send_timed,
  with_server,
}

test "programs that send at once are each heard whole, in the order accepted" with scenarios {
  with_server(() => {
    names = ["Asha", "Bina", "Chand"]
    replies = simulate(only: [], () => tasks.map(names, name => {
      send(name, hello + "INSTRUCTION\n{name}.\n{name}!\n.\n")
    }))

    lines = read_final_transcript()
    expect lines.size == 6
    for message in 1..=3 {
      sender = replies.find_where(reply => reply.contains("message={message} "))
        else panic("nobody got this number")
      expect lines[2 * message - 2].ends_with("spoken instruction {message} 1/2 {names[sender]}.")
      expect lines[2 * message - 1].ends_with("spoken instruction {message} 2/2 {names[sender]}!")
    }
  })
}

test "a lost connection loses only the message that it hadn't finished sending" with scenarios {
  with_server(() => {
    _ = send(
      "a",
      hello + "INSTRUCTION\nSit.\n.\nPROGRESS\nOld\n.\nPROGRESS\n..5\n.\nURGENT\nHalf\n",
    )
    close("a")
    expect read_final_transcript() == [
      "1 0 0 replaced progress 2",
      "2 0 1000 spoken instruction 1 1/1 Sit.",
      "3 1000 3000 spoken progress 3 1/1 point five",
    ]
  })
}

test "a refused message is read to its end, and none of it is spoken" with scenarios {
  with_server(() => {
    expect send("a", "URGENT\nQUIT\n.\nSTATUS\n") == "ERR no_station\nERR no_station\n"
    _ = send("a", hello)
    expect send("a", "URGENT\n \n.\n") == "ERR empty\n"
    expect send("a", "URGENT\n\u{feff}\n.\n") == "ERR empty\n"
    expect send("a", "URGENT\na\rb\nQUIT\n.\n") == "ERR bad_text\n"
    expect write_bytes("a", concat(["URGENT\n", [255], "\n.\n"]), 1s).bytes() == "ERR bad_text\n"
    expect send("a", "URGENT\n{"x".repeat(9000)}\nQUIT\n.\n") == "ERR too_long\n"
    expect send("a", "URGENT\n{"QUIT\n".repeat(2000)}.\n") == "ERR too_long\n"
    expect read_final_transcript().is_empty()
  })
}

test "a full queue refuses an instruction, but not an urgent notice" with scenarios {
  with_server(() => {
    half_queue = "INSTRUCTION\n{"A. ".repeat(2500)}\n.\n"
    expect send("a", hello + half_queue + half_queue).ends_with("OK message=2 sentences=2500\n")
    expect send("a", "INSTRUCTION\nSit.\n.\n") == "ERR queue_full\n"
    expect send("a", "URGENT\nStop.\n.\n") == "OK message=3 sentences=1\n"
    wait(2s)
    expect send("a", "INSTRUCTION\nSit.\n.\n") == "OK message=4 sentences=1\n"
  })
}

// Each of these instructions counts as 8,000 bytes as written, and 64,000 as spoken.
test "a queue counts a message both as written and as spoken" with scenarios {
  with_server(() => {
    _ = send("a", hello + "PAUSE\n")
    signs = "INSTRUCTION\n{"%".repeat(8000)}\n.\n"
    for number in 1..=14 {
      expect send("a", signs) == "OK message={number} sentences=1\n"
    }

    expect send("a", signs) == "ERR queue_full\n"
    expect send("a", "INSTRUCTION\nSit.\n.\n") == "OK message=15 sentences=1\n"
  })
}

test "another program's notice interrupts an instruction, which then resumes" with scenarios {
  with_server(() => {
    reply = send("a", hello + "INSTRUCTION\nSit down. Read\nline 3.\n.\n")
    expect reply.ends_with("\nOK message=1 sentences=2\n")
    wait(3400ms)
    at = send_timed("b", "HELLO booth hi 120\nURGENT\n2 मिनट रुकिए।\n.\n")
    expect send("a", "STATUS\n").contains("speaking=urgent urgent=1 instruction=1 ")
    expect read_final_transcript() == [
      "1 0 2000 spoken instruction 1 1/2 Sit down.",
      "2 2000 {at} cut instruction 1 2/2 Read",
      "3 {at} {at + 1500} spoken urgent 2 1/1 दो मिनट रुकिए।",
      "4 {at + 1500} {at + 4500} spoken instruction 1 2/2 Read line three.",
    ]
    expect send("a", "TRANSCRIPT 4\n").starts_with("OK lines=1 remaining=0\n4 {at + 1500} ")
  })
}

test "an instruction that's cut after No. resumes from its sentence's start" with scenarios {
  with_server(() => {
    reply = send("a", hello + "INSTRUCTION\nGo to Room No. 5 now.\n.\n")
    expect reply.ends_with("\nOK message=1 sentences=1\n")
    wait(4500ms)
    at = send_timed("a", "URGENT\nWait.\n.\n")
    expect read_final_transcript() == [
      "1 0 {at} cut instruction 1 1/1 Go to Room No.",
      "2 {at} {at + 1000} spoken urgent 2 1/1 Wait.",
      "3 {at + 1000} {at + 7000} spoken instruction 1 1/1 Go to Room No. five now.",
    ]
  })
}

test "an instruction that's typed with | resumes from its unfinished sentence" with scenarios {
  with_server(() => {
    reply = send("a", "HELLO booth hi 60\nINSTRUCTION\nकुर्सी पर बैठिए| पंक्ति 5 पढ़िए|\n.\n")
    expect reply.ends_with("\nOK message=1 sentences=2\n")
    wait(4500ms)
    at = send_timed("a", "URGENT\nरुकिए।\n.\n")
    expect read_final_transcript() == [
      "1 0 3000 spoken instruction 1 1/2 कुर्सी पर बैठिए|",
      "2 3000 {at} cut instruction 1 2/2 पंक्ति",
      "3 {at} {at + 1000} spoken urgent 2 1/1 रुकिए।",
      "4 {at + 1000} {at + 4000} spoken instruction 1 2/2 पंक्ति पाँच पढ़िए|",
    ]
  })
}

test "a silent period outlasts a RESUME and its own program, at its station only" with scenarios {
  with_server(() => {
    _ = send("a", hello + "INSTRUCTION\nLook straight ahead.\n.\n")
    wait(1400ms)
    silenced = send_timed("a", "SILENCE ON\n")
    wait(400ms)
    paused = send_timed("b", hello + "PAUSE\nRESUME\nURGENT\nWait.\n.\n")
    close("a")
    wait(1m)
    expect send("b", "STATUS\n").ends_with("instruction=1 progress=0 pause=off silence=on\n")
    elsewhere = send("c", "HELLO other en 60\nINSTRUCTION\nSit.\n.\nSTATUS\n")
    expect elsewhere.contains("speaking=instruction")
    expect read_transcript() == [
      "1 0 {silenced} cut instruction 1 1/1 Look",
      "2 {silenced} {silenced} silence on",
      "3 {paused} {paused} pause on",
      "4 {paused} {paused} pause off",
      "5 {paused} {paused + 1000} spoken urgent 2 1/1 Wait.",
    ]
    expect send("b", "SILENCE OFF\nSTATUS\n").contains("speaking=instruction")
  })
}

test "one SILENCE OFF ends a silent period that two programs asked for" with scenarios {
  with_server(() => {
    _ = send("a", quick_hello + "SILENCE ON\nINSTRUCTION\nLook up.\n.\n")
    expect send("b", quick_hello + "SILENCE ON\n").ends_with("\nOK\n")
    at = send_at(500, "SILENCE OFF\n")
    expect read_final_transcript() == [
      "1 0 0 silence on",
      "2 {at} {at} silence off",
      "3 {at} {at + 1000} spoken instruction 1 1/1 Look up.",
    ]
  })
}

test "an instruction that races a silent period is held, whichever comes first" with scenarios {
  with_server(() => {
    requests = ["INSTRUCTION\nLook at the chart.\n.\n", "SILENCE ON\n", "URGENT\nWait.\n.\n"]
    _ = simulate(only: [], () => tasks.map_index(3, i => send("program-{i}", hello + requests[i])))
    expect read_final_transcript().count(line => line.contains("spoken urgent")) == 1
    expect read_transcript().count(line => line.contains("spoken instruction")) == 0
    _ = send("program-1", "SILENCE OFF\n")
    expect read_final_transcript().count(line => line.contains("spoken instruction")) == 1
  })
}

test "messages that are sent in spelling mode are spelled, unless they're urgent" with scenarios {
  with_server(() => {
    spelled = "SPELL ON\nURGENT\nGo.\n.\nINSTRUCTION\nB12\n.\n"
    _ = send("a", hello + spelled + "SPELL OFF\nPROGRESS\nB12\n.\n")
    expect read_final_transcript() == [
      "1 0 1000 spoken urgent 1 1/1 Go.",
      "2 1000 4000 spoken instruction 2 1/1 B one two",
      "3 4000 6000 spoken progress 3 1/1 B twelve",
    ]
  })
}

test "repeats follow the instruction under way, ahead of later ones" with scenarios {
  with_server(() => {
    instructions = "INSTRUCTION\nSit. Go.\n.\nINSTRUCTION\nRest.\n.\n"
    reply = send("a", hello + instructions + "REPEAT\nSPELL ON\nREPEAT\n")
    expect reply.ends_with("OK message=4 sentences=2\n")
    expect read_final_transcript() == [
      "1 0 0 repeat instruction 1 as 3",
      "2 0 0 repeat instruction 1 as 4",
      "3 0 1000 spoken instruction 1 1/2 Sit.",
      "4 1000 2000 spoken instruction 1 2/2 Go.",
      "5 2000 3000 spoken instruction 3 1/2 Sit.",
      "6 3000 4000 spoken instruction 3 2/2 Go.",
      "7 4000 7000 spoken instruction 4 1/2 S I T.",
      "8 7000 9000 spoken instruction 4 2/2 G O.",
      "9 9000 10000 spoken instruction 2 1/1 Rest.",
    ]
  })
}

test "a repeat keeps its language, takes the new rate, and waits out a silence" with scenarios {
  with_server(() => {
    _ = send("a", "HELLO booth hi 300\nINSTRUCTION\nपंक्ति 3\n.\nPROGRESS\n50%\n.\n")
    wait(5s)
    _ = send("b", hello + "SILENCE ON\nREPEAT\n")
    wait(5s)
    at = send_timed("b", "SILENCE OFF\n")
    expect read_final_transcript()[5..] == ["6 {at} {at + 2000} spoken instruction 3 1/1 पंक्ति तीन"]
  })
}

test "only an instruction that has begun can be repeated" with scenarios {
  with_server(() => {
    reply = send("a", hello + "URGENT\nWait.\n.\nINSTRUCTION\nSit.\n.\nREPEAT\n")
    expect reply.ends_with("\nERR nothing_to_repeat\n")
  })
}

test "REPEAT takes an instruction that has only just begun" with scenarios {
  with_server(() => {
    _ = send("a", quick_hello + "INSTRUCTION\nSit down.\n.\nINSTRUCTION\nLook up.\n.\n")
    at = send_at(1050, "REPEAT\n")
    expect read_final_transcript() == [
      "1 0 1000 spoken instruction 1 1/1 Sit down.",
      "2 {at} {at} repeat instruction 2 as 3",
      "3 1000 2000 spoken instruction 2 1/1 Look up.",
      "4 2000 3000 spoken instruction 3 1/1 Look up.",
    ]
  })
}
