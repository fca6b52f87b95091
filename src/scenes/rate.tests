// What RATE does to a station's queues, and to its own program's later messages.
import tasks
import server/scenarios
import ../main {
  begin_chart_test, hello, number_in, quick_hello, read_final_transcript, send, send_at, time_in,
  wait_until, with_server,
}

test "another program's RATE begins the sentence again, and slows all that's queued"
    with scenarios {
  with_server(() => {
    _ = send(
      "a",
      quick_hello + "INSTRUCTION\nSit down. Read line 12.\n.\nPROGRESS\nWell done.\n.\n",
    )
    wait_until(1700)
    reply = send("b", quick_hello + "RATE 60\nSTATUS\n")
    expect reply.lines()[1] == "OK rate=60"
    at = time_in(reply)
    expect read_final_transcript() == [
      "1 0 1000 spoken instruction 1 1/2 Sit down.",
      "2 1000 {at} cut instruction 1 2/2 Read",
      "3 {at} {at} rate 60",
      "4 {at} {at + 3000} spoken instruction 1 2/2 Read line twelve.",
      "5 {at + 3000} {at + 5000} spoken progress 2 1/1 Well done.",
    ]
  })
}

test "a sentence that already has the rate carries on" with scenarios {
  with_server(() => {
    _ = send("a", quick_hello + "INSTRUCTION\nLook at the chart.\n.\n")
    _ = send("c", hello + "INSTRUCTION\nSit back.\n.\n")
    at = send_at(700, "RATE 120\n")
    expect read_final_transcript() == [
      "1 {at} {at} rate 120",
      "2 0 2000 spoken instruction 1 1/1 Look at the chart.",
      "3 2000 3000 spoken instruction 2 1/1 Sit back.",
    ]
  })
}

test "RATE begins an update's sentence again" with scenarios {
  with_server(() => {
    _ = send("a", quick_hello + "PROGRESS\nWell done. Rest now.\n.\n")
    at = send_at(1700, "RATE 60\n")
    expect read_final_transcript() == [
      "1 0 1000 spoken progress 1 1/2 Well done.",
      "2 1000 {at} cut progress 1 2/2 Rest",
      "3 {at} {at} rate 60",
      "4 {at} {at + 2000} spoken progress 1 2/2 Rest now.",
    ]
  })
}

test "RATE moves a waiting trial, which keeps its length" with scenarios {
  with_server(() => {
    begin_chart_test()
    at = send_at(1200, "RATE 240\n")
    expect read_final_transcript() == [
      "1 0 {at} cut instruction 1 1/1 Look at",
      "2 {at} {at} rate 240",
      "3 {at} {at + 1000} spoken instruction 1 1/1 Look at the chart.",
      "4 {at + 1000} {at + 4000} clean trial 2",
      "5 {at + 4000} {at + 5000} spoken instruction 3 1/1 What did you see?",
    ]
  })
}

test "RATE neither ends nor spoils a running trial" with scenarios {
  with_server(() => {
    begin_chart_test()
    at = send_at(3000, "RATE 240\n")
    expect read_final_transcript() == [
      "1 0 2000 spoken instruction 1 1/1 Look at the chart.",
      "2 {at} {at} rate 240",
      "3 2000 5000 clean trial 2",
      "4 5000 6000 spoken instruction 3 1/1 What did you see?",
    ]
  })
}

test "RATE doesn't end a pause or a silent period" with scenarios {
  with_server(() => {
    (on, off, hold) =
      each(("PAUSE\n", "RESUME\n", "pause"), ("SILENCE ON\n", "SILENCE OFF\n", "silence"))
    _ = send("a", quick_hello + "INSTRUCTION\nLook at the chart.\n.\n")
    began = send_at(700, on)
    at = send_at(1000, "RATE 90\n")
    ended = send_at(2000, off)
    expect read_final_transcript() == [
      "1 0 {began} cut instruction 1 1/1 Look",
      "2 {began} {began} {hold} on",
      "3 {at} {at} rate 90",
      "4 {ended} {ended} {hold} off",
      "5 {ended} {ended + 2667} spoken instruction 1 1/1 Look at the chart.",
    ]
  })
}

test "RATE keeps its program's spelling mode, and other programs keep their rates" with scenarios {
  with_server(() => {
    _ = send("b", quick_hello)
    reply = send("a", quick_hello + "SPELL ON\nRATE 10\nINSTRUCTION\nGo\n.\nSTATUS\n")
    expect reply.contains("\nOK\nOK rate=60\nOK message=1 sentences=1\n")
    at = time_in(reply)
    _ = send("b", "INSTRUCTION\nSit down.\n.\n")
    expect read_final_transcript() == [
      "1 {at} {at} rate 60",
      "2 {at} {at + 2000} spoken instruction 1 1/1 G O",
      "3 {at + 2000} {at + 3000} spoken instruction 2 1/1 Sit down.",
    ]
  })
}

test "RATE keeps its program's language and sets its repeats' rate, which HELLO leaves"
    with scenarios {
  with_server(() => {
    reply = send("a", "HELLO booth hi 60\nRATE 999\nINSTRUCTION\n3\n.\nREPEAT\n" + hello)
    expect reply.lines()[1] == "OK rate=300"
    expect read_final_transcript() == [
      "1 0 0 rate 300",
      "2 0 0 repeat instruction 1 as 2",
      "3 0 200 spoken instruction 1 1/1 तीन",
      "4 200 400 spoken instruction 2 1/1 तीन",
    ]
  })
}

test "when programs race to change the rate, all is heard in order at the last one" with scenarios {
  with_server(() => {
    begin_chart_test()
    rates = [60, 100, 200]
    _ = simulate(
      only: [],
      () => tasks.map(rates, rate => send("at-{rate}", hello + "RATE {rate}\n")),
    )

    lines = read_final_transcript()
    expect lines[..6].count(line => line.contains(" cut instruction 1 1/1")) == 3
    [_, start, _, "rate", last_rate] = lines[5].words().list() else panic("it isn't a rate")
    at = number_in(start)
    four_words = 240_000 / number_in(last_rate)
    heard = at + four_words
    expect lines[6..] == [
      "7 {at} {heard} spoken instruction 1 1/1 Look at the chart.",
      "8 {heard} {heard + 3000} clean trial 2",
      "9 {heard + 3000} {heard + 3000 + four_words} spoken instruction 3 1/1 What did you see?",
    ]
  })
}
