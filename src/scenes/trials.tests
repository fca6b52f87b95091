// When a trial runs, what spoils it, and how FINISH ends it.
import tasks
import server/scenarios { close, wait }
import ../main {
  begin_chart_test, hello, number_in, quick_hello, read_final_transcript, send, send_and_wait,
  send_at, time_in, wait_until, with_server,
}

test "a trial waits its turn, outlasts its program and ends by itself" with scenarios {
  with_server(() => {
    begin_chart_test("PROGRESS\n1 done.\n.\n")
    close("a")
    wait_until(2500)
    expect send("b", hello + "STATUS\n").ends_with(
      " speaking=nothing urgent=0 instruction=1 progress=1 pause=off silence=off"
        + " trials=1 running=2\n"
    )
    wait_until(5000)
    expect send("b", "STATUS\n").ends_with(" silence=off\n")
    expect read_final_transcript() == [
      "1 0 2000 spoken instruction 1 1/1 Look at the chart.",
      "2 2000 5000 clean trial 2",
      "3 5000 7000 spoken instruction 3 1/1 What did you see?",
      "4 7000 8000 spoken progress 4 1/1 one done.",
    ]
  })
}

test "a trial waits until an interrupted instruction has been heard whole" with scenarios {
  with_server(() => {
    begin_chart_test()
    at = send_at(1200, "URGENT\nPlease sit back.\n.\n")
    expect read_final_transcript()[..4] == [
      "1 0 {at} cut instruction 1 1/1 Look at",
      "2 {at} {at + 1500} spoken urgent 4 1/1 Please sit back.",
      "3 {at + 1500} {at + 3500} spoken instruction 1 1/1 Look at the chart.",
      "4 {at + 3500} {at + 6500} clean trial 2",
    ]
  })
}

test "trials let an update finish its sentence, and the next update waits for them" with scenarios {
  with_server(() => {
    _ = send("a", quick_hello + "PROGRESS\nWell done. Rest now.\n.\n")
    _ = send_at(300, "TRIAL 1000\nTRIAL 500\n")
    at = send_at(1500, "PROGRESS\nGood.\n.\n")
    expect read_final_transcript() == [
      "1 0 1000 spoken progress 1 1/2 Well done.",
      "2 {at} {at} replaced progress 1",
      "3 1000 2000 clean trial 2",
      "4 2000 2500 clean trial 3",
      "5 2500 3000 spoken progress 4 1/1 Good.",
    ]
  })
}

test "a repeat goes ahead of a waiting trial" with scenarios {
  with_server(() => {
    begin_chart_test()
    _ = send_at(1000, "REPEAT\n")
    expect read_final_transcript()[2..4]
      == ["3 2000 4000 spoken instruction 4 1/1 Look at the chart.", "4 4000 7000 clean trial 2"]
  })
}

test "a repeat waits for a running trial, and doesn't spoil it" with scenarios {
  with_server(() => {
    begin_chart_test()
    _ = send_at(3000, "REPEAT\n")
    expect read_final_transcript()[2..] == [
      "3 2000 5000 clean trial 2",
      "4 5000 7000 spoken instruction 4 1/1 Look at the chart.",
      "5 7000 9000 spoken instruction 3 1/1 What did you see?",
    ]
  })
}

test "a notice is spoken at once in a trial, and spoils it" with scenarios {
  with_server(() => {
    begin_chart_test()
    at = send_at(4000, "URGENT\nPlease sit back.\n.\n")
    expect read_final_transcript()[1..] == [
      "2 2000 5000 spoiled trial 2",
      "3 {at} {at + 1500} spoken urgent 4 1/1 Please sit back.",
      "4 {at + 1500} {at + 3500} spoken instruction 3 1/1 What did you see?",
    ]
  })
}

test "a pause spoils a trial and SILENCE ON doesn't, and its end lifts neither" with scenarios {
  with_server(() => {
    (on, off, hold, outcome) = each(
      ("PAUSE\n", "RESUME\n", "pause", "spoiled"),
      ("SILENCE ON\n", "SILENCE OFF\n", "silence", "clean"),
    )
    begin_chart_test()
    began = send_at(3000, on)
    ended = send_at(6000, off)
    expect read_final_transcript()[1..] == [
      "2 {began} {began} {hold} on",
      "3 2000 5000 {outcome} trial 2",
      "4 {ended} {ended} {hold} off",
      "5 {ended} {ended + 2000} spoken instruction 3 1/1 What did you see?",
    ]
  })
}

test "SILENCE OFF doesn't end a trial, and a refused notice doesn't spoil it" with scenarios {
  with_server(() => {
    begin_chart_test()
    _ = send_at(2500, "SILENCE ON\n")
    _ = send_at(3000, "SILENCE OFF\nURGENT\n.\n")
    expect read_final_transcript()[3..]
      == ["4 2000 5000 clean trial 2", "5 5000 7000 spoken instruction 3 1/1 What did you see?"]
  })
}

test "FINISH ends a running trial, and the question begins" with scenarios {
  with_server(() => {
    begin_chart_test()
    wait_until(3000)
    reply = send("a", "FINISH 2\n")
    at = time_in(reply)
    expect reply == "OK trial=2 state=clean start=2000 end={at} now={at}\n"
    expect send("a", "FINISH 2\n").starts_with("OK trial=2 state=clean start=2000 end={at} now=")
    expect read_final_transcript()[1..] == [
      "2 2000 {at} clean trial 2",
      "3 {at} {at + 2000} spoken instruction 3 1/1 What did you see?",
    ]
  })
}

test "FINISH leaves a trial spoiled, and doesn't cut off the notice" with scenarios {
  with_server(() => {
    reply = send("a", hello + "TRIAL 3000\nURGENT\nStop.\n.\nFINISH 1\n")
    expect reply.ends_with("OK trial=1 state=spoiled start=0 end=0 now=0\n")
    expect read_final_transcript()
      == ["1 0 0 spoiled trial 1", "2 0 1000 spoken urgent 2 1/1 Stop."]
  })
}

test "FINISH cancels a waiting trial, and no message" with scenarios {
  with_server(() => {
    begin_chart_test()
    wait_until(1000)
    expect send("a", "FINISH 1\nFINISH 3\nFINISH 9\n") == "ERR no_trial\n".repeat(3)
    reply = send("a", "FINISH 2\nFINISH 2\n")
    at = time_in(reply)
    expect reply == "OK trial=2 state=cancelled now={at}\n".repeat(2)
    expect read_final_transcript() == [
      "1 {at} {at} cancelled trial 2",
      "2 0 2000 spoken instruction 1 1/1 Look at the chart.",
      "3 2000 4000 spoken instruction 3 1/1 What did you see?",
    ]
  })
}

test "programs that race in a trial all learn the outcome that the transcript has" with scenarios {
  with_server(() => {
    requests = ["WAIT END 1 9000\n", "FINISH 1\n", "WAIT END 1 9000\n", "URGENT\nStop.\n.\n"]
    for i in 0..4 { _ = send("program-{i}", hello) }
    _ = send("a", hello + "TRIAL 60000\n")
    replies = simulate(only: [], () => tasks.map_index(4, i => {
      send_and_wait("program-{i}", requests[i])
    }))

    lines = read_final_transcript()
    [_, start, end, outcome, "trial", "1"] = lines[0].words().list() else panic("it isn't first")
    [_, notice_start, _, "spoken", ..] = lines[1].words().list() else panic("there's no notice")
    expect outcome == "spoiled" or number_in(notice_start) >= number_in(end)
    for reply in replies[..3] {
      expect reply.starts_with("OK trial=1 state={outcome} start={start} end={end} now=")
    }
  })
}

test "a station can't close until its trial is over, which REPEAT doesn't repeat" with scenarios {
  with_server(() => {
    _ = send("a", hello + "TRIAL 1000\n")
    wait_until(500)
    expect send("a", "CLOSE\nREPEAT\n") == "ERR busy\nERR nothing_to_repeat\n"
    wait_until(1500)
    expect send("a", "CLOSE\n") == "OK\n"
  })
}

test "a station has room for 1,000 trials, apart from its instructions" with scenarios {
  with_server(() => {
    expect send("a", hello + "PAUSE\n" + "TRIAL 100\n".repeat(1000)).count("OK message=") == 1000
    expect send("a", "STATUS\n").ends_with(" pause=on silence=off trials=1000 running=none\n")
    expect send("a", "TRIAL 100\n") == "ERR queue_full\n"
    expect send("a", "INSTRUCTION\nSit.\n.\n") == "OK message=1001 sentences=1\n"
    expect send("a", "RESUME\nTRIAL 100\n") == "OK\nERR queue_full\n"
    wait(100ms)
    expect send("a", "TRIAL 600000\n") == "OK message=1002\n"
  })
}

test "a station remembers the last 1,000 trials to end, whatever their numbers" with scenarios {
  with_server(() => {
    _ = send("a", hello + "TRIAL 100\n".repeat(1000) + "FINISH 500\nTRIAL 100\n")
    wait(2m)
    expect send("a", "FINISH 500\n") == "ERR no_trial\n"
    expect send("a", "FINISH 1\n").starts_with("OK trial=1 state=clean start=0 end=100 ")
    expect send("a", "TRIAL 100\nFINISH 1002\nFINISH 1\n").ends_with("\nERR no_trial\n")
    expect send("a", "FINISH 2\n").starts_with("OK trial=2 state=clean start=100 end=200 ")
  })
}
