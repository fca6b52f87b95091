// When WAIT, WAIT BEGIN and WAIT END answer, and with what.
import server/scenarios { checkpoint, send_sigterm, wait, write_bytes_until }
import ../main {
  Step, begin_chart_test, hello, quick_hello, read_final_transcript, send, send_and_wait, send_at,
  send_timed, time_in, with_server,
}

const quiet_at_1000 =
  "OK now=1000 speaking=nothing urgent=0 instruction=0 progress=0 pause=off silence=off\n"

test "WAIT answers as the last sentence ends" with scenarios {
  with_server(() => {
    _ = send("a", hello + "INSTRUCTION\nSit down. Look ahead.\n.\n")
    reply = write_bytes_until("a", "WAIT\n", 10s, sofar => sofar.bytes().ends_with("\n"))
    expect reply.bytes().starts_with("OK now=4000 speaking=nothing urgent=0 instruction=0 ")
  })
}

test "WAIT answers at a pause, and shows what is still unspoken" with scenarios {
  with_server(() => {
    expect send("a", hello + "INSTRUCTION\nSit down. Look ahead.\n.\nWAIT\n").count("OK") == 2
    at = send_timed("b", hello + "PAUSE\n")
    expect send("a", "").starts_with("OK now={at} speaking=nothing urgent=0 instruction=2 ")
  })
}

test "WAIT answers at a pause that ends at once" with scenarios {
  with_server(() => {
    _ = send("a", quick_hello + "INSTRUCTION\nLook at the chart.\n.\n")
    _ = send("waiter", quick_hello + "WAIT\n")
    at = send_at(700, "PAUSE\nRESUME\n")
    expect send("waiter", "")
      == "OK now={at} speaking=nothing urgent=0 instruction=1 progress=0 pause=on silence=off\n"
  })
}

test "a plain WAIT answers as a trial begins" with scenarios {
  with_server(() => {
    begin_chart_test("WAIT\n")
    wait(3s)
    expect send("a", "")
      == "OK now=2000 speaking=nothing urgent=0 instruction=1 progress=0 pause=off silence=off"
        + " trials=1 running=2\n"
  })
}

test "WAIT doesn't answer when a sentence is cut off for more speech" with scenarios {
  with_server(() => {
    _ = send("a", quick_hello + "INSTRUCTION\nLook at the chart.\n.\n")
    _ = send("waiter", quick_hello + "WAIT\n")
    _ = send_at(700, "RATE 240\n")
    at = send_at(1000, "RATE 240\nURGENT\nStop.\n.\n")
    expect send_and_wait("waiter", "") == quiet_at_1000.replace("1000", "{at + 1250}")
  })
}

test "a WAIT follows a sentence whose end another program's RATE moves" with scenarios {
  with_server(() => {
    begin_chart_test(each("WAIT\n", "WAIT BEGIN 2 9000\n"))
    (rate, duration) = each((60, 4000), (300, 800))
    at = send_at(1100, "RATE {rate}\n")
    expect time_in(send_and_wait("a", "")) == at + duration
  })
}

// The trial's end lets both programs go on in the same millisecond.
test "WAIT answers on time if RATE comes just as the last sentence begins" with scenarios {
  with_server(() => {
    requests = each(["WAIT\n", "RATE 300\n"], ["RATE 300\n", "WAIT\n"])
    _ = send("a", hello + "TRIAL 900\nINSTRUCTION\nSit.\n.\n")
    for i, request in requests {
      _ = send("program-{i}", hello + "WAIT END 1 9000\n" + request)
    }

    wait(5s)
    expect (send("program-0", "") + send("program-1", "")).contains("OK now=1100 speaking=nothing ")
  })
}

test "WAIT answers at the quiet, whatever another program has sent behind its own" with scenarios {
  with_server(() => {
    instruction = "INSTRUCTION\nNow look at the chart.\n.\n"
    (afterward, count) =
      each(("CLOSE\n" + quick_hello + instruction, 3), (copy instruction, 1), ("CLOSE\n", 1))
    _ = send("a", quick_hello + "INSTRUCTION\nThank you.\n.\n")
    for name in each(["a", "b"], ["b", "a"]) {
      _ = send(name, quick_hello + "WAIT\n" + if name == "a" { afterward } else { "" })
    }

    expect send_and_wait("b", "") == quiet_at_1000
    replies = send("a", "")
    expect replies.starts_with(quiet_at_1000)
    expect replies.lines().map(line => line.starts_with("OK")) == List.filled(count + 1, true)
  })
}

type Move = step(Step) | close | wait
type Moves = List<Move> where it.size <= 8

// One program sends these in one write, and asks for the status after each, so that it sees every
// quiet. The others began to wait before it and after it.
test "a WAIT gets the first quiet status, whatever is sent before or after it" (moves: Moves)
    with scenarios {
  with_server(() => {
    requests = moves.map(move => match move {
      :step(step) => step.request
      :close => "CLOSE\n"
      :wait => "WAIT\n"
    })

    _ = send("a", hello + "INSTRUCTION\nPlease sit back.\n.\n")
    _ = send("early", hello + "WAIT\n")
    at_once = send("a", "STATUS\n" + (requests + ["WAIT\n"]).join("STATUS\n"))
    is_over = at_once.contains(" speaking=nothing ")
    if not is_over { _ = send("late", hello + "WAIT\n") }
    wait(1m)

    replies = at_once + send("a", "")
    quiet = replies.lines().first_where(line => line.contains(" speaking=nothing "))
      else panic("it ends with a WAIT")
    expect send("early", "") == "{quiet}\n"
    if not is_over { expect send("late", "") == "{quiet}\n" }
  })
}

test "a WAIT for a trial answers at its limit, or as the trial begins or ends" with scenarios {
  with_server(() => {
    begin_chart_test("WAIT BEGIN 2 500\n")
    expect send_and_wait("a", "") == "OK trial=2 state=waiting now=500\n"
    expect send_and_wait("a", "WAIT BEGIN 2 9000\n")
      == "OK trial=2 state=running start=2000 end=5000 now=2000\n"
    expect send_and_wait("a", "WAIT END 2 9000\n")
      == "OK trial=2 state=clean start=2000 end=5000 now=5000\n"

    reply = send("a", "WAIT BEGIN 2 9000\nFINISH 2\n")
    expect reply == "OK trial=2 state=clean start=2000 end=5000 now={time_in(reply)}\n".repeat(2)
    expect send("a", "WAIT END 1 0\nFINISH 3\nFINISH 9\n") == "ERR no_trial\n".repeat(3)
    expect read_final_transcript()[2] == "3 5000 7000 spoken instruction 3 1/1 What did you see?"
  })
}

test "a disturbed trial is running until the longest time is up" with scenarios {
  with_server(() => {
    reply = send("a", hello + "TRIAL 600000\nPAUSE\nWAIT END 1 0\nWAIT END 1 600000\n")
    expect reply.ends_with("\nOK trial=1 state=running start=0 end=600000 now=0\n")
    expect send_and_wait("a", "") == "OK trial=1 state=spoiled start=0 end=600000 now=600000\n"
  })
}

test "FINISH answers another program's WAIT" with scenarios {
  with_server(() => {
    (time, milestone) = each((3000, "END"), (1000, "BEGIN"), (1000, "END"))
    begin_chart_test("WAIT {milestone} 2 9000\n")
    at = send_at(time, "FINISH 2\n")
    fields = if time < 2000 { "cancelled" } else { "clean start=2000 end={at}" }
    expect send("a", "") == "OK trial=2 state={fields} now={at}\n"
  })
}

test "a WAIT follows a trial whose start another program moves" with scenarios {
  with_server(() => {
    (before, request, delay) = each(
      ("PAUSE\nTRIAL 100\nTRIAL 100\n", "RESUME\n", 100),
      ("TRIAL 9000\nTRIAL 100\n", "FINISH 1\n", 0),
      ("PROGRESS\nWell done so far.\n.\nTRIAL 100\n", "PAUSE\nRESUME\n", 0),
      ("PROGRESS\nWell done so far.\n.\nTRIAL 100\n", "URGENT\nStop.\n.\n", 500),
    )
    _ = send("a", hello + before + "WAIT BEGIN 2 9000\n")
    start = send_at(1200, request) + delay
    expect send_and_wait("a", "")
      == "OK trial=2 state=running start={start} end={start + 100} now={start}\n"
  })
}

test "a WAIT learns how its trial went, even if the station closes at once" with scenarios {
  with_server(() => {
    afterward = each("", hello + "TRIAL 60000\n")
    _ = send("a", hello + "TRIAL 60000\nWAIT END 1 60000\n")
    _ = send("b", hello)
    replies = send("b", "FINISH 1\nCLOSE\n" + afterward).lines().map(line => "{line}\n")
    expect replies[1] == "OK\n"
    expect send("a", "") == replies[0]
  })
}

test "two programs that wait for a trial's end and then close both learn of it" with scenarios {
  with_server(() => {
    _ = send("a", hello + "TRIAL 1000\nWAIT END 1 9000\nCLOSE\n")
    _ = send("b", hello + "WAIT END 1 9000\nCLOSE\n")
    wait(2s)
    replies = ["a", "b"].map(name => send(name, "")).sorted()
    ended = "OK trial=1 state=clean start=0 end=1000 now=1000\n"
    expect replies == [ended + "ERR no_station\n", ended + "OK\n"]
  })
}

test "a shutdown ends a WAIT" with scenarios {
  with_server(() => {
    request = each("WAIT\n", "TRIAL 100\nWAIT END 2 600000\n")
    _ = send("a", hello + "INSTRUCTION\n{"word ".repeat(100)}\n.\n" + request)
    since = checkpoint()
    send_sigterm()
    expect since.exit_codes() == [0]
    expect send("a", "") == "BYE stopping\n"
  })
}
