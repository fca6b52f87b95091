// How programs join and close stations, and when the server ends a connection.
import json
import tasks
import server/scenarios { checkpoint, send_sigterm, wait, write_bytes }
import ../main { hello, quick_hello, read_final_transcript, send, time_in, with_server }
import ../supplied

test "a second program joins the station that the first opened" with scenarios {
  with_server(() => {
    first = send("a", hello)
    expect first.starts_with("OK language=en rate=60 opened=")
    wait(5s)
    expect send("b", hello) == first
    expect send("c", "HELLO other en 60\n") != first
  })
}

test "a program gets its first language that has a table, and the nearest rate" with scenarios {
  with_server(() => {
    expect send("a", "LANGUAGES\n") == "OK en hi\n"
    expect send("a", "HELLO booth ta,HI-in,en 150\r\n").starts_with("OK language=hi rate=150 ")
    expect send("a", "HELLO booth en,hi 999\n").starts_with("OK language=en rate=300 ")
    expect send("a", "HELLO booth en 1\n").starts_with("OK language=en rate=60 ")
    expect send("a", "HELLO booth ta 150\n") == "ERR no_language\n"
    expect write_bytes("a", "QUIT\n", 1s).is_closed()
  })
}

test "a tag falls back only to its first part" with scenarios {
  tables = Map.of(["en", "hi", "hi-Latn", "ta-IN"], tag => (copy tag, supplied.english))
  with_server(json.encode(tables), () => {
    for (wanted, tag) in [("hi-latn", "hi-Latn"), ("hi-Latn-IN", "hi"), ("ta,en", "en")] {
      expect send("a", "HELLO booth {wanted} 120\n").starts_with("OK language={tag} ")
    }

    expect send("a", "HELLO booth ta 120\n") == "ERR no_language\n"
  })
}

test "a refused HELLO leaves a program at its station, with its rate and mode" with scenarios {
  with_server(() => {
    go = "INSTRUCTION\nGo.\n.\n"
    hellos = "HELLO booth en 300\nSPELL ON\nHELLO other ta 120\n"
    expect send("a", hellos + go + quick_hello + go).lines()[2] == "ERR no_language"
    expect read_final_transcript()
      == ["1 0 400 spoken instruction 1 1/1 G O.", "2 400 900 spoken instruction 2 1/1 Go."]
  })
}

test "a full server still lets programs join its stations" with scenarios {
  with_server(() => {
    hellos = List.filled_by(256, i => "HELLO booth-{i} en 60\n").join("")
    expect send("a", hellos).count("OK ") == 256
    expect send("a", "HELLO another en 60\n") == "ERR too_many_stations\n"
    expect send("b", "HELLO booth-7 en 60\n").starts_with("OK ")
    expect send("b", "CLOSE\nHELLO another en 60\n").starts_with("OK\nOK ")
  })
}

test "a program that hasn't said HELLO can do nothing at a station" with scenarios {
  with_server(() => {
    _ = send("a", hello + "SILENCE ON\n")
    request = each(
      "WAIT",
      "SILENCE OFF",
      "PAUSE",
      "REPEAT",
      "RATE 100",
      "TRANSCRIPT",
      "CLOSE",
      "TRIAL 100",
      "FINISH 1",
      "WAIT END 1 0",
    )
    expect send("b", "{request}\n") == "ERR no_station\n"
    expect send("a", "STATUS\n").ends_with(" pause=off silence=on\n")
  })
}

test "a station closes only when all is said, and then opens afresh" with scenarios {
  with_server(() => {
    _ = send("a", hello + "INSTRUCTION\nSit.\n.\n")
    _ = send("b", hello)
    expect send("a", "CLOSE\nPAUSE\nCLOSE\nRESUME\n") == "ERR busy\nOK\nERR busy\nOK\n"
    wait(5s)
    expect send("a", "SILENCE ON\nCLOSE\nSILENCE OFF\nCLOSE\n") == "OK\nERR busy\nOK\nOK\n"
    expect send("b", "STATUS\n") == "ERR no_station\n"
    expect send("a", hello + "REPEAT\n").ends_with("ERR nothing_to_repeat\n")
    expect send("b", "TRANSCRIPT\n") == "OK lines=0 remaining=0\n"
  })
}

test "a program from before a CLOSE reaches the reopened station's trial" with scenarios {
  with_server(() => {
    _ = send("b", hello)
    _ = send("a", hello + "CLOSE\n")
    expect send("b", "FINISH 1\n") == "ERR no_station\n"
    expect send("a", hello + "TRIAL 3000\n").ends_with("\nOK message=1\n")
    reply = send("b", "FINISH 1\n")
    at = time_in(reply)
    expect reply == "OK trial=1 state=clean start=0 end={at} now={at}\n"
  })
}

test "a CLOSE that races an instruction, a trial or a hold never undoes one that was accepted"
    with scenarios {
  with_server(() => {
    (request, status) = each(
      ("INSTRUCTION\n{"word ".repeat(60)}\n.\n", " instruction=1 "),
      ("TRIAL 60000\n", " running=1\n"),
      ("PAUSE\n", " pause=on "),
      ("SILENCE ON\n", " silence=on\n"),
    )
    requests: List<Text> = [request, "CLOSE\n"]
    for i in 0..2 { _ = send("program-{i}", hello) }

    replies = simulate(only: [], () => tasks.map_index(2, i => send("program-{i}", requests[i])))
    is_accepted = replies[0].starts_with("OK")
    expect if is_accepted {
      replies[1] == "ERR busy\n"
    } else {
      replies == ["ERR no_station\n", "OK\n"]
    }

    expect send("reader", hello + "STATUS\n").contains(status) == is_accepted
  })
}

test "only a program that has said HELLO may stay quiet" with scenarios {
  with_server(() => {
    _ = send("a", hello)
    _ = send("b", "LANGUAGES\n")
    wait(5m)
    expect send("a", "LANGUAGES\n") == "OK en hi\n"
    expect send("b", "") == "BYE timeout\n"
  })
}

test "a line that isn't a command closes the connection" with scenarios {
  with_server(() => {
    line = each(
      "",
      "SING",
      "HELLO",
      "HELLO Booth en 60",
      "HELLO booth en 0",
      "SILENCE",
      "SILENCE off",
      "RATE",
      "RATE 0",
      "RATE -5",
      "RATE 1.5",
      "TRIAL",
      "TRIAL 99",
      "TRIAL 600001",
      "TRIAL 1s",
      "FINISH",
      "FINISH 0",
      "WAIT END 2",
      "WAIT END 2 -1",
      "WAIT BEGIN 2 600001",
      "WAIT START 2 0",
      "x".repeat(2000),
    )
    reply = write_bytes("a", "{line}\nHELLO booth en 60\n", 1s)
    expect reply.bytes() == "ERR bad_command\n"
    expect reply.is_closed()
  })
}

test "a shutdown tells an idle program, and doesn't wait for it" with scenarios {
  with_server(() => {
    _ = send("a", hello)
    since = checkpoint()
    send_sigterm()
    expect since.exit_codes() == [0]
    expect checkpoint().at - since.at < 1000
    expect send("a", "") == "BYE stopping\n"
  })
}
