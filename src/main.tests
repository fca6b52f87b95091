// These tests run the real main on a simulated network and clock.
import server/scenarios { checkpoint, send_sigterm, wait, write_bytes }
import ./supplied

fn with_server(scenario: fn()) {
  scenarios.run(
    main,
    settings: ["--listen", "127.0.0.1:8090"],
    files: [("words.json", supplied.words_json.bytes)],
    scenario,
  )
}

// Sends text on the named connection, which stays open, and returns the reply. That takes 100 ms,
// or a second if there's no reply.
fn send(connection: Str, text: Str) -> Text {
  write_bytes(connection, text, 1s).bytes().utf8_lossy()
}

test "a second program joins the station that the first opened" with scenarios {
  with_server(() => {
    first = send("a", "HELLO booth en 60\n")
    expect first.starts_with("OK language=en rate=60 opened=")
    wait(5s)
    expect send("b", "HELLO booth en 60\n") == first
    expect send("c", "HELLO other en 60\n") != first
  })
}

test "a program gets its first language that has a table, and the nearest rate" with scenarios {
  with_server(() => {
    expect send("a", "LANGUAGES\n") == "OK en hi\n"
    expect send("a", "HELLO booth ta,HI-in,en 150\r\n").starts_with("OK language=hi rate=150 ")
    expect send("a", "HELLO booth en,hi 999\n").starts_with("OK language=en rate=300 ")
    expect send("a", "HELLO booth en 1\n").starts_with("OK language=en rate=60 ")
    expect send("a", "HELLO booth ta 150\n") == "ERR no_language\n"
    expect write_bytes("a", "QUIT\n", 1s).is_closed()
  })
}

test "only a program that has said HELLO may stay quiet" with scenarios {
  with_server(() => {
    _ = send("a", "HELLO booth en 60\n")
    _ = send("b", "LANGUAGES\n")
    wait(5m)
    expect send("a", "LANGUAGES\n") == "OK en hi\n"
    expect send("b", "") == "BYE timeout\n"
  })
}

test "a line that isn't a command closes the connection" with scenarios {
  with_server(() => {
    line = each("", "SING", "HELLO", "HELLO Booth en 60", "HELLO booth en 0", "x".repeat(2000))
    reply = write_bytes("a", "{line}\nHELLO booth en 60\n", 1s)
    expect reply.bytes() == "ERR bad_command\n"
    expect reply.is_closed()
  })
}

test "a full server still lets programs join its stations" with scenarios {
  with_server(() => {
    hellos = List.filled_by(256, i => "HELLO booth-{i} en 60\n").join("")
    expect send("a", hellos).count("OK ") == 256
    expect send("a", "HELLO another en 60\n") == "ERR too_many_stations\n"
    expect send("b", "HELLO booth-7 en 60\n").starts_with("OK ")
  })
}

test "a shutdown tells an idle program, and doesn't wait for it" with scenarios {
  with_server(() => {
    _ = send("a", "HELLO booth en 60\n")
    since = checkpoint()
    send_sigterm()
    expect since.exit_codes() == [0]
    expect checkpoint().at - since.at < 1000
    expect send("a", "") == "BYE stopping\n"
  })
}
