// These tests run the real main on a simulated network and clock.
import server/scenarios { checkpoint, send_sigterm, wait, write_bytes }

fn with_server(scenario: fn()) {
  scenarios.run(main, settings: ["--listen", "127.0.0.1:8090"], scenario)
}

// Sends text on the named connection, which stays open, and returns the reply. That takes 100 ms,
// or a second if there's no reply.
fn send(connection: Str, text: Str) -> Text {
  write_bytes(connection, text, 1s).bytes().utf8_lossy()
}

test "a second program joins the station that the first opened" with scenarios {
  with_server(() => {
    first = send("a", "HELLO booth\n")
    expect first.starts_with("OK opened=")
    wait(5s)
    expect send("b", "HELLO booth\n") == first
    expect send("c", "HELLO other\n") != first
  })
}

test "a line that isn't a command closes the connection" with scenarios {
  with_server(() => {
    line = each("", "SING", "HELLO", "HELLO Booth", "x".repeat(2000))
    reply = write_bytes("a", "{line}\nHELLO booth\n", 1s)
    expect reply.bytes() == "ERR bad_command\n"
    expect reply.is_closed()
  })
}

test "a full server still lets programs join its stations" with scenarios {
  with_server(() => {
    hellos = List.filled_by(256, i => "HELLO booth-{i}\n").join("")
    expect send("a", hellos).count("OK ") == 256
    expect send("a", "HELLO another\n") == "ERR too_many_stations\n"
    expect send("b", "HELLO booth-7\n").starts_with("OK ")
  })
}

test "a shutdown tells an idle program, and doesn't wait for it" with scenarios {
  with_server(() => {
    _ = send("a", "HELLO booth\n")
    since = checkpoint()
    send_sigterm()
    expect since.exit_codes() == [0]
    expect checkpoint().at - since.at < 1000
    expect send("a", "") == "BYE stopping\n"
  })
}
