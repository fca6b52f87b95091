// Tries the built server on real sockets and a real clock, with the most stations and the largest
// messages that it allows. This starts in an empty folder, with PROGRAM and PORT set.
import exec
import io
import net
import settings
import tasks
import server/listener { Connection }

const words_json: [u8] = embed "../words.json"

// Sends a request, and checks how the next line begins.
fn ask(edit connection: Connection, request: Str, expected: Str) {
  connection.send(request)
  reply = connection.read_line(1 << 20).utf8_lossy()
  if not reply.starts_with(expected) {
    Log.line("expected {expected}, but got {reply.first_bytes(200)}")
    panic("wrong reply")
  }
}

fn run_short_session(edit connection: Connection, station: Int) {
  ask(edit connection, "HELLO booth-{station} hi 300\n", "OK language=hi rate=300 ")
  ask(edit connection, "INSTRUCTION\nपंक्ति 3\nपढ़िए।\n.\n", "OK message=1 sentences=1")
  ask(edit connection, "WAIT\n", "OK now=")
  ask(edit connection, "TRANSCRIPT\n", "OK lines=1 remaining=0")
  line = connection.read_line(1024)
  if not line.ends_with("spoken instruction 1 1/1 पंक्ति तीन पढ़िए।") { panic("wrong transcript") }
}

// These patterns make the most sentences, the most words and the longest numbers.
fn send_largest_messages(edit connection: Connection) {
  ask(edit connection, "HELLO booth-0 hi 60\n", "OK ")
  ask(edit connection, "HELLO one-too-many hi 60\n", "ERR too_many_stations")
  for switch in ["ON", "OFF"] {
    ask(edit connection, "SPELL {switch}\n", "OK")
    for pattern in ["A. ", "a. ", "%", "9", "99,", "9-", "999999999999999999 "] {
      ask(edit connection, "PROGRESS\n{pattern.repeat(8191)[..8191]}\n.\n", "OK message=")
    }
  }

  ask(edit connection, "PROGRESS\nडॉ. {"यू. ".repeat(1022)}\n.\n", "OK message=")
  ask(edit connection, "PROGRESS\n{"x".repeat(8192)}\n.\n", "ERR too_long")
  for kind in ["INSTRUCTION", "URGENT"] {
    for expected in ["OK ", "OK ", "ERR queue_full"] {
      ask(edit connection, "{kind}\n{"A. ".repeat(2500)}\n.\n", expected)
    }
  }
}

fn main() {
  program = Env.get("PROGRAM") else panic("PROGRAM isn't set")
  port = settings.port("PORT") else panic("PORT isn't set")
  io.save("tables.json", words_json)
  command = exec.any_program(program, ["--listen", "127.0.0.1:{port}", "--words", "tables.json"])
  :started(server) = exec.start(command, exec.Start { output: :pipe, error: :inherit })
    else panic("the server didn't start")
  if Exec.stream(server, :output)?.next() is none { panic("the server didn't start") }

  _ = tasks.map_index(256, max_tasks: 64, station => {
    socket = net.connect("127.0.0.1", port)
    var connection = listener.wrap_outgoing(socket.id(), 30s)
    run_short_session(edit connection, station)
  })

  socket = net.connect("127.0.0.1", port)
  var connection = listener.wrap_outgoing(socket.id(), 30s)
  send_largest_messages(edit connection)
  if exec.stop(server, :term, 10s) is not :exited(0) { panic("the server didn't stop cleanly") }
}
