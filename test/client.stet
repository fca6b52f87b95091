// Starts the built server and talks to it, for the scripts. Those start in an empty folder, with
// PROGRAM and PORT set.
import exec
import io
import net
import settings
import server/listener { Connection }

pub const words_json: Str = embed "../words.json"

// This much memory has room for at most 170 connections, or about 40 of the densest messages.
pub const little_memory = exec.EnvVar { name: "STET_MEMORY", value: "64M" }

pub fn read_reply(edit connection: Connection) -> Text {
  connection.read_line(1 << 20).utf8_lossy()
}

// Sends a request, and returns the next line.
pub fn reply_to(edit connection: Connection, request: Str) -> Text {
  connection.send(request)
  read_reply(edit connection)
}

pub fn check_reply(reply: Str, expected: Str) {
  if not reply.starts_with(expected) {
    Log.line("expected {expected}, but got {reply.first_bytes(200)}")
    panic("wrong reply")
  }
}

pub fn ask(edit connection: Connection, request: Str, expected: Str) {
  check_reply(reply_to(edit connection, request), expected)
}

// The only refusal that this allows is for lack of memory.
pub fn is_accepted(reply: Str) -> Bool {
  if reply == "ERR no_memory" { return false }
  check_reply(reply, "OK")
  true
}

// Returns false if the server had no memory for it.
pub fn offer(edit connection: Connection, request: Str) -> Bool {
  is_accepted(reply_to(edit connection, request))
}

// Reads the reply to a TRANSCRIPT that has been sent, and returns its lines.
pub fn read_page(edit connection: Connection) -> List<Text> {
  heading = read_reply(edit connection)
  check_reply(heading, "OK lines=")
  count = heading.words().list()[1].trim_prefix("lines=").to_int() else panic("it has no count")
  List.filled_by(count, _ => read_reply(edit connection))
}

pub fn with_connection<E>(port: net.Port, talk: fn(edit Connection) fails E) {
  talk_on(net.connect("127.0.0.1", port), talk)
}

// `talk` has to read every reply that it asks for, since what has arrived isn't kept for the next.
pub fn talk_on<R: Owned, E>(socket: net.Conn, talk: fn(edit Connection) -> R fails E) -> R {
  var connection = listener.wrap_outgoing(socket.id(), 30s)
  talk(edit connection)
}

// Returns a new connection that has said HELLO, or none if it got BYE full. If it would open the
// station, it may get ERR no_memory instead.
pub fn join(port: net.Port, station: Str, is_new: Bool = false) -> net.Conn? {
  socket = net.connect("127.0.0.1", port)
  reply =
    talk_on(socket, (edit connection) => reply_to(edit connection, "HELLO {station} en 120\n"))
  if reply == "BYE full" or (is_new and reply == "ERR no_memory") { return none }
  check_reply(reply, "OK language=en ")
  socket
}

pub fn server_command(port: net.Port) -> exec.Command {
  program = Env.get("PROGRAM") else panic("PROGRAM isn't set")
  exec.any_program(program, ["--listen", "127.0.0.1:{port}", "--words", "tables.json"])
}

pub fn with_server<E>(port: net.Port, variables: [exec.EnvVar], run: fn() fails E) {
  options = exec.Start { output: :pipe, error: :inherit, settings: variables }
  :started(server) = exec.start(server_command(port), options) else panic("the server didn't start")
  if Exec.stream(server, :output)?.next() is none { panic("the server didn't start") }
  run()
  if exec.stop(server, :term, 10s) is not :exited(0) { panic("the server didn't stop cleanly") }
}

// Writes the word tables where the next server will look for them.
pub fn save_tables(tables: Str) { io.save("tables.json", tables) }

// Saves the supplied tables, and returns the port for the server.
pub fn set_up() -> net.Port {
  save_tables(words_json)
  settings.port("PORT") else panic("PORT isn't set")
}
