// Fills the built server with each kind of work and with connections, in both orders. Then every
// connection asks at once for what takes the most memory, and each request has to get its reply.
import net
import tasks
import server/listener { Connection }
import ./client { ask, check_reply, join, little_memory, offer, read_page, talk_on }

// With this word for %, ten signs make a longer line than the supplied tables can, in two seconds.
const long_word: Text = "x".repeat(20_000)

const densest: Text = "{"A|".repeat(4095)}\n.\n"

type Work = instructions | notices | trials | holds

// Returns a request, and how many of them to send at each station.
fn Work.batch(self) -> (Text, Size) {
  match self {
    :instructions => ("INSTRUCTION\n{densest}", 1)
    :notices => ("URGENT\n{"%".repeat(10)}\n.\n", 2)
    :trials => ("TRIAL 600000\n", 1000)
    :holds => ("PAUSE\nRESUME\n", 4000)
  }
}

fn fill_with(edit connection: Connection, work: Work) {
  (request, count) = work.batch()
  replies_to_each = if work is :holds { 2 } else { 1 }
  hellos = List.filled_by(250, station => "HELLO filler-{station} en 60\n")
  for hello in hellos { ask(edit connection, hello, "OK ") }

  for hello in hellos {
    ask(edit connection, hello, "OK ")
    connection.send(request.repeat(count))
    replies = List.filled_by(count * replies_to_each, _ => connection.read_line(1024).utf8_lossy())
    for reply in replies {
      if reply != "ERR no_memory" { check_reply(reply, "OK") }
    }

    if replies.has("ERR no_memory") { return }
  }

  panic("memory never ran short")
}

// The page is nearly full of short lines when the long one ends it.
fn record_longest_page(edit connection: Connection) {
  ask(edit connection, "HELLO record en 300\n", "OK ")
  for _ in 0..700 {
    for request in ["PAUSE\n", "RESUME\n"] { ask(edit connection, request, "OK") }
  }

  ask(edit connection, "INSTRUCTION\n{"%".repeat(10)}\n.\n", "OK message=")
  ask(edit connection, "WAIT\n", "OK now=")
}

// A program that sends much and is slow to read makes the server hold both for it.
fn read_slowly(edit connection: Connection) {
  padding = "LANGUAGES{" ".repeat(1000)}\n"
  connection.send("HELLO record en 300\n" + "TRANSCRIPT\n".repeat(3) + padding.repeat(70))
  connection.flush()
  _ = tasks.sleep(500ms)
  check_reply(connection.read_line(1024).utf8_lossy(), "OK language=")
  for _ in 0..3 {
    lines = read_page(edit connection)
    if lines.size != 1401 or lines[1400].count(long_word) != 10 { panic("wrong transcript") }
  }

  for _ in 0..70 {
    check_reply(connection.read_line(1024).utf8_lossy(), "OK en")
  }
}

fn use_full_station(edit connection: Connection) {
  ask(edit connection, "HELLO booth en 60\n", "OK ")
  _ = offer(edit connection, "PROGRESS\n{densest}")
  ask(edit connection, "WAIT END 1 0\n", "ERR no_trial")
  ask(edit connection, "RESUME\n", "OK")
  ask(edit connection, "CLOSE\n", "ERR busy")
}

fn join_until_full(port: net.Port, edit sockets: List<net.Conn>, max_count: Int) {
  while sockets.size < max_count and join(port, "booth") is some(socket) { sockets.push(socket) }
}

fn crowd_full_server(port: net.Port, work: Work, early_count: Int) {
  var sockets = List<net.Conn>()
  client.with_connection(port, (edit connection) => {
    record_longest_page(edit connection)
    client.fill_station(edit connection)
    join_until_full(port, edit sockets, early_count)
    fill_with(edit connection, work)
  })

  join_until_full(port, edit sockets, Int.max_value())
  if sockets.size < 30 { panic("too few programs could join") }
  _ = tasks.map_index(sockets.size, i => talk_on(sockets[i], (edit connection) => {
    read_slowly(edit connection)
    use_full_station(edit connection)
  }))

  talk_on(sockets[0], (edit connection) => {
    ask(edit connection, "HELLO record en 300\n", "OK ")
    ask(edit connection, "CLOSE\n", "OK")
  })
}

fn main() {
  port = client.set_up(client.words_json.replace(`"percent"`, `"` + long_word + `"`))
  for work in Work.all {
    for early_count in [0, 160] {
      client.with_server(port, [little_memory], () => crowd_full_server(port, work, early_count))
    }
  }
}
