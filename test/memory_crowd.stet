// Many programs use the built server with its memory full, and each request has to get its reply.
import net
import tasks
import server/listener { Connection }
import ./client { ask, check_reply, join, little_memory, offer, read_page, read_reply, talk_on }
import ./filling { Load, densest, message }

// With this word for %, ten signs make a longer line than the supplied tables can, in two seconds.
const long_word: Text = "x".repeat(20_000)

const ten_signs: Text = "%".repeat(10)

const loads: List<Load> = [
  Load { request: message("INSTRUCTION", densest) },
  Load { request: message("URGENT", ten_signs), count: 2 },
  filling.most_trials,
  filling.pauses(4000),
]

// The page is nearly full of short lines when the long one ends it.
fn record_longest_page(edit connection: Connection) {
  ask(edit connection, "HELLO record en 300\n", "OK ")
  for _ in 0..700 {
    for request in ["PAUSE\n", "RESUME\n"] { ask(edit connection, request, "OK") }
  }

  ask(edit connection, message("INSTRUCTION", ten_signs), "OK message=")
  ask(edit connection, "WAIT\n", "OK now=")
}

// A program that sends much and is slow to read makes the server hold both for it.
fn read_slowly(edit connection: Connection) {
  padding = "LANGUAGES{" ".repeat(1000)}\n"
  connection.send("HELLO record en 300\n" + "TRANSCRIPT\n".repeat(3) + padding.repeat(70))
  connection.flush()
  _ = tasks.sleep(500ms)
  check_reply(read_reply(edit connection), "OK language=")
  for _ in 0..3 {
    lines = read_page(edit connection)
    if lines.size != 1401 or lines[1400].count(long_word) != 10 { panic("wrong transcript") }
  }

  for _ in 0..70 { check_reply(read_reply(edit connection), "OK en") }
}

fn use_full_station(edit connection: Connection) {
  ask(edit connection, "HELLO booth en 60\n", "OK ")
  _ = offer(edit connection, message("PROGRESS", densest))
  ask(edit connection, "WAIT END 1 0\n", "ERR no_trial")
  ask(edit connection, "RESUME\n", "OK")
  ask(edit connection, "CLOSE\n", "ERR busy")
}

// Fills the server with work and with connections, `early_count` of which come before the work.
// Then every connection asks at once for what takes the most memory.
fn crowd_full_server(port: net.Port, load: Load, early_count: Int) {
  var sockets = List<net.Conn>()
  client.with_connection(port, (edit connection) => {
    record_longest_page(edit connection)
    filling.pause_and_fill_booth(edit connection)
    sockets = filling.fill_connections(port, early_count)
    filling.open_fillers(edit connection)
    filling.fill_memory(edit connection, load)
  })

  sockets.append(filling.fill_connections(port))
  if sockets.size < 30 { panic("too few programs could join") }
  _ = tasks.map_index(sockets.size, i => talk_on(sockets[i], (edit connection) => {
    read_slowly(edit connection)
    use_full_station(edit connection)
  }))

  talk_on(sockets[0], (edit connection) => {
    ask(edit connection, "HELLO record en 300\n", "OK ")
    ask(edit connection, "CLOSE\n", "OK")
  })
}

fn fill_with_a_station_on_each_connection(port: net.Port) {
  var sockets = List<net.Conn>()
  instruction = message("INSTRUCTION", "Look up. ".repeat(100))
  while join(port, "booth-{sockets.size}", is_new: true) is some(socket) {
    has_room = talk_on(socket, (edit connection) => {
      offer(edit connection, "PAUSE\n")
        and List.filled(25, instruction).all(each => offer(edit connection, each))
    })

    sockets.push(socket)
    if not has_room { break }
    _ = tasks.sleep(100ms)
  }

  _ = tasks.sleep(5s)
  for socket in sockets {
    talk_on(socket, (edit connection) => {
      ask(edit connection, "STATUS\n", "OK now=")
      connection.send("TRANSCRIPT\n")
      _ = read_page(edit connection)
      ask(edit connection, "RESUME\n", "OK")
    })
  }
}

fn main() {
  port = client.set_up()
  client.with_server(port, [little_memory], () => fill_with_a_station_on_each_connection(port))

  client.save_tables(client.words_json.replace(`"percent"`, `"` + long_word + `"`))
  for load in loads {
    for early_count in [0, 160] {
      client.with_server(port, [little_memory], () => crowd_full_server(port, load, early_count))
    }
  }
}
