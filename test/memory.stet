// Fills the built server's memory, and checks that it still answers every request.
import net
import tasks
import ./client { ask, check_reply, join, little_memory, offer, read_page, reply_to, talk_on }
import ./filling { message }

fn fill_with_a_station_on_each_connection(port: net.Port) {
  var sockets = List<net.Conn>()
  instruction = message("INSTRUCTION", "Look up. ".repeat(100))
  while join(port, "booth-{sockets.size}", is_new: true) is some(socket) {
    has_room = talk_on(socket, (edit connection) => {
      offer(edit connection, "PAUSE\n")
        and List.filled(25, instruction).all(each => offer(edit connection, each))
    })

    sockets.push(socket)
    if not has_room { break }
    _ = tasks.sleep(100ms)
  }

  _ = tasks.sleep(5s)
  for socket in sockets {
    talk_on(socket, (edit connection) => {
      ask(edit connection, "STATUS\n", "OK now=")
      connection.send("TRANSCRIPT\n")
      _ = read_page(edit connection)
      ask(edit connection, "RESUME\n", "OK")
    })
  }
}

fn crowd_a_full_station(port: net.Port) {
  client.with_connection(port, filling.pause_and_fill_booth)
  var sockets = List<net.Conn>()
  for _ in 0..200 {
    if join(port, "booth") is some(socket) { sockets.push(socket) }
  }

  if sockets.size < 100 { panic("the server was full too soon") }
  for socket in sockets {
    talk_on(socket, (edit connection) => ask(edit connection, "STATUS\n", "OK now="))
  }
}

fn run_ordinary_day(port: net.Port) {
  sockets = List.filled_by(40, i => join(port, "booth-{i / 2}") else panic("the server was full"))
  for station in 0..20 {
    talk_on(sockets[2 * station], (edit connection) => {
      for _ in 0..200 {
        ask(edit connection, "INSTRUCTION\nLook at the chart.\n.\n", "OK message=")
        ask(edit connection, "TRIAL 3000\n", "OK message=")
      }

      for _ in 0..10 { ask(edit connection, "REPEAT\n", "OK message=") }
    })

    talk_on(sockets[2 * station + 1], (edit connection) => {
      ask(edit connection, "URGENT\nStop.\n.\n", "OK message=")
    })
  }
}

// Fills the memory with repeats at 250 stations, and asks after each until all have been spoken.
pub fn speak_repeats(port: net.Port, instruction: Str, interval: Duration) {
  hellos = List.filled_by(250, station => "HELLO booth-{station} hi 300\n")
  client.with_connection(port, (edit connection) => {
    for hello in hellos {
      for request in [hello, message("INSTRUCTION", instruction), "PAUSE\n"] {
        ask(edit connection, request, "OK")
      }
    }

    while hellos.all(
      hello => offer(edit connection, hello) and offer(edit connection, "REPEAT\n")
    ) {}
    for hello in hellos {
      for request in [hello, "RESUME\n"] { ask(edit connection, request, "OK") }
    }
  })

  var is_speaking = true
  while is_speaking {
    _ = tasks.sleep(interval)
    is_speaking = false
    client.with_connection(port, (edit connection) => {
      for hello in hellos {
        ask(edit connection, hello, "OK ")
        status = reply_to(edit connection, "STATUS\n")
        check_reply(status, "OK now=")
        if not status.contains(" instruction=0 ") { is_speaking = true }
      }
    })
  }

  client.with_connection(port, (edit connection) => {
    for hello in hellos {
      ask(edit connection, hello, "OK ")
      connection.send("TRANSCRIPT\n")
      _ = read_page(edit connection)
      ask(edit connection, "CLOSE\n", "OK")
    }
  })
}

fn main() {
  port = client.set_up()
  client.with_server(port, [little_memory], () => run_ordinary_day(port))
  client.with_server(port, [little_memory], () => crowd_a_full_station(port))
  client.with_server(port, [little_memory], () => fill_with_a_station_on_each_connection(port))

  // Long words fill a transcript in seconds. slow/repeats.stet does this with real ones.
  long_words = "{"x".repeat(1000)}|".repeat(2)
  client.with_server(port, [little_memory], () => speak_repeats(port, long_words, 2s))
}
