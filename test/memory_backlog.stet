// Fills the built server's memory with queued work, and sees all of it to its end. The transcripts
// grow meanwhile, so that needs the memory that was set aside for them.
import net
import tasks
import server/listener { Connection }
import ./client { ask, check_reply, little_memory, offer, read_page, read_reply, reply_to }
import ./filling { fill_memory, join_filler, message }

// A trial's line and its result take memory, so every accepted trial has to have room to end.
fn end_trials_in_shortage(edit connection: Connection) {
  for station, count in fill_memory(edit connection, filling.most_trials) {
    join_filler(edit connection, station)
    for number in reverse 1..=count { connection.send("FINISH {number}\nWAIT END {number} 0\n") }
    for _ in 0..2 * count { check_reply(read_reply(edit connection), "OK trial=") }
  }

  ask(edit connection, "URGENT\nStop.\n.\n", "OK message=")
}

// Fills the memory with repeats at 250 stations, and asks after each until all have been spoken.
pub fn speak_repeats(port: net.Port, instruction: Str, interval: Duration) {
  hellos = List.filled_by(250, station => "HELLO booth-{station} hi 300\n")
  client.with_connection(port, (edit connection) => {
    for hello in hellos {
      for request in [hello, message("INSTRUCTION", instruction), "PAUSE\n"] {
        ask(edit connection, request, "OK")
      }
    }

    while hellos.all(
      hello => offer(edit connection, hello) and offer(edit connection, "REPEAT\n")
    ) {}
    for hello in hellos {
      for request in [hello, "RESUME\n"] { ask(edit connection, request, "OK") }
    }
  })

  var is_speaking = true
  while is_speaking {
    _ = tasks.sleep(interval)
    is_speaking = false
    client.with_connection(port, (edit connection) => {
      for hello in hellos {
        ask(edit connection, hello, "OK ")
        status = reply_to(edit connection, "STATUS\n")
        check_reply(status, "OK now=")
        if not status.contains(" instruction=0 ") { is_speaking = true }
      }
    })
  }

  client.with_connection(port, (edit connection) => {
    for hello in hellos {
      ask(edit connection, hello, "OK ")
      connection.send("TRANSCRIPT\n")
      _ = read_page(edit connection)
      ask(edit connection, "CLOSE\n", "OK")
    }
  })
}

fn main() {
  port = client.set_up()
  client.with_server(port, [little_memory], () => {
    client.with_connection(port, end_trials_in_shortage)
  })

  // Long words fill a transcript in seconds. slow/repeats.stet does this with real ones.
  long_words = "{"x".repeat(1000)}|".repeat(2)
  client.with_server(port, [little_memory], () => speak_repeats(port, long_words, 2s))
}
