// Tries the built server on real sockets and a real clock, with the most stations and the largest
// messages that it allows. The scripts whose names begin with memory_ try it with little memory.
import net
import tasks
import server/listener { Connection }
import ./client { ask, reply_to, with_connection, with_server }

fn run_short_session(edit connection: Connection, station: Int) {
  ask(edit connection, "HELLO booth-{station} hi 300\n", "OK language=hi rate=300 ")
  ask(edit connection, "INSTRUCTION\nपंक्ति 3\nपढ़िए।\n.\n", "OK message=1 sentences=1")
  ask(edit connection, "WAIT\n", "OK now=")
  ask(edit connection, "TRANSCRIPT\n", "OK lines=1 remaining=0")
  line = connection.read_line(1024)
  if not line.ends_with("spoken instruction 1 1/1 पंक्ति तीन पढ़िए।") { panic("wrong transcript") }
}

fn run_short_trial(edit connection: Connection, station: Int) {
  ask(edit connection, "HELLO booth-{station} en 300\n", "OK ")
  ask(edit connection, "TRIAL 100\n", "OK message=2")
  ask(edit connection, "WAIT END 2 600000\n", "OK trial=2 state=clean start=")
}

fn wait_after_sending(edit connection: Connection) {
  ask(edit connection, "HELLO booth-1 en 300\n", "OK ")
  ask(edit connection, "INSTRUCTION\nLook straight ahead.\n.\n", "OK message=")
  connection.send("WAIT\n")
  connection.flush()
  Net.shutdown(connection.socket)
  if not connection.read_line(1024).contains(" speaking=nothing ") { panic("WAIT ended early") }
}

// A real clock wakes each program a little late, and the first goes on to the next participant.
fn wait_behind_another_program(port: net.Port) {
  quiet = "speaking=nothing urgent=0 instruction=0 progress=0 pause=off silence=off"
  with_connection(port, (edit first) => with_connection(port, (edit second) => {
    ask(edit first, "HELLO w en 120\nINSTRUCTION\nThank you.\n.\n", "OK language=")
    ask(edit first, "", "OK message=1 ")
    first.send("WAIT\nCLOSE\nHELLO w en 120\nINSTRUCTION\nNow look at the chart.\n.\n")
    first.flush()
    _ = tasks.sleep(300ms)
    ask(edit second, "HELLO w en 120\n", "OK ")
    status = reply_to(edit second, "WAIT\n")
    for expected in [status[..], "OK", "OK language=", "OK message=1 "] {
      ask(edit first, "", expected)
    }

    if not status.ends_with(quiet) { panic("WAIT ended early") }
  }))
}

// These patterns make the most sentences, the most words and the longest numbers.
fn send_largest_messages(edit connection: Connection) {
  ask(edit connection, "HELLO booth-0 hi 60\n", "OK ")
  ask(edit connection, "HELLO one-too-many hi 60\n", "ERR too_many_stations")
  for switch in ["ON", "OFF"] {
    ask(edit connection, "SPELL {switch}\n", "OK")
    for pattern in ["A|", "A. ", "a. ", "%", "9", "99,", "9-", "9(", "999999999999999999 "] {
      ask(edit connection, "PROGRESS\n{pattern.repeat(8191)[..8191]}\n.\n", "OK message=")
    }
  }

  ask(edit connection, "PROGRESS\nडॉ. {"यू. ".repeat(1022)}\n.\n", "OK message=")
  ask(edit connection, "PROGRESS\n{"x".repeat(8192)}\n.\n", "ERR too_long")
  for kind in ["INSTRUCTION", "URGENT"] {
    for expected in ["OK ", "OK ", "ERR queue_full"] {
      ask(edit connection, "{kind}\n{"A. ".repeat(2500)}\n.\n", expected)
    }
  }

  ask(edit connection, "RATE 300\n", "OK rate=300")
}

fn main() {
  port = client.set_up()
  with_server(port, [], () => {
    _ = tasks.map_index(256, max_tasks: 64, station => {
      with_connection(port, (edit connection) => run_short_session(edit connection, station))
      with_connection(port, (edit connection) => run_short_trial(edit connection, station))
    })

    with_connection(port, wait_after_sending)
    with_connection(port, send_largest_messages)
  })

  with_server(port, [], () => wait_behind_another_program(port))
}
