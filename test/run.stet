// Tries the built server on real sockets and a real clock, with the most stations and the largest
// messages that it allows, and then with little memory.
import exec
import net
import tasks
import server/listener { Connection }
import ./client {
  ask, check_reply, little_memory, read_reply, reply_to, talk_on, with_connection, with_server,
}
import ./filling { Load, densest, fill_memory, join_filler, message }

// These go from the least limit that the runtime takes to one byte short of 64M, in each unit.
const too_little_memory: List<Setting> = ["16M", "32M", "48M", "63M", "65535K", "67108863"]

fn run_short_session(edit connection: Connection, station: Int) {
  ask(edit connection, "HELLO booth-{station} hi 300\n", "OK language=hi rate=300 ")
  ask(edit connection, "INSTRUCTION\nपंक्ति 3\nपढ़िए।\n.\n", "OK message=1 sentences=1")
  ask(edit connection, "WAIT\n", "OK now=")
  ask(edit connection, "TRANSCRIPT\n", "OK lines=1 remaining=0")
  line = connection.read_line(1024)
  if not line.ends_with("spoken instruction 1 1/1 पंक्ति तीन पढ़िए।") { panic("wrong transcript") }
}

fn run_short_trial(edit connection: Connection, station: Int) {
  ask(edit connection, "HELLO booth-{station} en 300\n", "OK ")
  ask(edit connection, "TRIAL 100\n", "OK message=2")
  ask(edit connection, "WAIT END 2 600000\n", "OK trial=2 state=clean start=")
}

fn wait_after_sending(edit connection: Connection) {
  ask(edit connection, "HELLO booth-1 en 300\n", "OK ")
  ask(edit connection, "INSTRUCTION\nLook straight ahead.\n.\n", "OK message=")
  connection.send("WAIT\n")
  connection.flush()
  Net.shutdown(connection.socket)
  if not connection.read_line(1024).contains(" speaking=nothing ") { panic("WAIT ended early") }
}

// A real clock wakes each program a little late, and the first goes on to the next participant.
fn wait_behind_another_program(port: net.Port) {
  quiet = "speaking=nothing urgent=0 instruction=0 progress=0 pause=off silence=off"
  with_connection(port, (edit first) => with_connection(port, (edit second) => {
    ask(edit first, "HELLO w en 120\nINSTRUCTION\nThank you.\n.\n", "OK language=")
    ask(edit first, "", "OK message=1 ")
    first.send("WAIT\nCLOSE\nHELLO w en 120\nINSTRUCTION\nNow look at the chart.\n.\n")
    first.flush()
    _ = tasks.sleep(300ms)
    ask(edit second, "HELLO w en 120\n", "OK ")
    status = reply_to(edit second, "WAIT\n")
    for expected in [status[..], "OK", "OK language=", "OK message=1 "] {
      ask(edit first, "", expected)
    }

    if not status.ends_with(quiet) { panic("WAIT ended early") }
  }))
}

// These patterns make the most sentences, the most words and the longest numbers.
fn send_largest_messages(edit connection: Connection) {
  ask(edit connection, "HELLO booth-0 hi 60\n", "OK ")
  ask(edit connection, "HELLO one-too-many hi 60\n", "ERR too_many_stations")
  for switch in ["ON", "OFF"] {
    ask(edit connection, "SPELL {switch}\n", "OK")
    for pattern in ["A|", "A. ", "a. ", "%", "9", "99,", "9-", "9(", "999999999999999999 "] {
      ask(edit connection, "PROGRESS\n{pattern.repeat(8191)[..8191]}\n.\n", "OK message=")
    }
  }

  ask(edit connection, "PROGRESS\nडॉ. {"यू. ".repeat(1022)}\n.\n", "OK message=")
  ask(edit connection, "PROGRESS\n{"x".repeat(8192)}\n.\n", "ERR too_long")
  for kind in ["INSTRUCTION", "URGENT"] {
    for expected in ["OK ", "OK ", "ERR queue_full"] {
      ask(edit connection, "{kind}\n{"A. ".repeat(2500)}\n.\n", expected)
    }
  }

  ask(edit connection, "RATE 300\n", "OK rate=300")
}

fn run_short_of_memory(edit connection: Connection) {
  ask(edit connection, "HELLO booth en 300\n", "OK ")
  ask(edit connection, "INSTRUCTION\nSit.\n.\n", "OK message=1 ")
  ask(edit connection, "WAIT\n", "OK now=")
  ask(edit connection, "PAUSE\n", "OK")
  ask(edit connection, "INSTRUCTION\nLook up.\n.\n", "OK message=2 ")

  half_queue = "A. ".repeat(2500)
  fill_memory(edit connection, Load { request: message("INSTRUCTION", half_queue) })

  ask(edit connection, "HELLO booth en 300\n", "OK ")
  for request in ["INSTRUCTION\nQUIT\n.\n", "PROGRESS\nQUIT\n.\n", "REPEAT\n", "RATE 60\n"] {
    ask(edit connection, request, "ERR no_memory")
  }

  ask(edit connection, "SILENCE ON\n", "OK")
  ask(edit connection, "URGENT\nStop.\n.\n", "OK message=3 ")
  for request in ["WAIT\n", "SILENCE OFF\n", "RESUME\n", "WAIT\n"] {
    ask(edit connection, request, "OK")
  }

  ask(edit connection, "TRANSCRIPT\n", "OK lines=7 remaining=0")
  for event in [
    "spoken instruction 1 1/1 Sit.",
    "pause on",
    "silence on",
    "spoken urgent 3 1/1 Stop.",
    "silence off",
    "pause off",
    "spoken instruction 2 1/1 Look up.",
  ] {
    if not connection.read_line(1024).ends_with(event) { panic("wrong transcript") }
  }

  // A flood of long notices has to leave room for a hold and a short notice at another station.
  fill_memory(edit connection, Load { request: message("URGENT", half_queue) })
  ask(edit connection, "HELLO booth en 300\n", "OK ")
  ask(edit connection, "SILENCE ON\n", "OK")
  ask(edit connection, "URGENT\nStop.\n.\n", "OK message=4 ")
  ask(edit connection, "WAIT\n", "OK now=")
}

// A station that was paused can still be heard and read, and closing another frees memory.
fn recover_from_shortage(edit connection: Connection) {
  ask(edit connection, "HELLO booth en 300\n", "OK ")
  ask(edit connection, "PAUSE\n", "OK")
  ask(edit connection, "INSTRUCTION\nSit.\n.\n", "OK message=1 ")
  filling.open_fillers(edit connection)
  fill_memory(edit connection, filling.pauses(200_000))

  ask(edit connection, "HELLO another en 300\n", "ERR no_memory")
  ask(edit connection, "HELLO booth en 300\n", "OK ")
  ask(edit connection, "RESUME\n", "OK")
  ask(edit connection, "WAIT\n", "OK now=")
  ask(edit connection, "TRANSCRIPT 3\n", "OK lines=1 remaining=0")
  if not connection.read_line(1024).ends_with("instruction 1 1/1 Sit.") {
    panic("wrong transcript")
  }

  join_filler(edit connection, 0)
  ask(edit connection, "CLOSE\n", "OK")
  ask(edit connection, "HELLO another en 300\n", "OK ")
  ask(edit connection, "INSTRUCTION\nSit.\n.\n", "OK message=1 ")
}

// A request copies its station, so a full one needs the most room. The least memory that the
// server starts with has to be enough for that.
fn use_full_station_in_shortage(edit connection: Connection) {
  filling.pause_and_fill_booth(edit connection)
  for kind in ["INSTRUCTION", "URGENT"] {
    fill_memory(edit connection, Load { request: message(kind, densest) })
  }

  ask(edit connection, "HELLO booth en 60\n", "OK ")
  ask(edit connection, "STATUS\n", "OK now=")
  ask(edit connection, "RESUME\n", "OK")
  ask(edit connection, "CLOSE\n", "ERR busy")
  ask(edit connection, "TRANSCRIPT\n", "OK lines=")
}

// Each queue is near both of its limits, and RATE has to be answered for as long as memory fills.
fn change_rate_until_shortage(edit connection: Connection) {
  ask(edit connection, "HELLO booth en 60\n", "OK ")
  filling.fill_queues(edit connection, "{"X".repeat(100)}|", per_message: 50)
  for station in 0..240 {
    join_filler(edit connection, station)
    _ = reply_to(edit connection, message("PROGRESS", densest))
    ask(edit connection, "HELLO booth en 60\n", "OK ")
    reply = reply_to(edit connection, "RATE {61 + station}\n")
    if reply == "ERR no_memory" { return ask(edit connection, "STATUS\n", "OK now=") }
    check_reply(reply, "OK rate={61 + station}")
  }

  panic("memory never ran short")
}

// A trial's line and its result take memory, so every accepted trial has to have room to end.
fn end_trials_in_shortage(edit connection: Connection) {
  for station, count in fill_memory(edit connection, filling.most_trials) {
    join_filler(edit connection, station)
    for number in reverse 1..=count { connection.send("FINISH {number}\nWAIT END {number} 0\n") }
    for _ in 0..2 * count { check_reply(read_reply(edit connection), "OK trial=") }
  }

  ask(edit connection, "URGENT\nStop.\n.\n", "OK message=")
}

// A program that's turned away is told why, and those that have said HELLO keep their places.
fn run_out_of_connections(port: net.Port) {
  sockets = filling.fill_connections(port, max_count: 171)
  if sockets.size > 170 { panic("the server never became full") }
  if sockets.size < 160 { panic("the server was full too soon") }
  for i, socket in sockets {
    talk_on(socket, (edit connection) => {
      ask(edit connection, "URGENT\nStop.\n.\n", "OK message={i + 1} ")
    })
  }
}

// A server that listens says so on its output, and runs until the timeout.
fn check_refuses_to_start(port: net.Port, memory: Setting) {
  options = exec.Start { settings: [exec.EnvVar { name: "STET_MEMORY", value: memory }] }
  ended = exec.run(client.server_command(port), options, timeout: 10s) catch e { e.result }
  if not ended.unchecked_output.is_empty() { panic("the server listened with too little memory") }
  if ended.status is not :exited(2) { panic("the server didn't exit with 2") }
  if not ended.error.contains("at least 64M") { panic("the server didn't say what it needs") }
}

fn main() {
  port = client.set_up()
  for memory in too_little_memory { check_refuses_to_start(port, memory) }

  with_server(port, [], () => {
    _ = tasks.map_index(256, max_tasks: 64, station => {
      with_connection(port, (edit connection) => run_short_session(edit connection, station))
      with_connection(port, (edit connection) => run_short_trial(edit connection, station))
    })

    with_connection(port, wait_after_sending)
    with_connection(port, send_largest_messages)
  })

  with_server(port, [], () => wait_behind_another_program(port))
  with_server(port, [little_memory], () => with_connection(port, run_short_of_memory))
  with_server(port, [little_memory], () => with_connection(port, use_full_station_in_shortage))
  with_server(port, [little_memory], () => with_connection(port, change_rate_until_shortage))
  with_server(port, [little_memory], () => with_connection(port, recover_from_shortage))
  with_server(port, [little_memory], () => with_connection(port, end_trials_in_shortage))
  with_server(port, [little_memory], () => run_out_of_connections(port))
}
