// One program fills the built server's memory, and checks what's then refused and what still works.
import server/listener { Connection }
import ./client { ask, check_reply, little_memory, reply_to, with_connection, with_server }
import ./filling { Load, densest, fill_memory, join_filler, message }

fn run_short_of_memory(edit connection: Connection) {
  ask(edit connection, "HELLO booth en 300\n", "OK ")
  ask(edit connection, "INSTRUCTION\nSit.\n.\n", "OK message=1 ")
  ask(edit connection, "WAIT\n", "OK now=")
  ask(edit connection, "PAUSE\n", "OK")
  ask(edit connection, "INSTRUCTION\nLook up.\n.\n", "OK message=2 ")

  half_queue = "A. ".repeat(2500)
  fill_memory(edit connection, Load { request: message("INSTRUCTION", half_queue) })

  ask(edit connection, "HELLO booth en 300\n", "OK ")
  for request in ["INSTRUCTION\nQUIT\n.\n", "PROGRESS\nQUIT\n.\n", "REPEAT\n", "RATE 60\n"] {
    ask(edit connection, request, "ERR no_memory")
  }

  ask(edit connection, "SILENCE ON\n", "OK")
  ask(edit connection, "URGENT\nStop.\n.\n", "OK message=3 ")
  for request in ["WAIT\n", "SILENCE OFF\n", "RESUME\n", "WAIT\n"] {
    ask(edit connection, request, "OK")
  }

  ask(edit connection, "TRANSCRIPT\n", "OK lines=7 remaining=0")
  for event in [
    "spoken instruction 1 1/1 Sit.",
    "pause on",
    "silence on",
    "spoken urgent 3 1/1 Stop.",
    "silence off",
    "pause off",
    "spoken instruction 2 1/1 Look up.",
  ] {
    if not connection.read_line(1024).ends_with(event) { panic("wrong transcript") }
  }

  // A flood of long notices has to leave room for a hold and a short notice at another station.
  fill_memory(edit connection, Load { request: message("URGENT", half_queue) })
  ask(edit connection, "HELLO booth en 300\n", "OK ")
  ask(edit connection, "SILENCE ON\n", "OK")
  ask(edit connection, "URGENT\nStop.\n.\n", "OK message=4 ")
  ask(edit connection, "WAIT\n", "OK now=")
}

// A request copies its station, so a full one needs the most room. The least memory that the
// server starts with has to be enough for that.
fn use_full_station_in_shortage(edit connection: Connection) {
  filling.pause_and_fill_booth(edit connection)
  for kind in ["INSTRUCTION", "URGENT"] {
    fill_memory(edit connection, Load { request: message(kind, densest) })
  }

  ask(edit connection, "HELLO booth en 60\n", "OK ")
  ask(edit connection, "STATUS\n", "OK now=")
  ask(edit connection, "RESUME\n", "OK")
  ask(edit connection, "CLOSE\n", "ERR busy")
  ask(edit connection, "TRANSCRIPT\n", "OK lines=")
}

// Each queue is near both of its limits, and RATE has to be answered for as long as memory fills.
fn change_rate_until_shortage(edit connection: Connection) {
  ask(edit connection, "HELLO booth en 60\n", "OK ")
  filling.fill_queues(edit connection, "{"X".repeat(100)}|", per_message: 50)
  for station in 0..240 {
    join_filler(edit connection, station)
    _ = reply_to(edit connection, message("PROGRESS", densest))
    ask(edit connection, "HELLO booth en 60\n", "OK ")
    reply = reply_to(edit connection, "RATE {61 + station}\n")
    if reply == "ERR no_memory" { return ask(edit connection, "STATUS\n", "OK now=") }
    check_reply(reply, "OK rate={61 + station}")
  }

  panic("memory never ran short")
}

// A station that was paused can still be heard and read, and closing another frees memory.
fn recover_from_shortage(edit connection: Connection) {
  ask(edit connection, "HELLO booth en 300\n", "OK ")
  ask(edit connection, "PAUSE\n", "OK")
  ask(edit connection, "INSTRUCTION\nSit.\n.\n", "OK message=1 ")
  filling.open_fillers(edit connection)
  fill_memory(edit connection, filling.pauses(200_000))

  ask(edit connection, "HELLO another en 300\n", "ERR no_memory")
  ask(edit connection, "HELLO booth en 300\n", "OK ")
  ask(edit connection, "RESUME\n", "OK")
  ask(edit connection, "WAIT\n", "OK now=")
  ask(edit connection, "TRANSCRIPT 3\n", "OK lines=1 remaining=0")
  if not connection.read_line(1024).ends_with("instruction 1 1/1 Sit.") {
    panic("wrong transcript")
  }

  join_filler(edit connection, 0)
  ask(edit connection, "CLOSE\n", "OK")
  ask(edit connection, "HELLO another en 300\n", "OK ")
  ask(edit connection, "INSTRUCTION\nSit.\n.\n", "OK message=1 ")
}

fn main() {
  port = client.set_up()
  with_server(port, [little_memory], () => with_connection(port, run_short_of_memory))
  with_server(port, [little_memory], () => with_connection(port, use_full_station_in_shortage))
  with_server(port, [little_memory], () => with_connection(port, change_rate_until_shortage))
  with_server(port, [little_memory], () => with_connection(port, recover_from_shortage))
}
