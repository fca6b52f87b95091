// The built server needs 64M. It won't start with less, and that much has to be enough for an
// ordinary day, and for the connections that README.md promises.
import exec
import net
import ./client { ask, join, little_memory, talk_on, with_server }
import ./filling

// These go from the least limit that the runtime takes to one byte short of 64M, in each unit.
const too_little_memory: List<Setting> = ["16M", "32M", "48M", "63M", "65535K", "67108863"]

// A server that listens says so on its output, and runs until the timeout.
fn check_refuses_to_start(port: net.Port, memory: Setting) {
  options = exec.Start { settings: [exec.EnvVar { name: "STET_MEMORY", value: memory }] }
  ended = exec.run(client.server_command(port), options, timeout: 10s) catch e { e.result }
  if not ended.unchecked_output.is_empty() { panic("the server listened with too little memory") }
  if ended.status is not :exited(2) { panic("the server didn't exit with 2") }
  if not ended.error.contains("at least 64M") { panic("the server didn't say what it needs") }
}

fn run_ordinary_day(port: net.Port) {
  sockets = List.filled_by(40, i => join(port, "booth-{i / 2}") else panic("the server was full"))
  for station in 0..20 {
    talk_on(sockets[2 * station], (edit connection) => {
      for _ in 0..200 {
        ask(edit connection, "INSTRUCTION\nLook at the chart.\n.\n", "OK message=")
        ask(edit connection, "TRIAL 3000\n", "OK message=")
      }

      for _ in 0..10 { ask(edit connection, "REPEAT\n", "OK message=") }
    })

    talk_on(sockets[2 * station + 1], (edit connection) => {
      ask(edit connection, "URGENT\nStop.\n.\n", "OK message=")
    })
  }
}

// A program that's turned away is told why, and those that have said HELLO keep their places.
fn run_out_of_connections(port: net.Port) {
  sockets = filling.fill_connections(port, max_count: 171)
  if sockets.size > 170 { panic("the server never became full") }
  if sockets.size < 160 { panic("the server was full too soon") }
  for i, socket in sockets {
    talk_on(socket, (edit connection) => {
      ask(edit connection, "URGENT\nStop.\n.\n", "OK message={i + 1} ")
    })
  }
}

fn crowd_a_full_station(port: net.Port) {
  client.with_connection(port, filling.pause_and_fill_booth)
  var sockets = List<net.Conn>()
  for _ in 0..200 {
    if join(port, "booth") is some(socket) { sockets.push(socket) }
  }

  if sockets.size < 100 { panic("the server was full too soon") }
  for socket in sockets {
    talk_on(socket, (edit connection) => ask(edit connection, "STATUS\n", "OK now="))
  }
}

fn main() {
  port = client.set_up()
  for memory in too_little_memory { check_refuses_to_start(port, memory) }

  with_server(port, [little_memory], () => run_ordinary_day(port))
  with_server(port, [little_memory], () => run_out_of_connections(port))
  with_server(port, [little_memory], () => crowd_a_full_station(port))
}
