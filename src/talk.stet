// Handles one connection: it reads each request, carries it out, and sends the reply.
import net
import tasks
import server/listener
import ./protocol { Command }
import ./refusal { Refusal }
import ./state

const max_command_size = 1024

pub const options: listener.Options = listener.Options {
  shutdown_timeout: 4s,
  files_per_connection: 0,
  limits: tasks.Limits { cpu: :per_slice(10s), memory: 32 << 20 },
}

pub fn handle_connection(edit connection: listener.Connection) {
  loop {
    connection.mark_idle()
    line = connection.read_line(max_command_size)

    // Close after a bad line, or the text of a mistyped message would be run as commands.
    command = protocol.parse_command(line) else return connection.send(refused(:bad_command))
    reply = answer(command) catch Refusal(reason) { refused(reason) }
    connection.send(reply)
  }
}

fn answer(command: Command) -> Text {
  match command {
    :hello(station) => "OK opened={state.open_station(station)}\n"
  }
}

fn refused(reason: Refusal) -> Text { "ERR {reason.name}\n" }

pub fn send_goodbye(socket: net.Conn, reason: listener.EndReason) {
  match reason {
    :full => _ = Net.write(socket, "BYE full\n")
    :draining => _ = Net.write(socket, "BYE stopping\n")
    :idle => _ = Net.write(socket, "BYE timeout\n")
    :too_long => _ = Net.write(socket, refused(:bad_command))
    :stopped(_) | :closed | :aborted => {}
  }
}
