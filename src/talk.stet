// Handles one connection: it reads each request, carries it out, and sends the reply.
import net
import tasks
import server/listener
import ./language { Languages }
import ./memory
import ./protocol { Command }
import ./refusal { Refusal }
import ./session { Session }
import ./state

const max_command_size = 1024
const max_message_size = 8192

pub const options: listener.Options = listener.Options {
  shutdown_timeout: 4s,
  read_timeout: 60s,  // This still applies once HELLO has lifted the idle timeout.
  request_read_timeout: 2m,
  files_per_connection: 0,
  memory_per_connection: memory.bytes_per_connection,
  limits: tasks.Limits { cpu: :per_slice(10s), memory: 32 << 20 },
}

pub fn handle_connection(edit connection: listener.Connection, languages: Languages) {
  _seat = state.take_seat() else fail listener.EndReason.full
  var current: Session? = none
  loop {
    connection.mark_idle()
    line = connection.read_line(max_command_size)

    // Close after a bad line, or the text of a mistyped message would be run as commands.
    command = protocol.parse_command(line) else return connection.send(refused(:bad_command))
    answer(edit connection, edit current, command, languages) catch e {
      match e {
        Refusal(reason) => connection.send(refused(reason))
        tasks.StopReport(report) => fail end_reason(report.reason)
        listener.EndReason(reason) => fail reason
      }
    }

    if command is :quit { return }
  }
}

fn answer(
  edit connection: listener.Connection,
  edit current: Session?,
  command: Command,
  languages: Languages,
) {
  reply: Text = match command {
    :languages => "OK {languages.keys().join(" ")}\n"
    :hello(hello) => {
      (agreed, terms) = session.negotiate(hello, languages)
      current = agreed

      // A station's program may have nothing to say for the whole of a long test.
      connection.idle_timeout = forever
      terms
    }
    :message(kind) => {
      text = read_message(edit connection)
      (current else fail Refusal.no_station).say(kind, text, languages)
    }
    :request(request) => {
      edit joined = current else fail Refusal.no_station
      joined.answer(request, languages)
    }
    :transcript(first) => {
      return (current else fail Refusal.no_station).send_transcript(edit connection, first)
    }
    :wait => (current else fail Refusal.no_station).wait_for_quiet(edit connection)
    :wait_for_trial(wait) => {
      (current else fail Refusal.no_station).wait_for_trial(edit connection, wait)
    }
    :quit => "OK\n"
  }

  connection.send(reply)
}

// Reads up to a line that's only a dot, even if the message is refused, so that none of its lines
// is taken for a command. As in SMTP, a sender doubles the dot that begins any other line.
fn read_message(edit connection: listener.Connection) -> Text {
  var bytes = List<u8>(), is_too_long = false
  loop {
    line = connection.read_line(max_message_size) catch :too_long {
      connection.skip_line()
      is_too_long = true
      continue
    }

    if line == "." { break }
    content = if line.starts_with("..") { line[1..] } else { line[..] }
    if bytes.size + content.size + 1 > max_message_size { is_too_long = true }
    if not is_too_long { bytes += concat([content, "\n"]) }
  }

  if is_too_long { fail Refusal.too_long }
  protocol.parse_text(bytes) else fail Refusal.bad_text
}

fn refused(reason: Refusal) -> Text { "ERR {reason.name}\n" }

// A change runs in a task of its own, and what stops that task ends its connection too.
table end_reason(reason: tasks.StopReason) -> listener.EndReason {
  :canceled or :shutdown    => :draining
  :panic or :memory or :cpu => :stopped(reason)
}

pub fn send_goodbye(socket: net.Conn, reason: listener.EndReason) {
  match reason {
    :full => _ = Net.write(socket, "BYE full\n")
    :draining => _ = Net.write(socket, "BYE stopping\n")
    :idle => _ = Net.write(socket, "BYE timeout\n")
    :too_long => _ = Net.write(socket, refused(:bad_command))
    :stopped(_) | :closed | :aborted => {}
  }
}
