// Handles one connection: it reads each request, carries it out, and sends the reply.
import net
import tasks
import server/listener
import ./language { Languages }
import ./protocol { Hello }
import ./refusal { Refusal }
import ./speech { Rate }
import ./state

const max_command_size = 1024

pub const options: listener.Options = listener.Options {
  shutdown_timeout: 4s,
  read_timeout: 60s,  // This still applies once HELLO has lifted the idle timeout.
  files_per_connection: 0,
  limits: tasks.Limits { cpu: :per_slice(10s), memory: 32 << 20 },
}

// What a connection agreed on in its latest HELLO.
data Session { station: Text, language: Text, rate: Rate }

pub fn handle_connection(edit connection: listener.Connection, languages: Languages) {
  var session: Session? = none
  loop {
    // A station's program may have nothing to say for the whole of a long test.
    if session is not none { connection.idle_timeout = forever }
    connection.mark_idle()
    line = connection.read_line(max_command_size)

    // Close after a bad line, or the text of a mistyped message would be run as commands.
    command = protocol.parse_command(line) else return connection.send(refused(:bad_command))
    reply = {
      match command {
        :languages => "OK {languages.keys().join(" ")}\n"
        :hello(hello) => greet(edit session, hello, languages)
        :quit => return connection.send("OK\n")
      }
    } catch Refusal(reason) {
      refused(reason)
    }

    connection.send(reply)
  }
}

fn greet(edit session: Session?, hello: Hello, languages: Languages) -> Text {
  tag = language.negotiate(hello.languages, languages) else fail Refusal.no_language
  rate = speech.negotiate_rate(hello.rate)
  opened = state.open_station(hello.station)
  session = Session { station: hello.station, language: tag, rate }
  "OK language={tag} rate={rate} opened={opened}\n"
}

fn refused(reason: Refusal) -> Text { "ERR {reason.name}\n" }

pub fn send_goodbye(socket: net.Conn, reason: listener.EndReason) {
  match reason {
    :full => _ = Net.write(socket, "BYE full\n")
    :draining => _ = Net.write(socket, "BYE stopping\n")
    :idle => _ = Net.write(socket, "BYE timeout\n")
    :too_long => _ = Net.write(socket, refused(:bad_command))
    :stopped(_) | :closed | :aborted => {}
  }
}
