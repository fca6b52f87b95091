// spoken-prompts --listen HOST:PORT
//
// A speech queue for a vision study's testing stations. README.md describes the protocol.

import cli
import net
import tasks
import server/listener
import ./state { Shared }
import ./talk

data Options is cli.Cli {
  listen: net.Address,  // where station programs connect
}

// The exit code is 2 for a bad option, and 1 for any other failure.
fn main() {
  options = cli.read<Options>("spoken-prompts")
  with Shared = state.new() {
    has_listened = listener.serve(
      options.listen.host,
      options.listen.port,
      talk.options,
      port => Console.line("listening on {options.listen.line_with_port(port)}"),
      connection => talk.handle_connection(edit connection),
      talk.send_goodbye,
    )
    if not has_listened { tasks.quit(1) }
  }
}
