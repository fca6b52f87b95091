// spoken-prompts --listen HOST:PORT [--words FILE]
//
// A speech queue for a vision study's testing stations. README.md describes the protocol.

import cli
import net
import settings
import tasks
import server/listener
import ./language { Languages }
import ./state { Shared }
import ./talk

data Options is cli.Cli {
  listen: net.Address,  // where station programs connect
  words: cli.File?,     // the word tables (words.json by default)
}

// The exit code is 2 for a bad option or word table, and 1 for any other failure.
fn main() {
  options = cli.read<Options>("spoken-prompts")
  languages = settings.json_file<Languages>(options.words?.path() else "words.json")
  with Shared = state.new() {
    has_listened = listener.serve(
      options.listen.host,
      options.listen.port,
      talk.options,
      port => Console.line("listening on {options.listen.line_with_port(port)}"),
      connection => talk.handle_connection(edit connection, languages),
      talk.send_goodbye,
    )
    if not has_listened { tasks.quit(1) }
  }
}
