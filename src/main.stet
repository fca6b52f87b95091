// spoken-prompts --listen HOST:PORT [--words FILE]
//
// A speech queue for a vision study's testing stations. README.md describes the protocol.

import cli
import net
import runtime
import settings
import tasks
import server/config
import server/listener
import ./language { Languages }
import ./state { Shared }
import ./talk

// With less, a full station's requests can be reset with no reply once memory is short.
const min_memory_mib = 64

data Options is cli.Cli {
  listen: net.Address,  // where station programs connect
  words: cli.File?,     // the word tables (words.json by default)
}

// The exit code is 2 for a bad option or word table or too little memory, and 1 for any other
// failure.
fn main() {
  options = cli.read<Options>("spoken-prompts")
  check_memory_limit()
  languages = settings.json_file<Languages>(options.words?.path() else "words.json")
  with Shared = state.new() {
    has_listened = listener.serve(
      options.listen.host,
      options.listen.port,
      talk.options,
      port => Console.line("listening on {options.listen.line_with_port(port)}"),
      connection => talk.handle_connection(edit connection, languages),
      talk.send_goodbye,
    )
    if not has_listened { tasks.quit(1) }
  }
}

// The limit may be a container's, so this asks the runtime and doesn't read STET_MEMORY.
fn check_memory_limit() {
  if runtime.read(:memory_limit) is some(limit) and limit < (min_memory_mib << 20) {
    fail config.exit_error(2, "the server needs a memory limit of at least {min_memory_mib}M")
  }
}
