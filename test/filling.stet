// Fills a station's queues, or the server's memory or connections, for the scripts about memory.
import net
import server/listener { Connection }
import ./client { ask, check_reply, is_accepted, join, read_reply }

const max_waiting_sentences = 5000
const filler_count = 250

// The replies to this many requests fit in a socket's buffers, so they can be sent in one write.
const max_batch = 4000

// No message has more sentences than this one.
pub const densest: Text = "A|".repeat(4095)

pub fn message(kind: Str, text: Str) -> Text { "{kind}\n{text}\n.\n" }

// Gives a new station the most sentences that it can have.
pub fn fill_queues(edit connection: Connection, sentence: Str, per_message: Size) {
  count = max_waiting_sentences / per_message
  for kind in ["INSTRUCTION", "URGENT"] {
    request = message(kind, sentence.repeat(per_message))
    for _ in 0..count { ask(edit connection, request, "OK message=") }
  }

  ask(edit connection, message("PROGRESS", densest), "OK message={2 * count + 1} sentences=4095")
}

pub fn pause_and_fill_booth(edit connection: Connection) {
  ask(edit connection, "HELLO booth en 120\n", "OK ")
  ask(edit connection, "PAUSE\n", "OK")
  fill_queues(edit connection, "Look up. ", per_message: 100)
}

// What to send at each station, and how many times. An `undo` follows each request, and mustn't
// ever be refused.
pub data Load { request: Text, count: Size = 1, undo: Text = "" }

pub const most_trials = Load { request: "TRIAL 600000\n", count: 1000 }

// Pauses alone can use up the memory, by the lines that they add to transcripts.
pub fn pauses(count: Size) -> Load { Load { request: "PAUSE\n", count, undo: "RESUME\n" } }

pub fn join_filler(edit connection: Connection, filler: Int) {
  ask(edit connection, "HELLO filler-{filler} en 60\n", "OK ")
}

// A load of pauses or short notices needs this first, since a new station is refused no later.
pub fn open_fillers(edit connection: Connection) {
  for filler in 0..filler_count { join_filler(edit connection, filler) }
}

// Sends the load at one station after another, until a request gets ERR no_memory. Returns how many
// requests each station accepted.
pub fn fill_memory(edit connection: Connection, load: Load) -> ignorable List<Int> {
  var counts = List<Int>()
  for filler in 0..filler_count {
    join_filler(edit connection, filler)
    accepted = send_load(edit connection, load)
    counts.push(accepted)
    if accepted < load.count { return counts }
  }

  panic("memory never ran short")
}

// Stops after the first batch that has a refusal, and returns how many requests were accepted.
fn send_load(edit connection: Connection, load: Load) -> Int {
  var sent = 0, accepted = 0
  while accepted == sent and sent < load.count {
    batch = min(load.count - sent, max_batch)
    connection.send((load.request + load.undo).repeat(batch))
    sent += batch
    for _ in 0..batch {
      if is_accepted(read_reply(edit connection)) { accepted += 1 }
      if not load.undo.is_empty() { check_reply(read_reply(edit connection), "OK") }
    }
  }

  accepted
}

// Joins the booth on new connections, until there are this many or one gets BYE full.
pub fn fill_connections(port: net.Port, max_count: Int = Int.max_value()) -> List<net.Conn> {
  var sockets = List<net.Conn>()
  while sockets.size < max_count and join(port, "booth") is some(socket) { sockets.push(socket) }
  sockets
}
