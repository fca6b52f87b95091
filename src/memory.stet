// Decides what the server still has memory for. Past 75% of its limit, the runtime stops requests
// with no reply. So all that could come to be needed without another check is counted in advance.
import runtime
import ./refusal { Refusal }
import ./voice { Kind }

// A connection's buffers, for a program that sends much and is slow to read, take about 170 KiB.
pub const bytes_per_connection = 192 << 10

// There's always room for this many, so that a program can join a full server to close a station.
const reserved_connections = 32

// Only one change runs at a time. The largest takes about 4 MiB, and can leave 1 MiB behind.
const bytes_for_change = 6 << 20

// A queued message of one-letter sentences, such as "a|b|", counts as about 110 times its size.
const max_bytes_per_text_byte = 128

// What can be refused, in the order that it is.
pub table Need | max_percent: Int {
  work         | 70
  connection   | 72
  notice       | 73
  station      | 73  // A new one would be of no use if it couldn't take even a notice.
  hold         | 74
}

// How much of the limit is in use, or set aside.
pub type Room { limit: Int?, taken: Int, connections: Int }

// `owed_bytes` is what the stations' transcripts have yet to take.
pub fn measure(connections: Int, owed_bytes: Int) -> Room {
  limit = runtime.read(:memory_limit) else return Room { limit: none, taken: 0, connections }
  in_use = runtime.read(:memory_long_lived) else panic("a runtime with a limit measures its memory")
  set_aside =
    owed_bytes + max(connections, reserved_connections) * bytes_per_connection + bytes_for_change
  Room { limit, taken: in_use + set_aside, connections }
}

fn Room.fits(self, need: Need, added_bytes: Int) -> Bool {
  limit = @limit else return true
  @taken + added_bytes <= limit / 100 * need.max_percent
}

pub fn Room.check(self, need: Need, added_bytes: Int = 0) {
  if not @fits(need, added_bytes) { fail Refusal.no_memory }
}

// A long notice is refused sooner than a short one, so a flood of them leaves room for "Stop."
pub fn Room.check_message(self, kind: Kind, text: Str) {
  if kind is :urgent { @check(:notice, text.size * max_bytes_per_text_byte) } else { @check(:work) }
}

pub fn Room.fits_connection(self) -> Bool {
  @connections < reserved_connections or @fits(:connection, bytes_per_connection)
}
