// Speaks as many repeats of a real instruction as the least memory has room for. It takes minutes.
// Run it in an empty folder, with PROGRAM and PORT set.
import ../test/client { little_memory }
import ../test/memory_backlog { speak_repeats }

fn main() {
  port = client.set_up()
  instruction = "कुर्सी पर बैठिए। ".repeat(20)
  client.with_server(port, [little_memory], () => speak_repeats(port, instruction, 30s))
}
