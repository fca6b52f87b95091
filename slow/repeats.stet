// Speaks as many repeats of a real instruction as the least memory has room for. It takes minutes.
// README.md says how to run it.
import ../test/client { little_memory }
import ../test/memory_backlog { speak_repeats }

fn main() {
  port = client.set_up()
  instruction = "कुर्सी पर बैठिए। ".repeat(20)
  client.with_server(port, [little_memory], () => speak_repeats(port, instruction, 30s))
}
