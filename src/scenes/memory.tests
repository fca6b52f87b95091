// What's refused when no memory is left, and what still works. The shortage here is simulated. The
// memory_ scripts in test/ fill real memory.
import runtime
import tasks
import server/scenarios { wait }
import ../main {
  Step, hello, read_final_transcript, read_transcript, send, send_and_wait, with_server,
}

// This shortage is past the room that's kept for notices, which test/memory_refusals.stet tries.
test "a server with no memory left refuses each message, and changes nothing" with scenarios {
  with_server(() => {
    _ = send("a", hello + "INSTRUCTION\nSit. Look up.\n.\n")
    runtime.simulate_memory_shortage(true)
    request = each("INSTRUCTION\nQUIT\n.\n", "PROGRESS\nQUIT\n.\n", "URGENT\nQUIT\n.\n", "REPEAT\n")
    expect send("a", request) == "ERR no_memory\n"
    runtime.simulate_memory_shortage(false)
    expect send("a", "INSTRUCTION\nRest.\n.\n") == "OK message=2 sentences=1\n"
    expect read_final_transcript() == [
      "1 0 1000 spoken instruction 1 1/2 Sit.",
      "2 1000 3000 spoken instruction 1 2/2 Look up.",
      "3 3000 4000 spoken instruction 2 1/1 Rest.",
    ]
  })
}

test "a refused RATE changes neither the queue nor its program's rate" with scenarios {
  with_server(() => {
    expect send("a", hello + "CLOSE\nRATE 200\n").ends_with("\nOK\nERR no_station\n")
    _ = send("b", hello + "INSTRUCTION\nSit down.\n.\n")
    runtime.simulate_memory_shortage(true)
    expect send("a", "RATE 300\n") == "ERR no_memory\n"
    runtime.simulate_memory_shortage(false)
    _ = send("a", "INSTRUCTION\nRest.\n.\n")
    expect read_final_transcript() == [
      "1 0 2000 spoken instruction 1 1/1 Sit down.",
      "2 2000 3000 spoken instruction 2 1/1 Rest.",
    ]
  })
}

test "with no memory left, a station can still be resumed, read and closed" with scenarios {
  with_server(() => {
    _ = send("a", hello + "PAUSE\nINSTRUCTION\nSit.\n.\n")
    runtime.simulate_memory_shortage(true)
    expect send("a", "RESUME\n") == "OK\n"
    wait(5s)
    expect send("a", "TRANSCRIPT\n").ends_with(" spoken instruction 1 1/1 Sit.\n")
    expect send("a", "CLOSE\n") == "OK\n"
    runtime.simulate_memory_shortage(false)
  })
}

test "with no memory left, a trial can still be awaited and finished" with scenarios {
  with_server(() => {
    _ = send("a", hello + "TRIAL 60000\nTRIAL 60000\n")
    runtime.simulate_memory_shortage(true)
    expect send("a", "WAIT BEGIN 1 0\n").starts_with("OK trial=1 state=running ")
    expect send("a", "FINISH 2\n").starts_with("OK trial=2 state=cancelled ")
    expect send_and_wait("a", "WAIT END 1 60000\n").starts_with("OK trial=1 state=clean ")
    runtime.simulate_memory_shortage(false)
  })
}

test "with no memory left, 32 programs can be connected, and a place that's left is free"
    with scenarios {
  with_server(() => {
    _ = send("program-0", hello)
    runtime.simulate_memory_shortage(true)
    replies = simulate(only: [], () => tasks.map_index(34, i => send("program-{i}", hello)))
    expect replies.count(reply => reply.starts_with("OK ")) == 32
    expect replies.count(reply => reply == "BYE full\n") == 2
    expect send("program-0", "QUIT\n") == "OK\n"
    expect send("late", hello + "CLOSE\n").ends_with("\nOK\n")
    runtime.simulate_memory_shortage(false)
  })
}

type Steps = List<(Step, Bool)> where it.size <= 12

// Each step says whether memory is short as it's sent.
test "whenever memory runs out, each request is answered and no accepted instruction is lost" (
  steps: Steps,
) with scenarios {
  with_server(() => {
    _ = send("a", hello + "INSTRUCTION\nSit.\n.\n")
    var accepted = 1, is_paused = false, is_silent = false
    for (step, is_short) in steps {
      runtime.simulate_memory_shortage(is_short)
      is_refused = is_short and match step {
        :instruction | :progress | :urgent | :repeat | :slower | :faster | :trial => true
        :pause => not is_paused
        :silence_on => not is_silent
        :resume | :silence_off | :status | :transcript | :join => false
      }

      expect send("a", step.request).starts_with(if is_refused { "ERR no_memory\n" } else { "OK" })
      if is_refused { continue }
      if step is :instruction | :repeat { accepted += 1 }
      if step is :pause | :resume { is_paused = step is :pause }
      if step is :silence_on | :silence_off { is_silent = step is :silence_on }
      wait(700ms)
    }

    runtime.simulate_memory_shortage(true)
    expect send("b", "HELLO other en 60\n") == "ERR no_memory\n"
    expect send("a", "RESUME\nSILENCE OFF\n") == "OK\nOK\n"
    wait(1m)
    expect read_transcript().count(line => line.contains("spoken instruction")) == accepted
    expect send("a", "CLOSE\n") == "OK\n"
    runtime.simulate_memory_shortage(false)
  })
}
