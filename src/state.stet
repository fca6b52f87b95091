// What all connections share, and how it's changed. Each part looks after some of its fields.
import shared_state { SharedState, Table, Tx, Visitor }
import tasks
import ./memory { Room }
import ./refusal { Refusal }
import ./station { Outlook, Station, Status }

part state/seats, state/stations, state/watches

pub shared port Shared = SharedState<State>

pub type State {
  stations: Table<Text, Station> = Table(),
  owed_bytes: Int = 0,  // the sum of the stations'
  connections: Int = 0,

  // This isn't a Table, since that takes no new rows when memory is short.
  watches: Frozen<Map<Int, Watch>> = Frozen.of(Map()),
  last_watch_id: Int = 0,
}

fn State.visit_tables(edit self, edit visitor: Visitor) { @stations.visit(edit visitor) }

pub fn new() -> SharedState<State> { shared_state.new(State {}, State.visit_tables) }

// A change copies its station. It gets a heap of its own, which is freed at once, since a
// connection's would keep that memory for seconds, and many connections' could exhaust it.
// The room is measured there too, so that no other change can take it first.
fn change_in_own_heap<R: Copy + Owned>(act: fn(edit State, edit Tx, Room) -> R fails Refusal) -> R {
  tasks.isolated(() => {
    room = measure_room()
    shared_state.change(Shared, (state, tx) => act(edit state, edit tx, room))
  })
}

fn measure_room() -> Room {
  (connections, owed_bytes) =
    shared_state.read(Shared, state => (state.connections, state.owed_bytes))
  memory.measure(connections, owed_bytes)
}
