// The open stations, which all connections share.
import shared_state { SharedState, Table, Visitor }
import ./refusal { Refusal }
import ./station { Station }

const max_stations = 256

pub shared port Shared = SharedState<State>

pub type State { stations: Table<Text, Station> = Table() }

fn State.visit_tables(edit self, edit visitor: Visitor) { @stations.visit(edit visitor) }

pub fn new() -> SharedState<State> { shared_state.new(State {}, State.visit_tables) }

// Opens a station unless it's open already, and returns the time when it opened.
pub fn open_station(name: Str) -> Moment {
  shared_state.change(Shared, (state, _) => {
    if state.stations.get(name) is some(station) { return station.opened }
    if state.stations.size() >= max_stations { fail Refusal.too_many_stations }
    opened = Clock.now()
    state.stations.put(name, Station(opened))
    opened
  })
}
