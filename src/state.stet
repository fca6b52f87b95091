// The open stations, which all connections share.
import shared_state { SharedState, Table, Visitor }
import ./refusal { Refusal }
import ./station { Station }

const max_stations = 256

pub shared port Shared = SharedState<State>

pub type State { stations: Table<Text, Station> = Table() }

fn State.visit_tables(edit self, edit visitor: Visitor) {
  @stations.visit_with_rows(edit visitor, Station.visit_tables)
}

pub fn new() -> SharedState<State> { shared_state.new(State {}, State.visit_tables) }

// Opens a station unless it's open already, and returns the time when it opened.
pub fn open_station(name: Str) -> Moment {
  shared_state.change(Shared, (state, _) => {
    if state.stations.get(name) is some(station) { return station.opened }
    if state.stations.size() >= max_stations { fail Refusal.too_many_stations }
    opened = Clock.now()
    state.stations.put(name, Station(opened, Clock.monotonic()))
    opened
  })
}

// This is the only way to a station, so no request can see one whose voice is behind the clock.
pub fn change_station<R: Owned>(name: Str, act: pure fn(edit Station) -> R fails Refusal) -> R {
  shared_state.change(Shared, (state, _) => {
    edit station = state.stations.get_to_edit(name) else fail Refusal.no_station
    station.catch_up(Clock.monotonic())
    act(edit station)
  })
}
