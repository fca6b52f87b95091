// The open stations, which all connections share.
import shared_state { SharedState, Table, Visitor }
import tasks
import ./refusal { Refusal }
import ./station { Outlook, Station }
import ./voice { Turn }

const max_stations = 256
const station_changed = tasks.Notify.new()

pub shared port Shared = SharedState<State>

pub type State { stations: Table<Text, Station> = Table() }

fn State.visit_tables(edit self, edit visitor: Visitor) { @stations.visit(edit visitor) }

pub fn new() -> SharedState<State> { shared_state.new(State {}, State.visit_tables) }

// Opens a station unless it's open already, and returns the time when it opened.
pub fn open_station(name: Str, has_memory: Bool) -> Moment {
  shared_state.change(Shared, (state, _) => {
    if state.stations.get(name) is some(station) { return station.opened }
    if state.stations.size() >= max_stations { fail Refusal.too_many_stations }
    if not has_memory { fail Refusal.no_memory }
    opened = Clock.now()
    state.stations.put(name, Station(opened, Clock.monotonic()))
    opened
  })
}

// Every request finds its station here, so that none sees a voice that's behind the clock.
fn State.caught_up(edit self, name: Str) -> edit Station fails Refusal {
  edit station = @stations.get_to_edit(name) else fail Refusal.no_station
  station.catch_up(Clock.monotonic())
  station
}

pub fn close_station(name: Str) {
  shared_state.change(Shared, (state, _) => {
    if not state.caught_up(name).can_close() { fail Refusal.busy }
    state.stations.remove(name)
  })
}

pub fn change_station<R: Owned>(name: Str, act: pure fn(edit Station) -> R fails Refusal) -> R {
  shared_state.change(Shared, (state, tx) => {
    edit station = state.caught_up(name)
    tx.wake_all(changes_to(name))
    act(edit station)
  })
}

pub fn changes_to(name: Str) -> tasks.Notify { station_changed.derive_from_text(name) }

// Whether a change has ended this turn of the station's voice.
pub fn has_ended(name: Str, turn: Turn) -> Bool {
  shared_state.read(Shared, state => state.stations.get(name)?.voice.turn != turn)
}

pub fn has_changed(name: Str, outlook: Outlook) -> Bool {
  shared_state.read(Shared, state => state.stations.get(name)?.outlook() != outlook)
}
