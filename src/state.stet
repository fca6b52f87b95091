// The open stations, which all connections share.
import shared_state { SharedState, Table, Tx, Visitor }
import tasks
import ./memory { Room }
import ./refusal { Refusal }
import ./station { Outlook, Station, Status }

const max_stations = 256
const station_changed = tasks.Notify.new()

pub shared port Shared = SharedState<State>

// A WAIT. Other requests can end the quiet, or close the station, before it has had its turn to
// look. So it's left the status at its first quiet, and the station as it was when it closed.
type Watch { station: Text, quiet: Status?, closed: Frozen<Station>? = none }

pub type State {
  stations: Table<Text, Station> = Table(),
  owed_bytes: Int = 0,  // the sum of the stations'
  connections: Int = 0,

  // This isn't a Table, since that takes no new rows when memory is short.
  watches: Frozen<Map<Int, Watch>> = Frozen.of(Map()),
  watch_count: Int = 0,
}

fn State.visit_tables(edit self, edit visitor: Visitor) { @stations.visit(edit visitor) }

pub fn new() -> SharedState<State> { shared_state.new(State {}, State.visit_tables) }

// A change copies its station. It gets a heap of its own, which is freed at once, since a
// connection's would keep that memory for seconds, and many connections' could exhaust it.
// The room is measured there too, so that no other change can take it first.
fn change<R: Copy + Owned>(act: fn(edit State, edit Tx, Room) -> R fails Refusal) -> R {
  tasks.isolated(() => {
    room = measure_room()
    shared_state.change(Shared, (state, tx) => act(edit state, edit tx, room))
  })
}

fn measure_room() -> Room {
  (connections, owed_bytes) =
    shared_state.read(Shared, state => (state.connections, state.owed_bytes))
  memory.measure(connections, owed_bytes)
}

// Memory is set aside for a connection for as long as it holds one of these.
pub unique type Seat {} cleanup leave_seat()

pub fn take_seat() -> Seat? {
  if not measure_room().fits_connection() { return none }
  shared_state.change(Shared, (state, _) => { state.connections += 1 })
  Seat {}
}

fn leave_seat() {
  shared_state.change(Shared, (state, _) => { state.connections -= 1 })
}

// Opens a station unless it's open already, and returns the time when it opened.
pub fn open_station(name: Str) -> Moment {
  change((state, _, room) => {
    if state.stations.get(name) is some(station) { return station.opened }
    if state.stations.size() >= max_stations { fail Refusal.too_many_stations }

    // A new station would be of no use if it couldn't take even a notice.
    room.check(:notice)
    opened = Clock.now()
    state.stations.put(name, Station(opened, Clock.monotonic()))
    opened
  })
}

// Every request finds its station here, so that none sees a voice that's behind the clock, and no
// quiet passes unnoticed.
fn State.edit_station<R: Owned>(
  edit self,
  name: Str,
  act: fn(edit Station) -> R fails Refusal,
) -> R {
  edit station = @stations.get_to_edit(name) else fail Refusal.no_station
  @owed_bytes -= station.owed_bytes()
  earlier_quiet = station.catch_up(Clock.monotonic())
  was_speaking = station.voice.turn is not none
  result = act(edit station)
  @owed_bytes += station.owed_bytes()

  quiet = earlier_quiet else if was_speaking { station.status_if_quiet() } else { none }
  if quiet is not none {
    @edit_watches(name, (edit watch) => {
      if watch.quiet is none { watch.quiet = quiet }
    })
  }

  result
}

// A watch whose station has closed is left alone, since the name may be a later participant's.
fn State.edit_watches(edit self, name: Str, act: fn(edit Watch)) {
  if not @watches.any((_, watch) => watch.station == name) { return }
  @watches.edit_value((edit watches) => {
    for _, edit watch in watches {
      if watch.station == name and watch.closed is none { act(edit watch) }
    }
  })
}

pub fn close_station(name: Str) {
  change((state, _, _) => {
    station = state.edit_station(name, station => Frozen.of(station))
    if not station.can_close() { fail Refusal.busy }
    state.edit_watches(name, (edit watch) => { watch.closed = station })
    state.stations.remove(name)
  })
}

// For a request that can be refused when memory is short.
pub fn add_to_station<R: Copy + Owned>(
  name: Str,
  act: pure fn(edit Station, Room) -> R fails Refusal,
) -> R {
  change((state, tx, room) => {
    tx.wake_all(changes_to(name))
    state.edit_station(name, station => act(edit station, room))
  })
}

pub fn change_station<R: Copy + Owned>(
  name: Str,
  act: pure fn(edit Station) -> R fails Refusal,
) -> R {
  add_to_station(name, (station, _) => act(edit station))
}

pub fn changes_to(name: Str) -> tasks.Notify { station_changed.derive_from_text(name) }

pub unique type Watcher { id: Int } cleanup end_watch(id)

pub fn watch_station(name: Str) -> Watcher {
  id = change((state, _, _) => {
    quiet = state.edit_station(name, station => station.status_if_quiet())
    next = state.watch_count + 1
    state.watch_count = next
    state.watches.edit_value((edit watches) => { watches[next] = Watch { station: name, quiet } })
    next
  })

  Watcher { id }
}

fn end_watch(id: Int) {
  shared_state.change(Shared, (state, _) => {
    state.watches.edit_value((edit watches) => { _ = watches.swap_remove(id) })
  })
}

fn State.watch_of(self, watcher: Watcher) -> read Watch {
  @watches.get(watcher.id) else panic("a watch lasts as long as its watcher")
}

pub fn Watcher.look<R: Copy + Owned>(self, view: pure fn(Station) -> R fails Refusal) -> R {
  change((state, _, _) => {
    watch = state.watch_of(self)
    if watch.closed is some(station) { return view(station) }
    state.edit_station(watch.station, station => view(station))
  })
}

pub fn Watcher.first_quiet(self) -> Status? {
  shared_state.read(Shared, state => state.watch_of(self).quiet)
}

pub fn Watcher.has_news(self, outlook: Outlook) -> Bool {
  shared_state.read(Shared, state => {
    watch = state.watch_of(self)
    watch.closed is not none or state.stations.get(watch.station)?.outlook() != outlook
  })
}
