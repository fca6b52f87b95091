// The open stations, which all connections share.
import shared_state { SharedState, Table, Tx, Visitor }
import tasks
import ./refusal { Refusal }
import ./station { Outlook, Station }

const max_stations = 256
const station_changed = tasks.Notify.new()

pub shared port Shared = SharedState<State>

// A WAIT for a trial. Its station can be closed as soon as the trial is over, before the WAIT has
// had its turn to look. Then it's left the station as it was.
type Watch { station: Text, closed: Frozen<Station>? = none }

pub type State {
  stations: Table<Text, Station> = Table(),

  // This isn't a Table, since that takes no new rows when memory is short.
  watches: Frozen<Map<Int, Watch>> = Frozen.of(Map()),
  watch_count: Int = 0,
}

fn State.visit_tables(edit self, edit visitor: Visitor) { @stations.visit(edit visitor) }

pub fn new() -> SharedState<State> { shared_state.new(State {}, State.visit_tables) }

// A change copies its station. It gets a heap of its own, which is freed at once, since a
// connection's would keep that memory for seconds, and many connections' could exhaust it.
fn change<R: Copy + Owned>(act: fn(edit State, edit Tx) -> R fails Refusal) -> R {
  tasks.isolated(() => shared_state.change(Shared, (state, tx) => act(edit state, edit tx)))
}

// Opens a station unless it's open already, and returns the time when it opened.
pub fn open_station(name: Str, has_memory: Bool) -> Moment {
  change((state, _) => {
    if state.stations.get(name) is some(station) { return station.opened }
    if state.stations.size() >= max_stations { fail Refusal.too_many_stations }
    if not has_memory { fail Refusal.no_memory }
    opened = Clock.now()
    state.stations.put(name, Station(opened, Clock.monotonic()))
    opened
  })
}

// Every request finds its station here, so that none sees a voice that's behind the clock.
fn State.caught_up(edit self, name: Str) -> edit Station fails Refusal {
  edit station = @stations.get_to_edit(name) else fail Refusal.no_station
  station.catch_up(Clock.monotonic())
  station
}

pub fn close_station(name: Str) {
  change((state, _) => {
    station = Frozen.of(state.caught_up(name))
    if not station.can_close() { fail Refusal.busy }
    state.watches.edit_value((edit watches) => {
      for _, edit watch in watches {
        if watch.station == name and watch.closed is none { watch.closed = station }
      }
    })

    state.stations.remove(name)
  })
}

pub fn change_station<R: Copy + Owned>(
  name: Str,
  act: pure fn(edit Station) -> R fails Refusal,
) -> R {
  change((state, tx) => {
    edit station = state.caught_up(name)
    tx.wake_all(changes_to(name))
    act(edit station)
  })
}

pub fn changes_to(name: Str) -> tasks.Notify { station_changed.derive_from_text(name) }

// Whether a change has stopped the sentence that was to end at this time, or moved its end.
pub fn has_end_changed(name: Str, end: Int) -> Bool {
  shared_state.read(Shared, state => state.stations.get(name)?.voice.sentence_end() != end)
}

pub unique type Watcher { id: Int } cleanup end_watch(id)

pub fn watch_station(name: Str) -> Watcher {
  id = shared_state.change(Shared, (state, _) => {
    next = state.watch_count + 1
    state.watch_count = next
    state.watches.edit_value((edit watches) => { watches[next] = Watch { station: name } })
    next
  })

  Watcher { id }
}

fn end_watch(id: Int) {
  shared_state.change(Shared, (state, _) => {
    state.watches.edit_value((edit watches) => { _ = watches.swap_remove(id) })
  })
}

fn State.watch_of(self, watcher: Watcher) -> read Watch {
  @watches.get(watcher.id) else panic("a watch lasts as long as its watcher")
}

pub fn Watcher.look<R: Copy + Owned>(self, view: pure fn(Station) -> R fails Refusal) -> R {
  change((state, _) => {
    watch = state.watch_of(self)
    if watch.closed is some(station) { view(station) } else { view(state.caught_up(watch.station)) }
  })
}

pub fn Watcher.has_news(self, outlook: Outlook) -> Bool {
  shared_state.read(Shared, state => {
    watch = state.watch_of(self)
    watch.closed is not none or state.stations.get(watch.station)?.outlook() != outlook
  })
}
