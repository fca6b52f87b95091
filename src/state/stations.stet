// Opens and closes stations, and takes each request to its own.
part of state

const max_stations = 256
const station_changed = tasks.Notify.new()

// Opens a station unless it's open already, and returns the time when it opened.
pub fn open_station(name: Str) -> Moment {
  change((state, _, room) => {
    if state.stations.get(name) is some(station) { return station.opened }
    if state.stations.size() >= max_stations { fail Refusal.too_many_stations }

    // A new station would be of no use if it couldn't take even a notice.
    room.check(:notice)
    opened = Clock.now()
    state.stations.put(name, Station(opened, Clock.monotonic()))
    opened
  })
}

pub fn close_station(name: Str) {
  change((state, _, _) => {
    station = state.edit_station(name, station => Frozen.of(station))
    if not station.can_close() { fail Refusal.busy }
    state.edit_watches(name, (edit watch) => { watch.closed = station })
    state.stations.remove(name)
  })
}

// For a request that can be refused when memory is short.
pub fn add_to_station<R: Copy + Owned>(
  name: Str,
  act: pure fn(edit Station, Room) -> R fails Refusal,
) -> R {
  change((state, tx, room) => {
    tx.wake_all(changes_to(name))
    state.edit_station(name, station => act(edit station, room))
  })
}

pub fn change_station<R: Copy + Owned>(
  name: Str,
  act: pure fn(edit Station) -> R fails Refusal,
) -> R {
  add_to_station(name, (station, _) => act(edit station))
}

pub fn changes_to(name: Str) -> tasks.Notify { station_changed.derive_from_text(name) }

// Every request finds its station here, so that none sees a voice that's behind the clock, and no
// quiet passes unnoticed.
fn State.edit_station<R: Owned>(
  edit self,
  name: Str,
  act: fn(edit Station) -> R fails Refusal,
) -> R {
  edit station = @stations.get_to_edit(name) else fail Refusal.no_station
  @owed_bytes -= station.owed_bytes()
  earlier_quiet = station.catch_up(Clock.monotonic())
  was_speaking = station.voice.turn is not none
  result = act(edit station)
  @owed_bytes += station.owed_bytes()

  quiet = earlier_quiet else if was_speaking { station.status_if_quiet() } else { none }
  if quiet is not none {
    @edit_watches(name, (edit watch) => {
      if watch.quiet is none { watch.quiet = quiet }
    })
  }

  result
}
