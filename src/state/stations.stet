// Opens and closes stations, and takes each request to its own.
part of state

const max_stations = 256
const station_changed = tasks.Notify.new()

// Opens a station unless it's open already, and returns the time when it opened.
pub fn open_station(name: Str) -> Moment {
  change_in_own_heap((state, _, room) => {
    if state.stations.get(name) is some(station) { return station.opened }
    if state.stations.size() >= max_stations { fail Refusal.too_many_stations }
    room.check(:station)
    opened = Clock.now()
    state.stations.put(name, Station(opened, Clock.monotonic()))
    opened
  })
}

pub fn close_station(name: Str) {
  change_in_own_heap((state, _, _) => {
    station = state.catch_up_then(name, station => Frozen.of(station))
    if not station.can_close() { fail Refusal.busy }
    state.report_closing(name, station)
    state.stations.remove(name)
  })
}

// This refuses nothing for lack of memory. A request that needs some checks the room itself.
pub fn change_station<R: Copy + Owned>(
  name: Str,
  act: pure fn(edit Station, Room) -> R fails Refusal,
) -> R {
  change_in_own_heap((state, tx, room) => {
    tx.wake_all(changes_to(name))
    state.catch_up_then(name, station => act(edit station, room))
  })
}

// Even a look is a change, since the station has to catch up with the clock first.
pub fn look_at_station<R: Copy + Owned>(name: Str, view: pure fn(Station) -> R fails Refusal) -> R {
  change_station(name, (station, _) => view(station))
}

pub fn changes_to(name: Str) -> tasks.Notify { station_changed.derive_from_text(name) }

// Every request finds its station here, so that none sees a voice that's behind the clock, and no
// quiet passes unnoticed.
fn State.catch_up_then<R: Owned>(
  edit self,
  name: Str,
  act: fn(edit Station) -> R fails Refusal,
) -> R {
  edit station = @stations.get_to_edit(name) else fail Refusal.no_station
  @owed_bytes -= station.owed_bytes()
  earlier_quiet = station.catch_up(Clock.monotonic())
  was_speaking = station.voice.turn is not none
  result = act(edit station)
  @owed_bytes += station.owed_bytes()

  quiet = earlier_quiet else if was_speaking { station.status_if_quiet() } else { none }
  if quiet is some(status) { @report_quiet(name, status) }
  result
}
