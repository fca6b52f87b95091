// Keeps what each WAIT needs to know of its station, until it has replied.
part of state

// A WAIT. Other requests can end the quiet, or close the station, before it has had its turn to
// look. So it's left the status at its first quiet, and the station as it was when it closed.
type Watch { station: Text, quiet: Status?, closed: Frozen<Station>? = none }

pub unique type Watcher { id: Int } cleanup end_watch(id)

pub fn watch_station(name: Str) -> Watcher {
  id = change_in_own_heap((state, _, _) => {
    quiet = state.catch_up_then(name, station => station.status_if_quiet())
    next = state.last_watch_id + 1
    state.last_watch_id = next
    state.watches.edit_value((edit watches) => { watches[next] = Watch { station: name, quiet } })
    next
  })

  Watcher { id }
}

fn end_watch(id: Int) {
  shared_state.change(Shared, (state, _) => {
    state.watches.edit_value((edit watches) => { _ = watches.swap_remove(id) })
  })
}

pub fn Watcher.look<R: Copy + Owned>(self, view: pure fn(Station) -> R fails Refusal) -> R {
  change_in_own_heap((state, _, _) => {
    watch = state.watch_of(self)
    if watch.closed is some(station) { return view(station) }
    state.catch_up_then(watch.station, station => view(station))
  })
}

pub fn Watcher.first_quiet(self) -> Status? {
  shared_state.read(Shared, state => state.watch_of(self).quiet)
}

pub fn Watcher.has_news(self, outlook: Outlook) -> Bool {
  shared_state.read(Shared, state => {
    watch = state.watch_of(self)
    watch.closed is not none or state.stations.get(watch.station)?.outlook() != outlook
  })
}

fn State.watch_of(self, watcher: Watcher) -> read Watch {
  @watches.get(watcher.id) else panic("a watch lasts as long as its watcher")
}

fn State.report_quiet(edit self, name: Str, status: Status) {
  @edit_watches(name, (edit watch) => {
    if watch.quiet is none { watch.quiet = status }
  })
}

fn State.report_closing(edit self, name: Str, station: Frozen<Station>) {
  @edit_watches(name, (edit watch) => { watch.closed = station })
}

// A watch whose station has closed is left alone, since the name may be a later participant's.
fn State.edit_watches(edit self, name: Str, act: fn(edit Watch)) {
  if not @watches.any((_, watch) => watch.station == name) { return }
  @watches.edit_value((edit watches) => {
    for _, edit watch in watches {
      if watch.station == name and watch.closed is none { act(edit watch) }
    }
  })
}
