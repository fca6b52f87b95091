// Counts the connections, so that memory can be set aside for each.
part of state

// A connection counts for as long as it holds one of these.
pub unique type Seat {} cleanup leave_seat()

pub fn take_seat() -> Seat? {
  if not measure_room().fits_connection() { return none }
  shared_state.change(Shared, (state, _) => { state.connections += 1 })
  Seat {}
}

fn leave_seat() {
  shared_state.change(Shared, (state, _) => { state.connections -= 1 })
}
