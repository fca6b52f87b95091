// How a program wants its messages to be spoken.

const slowest_rate = 60
const fastest_rate = 300

// In words a minute.
pub type Rate = Int where slowest_rate <= it <= fastest_rate

// Returns the nearest rate that the voice has.
pub fn negotiate_rate(wanted: Int) -> Rate { wanted.clamp(slowest_rate, fastest_rate) }
