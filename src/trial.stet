// A trial is a silent test period that waits its turn among the instructions, and ends by itself.

// In milliseconds.
pub type Length = Int where 100 <= it <= 600_000

// This covers a trial's line in the transcript, and its place among the remembered ones.
const reserved_bytes = 176

// One that's waiting. Trials are numbered along with messages.
//
// A trial takes more memory once it's over, and its end can't be refused. So it holds that memory
// from the start, where the check that accepts it can count it.
pub type Trial { pub number: Int, pub duration_ms: Length, reserve: Frozen<[u8; reserved_bytes]> }

pub fn Trial.new(number: Int, duration_ms: Length) -> Trial {
  Trial { number, duration_ms, reserve: Frozen.of([0; reserved_bytes]) }
}

// One that has begun, and is planned to end at `end`.
pub data Run { number: Int, start: Int, end: Int, is_spoiled: Bool = false }

pub type Outcome = clean | spoiled | cancelled

// One that's over. If it was cancelled, both times are when that happened.
pub data Ended { number: Int, start: Int, end: Int, outcome: Outcome }

pub type Stage = waiting | running(Run) | over(Ended)

pub fn Run.outcome(self) -> Outcome {
  if @is_spoiled { :spoiled } else { :clean }
}

pub type Milestone = begin | end

// A cancelled trial counts as past both, since there's nothing left to wait for.
pub fn Stage.has_reached(self, milestone: Milestone) -> Bool {
  match self {
    :waiting => false
    :running(_) => milestone is :begin
    :over(_) => true
  }
}
