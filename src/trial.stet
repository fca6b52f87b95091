// A trial is a silent test period that waits its turn among the instructions, and ends by itself.

// In milliseconds.
pub type Length = Int where 100 <= it <= 600_000

// One that's waiting. Trials are numbered along with messages.
pub data Trial { number: Int, duration_ms: Length }

// One that has begun, and is planned to end at `end`.
pub data Run { number: Int, start: Int, end: Int, is_spoiled: Bool = false }

pub type Outcome = clean | spoiled | cancelled

// One that's over. If it was cancelled, both times are when that happened.
pub data Ended { number: Int, start: Int, end: Int, outcome: Outcome }

pub type Stage = waiting | running(Run) | over(Ended)

pub fn Run.outcome(self) -> Outcome {
  if @is_spoiled { :spoiled } else { :clean }
}

pub type Milestone = begin | end

// A cancelled trial counts as past both, since there's nothing left to wait for.
pub fn Stage.has_reached(self, milestone: Milestone) -> Bool {
  match self {
    :waiting => false
    :running(_) => milestone is :begin
    :over(_) => true
  }
}
