// Why a request was refused. The client gets "ERR" and the case's name.
pub type Refusal =
  | bad_command        // The line isn't a command, so the connection is closed.
  | too_many_stations  // There's no room for another station.
  | no_language        // None of the languages has a word table.
  | discarded          // That line of the transcript is no longer kept.
  | no_station         // The connection hasn't said HELLO, or its station has closed.
  | empty              // The message has no words.
  | too_long           // The message is over the size limit.
  | bad_text           // The message isn't UTF-8, or has a control character.
  | queue_full         // Too much of this kind is waiting at the station.
  | no_memory          // The server is short of memory.
  | nothing_to_repeat  // No instruction has begun at the station.
  | no_trial           // The number isn't a trial's, or the station has forgotten that trial.
  | busy               // A station can't close during speech, a pause, a silence or a trial.
