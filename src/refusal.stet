// Why a request was refused. The client gets "ERR" and the case's name.
pub type Refusal =
  | bad_command        // The line isn't a command, so the connection is closed.
  | too_many_stations  // There's no room for another station.
  | no_language        // None of the languages has a word table.
  | discarded          // That line of the transcript is no longer kept.
