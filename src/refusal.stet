// Why a request was refused. The client gets "ERR" and the case's name, and nothing is changed.
pub type Refusal =
  | unknown  // There's no such command.
  | bad      // An argument is missing, extra, malformed or out of range.
  | full     // The race has no room for another boat.
