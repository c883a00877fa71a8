// Why a request was refused. The client gets "ERR" and the case's name, and nothing is changed.
pub type Refusal =
  | unknown      // There's no such command, or the first line isn't a HELLO.
  | denied       // The token isn't one of that role's.
  | try_later    // This address has sent too many wrong tokens.
  | forbidden    // The command is for another role.
  | bad          // An argument is missing, extra, malformed or out of range.
  | full         // The race has no room for another class, boat or blip.
  | no_class     // There's no such class.
  | no_line      // The finish line hasn't been set.
  | no_crossing  // The fixes don't cross the line in the finishing direction.
  | exists       // That id has other fixes, or that sail number is in another class.
  | not_held     // This sighter doesn't hold the blip.
  | held         // A sighter holds the blip, and retiming would bring it close to another.
  | no_blip      // There's no such blip.
  | no_boat      // No boat with that sail number was entered.
  | finished     // That boat is already confirmed on another blip.
  | early        // A confirmed finish would come before its class's start.
  | no_start     // The class's start time hasn't been set.
