// Why a command was refused. The client gets "ERR" and the case's name.
pub type Rejection =
  | unknown   // There's no such command.
  | bad       // An argument is missing, malformed or out of range.
  | denied    // The caller hasn't signed in, or their role doesn't allow this.
  | missing   // What it names doesn't exist.
  | conflict  // The producer has used that key for a different event.
  | many      // An event has too many disputes.
