// Why a request was turned down. The client gets "ERR", the code's name and the message.

pub type Code =
  | unknown     // There's no such command.
  | denied      // The client has not logged in.
  | bad         // An argument is malformed or out of range.
  | mode        // The command needs a draft, a preview or a refresh, or none, or one is held.
  | missing     // What the command names doesn't exist.
  | incomplete  // The draft lacks a setting that a preview needs.
  | stale       // The preview is out of date.
  | conflict    // Somebody else has changed the schedule since the OPEN or the REFRESH.
  | overlaps    // The preview has overlaps, and the operator didn't say ANYWAY.
  | repeats     // The draft may run the job a second time, and the operator didn't say ANYWAY.
  | misses      // The draft may lose a run, and the operator didn't say ANYWAY.
  | busy        // What's to be deleted is still in use.
  | full        // A quota is used up.
  | down        // The change could not be saved.
  | unsure      // Saving failed partway, so the change may have been saved.

pub data Refusal { code: Code, message: Text }

pub fn Refusal.new(code: Code, message: Str) -> Refusal { Refusal { code, message } }
