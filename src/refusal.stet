// Why a request was refused.

pub type Reason =
  | denied    // The client hasn't shown a valid token.
  | unknown   // There's no such command.
  | usage     // The command has too few or too many arguments.
  | bad       // An argument is malformed or out of range.
  | missing   // Something that the request names doesn't exist.
  | used      // It can't be removed or replaced, because something else depends on it.
  | cycle     // A passage would have to come before itself.
  | exists    // An application already has that name.
  | order     // The command doesn't belong at this point in the dialogue.
  | over      // A text is over its word limit.
  | stale     // A fact is past its last good day.
  | changed   // What the writer was shown has changed, or their application's name was taken.
  | released  // The application is finished.
  | full      // A quota has been reached.
  | down      // The server is in trouble. The advice says if a change may have been saved anyway.

// The reason is for programs, and the advice is for the writer.
pub data Refusal { reason: Reason, advice: Text }

pub fn Refusal.new(reason: Reason, advice: Str) -> Refusal { Refusal { reason, advice } }
