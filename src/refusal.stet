// Why a request was refused. The client gets "ERR", the code and the explanation.

pub type Code =
  | unknown    // The line isn't a command.
  | denied     // The client hasn't signed in.
  | bad        // An argument is missing, malformed or out of range.
  | missing    // Nothing has that name or number.
  | exists     // This very request has been saved already.
  | conflict   // A different request has been saved with that name or number.
  | buried     // A cut's method can't reach that ore yet, or a DROP would cost a cut its ore.
  | short      // The station holds less than the cut asks for.
  | trial      // The command needs a trial and there's none, or the other way round.
  | stale      // The yard has changed under the trial's cuts.
  | committed  // The shipment has its ore already.
  | empty      // There's no ore to commit.
  | limits     // The blend is outside its limits, and no exception was given.
  | needless   // An exception was given for a blend that's within its limits.
  | shipped    // A committed shipment has some of the lot.
  | withdrawn  // The lot has been taken back.
  | full       // One of the server's size limits has been reached.
  | down       // Memory is too short for a trial to grow. A failed save is answered alike.

pub data Refusal { code: Code, explanation: Text }

pub fn Refusal.new(code: Code, take explanation: Text) -> Refusal { Refusal { code, explanation } }

// For a request whose name or number is in use, as `taken` says. It's a repeat if it matches what
// was saved there.
pub fn already_used(taken: Str, is_repeat: Bool) -> Refusal {
  if is_repeat { Refusal(:exists, taken) } else { Refusal(:conflict, "{taken}, which differs") }
}

pub fn Refusal.reply(self) -> Text { "ERR {@code.name} {@explanation}" }
