// The commands that write. Each one edits a draft of the State, which is discarded if the command
// is refused, so none of them has to undo its earlier edits.
import ./protocol { Command }
import ./state { Signature, State }

// Returns the reply.
pub fn run(edit state: State, command: Command, signature: Signature) -> Text {
  match command {
    :add_pile(name, length) => state.yard.add_pile(name, length)
    :deposit(deposit) => state.record_deposit(deposit, signature)
    :order(shipment, target) => state.record_order(shipment, target)
  }

  "OK"
}
