// The commands that write. Each one edits a draft of the State, which is discarded if the command
// is refused, so none of them has to undo its earlier edits.
import ./shipment { Reason }
import ./signature { Signature }
import ./state { State }
import ./target { Target }
import ./trial { Trial }
import ./units { Name, Station }
import ./yard { Deposit }

pub type Command =
  | add_pile(name: Name, length: Station)
  | deposit(Deposit)
  | order(shipment: Name, target: Target)
  | commit(trial: Trial, exception: Reason?)

// Returns the reply.
pub fn run(edit state: State, command: Command, signature: Signature) -> Text {
  match command {
    :add_pile(name, length) => state.yard.add_pile(name, length)
    :deposit(deposit) => state.record_deposit(deposit, signature)
    :order(shipment, target) => state.record_order(shipment, target)
    :commit(tried, exception) => state.commit(tried.shipment, tried.steps, exception, signature)
  }

  "OK"
}
