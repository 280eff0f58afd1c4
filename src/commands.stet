// The commands that write. Each one edits a draft of the State, which is discarded if the command
// is refused, so none of them has to undo its earlier edits.
import ./ledger
import ./lot { Assay, AssayNumber, Withdrawal }
import ./ore { Grade }
import ./reason { VisibleReason }
import ./refusal { Refusal }
import ./signature { Signature }
import ./state { State }
import ./target { Target }
import ./trial { Trial }
import ./units { Amount, LotId, Name, Station }
import ./yard { Deposit }

pub type Command =
  | add_pile(name: Name, length: Station)
  | deposit(Deposit)
  | assay(lot: LotId, number: AssayNumber, grade: Grade, reason: VisibleReason)
  | withdraw(lot: LotId, reason: VisibleReason)
  | replace(old_lot: LotId, new_lot: LotId, tonnes: Amount, reason: VisibleReason)
  | order(shipment: Name, target: Target)
  | commit(trial: Frozen<Trial>, exception: VisibleReason?)

// Whether the records have all that a command says, and it's one that answers a repeat with
// `exists`.
spec fn is_repeat(state: State, command: Command) -> Bool {
  match command {
    :add_pile(name, length) => state.yard.piles.row(name)?.length == length
    :deposit(deposit) =>
      state.lots.row(deposit.lot) is some(lot) and lot.deposit == deposit and lot.replaces is none
    :assay(id, number, grade, reason) => state.lots.row(id) is some(lot)
      and lot.withdrawal is none
      and lot.assays.get(number - 1) is some(saved)
      and saved.grade == grade
      and saved.reason == reason
    :replace(old_lot, new_lot, tonnes, reason) =>
      ledger.repeats_replacement(state, old_lot, new_lot, tonnes, reason)
    :order(name, target) => state.shipments.row(name)?.target == target
    :withdraw(_, _) | :commit(_, _) => false
  }
}

// Returns the reply.
pub fn run(edit state: State, command: Command, signature: Signature) -> Text {
  // What's shipped is the trial's own cuts, under its own shipment, and what's laid is what was
  // sent.
  claim if succeeds and command is :commit(tried, _) and ledger.has_no_stray_cuts(old state) {
    ledger.has_shipped(old state, state, tried.shipment, tried.steps)
  }

  claim if succeeds and command is :deposit(deposit) {
    state.yard.has_gained(old state.yard, deposit)
  }

  // A correction is saved as it was sent, under the name of whoever sent it.
  claim if succeeds and command is :assay(id, number, grade, reason) {
    state.lots.row(id) is some(lot)
      and lot.assays.size == number
      and lot.assays[number - 1] == Assay { grade, reason, signature }
  }

  claim if succeeds and command is :withdraw(id, reason) {
    state.lots.row(id)?.withdrawal == Withdrawal { reason, signature }
  }

  claim if succeeds and command is :replace(old_lot, new_lot, tonnes, reason) {
    state.lots.row(old_lot)?.withdrawal == Withdrawal { reason, signature }
      and state.lots.row(new_lot) is some(lot)
      and lot.replaces == old_lot
      and lot.deposit.tonnes == tonnes
      and lot.signature == signature
  }

  // A blend is held to the limits that were ordered, and only the controller can excuse it.
  claim if succeeds and command is :order(name, target) {
    state.shipments.row(name)?.target == target
  }

  claim if succeeds and command is :commit(tried, exception) {
    state.shipments.row(tried.shipment)?.load is some(load)
      and load.exception == exception
      and load.signature == signature
  }

  // `exists` means that what was sent is already saved, and a repeat is always told so.
  claim (fails Refusal { code: :exists, .. }) == is_repeat(old state, command)

  match command {
    :add_pile(name, length) => state.yard.add_pile(name, length)
    :deposit(deposit) => state.record_deposit(deposit, signature)
    :assay(id, number, grade, reason) =>
      state.record_assay(id, number, Assay { grade, reason, signature })
    :withdraw(id, reason) => state.record_withdrawal(id, Withdrawal { reason, signature })
    :replace(old_lot, new_lot, tonnes, reason) =>
      state.record_replacement(old_lot, new_lot, tonnes, Withdrawal { reason, signature })
    :order(shipment, target) => state.record_order(shipment, target)
    :commit(tried, exception) => state.commit(tried.shipment, tried.steps, exception, signature)
  }

  "OK"
}
