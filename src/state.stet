// The saved records, and the rules that every change to them has to follow.
import server/saved_state
import server/store
import ./refusal { Refusal }
import ./shipment { Shipment }
import ./target { Target }
import ./units { LotId, Name }
import ./yard { Deposit, Yard }

// Who did something, and when.
pub data Signature { controller: Text, at: Moment }

pub data Lot { deposit: Deposit, signature: Signature }

pub type State {
  pub yard: Yard = Yard.new(),
  pub readonly lots: store.Table<LotId, Lot> = store.Table(),
  pub readonly shipments: store.Table<Name, Shipment> = store.Table(),
}

pub State is store.Tables

pub const database = saved_state.Database<State>.new()

pub State is saved_state.Stored {
  // This runs after every change, and nothing is saved if a rule is broken.
  fn rules(before: State, after: State, edit tx: saved_state.Tx) {
    deposited = after.lots.total_change(before.lots, lot => lot.deposit.tonnes.units)
    remaining = after.yard.stacks.total_change(before.yard.stacks, stack => stack.remaining().units)
    tx.guard_rule("tonnes deposited equal tonnes remaining", deposited == remaining)

    tx.guard_rule("a lot's record never changes", after.lots.all_old_rows(before.lots, _ => false))
  }
}

pub fn State.new() -> State { State {} }

// A lot's number can't be used twice, so it's safe to repeat a deposit whose reply was lost.
pub fn State.record_deposit(edit self, deposit: Deposit, signature: Signature) {
  if @lots.has(deposit.lot) {
    fail Refusal(:exists, "there is already a lot {deposit.lot}")
  }

  @yard.deposit(deposit)
  @lots.insert(deposit.lot, Lot { deposit, signature })
}

pub fn State.shipment(self, name: Name) -> Shipment {
  @shipments.get(name) else fail Refusal(:missing, "there is no shipment {name}")
}

pub fn State.record_order(edit self, name: Name, target: Target) {
  if @shipments.has(name) { fail Refusal(:exists, "there is already a shipment {name}") }
  @shipments.insert(name, Shipment(target))
}
