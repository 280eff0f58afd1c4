// The saved records, and the rules that every change to them has to follow.
import server/saved_state
import server/store
import ./refusal { Refusal }
import ./shipment { Load, Reason, Shipment }
import ./signature { Signature }
import ./target { Target }
import ./trial { Step }
import ./units { LotId, Name }
import ./yard { Deposit, Yard }

pub data Lot { deposit: Deposit, signature: Signature }

pub type State {
  pub yard: Yard = Yard.new(),
  pub readonly lots: store.Table<LotId, Lot> = store.Table(),
  pub readonly shipments: store.Table<Name, Shipment> = store.Table(),
  // Each committed shipment's cuts, numbered from 1.
  pub readonly steps: store.Table<(Name, Int), Step> = store.Table(),
}

pub State is store.Tables

pub const database = saved_state.Database<State>.new()

pub State is saved_state.Stored {
  // This runs after every change, and nothing is saved if a rule is broken.
  fn rules(before: State, after: State, edit tx: saved_state.Tx) {
    deposited = after.lots.total_change(before.lots, lot => lot.deposit.tonnes.units)
    remaining = after.yard.stacks.total_change(before.yard.stacks, stack => stack.remaining().units)
    reclaimed = after.shipments.total_change(before.shipments, shipment => shipment.tonnes().units)
    tx.guard_rule("deposited equals remaining plus reclaimed", deposited == remaining + reclaimed)

    tx.guard_rule("a lot's record never changes", after.lots.all_old_rows(before.lots, _ => false))
  }
}

pub fn State.new() -> State { State {} }

// A lot's number can't be used twice, so it's safe to repeat a deposit whose reply was lost.
pub fn State.record_deposit(edit self, deposit: Deposit, signature: Signature) {
  if @lots.has(deposit.lot) {
    fail Refusal(:exists, "there is already a lot {deposit.lot}")
  }

  @yard.deposit(deposit)
  @lots.insert(deposit.lot, Lot { deposit, signature })
}

pub fn State.shipment(self, name: Name) -> Shipment {
  @shipments.get(name) else fail Refusal(:missing, "there is no shipment {name}")
}

pub fn State.record_order(edit self, name: Name, target: Target) {
  if @shipments.has(name) { fail Refusal(:exists, "there is already a shipment {name}") }
  @shipments.insert(name, Shipment(target))
}

// Takes a trial's ore out of the yard for good. The cuts are checked here against the yard as it
// now is, so of two trials that want the same ore, the later is refused.
pub fn State.commit(
  edit self,
  name: Name,
  steps: [Step],
  exception: Reason?,
  signature: Signature,
) {
  var shipment = @shipment(name)
  shipment.check_open()
  trial.replay(edit @yard, steps)
  shipment.commit(Load { blend: trial.blend_of(steps), exception, signature })
  @shipments.put(name, shipment)
  for at, step in steps { @steps.insert((name, at + 1), step) }
}
