// The saved records, and the rules that every change to them has to follow.
import server/saved_state
import server/store
import ./audit
import ./ledger
import ./lot { Assay, AssayNumber, Lot, Withdrawal }
import ./reason { Reason }
import ./refusal { already_used, Refusal }
import ./sequence
import ./shipment { Load, Shipment }
import ./signature { Signature }
import ./stack { kilograms_deposited, kilograms_reclaimed }
import ./target { Target }
import ./trial { Step }
import ./units { Amount, LotId, Name }
import ./yard { Deposit, Yard }

pub type State {
  pub yard: Yard = Yard.new(),
  pub readonly lots: store.Table<LotId, Lot> = store.Table(),
  pub readonly shipments: store.Table<Name, Shipment> = store.Table(),
  // Each committed shipment's cuts, numbered from 1.
  pub readonly steps: store.Table<(Name, Int), Step> = store.Table(),
}

pub State is store.Tables

pub const database = saved_state.Database<State>.new()

pub State is saved_state.Stored {
  // This runs after every change, and nothing is saved if a rule is broken.
  fn rules(before: State, after: State, edit tx: saved_state.Tx) {
    // A Stack's own claim says that what remains is the difference between these two.
    deposits_add_up = tx.keeps_rule(
      "the stations were given what the lots weigh",
      after.yard.stacks.total_change(before.yard.stacks, kilograms_deposited)
        == after.lots.total_change(before.lots, lot => lot.tonnes().units),
    )
    proved require deposits_add_up

    shipments_add_up = tx.keeps_rule(
      "the stations gave up what the shipments weigh",
      after.yard.stacks.total_change(before.yard.stacks, kilograms_reclaimed)
        == after.shipments.total_change(before.shipments, shipment => shipment.tonnes().units),
    )
    proved require shipments_add_up

    records_are_final = tx.keeps_rule(
      "a committed shipment and its cuts never change",
      after.shipments.all_old_rows(before.shipments, shipment => shipment.load is none)
        and after.steps.all_old_rows(before.steps, _ => false),
    )
    proved require records_are_final

    lots_only_grow = tx.keeps_rule(
      "a lot's record is only added to",
      after.lots.all_changes(before.lots, (_, was, now) => {
        earlier = was else return true
        now is some(later) and later.extends(earlier)
      }),
    )
    proved require lots_only_grow

    limits_are_final = tx.keeps_rule(
      "a shipment's limits never change",
      after.shipments.all_changes(
        before.shipments,
        (_, was, now) => was is none or was?.target == now?.target,
      ),
    )
    proved require limits_are_final

    tx.guard_rule(
      "a cell gains what its lot lays, and loses what shipments claim",
      audit.cells_balance(before, after),
    )

    // These are only proved, and never run. A test that breaks a rule on purpose skips them.
    if not tx.skips_proof {
      proved require if ledger.balances(before) { ledger.balances(after) }
      proved require if ledger.balances(before) { ledger.commits_are_current(before, after) }
      proved require ledger.lots_are_laid(before, after)
      proved require ledger.corrections_are_made(before, after)
      proved require ledger.other_ore_stays(before, after)
      proved require if ledger.has_no_stray_cuts(before) {
        ledger.has_no_stray_cuts(after) and ledger.commits_are_dug(before, after)
      }
    }
  }
}

pub fn State.new() -> State { State {} }

// A lot's number can't be used twice, so it's safe to repeat a deposit whose reply was lost.
pub fn State.record_deposit(edit self, deposit: Deposit, signature: Signature) {
  claim succeeds == ((old @lots).row(deposit.lot) is none and (old @yard).has_room_for(deposit))
  claim if succeeds { @lots.row(deposit.lot) == Lot { deposit, signature } }
  claim if succeeds and ledger.balances(old self) { ledger.balances(self) }

  if @lots.get(deposit.lot) is some(saved) {
    is_repeat = saved.deposit == deposit and saved.replaces is none
    fail already_used("there is already a lot {deposit.lot}", is_repeat)
  }

  @yard.deposit(deposit)
  @lots.insert(deposit.lot, Lot { deposit, signature })
}

pub fn State.lot(self, id: LotId) -> Lot {
  @lots.get(id) else fail Refusal(:missing, "there is no lot {id}")
}

// Only the ore in the yard is regraded. A saved cut keeps the grades that it was committed with.
pub fn State.record_assay(edit self, id: LotId, number: AssayNumber, assay: Assay) {
  // Nothing but its number can stop an assay of a lot that isn't withdrawn, and the same one never
  // counts twice.
  claim succeeds
    == ((old @lots).row(id) is some(was)
      and was.withdrawal is none
      and number == was.assays.size + 1)
  claim if succeeds and (old @lots).row(id) is some(was) {
    @lots.row(id) is some(now) and now.assays == was.assays + [assay] and now.withdrawal is none
  }

  claim if succeeds and ledger.balances(old self) { ledger.balances(self) }

  var lot = @lot(id)
  lot.add_assay(number, assay)
  @yard.regrade(lot.deposit, assay.grade)
  @lots.put(id, lot)
  prove every origin: ledger.Origin {
    if ledger.balances(old self) { ledger.balances_at(self, origin) }
  } by {
    ledger.assay_keeps_balance(old self, self, id, assay, origin)
  }
}

pub fn State.record_withdrawal(edit self, id: LotId, withdrawal: Withdrawal) {
  claim if ledger.balances(old self) {
    succeeds
      == ((old @lots).row(id) is some(was)
        and was.withdrawal is none
        and ledger.is_unclaimed(old self, id))
  }

  claim if succeeds { @lots.row(id)?.withdrawal == withdrawal }
  claim if succeeds and ledger.balances(old self) { ledger.balances(self) }

  proof ledger.shortfall_is_claimed(self, id)
  var lot = @lot(id)
  lot.withdraw(withdrawal)
  @yard.withdraw(lot.deposit)
  @lots.put(id, lot)
}

// Withdraws a lot, and records a new one of another weight in its place.
pub fn State.record_replacement(
  edit self,
  old_lot: LotId,
  new_lot: LotId,
  tonnes: Amount,
  withdrawal: Withdrawal,
) {
  claim if succeeds and ledger.balances(old self) { ledger.balances(self) }
  claim if succeeds {
    @lots.row(new_lot) is some(lot)
      and ledger.replacement_is_made(old self, self, old_lot, lot.deposit)
  }

  claim (fails Refusal { code: :exists, .. })
    == ledger.repeats_replacement(old self, old_lot, new_lot, tonnes, withdrawal.reason)

  proof ledger.shortfall_is_claimed(self, old_lot)
  var old_record = @lot(old_lot)
  if @lots.get(new_lot) is some(saved) {
    is_repeat = saved.replaces == old_lot
      and saved.deposit.tonnes == tonnes
      and old_record.withdrawal?.reason == withdrawal.reason
    fail already_used("there is already a lot {new_lot}", is_repeat)
  }

  old_record.withdraw(withdrawal)
  deposit = Deposit {
    ..old_record.deposit,
    lot: new_lot,
    tonnes,
    grade: old_record.current_grade(),
  }

  @yard.replace(old_record.deposit, deposit)
  @lots.put(old_lot, old_record)
  @lots.insert(new_lot, Lot { deposit, signature: withdrawal.signature, replaces: old_lot })
}

pub fn State.shipment(self, name: Name) -> Shipment {
  @shipments.get(name) else fail Refusal(:missing, "there is no shipment {name}")
}

pub fn State.record_order(edit self, name: Name, target: Target) {
  if @shipments.get(name) is some(saved) {
    fail already_used("there is already a shipment {name}", saved.target == target)
  }

  @shipments.insert(name, Shipment(target))
}

// Takes a trial's ore out of the yard for good. The cuts are checked here against the yard as it
// now is, so of two trials that want the same ore, the later is refused.
pub fn State.commit(
  edit self,
  name: Name,
  steps: [Step],
  exception: Reason?,
  signature: Signature,
) {
  // The blend that's judged and recorded is that of these cuts.
  claim if succeeds {
    @shipments.row(name) is some(saved)
      and saved.load == Load { blend: trial.blend_of(steps), exception, signature }
  }

  claim if succeeds and ledger.has_no_stray_cuts(old self) {
    ledger.has_shipped(old self, self, name, steps)
  }

  claim if succeeds and ledger.balances(old self) { ledger.balances(self) }
  claim if succeeds and ledger.balances(old self) { ledger.commits_are_current(old self, self) }

  // An open shipment takes any cuts that can still be dug, with an exception just if they need one.
  claim succeeds
    == ((old @shipments).row(name) is some(order)
      and order.load is none
      and sequence.can_be_dug(old @yard, steps)
      and trial.blend_of(steps).tonnes > 0
      and order.target.is_met_by(trial.blend_of(steps)) == (exception is none))

  var shipment = @shipment(name)
  shipment.check_open()
  trial.replay(edit @yard, steps)
  prove every step in steps {
    if ledger.balances(old self) { ledger.has_current_grades(old self, step) }
  } by {
    ledger.dug_ore_is_current(old self, step)
  }

  shipment.commit(Load { blend: trial.blend_of(steps), exception, signature })
  @shipments.put(name, shipment)
  for at, step in steps {
    invariant @steps.has_same_origin(old @steps)
    invariant every key: (Name, Int) {
      if (old @steps).row(key) is some(kept) { @steps.row(key) == kept }
    }

    invariant every other: Name, number: Int {
      @steps.row((other, number))
        == if other == name and 1 <= number <= at {
          steps[number - 1]
        } else {
          (old @steps).row((other, number))
        }
    }

    invariant every origin: ledger.Origin {
      ledger.claimed(@steps, origin)
        == ledger.claimed(old @steps, origin)
          + steps[..at].sum(each => ledger.claimed_by(each, origin))
    }

    @steps.insert((name, at + 1), step)
  }
}
