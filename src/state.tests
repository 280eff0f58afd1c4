// These tests break each rule in `State.rules` on purpose, which the commands never do.
import ./ore
import ./site
import ./yard { Cut }

const signed = Signature { controller: "ann", at: Moment.epoch() }
const whole_face = Cut { method: :face, pile: "north", station: 1, tonnes: 200 }

// Returns whether the rules allow an edit. It starts with station 3 committed to dock.
fn is_allowed(make_edit: fn(edit State) fails Refusal) -> Bool {
  var mine = site.with_layered_pile()
  mine.accepts(["BEGIN dock", "CUT face north 3 200", "COMMIT"])
  var after = copy mine.state
  make_edit(edit after)
  site.keeps_rules(mine.state, after)
}

// Digs `whole_face` for cape, but records that the ore came from this station, and had this much
// more iron.
fn ship_as_if_from(edit state: State, station: units.Station, extra_iron: units.Percent = 0) {
  var cells = state.yard.dig(whole_face)
  for edit cell in cells { cell.grade.fe += extra_iron }
  load = Load { blend: ore.mix(cells), exception: none, signature: signed }
  _ = state.shipments.update("cape", shipment => shipment.commit(load))
  state.steps.insert(("cape", 1), Step { cut: Cut { ..whole_face, station }, cells })
}

test "a shipment can't claim ore that another has, even if the totals agree" {
  expect is_allowed(state => ship_as_if_from(edit state, 1))
  expect not is_allowed(state => ship_as_if_from(edit state, 3))
}

test "a shipment can't claim a better grade than it dug" {
  expect not is_allowed(state => ship_as_if_from(edit state, 1, extra_iron: 0.001))
}

const third_lot = Deposit {
  lot: LotId(3),
  pile: "north",
  first: 1,
  last: 2,
  tonnes: 10.001,
  grade: ore.Grade { fe: 62, sio2: 4, al2o3: 2, p: 0.1 },
}

// Records `third_lot`, but lays these.
fn lay_instead(edit state: State, deposits: [Deposit]) {
  for deposit in deposits { state.yard.deposit(deposit) }
  state.lots.insert(third_lot.lot, Lot { deposit: third_lot, signature: signed })
}

test "a new lot's ore has to match its record, even if the totals agree" {
  expect is_allowed(state => lay_instead(edit state, [third_lot]))
  wrong: List<Deposit> = each(
    [Deposit { ..third_lot, first: 2, last: 3 }],
    [Deposit { ..third_lot, last: 3 }],
    [Deposit { ..third_lot, grade: ore.Grade { ..third_lot.grade, p: 0.099 } }],
    [Deposit { ..third_lot, last: 1, tonnes: 5.001 }, Deposit { ..third_lot, first: 2, tonnes: 5 }],
  )
  expect not is_allowed(state => lay_instead(edit state, wrong))
}

test "ore can't vanish, or appear without a lot" {
  expect not is_allowed(state => { _ = state.yard.dig(whole_face) })
  expect not is_allowed(state => {
    lot = state.lots.get(LotId(1)) else panic("the pile has a lot 1")
    state.yard.deposit(Deposit { ..lot.deposit, lot: LotId(9) })
  })
}

test "a lot can't be recorded without its ore" {
  expect not is_allowed(state => {
    state.lots.insert(LotId(9), state.lots.get(LotId(1)) else panic("the pile has a lot 1"))
  })
}

test "records can't be rewritten" {
  expect not is_allowed(state => {
    _ = state.lots.update(LotId(1), lot => { lot.deposit.grade.fe = 70 })
  })

  expect not is_allowed(state => state.steps.remove(("dock", 1)))
  expect not is_allowed(state => {
    state.shipments.put("cape", Shipment(Target { ..state.shipment("cape").target, grades: [] }))
  })
}

const late_assay = Assay {
  grade: ore.Grade { fe: 61, sio2: 5, al2o3: 3, p: 0.1 },
  reason: "lab",
  signature: signed,
}

// Records `late_assay` for lot 1, but gives this grade to the lot's ore only up to this station.
fn regrade_instead(edit state: State, last: units.Station, grade: ore.Grade) {
  _ = state.lots.update(LotId(1), lot => lot.add_assay(1, late_assay))
  state.yard.regrade(Deposit { ..state.lot(LotId(1)).deposit, last }, grade)
}

test "an assay's grade has to reach all that's left of its lot, and needs its record" {
  grade = late_assay.grade
  expect is_allowed(state => regrade_instead(edit state, 2, grade))
  expect not is_allowed(state => regrade_instead(edit state, 1, grade))
  expect not is_allowed(state => regrade_instead(edit state, 2, ore.Grade { ..grade, p: 0.099 }))
  expect not is_allowed(state => state.yard.regrade(state.lot(LotId(1)).deposit, grade))
}

test "an assay can't be erased or rewritten, even if the grade stays the same" {
  before = site.after([
    "PILE north 1",
    "DEPOSIT 1 north 1 1 5 {site.lean}",
    "ASSAY 1 1 {site.rich} lab",
    "ASSAY 1 2 {site.rich} repeat",
  ]).state
  var lot = before.lot(LotId(1))
  match each(0..5) {
    0 => lot.assays.truncate(1)
    1 => lot.assays.reverse()
    2 => lot.assays[0].grade.fe = 63
    3 => lot.replaces = LotId(9)
    else => lot.assays[1].signature.controller = "bo"
  }

  var after = copy before
  after.lots.put(LotId(1), lot)
  expect not site.keeps_rules(before, after)
}

const mistake = Withdrawal { reason: "typo", signature: signed }

// Lays `third_lot`, and returns whether the rules then allow an edit.
fn is_allowed_after_deposit(make_edit: fn(edit State) fails Refusal) -> Bool {
  var before = site.with_layered_pile().state
  before.record_deposit(third_lot, signed)
  var after = copy before
  make_edit(edit after)
  site.keeps_rules(before, after)
}

test "a withdrawal needs both its record and the loss of its own ore" {
  expect is_allowed_after_deposit(state => state.record_withdrawal(third_lot.lot, mistake))
  expect not is_allowed_after_deposit(state => state.yard.withdraw(third_lot))
  expect not is_allowed_after_deposit(state => {
    _ = state.lots.update(third_lot.lot, lot => lot.withdraw(mistake))
  })

  // Lots 1 and 2 weigh the same, so the totals agree.
  expect not is_allowed_after_deposit(state => {
    _ = state.lots.update(LotId(1), lot => lot.withdraw(mistake))
    state.yard.withdraw(state.lot(LotId(2)).deposit)
  })
}

test "a withdrawn lot's record is closed" {
  var before = site.with_layered_pile().state
  before.record_withdrawal(LotId(1), mistake)
  var lot = before.lot(LotId(1))
  match each(0..3) {
    0 => lot.withdrawal = none
    1 => lot.withdrawal = Withdrawal { ..mistake, reason: "another" }
    else => lot.assays.push(late_assay)
  }

  expect not lot.extends(before.lot(LotId(1)))
}
