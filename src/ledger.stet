// How the saved records have to agree with each other, and with the ore in the yard. Only claims
// use this, and `State.rules` has it proved of every change.
import server/store
import ./lot { Assay }
import ./ore { Blend, Grade, is_blend_of }
import ./sequence { can_be_dug, cells_of, is_left_by }
import ./stack { kilograms_of_lot }
import ./state { State }
import ./trial { Step }
import ./units { Amount, LotId, Name }
import ./yard { Deposit, Yard }

// ## Each lot's ore

// Where some ore was laid, and what it is. Layers never move, but an assay can change their grade.
// With no grade, this is all of the lot's ore at the station.
pub data Origin { pile: Name, station: Int, lot: LotId, grade: Grade? }

// The kilograms that its lot's record says were laid there, and not taken back.
spec fn laid(state: State, origin: Origin) -> Int {
  lot = state.lots.row(origin.lot) else return 0
  if lot.withdrawal is none { lot.deposit.share_at(origin.pile, origin.station) } else { 0 }
}

// The grade of a lot's last assay, or else of its deposit.
pub spec fn current_grade(state: State, id: LotId) -> Grade? {
  lot = state.lots.row(id) else return none
  if lot.assays.size == 0 { lot.deposit.grade } else { lot.assays[lot.assays.size - 1].grade }
}

pub spec fn lying(yard: Yard, origin: Origin) -> Int {
  kilograms_of_lot(yard.layers_at(origin.pile, origin.station), origin.lot, origin.grade)
}

pub spec fn claimed_by(step: Step, origin: Origin) -> Int {
  if step.cut.pile != origin.pile or step.cut.station != origin.station { return 0 }
  kilograms_of_lot(step.cells, origin.lot, origin.grade)
}

// The kilograms of it in all the saved cuts of all the shipments.
pub spec fn claimed(cuts: store.Table<(Name, Int), Step>, origin: Origin) -> Int {
  cuts.sum(step => claimed_by(step, origin))
}

// Whether no saved cut has any of a lot's ore.
pub spec fn is_unclaimed(state: State, lot: LotId) -> Bool {
  every pile: Name, station: Int {
    claimed(state.steps, Origin { pile, station, lot, grade: none }) == 0
  }
}

// Each kilogram that was laid is still lying there, or else is claimed by one cut. What's lying has
// its lot's current grade, and what's claimed has a grade that's in its lot's history.
pub spec fn balances_at(state: State, origin: Origin) -> Bool {
  (in_yard, in_cuts) = (lying(state.yard, origin), claimed(state.steps, origin))
  grade = origin.grade else return in_yard + in_cuts == laid(state, origin)
  (in_yard == 0 or current_grade(state, origin.lot) == grade)
    and (in_cuts == 0 or (state.lots.row(origin.lot) is some(lot) and lot.has_had(grade)))
}

pub spec fn balances(state: State) -> Bool {
  (every origin: Origin { balances_at(state, origin) }) and every id: LotId {
    if state.lots.row(id) is some(lot) {
      lot.deposit.lot == id and lot.deposit.first <= lot.deposit.last
    }
  }
}

pub proof fn new_state_balances() { claim balances(State.new()) }

// All the shipments together never claim more of a lot's ore at a station than was laid there.
pub proof fn no_ore_is_claimed_twice(state: State, origin: Origin) {
  require balances(state)
  claim claimed(state.steps, origin) <= laid(state, origin)

  grade_is_part(state, origin)
}

// Nor do any two saved cuts, even counting what's still there to be dug.
pub proof fn two_cuts_never_overlap(state: State, origin: Origin, a: (Name, Int), b: (Name, Int)) {
  require balances(state), a != b
  claim if state.steps.row(a) is some(one) and state.steps.row(b) is some(other) {
    claimed_by(one, origin) + claimed_by(other, origin) + lying(state.yard, origin)
      <= laid(state, origin)
  }

  grade_is_part(state, origin)
  prove balances_at(state, Origin { ..origin, grade: none })
}

// Ore of one grade is part of all the lot's ore.
pub proof fn grade_is_part(state: State, origin: Origin) {
  spec whole = Origin { ..origin, grade: none }
  claim 0 <= lying(state.yard, origin) <= lying(state.yard, whole)
  claim 0 <= claimed(state.steps, origin) <= claimed(state.steps, whole)
}

pub proof fn assay_keeps_balance(
  before: State,
  after: State,
  id: LotId,
  assay: Assay,
  origin: Origin,
) {
  require balances(before), identical(after.steps, before.steps)
  require after.lots.differs_only_at(before.lots, id)
  require before.lots.row(id) is some(was)
    and after.lots.row(id) is some(now)
    and now.deposit == was.deposit
    and now.withdrawal == was.withdrawal
    and now.assays == was.assays + [assay]
    and after.yard.has_regraded(before.yard, was.deposit, assay.grade)
  claim balances_at(after, origin)

  grade_is_part(before, origin)
}

pub proof fn each_lot_has_one_grade(state: State) {
  require balances(state)
  claim state.yard.has_one_grade_per_lot()

  prove every pile: Name, station: Int {
    every cell in state.yard.layers_at(pile, station) {
      current_grade(state, cell.lot) == cell.grade
    }
  } by {
    spec origin = Origin { pile, station, lot: cell.lot, grade: cell.grade }
    prove lying(state.yard, origin) > 0
    prove balances_at(state, origin)
  }
}

// A withdrawn lot has no ore in the yard, and none in any shipment.
pub proof fn withdrawn_lot_is_nowhere(state: State, origin: Origin) {
  require balances(state), state.lots.row(origin.lot)?.withdrawal is not none
  claim lying(state.yard, origin) == 0 and claimed(state.steps, origin) == 0

  grade_is_part(state, origin)
}

// What a station lacks of a lot is just what the saved cuts took from it.
pub proof fn shortfall_is_claimed(state: State, id: LotId) {
  claim if balances(state) and state.lots.row(id) is some(lot) and lot.withdrawal is none {
    every pile: Name, station: Int {
      origin = Origin { pile, station, lot: id, grade: none }
      claimed(state.steps, origin) >= 0
        and claimed(state.steps, origin)
          == if lot.deposit.covers(pile, station) {
            state.yard.shortfall(lot.deposit, station)
          } else {
            0
          }
    }
  }
}

// Whether it's on record that one lot was replaced by another of this weight, for this reason.
pub spec fn repeats_replacement(
  state: State,
  old_lot: LotId,
  new_lot: LotId,
  tonnes: Amount,
  reason: Str,
) -> Bool {
  state.lots.row(new_lot) is some(lot)
    and lot.replaces == old_lot
    and lot.deposit.tonnes == tonnes
    and state.lots.row(old_lot)?.withdrawal is some(withdrawal)
    and withdrawal.reason == reason
}

// ## A shipment and its cuts

// Whether the cuts that are saved under a shipment are just these, numbered from 1.
pub spec fn has_filed(state: State, name: Name, steps: [Step]) -> Bool {
  every number: Int { state.steps.row((name, number)) == steps.get(number - 1) }
}

pub spec fn saved_blend(state: State, name: Name) -> Blend? {
  state.shipments.row(name)?.load?.blend
}

// Only a committed shipment has cuts.
pub spec fn has_no_stray_cuts(state: State) -> Bool {
  every name: Name, number: Int {
    if state.steps.row((name, number)) is not none { saved_blend(state, name) is not none }
  }
}

// ## What a change may do

// Whether a shipment got its ore by making these cuts, and has them and their blend on record.
pub spec fn has_shipped(before: State, after: State, name: Name, steps: [Step]) -> Bool {
  can_be_dug(before.yard, steps)
    and is_left_by(after.yard, before.yard, steps)
    and has_filed(after, name, steps)
    and saved_blend(after, name) is some(blend)
    and is_blend_of(blend, Blend {}, cells_of(steps))
}

spec fn is_new_commit(before: State, after: State, name: Name) -> Bool {
  saved_blend(before, name) is none and saved_blend(after, name) is not none
}

spec fn is_new_lot(before: State, after: State, lot: LotId) -> Bool {
  before.lots.row(lot) is none and after.lots.row(lot) is not none
}

// A commit's saved cuts were each in reach, took just what the yard lost, and make its saved blend.
// No other shipment's cuts change.
pub spec fn commits_are_dug(before: State, after: State) -> Bool {
  every name: Name {
    if is_new_commit(before, after, name) {
      any steps: List<Step> { has_shipped(before, after, name, steps) }
    } else {
      every number: Int {
        after.steps.row((name, number)) == before.steps.row((name, number))
      }
    }
  }
}

pub spec fn has_current_grades(state: State, step: Step) -> Bool {
  every cell in step.cells { current_grade(state, cell.lot) == cell.grade }
}

// A commit's ore is saved, and so is judged, at the current grades.
pub spec fn commits_are_current(before: State, after: State) -> Bool {
  every name: Name, number: Int {
    if before.steps.row((name, number)) is none and after.steps.row((name, number)) is some(step) {
      has_current_grades(after, step)
    }
  }
}

// A cut that takes only ore that's lying in the yard takes it at the current grades.
pub proof fn dug_ore_is_current(state: State, step: Step) {
  require balances(state)
  require every origin: Origin { claimed_by(step, origin) <= lying(state.yard, origin) }
  claim has_current_grades(state, step)

  prove every cell in step.cells { current_grade(state, cell.lot) == cell.grade } by {
    spec origin = Origin {
      pile: step.cut.pile,
      station: step.cut.station,
      lot: cell.lot,
      grade: cell.grade,
    }

    prove claimed_by(step, origin) > 0
    prove balances_at(state, origin)
  }
}

// Whether this change withdraws the old lot, and a deposit with its pile, its stations and its
// grade lies just where it did.
pub spec fn replacement_is_made(
  before: State,
  after: State,
  old_lot: LotId,
  deposit: Deposit,
) -> Bool {
  before.lots.row(old_lot) is some(was)
    and was.withdrawal is none
    and after.lots.row(old_lot)?.withdrawal is not none
    and deposit.pile == was.deposit.pile
    and deposit.first == was.deposit.first
    and deposit.last == was.deposit.last
    and current_grade(before, old_lot) == deposit.grade
    and after.yard.has_swapped_layers(before.yard, was.deposit.lot, deposit)
}

// A new lot's ore is laid as its record says: on top, or else in place of the lot that it replaces.
pub spec fn lots_are_laid(before: State, after: State) -> Bool {
  every id: LotId {
    if before.lots.row(id) is none and after.lots.row(id) is some(lot) {
      lot.deposit.lot == id and match lot.replaces {
        none => after.yard.has_gained(before.yard, lot.deposit)
        some(old_lot) => replacement_is_made(before, after, old_lot, lot.deposit)
      }
    }
  }
}

spec fn is_corrected(before: State, after: State, id: LotId) -> Bool {
  before.lots.row(id) is not none and after.lots.row(id) != before.lots.row(id)
}

// A withdrawal takes just its own lot's layers from the yard, and an assay changes just their
// grade. `lots_are_laid` covers the withdrawal of a lot that a new one replaces.
pub spec fn corrections_are_made(before: State, after: State) -> Bool {
  every id: LotId {
    if is_corrected(before, after, id) and after.lots.row(id) is some(lot) {
      if lot.withdrawal is none {
        after.yard.has_regraded(before.yard, lot.deposit, lot.current_grade())
      } else {
        after.yard.has_lost(before.yard, lot.deposit) or any other: LotId {
          is_new_lot(before, after, other) and after.lots.row(other)?.replaces == id
        }
      }
    }
  }
}

// No ore moves or changes without a deposit, a commit or a correction.
pub spec fn other_ore_stays(before: State, after: State) -> Bool {
  (any lot: LotId {
    is_new_lot(before, after, lot) or is_corrected(before, after, lot)
  })
    or (any name: Name { is_new_commit(before, after, name) })
    or every pile: Name, station: Int {
      after.yard.layers_at(pile, station) == before.yard.layers_at(pile, station)
    }
}

pub proof fn new_state_has_no_stray_cuts() { claim has_no_stray_cuts(State.new()) }
