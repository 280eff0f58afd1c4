// How the saved records have to agree with each other, and with the ore in the yard. Only claims
// use this, and `State.rules` has it proved of every change.
import server/store
import ./ore { Analyte, Blend, Grade }
import ./sequence { can_be_dug, is_left_by }
import ./stack { held }
import ./state { State }
import ./trial { Step }
import ./units { LotId, Name }
import ./yard { Yard }

// ## Each lot's ore

// Where some ore was laid, and what it is. Layers never move, so this is the same for all its life.
pub data Origin { pile: Name, station: Int, lot: LotId, grade: Grade }

// The kilograms of it that its lot's record says were laid.
spec fn laid(state: State, origin: Origin) -> Int {
  deposit = state.lots.row(origin.lot)?.deposit else return 0
  if deposit.grade == origin.grade { deposit.share_at(origin.pile, origin.station) } else { 0 }
}

pub spec fn lying(yard: Yard, origin: Origin) -> Int {
  held(yard.layers_at(origin.pile, origin.station), origin.lot, origin.grade)
}

pub spec fn claimed_by(step: Step, origin: Origin) -> Int {
  if step.cut.pile != origin.pile or step.cut.station != origin.station { return 0 }
  held(step.cells, origin.lot, origin.grade)
}

// The kilograms of it in all the saved cuts of all the shipments.
pub spec fn claimed(cuts: store.Table<(Name, Int), Step>, origin: Origin) -> Int {
  cuts.sum(step => claimed_by(step, origin))
}

// Each kilogram that was laid is still lying there, or else is claimed by one cut.
pub spec fn balances(state: State) -> Bool {
  every origin: Origin {
    lying(state.yard, origin) + claimed(state.steps, origin) == laid(state, origin)
  }
}

pub proof fn new_state_balances() { claim balances(State.new()) }

// All the shipments together never claim more of a lot's ore at a station than was laid there.
pub proof fn no_ore_is_claimed_twice(state: State, origin: Origin) {
  require balances(state)
  claim claimed(state.steps, origin) <= laid(state, origin)
}

// Nor do any two saved cuts, even counting what's still there to be dug.
pub proof fn two_cuts_never_overlap(state: State, origin: Origin, a: (Name, Int), b: (Name, Int)) {
  require balances(state), a != b
  claim if state.steps.row(a) is some(one) and state.steps.row(b) is some(other) {
    claimed_by(one, origin) + claimed_by(other, origin) + lying(state.yard, origin)
      <= laid(state, origin)
  }
}

// ## A shipment and its cuts

// Whether the cuts that are saved under a shipment are just these, numbered from 1.
pub spec fn has_filed(state: State, name: Name, steps: [Step]) -> Bool {
  every number: Int { state.steps.row((name, number)) == steps.get(number - 1) }
}

pub spec fn is_blend_of(blend: Blend, steps: [Step]) -> Bool {
  blend.tonnes.units == steps.sum(step => step.cells.sum(cell => cell.tonnes.units))
    and every analyte: Analyte {
      blend.content(analyte) == steps.sum(step => {
        step.cells.sum(cell => cell.tonnes.units * cell.grade.percent(analyte).units)
      })
    }
}

pub spec fn saved_blend(state: State, name: Name) -> Blend? {
  state.shipments.row(name)?.load?.blend
}

// Only a committed shipment has cuts.
pub spec fn has_no_stray_cuts(state: State) -> Bool {
  every name: Name, number: Int {
    if state.steps.row((name, number)) is not none { saved_blend(state, name) is not none }
  }
}

// ## What a change may do

// Whether a shipment got its ore by making these cuts, and has them and their blend on record.
pub spec fn has_shipped(before: State, after: State, name: Name, steps: [Step]) -> Bool {
  can_be_dug(before.yard, steps)
    and is_left_by(after.yard, before.yard, steps)
    and has_filed(after, name, steps)
    and saved_blend(after, name) is some(blend)
    and is_blend_of(blend, steps)
}

spec fn is_new_commit(before: State, after: State, name: Name) -> Bool {
  saved_blend(before, name) is none and saved_blend(after, name) is not none
}

spec fn is_new_lot(before: State, after: State, lot: LotId) -> Bool {
  before.lots.row(lot) is none and after.lots.row(lot) is not none
}

// A commit's saved cuts were each in reach, took just what the yard lost, and make its saved blend.
// No other shipment's cuts change.
pub spec fn commits_are_dug(before: State, after: State) -> Bool {
  every name: Name {
    if is_new_commit(before, after, name) {
      any steps: List<Step> { has_shipped(before, after, name, steps) }
    } else {
      every number: Int {
        after.steps.row((name, number)) == before.steps.row((name, number))
      }
    }
  }
}

// A new lot's ore is laid on top, as its record says.
pub spec fn lots_are_laid(before: State, after: State) -> Bool {
  every id: LotId {
    if before.lots.row(id) is none and after.lots.row(id) is some(lot) {
      lot.deposit.lot == id and after.yard.has_gained(before.yard, lot.deposit)
    }
  }
}

// No ore moves without a deposit or a commit.
pub spec fn other_ore_stays(before: State, after: State) -> Bool {
  (any lot: LotId { is_new_lot(before, after, lot) })
    or (any name: Name { is_new_commit(before, after, name) })
    or every pile: Name, station: Int {
      after.yard.layers_at(pile, station) == before.yard.layers_at(pile, station)
    }
}

pub proof fn new_state_has_no_stray_cuts() { claim has_no_stray_cuts(State.new()) }
