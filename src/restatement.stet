// What a committed shipment's ore comes to at current grades. Nothing here is saved, so it can't
// fall behind an assay, and the shipment's own record never changes.
import ./ledger { current_grade }
import ./ore { Blend, Cell, Grade, is_blend_of }
import ./sequence { cells_of }
import ./shipment { Shipment }
import ./state { State }
import ./target { Breach }
import ./trial { Step }
import ./units { LotId, Name }

pub data Restatement {
  blend: Blend,
  is_regraded: Bool,  // Some lot's grade isn't the one that it was committed with.
}

// The same ore, with each lot at its current grade.
spec fn restated_ore(state: State, cells: [Cell]) -> [Cell] {
  cells.map(cell => Cell { ..cell, grade: current_grade(state, cell.lot) else cell.grade })
}

spec fn is_restated(blend: Blend, state: State, steps: [Step]) -> Bool {
  is_blend_of(blend, Blend {}, restated_ore(state, cells_of(steps)))
}

fn saved_cuts(state: State, name: Name) -> List<Step> {
  claim every steps: List<Step> {
    if ledger.has_filed(state, name, steps) { result == steps }
  }

  var found = List<Step>()
  loop {
    found.push(state.steps.get((name, found.size + 1)) else return found)
  }
}

// Restates shipments for one reply. A page of them can have a million cells, and reading a lot
// unpacks its whole history, so this reads each lot only once.
pub type Restater { pub readonly state: read State, grades: Map<LotId, Grade> = Map() }
  claim every id, grade in @grades { current_grade(@state, id) == grade }

pub fn Restater.new(state: State) -> Restater { Restater { state } }

fn Restater.grade_of(edit self, id: LotId) -> Grade {
  claim current_grade(@state, id) == result

  if @grades.get(id) is some(known) { return known }
  lot = @state.lots.get(id) else panic("all ore comes from a recorded lot")
  @grades[id] = lot.current_grade()
  lot.current_grade()
}

fn Restater.at_current_grades(edit self, cells: [Cell]) -> List<Cell> {
  claim result == restated_ore(@state, cells)
  claim (result == cells) == every cell in cells { current_grade(@state, cell.lot) == cell.grade }

  var current = List<Cell>()
  for at, cell in cells {
    // Each cell so far has kept its lot and its weight, and has its lot's current grade.
    invariant current.size == at and every i in 0..at {
      current[i].lot == cells[i].lot
        and current[i].tonnes == cells[i].tonnes
        and current_grade(@state, cells[i].lot) == current[i].grade
    }

    current.push(Cell { ..cell, grade: @grade_of(cell.lot) })
  }

  current
}

pub fn Restater.restate(edit self, name: Name) -> Restatement {
  claim every steps: List<Step> {
    if ledger.has_filed(@state, name, steps) {
      is_restated(result.blend, @state, steps)
        and result.is_regraded == any step in steps { not ledger.has_current_grades(@state, step) }
    }
  }

  saved = saved_cuts(@state, name)
  var blend = Blend {}, is_regraded = false
  for at, step in saved {
    invariant is_restated(blend, @state, saved[..at])
    invariant is_regraded == any done in saved[..at] { not ledger.has_current_grades(@state, done) }

    cells = @at_current_grades(step.cells)
    blend = blend.plus(cells)
    if cells != step.cells { is_regraded = true }
  }

  Restatement { blend, is_regraded }
}

// Whether the restated blend has a breach that the committed blend didn't.
pub fn Restater.is_offspec(edit self, name: Name, shipment: Shipment) -> Bool {
  claim every steps: List<Step>, restated: Blend {
    if ledger.has_filed(@state, name, steps) and is_restated(restated, @state, steps) {
      result
        == (shipment.load is some(load) and any breach: Breach {
          shipment.target.is_breached_by(restated, breach)
            and not shipment.target.is_breached_by(load.blend, breach)
        })
    }
  }

  load = shipment.load else return false
  known = shipment.target.breaches(load.blend)
  shipment.target.breaches(@restate(name).blend).any(breach => not known.has(breach))
}
