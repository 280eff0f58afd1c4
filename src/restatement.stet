// What a committed shipment's ore comes to at today's grades. Nothing here is saved, so it can't
// fall behind an assay, and the shipment's own record never changes.
import ./ore { Blend, Cell }
import ./shipment { Shipment }
import ./state { State }
import ./units { Name }

pub data Restatement {
  blend: Blend,
  is_regraded: Bool,  // Some lot's grade isn't the one that it was committed with.
}

pub fn restate(state: State, name: Name) -> Restatement {
  var blend = Blend {}, is_regraded = false
  for step in state.steps.all().under(name).values() {
    cells = step.cells.map(cell => Cell { ..cell, grade: state.grade_of(cell.lot) })
    blend = blend.plus(cells)
    if cells != step.cells { is_regraded = true }
  }

  Restatement { blend, is_regraded }
}

// Whether the restated blend has a breach that the committed blend didn't.
pub fn is_offspec(state: State, name: Name, shipment: Shipment) -> Bool {
  load = shipment.load else return false
  known = shipment.target.breaches(load.blend)
  shipment.target.breaches(restate(state, name).blend).any(breach => not known.has(breach))
}
