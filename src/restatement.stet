// What a committed shipment's ore comes to at today's grades. Nothing here is saved, so it can't
// fall behind an assay, and the shipment's own record never changes.
import ./ore { Blend, Cell, Grade }
import ./shipment { Shipment }
import ./state { State }
import ./units { LotId, Name }

pub data Restatement {
  blend: Blend,
  is_regraded: Bool,  // Some lot's grade isn't the one that it was committed with.
}

// Restates shipments for one reply. A page of them can have a million cells, and reading a lot
// unpacks its whole history, so this reads each lot only once.
pub type Restater { pub readonly state: read State, grades: Map<LotId, Grade> = Map() }

pub fn Restater.new(state: State) -> Restater { Restater { state } }

fn Restater.grade_of(edit self, id: LotId) -> Grade {
  if @grades.get(id) is some(known) { return known }
  lot = @state.lots.get(id) else panic("all ore comes from a recorded lot")
  @grades[id] = lot.grade()
  lot.grade()
}

pub fn Restater.restate(edit self, name: Name) -> Restatement {
  var blend = Blend {}, is_regraded = false
  for step in @state.steps.all().under(name).values() {
    cells = step.cells.map(cell => Cell { ..cell, grade: @grade_of(cell.lot) })
    blend = blend.plus(cells)
    if cells != step.cells { is_regraded = true }
  }

  Restatement { blend, is_regraded }
}

// Whether the restated blend has a breach that the committed blend didn't.
pub fn Restater.is_offspec(edit self, name: Name, shipment: Shipment) -> Bool {
  load = shipment.load else return false
  known = shipment.target.breaches(load.blend)
  shipment.target.breaches(@restate(name).blend).any(breach => not known.has(breach))
}
