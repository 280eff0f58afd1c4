// A sequence of cuts that a controller is trying for a shipment. A trial reserves nothing. Its cuts
// are made again on a copy of the yard whenever it's used, so it notices other controllers'
// changes.
import ./ore { Blend, Cell }
import ./refusal { Refusal }
import ./units { Name }
import ./yard { Cut, Yard }

pub const max_cuts = 1_000

// A cut, and the ore that it took when it was tried.
pub data Step { cut: Cut, cells: List<Cell> }

pub type Trial { pub readonly shipment: Name, pub readonly steps: List<Step> = [] }

pub fn Trial.new(shipment: Name) -> Trial { Trial { shipment } }

pub fn blend_of(steps: [Step]) -> Blend {
  claim result.tonnes.units == steps.sum(step => step.cells.sum(cell => cell.tonnes.units))

  var blend = Blend {}
  for step in steps { blend = blend.plus(step.cells) }
  blend
}

// Makes the cuts again, and fails unless each takes exactly what it did when it was tried. Discard
// the Yard if it fails.
pub fn replay(edit yard: Yard, steps: [Step]) {
  for at, step in steps {
    cells = yard.dig(step.cut) catch refused {
      fail Refusal(:stale, "cut {at + 1} can no longer be made: {refused.explanation}")
    }

    if cells != step.cells {
      fail Refusal(:stale, "cut {at + 1} would now take different ore")
    }
  }
}

// Returns the yard as this trial would leave it.
pub fn Trial.preview(self, yard: Yard) -> Yard {
  var draft = copy yard
  replay(edit draft, @steps)
  draft
}

pub fn Trial.try_cut(edit self, yard: Yard, cut: Cut) {
  claim if fails { identical(self, old self) }

  if @steps.size >= max_cuts { fail Refusal(:full, "a trial has at most {max_cuts} cuts") }
  var draft = @preview(yard)

  // allow(lost-edit): the cut is only being tried
  @steps.push(Step { cut, cells: draft.dig(cut) })
}
