// Checks, as each change is saved, that its records explain all the ore that it moves. It shares no
// arithmetic with the code that makes the change, so that one slip can't be in both.
import ./lot { Lot }
import ./ore { Cell, Grade }
import ./state { State }
import ./units { LotId, Name }
import ./yard { Deposit, Yard }

// Kilograms of each lot and grade, at each station.
type Tally = Map<(Name, Int), Map<(LotId, Grade), Int>>

// Whether each cell went up by what a new lot lays there, went down by what the new cuts claim of
// it, took the grade of its lot's new assay, and lost all that a newly withdrawn lot had laid.
pub fn cells_balance(before: State, after: State) -> Bool {
  var unexplained = Tally()
  _ = after.yard.stacks.all_changes(before.yard.stacks, (place, was, now) => {
    if was is some(stack) { tally(edit unexplained, place, stack.layers, -1) }
    if now is some(stack) { tally(edit unexplained, place, stack.layers, 1) }
    true
  })

  _ = after.steps.all_changes(before.steps, (_, _, now) => {
    if now is some(step) {
      tally(edit unexplained, (step.cut.pile, step.cut.station), step.cells, 1)
    }

    true
  })

  _ = after.lots.all_changes(before.lots, (id, was, now) => {
    if now is some(lot) {
      if was is none {
        tally_lot(edit unexplained, id, lot.deposit, -1)
      } else if lot.withdrawal is not none {
        tally_lot(edit unexplained, id, Deposit { ..lot.deposit, grade: lot.current_grade() }, 1)
      } else {
        tally_assay(edit unexplained, before.yard, lot)
      }
    }

    true
  })

  unexplained.all((_, cells) => cells.all((_, kilograms) => kilograms == 0))
}

fn tally(edit totals: Tally, place: (Name, Int), cells: [Cell], sign: Int) {
  edit station = totals.get_or_insert(place, Map())
  for cell in cells {
    station.get_or_insert((cell.lot, cell.grade), 0) += sign * cell.tonnes.units
  }
}

// This works out the shares in its own way, so that a slip in `Yard.deposit` isn't repeated here.
fn tally_lot(edit totals: Tally, lot: LotId, deposit: Deposit, sign: Int) {
  count = deposit.last - deposit.first + 1
  for at in 0..count {
    edit station = totals.get_or_insert((deposit.pile, deposit.first + at), Map())
    station.get_or_insert((lot, deposit.grade), 0) += sign * ((deposit.tonnes.units + at) / count)
  }
}

// All that was left of the lot should have gone from its old grade to its new one.
fn tally_assay(edit totals: Tally, yard: Yard, lot: Lot) {
  for row in yard.stacks.all().under(lot.deposit.pile) {
    cells = row.read(stack => stack.layers.filter(cell => cell.lot == lot.deposit.lot))
    tally(edit totals, row.key(), cells, 1)
    tally(
      edit totals,
      row.key(),
      cells.map(cell => Cell { ..cell, grade: lot.current_grade() }),
      -1,
    )
  }
}
