// What it means to make a sequence of cuts on a yard. Only claims use this.
import ./ore { Cell, kilograms_in }
import ./stack { left_of, taken_from }
import ./trial { Step }
import ./units { max_stations, Name, Station }
import ./yard { Cut, Yard }

// All the ore that these cuts took.
pub spec fn cells_of(steps: [Step]) -> [Cell] { steps.flat_map(step => step.cells) }

// What lies at a station once these cuts are made.
pub spec fn layers_after(yard: Yard, steps: [Step], pile: Name, station: Int) -> [Cell] {
  last = steps.last() else return yard.layers_at(pile, station)
  was = layers_after(yard, steps[..steps.size - 1], pile, station)
  if last.cut.pile != pile or last.cut.station != station { return was }
  left_of(was, last.cut.method, last.cut.tonnes.units)
}

// Whether the earlier cuts leave no ore between this one and an end of its pile.
spec fn has_open_face(yard: Yard, earlier: [Step], cut: Cut) -> Bool {
  (every other in 1..cut.station { layers_after(yard, earlier, cut.pile, other).size == 0 })
    or every other in cut.station + 1..max_stations + 1 {
      layers_after(yard, earlier, cut.pile, other).size == 0
    }
}

// Whether a cut's station is in its pile, is in reach and holds enough, after the earlier cuts.
pub spec fn can_follow(yard: Yard, earlier: [Step], cut: Cut) -> Bool {
  yard.piles.row(cut.pile) is some(pile)
    and cut.station <= pile.length
    and (cut.method is :top or has_open_face(yard, earlier, cut))
    and cut.tonnes.units <= kilograms_in(layers_after(yard, earlier, cut.pile, cut.station))
}

// The ore that a cut takes, after the earlier cuts.
pub spec fn ore_for(yard: Yard, earlier: [Step], cut: Cut) -> [Cell] {
  taken_from(layers_after(yard, earlier, cut.pile, cut.station), cut.method, cut.tonnes.units)
}

// Whether each cut can be made in its turn, and takes the very cells that its step has.
pub spec fn can_be_dug(yard: Yard, steps: [Step]) -> Bool {
  every at in 0..steps.size {
    can_follow(yard, steps[..at], steps[at].cut)
      and steps[at].cells == ore_for(yard, steps[..at], steps[at].cut)
  }
}

// Whether `now` is `was` with these cuts made, and no other change to its piles or its ore.
pub spec fn is_left_by(now: Yard, was: Yard, steps: [Step]) -> Bool {
  identical(now.piles, was.piles) and every pile: Name, station: Int {
    now.layers_at(pile, station) == layers_after(was, steps, pile, station)
  }
}

// No sequence has a face cut at a station that, when its turn comes, has ore on both sides.
pub proof fn buried_face_is_never_cut(
  yard: Yard,
  steps: [Step],
  at: Int,
  near: Station,
  far: Station,
) {
  require can_be_dug(yard, steps), 0 <= at < steps.size

  spec cut = steps[at].cut

  require cut.method is :face, near < cut.station < far

  claim layers_after(yard, steps[..at], cut.pile, near).size == 0
    or layers_after(yard, steps[..at], cut.pile, far).size == 0
}

// ## The rule for dropping a cut

// The cuts that get made, if each is tried in its turn and passed over when it can't be made.
pub spec fn those_made(yard: Yard, steps: [Step]) -> [Step] {
  last = steps.last() else return []
  earlier = those_made(yard, steps[..steps.size - 1])
  if can_follow(yard, earlier, last.cut) { earlier + [last] } else { earlier }
}

// Whether a cut is one of those, and takes the same tonnes of the same lots as when it was tried.
pub spec fn cut_holds(yard: Yard, steps: [Step], at: Int) -> Bool {
  if not 0 <= at < steps.size { return false }
  (earlier, step) = (those_made(yard, steps[..at]), steps[at])
  cells = ore_for(yard, earlier, step.cut)
  can_follow(yard, earlier, step.cut)
    and cells.size == step.cells.size
    and every i in 0..cells.size {
      cells[i].lot == step.cells[i].lot and cells[i].tonnes == step.cells[i].tonnes
    }
}

// The other cuts, in the same order and with the same ore. `number` counts from 1.
pub spec fn without_cut(steps: [Step], number: Int) -> [Step] {
  if 1 <= number <= steps.size { steps[..number - 1] + steps[number..] } else { steps }
}

// Whether there is such a cut, and each later one that holds would still hold without it.
pub spec fn can_drop(yard: Yard, steps: [Step], number: Int) -> Bool {
  1 <= number <= steps.size and every at in number..steps.size {
    if cut_holds(yard, steps, at) { cut_holds(yard, without_cut(steps, number), at - 1) }
  }
}

// ## What follows from that rule

// Stale or not, no other cut loses the ore that it could still take.
pub proof fn drop_costs_no_cut_its_ore(yard: Yard, steps: [Step], number: Int) {
  require can_drop(yard, steps, number)
  claim every at in 0..steps.size {
    if at != number - 1 and cut_holds(yard, steps, at) {
      cut_holds(yard, without_cut(steps, number), if at < number { at } else { at - 1 })
    }
  }
}

pub proof fn drop_never_makes_a_trial_stale(yard: Yard, steps: [Step], number: Int) {
  require yard.has_one_grade_per_lot(), can_be_dug(yard, steps), can_drop(yard, steps, number)
  claim can_be_dug(yard, without_cut(steps, number))

  holding_leaves_out_only_grades(yard, steps)
  holding_leaves_out_only_grades(yard, without_cut(steps, number))
}

// A trial can lose any cut that the others can do without.
pub proof fn spare_cut_can_be_dropped(yard: Yard, steps: [Step], number: Int) {
  require 1 <= number <= steps.size, can_be_dug(yard, without_cut(steps, number))
  claim can_drop(yard, steps, number)

  holding_leaves_out_only_grades(yard, without_cut(steps, number))
}

// ## Steps in those proofs

spec fn all_cuts_hold(yard: Yard, steps: [Step]) -> Bool {
  every at in 0..steps.size { cut_holds(yard, steps, at) }
}

// Whether each of these cells has the lot and the grade of one of the layers.
spec fn comes_from(cells: [Cell], layers: [Cell]) -> Bool {
  every cell in cells {
    any layer in layers { layer.lot == cell.lot and layer.grade == cell.grade }
  }
}

// Whether these cuts were tried at the grades that their stations have now.
spec fn have_station_grades(yard: Yard, steps: [Step]) -> Bool {
  every step in steps {
    comes_from(step.cells, yard.layers_at(step.cut.pile, step.cut.station))
  }
}

proof fn cuts_leave_grades(yard: Yard, steps: [Step], pile: Name, station: Int) {
  claim comes_from(layers_after(yard, steps, pile, station), yard.layers_at(pile, station))

  if steps.last() is some(last) {
    spec earlier = steps[..steps.size - 1]
    cuts_leave_grades(yard, earlier, pile, station)
  }
}

proof fn cut_takes_station_grades(yard: Yard, earlier: [Step], cut: Cut) {
  claim comes_from(ore_for(yard, earlier, cut), yard.layers_at(cut.pile, cut.station))

  cuts_leave_grades(yard, earlier, cut.pile, cut.station)
}

// A trial isn't stale exactly when all its cuts hold, and their grades haven't changed.
proof fn holding_leaves_out_only_grades(yard: Yard, steps: [Step]) {
  claim if can_be_dug(yard, steps) {
    all_cuts_hold(yard, steps) and have_station_grades(yard, steps)
  }

  claim if yard.has_one_grade_per_lot()
      and all_cuts_hold(yard, steps)
      and have_station_grades(yard, steps) {
    can_be_dug(yard, steps)
  }

  if can_be_dug(yard, steps) or all_cuts_hold(yard, steps) {
    prove every at in 0..steps.size {
      cut = steps[at].cut
      those_made(yard, steps[..at]) == steps[..at]
        and comes_from(ore_for(yard, steps[..at], cut), yard.layers_at(cut.pile, cut.station))
    } by {
      cut_takes_station_grades(yard, steps[..at], steps[at].cut)
    }
  }
}
