// The layers of ore at one station of a pile, and what each digging method takes from them.
import server/store
import ./ore { Cell, Grade, kilograms_in }
import ./refusal { Refusal }
import ./units { Amount, LotId, Tonnes }

pub const max_layers = 250

pub type Method =
  | top   // Scrapes down from the surface, and finishes each layer before it starts the next.
  | face  // Slices the full height, so each layer gives the same fraction of its ore.

pub type Stack {
  pub readonly layers: List<Cell> = [],  // from the ground up
  pub readonly deposited: Tonnes = 0,
  pub readonly reclaimed: Tonnes = 0,
}
  // This spells out `kilograms_in`, since it's part of the layout that saved/ records.
  claim @deposited.units == @layers.sum(cell => cell.tonnes.units) + @reclaimed.units

pub Stack is store.Row

pub fn Stack.new() -> Stack { Stack {} }

pub fn Stack.remaining(self) -> Tonnes {
  claim result.units == kilograms_in(@layers)

  @deposited - @reclaimed
}

// These have names so that proofs in different modules can speak of the same totals.
pub fn kilograms_deposited(stack: Stack) -> Int { stack.deposited.units }
pub fn kilograms_reclaimed(stack: Stack) -> Int { stack.reclaimed.units }

pub fn Stack.add_layer(edit self, cell: Cell) {
  claim succeeds == (old @layers.size < max_layers)
  claim if succeeds {
    @layers == old @layers + [cell] and @reclaimed == old @reclaimed
  }

  if @layers.size >= max_layers {
    fail Refusal(:full, "a station holds at most {max_layers} layers")
  }

  @layers.push(cell)
  @deposited += cell.tonnes
}

// Moves the top layer down, so that `height` layers lie under it.
pub fn Stack.sink_top_layer(edit self, height: Size) {
  require height < @layers.size

  spec was = old @layers
  claim @layers == was[..height] + [was[was.size - 1]] + was[height..was.size - 1]
  claim @deposited == old @deposited and @reclaimed == old @reclaimed

  // This follows from the above, and is a step in the proof that the ledger balances.
  claim every lot: LotId, grade: Grade? {
    kilograms_of_lot(@layers, lot, grade) == kilograms_of_lot(was, lot, grade)
  }

  top = @layers.pop() else never
  @layers.insert(height, top)
}

// The same layers in the same order, with one lot's at a new grade.
pub spec fn regraded(layers: [Cell], lot: LotId, grade: Grade) -> [Cell] {
  claim every other: LotId, wanted: Grade? {
    kilograms_of_lot(result, other, wanted)
      == if other != lot or wanted is none {
        kilograms_of_lot(layers, other, wanted)
      } else if wanted == grade {
        kilograms_of_lot(layers, lot, none)
      } else {
        0
      }
  }

  layers.map(cell => if cell.lot == lot { Cell { ..cell, grade } } else { cell })
}

pub fn Stack.regrade(edit self, lot: LotId, grade: Grade) {
  claim @layers == regraded(old @layers, lot, grade)
  claim @deposited == old @deposited and @reclaimed == old @reclaimed

  @layers = @layers.map(cell => if cell.lot == lot { Cell { ..cell, grade } } else { cell })
}

// The other lots' layers, in the same order.
pub spec fn without(layers: [Cell], lot: LotId) -> [Cell] {
  claim every other: LotId, grade: Grade? {
    kilograms_of_lot(result, other, grade)
      == if other == lot { 0 } else { kilograms_of_lot(layers, other, grade) }
  }

  layers.filter(cell => cell.lot != lot)
}

// Takes out a lot's ore as if it had never been deposited, and returns its weight.
pub fn Stack.withdraw(edit self, lot: LotId) -> Tonnes {
  claim @layers == without(old @layers, lot)
    and result.units == kilograms_of_lot(old @layers, lot, none)
  claim @deposited == old @deposited - result and @reclaimed == old @reclaimed

  tonnes = ore.weigh(@layers.filter(cell => cell.lot == lot))
  @layers.retain(cell => cell.lot != lot)
  @deposited -= tonnes
  tonnes
}

// The kilograms of one lot among some cells, at one grade or, given none, at any.
pub spec fn kilograms_of_lot(cells: [Cell], lot: LotId, grade: Grade?) -> Int {
  cells.sum(cell => {
    if cell.lot == lot and (grade is none or grade == cell.grade) { cell.tonnes.units } else { 0 }
  })
}

// The kilograms that one of a station's layers gives to a cut of `wanted` kilograms.
spec fn share_of(layers: [Cell], at: Int, method: Method, wanted: Int) -> Int {
  total = kilograms_in(layers)
  if not (0 <= at < layers.size and 0 < wanted <= total) { return 0 }
  below = kilograms_in(layers[..at])
  weight = layers[at].tonnes.units
  match method {
    :top => min(max(wanted - (total - below - weight), 0), weight)
    :face => (below + weight) * wanted / total - below * wanted / total
  }
}

// That much of a layer, with its lot and grade. A part that weighs nothing is left out.
spec fn part_of(layer: Cell, kilograms: Int) -> [Cell] {
  if not 0 < kilograms <= layer.tonnes.units { return [] }
  [Cell { ..layer, tonnes: Tonnes.units(kilograms) }]
}

// What a cut takes: each layer's share, in the order that the layers lay.
pub spec fn taken_from(layers: [Cell], method: Method, wanted: Int) -> [Cell] {
  opaque
  range_list(0, layers.size)
    .flat_map(at => part_of(layers[at], share_of(layers, at, method, wanted)))
}

// What a cut leaves: the rest of each layer, in the same order.
pub spec fn left_of(layers: [Cell], method: Method, wanted: Int) -> [Cell] {
  opaque
  range_list(0, layers.size).flat_map(at => {
    part_of(layers[at], layers[at].tonnes.units - share_of(layers, at, method, wanted))
  })
}

// A face cut can't pick out the good ore: each layer's share is within a kilogram of its fraction.
pub proof fn face_cut_is_even(layers: [Cell], at: Int, wanted: Int) {
  require 0 <= at < layers.size, 0 < wanted <= kilograms_in(layers)

  spec total = kilograms_in(layers)
  claim -total
    < share_of(layers, at, :face, wanted) * total - layers[at].tonnes.units * wanted
    < total
}

// A top cut can't tunnel: it takes nothing from a layer unless it takes all of each layer above.
pub proof fn top_cut_never_tunnels(layers: [Cell], lower: Int, upper: Int, wanted: Int) {
  require 0 <= lower < upper < layers.size, share_of(layers, lower, :top, wanted) > 0
  claim share_of(layers, upper, :top, wanted) == layers[upper].tonnes.units
}

// Removes ore and returns it, from the ground up.
pub fn Stack.dig(edit self, method: Method, tonnes: Amount) -> List<Cell> {
  claim succeeds == (tonnes <= old @remaining())

  // Each layer gives just its share, and keeps its lot, its grade and its place in the order.
  claim if succeeds { result == taken_from(old @layers, method, tonnes.units) }
  claim if succeeds { @layers == left_of(old @layers, method, tonnes.units) }
  claim if succeeds {
    @reclaimed == old @reclaimed + tonnes and @deposited == old @deposited
  }

  // These follow from the above, and are steps in the proof that the ledger balances. The cut gets
  // its full weight, and whatever it gets of a lot is gone from the station.
  claim if succeeds { kilograms_in(result) == tonnes.units }
  claim if succeeds {
    every lot: LotId, grade: Grade? {
      kilograms_of_lot(result, lot, grade) + kilograms_of_lot(@layers, lot, grade)
        == kilograms_of_lot(old @layers, lot, grade)
    }
  }

  if tonnes > @remaining() {
    fail Refusal(:short, "the station holds only {@remaining()} tonnes")
  }

  total = @remaining().units
  var taken = List<Cell>(), left = List<Cell>(), below = 0
  for at, cell in @layers {
    invariant below == kilograms_in(@layers[..at])
    invariant kilograms_in(taken) == taken_from_lowest(below, method, tonnes.units, total)
    invariant kilograms_in(left) + kilograms_in(taken) == below
    invariant every lot: LotId, grade: Grade? {
      kilograms_of_lot(taken, lot, grade) + kilograms_of_lot(left, lot, grade)
        == kilograms_of_lot(@layers[..at], lot, grade)
    }

    invariant taken == range_list(0, at)
      .flat_map(i => part_of(@layers[i], share_of(@layers, i, method, tonnes.units)))
    invariant left == range_list(0, at).flat_map(i => {
      part_of(@layers[i], @layers[i].tonnes.units - share_of(@layers, i, method, tonnes.units))
    })

    share = Tonnes.units(layer_share(below, cell.tonnes.units, method, tonnes.units, total))
    prove share.units == share_of(@layers, at, method, tonnes.units)
    if share > 0 { taken.push(Cell { ..cell, tonnes: share }) }
    if share < cell.tonnes { left.push(Cell { ..cell, tonnes: cell.tonnes - share }) }
    below += cell.tonnes.units
  }

  @layers = left
  @reclaimed += tonnes
  taken
}

// What one layer gives to a cut of `wanted` from a station that holds `total`. The layer weighs
// `weight`, and has `below` under it. All are in kilograms.
fn layer_share(below: Int, weight: Int, method: Method, wanted: Int, total: Int) -> Int {
  require 0 <= below, 0 < weight, below + weight <= total, 0 < wanted <= total
  claim 0 <= result <= weight  // This is a step in the proof of `Stack.dig`.

  taken_from_lowest(below + weight, method, wanted, total)
    - taken_from_lowest(below, method, wanted, total)
}

// How much of a cut comes from the lowest `depth` kilograms. Each layer's share is a difference of
// two of these, so the shares add up exactly, however they're rounded.
fn taken_from_lowest(depth: Int, method: Method, wanted: Int, total: Int) -> Int {
  require 0 <= depth <= total, 0 < wanted <= total

  match method {
    :top => max(depth - (total - wanted), 0)
    :face => depth.mul_div(wanted, total, :floor) else never
  }
}
