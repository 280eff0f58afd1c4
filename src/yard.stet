// The stockpiles as they stand. Each way of changing their ore has a part in yard/.
import server/store
import ./ore { Cell, Grade, kilograms_in }
import ./refusal { already_used, Refusal }
import ./stack {
  kilograms_deposited, kilograms_of_lot, kilograms_reclaimed, left_of, max_layers, Method, regraded,
  Stack, taken_from, without,
}
import ./units { Amount, LotId, Name, Station, Tonnes }

part yard/deposits, yard/corrections, yard/cuts

pub const max_piles = 100

pub data Pile { length: Station }

pub type Yard {
  pub readonly piles: store.Table<Name, Pile> = store.Table(),
  // A station has no row until its first deposit.
  pub readonly stacks: store.Table<(Name, Int), Stack> = store.Table(),
}

pub Yard is store.Tables

pub fn Yard.new() -> Yard { Yard {} }

pub fn Yard.add_pile(edit self, name: Name, length: Station) {
  if @piles.get(name) is some(saved) {
    fail already_used("there is already a pile {name}", saved.length == length)
  }

  if @piles.size() >= max_piles { fail Refusal(:full, "the yard has {max_piles} piles") }
  @piles.insert(name, Pile { length })
}

pub fn Yard.pile(self, name: Name) -> Pile {
  @piles.get(name) else fail Refusal(:missing, "there is no pile {name}")
}

pub fn Yard.stack(self, pile: Name, station: Station) -> Stack {
  length = @pile(pile).length
  if station > length {
    fail Refusal(:missing, "pile {pile} ends at station {length}")
  }

  @stacks.get((pile, station)) else Stack.new()
}

pub spec fn Yard.layers_at(self, pile: Name, station: Int) -> [Cell] {
  if @stacks.row((pile, station)) is some(stack) { stack.layers } else { [] }
}

// `ledger.each_lot_has_one_grade` shows this of every yard that's saved.
pub spec fn Yard.has_one_grade_per_lot(self) -> Bool {
  every pile: Name, station: Int {
    layers = @layers_at(pile, station)
    every one in layers {
      every other in layers { one.lot != other.lot or one.grade == other.grade }
    }
  }
}

// Whether the stations' totals have gone up by these many kilograms since `was`.
pub spec fn Yard.has_moved(self, was: Yard, deposited: Int, reclaimed: Int) -> Bool {
  @stacks.sum_change(was.stacks, kilograms_deposited) == deposited
    and @stacks.sum_change(was.stacks, kilograms_reclaimed) == reclaimed
}
