// The stockpiles as they stand.
import server/store
import ./ore { Cell, Grade }
import ./refusal { Refusal }
import ./stack {
  held, is_dug_from_top, kilograms_deposited, kilograms_reclaimed, left_of, Method, Stack,
  taken_from,
}
import ./units { Amount, LotId, Name, Station, Tonnes }

pub const max_piles = 100

pub data Pile { length: Station }

// Ore of one grade that's laid evenly over the stations from `first` through `last`.
pub data Deposit {
  lot: LotId,
  pile: Name,
  first: Station,
  last: Station,
  tonnes: Amount,
  grade: Grade,
}

pub data Cut { method: Method, pile: Name, station: Station, tonnes: Amount }

pub type Yard {
  pub readonly piles: store.Table<Name, Pile> = store.Table(),
  // A station has no row until its first deposit.
  pub readonly stacks: store.Table<(Name, Int), Stack> = store.Table(),
}

pub Yard is store.Tables

pub fn Yard.new() -> Yard { Yard {} }

pub fn Yard.add_pile(edit self, name: Name, length: Station) {
  if @piles.has(name) { fail Refusal(:exists, "there is already a pile {name}") }
  if @piles.size() >= max_piles { fail Refusal(:full, "the yard has {max_piles} piles") }
  @piles.insert(name, Pile { length })
}

pub fn Yard.pile(self, name: Name) -> Pile {
  @piles.get(name) else fail Refusal(:missing, "there is no pile {name}")
}

pub fn Yard.stack(self, pile: Name, station: Station) -> Stack {
  length = @pile(pile).length
  if station > length {
    fail Refusal(:missing, "pile {pile} ends at station {length}")
  }

  @stacks.get((pile, station)) else Stack.new()
}

// Whether the stations' totals have gone up by these many kilograms since `was`.
pub spec fn Yard.has_moved(self, was: Yard, deposited: Int, reclaimed: Int) -> Bool {
  @stacks.sum_change(was.stacks, kilograms_deposited) == deposited
    and @stacks.sum_change(was.stacks, kilograms_reclaimed) == reclaimed
}

// If this fails, discard the Yard, since some stations may have got their share.
pub fn Yard.deposit(edit self, deposit: Deposit) {
  claim if succeeds { @has_moved(old self, deposit.tonnes.units, 0) }

  Deposit { lot, pile, first, last, tonnes, grade } = deposit
  if first > last { fail Refusal(:bad, "the first station is after the last") }

  var kilograms_left = tonnes.units
  for station in first..last + 1 {
    invariant @has_moved(old self, tonnes.units - kilograms_left, 0)
    invariant station <= last or kilograms_left == 0

    share = Amount.of(Tonnes.units(kilograms_left / (last + 1 - station)))
      else fail Refusal(:bad, "each station needs at least a kilogram")
    var stack = @stack(pile, station)
    stack.add_layer(Cell { lot, tonnes: share, grade })
    @stacks.put((pile, station), stack)
    kilograms_left -= share.units
  }
}

// ## Cuts

pub spec fn Yard.layers_at(self, pile: Name, station: Int) -> [Cell] {
  if @stacks.row((pile, station)) is some(stack) { stack.layers } else { [] }
}

pub spec fn Yard.holds_ore_at(self, pile: Name, station: Int) -> Bool {
  @layers_at(pile, station).size > 0
}

// Whether a machine can drive up to the station from one end of the pile without meeting ore.
pub spec fn Yard.is_open_from_an_end(self, pile: Name, station: Int) -> Bool {
  (every other in 1..station { not @holds_ore_at(pile, other) })
    or every other in station + 1..units.max_stations + 1 { not @holds_ore_at(pile, other) }
}

pub fn Yard.can_reach(self, method: Method, pile: Name, station: Station) -> Bool {
  claim result == (method is :top or @is_open_from_an_end(pile, station))

  match method {
    :top => true
    :face => @is_clear(pile, 1, station) or @is_clear(pile, station + 1, units.max_stations + 1)
  }
}

// Whether there's no ore at the stations from `from` up to, but not including, `to`.
fn Yard.is_clear(self, pile: Name, from: Int, to: Int) -> Bool {
  claim result == every station in from..to { not @holds_ore_at(pile, station) }

  for station in from..to {
    if @stacks.read((pile, station), stack => not stack.layers.is_empty()) == true { return false }
  }

  true
}

// Makes a cut, and returns its ore. A cut that's refused changes nothing.
pub fn Yard.dig(edit self, cut: Cut) -> List<Cell> {
  spec was = (old self).layers_at(cut.pile, cut.station)
  spec is_in_pile = (old @piles).row(cut.pile) is some(pile) and cut.station <= pile.length
  spec is_in_reach = cut.method is :top or (old self).is_open_from_an_end(cut.pile, cut.station)

  claim succeeds
    == (is_in_pile and is_in_reach and cut.tonnes.units <= was.sum(cell => cell.tonnes.units))
  claim if fails { identical(self, old self) }
  claim if succeeds { result.sum(cell => cell.tonnes.units) == cut.tonnes.units }
  claim if succeeds { @has_moved(old self, 0, cut.tonnes.units) }

  // The ore all comes out of the cut's own station, and a top cut leaves what's below untouched.
  claim if succeeds {
    @stacks.differs_only_at(old @stacks, (cut.pile, cut.station))
  }

  claim if succeeds {
    every lot: LotId, grade: Grade {
      held(result, lot, grade) + held(@layers_at(cut.pile, cut.station), lot, grade)
        == held(was, lot, grade)
    }
  }

  claim if succeeds and cut.method is :top {
    is_dug_from_top(was, @layers_at(cut.pile, cut.station))
  }

  // Each layer gives just its share, and what's left lies in the same order.
  claim if succeeds { result == taken_from(was, cut.method, cut.tonnes.units) }
  claim if succeeds {
    @layers_at(cut.pile, cut.station) == left_of(was, cut.method, cut.tonnes.units)
  }

  var stack = @stack(cut.pile, cut.station)
  if not @can_reach(cut.method, cut.pile, cut.station) {
    fail Refusal(:buried, "there is ore on both sides of station {cut.station}")
  }

  taken = stack.dig(cut.method, cut.tonnes)
  @stacks.put((cut.pile, cut.station), stack)
  taken
}
