// The stockpiles as they stand.
import server/store
import ./ore { Cell, Grade }
import ./refusal { Refusal }
import ./stack { Stack }
import ./units { Amount, LotId, Name, Station, Tonnes }

pub const max_piles = 100

pub data Pile { length: Station }

// Ore of one grade that's laid evenly over the stations from `first` through `last`.
pub data Deposit {
  lot: LotId,
  pile: Name,
  first: Station,
  last: Station,
  tonnes: Amount,
  grade: Grade,
}

pub type Yard {
  pub readonly piles: store.Table<Name, Pile> = store.Table(),
  // A station has no row until its first deposit.
  pub readonly stacks: store.Table<(Name, Int), Stack> = store.Table(),
}

pub Yard is store.Tables

pub fn Yard.new() -> Yard { Yard {} }

pub fn Yard.add_pile(edit self, name: Name, length: Station) {
  if @piles.has(name) { fail Refusal(:exists, "there is already a pile {name}") }
  if @piles.size() >= max_piles { fail Refusal(:full, "the yard has {max_piles} piles") }
  @piles.insert(name, Pile { length })
}

pub fn Yard.pile(self, name: Name) -> Pile {
  @piles.get(name) else fail Refusal(:missing, "there is no pile {name}")
}

pub fn Yard.stack(self, pile: Name, station: Station) -> Stack {
  length = @pile(pile).length
  if station > length {
    fail Refusal(:missing, "pile {pile} ends at station {length}")
  }

  @stacks.get((pile, station)) else Stack.new()
}

// If this fails, discard the Yard, since some stations may have got their share.
pub fn Yard.deposit(edit self, deposit: Deposit) {
  Deposit { lot, pile, first, last, tonnes, grade } = deposit
  if first > last { fail Refusal(:bad, "the first station is after the last") }

  var kilograms_left = tonnes.units
  for station in first..last + 1 {
    share = Amount.of(Tonnes.units(kilograms_left / (last + 1 - station)))
      else fail Refusal(:bad, "each station needs at least a kilogram")
    var stack = @stack(pile, station)
    stack.add_layer(Cell { lot, tonnes: share, grade })
    @stacks.put((pile, station), stack)
    kilograms_left -= share.units
  }
}
