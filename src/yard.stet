// The stockpiles as they stand.
import server/store
import ./ore { Cell, Grade }
import ./refusal { already_used, Refusal }
import ./stack {
  kilograms_of_lot, is_dug_from_top, kilograms_deposited, kilograms_reclaimed, left_of, max_layers,
  Method, regraded, Stack, taken_from, without,
}
import ./units { Amount, LotId, Name, Station, Tonnes }

pub const max_piles = 100

pub data Pile { length: Station }

// Ore of one grade that's laid evenly over the stations from `first` through `last`.
pub data Deposit {
  lot: LotId,
  pile: Name,
  first: Station,
  last: Station,
  tonnes: Amount,
  grade: Grade,
}

pub spec fn Deposit.covers(self, pile: Name, station: Int) -> Bool {
  pile == @pile and @first <= station <= @last
}

// The kilograms that a deposit lays at a station. The spare ones go to its last stations.
pub spec fn Deposit.share_at(self, pile: Name, station: Int) -> Int {
  if pile != @pile or not @first <= station <= @last { return 0 }
  count = @last - @first + 1
  @tonnes.units / count + if @last - station < @tonnes.units % count { 1 } else { 0 }
}

// Whether `now` is `was` with a deposit's share on top, or just `was` if the station has no share.
spec fn Deposit.is_laid_on(self, was: [Cell], now: [Cell], pile: Name, station: Int) -> Bool {
  share = @share_at(pile, station)
  if share == 0 { return now == was }
  now.last() is some(top)
    and now == was + [top]
    and top.lot == @lot
    and top.grade == @grade
    and top.tonnes.units == share
}

// Whether `now` is `was` with a deposit's share just where a lot lay, and none of that lot left.
spec fn Deposit.is_laid_instead(
  self,
  old_lot: LotId,
  was: [Cell],
  now: [Cell],
  station: Int,
) -> Bool {
  was.find_where(cell => cell.lot == old_lot) is some(height)
    and now.get(height) is some(layer)
    and now == was[..height] + [layer] + without(was[height..], old_lot)
    and layer.lot == @lot
    and layer.grade == @grade
    and layer.tonnes.units == @share_at(@pile, station)
}

pub data Cut { method: Method, pile: Name, station: Station, tonnes: Amount }

pub type Yard {
  pub readonly piles: store.Table<Name, Pile> = store.Table(),
  // A station has no row until its first deposit.
  pub readonly stacks: store.Table<(Name, Int), Stack> = store.Table(),
}

pub Yard is store.Tables

pub fn Yard.new() -> Yard { Yard {} }

pub fn Yard.add_pile(edit self, name: Name, length: Station) {
  if @piles.get(name) is some(saved) {
    fail already_used("there is already a pile {name}", saved.length == length)
  }

  if @piles.size() >= max_piles { fail Refusal(:full, "the yard has {max_piles} piles") }
  @piles.insert(name, Pile { length })
}

pub fn Yard.pile(self, name: Name) -> Pile {
  @piles.get(name) else fail Refusal(:missing, "there is no pile {name}")
}

pub fn Yard.stack(self, pile: Name, station: Station) -> Stack {
  length = @pile(pile).length
  if station > length {
    fail Refusal(:missing, "pile {pile} ends at station {length}")
  }

  @stacks.get((pile, station)) else Stack.new()
}

// Whether the stations' totals have gone up by these many kilograms since `was`.
pub spec fn Yard.has_moved(self, was: Yard, deposited: Int, reclaimed: Int) -> Bool {
  @stacks.sum_change(was.stacks, kilograms_deposited) == deposited
    and @stacks.sum_change(was.stacks, kilograms_reclaimed) == reclaimed
}

// Whether this is `was` with a deposit laid on it, and no other change to its piles or its ore.
pub spec fn Yard.has_gained(self, was: Yard, deposit: Deposit) -> Bool {
  identical(@piles, was.piles) and every pile: Name, station: Int {
    deposit.is_laid_on(was.layers_at(pile, station), @layers_at(pile, station), pile, station)
  }
}

// Whether a deposit's stations are all in its pile, have room for a layer and get a kilogram each.
pub spec fn Yard.has_room_for(self, deposit: Deposit) -> Bool {
  @piles.row(deposit.pile) is some(pile)
    and deposit.first <= deposit.last <= pile.length
    and deposit.tonnes.units >= deposit.last - deposit.first + 1
    and every station in deposit.first..deposit.last + 1 {
      @layers_at(deposit.pile, station).size < max_layers
    }
}

// If this fails, discard the Yard, since some stations may have got their share.
pub fn Yard.deposit(edit self, deposit: Deposit) {
  claim if succeeds { @has_moved(old self, deposit.tonnes.units, 0) }

  // A lot's ore lies on top, at just the stations that it names, with its grade.
  claim succeeds == (old self).has_room_for(deposit)
  claim if succeeds { @has_gained(old self, deposit) }

  Deposit { lot, pile, first, last, tonnes, grade } = deposit
  if first > last { fail Refusal(:bad, "the first station is after the last") }

  spec even = tonnes.units / (last - first + 1)
  spec spare = tonnes.units % (last - first + 1)
  var kilograms_left = tonnes.units
  for station in first..last + 1 {
    invariant @has_moved(old self, tonnes.units - kilograms_left, 0)
    invariant station <= last or kilograms_left == 0
    invariant kilograms_left == (last + 1 - station) * even + min(spare, last + 1 - station)
    invariant station == first
      or (even > 0 and @piles.row(pile) is some(found) and station - 1 <= found.length)
    invariant every done in first..station { (old self).layers_at(pile, done).size < max_layers }
    invariant every name: Name, other: Int {
      if name == pile and first <= other < station {
        deposit.is_laid_on((old self).layers_at(name, other), @layers_at(name, other), name, other)
      } else {
        @layers_at(name, other) == (old self).layers_at(name, other)
      }
    }

    prove kilograms_left / (last + 1 - station) == deposit.share_at(pile, station)

    share = Amount.of(Tonnes.units(kilograms_left / (last + 1 - station)))
      else fail Refusal(:bad, "each station needs at least a kilogram")
    var stack = @stack(pile, station)
    stack.add_layer(Cell { lot, tonnes: share, grade })
    @stacks.put((pile, station), stack)
    kilograms_left -= share.units
  }
}

// ## Corrections

// Whether this is `was` with a deposit's layers at a new grade, and no other change to its piles or
// its ore.
pub spec fn Yard.has_regraded(self, was: Yard, deposit: Deposit, grade: Grade) -> Bool {
  identical(@piles, was.piles) and every pile: Name, station: Int {
    layers = was.layers_at(pile, station)
    @layers_at(pile, station)
      == if deposit.covers(pile, station) { regraded(layers, deposit.lot, grade) } else { layers }
  }
}

// Whether this is `was` without a deposit's layers, and no other change to its piles or its ore.
pub spec fn Yard.has_lost(self, was: Yard, deposit: Deposit) -> Bool {
  identical(@piles, was.piles) and every pile: Name, station: Int {
    layers = was.layers_at(pile, station)
    @layers_at(pile, station)
      == if deposit.covers(pile, station) { without(layers, deposit.lot) } else { layers }
  }
}

// Whether this is `was` with a deposit in a lot's place, and no other change to its piles or its
// ore.
pub spec fn Yard.has_swapped_layers(self, was: Yard, old_lot: LotId, deposit: Deposit) -> Bool {
  identical(@piles, was.piles) and every pile: Name, station: Int {
    (before, now) = (was.layers_at(pile, station), @layers_at(pile, station))
    if deposit.covers(pile, station) {
      deposit.is_laid_instead(old_lot, before, now, station)
    } else {
      now == before
    }
  }
}

// The kilograms by which a station is short of its share of a deposit.
pub spec fn Yard.shortfall(self, deposit: Deposit, station: Int) -> Int {
  deposit.share_at(deposit.pile, station)
    - kilograms_of_lot(@layers_at(deposit.pile, station), deposit.lot, none)
}

// Whether no station has more than its share of a deposit.
pub spec fn Yard.has_no_excess(self, deposit: Deposit) -> Bool {
  deposit.first <= deposit.last
    and every station in deposit.first..deposit.last + 1 { @shortfall(deposit, station) >= 0 }
}

pub spec fn Yard.has_all_of(self, deposit: Deposit) -> Bool {
  every station in deposit.first..deposit.last + 1 { @shortfall(deposit, station) == 0 }
}

// Gives a new grade to what's left of a deposit.
pub fn Yard.regrade(edit self, deposit: Deposit, grade: Grade) {
  claim @has_moved(old self, 0, 0) and @has_regraded(old self, deposit, grade)

  for station in deposit.first..deposit.last + 1 {
    invariant @has_moved(old self, 0, 0)
    invariant every pile: Name, other: Int {
      layers = (old self).layers_at(pile, other)
      is_done = deposit.covers(pile, other) and other < station
      @layers_at(pile, other) == if is_done { regraded(layers, deposit.lot, grade) } else { layers }
    }

    _ = @stacks.update((deposit.pile, station), stack => stack.regrade(deposit.lot, grade))
  }
}

// Takes back a deposit, which has to be all there. If this fails, discard the Yard.
pub fn Yard.withdraw(edit self, deposit: Deposit) {
  spec first = deposit.first
  spec last = deposit.last
  spec has_no_excess = (old self).has_no_excess(deposit)

  claim if succeeds {
    @has_moved(old self, -deposit.tonnes.units, 0) and @has_lost(old self, deposit)
  }

  claim if has_no_excess { succeeds == (old self).has_all_of(deposit) }

  spec even = deposit.tonnes.units / max(last - first + 1, 1)
  spec spare = deposit.tonnes.units % max(last - first + 1, 1)
  var missing: Tonnes = deposit.tonnes
  for station in deposit.first..deposit.last + 1 {
    invariant @has_moved(old self, missing.units - deposit.tonnes.units, 0)
    invariant every pile: Name, other: Int {
      layers = (old self).layers_at(pile, other)
      is_done = deposit.covers(pile, other) and other < station
      @layers_at(pile, other) == if is_done { without(layers, deposit.lot) } else { layers }
    }

    // What's missing is at least the shares that are still to come, and just that if none was
    // short.
    invariant if has_no_excess {
      to_come = (last + 1 - station) * even + min(spare, last + 1 - station)
      missing.units >= to_come
        and (missing.units == to_come)
          == every done in first..station { (old self).shortfall(deposit, done) == 0 }
    }

    _ = @stacks.update((deposit.pile, station), stack => { missing -= stack.withdraw(deposit.lot) })
  }

  // Only a commit takes part of a lot out of the yard.
  if missing != 0 {
    fail Refusal(:shipped, "{missing} tonnes of it have been shipped")
  }
}

// Takes back a deposit, and lays another on the same stations, with each layer where the old one
// lay. If this fails, discard the Yard.
pub fn Yard.replace(edit self, old_deposit: Deposit, deposit: Deposit) {
  require deposit.pile == old_deposit.pile
  require deposit.first == old_deposit.first, deposit.last == old_deposit.last

  claim if succeeds {
    @has_moved(old self, deposit.tonnes.units - old_deposit.tonnes.units, 0)
  }

  claim if succeeds { @has_swapped_layers(old self, old_deposit.lot, deposit) }

  // All of the old lot was there to be taken back.
  claim if succeeds and (old self).has_no_excess(old_deposit) { (old self).has_all_of(old_deposit) }

  // Each station's ore weighs what it would after a withdrawal and a deposit.
  claim if succeeds {
    every pile: Name, station: Int, lot: LotId, grade: Grade? {
      was = (old self).layers_at(pile, station)
      is_gone = lot == old_deposit.lot and old_deposit.covers(pile, station)
      is_new = lot == deposit.lot and (grade is none or grade == deposit.grade)
      kilograms_of_lot(@layers_at(pile, station), lot, grade)
        == (if is_gone { 0 } else { kilograms_of_lot(was, lot, grade) })
          + if is_new { deposit.share_at(pile, station) } else { 0 }
    }
  }

  before = copy self
  @withdraw(old_deposit)  // This makes room, even at a full station.
  @deposit(deposit)
  spec on_top = self
  for station in deposit.first..deposit.last + 1 {
    invariant @has_moved(old self, deposit.tonnes.units - old_deposit.tonnes.units, 0)
    invariant every pile: Name, other: Int {
      (was, now) = (before.layers_at(pile, other), @layers_at(pile, other))
      if deposit.covers(pile, other) and other < station {
        deposit.is_laid_instead(old_deposit.lot, was, now, other)
      } else {
        now == on_top.layers_at(pile, other)
      }
    }

    invariant every pile: Name, other: Int, lot: LotId, grade: Grade? {
      kilograms_of_lot(@layers_at(pile, other), lot, grade)
        == kilograms_of_lot(on_top.layers_at(pile, other), lot, grade)
    }

    layers = before.stack(deposit.pile, station).layers
    height = layers.find_where(cell => cell.lot == old_deposit.lot) else panic("it was all there")
    _ = @stacks.update((deposit.pile, station), stack => stack.sink_top_layer(height))
  }
}

// ## Cuts

pub spec fn Yard.layers_at(self, pile: Name, station: Int) -> [Cell] {
  if @stacks.row((pile, station)) is some(stack) { stack.layers } else { [] }
}

// `ledger.each_lot_has_one_grade` shows this of every yard that's saved.
pub spec fn Yard.has_one_grade_per_lot(self) -> Bool {
  every pile: Name, station: Int {
    layers = @layers_at(pile, station)
    every one in layers {
      every other in layers { one.lot != other.lot or one.grade == other.grade }
    }
  }
}

pub spec fn Yard.has_ore_at(self, pile: Name, station: Int) -> Bool {
  @layers_at(pile, station).size > 0
}

// Whether a machine can drive up to the station from one end of the pile without meeting ore.
pub spec fn Yard.is_open_from_an_end(self, pile: Name, station: Int) -> Bool {
  (every other in 1..station { not @has_ore_at(pile, other) })
    or every other in station + 1..units.max_stations + 1 { not @has_ore_at(pile, other) }
}

pub fn Yard.can_reach(self, method: Method, pile: Name, station: Station) -> Bool {
  claim result == (method is :top or @is_open_from_an_end(pile, station))

  match method {
    :top => true
    :face => @is_clear(pile, 1, station) or @is_clear(pile, station + 1, units.max_stations + 1)
  }
}

// Whether there's no ore at the stations from `from` up to, but not including, `to`.
fn Yard.is_clear(self, pile: Name, from: Int, to: Int) -> Bool {
  claim result == every station in from..to { not @has_ore_at(pile, station) }

  for station in from..to {
    if @stacks.read((pile, station), stack => not stack.layers.is_empty()) == true { return false }
  }

  true
}

// Makes a cut, and returns its ore. A cut that's refused changes nothing.
pub fn Yard.dig(edit self, cut: Cut) -> List<Cell> {
  spec was = (old self).layers_at(cut.pile, cut.station)
  spec is_in_pile = (old @piles).row(cut.pile) is some(pile) and cut.station <= pile.length
  spec is_in_reach = cut.method is :top or (old self).is_open_from_an_end(cut.pile, cut.station)

  claim succeeds
    == (is_in_pile and is_in_reach and cut.tonnes.units <= was.sum(cell => cell.tonnes.units))
  claim if fails { identical(self, old self) }
  claim if succeeds { result.sum(cell => cell.tonnes.units) == cut.tonnes.units }
  claim if succeeds { @has_moved(old self, 0, cut.tonnes.units) }

  // The ore all comes out of the cut's own station, and a top cut leaves what's below untouched.
  claim if succeeds {
    @stacks.differs_only_at(old @stacks, (cut.pile, cut.station))
  }

  claim if succeeds {
    every lot: LotId, grade: Grade? {
      kilograms_of_lot(result, lot, grade)
          + kilograms_of_lot(@layers_at(cut.pile, cut.station), lot, grade)
        == kilograms_of_lot(was, lot, grade)
    }
  }

  claim if succeeds and cut.method is :top {
    is_dug_from_top(was, @layers_at(cut.pile, cut.station))
  }

  // Each layer gives just its share, and what's left lies in the same order.
  claim if succeeds { result == taken_from(was, cut.method, cut.tonnes.units) }
  claim if succeeds {
    @layers_at(cut.pile, cut.station) == left_of(was, cut.method, cut.tonnes.units)
  }

  var stack = @stack(cut.pile, cut.station)
  if not @can_reach(cut.method, cut.pile, cut.station) {
    fail Refusal(:buried, "there is ore on both sides of station {cut.station}")
  }

  taken = stack.dig(cut.method, cut.tonnes)
  @stacks.put((cut.pile, cut.station), stack)
  taken
}
