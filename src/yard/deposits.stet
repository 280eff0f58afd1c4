// Laying a lot's ore on a pile, and the share that each station gets.
part of yard

// Ore of one grade that's laid evenly over the stations from `first` through `last`.
pub data Deposit {
  lot: LotId,
  pile: Name,
  first: Station,
  last: Station,
  tonnes: Amount,
  grade: Grade,
}

pub spec fn Deposit.covers(self, pile: Name, station: Int) -> Bool {
  pile == @pile and @first <= station <= @last
}

// The kilograms that a deposit lays at a station. The spare ones go to its last stations.
pub spec fn Deposit.share_at(self, pile: Name, station: Int) -> Int {
  if pile != @pile or not @first <= station <= @last { return 0 }
  count = @last - @first + 1
  @tonnes.units / count + if @last - station < @tonnes.units % count { 1 } else { 0 }
}

// Whether `now` is `was` with a deposit's share on top, or just `was` if the station has no share.
spec fn Deposit.is_laid_on(self, was: [Cell], now: [Cell], pile: Name, station: Int) -> Bool {
  share = @share_at(pile, station)
  if share == 0 { return now == was }
  now.last() is some(top)
    and now == was + [top]
    and top.lot == @lot
    and top.grade == @grade
    and top.tonnes.units == share
}

// Whether this is `was` with a deposit laid on it, and no other change to its piles or its ore.
pub spec fn Yard.has_gained(self, was: Yard, deposit: Deposit) -> Bool {
  identical(@piles, was.piles) and every pile: Name, station: Int {
    deposit.is_laid_on(was.layers_at(pile, station), @layers_at(pile, station), pile, station)
  }
}

// Whether a deposit's stations are all in its pile, have room for a layer and get a kilogram each.
pub spec fn Yard.has_room_for(self, deposit: Deposit) -> Bool {
  @piles.row(deposit.pile) is some(pile)
    and deposit.first <= deposit.last <= pile.length
    and deposit.tonnes.units >= deposit.last - deposit.first + 1
    and every station in deposit.first..deposit.last + 1 {
      @layers_at(deposit.pile, station).size < max_layers
    }
}

// If this fails, discard the Yard, since some stations may have got their share.
pub fn Yard.deposit(edit self, deposit: Deposit) {
  claim if succeeds { @has_moved(old self, deposit.tonnes.units, 0) }

  // A lot's ore lies on top, at just the stations that it names, with its grade.
  claim succeeds == (old self).has_room_for(deposit)
  claim if succeeds { @has_gained(old self, deposit) }

  Deposit { lot, pile, first, last, tonnes, grade } = deposit
  if first > last { fail Refusal(:bad, "the first station is after the last") }

  spec even = tonnes.units / (last - first + 1)
  spec spare = tonnes.units % (last - first + 1)
  var kilograms_left = tonnes.units
  for station in first..last + 1 {
    invariant @has_moved(old self, tonnes.units - kilograms_left, 0)
    invariant station <= last or kilograms_left == 0
    invariant kilograms_left == (last + 1 - station) * even + min(spare, last + 1 - station)
    invariant station == first
      or (even > 0 and @piles.row(pile) is some(found) and station - 1 <= found.length)
    invariant every done in first..station { (old self).layers_at(pile, done).size < max_layers }
    invariant every name: Name, other: Int {
      if name == pile and first <= other < station {
        deposit.is_laid_on((old self).layers_at(name, other), @layers_at(name, other), name, other)
      } else {
        @layers_at(name, other) == (old self).layers_at(name, other)
      }
    }

    prove kilograms_left / (last + 1 - station) == deposit.share_at(pile, station)

    share = Amount.of(Tonnes.units(kilograms_left / (last + 1 - station)))
      else fail Refusal(:bad, "each station needs at least a kilogram")
    var stack = @stack(pile, station)
    stack.add_layer(Cell { lot, tonnes: share, grade })
    @stacks.put((pile, station), stack)
    kilograms_left -= share.units
  }
}
