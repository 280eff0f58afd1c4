// What each kind of correction does to a lot's layers.
part of yard

// ## Assays

// Whether this is `was` with a deposit's layers at a new grade, and no other change to its piles or
// its ore.
pub spec fn Yard.has_regraded(self, was: Yard, deposit: Deposit, grade: Grade) -> Bool {
  identical(@piles, was.piles) and every pile: Name, station: Int {
    layers = was.layers_at(pile, station)
    @layers_at(pile, station)
      == if deposit.covers(pile, station) { regraded(layers, deposit.lot, grade) } else { layers }
  }
}

// Gives a new grade to what's left of a deposit.
pub fn Yard.regrade(edit self, deposit: Deposit, grade: Grade) {
  claim @has_moved(old self, 0, 0) and @has_regraded(old self, deposit, grade)

  for station in deposit.first..deposit.last + 1 {
    invariant @has_moved(old self, 0, 0)
    invariant every pile: Name, other: Int {
      layers = (old self).layers_at(pile, other)
      is_done = deposit.covers(pile, other) and other < station
      @layers_at(pile, other) == if is_done { regraded(layers, deposit.lot, grade) } else { layers }
    }

    _ = @stacks.update((deposit.pile, station), stack => stack.regrade(deposit.lot, grade))
  }
}

// ## Withdrawals

// Whether this is `was` without a deposit's layers, and no other change to its piles or its ore.
pub spec fn Yard.has_lost(self, was: Yard, deposit: Deposit) -> Bool {
  identical(@piles, was.piles) and every pile: Name, station: Int {
    layers = was.layers_at(pile, station)
    @layers_at(pile, station)
      == if deposit.covers(pile, station) { without(layers, deposit.lot) } else { layers }
  }
}

// The kilograms by which a station is short of its share of a deposit.
pub spec fn Yard.shortfall(self, deposit: Deposit, station: Int) -> Int {
  deposit.share_at(deposit.pile, station)
    - kilograms_of_lot(@layers_at(deposit.pile, station), deposit.lot, none)
}

// Whether no station has more than its share of a deposit.
pub spec fn Yard.has_no_excess(self, deposit: Deposit) -> Bool {
  deposit.first <= deposit.last
    and every station in deposit.first..deposit.last + 1 { @shortfall(deposit, station) >= 0 }
}

pub spec fn Yard.has_all_of(self, deposit: Deposit) -> Bool {
  every station in deposit.first..deposit.last + 1 { @shortfall(deposit, station) == 0 }
}

// Takes back a deposit, which has to be all there. If this fails, discard the Yard.
pub fn Yard.withdraw(edit self, deposit: Deposit) {
  spec first = deposit.first
  spec last = deposit.last
  spec has_no_excess = (old self).has_no_excess(deposit)

  claim if succeeds {
    @has_moved(old self, -deposit.tonnes.units, 0) and @has_lost(old self, deposit)
  }

  claim if has_no_excess { succeeds == (old self).has_all_of(deposit) }

  spec even = deposit.tonnes.units / max(last - first + 1, 1)
  spec spare = deposit.tonnes.units % max(last - first + 1, 1)
  var missing: Tonnes = deposit.tonnes
  for station in deposit.first..deposit.last + 1 {
    invariant @has_moved(old self, missing.units - deposit.tonnes.units, 0)
    invariant every pile: Name, other: Int {
      layers = (old self).layers_at(pile, other)
      is_done = deposit.covers(pile, other) and other < station
      @layers_at(pile, other) == if is_done { without(layers, deposit.lot) } else { layers }
    }

    // What's missing is at least the shares that are still to come, and just that if none was
    // short.
    invariant if has_no_excess {
      to_come = (last + 1 - station) * even + min(spare, last + 1 - station)
      missing.units >= to_come
        and (missing.units == to_come)
          == every done in first..station { (old self).shortfall(deposit, done) == 0 }
    }

    _ = @stacks.update((deposit.pile, station), stack => { missing -= stack.withdraw(deposit.lot) })
  }

  // Only a commit takes part of a lot out of the yard.
  if missing != 0 {
    fail Refusal(:shipped, "{missing} tonnes of it have been shipped")
  }
}

// ## Replacements

// Whether `now` is `was` with a deposit's share just where a lot lay, and none of that lot left.
spec fn Deposit.is_laid_instead(
  self,
  old_lot: LotId,
  was: [Cell],
  now: [Cell],
  station: Int,
) -> Bool {
  was.find_where(cell => cell.lot == old_lot) is some(height)
    and now.get(height) is some(layer)
    and now == was[..height] + [layer] + without(was[height..], old_lot)
    and layer.lot == @lot
    and layer.grade == @grade
    and layer.tonnes.units == @share_at(@pile, station)
}

// Whether this is `was` with a deposit in a lot's place, and no other change to its piles or its
// ore.
pub spec fn Yard.has_swapped_layers(self, was: Yard, old_lot: LotId, deposit: Deposit) -> Bool {
  identical(@piles, was.piles) and every pile: Name, station: Int {
    (before, now) = (was.layers_at(pile, station), @layers_at(pile, station))
    if deposit.covers(pile, station) {
      deposit.is_laid_instead(old_lot, before, now, station)
    } else {
      now == before
    }
  }
}

// Takes back a deposit, and lays another on the same stations, with each layer where the old one
// lay. If this fails, discard the Yard.
pub fn Yard.replace(edit self, old_deposit: Deposit, deposit: Deposit) {
  require deposit.pile == old_deposit.pile
  require deposit.first == old_deposit.first, deposit.last == old_deposit.last

  claim if succeeds {
    @has_moved(old self, deposit.tonnes.units - old_deposit.tonnes.units, 0)
  }

  claim if succeeds { @has_swapped_layers(old self, old_deposit.lot, deposit) }

  // All of the old lot was there to be taken back.
  claim if succeeds and (old self).has_no_excess(old_deposit) { (old self).has_all_of(old_deposit) }

  // This is a step in the proof that the ledger balances. Each station's ore weighs what it would
  // after a withdrawal and a deposit.
  claim if succeeds {
    every pile: Name, station: Int, lot: LotId, grade: Grade? {
      was = (old self).layers_at(pile, station)
      is_gone = lot == old_deposit.lot and old_deposit.covers(pile, station)
      is_new = lot == deposit.lot and (grade is none or grade == deposit.grade)
      kilograms_of_lot(@layers_at(pile, station), lot, grade)
        == (if is_gone { 0 } else { kilograms_of_lot(was, lot, grade) })
          + if is_new { deposit.share_at(pile, station) } else { 0 }
    }
  }

  // Going through `withdraw` and `deposit` gives a replacement their shares and their refusals, and
  // makes room even at a full station. But `deposit` only lays ore on top, so each new layer is
  // then sunk to the height that the old one had.
  before = copy self
  @withdraw(old_deposit)
  @deposit(deposit)
  spec on_top = self
  for station in deposit.first..deposit.last + 1 {
    invariant @has_moved(old self, deposit.tonnes.units - old_deposit.tonnes.units, 0)
    invariant every pile: Name, other: Int {
      (was, now) = (before.layers_at(pile, other), @layers_at(pile, other))
      if deposit.covers(pile, other) and other < station {
        deposit.is_laid_instead(old_deposit.lot, was, now, other)
      } else {
        now == on_top.layers_at(pile, other)
      }
    }

    invariant every pile: Name, other: Int, lot: LotId, grade: Grade? {
      kilograms_of_lot(@layers_at(pile, other), lot, grade)
        == kilograms_of_lot(on_top.layers_at(pile, other), lot, grade)
    }

    layers = before.stack(deposit.pile, station).layers
    height = layers.find_where(cell => cell.lot == old_deposit.lot) else panic("it was all there")
    _ = @stacks.update((deposit.pile, station), stack => stack.sink_top_layer(height))
  }
}
