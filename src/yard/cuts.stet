// Which stations a cut can reach, and digging there. stack.stet says what each layer gives.
part of yard

pub data Cut { method: Method, pile: Name, station: Station, tonnes: Amount }

pub spec fn Yard.has_ore_at(self, pile: Name, station: Int) -> Bool {
  @layers_at(pile, station).size > 0
}

// Whether a machine can drive up to the station from one end of the pile without meeting ore.
pub spec fn Yard.is_open_from_an_end(self, pile: Name, station: Int) -> Bool {
  (every other in 1..station { not @has_ore_at(pile, other) })
    or every other in station + 1..units.max_stations + 1 { not @has_ore_at(pile, other) }
}

pub fn Yard.can_reach(self, method: Method, pile: Name, station: Station) -> Bool {
  claim result == (method is :top or @is_open_from_an_end(pile, station))

  match method {
    :top => true
    :face => @is_clear(pile, 1, station) or @is_clear(pile, station + 1, units.max_stations + 1)
  }
}

// Whether there's no ore at the stations from `from` up to, but not including, `to`.
fn Yard.is_clear(self, pile: Name, from: Int, to: Int) -> Bool {
  claim result == every station in from..to { not @has_ore_at(pile, station) }

  for station in from..to {
    if @stacks.read((pile, station), stack => not stack.layers.is_empty()) == true { return false }
  }

  true
}

// Makes a cut, and returns its ore. A cut that's refused changes nothing.
pub fn Yard.dig(edit self, cut: Cut) -> List<Cell> {
  spec was = (old self).layers_at(cut.pile, cut.station)
  spec is_in_pile = (old @piles).row(cut.pile) is some(pile) and cut.station <= pile.length
  spec is_in_reach = cut.method is :top or (old self).is_open_from_an_end(cut.pile, cut.station)

  claim succeeds == (is_in_pile and is_in_reach and cut.tonnes.units <= kilograms_in(was))
  claim if fails { identical(self, old self) }

  // Each layer at the cut's station gives just its share, what's left lies in the same order, and
  // no other station changes.
  claim if succeeds { result == taken_from(was, cut.method, cut.tonnes.units) }
  claim if succeeds {
    @layers_at(cut.pile, cut.station) == left_of(was, cut.method, cut.tonnes.units)
  }

  claim if succeeds {
    @stacks.differs_only_at(old @stacks, (cut.pile, cut.station))
  }

  claim if succeeds { @has_moved(old self, 0, cut.tonnes.units) }

  // These follow from the above, and are steps in the proof that the ledger balances.
  claim if succeeds { kilograms_in(result) == cut.tonnes.units }
  claim if succeeds {
    every lot: LotId, grade: Grade? {
      kilograms_of_lot(result, lot, grade)
          + kilograms_of_lot(@layers_at(cut.pile, cut.station), lot, grade)
        == kilograms_of_lot(was, lot, grade)
    }
  }

  var stack = @stack(cut.pile, cut.station)
  if not @can_reach(cut.method, cut.pile, cut.station) {
    fail Refusal(:buried, "there is ore on both sides of station {cut.station}")
  }

  taken = stack.dig(cut.method, cut.tonnes)
  @stacks.put((cut.pile, cut.station), stack)
  taken
}
