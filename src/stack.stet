// The layers of ore at one station of a pile.
import server/store
import ./ore { Cell }
import ./refusal { Refusal }
import ./units { Tonnes }

pub const max_layers = 250

pub type Stack {
  pub readonly layers: List<Cell> = [],  // from the ground up
  pub readonly deposited: Tonnes = 0,
  pub readonly reclaimed: Tonnes = 0,
}
  claim @deposited.units == @layers.sum(cell => cell.tonnes.units) + @reclaimed.units

pub Stack is store.Row

pub fn Stack.new() -> Stack { Stack {} }

pub fn Stack.remaining(self) -> Tonnes {
  claim result.units == @layers.sum(cell => cell.tonnes.units)

  @deposited - @reclaimed
}

pub fn Stack.add_layer(edit self, cell: Cell) {
  claim succeeds == (old @layers.size < max_layers)
  claim if succeeds {
    @layers == old @layers + [cell] and @reclaimed == old @reclaimed
  }

  if @layers.size >= max_layers {
    fail Refusal(:full, "a station holds at most {max_layers} layers")
  }

  @layers.push(cell)
  @deposited += cell.tonnes
}
