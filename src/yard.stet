// The stockpiles as they stand.
import server/store
import ./refusal { Refusal }
import ./units { Name, Station }

pub const max_piles = 100

pub data Pile { length: Station }

pub type Yard { pub readonly piles: store.Table<Name, Pile> = store.Table() }

pub Yard is store.Tables

pub fn Yard.new() -> Yard { Yard {} }

pub fn Yard.add_pile(edit self, name: Name, length: Station) {
  if @piles.has(name) { fail Refusal(:exists, "there is already a pile {name}") }
  if @piles.size() >= max_piles { fail Refusal(:full, "the yard has {max_piles} piles") }
  @piles.insert(name, Pile { length })
}
