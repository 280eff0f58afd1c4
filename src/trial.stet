// A sequence of cuts that a controller is trying for a shipment. A trial reserves nothing. Its cuts
// are made again on a copy of the yard whenever it's used, so it notices other controllers'
// changes.
import ./ledger { claimed_by, lying, Origin }
import ./ore { Blend, Cell, is_blend_of, kilograms_in }
import ./refusal { Refusal }
import ./sequence { can_be_dug, can_follow, cells_of, cut_holds, is_left_by }
import ./units { Amount, LotId, Name }
import ./yard { Cut, Yard }

pub const max_cuts = 1_000
const max_savepoints = 1_000

// A cut, and the ore that it took when it was tried.
pub data Step { cut: Cut, cells: List<Cell> }

pub type Trial {
  pub readonly shipment: Name,
  pub readonly steps: List<Step> = [],
  savepoints: Map<Name, Size> = Map(),  // how many steps there were when each was set
}
  claim every _, count in @savepoints { count <= @steps.size }

pub fn Trial.new(shipment: Name) -> Trial { Trial { shipment } }

pub fn blend_of(steps: [Step]) -> Blend {
  claim is_blend_of(result, Blend {}, cells_of(steps))

  var blend = Blend {}
  for step in steps { blend = blend.plus(step.cells) }
  blend
}

// Makes the cuts again, and fails unless each takes exactly what it did when it was tried. Discard
// the Yard if it fails.
pub fn replay(edit yard: Yard, steps: [Step]) {
  claim if succeeds { yard.has_moved(old yard, 0, kilograms_in(cells_of(steps))) }

  // No cut is out of reach when its turn comes, and the yard gives up just the cells that were
  // tried.
  claim succeeds == can_be_dug(old yard, steps)
  claim if succeeds { is_left_by(yard, old yard, steps) }

  // This is a step in the proof that the ledger balances.
  claim if succeeds {
    every origin: Origin {
      lying(yard, origin) + steps.sum(step => claimed_by(step, origin)) == lying(old yard, origin)
    }
  }

  for at, step in steps {
    invariant every origin: Origin {
      lying(yard, origin) + steps[..at].sum(each => claimed_by(each, origin))
        == lying(old yard, origin)
    }

    invariant can_be_dug(old yard, steps[..at])
    invariant is_left_by(yard, old yard, steps[..at])
    invariant yard.has_moved(old yard, 0, kilograms_in(cells_of(steps[..at])))

    cells = yard.dig(step.cut) catch refused {
      fail Refusal(:stale, "cut {at + 1} can no longer be made: {refused.explanation}")
    }

    if cells != step.cells {
      fail Refusal(:stale, "cut {at + 1} would now take different ore")
    }
  }
}

// Returns the yard as this trial would leave it.
pub fn Trial.preview(self, yard: Yard) -> Yard {
  claim succeeds == can_be_dug(yard, @steps)
  claim if succeeds { is_left_by(result, yard, @steps) }

  var draft = copy yard
  replay(edit draft, @steps)
  draft
}

pub fn Trial.check_room(self) {
  if @steps.size >= max_cuts { fail Refusal(:full, "a trial has at most {max_cuts} cuts") }
}

pub fn Trial.try_cut(edit self, yard: Yard, cut: Cut) {
  claim succeeds
    == (old @steps.size < max_cuts
      and can_be_dug(yard, old @steps)
      and can_follow(yard, old @steps, cut))
  claim if succeeds {
    @steps.last() is some(step)
      and @steps == old @steps + [step]
      and step.cut == cut
      and can_be_dug(yard, @steps)
  }

  claim if fails { identical(self, old self) }

  @check_room()
  var draft = @preview(yard)

  // allow(lost-edit): the cut is only being tried
  @steps.push(Step { cut, cells: draft.dig(cut) })
}

// ## Going back

// A name that's already in use is moved here.
pub fn Trial.set_savepoint(edit self, name: Name) {
  claim if succeeds { @savepoints.get(name) == @steps.size }
  claim @steps == old @steps

  if @savepoints.size >= max_savepoints and not @savepoints.has(name) {
    fail Refusal(:full, "a trial has at most {max_savepoints} savepoints")
  }

  @savepoints[name] = @steps.size
}

// The savepoint stays, so that it can be returned to again.
pub fn Trial.roll_back(edit self, name: Name) {
  claim succeeds == (old @savepoints).has(name)
  claim if (old @savepoints).get(name) is some(count) { @steps == (old @steps)[..count] }

  @keep_first(@savepoints.get(name) else fail Refusal(:missing, "there is no savepoint {name}"))
}

pub fn Trial.undo(edit self) {
  claim succeeds == (old @steps.size > 0)
  claim if succeeds { @steps == (old @steps)[..old @steps.size - 1] }

  if @steps.is_empty() { fail Refusal(:missing, "there is no cut to undo") }
  @keep_first(@steps.size - 1)
}

// Takes out one cut, counting from 1. The others keep their ore, so this is refused if one that
// holds would stop holding, whether or not the trial is stale.
pub fn Trial.drop_cut(edit self, yard: Yard, number: Size) {
  claim succeeds == sequence.can_drop(yard, old @steps, number)
  claim if succeeds { @steps == sequence.without_cut(old @steps, number) }
  claim if fails { identical(self, old self) }

  if not 1 <= number <= @steps.size {
    fail Refusal(:missing, "the trial has {@steps.size.with_noun("cut", "cuts")}")
  }

  rest = @steps[..number - 1] + @steps[number..]
  (holds_now, would_hold) = (which_cuts_hold(yard, @steps), which_cuts_hold(yard, rest))
  for at in number..@steps.size {
    if holds_now[at] and not would_hold[at - 1] {
      fail Refusal(:buried, "cut {at + 1} can't take the same ore without cut {number}")
    }
  }

  @forget_savepoints_after(number - 1)
  @steps = rest
}

// Makes the cuts in order, passing over any that can't be made. A cut holds if it takes the same
// tonnes of the same lots as when it was tried, whatever their grades.
fn which_cuts_hold(yard: Yard, steps: [Step]) -> List<Bool> {
  claim result.size == steps.size
  claim every at in 0..steps.size { result[at] == cut_holds(yard, steps, at) }

  var draft = copy yard, found = List<Bool>()
  for at, step in steps {
    invariant is_left_by(draft, yard, sequence.those_made(yard, steps[..at]))
    invariant found.size == at
      and every done in 0..at { found[done] == cut_holds(yard, steps, done) }

    // allow(lost-edit): the cuts are only being tried
    cells = draft.dig(step.cut) catch _ {
      found.push(false)
      continue
    }

    found.push(lots_and_tonnes(cells) == lots_and_tonnes(step.cells))
  }

  found
}

fn lots_and_tonnes(cells: [Cell]) -> List<(LotId, Amount)> {
  cells.map(cell => (cell.lot, cell.tonnes))
}

// Tries the cuts afresh on the yard as it now is. The first that can't be made is dropped, with all
// that follow it. Returns how many were dropped.
pub fn Trial.refresh(edit self, yard: Yard) -> Size {
  claim can_be_dug(yard, @steps) and @steps.size + result == old @steps.size
  claim every at in 0..@steps.size { @steps[at].cut == (old @steps)[at].cut }
  claim if result > 0 { not can_follow(yard, @steps, (old @steps)[@steps.size].cut) }

  var draft = copy yard
  tried = @steps.size
  for at in 0..tried {
    invariant can_be_dug(yard, @steps[..at]) and is_left_by(draft, yard, @steps[..at])

    // allow(lost-edit): the cuts are only being tried
    @steps[at].cells = draft.dig(@steps[at].cut) catch _ {
      @keep_first(at)
      return tried - at
    }
  }

  0
}

fn Trial.keep_first(edit self, count: Size) {
  require count <= @steps.size

  @forget_savepoints_after(count)
  @steps.truncate(count)
}

// A savepoint goes when one of the cuts before it does. This keeps those that need only the first
// `count` cuts.
fn Trial.forget_savepoints_after(edit self, count: Size) {
  @savepoints.retain((_, saved) => saved <= count)
}
