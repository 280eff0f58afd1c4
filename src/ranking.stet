// Finds the cuts that could come next, and ranks them by how close they bring a blend to its
// target.
import ./ore { Blend }
import ./stack { Method }
import ./target { Distance, Target }
import ./units { Amount }
import ./yard { Cut, Yard }

// A cut, with the whole shipment's blend once it's made.
pub data Candidate { cut: Cut, blend: Blend, distance: Distance }

// Returns every reachable cut, best first. Each takes `bite`, or less if that would pass the
// tonnage that's aimed for, or if its station holds less. Of two that are equally close the larger
// is better, and any tie after that goes by pile, station and method.
pub fn rank(yard: Yard, order: Target, so_far: Blend, bite: Amount) -> List<Candidate> {
  wanted = min(bite, order.tonnes.aim - so_far.tonnes)
  var candidates = List<Candidate>()
  for row in yard.stacks.all() {
    (pile, station) = row.key()
    stack = row.value()
    tonnes = Amount.of(min(wanted, stack.remaining())) else continue
    for method in Method.all {
      if not yard.can_reach(method, pile, station) { continue }
      var scratch = copy stack

      // allow(lost-edit): the cut is only being weighed up
      blend = so_far.plus(scratch.dig(method, tonnes))
      cut = Cut { method, pile, station, tonnes }
      candidates.push(Candidate { cut, blend, distance: order.distance(blend) })
    }
  }

  candidates.sort_by(each => (each.distance.worst, each.distance.total, -each.cut.tonnes))
  candidates
}
