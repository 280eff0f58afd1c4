// Finds the cuts that could come next, and ranks them by how close they bring a blend to its
// target.
import ./ore { Blend, is_blend_of, kilograms_in }
import ./stack { Method, taken_from }
import ./target { Distance, Target }
import ./units { Amount, Name, Station }
import ./yard { Cut, Yard }

// A cut, with the whole shipment's blend once it's made.
pub data Candidate { cut: Cut, blend: Blend, distance: Distance }

// The kilograms to offer from a station, which isn't above 0 if there's no cut to offer.
spec fn offer(yard: Yard, method: Method, pile: Name, station: Int, wanted: Int) -> Int {
  if method is :face and not yard.is_open_from_an_end(pile, station) { return 0 }
  min(wanted, kilograms_in(yard.layers_at(pile, station)))
}

spec fn has_cut(candidates: [Candidate], method: Method, pile: Name, station: Int) -> Bool {
  any each in candidates {
    each.cut.method == method and each.cut.pile == pile and each.cut.station == station
  }
}

// Whether its cut is the one to offer, and its blend is the one that making that cut would give.
spec fn Candidate.is_fair(self, yard: Yard, so_far: Blend, wanted: Int) -> Bool {
  cells = taken_from(yard.layers_at(@cut.pile, @cut.station), @cut.method, @cut.tonnes.units)
  @cut.tonnes.units == offer(yard, @cut.method, @cut.pile, @cut.station, wanted)
    and kilograms_in(cells) == @cut.tonnes.units
    and is_blend_of(@blend, so_far, cells)
}

// Whether its worst miss says just how near its blend is to the aim.
spec fn Candidate.is_measured(self, order: Target) -> Bool {
  every parts: Int {
    if parts >= 0 {
      (@distance.worst.units <= parts) == order.is_within(@blend, parts)
    }
  }
}

// Returns every reachable cut, best first. Each takes `bite`, or less if that would pass the
// tonnage that's aimed for, or if its station holds less. Of two that are equally close the larger
// is better, and any tie after that goes by pile, station and method.
pub fn rank(yard: Yard, order: Target, so_far: Blend, bite: Amount) -> List<Candidate> {
  spec most = min(bite.units, order.tonnes.aim.units - so_far.tonnes.units)

  claim never fails

  // Each cut is in reach, and is judged by the blend that it would really give.
  claim if succeeds {
    every each in result { each.is_fair(yard, so_far, most) }
  }

  claim if succeeds {
    every each in result { each.distance == order.distance(each.blend) }
  }

  // None is left out.
  claim if succeeds {
    every method: Method, pile: Name, station: Station {
      if offer(yard, method, pile, station, most) > 0 { has_cut(result, method, pile, station) }
    }
  }

  // None comes before one that's closer.
  claim if succeeds {
    every later in 0..result.size {
      every earlier in 0..later {
        result[earlier].distance.worst <= result[later].distance.worst
      }
    }
  }

  // However near to the aim a cut brings the real blend, so does each cut that's ranked before it.
  claim if succeeds {
    every later in 0..result.size {
      every earlier in 0..later {
        every parts: Int {
          if parts >= 0 and order.is_within(result[later].blend, parts) {
            order.is_within(result[earlier].blend, parts)
          }
        }
      }
    }
  }

  wanted = min(bite, order.tonnes.aim - so_far.tonnes)
  var candidates = List<Candidate>()
  for row in yard.stacks.all() {
    invariant every each in candidates { each.is_fair(yard, so_far, most) }
    invariant every each in candidates { each.is_measured(order) }
    invariant every way: Method, name: Name, place: Station {
      if offer(yard, way, name, place, most) > 0 {
        _rest.rows_left().has((name, place)) or has_cut(candidates, way, name, place)
      }
    }

    (pile, station) = row.key()
    stack = row.value()
    tonnes = Amount.of(min(wanted, stack.remaining())) else continue
    for method in Method.all {
      if not yard.can_reach(method, pile, station) { continue }
      var scratch = copy stack

      // allow(lost-edit): the cut is only being weighed up
      blend = so_far.plus(scratch.dig(method, tonnes))
      cut = Cut { method, pile, station, tonnes }
      candidates.push(Candidate { cut, blend, distance: order.distance(blend) })
    }
  }

  candidates.sort_by(each => (each.distance.worst, each.distance.total, -each.cut.tonnes))
  candidates
}
