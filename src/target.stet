// What a customer ordered, and how a blend measures up to it.
import ./ore { Analyte, Blend }
import ./units { Amount, Percent }

pub data TonnageLimits { low: Amount, aim: Amount, high: Amount } where low <= aim <= high

pub data GradeLimits { analyte: Analyte, low: Percent, aim: Percent, high: Percent }
  where leaves_room(low, aim, high)

// A miss is measured against the room on its side of the aim. No grade is under an aim of zero.
pub fn leaves_room(low: Percent, aim: Percent, high: Percent) -> Bool {
  (low < aim or (low == 0 and aim == 0)) and aim < high
}

// An analyte that isn't in `grades` has no limits.
pub data Target { tonnes: TonnageLimits, grades: List<GradeLimits> }

pub type Side = low | high
pub type Breach = tonnes(Side) | grade(Analyte, Side)

pub spec fn GradeLimits.allow(self, blend: Blend) -> Bool {
  @low.units * blend.tonnes.units <= blend.content(@analyte) <= @high.units * blend.tonnes.units
}

pub spec fn Target.is_met_by(self, blend: Blend) -> Bool {
  @tonnes.low <= blend.tonnes <= @tonnes.high and every limits in @grades { limits.allow(blend) }
}

// Whether a blend is beyond the very limit that a breach names.
pub spec fn Target.is_breached_by(self, blend: Blend, breach: Breach) -> Bool {
  match breach {
    :tonnes(:low) => blend.tonnes < @tonnes.low
    :tonnes(:high) => blend.tonnes > @tonnes.high
    :grade(analyte, side) => any limits in @grades {
      limits.analyte == analyte and match side {
        :low => blend.content(analyte) < limits.low.units * blend.tonnes.units
        :high => blend.content(analyte) > limits.high.units * blend.tonnes.units
      }
    }
  }
}

// Returns the limits that a blend is outside. A blend that's exactly on a limit is inside it.
pub fn Target.breaches(self, blend: Blend) -> List<Breach> {
  claim result.is_empty() == @is_met_by(blend)
  claim every breach: Breach { result.has(breach) == @is_breached_by(blend, breach) }

  var found = List<Breach>()
  if blend.tonnes < @tonnes.low { found.push(:tonnes(:low)) }
  if blend.tonnes > @tonnes.high { found.push(:tonnes(:high)) }
  for limits in @grades {
    content = blend.content(limits.analyte)
    if content < limits.low.units * blend.tonnes.units { found.push(:grade(limits.analyte, :low)) }
    if content > limits.high.units * blend.tonnes.units {
      found.push(:grade(limits.analyte, :high))
    }
  }

  found
}

// How far a grade is from its aim, as a percentage of the room that the limit on that side allows.
// A small cut barely moves a large blend, so this has all the places that a sum of four can hold.
pub type Miss = Decimal(11)

// The units in a miss of 100.
const parts_to_limit = 10_000_000_000_000

spec fn GradeLimits.is_within(self, blend: Blend, parts: Int) -> Bool {
  over = (blend.content(@analyte) - @aim.units * blend.tonnes.units) * parts_to_limit
  over <= parts * ((@high.units - @aim.units) * blend.tonnes.units)
    and -over <= parts * ((@aim.units - @low.units) * blend.tonnes.units)
}

// Whether no grade of the exact blend is more than these many parts of the way to its limit.
pub spec fn Target.is_within(self, blend: Blend, parts: Int) -> Bool {
  opaque
  every limits in @grades { limits.is_within(blend, parts) }
}

pub fn GradeLimits.miss(self, blend: Blend) -> Miss {
  require blend.tonnes > 0

  // It's rounded up, so that it's zero only on the aim, and over 100 exactly when out of limits.
  claim result >= 0
    and (result == 0) == (blend.content(@analyte) == @aim.units * blend.tonnes.units)
  claim (result <= 100) == @allow(blend)
  claim every parts: Int {
    if parts >= 0 { (result.units <= parts) == @is_within(blend, parts) }
  }

  gap = blend.content(@analyte) - @aim.units * blend.tonnes.units
  room_above = (@high.units - @aim.units) * blend.tonnes.units
  room_below = (@aim.units - @low.units) * blend.tonnes.units
  Miss.units(if gap >= 0 { parts_of(room_above, gap) } else { parts_of(room_below, -gap) })
}

// How many parts of its room a gap takes, rounded up.
fn parts_of(room: Int, gap: Int) -> Int {
  require room >= 0, gap >= 0
  claim result >= 0 and (result == 0) == (gap == 0)
  claim (result <= parts_to_limit) == (gap <= room)
  claim every parts: Int { (result <= parts) == (gap * parts_to_limit <= parts * room) }

  gap.mul_div(parts_to_limit, room, :ceiling)
    else panic("a grade is from 0 to 100 percent, and its limits leave room")
}

// The largest of a blend's misses, and their sum.
pub data Distance { worst: Miss = 0, total: Miss = 0 }

pub fn Target.distance(self, blend: Blend) -> Distance {
  require blend.tonnes > 0

  // So a blend whose grades are all in limits is always closer than one whose grades aren't.
  claim (result.worst <= 100) == every limits in @grades { limits.allow(blend) }

  // The worst miss is that of the exact blend, rounded up.
  claim result.worst >= 0
  claim every parts: Int {
    if parts >= 0 { (result.worst.units <= parts) == @is_within(blend, parts) }
  }

  var distance = Distance {}
  for limits in @grades {
    miss = limits.miss(blend)
    distance = Distance { worst: max(distance.worst, miss), total: distance.total + miss }
  }

  distance
}

type ShownMiss = Decimal(2)

// This rounds up too, so what's shown is still zero only on the aim, and over 100 when out of
// limits.
pub fn describe_miss(miss: Miss) -> Text {
  shown = ShownMiss.from_decimal(miss, :ceiling) else panic("it fits in fewer places")
  "{shown}"
}

pub fn describe_breaches(breaches: [Breach]) -> Text {
  if breaches.is_empty() { return "none" }
  names = breaches.map(breach => match breach {
    :tonnes(side) => "tonnes-{side.name}"
    :grade(analyte, side) => "{analyte.name}-{side.name}"
  })

  names.join(",")
}

pub fn describe_blend(blend: Blend, order: Target) -> Text {
  "{blend.describe()} breaches={describe_breaches(order.breaches(blend))}"
}

pub fn Target.describe(self) -> Text {
  var text = "tonnes={@tonnes.low}/{@tonnes.aim}/{@tonnes.high}"
  for limits in @grades {
    text.add(" {limits.analyte.name}={limits.low}/{limits.aim}/{limits.high}")
  }

  text
}
