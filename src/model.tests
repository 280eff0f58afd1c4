// Compares the server with a plain model, in which a station is a list of single kilograms, while
// two controllers work on two small piles. The model calls nothing of the server's.
import ./site { Site }

type Pile = north | south
type Place = Int where 1 <= it <= 3
type Kilograms = Int where 1 <= it <= 6
type Iron = Int where 59 <= it <= 65
type Level = Int where 0 <= it <= 3
type LotNumber = Int where 0 <= it <= 16
type AssayNumber = Int where 1 <= it <= 3
type CutNumber = Int where 0 <= it <= 4
type Who = ann | bo
type Mark = one | two

data Assay { iron: Iron, silica: Level, alumina: Level, phosphorus: Level }
data Dig { is_face: Bool, pile: Pile, station: Place, kilograms: Kilograms }

type Action =
  | deposit(pile: Pile, station: Place, kilograms: Kilograms, assay: Assay)
  | spread(pile: Pile, first: Place, last: Place, kilograms: Kilograms, assay: Assay)
  | assay(lot: LotNumber, number: AssayNumber, assay: Assay)
  | withdraw(lot: LotNumber)
  | replace(lot: LotNumber, kilograms: Kilograms)
  | cut(Dig)
  | follow_ranking(bite: Kilograms)
  | savepoint(Mark)
  | roll_back(Mark)
  | undo
  | drop(CutNumber)
  | refresh
  | commit(has_exception: Bool)

// A grade has each of `analytes`, in thousandths of a percent.
data Grain { lot: Int, grade: [Int; 4] }
type Piles = List<List<List<Grain>>>
data Plan { shipment: Text, digs: List<(Dig, List<Grain>)> = [], marks: Map<Text, Int> = Map() }
data Lot { grades: List<[Int; 4]>, is_withdrawn: Bool = false }
data Sailed { shipment: Text, grains: List<Grain> }

data Model {
  piles: Piles,
  deposited: [Int; 2] = [0, 0],
  shipped: [Int; 2] = [0, 0],
  lots: Map<Int, Lot> = Map(),
  sailed: List<Sailed> = [],
}

const analytes: [Str] = ["fe", "sio2", "al2o3", "p"]

fn Assay.grade(self) -> [Int; 4] {
  [@iron * 1_000, (1 + 2 * @silica) * 1_000, @alumina * 700, @phosphorus * 40]
}

// Every shipment has these limits, and none on alumina.
const limits = "tonnes=0.003/0.008/0.009 fe=61/62/64 sio2=2/3/6 p=0/0/0.1"

data Band { analyte: Size, low: Int, aim: Int, high: Int }

const bands: [Band] = [
  Band { analyte: 0, low: 61_000, aim: 62_000, high: 64_000 },
  Band { analyte: 1, low: 2_000, aim: 3_000, high: 6_000 },
  Band { analyte: 3, low: 0, aim: 0, high: 100 },
]

fn breaches(grains: [Grain]) -> List<Text> {
  var found = List<Text>()
  if grains.size < 3 { found.push("tonnes-low") }
  if grains.size > 9 { found.push("tonnes-high") }
  for band in bands {
    name = analytes[band.analyte]
    if grains.sum(grain => grain.grade[band.analyte] - band.low) < 0 { found.push("{name}-low") }
    if grains.sum(grain => grain.grade[band.analyte] - band.high) > 0 { found.push("{name}-high") }
  }

  found
}

// As a percentage with eleven decimals.
fn miss(grains: [Grain], band: Band) -> Int {
  over = grains.sum(grain => grain.grade[band.analyte] - band.aim)
  limit = if over < 0 { band.low } else { band.high }
  (over.abs() * 10_000_000_000_000).ceil_div((limit - band.aim).abs() * grains.size)
}

fn thousandths(count: Int) -> Text { "{count / 1_000}.{(count % 1_000).zero_pad(3)}" }

// A grade is shown to four decimals, and a half goes to the even one.
fn describe(grains: [Grain]) -> Text {
  var text = "tonnes={thousandths(grains.size)}"
  if grains.is_empty() { return text }
  for at, name in analytes {
    sum = grains.sum(grain => 10 * grain.grade[at])
    var mean = sum / grains.size
    if 2 * (sum % grains.size) + mean % 2 > grains.size { mean += 1 }
    text.add(" {name}={mean / 10_000}.{(mean % 10_000).zero_pad(4)}")
  }

  text
}

fn judge(grains: [Grain]) -> Text {
  found = breaches(grains)
  "{describe(grains)} breaches={if found.is_empty() { "none" } else { found.join(",") }}"
}

fn describe_layers(grains: [Grain]) -> List<Text> {
  var lines = List<Text>()
  for layer in grains.chunks_by(grain => grain.lot) {
    lines.push("lot={layer[0].lot} {describe(layer)}")
  }

  lines.reversed()
}

fn Dig.place(self) -> Text {
  "{if @is_face { "face" } else { "top" }} {@pile.name} {@station}"
}

fn Dig.words(self) -> Text { "{@place()} {thousandths(@kilograms)}" }

fn Plan.grains(self) -> List<Grain> { @digs.flat_map(((_, grains)) => grains) }

fn Plan.keep(edit self, count: Int) {
  @digs.truncate(count)
  @marks.retain((_, mark) => mark <= count)
}

data Refused { code: Text }

// A face cut takes kilograms that are evenly spaced up the face.
fn dig(edit piles: Piles, cut: Dig) -> List<Grain> {
  edit pile = piles[Int(cut.pile)]
  at = cut.station - 1
  has_ore_before = pile[..at].any(station => station.size > 0)
  has_ore_after = pile[at + 1..].any(station => station.size > 0)
  if cut.is_face and has_ore_before and has_ore_after { fail Refused { code: "buried" } }
  height = pile[at].size
  if cut.kilograms > height { fail Refused { code: "short" } }
  if not cut.is_face { return pile[at].split_off(height - cut.kilograms) }

  var taken = List<Grain>(), left = List<Grain>()
  for i, grain in pile[at] {
    if (i + 1) * cut.kilograms >= (taken.size + 1) * height {
      taken.push(grain)
    } else {
      left.push(grain)
    }
  }

  pile[at] = left
  taken
}

fn Model.after(self, plan: Plan) -> Piles {
  var piles = copy @piles
  for (cut, grains) in plan.digs {
    now = dig(edit piles, cut) catch _ { fail Refused { code: "stale" } }
    if now != grains { fail Refused { code: "stale" } }
  }

  piles
}

// The numbers of the cuts that still get the same lots' kilograms, when any cut that can't be made
// is passed over, and so is cut `skipped`.
fn Model.holding(self, plan: Plan, skipped: Int?) -> List<Int> {
  var piles = copy @piles, found = List<Int>()
  for at, (cut, grains) in plan.digs {
    if skipped == at + 1 { continue }
    now = dig(edit piles, cut) catch _ { continue }
    if now.map(grain => grain.lot) == grains.map(grain => grain.lot) { found.push(at + 1) }
  }

  found
}

fn Model.would_take(self, plan: Plan, cut: Dig) -> List<Grain> {
  var piles = @after(plan)

  // allow(lost-edit): the cut is only being tried
  dig(edit piles, cut)
}

data Offer { cut: Dig, blend: List<Grain>, worst: Int, total: Int }

fn Model.ranking(self, plan: Plan, bite: Kilograms) -> List<Offer> {
  piles = @after(plan)
  var found = List<Offer>()
  for pile in Pile.all {
    for at, station in piles[Int(pile)] {
      kilograms = min(min(bite, station.size), 8 - plan.grains().size)
      if kilograms <= 0 { continue }
      for is_face in [false, true] {
        cut = Dig { is_face, pile, station: at + 1, kilograms }
        blend = plan.grains() + (@would_take(plan, cut) catch _ { continue })
        misses = bands.map(band => miss(blend, band))
        found.push(Offer { cut, blend, worst: misses.max() else never, total: misses.sum() })
      }
    }
  }

  // The sort is stable, so ties stay in the order of pile, station, and top before face.
  found.sorted_by(offer => (offer.worst, offer.total, -offer.cut.kilograms))
}

// The kilograms are dealt out one at a time, from the last station back to the first.
fn Model.lay(edit self, pile: Pile, first: Place, last: Place, kilograms: Int, grain: Grain) {
  if first > last or kilograms <= last - first { fail Refused { code: "bad" } }
  for dealt in 0..kilograms {
    @piles[Int(pile)][last - 1 - dealt % (last - first + 1)].push(grain)
  }

  @deposited[Int(pile)] += kilograms
  @lots[grain.lot] = Lot { grades: [grain.grade] }
}

fn Model.lot_to_correct(self, lot: Int) -> Lot {
  record = @lots.get(lot) else fail Refused { code: "missing" }
  if record.is_withdrawn { fail Refused { code: "withdrawn" } }
  record
}

fn Model.assay(edit self, lot: Int, number: Int, grade: [Int; 4]) {
  grades = @lot_to_correct(lot).grades
  if number < grades.size {
    fail Refused { code: if grades[number] == grade { "exists" } else { "conflict" } }
  }

  if number > grades.size { fail Refused { code: "missing" } }
  @lots[lot] = Lot { grades: grades + [grade] }
  @piles = @piles.map(pile => pile.map(station => @at_current_grades(station)))
}

fn Model.at_current_grades(self, grains: [Grain]) -> List<Grain> {
  grains.map(grain => {
    Grain { ..grain, grade: @lots.get(grain.lot)?.grades.last() else panic("it was laid") }
  })
}

fn Model.withdraw(edit self, lot: Int) {
  record = @lot_to_correct(lot)
  if @sailed.any(ship => ship.grains.any(grain => grain.lot == lot)) {
    fail Refused { code: "shipped" }
  }

  @lots[lot] = Lot { ..record, is_withdrawn: true }
  for at in 0..2 {
    @deposited[at] -= @piles[at].sum(station => station.count(grain => grain.lot == lot))
    for edit station in @piles[at] { station.retain(grain => grain.lot != lot) }
  }
}

// The new lot's kilograms are dealt out as a deposit's are, but go in where the old lot's began.
fn Model.replace(edit self, old_lot: Int, lot: Int, kilograms: Int) {
  grade = @lot_to_correct(old_lot).grades.last() else panic("it was laid")
  var places = List<(Int, Int, Int)>()
  for pile, stations in @piles {
    for station, grains in reverse stations {
      if grains.find_where(grain => grain.lot == old_lot) is some(height) {
        places.push((pile, station, height))
      }
    }
  }

  var mended = copy self
  mended.withdraw(old_lot)
  if kilograms < places.size { fail Refused { code: "bad" } }
  for dealt in 0..kilograms {
    (pile, station, height) = places[dealt % places.size]
    mended.piles[pile][station].insert(height, Grain { lot, grade })
    mended.deposited[pile] += 1
  }

  mended.lots[lot] = Lot { grades: [grade] }
  self = mended
}

// Takes an action in the model, and fails if the server should refuse it.
fn Model.act(edit self, edit plan: Plan, action: Action, lot: Int) {
  match action {
    :deposit(pile, station, kilograms, assay) =>
      @lay(pile, station, station, kilograms, Grain { lot, grade: assay.grade() })
    :spread(pile, first, last, kilograms, assay) =>
      @lay(pile, first, last, kilograms, Grain { lot, grade: assay.grade() })
    :assay(id, number, assay) => @assay(id, number, assay.grade())
    :withdraw(id) => @withdraw(id)
    :replace(id, kilograms) => @replace(id, lot, kilograms)
    :cut(cut) => plan.digs.push((cut, @would_take(plan, cut)))
    :follow_ranking(_) => _ = @after(plan)
    :savepoint(mark) => plan.marks[mark.name] = plan.digs.size
    :roll_back(mark) => plan.keep(plan.marks.get(mark.name) else fail Refused { code: "missing" })
    :undo => {
      if plan.digs.is_empty() { fail Refused { code: "missing" } }
      plan.keep(plan.digs.size - 1)
    }
    :drop(number) => {
      if number == 0 or number > plan.digs.size { fail Refused { code: "missing" } }
      still = @holding(plan, number)
      for cut in @holding(plan, none) {
        if cut != number and not still.has(cut) { fail Refused { code: "buried cut {cut}" } }
      }

      _ = plan.digs.remove(number - 1)
      plan.marks.retain((_, mark) => mark < number)
    }
    :refresh => {
      var fresh = Plan { ..plan, digs: [] }
      for (cut, _) in plan.digs {
        fresh.digs.push((cut, @would_take(fresh, cut) catch _ { break }))
      }

      fresh.keep(fresh.digs.size)
      plan = fresh
    }
    :commit(has_exception) => {
      piles = @after(plan)
      grains = plan.grains()
      if grains.is_empty() { fail Refused { code: "empty" } }
      if breaches(grains).is_empty() and has_exception { fail Refused { code: "needless" } }
      if not breaches(grains).is_empty() and not has_exception { fail Refused { code: "limits" } }
      @piles = piles
      @sailed.push(Sailed { shipment: plan.shipment, grains })
      for (cut, _) in plan.digs { @shipped[Int(cut.pile)] += cut.kilograms }
    }
  }
}

fn deposit_words(kilograms: Int, assay: Assay) -> Text {
  thousandths(kilograms) + grade_words(assay)
}

fn grade_words(assay: Assay) -> Text {
  var text = ""
  for at, name in analytes { text.add(" {name}={thousandths(assay.grade()[at])}") }
  text
}

fn request_for(action: Action, lot: Int) -> Text {
  match action {
    :deposit(pile, station, kilograms, assay) =>
      "DEPOSIT {lot} {pile.name} {station} {station} {deposit_words(kilograms, assay)}"
    :spread(pile, first, last, kilograms, assay) =>
      "DEPOSIT {lot} {pile.name} {first} {last} {deposit_words(kilograms, assay)}"
    :assay(id, number, assay) => "ASSAY {id} {number}{grade_words(assay)} lab"
    :withdraw(id) => "WITHDRAW {id} typo"
    :replace(id, kilograms) => "REPLACE {id} {lot} {thousandths(kilograms)} typo"
    :cut(cut) => "CUT {cut.words()}"
    :follow_ranking(bite) => "RANK {thousandths(bite)}"
    :savepoint(mark) => "SAVEPOINT {mark.name}"
    :roll_back(mark) => "ROLLBACK {mark.name}"
    :undo => "UNDO"
    :drop(number) => "DROP {number}"
    :refresh => "REFRESH"
    :commit(has_exception) => if has_exception { "COMMIT EXCEPT agreed" } else { "COMMIT" }
  }
}

fn listed(reply: Str) -> List<Text> { reply.lines()[1..].map(line => copy line) }

fn expect_same_piles(edit mine: Site, model: Model) {
  var totals = List<Text>()
  for pile in Pile.all {
    for at, station in model.piles[Int(pile)] {
      expect listed(mine.send("LAYERS {pile.name} {at + 1}", "observer"))
        == describe_layers(station)
    }

    (deposited, shipped) = (model.deposited[Int(pile)], model.shipped[Int(pile)])
    totals.push(
      "{pile.name} stations=3 deposited={thousandths(deposited)} "
        + "remaining={thousandths(deposited - shipped)} reclaimed={thousandths(shipped)}"
    )
  }

  expect listed(mine.send("PILES", "observer")) == totals
}

fn expect_on_record(edit mine: Site, plan: Plan, who: Str) {
  record = listed(mine.send("SHIPMENT {plan.shipment}", "observer"))
  expect record[1].starts_with("committed {describe(plan.grains())} by={who} ")
  expect record.size == if breaches(plan.grains()).is_empty() { 2 } else { 3 }

  var cuts = List<Text>()
  for at, (cut, grains) in plan.digs {
    cuts.push("{at + 1} {cut.place()} {describe(grains)}")
    expect listed(mine.send("SOURCES {plan.shipment} {at + 1}", "observer"))
      == describe_layers(grains)
  }

  expect listed(mine.send("CUTS {plan.shipment}", "observer")) == cuts
}

fn expect_same_restatements(edit mine: Site, model: Model) {
  var statuses = List<Text>(), traces = Map<Int, List<Text>>()
  for ship in model.sailed.sorted_by(sailed => sailed.shipment) {
    current = model.at_current_grades(ship.grains)
    restated = listed(mine.send("SHIPMENT {ship.shipment}", "observer"))
      .filter(line => line.starts_with("restated "))
    if current == ship.grains {
      expect restated.is_empty()
    } else {
      expect restated == ["restated {judge(current)}"]
    }

    known = breaches(ship.grains)
    status = if known.is_empty() { "committed" } else { "excepted" }
    flag = if breaches(current).all(breach => known.has(breach)) { "" } else { " offspec" }
    statuses.push("{ship.shipment} {status}{flag}")
    for lot in Set.of(current.map(grain => grain.lot)) {
      took = thousandths(current.count(grain => grain.lot == lot))
      traces.get_or_insert(lot, []).push("{ship.shipment} took={took} {judge(current)}")
    }
  }

  expect listed(mine.send("SHIPMENTS", "observer")).filter(line => not line.ends_with(" open"))
    == statuses
  for lot, _ in model.lots {
    expect listed(mine.send("TRACE {lot}", "observer")) == (traces.get(lot) else [])
  }
}

fn begin(edit mine: Site, shipment: Str, who: Str) -> Plan {
  mine.accepts(["ORDER {shipment} {limits}", "BEGIN {shipment}"], who)
  Plan { shipment }
}

// Takes an action in both, and checks that they agree. `number` is new for each action.
fn compare(
  edit mine: Site,
  edit model: Model,
  edit plan: Plan,
  who: Str,
  action: Action,
  number: Int,
) {
  reply = mine.send(request_for(action, number), who)
  cuts_before = plan.digs.size
  model.act(edit plan, action, number) catch refused {
    expect reply.starts_with("ERR {refused.code} ")
    return
  }

  progress = "cuts={plan.digs.size} {judge(plan.grains())}"
  match action {
    :deposit(_, _, _, _) | :spread(_, _, _, _, _) => expect reply == "OK"
    :assay(_, _, _) | :withdraw(_) | :replace(_, _) => {
      expect reply == "OK"
      expect_same_restatements(edit mine, model)
    }
    :cut(_) | :savepoint(_) | :roll_back(_) | :undo | :drop(_) => expect reply == "OK {progress}"
    :refresh => expect reply == "OK dropped={cuts_before - plan.digs.size} {progress}"
    :commit(_) => {
      expect reply == "OK {progress}"
      expect_on_record(edit mine, plan, who)
      plan = begin(edit mine, "s{number}", who)
    }
    :follow_ranking(bite) => {
      ranking = model.ranking(plan, bite)
      expect reply.starts_with("LIST ")
      expect listed(reply) == ranking.map(offer => {
        hundredths = offer.worst.ceil_div(1_000_000_000)
        "{offer.cut.words()} miss={hundredths / 100}.{(hundredths % 100).zero_pad(2)} "
          + judge(offer.blend)
      })

      best = ranking.first() else return
      compare(edit mine, edit model, edit plan, who, :cut(best.cut), number)
    }
  }
}

fn assay_of(iron: Iron, silica: Level, alumina: Level, phosphorus: Level) -> Assay {
  Assay { iron, silica, alumina, phosphorus }
}

// Both start with a cut on the same face, so that even a short run has them in each other's way.
// South 1 and north 3 differ only in alumina, so they tie in a ranking.
const opening: List<(Who, Action)> = [
  (:ann, :deposit(:south, 3, 2, assay_of(62, 2, 0, 1))),
  (:ann, :deposit(:south, 1, 2, assay_of(62, 1, 3, 1))),
  (:ann, :deposit(:south, 2, 5, assay_of(64, 3, 1, 3))),
  (:ann, :deposit(:north, 1, 4, assay_of(59, 2, 2, 1))),
  (:ann, :deposit(:north, 1, 3, assay_of(65, 0, 1, 2))),
  (:ann, :deposit(:north, 2, 6, assay_of(63, 1, 0, 0))),
  (:ann, :deposit(:north, 2, 5, assay_of(60, 2, 3, 2))),
  (:ann, :deposit(:north, 3, 2, assay_of(62, 1, 1, 1))),
  (:ann, :cut(Dig { is_face: true, pile: :north, station: 1, kilograms: 3 })),
  (:bo, :cut(Dig { is_face: true, pile: :north, station: 1, kilograms: 4 })),
]

fn compare_all(actions: [(Who, Action)], min_sailed: Int = 0) {
  // South is made first, so that the order of making can't pass for the order of names.
  var mine = site.after(["PILE south 3", "PILE north 3"])
  var model = Model { piles: [[[], [], []], [[], [], []]] }
  var plans = [begin(edit mine, "ann", "ann"), begin(edit mine, "bo", "bo")]
  for number, (who, action) in opening + actions {
    compare(edit mine, edit model, edit plans[Int(who)], who.name, action, number)
    expect_same_piles(edit mine, model)
  }

  expect model.sailed.size >= min_sailed
  expect_same_restatements(edit mine, model)
}

test "two controllers get what the model says" (actions: List<(Who, Action)>) {
  compare_all(actions)
}

// Ann ships lots 3 and 4, and Bo ships lots 7 and 1. Ann's is too light, so it's excepted.
const two_sailings: List<(Who, Action)> = [
  (:ann, :undo),
  (:ann, :cut(Dig { is_face: true, pile: :north, station: 1, kilograms: 2 })),
  (:ann, :commit(true)),
  (:bo, :undo),
  (:bo, :cut(Dig { is_face: false, pile: :north, station: 3, kilograms: 1 })),
  (:bo, :cut(Dig { is_face: false, pile: :south, station: 1, kilograms: 2 })),
  (:bo, :commit(false)),
]

test "once ships have sailed, corrections do what the model says" (actions: List<(Who, Action)>) {
  compare_all(two_sailings + actions, min_sailed: 2)
}

test "following the ranking to a commit gives what the model says, through its ties" {
  bite: Kilograms = each(1..=6)
  var actions: List<(Who, Action)> = [(:ann, :undo)]
  for who in Who.all {
    actions.push((who, :refresh))
    actions.grow_by(8, (who, :follow_ranking(bite)))
    actions.extend([(who, :commit(false)), (who, :commit(true))])
  }

  compare_all(actions)
}

// Lot 10 is spread over the north pile, and lot 11 covers part of it.
test "replacing a buried lot, and then its replacement, gives what the model says" (
  weights: [Kilograms; 2],
  cut: Dig,
) {
  compare_all([
    (:ann, :spread(:north, 1, 3, 5, assay_of(59, 3, 3, 3))),
    (:ann, :spread(:north, 2, 3, 3, assay_of(65, 0, 0, 0))),
    (:bo, :assay(10, 1, assay_of(61, 1, 1, 1))),
    (:ann, :refresh),
    (:ann, :cut(cut)),
    (:ann, each(:undo, :commit(true))),
    (:bo, :replace(10, weights[0])),
    (:bo, :replace(16, weights[1])),
    (:bo, :refresh),
  ])
}

// The cuts are all in one pile, so that they often depend on each other.
test "dropping a cut from a crowded trial gives what the model says" (
  digs: [Dig; 4],
  number: CutNumber,
  lot: LotNumber,
) {
  var actions = List<(Who, Action)>()
  for at, cut in digs {
    actions.push((:ann, :cut(Dig { ..cut, pile: :north })))
    if at == 1 { actions.push((:ann, :savepoint(:one))) }
  }

  if each(false, true) { actions.push((:bo, :assay(lot, 1, assay_of(61, 1, 1, 1)))) }
  actions.extend([(:ann, :drop(number)), (:ann, each(:roll_back(:one), :follow_ranking(2)))])
  compare_all(actions + [(:ann, :commit(false)), (:ann, :commit(true))])
}

// After Ann's opening cut, these empty an end of the north pile, or need one to have been emptied.
const linked_cuts: [Dig] = [
  Dig { is_face: false, pile: :north, station: 1, kilograms: 4 },
  Dig { is_face: false, pile: :north, station: 3, kilograms: 2 },
  Dig { is_face: true, pile: :north, station: 2, kilograms: 5 },
  Dig { is_face: false, pile: :north, station: 2, kilograms: 3 },
]

test "dropping a cut from a trial that has gone stale in any way gives what the model says" {
  var actions = List<(Who, Action)>()
  for _ in 0..3 { actions.push((:ann, :cut(each(linked_cuts)))) }
  upset: Action = each(
    :assay(3, 1, assay_of(61, 1, 1, 1)),
    :withdraw(4),
    :withdraw(7),
    :replace(6, 5),
    :deposit(:north, 3, 1, assay_of(61, 1, 1, 1)),
    :commit(true),
  )
  actions.push((:bo, upset))
  for number in [3, 2, 1] { actions.push((:ann, :drop(number))) }
  compare_all(actions + [(:ann, :refresh)])
}
