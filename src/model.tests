// Compares the server with a plain model, in which a station is a list of single kilograms, while
// two controllers work on one small pile. The model calls nothing of the server's.
import ./site { Site }

type Place = Int where 1 <= it <= 3
type Kilograms = Int where 1 <= it <= 6
type Iron = Int where 59 <= it <= 65
type Who = ann | bo
type Mark = one | two

type Action =
  | deposit(station: Place, kilograms: Kilograms, iron: Iron)
  | cut(is_face: Bool, station: Place, kilograms: Kilograms)
  | follow_ranking(bite: Kilograms)
  | savepoint(Mark)
  | roll_back(Mark)
  | undo
  | refresh
  | commit(has_exception: Bool)

data Grain { lot: Int, iron: Int }
data Dig { is_face: Bool, station: Int, kilograms: Int }
data Plan { digs: List<(Dig, List<Grain>)> = [], marks: Map<Text, Int> = Map() }
data Model { pile: List<List<Grain>>, deposited: Int = 0, shipped: Int = 0 }

// Every shipment has these limits.
const limits = "tonnes=0.003/0.008/0.009 fe=61/62/64"

fn is_within_limits(grains: [Grain]) -> Bool {
  3 <= grains.size <= 9 and 61 * grains.size <= grains.sum(grain => grain.iron) <= 64 * grains.size
}

// In hundredths of a percent.
fn miss(grains: [Grain]) -> Int {
  over = grains.sum(grain => grain.iron - 62)
  if over > 0 {
    (over * 5_000).ceil_div(grains.size)
  } else {
    (-over * 10_000).ceil_div(grains.size)
  }
}

fn as_tonnes(kilograms: Int) -> Text { "{kilograms / 1_000}.{(kilograms % 1_000).zero_pad(3)}" }

fn Dig.words(self) -> Text {
  "{if @is_face { "face" } else { "top" }} north {@station} {as_tonnes(@kilograms)}"
}

fn Plan.grains(self) -> List<Grain> { @digs.flat_map(((_, grains)) => grains) }

fn Plan.keep(edit self, count: Int) {
  @digs.truncate(count)
  @marks.retain((_, mark) => mark <= count)
}

data Refused { code: Text }

// A face cut takes kilograms that are evenly spaced up the face.
fn dig(edit pile: List<List<Grain>>, cut: Dig) -> List<Grain> {
  at = cut.station - 1
  has_ore_before = pile[..at].any(station => station.size > 0)
  has_ore_after = pile[at + 1..].any(station => station.size > 0)
  if cut.is_face and has_ore_before and has_ore_after { fail Refused { code: "buried" } }
  height = pile[at].size
  if cut.kilograms > height { fail Refused { code: "short" } }
  if not cut.is_face { return pile[at].split_off(height - cut.kilograms) }

  var taken = List<Grain>(), left = List<Grain>()
  for i, grain in pile[at] {
    if (i + 1) * cut.kilograms >= (taken.size + 1) * height {
      taken.push(grain)
    } else {
      left.push(grain)
    }
  }

  pile[at] = left
  taken
}

fn Model.after(self, plan: Plan) -> List<List<Grain>> {
  var pile = copy @pile
  for (cut, grains) in plan.digs {
    now = dig(edit pile, cut) catch _ { fail Refused { code: "stale" } }
    if now != grains { fail Refused { code: "stale" } }
  }

  pile
}

fn Model.would_take(self, plan: Plan, cut: Dig) -> List<Grain> {
  var pile = @after(plan)

  // allow(lost-edit): the cut is only being tried
  dig(edit pile, cut)
}

fn Model.ranking(self, plan: Plan, bite: Int) -> List<(Dig, Int)> {
  var found = List<(Dig, Int)>()
  for at, station in @after(plan) {
    kilograms = min(min(bite, station.size), 8 - plan.grains().size)
    if kilograms <= 0 { continue }
    for is_face in [false, true] {
      cut = Dig { is_face, station: at + 1, kilograms }
      grains = @would_take(plan, cut) catch _ { continue }
      found.push((cut, miss(plan.grains() + grains)))
    }
  }

  found.sorted_by(((cut, missed)) => (missed, -cut.kilograms))
}

// Takes an action in the model, and fails if the server should refuse it.
fn Model.act(edit self, edit plan: Plan, action: Action, lot: Int) {
  match action {
    :deposit(station, kilograms, iron) => {
      @pile[station - 1].grow_by(kilograms, Grain { lot, iron })
      @deposited += kilograms
    }
    :cut(is_face, station, kilograms) => {
      cut = Dig { is_face, station, kilograms }
      plan.digs.push((cut, @would_take(plan, cut)))
    }
    :follow_ranking(_) => _ = @after(plan)
    :savepoint(mark) => plan.marks[mark.name] = plan.digs.size
    :roll_back(mark) => plan.keep(plan.marks.get(mark.name) else fail Refused { code: "missing" })
    :undo => {
      if plan.digs.is_empty() { fail Refused { code: "missing" } }
      plan.keep(plan.digs.size - 1)
    }
    :refresh => {
      var fresh = Plan { marks: plan.marks }
      for (cut, _) in plan.digs {
        fresh.digs.push((cut, @would_take(fresh, cut) catch _ { break }))
      }

      fresh.keep(fresh.digs.size)
      plan = fresh
    }
    :commit(has_exception) => {
      pile = @after(plan)
      grains = plan.grains()
      if grains.is_empty() { fail Refused { code: "empty" } }
      if is_within_limits(grains) and has_exception { fail Refused { code: "needless" } }
      if not is_within_limits(grains) and not has_exception { fail Refused { code: "limits" } }
      @pile = pile
      @shipped += grains.size
      plan = Plan {}
    }
  }
}

fn request_for(action: Action, lot: Int) -> Text {
  match action {
    :deposit(station, kilograms, iron) =>
      "DEPOSIT {lot} north {station} {station} {as_tonnes(kilograms)} fe={iron} sio2=0 al2o3=0 p=0"
    :cut(is_face, station, kilograms) => "CUT {Dig { is_face, station, kilograms }.words()}"
    :follow_ranking(bite) => "RANK {as_tonnes(bite)}"
    :savepoint(mark) => "SAVEPOINT {mark.name}"
    :roll_back(mark) => "ROLLBACK {mark.name}"
    :undo => "UNDO"
    :refresh => "REFRESH"
    :commit(has_exception) => if has_exception { "COMMIT EXCEPT agreed" } else { "COMMIT" }
  }
}

// Returns the first words of each line of a listing.
fn columns(reply: Str, count: Size) -> List<Text> {
  reply.lines()[1..].map(line => line.words().list()[..count].join(" "))
}

fn expect_same_pile(edit mine: Site, model: Model) {
  for at, station in model.pile {
    var layers = List<Text>()
    for layer in station.chunks_by(grain => grain.lot) {
      layers.push("lot={layer[0].lot} tonnes={as_tonnes(layer.size)}")
    }

    expect columns(mine.send("LAYERS north {at + 1}", "observer"), 2) == layers.reversed()
  }

  expect mine.send("PILES", "observer")
    == "LIST 1\nnorth stations=3 deposited={as_tonnes(model.deposited)} "
      + "remaining={as_tonnes(model.deposited - model.shipped)} reclaimed={as_tonnes(model.shipped)}"
}

// Takes an action in both, and checks that they agree. `number` is new for each action.
fn compare(
  edit mine: Site,
  edit model: Model,
  edit plan: Plan,
  who: Str,
  action: Action,
  number: Int,
) {
  reply = mine.send(request_for(action, number), who)
  model.act(edit plan, action, number) catch refused {
    expect reply.starts_with("ERR {refused.code} ")
    return
  }

  expect not reply.starts_with("ERR")
  match action {
    :deposit(_, _, _) => {}
    :commit(_) => mine.accepts(["ORDER s{number} {limits}", "BEGIN s{number}"], who)
    :follow_ranking(bite) => {
      ranking = model.ranking(plan, bite)
      expect columns(reply, 5) == ranking.map(
        ((cut, missed)) => "{cut.words()} miss={missed / 100}.{(missed % 100).zero_pad(2)}"
      )
      (best, _) = ranking.first() else return
      compare(
        edit mine,
        edit model,
        edit plan,
        who,
        :cut(best.is_face, best.station, best.kilograms),
        number,
      )
    }
    :cut(_, _, _) | :savepoint(_) | :roll_back(_) | :undo | :refresh => {
      expect reply.contains(" cuts={plan.digs.size} tonnes={as_tonnes(plan.grains().size)} ")
      expect reply.ends_with("breaches=none") == is_within_limits(plan.grains())
    }
  }
}

test "two controllers get what the model says" (actions: List<(Who, Action)>) {
  var mine = site.after(["PILE north 3"]), model = Model { pile: [[], [], []] }
  var plans = [Plan {}, Plan {}]
  for who in Who.all {
    mine.accepts(["ORDER {who.name} {limits}", "BEGIN {who.name}"], who.name)
  }

  // Both start with a cut on the same face, so that even a short run has them in each other's way.
  opening: List<(Who, Action)> = [
    (:ann, :deposit(1, 4, 59)),
    (:ann, :deposit(1, 3, 65)),
    (:ann, :deposit(2, 6, 63)),
    (:ann, :deposit(2, 5, 60)),
    (:ann, :deposit(3, 2, 62)),
    (:ann, :cut(true, 1, 3)),
    (:bo, :cut(true, 1, 4)),
  ]
  for number, (who, action) in opening + actions {
    compare(edit mine, edit model, edit plans[Int(who)], who.name, action, number)
    expect_same_pile(edit mine, model)
  }
}
