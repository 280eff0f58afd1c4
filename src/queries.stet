// The commands that only read the records.
import ./lot { Lot }
import ./ore
import ./refusal { Refusal }
import ./restatement { Restater }
import ./state { State }
import ./target
import ./trial { Step }
import ./units { LotId, Name, Station, Tonnes }
import ./yard { Yard }

const shipments_per_page = 100

pub type Query =
  | piles
  | lot(LotId)
  | history(LotId)
  | trace(lot: LotId, after: Name?)
  | shipments(after: Name?)
  | shipment(Name)
  | cuts(shipment: Name)
  | sources(shipment: Name, cut: Int)

// A look at a pile, which a trial sees with its own cuts made.
pub type Survey = stations(pile: Name) | layers(pile: Name, station: Station)

// Returns the reply.
pub fn answer(state: State, query: Query) -> Text {
  match query {
    :piles => listing(state.yard.piles.all().keys().map(pile => describe_pile(state.yard, pile)))
    :lot(id) => "OK {describe_lot(state, id)}"
    :history(id) => listing(list_history(state.lot(id)))
    :trace(id, after) => {
      _ = state.lot(id)
      listing(list_takers(state, id, after))
    }
    :shipments(after) => listing(list_shipments(state, after))
    :shipment(name) => listing(list_record(state, name))
    :cuts(name) => {
      _ = state.shipment(name)
      listing(list_steps(state.steps.all().under(name).values()))
    }
    :sources(name, cut) => {
      step = state.steps.get((name, cut)) else fail Refusal(:missing, "{name} has no cut {cut}")
      listing(list_cells(step.cells))
    }
  }
}

pub fn survey(yard: Yard, request: Survey) -> Text {
  match request {
    :stations(pile) => listing(list_stations(yard, pile))
    :layers(pile, station) => listing(list_cells(yard.stack(pile, station).layers))
  }
}

pub fn listing(lines: [Text]) -> Text {
  var reply = "LIST {lines.size}"
  for line in lines { reply.add("\n{line}") }
  reply
}

fn describe_pile(yard: Yard, pile: Name) -> Text {
  var deposited: Tonnes = 0, remaining: Tonnes = 0, reclaimed: Tonnes = 0
  for row in yard.stacks.all().under(pile) {
    stack = row.value()
    deposited += stack.deposited
    remaining += stack.remaining()
    reclaimed += stack.reclaimed
  }

  "{pile} stations={yard.pile(pile).length} "
    + "deposited={deposited} remaining={remaining} reclaimed={reclaimed}"
}

fn list_stations(yard: Yard, pile: Name) -> List<Text> {
  var lines = List<Text>()
  for station in 1..=yard.pile(pile).length {
    layers = yard.stack(pile, station).layers
    lines.push("{station} layers={layers.size} {ore.mix(layers).describe()}")
  }

  lines
}

// The highest cell comes first.
fn list_cells(cells: [ore.Cell]) -> List<Text> {
  cells.reversed().map(cell => "lot={cell.lot} {ore.mix([cell]).describe()}")
}

pub fn list_steps(steps: [Step]) -> List<Text> {
  var lines = List<Text>()
  for at, step in steps {
    cut = step.cut
    lines.push(
      "{at + 1} {cut.method.name} {cut.pile} {cut.station} {ore.mix(step.cells).describe()}"
    )
  }

  lines
}

fn describe_lot(state: State, id: LotId) -> Text {
  lot = state.lot(id)
  deposit = lot.deposit
  blend = ore.mix([ore.Cell { lot: id, tonnes: deposit.tonnes, grade: lot.current_grade() }])
  "pile={deposit.pile} first={deposit.first} last={deposit.last} {blend.describe()} "
    + lot.signature.describe()
    + if lot.withdrawal is none { "" } else { " withdrawn" }
}

fn list_history(lot: Lot) -> List<Text> {
  var lines: List<Text> = ["deposit {lot.deposit.grade.describe()} {lot.signature.describe()}"]
  if lot.replaces is some(id) { lines[0].add(" replaces={id}") }
  for at, assay in lot.assays {
    lines.push(
      "assay {at + 1} {assay.grade.describe()} {assay.signature.describe()} reason={assay.reason}"
    )
  }

  if lot.withdrawal is some(withdrawal) {
    lines.push("withdrawn {withdrawal.signature.describe()} reason={withdrawal.reason}")
  }

  lines
}

fn list_takers(state: State, id: LotId, after: Name?) -> List<Text> {
  var lines = List<Text>(), restater = Restater(state)
  for row in state.shipments.all().after(after else "") {
    name = row.key()
    took = tonnes_taken(state, name, id)
    if took == 0 { continue }
    blend = target.describe_blend(restater.restate(name).blend, row.value().target)
    lines.push("{name} took={took} {blend}")
    if lines.size == shipments_per_page { break }
  }

  lines
}

fn tonnes_taken(state: State, name: Name, id: LotId) -> Tonnes {
  var tonnes: Tonnes = 0
  for row in state.steps.all().under(name) {
    tonnes += row.read(step => ore.weigh(step.cells.filter(cell => cell.lot == id)))
  }

  tonnes
}

fn list_shipments(state: State, after: Name?) -> List<Text> {
  var restater = Restater(state)
  state.shipments.all().after(after else "").limit(shipments_per_page).map(row => {
    (name, shipment) = (row.key(), row.value())
    flag = if restater.is_offspec(name, shipment) { " offspec" } else { "" }
    "{name} {shipment.status()}{flag}"
  })
}

fn list_record(state: State, name: Name) -> List<Text> {
  shipment = state.shipment(name)
  var lines: List<Text> = ["target {shipment.target.describe()}"]
  load = shipment.load else return lines
  lines.push("committed {load.blend.describe()} {load.signature.describe()}")
  if load.exception is some(reason) {
    breaches = target.describe_breaches(shipment.target.breaches(load.blend))
    lines.push("exception breaches={breaches} reason={reason}")
  }

  var restater = Restater(state)
  restated = restater.restate(name)
  if restated.is_regraded {
    lines.push("restated {target.describe_blend(restated.blend, shipment.target)}")
  }

  lines
}
