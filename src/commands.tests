import ./site

test "deposits are spread evenly, and lie in layers" {
  var mine = site.after([
    "PILE north 4",
    "DEPOSIT 7 north 1 3 100 fe=60 sio2=6 al2o3=3 p=0.1",
    "DEPOSIT 8 north 3 3 100 fe=64 sio2=2 al2o3=1 p=0.06",
  ])
  expect mine.send("STATIONS north") == """
    LIST 4
    1 layers=1 tonnes=33.333 fe=60.0000 sio2=6.0000 al2o3=3.0000 p=0.1000
    2 layers=1 tonnes=33.333 fe=60.0000 sio2=6.0000 al2o3=3.0000 p=0.1000
    3 layers=2 tonnes=133.334 fe=63.0000 sio2=3.0000 al2o3=1.5000 p=0.0700
    4 layers=0 tonnes=0.000
    """
  expect mine.send("LAYERS north 3") == """
    LIST 2
    lot=8 tonnes=100.000 fe=64.0000 sio2=2.0000 al2o3=1.0000 p=0.0600
    lot=7 tonnes=33.334 fe=60.0000 sio2=6.0000 al2o3=3.0000 p=0.1000
    """
  expect mine.send("LOT 7")
    == "OK pile=north first=1 last=3 tonnes=100.000 fe=60.0000 sio2=6.0000 al2o3=3.0000 p=0.1000 "
      + "by=ann at=1970-01-01T00:00:00.000Z"
}

test "a refused deposit is told why, and leaves no ore" {
  grade = "fe=60 sio2=4 al2o3=2 p=0.1"
  var mine = site.after(["PILE north 4", "DEPOSIT 1 north 1 1 5 {grade}"])
  before = mine.send("STATIONS north")
  for (line, code) in [
    ("DEPOSIT 1 north 2 2 5 {grade}", "conflict"),
    ("DEPOSIT 01 north 1 1 5.0 {grade}", "exists"),
    ("DEPOSIT 2 south 1 1 5 {grade}", "missing"),
    ("DEPOSIT 2 north 3 5 5 {grade}", "missing"),
    ("DEPOSIT 2 north 3 2 5 {grade}", "bad"),
    ("DEPOSIT 2 north 0 2 5 {grade}", "bad"),
    ("DEPOSIT -2 north 1 1 5 {grade}", "bad"),
    ("DEPOSIT 2 North 1 1 5 {grade}", "bad"),
    ("DEPOSIT 2 north 1 1 0 {grade}", "bad"),
    ("DEPOSIT 2 north 1 1 1.0001 {grade}", "bad"),
    ("DEPOSIT 2 north 1 1 10000000.001 {grade}", "bad"),
    ("DEPOSIT 2 north 1 4 0.003 {grade}", "bad"),
    ("DEPOSIT 2 north 1 1 5 fe=60 sio2=4 al2o3=2", "bad"),
    ("DEPOSIT 2 north 1 1 5 fe=60 al2o3=2 sio2=4 p=0.1", "bad"),
    ("DEPOSIT 2 north 1 1 5 fe=-1 sio2=4 al2o3=2 p=0.1", "bad"),
    ("DEPOSIT 2 north 1 1 5 fe=60 sio2=38 al2o3=2 p=0.001", "bad"),
  ] {
    expect mine.send(line).starts_with("ERR {code} ")
  }

  expect mine.send("STATIONS north") == before
  expect mine.send("LOT 2") == "ERR missing there is no lot 2"
}

test "the yard and each station have a size limit" {
  var mine = site.after([])
  for n in 1..=100 { mine.accepts(["PILE p{n} 1"]) }
  expect mine.send("PILE extra 1") == "ERR full the yard has 100 piles"

  deposit = "p1 1 1 10000000 fe=100 sio2=0 al2o3=0 p=0"
  for lot in 1..=250 { mine.accepts(["DEPOSIT {lot} {deposit}"]) }
  expect mine.send("DEPOSIT 251 {deposit}") == "ERR full a station holds at most 250 layers"
  expect mine.send("STATIONS p1")
    == "LIST 1\n1 layers=250 tonnes=2500000000.000 fe=100.0000 sio2=0.0000 al2o3=0.0000 p=0.0000"
}

test "an order keeps its limits" {
  var mine = site.after(["ORDER cape tonnes=90/100/110.5 p=0/0/0.1 fe=61/62/64"])
  expect mine.send("ORDER cape tonnes=1/1/1 fe=1/2/3")
    == "ERR conflict there is already a shipment cape, which differs"
  expect mine.send("SHIPMENT cape")
    == "LIST 1\ntarget tonnes=90.000/100.000/110.500 p=0.000/0.000/0.100 fe=61.000/62.000/64.000"
}

test "an order with unusable limits is refused" {
  var mine = site.after([])
  limits = each(
    "tonnes=1/2/3",
    "tonnes=2/1/3 fe=1/2/3",
    "tonnes=0/1/3 fe=1/2/3",
    "tonnes=1/2 fe=1/2/3",
    "fe=1/2/3 tonnes=1/2/3",
    "tonnes=1/2/3 fe",
    "tonnes=1/2/3 fe=2/2/3",
    "tonnes=1/2/3 fe=1/3/3",
    "tonnes=1/2/3 fe=1/2/3/4",
    "tonnes=1/2/3 fe=1/2/101",
    "tonnes=1/2/3 gold=1/2/3",
    "tonnes=1/2/3 fe=1/2/3 fe=1/2/4",
  )
  expect mine.send("ORDER cape {limits}").starts_with("ERR bad ")
  expect mine.send("SHIPMENT cape") == "ERR missing there is no shipment cape"
}

test "shipments are listed a hundred at a time" {
  var mine = site.after([])
  for n in 100..=200 { mine.accepts(["ORDER s{n} tonnes=1/2/3 fe=1/2/3"]) }
  first_page = mine.send("SHIPMENTS")
  expect first_page.starts_with("LIST 100\ns100 open\n") and first_page.ends_with("\ns199 open")
  expect mine.send("SHIPMENTS s199") == "LIST 1\ns200 open"
}

test "a different request with a used name or number isn't taken for a repeat" {
  (saved, different) = each(
    ("ASSAY 1 1 {site.lean} lab", "ASSAY 1 1 {site.rich} lab"),
    ("ASSAY 1 1 {site.lean} lab", "ASSAY 1 1 {site.lean} umpire"),
    ("PILE south 2", "PILE south 3"),
    ("DEPOSIT 3 north 1 2 5 {site.lean}", "DEPOSIT 3 north 1 2 5.001 {site.lean}"),
    ("ORDER bay tonnes=1/2/3 fe=1/2/3 p=0/0/1", "ORDER bay tonnes=1/2/3 p=0/0/1 fe=1/2/3"),
  )
  var mine = site.with_layered_pile()
  mine.accepts([saved])
  expect mine.send(different, "bo").starts_with("ERR conflict ")
  expect mine.send(saved, "bo").starts_with("ERR exists ")
}

type Choice = Int where 1 <= it <= 2

// Each part has so few values that requests often share a name or number, and differ in one part.
type Write =
  | pile(name: Choice, length: Choice)
  | deposit(lot: Choice, pile: Choice, first: Choice, last: Choice, tonnes: Choice, iron: Choice)
  | assay(lot: Choice, number: Choice, iron: Choice, reason: Choice)
  | withdraw(lot: Choice, reason: Choice)
  | replace(old_lot: Choice, step: Choice, tonnes: Choice, reason: Choice)
  | order(name: Choice, tonnes: Choice, iron: Choice, is_iron_first: Bool)

// Returns the name or number that the write uses up, and its line. `zeros` ends each decimal.
fn Write.words(self, zeros: Str) -> (Text, Text) {
  rest = "sio2=0 al2o3=0 p=0"
  match self {
    :pile(name, length) => ("pile {name}", "PILE p{name} {length}")
    :deposit(lot, pile, first, last, tonnes, iron) =>
      ("lot {lot}", "DEPOSIT {lot} p{pile} {first} {last} {tonnes}{zeros} fe={iron}{zeros} {rest}")
    :assay(lot, number, iron, reason) =>
      ("assay {lot} {number}", "ASSAY {lot} {number} fe={iron}{zeros} {rest} sheet {reason}")
    :withdraw(lot, reason) => ("withdrawal {lot}", "WITHDRAW {lot} slip {reason}")
    :replace(lot, step, tonnes, reason) =>
      ("lot {lot + step}", "REPLACE {lot} {lot + step} {tonnes}{zeros} slip {reason}")
    :order(name, tonnes, iron, is_iron_first) => {
      limits = if is_iron_first { "fe=0/{iron}/3 p=0/0/1" } else { "p=0/0/1 fe=0/{iron}/3" }
      ("order {name}", "ORDER s{name} tonnes=1/{tonnes}{zeros}/3 {limits}")
    }
  }
}

// This knows only which lines were accepted, and nothing of how they're stored.
test "only a line that was accepted is told that it exists" (writes: List<Write>) {
  var mine = site.after(["PILE p1 2"])
  var accepted = Map<Text, Text>(), withdrawn = Set<Int>()
  accepted["pile 1"] = "PILE p1 2"
  for (controller, zeros) in [("ann", ""), ("bo", ".00")] {
    for write in writes {
      (key, line) = write.words("")
      reply = mine.send(write.words(zeros).1, controller)
      if write is :assay(lot, _, _, _) | :withdraw(lot, _) and withdrawn.has(lot) {
        expect reply.starts_with("ERR withdrawn ")
      } else if write is :replace(lot, _, _, _) and not accepted.has("lot {lot}") {
        expect reply.starts_with("ERR missing ")
      } else if accepted.get(key) is some(saved) {
        expect reply.starts_with(if line == saved { "ERR exists " } else { "ERR conflict " })
      } else if write is :replace(lot, _, _, _) and withdrawn.has(lot) {
        expect reply.starts_with("ERR withdrawn ")
      } else if reply == "OK" {
        accepted[key] = line
        if write is :withdraw(lot, _) | :replace(lot, _, _, _) { withdrawn.add(lot) }
      } else {
        expect reply.starts_with("ERR missing ") or reply.starts_with("ERR bad ")
      }
    }
  }
}
