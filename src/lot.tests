import ./site { lean, rich }

test "an assay regrades its lot at every station, and moves no ore" {
  var mine = site.with_layered_pile()
  piles = mine.send("PILES")
  expect mine.send("ASSAY 1 1 fe=61 sio2=5 al2o3=2.5 p=0.09 lab sheet 41", "bo") == "OK"
  expect mine.send("LAYERS north {each(1..=3)}") == """
    LIST 2
    lot=2 tonnes=100.000 fe=64.0000 sio2=2.0000 al2o3=1.0000 p=0.0600
    lot=1 tonnes=100.000 fe=61.0000 sio2=5.0000 al2o3=2.5000 p=0.0900
    """
  expect mine.send("LOT 1")
    == "OK pile=north first=1 last=3 tonnes=300.000 fe=61.0000 sio2=5.0000 al2o3=2.5000 p=0.0900 "
      + "by=ann at=1970-01-01T00:00:00.000Z"
  expect mine.send("PILES") == piles
}

test "a refused assay is told why, and changes nothing" {
  var mine = site.with_layered_pile()
  mine.accepts(["ASSAY 1 1 {lean} lab"])
  before = (mine.send("LOT 1"), mine.send("STATIONS north"))
  for (line, code) in [
    ("ASSAY 1 1 {rich} lab", "exists"),
    ("ASSAY 1 3 {rich} lab", "missing"),
    ("ASSAY 2 2 {rich} lab", "missing"),
    ("ASSAY 9 1 {rich} lab", "missing"),
    ("ASSAY 9 0 {rich} lab", "bad"),
    ("ASSAY 1 101 {rich} lab", "bad"),
    ("ASSAY 1 1 {rich}", "bad"),
    ("ASSAY 1 2 {rich} \u{a0}", "bad"),
    ("ASSAY 1 2 {rich} lab\u{1b}[2J", "bad"),
    ("ASSAY 1 2 fe=60 sio2=38 al2o3=2 p=0.001 lab", "bad"),
    ("ASSAY 1 2 fe=60 al2o3=2 sio2=4 p=0.1 lab", "bad"),
    ("ASSAY 1 {rich} lab", "bad"),
    ("ASSAY", "bad"),
  ] {
    expect mine.send(line).starts_with("ERR {code} ")
  }

  expect (mine.send("LOT 1"), mine.send("STATIONS north")) == before
}

test "a lot can have a hundred assays" {
  var mine = site.with_layered_pile()
  for n in 1..=100 { mine.accepts(["ASSAY 1 {n} fe={n} sio2=0 al2o3=0 p=0 lab"]) }
  expect mine.send("LOT 1").contains(" fe=100.0000 ")
  expect mine.send("ASSAY 1 100 {lean} lab") == "ERR exists lot 1 already has an assay 100"
}

test "an assay makes a trial stale only while a cut would take a different grade" {
  var mine = site.with_layered_pile()
  mine.accepts(["BEGIN cape", "CUT top north 1 100"])
  tried = mine.send("BLEND")
  mine.accepts(["ASSAY 1 1 {rich} under the cut", "ASSAY 2 1 {rich} the same"], "bo")
  expect mine.send("BLEND") == tried
  mine.accepts(["ASSAY 2 2 fe=64 sio2=2 al2o3=1 p=0.061 lab"], "bo")
  expect mine.send(each("BLEND", "COMMIT EXCEPT small"))
    == "ERR stale cut 1 would now take different ore"
  mine.accepts(["ASSAY 2 3 {rich} umpire"], "bo")
  expect mine.send("BLEND") == tried
}

test "a commit is judged on the grades that stand" {
  var mine = site.with_layered_pile()
  mine.accepts(["BEGIN cape", "CUT face north 1 200", "ASSAY 2 1 {lean} lab"])
  expect mine.send("REFRESH")
    == "OK dropped=0 cuts=1 tonnes=200.000 fe=60.0000 sio2=6.0000 al2o3=3.0000 p=0.1000 breaches=fe-low"
  expect mine.send("COMMIT") == "ERR limits fe-low needs COMMIT EXCEPT reason"
}
