import ./site { lean, rich }

test "an assay regrades its lot at every station, and moves no ore" {
  var mine = site.with_layered_pile()
  piles = mine.send("PILES")
  expect mine.send("ASSAY 1 1 fe=61 sio2=5 al2o3=2.5 p=0.09 lab sheet 41", "bo") == "OK"
  expect mine.send("LAYERS north {each(1..=3)}") == """
    LIST 2
    lot=2 tonnes=100.000 fe=64.0000 sio2=2.0000 al2o3=1.0000 p=0.0600
    lot=1 tonnes=100.000 fe=61.0000 sio2=5.0000 al2o3=2.5000 p=0.0900
    """
  expect mine.send("LOT 1")
    == "OK pile=north first=1 last=3 tonnes=300.000 fe=61.0000 sio2=5.0000 al2o3=2.5000 p=0.0900 "
      + "by=ann at=1970-01-01T00:00:00.000Z"
  expect mine.send("PILES") == piles
}

test "a refused assay is told why, and changes nothing" {
  var mine = site.with_layered_pile()
  mine.accepts(["ASSAY 1 1 {lean} lab"])
  before = (mine.send("LOT 1"), mine.send("STATIONS north"))
  for (line, code) in [
    ("ASSAY 1 1 {lean} lab", "exists"),
    ("ASSAY 1 1 {rich} lab", "conflict"),
    ("ASSAY 1 3 {rich} lab", "missing"),
    ("ASSAY 2 2 {rich} lab", "missing"),
    ("ASSAY 9 1 {rich} lab", "missing"),
    ("ASSAY 9 0 {rich} lab", "bad"),
    ("ASSAY 1 101 {rich} lab", "bad"),
    ("ASSAY 1 1 {rich}", "bad"),
    ("ASSAY 1 2 {rich} \u{a0}", "bad"),
    ("ASSAY 1 2 {rich} lab\u{1b}[2J", "bad"),
    ("ASSAY 1 2 fe=60 sio2=38 al2o3=2 p=0.001 lab", "bad"),
    ("ASSAY 1 2 fe=60 al2o3=2 sio2=4 p=0.1 lab", "bad"),
    ("ASSAY 1 {rich} lab", "bad"),
    ("ASSAY", "bad"),
  ] {
    expect mine.send(line).starts_with("ERR {code} ")
  }

  expect (mine.send("LOT 1"), mine.send("STATIONS north")) == before
}

test "a lot can have a hundred assays" {
  var mine = site.with_layered_pile()
  for n in 1..=100 { mine.accepts(["ASSAY 1 {n} fe={n} sio2=0 al2o3=0 p=0 lab"]) }
  expect mine.send("LOT 1").contains(" fe=100.0000 ")
  expect mine.send("ASSAY 1 100 {lean} lab")
    == "ERR conflict lot 1 already has an assay 100, which differs"
}

test "an assay makes a trial stale only while a cut would take a different grade" {
  var mine = site.with_layered_pile()
  mine.accepts(["BEGIN cape", "CUT top north 1 100"])
  tried = mine.send("BLEND")
  mine.accepts(["ASSAY 1 1 {rich} under the cut", "ASSAY 2 1 {rich} the same"], "bo")
  expect mine.send("BLEND") == tried
  mine.accepts(["ASSAY 2 2 fe=64 sio2=2 al2o3=1 p=0.061 lab"], "bo")
  expect mine.send(each("BLEND", "COMMIT EXCEPT small"))
    == "ERR stale cut 1 would now take different ore"
  mine.accepts(["ASSAY 2 3 {rich} umpire"], "bo")
  expect mine.send("BLEND") == tried
}

test "a commit is judged on the current grades" {
  var mine = site.with_layered_pile()
  mine.accepts(["BEGIN cape", "CUT face north 1 200", "ASSAY 2 1 {lean} lab"])
  expect mine.send("REFRESH")
    == "OK dropped=0 cuts=1 tonnes=200.000 fe=60.0000 sio2=6.0000 al2o3=3.0000 p=0.1000 breaches=fe-low"
  expect mine.send("COMMIT") == "ERR limits fe-low needs COMMIT EXCEPT reason"
}

test "a withdrawal takes out even buried layers, and the rest keep their order" {
  var mine = site.with_layered_pile()
  mine.accepts(["DEPOSIT 3 north 1 2 10.001 {lean}", "ASSAY 2 1 fe=63 sio2=3 al2o3=1 p=0.06 lab"])
  expect mine.send("WITHDRAW 2 wrong pile", "bo") == "OK"
  expect mine.send("LAYERS north 2") == """
    LIST 2
    lot=3 tonnes=5.001 fe=60.0000 sio2=6.0000 al2o3=3.0000 p=0.1000
    lot=1 tonnes=100.000 fe=60.0000 sio2=6.0000 al2o3=3.0000 p=0.1000
    """
  expect mine.send("PILES")
    == "LIST 1\nnorth stations=3 deposited=310.001 remaining=310.001 reclaimed=0.000"
  expect mine.send("LOT 2")
    == "OK pile=north first=1 last=3 tonnes=300.000 fe=63.0000 sio2=3.0000 al2o3=1.0000 p=0.0600 "
      + "by=ann at=1970-01-01T00:00:00.000Z withdrawn"
}

test "a refused withdrawal is told why, and changes nothing" {
  var mine = site.with_layered_pile()
  mine.accepts(["BEGIN cape", "CUT top north {each(1..=3)} 0.001", "COMMIT EXCEPT a sample"])
  before = (mine.send("LOT 2"), mine.send("STATIONS north"))
  expect mine.send("WITHDRAW 2 typo") == "ERR shipped 0.001 tonnes of it have been shipped"
  expect mine.send("WITHDRAW 9 typo") == "ERR missing there is no lot 9"
  for line in ["WITHDRAW", "WITHDRAW 9", "WITHDRAW 2 \u{7}", "WITHDRAW two typo"] {
    expect mine.send(line).starts_with("ERR bad ")
  }

  expect (mine.send("LOT 2"), mine.send("STATIONS north")) == before
  mine.accepts(["WITHDRAW 1 the cut stopped above it"])
}

test "a withdrawn lot keeps its number, and can't be corrected again" {
  var mine = site.with_layered_pile()
  mine.accepts(["ASSAY 1 1 {rich} lab", "WITHDRAW 1 typo"])
  expect mine.send(each("WITHDRAW 1 typo", "ASSAY 1 {each(1..=3)} {rich} lab"))
    == "ERR withdrawn it was withdrawn by=ann at=1970-01-01T00:00:00.000Z"
  expect mine.send("ASSAY 1 101 {rich} lab").starts_with("ERR bad ")
  expect mine.send("DEPOSIT 1 north 1 3 300 {lean}") == "ERR exists there is already a lot 1"
  expect mine.send("DEPOSIT 1 north 1 1 5 {lean}").starts_with("ERR conflict ")
}

test "a withdrawal makes a trial stale only if it changes what a cut takes" {
  var mine = site.with_layered_pile()
  mine.accepts(["BEGIN cape", "CUT top north 1 100"])
  mine.accepts(["WITHDRAW 1 under the cut"], "bo")
  mine.accepts(["BLEND"])
  mine.accepts(["WITHDRAW 2 in the cut"], "bo")
  expect mine.send("COMMIT EXCEPT small").starts_with("ERR stale cut 1 can no longer be made")
  expect mine.send("REFRESH") == "OK dropped=1 cuts=0 tonnes=0.000 breaches=tonnes-low"
}

test "a withdrawal can open a face, and makes room for a layer" {
  var mine = site.after(["PILE north 3", "ORDER cape tonnes=1/2/3 fe=61/62/63", "BEGIN cape"])
  for lot in 1..=250 { mine.accepts(["DEPOSIT {lot} north 2 3 2 {lean}"]) }
  mine.accepts(["DEPOSIT 251 north 1 1 1 {lean}"])
  expect mine.send("CUT face north 2 1").starts_with("ERR buried ")
  mine.accepts(["WITHDRAW 251 typo", "CUT face north 2 1"])
  mine.accepts(["WITHDRAW 7 typo", "DEPOSIT 252 north 2 3 2 {lean}"])
}

test "a lot's history has every grade that it has had, and who gave it" {
  var mine = site.with_layered_pile()
  mine.accepts(["ASSAY 1 1 fe=61.001 sio2=5 al2o3=0 p=0.009 lab  sheet 41"], "bo")
  mine.accepts(["ASSAY 1 2 {lean} umpire"])
  mine.accepts(["WITHDRAW 1 wrong pile"], "cy")
  at = "at=1970-01-01T00:00:00.000Z"
  expect mine.send("HISTORY 1") == """
    LIST 4
    deposit fe=60.0000 sio2=6.0000 al2o3=3.0000 p=0.1000 by=ann {at}
    assay 1 fe=61.0010 sio2=5.0000 al2o3=0.0000 p=0.0090 by=bo {at} reason=lab sheet 41
    assay 2 fe=60.0000 sio2=6.0000 al2o3=3.0000 p=0.1000 by=ann {at} reason=umpire
    withdrawn by=cy {at} reason=wrong pile
    """
  expect mine.send("HISTORY 2")
    == "LIST 1\ndeposit fe=64.0000 sio2=2.0000 al2o3=1.0000 p=0.0600 by=ann {at}"
  expect mine.send("HISTORY 9") == "ERR missing there is no lot 9"
  expect mine.send("HISTORY") == "ERR bad usage: HISTORY lot"
}

test "a mistyped deposit is mended where it lies, so a top cut gets the ore that's really on top" {
  var mine = site.after([
    "PILE north 1",
    "DEPOSIT 1 north 1 1 10000 {lean}",
    "DEPOSIT 2 north 1 1 1000 {rich}",
    "ORDER cape tonnes=400/500/600 fe=59/60/61",
  ])
  mine.accepts(["REPLACE 1 3 1000 meant 1000", "BEGIN cape"])
  expect mine.send("CUT top north 1 500").starts_with("OK cuts=1 tonnes=500.000 fe=64.0000 ")
  expect mine.send("COMMIT") == "ERR limits fe-high needs COMMIT EXCEPT reason"
}

test "a replacement keeps its place at a full station" {
  var mine = site.after(["PILE north 2"])
  for lot in 1..=250 { mine.accepts(["DEPOSIT {lot} north 1 2 2 {lean}"]) }
  lot = each(1, 7, 250)
  before = mine.send("LAYERS north 2")
  mine.accepts(["REPLACE {lot} 251 10.001 typo"])
  expect mine.send("LAYERS north 2")
    == before.replace("lot={lot} tonnes=1.000 ", "lot=251 tonnes=5.001 ")
}

test "a refused replacement is told the first thing that's wrong, and changes nothing" {
  var mine = site.with_layered_pile()
  mine.accepts(["BEGIN cape", "CUT top north 3 0.001", "COMMIT EXCEPT a sample"])
  mine.accepts(["DEPOSIT 3 north 1 3 3 {lean}", "WITHDRAW 3 typo"])
  looks = ["HISTORY 1", "HISTORY 2", "HISTORY 3", "LOT 4", "STATIONS north", "PILES"]
  before = looks.map(look => mine.send(look))
  for (line, code) in [
    ("REPLACE 9 1 5", "bad"),
    ("REPLACE 9 1", "bad"),
    ("REPLACE 9 1 0 typo", "bad"),
    ("REPLACE 9 1 10000000.001 typo", "bad"),
    ("REPLACE 9 -1 5 typo", "bad"),
    ("REPLACE 9 1 0.002 typo", "missing"),
    ("REPLACE 9 9 0.002 typo", "missing"),
    ("REPLACE 3 1 0.002 typo", "conflict"),
    ("REPLACE 2 3 0.002 typo", "conflict"),
    ("REPLACE 1 1 300 typo", "conflict"),
    ("REPLACE 3 4 0.002 typo", "withdrawn"),
    ("REPLACE 2 4 0.002 typo", "shipped"),
    ("REPLACE 1 4 0.002 typo", "bad"),
  ] {
    expect mine.send(line).starts_with("ERR {code} ")
  }

  expect looks.map(look => mine.send(look)) == before
  mine.accepts(["REPLACE 1 4 0.003 typo"])
}

test "a replacement is still a repeat however its lot has been corrected since" {
  var mine = site.with_layered_pile()
  mine.accepts(["REPLACE 1 3 30 typo", "ASSAY 3 1 {rich} lab"])
  mine.accepts([each("ASSAY 3 2 {lean} umpire", "WITHDRAW 3 typo", "REPLACE 3 4 30 typo")])
  expect mine.send("REPLACE 1 3 30.0  typo", "bo") == "ERR exists there is already a lot 3"
  different = each(
    "REPLACE 1 3 30 Typo",
    "REPLACE 2 3 30 typo",
    "REPLACE 3 3 30 typo",
    "DEPOSIT 3 north 1 3 30 {lean}",
  )
  expect mine.send(different) == "ERR conflict there is already a lot 3, which differs"
  expect mine.send("HISTORY 3").lines()[1]
    == "deposit fe=60.0000 sio2=6.0000 al2o3=3.0000 p=0.1000 by=ann at=1970-01-01T00:00:00.000Z replaces=1"
}

test "a withdrawal and a deposit that match a replacement aren't taken for one" {
  var mine = site.with_layered_pile()
  mine.accepts(["WITHDRAW 1 typo", "DEPOSIT 3 north 1 3 30 {lean}"])
  expect mine.send("REPLACE 1 3 30 typo").starts_with("ERR conflict ")
}
