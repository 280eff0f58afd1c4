import runtime
import ./site

test "a trial keeps a running blend, and leaves the piles alone" {
  var mine = site.with_layered_pile()
  piles = mine.send("PILES")
  mine.accepts(["BEGIN cape"])
  expect mine.send("BLEND") == "OK cuts=0 tonnes=0.000 breaches=tonnes-low"
  expect mine.send("CUT top north 2 50")
    == "OK cuts=1 tonnes=50.000 fe=64.0000 sio2=2.0000 al2o3=1.0000 p=0.0600 breaches=tonnes-low,fe-high"
  expect mine.send("CUT face north 1 150")
    == "OK cuts=2 tonnes=200.000 fe=62.5000 sio2=3.5000 al2o3=1.7500 p=0.0750 breaches=none"
  expect mine.send("TRIAL") == """
    LIST 2
    1 top north 2 tonnes=50.000 fe=64.0000 sio2=2.0000 al2o3=1.0000 p=0.0600
    2 face north 1 tonnes=150.000 fe=62.0000 sio2=4.0000 al2o3=2.0000 p=0.0800
    """
  expect mine.send("PILES") == piles
}

test "only the controller who tried a cut sees its hole, until the trial ends" {
  var mine = site.with_layered_pile()
  mine.accepts(["BEGIN cape", "CUT top north 2 200"])
  expect mine.send("LAYERS north 2") == "LIST 0"
  expect mine.send("LAYERS north 2", "bo").starts_with("LIST 2")
  mine.accepts(["ABORT"])
  expect mine.send("LAYERS north 2").starts_with("LIST 2")
}

test "a trial's earlier cuts decide what its next can reach" {
  var mine = site.with_layered_pile()
  mine.accepts(["BEGIN cape"])
  expect mine.send("CUT face north 2 10") == "ERR buried there is ore on both sides of station 2"
  mine.accepts(["CUT top north 3 200", "CUT face north 2 10"])
  expect mine.send("CUT top north 2 191") == "ERR short the station holds only 190.000 tonnes"
  expect mine.send("CUT side north 2 1") == "ERR bad a method is top or face"
  expect mine.send("BLEND").starts_with("OK cuts=2 tonnes=210.000 ")
}

test "a session has one trial at a time" {
  var mine = site.with_layered_pile()
  expect mine.send(each("CUT top north 1 1", "BLEND", "TRIAL", "ABORT"))
    == "ERR trial BEGIN a trial first"
  expect mine.send("BEGIN ghost") == "ERR missing there is no shipment ghost"
  mine.accepts(["BEGIN cape"])
  expect mine.send("BEGIN dock") == "ERR trial a trial for cape is in progress"
}

test "a deposit makes a trial stale only if it changes what a cut takes" {
  var mine = site.with_layered_pile()
  mine.accepts(["BEGIN cape", "CUT top north 1 10", "CUT top north 2 10"])
  mine.accepts(["DEPOSIT 3 north 3 3 5 {site.lean}"], "bo")
  mine.accepts(["BLEND"])
  mine.accepts(["DEPOSIT 4 north 2 2 5 {site.lean}"], "bo")
  expect mine.send(each("BLEND", "CUT top north 3 1", "STATIONS north", "RANK 1"))
    == "ERR stale cut 2 would now take different ore"
}

test "a trial has at most a thousand cuts" {
  var mine = site.with_layered_pile()
  mine.accepts(["BEGIN cape"])
  for _ in 0..1_000 { mine.accepts(["CUT top north 1 0.001"]) }
  expect mine.send(each("CUT top north 1 0.001", "RANK 1"))
    == "ERR full a trial has at most 1000 cuts"
}

test "short memory is noticed after a line's form, and before its trial" {
  var mine = site.with_layered_pile()
  runtime.simulate_memory_shortage(true)
  expect mine.send("CUT top north 1").starts_with("ERR bad ")
  expect mine.send(each("CUT top north 1 1", "SAVEPOINT here", "REFRESH"))
    == "ERR down nothing was saved"
  expect mine.send("UNDO") == "ERR trial BEGIN a trial first"
}

test "rolling back restores the blend and the ore, and forgets later savepoints" {
  var mine = site.with_layered_pile()
  mine.accepts(["BEGIN cape", "CUT top north 1 50", "SAVEPOINT first"])
  (blend, stations) = (mine.send("BLEND"), mine.send("STATIONS north"))
  mine.accepts(["CUT face north 1 150", "SAVEPOINT second", "CUT face north 2 10"])
  expect mine.send("ROLLBACK first") == blend
  expect mine.send("STATIONS north") == stations
  expect mine.send("CUT face north 2 10").starts_with("ERR buried ")

  mine.accepts(["CUT top north 2 1", "CUT top north 3 1"])
  expect mine.send("ROLLBACK second") == "ERR missing there is no savepoint second"
  expect mine.send("ROLLBACK first") == blend
}

test "undo takes back one cut, and the savepoints after it" {
  var mine = site.with_layered_pile()
  mine.accepts(["BEGIN cape", "CUT top north 1 50", "SAVEPOINT here"])
  expect mine.send("UNDO") == "OK cuts=0 tonnes=0.000 breaches=tonnes-low"
  expect mine.send("UNDO") == "ERR missing there is no cut to undo"
  expect mine.send("ROLLBACK here") == "ERR missing there is no savepoint here"
}

test "a savepoint can be moved, even when the trial has as many as it may" {
  var mine = site.with_layered_pile()
  mine.accepts(["BEGIN cape"])
  for n in 0..1_000 { mine.accepts(["SAVEPOINT s{n}"]) }
  expect mine.send("SAVEPOINT extra") == "ERR full a trial has at most 1000 savepoints"
  mine.accepts(["CUT top north 1 5", "SAVEPOINT s0", "CUT top north 1 5"])
  expect mine.send("ROLLBACK s0").starts_with("OK cuts=1 ")
}

test "refreshing takes the ore that's there now, and drops the cuts that can't be made" {
  var mine = site.with_layered_pile()
  mine.accepts(["BEGIN cape", "CUT top north 1 200", "CUT face north 2 10", "CUT top north 3 1"])
  mine.accepts(["DEPOSIT 3 north 1 1 50 {site.rich}"], "bo")
  expect mine.send("REFRESH")
    == "OK dropped=2 cuts=1 tonnes=200.000 fe=63.0000 sio2=3.0000 al2o3=1.5000 p=0.0700 breaches=none"
  mine.accepts(["BLEND"])
}

test "a stale trial can also be mended by going back" {
  var mine = site.with_layered_pile()
  mine.accepts(["BEGIN cape", "CUT top north 1 10", "SAVEPOINT safe", "CUT top north 2 10"])
  mine.accepts(["DEPOSIT 3 north 2 2 50 {site.lean}"], "bo")
  mine.accepts([each("UNDO", "ROLLBACK safe"), "BLEND"])
}

test "dropping a cut gives its ore back, and forgets just the savepoints after it" {
  var mine = site.with_layered_pile()
  mine.accepts(["BEGIN cape", "CUT top north 1 50", "SAVEPOINT before"])
  mine.accepts(["CUT top north 2 150", "SAVEPOINT after", "CUT face north 3 150", "SAVEPOINT end"])
  expect mine.send("DROP 2")
    == "OK cuts=2 tonnes=200.000 fe=62.5000 sio2=3.5000 al2o3=1.7500 p=0.0750 breaches=none"
  expect mine.send("LAYERS north 2") == mine.send("LAYERS north 2", "bo")
  expect mine.send("ROLLBACK {each("after", "end")}").starts_with("ERR missing ")
  expect mine.send("ROLLBACK before").starts_with("OK cuts=1 tonnes=50.000 ")
}

test "a drop's form is checked first, then its trial, and then its number" {
  var mine = site.with_layered_pile()
  malformed = each("DROP", "DROP -1", "DROP +1", "DROP 1.0", "DROP 1 1")
  absent = each("DROP 0", "DROP 2", "DROP 1001", "DROP {"9".repeat(40)}")
  expect mine.send(malformed).starts_with("ERR bad ")
  expect mine.send(absent) == "ERR trial BEGIN a trial first"
  mine.accepts(["BEGIN cape", "CUT top north 1 50"])
  expect mine.send(absent) == "ERR missing the trial has 1 cut"
  mine.accepts(["BEGIN cape", "CUT face north 3 200", "COMMIT"], "bo")
  expect mine.send(absent).starts_with("ERR committed ")
}

test "a cut can't be dropped until the later cut that needs it has gone" {
  (needed, needy) = each(
    ("CUT top north 1 100", "CUT top north 1 50"),           // It uncovers a layer.
    ("CUT top north 1 200", "CUT face north 2 50"),          // It opens a face.
    ("CUT top north 1 50", "CUT face north 1 30"),           // It sets a face's proportions.
    ("CUT face north 1 0.001", "CUT face north 1 199.999"),  // It moves a kilogram of rounding.
  )
  var mine = site.with_layered_pile()
  mine.accepts(["BEGIN cape", needed, "CUT top north 3 10", needy, "SAVEPOINT end"])
  (blend, cuts) = (mine.send("BLEND"), mine.send("TRIAL"))
  expect mine.send("DROP 1") == "ERR buried cut 3 can't take the same ore without cut 1"
  expect mine.send("TRIAL") == cuts and mine.send("ROLLBACK end") == blend
  mine.accepts(["DROP 3", "DROP 1", "COMMIT EXCEPT a small ship"])
}

test "a cut that has stopped holding doesn't keep the one that uncovered it, and can't be shipped" {
  var mine = site.with_layered_pile()
  mine.accepts(["BEGIN cape", "CUT top north 2 100", "CUT top north 2 50"])
  mine.accepts(["ASSAY 2 1 fe=50 sio2=2 al2o3=1 p=0.06 lab", "REPLACE 1 3 300 typo"], "bo")
  expect mine.send("DROP 1").starts_with("OK cuts=1 tonnes=50.000 fe=60.0000 ")
  expect mine.send(each("BLEND", "COMMIT EXCEPT urgent"))
    == "ERR stale cut 1 would now take different ore"
  expect mine.send("REFRESH").starts_with("OK dropped=0 cuts=1 tonnes=50.000 fe=50.0000 ")
}

test "a drop changes no record, and nobody else's trial" {
  var mine = site.with_layered_pile()
  for who in ["ann", "bo"] {
    mine.accepts(["BEGIN cape", "CUT top north 1 50", "CUT face north 3 150", "SAVEPOINT end"], who)
  }

  looks = ["PILES", "SHIPMENTS", "CUTS cape", "TRIAL", "STATIONS north", "ROLLBACK end"]
  before = looks.map(look => mine.send(look, "bo"))
  mine.accepts(["DROP 1"])
  expect looks.map(look => mine.send(look, "bo")) == before
}

test "a commit takes the ore, records where it came from, and ends the trial" {
  var mine = site.with_layered_pile()
  mine.accepts(["BEGIN cape", "CUT top north 2 50", "CUT face north 1 150"])
  (blend, cuts, stations) = (mine.send("BLEND"), mine.send("TRIAL"), mine.send("STATIONS north"))
  expect mine.send("COMMIT") == blend
  expect mine.send("COMMIT") == "ERR trial BEGIN a trial first"
  expect mine.send("STATIONS north") == stations
  expect mine.send("PILES")
    == "LIST 1\nnorth stations=3 deposited=600.000 remaining=400.000 reclaimed=200.000"
  expect mine.send("SHIPMENTS") == "LIST 2\ncape committed\ndock open"
  expect mine.send("CUTS cape") == cuts
  expect mine.send("SOURCES cape 2") == """
    LIST 2
    lot=2 tonnes=75.000 fe=64.0000 sio2=2.0000 al2o3=1.0000 p=0.0600
    lot=1 tonnes=75.000 fe=60.0000 sio2=6.0000 al2o3=3.0000 p=0.1000
    """
  expect mine.send("SOURCES cape 3") == "ERR missing cape has no cut 3"
  expect mine.send("CUTS dock") == "LIST 0"
  expect mine.send("CUTS ghost") == "ERR missing there is no shipment ghost"
}

test "a blend outside its limits commits only with a reason, which is recorded" {
  var mine = site.with_layered_pile()
  piles = mine.send("PILES")
  mine.accepts(["BEGIN cape", "CUT top north 1 100"], "bo")
  expect mine.send("COMMIT", "bo") == "ERR limits tonnes-low,fe-high needs COMMIT EXCEPT reason"
  for reason in ["", " \u{a0}", " \u{1b}[2J"] {
    expect mine.send("COMMIT EXCEPT{reason}", "bo").starts_with("ERR bad ")
  }

  expect mine.send("PILES") == piles
  mine.accepts(["COMMIT EXCEPT Müller agreed by phone"], "bo")
  expect mine.send("SHIPMENT cape") == """
    LIST 3
    target tonnes=180.000/200.000/220.000 fe=61.000/62.000/63.000
    committed tonnes=100.000 fe=64.0000 sio2=2.0000 al2o3=1.0000 p=0.0600 by=bo at=1970-01-01T00:00:00.000Z
    exception breaches=tonnes-low,fe-high reason=Müller agreed by phone
    """
  expect mine.send("SHIPMENTS") == "LIST 2\ncape excepted\ndock open"
}

test "an exception can't cover an empty blend, or one that needs none" {
  var mine = site.with_layered_pile()
  mine.accepts(["BEGIN cape"])
  expect mine.send(each("COMMIT", "COMMIT EXCEPT why not")) == "ERR empty the trial has no cuts"
  mine.accepts(["CUT face north 1 200"])
  expect mine.send("COMMIT EXCEPT just in case") == "ERR needless the blend is within its limits"
  mine.accepts(["COMMIT"])
}

test "ore that one shipment has committed is gone for another, exception or not" {
  var mine = site.with_layered_pile()
  mine.accepts(["BEGIN cape", "CUT face north 1 200"])
  mine.accepts(["BEGIN dock", "CUT top north 3 20", "CUT top north 1 180"], "bo")
  mine.accepts(["COMMIT"])
  stations = mine.send("STATIONS north")
  expect mine.send(each("COMMIT", "COMMIT EXCEPT urgent"), "bo")
    == "ERR stale cut 2 can no longer be made: the station holds only 0.000 tonnes"
  expect mine.send("STATIONS north") == stations
}

test "two shipments can share a layer that has enough for both" {
  var mine = site.with_layered_pile()
  mine.accepts(["BEGIN cape", "CUT top north 2 50", "CUT face north 1 150"])
  mine.accepts(["BEGIN dock", "CUT top north 2 50", "CUT face north 3 150", "COMMIT"], "bo")
  mine.accepts(["COMMIT"])
  expect mine.send("LAYERS north 2").starts_with("LIST 1\nlot=1 tonnes=100.000 ")
}

test "a shipment is committed once" {
  var mine = site.with_layered_pile()
  mine.accepts(["BEGIN cape", "CUT face north 1 200"])
  mine.accepts(["BEGIN cape", "CUT face north 3 200", "COMMIT"], "bo")
  refusal = "ERR committed it was committed by=bo at=1970-01-01T00:00:00.000Z"
  expect mine.send(each("COMMIT", "BLEND")) == refusal
  mine.accepts(["ABORT"])
  expect mine.send("BEGIN cape") == refusal
}

test "a trial for a shipment that another has committed doesn't hide ore that's still there" {
  var mine = site.with_layered_pile()
  mine.accepts(["BEGIN cape", "CUT face north 1 200"])
  mine.accepts(["BEGIN cape", each("CUT face north 3 200", "CUT face north 1 200"), "COMMIT"], "bo")
  survey = each("LAYERS north 1", "STATIONS north")
  expect mine.send(survey) == "ERR committed it was committed by=bo at=1970-01-01T00:00:00.000Z"
  mine.accepts(["ABORT"])
  expect mine.send(survey) == mine.send(survey, "bo")
}

test "the heaviest trial that the limits allow doesn't overflow" {
  var mine =
    site.after(["PILE a 4", "ORDER cape tonnes=1/2/3 fe=0/0/100 p=99.998/99.999/100", "BEGIN cape"])
  for lot in 0..1_000 {
    station = 1 + lot / 250
    mine.accepts(["DEPOSIT {lot} a {station} {station} 10000000 fe=100 sio2=0 al2o3=0 p=0"])
  }

  expect mine.send("RANK 10000000 1").starts_with("LIST 1\ntop a 1 2.000 miss=9999900.00 ")
  for cut in 0..1_000 { mine.accepts(["CUT top a {1 + cut % 4} 10000000"]) }
  expect mine.send("COMMIT EXCEPT all of it")
    == "OK cuts=1000 tonnes=10000000000.000 fe=100.0000 sio2=0.0000 al2o3=0.0000 p=0.0000 "
      + "breaches=tonnes-high,p-low"
}

test "an assay doesn't let a cut be dropped that another needs" {
  var mine = site.with_layered_pile()
  mine.accepts(["BEGIN cape", "CUT top north 1 200", "CUT face north 2 50", "CUT top north 3 10"])
  mine.accepts(["ASSAY 1 1 fe=50 sio2=6 al2o3=3 p=0.1 lab"], "bo")
  expect mine.send("DROP 1") == "ERR buried cut 2 can't take the same ore without cut 1"
  expect mine.send("REFRESH").starts_with("OK dropped=0 cuts=3 ")
}
