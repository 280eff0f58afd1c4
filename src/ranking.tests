import ./site { Site }

// Returns each ranked cut and its miss.
fn ranked(edit mine: Site, request: Str) -> List<Text> {
  mine.send(request).lines()[1..].map(line => line.words().list()[..5].join(" "))
}

test "only reachable cuts are ranked, and the closest come first" {
  var mine = site.with_layered_pile()
  mine.accepts(["BEGIN cape"])
  expect ranked(edit mine, "RANK 150") == [
    "face north 1 150.000 miss=0.00",
    "face north 3 150.000 miss=0.00",
    "top north 1 150.000 miss=66.67",
    "top north 2 150.000 miss=66.67",
    "top north 3 150.000 miss=66.67",
  ]
}

test "the ranking follows the trial, and stops at the tonnage that's aimed for" {
  var mine = site.with_layered_pile()
  mine.accepts(["BEGIN cape", "CUT top north 2 100"])
  expect mine.send("RANK 500 1")
    == "LIST 1\ntop north 2 100.000 miss=0.00 tonnes=200.000 "
      + "fe=62.0000 sio2=4.0000 al2o3=2.0000 p=0.0800 breaches=none"
  mine.accepts(["CUT top north 2 100"])
  expect mine.send("RANK 500") == "LIST 0"
}

test "the analyte that's worst off decides, then the rest, then the size of the cut" {
  var mine = site.after([
    "PILE a 6",
    "DEPOSIT 1 a 2 2 50 fe=62 sio2=4 al2o3=2 p=0.101",
    "DEPOSIT 2 a 3 3 50 fe=61.1 sio2=4 al2o3=2 p=0.09",
    "DEPOSIT 3 a 4 4 20 fe=63.8 sio2=4 al2o3=2 p=0.01",
    "DEPOSIT 4 a 5 5 50 fe=63.8 sio2=9 al2o3=2 p=0.01",
    "ORDER cape tonnes=90/100/110 fe=61/62/64 p=0/0/0.1",
    "BEGIN cape",
  ])
  expect ranked(edit mine, "RANK 40").filter(line => line.starts_with("top")) == [
    "top a 5 40.000 miss=90.00",
    "top a 4 20.000 miss=90.00",
    "top a 3 40.000 miss=90.00",
    "top a 2 40.000 miss=101.00",
  ]
}

test "following the ranking blends two piles that are each out of limits" {
  var mine = site.after([
    "PILE low 5",
    "PILE high 5",
    "DEPOSIT 1 low 1 5 5000 fe=58 sio2=7 al2o3=3 p=0.1",
    "DEPOSIT 2 high 1 5 5000 {site.rich}",
    "ORDER cape tonnes=2950/3000/3050 fe=61.8/62/62.2 sio2=0/3.7/4",
    "BEGIN cape",
  ])
  for _ in 0..30 {
    best = mine.send("RANK 100 1").lines()[1].words().list()[..4].join(" ")
    mine.accepts(["CUT {best}"])
  }

  expect mine.send("COMMIT").starts_with("OK cuts=30 tonnes=3000.000 fe=62.0000 ")
}

test "a ranking has from 1 to 100 cuts" {
  var mine = site.after([
    "PILE a 100",
    "DEPOSIT 1 a 1 100 100 {site.rich}",
    "ORDER cape tonnes=1/2/3 fe=61/62/63",
    "BEGIN cape",
  ])
  expect mine.send("RANK 1").starts_with("LIST 10\n")
  expect mine.send("RANK 1 100").starts_with("LIST 100\n")
  expect mine.send(each("RANK", "RANK 0", "RANK 1 0", "RANK 1 101")).starts_with("ERR bad ")
}

test "a cut towards the aim beats one away from it, even if their misses look the same" {
  var mine = site.after([
    "PILE base 1",
    "PILE east 20",
    "PILE west 1",
    "DEPOSIT 1 base 1 1 160000 fe=62.5 sio2=4 al2o3=2 p=0.1",
    "DEPOSIT 2 east 1 20 20000 fe=64 sio2=4 al2o3=2 p=0.1",
    "DEPOSIT 3 west 1 1 1000 fe=60 sio2=4 al2o3=2 p=0.1",
    "ORDER cape tonnes=160000/170000/180000 fe=61/62/100",
    "BEGIN cape",
    "CUT top base 1 160000",
  ])
  expect ranked(edit mine, "RANK 100 3") == [
    "top west 1 100.000 miss=1.32",
    "face west 1 100.000 miss=1.32",
    "top east 1 100.000 miss=1.32",
  ]
}

test "the least difference in grade decides a 100 kg cut for the largest order" {
  var mine = site.after([
    "PILE a 3",
    "DEPOSIT 1 a 1 1 1 fe=50.001 sio2=0 al2o3=0 p=0",
    "DEPOSIT 2 a 2 2 9999999.9 fe=50.002 sio2=0 al2o3=0 p=0",
    "DEPOSIT 3 a 3 3 1 fe=50 sio2=0 al2o3=0 p=0",
    "ORDER cape tonnes=1/10000000/10000000 fe=0/0/100",
    "BEGIN cape",
    "CUT top a 2 9999999.9",
  ])
  expect ranked(edit mine, "RANK 1 1") == ["top a 3 0.100 miss=50.01"]
}
