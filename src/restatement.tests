import ./site { lean, rich, Site }

// Cape has sailed with 100 tonnes each of lots 1 and 2, from two cuts, at fe=62 in 61/62/63.
fn with_cape_committed() -> Site {
  var mine = site.with_layered_pile()
  mine.accepts(["BEGIN cape", "CUT face north 1 150", "CUT top north 1 50", "COMMIT"])
  mine
}

test "a shipment keeps its record, and is restated while a grade differs" {
  var mine = with_cape_committed()
  record = mine.send("SHIPMENT cape")
  cuts = (mine.send("CUTS cape"), mine.send("SOURCES cape 1"))
  mine.accepts(["ASSAY 1 1 {lean} the same"])
  expect mine.send("SHIPMENT cape") == record

  mine.accepts(["ASSAY 1 2 fe=59 sio2=7 al2o3=2 p=0.12 lab"])
  expect mine.send("SHIPMENT cape")
    == record.replace("LIST 2", "LIST 3")
      + "\nrestated tonnes=200.000 fe=61.5000 sio2=4.5000 al2o3=1.5000 p=0.0900 breaches=none"
  expect (mine.send("CUTS cape"), mine.send("SOURCES cape 1")) == cuts
  expect mine.send("SHIPMENTS") == "LIST 2\ncape committed\ndock open"

  mine.accepts(["ASSAY 1 3 {lean} umpire"])
  expect mine.send("SHIPMENT cape") == record
}

test "a shipment is restated even if two assays cancel out" {
  var mine = with_cape_committed()
  mine.accepts(["ASSAY 1 1 {rich} swapped samples", "ASSAY 2 1 {lean} swapped samples"])
  expect mine.send("SHIPMENT cape").ends_with(
    "\nrestated tonnes=200.000 fe=62.0000 sio2=4.0000 al2o3=2.0000 p=0.0800 breaches=none"
  )
}

test "a shipment is compared with the grade that it was committed with, not the deposit's" {
  var mine = site.with_layered_pile()
  mine.accepts(["ASSAY 1 1 fe=59 sio2=6 al2o3=3 p=0.1 lab"])
  mine.accepts(["BEGIN cape", "CUT face north 1 200", "COMMIT"])
  expect mine.send("SHIPMENT cape").starts_with("LIST 2\n")
  mine.accepts(["ASSAY 1 2 {lean} umpire"])
  expect mine.send("SHIPMENT cape").contains("\nrestated tonnes=200.000 fe=62.0000 ")
}

test "a shipment is offspec for a breach that's too small to show" {
  var mine = site.after([
    "PILE north 1",
    "DEPOSIT 1 north 1 1 9999999.999 fe=63 sio2=0 al2o3=0 p=0",
    "DEPOSIT 2 north 1 1 0.001 fe=63 sio2=0 al2o3=0 p=0",
    "ORDER cape tonnes=1/2/10000000 fe=61/62/63",
    "BEGIN cape",
    "CUT top north 1 10000000",
    "COMMIT",
    "ASSAY 2 1 fe=63.001 sio2=0 al2o3=0 p=0 lab",
  ])
  expect mine.send("SHIPMENTS") == "LIST 1\ncape committed offspec"
  expect mine.send("SHIPMENT cape")
    .ends_with(" fe=63.0000 sio2=0.0000 al2o3=0.0000 p=0.0000 breaches=fe-high")
}

test "an exception covers only the breaches that were committed" {
  var mine = site.with_layered_pile()
  mine.accepts(["BEGIN cape", "CUT top north 1 100", "COMMIT EXCEPT agreed"])
  for at, (iron, breaches, status) in [
    (70, "tonnes-low,fe-high", "excepted"),
    (60, "tonnes-low,fe-low", "excepted offspec"),
    (61, "tonnes-low", "excepted"),
  ] {
    mine.accepts(["ASSAY 2 {at + 1} fe={iron} sio2=2 al2o3=1 p=0.06 lab"])
    expect mine.send("SHIPMENTS") == "LIST 2\ncape {status}\ndock open"
    expect mine.send("SHIPMENT cape").lines()[3..] == [
      "exception breaches=tonnes-low,fe-high reason=agreed",
      "restated tonnes=100.000 fe={iron}.0000 sio2=2.0000 al2o3=1.0000 p=0.0600 breaches={breaches}",
    ]
  }
}

test "a trace adds up a lot over each committed shipment's cuts" {
  var mine = with_cape_committed()
  mine.accepts(["BEGIN dock", "CUT top north 2 30", "ASSAY 1 1 fe=57 sio2=6 al2o3=3 p=0.1 lab"])
  cape =
    "cape took=100.000 tonnes=200.000 fe=60.5000 sio2=4.0000 al2o3=2.0000 p=0.0800 breaches=fe-low"
  expect mine.send("TRACE 2") == "LIST 1\n{cape}"

  mine.accepts(["COMMIT EXCEPT small"])
  dock = "dock took=30.000 tonnes=30.000 fe=64.0000 sio2=2.0000 al2o3=1.0000 p=0.0600 "
    + "breaches=tonnes-low,fe-high"
  expect mine.send("TRACE 2") == "LIST 2\n{cape}\n{dock}"
  expect mine.send("TRACE 2 {each("cape", "d")}") == "LIST 1\n{dock}"
  expect mine.send("TRACE 1") == "LIST 1\n{cape}"
  expect mine.send("TRACE 9") == "ERR missing there is no lot 9"
  expect mine.send("TRACE 9 Cape").starts_with("ERR bad ")
}

test "a trace's page has a hundred takers, however many other shipments are between them" {
  var mine = site.with_layered_pile()
  mine.accepts(["DEPOSIT 3 north 2 2 200 {rich}"])
  for n in 100..=301 {
    mine.accepts(["ORDER s{n} tonnes=0.1/0.1/0.1 fe=63/64/65", "BEGIN s{n}"])
    mine.accepts(["CUT top north {1 + n % 2} 0.1", "COMMIT"])
  }

  first_page = mine.send("TRACE 3").lines().map(line => copy line.cut(' ').0)
  expect first_page.size == 101 and first_page[1] == "s101" and first_page[100] == "s299"
  expect mine.send("TRACE 3 s299").starts_with("LIST 1\ns301 took=0.100 ")
}
