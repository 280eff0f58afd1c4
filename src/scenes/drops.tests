// Dropping a cut from a trial.
import server/scenarios
import ../main { with_server }
import ./client { accepts, expect_transcript, send }

with scenarios

// North has rich ore over lean, and south has poor ore.
fn begin_empty_trial() {
  accepts([
    "PILE north 3",
    "PILE south 2",
    "DEPOSIT 1 north 1 3 3000 fe=60 sio2=6 al2o3=3 p=0.1",
    "DEPOSIT 2 north 1 3 3000 fe=64 sio2=2 al2o3=1 p=0.06",
    "DEPOSIT 3 south 1 2 2000 fe=56 sio2=10 al2o3=5 p=0.14",
    "ORDER cape tonnes=950/1000/1050 fe=61.5/62/63",
    "BEGIN cape",
  ])
}

// The second cut is of the poor ore, and has a savepoint on each side of it.
fn try_three_cuts() {
  begin_empty_trial()
  accepts([
    "CUT top north 2 300",
    "SAVEPOINT early",
    "CUT top south 1 400",
    "SAVEPOINT late",
    "CUT face north 3 500",
  ])
}

test "a dropped cut's ore is back, and the next cut moves up" {
  with_server(() => {
    try_three_cuts()
    expect_transcript("""
      > DROP 2
      OK cuts=2 tonnes=800.000 fe=62.7500 sio2=3.2500 al2o3=1.6250 p=0.0725 breaches=tonnes-low
      > TRIAL
      LIST 2
      1 top north 2 tonnes=300.000 fe=64.0000 sio2=2.0000 al2o3=1.0000 p=0.0600
      2 face north 3 tonnes=500.000 fe=62.0000 sio2=4.0000 al2o3=2.0000 p=0.0800
      > LAYERS south 1
      LIST 1
      lot=3 tonnes=1000.000 fe=56.0000 sio2=10.0000 al2o3=5.0000 p=0.1400
      """)
  })
}

test "a refused drop changes nothing" {
  with_server(() => {
    try_three_cuts()
    accepts(["DROP 2"])
    expect_transcript("""
      > DROP 3
      ERR missing
      > DROP 0
      ERR missing
      > DROP last
      ERR bad
      > DROP 1 2
      ERR bad
      Bo> DROP 1
      ERR trial
      > BLEND
      OK cuts=2 tonnes=800.000 fe=62.7500 sio2=3.2500 al2o3=1.6250 p=0.0725 breaches=tonnes-low
      """)
    expect send("ann", "ROLLBACK early").starts_with("OK cuts=1 tonnes=300.000 ")
  })
}

test "a drop loses the savepoint after its cut, and keeps the one before" {
  with_server(() => {
    try_three_cuts()
    accepts(["DROP 2"])
    expect_transcript("""
      > ROLLBACK late
      ERR missing
      > ROLLBACK early
      OK cuts=1 tonnes=300.000 fe=64.0000 sio2=2.0000 al2o3=1.0000 p=0.0600 breaches=tonnes-low,fe-high
      """)
  })
}

test "the only cut can be dropped" {
  with_server(() => {
    begin_empty_trial()
    accepts(["CUT top north 2 300", "SAVEPOINT early"])
    expect_transcript("""
      > DROP 1
      OK cuts=0 tonnes=0.000 breaches=tonnes-low
      > DROP 1
      ERR missing
      """)
  })
}

test "a trial stays stale until its stale cut is dropped" {
  with_server(() => {
    begin_empty_trial()
    expect_transcript("""
      > CUT top south 1 400
      OK cuts=1 tonnes=400.000 fe=56.0000 sio2=10.0000 al2o3=5.0000 p=0.1400 breaches=tonnes-low,fe-low
      > CUT top north 1 100
      OK cuts=2 tonnes=500.000 fe=57.6000 sio2=8.4000 al2o3=4.2000 p=0.1240 breaches=tonnes-low,fe-low
      > CUT face north 3 600
      OK cuts=3 tonnes=1100.000 fe=60.0000 sio2=6.0000 al2o3=3.0000 p=0.1000 breaches=tonnes-high,fe-low
      Bo> ASSAY 3 1 fe=52 sio2=14 al2o3=7 p=0.18 lab sheet 45
      OK
      > DROP 2
      OK cuts=2 tonnes=1000.000 fe=59.6000 sio2=6.4000 al2o3=3.2000 p=0.1040 breaches=fe-low
      > BLEND
      ERR stale
      > DROP 1
      OK cuts=1 tonnes=600.000 fe=62.0000 sio2=4.0000 al2o3=2.0000 p=0.0800 breaches=tonnes-low
      > BLEND
      OK cuts=1 tonnes=600.000 fe=62.0000 sio2=4.0000 al2o3=2.0000 p=0.0800 breaches=tonnes-low
      """)
  })
}

test "a trial that's too heavy loses a cut, and only the rest are shipped" {
  with_server(() => {
    begin_empty_trial()
    accepts(["CUT top south 1 400", "CUT face north 3 600"])
    accepts(["ASSAY 3 1 fe=52 sio2=14 al2o3=7 p=0.18 lab sheet 45", "DROP 1"])
    expect_transcript("""
      > CUT top north 2 300
      OK cuts=2 tonnes=900.000 fe=62.6667 sio2=3.3333 al2o3=1.6667 p=0.0733 breaches=tonnes-low
      > CUT top north 2 400
      OK cuts=3 tonnes=1300.000 fe=63.0769 sio2=2.9231 al2o3=1.4615 p=0.0692 breaches=tonnes-high,fe-high
      Bo> BEGIN cape
      OK
      Bo> CUT top south 2 100
      OK cuts=1 tonnes=100.000 fe=52.0000 sio2=14.0000 al2o3=7.0000 p=0.1800 breaches=tonnes-low,fe-low
      > DROP 2
      OK cuts=2 tonnes=1000.000 fe=62.8000 sio2=3.2000 al2o3=1.6000 p=0.0720 breaches=none
      > COMMIT
      OK cuts=2 tonnes=1000.000 fe=62.8000 sio2=3.2000 al2o3=1.6000 p=0.0720 breaches=none
      > CUTS cape
      LIST 2
      1 face north 3 tonnes=600.000 fe=62.0000 sio2=4.0000 al2o3=2.0000 p=0.0800
      2 top north 2 tonnes=400.000 fe=64.0000 sio2=2.0000 al2o3=1.0000 p=0.0600
      > PILES
      LIST 2
      north stations=3 deposited=6000.000 remaining=5000.000 reclaimed=1000.000
      south stations=2 deposited=2000.000 remaining=2000.000 reclaimed=0.000
      """)

    // Bo's trial was for the shipment that has now been committed.
    expect_transcript("""
      Bo> DROP 1
      ERR committed
      """)
  })
}

// ## Cuts that others need

// Lot 3 covers lot 5 at north 1, and lot 6 closes the face of lot 7 at mid 2.
fn begin_trial_of_covered_ore() {
  accepts([
    "PILE north 2",
    "PILE mid 3",
    "DEPOSIT 1 north 1 2 2000 fe=61 sio2=5 al2o3=2 p=0.08",
    "DEPOSIT 5 north 1 2 1800 fe=60 sio2=6 al2o3=3 p=0.1",
    "DEPOSIT 3 north 1 1 500 fe=64 sio2=2 al2o3=1 p=0.06",
    "DEPOSIT 6 mid 1 1 100 fe=60 sio2=6 al2o3=3 p=0.1",
    "DEPOSIT 7 mid 2 3 2000 fe=64 sio2=2 al2o3=1 p=0.06",
    "ORDER bay tonnes=100/1000/2000 fe=61/62/64 p=0/0.08/0.12",
    "BEGIN bay",
  ])
}

test "an assay doesn't change which cuts can be dropped, and an unrelated cut is kept" {
  with_server(() => {
    begin_trial_of_covered_ore()
    expect_transcript("""
      > CUT top mid 1 100
      OK cuts=1 tonnes=100.000 fe=60.0000 sio2=6.0000 al2o3=3.0000 p=0.1000 breaches=fe-low
      > CUT face mid 2 100
      OK cuts=2 tonnes=200.000 fe=62.0000 sio2=4.0000 al2o3=2.0000 p=0.0800 breaches=none
      > CUT top mid 3 50
      OK cuts=3 tonnes=250.000 fe=62.4000 sio2=3.6000 al2o3=1.8000 p=0.0760 breaches=none
      > DROP 1
      ERR buried cut 2
      Bo> ASSAY 6 1 fe=50 sio2=6 al2o3=3 p=0.1 lab
      OK
      > DROP 1
      ERR buried cut 2
      > DROP 2
      OK cuts=2 tonnes=150.000 fe=61.3333 sio2=4.6667 al2o3=2.3333 p=0.0867 breaches=none
      > DROP 1
      OK cuts=1 tonnes=50.000 fe=64.0000 sio2=2.0000 al2o3=1.0000 p=0.0600 breaches=tonnes-low
      > BLEND
      OK cuts=1 tonnes=50.000 fe=64.0000 sio2=2.0000 al2o3=1.0000 p=0.0600 breaches=tonnes-low
      """)
  })
}

test "a cut that can't be made is passed over, and the cuts after it are still protected" {
  with_server(() => {
    begin_trial_of_covered_ore()
    accepts(["CUT top mid 3 50", "ASSAY 6 1 fe=50 sio2=6 al2o3=3 p=0.1 lab"])
    expect_transcript("""
      > CUT top mid 1 100
      OK cuts=2 tonnes=150.000 fe=54.6667 sio2=4.6667 al2o3=2.3333 p=0.0867 breaches=fe-low
      > CUT top north 1 500
      OK cuts=3 tonnes=650.000 fe=61.8462 sio2=2.6154 al2o3=1.3077 p=0.0662 breaches=none
      > CUT top north 1 150
      OK cuts=4 tonnes=800.000 fe=61.5000 sio2=3.2500 al2o3=1.6250 p=0.0725 breaches=none
      Bo> WITHDRAW 6 wrong pile
      OK
      > DROP 3
      ERR buried cut 4
      > DROP 2
      OK cuts=3 tonnes=700.000 fe=63.1429 sio2=2.8571 al2o3=1.4286 p=0.0686 breaches=none
      > BLEND
      OK cuts=3 tonnes=700.000 fe=63.1429 sio2=2.8571 al2o3=1.4286 p=0.0686 breaches=none
      """)
  })
}

test "once a replacement stops a cut holding, the cut that uncovered it can go" {
  with_server(() => {
    begin_trial_of_covered_ore()
    accepts(["CUT top mid 3 50", "CUT top north 1 500", "CUT top north 1 150"])
    expect_transcript("""
      Bo> REPLACE 5 8 2000 slip
      OK
      > BLEND
      ERR stale
      > DROP 2
      OK cuts=2 tonnes=200.000 fe=61.0000 sio2=5.0000 al2o3=2.5000 p=0.0900 breaches=none
      > REFRESH
      OK dropped=0 cuts=2 tonnes=200.000 fe=64.0000 sio2=2.0000 al2o3=1.0000 p=0.0600 breaches=none
      """)
  })
}
