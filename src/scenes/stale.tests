// How other controllers' writes make a trial stale, and what REFRESH makes of it.
import server/scenarios
import ../main { with_server }
import ./client { accepts, expect_transcript }

with scenarios

// Each pile has rich ore over lean. Lot 4 got its grade from an assay.
fn stock_yard() {
  accepts([
    "PILE north 1",
    "PILE south 2",
    "DEPOSIT 1 north 1 1 2000 fe=60 sio2=6 al2o3=3 p=0.1",
    "DEPOSIT 2 north 1 1 1000 fe=64 sio2=2 al2o3=1 p=0.06",
    "DEPOSIT 3 south 1 2 2000 fe=60 sio2=6 al2o3=3 p=0.1",
    "DEPOSIT 4 south 1 2 200 fe=63 sio2=3 al2o3=1 p=0.06",
    "ASSAY 4 1 fe=64 sio2=2 al2o3=1 p=0.06 lab",
    "ORDER cape tonnes=100/1000/2000 fe=61/62/64",
    "ORDER bay tonnes=100/1000/2000 fe=61/62/64",
    "ORDER dock tonnes=100/1000/2000 fe=61/62/64",
  ])
}

// Ann's only cut took lot 4, which lot 6 has since replaced. Lot 5 lies under it.
fn replace_lots_under_trial() {
  stock_yard()
  accepts(["BEGIN dock", "CUT top south 1 100"])
  accepts(["REPLACE 3 5 1000 slip", "REPLACE 4 6 200 wrong number"], "bo")
}

const assay_of_new_lot = "ASSAY 6 1 fe=62 sio2=4 al2o3=2 p=0.08 umpire"

test "another shipment's face cut makes a trial stale by a kilogram, and a refresh mends it" {
  with_server(() => {
    stock_yard()
    expect_transcript("""
      > BEGIN cape
      OK
      > CUT face north 1 1000
      OK cuts=1 tonnes=1000.000 fe=61.3333 sio2=4.6667 al2o3=2.3333 p=0.0867 breaches=none
      Bo> BEGIN bay
      OK
      Bo> CUT face north 1 1000
      OK cuts=1 tonnes=1000.000 fe=61.3333 sio2=4.6667 al2o3=2.3333 p=0.0867 breaches=none
      Bo> COMMIT
      OK cuts=1 tonnes=1000.000 fe=61.3333 sio2=4.6667 al2o3=2.3333 p=0.0867 breaches=none
      > COMMIT
      ERR stale
      > REFRESH
      OK dropped=0 cuts=1 tonnes=1000.000 fe=61.3333 sio2=4.6667 al2o3=2.3333 p=0.0867 breaches=none
      > COMMIT
      OK cuts=1 tonnes=1000.000 fe=61.3333 sio2=4.6667 al2o3=2.3333 p=0.0867 breaches=none
      > SOURCES bay 1
      LIST 2
      lot=2 tonnes=333.334 fe=64.0000 sio2=2.0000 al2o3=1.0000 p=0.0600
      lot=1 tonnes=666.666 fe=60.0000 sio2=6.0000 al2o3=3.0000 p=0.1000
      > SOURCES cape 1
      LIST 2
      lot=2 tonnes=333.333 fe=64.0000 sio2=2.0000 al2o3=1.0000 p=0.0600
      lot=1 tonnes=666.667 fe=60.0000 sio2=6.0000 al2o3=3.0000 p=0.1000
      """)
  })
}

test "a replacement makes a top cut stale only if it took that lot, even at the same weight" {
  with_server(() => {
    stock_yard()
    expect_transcript("""
      > BEGIN dock
      OK
      > CUT top south 1 100
      OK cuts=1 tonnes=100.000 fe=64.0000 sio2=2.0000 al2o3=1.0000 p=0.0600 breaches=none
      Bo> REPLACE 3 5 1000 slip
      OK
      > BLEND
      OK cuts=1 tonnes=100.000 fe=64.0000 sio2=2.0000 al2o3=1.0000 p=0.0600 breaches=none
      Bo> REPLACE 4 6 200 wrong number
      OK
      > BLEND
      ERR stale
      """)
  })
}

test "a stale trial takes a savepoint, which returns to the fresh ore after a refresh" {
  with_server(() => {
    replace_lots_under_trial()
    accepts([assay_of_new_lot])
    expect_transcript("""
      > TRIAL
      LIST 1
      1 top south 1 tonnes=100.000 fe=64.0000 sio2=2.0000 al2o3=1.0000 p=0.0600
      > SAVEPOINT early
      OK cuts=1 tonnes=100.000 fe=64.0000 sio2=2.0000 al2o3=1.0000 p=0.0600 breaches=none
      > REFRESH
      OK dropped=0 cuts=1 tonnes=100.000 fe=62.0000 sio2=4.0000 al2o3=2.0000 p=0.0800 breaches=none
      > ROLLBACK early
      OK cuts=1 tonnes=100.000 fe=62.0000 sio2=4.0000 al2o3=2.0000 p=0.0800 breaches=none
      """)
  })
}

test "a refresh that drops a cut loses the savepoint after it, and keeps the one before" {
  with_server(() => {
    replace_lots_under_trial()
    accepts([assay_of_new_lot, "SAVEPOINT early", "REFRESH"])
    expect_transcript("""
      > CUT top south 2 400
      OK cuts=2 tonnes=500.000 fe=60.8000 sio2=5.2000 al2o3=2.6000 p=0.0920 breaches=fe-low
      > SAVEPOINT late
      OK cuts=2 tonnes=500.000 fe=60.8000 sio2=5.2000 al2o3=2.6000 p=0.0920 breaches=fe-low
      Bo> REPLACE 5 7 599.998 second slip
      OK
      > REFRESH
      OK dropped=1 cuts=1 tonnes=100.000 fe=62.0000 sio2=4.0000 al2o3=2.0000 p=0.0800 breaches=none
      > ROLLBACK late
      ERR missing
      > ROLLBACK early
      OK cuts=1 tonnes=100.000 fe=62.0000 sio2=4.0000 al2o3=2.0000 p=0.0800 breaches=none
      """)
  })
}
