// Assays and withdrawals, and what they do to trials and to ships that have sailed.
import server/scenarios
import ../main { with_server }
import ./client { accepts, expect_transcript, expect_unchanged, lose_power_and_restart }

with scenarios

// Cape sails with 500 tonnes each of lots 1 and 2, and bay is still open.
fn ship_cape() {
  accepts([
    "PILE north 2",
    "DEPOSIT 1 north 1 2 2000 fe=60 sio2=6 al2o3=3 p=0.1",
    "DEPOSIT 2 north 1 2 2000 fe=64 sio2=2 al2o3=1 p=0.06",
    "ORDER cape tonnes=950/1000/1050 fe=61.5/62/63",
    "ORDER bay tonnes=400/500/600 fe=61.5/62/63",
    "BEGIN cape",
    "CUT face north 1 1000",
    "COMMIT",
  ])
}

const first_assay = "ASSAY 2 1 fe=62 sio2=4 al2o3=2 p=0.07 lab sheet 41"

// Lot 2 ends with the grade that it was deposited with.
fn assay_three_times() {
  accepts([first_assay])
  accepts(["ASSAY 2 2 fe=62 sio2=4 al2o3=2 p=0.07 repeat sample"], "bo")
  accepts(["ASSAY 2 3 fe=64 sio2=2 al2o3=1 p=0.06 umpire"], "bo")
}

// Lot 3 is withdrawn. Bay then sails with all of lot 4, and is exactly on its upper limit.
fn correct_lots_and_ship_both() {
  ship_cape()
  assay_three_times()
  accepts([
    "DEPOSIT 3 north 2 2 9000 fe=58 sio2=8 al2o3=4 p=0.12",
    "DEPOSIT 4 north 2 2 100 fe=59 sio2=7 al2o3=3.5 p=0.11",
  ])
  accepts(["WITHDRAW 3 wrong pile"], "bo")
  accepts(["BEGIN bay", "CUT top north 2 500", "COMMIT"])
}

test "a late assay changes the grade in the yard, and no tonnes" {
  with_server(() => {
    ship_cape()
    expect_transcript("""
      > ASSAY 2 1 fe=62 sio2=4 al2o3=2 p=0.07 lab sheet 41
      OK
      > LAYERS north 1
      LIST 2
      lot=2 tonnes=500.000 fe=62.0000 sio2=4.0000 al2o3=2.0000 p=0.0700
      lot=1 tonnes=500.000 fe=60.0000 sio2=6.0000 al2o3=3.0000 p=0.1000
      > LOT 2
      OK pile=north first=1 last=2 tonnes=2000.000 fe=62.0000 sio2=4.0000 al2o3=2.0000 p=0.0700 by=ann at=…
      > PILES
      LIST 1
      north stations=2 deposited=4000.000 remaining=3000.000 reclaimed=1000.000
      """)
  })
}

test "a ship that has sailed keeps its record, and is restated" {
  with_server(() => {
    ship_cape()
    accepts([first_assay])
    expect_transcript("""
      > SHIPMENT cape
      LIST 3
      target tonnes=950.000/1000.000/1050.000 fe=61.500/62.000/63.000
      committed tonnes=1000.000 fe=62.0000 sio2=4.0000 al2o3=2.0000 p=0.0800 by=ann at=…
      restated tonnes=1000.000 fe=61.0000 sio2=5.0000 al2o3=2.5000 p=0.0850 breaches=fe-low
      > SOURCES cape 1
      LIST 2
      lot=2 tonnes=500.000 fe=64.0000 sio2=2.0000 al2o3=1.0000 p=0.0600
      lot=1 tonnes=500.000 fe=60.0000 sio2=6.0000 al2o3=3.0000 p=0.1000
      > SHIPMENTS
      LIST 2
      bay open
      cape committed offspec
      > TRACE 2
      LIST 1
      cape took=500.000 tonnes=1000.000 fe=61.0000 sio2=5.0000 al2o3=2.5000 p=0.0850 breaches=fe-low
      > TRACE 2 cape
      LIST 0
      """)
  })
}

test "a refused correction changes nothing" {
  with_server(() => {
    ship_cape()
    accepts([first_assay])
    expect_unchanged(["HISTORY 2", "STATIONS north", "PILES"], () => {
      expect_transcript("""
        > ASSAY 2 1 fe=62 sio2=4 al2o3=2 p=0.07 lab sheet 41
        ERR exists
        > ASSAY 2 3 fe=62 sio2=4 al2o3=2 p=0.07 lab sheet 42
        ERR missing
        > ASSAY 2 101 fe=62 sio2=4 al2o3=2 p=0.07 lab sheet 42
        ERR bad
        > ASSAY 2 2 fe=62 sio2=4 al2o3=2 p=0.07
        ERR bad
        > ASSAY 2 2 fe=95 sio2=4 al2o3=2 p=0.07 lab sheet 42
        ERR bad
        > WITHDRAW 2 wrong pile
        ERR shipped
        > HISTORY 9
        ERR missing
        """)
    })
  })
}

test "an assay that repeats the grade leaves a trial alone, and one that changes it doesn't" {
  with_server(() => {
    ship_cape()
    accepts([first_assay])
    expect_transcript("""
      > BEGIN bay
      OK
      > CUT top north 2 500
      OK cuts=1 tonnes=500.000 fe=62.0000 sio2=4.0000 al2o3=2.0000 p=0.0700 breaches=none
      Bo> ASSAY 2 2 fe=62 sio2=4 al2o3=2 p=0.07 repeat sample
      OK
      > BLEND
      OK cuts=1 tonnes=500.000 fe=62.0000 sio2=4.0000 al2o3=2.0000 p=0.0700 breaches=none
      Bo> ASSAY 2 3 fe=64 sio2=2 al2o3=1 p=0.06 umpire
      OK
      > COMMIT
      ERR stale
      > REFRESH
      OK dropped=0 cuts=1 tonnes=500.000 fe=64.0000 sio2=2.0000 al2o3=1.0000 p=0.0600 breaches=fe-high
      > COMMIT
      ERR limits
      > ABORT
      OK
      > SHIPMENT cape
      LIST 2
      target tonnes=950.000/1000.000/1050.000 fe=61.500/62.000/63.000
      committed tonnes=1000.000 fe=62.0000 sio2=4.0000 al2o3=2.0000 p=0.0800 by=ann at=…
      """)
  })
}

test "a buried lot is withdrawn from under a trial" {
  with_server(() => {
    ship_cape()
    assay_three_times()
    expect_transcript("""
      > DEPOSIT 3 north 2 2 9000 fe=58 sio2=8 al2o3=4 p=0.12
      OK
      > DEPOSIT 4 north 2 2 100 fe=59 sio2=7 al2o3=3.5 p=0.11
      OK
      > BEGIN bay
      OK
      > CUT top north 2 500
      OK cuts=1 tonnes=500.000 fe=58.2000 sio2=7.8000 al2o3=3.9000 p=0.1180 breaches=fe-low
      Bo> WITHDRAW 3 wrong pile
      OK
      > BLEND
      ERR stale
      > REFRESH
      OK dropped=0 cuts=1 tonnes=500.000 fe=63.0000 sio2=3.0000 al2o3=1.5000 p=0.0700 breaches=none
      > COMMIT
      OK cuts=1 tonnes=500.000 fe=63.0000 sio2=3.0000 al2o3=1.5000 p=0.0700 breaches=none
      > PILES
      LIST 1
      north stations=2 deposited=4100.000 remaining=2600.000 reclaimed=1500.000
      """)
  })
}

test "a withdrawn lot stays withdrawn" {
  with_server(() => {
    correct_lots_and_ship_both()
    expect_unchanged(["HISTORY 3", "STATIONS north", "PILES"], () => {
      expect_transcript("""
        > WITHDRAW 3 wrong pile
        ERR withdrawn
        > ASSAY 3 1 fe=58 sio2=8 al2o3=4 p=0.12 lab sheet 43
        ERR withdrawn
        > DEPOSIT 3 north 1 1 900 fe=58 sio2=8 al2o3=4 p=0.12
        ERR conflict
        > LOT 3
        OK pile=north first=2 last=2 tonnes=9000.000 fe=58.0000 sio2=8.0000 al2o3=4.0000 p=0.1200 by=ann at=… withdrawn
        > TRACE 3
        LIST 0
        """)
    })
  })
}

test "after a restart, every correction is still there" {
  with_server(() => {
    correct_lots_and_ship_both()
    lose_power_and_restart()
    expect_transcript("""
      > HISTORY 2
      LIST 4
      deposit fe=64.0000 sio2=2.0000 al2o3=1.0000 p=0.0600 by=ann at=…
      assay 1 fe=62.0000 sio2=4.0000 al2o3=2.0000 p=0.0700 by=ann at=… reason=lab sheet 41
      assay 2 fe=62.0000 sio2=4.0000 al2o3=2.0000 p=0.0700 by=bo at=… reason=repeat sample
      assay 3 fe=64.0000 sio2=2.0000 al2o3=1.0000 p=0.0600 by=bo at=… reason=umpire
      > HISTORY 3
      LIST 2
      deposit fe=58.0000 sio2=8.0000 al2o3=4.0000 p=0.1200 by=ann at=…
      withdrawn by=bo at=… reason=wrong pile
      """)
  })
}

test "a lot with no ore left can be assayed, and the least rise makes its ship offspec" {
  with_server(() => {
    correct_lots_and_ship_both()
    lose_power_and_restart()
    expect_transcript("""
      > ASSAY 4 1 fe=59.001 sio2=7 al2o3=3.5 p=0.11 lab sheet 44
      OK
      > TRACE 2
      LIST 2
      bay took=400.000 tonnes=500.000 fe=63.0002 sio2=3.0000 al2o3=1.5000 p=0.0700 breaches=fe-high
      cape took=500.000 tonnes=1000.000 fe=62.0000 sio2=4.0000 al2o3=2.0000 p=0.0800 breaches=none
      > SHIPMENTS
      LIST 2
      bay committed offspec
      cape committed
      """)
  })
}
