// Assays and withdrawals, and what they do to trials and to ships that have sailed.
import server/scenarios
import ../main { with_server }
import ./client { accepts, expect_transcript, lose_power_and_restart }

with scenarios

test "lots are corrected before and after they're shipped" {
  with_server(() => {
    accepts([
      "PILE north 2",
      "DEPOSIT 1 north 1 2 2000 fe=60 sio2=6 al2o3=3 p=0.1",
      "DEPOSIT 2 north 1 2 2000 fe=64 sio2=2 al2o3=1 p=0.06",
      "ORDER cape tonnes=950/1000/1050 fe=61.5/62/63",
      "ORDER bay tonnes=400/500/600 fe=61.5/62/63",
      "BEGIN cape",
      "CUT face north 1 1000",
      "COMMIT",
    ])

    // A late assay changes the grade in the yard, and no tonnes.
    expect_transcript("""
      > ASSAY 2 1 fe=62 sio2=4 al2o3=2 p=0.07 lab sheet 41
      OK
      > LAYERS north 1
      LIST 2
      lot=2 tonnes=500.000 fe=62.0000 sio2=4.0000 al2o3=2.0000 p=0.0700
      lot=1 tonnes=500.000 fe=60.0000 sio2=6.0000 al2o3=3.0000 p=0.1000
      > LOT 2
      OK pile=north first=1 last=2 tonnes=2000.000 fe=62.0000 sio2=4.0000 al2o3=2.0000 p=0.0700 by=ann at=…
      > PILES
      LIST 1
      north stations=2 deposited=4000.000 remaining=3000.000 reclaimed=1000.000
      """)

    // The ship that has sailed keeps its record, and is restated.
    expect_transcript("""
      > SHIPMENT cape
      LIST 3
      target tonnes=950.000/1000.000/1050.000 fe=61.500/62.000/63.000
      committed tonnes=1000.000 fe=62.0000 sio2=4.0000 al2o3=2.0000 p=0.0800 by=ann at=…
      restated tonnes=1000.000 fe=61.0000 sio2=5.0000 al2o3=2.5000 p=0.0850 breaches=fe-low
      > SOURCES cape 1
      LIST 2
      lot=2 tonnes=500.000 fe=64.0000 sio2=2.0000 al2o3=1.0000 p=0.0600
      lot=1 tonnes=500.000 fe=60.0000 sio2=6.0000 al2o3=3.0000 p=0.1000
      > SHIPMENTS
      LIST 2
      bay open
      cape committed offspec
      > TRACE 2
      LIST 1
      cape took=500.000 tonnes=1000.000 fe=61.0000 sio2=5.0000 al2o3=2.5000 p=0.0850 breaches=fe-low
      > TRACE 2 cape
      LIST 0
      """)

    // These are refused, and change nothing.
    expect_transcript("""
      > ASSAY 2 1 fe=62 sio2=4 al2o3=2 p=0.07 lab sheet 41
      ERR exists
      > ASSAY 2 3 fe=62 sio2=4 al2o3=2 p=0.07 lab sheet 42
      ERR missing
      > ASSAY 2 101 fe=62 sio2=4 al2o3=2 p=0.07 lab sheet 42
      ERR bad
      > ASSAY 2 2 fe=62 sio2=4 al2o3=2 p=0.07
      ERR bad
      > ASSAY 2 2 fe=95 sio2=4 al2o3=2 p=0.07 lab sheet 42
      ERR bad
      > WITHDRAW 2 wrong pile
      ERR shipped
      > HISTORY 9
      ERR missing
      """)

    // An assay that repeats the grade leaves a trial alone, and one that changes it doesn't.
    expect_transcript("""
      > BEGIN bay
      OK
      > CUT top north 2 500
      OK cuts=1 tonnes=500.000 fe=62.0000 sio2=4.0000 al2o3=2.0000 p=0.0700 breaches=none
      Bo> ASSAY 2 2 fe=62 sio2=4 al2o3=2 p=0.07 repeat sample
      OK
      > BLEND
      OK cuts=1 tonnes=500.000 fe=62.0000 sio2=4.0000 al2o3=2.0000 p=0.0700 breaches=none
      Bo> ASSAY 2 3 fe=64 sio2=2 al2o3=1 p=0.06 umpire
      OK
      > COMMIT
      ERR stale
      > REFRESH
      OK dropped=0 cuts=1 tonnes=500.000 fe=64.0000 sio2=2.0000 al2o3=1.0000 p=0.0600 breaches=fe-high
      > COMMIT
      ERR limits
      > ABORT
      OK
      > SHIPMENT cape
      LIST 2
      target tonnes=950.000/1000.000/1050.000 fe=61.500/62.000/63.000
      committed tonnes=1000.000 fe=62.0000 sio2=4.0000 al2o3=2.0000 p=0.0800 by=ann at=…
      """)

    // A buried lot is withdrawn from under a trial.
    expect_transcript("""
      > DEPOSIT 3 north 2 2 9000 fe=58 sio2=8 al2o3=4 p=0.12
      OK
      > DEPOSIT 4 north 2 2 100 fe=59 sio2=7 al2o3=3.5 p=0.11
      OK
      > BEGIN bay
      OK
      > CUT top north 2 500
      OK cuts=1 tonnes=500.000 fe=58.2000 sio2=7.8000 al2o3=3.9000 p=0.1180 breaches=fe-low
      Bo> WITHDRAW 3 wrong pile
      OK
      > BLEND
      ERR stale
      > REFRESH
      OK dropped=0 cuts=1 tonnes=500.000 fe=63.0000 sio2=3.0000 al2o3=1.5000 p=0.0700 breaches=none
      > COMMIT
      OK cuts=1 tonnes=500.000 fe=63.0000 sio2=3.0000 al2o3=1.5000 p=0.0700 breaches=none
      > PILES
      LIST 1
      north stations=2 deposited=4100.000 remaining=2600.000 reclaimed=1500.000
      """)

    // A withdrawn lot stays withdrawn.
    expect_transcript("""
      > WITHDRAW 3 wrong pile
      ERR withdrawn
      > ASSAY 3 1 fe=58 sio2=8 al2o3=4 p=0.12 lab sheet 43
      ERR withdrawn
      > DEPOSIT 3 north 1 1 900 fe=58 sio2=8 al2o3=4 p=0.12
      ERR conflict
      > LOT 3
      OK pile=north first=2 last=2 tonnes=9000.000 fe=58.0000 sio2=8.0000 al2o3=4.0000 p=0.1200 by=ann at=… withdrawn
      > TRACE 3
      LIST 0
      """)

    // After a restart, every correction is still there.
    lose_power_and_restart()
    expect_transcript("""
      > HISTORY 2
      LIST 4
      deposit fe=64.0000 sio2=2.0000 al2o3=1.0000 p=0.0600 by=ann at=…
      assay 1 fe=62.0000 sio2=4.0000 al2o3=2.0000 p=0.0700 by=ann at=… reason=lab sheet 41
      assay 2 fe=62.0000 sio2=4.0000 al2o3=2.0000 p=0.0700 by=bo at=… reason=repeat sample
      assay 3 fe=64.0000 sio2=2.0000 al2o3=1.0000 p=0.0600 by=bo at=… reason=umpire
      > HISTORY 3
      LIST 2
      deposit fe=58.0000 sio2=8.0000 al2o3=4.0000 p=0.1200 by=ann at=…
      withdrawn by=bo at=… reason=wrong pile
      """)

    // A lot with no ore left can be assayed. The least rise puts bay outside its limit.
    expect_transcript("""
      > ASSAY 4 1 fe=59.001 sio2=7 al2o3=3.5 p=0.11 lab sheet 44
      OK
      > TRACE 2
      LIST 2
      bay took=400.000 tonnes=500.000 fe=63.0002 sio2=3.0000 al2o3=1.5000 p=0.0700 breaches=fe-high
      cape took=500.000 tonnes=1000.000 fe=62.0000 sio2=4.0000 al2o3=2.0000 p=0.0800 breaches=none
      > SHIPMENTS
      LIST 2
      bay committed offspec
      cape committed
      """)
  })
}
