// Replacing a lot whose weight was wrong.
import server/scenarios
import ../main { with_server }
import ./client { accepts, expect_transcript, lose_power_and_restart }

with scenarios

test "a lot is replaced in its place, repeats are told from conflicts, and needed cuts are kept" {
  with_server(() => {
    accepts([
      "PILE north 2",
      "PILE mid 3",
      "DEPOSIT 1 north 1 2 2000 fe=62 sio2=4 al2o3=2 p=0.08",
      "DEPOSIT 2 north 1 2 20000 fe=59 sio2=7 al2o3=3 p=0.1",
      "DEPOSIT 3 north 1 1 1000 fe=64 sio2=2 al2o3=1 p=0.06",
      "ASSAY 2 1 fe=60 sio2=6 al2o3=3 p=0.1 lab",
      "ORDER cape tonnes=400/500/600 fe=59/60/61",
      "ORDER bay tonnes=100/1000/2000 fe=61/62/64 p=0/0.08/0.12",
    ])

    // The new lot lies where the old one did, at its assayed grade, so a top cut gets the rich
    // ore.
    expect_transcript("""
      Bo> REPLACE 2 4 2000.001 weighbridge slip
      OK
      > LAYERS north 1
      LIST 3
      lot=3 tonnes=1000.000 fe=64.0000 sio2=2.0000 al2o3=1.0000 p=0.0600
      lot=4 tonnes=1000.000 fe=60.0000 sio2=6.0000 al2o3=3.0000 p=0.1000
      lot=1 tonnes=1000.000 fe=62.0000 sio2=4.0000 al2o3=2.0000 p=0.0800
      > LAYERS north 2
      LIST 2
      lot=4 tonnes=1000.001 fe=60.0000 sio2=6.0000 al2o3=3.0000 p=0.1000
      lot=1 tonnes=1000.000 fe=62.0000 sio2=4.0000 al2o3=2.0000 p=0.0800
      > HISTORY 2
      LIST 3
      deposit fe=59.0000 sio2=7.0000 al2o3=3.0000 p=0.1000 by=ann at=…
      assay 1 fe=60.0000 sio2=6.0000 al2o3=3.0000 p=0.1000 by=ann at=… reason=lab
      withdrawn by=bo at=… reason=weighbridge slip
      > HISTORY 4
      LIST 1
      deposit fe=60.0000 sio2=6.0000 al2o3=3.0000 p=0.1000 by=bo at=… replaces=2
      > BEGIN cape
      OK
      > CUT top north 1 500
      OK cuts=1 tonnes=500.000 fe=64.0000 sio2=2.0000 al2o3=1.0000 p=0.0600 breaches=fe-high
      > COMMIT
      ERR limits
      """)

    // A reason needs a letter or digit that shows.
    expect_transcript("""
      > COMMIT EXCEPT \u{3164}
      ERR bad
      > COMMIT EXCEPT \u{2800} \u{ffa0} ...
      ERR bad
      > ASSAY 1 1 fe=62 sio2=4 al2o3=2 p=0.08 \u{00ad}
      ERR bad
      > WITHDRAW 1 \u{115f}\u{1160}
      ERR bad
      > REPLACE 1 5 100 \u{fe0f}
      ERR bad
      > COMMIT EXCEPT 买方同意
      OK cuts=1 tonnes=500.000 fe=64.0000 sio2=2.0000 al2o3=1.0000 p=0.0600 breaches=fe-high
      """)

    // After a restart, the same replacement is a repeat, and these others are refused. A lot under
    // shipped ore can still be replaced.
    lose_power_and_restart()
    expect_transcript("""
      > REPLACE 2 4 2000.001 weighbridge slip
      ERR exists
      > REPLACE 2 4 2000 weighbridge slip
      ERR conflict
      > REPLACE 1 1 2000 slip
      ERR conflict
      > REPLACE 9 4 2000 slip
      ERR missing
      > REPLACE 2 5 2000 slip
      ERR withdrawn
      > REPLACE 3 5 900 slip
      ERR shipped
      > REPLACE 1 5 0.001 slip
      ERR bad
      > REPLACE 4 5 1800 second slip
      OK
      > LAYERS north 1
      LIST 3
      lot=3 tonnes=500.000 fe=64.0000 sio2=2.0000 al2o3=1.0000 p=0.0600
      lot=5 tonnes=900.000 fe=60.0000 sio2=6.0000 al2o3=3.0000 p=0.1000
      lot=1 tonnes=1000.000 fe=62.0000 sio2=4.0000 al2o3=2.0000 p=0.0800
      > PILES
      LIST 2
      mid stations=3 deposited=0.000 remaining=0.000 reclaimed=0.000
      north stations=2 deposited=4800.000 remaining=4300.000 reclaimed=500.000
      """)

    // A repeat is told from a different request.
    expect_transcript("""
      > ASSAY 1 1 fe=61 sio2=5 al2o3=2 p=0.08 lab
      OK
      Bo> ASSAY 1 1 fe=61.0 sio2=5 al2o3=2 p=0.080 lab
      ERR exists
      Bo> ASSAY 1 1 fe=63 sio2=3 al2o3=2 p=0.08 lab
      ERR conflict
      Bo> ASSAY 1 1 fe=61 sio2=5 al2o3=2 p=0.08 umpire
      ERR conflict
      > DEPOSIT 1 north 1 2 2000 fe=62 sio2=4 al2o3=2 p=0.08
      ERR exists
      > DEPOSIT 1 north 1 2 2000 fe=61 sio2=5 al2o3=2 p=0.08
      ERR conflict
      > DEPOSIT 5 north 1 2 1800 fe=60 sio2=6 al2o3=3 p=0.1
      ERR conflict
      > PILE north 2
      ERR exists
      > PILE north 3
      ERR conflict
      > ORDER cape tonnes=400/500/600 fe=59/60/61
      ERR exists
      > ORDER bay tonnes=100/1000/2000 p=0/0.08/0.12 fe=61/62/64
      ERR conflict
      """)

    // An assay doesn't change which cuts can be dropped. The unrelated top cut is kept.
    expect_transcript("""
      > DEPOSIT 6 mid 1 1 100 fe=60 sio2=6 al2o3=3 p=0.1
      OK
      > DEPOSIT 7 mid 2 3 2000 fe=64 sio2=2 al2o3=1 p=0.06
      OK
      > BEGIN bay
      OK
      > CUT top mid 1 100
      OK cuts=1 tonnes=100.000 fe=60.0000 sio2=6.0000 al2o3=3.0000 p=0.1000 breaches=fe-low
      > CUT face mid 2 100
      OK cuts=2 tonnes=200.000 fe=62.0000 sio2=4.0000 al2o3=2.0000 p=0.0800 breaches=none
      > CUT top mid 3 50
      OK cuts=3 tonnes=250.000 fe=62.4000 sio2=3.6000 al2o3=1.8000 p=0.0760 breaches=none
      > DROP 1
      ERR buried cut 2
      Bo> ASSAY 6 1 fe=50 sio2=6 al2o3=3 p=0.1 lab
      OK
      > DROP 1
      ERR buried cut 2
      > DROP 2
      OK cuts=2 tonnes=150.000 fe=61.3333 sio2=4.6667 al2o3=2.3333 p=0.0867 breaches=none
      > DROP 1
      OK cuts=1 tonnes=50.000 fe=64.0000 sio2=2.0000 al2o3=1.0000 p=0.0600 breaches=tonnes-low
      > BLEND
      OK cuts=1 tonnes=50.000 fe=64.0000 sio2=2.0000 al2o3=1.0000 p=0.0600 breaches=tonnes-low
      """)

    // A cut that can't be made is passed over, and the cuts after it are still protected.
    expect_transcript("""
      > CUT top mid 1 100
      OK cuts=2 tonnes=150.000 fe=54.6667 sio2=4.6667 al2o3=2.3333 p=0.0867 breaches=fe-low
      > CUT top north 1 500
      OK cuts=3 tonnes=650.000 fe=61.8462 sio2=2.6154 al2o3=1.3077 p=0.0662 breaches=none
      > CUT top north 1 150
      OK cuts=4 tonnes=800.000 fe=61.5000 sio2=3.2500 al2o3=1.6250 p=0.0725 breaches=none
      Bo> WITHDRAW 6 wrong pile
      OK
      > DROP 3
      ERR buried cut 4
      > DROP 2
      OK cuts=3 tonnes=700.000 fe=63.1429 sio2=2.8571 al2o3=1.4286 p=0.0686 breaches=none
      > BLEND
      OK cuts=3 tonnes=700.000 fe=63.1429 sio2=2.8571 al2o3=1.4286 p=0.0686 breaches=none
      """)

    // A replacement makes the last cut stale. It no longer holds, so the cut that uncovered it can
    // go.
    expect_transcript("""
      Bo> REPLACE 5 8 2000 third slip
      OK
      > BLEND
      ERR stale
      > DROP 2
      OK cuts=2 tonnes=200.000 fe=61.0000 sio2=5.0000 al2o3=2.5000 p=0.0900 breaches=none
      > REFRESH
      OK dropped=0 cuts=2 tonnes=200.000 fe=64.0000 sio2=2.0000 al2o3=1.0000 p=0.0600 breaches=none
      """)
  })
}
