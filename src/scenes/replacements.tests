// Replacing a lot whose weight was wrong.
import server/scenarios
import ../main { with_server }
import ./client { accepts, expect_transcript, expect_unchanged, lose_power_and_restart }

with scenarios

// Lot 2 is ten times too heavy. It has been assayed, and rich ore covers part of it.
fn bury_mistyped_lot() {
  accepts([
    "PILE north 2",
    "PILE mid 3",
    "DEPOSIT 1 north 1 2 2000 fe=62 sio2=4 al2o3=2 p=0.08",
    "DEPOSIT 2 north 1 2 20000 fe=59 sio2=7 al2o3=3 p=0.1",
    "DEPOSIT 3 north 1 1 1000 fe=64 sio2=2 al2o3=1 p=0.06",
    "ASSAY 2 1 fe=60 sio2=6 al2o3=3 p=0.1 lab",
    "ORDER cape tonnes=400/500/600 fe=59/60/61",
  ])
}

// Lot 4 replaces lot 2, and cape sails with half of the lot above it.
fn replace_and_ship() {
  bury_mistyped_lot()
  accepts(["REPLACE 2 4 2000.001 weighbridge slip"], "bo")
  accepts(["BEGIN cape", "CUT top north 1 500", "COMMIT EXCEPT 买方同意"])
}

test "a new lot lies where the old one did, at its assayed grade" {
  with_server(() => {
    bury_mistyped_lot()
    expect_transcript("""
      Bo> REPLACE 2 4 2000.001 weighbridge slip
      OK
      > LAYERS north 1
      LIST 3
      lot=3 tonnes=1000.000 fe=64.0000 sio2=2.0000 al2o3=1.0000 p=0.0600
      lot=4 tonnes=1000.000 fe=60.0000 sio2=6.0000 al2o3=3.0000 p=0.1000
      lot=1 tonnes=1000.000 fe=62.0000 sio2=4.0000 al2o3=2.0000 p=0.0800
      > LAYERS north 2
      LIST 2
      lot=4 tonnes=1000.001 fe=60.0000 sio2=6.0000 al2o3=3.0000 p=0.1000
      lot=1 tonnes=1000.000 fe=62.0000 sio2=4.0000 al2o3=2.0000 p=0.0800
      > HISTORY 2
      LIST 3
      deposit fe=59.0000 sio2=7.0000 al2o3=3.0000 p=0.1000 by=ann at=…
      assay 1 fe=60.0000 sio2=6.0000 al2o3=3.0000 p=0.1000 by=ann at=… reason=lab
      withdrawn by=bo at=… reason=weighbridge slip
      > HISTORY 4
      LIST 1
      deposit fe=60.0000 sio2=6.0000 al2o3=3.0000 p=0.1000 by=bo at=… replaces=2
      > BEGIN cape
      OK
      > CUT top north 1 500
      OK cuts=1 tonnes=500.000 fe=64.0000 sio2=2.0000 al2o3=1.0000 p=0.0600 breaches=fe-high
      > COMMIT
      ERR limits
      """)
  })
}

test "after a restart, the same replacement is a repeat, and wrong ones are refused" {
  with_server(() => {
    replace_and_ship()
    lose_power_and_restart()
    expect_unchanged(["LOT 5", "LAYERS north 1", "PILES"], () => {
      expect_transcript("""
        > REPLACE 2 4 2000.001 weighbridge slip
        ERR exists
        > REPLACE 2 4 2000 weighbridge slip
        ERR conflict
        > REPLACE 1 1 2000 slip
        ERR conflict
        > REPLACE 9 4 2000 slip
        ERR missing
        > REPLACE 2 5 2000 slip
        ERR withdrawn
        > REPLACE 3 5 900 slip
        ERR shipped
        > REPLACE 1 5 0.001 slip
        ERR bad
        """)
    })
  })
}

test "a lot under shipped ore can still be replaced" {
  with_server(() => {
    replace_and_ship()
    lose_power_and_restart()
    expect_transcript("""
      > REPLACE 4 5 1800 second slip
      OK
      > LAYERS north 1
      LIST 3
      lot=3 tonnes=500.000 fe=64.0000 sio2=2.0000 al2o3=1.0000 p=0.0600
      lot=5 tonnes=900.000 fe=60.0000 sio2=6.0000 al2o3=3.0000 p=0.1000
      lot=1 tonnes=1000.000 fe=62.0000 sio2=4.0000 al2o3=2.0000 p=0.0800
      > PILES
      LIST 2
      mid stations=3 deposited=0.000 remaining=0.000 reclaimed=0.000
      north stations=2 deposited=4800.000 remaining=4300.000 reclaimed=500.000
      """)
  })
}

test "a new lot has its own signer and assays, and only the old one's deposit is a repeat" {
  with_server(() => {
    accepts([
      "PILE south 2",
      "DEPOSIT 4 south 1 2 200 fe=63 sio2=3 al2o3=1 p=0.06",
      "ASSAY 4 1 fe=64 sio2=2 al2o3=1 p=0.06 lab",
    ])
    accepts(["REPLACE 4 6 200 wrong number"], "bo")
    expect_transcript("""
      > LOT 6
      OK pile=south first=1 last=2 tonnes=200.000 fe=64.0000 sio2=2.0000 al2o3=1.0000 p=0.0600 by=bo at=…
      > ASSAY 6 2 fe=62 sio2=4 al2o3=2 p=0.08 umpire
      ERR missing
      > ASSAY 6 1 fe=62 sio2=4 al2o3=2 p=0.08 umpire
      OK
      > DEPOSIT 4 south 1 2 200 fe=63 sio2=3 al2o3=1 p=0.06
      ERR exists
      > ASSAY 4 1 fe=64 sio2=2 al2o3=1 p=0.06 lab
      ERR withdrawn
      """)
  })
}
