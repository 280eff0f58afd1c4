// Telling a write that's sent again from a different one with the same name or number.
import server/scenarios
import ../main { with_server }
import ./client { accepts, expect_transcript, lose_power_and_restart }

with scenarios

test "after a restart, a repeat is still told from a different request" {
  with_server(() => {
    accepts([
      "PILE north 2",
      "DEPOSIT 1 north 1 2 2000 fe=62 sio2=4 al2o3=2 p=0.08",
      "DEPOSIT 4 north 1 2 2000 fe=60 sio2=6 al2o3=3 p=0.1",
      "REPLACE 4 5 1800 slip",
      "ORDER cape tonnes=400/500/600 fe=59/60/61",
      "ORDER bay tonnes=100/1000/2000 fe=61/62/64 p=0/0.08/0.12",
    ])
    lose_power_and_restart()
    expect_transcript("""
      > ASSAY 1 1 fe=61 sio2=5 al2o3=2 p=0.08 lab
      OK
      Bo> ASSAY 1 1 fe=61.0 sio2=5 al2o3=2 p=0.080 lab
      ERR exists
      Bo> ASSAY 1 1 fe=63 sio2=3 al2o3=2 p=0.08 lab
      ERR conflict
      Bo> ASSAY 1 1 fe=61 sio2=5 al2o3=2 p=0.08 umpire
      ERR conflict
      > DEPOSIT 1 north 1 2 2000 fe=62 sio2=4 al2o3=2 p=0.08
      ERR exists
      > DEPOSIT 1 north 1 2 2000 fe=61 sio2=5 al2o3=2 p=0.08
      ERR conflict
      > DEPOSIT 5 north 1 2 1800 fe=60 sio2=6 al2o3=3 p=0.1
      ERR conflict
      > PILE north 2
      ERR exists
      > PILE north 3
      ERR conflict
      > ORDER cape tonnes=400/500/600 fe=59/60/61
      ERR exists
      > ORDER bay tonnes=100/1000/2000 p=0/0.08/0.12 fe=61/62/64
      ERR conflict
      """)
  })
}

test "a repeat is still a repeat when there's no more room" {
  with_server(() => {
    for number in 1..=100 { accepts(["PILE p{number} 1"]) }
    for lot in 1..=250 {
      accepts(["DEPOSIT {lot} p1 1 1 5 fe=60 sio2=6 al2o3=3 p=0.1"])
    }

    expect_transcript("""
      > PILE p100 1
      ERR exists
      > PILE p100 2
      ERR conflict
      > PILE p101 1
      ERR full
      > DEPOSIT 250 p1 1 1 5 fe=60 sio2=6 al2o3=3 p=0.1
      ERR exists
      > DEPOSIT 250 p1 1 1 6 fe=60 sio2=6 al2o3=3 p=0.1
      ERR conflict
      > DEPOSIT 251 p1 1 1 5 fe=60 sio2=6 al2o3=3 p=0.1
      ERR full
      """)
  })
}
