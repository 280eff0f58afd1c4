// The reasons that are given for exceptions and corrections.
import server/scenarios
import ../main { with_server }
import ./client { accepts, expect_transcript, expect_unchanged }

with scenarios

test "a reason needs a letter or digit that shows" {
  with_server(() => {
    accepts([
      "PILE north 1",
      "DEPOSIT 1 north 1 1 1000 fe=62 sio2=4 al2o3=2 p=0.08",
      "DEPOSIT 2 north 1 1 1000 fe=64 sio2=2 al2o3=1 p=0.06",
      "ORDER cape tonnes=400/500/600 fe=59/60/61",
      "BEGIN cape",
      "CUT top north 1 500",
    ])
    expect_unchanged(["HISTORY 1", "LOT 5"], () => {
      expect_transcript("""
        > COMMIT EXCEPT \u{3164}
        ERR bad
        > COMMIT EXCEPT \u{2800} \u{ffa0} ...
        ERR bad
        > ASSAY 1 1 fe=62 sio2=4 al2o3=2 p=0.08 \u{00ad}
        ERR bad
        > WITHDRAW 1 \u{115f}\u{1160}
        ERR bad
        > REPLACE 1 5 100 \u{fe0f}
        ERR bad
        > COMMIT EXCEPT 买方同意
        OK cuts=1 tonnes=500.000 fe=64.0000 sio2=2.0000 al2o3=1.0000 p=0.0600 breaches=fe-high
        """)
    })
  })
}
