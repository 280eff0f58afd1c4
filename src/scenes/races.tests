// Two controllers write at once, and each scene is run in many orders.
import tasks
import server/scenarios
import ../main { with_server }
import ./client { outline, send }
import ./rivals { begin_rival_trials, emptied, late_assay }

with scenarios

test "when two controllers commit the same ore at once, only one gets it" {
  with_server(() => {
    (bos, refusal) = each(("dock", "ERR stale "), ("cape", "ERR committed "))
    begin_rival_trials("cape", bos)
    replies =
      simulate(only: [], () => tasks.map(["ann", "bo"], name => send(name, "COMMIT"))).sorted()
    expect replies[0].starts_with(refusal) and replies[1].starts_with("OK cuts=2 ")
    expect send("ann", "PILES") == emptied
    expect send("ann", "SHIPMENTS").count("committed") == 1
  })
}

test "two controllers who each drop the cut that the other keeps can both commit at once" {
  with_server(() => {
    begin_rival_trials("cape", "dock")
    _ = simulate(only: [], () => tasks.map([("ann", 1), ("bo", 2)], ((name, cut)) => {
      expect send(name, "DROP {cut}").starts_with("OK cuts=1 ")
      expect send(name, "COMMIT EXCEPT half each").starts_with("OK cuts=1 ")
    }))

    expect send("ann", "CUTS cape").starts_with("LIST 1\n1 face north 2 ")
    expect send("ann", "CUTS dock").starts_with("LIST 1\n1 top north 1 ")
    expect send("ann", "PILES") == emptied
  })
}

test "a deposit that races with a commit is never shipped unseen" {
  with_server(() => {
    begin_rival_trials("cape", "dock")
    (committed, deposited) = simulate(
      only: [],
      () => tasks.all(
        () => send("ann", "COMMIT"),
        () => send("bo", "DEPOSIT 2 north 1 1 50 fe=40 sio2=30 al2o3=9 p=1"),
      ),
    )
    expect deposited == "OK"
    expect committed.starts_with("OK cuts=2 tonnes=200.000 fe=62.0000 ")
      or committed == "ERR stale cut 1 would now take different ore"
    expect send("ann", "CUTS cape")
      .starts_with(if committed.starts_with("OK") { "LIST 2" } else { "LIST 0" })
    expect send("ann", "ABORT")
      == if committed.starts_with("OK") { "ERR trial BEGIN a trial first" } else { "OK" }
    expect send("ann", "LAYERS north 1").contains("lot=2 tonnes=50.000 ")
  })
}

test "an assay that races with a commit either stops it or flags it" {
  with_server(() => {
    begin_rival_trials("cape", "dock")
    (committed, assayed) =
      simulate(only: [], () => tasks.all(() => send("ann", "COMMIT"), () => send("bo", late_assay)))
    expect assayed == "OK"
    if committed.starts_with("OK cuts=2 tonnes=200.000 fe=62.0000 ") {
      expect send("bo", "SHIPMENTS") == "LIST 2\ncape committed offspec\ndock open"
    } else {
      expect committed == "ERR stale cut 1 would now take different ore"
      expect send("bo", "SHIPMENTS") == "LIST 2\ncape open\ndock open"
    }
  })
}

test "a lot is never both withdrawn and shipped" {
  with_server(() => {
    begin_rival_trials("cape", "dock")
    (committed, withdrawn) = simulate(
      only: [],
      () => tasks.all(() => send("ann", "COMMIT"), () => send("bo", "WITHDRAW 1 typo")),
    )
    if withdrawn == "OK" {
      expect committed.starts_with("ERR stale ")
      expect send("bo", "PILES")
        == "LIST 1\nnorth stations=2 deposited=0.000 remaining=0.000 reclaimed=0.000"
    } else {
      expect committed.starts_with("OK cuts=2 ") and withdrawn.starts_with("ERR shipped ")
      expect send("bo", "PILES") == emptied
    }
  })
}

test "of two assays with the same number, one is saved whole" {
  with_server(() => {
    begin_rival_trials("cape", "dock")
    (anns, bos) = simulate(
      only: [],
      () => tasks.all(
        () => send("ann", late_assay),
        () => send("bo", "ASSAY 1 1 fe=64 sio2=4 al2o3=2 p=0.1 lab"),
      ),
    )
    expect [anns, bos].sorted()
      == ["ERR conflict lot 1 already has an assay 1, which differs", "OK"]
    (iron, winner) = if anns == "OK" { (60, "ann") } else { (64, "bo") }
    expect outline(send("ann", "HISTORY 1")).lines()[2..]
      == ["assay 1 fe={iron}.0000 sio2=4.0000 al2o3=2.0000 p=0.1000 by={winner} at=… reason=lab"]
    expect send("ann", "ABORT") == "OK"
    expect send("ann", "STATIONS north").count(" fe={iron}.0000 ") == 2
  })
}

test "a replacement and a rival write are never both saved" {
  with_server(() => {
    (rival, if_replaced, if_not) = each(
      ("REPLACE 1 2 20 typo", "ERR exists", "ERR exists"),
      ("REPLACE 1 2 30 typo", "ERR conflict", "ERR conflict"),
      ("REPLACE 1 3 20 typo", "ERR withdrawn", "ERR withdrawn"),
      ("DEPOSIT 2 north 1 2 20 fe=62 sio2=4 al2o3=2 p=0.1", "ERR conflict", "ERR conflict"),
      ("COMMIT", "ERR stale", "ERR shipped"),
    )
    begin_rival_trials("cape", "dock")
    (anns, bos) = simulate(
      only: [],
      () => tasks.all(() => send("ann", "REPLACE 1 2 20 typo"), () => send("bo", rival)),
    )
    if anns == "OK" {
      expect outline(bos) == if_replaced
      expect send("ann", "PILES")
        == "LIST 1\nnorth stations=2 deposited=20.000 remaining=20.000 reclaimed=0.000"
    } else {
      expect bos.starts_with("OK") and outline(anns) == if_not
    }
  })
}
