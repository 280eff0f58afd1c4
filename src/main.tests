// These tests run the real main on a simulated network, disk and clock.
import runtime
import tasks
import server/scenarios { checkpoint, send_sigterm, set_disk_fault, write_bytes }
import ./client { accepts, expect_transcript, lose_power_and_restart, outline, send, sign_in }

with scenarios

// Ann and Bo are signed in when the scene begins.
fn with_server(scene: fn()) {
  scenarios.run(main, settings: client.server_settings, () => {
    sign_in("ann")
    sign_in("bo")
    scene()
  })
}

test "nothing runs without a controller's token" {
  with_server(() => {
    (first_line, explanation) = each(
      ("PILE south 4", "begin with LOGIN token"),
      ("LOGIN", "begin with LOGIN token"),
      ("LOGIN test-token-for-eve", "that isn't a controller's token"),
    )
    reply = write_bytes("eve", "{first_line}\nPILE north 4\n", 1s)
    expect reply.bytes() == "ERR denied {explanation}\n"
    expect reply.is_closed()
    expect send("ann", "PILES") == "LIST 0"
  })
}

test "a pile survives a power failure, and its name can't be used again" {
  with_server(() => {
    expect send("ann", "PILE north 4") == "OK"
    lose_power_and_restart()
    expect send("cy", "PILE north 4") == "ERR exists there is already a pile north"
    expect send("cy", "PILE north 9") == "ERR conflict there is already a pile north, which differs"
    expect send("cy", "PILES")
      == "LIST 1\nnorth stations=4 deposited=0.000 remaining=0.000 reclaimed=0.000"
  })
}

test "a write that can't be saved isn't visible" {
  with_server(() => {
    set_disk_fault(:full)
    expect send("ann", "PILE north 4") == "ERR down nothing was saved"
    expect send("ann", "PILES") == "LIST 0"
    set_disk_fault(:ok)
    expect send("ann", "PILE north 4") == "OK"
  })
}

test "a typing mistake doesn't cost a controller their trial" {
  with_server(() => {
    begin_rival_trials("cape", "dock")
    expect send("ann", "PILE north") == "ERR bad usage: PILE name stations"
    expect send("ann", each("COMIT", "commit", "")) == "ERR unknown that isn't a command"
    expect send("ann", "COMMIT EXCEPT {"why ".repeat(500)}")
      == "ERR bad a line has at most 1024 bytes"
    expect send("ann", "BLEND").starts_with("OK cuts=2 ")
  })
}

test "a dropped connection commits nothing, even if its last line was cut short" {
  with_server(() => {
    begin_rival_trials("cape", "dock")
    _ = write_bytes("ann", "COMMIT", 1s)
    scenarios.close("ann")
    expect send("bo", "PILES") == untouched
    expect send("bo", "COMMIT").starts_with("OK ")
  })
}

test "a first line that's too long closes the connection" {
  with_server(() => {
    reply = write_bytes("eve", "LOGIN {"n".repeat(2_000)}\n", 1s)
    expect reply.bytes() == "ERR bad a line has at most 1024 bytes\n"
    expect reply.is_closed()
  })
}

test "a shutdown doesn't wait for an idle client" {
  with_server(() => {
    expect send("ann", "PILES") == "LIST 0"
    since = checkpoint()
    send_sigterm()
    expect since.exit_codes() == [0]
    expect checkpoint().at - since.at < 1000
  })
}

test "whatever fails, a deposit is whole or absent, and repeating it doesn't count it twice" {
  with_server(() => {
    deposit = "DEPOSIT 1 north 1 4 400 fe=60 sio2=4 al2o3=2 p=0.1"
    expect send("ann", "PILE north 4") == "OK"
    first_reply = simulate(() => send("ann", deposit))

    sign_in("cy")
    second_reply = send("cy", deposit)
    expect second_reply == "ERR exists there is already a lot 1"
      or (second_reply == "OK" and first_reply != "OK")
    expect send("cy", "PILES")
      == "LIST 1\nnorth stations=4 deposited=400.000 remaining=400.000 reclaimed=0.000"
  })
}

// Ann and Bo each have a trial of the pile's only 200 tonnes, for the shipments given.
fn begin_rival_trials(anns: Str, bos: Str) {
  accepts([
    "PILE north 2",
    "DEPOSIT 1 north 1 2 200 fe=62 sio2=4 al2o3=2 p=0.1",
    "ORDER cape tonnes=200/200/200 fe=61/62/63",
    "ORDER dock tonnes=200/200/200 fe=61/62/63",
  ])

  for (controller, shipment) in [("ann", anns), ("bo", bos)] {
    accepts(["BEGIN {shipment}", "CUT top north 1 100", "CUT face north 2 100"], controller)
  }
}

const untouched = "LIST 1\nnorth stations=2 deposited=200.000 remaining=200.000 reclaimed=0.000"
const emptied = "LIST 1\nnorth stations=2 deposited=200.000 remaining=0.000 reclaimed=200.000"

test "when two controllers commit the same ore at once, only one gets it" {
  with_server(() => {
    (bos, refusal) = each(("dock", "ERR stale "), ("cape", "ERR committed "))
    begin_rival_trials("cape", bos)
    replies =
      simulate(only: [], () => tasks.map(["ann", "bo"], name => send(name, "COMMIT"))).sorted()
    expect replies[0].starts_with(refusal) and replies[1].starts_with("OK cuts=2 ")
    expect send("ann", "PILES") == emptied
    expect send("ann", "SHIPMENTS").count("committed") == 1
  })
}

test "a deposit that races with a commit is never shipped unseen" {
  with_server(() => {
    begin_rival_trials("cape", "dock")
    (committed, deposited) = simulate(
      only: [],
      () => tasks.all(
        () => send("ann", "COMMIT"),
        () => send("bo", "DEPOSIT 2 north 1 1 50 fe=40 sio2=30 al2o3=9 p=1"),
      ),
    )
    expect deposited == "OK"
    expect committed.starts_with("OK cuts=2 tonnes=200.000 fe=62.0000 ")
      or committed == "ERR stale cut 1 would now take different ore"
    expect send("ann", "CUTS cape")
      .starts_with(if committed.starts_with("OK") { "LIST 2" } else { "LIST 0" })
    expect send("ann", "ABORT")
      == if committed.starts_with("OK") { "ERR trial BEGIN a trial first" } else { "OK" }
    expect send("ann", "LAYERS north 1").contains("lot=2 tonnes=50.000 ")
  })
}

// A write can outlive its connection, and would otherwise land between two reads that should agree.
fn let_writes_finish() { _ = tasks.sleep(1m) }

test "whatever fails, a commit is whole or absent, and a confirmed one is kept" {
  with_server(() => {
    begin_rival_trials("cape", "dock")
    reply = simulate(() => send("ann", "COMMIT"))

    let_writes_finish()
    sign_in("cy")
    (piles, cuts) = (send("cy", "PILES"), send("cy", "CUTS cape"))
    if send("cy", "SHIPMENTS") == "LIST 2\ncape committed\ndock open" {
      expect piles == emptied and cuts.starts_with("LIST 2\n")
      expect not reply.starts_with("ERR down")
    } else {
      expect piles == untouched and cuts == "LIST 0"
      expect not reply.starts_with("OK")
    }
  })
}

test "a commit that can't be saved keeps its trial, so it can be sent again" {
  with_server(() => {
    begin_rival_trials("cape", "dock")
    set_disk_fault(:full)
    expect send("ann", "COMMIT") == "ERR down nothing was saved"
    expect send("bo", "PILES") == untouched
    set_disk_fault(:ok)
    expect send("ann", "COMMIT").starts_with("OK ")
    expect send("bo", "PILES") == emptied
  })
}

test "when memory is short, a trial can be read and cut back, but can't grow" {
  with_server(() => {
    begin_rival_trials("cape", "dock")
    cuts = send("ann", "TRIAL")
    runtime.simulate_memory_shortage(true)
    expect send("ann", "UNDO").starts_with("OK cuts=1 ")
    expect send("ann", each("CUT face north 2 100", "SAVEPOINT here", "REFRESH"))
      == "ERR down nothing was saved"
    expect send("ann", "BLEND").starts_with("OK cuts=1 ")
    runtime.simulate_memory_shortage(false)
    expect send("ann", "CUT face north 2 100").starts_with("OK cuts=2 ")
    expect send("ann", "TRIAL") == cuts
  })
}

test "a commit that may have been saved can be sent again, and takes its ore once" {
  with_server(() => {
    begin_rival_trials("cape", "dock")
    set_disk_fault(:error)
    expect send("ann", "COMMIT") == "ERR unsure it may have been saved"
    set_disk_fault(:ok)
    expect send("ann", "COMMIT").starts_with("OK cuts=2 ")

    lose_power_and_restart()
    expect send("cy", "PILES") == emptied
    expect send("cy", "SHIPMENTS") == "LIST 2\ncape committed\ndock open"
  })
}

test "a repeated deposit isn't told that its lot exists until the first is on disk" {
  with_server(() => {
    deposit = "DEPOSIT 1 north 1 4 400 fe=60 sio2=4 al2o3=2 p=0.1\n"
    expect send("ann", "PILE north 4") == "OK"
    set_disk_fault(:slow(2s))
    for name in ["ann", "bo"] { expect write_bytes(name, deposit, 200ms).bytes().is_empty() }
    set_disk_fault(:error)
    expect write_bytes("bo", "", 20s).bytes() == "ERR unsure it may have been saved\n"
    expect send("bo", "LOT 1") == "ERR missing there is no lot 1"
  })
}

test "an exception, its signer and its cuts survive a power failure" {
  with_server(() => {
    begin_rival_trials("cape", "dock")
    expect send("bo", "UNDO").starts_with("OK cuts=1 ")
    tried = send("bo", "TRIAL")
    expect send("bo", "COMMIT EXCEPT the ship is small").starts_with("OK ")
    record = send("ann", "SHIPMENT dock")
    expect record.contains(
      "\ncommitted tonnes=100.000 fe=62.0000 sio2=4.0000 al2o3=2.0000 p=0.1000 by=bo "
    )
    expect record.ends_with("\nexception breaches=tonnes-low reason=the ship is small")

    lose_power_and_restart()
    expect send("cy", "SHIPMENT dock") == record
    expect send("cy", "CUTS dock") == tried
    expect send("cy", "LOT 1").contains(" by=ann ")
    expect send("cy", "BEGIN cape") == "OK"
    expect send("cy", "CUT top north 1 0.001") == "ERR short the station holds only 0.000 tonnes"
  })
}

test "a token isn't sent back, logged or saved, even if it's mistyped" {
  with_server(() => {
    since = checkpoint()
    token = "test-token-for-cy"
    sign_in("cy")
    expect send("cy", "PILE north 1") == "OK"
    expect send("cy", "DEPOSIT 1 north 1 1 5 fe=60 sio2=4 al2o3=2 p=0.1") == "OK"
    expect send("cy", "LOGIN {token}") == "ERR unknown that isn't a command"
    refusal = send("eve", each("LOGIN {token}x", "login {token}", token))
    expect refusal.starts_with("ERR denied ") and not refusal.contains(token)
    expect since.places_reached(token).is_empty()
    expect scenarios.count_files_containing(token) == 0
  })
}

// ## Corrections

test "lots are corrected before and after they're shipped" {
  with_server(() => {
    accepts([
      "PILE north 2",
      "DEPOSIT 1 north 1 2 2000 fe=60 sio2=6 al2o3=3 p=0.1",
      "DEPOSIT 2 north 1 2 2000 fe=64 sio2=2 al2o3=1 p=0.06",
      "ORDER cape tonnes=950/1000/1050 fe=61.5/62/63",
      "ORDER bay tonnes=400/500/600 fe=61.5/62/63",
      "BEGIN cape",
      "CUT face north 1 1000",
      "COMMIT",
    ])

    // A late assay changes the grade in the yard, and no tonnes.
    expect_transcript("""
      > ASSAY 2 1 fe=62 sio2=4 al2o3=2 p=0.07 lab sheet 41
      OK
      > LAYERS north 1
      LIST 2
      lot=2 tonnes=500.000 fe=62.0000 sio2=4.0000 al2o3=2.0000 p=0.0700
      lot=1 tonnes=500.000 fe=60.0000 sio2=6.0000 al2o3=3.0000 p=0.1000
      > LOT 2
      OK pile=north first=1 last=2 tonnes=2000.000 fe=62.0000 sio2=4.0000 al2o3=2.0000 p=0.0700 by=ann at=…
      > PILES
      LIST 1
      north stations=2 deposited=4000.000 remaining=3000.000 reclaimed=1000.000
      """)

    // The ship that has sailed keeps its record, and is restated.
    expect_transcript("""
      > SHIPMENT cape
      LIST 3
      target tonnes=950.000/1000.000/1050.000 fe=61.500/62.000/63.000
      committed tonnes=1000.000 fe=62.0000 sio2=4.0000 al2o3=2.0000 p=0.0800 by=ann at=…
      restated tonnes=1000.000 fe=61.0000 sio2=5.0000 al2o3=2.5000 p=0.0850 breaches=fe-low
      > SOURCES cape 1
      LIST 2
      lot=2 tonnes=500.000 fe=64.0000 sio2=2.0000 al2o3=1.0000 p=0.0600
      lot=1 tonnes=500.000 fe=60.0000 sio2=6.0000 al2o3=3.0000 p=0.1000
      > SHIPMENTS
      LIST 2
      bay open
      cape committed offspec
      > TRACE 2
      LIST 1
      cape took=500.000 tonnes=1000.000 fe=61.0000 sio2=5.0000 al2o3=2.5000 p=0.0850 breaches=fe-low
      > TRACE 2 cape
      LIST 0
      """)

    // These are refused, and change nothing.
    expect_transcript("""
      > ASSAY 2 1 fe=62 sio2=4 al2o3=2 p=0.07 lab sheet 41
      ERR exists
      > ASSAY 2 3 fe=62 sio2=4 al2o3=2 p=0.07 lab sheet 42
      ERR missing
      > ASSAY 2 101 fe=62 sio2=4 al2o3=2 p=0.07 lab sheet 42
      ERR bad
      > ASSAY 2 2 fe=62 sio2=4 al2o3=2 p=0.07
      ERR bad
      > ASSAY 2 2 fe=95 sio2=4 al2o3=2 p=0.07 lab sheet 42
      ERR bad
      > WITHDRAW 2 wrong pile
      ERR shipped
      > HISTORY 9
      ERR missing
      """)

    // An assay that repeats the grade leaves a trial alone, and one that changes it doesn't.
    expect_transcript("""
      > BEGIN bay
      OK
      > CUT top north 2 500
      OK cuts=1 tonnes=500.000 fe=62.0000 sio2=4.0000 al2o3=2.0000 p=0.0700 breaches=none
      Bo> ASSAY 2 2 fe=62 sio2=4 al2o3=2 p=0.07 repeat sample
      OK
      > BLEND
      OK cuts=1 tonnes=500.000 fe=62.0000 sio2=4.0000 al2o3=2.0000 p=0.0700 breaches=none
      Bo> ASSAY 2 3 fe=64 sio2=2 al2o3=1 p=0.06 umpire
      OK
      > COMMIT
      ERR stale
      > REFRESH
      OK dropped=0 cuts=1 tonnes=500.000 fe=64.0000 sio2=2.0000 al2o3=1.0000 p=0.0600 breaches=fe-high
      > COMMIT
      ERR limits
      > ABORT
      OK
      > SHIPMENT cape
      LIST 2
      target tonnes=950.000/1000.000/1050.000 fe=61.500/62.000/63.000
      committed tonnes=1000.000 fe=62.0000 sio2=4.0000 al2o3=2.0000 p=0.0800 by=ann at=…
      """)

    // A buried lot is withdrawn from under a trial.
    expect_transcript("""
      > DEPOSIT 3 north 2 2 9000 fe=58 sio2=8 al2o3=4 p=0.12
      OK
      > DEPOSIT 4 north 2 2 100 fe=59 sio2=7 al2o3=3.5 p=0.11
      OK
      > BEGIN bay
      OK
      > CUT top north 2 500
      OK cuts=1 tonnes=500.000 fe=58.2000 sio2=7.8000 al2o3=3.9000 p=0.1180 breaches=fe-low
      Bo> WITHDRAW 3 wrong pile
      OK
      > BLEND
      ERR stale
      > REFRESH
      OK dropped=0 cuts=1 tonnes=500.000 fe=63.0000 sio2=3.0000 al2o3=1.5000 p=0.0700 breaches=none
      > COMMIT
      OK cuts=1 tonnes=500.000 fe=63.0000 sio2=3.0000 al2o3=1.5000 p=0.0700 breaches=none
      > PILES
      LIST 1
      north stations=2 deposited=4100.000 remaining=2600.000 reclaimed=1500.000
      """)

    // A withdrawn lot stays withdrawn.
    expect_transcript("""
      > WITHDRAW 3 wrong pile
      ERR withdrawn
      > ASSAY 3 1 fe=58 sio2=8 al2o3=4 p=0.12 lab sheet 43
      ERR withdrawn
      > DEPOSIT 3 north 1 1 900 fe=58 sio2=8 al2o3=4 p=0.12
      ERR conflict
      > LOT 3
      OK pile=north first=2 last=2 tonnes=9000.000 fe=58.0000 sio2=8.0000 al2o3=4.0000 p=0.1200 by=ann at=… withdrawn
      > TRACE 3
      LIST 0
      """)

    // After a restart, every correction is still there.
    lose_power_and_restart()
    expect_transcript("""
      > HISTORY 2
      LIST 4
      deposit fe=64.0000 sio2=2.0000 al2o3=1.0000 p=0.0600 by=ann at=…
      assay 1 fe=62.0000 sio2=4.0000 al2o3=2.0000 p=0.0700 by=ann at=… reason=lab sheet 41
      assay 2 fe=62.0000 sio2=4.0000 al2o3=2.0000 p=0.0700 by=bo at=… reason=repeat sample
      assay 3 fe=64.0000 sio2=2.0000 al2o3=1.0000 p=0.0600 by=bo at=… reason=umpire
      > HISTORY 3
      LIST 2
      deposit fe=58.0000 sio2=8.0000 al2o3=4.0000 p=0.1200 by=ann at=…
      withdrawn by=bo at=… reason=wrong pile
      """)

    // A lot with no ore left can be assayed. The least rise puts bay outside its limit.
    expect_transcript("""
      > ASSAY 4 1 fe=59.001 sio2=7 al2o3=3.5 p=0.11 lab sheet 44
      OK
      > TRACE 2
      LIST 2
      bay took=400.000 tonnes=500.000 fe=63.0002 sio2=3.0000 al2o3=1.5000 p=0.0700 breaches=fe-high
      cape took=500.000 tonnes=1000.000 fe=62.0000 sio2=4.0000 al2o3=2.0000 p=0.0800 breaches=none
      > SHIPMENTS
      LIST 2
      bay committed offspec
      cape committed
      """)
  })
}

const late_assay = "ASSAY 1 1 fe=60 sio2=4 al2o3=2 p=0.1 lab"

// What a correction of lot 1 changes, without the times.
fn view_of_lot(connection: Str) -> List<Text> {
  ["HISTORY 1", "STATIONS north", "PILES"].map(request => outline(send(connection, request)))
}

test "whatever fails, a correction is whole or absent, is kept if confirmed, and counts once" {
  with_server(() => {
    (correction, repeated, station) = each(
      (late_assay, "ERR exists ", "layers=1 tonnes=100.000 fe=60.0000 "),
      ("WITHDRAW 1 typo", "ERR withdrawn ", "layers=0 "),
    )
    begin_rival_trials("cape", "dock")
    expect send("bo", "ABORT") == "OK"
    before = view_of_lot("bo")
    first_reply = simulate(() => send("ann", correction))

    let_writes_finish()
    sign_in("cy")
    between = view_of_lot("cy")
    second_reply = send("cy", correction)
    after = view_of_lot("cy")
    if second_reply == "OK" {
      expect between == before and first_reply != "OK"
    } else {
      expect between == after and second_reply.starts_with(repeated)
      expect not first_reply.starts_with("ERR down")
    }

    expect after[0].starts_with("LIST 2\n") and after[1].count(station) == 2
  })
}

test "of two assays with the same number, one is saved whole" {
  with_server(() => {
    begin_rival_trials("cape", "dock")
    (anns, bos) = simulate(
      only: [],
      () => tasks.all(
        () => send("ann", late_assay),
        () => send("bo", "ASSAY 1 1 fe=64 sio2=4 al2o3=2 p=0.1 lab"),
      ),
    )
    expect [anns, bos].sorted()
      == ["ERR conflict lot 1 already has an assay 1, which differs", "OK"]
    (iron, winner) = if anns == "OK" { (60, "ann") } else { (64, "bo") }
    expect outline(send("ann", "HISTORY 1")).lines()[2..]
      == ["assay 1 fe={iron}.0000 sio2=4.0000 al2o3=2.0000 p=0.1000 by={winner} at=… reason=lab"]
    expect send("ann", "ABORT") == "OK"
    expect send("ann", "STATIONS north").count(" fe={iron}.0000 ") == 2
  })
}

test "an assay that races with a commit either stops it or flags it" {
  with_server(() => {
    begin_rival_trials("cape", "dock")
    (committed, assayed) =
      simulate(only: [], () => tasks.all(() => send("ann", "COMMIT"), () => send("bo", late_assay)))
    expect assayed == "OK"
    if committed.starts_with("OK cuts=2 tonnes=200.000 fe=62.0000 ") {
      expect send("bo", "SHIPMENTS") == "LIST 2\ncape committed offspec\ndock open"
    } else {
      expect committed == "ERR stale cut 1 would now take different ore"
      expect send("bo", "SHIPMENTS") == "LIST 2\ncape open\ndock open"
    }
  })
}

test "a lot is never both withdrawn and shipped" {
  with_server(() => {
    begin_rival_trials("cape", "dock")
    (committed, withdrawn) = simulate(
      only: [],
      () => tasks.all(() => send("ann", "COMMIT"), () => send("bo", "WITHDRAW 1 typo")),
    )
    if withdrawn == "OK" {
      expect committed.starts_with("ERR stale ")
      expect send("bo", "PILES")
        == "LIST 1\nnorth stations=2 deposited=0.000 remaining=0.000 reclaimed=0.000"
    } else {
      expect committed.starts_with("OK cuts=2 ") and withdrawn.starts_with("ERR shipped ")
      expect send("bo", "PILES") == emptied
    }
  })
}

// ## Dropping a cut

test "cuts are dropped from a trial, and only the rest are shipped" {
  with_server(() => {
    accepts([
      "PILE north 3",
      "PILE south 2",
      "DEPOSIT 1 north 1 3 3000 fe=60 sio2=6 al2o3=3 p=0.1",
      "DEPOSIT 2 north 1 3 3000 fe=64 sio2=2 al2o3=1 p=0.06",
      "DEPOSIT 3 south 1 2 2000 fe=56 sio2=10 al2o3=5 p=0.14",
      "ORDER cape tonnes=950/1000/1050 fe=61.5/62/63",
      "BEGIN cape",
      "CUT top north 2 300",
      "SAVEPOINT early",
      "CUT top south 1 400",
      "SAVEPOINT late",
      "CUT face north 3 500",
    ])

    // The poor cut goes, the next moves up, and its ore is back.
    expect_transcript("""
      > DROP 2
      OK cuts=2 tonnes=800.000 fe=62.7500 sio2=3.2500 al2o3=1.6250 p=0.0725 breaches=tonnes-low
      > TRIAL
      LIST 2
      1 top north 2 tonnes=300.000 fe=64.0000 sio2=2.0000 al2o3=1.0000 p=0.0600
      2 face north 3 tonnes=500.000 fe=62.0000 sio2=4.0000 al2o3=2.0000 p=0.0800
      > LAYERS south 1
      LIST 1
      lot=3 tonnes=1000.000 fe=56.0000 sio2=10.0000 al2o3=5.0000 p=0.1400
      """)

    // These are refused, and change nothing.
    expect_transcript("""
      > DROP 3
      ERR missing
      > DROP 0
      ERR missing
      > DROP last
      ERR bad
      > DROP 1 2
      ERR bad
      Bo> DROP 1
      ERR trial
      > BLEND
      OK cuts=2 tonnes=800.000 fe=62.7500 sio2=3.2500 al2o3=1.6250 p=0.0725 breaches=tonnes-low
      """)

    // The savepoint after the dropped cut has gone, and the one before it is still there.
    expect_transcript("""
      > ROLLBACK late
      ERR missing
      > ROLLBACK early
      OK cuts=1 tonnes=300.000 fe=64.0000 sio2=2.0000 al2o3=1.0000 p=0.0600 breaches=tonnes-low,fe-high
      """)

    // The only cut can be dropped.
    expect_transcript("""
      > DROP 1
      OK cuts=0 tonnes=0.000 breaches=tonnes-low
      > DROP 1
      ERR missing
      """)

    // An assay makes the first cut stale. The trial stays stale until that cut is dropped.
    expect_transcript("""
      > CUT top south 1 400
      OK cuts=1 tonnes=400.000 fe=56.0000 sio2=10.0000 al2o3=5.0000 p=0.1400 breaches=tonnes-low,fe-low
      > CUT top north 1 100
      OK cuts=2 tonnes=500.000 fe=57.6000 sio2=8.4000 al2o3=4.2000 p=0.1240 breaches=tonnes-low,fe-low
      > CUT face north 3 600
      OK cuts=3 tonnes=1100.000 fe=60.0000 sio2=6.0000 al2o3=3.0000 p=0.1000 breaches=tonnes-high,fe-low
      Bo> ASSAY 3 1 fe=52 sio2=14 al2o3=7 p=0.18 lab sheet 45
      OK
      > DROP 2
      OK cuts=2 tonnes=1000.000 fe=59.6000 sio2=6.4000 al2o3=3.2000 p=0.1040 breaches=fe-low
      > BLEND
      ERR stale
      > DROP 1
      OK cuts=1 tonnes=600.000 fe=62.0000 sio2=4.0000 al2o3=2.0000 p=0.0800 breaches=tonnes-low
      > BLEND
      OK cuts=1 tonnes=600.000 fe=62.0000 sio2=4.0000 al2o3=2.0000 p=0.0800 breaches=tonnes-low
      """)

    // A trial that's too heavy loses a cut, and commits. Only the cuts that are left are shipped.
    expect_transcript("""
      > CUT top north 2 300
      OK cuts=2 tonnes=900.000 fe=62.6667 sio2=3.3333 al2o3=1.6667 p=0.0733 breaches=tonnes-low
      > CUT top north 2 400
      OK cuts=3 tonnes=1300.000 fe=63.0769 sio2=2.9231 al2o3=1.4615 p=0.0692 breaches=tonnes-high,fe-high
      Bo> BEGIN cape
      OK
      Bo> CUT top south 2 100
      OK cuts=1 tonnes=100.000 fe=52.0000 sio2=14.0000 al2o3=7.0000 p=0.1800 breaches=tonnes-low,fe-low
      > DROP 2
      OK cuts=2 tonnes=1000.000 fe=62.8000 sio2=3.2000 al2o3=1.6000 p=0.0720 breaches=none
      > COMMIT
      OK cuts=2 tonnes=1000.000 fe=62.8000 sio2=3.2000 al2o3=1.6000 p=0.0720 breaches=none
      > CUTS cape
      LIST 2
      1 face north 3 tonnes=600.000 fe=62.0000 sio2=4.0000 al2o3=2.0000 p=0.0800
      2 top north 2 tonnes=400.000 fe=64.0000 sio2=2.0000 al2o3=1.0000 p=0.0600
      > PILES
      LIST 2
      north stations=3 deposited=6000.000 remaining=5000.000 reclaimed=1000.000
      south stations=2 deposited=2000.000 remaining=2000.000 reclaimed=0.000
      """)

    // Bo's trial was for the shipment that has now been committed.
    expect_transcript("""
      Bo> DROP 1
      ERR committed
      """)
  })
}

test "two controllers who each drop the cut that the other keeps can both commit at once" {
  with_server(() => {
    begin_rival_trials("cape", "dock")
    _ = simulate(only: [], () => tasks.map([("ann", 1), ("bo", 2)], ((name, cut)) => {
      expect send(name, "DROP {cut}").starts_with("OK cuts=1 ")
      expect send(name, "COMMIT EXCEPT half each").starts_with("OK cuts=1 ")
    }))

    expect send("ann", "CUTS cape").starts_with("LIST 1\n1 face north 2 ")
    expect send("ann", "CUTS dock").starts_with("LIST 1\n1 top north 1 ")
    expect send("ann", "PILES") == emptied
  })
}

// ## Replacements, repeats and reasons

test "a lot is replaced in its place, repeats are told from conflicts, and needed cuts are kept" {
  with_server(() => {
    accepts([
      "PILE north 2",
      "PILE mid 3",
      "DEPOSIT 1 north 1 2 2000 fe=62 sio2=4 al2o3=2 p=0.08",
      "DEPOSIT 2 north 1 2 20000 fe=59 sio2=7 al2o3=3 p=0.1",
      "DEPOSIT 3 north 1 1 1000 fe=64 sio2=2 al2o3=1 p=0.06",
      "ASSAY 2 1 fe=60 sio2=6 al2o3=3 p=0.1 lab",
      "ORDER cape tonnes=400/500/600 fe=59/60/61",
      "ORDER bay tonnes=100/1000/2000 fe=61/62/64 p=0/0.08/0.12",
    ])

    // The new lot lies where the old one did, at its assayed grade, so a top cut gets the rich
    // ore.
    expect_transcript("""
      Bo> REPLACE 2 4 2000.001 weighbridge slip
      OK
      > LAYERS north 1
      LIST 3
      lot=3 tonnes=1000.000 fe=64.0000 sio2=2.0000 al2o3=1.0000 p=0.0600
      lot=4 tonnes=1000.000 fe=60.0000 sio2=6.0000 al2o3=3.0000 p=0.1000
      lot=1 tonnes=1000.000 fe=62.0000 sio2=4.0000 al2o3=2.0000 p=0.0800
      > LAYERS north 2
      LIST 2
      lot=4 tonnes=1000.001 fe=60.0000 sio2=6.0000 al2o3=3.0000 p=0.1000
      lot=1 tonnes=1000.000 fe=62.0000 sio2=4.0000 al2o3=2.0000 p=0.0800
      > HISTORY 2
      LIST 3
      deposit fe=59.0000 sio2=7.0000 al2o3=3.0000 p=0.1000 by=ann at=…
      assay 1 fe=60.0000 sio2=6.0000 al2o3=3.0000 p=0.1000 by=ann at=… reason=lab
      withdrawn by=bo at=… reason=weighbridge slip
      > HISTORY 4
      LIST 1
      deposit fe=60.0000 sio2=6.0000 al2o3=3.0000 p=0.1000 by=bo at=… replaces=2
      > BEGIN cape
      OK
      > CUT top north 1 500
      OK cuts=1 tonnes=500.000 fe=64.0000 sio2=2.0000 al2o3=1.0000 p=0.0600 breaches=fe-high
      > COMMIT
      ERR limits
      """)

    // A reason needs a letter or digit that shows.
    expect_transcript("""
      > COMMIT EXCEPT \u{3164}
      ERR bad
      > COMMIT EXCEPT \u{2800} \u{ffa0} ...
      ERR bad
      > ASSAY 1 1 fe=62 sio2=4 al2o3=2 p=0.08 \u{00ad}
      ERR bad
      > WITHDRAW 1 \u{115f}\u{1160}
      ERR bad
      > REPLACE 1 5 100 \u{fe0f}
      ERR bad
      > COMMIT EXCEPT 买方同意
      OK cuts=1 tonnes=500.000 fe=64.0000 sio2=2.0000 al2o3=1.0000 p=0.0600 breaches=fe-high
      """)

    // After a restart, the same replacement is a repeat, and these others are refused. A lot under
    // shipped ore can still be replaced.
    lose_power_and_restart()
    expect_transcript("""
      > REPLACE 2 4 2000.001 weighbridge slip
      ERR exists
      > REPLACE 2 4 2000 weighbridge slip
      ERR conflict
      > REPLACE 1 1 2000 slip
      ERR conflict
      > REPLACE 9 4 2000 slip
      ERR missing
      > REPLACE 2 5 2000 slip
      ERR withdrawn
      > REPLACE 3 5 900 slip
      ERR shipped
      > REPLACE 1 5 0.001 slip
      ERR bad
      > REPLACE 4 5 1800 second slip
      OK
      > LAYERS north 1
      LIST 3
      lot=3 tonnes=500.000 fe=64.0000 sio2=2.0000 al2o3=1.0000 p=0.0600
      lot=5 tonnes=900.000 fe=60.0000 sio2=6.0000 al2o3=3.0000 p=0.1000
      lot=1 tonnes=1000.000 fe=62.0000 sio2=4.0000 al2o3=2.0000 p=0.0800
      > PILES
      LIST 2
      mid stations=3 deposited=0.000 remaining=0.000 reclaimed=0.000
      north stations=2 deposited=4800.000 remaining=4300.000 reclaimed=500.000
      """)

    // A repeat is told from a different request.
    expect_transcript("""
      > ASSAY 1 1 fe=61 sio2=5 al2o3=2 p=0.08 lab
      OK
      Bo> ASSAY 1 1 fe=61.0 sio2=5 al2o3=2 p=0.080 lab
      ERR exists
      Bo> ASSAY 1 1 fe=63 sio2=3 al2o3=2 p=0.08 lab
      ERR conflict
      Bo> ASSAY 1 1 fe=61 sio2=5 al2o3=2 p=0.08 umpire
      ERR conflict
      > DEPOSIT 1 north 1 2 2000 fe=62 sio2=4 al2o3=2 p=0.08
      ERR exists
      > DEPOSIT 1 north 1 2 2000 fe=61 sio2=5 al2o3=2 p=0.08
      ERR conflict
      > DEPOSIT 5 north 1 2 1800 fe=60 sio2=6 al2o3=3 p=0.1
      ERR conflict
      > PILE north 2
      ERR exists
      > PILE north 3
      ERR conflict
      > ORDER cape tonnes=400/500/600 fe=59/60/61
      ERR exists
      > ORDER bay tonnes=100/1000/2000 p=0/0.08/0.12 fe=61/62/64
      ERR conflict
      """)

    // An assay doesn't change which cuts can be dropped. The unrelated top cut is kept.
    expect_transcript("""
      > DEPOSIT 6 mid 1 1 100 fe=60 sio2=6 al2o3=3 p=0.1
      OK
      > DEPOSIT 7 mid 2 3 2000 fe=64 sio2=2 al2o3=1 p=0.06
      OK
      > BEGIN bay
      OK
      > CUT top mid 1 100
      OK cuts=1 tonnes=100.000 fe=60.0000 sio2=6.0000 al2o3=3.0000 p=0.1000 breaches=fe-low
      > CUT face mid 2 100
      OK cuts=2 tonnes=200.000 fe=62.0000 sio2=4.0000 al2o3=2.0000 p=0.0800 breaches=none
      > CUT top mid 3 50
      OK cuts=3 tonnes=250.000 fe=62.4000 sio2=3.6000 al2o3=1.8000 p=0.0760 breaches=none
      > DROP 1
      ERR buried cut 2
      Bo> ASSAY 6 1 fe=50 sio2=6 al2o3=3 p=0.1 lab
      OK
      > DROP 1
      ERR buried cut 2
      > DROP 2
      OK cuts=2 tonnes=150.000 fe=61.3333 sio2=4.6667 al2o3=2.3333 p=0.0867 breaches=none
      > DROP 1
      OK cuts=1 tonnes=50.000 fe=64.0000 sio2=2.0000 al2o3=1.0000 p=0.0600 breaches=tonnes-low
      > BLEND
      OK cuts=1 tonnes=50.000 fe=64.0000 sio2=2.0000 al2o3=1.0000 p=0.0600 breaches=tonnes-low
      """)

    // A cut that can't be made is passed over, and the cuts after it are still protected.
    expect_transcript("""
      > CUT top mid 1 100
      OK cuts=2 tonnes=150.000 fe=54.6667 sio2=4.6667 al2o3=2.3333 p=0.0867 breaches=fe-low
      > CUT top north 1 500
      OK cuts=3 tonnes=650.000 fe=61.8462 sio2=2.6154 al2o3=1.3077 p=0.0662 breaches=none
      > CUT top north 1 150
      OK cuts=4 tonnes=800.000 fe=61.5000 sio2=3.2500 al2o3=1.6250 p=0.0725 breaches=none
      Bo> WITHDRAW 6 wrong pile
      OK
      > DROP 3
      ERR buried cut 4
      > DROP 2
      OK cuts=3 tonnes=700.000 fe=63.1429 sio2=2.8571 al2o3=1.4286 p=0.0686 breaches=none
      > BLEND
      OK cuts=3 tonnes=700.000 fe=63.1429 sio2=2.8571 al2o3=1.4286 p=0.0686 breaches=none
      """)

    // A replacement makes the last cut stale. It no longer holds, so the cut that uncovered it can
    // go.
    expect_transcript("""
      Bo> REPLACE 5 8 2000 third slip
      OK
      > BLEND
      ERR stale
      > DROP 2
      OK cuts=2 tonnes=200.000 fe=61.0000 sio2=5.0000 al2o3=2.5000 p=0.0900 breaches=none
      > REFRESH
      OK dropped=0 cuts=2 tonnes=200.000 fe=64.0000 sio2=2.0000 al2o3=1.0000 p=0.0600 breaches=none
      """)
  })
}

test "whatever fails, a replacement is whole or absent, is kept if confirmed, and counts once" {
  with_server(() => {
    replacement = "REPLACE 1 3 20 typo"
    accepts([
      "PILE north 2",
      "DEPOSIT 1 north 1 2 200 fe=60 sio2=4 al2o3=2 p=0.1",
      "DEPOSIT 2 north 1 2 200 fe=64 sio2=4 al2o3=2 p=0.1",
    ])

    before = view_of_lot("bo")
    first_reply = simulate(() => send("ann", replacement))

    let_writes_finish()
    sign_in("cy")
    between = view_of_lot("cy")
    second_reply = send("cy", replacement)
    if second_reply == "OK" {
      expect between == before and first_reply != "OK"
    } else {
      expect between == view_of_lot("cy") and second_reply.starts_with("ERR exists ")
      expect not first_reply.starts_with("ERR down")
    }

    expect send("cy", "LOT 1").ends_with(" withdrawn")
    expect send("cy", "LAYERS north {each(1, 2)}") == """
      LIST 2
      lot=2 tonnes=100.000 fe=64.0000 sio2=4.0000 al2o3=2.0000 p=0.1000
      lot=3 tonnes=10.000 fe=60.0000 sio2=4.0000 al2o3=2.0000 p=0.1000
      """
  })
}

test "a replacement and a rival write are never both saved" {
  with_server(() => {
    (rival, if_replaced, if_not) = each(
      ("REPLACE 1 2 20 typo", "ERR exists", "ERR exists"),
      ("REPLACE 1 2 30 typo", "ERR conflict", "ERR conflict"),
      ("REPLACE 1 3 20 typo", "ERR withdrawn", "ERR withdrawn"),
      ("DEPOSIT 2 north 1 2 20 fe=62 sio2=4 al2o3=2 p=0.1", "ERR conflict", "ERR conflict"),
      ("COMMIT", "ERR stale", "ERR shipped"),
    )
    begin_rival_trials("cape", "dock")
    (anns, bos) = simulate(
      only: [],
      () => tasks.all(() => send("ann", "REPLACE 1 2 20 typo"), () => send("bo", rival)),
    )
    if anns == "OK" {
      expect outline(bos) == if_replaced
      expect send("ann", "PILES")
        == "LIST 1\nnorth stations=2 deposited=20.000 remaining=20.000 reclaimed=0.000"
    } else {
      expect bos.starts_with("OK") and outline(anns) == if_not
    }
  })
}
