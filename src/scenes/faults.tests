// What's kept, and what a controller is told, when the power, the disk or the memory fails.
import runtime
import tasks
import server/scenarios { set_disk_fault, write_bytes }
import ../main { with_server }
import ./client { accepts, lose_power_and_restart, outline, send, sign_in }
import ./rivals { begin_rival_trials, emptied, late_assay, untouched }

with scenarios

// ## One chosen fault

test "a pile survives a power failure, and its name can't be used again" {
  with_server(() => {
    expect send("ann", "PILE north 4") == "OK"
    lose_power_and_restart()
    expect send("cy", "PILE north 4") == "ERR exists there is already a pile north"
    expect send("cy", "PILE north 9") == "ERR conflict there is already a pile north, which differs"
    expect send("cy", "PILES")
      == "LIST 1\nnorth stations=4 deposited=0.000 remaining=0.000 reclaimed=0.000"
  })
}

test "an exception, its signer and its cuts survive a power failure" {
  with_server(() => {
    begin_rival_trials("cape", "dock")
    expect send("bo", "UNDO").starts_with("OK cuts=1 ")
    tried = send("bo", "TRIAL")
    expect send("bo", "COMMIT EXCEPT the ship is small").starts_with("OK ")
    record = send("ann", "SHIPMENT dock")
    expect record.contains(
      "\ncommitted tonnes=100.000 fe=62.0000 sio2=4.0000 al2o3=2.0000 p=0.1000 by=bo "
    )
    expect record.ends_with("\nexception breaches=tonnes-low reason=the ship is small")

    lose_power_and_restart()
    expect send("cy", "SHIPMENT dock") == record
    expect send("cy", "CUTS dock") == tried
    expect send("cy", "LOT 1").contains(" by=ann ")
    expect send("cy", "BEGIN cape") == "OK"
    expect send("cy", "CUT top north 1 0.001") == "ERR short the station holds only 0.000 tonnes"
  })
}

test "a write that can't be saved isn't visible" {
  with_server(() => {
    set_disk_fault(:full)
    expect send("ann", "PILE north 4") == "ERR down nothing was saved"
    expect send("ann", "PILES") == "LIST 0"
    set_disk_fault(:ok)
    expect send("ann", "PILE north 4") == "OK"
  })
}

test "a commit that can't be saved keeps its trial, so it can be sent again" {
  with_server(() => {
    begin_rival_trials("cape", "dock")
    set_disk_fault(:full)
    expect send("ann", "COMMIT") == "ERR down nothing was saved"
    expect send("bo", "PILES") == untouched
    set_disk_fault(:ok)
    expect send("ann", "COMMIT").starts_with("OK ")
    expect send("bo", "PILES") == emptied
  })
}

test "a commit that may have been saved can be sent again, and takes its ore once" {
  with_server(() => {
    begin_rival_trials("cape", "dock")
    set_disk_fault(:error)
    expect send("ann", "COMMIT") == "ERR unsure it may have been saved"
    set_disk_fault(:ok)
    expect send("ann", "COMMIT").starts_with("OK cuts=2 ")

    lose_power_and_restart()
    expect send("cy", "PILES") == emptied
    expect send("cy", "SHIPMENTS") == "LIST 2\ncape committed\ndock open"
  })
}

test "a repeated deposit isn't told that its lot exists until the first is on disk" {
  with_server(() => {
    deposit = "DEPOSIT 1 north 1 4 400 fe=60 sio2=4 al2o3=2 p=0.1\n"
    expect send("ann", "PILE north 4") == "OK"
    set_disk_fault(:slow(2s))
    for name in ["ann", "bo"] { expect write_bytes(name, deposit, 200ms).bytes().is_empty() }
    set_disk_fault(:error)
    expect write_bytes("bo", "", 20s).bytes() == "ERR unsure it may have been saved\n"
    expect send("bo", "LOT 1") == "ERR missing there is no lot 1"
  })
}

test "when memory is short, a trial can be read and cut back, but can't grow" {
  with_server(() => {
    begin_rival_trials("cape", "dock")
    cuts = send("ann", "TRIAL")
    runtime.simulate_memory_shortage(true)
    expect send("ann", "UNDO").starts_with("OK cuts=1 ")
    expect send("ann", each("CUT face north 2 100", "SAVEPOINT here", "REFRESH"))
      == "ERR down nothing was saved"
    expect send("ann", "BLEND").starts_with("OK cuts=1 ")
    runtime.simulate_memory_shortage(false)
    expect send("ann", "CUT face north 2 100").starts_with("OK cuts=2 ")
    expect send("ann", "TRIAL") == cuts
  })
}

// ## Any fault, at any moment

test "whatever fails, a deposit is whole or absent, and repeating it doesn't count it twice" {
  with_server(() => {
    deposit = "DEPOSIT 1 north 1 4 400 fe=60 sio2=4 al2o3=2 p=0.1"
    expect send("ann", "PILE north 4") == "OK"
    first_reply = simulate(() => send("ann", deposit))

    sign_in("cy")
    second_reply = send("cy", deposit)
    expect second_reply == "ERR exists there is already a lot 1"
      or (second_reply == "OK" and first_reply != "OK")
    expect send("cy", "PILES")
      == "LIST 1\nnorth stations=4 deposited=400.000 remaining=400.000 reclaimed=0.000"
  })
}

// A write can outlive its connection, and would otherwise land between two reads that should agree.
fn let_writes_finish() { _ = tasks.sleep(1m) }

test "whatever fails, a commit is whole or absent, and a confirmed one is kept" {
  with_server(() => {
    begin_rival_trials("cape", "dock")
    reply = simulate(() => send("ann", "COMMIT"))

    let_writes_finish()
    sign_in("cy")
    (piles, cuts) = (send("cy", "PILES"), send("cy", "CUTS cape"))
    if send("cy", "SHIPMENTS") == "LIST 2\ncape committed\ndock open" {
      expect piles == emptied and cuts.starts_with("LIST 2\n")
      expect not reply.starts_with("ERR down")
    } else {
      expect piles == untouched and cuts == "LIST 0"
      expect not reply.starts_with("OK")
    }
  })
}

// What a correction of lot 1 changes, without the times.
fn view_of_lot(connection: Str) -> List<Text> {
  ["HISTORY 1", "STATIONS north", "PILES"].map(request => outline(send(connection, request)))
}

// Ann sends a correction of lot 1 while anything may fail, and then Cy sends it again. Cy's has to
// be saved if Ann's left no trace, and otherwise to get the refusal `repeated` and change nothing.
fn correct_through_faults(correction: Str, repeated: Str) {
  before = view_of_lot("bo")
  first_reply = simulate(() => send("ann", correction))

  let_writes_finish()
  sign_in("cy")
  between = view_of_lot("cy")
  second_reply = send("cy", correction)
  if second_reply == "OK" {
    expect between == before and first_reply != "OK"
  } else {
    expect between == view_of_lot("cy") and second_reply.starts_with(repeated)
    expect not first_reply.starts_with("ERR down")
  }
}

test "whatever fails, a correction is whole or absent, is kept if confirmed, and counts once" {
  with_server(() => {
    (correction, repeated, station) = each(
      (late_assay, "ERR exists ", "layers=1 tonnes=100.000 fe=60.0000 "),
      ("WITHDRAW 1 typo", "ERR withdrawn ", "layers=0 "),
    )
    begin_rival_trials("cape", "dock")
    expect send("bo", "ABORT") == "OK"
    correct_through_faults(correction, repeated)
    expect send("cy", "HISTORY 1").starts_with("LIST 2\n")
    expect send("cy", "STATIONS north").count(station) == 2
  })
}

test "whatever fails, a replacement is whole or absent, is kept if confirmed, and counts once" {
  with_server(() => {
    accepts([
      "PILE north 2",
      "DEPOSIT 1 north 1 2 200 fe=60 sio2=4 al2o3=2 p=0.1",
      "DEPOSIT 2 north 1 2 200 fe=64 sio2=4 al2o3=2 p=0.1",
    ])
    correct_through_faults("REPLACE 1 3 20 typo", "ERR exists ")
    expect send("cy", "LOT 1").ends_with(" withdrawn")
    expect send("cy", "LAYERS north {each(1, 2)}") == """
      LIST 2
      lot=2 tonnes=100.000 fe=64.0000 sio2=4.0000 al2o3=2.0000 p=0.1000
      lot=3 tonnes=10.000 fe=60.0000 sio2=4.0000 al2o3=2.0000 p=0.1000
      """
  })
}
