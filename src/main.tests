// These tests run the real main on a simulated network, disk and clock.
import server/scenarios { checkpoint, power_loss, send_sigterm, set_disk_fault, start, write_bytes }
import ./client { send, sign_in }

with scenarios

// Ann and Bo are signed in when the scene begins.
fn with_server(scene: fn()) {
  scenarios.run(main, settings: client.server_settings, () => {
    sign_in("ann")
    sign_in("bo")
    scene()
  })
}

test "nothing runs without a controller's token" {
  with_server(() => {
    (first_line, explanation) = each(
      ("PILE south 4", "begin with LOGIN token"),
      ("LOGIN", "begin with LOGIN token"),
      ("LOGIN test-token-for-eve", "that isn't a controller's token"),
    )
    reply = write_bytes("eve", "{first_line}\nPILE north 4\n", 1s)
    expect reply.bytes() == "ERR denied {explanation}\n"
    expect reply.is_closed()
    expect send("ann", "PILES") == "LIST 0"
  })
}

test "a pile survives a power failure, and its name can't be used again" {
  with_server(() => {
    expect send("ann", "PILE north 4") == "OK"
    power_loss()
    start([])
    sign_in("cy")
    expect send("cy", "PILE north 9") == "ERR exists there is already a pile north"
    expect send("cy", "PILES")
      == "LIST 1\nnorth stations=4 deposited=0.000 remaining=0.000 reclaimed=0.000"
  })
}

test "a write that can't be saved isn't visible" {
  with_server(() => {
    set_disk_fault(:full)
    expect send("ann", "PILE north 4") == "ERR down nothing was saved"
    expect send("ann", "PILES") == "LIST 0"
    set_disk_fault(:ok)
    expect send("ann", "PILE north 4") == "OK"
  })
}

test "a line that isn't a command closes the connection, and the lines after it aren't run" {
  with_server(() => {
    expect send("ann", "PILE north") == "ERR bad usage: PILE name stations"
    reply = write_bytes("ann", "HELLO\nPILE north 4\n", 1s)
    expect reply.bytes() == "ERR unknown that isn't a command\n"
    expect reply.is_closed()
    expect send("bo", "PILES") == "LIST 0"
  })
}

test "a line that's too long closes the connection" {
  with_server(() => {
    reply = write_bytes("ann", "PILE {"n".repeat(2_000)} 4\n", 1s)
    expect reply.bytes() == "ERR bad a line has at most 1024 bytes\n"
    expect reply.is_closed()
  })
}

test "a shutdown doesn't wait for an idle client" {
  with_server(() => {
    expect send("ann", "PILES") == "LIST 0"
    since = checkpoint()
    send_sigterm()
    expect since.exit_codes() == [0]
    expect checkpoint().at - since.at < 1000
  })
}

test "whatever fails, a deposit is whole or absent, and repeating it doesn't count it twice" {
  with_server(() => {
    deposit = "DEPOSIT 1 north 1 4 400 fe=60 sio2=4 al2o3=2 p=0.1"
    expect send("ann", "PILE north 4") == "OK"
    first_reply = simulate(() => send("ann", deposit))

    sign_in("cy")
    second_reply = send("cy", deposit)
    expect second_reply == "ERR exists there is already a lot 1"
      or (second_reply == "OK" and first_reply != "OK")
    expect send("cy", "PILES")
      == "LIST 1\nnorth stations=4 deposited=400.000 remaining=400.000 reclaimed=0.000"
  })
}
