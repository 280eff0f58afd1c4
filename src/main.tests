// A scene runs the real main on a simulated network, disk and clock. These are about connections,
// and scenes/ has the rest, by subject.
import server/scenarios { checkpoint, send_sigterm, write_bytes }
import ./scenes/client { send, sign_in }
import ./scenes/rivals { begin_rival_trials, untouched }

with scenarios

// Ann and Bo are signed in when the scene begins.
pub fn with_server(scene: fn()) {
  scenarios.run(main, settings: client.server_settings, () => {
    sign_in("ann")
    sign_in("bo")
    scene()
  })
}

test "nothing runs without a controller's token" {
  with_server(() => {
    (first_line, explanation) = each(
      ("PILE south 4", "begin with LOGIN token"),
      ("LOGIN", "begin with LOGIN token"),
      ("LOGIN test-token-for-eve", "that isn't a controller's token"),
    )
    reply = write_bytes("eve", "{first_line}\nPILE north 4\n", 1s)
    expect reply.bytes() == "ERR denied {explanation}\n"
    expect reply.is_closed()
    expect send("ann", "PILES") == "LIST 0"
  })
}

test "a token isn't sent back, logged or saved, even if it's mistyped" {
  with_server(() => {
    since = checkpoint()
    token = "test-token-for-cy"
    sign_in("cy")
    expect send("cy", "PILE north 1") == "OK"
    expect send("cy", "DEPOSIT 1 north 1 1 5 fe=60 sio2=4 al2o3=2 p=0.1") == "OK"
    expect send("cy", "LOGIN {token}") == "ERR unknown that isn't a command"
    refusal = send("eve", each("LOGIN {token}x", "login {token}", token))
    expect refusal.starts_with("ERR denied ") and not refusal.contains(token)
    expect since.places_reached(token).is_empty()
    expect scenarios.count_files_containing(token) == 0
  })
}

test "a first line that's too long closes the connection" {
  with_server(() => {
    reply = write_bytes("eve", "LOGIN {"n".repeat(2_000)}\n", 1s)
    expect reply.bytes() == "ERR bad a line has at most 1024 bytes\n"
    expect reply.is_closed()
  })
}

test "a line may have tabs between its words, and end with a carriage return" {
  with_server(() => {
    expect send("ann", "PILE\tt\t2\r") == "OK"
    expect send("ann", "PILE t 2").starts_with("ERR exists ")
  })
}

test "a typing mistake doesn't cost a controller their trial" {
  with_server(() => {
    begin_rival_trials("cape", "dock")
    expect send("ann", "PILE north") == "ERR bad usage: PILE name stations"
    expect send("ann", each("COMIT", "commit", "")) == "ERR unknown that isn't a command"
    expect send("ann", "COMMIT EXCEPT {"why ".repeat(500)}")
      == "ERR bad a line has at most 1024 bytes"
    expect send("ann", "BLEND").starts_with("OK cuts=2 ")
  })
}

test "a dropped connection commits nothing, even if its last line was cut short" {
  with_server(() => {
    begin_rival_trials("cape", "dock")
    _ = write_bytes("ann", "COMMIT", 1s)
    scenarios.close("ann")
    expect send("bo", "PILES") == untouched
    expect send("bo", "COMMIT").starts_with("OK ")
  })
}

test "a shutdown doesn't wait for an idle client" {
  with_server(() => {
    expect send("ann", "PILES") == "LIST 0"
    since = checkpoint()
    send_sigterm()
    expect since.exit_codes() == [0]
    expect checkpoint().at - since.at < 1000
  })
}
