// A client for the tests that run the real main on a simulated network, disk and clock.
import server/scenarios { write_bytes }

pub const server_settings: [Str] = [
  "--listen",
  "127.0.0.1:8090",
  "CONTROLLERS=ann:test-token-for-ann,bo:test-token-for-bo,cy:test-token-for-cy",
]

// Sends a request on the named connection, which stays open. Returns the reply, which is empty if
// there wasn't one.
pub fn send(connection: Str, request: Str) -> Text {
  write_bytes(connection, "{request}\n", 10s).bytes().utf8_lossy().trim_end()
}

// Signs in on a connection that has the controller's name.
pub fn sign_in(controller: Str) {
  expect send(controller, "LOGIN test-token-for-{controller}") == "OK {controller}"
}
