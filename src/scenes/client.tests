// A client for the tests that run the real main on a simulated network, disk and clock.
import server/scenarios { power_loss, start, write_bytes }

pub const server_settings: [Str] = [
  "--listen",
  "127.0.0.1:8090",
  "CONTROLLERS=ann:test-token-for-ann,bo:test-token-for-bo,cy:test-token-for-cy",
]

// Sends a request on the named connection, which stays open. Returns the reply, which is empty if
// there wasn't one.
pub fn send(connection: Str, request: Str) -> Text {
  write_bytes(connection, "{request}\n", 10s).bytes().utf8_lossy().trim_end()
}

// Signs in on a connection that has the controller's name.
pub fn sign_in(controller: Str) {
  expect send(controller, "LOGIN test-token-for-{controller}") == "OK {controller}"
}

// Sends lines that set a scene. Each has to get a bare "OK", unless it's one that gives the blend.
pub fn accepts(lines: [Str], controller: Str = "ann") {
  for line in lines {
    reply = send(controller, line)
    if line.words().first() is some("CUT" | "SAVEPOINT" | "DROP" | "REFRESH" | "COMMIT") {
      expect reply.starts_with("OK ")
    } else {
      expect reply == "OK"
    }
  }
}

// Ann and Bo lose their connections and sign in again, and Cy joins them.
pub fn lose_power_and_restart() {
  power_loss()
  start([])
  for controller in ["ann", "bo"] { scenarios.close(controller) }
  for controller in ["ann", "bo", "cy"] { sign_in(controller) }
}

// Replaces each time with "…", and leaves only a refusal's code and any cut that blocks a drop.
pub fn outline(reply: Str) -> Text {
  if reply.starts_with("ERR buried cut ") { return reply.words().list()[..4].join(" ") }
  if reply.starts_with("ERR ") { return reply.words().list()[..2].join(" ") }
  lines = reply.lines().map(line => {
    line.words().map(word => if word.starts_with("at=") { "at=…" } else { word }).join(" ")
  })

  lines.join("\n")
}

// Ann sends each line that begins with "> ", and Bo each that begins with "Bo> ".
pub fn expect_transcript(transcript: Str) {
  var actual = List<Text>()
  for line in transcript.lines() {
    (prompt, rest) = line.cut_text("> ")
    request = rest else continue
    actual.push(line)
    actual.push(outline(send(if prompt == "Bo" { "bo" } else { "ann" }, request)))
  }

  expect actual.join("\n") == transcript
}

// Checks that Ann gets the same replies to `looks` after the steps as she did before them.
pub fn expect_unchanged(looks: [Str], steps: fn()) {
  before = looks.map(look => send("ann", look))
  steps()
  expect looks.map(look => send("ann", look)) == before
}
