// Handles one connection. A write gets its reply only once it's on disk.
import error
import net
import tasks
import server/auth_throttle
import server/config
import server/listener
import server/rules
import ./commands { Command }
import ./protocol
import ./refusal { Refusal }
import ./session { Session }
import ./signature { Signature }
import ./state { database }

const max_line_size = 1_024
const line_too_long = "ERR bad a line has at most {max_line_size} bytes\n"

pub const options: listener.Options = listener.Options {
  idle_timeout: 1h,
  request_read_timeout: 30s,
  shutdown_timeout: 4s,
  // The largest trial holds 12 MB of cells, and committing it takes several times that for a
  // moment.
  memory_per_connection: 16 << 20,
  limits: tasks.Limits { cpu: :per_slice(10s), memory: 256 << 20 },
}

pub fn handle_connection(edit connection: listener.Connection, controllers: config.Tokens) {
  // No request runs before sign-in, or in any name but the one that signed in.
  claim before respond(_, _, name) { last sign_in returned signed_in and signed_in == name }

  // Anything but a good LOGIN ends the connection, so another protocol's lines never run as
  // commands.
  first_line = next_line(edit connection)
  controller = sign_in(connection.socket, first_line, controllers) catch refused {
    return connection.send("{refused.reply()}\n")
  }

  connection.send("OK {controller}\n")
  var session = Session.new()
  loop {
    line = next_line(edit connection) catch :too_long {
      connection.skip_line()
      connection.send(line_too_long)
      continue
    }

    reply = respond_in_isolation(edit session, line, controller) catch e {
      match e {
        Refusal(refused) => refused.reply()
        error.Error(failure) => report_unsaved(failure)
        tasks.StopReport(stop) => describe_unsaved(may_be_saved: stop.had_side_effect)
      }
    }

    connection.send("{reply}\n")
  }
}

fn next_line(edit connection: listener.Connection) -> List<u8> {
  connection.mark_idle()  // A shutdown doesn't wait for a connection that is between requests.
  connection.read_line(max_line_size)
}

// Returns the controller's name.
fn sign_in(socket: net.Conn, line: [u8], controllers: config.Tokens) -> Text {
  claim if succeeds {
    last auth_throttle.verify_token_text returned verdict
      and verdict is :valid(name)
      and name == result
  }

  ["LOGIN", token] =
    line.utf8_lossy().words().list()[..] else fail Refusal(:denied, "begin with LOGIN token")
  match auth_throttle.verify_token_text(socket, token, controllers) {
    :valid(name) => name
    :invalid => fail Refusal(:denied, "that isn't a controller's token")
    :try_later => fail Refusal(:denied, "too many wrong tokens, so try later")
  }
}

pub fn send_goodbye(socket: net.Conn, reason: listener.EndReason) {
  match reason {
    :full => _ = Net.write(socket, "ERR full the server has too many connections\n")
    :too_long => _ = Net.write(socket, line_too_long)
    :draining | :idle | :stopped(_) | :closed | :aborted => {}
  }
}

// A request that runs out of memory is stopped, so each has its own task and a draft of the
// session. The connection then lives on to reply, with its trial as it was.
fn respond_in_isolation(edit session: Session, line: [u8], controller: Str) -> Text {
  (next, reply) = tasks.isolated(() => {
    var draft = copy session
    text = respond(edit draft, line, controller)
    (draft, text)
  })

  session = next
  reply
}

fn respond(edit session: Session, line: [u8], controller: Str) -> Text {
  // Only a line that asks for a write makes one, so nothing that's only tried changes a pile.
  claim before save(command, name) {
    name == controller
      and protocol.parse(line) returns request
      and (old session).asks_for(request, command)
  }

  session.respond(protocol.parse(line), database.state(), command => save(command, controller))
}

fn save(command: Command, controller: Str) -> Text {
  database.change(rules.no_caller(), (state, tx) => {
    commands.run(edit state, command, Signature { controller, at: tx.now })
  })
}

fn report_unsaved(failure: error.Error) -> Text {
  Log.line("can't save a change: {failure}")
  describe_unsaved(may_be_saved: not failure.had_no_effect())
}

fn describe_unsaved(may_be_saved: Bool) -> Text {
  if may_be_saved { "ERR unsure it may have been saved" } else { "ERR down nothing was saved" }
}
