// Handles one connection. A write gets its reply only once it's on disk.
import error
import net
import server/listener
import server/rules
import ./protocol { Request }
import ./queries
import ./refusal { Refusal }
import ./state { database, State }

const max_line_size = 1_024

pub const options: listener.Options = listener.Options {
  idle_timeout: 1h,
  request_read_timeout: 30s,
  shutdown_timeout: 4s,
}

pub fn handle_connection(edit connection: listener.Connection) {
  loop {
    connection.mark_idle()  // A shutdown doesn't wait for a connection that is between requests.
    line = connection.read_line(max_line_size)
    reply = respond(protocol.parse(line)) catch e {
      match e {
        // The client may be speaking another protocol, so its later lines mustn't run as commands.
        Refusal(refused) if refused.code is :unknown =>
          return connection.send("{refused.reply()}\n")
        Refusal(refused) => refused.reply()
        error.Error(failure) => report_unsaved(failure)
      }
    }

    connection.send("{reply}\n")
  }
}

pub fn send_goodbye(socket: net.Conn, reason: listener.EndReason) {
  match reason {
    :full => _ = Net.write(socket, "ERR full the server has too many connections\n")
    :too_long => _ = Net.write(socket, "ERR bad a line has at most {max_line_size} bytes\n")
    :draining | :idle | :stopped(_) | :closed | :aborted => {}
  }
}

fn respond(request: Request) -> Text {
  match request {
    :query(query) => queries.answer(database.state(), query)
    :add_pile(name, length) => save((state, _) => {
      state.yard.add_pile(name, length)
      "OK"
    })
  }
}

// Runs `apply` on a draft of the State, with the time, and returns its reply once the edits are on
// disk. If it's refused, they're discarded.
fn save(apply: pure fn(edit State, Moment) -> Text fails Refusal uses nothing) -> Text {
  database.change(rules.no_caller(), (state, tx) => apply(edit state, tx.now))
}

fn report_unsaved(failure: error.Error) -> Text {
  Log.line("can't save a change: {failure}")
  if failure.had_no_effect() {
    "ERR down nothing was saved"
  } else {
    "ERR unsure it may have been saved"
  }
}
