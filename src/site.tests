// A site that handles requests as talk.stet does, but with no network and no disk.
import server/saved_state
import ./commands
import ./protocol
import ./queries
import ./state { Signature, State }

pub type Site { pub state: State = State.new() }

pub fn after(lines: [Str]) -> Site {
  var site = Site {}
  site.accepts(lines)
  site
}

pub fn Site.accepts(edit self, lines: [Str]) {
  for line in lines { expect @send(line).starts_with("OK") }
}

pub fn Site.send(edit self, line: Str) -> Text {
  @respond(line) catch refused { refused.reply() }
}

fn Site.respond(edit self, line: Str) -> Text {
  signature = Signature { controller: "ann", at: Moment.epoch() }
  match protocol.parse(line) {
    :query(query) => queries.answer(@state, query)
    :command(command) => {
      var draft = copy @state
      reply = commands.run(edit draft, command, signature)
      expect keeps_rules(@state, draft)
      @state = draft
      reply
    }
  }
}

pub fn keeps_rules(before: State, later: State) -> Bool {
  var tx = saved_state.fake_tx("", Moment.epoch())
  saved_state.run_rules(before, later, edit tx)
  tx.broken_rule is none
}
