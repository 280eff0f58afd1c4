// A site that passes each line straight to a Session, with no network and no disk. Unlike
// talk.stet, it makes no draft of the session, so a test here would see a refusal that damaged a
// trial.
import server/saved_state
import ./commands { Command }
import ./protocol
import ./session { Session }
import ./signature { Signature }
import ./state { State }

pub const lean = "fe=60 sio2=6 al2o3=3 p=0.1"
pub const rich = "fe=64 sio2=2 al2o3=1 p=0.06"

pub type Site { pub state: State = State.new(), sessions: Map<Text, Session> = Map() }

pub fn after(lines: [Str]) -> Site {
  var site = Site {}
  site.accepts(lines)
  site
}

// Each of north's three stations has 100 tonnes of rich ore over 100 of lean, and two shipments
// each want 200 tonnes of an even mix.
pub fn with_layered_pile() -> Site {
  after([
    "PILE north 3",
    "DEPOSIT 1 north 1 3 300 {lean}",
    "DEPOSIT 2 north 1 3 300 {rich}",
    "ORDER cape tonnes=180/200/220 fe=61/62/63",
    "ORDER dock tonnes=180/200/220 fe=61/62/63",
  ])
}

pub fn Site.accepts(edit self, lines: [Str], controller: Str = "ann") {
  for line in lines { expect @send(line, controller).starts_with("OK") }
}

pub fn Site.send(edit self, line: Str, controller: Str = "ann") -> Text {
  snapshot = copy @state
  edit session = @sessions.get_or_insert(controller, Session.new())
  session.respond(
    protocol.parse(line),
    snapshot,
    command => save(edit @state, command, controller),
  ) catch refused {
    refused.reply()
  }
}

fn save(edit state: State, command: Command, controller: Str) -> Text {
  var draft = copy state
  reply = commands.run(edit draft, command, Signature { controller, at: Moment.epoch() })
  expect keeps_rules(state, draft)
  state = draft
  reply
}

pub fn keeps_rules(before: State, later: State) -> Bool {
  var tx = saved_state.fake_tx("", Moment.epoch())
  saved_state.run_rules(before, later, edit tx)
  tx.broken_rule is none
}
