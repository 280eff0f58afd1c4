// The commands that only read the records.
import ./protocol { Query }
import ./state { State }

// Returns the reply.
pub fn answer(state: State, query: Query) -> Text {
  match query {
    :piles =>
      listing(state.yard.piles.all().map(row => "{row.key()} stations={row.value().length}"))
  }
}

fn listing(lines: [Text]) -> Text {
  var reply = "LIST {lines.size}"
  for line in lines { reply.add("\n{line}") }
  reply
}
