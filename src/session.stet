// One controller's session, which may have a trial in progress. Nothing here waits.
import ./commands { Command }
import ./ledger
import ./memory
import ./protocol { Request, TrialRequest }
import ./queries
import ./ranking
import ./refusal { Refusal }
import ./state { State }
import ./target { describe_blend, Target }
import ./trial { Trial }

// Each request works on a copy of its session, and only one that edits the trial copies that too.
// A Frozen trial also doesn't count as its connection's own memory, which would get the connection
// stopped when memory is short.
pub type Session { trial: Frozen<Trial>? = none }

pub fn Session.new() -> Session { Session {} }

// Whether a request asks for this write. A commit is of the session's own trial, as it stands.
pub spec fn Session.asks_for(self, request: Request, command: Command) -> Bool {
  match (request, command) {
    (:commit(given), :commit(tried, exception)) =>
      identical(@trial, some(tried)) and exception == given
    (_, :commit(_, _)) => false
    else => request is :command(asked) and identical(asked, command)
  }
}

// Returns the reply. `state` is only read, and the records change only through `save`.
pub fn Session.respond<E>(
  edit self,
  request: Request,
  state: State,
  save: fn(Command) -> Text fails E | Refusal,
) -> Text {
  // Once a trial's shipment is committed, no reply is drawn from the trial. `save` judges a commit.
  claim if succeeds
      and old @trial is some(tried)
      and ledger.saved_blend(state, tried.shipment) is not none {
    request is :command(_) | :query(_) | :commit(_) | :abort
  }

  match request {
    :command(command) => save(command)
    :query(query) => queries.answer(state, query)
    :survey(survey) => match @trial {
      some(current) => {
        state.shipment(current.shipment).check_open()
        queries.survey(current.preview(state.yard), survey)
      }
      none => queries.survey(state.yard, survey)
    }
    :begin(shipment) => {
      if @trial is some(current) {
        fail Refusal(:trial, "a trial for {current.shipment} is in progress")
      }

      state.shipment(shipment).check_open()
      @trial = Frozen.of(Trial(shipment))
      "OK"
    }
    :commit(exception) => {
      current = @trial else fail no_trial()
      _ = save(:commit(current, exception))
      reply = "OK {describe_progress(current, state.shipment(current.shipment).target)}"
      @trial = none
      reply
    }
    :abort => {
      _ = @trial.take() else fail no_trial()
      "OK"
    }
    :in_trial(trial_request) => {
      memory.check_room_for(trial_request)
      edit current = @trial else fail no_trial()
      continue_trial(edit current, trial_request, state)
    }
  }
}

fn no_trial() -> Refusal { Refusal(:trial, "BEGIN a trial first") }

fn continue_trial(edit current: Frozen<Trial>, request: TrialRequest, state: State) -> Text {
  shipment = state.shipment(current.shipment)
  shipment.check_open()
  order = shipment.target
  match request {
    :cut(cut) => current.edit_value(tried => tried.try_cut(state.yard, cut))
    :blend => _ = current.preview(state.yard)  // This fails if the blend is out of date.
    :savepoint(name) => current.edit_value(tried => tried.set_savepoint(name))
    :roll_back(name) => current.edit_value(tried => tried.roll_back(name))
    :undo => current.edit_value(tried => tried.undo())
    :drop(number) => current.edit_value(tried => tried.drop_cut(state.yard, number))
    :refresh => {
      dropped = current.edit_value(tried => tried.refresh(state.yard))
      return "OK dropped={dropped} {describe_progress(current, order)}"
    }
    :rank(bite, count) => {
      current.check_room()
      ranked = ranking.rank(current.preview(state.yard), order, trial.blend_of(current.steps), bite)
      return queries.listing(ranked.first_items(count).map(each => describe_candidate(each, order)))
    }
    :list_cuts => return queries.listing(queries.list_steps(current.steps))
  }

  "OK {describe_progress(current, order)}"
}

fn describe_progress(current: Trial, order: Target) -> Text {
  "cuts={current.steps.size} {describe_blend(trial.blend_of(current.steps), order)}"
}

// The first four words are what CUT takes.
fn describe_candidate(candidate: ranking.Candidate, order: Target) -> Text {
  cut = candidate.cut
  miss = target.describe_miss(candidate.distance.worst)
  "{cut.method.name} {cut.pile} {cut.station} {cut.tonnes} miss={miss} "
    + describe_blend(candidate.blend, order)
}
