// The limit on how far trials may grow. They aren't saved, so the store's own limit doesn't stop
// them.
import serving
import ./protocol { TrialRequest }
import ./refusal { Refusal }

// The store stops adding records at 75% of the memory limit. Trials stop growing a little later,
// and well before 87.5%, where a connection has no room for its replies.
const max_percent = 78

pub fn check_room_for(request: TrialRequest) {
  if can_grow_trial(request) and is_nearly_full() { fail Refusal(:down, "nothing was saved") }
}

fn can_grow_trial(request: TrialRequest) -> Bool {
  match request {
    :cut(_) | :savepoint(_) | :refresh => true
    :blend | :list_cuts | :roll_back(_) | :undo | :drop(_) | :rank(_, _) => false
  }
}

// This counts the memory that outlasts a request, which is mostly the records and the trials. No
// pages are added for the request itself, since talk.stet answers one that runs out as it works.
fn is_nearly_full() -> Bool { serving.lasts_past(max_percent, pages: 0) }
