// The trials that are under way. A change runs on a draft, so if it fails or panics, the state
// stays as it was and the other trials carry on.
import shared_state { SharedState, Table, Visitor }
import ./trial { Trial }

pub shared port Shared = SharedState<State>

pub type TrialId = distinct Int

pub type State { trials: Table<TrialId, Trial> = Table(), opened: Int = 0 }

fn State.visit_tables(edit self, edit visitor: Visitor) { @trials.visit(edit visitor) }

pub fn new() -> SharedState<State> { shared_state.new(State {}, State.visit_tables) }

pub fn State.open(edit self, take trial: Trial) -> TrialId {
  @opened += 1
  id = TrialId(@opened)
  @trials.put(id, trial)
  id
}

// It's safe to close a trial twice.
pub fn State.close(edit self, id: TrialId) { @trials.remove(id) }

pub fn State.trial(self, id: TrialId) -> read Trial { @trials.at(id) }
