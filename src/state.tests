import sim
import tasks
import ./notation { parse }

fn keys_of(a: Str, b: Str) -> CallerKeys { CallerKeys { a: a.repeat(32), b: b.repeat(32) } }

fn open(keys: CallerKeys) -> TrialId {
  trial = Trial.new(parse("20:drop"))
  shared_state.change(Shared, (state, _) => state.open(trial, keys))
}

fn close(id: TrialId) { shared_state.change(Shared, (state, _) => state.close(id)) }

// How many trials, pairs of keys and callers there are.
fn row_counts() -> (Int, Int, Int) {
  shared_state.read(Shared, state => (state.trials.size(), state.keys.size(), state.callers.size()))
}

test "closing a trial, even twice, removes all of it and nothing else" with Shared = new() {
  (first, second) = (open(keys_of("a", "b")), open(keys_of("c", "d")))
  for _ in 0..2 {
    close(first)
    expect row_counts() == (1, 1, 2)
  }

  close(second)
  expect row_counts() == (0, 0, 0)
}

test "a key can't be given to two callers" with Shared = new() {
  sim.allow_panics(1)
  _ = open(keys_of("a", "b"))
  keys = each(keys_of("b", "c"), keys_of("c", "a"), keys_of("c", "c"))
  expect tasks.isolated(() => open(keys)) fails tasks.StopReport { .. }
  expect row_counts() == (1, 1, 2)
}
