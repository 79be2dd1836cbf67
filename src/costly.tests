import fake_net
import ./backlog { some_request }
import ./notation
import ./packet { Packet }
import ./peers { some_peer }
import ./transit { no_pieces }

with fake_net

fn some_job() -> Job {
  path = notation.parse_path(["1:split"])
  journey = Journey { path, from: :a, kind: :ordinary, counts: no_pieces }
  datagram = Datagram { sender: some_peer(), request: some_request(), packet: Packet([]), size: 40 }
  Job { trial: TrialId(0), datagram, journey, work: 0 }
}

// Each trial always has another packet, of its own size. Returns how much work each has had done,
// after `total` in all.
fn work_done(sizes: [Work], total: Int) -> List<Int> {
  var jobs = Jobs.new(), done = List.filled(sizes.size, 0), job = some_job()
  var added_at = List.filled(sizes.size, 0)
  for id, size in sizes {
    job.trial = TrialId(id)
    job.work = size
    jobs.add(job)
  }

  while done.sum() < total {
    next = jobs.next() else panic("a job is waiting")
    id = Int(next.trial)

    // Its rank has run out, and then it has waited for one job of each trial at most.
    expect done.sum() - added_at[id] <= 2 * sizes.size * sizes[id] + sizes.sum()
    done[id] += sizes[id]
    added_at[id] = done.sum()
    jobs.add(next)
  }

  done
}

type JobSize = Int where 1 <= it <= 40

fn expect_shares(sizes: [JobSize]) {
  total = 200_000_000
  done = work_done(sizes.map(size => Work(size * 100_000)), total)
  for work in done { expect work >= total / (4 * sizes.size) }
}

test "whatever others' packets cost, a trial gets a quarter of an even share" (
  sizes: [JobSize; 5],
) {
  expect_shares(sizes)
}

test "a middling job gets its share between a cheap one and some large ones" {
  expect_shares([29, 6, 1, 28, 28])
}

test "a stream of cheap packets has a third of the time, however many trials have costly ones" {
  costly: List<Work> = List.filled(each(1, 20, 100), 4_000_000)
  total = 1_200_000_000
  expect work_done([100_000] + costly, total)[0] >= total / 3
}

test "a trial that seldom has a job goes ahead of those that always have one" {
  busy = each(1, 20, 100)
  var jobs = Jobs.new(), job = some_job()
  job.work = max_work
  for id in 1..=busy { jobs.add(Job { ..job, trial: TrialId(id) }) }
  for _ in 0..5 {
    for _ in 0..3 * busy { jobs.add(jobs.next() else panic("a job is waiting")) }
    jobs.add(job)
    expect jobs.next()?.trial == job.trial
  }
}

test "closing a trial removes its job and no other" {
  var jobs = Jobs.new(), job = some_job()
  for id in 0..3 { jobs.add(Job { ..job, trial: TrialId(id) }) }
  expect jobs.close(TrialId(1))?.trial == TrialId(1) and jobs.close(TrialId(1)) is none
  expect [jobs.next()?.trial, jobs.next()?.trial] == [TrialId(0), TrialId(2)]
  expect jobs.next() is none
}
