// The packets that take too long to carry in their trials' turns. They wait here, one for each
// trial at most, and are carried one at a time.
import ./backlog { Datagram }
import ./forecast { Journey, Work }
import ./state { TrialId }

pub shared port CostlyPackets = Jobs { add, next, remove }

pub data Job { trial: TrialId, datagram: Datagram, journey: Journey }

// The lowest rank goes first. It starts as the job's work, and falls while other jobs are done.
type Waiting { job: Job, rank: Work }

pub type Jobs { waiting: List<Waiting> = [] }

pub fn Jobs.new() -> Jobs { Jobs {} }

fn Jobs.add(edit self, take job: Job) {
  rank = job.journey.work
  @waiting.push(Waiting { job, rank })
}

// Cheap jobs go first, but they can't keep a costly one waiting for ever. Half of the work that's
// done is shared out to lower the waiting jobs' ranks, so each trial gets at least half of an even
// share. That leaves the other half for a stream of cheap jobs, however many costly ones there are.
fn Jobs.next(edit self) -> Job? {
  at = try @waiting.find_min_by(waiting => waiting.rank)
  share = @waiting[at].job.journey.work / (2 * @waiting.size) + 1
  job = @waiting.remove(at).job
  for edit other in @waiting { other.rank = max(other.rank - share, 0) }
  job
}

fn Jobs.remove(edit self, trial: TrialId) -> Job? {
  @waiting.remove(try @waiting.find_where(waiting => waiting.job.trial == trial)).job
}
