// The packets that take too long to carry in their trials' turns. They wait here, one for each
// trial at most, and are carried one at a time.
import ./backlog { Datagram }
import ./forecast { Work, max_work }
import ./state { TrialId }
import ./transit { Journey }

pub shared port CostlyPackets = Jobs { add, next, close }

pub data Job { trial: TrialId, datagram: Datagram, journey: Journey, work: Work }

// The lowest rank goes first. It starts at up to the job's work, and falls while others are done.
type Waiting { job: Job, rank: Work }

// `rested` is how far a rank would have fallen since each trial's last job. It leaves out the
// trials that have rested for as long as can matter.
pub type Jobs { waiting: List<Waiting> = [], rested: Map<TrialId, Work> = Map() }

pub fn Jobs.new() -> Jobs { Jobs {} }

// A trial that seldom has a job starts just ahead of those that always have one, whose turn comes
// when their rank has nearly halved. Any lower, and a crowd of new trials would hold up cheap jobs.
fn Jobs.add(edit self, take job: Job) {
  work = job.work
  rank = max(work - (@rested.get(job.trial) else max_work), work / 2)
  @waiting.push(Waiting { job, rank })
}

// Cheap jobs go first, but they can't keep a costly one waiting for ever. Half of the work that's
// done is shared out to lower the waiting jobs' ranks, and one whose rank has run out waits only
// for older ones. That leaves the other half for cheap jobs, however many costly ones there are.
fn Jobs.next(edit self) -> Job? {
  at = try @waiting.find_min_by(waiting => waiting.rank)
  share = @waiting[at].job.work / (2 * @waiting.size) + 1
  job = @waiting.remove(at).job
  for edit other in @waiting { other.rank = max(other.rank - share, 0) }
  for _, edit rest in @rested { rest = min(rest + share, max_work) }
  @rested.retain((_, rest) => rest < max_work)
  @rested[job.trial] = 0
  job
}

// Returns the trial's job, if it had one waiting.
fn Jobs.close(edit self, trial: TrialId) -> Job? {
  @rested.swap_remove(trial)
  @waiting.remove(try @waiting.find_where(waiting => waiting.job.trial == trial)).job
}
