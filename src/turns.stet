// Who holds a queue of the backlog. Only its holder takes anything from it, which keeps it in order
// while other queues go on. It changes hands in these ways, and each is a function below:
//
//   From              To       When                                        By
//   nobody            relay    it has waited longest                       take_next_turn
//   relay or carrier  nobody   it's empty, time is up, or there's a panic  run_turn
//   relay or carrier  carrier  its next packet is costly                   pass_to_carrier
//   relay or carrier  tester   its next entry is a command                 pass_to_tester
//   tester            nobody   the command is done, however it ended       CommandTurn's cleanup
//   anyone            (gone)   its trial closes                            close_trial
//
// The relay and the carrier are the two tasks of relay.stet. The carrier holds every queue whose
// costly packet is waiting for it. Once it has carried one, it goes on with that queue's turn.
import shared_state
import tasks
import ./backlog { Backlog, Owner }
import ./costly { CostlyPacket, CostlyPackets }
import ./state { Shared, TrialId }

// The relay has something to do besides reading its socket.
pub const work_came = tasks.Notify.new()

const costly_packet_came = tasks.Notify.new()
const command_is_due = tasks.Notify.new()

// Who has a queue after the relay or the carrier has worked on it.
pub type NextHolder = nobody | carrier | tester

// Has the relay work on the queue that has waited longest, if there is one.
pub fn take_next_turn(work: concurrent fn(Owner) -> NextHolder) {
  owner = Backlog.begin_turn() else return
  run_turn(owner, () => work(owner))
}

// Waits for the next costly packet, and has the carrier work on it and its queue. Returns false if
// it's canceled.
pub fn take_costly_turn(work: concurrent fn(CostlyPacket) -> NextHolder) -> Bool {
  :ok(packet) = costly_packet_came.wait_for_item(() => CostlyPackets.next()) else return false
  run_turn(:trial(packet.trial), () => work(packet))
  true
}

// A whole turn is one isolated call, since other tasks get to run after every few of those.
fn run_turn(owner: Owner, work: concurrent fn() -> NextHolder) {
  next = tasks.isolated(limits: tasks.request_limits, work) catch stop {
    Log.line("a datagram was lost: {stop}")
    NextHolder.nobody
  }

  if next is :nobody { end_turn(owner) }
}

fn end_turn(owner: Owner) {
  Backlog.end_turn(owner)
  if not Backlog.is_idle() { work_came.wake_all() }
}

pub fn pass_to_carrier(take packet: CostlyPacket) -> NextHolder {
  CostlyPackets.add(packet)
  costly_packet_came.wake_all()
  :carrier
}

// The backlog noted the new holder when the command was popped, so this only has to wake it.
pub fn pass_to_tester(owner: Owner) -> NextHolder {
  :trial(trial) = owner else panic("only a trial has a tester")
  command_is_due.derive(Int(trial)).wake_all()
  :tester
}

// While a tester has this, every datagram of its trial that reached the port before it asked has
// been carried out or discarded, and later ones wait.
pub unique type CommandTurn { pub readonly trial: TrialId, pub readonly discarded: Int }
  cleanup end_turn(:trial(trial))

// Puts a tester's command in its trial's queue, and waits until that's passed to the tester.
// Returns none if it's canceled, and the trial then has to be closed.
pub fn wait_for_turn(trial: TrialId) -> CommandTurn? {
  Backlog.announce_command(trial)
  work_came.wake_all()
  :ok(received) = command_is_due.derive(Int(trial)).wait_for_item(() => Backlog.testers_turn(trial))
    else return none
  discarded = shared_state.read(Shared, state => state.discarded(trial, received))
  CommandTurn { trial, discarded }
}

// Whatever was waiting, even for the carrier, moves to the strangers' queue to be refused.
pub fn close_trial(trial: TrialId) {
  shared_state.change(Shared, (state, _) => state.close(trial))
  if CostlyPackets.close(trial) is some(packet) { Backlog.add_orphan(packet.datagram) }
  Backlog.close(trial)
  work_came.wake_all()
}
