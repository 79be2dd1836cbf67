// The trials that are under way. A change runs on a draft, so if it fails or panics, the state
// stays as it was and the other trials carry on.
import net
import shared_state { SharedState, Table, Visitor }
import ./transit { Side }
import ./trial { Trial }
import ./wire { Key, Message, Request }

pub shared port Shared = SharedState<State>

pub type TrialId = distinct Int

pub data CallerKeys { a: Key, b: Key }

// `address` is where the caller's latest request came from.
type Caller { trial: TrialId, side: Side, partner: Key, address: net.Peer? = none }

pub type State {
  trials: Table<TrialId, Trial> = Table(),
  callers: Table<Key, Caller> = Table(),
  opened: Int = 0,
}

fn State.visit_tables(edit self, edit visitor: Visitor) {
  @trials.visit_with_rows(edit visitor, Trial.visit_tables)
  @callers.visit(edit visitor)
}

pub fn new() -> SharedState<State> { shared_state.new(State {}, State.visit_tables) }

pub fn State.open(edit self, take trial: Trial, keys: CallerKeys) -> TrialId {
  @opened += 1
  id = TrialId(@opened)
  @trials.put(id, trial)
  @callers.put(keys.a, Caller { trial: id, side: :a, partner: keys.b })
  @callers.put(keys.b, Caller { trial: id, side: :b, partner: keys.a })
  id
}

// It's safe to close a trial twice.
pub fn State.close(edit self, id: TrialId, keys: CallerKeys) {
  @trials.remove(id)
  @callers.remove(keys.a)
  @callers.remove(keys.b)
}

pub fn State.trial(self, id: TrialId) -> read Trial { @trials.at(id) }

pub fn State.trial_to_edit(edit self, id: TrialId) -> edit Trial { @trials.at_to_edit(id) }

pub data Outgoing { to: net.Peer, message: Message }

// Carries out a caller's request. Returns the one datagram that it leads to, if any.
pub fn State.answer(edit self, sender: net.Peer, request: Request) -> Outgoing? {
  // A packet that leaves is the one that came, and it goes to its sender's partner. Anything else
  // goes back to the sender.
  claim if result is some(outgoing) {
    if outgoing.message is :packet(id, _, bytes) {
      request.action is :send(_, sent_id, sent)
        and id == sent_id
        and bytes == sent
        and (old @callers).get(request.key) is some(from)
        and @callers.get(from.partner)?.address == outgoing.to
    } else {
      outgoing.to == sender
    }
  }

  edit row = @callers.get_to_edit(request.key) else return reply(sender, :refused(:unknown_key))
  row.address = sender
  caller = copy row
  match request.action {
    :unreadable => reply(sender, :refused(:bad_request))
    :join => reply(sender, :joined)
    :settle(size) => {
      @trials.at_to_edit(caller.trial).settle(caller.side, size)
      reply(sender, :noted(size))
    }
    :send(kind, id, packet) => {
      partner = @callers.at(caller.partner).address else return reply(sender, :refused(:no_partner))
      edit trial = @trials.at_to_edit(caller.trial)
      match take trial.send(caller.side, kind, packet) {
        :delivered(delivery) => Outgoing {
          to: partner,
          message: :packet(id, delivery.pieces, delivery.bytes),
        }
        :lost(:rejected(at, room)) => reply(sender, :too_big(id, room, at + 1))
        :lost(:dropped(_)) => none
      }
    }
  }
}

fn reply(sender: net.Peer, take message: Message) -> Outgoing { Outgoing { to: sender, message } }
