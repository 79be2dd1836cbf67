// The trials that are under way. A change runs on a draft, so if it fails or panics, the state
// stays as it was and the other trials carry on.
import net
import shared_state { SharedState, Table, Visitor }
import ./packet { Packet }
import ./transit { Fate, Journey, Side }
import ./trial { Sent, Trial, takes_final_size, takes_packet }
import ./wire { Key, Message, PacketId, Request }

pub shared port Shared = SharedState<State>

pub type TrialId = distinct Int

pub data CallerKeys { a: Key, b: Key }

// `address` is where the caller's latest request came from. `requests` counts those that were
// carried out, including any whose answer was an error.
type Caller {
  trial: TrialId,
  side: Side,
  partner: Key,
  address: net.Peer? = none,
  requests: Int = 0,
}

pub type State {
  trials: Table<TrialId, Trial> = Table(),
  callers: Table<Key, Caller> = Table(),
  keys: Table<TrialId, CallerKeys> = Table(),
  opened: Int = 0,
}
  // Each open trial has two callers, one at each end, who are each other's partners.
  claim every id: TrialId {
    if @keys.get(id) is some(keys) {
      @trials.has(id)
        and Int(id) <= @opened
        and is_caller(@callers.get(keys.a), id, :a, keys.b)
        and is_caller(@callers.get(keys.b), id, :b, keys.a)
    } else {
      not @trials.has(id)
    }
  }
  // There are no other callers.
  claim every key: Key {
    if @callers.get(key) is some(caller) {
      @keys.get(caller.trial) is some(keys) and (key == keys.a or key == keys.b)
    }
  }

spec fn is_caller(row: Caller?, trial: TrialId, side: Side, partner: Key) -> Bool {
  row is some(caller)
    and caller.trial == trial
    and caller.side == side
    and caller.partner == partner
}

// Every other trial is as it was, and so are its callers.
spec fn changes_only(earlier: State, later: State, id: TrialId) -> Bool {
  (every other: TrialId {
    other == id or identical(later.trials.get(other), earlier.trials.get(other))
  })
    and every key: Key {
      if earlier.callers.get(key) is some(caller) and caller.trial != id {
        later.callers.get(key) == caller
      }
    }
}

fn State.visit_tables(edit self, edit visitor: Visitor) {
  @trials.visit_with_rows(edit visitor, Trial.visit_tables)
  @callers.visit(edit visitor)
  @keys.visit(edit visitor)
}

pub fn new() -> SharedState<State> { shared_state.new(State {}, State.visit_tables) }

pub fn State.open(edit self, take trial: Trial, keys: CallerKeys) -> TrialId {
  claim not (old @trials).has(result) and identical(@trials.get(result), some(old trial))
  claim @keys.get(result) == keys
  claim changes_only(old self, self, result)

  // A repeated key would hand a caller to another trial.
  if keys.a == keys.b or @callers.has(keys.a) or @callers.has(keys.b) {
    panic("random keys don't repeat")
  }

  @opened += 1
  id = TrialId(@opened)
  @trials.put(id, trial)
  @keys.put(id, keys)
  @callers.put(keys.a, Caller { trial: id, side: :a, partner: keys.b })
  @callers.put(keys.b, Caller { trial: id, side: :b, partner: keys.a })
  id
}

// It's safe to close a trial twice.
pub fn State.close(edit self, id: TrialId) {
  // Nothing of the trial is left.
  claim not @trials.has(id) and not @keys.has(id)
  claim every key: Key { @callers.get(key)?.trial != id }
  claim changes_only(old self, self, id)

  keys = @keys.get(id) else return
  @callers.remove(keys.a)
  @callers.remove(keys.b)
  @keys.remove(id)
  @trials.remove(id)
}

pub fn State.trial_of(self, key: Key) -> TrialId? { @callers.get(key)?.trial }

// Returns how many of the `received` requests of a trial's two callers weren't carried out.
// Discards aren't counted where they happen, so there's no way of losing one that this can miss.
pub fn State.discarded(self, id: TrialId, received: Int) -> Int {
  keys = @keys.at(id)
  left = i128(received) - @callers.at(keys.a).requests - @callers.at(keys.b).requests
  if not (0 <= left <= received) { panic("only a request that was received is carried out") }
  Int(left)
}

pub fn State.trial(self, id: TrialId) -> read Trial { @trials.at(id) }

pub fn State.trial_to_edit(edit self, id: TrialId) -> edit Trial { @trials.at_to_edit(id) }

// Returns the journey that's ahead of a request's packet, or none if there's nothing to carry.
pub fn State.journey(self, request: Request) -> Journey? {
  :send(kind, _) = request.action else return none
  caller = try @callers.get(request.key)
  if @callers.at(caller.partner).address is none { return none }
  @trials.at(caller.trial).journey(caller.side, kind)
}

pub data Outgoing { to: net.Peer, message: Message }

// The datagram that a packet's fate leads to: the packet for the partner, a rejection for the
// sender, or after any other failure, none at all.
spec fn announces(
  outgoing: Outgoing?,
  fate: Fate,
  id: PacketId,
  sender: net.Peer,
  partner: net.Peer,
) -> Bool {
  match fate {
    :delivered(delivery) => outgoing is some(out)
      and out.to == partner
      and out.message == :packet(id, delivery.pieces, delivery.bytes)
    :lost(:rejected(at, room)) => outgoing is some(out)
      and out.to == sender
      and out.message is :too_big(told_id, told_room, number)
      and told_id == id
      and told_room == room
      and number == at + 1
    :lost(:dropped(_) | :unheard(..) | :unlucky(_)) => outgoing is none
  }
}

// The request gets this reply, and counts for nothing.
spec fn only_replies(
  earlier: State,
  later: State,
  outgoing: Outgoing?,
  sender: net.Peer,
  message: Message,
) -> Bool {
  outgoing == Outgoing { to: sender, message } and identical(later.trials, earlier.trials)
}

// Carries out a caller's request. Returns the one datagram that it leads to, if any.
pub fn State.answer(edit self, sender: net.Peer, request: Request, packet: Packet) -> Outgoing? {
  // A packet that leaves is the one that came, and it goes to its sender's partner. Anything else
  // goes back to the sender.
  claim if result is some(outgoing) {
    if outgoing.message is :packet(id, _, bytes) {
      request.action is :send(_, sent_id)
        and id == sent_id
        and bytes == packet.bytes
        and (old @callers).get(request.key) is some(from)
        and @callers.get(from.partner)?.address == outgoing.to
    } else {
      outgoing.to == sender
    }
  }

  // Each request gets the answer that it's owed, and has just that effect on its trial.
  claim if (old @callers).get(request.key) is some(caller) {
    match request.action {
      :unreadable => only_replies(old self, self, result, sender, :refused(:bad_request))
      :join => only_replies(old self, self, result, sender, :joined)
      :settle(size) => result == Outgoing { to: sender, message: :noted(size) }
        and (old @trials).get(caller.trial) is some(earlier)
        and @trials.get(caller.trial) is some(later)
        and takes_final_size(earlier, later, caller.side, size)
      :send(kind, id) => if @callers.get(caller.partner)?.address is some(partner) {
        (old @trials).get(caller.trial) is some(earlier)
          and @trials.get(caller.trial) is some(later)
          and if transit.carry(earlier.journey(caller.side, kind), packet.bytes) returns trip {
            announces(result, trip.fate, id, sender, partner)
              and takes_packet(earlier, later, Sent {
                from: caller.side,
                kind,
                size: packet.bytes.size,
                trip,
              })
          }
      } else {
        only_replies(old self, self, result, sender, :refused(:no_partner))
      }
    }
  } else {
    only_replies(old self, self, result, sender, :refused(:unknown_key))
  }

  // Whatever the request, it's counted, and its caller is now where it came from. Nobody else has
  // changed.
  claim every key: Key {
    if key == request.key and (old @callers).get(key) is some(caller) {
      @callers.get(key) == Caller { ..caller, address: sender, requests: caller.requests + 1 }
    } else {
      @callers.get(key) == (old @callers).get(key)
    }
  }

  // No other trial changes.
  claim every id: TrialId {
    (old @callers).get(request.key)?.trial == id
      or identical(@trials.get(id), (old @trials).get(id))
  }

  edit row = @callers.get_to_edit(request.key) else return reply(sender, :refused(:unknown_key))
  row.address = sender
  row.requests += 1
  caller = copy row
  match request.action {
    :unreadable => reply(sender, :refused(:bad_request))
    :join => reply(sender, :joined)
    :settle(size) => {
      @trials.at_to_edit(caller.trial).settle(caller.side, size)
      reply(sender, :noted(size))
    }
    :send(kind, id) => {
      partner = @callers.at(caller.partner).address else return reply(sender, :refused(:no_partner))
      edit trial = @trials.at_to_edit(caller.trial)
      match take trial.send(caller.side, kind, packet) {
        :delivered(delivery) => Outgoing {
          to: partner,
          message: :packet(id, delivery.pieces, delivery.bytes),
        }
        :lost(:rejected(at, room)) => reply(sender, :too_big(id, room, at + 1))
        :lost(:dropped(_) | :unheard(..) | :unlucky(_)) => none
      }
    }
  }
}

fn reply(sender: net.Peer, take message: Message) -> Outgoing { Outgoing { to: sender, message } }
