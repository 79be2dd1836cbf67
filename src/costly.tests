import fake_net
import ./backlog { some_request }
import ./packet { Packet }
import ./peers { some_peer }
import ./transit { Side, carry, first_journey }

with fake_net

test "a packet that stays whole is one crossing for each hop that it passes" {
  path = "1500:split 1400:drop 1:split"
  expect most_work(first_journey(path, :a), 1) == 3 and most_work(first_journey(path, :b), 0) == 3
  expect most_work(first_journey(path, :a), 1500) == 1
    and most_work(first_journey(path, :b, :probe), 65_000) == 0
}

test "the largest packet on the narrowest path is the most work" {
  expect most_work(first_journey("1:split ".repeat(64), each(Side.all)), 65_535) == 65_535 * 64
}

type Room = Int where 1 <= it <= 300

// With a byte of wrapping on each hop, a delivery's extra wrapping counts its extra crossings.
test "no packet is more work than was allowed for" (
  hops: [(Room, Room); 6],
  from: Side,
  size: u16,
) {
  words = hops.map(((room, block)) => "{room + 1}+1:split,align={min(block, room)}")
  path = words.join(" ")
  :delivered(delivery) =
    carry(first_journey(path, from), List.filled(size, u8(0))).fate else panic("every hop splits")
  expect delivery.extra_wrapping + words.size <= most_work(first_journey(path, from), size)
}

fn some_packet() -> CostlyPacket {
  datagram = Datagram { sender: some_peer(), request: some_request(), packet: Packet([]), size: 40 }
  CostlyPacket { trial: TrialId(0), datagram, journey: first_journey("1:split"), work: 0 }
}

test "on 64 of the narrowest hops, 64 bytes are just light and 65 are just costly" {
  journey = first_journey("{"1:split ".repeat(63)}2+1:split", :b)
  size = each(64, 65)
  datagram = Datagram { ..some_packet().datagram, packet: Packet("x".repeat(size)) }
  expect if_costly(TrialId(0), datagram, journey)?.work == if size == 64 { none } else { 65 * 64 }
}

// Each trial always has another packet, of its own size. Returns how much work each has had done,
// after `total` in all.
fn work_done(sizes: [Work], total: Int) -> List<Int> {
  var waiting = CostlyPacketsState.new(), done = List.filled(sizes.size, 0), packet = some_packet()
  var added_at = List.filled(sizes.size, 0)
  for id, size in sizes {
    packet.trial = TrialId(id)
    packet.work = size
    waiting.add(packet)
  }

  while done.sum() < total {
    next = waiting.next() else panic("a packet is waiting")
    id = Int(next.trial)

    // Its rank has run out, and then it has waited for one packet of each trial at most.
    expect done.sum() - added_at[id] <= 2 * sizes.size * sizes[id] + sizes.sum()
    done[id] += sizes[id]
    added_at[id] = done.sum()
    waiting.add(next)
  }

  done
}

type WorkSize = Int where 1 <= it <= 40

fn expect_shares(sizes: [WorkSize]) {
  total = 200_000_000
  done = work_done(sizes.map(size => Work(size * 100_000)), total)
  for work in done { expect work >= total / (4 * sizes.size) }
}

test "whatever others' packets cost, a trial gets a quarter of an even share" (
  sizes: [WorkSize; 5],
) {
  expect_shares(sizes)
}

test "a middling packet gets its share between a cheap one and some large ones" {
  expect_shares([29, 6, 1, 28, 28])
}

test "a stream of cheap packets has a third of the time, however many trials have costly ones" {
  costly: List<Work> = List.filled(each(1, 20, 100), 4_000_000)
  total = 1_200_000_000
  expect work_done([100_000] + costly, total)[0] >= total / 3
}

test "a trial that seldom has a costly packet goes ahead of those that always have one" {
  busy = each(1, 20, 100)
  var waiting = CostlyPacketsState.new(), packet = some_packet()
  packet.work = max_work
  for id in 1..=busy { waiting.add(CostlyPacket { ..packet, trial: TrialId(id) }) }
  for _ in 0..5 {
    for _ in 0..3 * busy {
      waiting.add(waiting.next() else panic("a packet is waiting"))
    }

    waiting.add(packet)
    expect waiting.next()?.trial == packet.trial
  }
}

test "closing a trial removes its packet and no other" {
  var waiting = CostlyPacketsState.new(), packet = some_packet()
  for id in 0..3 { waiting.add(CostlyPacket { ..packet, trial: TrialId(id) }) }
  expect waiting.close(TrialId(1))?.trial == TrialId(1) and waiting.close(TrialId(1)) is none
  expect [waiting.next()?.trial, waiting.next()?.trial] == [TrialId(0), TrialId(2)]
  expect waiting.next() is none
}
