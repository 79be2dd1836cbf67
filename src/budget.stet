// How the relay's memory is shared out. Each tester has 16 MiB of the limit, and tasks are stopped
// once three quarters are in use, which leaves 12 MiB for each:
// - A trial at its quotas takes 4 MiB, with its report.
// - Its queue is charged up to 4 MiB, and can take up to 2.5 MiB more than it's charged.
// - Carrying a packet takes up to 4 MiB, but that's once for the whole relay.
//
// So it takes four testers to pay for both the carrying and full-sized queues. test/memory.stet
// holds all of these at once.

const kib = 1 << 10
const mib = 1 << 20

const memory_per_tester = 16 * mib

// The listener gives out half of the limit, so this makes it count each tester's share in full.
pub const memory_per_connection = memory_per_tester / 2

// How many bytes a queue's datagrams may be charged.
pub type Capacity = Int where 0 <= it <= 4 * mib

pub fn trial_capacity(max_testers: Int) -> Capacity {
  if max_testers >= 4 { 4 * mib } else { 2 * mib }
}

// No tester's memory pays for datagrams with unknown keys, so they get little.
pub const strangers_capacity = 256 * kib

// A waiting datagram is charged this many bytes besides its own.
pub const datagram_overhead = 128
