import ./transit { Side, carry, first_journey }

test "a packet that stays whole is one crossing for each hop that it passes" {
  path = "1500:split 1400:drop 1:split"
  expect most_work(first_journey(path, :a), 1) == 3 and most_work(first_journey(path, :b), 0) == 3
  expect most_work(first_journey(path, :a), 1500) == 1
    and most_work(first_journey(path, :b, :probe), 65_000) == 0
}

test "the largest packet on the narrowest path is the most work" {
  expect most_work(first_journey("1:split ".repeat(64), each(Side.all)), 65_535) == 65_535 * 64
}

test "64 bytes on 64 of the narrowest hops are just the work that a light packet may be" {
  path = "{"1:split ".repeat(63)}2+1:split"
  expect most_work(first_journey(path, :b), 64) == 4096
    and most_work(first_journey(path, :b), 65) > 4096
}

type Room = Int where 1 <= it <= 300

// With a byte of wrapping on each hop, a delivery's extra wrapping counts its extra crossings.
test "no packet is more work than was allowed for" (
  hops: [(Room, Room); 6],
  from: Side,
  size: u16,
) {
  words = hops.map(((room, block)) => "{room + 1}+1:split,align={min(block, room)}")
  path = words.join(" ")
  :delivered(delivery) =
    carry(first_journey(path, from), List.filled(size, u8(0))).fate else panic("every hop splits")
  expect delivery.extra_wrapping + words.size <= most_work(first_journey(path, from), size)
}
