import ./notation
import ./transit { no_pieces }

fn parse(text: Str) -> Path { notation.parse_path(text.words().list()) }

test "a packet that stays whole is one crossing for each hop that it passes" {
  path = parse("1500:split 1400:drop 1:split")
  expect most_work(path, :a, :ordinary, 1) == 3 and most_work(path, :b, :ordinary, 0) == 3
  expect most_work(path, :a, :ordinary, 1500) == 1 and most_work(path, :b, :probe, 65_000) == 0
}

test "the largest packet on the narrowest path is the most work" {
  expect most_work(parse("1:split ".repeat(64)), each(Side.all), :ordinary, 65_535) == 65_535 * 64
}

test "64 bytes on 64 of the narrowest hops are just the work that a light packet may be" {
  path = parse("{"1:split ".repeat(63)}2+1:split")
  expect most_work(path, :b, :ordinary, 64) == 4096 and most_work(path, :b, :ordinary, 65) > 4096
}

type Room = Int where 1 <= it <= 300

// With a byte of wrapping on each hop, a delivery's extra wrapping counts its extra crossings.
test "no packet is more work than was allowed for" (
  hops: [(Room, Room); 6],
  from: Side,
  size: u16,
) {
  words = hops.map(((room, block)) => "{room + 1}+1:split,align={min(block, room)}")
  path = parse(words.join(" "))
  :delivered(delivery) = carry(path, from, :ordinary, List.filled(size, u8(0)), no_pieces).fate
    else panic("every hop splits")
  expect delivery.extra_wrapping + words.size <= most_work(path, from, :ordinary, size)
}
