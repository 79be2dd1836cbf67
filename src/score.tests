import ./notation { parse }
import ./transit { Journey, no_pieces }

// The relay takes about two days to carry this many, so the packet is carried just once.
test "a caller's waste is counted in full, however long it goes on" {
  set_time_limit(120s)
  path = parse("65000+64999:split ".repeat(64))
  packet = List.filled(65_000, u8(0))
  fate = transit.carry(Journey { path, from: :a, kind: :ordinary, counts: no_pieces }, packet).fate
  var score = Score.new()
  for _ in 0..35_000_000 { score.count(path, :ordinary, packet.size, fate) }
  expect score.split == 35_000_000
  expect score.wasted_bytes == i128(35_000_000) * 64_999 * 64 * 64_999
}
