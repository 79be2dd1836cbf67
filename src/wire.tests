const key: Key = "0123456789abcdef0123456789abcdef"

test "a packet is everything after the first newline" (id: PacketId, packet: List<u8>) {
  datagram = concat(["probe {key} {id}\n", packet])
  expect parse(datagram) == (Request { key, action: :send(:probe, id) }, packet[..])
}

test "any final size can be given" (size: u16) {
  expect parse("final {key} {size}\n")?.0 == Request { key, action: :settle(size) }
}

test "the newline can be left out when there's no packet" {
  expect parse("join {key}")?.0.action == :join
  expect parse("send {key} 7") == (Request { key, action: :send(:ordinary, 7) }, "".bytes)
}

test "a caller's mistake is told apart from a stranger's datagram" {
  mistakes: List<Text> = [
    "send {key}",
    "send {key} -1",
    "send {key} 4294967296",
    "send {key} 1 2",
    "final {key} 65536",
    "join {key}\nx",
  ]
  for mistake in mistakes { expect parse(mistake)?.0.action == :unreadable }

  others: List<Text> = ["", "join", "join abc", "error {key}", "packet {key} 1\n"]
  for other in others { expect parse(other) is none }
}

test "a command and a key make a request, whatever follows them" (rest: List<u8>) {
  start = "{each("join", "send", "probe", "final")} {key}{each(" ", " 1", "\n")}"
  expect parse(concat([start, rest]))?.0.key == key
}

test "no reply's line is longer than the shortest request" {
  replies: List<Message> = [
    :joined,
    :noted(65_535),
    :packet(4_294_967_295, 65_535, []),
    :too_big(4_294_967_295, 65_000, 64),
    :refused(each(Refusal.all)),
  ]
  for reply in replies { expect encode(reply).size <= "join {key}".size }
}
