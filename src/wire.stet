// The datagrams between callers and the relay. Each is a line of text, and then any packet.
import ./transit { Kind }

// A caller's key is 16 random bytes in hex. Every request has one, and no reply's line is as long
// as that, so a forged sender can't use the relay to amplify a flood.
pub const key_bytes = 16
pub type Key = Text where it.size == 2 * key_bytes

// The sender's own label for a packet, which the relay only passes on.
pub type PacketId = u32

pub type Action = join | send(kind: Kind, id: PacketId) | settle(size: u16) | unreadable

// What a datagram's first line asks for.
pub data Request { key: Key, action: Action }

pub type Refusal = bad_request | unknown_key | no_partner

pub type Message =
  | joined
  | noted(size: u16)
  | packet(id: PacketId, pieces: Size, bytes: List<u8>)
  | too_big(id: PacketId, room: Int, hop_number: Int)
  | refused(Refusal)

// Returns the request, and the packet that follows it, which may be empty. Returns none for a
// datagram that isn't meant for a relay. It gets no reply, since two servers that replied to each
// other's errors would never stop.
pub fn parse(datagram: [u8]) -> (Request, [u8])? {
  // A packet is all that follows the first newline, and the line gives its kind, key and ID.
  claim if result is some((request, packet)) and request.action is :send(kind, id) {
    (line, rest) = datagram.cut('\n')
    words = line.word_list()
    packet == (rest else [])
      and words.size == 3
      and (kind is :probe) == (words[0] == "probe")
      and words[1] == request.key
      and words[2].parse_digits(10) == id
  }

  (line, rest) = datagram.cut('\n')
  var words = List<[u8]>()
  for word in line.words() {
    invariant words + _rest.remaining() == line.word_list()

    words.push(word)

    // No request has this many. Datagrams are read out of turn, so a long line has to be cheap.
    if words.size == 4 { break }
  }

  [verb, key, ..] = words[..] else return none
  if verb is not "join" | "send" | "probe" | "final" { return none }
  packet = rest else []
  action = parse_action(verb, words[2..], packet) else :unreadable
  (Request { key: try Key.of(try key.utf8()), action }, packet)
}

fn parse_action(verb: [u8], arguments: [[u8]], packet: [u8]) -> Action? {
  match (verb, arguments) {
    ("join", []) if packet.is_empty() => :join
    ("send", [id]) => :send(:ordinary, try PacketId.of(try id.parse_digits(10)))
    ("probe", [id]) => :send(:probe, try PacketId.of(try id.parse_digits(10)))
    ("final", [size]) if packet.is_empty() => :settle(try u16.of(try size.parse_digits(10)))
    else => none
  }
}

// A word, some numbers in full, and a newline.
spec fn line_of(word: [u8], numbers: [Int]) -> [u8] {
  word + numbers.flat_map(number => " " + signed_decimal(number)) + "\n"
}

pub fn encode(message: Message) -> List<u8> {
  claim match message {
    :joined => result == "joined\n"
    :noted(size) => result == line_of("noted", [size])
    :packet(id, pieces, bytes) => result == line_of("packet", [id, pieces]) + bytes
    :too_big(id, room, hop_number) => result == line_of("too_big", [id, room, hop_number])
    :refused(_) => result.starts_with("error ")
  }

  match message {
    :joined => concat(["joined\n"])
    :noted(size) => concat(["noted {size}\n"])
    :packet(id, pieces, bytes) => concat(["packet {id} {pieces}\n", bytes])
    :too_big(id, room, hop_number) => concat(["too_big {id} {room} {hop_number}\n"])
    :refused(refusal) => concat(["error {refusal.name}\n"])
  }
}
