import ./network { Hop }
import ./notation

fn parse(text: Str) -> Path { notation.parse_path(text.words().list()) }

// The bytes don't repeat at any short interval, so pieces that are swapped or shifted show up.
fn packet_of(size: Size) -> List<u8> { List.filled_by(size, i => u8.wrap(i + i / 251)) }

fn send(path: Str, size: Size, from: Side = :a, kind: Kind = :ordinary) -> Fate {
  carry(parse(path), from, kind, packet_of(size))
}

fn delivered(size: Size, pieces: Size, extra_wrapping: Int) -> Fate {
  :delivered(Delivery { bytes: packet_of(size), pieces, extra_wrapping })
}

test "a packet that just fits arrives in one piece, and so does an empty one" {
  path = "100+20:{each(Habit.all).name}"
  size = each(0, 80)
  expect send(path, size, kind: each(Kind.all)) == delivered(size, 1, 0)
}

test "each habit has its own way with one byte too many" {
  expect send("100+20:split", 81) == delivered(81, 2, 20)
  expect send("100+20:reject", 81) == :lost(:rejected(0, room: 80))
  expect send("100+20:drop", 81) == :lost(:dropped(0))
}

test "a hop that would split a probe rejects it" {
  expect send("100+20:split", 81, kind: :probe) == :lost(:rejected(0, room: 80))
  expect send("100+20:drop", 81, kind: :probe) == :lost(:dropped(0))
}

test "pieces are split again, and each carries all of a hop's wrapping" {
  // From a, 100 and 50 become 60, 40 and 50. From b, 60, 60 and 30 all fit the wider hop.
  expect send("110+10x2:split 75+5:split", 150) == delivered(150, 3, 10 + 2 * 15)
  expect send("110+10x2:split 75+5:split", 150, from: :b) == delivered(150, 3, 2 * 15 + 2 * 10)
}

test "a split can hide a black hole in one direction" {
  expect send("50:split 60:drop", 100, from: :a) == delivered(100, 2, 0)
  expect send("50:split 60:drop", 100, from: :b) == :lost(:dropped(1))
}

test "a packet isn't delivered when only its tail arrives" {
  expect send("100:split 60:drop", 110) == :lost(:dropped(1))
}

test "a tail that gets past a silent hop can still be rejected" {
  expect send("100:split 60:drop 9:reject 5:reject", 110) == :lost(:rejected(2, room: 9))
  expect send("100:split 60:drop 9:drop", 110) == :lost(:dropped(1))
}

type Small = Int where 0 <= it <= 12
type SmallSize = Int where 0 <= it <= 60
data SmallHop { room: Small, wrapping: Small, span: Small, habit: Habit }

// The model's view of a hop, with the tunnels already added up.
data Leg { at: Size, room: Int, wrapping: Int, habit: Habit }

// What happened to one piece on one hop.
type Event = crossed | rejected | dropped

// The model follows each piece to its end before it starts the next, and only knows its size.
fn follow(legs: [Leg], kind: Kind, size: Int, edit events: List<(Size, Event)>) {
  leg = legs.first() else return
  if size <= leg.room {
    events.push((leg.at, :crossed))
    follow(legs[1..], kind, size, edit events)
  } else if leg.habit is :drop {
    events.push((leg.at, :dropped))
  } else if leg.habit is :reject or kind is :probe {
    events.push((leg.at, :rejected))
  } else {
    follow(legs, kind, leg.room, edit events)
    follow(legs, kind, size - leg.room, edit events)
  }
}

fn model_fate(legs: [Leg], kind: Kind, size: Size) -> Fate {
  var events = List<(Size, Event)>()
  follow(legs, kind, size, edit events)
  for leg in legs {
    if events.has((leg.at, :rejected)) { return :lost(:rejected(leg.at, leg.room)) }
  }

  for leg in legs {
    if events.has((leg.at, :dropped)) { return :lost(:dropped(leg.at)) }
  }

  pieces = events.count(event => event.0 == legs[legs.size - 1].at)
  extra_wrapping = legs.sum(leg => (events.count(event => event.0 == leg.at) - 1) * leg.wrapping)
  delivered(size, pieces, extra_wrapping)
}

test "packets fare as they do in a plain model" (
  first: SmallHop,
  rest: List<SmallHop>,
  size: SmallSize,
) {
  drawn = [first] + copy rest.first_items(network.max_hops - 1)
  var hops = List<Hop>(), legs = List<Leg>(), wrappings = List.filled(drawn.size, 0)
  for at, hop in drawn {
    span = min(hop.span + 1, drawn.size - at)
    for covered in at..at + span { wrappings[covered] += hop.wrapping }
    room = hop.room * 3 + 1
    hops.push(Hop { limit: wrappings[at] + room, wrapping: hop.wrapping, span, habit: hop.habit })
    legs.push(Leg { at, room, wrapping: wrappings[at], habit: hop.habit })
  }

  path = Path.new(hops)
  expect path.best_size() == legs.map(leg => leg.room).min()
  for kind in Kind.all {
    expect carry(path, :a, kind, packet_of(size)) == model_fate(legs, kind, size)
    expect carry(path, :b, kind, packet_of(size)) == model_fate(legs.reversed(), kind, size)
  }
}
