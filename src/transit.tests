import ./notation { parse }
import ./path_model { DrawnPath, Route, SmallHop, SmallQuirks, SmallSize }

// The bytes don't repeat at any short interval, so pieces that are swapped or shifted show up.
fn packet_of(size: Size) -> List<u8> { List.filled_by(size, i => u8.wrap(i + i / 251)) }

// The journey of the first packet in its direction.
pub fn first_journey(path: Str, from: Side = :a, kind: Kind = :ordinary) -> Journey {
  Journey { path: parse(path), from, kind, counts: no_pieces }
}

fn send(path: Str, size: Size, from: Side = :a, kind: Kind = :ordinary) -> Fate {
  carry(first_journey(path, from, kind), packet_of(size)).fate
}

// Sends one packet after another, from a.
fn send_all(path: Str, sizes: [Size]) -> List<Fate> {
  var journey = first_journey(path), fates = List<Fate>()
  for size in sizes {
    trip = carry(journey, packet_of(size))
    journey.counts = trip.counts
    fates.push(trip.fate)
  }

  fates
}

fn delivered(size: Size, pieces: Size, extra_wrapping: Int) -> Fate {
  :delivered(Delivery { bytes: packet_of(size), pieces, extra_wrapping })
}

test "a packet that just fits arrives in one piece, and so does an empty one" {
  path = "100+20:{each(Habit.all).name}"
  size = each(0, 80)
  expect send(path, size, kind: each(Kind.all)) == delivered(size, 1, 0)
}

test "each habit has its own way with one byte too many" {
  expect send("100+20:split", 81) == delivered(81, 2, 20)
  expect send("100+20:reject", 81) == :lost(:rejected(0, room: 80))
  expect send("100+20:drop", 81) == :lost(:dropped(0))
}

test "a hop that would split a probe rejects it" {
  expect send("100+20:split", 81, kind: :probe) == :lost(:rejected(0, room: 80))
  expect send("100+20:drop", 81, kind: :probe) == :lost(:dropped(0))
}

test "pieces are split again, and each carries all of a hop's wrapping" {
  // From a, 100 and 50 become 60, 40 and 50. From b, 60, 60 and 30 all fit the wider hop.
  expect send("110+10x2:split 75+5:split", 150) == delivered(150, 3, 10 + 2 * 15)
  expect send("110+10x2:split 75+5:split", 150, from: :b) == delivered(150, 3, 2 * 15 + 2 * 10)
}

test "a split can hide a black hole in one direction" {
  expect send("50:split 60:drop", 100, from: :a) == delivered(100, 2, 0)
  expect send("50:split 60:drop", 100, from: :b) == :lost(:dropped(1))
}

test "a packet isn't delivered when only its tail arrives" {
  expect send("100:split 60:drop", 110) == :lost(:dropped(1))
}

test "a tail that gets past a silent hop can still be rejected" {
  expect send("100:split 60:drop 9:reject 5:reject", 110) == :lost(:rejected(2, room: 9))
  expect send("100:split 60:drop 9:drop", 110) == :lost(:dropped(1))
}

test "a hop that lies changes its rejections, and not what fits or how it splits" {
  said = each(0, 79, 81, 65_535)
  path = "100+20:split,says={said} 50:reject"
  expect send(path, 81, kind: :probe) == :lost(:rejected(0, room: said))
  expect send(path, 80, kind: :probe) == :lost(:rejected(1, room: 50))
  expect send("100+20:split,says={said}", 160) == delivered(160, 2, 20)
}

test "a firewall stops the rejections from beyond it, and the first on their way back is named" {
  path = "90:reject 99:drop,firewall 80:reject,firewall 99:drop 70:reject"
  expect send(path, 91) == :lost(:rejected(0, room: 90))
  expect send(path, 81) == :lost(:unheard(2, firewall: 1))
  expect send(path, 71) == :lost(:unheard(4, firewall: 2))
  expect send(path, 71, from: :b) == :lost(:rejected(4, room: 70))
  expect send("70:reject 99:drop,firewall 99:drop,firewall", 71, from: :b)
    == :lost(:unheard(0, firewall: 1))
}

test "a firewall stops no packets, and not its own rejections" {
  from = each(Side.all)
  expect send("70:reject,firewall", 70, from) == delivered(70, 1, 0)
  expect send("70:reject,firewall", 71, from) == :lost(:rejected(0, room: 70))
}

test "a rejection that's unheard still counts before a drop or a later rejection" {
  expect send("100:split 60:drop,firewall 9:reject", 110) == :lost(:unheard(2, firewall: 1))
  expect send("100:split,firewall 60:reject 9:reject", 110) == :lost(:unheard(1, firewall: 0))
}

test "a hop loses the last of every so many pieces, even an empty one" {
  size = each(0, 9)
  (arrives, is_lost) = (delivered(size, 1, 0), Fate.lost(:unlucky(0)))
  round = [arrives, arrives, arrives, is_lost, is_lost]
  expect send_all("9:drop,loss=2/5", List.filled(10, size)) == round[..] + round
  expect send_all("9:drop,loss=1/1", [size, size]) == [is_lost, is_lost]
}

test "a loss counts the pieces that its hop has cut, and not those that are too large for it" {
  expect send_all("9:split,loss=1/4", [27, 1]) == [delivered(27, 3, 0), :lost(:unlucky(0))]
  expect send_all("9:reject,loss=1/2", [10, 9, 10, 9])
    == [:lost(:rejected(0, 9)), delivered(9, 1, 0), :lost(:rejected(0, 9)), :lost(:unlucky(0))]
}

test "a rejection or a drop counts before a loss, and the first loss before a later one" {
  expect send("9:split,loss=1/2 8:reject", 18) == :lost(:rejected(1, room: 8))
  expect send("9:split,loss=1/2 8:drop", 18) == :lost(:dropped(1))
  expect send("9:split 8:drop 9:drop,loss=1/1", 10) == :lost(:dropped(1))
  expect send("9:split,loss=1/2 9:split,loss=1/1", 18) == :lost(:unlucky(0))
  expect send("9:split,loss=1/1 9:split,loss=1/2", 18, from: :b) == :lost(:unlucky(1))
}

test "a loss of one in a million takes just the millionth piece" {
  fates = send_all("1:split,loss=1/1000000", List.filled(19, Size(50_000)) + [49_999, 1, 1])
  expect fates.map(fate => fate is :delivered(_)) == List.filled(20, true) + [false, true]
}

// The sizes of the pieces that reach the far end, from a.
fn piece_sizes(path: Str, size: Size) -> List<Int> {
  packet = packet_of(size)
  arrival = travel(first_journey(path), Piece { offset: 0, bytes: packet })
  arrival.pieces.map(piece => piece.bytes.size)
}

test "an aligned hop cuts off whole blocks, and stops as soon as the rest fits" {
  path = "576+20:split,align=8"
  expect piece_sizes(path, 556) == [556]
  expect piece_sizes(path, 557) == [552, 5]
  expect piece_sizes(path, 1108) == [552, 556]
  expect piece_sizes(path, 1109) == [552, 552, 5]
  expect piece_sizes("8:split,align=8", 24) == [8, 8, 8]
  expect piece_sizes("2047:split,align=1024", 4095) == [1024, 1024, 2047]
}

test "blocks are counted from the front of a piece, wherever it lay in its packet" {
  expect piece_sizes("1001:split 500:split,align=8", 1990) == [496, 496, 9, 496, 493]
  expect piece_sizes("500:split,align=8 1001:split", 1990) == [496, 496, 496, 496, 6]
}

test "an aligned hop rejects a probe with its whole room" {
  expect send("576+20:split,align=8", 557, kind: :probe) == :lost(:rejected(0, room: 556))
}

test "packets fare as they do in a plain model" (
  drawn: DrawnPath,
  size: SmallSize,
  more: List<SmallSize>,
) {
  for path in [drawn.without_quirks(), drawn.aligned(none), drawn] {
    expect_as_in_model(Route(path), [size] + more)
  }
}

test "align=1 cuts just as a hop without it does" (drawn: DrawnPath, size: SmallSize) {
  (plain, aligned) = (Route(drawn.aligned(none)).text, Route(drawn.aligned(1)).text)
  expect piece_sizes(aligned, size) == piece_sizes(plain, size)
  for from in Side.all { expect send(aligned, size, from) == send(plain, size, from) }
}

// Drawn paths seldom split a packet twice on blocks, and then have a narrow hop.
test "every small packet fares as in the model, past two aligned hops and a narrow one" {
  habit = each(Habit.reject, :drop)
  narrow = SmallHop { room: each(1, 2, 3), wrapping: 0, span: 0, habit }
  wide = SmallHop { room: 7, wrapping: 1, span: 1, habit: :split }
  first = SmallHop { ..wide, quirks: SmallQuirks { align: each(5, 8, 12) } }
  second = SmallHop { ..wide, room: 3, quirks: SmallQuirks { align: each(3, 4, 7) } }
  route = Route(DrawnPath { first, rest: [second, narrow] })
  expect_as_in_model(route, List.filled_by(61, size => SmallSize(size)))
}

fn expect_as_in_model(take route: Route, sizes: [SmallSize]) {
  path = parse(route.text)
  expect path.best_size() == route.best_size()
  expect notation.format_path(path) == route.text
  for from in Side.all {
    var counts = no_pieces
    for size in sizes {
      for kind in Kind.all {
        expected: Fate = match route.outcome(from, kind, size) {
          :delivered(pieces, extra_wrapping) => delivered(size, pieces, extra_wrapping)
          :lost(failure) => :lost(failure)
        }

        trip = carry(Journey { path, from, kind, counts }, packet_of(size))
        expect trip.fate == expected
        counts = trip.counts
      }
    }
  }
}
