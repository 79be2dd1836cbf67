// A slow, plain model of a path, for tests to compare the relay with. It calls none of the relay's
// code.
import ./network { Habit }
import ./transit { Kind, Failure, Side }

type Small = Int where 0 <= it <= 12
pub type SmallSize = Int where 0 <= it <= 60

// Each round, the hop passes on `spared` pieces and then loses `lost`.
type Few = Int where 1 <= it <= 3
pub data SmallLoss { spared: Small, lost: Few }

type SmallBlock = Int where 1 <= it <= 12

pub data SmallQuirks {
  loss: SmallLoss? = none,
  says: SmallSize? = none,
  is_firewall: Bool = false,
  align: SmallBlock? = none,
}

pub data SmallHop {
  room: Small,
  wrapping: Small,
  span: Small,
  habit: Habit,
  quirks: SmallQuirks = SmallQuirks {},
}

// Any values of these make a path that a tester may ask for.
pub data DrawnPath { first: SmallHop, rest: List<SmallHop> }

pub fn DrawnPath.without_quirks(self) -> DrawnPath {
  DrawnPath {
    first: SmallHop { ..@first, quirks: SmallQuirks {} },
    rest: @rest.map(hop => SmallHop { ..hop, quirks: SmallQuirks {} }),
  }
}

// Gives every hop that splits this `align`, or none.
pub fn DrawnPath.aligned(take self, align: SmallBlock?) -> DrawnPath {
  @first.quirks.align = align
  for edit hop in @rest { hop.quirks.align = align }
  self
}

// The model's view of a hop, with the tunnels already added up.
data Leg { at: Size, room: Int, wrapping: Int, habit: Habit, quirks: SmallQuirks }

// `text` is how a tester writes the path, in the shortest way. `turns` says, for each direction
// and hop, whether each of the pieces that are left in its round will be lost.
pub type Route {
  pub readonly text: Text,
  legs: List<Leg>,
  turns: Map<(Side, Size), Deque<Bool>> = Map(),
}

fn SmallQuirks.written(self) -> Text {
  loss = if @loss is some(round) { ",loss={round.lost}/{round.spared + round.lost}" } else { "" }
  says = if @says is some(size) { ",says={size}" } else { "" }
  firewall = if @is_firewall { ",firewall" } else { "" }
  loss + says + firewall + if @align is some(block) { ",align={block}" } else { "" }
}

pub fn Route.new(path: DrawnPath) -> Route {
  drawn = [path.first] + copy path.rest.first_items(63)
  var words = List<Text>(), legs = List<Leg>(), wrappings = List.filled(drawn.size, 0)
  for at, hop in drawn {
    span = min(hop.span + 1, drawn.size - at)
    for covered in at..at + span { wrappings[covered] += hop.wrapping }
    room = hop.room * 3 + 1
    tunnel = match (hop.wrapping, span) {
      (0, 1) => ""
      (_, 1) => "+{hop.wrapping}"
      else => "+{hop.wrapping}x{span}"
    }

    var quirks = hop.quirks
    if hop.habit is :drop { quirks.says = none }
    quirks.align = if hop.habit is :split {
      quirks.align.map(block => min(block, room))
    } else {
      none
    }

    words.push("{wrappings[at] + room}{tunnel}:{hop.habit.name}{quirks.written()}")
    legs.push(Leg { at, room, wrapping: wrappings[at], habit: hop.habit, quirks })
  }

  Route { text: words.join(" "), legs }
}

pub fn Route.best_size(self) -> Int { @legs.map(leg => leg.room).min() else panic("no hops") }

pub fn Route.has_quirks(self) -> Bool { @text.contains(",") }

// What happened to one piece on one hop.
type Event = crossed | rejected | dropped | unlucky

fn Route.loses_next(edit self, from: Side, leg: Leg) -> Bool {
  round = leg.quirks.loss else return false
  edit turns = @turns.get_or_insert((from, leg.at), Deque())
  if turns.is_empty() {
    for _ in 0..round.spared { turns.push_back(false) }
    for _ in 0..round.lost { turns.push_back(true) }
  }

  turns.pop_front() else panic("a round has a turn")
}

// What a hop cuts off a piece that's too large: all that fits, or as many whole blocks as do.
fn Leg.part_size(self) -> Int {
  block = @quirks.align else return @room
  var size = 0
  while size + block <= @room { size += block }
  size
}

// The model follows each piece to its end before it starts the next, and only knows its size.
fn Route.follow(
  edit self,
  legs: [Leg],
  from: Side,
  kind: Kind,
  size: Int,
  edit events: List<(Size, Event)>,
) {
  leg = legs.first() else return
  if size <= leg.room {
    if @loses_next(from, leg) { return events.push((leg.at, :unlucky)) }
    events.push((leg.at, :crossed))
    @follow(legs[1..], from, kind, size, edit events)
  } else if leg.habit is :drop {
    events.push((leg.at, :dropped))
  } else if leg.habit is :reject or kind is :probe {
    events.push((leg.at, :rejected))
  } else {
    part = leg.part_size()
    @follow(legs, from, kind, part, edit events)
    @follow(legs, from, kind, size - part, edit events)
  }
}

pub type Outcome = delivered(pieces: Size, extra_wrapping: Int) | lost(Failure)

pub fn Route.outcome(edit self, from: Side, kind: Kind, size: Size) -> Outcome {
  legs = if from is :a { copy @legs } else { @legs.reversed() }
  var events = List<(Size, Event)>()
  @follow(legs, from, kind, size, edit events)
  for passed, leg in legs {
    if events.has((leg.at, :rejected)) {
      way_back = legs[..passed].reversed()
      if way_back.first_where(other => other.quirks.is_firewall) is some(firewall) {
        return :lost(:unheard(leg.at, firewall.at))
      }

      return :lost(:rejected(leg.at, leg.quirks.says else leg.room))
    }
  }

  for leg in legs {
    if events.has((leg.at, :dropped)) { return :lost(:dropped(leg.at)) }
  }

  for leg in legs {
    if events.has((leg.at, :unlucky)) { return :lost(:unlucky(leg.at)) }
  }

  pieces = events.count(event => event.0 == legs[legs.size - 1].at)
  extra_wrapping = legs.sum(leg => (events.count(event => event.0 == leg.at) - 1) * leg.wrapping)
  :delivered(pieces, extra_wrapping)
}
