// How testers write a path: a word for each hop, as in `1500+28x2:split 1400:drop`.
import ./network { BadPath, Habit, Hop, Limit, Path, Span, Wrapping }

// Reads `LIMIT[+WRAPPING[xSPAN]]:HABIT`.
fn parse_hop(word: Str) -> Hop? {
  (sizes, habit) = word.cut(':')
  (limit, tunnel) = sizes.cut('+')
  (wrapping, span) = (tunnel else "0").cut('x')
  Hop {
    limit: try Limit.of(try limit.parse_digits(10)),
    wrapping: try Wrapping.of(try wrapping.parse_digits(10)),
    span: try Span.of(try (span else "1").parse_digits(10)),
    habit: try Habit.from_name(try habit),
  }
}

pub fn parse_path(words: [Str]) -> Path fails BadPath {
  var hops = List<Hop>()
  for at, word in words { hops.push(parse_hop(word) else fail :bad_hop(at + 1)) }
  Path.new(hops)
}

fn format_hop(hop: Hop) -> Text {
  span = if hop.span == 1 { "" } else { "x{hop.span}" }
  tunnel = if hop.wrapping == 0 and hop.span == 1 { "" } else { "+{hop.wrapping}{span}" }
  "{hop.limit}{tunnel}:{hop.habit.name}"
}

pub fn format_path(path: Path) -> Text { path.hops.map(format_hop).join(" ") }

pub fn explain(problem: BadPath) -> Text {
  match problem {
    :no_hops => "a path needs a hop"
    :too_many_hops => "a path has at most {network.max_hops} hops"
    :bad_hop(number) => "hop {number} isn't LIMIT[+WRAPPING[xSPAN]]:split|reject|drop, with sizes up to {network.max_limit}"
    :unfinished_tunnel(number) => "hop {number}'s wrapping goes past the end of the path"
    :no_room(number) => "hop {number} has no room inside its wrapping"
  }
}
