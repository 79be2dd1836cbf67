// How testers write a path: a word for each hop, as in `1500+28:split 1400:drop`.
import ./network { BadPath, Habit, Hop, Limit, Path, Wrapping }

// Reads `LIMIT[+WRAPPING]:HABIT`.
fn parse_hop(word: Str) -> Hop? {
  (sizes, habit) = word.cut(':')
  (limit, wrapping) = sizes.cut('+')
  Hop {
    limit: try Limit.of(try limit.parse_digits(10)),
    wrapping: try Wrapping.of(try (wrapping else "0").parse_digits(10)),
    habit: try Habit.from_name(try habit),
  }
}

pub fn parse_path(words: [Str]) -> Path fails BadPath {
  var hops = List<Hop>()
  for at, word in words { hops.push(parse_hop(word) else fail :bad_hop(at + 1)) }
  Path.new(hops)
}

fn format_hop(hop: Hop) -> Text {
  wrapping = if hop.wrapping == 0 { "" } else { "+{hop.wrapping}" }
  "{hop.limit}{wrapping}:{hop.habit.name}"
}

pub fn format_path(path: Path) -> Text { path.hops.map(format_hop).join(" ") }

pub fn explain(problem: BadPath) -> Text {
  match problem {
    :no_hops => "a path needs a hop"
    :too_many_hops => "a path has at most {network.max_hops} hops"
    :bad_hop(number) => "hop {number} isn't LIMIT[+WRAPPING]:split|reject|drop, with a limit of 1 to {network.max_limit}"
    :no_room(number) => "hop {number} has no room inside its wrapping"
  }
}
