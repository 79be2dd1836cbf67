// How testers write a path: a word for each hop, as in `1500+28x2:split 1400:reject,says=1500`.
import ./network { BadPath, BlockSize, Habit, Hop, Limit, LossRate, Path, Quirks, Span, Wrapping }

// Reads `LIMIT[+WRAPPING[xSPAN]]:HABIT`, which is a hop without its quirks.
fn parse_plain_hop(word: Str) -> Hop? {
  (sizes, habit) = word.cut(':')
  (limit, tunnel) = sizes.cut('+')
  (wrapping, span) = (tunnel else "0").cut('x')
  Hop {
    limit: try Limit.of(try limit.parse_digits(10)),
    wrapping: try Wrapping.of(try wrapping.parse_digits(10)),
    span: try Span.of(try (span else "1").parse_digits(10)),
    habit: try Habit.from_name(try habit),
    quirks: Quirks {},
  }
}

// Reads `K/N`.
fn parse_loss_rate(text: Str) -> LossRate? {
  (before, after) = text.cut('/')
  lost = try before.parse_digits(10)
  period = try (try after).parse_digits(10)
  if not (1 <= lost <= period <= network.max_loss_period) { return none }
  LossRate { lost: u32(lost), period: u32(period) }
}

// Reads quirks with commas between them. They may be in any order, but none may be repeated.
fn parse_quirks(text: Str) -> Quirks? {
  var quirks = Quirks {}
  for quirk in text.split(',') {
    match quirk.cut('=') {
      ("loss", some(rate)) if quirks.loss is none => quirks.loss = try parse_loss_rate(rate)
      ("says", some(size)) if quirks.says is none => {
        quirks.says = try u16.of(try size.parse_digits(10))
      }
      ("firewall", none) if not quirks.is_firewall => quirks.is_firewall = true
      ("align", some(size)) if quirks.align is none => {
        quirks.align = try BlockSize.of(try size.parse_digits(10))
      }
      else => return none
    }
  }

  quirks
}

fn parse_hop(word: Str, number: Int) -> Hop fails BadPath {
  (plain, quirks) = word.cut(',')
  var hop = parse_plain_hop(plain) else fail :bad_hop(number)
  if quirks is some(text) { hop.quirks = parse_quirks(text) else fail :bad_quirk(number) }
  hop
}

pub fn parse_path(words: [Str]) -> Path fails BadPath {
  var hops = List<Hop>()
  for at, word in words { hops.push(parse_hop(word, at + 1)) }
  Path.new(hops)
}

fn format_quirks(quirks: Quirks) -> Text {
  var text = ""
  if quirks.loss is some(rate) { text.add(",loss={rate.lost}/{rate.period}") }
  if quirks.says is some(size) { text.add(",says={size}") }
  if quirks.is_firewall { text.add(",firewall") }
  if quirks.align is some(size) { text.add(",align={size}") }
  text
}

fn format_hop(hop: Hop) -> Text {
  span = if hop.span == 1 { "" } else { "x{hop.span}" }
  tunnel = if hop.wrapping == 0 and hop.span == 1 { "" } else { "+{hop.wrapping}{span}" }
  "{hop.limit}{tunnel}:{hop.habit.name}{format_quirks(hop.quirks)}"
}

pub fn format_path(path: Path) -> Text { path.hops.map(format_hop).join(" ") }

pub fn explain(problem: BadPath) -> Text {
  match problem {
    :no_hops => "a path needs a hop"
    :too_many_hops => "a path has at most {network.max_hops} hops"
    :bad_hop(number) => "hop {number} isn't LIMIT[+WRAPPING[xSPAN]]:split|reject|drop, with sizes up to {network.max_limit}"
    :bad_quirk(number) => "hop {number} has a bad quirk. They are loss=K/N with 1 <= K <= N <= {network.max_loss_period}, says=SIZE up to 65535, firewall and align=N from 1 to {network.max_block_size}, once each"
    :nothing_to_say(number) => "hop {number} drops silently, so it can't have says"
    :nothing_to_align(number) => "hop {number} doesn't split, so it can't have align"
    :unfinished_tunnel(number) => "hop {number}'s wrapping goes past the end of the path"
    :no_room(number) => "hop {number} has no room inside its wrapping"
    :no_room_for_block(number) => "hop {number} has no room for one block of its align"
  }
}
