pub fn parse(text: Str) -> Path { parse_path(text.words().list()) }

test "the best size is the least room on any hop" {
  expect parse("1500:split").best_size() == 1500
  expect parse("1500+28:split 1400+60:drop 1380:reject").best_size() == 1340
  expect parse("9000:drop 21+20:drop 21+20:split").best_size() == 1
  expect parse("65000:drop").best_size() == 65_000
}

test "wrapping adds up where tunnels nest or overlap, and comes off where they end" {
  path = parse("1500+20x3:split 1500+8x3:split 1500+50:drop 1500:drop 1500:drop")
  expect List.filled_by(5, at => path.wrapping(at)) == [20, 28, 78, 8, 0]
  expect path.best_size() == 1422
}

test "a tunnel has to end within the path, and leave room on each of its hops" {
  expect parse("1500:drop 1500+20x2:drop") fails :unfinished_tunnel(2)
  expect parse("1500+20x2:drop 30+10:drop") fails :no_room(2)
}

test "a hop that can't be read is named" {
  word = each(
    "1500",
    "1500:eat",
    "0:drop",
    "-1:drop",
    "65001:drop",
    "1500+:drop",
    "1500+-1:drop",
    "+20:drop",
    "1500x1:drop",
    "1500+20x0:drop",
    "99999999999999999999:drop",
  )
  expect parse("1500:split {word}") fails :bad_hop(2)
}

test "a path has 1 to 64 hops, each with room for a byte" {
  expect parse("") fails :no_hops
  expect parse("9:drop ".repeat(64)).hops.size == 64
  expect parse("9:drop ".repeat(65)) fails :too_many_hops
  expect parse("1500:split 20+20:drop") fails :no_room(2)
}

// Few generated lists make a path as they are, so each is also tried with its mistakes taken out.
test "a path reads back as it was written" (drawn: List<Hop>) {
  for hops in [drawn, drawn.map(made_possible)] {
    path = Path.new(hops) catch _ { continue }
    expect parse(format_path(path)).hops.value == hops
  }
}

fn made_possible(take hop: Hop) -> Hop {
  hop.span = 1
  hop.wrapping %= hop.limit
  if hop.habit is :drop { hop.quirks.says = none }
  if hop.habit is not :split or hop.limit - hop.wrapping < hop.block_size() {
    hop.quirks.align = none
  }

  hop
}

test "a tunnel is written out even if it adds no bytes" {
  text = each("1500+0x2:drop 9:split", "1500+1:drop", "1500+1x2:drop 9:split", "1500:reject")
  expect format_path(parse(text)) == text
}

// Few generated lists of large hops make a path.
test "a hop of any size reads back as it was written" (hop: Hop) {
  in_full = "{hop.limit}+{hop.wrapping}x{hop.span}:{hop.habit.name}"
  expect parse_hop(in_full, 1) == Hop { ..hop, quirks: Quirks {} }
  expect parse_hop(format_hop(hop), 1) == hop
}

test "a hop may say any size up to 65,535, unless it drops" {
  size = each(0, 1500, 65_535)
  text = "1500:split,says={size} 1400+32:reject,says={size}"
  expect format_path(parse(text)) == text and parse(text).best_size() == 1368
  expect parse("1500:split 1500:drop,says={size}") fails :nothing_to_say(2)
}

test "only a hop that splits may have align, from 1 to 1,024" {
  block = each(1, 8, 1024)
  text = "1500+20:split,align={block}"
  expect format_path(parse(text)) == text and parse(text).best_size() == 1480
  expect parse("1500:split 1500:{each("drop", "reject")},align={block}") fails :nothing_to_align(2)
}

test "a hop needs room for one block, inside all its wrapping" {
  expect parse("1500+20x2:split 32+4:split,align=8").best_size() == 8
  expect parse("1500+20x2:split 31+4:split,align=8") fails :no_room_for_block(2)
  expect parse("1023:split,align=1024") fails :no_room_for_block(1)
}

test "a hop with an unknown, empty, repeated or out-of-range quirk is named" {
  quirks = each(
    "slow",
    "",
    ",says=1",
    "says=1,",
    "says",
    "says=",
    "says=-1",
    "says=65536",
    "says=1=1",
    "says=1,says=1",
    "loss",
    "loss=1",
    "loss=1/",
    "loss=/1",
    "loss=0/0",
    "loss=0/5",
    "loss=6/5",
    "loss=1/2/3",
    "loss=1/1000001",
    "loss=1/4294967297",
    "loss=1/2,loss=1/2",
    "firewall=",
    "firewall=1",
    "firewall,says=1,firewall",
    "align",
    "align=",
    "align=0",
    "align=-8",
    "align=1025",
    "align=65544",
    "align=8,align=8",
    "align=1,align=1",
  )
  expect parse("1500:split 1500:split,{quirks}") fails :bad_quirk(2)
}

test "quirks are read in any order, and written in one" {
  loss = each("loss=1/1", "loss=1/1000000", "loss=1000000/1000000")
  quirks = [loss, "says=0", "firewall"]
  (first, turn) = (each(0..3), each(1, 2))
  given = List.filled_by(3, i => quirks[(first + i * turn) % 3]).join(",")
  expect format_path(parse("1500:split,{given}")) == "1500:split,{loss},says=0,firewall"
}

test "align is written last, wherever it was given" {
  others = ["loss=1/3", "says=0", "firewall"]
  var given = List.filled_by(3, i => others[i])
  given.insert(each(0..=3), "align=8")
  expect format_path(parse("1500:split,{given.join(",")}"))
    == "1500:split,loss=1/3,says=0,firewall,align=8"
}
