# Notes

## Open questions about the spec
None.

## Rules that must always hold
1. No piece crosses a hop larger than that hop allows, counting all its wrapping.
2. A packet is delivered whole and unchanged, or is not delivered.
3. The reported best size fits unsplit, and one byte more does not.
4. A packet that isn't `discarded` is lost only to a hop that it doesn't fit, or to a `loss` whose
   turn has come. Only a `rejected` one is told of, so a silent hop tells nobody.
5. My packets go only to the other caller of my test, and nobody else's test changes mine.
6. The report counts each packet once, against the path that it took.
7. The same commands and packets, in the same order, always give the same report, if none is
   discarded.
8. Quirks never change the best size, or the verdict on a final size.
9. A path without quirks shows no sign of them, in its datagrams or in its section of the report.
10. A path without `align` shows no sign of it, and `align=1` cuts just as a hop without it does.
11. A packet that reached the relay before a command is counted before that command takes effect.
12. Every datagram of mine that the relay reads is either carried out once, in order, or counted in
    `discarded`.
13. Every trial that's admitted can reach all its limits and still get its whole report, whatever
    the others do.
14. Nobody else's packets or reports cost my modest trial a packet or its report.

All trials share one UDP port. Overflowing it, by a flood or with port 0, is an accepted limit on
rules 4, 5 and 14: other trials then lose packets, and their reports don't show it. README.md has to
say so. A packet that's lost after it has left the relay is accepted too, and so is the time limit
on a tester that reads very slowly.

## Other rules
- A hop's wrapping comes off at the end of that hop, unless the tester says that it spans several.
  Then it adds to the wrapping of those hops, as nested tunnels do.
- The relay doesn't guess at probes or final sizes. A caller marks a packet as a probe, which no hop
  may split, and says what size it has settled on.
- A packet that isn't delivered wastes all its bytes, once, however far it got. But an `unlucky` one
  that's no larger than the best size wastes nothing.
- A packet that's delivered wastes the wrapping on its extra pieces, so a probe wastes nothing. A
  tunnel's wrapping is wasted on each of its hops: 84 bytes for one extra piece in `1500+28x3`.
- Hops are numbered from caller a's end, and a tunnel covers the same hops in both directions.
- A path is refused if a tunnel goes past its end, or if a hop has no room for even one byte, or for
  one block of its `align`.
- A hop splits a piece by cutting parts off its front until the rest fits. Each is the hop's room,
  rounded down to a multiple of N if it has `align=N`. The rest may be of any size.
- Only a `split` hop can have `align`, from 1 to 1,024. It doesn't round the room in a rejection, and
  it's a quirk even at 1. The `path` line shows it last.
- A packet crosses the whole path at once, so it never sees two paths. Packets stay in order.
- If several hops lose pieces of a packet, the first that rejects one is blamed, or else the first
  that drops one, or else the first whose `loss` takes one. The sender gets at most one `too_big`.
- `loss=K/N` takes the last K of every N pieces that its hop would pass on, counted after its own
  splitting. An empty packet is one piece, and a piece counts even if its packet is already lost.
  Each hop counts each direction separately, from zero at every change of path.
- `says=SIZE` changes only the room that its hop's rejections give. A `drop` hop can't have it.
- A `firewall` stops the rejections of the hops beyond it, and nothing else can stop one. The packet
  is then `unheard`, and the report names the first firewall that the rejection met on its way back.
- A path with an unknown, empty, repeated or out-of-range quirk is refused, with that hop's number.
- Where a path has any quirk, its callers' lines in the report end with `unheard=N unlucky=N`.
- A tester's line is answered only after every datagram of its trial that reached the port before
  it, even if the line is a mistake. The relay takes up a tester's lines one at a time, so a
  datagram that's sent before a line's reply may come before or after that line. A tester that
  leaves while a line is waiting keeps its trial until that line's turn.
- A caller's final size carries over to a new path, and is judged there until it gives another.
- A trial has one `after` at a time. A later `after` or `path` cancels it.
- A request that's refused is in no score, and isn't `discarded` either. Nor is a datagram that the
  real network loses on its way in. A packet that's lost on its way out still counts as delivered,
  and so does one that the system won't send, which is logged.
- A report shows its trial as it was at that `report`, `discarded` too, however slowly it's read.
  The trial's packets go on meanwhile.
- When the relay can't keep up, each trial's datagrams wait in 4 MiB of its own, or 2 MiB if there's
  room for fewer than four testers. One that doesn't fit is discarded. Datagrams with unknown keys
  share 256 KiB, and the rest get no reply.
- Trials with light packets take even turns. A packet is costly if its pieces may cross more than
  4,096 hops in all. Those are carried one at a time, beside the light ones, and cheapest first, but
  each trial that has one waiting gets at least a quarter of an even share of that work.
- A caller is wherever its key was last used from. A datagram that doesn't begin with a caller's
  command and a 32-character key gets no reply.
- A trial has at most 1,000 paths. Its first 10,000 probes are listed, and later ones are scored and
  shown as `unlisted_probes N`.
- A tester is disconnected, and its trial ends, after 24 hours of silence, a minute of silence in
  the middle of a line, a minute of reading little or none of a reply, or a line of over 8,192
  bytes. Its callers' packets don't keep it open. A client whose first command isn't `open` is
  disconnected too.
- There's room for one tester for each 16 MiB of the memory limit. The next, from any address, is
  told `error the relay is full`.
- With port 0, testers and callers get different ports. Both are printed at the start. The socket
  then has only the system's usual buffer, so a burst overflows it sooner.
