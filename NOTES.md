# Notes

## Open questions about the spec
None.

## Rules that must always hold
The only exceptions are the accepted limits, which README.md has to give. None touches rules 1 to 3.
1. No piece crosses a hop larger than that hop allows, counting all its wrapping.
2. A packet is delivered whole and unchanged, or is not delivered.
3. The reported best size fits unsplit, and one byte more does not.
4. A packet that isn't `discarded` is lost only to a hop that it doesn't fit, or to a `loss` whose
   turn has come. Only a `rejected` one is told of, so a silent hop tells nobody.
5. Trials keep to themselves. A packet goes only to the other caller of its trial, and no trial
   changes another, or costs a modest one a packet or its report.
6. Every datagram of a trial that the relay reads is either carried out once, in order, or counted
   in `discarded`. The report counts each packet that's carried once, against the path that it took.
7. A packet that reached the relay before a command is counted before that command takes effect.
8. The same commands and packets, in the same order, always give the same report, if none is
   discarded.
9. Quirks never change the best size, or the verdict on a final size.
10. `align=1` cuts just as a hop without it does.
11. Every trial that's admitted can reach all its limits and still get its whole report, whatever
    the others do.

## Other rules
These are the ones that neither SPEC.md nor README.md gives.

### Paths and packets
- A packet crosses the whole path at once, so it never sees two paths.
- A `loss` counts a piece even if the rest of its packet is already lost.
- A path with an unknown, empty, repeated or out-of-range quirk is refused, with that hop's number.
- A report writes a path in its shortest form, with quirks in the order `loss`, `says`, `firewall`,
  `align`. `align=1` counts as a quirk there.

### Callers
- A datagram that doesn't begin with a caller's command and a 32-character key gets no reply.
- A request that's refused is in no score, and isn't `discarded` either.
- Datagrams that are still waiting when their trial ends are treated as having unknown keys.

### Testers
- Lines and requests may have tabs or extra spaces between words, leading zeros, and CR LF.
- A tester's line waits for its trial's earlier datagrams even if it's a mistake. The relay takes up
  a tester's lines one at a time, so a datagram that's sent before a line's reply may come before or
  after that line. A tester that leaves while a line is waiting keeps its trial until that line's
  turn, and one that only closes its sending side still gets its replies.
- A report shows its trial as it was at that `report`, `discarded` too, however slowly it's read.
  The trial's packets go on meanwhile.
- A trial has at most 1,000 paths. Its first 10,000 probes are listed, and later ones are scored and
  shown as `unlisted_probes N`.
- A tester is disconnected, and its trial ends, after 24 hours of silence, a minute of silence in
  the middle of a line, or a line that's too long. Its callers' packets don't keep it open. A client
  whose first command isn't `open` is disconnected too.

### Sharing the relay
- A tester that there's no room for, from any address, is told `error the relay is full`.
- When the relay can't keep up, each trial's datagrams wait in 4 MiB of its own, or 2 MiB if there's
  room for fewer than four testers. Each is charged 128 bytes extra, and one that doesn't fit is
  discarded. Datagrams with unknown keys share 256 KiB, and the rest get no reply.
- Trials with light packets take even turns. A packet is costly if its pieces may cross more than
  4,096 hops in all. Those are carried one at a time, beside the light ones, and cheapest first, but
  each trial that has one waiting gets at least a quarter of an even share of that work.
- With port 0, testers and callers get different ports. Both are printed at the start.
