# Notes

## Open questions about the spec
- **How long does a hop's wrapping stay on?** The spec says "added wrapping" and "all its wrapping".
  Here it comes off at the end of its hop, unless the tester says that it spans several hops. Then
  it adds to the wrapping of those hops, as nested tunnels do.
- **What is a probe, and what is a final size?** The relay doesn't guess. A caller marks a packet as
  a probe, which no hop may split, and says what size it has settled on.
- **Which bytes are wasted?** All of a packet that isn't delivered, and for one that is, the
  wrapping on its extra pieces. A probe that arrives wastes nothing.
- **Is a tunnel's wrapping wasted once, or on each of its hops?** Here it's on each, so one extra
  piece in `1500+28x3` wastes 84 bytes and not 28. A lost packet counts once, however far it got.
- **Does a trial have to be safe from any flood?** All trials share one UDP socket. They take turns,
  which keeps them apart while the relay can read as fast as datagrams come. But an unpaced stream
  of 65,000-byte datagrams on a fast link still overflows the socket. Other trials then lose
  packets, against rules 4 and 5, and their reports don't show it. A port for each trial would end
  that, but changes the protocol.

## Rules that must always hold
1. No piece crosses a hop larger than that hop allows, counting all its wrapping.
2. A packet is delivered whole and unchanged, or is not delivered.
3. The reported best size fits unsplit, and one byte more does not.
4. A packet is lost only because of a hop that it doesn't fit, and a silent hop tells nobody.
5. My packets go only to the other caller of my test, and nobody else's test changes mine.
6. The report counts each packet once, against the path that it took.

## Other rules
- Hops are numbered from caller a's end, and a tunnel covers the same hops in both directions.
- A path is refused if a tunnel goes past its end, or if a hop has no room for even one byte.
- A hop splits a piece into full ones and a remainder, at any byte.
- A packet crosses the whole path at once, so it never sees two paths. Packets stay in order.
- If several hops lose pieces of a packet, the first that rejects one is blamed, or else the first
  that drops one. The sender gets at most one `too_big`, which no hop can lose.
- A caller's final size carries over to a new path, and is judged there until it gives another.
- A trial has one `after` at a time. A later `after` or `path` cancels it.
- A request that's refused isn't counted, and nor is a datagram that the real network loses on its
  way in. A packet that's lost on its way out still counts as delivered.
- When the relay can't keep up, trials take turns, and their datagrams wait in 8 MiB that they
  share. One is dropped, uncounted, if its trial would then hold more than is left free: 4 MiB when
  alone.
- A caller is wherever its key was last used from. A datagram that doesn't begin with a caller's
  command and a 32-character key gets no reply.
- A trial has at most 1,000 paths. Its first 10,000 probes are listed, and later ones are scored and
  shown as `unlisted_probes N`.
- A tester is disconnected, and its trial ends, after 24 hours of silence, a minute of silence in
  the middle of a line, a minute of not reading a reply that can't be sent, or a line of over 4,096
  bytes. Its callers' packets don't keep it open. A client whose first command isn't `open` is
  disconnected too.
- There's room for one tester for each 16 MiB of the memory limit. The next is told
  `error the relay is full`.
- With port 0, testers and callers get different ports. Both are printed at the start. The socket
  then has only the system's usual buffer, so a burst overflows it sooner.
