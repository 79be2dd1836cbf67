# Notes

## Open questions about the spec
- **How long does a hop's wrapping stay on?** The spec says "added wrapping" and "all its wrapping".
  Here it comes off at the end of its hop, unless the tester says that it spans several hops. Then
  it adds to the wrapping of those hops, as nested tunnels do.
- **What is a probe, and what is a final size?** The relay doesn't guess. A caller marks a packet as
  a probe, which no hop may split, and says what size it has settled on.
- **Which bytes are wasted?** All of a packet that isn't delivered, and for one that is, the wrapping
  on its extra pieces. A probe that arrives wastes nothing.

## Rules that must always hold
1. No piece crosses a hop larger than that hop allows, counting all its wrapping.
2. A packet is delivered whole and unchanged, or is not delivered.
3. The reported best size fits unsplit, and one byte more does not.
4. A packet is lost only because of a hop that it doesn't fit, and a silent hop tells nobody.
5. My packets go only to the other caller of my test, and nobody else's test changes mine.
6. The report counts each packet once, against the path that it took.
