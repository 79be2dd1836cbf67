# Reviews

## 2027-01-09, at d565ae9
Everything below was run against the built relay, on loopback.

### Bug: a trial with costly packets makes other trials lose theirs, though the port never overflows
**Input.** Open two trials, and join all four callers.
- The first has 64 hops of `1:split,loss=1/1000000`. Its caller a sends 65,000 bytes every 10 ms.
- The second has `1500:drop`. Its caller a sends 1,400 bytes 10,000 times a second, evenly, for 10
  seconds, and its caller b reads them as they come.

**Right answer.** All of the second trial's packets arrive and are counted, as they are when it runs
alone, even at twice that rate. NOTES.md's rule 5 says that nobody else's test changes mine, and its
one accepted limit is a flood that overflows the port. Here the kernel counted no drops on the
relay's socket. NOTES.md does let a trial's own waiting datagrams be dropped, but this trial needs
just a part of the relay's time. README.md said that others are held up "only briefly".

**What happened.** About two thirds were lost: 33,822, 36,502 and 37,508 of 100,000 arrived, in three
runs. The report counts only those and says `dropped=0`, and nothing is logged.

It takes less traffic if the same 100 costly packets a second are spread over more trials:

| Costly trials | The other trial's packets a second | Arrived | Longest delay |
|-|-|-|-|
| 1 | 2,000 | all | 0.08 s |
| 1 | 5,000 | 74% | 0.7 s |
| 4 | 2,000 | 52% | 1.8 s |
| 20 | 1,000 | 24% | 7.8 s |

Beside those 20, README.md's own example failed 3 times in 3, since a reply took longer than its
0.2 s. Quirks aren't needed: beside 20 trials on 64 hops of `1:split`, each sending 25 such packets
a second, 26% of 2,000 a second arrived. The paths do have to be extreme. One trial that sent 1,500
a second on 16 hops of `576+20:split,align=8` cost the other nothing.

### Known gaps that could hurt a user, for the owner to decide
NOTES.md names each of these. In none does the report show that anything went wrong.
- **A command overtakes packets that were sent before it.** On `1500:drop`, a sent 20 packets of
  1,400 bytes, and then the tester sent `path 1000:drop`. In 22 runs of 100, some were counted
  against the new path. In one, a was blamed for `dropped=16 wasted=22400`. Waiting for the reply to
  a `join` first avoids it, but README.md doesn't say so.
- **A trial's own burst is dropped, uncounted.** On 64 hops of `1:split`, 200 packets of 65,000 bytes,
  about half a millisecond apart, gave `packets=88`.
- **A packet that's lost on its way out counts as delivered.** A caller that was slow to read got 92
  of 500, and the report said `unsplit=500`.
- **With port 0, a small burst overflows the socket.** Of 20 packets of 60,000 bytes, 4 were counted.
  With a fixed port, all 20 were.
- **A flood costs other trials packets,** which the owner has accepted. Two unpaced senders of
  65,000 bytes cost another trial 2 to 4 of 1,000 probes. They don't need a real key.

### Tried, with nothing wrong
- About 3,000 drawn trials and 206,000 packets, four trials at a time, against a new model in Python.
  They had up to 64 hops, tunnels, every quirk, both directions, sizes around each room, `final`,
  `path` and `after`. Every datagram and report matched.
- Odd lines and datagrams: CR LF, tabs, leading zeros, numbers just out of range, bytes that aren't
  UTF-8, lines of 8,192 and 8,193 bytes, HTTP, and a packet that looks like a request.
- The largest datagram over IPv4 and IPv6, the 1,000th path by `after`, and the 10,001st probe.
- A closed trial's key, a restart, a second relay on the same port, a caller whose socket has closed,
  and both callers on one socket.
- Testers that stop in the middle of a line, or stop reading. Testers that ask for the largest report
  over and over, or eight at once, cost another trial no packets.
- A full relay at 32, 64 and 256 MiB, with every trial at its quotas and all reporting at once.
