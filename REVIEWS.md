# Reviews

## 2027-01-09, at d565ae9
Everything below was run against the built relay, on loopback.

### Bug: a trial with costly packets makes other trials lose theirs, though the port never overflows
**Input.** Open two trials, and join all four callers.
- The first has 64 hops of `1:split,loss=1/1000000`. Its caller a sends 65,000 bytes every 10 ms.
- The second has `1500:drop`. Its caller a sends 1,400 bytes 10,000 times a second, evenly, for 10
  seconds, and its caller b reads them as they come.

**Right answer.** All of the second trial's packets arrive and are counted, as they are when it runs
alone, even at twice that rate. NOTES.md's rule 5 says that nobody else's test changes mine, and its
one accepted limit is a flood that overflows the port. Here the kernel counted no drops on the
relay's socket. NOTES.md does let a trial's own waiting datagrams be dropped, but this trial needs
just a part of the relay's time. README.md said that others are held up "only briefly".

**What happened.** About two thirds were lost: 33,822, 36,502 and 37,508 of 100,000 arrived, in three
runs. The report counts only those and says `dropped=0`, and nothing is logged.

It takes less traffic if the same 100 costly packets a second are spread over more trials:

| Costly trials | The other trial's packets a second | Arrived | Longest delay |
|-|-|-|-|
| 1 | 2,000 | all | 0.08 s |
| 1 | 5,000 | 74% | 0.7 s |
| 4 | 2,000 | 52% | 1.8 s |
| 20 | 1,000 | 24% | 7.8 s |

Beside those 20, README.md's own example failed 3 times in 3, since a reply took longer than its
0.2 s. Quirks aren't needed: beside 20 trials on 64 hops of `1:split`, each sending 25 such packets
a second, 26% of 2,000 a second arrived. The paths do have to be extreme. One trial that sent 1,500
a second on 16 hops of `576+20:split,align=8` cost the other nothing.

### Known gaps that could hurt a user, for the owner to decide
NOTES.md names each of these. In none does the report show that anything went wrong.
- **A command overtakes packets that were sent before it.** On `1500:drop`, a sent 20 packets of
  1,400 bytes, and then the tester sent `path 1000:drop`. In 22 runs of 100, some were counted
  against the new path. In one, a was blamed for `dropped=16 wasted=22400`. Waiting for the reply to
  a `join` first avoids it, but README.md doesn't say so.
- **A trial's own burst is dropped, uncounted.** On 64 hops of `1:split`, 200 packets of 65,000 bytes,
  about half a millisecond apart, gave `packets=88`.
- **A packet that's lost on its way out counts as delivered.** A caller that was slow to read got 92
  of 500, and the report said `unsplit=500`.
- **With port 0, a small burst overflows the socket.** Of 20 packets of 60,000 bytes, 4 were counted.
  With a fixed port, all 20 were.
- **A flood costs other trials packets,** which the owner has accepted. Two unpaced senders of
  65,000 bytes cost another trial 2 to 4 of 1,000 probes. They don't need a real key.

### Tried, with nothing wrong
- About 3,000 drawn trials and 206,000 packets, four trials at a time, against a new model in Python.
  They had up to 64 hops, tunnels, every quirk, both directions, sizes around each room, `final`,
  `path` and `after`. Every datagram and report matched.
- Odd lines and datagrams: CR LF, tabs, leading zeros, numbers just out of range, bytes that aren't
  UTF-8, lines of 8,192 and 8,193 bytes, HTTP, and a packet that looks like a request.
- The largest datagram over IPv4 and IPv6, the 1,000th path by `after`, and the 10,001st probe.
- A closed trial's key, a restart, a second relay on the same port, a caller whose socket has closed,
  and both callers on one socket.
- Testers that stop in the middle of a line, or stop reading. Testers that ask for the largest report
  over and over, or eight at once, cost another trial no packets.
- A full relay at 32, 64 and 256 MiB, with every trial at its quotas and all reporting at once.

## 2027-01-09, second review, at 2860da8
This looks mostly at the testers' side, at memory and at long runs. Everything was run against the
built relay, on loopback. I found no wrong size, outcome or verdict.

### Bug 1: testers that ask for reports make another trial lose packets
**Input.** Open 20 trials on `1500:drop`, and send 10,000 probes through each. Their callers then
stop. Their testers all send `report`, read the replies, and repeat. Meanwhile, in one more trial on
`1500:drop`, caller a sends 1,400 bytes 10,000 times a second, evenly, for 10 seconds.

**Right answer.** All 100,000 packets arrive and are counted, as they do alone, even at five times
that rate. NOTES.md's rule 5 says that nobody else's test changes mine, and its one accepted limit is
a flood that overflows the port. Here no other trial sends a datagram. README.md warns only of floods
and of packets that are cut into thousands of pieces.

**What happened.** 58,868 arrived. The report counts only those and says `dropped=0`, and nothing is
logged. Below, a long trial has 1,000 paths, each of 64 hops of
`65000+1000:split,loss=100000/1000000,says=65535,firewall,align=1024`.

| Who asks for reports | Arrived, in each run | Longest delay | The port overflowed |
|-|-|-|-|
| 20 trials with 10,000 probes, over and over | 59% | 0.9 s | no |
| 100 such trials, over and over | 16%, 28% | 2.8 s | no |
| 2 long trials, over and over | 87% | 0.6 s | no |
| 4 long trials, over and over | 87%, 87%, 93% | 0.9 s | no |
| 32 long trials, just once each, together | 97%, 98%, 98% | 0.5 s | yes |

The review above found that reports cost another trial nothing. It does take a fast stream and large
reports. Beside the 4 long trials, 2,000 packets a second all arrived. So did 10,000 beside one long
trial, or beside 20 testers with short reports. Unlike that review's bug, this needs no costly
packets, so try it again once that one is fixed.

### Bug 2: with little memory, `report` ends a trial that's within every limit
**Input.** Start the relay with `STET_MEMORY=16M`, and open one trial on the 64 hops of the ticket's
case 7. Give it that path 998 more times, and then `path 1500:drop`. Send 10,000 probes of 100 bytes,
and then `report`.

**Right answer.** The report, of 14,000 lines and `end`. NOTES.md says that there's room for one
tester for each 16 MiB, and that a trial may have 1,000 paths and 10,000 listed probes. Its list of
reasons to end a trial doesn't have this one.

**What happened.** In 3 runs of 3, the connection was reset with no reply, and the trial and all its
results were gone. Its key then got `error unknown_key`. The log says `task stopped: Memory`. At
17 MiB the report came.

With room for more testers, one trial can do this to another. Fill the relay with trials of that
size, whose last path is 64 hops of `1:split`. All but one send `report` and don't read it yet, and
each of those sends 100 packets of 65,000 bytes, half a millisecond apart. The last one then sends
`report`.
- At 32 MiB, that last tester was reset in 1 run of 3. In another, 22 datagrams were logged as lost.
- At 48 MiB, 11 and 12 datagrams were logged as lost, in two runs.
- At 64 MiB, nothing went wrong in one run.

### A known gap that could hurt a user, for the owner to decide
- **A tester that reads a large report slowly loses its trial, though it never stops reading.** At
  1,000 bytes a second it was reset, and at 4,000 it wasn't. NOTES.md says "a minute of not reading".
  This is the server library's way of timing a write, so I don't count it as a bug.

### Tried, with nothing wrong
- The ticket's cases 1, 2 and 5, and caller a's half of case 4.
- 18,000 trials opened and then closed or reset, 30 testers that left in the middle of a long report,
  and 600,000 packets in one trial. Memory and open files didn't build up.
- A packet takes no longer after 1,000 paths and 10,000 probes, or beside 1,400 open trials.
- A full relay at eight sizes from 24 MiB to 1 GiB, with every trial at its quotas and every report
  left unread for a second. All the reports came whole.
- A newcomer to a full relay doesn't push out a tester that has paused for 30 s in mid-line.
- An empty datagram, 65,000 spaces, a bad checksum, a sender's port of 0 or of the relay itself, and
  40 datagrams sent in one call.
- Commands sent together before a half-close, the largest `after` and one more, a NUL, Unicode digits
  and spaces, a line of 2 MB, and one of 8,192 bytes whose CR and LF come apart.
- Pausing the relay for 12 s with packets waiting, and SIGTERM while it's overloaded.
- One unpaced sender of 100 or 1,400 bytes on `1500:drop` cost another trial nothing. Nor did bursts
  from 12 costly trials cost it a single probe of 60,000 bytes.

I didn't try listening on every address, or a link other than loopback.
