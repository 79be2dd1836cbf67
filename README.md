# Path of Narrow Hops

A UDP test relay that passes packets through imaginary hops with size limits and tunnel overheads,
then judges how well the callers discover what fits.

    stet build
    tmp/main --listen 127.0.0.1:9000

A *tester* connects to that port by TCP, describes a path, and gets a key for each of two *callers*,
a and b. They send each other packets through the same port by UDP. Many trials can run at once.
Anyone who can reach the port can open one, nothing is encrypted, and nothing is saved.

All trials share that one port, and take turns. A trial that needs little of the relay's time gets
its packets through promptly, however costly the others' packets or reports are. One that sends more
than the relay can carry waits, or has its own datagrams discarded, which its report shows. But an
unpaced stream of 65,000-byte datagrams on a fast link can still overflow the port. Other trials
then lose packets, and their reports don't show it.

There's room for one tester for each 16 MiB of the memory limit, which `STET_MEMORY` can set.

## An example
This Python script plays all three parts. Caller a probes with a few sizes, while b trusts the
first rejection that it gets, and so sends into a black hole.

```python
import socket

relay = ("127.0.0.1", 9000)
tester = socket.create_connection(relay).makefile("rw", buffering=1)
print("open 1500+28x2:split 1400+32:drop 1420:reject", file=tester, flush=True)
_, key_a, key_b = tester.readline().split()

def receive(caller):
    try: return caller.recv(65535)
    except socket.timeout: return None

a, b = (socket.socket(type=socket.SOCK_DGRAM) for _ in "ab")
for caller, key in (a, key_a), (b, key_b):
    caller.settimeout(0.2)
    caller.sendto(f"join {key}\n".encode(), relay)
    receive(caller)

for size in 1500, 1400, 1300, 1340:
    a.sendto(f"probe {key_a} 1\n".encode() + bytes(size), relay)
    if receive(b): a.sendto(f"final {key_a} {size}\n".encode(), relay)

b.sendto(f"probe {key_b} 1\n".encode() + bytes(1500), relay)
room = int(receive(b).split()[2])
b.sendto(f"send {key_b} 2\n".encode() + bytes(room), relay)
b.sendto(f"final {key_b} {room}\n".encode(), relay)
receive(b)

print("report", file=tester, flush=True)
print("".join(iter(tester.readline, "end\n")), end="")
```
```text
path 1500+28x2:split 1400+32:drop 1420:reject
best 1340
caller a final=1340 verdict=exact probes=4 wasted=2900 packets=4 unsplit=2 split=0 rejected=1 dropped=1
caller b final=1420 verdict=too_large by=80 probes=1 wasted=2920 packets=2 unsplit=0 split=0 rejected=1 dropped=1
probe a 1500 rejected hop=1
probe a 1400 dropped hop=2
probe a 1300 delivered
probe a 1340 delivered
probe b 1500 rejected hop=3
```

## Paths
A path is 1 to 64 hops, from a to b. Each is written `LIMIT[+WRAPPING[xSPAN]]:HABIT[,QUIRK...]`.
- `LIMIT` is the most bytes that a piece may have on that hop, with all its wrapping, up to 65,000.
- `WRAPPING` is added to every piece. It stays on for `SPAN` hops, or just this one, so tunnels can
  nest. The relay adds no headers of its own, so write `1500+28x3` for IPv4 and UDP on three hops.
- `HABIT` is what happens to a piece that's too large. `split` cuts it up, `reject` tells the
  sender, and `drop` says nothing. A `split` hop rejects a probe, as a router does with a packet
  that's marked "don't fragment".

Pieces are put back together only at the far end. If one is lost, the packet isn't delivered.

### Quirks
A hop may have each of these once, in any order, as in `1400+32:reject,loss=1/10,says=1500,firewall`.
They never change the best size, or the verdict on a final size.
- `loss=K/N`, where 1 ≤ K ≤ N ≤ 1,000,000. Of every N pieces that the hop would pass on, it silently
  loses the last K. It counts them after its own splitting, for each direction separately, and from
  zero at every change of path. An empty packet is one piece. Nothing is random, so the same
  commands and packets, in the same order, give the same report, unless some are discarded.
- `says=SIZE`, up to 65,535. The hop's rejections give SIZE as its room. A `drop` hop can't have it.
- `firewall`. Rejections from the hops beyond this one, as the sender sees it, never get back.
- `align=N`, from 1 to 1,024, and only on a `split` hop with room for N bytes. Write 8 for IP. The
  hop cuts parts off the front of a piece until the rest fits, and each is its room rounded down to
  a multiple of N. So `576+20:split,align=8` cuts 1,108 bytes into 552 and 556, and 1,109 into 552,
  552 and 5. Without it, a hop cuts at any byte. The room in a rejection isn't rounded.

### Packets that don't arrive
Each has the first of these outcomes that applies, and the first hop on its way that did so is
blamed. Only `rejected` sends anything to anyone.

| Outcome | What a hop did to a piece | How a probe is listed |
|-|-|-|
| `rejected` | Rejected it. | `probe a 1501 rejected hop=1` |
| `unheard` | Rejected it, but a firewall stopped the rejection. The first on its way back is named. | `probe a 1450 unheard hop=3 firewall=2` |
| `dropped` | Dropped it as too large. | `probe a 1400 dropped hop=2` |
| `unlucky` | Lost it to its `loss`. | `probe a 1200 unlucky hop=2` |

## Testers (lines over TCP)
| Send | Reply | |
|-|-|-|
| `open HOP...` | `opened KEY_A KEY_B` | This comes first. The trial lasts until the connection closes. |
| `path HOP...` | `ok` | Changes the path now. The callers aren't told. |
| `after PACKETS HOP...` | `ok` | Changes it once the callers have sent that many more packets between them. |
| `report` | lines, and then `end` | Has a section like the one above for each path so far. |

A line may have 8,192 bytes. A command takes effect after every datagram of its trial that reached
the relay before it, so there's no need to wait for packets before you send one.

A mistake gets `error` and a reason. A verdict is `exact`, `too_small by=N`, `too_large by=N` or
`undecided`. `wasted` is the bytes of lost packets, plus the wrapping on the extra pieces of those
that arrived split, counted on each hop that carries it. An unlucky packet that's no larger than the
best size wastes nothing. If a path has any quirk, its callers' lines end with `unheard=N unlucky=N`.

If the relay has read any of a trial's datagrams and not carried them out, the report has the line
`discarded N` just before `end`. N covers both callers, every kind of request and the whole trial so
far. Those datagrams count toward no score, `after` or `loss`.

## Callers (datagrams over UDP)
A datagram is a line of text, and then the packet's bytes, if any. Sizes count only those bytes.

| Send | What happens |
|-|-|
| `join KEY` | The reply is `joined`, and the relay now knows where you are. |
| `send KEY ID`, then a packet | The other caller gets `packet ID PIECES` and the packet, or you get `too_big ID ROOM HOP`, or nobody gets anything. |
| `probe KEY ID`, then a packet | The same, but it's never split. |
| `final KEY SIZE` | Says which size you've settled on, up to 65,535. The reply is `noted SIZE`. |

`ID` is any 32-bit unsigned number that you choose, and `ROOM` is the largest piece that the
rejecting hop would take, unless it `says` otherwise. The relay doesn't acknowledge packets, so the
other caller should. An empty packet fits every path, though a `loss` can take it. The errors are
`error unknown_key`, `error bad_request` and `error no_partner`, which means that the other caller
hasn't joined.

## What's proved
For every path and packet, in both directions:
- Every piece that crosses a hop is within its limit, counting its wrapping and that of every tunnel
  it's in. Every piece that reaches the far end fits all the hops.
- When a hop splits a piece, each part that it cuts off is the hop's room, rounded down to a multiple
  of any `align`. It stops as soon as the rest fits.
- A packet that's delivered has exactly the bytes that were sent.
- A packet arrives in one piece exactly when it's no larger than the best size, and doesn't come on
  any hop's turn to lose.
- A probe, or a packet that's no larger than the best size, is never split. It ends at the first hop
  that it doesn't fit or whose `loss` takes it. It's unlucky exactly if it fits that hop. Each `loss`
  counts it once if it gets to that hop and fits, and otherwise not at all.
- Any other packet is lost exactly when a `loss` takes a piece of it, or a piece is too large for a
  `reject` or `drop` hop that it comes to. That a `loss` counts these packets' pieces correctly, and
  so takes the right ones, is only tested.
- If no hop has an `align` above 1, a packet never arrives if it's too large for a `reject` or
  `drop` hop that has less room than every hop before it.
- An unlucky packet is blamed on the first hop whose `loss` took a piece. A hop is blamed for
  rejecting or dropping a packet only if that's how it treats such packets, a piece was too large
  for it, and it has less room than every hop before it.
- A rejection gives its hop's true room, or what that hop `says`. It's unheard exactly when there's a
  firewall between that hop and the sender, and the one that's nearest that hop is named.
- On a path without quirks, no packet is unheard or unlucky.
- Paths that differ only in their quirks have the same best size, and give the same verdicts.
- A list of 1 to 64 hops is accepted exactly when its tunnels end within it, each hop has room for a
  byte and for one block of any `align`, no `drop` hop has `says`, and only `split` hops have
  `align`.

While datagrams and commands wait in their trial's line:
- They leave it in the order that they joined it, and one that's waiting is never pushed out by
  another. A command always finds room. That it joins the line behind every datagram that reached
  the port before it is only tested.
- A datagram is turned away exactly when its trial's line would then be over its allowance, counting
  128 bytes extra for each datagram. What other trials hold makes no difference.

How long they wait isn't proved.

For every request that's read from a datagram and gets its turn:
- Once both callers have joined, a packet that gets through is sent to the other caller of the same
  trial, a rejection that's heard is sent to the sender, and after any other loss nothing is sent.
  Any other reply goes to the sender. There's at most one datagram for each request.
- The packet is all that followed the datagram's first line. It goes out after a line with the same
  ID. The numbers in `packet`, `too_big` and `noted` are written in full.
- Its caller is now wherever it came from. No other caller moves, and no other trial changes.
- A packet is counted once, in its sender's score, under the outcome that it had, against the path
  that it took. A refused request isn't counted.
- A packet's outcome depends only on it, its path, and the counts of pieces that earlier packets in
  its direction left, even if it's a costly one that was carried apart from the rest. If it's lost
  it wastes all its bytes, or none if it's unlucky and no larger than the best size.

For every trial:
- It has two callers, who belong to no other trial. Each key is made from 16 random bytes.
- Opening or closing it changes no other trial. Closing it removes it and both its callers.
- The path in an `after` takes over after just as many packets as the tester wrote, unless a change
  of path or another `after` cancels it first.
- A new path starts with empty scores and no pieces counted, and each caller keeps its final size.
  Earlier paths' scores stay as they were.
- A final size is called too large exactly when it doesn't fit, and too small exactly when a larger
  one does. Correcting it by the verdict's amount gives the best size.
- The sum of its wasted bytes doesn't overflow.
- The report has a section for each path, in order. Its `best` line has a size that fits that path
  unsplit, where one byte more does not. Each caller's line has that caller's name and counts, in
  full, and ends with `unheard` and `unlucky` exactly when the path has a quirk. The line is given
  that caller's final size and verdict, but that they're written out correctly is only tested.
- A report is written in parts, and nothing is left out or repeated between them. It has
  `discarded N` just before `end`, unless N is 0. That N is the right number, and that every part is
  sent, are only tested.

The proofs stop at the sockets, so the real network can still lose a datagram, and so can a flood
that overflows the relay's socket. They take it on trust that Stet's library keeps a
queue in order and commits each change once, and they say nothing of a request that panics or runs
out of memory or time.

### Checked at run time
- A trial isn't opened with a key that's in use, or with the same key twice.
- A trial hasn't had more requests carried out than the relay has read for it.
- Counts of packets and pieces don't wrap around, which would take 2^63 of them.

### Only tested
- How many pieces a split packet has on each hop, its extra wrapping (which is part of `wasted`), and
  which hop is blamed when several lose its pieces, all against a plain model.
- That `align=1` gives just the same pieces as no `align`.
- Two whole trials side by side, with callers that move, final sizes, changes of path and testers
  that leave. Every datagram and report is compared with a plain model's. This is what checks that a
  well-formed datagram is read as a request, that a tester's commands are carried out on its own
  trial, that probes are listed correctly, and that the same commands and packets give the same
  report.
- Reading and writing paths and quirks, reading a final size, and the words of errors.
- That packets stay in order, even when one is slow to leave, and that callers and testers can act
  at the same time.
- That a datagram waits with its own trial's and gets its turn, and that a panic loses just one
  packet.
- That a command takes effect after the datagrams that came before it, however far behind the relay
  is, and that only its own trial waits for it.
- That every request is carried out once and in order, or else counted in `discarded`, even if it's
  lost to a panic.
- That a modest trial gets its packets through beside costly packets and reports, and how costly
  packets share the time. The streams of up to 10,000 packets a second are in slow/streams.stet,
  which needs a quiet machine and is run by hand.
- That a full relay, with every trial at all its limits, gives whole reports and loses nothing for
  lack of memory, at 16, 32, 48 and 64 MiB.
- That a trial is closed when its tester's connection ends, and the limits on lines, silence, paths
  and listed probes.
- The largest packet, path and report, with and without quirks, on real sockets.
