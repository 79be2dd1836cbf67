# Path of Narrow Hops

This is a UDP relay for testing how well a program discovers the largest packet that a network path
will carry. It's for the cases where small packets work and large ones vanish.

A *tester* describes a path of imaginary hops. Each has a size limit, may add wrapping as a tunnel
does, and splits, rejects or silently drops what's too large. Two *callers*, a and b, then send each
other packets along that path, which the tester can change midway. That's a *trial*. Its report
shows each caller's probes, wasted bytes and final size against the true best size.

## Running it
Build the relay and start it:

    stet build
    tmp/main --listen 127.0.0.1:9000

Testers connect to that port by TCP, and callers send to it by UDP. Anyone who can reach the port
can open a trial, nothing is encrypted, and nothing is saved. The relay runs until you stop it. It
exits with 2 if `--listen` is missing or wrong, and with 1 if it can't use the port.

### An example
This Python script plays the tester and both callers. Caller a probes with a few sizes, while b
trusts the first rejection that it gets, and so sends into a black hole. Save it as example.py, and
run `python3 example.py` in another terminal while the relay is running.

```python
import socket

relay = ("127.0.0.1", 9000)
tester = socket.create_connection(relay).makefile("rw", buffering=1)
print("open 1500+28x2:split 1400+32:drop 1420:reject", file=tester, flush=True)
_, key_a, key_b = tester.readline().split()

def receive(caller):
    try: return caller.recv(65535)
    except socket.timeout: return None

a, b = (socket.socket(type=socket.SOCK_DGRAM) for _ in "ab")
for caller, key in (a, key_a), (b, key_b):
    caller.settimeout(0.2)
    caller.sendto(f"join {key}\n".encode(), relay)
    receive(caller)

for size in 1500, 1400, 1300, 1340:
    a.sendto(f"probe {key_a} 1\n".encode() + bytes(size), relay)
    if receive(b): a.sendto(f"final {key_a} {size}\n".encode(), relay)

b.sendto(f"probe {key_b} 1\n".encode() + bytes(1500), relay)
room = int(receive(b).split()[2])
b.sendto(f"send {key_b} 2\n".encode() + bytes(room), relay)
b.sendto(f"final {key_b} {room}\n".encode(), relay)
receive(b)

print("report", file=tester, flush=True)
print("".join(iter(tester.readline, "end\n")), end="")
```
It prints this report. The second hop is the narrowest, since its 1,400 bytes have to hold 32 of its
own wrapping and 28 of the first hop's tunnel. Caller a finds that size, and b is 80 bytes over.
```text
path 1500+28x2:split 1400+32:drop 1420:reject
best 1340
caller a final=1340 verdict=exact probes=4 wasted=2900 packets=4 unsplit=2 split=0 rejected=1 dropped=1
caller b final=1420 verdict=too_large by=80 probes=1 wasted=2920 packets=2 unsplit=0 split=0 rejected=1 dropped=1
probe a 1500 rejected hop=1
probe a 1400 dropped hop=2
probe a 1300 delivered
probe a 1340 delivered
probe b 1500 rejected hop=3
```

## Paths
A path is 1 to 64 hops, numbered from a's end. Each is written
`LIMIT[+WRAPPING[xSPAN]]:HABIT[,QUIRK...]`.
- `LIMIT` is the most bytes that a piece may have on that hop, with all its wrapping. It's from 1 to
  65,000.
- `WRAPPING` is the bytes that are added to every piece. It's from 0 to 65,000, and is 0 if you
  leave it out. The relay adds no headers of its own, so write `1500+28x3` for IPv4 and UDP on three
  hops.
- `SPAN` is how many hops that wrapping stays on for, counting this one, so tunnels can nest. It's
  from 1 to 64, and is 1 if you leave it out. A tunnel covers the same hops in both directions.
- `HABIT` is what happens to a piece that's too large. `split` cuts it up, `reject` tells the
  sender, and `drop` says nothing. A `split` hop rejects a probe, as a router does with a packet
  that's marked "don't fragment".

A hop's *room* is its limit less all the wrapping on it, and the path's *best size* is the least
room on any hop. A path is refused if a hop has no room for even one byte, or a tunnel goes past its
end.

Pieces are put back together only at the far end. If one is lost, the packet isn't delivered.

### Quirks
A hop may have each of these once, in any order, as in
`1400+32:reject,loss=1/10,says=1500,firewall`. They never change the best size, or the verdict on a
final size.
- `loss=K/N`, where 1 ≤ K ≤ N ≤ 1,000,000. Of every N pieces that the hop would pass on, it silently
  loses the last K. It counts them after its own splitting, for each direction separately, and from
  zero at every change of path. An empty packet is one piece. Nothing is random, so the same
  commands and packets, in the same order, give the same report, unless some are discarded.
- `says=SIZE`, up to 65,535. The hop's rejections give SIZE as its room. A `drop` hop can't have it.
- `firewall`. Rejections from the hops beyond this one, as the sender sees it, never get back.
- `align=N`, from 1 to 1,024, and only on a `split` hop with room for N bytes. Write 8 for IP. The
  hop cuts parts off the front of a piece until the rest fits, and each is its room rounded down to
  a multiple of N. So `576+20:split,align=8` cuts 1,108 bytes into 552 and 556, and 1,109 into 552,
  552 and 5. Without it, a hop cuts at any byte. The room in a rejection isn't rounded.

### Packets that don't arrive
Each has the first of these outcomes that applies, and the first hop on its way that did so is
blamed. Only `rejected` sends anything to anyone.

| Outcome | What a hop did to a piece | How a probe is listed |
|-|-|-|
| `rejected` | Rejected it. | `probe a 1501 rejected hop=1` |
| `unheard` | Rejected it, but a firewall stopped the rejection. The first on its way back is named. | `probe a 1450 unheard hop=3 firewall=2` |
| `dropped` | Dropped it as too large. | `probe a 1400 dropped hop=2` |
| `unlucky` | Lost it to its `loss`. | `probe a 1200 unlucky hop=2` |

## Testers (lines over TCP)
| Send | Reply | |
|-|-|-|
| `open HOP...` | `opened KEY_A KEY_B` | This comes first. The trial lasts until the connection closes. |
| `path HOP...` | `ok` | Changes the path now. The callers aren't told. |
| `after PACKETS HOP...` | `ok` | Changes it once the callers have sent that many more packets between them. A later `after` or `path` cancels this one. |
| `report` | lines, and then `end` | Has a section like the one above for each path so far. |

A line may have 8,192 bytes. A command takes effect after every datagram of its trial that reached
the relay before it, so there's no need to wait for packets before you send one.

A mistake gets `error` and a reason.

### The report
Each path is scored on its own, but a caller's final size stands until it gives another. A verdict
is `exact`, `too_small by=N`, `too_large by=N` or `undecided`.

`wasted` is the bytes of lost packets, plus the wrapping on the extra pieces of those that arrived
split, counted on each hop that carries it. An unlucky packet that's no larger than the best size
wastes nothing. If a path has any quirk, its callers' lines end with `unheard=N unlucky=N`.

If the relay has read any of a trial's datagrams and not carried them out, the report has the line
`discarded N` just before `end`. N covers both callers, every kind of request and the whole trial so
far. Those datagrams count toward no score, `after` or `loss`.

## Callers (datagrams over UDP)
A datagram is a line of text, and then the packet's bytes, if any. Sizes count only those bytes.
A caller is wherever its key was last used from.

| Send | What happens |
|-|-|
| `join KEY` | The reply is `joined`, and the relay now knows where you are. |
| `send KEY ID`, then a packet | The other caller gets `packet ID PIECES` and the packet, or you get `too_big ID ROOM HOP`, or nobody gets anything. |
| `probe KEY ID`, then a packet | The same, but it's never split. |
| `final KEY SIZE` | Says which size you've settled on, up to 65,535. The reply is `noted SIZE`. |

`ID` is any 32-bit unsigned number that you choose, and `ROOM` is the largest piece that the
rejecting hop would take, unless it `says` otherwise. The relay doesn't acknowledge packets, so the
other caller should. An empty packet fits every path, though a `loss` can take it. The errors are
`error unknown_key`, `error bad_request` and `error no_partner`, which means that the other caller
hasn't joined.

## Sharing the relay
There's room for one tester for each 16 MiB of the memory limit, which `STET_MEMORY` can set.

All trials share one port, and take turns. A trial that needs little of the relay's time gets its
packets through promptly, however costly the others' packets or reports are. One that sends more
than the relay can carry waits, or has its own datagrams discarded, which its report shows.

## Accepted limits
In these three cases the relay can't keep its promises, and no report shows it.
- **The port can overflow.** A flood can do that, such as an unpaced stream of 65,000-byte datagrams
  on a fast link. So can a small burst if you listen on port 0, since the socket then has only the
  system's usual buffer. Any trial may then lose datagrams that the relay never saw.
- **A packet can be lost after it leaves,** on the real network or at a caller that's slow to read.
  It still counts as delivered. So does one that the system refuses to send, which is logged.
- **A tester that reads very slowly is disconnected,** and its trial ends. That happens after a
  minute of reading little or none of a reply.

## What's proved and what's only tested
The brief, SPEC.md, has three rules. Each is proved for every path and packet, in both directions.
1. **No piece crosses a hop larger than that hop allows,** counting its wrapping and that of every
   tunnel it's in.
2. **A packet is delivered whole and unchanged, or is not delivered.**
3. **The reported best size fits unsplit, and one byte more does not.**

The proofs stop at the sockets. They're about a path once it has been read from the tester's line,
and a request that gets its turn. They say nothing of one that panics or runs out of memory or time.
They also trust Stet's library to keep a queue in order and to commit each change once.

Here is the rest, by subject. `stet prove --list-claims` prints the exact claims.

**Hops.** It's proved that a hop cuts as described above, and that a packet is lost only when a hop
stops a piece for its size or has a turn to lose one. The hop that's blamed did so, and a rejection
gives the right room or names the right firewall. A probe, or a packet within the best size, is
never split, and ends at the first hop that stops it. For a packet that's split, the number of
pieces, which of them a `loss` takes, and which hop is blamed when several stop some are only
tested.

**Paths.** It's proved that a list of hops is accepted exactly when it keeps the rules above, and
that quirks never change the best size or a verdict. Reading and writing a path's text, and the
words of errors, are only tested. So is the rule that `align=1` changes no cut.

**Callers.** It's proved that a packet goes only to the other caller of its trial, that any reply
goes to the sender, and that a silent hop tells nobody. A request changes no other trial, and nor
does opening or closing one. Each key is made from 16 random bytes. That every well-formed datagram
is read as a request is only tested.

**Scores.** It's proved that a packet is counted once, under its outcome, against the path that it
took, and that an `after` waits for just the number of packets that the tester wrote. Verdicts and
the waste of lost packets are proved too. The waste of split packets is only tested, and so is that
a command is carried out on its own tester's trial.

**Reports.** It's proved that a report has a section for each path, in order, with each caller's
counts in full, and that no line is left out or repeated between its parts. How verdicts, final
sizes and probes are written, the numbers of discarded datagrams and unlisted probes, and that every
part is sent are only tested.

**Waiting.** It's proved that a trial's datagrams and commands leave its queue in the order that
they joined it. A datagram is discarded on arrival only if that queue has no room for it, and a
command always finds room. These are only tested:
- Each datagram waits in its own trial's queue, and gets its turn unchanged.
- It's carried out once and in order, or else counted as discarded.
- A command takes effect after the datagrams that reached the port before it.
- A modest trial gets its packets through beside costly packets and long reports.
- A full relay fits its memory with every trial at all its limits, at 16, 32, 48 and 64 MiB.
- A trial ends with its tester's connection, and the limits on lines, silence and listed probes hold.

**Checked as it runs.** The relay checks that no key is given out twice, that a trial hasn't had
more requests carried out than were read, and that no count wraps around.

### Running the checks

    stet prove --thorough
    stet test --thorough --scripts

The tests run the real program on a simulated network, and compare whole trials with a plain model.
The scripts in test/ try the built relay on real sockets, with the largest packets, paths and
reports. They need `--thorough`, since without it they get a development build, which doesn't fit in
16 MiB. slow/streams.stet tries streams of up to 10,000 packets a second. It needs a quiet machine,
so it's run by hand, as its first lines say.
