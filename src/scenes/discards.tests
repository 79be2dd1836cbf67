// A request that the relay can't keep up with is counted as discarded.
import runtime
import sim
import server/scenarios { udp_connect_to, write_bytes }
import ../main { with_slow_server }
import ../transit { Side }
import ./client { commands_and_report, counts_of_a, discarded_in, open_and_join, open_trial }

with scenarios

test "a burst that the relay can't keep up with is in the report, for the rest of the trial" {
  with_slow_server("packet ", () => {
    (a, _) = open_and_join("tester", "32500:split")
    _ = open_and_join("quiet", "32500:split")
    a.burst(200, 65_000)
    report = commands_and_report("tester")
    discarded = discarded_in(report)
    carried = 200 - discarded
    expect discarded > 0
    expect counts_of_a(report)
      == ["wasted=0 packets={carried} unsplit=0 split={carried} rejected=0 dropped=0"]
    expect discarded_in(commands_and_report("tester", "path 1500:drop\n")) == discarded
    expect discarded_in(commands_and_report("quiet")) == 0
  })
}

type Verb = join | send | probe | final | garble

type VolleySize = Int where 1 <= it <= 40

// Requests that are sent without waiting. Two or three large volleys are more than can wait, and
// when memory is short, listing a probe panics.
data Volley { from: Side, verb: Verb, count: VolleySize, is_small: Bool, is_memory_short: Bool }

// A request, and what its sender gets back on a path of `1:reject`.
fn request_and_reply(key: Str, verb: Verb, number: Int, size: Size) -> (Text, Text) {
  padding = " ".repeat(size)
  match verb {
    :join => ("join {key}{padding}", "joined\n")
    :send | :probe => ("{verb.name} {key} {number}\n{padding}", "too_big {number} 1 1\n")
    :final => ("final {key} {number}{padding}", "noted {number}\n")
    :garble => ("send {key}\n{padding}", "error bad_request\n")
  }
}

fn packets_by_section(report: Str) -> List<Int> {
  counts = report.words().filter_map(word => word.strip_prefix("packets=")?.to_int())
  counts.chunks(2).map(both => both.sum())
}

fn is_subsequence(some_of: [Text], all: [Text]) -> Bool {
  var found = 0
  for item in all {
    if some_of.get(found) == item { found += 1 }
  }

  found == some_of.size
}

// The rest of this file plays two trials side by side, on the relay and on a plain model.

test "every request is either carried out once and in order, or counted as discarded" (
  volleys: [Volley; 4],
) {
  sim.allow_panics(1000)
  with_slow_server("", () => {
    (a, b) = open_trial("tester", "1:reject")
    callers = [a, b]
    for caller in callers {
      udp_connect_to(caller.name, 8090)
      expect write_bytes(caller.name, "join {caller.key}", 5s).bytes() == "joined\n"
    }

    expect write_bytes("tester", "after 50 1:reject\n", 5s).bytes() == "ok\n"
    var owed = [List<Text>(), List<Text>()], heard = [List<Text>(), List<Text>()], sent = 0
    for volley in volleys {
      runtime.simulate_memory_shortage(volley.is_memory_short)
      side = Int(volley.from)
      for _ in 0..volley.count {
        sent += 1
        size = if volley.is_small { 2 } else { 65_000 }
        (request, reply) = request_and_reply(callers[side].key, volley.verb, sent, size)
        owed[side].push(reply)
        heard[side].push(write_bytes(callers[side].name, request, 0s).bytes().utf8_lossy())
      }
    }

    report = commands_and_report("tester")
    for side, caller in callers {
      heard[side].push(caller.receive())
      while heard[side].last() != "" { heard[side].push(caller.receive()) }
      heard[side].retain(reply => reply != "")
      expect is_subsequence(heard[side], owed[side])
    }

    replies = heard[0] + heard[1]
    expect replies.size + discarded_in(report) == sent
    packets = replies.count(reply => reply.starts_with("too_big "))
    sections: List<Int> = if packets < 50 { [packets] } else { [50, packets - 50] }
    expect packets_by_section(report) == sections
  })
}
