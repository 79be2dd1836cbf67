// A slow, plain model of a trial, written from README.md. It keeps a log, and works the report out
// from that. It calls none of the relay's code.
import ./path_model { Outcome, Route }
import ./transit { Kind, Side }

// `path` counts the trial's paths from 0.
data Packet { path: Size, from: Side, kind: Kind, size: Size, outcome: Outcome }
data FinalSize { path: Size, from: Side, size: Size }

// The route takes over when the log has `due` packets.
data Plan { due: Int, route: Route }

pub type ModelTrial {
  routes: List<Route>,
  plan: Plan? = none,
  packets: List<Packet> = [],
  final_sizes: List<FinalSize> = [],
}

pub fn ModelTrial.new(take route: Route) -> ModelTrial { ModelTrial { routes: [route] } }

pub fn ModelTrial.best_size(self) -> Int { @routes[@routes.size - 1].best_size() }

pub fn ModelTrial.change_path(edit self, take route: Route) {
  @routes.push(route)
  @plan = none
}

pub fn ModelTrial.plan_path(edit self, packets: Int, take route: Route) {
  @plan = Plan { due: @packets.size + packets, route }
}

pub fn ModelTrial.settle(edit self, from: Side, size: Size) {
  @final_sizes.push(FinalSize { path: @routes.size - 1, from, size })
}

pub fn ModelTrial.send(edit self, from: Side, kind: Kind, size: Size) -> Outcome {
  path = @routes.size - 1
  outcome = @routes[path].outcome(from, kind, size)
  @packets.push(Packet { path, from, kind, size, outcome })
  if @plan is some(plan) and plan.due == @packets.size { @change_path(plan.route) }
  outcome
}

pub fn ModelTrial.report(self) -> Text {
  var text = ""
  for path, route in @routes {
    text.add("path {route.text}\nbest {route.best_size()}\n")
    text.add("caller a {@verdict(path, :a)} {@counts(path, :a)}\n")
    text.add("caller b {@verdict(path, :b)} {@counts(path, :b)}\n")
    for packet in @packets {
      if packet.path == path and packet.kind is :probe { text.add(probe_line(packet)) }
    }
  }

  text + "end\n"
}

fn ModelTrial.verdict(self, path: Size, from: Side) -> Text {
  latest = @final_sizes.last_where(given => given.from == from and given.path <= path)
    else return "final=none verdict=undecided"
  excess = latest.size - @routes[path].best_size()
  verdict = match excess.sign() {
    0 => "exact"
    1 => "too_large by={excess}"
    else => "too_small by={-excess}"
  }

  "final={latest.size} verdict={verdict}"
}

fn ModelTrial.counts(self, path: Size, from: Side) -> Text {
  sent = @packets.filter(packet => packet.path == path and packet.from == from)
  probes = sent.count(packet => packet.kind is :probe)
  wasted = sent.sum(packet => match packet.outcome {
    :delivered(_, extra_wrapping) => extra_wrapping
    :lost(:unlucky(_)) if packet.size <= @routes[path].best_size() => 0
    :lost(_) => packet.size
  })

  unsplit = sent.count(packet => packet.outcome is :delivered(1, _))
  split = sent.count(packet => packet.outcome is :delivered(pieces, _) and pieces > 1)
  rejected = sent.count(packet => packet.outcome is :lost(:rejected(..)))
  dropped = sent.count(packet => packet.outcome is :lost(:dropped(_)))
  unheard = sent.count(packet => packet.outcome is :lost(:unheard(..)))
  unlucky = sent.count(packet => packet.outcome is :lost(:unlucky(_)))
  "probes={probes} wasted={wasted} packets={sent.size}"
    + " unsplit={unsplit} split={split} rejected={rejected} dropped={dropped}"
    + if @routes[path].has_quirks() { " unheard={unheard} unlucky={unlucky}" } else { "" }
}

fn probe_line(packet: Packet) -> Text {
  start = "probe {packet.from.name} {packet.size}"
  match packet.outcome {
    :delivered(..) => "{start} delivered\n"
    :lost(:rejected(at, _)) => "{start} rejected hop={at + 1}\n"
    :lost(:unheard(at, firewall)) => "{start} unheard hop={at + 1} firewall={firewall + 1}\n"
    :lost(:dropped(at)) => "{start} dropped hop={at + 1}\n"
    :lost(:unlucky(at)) => "{start} unlucky hop={at + 1}\n"
  }
}
