// Scenes run the real main on a simulated network and clock. This file starts it, and the scenes
// are in scenes/, by subject:
// - callers: what callers send and get back.
// - testers: a tester's lines and mistakes, and how long its trial lasts.
// - path_changes: `path` and `after`.
// - quirks, loss and align: each quirk.
// - order and discards: a relay that has fallen behind, and costly packets.
// - model: whole trials, against a plain model.
import server/scenarios
import ./slow_udp { SlowUdp }

pub fn with_server(scenario: fn()) {
  scenarios.run(main, settings: ["--listen", "127.0.0.1:8090"], scenario)
}

// This relay takes a second over each datagram that it sends, if that begins with `slow_start`.
pub fn with_slow_server(slow_start: Str, scenario: fn()) {
  scenarios.run(
    () => {
      with Udp = SlowUdp { slow_start, delay: 1s } { main() }
    },
    settings: ["--listen", "127.0.0.1:8090"],
    scenario,
  )
}
