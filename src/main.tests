// These tests run the real main on a simulated network and clock.
import server/scenarios { checkpoint, send_sigterm, wait, write_bytes }

with scenarios

fn with_server(scenario: fn()) {
  scenarios.run(main, settings: ["--listen", "127.0.0.1:8090"], scenario)
}

// Sends a line on a tester's connection, and returns the reply.
fn command(tester: Str, line: Str) -> Text {
  write_bytes(tester, "{line}\n", 1s).bytes().utf8_lossy()
}

test "each tester's report has its own path and best size" {
  with_server(() => {
    expect command("one", "open 1500+28:split 1400+60:drop") == "opened\n"
    expect command("two", "open 576:reject") == "opened\n"
    expect command("one", "report") == "path 1500+28:split 1400+60:drop\nbest 1340\nend\n"
    expect command("two", "report") == "path 576:reject\nbest 576\nend\n"
  })
}

test "a tester's mistake doesn't end its trial, and nor does a long silence" {
  with_server(() => {
    expect command("tester", "open 20+20:drop") == "error hop 1 has no room inside its wrapping\n"
    expect command("tester", "open 20:drop").starts_with("opened")
    expect command("tester", "reprot").starts_with("error expected: ")
    wait(1h)
    expect command("tester", "report").starts_with("path 20:drop\n")
  })
}

test "a client that isn't a tester is disconnected" {
  with_server(() => {
    reply = write_bytes("stranger", "hello\nopen 20:drop\n", 1s)
    expect reply.bytes() == "error begin with: open HOP...\n" and reply.is_closed()
    expect command("chatty", "open {"9".repeat(5000)}") == "error the line is too long\n"
  })
}

test "a shutdown doesn't wait for an open trial" {
  with_server(() => {
    expect command("tester", "open 20:drop").starts_with("opened")
    since = checkpoint()
    send_sigterm()
    expect since.exit_codes() == [0] and checkpoint().at - since.at < 1000
  })
}
