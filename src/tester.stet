// Handles a tester's TCP connection. It has one trial, which lasts until the connection closes.
import codec
import net
import semaphore
import shared_state
import tasks
import server/listener
import ./budget
import ./network { BadPath }
import ./notation
import ./report { Report }
import ./state { CallerKeys, Shared, State, TrialId }
import ./trial { PacketCount, TooManyPaths, Trial, max_stages }
import ./turns { CommandTurn }
import ./wire { Key }

// The longest path, with every quirk on every hop, fits in this.
const max_line_size = 8192

pub fn options() -> listener.Options {
  wanted = listener.Options {
    idle_timeout: 24h,  // A tester has nothing to say while its callers work.
    read_timeout: 60s,
    files_per_connection: 0,
    memory_per_connection: budget.memory_per_connection,
  }

  // Without a number here, a full listener would find room for a tester from a new address.
  listener.Options { ..wanted, max_connections: wanted.effective_max_connections() }
}

// Testers share the core with the relay, and each would get as much of it as the relay does. So
// they pass through this, with its one permit, before each line and each part of a report.
pub shared port Turnstile = semaphore.Semaphore

// However many testers are busy, the relay runs between one's step and the next one's.
fn give_way() {
  semaphore.with_permit(Turnstile, () => { _ = tasks.sleep(0s) }) catch tasks.CancelReason(_) {
    fail listener.EndReason.draining
  }
}

// The trial is closed however its tester's task ends.
unique type OpenTrial { id: TrialId } cleanup turns.close_trial(id)

fn new_key() -> Key {
  // A key spells out 16 fresh random bytes, so nobody can guess it.
  claim any Random.bytes(count) returned drawn {
    count == 16 and codec.hex_decoded(result) == drawn
  }

  codec.hex(Random.bytes(wire.key_bytes))
}

type Reply = line(Text) | report(Report)

pub fn handle_connection(edit connection: listener.Connection) {
  trial = wait_for_open(edit connection) else return
  loop {
    line = next_line(edit connection)
    turn = turns.wait_for_turn(trial.id) else fail listener.EndReason.draining
    reply = run_command(turn, line.words().list()) catch e {
      match e {
        BadPath(problem) => :line("error {notation.explain(problem)}")
        TooManyPaths(_) => :line("error a trial has at most {max_stages} paths")
      }
    }

    match take reply {
      :line(text) => connection.send("{text}\n")
      :report(report) => send_report(edit connection, report)
    }
  }
}

fn send_report(edit connection: listener.Connection, take report: Report) {
  while report.has_more() {
    give_way()
    connection.send(report.next_part())
  }
}

fn next_line(edit connection: listener.Connection) -> Text {
  connection.mark_idle()  // A shutdown doesn't wait for a connection that is between requests.
  line = connection.read_line(max_line_size)
  connection.flush()  // The replies so far shouldn't wait for this line's turn.
  give_way()
  line.utf8_lossy()
}

// Returns none if the client doesn't begin with `open`, since it may be speaking another protocol.
fn wait_for_open(edit connection: listener.Connection) -> OpenTrial? {
  // Each caller gets a key of its own from new_key.
  claim before State.open(_, _, keys) {
    (any new_key() returned key { key == keys.a }) and any new_key() returned key { key == keys.b }
  }

  loop {
    line = next_line(edit connection)
    words = line.words().list()
    if words.first() != "open" {
      connection.send("error begin with: open HOP...\n")
      return none
    }

    path = notation.parse_path(words[1..]) catch problem {
      connection.send("error {notation.explain(problem)}\n")
      continue
    }

    keys = CallerKeys { a: new_key(), b: new_key() }
    id = shared_state.change(Shared, (state, _) => state.open(Trial.new(path), keys))
    trial = OpenTrial { id }
    connection.send("opened {keys.a} {keys.b}\n")
    return trial
  }
}

// This takes the turn so that it ends here, before a slow reader can hold the reply up.
fn run_command(take turn: CommandTurn, words: [Str]) -> Reply {
  // A plan waits for the number of packets that the tester wrote.
  claim before Trial.plan_path(_, packets, _) { words.get(1)?.parse_digits(10) == packets }

  id = turn.trial
  match words {
    ["report"] =>
      :report(shared_state.read(Shared, state => Report(state.trial(id), turn.discarded)))
    ["path", ..] => {
      path = notation.parse_path(words[1..])
      shared_state.change(Shared, (state, _) => state.trial_to_edit(id).change_path(path))
      :line("ok")
    }
    ["after", count, ..] => {
      packets = parse_count(count)
        else return :line("error the number of packets has to be from 1 to {Int.max_value()}")
      path = notation.parse_path(words[2..])
      shared_state.change(Shared, (state, _) => state.trial_to_edit(id).plan_path(packets, path))
      :line("ok")
    }
    else => :line("error expected: path HOP... | after PACKETS HOP... | report")
  }
}

fn parse_count(word: Str) -> PacketCount? { PacketCount.of(try word.parse_digits(10)) }

// The listener calls this whenever a connection ends, unless handle_connection returned normally.
pub fn send_goodbye(socket: net.Conn, reason: listener.EndReason) {
  match reason {
    :full => _ = Net.write(socket, "error the relay is full\n")
    :too_long => _ = Net.write(socket, "error the line is too long\n")
    :draining | :idle | :stopped(_) | :closed | :aborted => {}
  }
}
