// These tests run the loop against scripted stations, whose reading and timing they control.
import fake_net
import test_peers { Client, send, with_peers }
import ./token_file { disk_with_tokens, hello }

with fake_net, Fs, Disk, FileInfo, FileControl = disk_with_tokens()

const port = 8090

fn run_server() {
  allowed = callers.load("tokens")
  with Engine = state_machine.new() {
    engine.run("data", () => serve(net.listen("127.0.0.1", port), allowed))
  }
}

// What a peer saw, and when. The end of its connection is the line "(ended)" or "(reset)".
data Heard { peer: Text, at_ms: Int, line: Text }

fn play(length: Duration, clients: [Client]) -> List<Heard> {
  var heard = List<Heard>()
  _ = with_peers(
    length,
    [],
    clients,
    (event, received) => {
      while test_peers.read_line(edit received) is some(line) {
        heard.push(Heard { peer: event.peer, at_ms: event.at_ms, line: line.utf8_lossy() })
      }

      if event.kind is :ended | :reset {
        heard.push(Heard { peer: event.peer, at_ms: event.at_ms, line: "({event.kind})" })
      }

      []
    },
    () => run_server() catch e { panic("the server failed: {e}") },
  )
  heard
}

fn lines_of(heard: [Heard], peer: Str) -> List<Text> {
  heard.filter(each => each.peer == peer).map(each => each.line)
}

fn step(after_ms: Int, action: test_peers.Action) -> test_peers.Step {
  test_peers.Step { after_ms, action }
}

// A client that signs in as `user` at the given time, and then takes `steps`.
fn client(name: Str, user: Str, at_ms: Int, steps: List<test_peers.Step>) -> Client {
  Client { name, steps: [step(at_ms, :dial(port)), send(1, hello(user))] + steps }
}

const wide_plan = "PLAN 5000\nBLOCK north 0 10000\nCOMMIT\n"
const empty_plan = "PLAN 5000\nCOMMIT\n"

test "a client that has finished sending is answered, and its unfinished line isn't run" {
  heard = play(5s, [
    client("ann", "ann", 100, [send(0, wide_plan + "PLAN 5000\nCOMMIT"), step(0, :shutdown)]),
    client("hill", "hill", 1000, [
      send(0, "ANNOUNCE a 100 5100 10\n".repeat(20)),
      step(0, :shutdown),
    ]),
  ])
  expect lines_of(heard, "ann") == ["OK", "OK", "OK", "OK 0", "OK", "(ended)"]
  expect lines_of(heard, "hill") == List.filled(21, Text("OK")) + ["(ended)"]
}

test "an ENACT that's sent with SHOW PROPOSED waits for its reply, even if the input ends there" {
  heard = play(5s, [
    client("first", "ann", 100, [send(0, "PLAN 5000\nPROPOSE\n")]),
    client("second", "ann", 1000, [send(0, "SHOW PROPOSED\nENACT 0\n"), step(0, :shutdown)]),
  ])
  expect lines_of(heard, "second") == ["OK", "OK 1", "PLAN 5000", "OK 0", "(ended)"]
}

test "a flood of requests isn't read faster than it's answered, so it can't fill memory" {
  // Replies are counted as they leave, so a write that the network delayed would look like a
  // backlog.
  fake_net.Network.set_faults(fake_net.no_faults)
  line = "LIST".pad_end(499) + "\n"
  flood = client("hill", "hill", 100, [send(0, line.repeat(2000))])
  run = with_peers(
    5s,
    [],
    [flood],
    (_, _) => [],
    () => run_server() catch e { panic("the server failed: {e}") },
  )

  var bytes_read = 0, replies = 0
  for event in run.traffic.filter(each => each.side is :server) {
    if event.kind is :received(bytes, _) { bytes_read += bytes.size }
    if event.kind is :sent(bytes) { replies += bytes.count(byte => byte == '\n') }
    expect bytes_read - replies * line.size <= (64 << 10) + line.size  // one read and a part line
  }

  expect replies == 2001
}

fn long_name(number: Int) -> Text { "carrier-{number.zero_pad(24)}" }

// Each second, hill declares 250 carriers and quay one, and then a new plan revokes them all. Hill
// never reads, until `hill_reads_at_ms`.
fn revoke_repeatedly(times: Int, hill_reads_at_ms: Int) -> List<Client> {
  var ann = List<test_peers.Step>()
  var quay = List<test_peers.Step>()
  var hill = [step(0, :limit_reads(0, 1000))].list()
  declarations = List
    .filled_by(250, i => "DROP {long_name(i)}\nANNOUNCE {long_name(i)} {1000 + i} {6000 + i} 1\n")
    .join("")
  for _ in 0..times {
    ann.append([send(100, wide_plan), send(900, empty_plan)])
    hill.push(send(1000, declarations))
    quay.push(send(1000, "DROP a\nANNOUNCE a 100 5100 10\n"))
  }

  [
    client("ann", "ann", 900, ann),
    client("hill", "hill", 200, hill),
    client("quay", "quay", 200, quay),
    Client { name: "hill", steps: [step(hill_reads_at_ms, :limit_reads(1 << 20, 1))] },
  ]
}

// Quay hears of each revocation within 100 ms of the plan that caused it.
fn expect_quay_is_prompt(heard: [Heard], times: Int) {
  notices = heard.filter(
    each => each.peer == "quay" and each.line == "REVOKED a 100 5100 10 unlicensed-area"
  )
  expect notices.map(each => each.at_ms / 100 * 100) == List.filled_by(times, i => 1900 + 1000 * i)
  expect not lines_of(heard, "quay").any(line => line.starts_with("("))
}

test "a station whose revocations pile up is disconnected, and the others aren't held up" {
  heard = play(25s, revoke_repeatedly(20, hill_reads_at_ms: 23_000))
  expect lines_of(heard, "hill").last() == "(reset)"
  expect_quay_is_prompt(heard, 20)
}

test "a station that only falls behind for a while loses nothing" {
  heard = play(25s, revoke_repeatedly(6, hill_reads_at_ms: 23_000))
  expect lines_of(heard, "hill").count(line => line.starts_with("REVOKED")) == 6 * 250
  expect not lines_of(heard, "hill").any(line => line.starts_with("("))
  expect_quay_is_prompt(heard, 6)
}

test "a station that reads nothing for 30 s is disconnected, and is told again when it's back" {
  back = client("hill again", "hill", 50_000, [])
  heard = play(55s, revoke_repeatedly(6, hill_reads_at_ms: 45_000) + [back])
  expect heard.any(each => each.peer == "hill" and each.line == "(reset)" and each.at_ms < 50_000)
  notices =
    List.filled_by(250, i => "REVOKED {long_name(i)} {1000 + i} {6000 + i} 1 unlicensed-area")
  expect lines_of(heard, "hill again").sorted() == ["OK"] + notices
}

test "a station that reads promptly isn't cut off by a burst of proposals from several engineers" {
  declarations =
    List.filled_by(250, i => "ANNOUNCE {long_name(i)} {1000 + i} {6000 + i} 1\n").join("")
  burst = "PLAN 1\nPROPOSE\nCANCEL\n".repeat(5)
  heard = play(
    10s,
    [
      client("ann", "ann", 100, [send(0, wide_plan)]),
      client("hill", "hill", 500, [send(0, declarations)]),
    ] + List.filled_by(8, i => client("ann {i}", "ann", 1000, [send(2000, burst)])),
  )

  lines = lines_of(heard, "hill")
  expect not lines.any(line => line.starts_with("("))
  warnings = lines.count(line => line.starts_with("WARNING"))
  expect warnings > 0 and lines.count(line => line.starts_with("CLEARED")) == warnings
}

test "a station that reads promptly isn't cut off by a burst of withdrawals and restores" {
  declarations =
    List.filled_by(250, i => "ANNOUNCE {long_name(i)} {1000 + i} {6000 + i} 1\n").join("")
  burst = "WITHDRAW north/hill\nRESTORE north/hill\n".repeat(4)
  heard = play(
    10s,
    [
      client("ann", "ann", 100, [send(0, wide_plan + "PLAN 1\nPROPOSE\n")]),
      client("hill", "hill", 500, [send(0, declarations)]),
    ] + List.filled_by(4, i => client("ann {i}", "ann", 1000, [send(2000, burst)])),
  )

  lines = lines_of(heard, "hill")
  expect not lines.any(line => line.starts_with("("))
  restores = lines.count(line => line.starts_with("RESTORED"))
  expect restores > 0 and lines.count(line => line.starts_with("REVOKED")) == restores
}
