// What the scenes in this folder share. A scene is a test that runs the real main on a simulated
// network, disk and clock, and talks to it on connections that it names.
import server/scenarios {
  close, power_loss, send_sigterm, set_disk_fault, start, wait, write_bytes,
}
import ../main
import ../token_file { hello, tokens }
import ./samples { both_withdrawn }

// ## Starting a server

pub const settings: List<Str> = ["--listen", "127.0.0.1:8090", "--tokens", "tokens"]

// Starts the server, with two engineers signed in on the connections "ann" and "bob".
pub fn with_server(scenario: fn()) {
  scenarios.run(main.main, settings: settings, files: [("tokens", tokens)], () => {
    for name in ["ann", "bob"] { expect send(name, hello(name)) == "OK\n" }
    scenario()
  })
}

// The same, with a plan in force and each station signed in on the connection of its name.
pub fn with_stations(scenario: fn()) {
  with_server(() => {
    expect load_plan("PLAN 50\nBLOCK north 100 200\nBLOCK south 100 200") == "OK 0"
    for name in ["hill", "quay", "farm"] { expect send(name, hello(name)) == "OK\n" }
    scenario()
  })
}

// The same as `with_stations`, with carriers of which `plan_from_110` would revoke just hill's a.
pub fn with_carriers(scenario: fn()) {
  with_stations(() => {
    expect send("hill", "ANNOUNCE a 105 155 10\nANNOUNCE b 115 165 10\n") == "OK\nOK\n"
    expect send("farm", "ANNOUNCE a 105 155 10\n") == "OK\n"
    scenario()
  })
}

// The same as `with_carriers`, once hill has heard that both of its own are withdrawn.
pub fn with_withdrawn_hill(scenario: fn()) {
  with_carriers(() => {
    expect send("ann", "WITHDRAW north/hill\n") == "OK 2\n"
    expect receive("hill") == both_withdrawn
    scenario()
  })
}

// Starts it with more flags, or with variables as "NAME=value".
pub fn start_with(more: [Str]) { start((settings + more).map(setting => Text(setting))) }

// A clean stop leaves a snapshot, and a power failure leaves commands to run again.
pub fn restart(is_clean: Bool) {
  if is_clean { send_sigterm() } else { power_loss() }
  start([])
}

// The test runs once for each way.
pub fn restart_either_way() { restart(is_clean: each(true, false)) }

// ## Talking to it

// Sends text on the named connection, which stays open, and returns what arrives within a second.
pub fn send(connection: Str, text: Str) -> Text {
  write_bytes(connection, text, 1s).bytes().utf8_lossy()
}

pub fn receive(connection: Str) -> Text { send(connection, "") }

// Signs in on a new connection, and returns the notices that follow the reply.
pub fn sign_in(connection: Str, name: Str) -> Text {
  heard = send(connection, hello(name))
  expect heard.starts_with("OK\n")
  heard.trim_prefix("OK\n")
}

// Signs in on a new connection with the name of an old one, and returns the notices that follow.
pub fn return_as(name: Str) -> Text {
  close(name)
  sign_in(name, name)
}

// Returns the last line of the reply.
pub fn load_plan(lines: Str) -> Text { send("ann", "{lines}\nCOMMIT\n").lines().last() else "" }

pub fn propose(lines: Str) -> Text { send("ann", "{lines}\nPROPOSE\n").lines().last() else "" }

// Has an engineer read the proposal, which lets that session enact it.
pub fn read_proposal(connection: Str) {
  expect send(connection, "SHOW PROPOSED\n").starts_with("OK ")
}

// Opens these new connections. After `send_together`, they get their turns in this order, since
// that goes by which connected first.
pub fn connect_in_turn_order(connections: [Str]) {
  for connection in connections { expect send(connection, "") == "" }
}

// Sends each text on its connection during a slow save, so that the server finds them all at once.
// It needs `with_stations`, and leaves the replies to be received.
pub fn send_together(texts: [(Str, Str)]) {
  set_disk_fault(:slow(1s))
  _ = write_bytes("farm", "ANNOUNCE slow 105 155 10\n", 10ms)
  for (connection, text) in texts { _ = write_bytes(connection, text, 1ms) }
  set_disk_fault(:ok)
  wait(5s)
}

// Announces carriers that are 1 kHz wide, with uplinks from 101 upward.
pub fn announcements(count: Size) -> Text {
  List.filled_by(count, i => "ANNOUNCE c{101 + i} {101 + i} {151 + i} 1\n").join("")
}

// ## Checking what it sent

// Sends text, and expects the server to answer it and then close the connection.
pub fn expect_last_reply(connection: Str, text: Str, expected: Str) {
  reply = write_bytes(connection, text, 1s)
  expect reply.bytes().utf8_lossy() == expected
  expect reply.is_closed()
}

// Notices that come together may be in any order.
pub fn expect_lines(text: Str, expected: [Str]) {
  expect text.lines().sorted().join("\n") == expected.sorted().join("\n")
}

// The warnings that a station holds once it has read these lines, each from its carrier's name on.
pub fn warnings_held(heard: Str) -> List<Text> {
  var held = Map<Text, Text>()
  for line in heard.lines() {
    match line.words().list() {
      ["WARNING", name, ..] => held[name] = line.trim_prefix("WARNING ")
      ["CLEARED" | "REVOKED", name, ..] => held.swap_remove(name)
      else => {}
    }
  }

  held.values().sorted()
}

// north/hill's carriers at risk, in the same form.
pub fn risks_of_hill() -> List<Text> {
  heard = send("auditor", hello("bob") + "IMPACT north\n")
  close("auditor")
  expect heard.starts_with("OK\nOK ") or heard == "OK\nERR no-proposal\n"
  heard.lines().filter_map(line => line.strip_prefix("RISK north/hill ").map(words => Text(words)))
}
