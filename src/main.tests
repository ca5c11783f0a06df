// These tests run the real main on a simulated network, disk and clock.
import server/scenarios { checkpoint, power_loss, send_sigterm, start, wait, write_bytes }

with scenarios

const settings: List<Str> = ["--listen", "127.0.0.1:8090", "--tokens", "tokens"]

const tokens = """
  ann 2 secret-token-of-ann
  bob 2 secret-token-of-bob
  north/hill 1 secret-token-of-hill
  north/quay 1 secret-token-of-quay
  south/farm 1 secret-token-of-farm
  """

// Starts the server, with two engineers signed in on the connections "ann" and "bob".
fn with_server(scenario: fn()) {
  scenarios.run(main, settings: settings, files: [("tokens", tokens)], () => {
    for name in ["ann", "bob"] { expect send(name, hello(name)) == "OK\n" }
    scenario()
  })
}

fn hello(name: Str) -> Text { "HELLO secret-token-of-{name}\n" }

// Sends text on the named connection, which stays open, and returns what arrives within a second.
fn send(connection: Str, text: Str) -> Text {
  write_bytes(connection, text, 1s).bytes().utf8_lossy()
}

fn receive(connection: Str) -> Text { send(connection, "") }

// Sends text, and expects the server to answer it and then close the connection.
fn expect_last_reply(connection: Str, text: Str, expected: Str) {
  reply = write_bytes(connection, text, 1s)
  expect reply.bytes().utf8_lossy() == expected
  expect reply.is_closed()
}

test "a plan takes effect when it's committed, and outlasts a power failure" {
  with_server(() => {
    expect send("ann", "PLAN 50\nBLOCK north 100 200\r\nBLOCK south 1") == "OK\nOK\n"
    expect send("bob", "SHOW\n") == "OK 1\nPLAN 0\n"
    expect send("ann", "00 300\nCOMMIT\n") == "OK\nOK\n"

    power_loss()
    start([])
    expect send("after", hello("ann")) == "OK\n"
    expect send("after", "SHOW\n") == "OK 3\nPLAN 50\nBLOCK north 100 200\nBLOCK south 100 300\n"
  })
}

test "a plan with a mistake in it is never committed" {
  (mistake, word) = each(
    ("BLOCK north 200 100", "bad-request"),
    ("BLOCK north 100 3000000001", "bad-request"),
    ("BLOCK north -1 100", "bad-request"),
    ("BLOCK north/east 100 200", "bad-request"),
    ("BLOCK north 100 200" + " ".repeat(500), "bad-request"),
    ("PLAN 60", "out-of-order"),
  )
  with_server(() => {
    expect_last_reply("ann", "PLAN 50\n{mistake}\nCOMMIT\n", "OK\nBYE {word}\n")
    expect send("bob", "SHOW\n") == "OK 1\nPLAN 0\n"
  })
}

test "only an engineer who has signed in can load a plan" {
  with_server(() => {
    expect_last_reply("stranger", "PLAN 50\nCOMMIT\n", "BYE not-allowed\n")
    expect_last_reply("guesser", "HELLO guess\nPLAN 50\nCOMMIT\n", "BYE bad-token\n")
    expect_last_reply("hill", hello("hill") + "PLAN 50\nCOMMIT\n", "OK\nBYE not-allowed\n")
    expect_last_reply("quay", hello("quay") + hello("ann"), "OK\nBYE out-of-order\n")
    expect_last_reply("browser", "POST / HTTP/1.1\r\n" + hello("ann"), "BYE bad-request\n")
    expect send("ann", "SHOW\n") == "OK 1\nPLAN 0\n"
  })
}

test "a client has ten seconds to sign in, and may then be silent for as long as it likes" {
  with_server(() => {
    expect send("stranger", "HEL") == ""
    wait(7s)
    expect send("stranger", "LO") == ""
    wait(2s)
    expect_last_reply("stranger", "", "BYE no-hello\n")
    wait(24h)
    expect send("ann", "SHOW\n") == "OK 1\nPLAN 0\n"
  })
}

test "the server won't start if the token file leaves it unclear what someone is" {
  file = each(
    "hill 1 secret-token-of-hill\n",
    "north/hill 3 secret-token-of-hill\n",
    "north/hill 1 secret-token-of-hill\nnorth/hill 2 secret-token-of-ann\n",
  )
  scenarios.run(main, autostart: false, files: [("tokens", file)], () => {
    expect scenarios.start_command(settings.join(" ")).wait_for_exit(5s) == 2
  })
}

test "a shutdown says goodbye, and doesn't wait for an idle client" {
  with_server(() => {
    expect send("ann", "PLAN 50\n") == "OK\n"
    since = checkpoint()
    send_sigterm()
    expect since.exit_codes() == [0]
    expect checkpoint().at - since.at < 3000
    expect receive("ann") == "BYE shutdown\n"
  })
}
