// These tests run the real main on a simulated network, disk and clock.
import server/scenarios { checkpoint, power_loss, send_sigterm, start, write_bytes }

with scenarios

fn with_server(scenario: fn()) {
  scenarios.run(main, settings: ["--listen", "127.0.0.1:8090"], scenario)
}

// Sends text on the named connection, which stays open, and returns what arrives within a second.
fn send(connection: Str, text: Str) -> Text {
  write_bytes(connection, text, 1s).bytes().utf8_lossy()
}

fn receive(connection: Str) -> Text { send(connection, "") }

// Sends text, and expects the server to answer it and then close the connection.
fn expect_last_reply(connection: Str, text: Str, expected: Str) {
  reply = write_bytes(connection, text, 1s)
  expect reply.bytes().utf8_lossy() == expected
  expect reply.is_closed()
}

test "a plan takes effect when it's committed, and outlasts a power failure" {
  with_server(() => {
    expect send("ann", "PLAN 50\nBLOCK north 100 200\r\nBLOCK south 1") == "OK\nOK\n"
    expect send("bob", "SHOW\n") == "OK 1\nPLAN 0\n"
    expect send("ann", "00 300\nCOMMIT\n") == "OK\nOK\n"

    power_loss()
    start([])
    expect send("after", "SHOW\n") == "OK 3\nPLAN 50\nBLOCK north 100 200\nBLOCK south 100 300\n"
  })
}

test "a plan with a mistake in it is never committed" {
  (mistake, word) = each(
    ("BLOCK north 200 100", "bad-request"),
    ("BLOCK north 100 3000000001", "bad-request"),
    ("BLOCK north -1 100", "bad-request"),
    ("BLOCK north/east 100 200", "bad-request"),
    ("BLOCK north 100 200" + " ".repeat(500), "bad-request"),
    ("PLAN 60", "out-of-order"),
  )
  with_server(() => {
    expect_last_reply("ann", "PLAN 50\n{mistake}\nCOMMIT\n", "OK\nBYE {word}\n")
    expect send("bob", "SHOW\n") == "OK 1\nPLAN 0\n"
  })
}

test "a shutdown says goodbye, and doesn't wait for an idle client" {
  with_server(() => {
    expect send("ann", "PLAN 50\n") == "OK\n"
    since = checkpoint()
    send_sigterm()
    expect since.exit_codes() == [0]
    expect checkpoint().at - since.at < 3000
    expect receive("ann") == "BYE shutdown\n"
  })
}
