// How an engineer loads a plan.
import server/scenarios { power_loss, start }
import ../token_file { hello }
import ./helpers { expect_last_reply, load_plan, send, with_server, with_stations }

with scenarios

test "a plan takes effect when it's committed, and outlasts a power failure" {
  with_server(() => {
    expect send("ann", "PLAN 50\nBLOCK north 100 200\r\nBLOCK south 1") == "OK\nOK\n"
    expect send("bob", "SHOW\n") == "OK 1\nPLAN 0\n"
    expect send("ann", "00 300\nCOMMIT\n") == "OK\nOK 0\n"

    power_loss()
    start([])
    expect send("after", hello("ann")) == "OK\n"
    expect send("after", "SHOW\n") == "OK 3\nPLAN 50\nBLOCK north 100 200\nBLOCK south 100 300\n"
  })
}

test "a plan with a mistake in it is never committed" {
  (mistake, word) = each(
    ("BLOCK north 200 100", "bad-request"),
    ("BLOCK north 100 3000000001", "bad-request"),
    ("BLOCK north -1 100", "bad-request"),
    ("BLOCK north/east 100 200", "bad-request"),
    ("BLOCK north 100 200" + " ".repeat(500), "bad-request"),
    ("PLAN 60", "out-of-order"),
    ("BLOCK north 100 150", "block-too-narrow"),
  )
  with_server(() => {
    expect_last_reply("ann", "PLAN 50\n{mistake}\nCOMMIT\n", "OK\nBYE {word}\n")
    expect send("bob", "SHOW\n") == "OK 1\nPLAN 0\n"
  })
}

test "a paired licence that's written as two blocks is refused, and switches nothing off" {
  with_server(() => {
    expect load_plan("PLAN 45000\nBLOCK north 880000 935000") == "OK 0"
    expect send("hill", hello("hill") + "ANNOUNCE a 880100 925100 200\n") == "OK\nOK\n"
    bands = "PLAN 45000\nBLOCK north 880000 890000\nBLOCK north 925000 935000\n"
    expect_last_reply("ann", bands + each("COMMIT\n", "PROPOSE\n"), "OK\nBYE block-too-narrow\n")
    expect send("hill", "LIST\n") == "OK 1\nCARRIER a 880100 925100 200\n"
  })
}

test "only an engineer who has signed in can load a plan" {
  with_server(() => {
    expect_last_reply("stranger", "PLAN 50\nCOMMIT\n", "BYE not-allowed\n")
    expect_last_reply("guesser", "HELLO guess\nPLAN 50\nCOMMIT\n", "BYE bad-token\n")
    expect_last_reply("hill", hello("hill") + "PLAN 50\nCOMMIT\n", "OK\nBYE not-allowed\n")
    expect_last_reply("quay", hello("quay") + hello("ann"), "OK\nBYE out-of-order\n")
    expect_last_reply("browser", "POST / HTTP/1.1\r\n" + hello("ann"), "BYE bad-request\n")
    expect send("ann", "SHOW\n") == "OK 1\nPLAN 0\n"
  })
}

test "two engineers' drafts don't mix, and the later commit stands" {
  with_stations(() => {
    expect send("ann", "PLAN 50\nBLOCK north 1 200\n") == "OK\nOK\n"
    expect send("bob", "PLAN 60\nBLOCK south 3 400\n") == "OK\nOK\n"
    expect send("ann", "BLOCK north 5 600\n") == "OK\n"
    expect send("bob", "COMMIT\nSHOW\n") == "OK 0\nOK 2\nPLAN 60\nBLOCK south 3 400\n"
    expect send("ann", "COMMIT\n") == "OK 0\n"
    expect send("bob", "SHOW\n") == "OK 3\nPLAN 50\nBLOCK north 1 200\nBLOCK north 5 600\n"
  })
}
