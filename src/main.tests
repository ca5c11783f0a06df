// Starting, signing in and stopping. scenes/ has the other tests that run the whole server.
import server/scenarios { checkpoint, send_sigterm, wait, write_bytes }
import ./token_file { hello }
import ./scenes/helpers {
  expect_last_reply, load_plan, receive, send, settings, with_server, with_stations,
}

with scenarios

test "a token is never logged, saved or sent back, even from a line that's refused" {
  with_stations(() => {
    since = checkpoint()
    expect send("second", hello("hill") + "ANNOUNCE a 105 155 10\n") == "OK\nOK\n"
    expect send("third", hello("ann") + "PLAN 50\nCOMMIT\n") == "OK\nOK\nOK 1\n"
    expect_last_reply("mistyped", hello("hil"), "BYE bad-token\n")
    expect_last_reply("malformed", hello("hill now"), "BYE bad-request\n")
    expect_last_reply("quay", hello("quay"), "BYE out-of-order\n")
    send_sigterm()

    expect since.was_logged("bad-token")
    expect since.places_reached("secret-token") == []
    expect scenarios.count_files_containing("secret-token") == 1  // the token file
  })
}

test "a client has ten seconds to sign in, and may then be silent for as long as it likes" {
  with_server(() => {
    expect send("stranger", "HEL") == ""
    wait(7s)
    expect send("stranger", "LO") == ""
    wait(2s)
    expect_last_reply("stranger", "", "BYE no-hello\n")
    wait(24h)
    expect send("ann", "SHOW\n") == "OK 1\nPLAN 0\n"
  })
}

test "a stranger doesn't gain time by sending a byte now and then" {
  with_server(() => {
    since = checkpoint()
    var reply = List<u8>()
    while reply.is_empty() { reply = write_bytes("stranger", " ", 50ms).bytes() }
    expect reply == "BYE no-hello\n"
    expect 10_000 <= checkpoint().at - since.at < 10_200
  })
}

test "the server won't start if the token file leaves it unclear what someone is" {
  file = each(
    "hill 1 secret-token-of-hill\n",
    "north/hill 3 secret-token-of-hill\n",
    "north/hill 1 secret-token-of-hill\nnorth/hill 2 secret-token-of-ann\n",
    "north/hill 1 secret-token-of-both\nann 2 secret-token-of-both\n",
    "north/hill/top 1 secret-token-of-hill\n",
    "/hill 1 secret-token-of-hill\n",
  )
  scenarios.run(main, autostart: false, files: [("tokens", file)], () => {
    expect scenarios.start_command(settings.join(" ")).wait_for_exit(5s) == 2
  })
}

test "a token doesn't get the role of another token with the same name" {
  file = "ann 2 secret-token-of-ann\nann 0 secret-token-of-old\n"
  scenarios.run(main, settings: settings, files: [("tokens", file)], () => {
    expect_last_reply("old", hello("old") + "PLAN 50\nCOMMIT\n", "BYE bad-token\n")
    expect send("ann", hello("ann") + "SHOW\n") == "OK\nOK 1\nPLAN 0\n"
  })
}

test "an engineer may have two tokens, as while one takes the place of the other" {
  file = "ann 2 secret-token-of-old\nann 2 secret-token-of-new\n"
  scenarios.run(main, settings: settings, files: [("tokens", file)], () => {
    for name in ["old", "new"] { expect send(name, hello(name) + "PLAN 50\n") == "OK\nOK\n" }
  })
}

test "a client whose output has waited unread for 30 s is logged as too slow" {
  with_stations(() => {
    expect load_plan("PLAN 50" + "\nBLOCK north 100 200".repeat(1000)) == "OK 0"
    since = checkpoint()
    _ = write_bytes("bob", "SHOW\n".repeat(50), 0s)
    line = `disconnected engineer="bob" reason="too-slow"`
    wait(29s)
    expect not since.was_logged(line)
    wait(2s)
    expect since.was_logged(line)
  })
}

test "a shutdown says goodbye, and doesn't wait for an idle client" {
  with_server(() => {
    expect send("ann", "PLAN 50\n") == "OK\n"
    since = checkpoint()
    send_sigterm()
    expect since.exit_codes() == [0]
    expect checkpoint().at - since.at < 3000
    expect receive("ann") == "BYE shutdown\n"
  })
}
