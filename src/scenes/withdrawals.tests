// How an engineer withdraws a station's carriers.
import tasks
import server/scenarios { checkpoint }
import ../token_file { hello }
import ./helpers {
  connect_in_turn_order, expect_last_reply, receive, send, send_together, sign_in, with_stations,
}
import ./samples { withdrawn }

with scenarios

test "when two engineers withdraw as the station announces, each carrier is revoked at most once" {
  with_stations(() => {
    expect send("hill", "ANNOUNCE a 105 155 10\n") == "OK\n"
    (reply, by_ann, by_bob) = simulate(
      only: [],
      () => tasks.all(
        () => send("hill", "ANNOUNCE b 115 165 10\n"),
        () => send("ann", "WITHDRAW north/hill\n"),
        () => send("bob", "WITHDRAW north/hill\n"),
      ),
    )
    heard = reply + send("hill", "LIST\n")
    counts = [by_ann, by_bob].sorted().join("")
    second = "REVOKED b 115 165 10 withdrawn\n"

    // The announcement came first, second or last.
    expect [
      ("OK\n{withdrawn}{second}OK 0\n", "OK 0\nOK 2\n"),
      ("{withdrawn}OK\n{second}OK 0\n", "OK 1\nOK 1\n"),
      ("{withdrawn}OK\nOK 1\nCARRIER b 115 165 10\n", "OK 0\nOK 1\n"),
    ].any(allowed => allowed.0 == heard and allowed.1 == counts)
  })
}

test "a station that signs in during the same save as a withdrawal hears of it once" {
  with_stations(() => {
    expect send("hill", "ANNOUNCE a 105 155 10\n") == "OK\n"

    (earlier, later) = each(("station", "engineer"), ("engineer", "station"))
    connect_in_turn_order([earlier, later])
    expect sign_in("engineer", "ann") == ""

    send_together([("engineer", "WITHDRAW north/hill\n"), ("station", hello("hill"))])
    expect receive("engineer") == "OK 1\n"
    expect receive("station") == "OK\n" + withdrawn
    expect_last_reply("hill", "", "BYE replaced\n")
  })
}

test "a withdrawal is logged with its engineer and station, and so is each revocation" {
  with_stations(() => {
    expect send("hill", "ANNOUNCE a 105 155 10\nANNOUNCE b 115 165 10\n") == "OK\nOK\n"
    since = checkpoint()
    expect send("bob", "WITHDRAW north/hill\nWITHDRAW west/nobody\n") == "OK 2\nOK 0\n"
    revoked = `warn: revoked station="north/hill"`
    expect since.log_lines() == [
      `info: withdrawn engineer="bob" station="north/hill"`,
      revoked + ` carrier="a" uplink=105 downlink=155 bandwidth=10 reason="withdrawn"`,
      revoked + ` carrier="b" uplink=115 downlink=165 bandwidth=10 reason="withdrawn"`,
      `info: withdrawn engineer="bob" station="west/nobody"`,
    ]
  })
}
