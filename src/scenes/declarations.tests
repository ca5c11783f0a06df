// How a station announces, retunes and drops its carriers.
import tasks
import server/scenarios { checkpoint }
import ../token_file { hello }
import ./helpers {
  announcements, expect_last_reply, load_plan, receive, restart_either_way, send, send_together,
  with_server, with_stations,
}

with scenarios

test "a station announces, retunes and drops carriers, which outlast a restart" {
  with_stations(() => {
    expect send("hill", "ANNOUNCE c 105 155 10\nANNOUNCE b 115 165 10\nANNOUNCE a 125 175 10\n")
      == "OK\nOK\nOK\n"
    expect send("hill", "RETUNE c 190 140 5\nDROP b\n") == "OK\nOK\n"

    restart_either_way()
    expect send("hill again", hello("hill") + "LIST\n")
      == "OK\nOK 2\nCARRIER a 125 175 10\nCARRIER c 190 140 5\n"
    expect send("quay again", hello("quay") + "ANNOUNCE a 125 175 10\nLIST\n")
      == "OK\nERR overlap\nOK 0\n"
  })
}

test "a refusal says why, changes nothing and leaves the session open" {
  with_stations(() => {
    expect send("hill", "ANNOUNCE a 105 155 10\nANNOUNCE b 125 175 10\n") == "OK\nOK\n"
    expect send("hill", "ANNOUNCE c 140 191 10\n") == "ERR wrong-spacing\n"
    expect send("hill", "RETUNE a 146 196 10\n") == "ERR outside-blocks\n"
    expect send("hill", "RETUNE a 116 166 10\n") == "ERR overlap\n"
    expect send("hill", "ANNOUNCE a 140 190 10\n") == "ERR name-in-use\n"
    expect send("quay", "DROP a\nRETUNE a 140 190 10\n") == "ERR unknown-carrier\n".repeat(2)
    expect send("hill", "LIST\n") == "OK 2\nCARRIER a 105 155 10\nCARRIER b 125 175 10\n"
  })
}

test "nothing is licensed until a plan is loaded" {
  with_server(() => {
    expect send("hill", hello("hill") + "ANNOUNCE a 105 105 10\n") == "OK\nERR unlicensed-area\n"
  })
}

test "only a station can declare, and only a carrier that has a width" {
  with_stations(() => {
    expect_last_reply("stranger", "ANNOUNCE a 105 155 10\n", "BYE not-allowed\n")
    expect_last_reply("bob", "ANNOUNCE a 105 155 10\n", "BYE not-allowed\n")
    expect_last_reply("hill", "ANNOUNCE a 105 155 0\n", "BYE bad-request\n")
  })
}

test "when stations ask for the same spectrum at once, one in each area gets it" {
  with_stations(() => {
    replies = simulate(
      only: [],
      () => tasks.map(["hill", "quay", "farm"], name => send(name, "ANNOUNCE a 105 155 10\n")),
    )
    expect replies[..2].sorted() == ["ERR overlap\n", "OK\n"]
    expect replies[2] == "OK\n"
  })
}

test "a station with a lot to say lets another have a turn after eight requests" {
  with_stations(() => {
    // The other asks for the same spectrum as the talker's ninth request. Either may go first.
    (talker, other) = each(("hill", "quay"), ("quay", "hill"))
    send_together([(talker, announcements(40)), (other, "ANNOUNCE a 109 159 1\n")])
    expect receive(other) == "OK\n"
    expect receive(talker) == "OK\n".repeat(8) + "ERR overlap\n" + "OK\n".repeat(31)
  })
}

test "declarations, refusals and revocations are logged with their station and carrier" {
  with_stations(() => {
    since = checkpoint()
    _ = send("hill", "ANNOUNCE a 105 155 10\nRETUNE a 105 156 10\nRETUNE a 106 156 10\n")
    _ = load_plan("PLAN 50")
    _ = send("hill", "DROP a\n")
    which = `station="north/hill" carrier="a"`
    expect since.log_lines() == [
      "info: announced {which} uplink=105 downlink=155 bandwidth=10",
      "info: refused {which} uplink=105 downlink=156 bandwidth=10 reason=\"wrong-spacing\"",
      "info: retuned {which} uplink=106 downlink=156 bandwidth=10",
      "info: plan loaded engineer=\"ann\" spacing=50 areas=0",
      "warn: revoked {which} uplink=106 downlink=156 bandwidth=10 reason=\"unlicensed-area\"",
      "info: dropped {which}",
    ]
  })
}
