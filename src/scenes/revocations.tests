// What a new plan revokes, and how stations hear of it.
import tasks
import server/scenarios { close, set_disk_fault, wait }
import ../token_file { hello }
import ./helpers {
  announcements, connect_in_turn_order, expect_last_reply, load_plan, receive, restart_either_way,
  send, send_together, with_stations,
}
import ./samples { plan_from_110, revocation }

with scenarios

test "a new plan revokes just the carriers that break it, and tells just their stations" {
  with_stations(() => {
    expect send("hill", "ANNOUNCE a 105 155 10\nANNOUNCE b 115 165 10\n") == "OK\nOK\n"
    expect send("quay", "ANNOUNCE a 125 175 10\n") == "OK\n"
    expect send("farm", "ANNOUNCE a 105 155 10\n") == "OK\n"

    expect load_plan(plan_from_110) == "OK 1"
    expect ["hill", "quay", "farm"].map(name => receive(name)) == [revocation, "", ""]
    expect send("hill", "LIST\n") == "OK 1\nCARRIER b 115 165 10\n"

    // The same plan again has nothing more to revoke.
    expect load_plan(plan_from_110) == "OK 0"
    expect load_plan("PLAN 40\nBLOCK north 100 200") == "OK 3"
    expect receive("hill") == "REVOKED b 115 165 10 wrong-spacing\n"
    expect receive("quay") == "REVOKED a 125 175 10 wrong-spacing\n"
    expect receive("farm") == "REVOKED a 105 155 10 unlicensed-area\n"
  })
}

test "stations of the same name in different areas share no session, carrier or revocation" {
  with_stations(() => {
    expect send("hill", "ANNOUNCE a 105 155 10\n") == "OK\n"
    expect send("south", hello("south-hill") + "LIST\nDROP a\nANNOUNCE a 104 154 8\n")
      == "OK\nOK 0\nERR unknown-carrier\nOK\n"

    expect load_plan(plan_from_110) == "OK 1"
    expect [receive("hill"), receive("south")] == [revocation, ""]
    expect send("south again", hello("south-hill") + "LIST\n") == "OK\nOK 1\nCARRIER a 104 154 8\n"

    // One's leaving doesn't cut the other off.
    close("hill")
    expect load_plan("PLAN 50") == "OK 1"
    expect send("south again", "DROP a\n") == "REVOKED a 104 154 8 unlicensed-area\nOK\n"
    expect send("hill again", hello("hill")) == "OK\n" + revocation
  })
}

test "a revocation is sent at each sign-in, even after a restart, until the carrier is dropped" {
  with_stations(() => {
    expect send("hill", "ANNOUNCE a 105 155 10\n") == "OK\n"
    close("hill")
    expect load_plan(plan_from_110) == "OK 1"
    expect send("second", hello("hill")) == "OK\n" + revocation

    restart_either_way()
    expect send("third", hello("hill")) == "OK\n" + revocation
    expect send("third", "RETUNE a 115 165 10\nDROP a\n") == "ERR revoked\nOK\n"
    expect send("fourth", hello("hill") + "ANNOUNCE a 115 165 10\n") == "OK\nOK\n"
  })
}

test "a station's new session replaces its old one, and gets its revocations" {
  with_stations(() => {
    expect send("second", hello("hill") + "ANNOUNCE a 105 155 10\n") == "OK\nOK\n"
    expect_last_reply("hill", "", "BYE replaced\n")
    expect load_plan(plan_from_110) == "OK 1"
    expect receive("second") == revocation
  })
}

test "a replaced session's waiting requests aren't run" {
  with_stations(() => {
    (earlier, later) = each(("old", "new"), ("new", "old"))
    connect_in_turn_order([earlier, later])
    expect send("old", hello("hill")) == "OK\n"

    send_together([("old", announcements(40)), ("new", hello("hill") + "LIST\n")])
    replies = receive("old")
    confirmed = replies.count("OK\n")
    expect confirmed < 40 and replies == "OK\n".repeat(confirmed) + "BYE replaced\n"

    // The new session sees just what was confirmed to the old, and nothing changes behind its back.
    listing = "OK {confirmed}\n" + announcements(confirmed).replace("ANNOUNCE", "CARRIER")
    expect receive("new") == "OK\n" + listing
    expect send("new", "LIST\n") == listing
  })
}

test "a carrier that's announced as the plan changes is refused, or accepted and then revoked" {
  with_stations(() => {
    (reply, count) = simulate(
      only: [],
      () => tasks.all(
        () => send("hill", "ANNOUNCE a 105 155 10\n"),
        () => load_plan(plan_from_110),
      ),
    )
    expect (reply + receive("hill"), count) is ("ERR outside-blocks\n", "OK 0")
      | ("OK\nREVOKED a 105 155 10 outside-blocks\n", "OK 1")
  })
}

test "a station that signs in during the same save as a new plan hears of a revocation once" {
  with_stations(() => {
    expect send("hill", "ANNOUNCE a 105 155 10\n") == "OK\n"
    close("hill")
    expect send("second", "") == ""

    // While the server waits for a slow save, both of the other requests arrive, in either order.
    set_disk_fault(:slow(500ms))
    (hello_delay, plan_delay) = each((100ms, 200ms), (200ms, 100ms))
    (_, first, _) = tasks.all(
      () => send("farm", "ANNOUNCE a 105 155 10\n"),
      () => {
        wait(hello_delay)
        send("second", hello("hill"))
      },
      () => {
        wait(plan_delay)
        load_plan(plan_from_110)
      },
    )
    wait(5s)
    expect first + receive("second") == "OK\n" + revocation
  })
}

test "a station that signs in just before a new plan and again just after hears of it once" {
  with_stations(() => {
    expect send("hill", "ANNOUNCE a 105 155 10\n") == "OK\n"

    // The plan's turn comes between the two sign-ins.
    connect_in_turn_order(["second", "third", "fourth"])
    send_together([
      ("second", hello("hill")),
      ("third", hello("ann") + "{plan_from_110}\nCOMMIT\n"),
      ("fourth", hello("hill")),
    ])
    expect receive("second") == "OK\nBYE replaced\n"
    expect receive("fourth") == "OK\n" + revocation
  })
}
