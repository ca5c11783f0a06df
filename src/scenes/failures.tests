// What clients hear, and what is kept, when the disk or the machine fails.
import tasks
import server/scenarios { checkpoint, close, send_sigterm, set_disk_fault, wait, write_bytes }
import ../token_file { hello }
import ./helpers {
  expect_last_reply, load_plan, propose, read_proposal, receive, risks_of_hill, send, sign_in,
  warnings_held, with_carriers, with_stations, with_withdrawn_hill,
}
import ./samples {
  both_listed, both_restored, both_withdrawn, plan_from_110, revocation, warning, withdrawn,
}

with scenarios

test "a full disk refuses changes, and the sessions carry on" {
  with_stations(() => {
    expect send("hill", "ANNOUNCE a 105 155 10\n") == "OK\n"
    since = checkpoint()
    set_disk_fault(:full)
    _ = write_bytes("ann", "{plan_from_110}\n", 1s)
    expect write_bytes("ann", "COMMIT\n", 30s).bytes() == "ERR try-later\n"
    expect send("hill", "DROP a\nLIST\n") == "ERR try-later\nOK 1\nCARRIER a 105 155 10\n"
    expect since.was_logged(`error: failed station="north/hill" carrier="a"`)

    set_disk_fault(:ok)
    wait(1m)
    expect load_plan(plan_from_110) == "OK 1"
    expect receive("hill") == revocation
  })
}

test "a stalled disk delays a plan, and loses none of its revocations" {
  with_stations(() => {
    expect send("hill", "ANNOUNCE a 105 155 10\n") == "OK\n"
    set_disk_fault(:slow(40s))
    _ = load_plan(plan_from_110)
    wait(30s)
    expect receive("ann") == "OK\nOK\nOK\nOK 1\n"
    expect receive("hill") == revocation
  })
}

test "if it's unknown whether a plan was saved, every station has to sign in again" {
  with_stations(() => {
    expect send("hill", "ANNOUNCE a 105 155 10\n") == "OK\n"
    _ = send("ann", "{plan_from_110}\n")
    set_disk_fault(:error)
    expect write_bytes("ann", "COMMIT\n", 2m).bytes() == "BYE unavailable\n"
    expect_last_reply("hill", "", "BYE unavailable\n")
  })
}

test "a station whose revocations can't be looked up isn't signed in, and is told on its return" {
  with_stations(() => {
    expect send("hill", "ANNOUNCE a 105 155 10\n") == "OK\n"
    close("hill")
    expect load_plan(plan_from_110) == "OK 1"

    // After a save has failed, so do look-ups.
    set_disk_fault(:error)
    expect write_bytes("farm", "ANNOUNCE a 105 155 10\n", 2m).bytes() == "BYE unavailable\n"
    expect send("quay", "LIST\n") == "ERR try-later\n"
    expect_last_reply("second", hello("hill"), "BYE unavailable\n")

    set_disk_fault(:ok)
    wait(1m)
    expect send("third", hello("hill")) == "OK\n" + revocation
  })
}

test "a shutdown waits for a plan that's being saved, and sends its revocations" {
  with_stations(() => {
    expect send("hill", "ANNOUNCE a 105 155 10\n") == "OK\n"
    set_disk_fault(:slow(2s))
    _ = load_plan(plan_from_110)
    send_sigterm()
    expect receive("hill") == revocation + "BYE shutdown\n"
  })
}

// This runs many times, with a crash, a power failure, a full disk or a failed sync at each write.
test "whatever fails, a plan and its revocations are kept together, and the station hears the truth" {
  with_stations(() => {
    expect send("hill", "ANNOUNCE a 105 155 10\nANNOUNCE b 115 165 10\n") == "OK\nOK\n"
    reply = simulate(() => load_plan(plan_from_110))
    wait(1m)
    heard = write_bytes("hill", "", 1s)
    was_told = heard.bytes().starts_with(revocation)

    is_in_force = send("ann again", hello("ann") + "SHOW\n").contains("BLOCK north 110 200")
    standing = send("hill again", hello("hill") + "LIST\n")
    if is_in_force {
      expect standing == "OK\n{revocation}OK 1\nCARRIER b 115 165 10\n"
      expect was_told or heard.is_closed()
      expect reply != "ERR try-later"
    } else {
      expect standing == "OK\nOK 2\nCARRIER a 105 155 10\nCARRIER b 115 165 10\n"
      expect not was_told and reply != "OK 1"
    }
  })
}

test "a withdrawal that a full disk refuses changes nothing, and disconnects nobody" {
  with_stations(() => {
    expect send("hill", "ANNOUNCE a 105 155 10\n") == "OK\n"
    since = checkpoint()
    set_disk_fault(:full)
    expect write_bytes("ann", "WITHDRAW north/hill\n", 30s).bytes() == "ERR try-later\n"
    expect send("hill", "LIST\n") == "OK 1\nCARRIER a 105 155 10\n"
    expect since.was_logged(`error: failed engineer="ann" station="north/hill"`)

    set_disk_fault(:ok)
    wait(1m)
    expect send("ann", "WITHDRAW north/hill\n") == "OK 1\n"
    expect receive("hill") == withdrawn
  })
}

test "if it's unknown whether a withdrawal was saved, just that station has to sign in again" {
  with_stations(() => {
    expect send("hill", "ANNOUNCE a 105 155 10\n") == "OK\n"
    expect sign_in("south", "south-hill") == ""
    set_disk_fault(:error)
    expect write_bytes("ann", "WITHDRAW north/hill\n", 2m).bytes() == "BYE unavailable\n"
    expect_last_reply("hill", "", "BYE unavailable\n")

    set_disk_fault(:ok)
    wait(1m)
    for name in ["quay", "farm", "south"] { expect send(name, "LIST\n") == "OK 0\n" }
  })
}

test "whatever fails, a withdrawal happens whole or not at all, and the station hears the truth" {
  with_stations(() => {
    expect send("hill", "ANNOUNCE a 105 155 10\nANNOUNCE b 115 165 10\n") == "OK\nOK\n"
    expect send("quay", "ANNOUNCE a 125 175 10\n") == "OK\n"
    reply = simulate(() => send("ann", "WITHDRAW north/hill\n"))
    wait(1m)
    heard = write_bytes("hill", "", 1s)
    notices = withdrawn + "REVOKED b 115 165 10 withdrawn\n"

    standing = send("hill again", hello("hill") + "LIST\n")
    if standing == "OK\n{notices}OK 0\n" {
      expect heard.bytes().starts_with(notices) or heard.is_closed()
      expect reply != "ERR try-later\n"
    } else {
      expect standing == "OK\nOK 2\nCARRIER a 105 155 10\nCARRIER b 115 165 10\n"
      expect not heard.bytes().contains("REVOKED") and not reply.starts_with("OK")
    }

    expect send("quay again", hello("quay") + "LIST\n") == "OK\nOK 1\nCARRIER a 125 175 10\n"
  })
}

test "a restore that a full disk refuses changes nothing, and disconnects nobody" {
  with_withdrawn_hill(() => {
    since = checkpoint()
    set_disk_fault(:full)
    expect write_bytes("ann", "RESTORE north/hill\n", 30s).bytes() == "ERR try-later\n"
    expect send("hill", "LIST\n") == "OK 0\n"
    expect since.was_logged(`error: failed engineer="ann" station="north/hill" request=RESTORE`)

    set_disk_fault(:ok)
    wait(1m)
    expect send("ann", "RESTORE north/hill\n") == "OK 2\n"
    expect receive("hill") == both_restored
  })
}

test "if it's unknown whether a restore was saved, just that station has to sign in again" {
  with_withdrawn_hill(() => {
    expect sign_in("south", "south-hill") == ""
    set_disk_fault(:error)
    expect write_bytes("ann", "RESTORE north/hill\n", 2m).bytes() == "BYE unavailable\n"
    expect_last_reply("hill", "", "BYE unavailable\n")

    set_disk_fault(:ok)
    wait(1m)
    for name in ["quay", "south"] { expect send(name, "LIST\n") == "OK 0\n" }
  })
}

test "whatever fails, a restore happens whole or not at all, and the station hears the truth" {
  with_withdrawn_hill(() => {
    expect propose(plan_from_110) == "OK 0"
    reply = simulate(() => send("ann", "RESTORE north/hill\n"))
    wait(1m)
    heard = write_bytes("hill", "", 1s)

    standing = send("hill again", hello("hill") + "LIST\n")
    if standing == "OK\n{warning}{both_listed}" {
      expect heard.bytes().starts_with(both_restored + warning) or heard.is_closed()
      expect reply != "ERR try-later\n"
    } else {
      expect standing == "OK\n{both_withdrawn}OK 0\n"
      expect not heard.bytes().contains("RESTORED") and not reply.starts_with("OK")
    }
  })
}

// Each of these changes the proposal, if that's `plan_from_110`.
const proposal_changes: List<Str> = ["PROPOSE", "CANCEL", "ENACT 1"]

test "a change to the proposal that a full disk refuses changes nothing, and disconnects nobody" {
  request = each(proposal_changes)
  with_carriers(() => {
    expect propose(plan_from_110) == "OK 1"
    read_proposal("bob")
    expect send("bob", "PLAN 50\n") == "OK\n"
    since = checkpoint()
    set_disk_fault(:full)
    expect write_bytes("bob", "{request}\n", 30s).bytes() == "ERR try-later\n"
    expect send("ann", "SHOW PROPOSED\nIMPACT\n") == "OK 3\n{plan_from_110}\nOK 1\nAREA north 1 2\n"
    expect send("hill", "DROP b\n") == warning + "ERR try-later\n"
    expect since.was_logged(`error: failed engineer="bob"`)
  })
}

test "a PROPOSE that a full disk refuses shows its engineer nothing, and hides nothing from another" {
  with_carriers(() => {
    expect propose(plan_from_110) == "OK 1"
    expect send("bob", "PLAN 50\n") == "OK\n"
    set_disk_fault(:full)
    expect write_bytes("bob", "PROPOSE\n", 30s).bytes() == "ERR try-later\n"

    set_disk_fault(:ok)
    wait(1m)
    expect send("bob", "ENACT 3\n") == "ERR not-seen\n"
    expect send("ann", "ENACT 1\n") == "OK 1\n"
  })
}

test "if it's unknown whether a change to the proposal was saved, every station has to sign in again" {
  request = each(proposal_changes)
  with_carriers(() => {
    expect propose(plan_from_110) == "OK 1"
    read_proposal("bob")
    expect send("bob", "PLAN 50\n") == "OK\n"
    set_disk_fault(:error)
    expect write_bytes("bob", "{request}\n", 2m).bytes() == "BYE unavailable\n"
    expect_last_reply("hill", "", warning + "BYE unavailable\n")
    for name in ["quay", "farm"] { expect_last_reply(name, "", "BYE unavailable\n") }
  })
}

test "whatever fails, a change to the proposal happens whole or not at all, and warnings are true" {
  (request, confirmed, if_done) = each(
    (
      "PROPOSE",
      "OK 3\n",
      "OK\nOK 1\nPLAN 50\nOK 3\nPLAN 50\nBLOCK north 100 200\nBLOCK south 100 200\n",
    ),
    (
      "CANCEL",
      "OK\n",
      "OK\nERR no-proposal\nOK 3\nPLAN 50\nBLOCK north 100 200\nBLOCK south 100 200\n",
    ),
    ("ENACT 1", "OK 1\n", "OK\nERR no-proposal\nOK 3\n{plan_from_110}\n"),
  )
  with_carriers(() => {
    expect propose(plan_from_110) == "OK 1"
    plans = hello("ann") + "SHOW PROPOSED\nSHOW\n"
    if_not_done = send("before", plans)
    read_proposal("bob")
    expect send("bob", "PLAN 50\n") == "OK\n"
    reply = simulate(() => send("bob", "{request}\n"))
    wait(1m)
    heard = write_bytes("hill", "", 1s)

    standing = send("after", plans)
    was_done = standing == if_done
    expect if was_done {
      reply != "ERR try-later\n"
    } else {
      standing == if_not_done and reply != confirmed
    }

    expect heard.is_closed() or warnings_held(heard.bytes().utf8_lossy()) == risks_of_hill()

    notices = sign_in("hill again", "hill")
    expect warnings_held(notices) == risks_of_hill()
    expect notices.contains(revocation) == (was_done and request == "ENACT 1")
  })
}

test "whatever fails, a COMMIT outdates the proposal just if its plan is in force" {
  with_carriers(() => {
    expect propose("PLAN 50") == "OK 3"
    _ = simulate(() => load_plan(plan_from_110))
    wait(1m)
    is_in_force = send("after", hello("bob") + "SHOW\n").contains("BLOCK north 110 200")
    read_proposal("after")
    expect send("after", "ENACT 3\n") == if is_in_force { "ERR plan-changed\n" } else { "OK 3\n" }
  })
}

test "whatever fails, a station that retunes into or out of risk holds the true warnings" {
  with_carriers(() => {
    expect propose(plan_from_110) == "OK 1"
    first = receive("hill")
    replies = simulate(() => write_bytes("hill", "RETUNE a 125 175 10\nRETUNE b 105 155 10\n", 1s))
    wait(1m)
    rest = write_bytes("hill", "", 1s)
    heard = first + replies.bytes().utf8_lossy() + rest.bytes().utf8_lossy()
    expect replies.is_closed() or rest.is_closed() or warnings_held(heard) == risks_of_hill()
    expect warnings_held(sign_in("hill again", "hill")) == risks_of_hill()
  })
}

test "whatever fails, a retune happens whole or not at all, and a confirmed one is kept" {
  with_stations(() => {
    expect send("hill", "ANNOUNCE a 105 155 10\n") == "OK\n"
    reply = simulate(() => send("hill", "RETUNE a 110 160 20\n"))
    wait(1m)
    standing = send("hill again", hello("hill") + "LIST\n")
    was_kept = standing == "OK\nOK 1\nCARRIER a 110 160 20\n"
    was_dropped = standing == "OK\nOK 1\nCARRIER a 105 155 10\n"
    expect (was_kept and reply != "ERR try-later\n") or (was_dropped and reply != "OK\n")
  })
}

test "whatever fails, each reply to requests that were sent together is true of its own request" {
  with_stations(() => {
    expect send("hill", "ANNOUNCE a 105 155 10\n") == "OK\n"
    requests = "ANNOUNCE b 115 165 10\nRETUNE b 115 166 10\nDROP a\nANNOUNCE c 125 175 10\n"
    heard = simulate(() => send("hill", requests))
    wait(1m)
    replies = (heard + receive("hill")).lines()
    standing = send("hill again", hello("hill") + "LIST\n")
    expect standing.starts_with("OK\nOK ")

    was_done = [
      standing.contains("CARRIER b 115 165 10"),
      standing.contains("CARRIER b 115 166 10"),
      not standing.contains("CARRIER a"),
      standing.contains("CARRIER c 125 175 10"),
    ]
    expect not was_done[1]
    for at, reply in replies {
      if not reply.starts_with("BYE") { expect (reply == "OK") == was_done[at] }
    }
  })
}

test "a stalled disk doesn't cost a client its time to sign in" {
  with_stations(() => {
    expect send("second", "") == ""
    set_disk_fault(:slow(20s))
    _ = tasks.all(
      () => send("farm", "ANNOUNCE a 105 155 10\n"),
      () => {
        wait(200ms)
        send("second", hello("bob"))
      },
    )
    wait(20s)
    expect receive("second") == "OK\n"
    expect send("second", "PLAN 50\n") == "OK\n"
  })
}

test "waiting for a turn doesn't cost a client its time to sign in" {
  with_stations(() => {
    crowd = List.filled_by(300, i => "client {i}")
    for name in crowd + ["silent", "unfinished"] { _ = write_bytes(name, "", 1ms) }
    set_disk_fault(:slow(20s))
    _ = write_bytes("farm", "ANNOUNCE a 105 155 10\n", 10ms)
    for name in crowd { _ = write_bytes(name, hello("bob"), 1ms) }
    _ = write_bytes("unfinished", "HEL", 1ms)

    wait(21s)
    expect crowd.map(name => receive(name)) == List.filled(300, Text("OK\n"))
    for name in ["silent", "unfinished"] { expect_last_reply(name, "", "BYE no-hello\n") }
  })
}

test "a HELLO that arrives in two pieces is on time, though the second isn't read until later" {
  with_stations(() => {
    crowd = List.filled_by(300, i => "client {i}")
    for name in crowd + ["split"] { _ = write_bytes(name, "", 1ms) }

    // The first piece is read after one slow save, and waits behind the crowd during the next.
    set_disk_fault(:slow(2s))
    _ = write_bytes("farm", "ANNOUNCE a 105 155 10\n", 10ms)
    _ = write_bytes("farm", "DROP a\n", 1ms)
    for name in crowd { _ = write_bytes(name, hello("bob"), 1ms) }
    _ = write_bytes("split", "HELLO ", 1ms)
    set_disk_fault(:slow(20s))
    wait(3s)
    _ = write_bytes("split", "secret-token-of-bob\n", 1ms)

    wait(1m)
    expect receive("split") == "OK\n"
  })
}
