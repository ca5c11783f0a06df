// How an engineer brings a station's revoked carriers back.
import tasks
import server/scenarios { checkpoint, close }
import ../token_file { hello }
import ./helpers {
  connect_in_turn_order, load_plan, propose, receive, return_as, send, send_together, sign_in,
  warnings_held, with_carriers, with_stations, with_withdrawn_hill,
}
import ./samples {
  both_listed, both_restored, both_withdrawn, plan_from_110, revocation, warning, withdrawn,
}

with scenarios

test "a carrier that no longer fits stays revoked, and its station hears of it as before" {
  with_withdrawn_hill(() => {
    if each(true, false) {
      expect load_plan(plan_from_110) == "OK 0"
    } else {
      expect send("quay", "ANNOUNCE a 105 155 2\n") == "OK\n"
    }

    expect send("ann", "RESTORE north/hill\n") == "OK 1\n"
    expect send("hill", "LIST\n") == "RESTORED b 115 165 10\nOK 1\nCARRIER b 115 165 10\n"
    expect receive("quay") == ""
    expect return_as("hill") == withdrawn
  })
}

test "undoing a withdrawal brings back what was on the air, and not what a plan revoked before it" {
  with_stations(() => {
    expect send("hill", "ANNOUNCE a 105 155 10\n") == "OK\n"
    expect load_plan(plan_from_110) == "OK 1"
    expect load_plan("PLAN 50\nBLOCK north 100 200") == "OK 0"
    expect send("hill", "ANNOUNCE b 106 156 10\n") == revocation + "OK\n"
    close("hill")
    expect send("ann", "WITHDRAW north/hill\nRESTORE north/hill\n") == "OK 1\nOK 1\n"
    expect send("hill", hello("hill") + "LIST\n") == "OK\n{revocation}OK 1\nCARRIER b 106 156 10\n"
  })
}

test "a restored carrier that breaks the proposal is warned of, and counts toward ENACT's limit" {
  with_carriers(() => {
    withdrawal = "WITHDRAW north/hill\n"
    proposal = "{plan_from_110}\nPROPOSE\n"
    _ = send("ann", each(withdrawal + proposal, proposal + withdrawal))
    expect warnings_held(receive("hill")).is_empty()

    expect send("ann", "RESTORE north/hill\nENACT 0\n") == "OK 2\nERR over-limit\n"
    expect receive("hill") == both_restored + warning
    expect return_as("hill") == warning
  })
}

test "a restore repeats no warning for a carrier that it didn't bring back" {
  with_withdrawn_hill(() => {
    expect propose(plan_from_110) == "OK 0"
    expect send("hill", "DROP a\nANNOUNCE a 105 155 10\n") == "OK\nOK\n" + warning
    expect send("ann", "RESTORE north/hill\n") == "OK 1\n"
    expect receive("hill") == "RESTORED b 115 165 10\n"
  })
}

test "when a neighbour asks for a carrier's spectrum as two engineers restore it, just one gets it" {
  with_withdrawn_hill(() => {
    (reply, by_ann, by_bob) = simulate(
      only: [],
      () => tasks.all(
        () => send("quay", "ANNOUNCE q 105 155 10\n"),
        () => send("ann", "RESTORE north/hill\n"),
        () => send("bob", "RESTORE north/hill\n"),
      ),
    )
    counts = [by_ann, by_bob].sorted().join("")
    if reply == "OK\n" {
      expect counts == "OK 0\nOK 1\n"
      expect send("hill", "LIST\n") == "RESTORED b 115 165 10\nOK 1\nCARRIER b 115 165 10\n"
    } else {
      expect reply == "ERR overlap\n" and counts == "OK 0\nOK 2\n"
      expect send("hill", "LIST\n") == both_restored + both_listed
    }
  })
}

test "a carrier that's dropped as it's restored is gone, whichever came first" {
  with_withdrawn_hill(() => {
    (heard, reply) = simulate(
      only: [],
      () => tasks.all(() => send("hill", "DROP a\n"), () => send("ann", "RESTORE north/hill\n")),
    )
    expect (heard + receive("hill"), reply) is ("OK\nRESTORED b 115 165 10\n", "OK 1\n")
      | ("RESTORED a 105 155 10\nRESTORED b 115 165 10\nOK\n", "OK 2\n")
    expect send("hill again", hello("hill") + "LIST\n") == "OK\nOK 1\nCARRIER b 115 165 10\n"
  })
}

test "a station that signs in during the same save as a restore hears all of the slip or none" {
  (earlier, later, expected) = each(
    ("station", "engineer", both_withdrawn + both_restored + warning),
    ("engineer", "station", Text(warning)),
  )
  with_withdrawn_hill(() => {
    expect propose(plan_from_110) == "OK 0"
    close("hill")

    connect_in_turn_order([earlier, later])
    expect sign_in("engineer", "ann") == ""

    send_together([("engineer", "RESTORE north/hill\n"), ("station", hello("hill"))])
    expect receive("engineer") == "OK 2\n"
    expect receive("station") == "OK\n" + expected
  })
}

test "a restore is logged with its engineer and station, and so is each carrier brought back" {
  with_withdrawn_hill(() => {
    since = checkpoint()
    expect send("bob", "RESTORE north/hill\nRESTORE west/nobody\n") == "OK 2\nOK 0\n"
    expect since.log_lines() == [
      `info: station restored engineer="bob" station="north/hill" request=RESTORE`,
      `info: restored station="north/hill" carrier="a" uplink=105 downlink=155 bandwidth=10`,
      `info: restored station="north/hill" carrier="b" uplink=115 downlink=165 bandwidth=10`,
      `info: station restored engineer="bob" station="west/nobody" request=RESTORE`,
    ]
  })
}

test "a restore logs a carrier that it leaves, and the neighbour's that's in the way" {
  with_withdrawn_hill(() => {
    expect send("hill", "DROP b\n") == "OK\n"
    expect send("quay", "ANNOUNCE p 125 175 10\nANNOUNCE q 106 156 10\n") == "OK\nOK\n"
    since = checkpoint()
    expect send("ann", "RESTORE north/hill\n") == "OK 0\n"
    expect since.log_lines() == [
      `info: station restored engineer="ann" station="north/hill" request=RESTORE`,
      `warn: left revoked station="north/hill" carrier="a" uplink=105 downlink=155 bandwidth=10`
        + ` cause="overlap" other_station="north/quay" other_carrier="q"`,
    ]
  })
}
