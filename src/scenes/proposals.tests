// How a plan is tried, proposed and enacted, and the warnings that stations get.
import tasks
import server/scenarios { checkpoint, close, power_loss, start }
import ../token_file { hello }
import ./helpers {
  connect_in_turn_order, expect_lines, load_plan, propose, read_proposal, receive,
  restart_either_way, risks_of_hill, send, send_together, sign_in, warnings_held, with_carriers,
  with_stations,
}
import ./samples { plan_from_110, revocation, warning, withdrawn }

with scenarios

test "an engineer tries a draft as it grows, and nobody else hears of it" {
  with_carriers(() => {
    expect send("ann", "PLAN 50\nIMPACT\nBLOCK north 110 200\nIMPACT\n")
      == "OK\nOK 2\nAREA north 2 2\nAREA south 1 1\nOK\nOK 2\nAREA north 1 2\nAREA south 1 1\n"
    expect send("ann", "BLOCK south 100 200\nIMPACT north\nIMPACT south\nIMPACT west\n")
      == "OK\nOK 1\nRISK north/hill a 105 155 10 outside-blocks\nOK 0\nOK 0\n"
    expect send("bob", "IMPACT\nIMPACT north\n") == "ERR no-proposal\n".repeat(2)
    expect [receive("hill"), receive("farm")] == ["", ""]

    // The draft is still whole, and a carrier that's been revoked is no longer counted.
    expect send("ann", "COMMIT\nIMPACT\n") == "OK 1\nERR no-proposal\n"
    expect send("ann", "PLAN 40\nBLOCK north 100 200\nIMPACT\nIMPACT north\n")
      == "OK\nOK\nOK 2\nAREA north 1 1\nAREA south 1 1\n"
        + "OK 1\nRISK north/hill b 115 165 10 wrong-spacing\n"
  })
}

test "engineers share one proposal, which outlasts a restart and stands until it's canceled" {
  with_carriers(() => {
    expect send("bob", "PLAN 40\nPROPOSE\n") == "OK\nOK 3\n"
    expect propose(plan_from_110) == "OK 1"
    expect send("bob", "PLAN 50\nBLOCK north 0 200\nCOMMIT\nWITHDRAW north/quay\n")
      == "OK\nOK\nOK 1\nOK 0\n"

    restart_either_way()
    expect send("bob again", hello("bob") + "SHOW PROPOSED\nIMPACT\nIMPACT north\n")
      == "OK\nOK 3\n{plan_from_110}\nOK 1\nAREA north 1 2\n"
        + "OK 1\nRISK north/hill a 105 155 10 outside-blocks\n"
    expect send("bob again", "CANCEL\n") == "OK\n"

    power_loss()
    start([])
    expect send("ann again", hello("ann") + "SHOW PROPOSED\nIMPACT\nCANCEL\nSHOW\n")
      == "OK\n" + "ERR no-proposal\n".repeat(3) + "OK 2\nPLAN 50\nBLOCK north 0 200\n"
  })
}

test "a station is warned or cleared just when a proposal changes a carrier's risk" {
  with_carriers(() => {
    expect sign_in("south", "south-hill") == ""
    expect propose(plan_from_110) == "OK 1"
    expect ["hill", "quay", "farm", "south"].map(name => receive(name)) == [warning, "", "", ""]

    // Another plan with the same reason is no news, but another reason is.
    expect propose("PLAN 50\nBLOCK north 109 200\nBLOCK south 100 200") == "OK 1"
    expect receive("hill") == ""
    expect propose("PLAN 50\nBLOCK south 100 200") == "OK 2"
    expect_lines(receive("hill"), [
      "WARNING a 105 155 10 unlicensed-area",
      "WARNING b 115 165 10 unlicensed-area",
    ])
    expect propose(plan_from_110) == "OK 1"
    expect_lines(receive("hill"), [warning.trim(), "CLEARED b"])
    expect send("bob", "CANCEL\n") == "OK\n"
    expect ["hill", "quay", "farm", "south"].map(name => receive(name))
      == ["CLEARED a\n", "", "", ""]
  })
}

test "a warning that a station's own request causes follows that request's reply" {
  with_carriers(() => {
    expect propose(plan_from_110) == "OK 1"
    expect receive("hill") == warning
    turns: List<(Str, Str)> = [
      ("RETUNE a 105 155 10", "OK"),
      ("RETUNE a 105 155 8", "OK\nWARNING a 105 155 8 outside-blocks"),
      ("RETUNE a 115 165 8", "ERR overlap"),
      ("RETUNE a 125 175 10", "OK\nCLEARED a"),
      ("RETUNE a 135 185 10", "OK"),
      ("RETUNE b 105 155 10", "OK\nWARNING b 105 155 10 outside-blocks"),
      ("DROP b", "OK"),
      ("ANNOUNCE b 105 155 10", "OK\nWARNING b 105 155 10 outside-blocks"),
      ("ANNOUNCE b 105 155 10", "OK"),
      ("ANNOUNCE c 115 165 10", "OK"),
    ]
    expect send("hill", turns.map(turn => "{turn.0}\n").join(""))
      == turns.map(turn => "{turn.1}\n").join("")
    expect [receive("quay"), receive("farm")] == ["", ""]
  })
}

test "a station is told of what's then at risk at each sign-in, after its revocations" {
  with_carriers(() => {
    close("hill")
    expect propose("PLAN 50") == "OK 3"
    expect load_plan("PLAN 50\nBLOCK north 100 160\nBLOCK south 100 200") == "OK 1"
    expect propose(plan_from_110) == "OK 1"
    revoked = "REVOKED b 115 165 10 outside-blocks\n"
    expect sign_in("second", "hill") == revoked + warning

    restart_either_way()
    expect sign_in("third", "hill") == revoked + warning
    for name in ["quay", "farm", "south-hill"] { expect sign_in("{name} again", name) == "" }
  })
}

test "a carrier at risk that's revoked isn't cleared, then or later" {
  (request, expected) = each(
    ("ENACT 1\n", revocation),
    ("{plan_from_110}\nCOMMIT\n", revocation),
    ("WITHDRAW north/hill\n", withdrawn + "REVOKED b 115 165 10 withdrawn\n"),
  )
  with_carriers(() => {
    expect propose(plan_from_110) == "OK 1"
    read_proposal("bob")
    _ = send("bob", request + "CANCEL\n")
    expect receive("hill") == warning + expected
  })
}

test "the proposal is enacted only within the limit, which counts every area" {
  with_carriers(() => {
    plan = "PLAN 50\nBLOCK north 110 200"
    expect propose(plan) == "OK 2"
    read_proposal("bob")
    expect send("bob", "ENACT 1\nIMPACT\n")
      == "ERR over-limit\nOK 2\nAREA north 1 2\nAREA south 1 1\n"
    expect send("bob", "ENACT {each(2, 3_000_000_000)}\n") == "OK 2\n"

    restart_either_way()
    expect send("bob again", hello("bob") + "SHOW\nENACT 2\n")
      == "OK\nOK 2\n{plan}\nERR no-proposal\n"
    expect send("hill again", hello("hill") + "LIST\n")
      == "OK\n{revocation}OK 1\nCARRIER b 115 165 10\n"
    expect sign_in("farm again", "farm") == "REVOKED a 105 155 10 unlicensed-area\n"
  })
}

test "an engineer can't enact a colleague's proposal unseen, though its count is the same" {
  with_carriers(() => {
    expect propose(plan_from_110) == "OK 1"
    expect send("bob", "PLAN 50\nBLOCK north 100 160\nBLOCK south 100 200\nPROPOSE\n")
      == "OK\nOK\nOK\nOK 1\n"
    expect send("ann", "ENACT 1\n") == "ERR not-seen\n"
    expect not receive("hill").contains("REVOKED")
  })
}

test "a proposal that's replaced as an engineer reads and enacts it is only loaded if it was shown" {
  (earlier, later, expected, in_force) = each(
    ("reader", "proposer", "OK 3\n{plan_from_110}\nERR not-seen\n", "BLOCK north 100 200"),
    ("proposer", "reader", Text("OK 1\nPLAN 40\nOK 3\n"), "PLAN 40"),
  )
  with_carriers(() => {
    expect propose(plan_from_110) == "OK 1"
    expect send("farm", "DROP a\n") == "OK\n"

    connect_in_turn_order([earlier, later])
    for name in ["reader", "proposer"] { expect sign_in(name, "bob") == "" }
    send_together([("reader", "SHOW PROPOSED\nENACT 3\n"), ("proposer", "PLAN 40\nPROPOSE\n")])
    expect receive("reader") == expected
    expect send("ann", "SHOW\n").contains(in_force)
  })
}

test "a proposal can't be enacted over a plan that was committed after it" {
  with_carriers(() => {
    expect propose("PLAN 50\nBLOCK north 100 200\nBLOCK south 100 200") == "OK 0"
    with_west = "PLAN 50\nBLOCK north 100 200\nBLOCK south 100 200\nBLOCK west 100 200"
    expect send("bob", "{with_west}\nCOMMIT\n") == "OK\nOK\nOK\nOK\nOK 0\n"
    expect send("ann", "ENACT 0\nSHOW\n") == "ERR plan-changed\nOK 4\n{with_west}\n"
  })
}

test "a plan that's committed as the proposal is enacted is in force, whichever came first" {
  with_carriers(() => {
    expect propose(plan_from_110) == "OK 1"
    wider = "PLAN 50\nBLOCK north 0 300\nBLOCK south 0 300"
    (reply, _) = simulate(
      only: [],
      () => tasks.all(() => send("ann", "ENACT 1\n"), () => send("bob", "{wider}\nCOMMIT\n")),
    )
    expect reply is "OK 1\n" | "ERR plan-changed\n"
    expect receive("hill") == warning + if reply == "OK 1\n" { revocation } else { "" }
    expect send("ann", "SHOW\n") == "OK 3\n{wider}\n"
  })
}

test "what's done to the proposal is logged with its engineer and any refusal" {
  with_carriers(() => {
    since = checkpoint()
    _ = propose(plan_from_110)
    _ = send("bob", "IMPACT\nCANCEL\nCANCEL\nENACT 1\nPLAN 50\nBLOCK north 100 200\nPROPOSE\n")
    _ = send("ann", "ENACT 1\nSHOW PROPOSED\nENACT 0\nENACT 1\n")
    _ = send("ann", "PLAN 1\nPROPOSE\nPLAN 50\nBLOCK north 100 200\nCOMMIT\nENACT 2\n")
    expect since.log_lines() == [
      `info: plan proposed engineer="ann" spacing=50 areas=2 request=PROPOSE`,
      `info: proposal canceled engineer="bob" request=CANCEL`,
      `info: refused engineer="bob" request=CANCEL reason="no-proposal"`,
      `info: refused engineer="bob" limit=1 request=ENACT reason="no-proposal"`,
      `info: plan proposed engineer="bob" spacing=50 areas=1 request=PROPOSE`,
      `info: refused engineer="ann" limit=1 request=ENACT reason="not-seen"`,
      `info: refused engineer="ann" limit=0 request=ENACT reason="over-limit"`,
      `info: proposal enacted engineer="ann" limit=1 request=ENACT`,
      `warn: revoked station="south/farm" carrier="a" uplink=105 downlink=155 bandwidth=10`
        + ` reason="unlicensed-area"`,
      `info: plan proposed engineer="ann" spacing=1 areas=0 request=PROPOSE`,
      `info: plan loaded engineer="ann" spacing=50 areas=1`,
      `info: refused engineer="ann" limit=2 request=ENACT reason="plan-changed"`,
    ]
  })
}

test "when two engineers change the proposal as a station retunes, it ends up with the true warnings" {
  request = each("CANCEL\n", "SHOW PROPOSED\nENACT 1\n", "PLAN 50\nBLOCK north 120 200\nPROPOSE\n")
  with_carriers(() => {
    (heard, _, _) = simulate(
      only: [],
      () => tasks.all(
        () => send("hill", "RETUNE a 125 175 10\nRETUNE b 104 154 8\n"),
        () => propose(plan_from_110),
        () => send("bob", request),
      ),
    )
    expect warnings_held(heard + receive("hill")) == risks_of_hill()
  })
}

test "a carrier that's announced as the proposal is enacted never takes it past the limit" {
  with_stations(() => {
    expect propose(plan_from_110) == "OK 0"
    read_proposal("bob")
    (heard, reply) = simulate(
      only: [],
      () => tasks.all(
        () => send("hill", "ANNOUNCE a 105 155 10\n"),
        () => send("bob", "ENACT 0\n"),
      ),
    )
    expect (heard + receive("hill"), reply) is ("ERR outside-blocks\n", "OK 0\n")
      | ("OK\nWARNING a 105 155 10 outside-blocks\n", "ERR over-limit\n")
  })
}

test "a station that signs in during the same save as a proposal is warned once" {
  with_carriers(() => {
    (earlier, later) = each(("station", "engineer"), ("engineer", "station"))
    connect_in_turn_order([earlier, later])
    expect sign_in("engineer", "ann") == ""
    expect send("farm", "DROP a\n") == "OK\n"
    close("hill")

    send_together([("engineer", "{plan_from_110}\nPROPOSE\n"), ("station", hello("hill"))])
    expect receive("engineer") == "OK\nOK\nOK\nOK 1\n"
    expect receive("station") == "OK\n" + warning
  })
}
