// These tests run the real main on a simulated network, disk and clock.
import codec
import tasks
import server/scenarios {
  checkpoint, close, power_loss, send_sigterm, set_disk_fault, start, wait, write_bytes,
}
import ./token_file { hello, tokens }
import ./scenes/helpers {
  expect_last_reply, expect_lines, load_plan, propose, read_proposal, receive, risks_of_hill, send,
  settings, sign_in, warnings_held, with_carriers, with_server, with_stations, with_withdrawn_hill,
}
import ./scenes/samples {
  both_listed, both_restored, both_withdrawn, carrier_a, carrier_c, narrower_plan, north_plan,
  notice, warning, withdrawn,
}
import ./server_model {
  Desk, Licence, Limit, Model, PlanRequest, Request, Tuning, Who, impact_requests,
}

with scenarios

test "a token is never logged, saved or sent back, even from a line that's refused" {
  with_stations(() => {
    since = checkpoint()
    expect send("second", hello("hill") + "ANNOUNCE a 105 155 10\n") == "OK\nOK\n"
    expect send("third", hello("ann") + "PLAN 50\nCOMMIT\n") == "OK\nOK\nOK 1\n"
    expect_last_reply("mistyped", hello("hil"), "BYE bad-token\n")
    expect_last_reply("malformed", hello("hill now"), "BYE bad-request\n")
    expect_last_reply("quay", hello("quay"), "BYE out-of-order\n")
    send_sigterm()

    expect since.was_logged("bad-token")
    expect since.places_reached("secret-token") == []
    expect scenarios.count_files_containing("secret-token") == 1  // the token file
  })
}

test "a client has ten seconds to sign in, and may then be silent for as long as it likes" {
  with_server(() => {
    expect send("stranger", "HEL") == ""
    wait(7s)
    expect send("stranger", "LO") == ""
    wait(2s)
    expect_last_reply("stranger", "", "BYE no-hello\n")
    wait(24h)
    expect send("ann", "SHOW\n") == "OK 1\nPLAN 0\n"
  })
}

test "a stranger doesn't gain time by sending a byte now and then" {
  with_server(() => {
    since = checkpoint()
    var reply = List<u8>()
    while reply.is_empty() { reply = write_bytes("stranger", " ", 50ms).bytes() }
    expect reply == "BYE no-hello\n"
    expect 10_000 <= checkpoint().at - since.at < 10_200
  })
}

test "the server won't start if the token file leaves it unclear what someone is" {
  file = each(
    "hill 1 secret-token-of-hill\n",
    "north/hill 3 secret-token-of-hill\n",
    "north/hill 1 secret-token-of-hill\nnorth/hill 2 secret-token-of-ann\n",
    "north/hill 1 secret-token-of-both\nann 2 secret-token-of-both\n",
    "north/hill/top 1 secret-token-of-hill\n",
    "/hill 1 secret-token-of-hill\n",
  )
  scenarios.run(main, autostart: false, files: [("tokens", file)], () => {
    expect scenarios.start_command(settings.join(" ")).wait_for_exit(5s) == 2
  })
}

test "a token doesn't get the role of another token with the same name" {
  file = "ann 2 secret-token-of-ann\nann 0 secret-token-of-old\n"
  scenarios.run(main, settings: settings, files: [("tokens", file)], () => {
    expect_last_reply("old", hello("old") + "PLAN 50\nCOMMIT\n", "BYE bad-token\n")
    expect send("ann", hello("ann") + "SHOW\n") == "OK\nOK 1\nPLAN 0\n"
  })
}

test "an engineer may have two tokens, as while one takes the place of the other" {
  file = "ann 2 secret-token-of-old\nann 2 secret-token-of-new\n"
  scenarios.run(main, settings: settings, files: [("tokens", file)], () => {
    for name in ["old", "new"] { expect send(name, hello(name) + "PLAN 50\n") == "OK\nOK\n" }
  })
}

test "a client whose output has waited unread for 30 s is logged as too slow" {
  with_stations(() => {
    expect load_plan("PLAN 50" + "\nBLOCK north 100 200".repeat(1000)) == "OK 0"
    since = checkpoint()
    _ = write_bytes("bob", "SHOW\n".repeat(50), 0s)
    line = `disconnected engineer="bob" reason="too-slow"`
    wait(29s)
    expect not since.was_logged(line)
    wait(2s)
    expect since.was_logged(line)
  })
}

test "a shutdown says goodbye, and doesn't wait for an idle client" {
  with_server(() => {
    expect send("ann", "PLAN 50\n") == "OK\n"
    since = checkpoint()
    send_sigterm()
    expect since.exit_codes() == [0]
    expect checkpoint().at - since.at < 3000
    expect receive("ann") == "BYE shutdown\n"
  })
}

// ## Data from an earlier release

// The two files that the last release without WITHDRAW left at a clean stop, in hex.
const old_file_0 =
  "0a2d2d2d2d2d2d2d2d2d2d2d2d2d2d2d2d2d2d2d2d2d2d2d2d2d2d2d2d2d2d2d2d2d2d2d2d2d2d2d2d2d2d2d"
    + "2d2d2d2d2d2d2d2d2d2d2d2d2d2d2d2d2d2d2d0a"

const old_file_1 =
  "0a0a0a0a0a0a0a0a0a0a0a0a0a0a0a0a0a0a0a0a0a0a0a0a0a0a0a0a0a0a0a0a0a0a0a0a0a0a0a0a0a0a0a0a"
    + "0a0a33373333363237373333202332203330300a0a3330313736393137373820302053824406d97064456e6f"
    + "72746882802a12b26482df30c48241634468696c6c830106a53842eefb4a18a5187382df30c4824161447175"
    + "6179830106a53842eefb4a18af187d6482df30c48241614468696c6c823b8bd3cbc0800d830106a53842eefb"
    + "4a1891186982df30c48241624468696c6c823b8bd3cbc0b556830106a53842eefb4a189b186945736f757468"
    + "82802a12b2606282df30c48241614468696c6c823b8bd3cbc0f2ae830106a53842eefb4a189b1869822d61ce"
    + "b7183262456e6f727468a102d0252084186e18c80a0a323138343231333439362031200a"

// The second of those files from the last release without PROPOSE, whose first is the same.
const file_1_with_withdrawal =
  "0a0a0a0a0a0a0a0a0a0a0a0a0a0a0a0a0a0a0a0a0a0a0a0a0a0a0a0a0a0a0a0a0a0a0a0a0a0a0a0a0a0a0a0a"
    + "0a0a33363337303637313434202332203139340a0a393535333436353220302053824406d97062456e6f7274"
    + "6882802a12b26282df30c48241614468696c6c830106a53842eefb4a189b18696282df30c482416144717561"
    + "79823b8bd3cbc09661830106a53842eefb4a18af187d822d61ceb7183262456e6f727468a102d02520841864"
    + "18c80a0a323138343231333439362031200a"

// And the second from the last release without RESTORE.
const file_1_with_proposal =
  "0a0a0a0a0a0a0a0a0a0a0a0a0a0a0a0a0a0a0a0a0a0a0a0a0a0a0a0a0a0a0a0a0a0a0a0a0a0a0a0a0a0a0a0a"
    + "0a0a34303830393936353930202332203236320a0a333339343631363130203020538344069436d97062456e"
    + "6f72746882802a12b2606682df30c48241614468696c6c823b8bd3cbc0b556830106a53842eefb4a189b1869"
    + "82df30c48241624468696c6c823b8bd3cbc09661830106a53842eefb4a18a5187382df30c482416144717561"
    + "79823b8bd3cbc09661830106a53842eefb4a18af187d822d61ceb7183262456e6f727468a102d0252084186e"
    + "18c8822d61ceb7183262456e6f727468a102d0252084186418c80a0a323138343231333439362031200a"

// And from the last release that didn't record the order of revocations. north/hill's a was
// withdrawn, and then its c, which overlaps a.
const file_1_without_order =
  "0a0a0a0a0a0a0a0a0a0a0a0a0a0a0a0a0a0a0a0a0a0a0a0a0a0a0a0a0a0a0a0a0a0a0a0a0a0a0a0a0a0a0a0a"
    + "0a0a0a363730333937343435202332203236350a0a393732373131313032203020538344069436d97062456e"
    + "6f72746882802a12b2606482df30c48241614468696c6c823b8bd3cbc09661830106a53842ee18c81aac1d0e"
    + "1ae46d0d82df30c48241634468696c6c823b8bd3cbc09661830106a53842ee18c81ade1d0e1a166e0d822d61"
    + "ceb719c8af62456e6f727468a102d02520841a806d0d1a58440e822d61ceb719c8af64456e6f727468a102d0"
    + "2520841a806d0d1a58440e45736f757468a102d025208419e80319d0070a0a32313834323133343936203120"
    + "0a"

// That release again, after a proposal with a narrow block, and then a COMMIT.
const file_1_with_later_plan =
  "0a0a0a0a0a0a0a0a0a0a0a0a0a0a0a0a0a0a0a0a0a0a0a0a0a0a0a0a0a0a0a0a0a0a0a0a0a0a0a0a0a0a0a0a"
    + "0a0a33373333363639373632202332203136360a0a32333134333630373433203020538344069436d9706082"
    + "2d61ceb7183264456e6f727468a102d0252084186418c845736f757468a102d02520840102822d61ceb71832"
    + "62456e6f727468a102d02520841864192c010a0a323138343231333439362031200a"

fn with_old_data(file_1_hex: Str, scenario: fn()) {
  file_0 = codec.from_hex(old_file_0) else panic("it's hex")
  file_1 = codec.from_hex(file_1_hex) else panic("it's hex")
  scenarios.run(
    main,
    settings: settings,
    files: [("tokens", tokens), ("data/state_machine.0", file_0), ("data/state_machine.1", file_1)],
    () => scenario(),
  )
}

const old_notices = "REVOKED a 105 145 10 wrong-spacing\nREVOKED b 105 155 10 outside-blocks\n"

test "what an earlier release saved opens with its plan, carriers and revocations" {
  with_old_data(old_file_1, () => {
    expect send("ann", hello("ann") + "SHOW\n") == "OK\nOK 2\nPLAN 50\nBLOCK north 110 200\n"
    expect send("hill", hello("hill") + "LIST\n") == "OK\n{old_notices}OK 1\nCARRIER c 115 165 10\n"
    expect send("quay", hello("quay") + "LIST\n") == "OK\nOK 1\nCARRIER a 125 175 10\n"
    expect send("south", hello("south-hill") + "LIST\n")
      == "OK\nREVOKED a 105 155 10 unlicensed-area\nOK 0\n"
  })
}

test "a carrier that an earlier release saved can be withdrawn, beside its older revocations" {
  with_old_data(old_file_1, () => {
    expect send("ann", hello("ann") + "WITHDRAW north/hill\n") == "OK\nOK 1\n"
    if each(true, false) { send_sigterm() } else { power_loss() }
    start([])
    expect sign_in("hill", "hill") == old_notices + "REVOKED c 115 165 10 withdrawn\n"
  })
}

test "what the release before PROPOSE saved opens with its plan, carriers and withdrawals" {
  with_old_data(file_1_with_withdrawal, () => {
    expect send("ann", hello("ann") + "SHOW\n") == "OK\nOK 2\nPLAN 50\nBLOCK north 100 200\n"
    expect send("ann", "SHOW PROPOSED\n") == "ERR no-proposal\n"
    expect send("hill", hello("hill") + "LIST\n") == "OK\nOK 1\nCARRIER a 105 155 10\n"
    expect sign_in("quay", "quay") == "REVOKED a 125 175 10 withdrawn\n"
  })
}

test "what the release before RESTORE revoked can be brought back, under the proposal that it saved" {
  with_old_data(file_1_with_proposal, () => {
    expect sign_in("hill", "hill") == notice + "REVOKED b 115 165 10 withdrawn\n"
    expect send("ann", hello("ann") + "RESTORE north/hill\n") == "OK\nOK 2\n"
    expect receive("hill") == both_restored + warning

    if each(true, false) { send_sigterm() } else { power_loss() }
    start([])
    expect send("hill again", hello("hill") + "LIST\n") == "OK\n{warning}{both_listed}"
    expect sign_in("quay", "quay") == "REVOKED a 125 175 10 withdrawn\n"
  })
}

test "what the release before block-too-narrow saved opens whole, narrow blocks included" {
  with_old_data(file_1_without_order, () => {
    expect send("ann", hello("ann") + "SHOW\n") == "OK\nOK 3\n{north_plan}\nBLOCK south 1000 2000\n"
    expect_lines(sign_in("hill", "hill"), [
      "REVOKED {carrier_a} withdrawn",
      "REVOKED {carrier_c} withdrawn",
    ])
    expect send("ann", "RESTORE north/hill\n") == "OK 1\n"
    expect receive("hill") == "RESTORED {carrier_a}\n"
    expect send("ann", "SHOW PROPOSED\n") == "OK 2\n{north_plan}\n"
    expect send("ann", "ENACT 0\n") == "OK 0\n"
  })
}

test "an earlier release's proposal counts as newer than its plan, and keeps its narrow blocks" {
  proposal = "OK 3\nPLAN 50\nBLOCK north 100 200\nBLOCK south 1 2\n"
  with_old_data(file_1_with_later_plan, () => {
    expect send("ann", hello("ann") + "SHOW\nENACT 0\nSHOW PROPOSED\nENACT 0\nSHOW\n")
      == "OK\nOK 2\nPLAN 50\nBLOCK north 100 300\nERR not-seen\n{proposal}OK 0\n{proposal}"
  })
}

test "an earlier release's revocations count as made by one request, before any new one" {
  has_new_one = each(false, true)
  with_old_data(file_1_without_order, () => {
    expect sign_in("ann", "ann") == ""
    if has_new_one {
      _ = send("hill", hello("hill") + "ANNOUNCE d 880120 925120 200\n")
      expect send("ann", "WITHDRAW north/hill\n") == "OK 1\n"
    }

    if each(true, false) { send_sigterm() } else { power_loss() }
    start([])
    expect send("ann again", hello("ann") + "RESTORE north/hill\n") == "OK\nOK 1\n"
    _ = sign_in("hill again", "hill")
    expect send("hill again", "LIST\n")
      == "OK 1\nCARRIER {if has_new_one { "d 880120 925120" } else { "a 880100 925100" }} 200\n"
  })
}

// ## Failures

test "a full disk refuses changes, and the sessions carry on" {
  with_stations(() => {
    expect send("hill", "ANNOUNCE a 105 155 10\n") == "OK\n"
    since = checkpoint()
    set_disk_fault(:full)
    _ = write_bytes("ann", "{narrower_plan}\n", 1s)
    expect write_bytes("ann", "COMMIT\n", 30s).bytes() == "ERR try-later\n"
    expect send("hill", "DROP a\nLIST\n") == "ERR try-later\nOK 1\nCARRIER a 105 155 10\n"
    expect since.was_logged(`error: failed station="north/hill" carrier="a"`)

    set_disk_fault(:ok)
    wait(1m)
    expect load_plan(narrower_plan) == "OK 1"
    expect receive("hill") == notice
  })
}

test "a stalled disk delays a plan, and loses none of its revocations" {
  with_stations(() => {
    expect send("hill", "ANNOUNCE a 105 155 10\n") == "OK\n"
    set_disk_fault(:slow(40s))
    _ = load_plan(narrower_plan)
    wait(30s)
    expect receive("ann") == "OK\nOK\nOK\nOK 1\n"
    expect receive("hill") == notice
  })
}

test "if it's unknown whether a plan was saved, every station has to sign in again" {
  with_stations(() => {
    expect send("hill", "ANNOUNCE a 105 155 10\n") == "OK\n"
    _ = send("ann", "{narrower_plan}\n")
    set_disk_fault(:error)
    expect write_bytes("ann", "COMMIT\n", 2m).bytes() == "BYE unavailable\n"
    expect_last_reply("hill", "", "BYE unavailable\n")
  })
}

test "a station whose revocations can't be looked up isn't signed in, and is told on its return" {
  with_stations(() => {
    expect send("hill", "ANNOUNCE a 105 155 10\n") == "OK\n"
    close("hill")
    expect load_plan(narrower_plan) == "OK 1"

    // After a save has failed, so do look-ups.
    set_disk_fault(:error)
    expect write_bytes("farm", "ANNOUNCE a 105 155 10\n", 2m).bytes() == "BYE unavailable\n"
    expect send("quay", "LIST\n") == "ERR try-later\n"
    expect_last_reply("second", hello("hill"), "BYE unavailable\n")

    set_disk_fault(:ok)
    wait(1m)
    expect send("third", hello("hill")) == "OK\n" + notice
  })
}

test "a shutdown waits for a plan that's being saved, and sends its revocations" {
  with_stations(() => {
    expect send("hill", "ANNOUNCE a 105 155 10\n") == "OK\n"
    set_disk_fault(:slow(2s))
    _ = load_plan(narrower_plan)
    send_sigterm()
    expect receive("hill") == notice + "BYE shutdown\n"
  })
}

// This runs many times, with a crash, a power failure, a full disk or a failed sync at each write.
test "whatever fails, a plan and its revocations are kept together, and the station hears the truth" {
  with_stations(() => {
    expect send("hill", "ANNOUNCE a 105 155 10\nANNOUNCE b 115 165 10\n") == "OK\nOK\n"
    reply = simulate(() => load_plan(narrower_plan))
    wait(1m)
    heard = write_bytes("hill", "", 1s)
    was_told = heard.bytes().starts_with(notice)

    is_in_force = send("ann again", hello("ann") + "SHOW\n").contains("BLOCK north 110 200")
    standing = send("hill again", hello("hill") + "LIST\n")
    if is_in_force {
      expect standing == "OK\n{notice}OK 1\nCARRIER b 115 165 10\n"
      expect was_told or heard.is_closed()
      expect reply != "ERR try-later"
    } else {
      expect standing == "OK\nOK 2\nCARRIER a 105 155 10\nCARRIER b 115 165 10\n"
      expect not was_told and reply != "OK 1"
    }
  })
}

test "a withdrawal that a full disk refuses changes nothing, and disconnects nobody" {
  with_stations(() => {
    expect send("hill", "ANNOUNCE a 105 155 10\n") == "OK\n"
    since = checkpoint()
    set_disk_fault(:full)
    expect write_bytes("ann", "WITHDRAW north/hill\n", 30s).bytes() == "ERR try-later\n"
    expect send("hill", "LIST\n") == "OK 1\nCARRIER a 105 155 10\n"
    expect since.was_logged(`error: failed engineer="ann" station="north/hill"`)

    set_disk_fault(:ok)
    wait(1m)
    expect send("ann", "WITHDRAW north/hill\n") == "OK 1\n"
    expect receive("hill") == withdrawn
  })
}

test "if it's unknown whether a withdrawal was saved, just that station has to sign in again" {
  with_stations(() => {
    expect send("hill", "ANNOUNCE a 105 155 10\n") == "OK\n"
    expect sign_in("south", "south-hill") == ""
    set_disk_fault(:error)
    expect write_bytes("ann", "WITHDRAW north/hill\n", 2m).bytes() == "BYE unavailable\n"
    expect_last_reply("hill", "", "BYE unavailable\n")

    set_disk_fault(:ok)
    wait(1m)
    for name in ["quay", "farm", "south"] { expect send(name, "LIST\n") == "OK 0\n" }
  })
}

test "whatever fails, a withdrawal happens whole or not at all, and the station hears the truth" {
  with_stations(() => {
    expect send("hill", "ANNOUNCE a 105 155 10\nANNOUNCE b 115 165 10\n") == "OK\nOK\n"
    expect send("quay", "ANNOUNCE a 125 175 10\n") == "OK\n"
    reply = simulate(() => send("ann", "WITHDRAW north/hill\n"))
    wait(1m)
    heard = write_bytes("hill", "", 1s)
    notices = withdrawn + "REVOKED b 115 165 10 withdrawn\n"

    standing = send("hill again", hello("hill") + "LIST\n")
    if standing == "OK\n{notices}OK 0\n" {
      expect heard.bytes().starts_with(notices) or heard.is_closed()
      expect reply != "ERR try-later\n"
    } else {
      expect standing == "OK\nOK 2\nCARRIER a 105 155 10\nCARRIER b 115 165 10\n"
      expect not heard.bytes().contains("REVOKED") and not reply.starts_with("OK")
    }

    expect send("quay again", hello("quay") + "LIST\n") == "OK\nOK 1\nCARRIER a 125 175 10\n"
  })
}

test "a restore that a full disk refuses changes nothing, and disconnects nobody" {
  with_withdrawn_hill(() => {
    since = checkpoint()
    set_disk_fault(:full)
    expect write_bytes("ann", "RESTORE north/hill\n", 30s).bytes() == "ERR try-later\n"
    expect send("hill", "LIST\n") == "OK 0\n"
    expect since.was_logged(`error: failed engineer="ann" station="north/hill" request=RESTORE`)

    set_disk_fault(:ok)
    wait(1m)
    expect send("ann", "RESTORE north/hill\n") == "OK 2\n"
    expect receive("hill") == both_restored
  })
}

test "if it's unknown whether a restore was saved, just that station has to sign in again" {
  with_withdrawn_hill(() => {
    expect sign_in("south", "south-hill") == ""
    set_disk_fault(:error)
    expect write_bytes("ann", "RESTORE north/hill\n", 2m).bytes() == "BYE unavailable\n"
    expect_last_reply("hill", "", "BYE unavailable\n")

    set_disk_fault(:ok)
    wait(1m)
    for name in ["quay", "south"] { expect send(name, "LIST\n") == "OK 0\n" }
  })
}

test "whatever fails, a restore happens whole or not at all, and the station hears the truth" {
  with_withdrawn_hill(() => {
    expect propose(narrower_plan) == "OK 0"
    reply = simulate(() => send("ann", "RESTORE north/hill\n"))
    wait(1m)
    heard = write_bytes("hill", "", 1s)

    standing = send("hill again", hello("hill") + "LIST\n")
    if standing == "OK\n{warning}{both_listed}" {
      expect heard.bytes().starts_with(both_restored + warning) or heard.is_closed()
      expect reply != "ERR try-later\n"
    } else {
      expect standing == "OK\n{both_withdrawn}OK 0\n"
      expect not heard.bytes().contains("RESTORED") and not reply.starts_with("OK")
    }
  })
}

// Each of these changes the proposal, if that's `narrower_plan`.
const proposal_changes: List<Str> = ["PROPOSE", "CANCEL", "ENACT 1"]

test "a change to the proposal that a full disk refuses changes nothing, and disconnects nobody" {
  request = each(proposal_changes)
  with_carriers(() => {
    expect propose(narrower_plan) == "OK 1"
    read_proposal("bob")
    expect send("bob", "PLAN 50\n") == "OK\n"
    since = checkpoint()
    set_disk_fault(:full)
    expect write_bytes("bob", "{request}\n", 30s).bytes() == "ERR try-later\n"
    expect send("ann", "SHOW PROPOSED\nIMPACT\n") == "OK 3\n{narrower_plan}\nOK 1\nAREA north 1 2\n"
    expect send("hill", "DROP b\n") == warning + "ERR try-later\n"
    expect since.was_logged(`error: failed engineer="bob"`)
  })
}

test "a PROPOSE that a full disk refuses shows its engineer nothing, and hides nothing from another" {
  with_carriers(() => {
    expect propose(narrower_plan) == "OK 1"
    expect send("bob", "PLAN 50\n") == "OK\n"
    set_disk_fault(:full)
    expect write_bytes("bob", "PROPOSE\n", 30s).bytes() == "ERR try-later\n"

    set_disk_fault(:ok)
    wait(1m)
    expect send("bob", "ENACT 3\n") == "ERR not-seen\n"
    expect send("ann", "ENACT 1\n") == "OK 1\n"
  })
}

test "if it's unknown whether a change to the proposal was saved, every station has to sign in again" {
  request = each(proposal_changes)
  with_carriers(() => {
    expect propose(narrower_plan) == "OK 1"
    read_proposal("bob")
    expect send("bob", "PLAN 50\n") == "OK\n"
    set_disk_fault(:error)
    expect write_bytes("bob", "{request}\n", 2m).bytes() == "BYE unavailable\n"
    expect_last_reply("hill", "", warning + "BYE unavailable\n")
    for name in ["quay", "farm"] { expect_last_reply(name, "", "BYE unavailable\n") }
  })
}

test "whatever fails, a change to the proposal happens whole or not at all, and warnings are true" {
  (request, confirmed, if_done) = each(
    (
      "PROPOSE",
      "OK 3\n",
      "OK\nOK 1\nPLAN 50\nOK 3\nPLAN 50\nBLOCK north 100 200\nBLOCK south 100 200\n",
    ),
    (
      "CANCEL",
      "OK\n",
      "OK\nERR no-proposal\nOK 3\nPLAN 50\nBLOCK north 100 200\nBLOCK south 100 200\n",
    ),
    ("ENACT 1", "OK 1\n", "OK\nERR no-proposal\nOK 3\n{narrower_plan}\n"),
  )
  with_carriers(() => {
    expect propose(narrower_plan) == "OK 1"
    plans = hello("ann") + "SHOW PROPOSED\nSHOW\n"
    if_not_done = send("before", plans)
    read_proposal("bob")
    expect send("bob", "PLAN 50\n") == "OK\n"
    reply = simulate(() => send("bob", "{request}\n"))
    wait(1m)
    heard = write_bytes("hill", "", 1s)

    standing = send("after", plans)
    was_done = standing == if_done
    expect if was_done {
      reply != "ERR try-later\n"
    } else {
      standing == if_not_done and reply != confirmed
    }

    expect heard.is_closed() or warnings_held(heard.bytes().utf8_lossy()) == risks_of_hill()

    notices = sign_in("hill again", "hill")
    expect warnings_held(notices) == risks_of_hill()
    expect notices.contains(notice) == (was_done and request == "ENACT 1")
  })
}

test "whatever fails, a COMMIT outdates the proposal just if its plan is in force" {
  with_carriers(() => {
    expect propose("PLAN 50") == "OK 3"
    _ = simulate(() => load_plan(narrower_plan))
    wait(1m)
    is_in_force = send("after", hello("bob") + "SHOW\n").contains("BLOCK north 110 200")
    read_proposal("after")
    expect send("after", "ENACT 3\n") == if is_in_force { "ERR plan-changed\n" } else { "OK 3\n" }
  })
}

test "whatever fails, a station that retunes into or out of risk holds the true warnings" {
  with_carriers(() => {
    expect propose(narrower_plan) == "OK 1"
    first = receive("hill")
    replies = simulate(() => write_bytes("hill", "RETUNE a 125 175 10\nRETUNE b 105 155 10\n", 1s))
    wait(1m)
    rest = write_bytes("hill", "", 1s)
    heard = first + replies.bytes().utf8_lossy() + rest.bytes().utf8_lossy()
    expect replies.is_closed() or rest.is_closed() or warnings_held(heard) == risks_of_hill()
    expect warnings_held(sign_in("hill again", "hill")) == risks_of_hill()
  })
}

test "whatever fails, a retune happens whole or not at all, and a confirmed one is kept" {
  with_stations(() => {
    expect send("hill", "ANNOUNCE a 105 155 10\n") == "OK\n"
    reply = simulate(() => send("hill", "RETUNE a 110 160 20\n"))
    wait(1m)
    standing = send("hill again", hello("hill") + "LIST\n")
    was_kept = standing == "OK\nOK 1\nCARRIER a 110 160 20\n"
    was_dropped = standing == "OK\nOK 1\nCARRIER a 105 155 10\n"
    expect (was_kept and reply != "ERR try-later\n") or (was_dropped and reply != "OK\n")
  })
}

test "whatever fails, each reply to requests that were sent together is true of its own request" {
  with_stations(() => {
    expect send("hill", "ANNOUNCE a 105 155 10\n") == "OK\n"
    requests = "ANNOUNCE b 115 165 10\nRETUNE b 115 166 10\nDROP a\nANNOUNCE c 125 175 10\n"
    heard = simulate(() => send("hill", requests))
    wait(1m)
    replies = (heard + receive("hill")).lines()
    standing = send("hill again", hello("hill") + "LIST\n")
    expect standing.starts_with("OK\nOK ")

    was_done = [
      standing.contains("CARRIER b 115 165 10"),
      standing.contains("CARRIER b 115 166 10"),
      not standing.contains("CARRIER a"),
      standing.contains("CARRIER c 125 175 10"),
    ]
    expect not was_done[1]
    for at, reply in replies {
      if not reply.starts_with("BYE") { expect (reply == "OK") == was_done[at] }
    }
  })
}

test "a stalled disk doesn't cost a client its time to sign in" {
  with_stations(() => {
    expect send("second", "") == ""
    set_disk_fault(:slow(20s))
    _ = tasks.all(
      () => send("farm", "ANNOUNCE a 105 155 10\n"),
      () => {
        wait(200ms)
        send("second", hello("bob"))
      },
    )
    wait(20s)
    expect receive("second") == "OK\n"
    expect send("second", "PLAN 50\n") == "OK\n"
  })
}

test "waiting for a turn doesn't cost a client its time to sign in" {
  with_stations(() => {
    crowd = List.filled_by(300, i => "client {i}")
    for name in crowd + ["silent", "unfinished"] { _ = write_bytes(name, "", 1ms) }
    set_disk_fault(:slow(20s))
    _ = write_bytes("farm", "ANNOUNCE a 105 155 10\n", 10ms)
    for name in crowd { _ = write_bytes(name, hello("bob"), 1ms) }
    _ = write_bytes("unfinished", "HEL", 1ms)

    wait(21s)
    expect crowd.map(name => receive(name)) == List.filled(300, Text("OK\n"))
    for name in ["silent", "unfinished"] { expect_last_reply(name, "", "BYE no-hello\n") }
  })
}

test "a HELLO that arrives in two pieces is on time, though the second isn't read until later" {
  with_stations(() => {
    crowd = List.filled_by(300, i => "client {i}")
    for name in crowd + ["split"] { _ = write_bytes(name, "", 1ms) }

    // The first piece is read after one slow save, and waits behind the crowd during the next.
    set_disk_fault(:slow(2s))
    _ = write_bytes("farm", "ANNOUNCE a 105 155 10\n", 10ms)
    _ = write_bytes("farm", "DROP a\n", 1ms)
    for name in crowd { _ = write_bytes(name, hello("bob"), 1ms) }
    _ = write_bytes("split", "HELLO ", 1ms)
    set_disk_fault(:slow(20s))
    wait(3s)
    _ = write_bytes("split", "secret-token-of-bob\n", 1ms)

    wait(1m)
    expect receive("split") == "OK\n"
  })
}

// ## Against a model

type Step =
  | ask(Who, Request)
  | reissue(Licence)
  | withdraw(Who)
  | restore(Who)
  | try_draft(Licence)
  | propose(Licence)
  | show_proposed
  | cancel
  | enact(limit: Limit)
  | sign_in(Who)
  | leave(Who)
  | restart(is_clean: Bool)

type Steps = List<Step> where it.size <= 24

// The model, and the connection of each station that's online.
data World { model: Model = Model {}, online: Map<Who, Text> = Map(), sign_ins: Int = 0 }

// Sends a line, and returns the lines that have arrived.
fn ask(connection: Str, line: Str) -> List<Text> {
  send(connection, "{line}\n").lines().map(each => Text(each))
}

fn World.sign_in(edit self, who: Who) {
  @sign_ins += 1
  connection = "{who.user} {@sign_ins}"
  heard = ask(connection, hello(who.user).trim())
  expect heard[..1] + heard[1..].sorted() == ["OK"] + @model.notices_for(who)
  if @online.put(who, connection) is some(replaced) {
    expect_last_reply(replaced, "", "BYE replaced\n")
  }
}

// Each station that's online has been sent just its own of these.
fn World.expect_told(self, notices: [(Who, Text)]) {
  for who, connection in @online {
    expect receive(connection).lines().sorted().join("\n")
      == notices.filter(each => each.0 == who).map(each => each.1).sorted().join("\n")
  }
}

// Sends the requests together, and expects what the model says of them one at a time.
fn World.send_all(edit self, desk: Desk, requests: [PlanRequest]) {
  var replies = List<Text>(), notices = List<(Who, Text)>()
  for request in requests {
    before = copy @model
    (reply, revoked) = @model.answer(desk, request)
    replies.append(reply)
    notices.append(revoked + @model.warnings_since(before))
  }

  expect ask(desk.name, requests.flat_map(request => request.lines()).join("\n")) == replies
  @expect_told(notices)
}

fn World.reconnect(edit self, desk: Desk) {
  close(desk.name)
  expect sign_in(desk.name, desk.user) == ""
  @model.seen_by.swap_remove(desk)
}

fn World.take_step(edit self, step: Step) {
  before = copy @model
  match step {
    :ask(who, request) => {
      if not @online.has(who) { @sign_in(who) }
      reply = @model.ask(who, request)
      expect ask(@online[who], request.line())
        == [reply] + @model.warnings_since(before).map(each => each.1)
    }
    :reissue(licence) => @send_all(:ann, [:commit(licence)])
    :withdraw(who) => {
      notices = @model.withdraw(who)
      expect ask("ann", "WITHDRAW {who.area}/{who.station}") == ["OK {notices.size}"]
      @expect_told(notices)
    }
    :restore(who) => {
      notices = @model.restore(who)
      since = checkpoint()
      expect ask("ann", "RESTORE {who.area}/{who.station}") == ["OK {notices.size}"]
      @expect_told(notices + @model.warnings_since(before))

      left = since.log_lines().filter(line => line.contains("left revoked")).sorted()
      choices = @model.left_lines(who)
      expect left.size == choices.size
      for at, line in left { expect choices[at].has(line) }
    }
    :try_draft(licence) => {
      _ = ask("drafter", hello("bob") + licence.lines().join("\n"))
      expect ask("drafter", impact_requests) == @model.impact_of(licence)
      close("drafter")
    }
    :propose(licence) => @send_all(:ann, [:propose(licence)])
    :show_proposed => @send_all(:ann, [:show_proposed])
    :cancel => @send_all(:ann, [:cancel])
    :enact(limit) => @send_all(:ann, [:enact(limit)])
    :sign_in(who) => @sign_in(who)
    :leave(who) => if @online.swap_remove(who) is some(connection) { close(connection) }
    :restart(is_clean) => {
      if is_clean { send_sigterm() } else { power_loss() }
      start([])
      @online.clear()
      for desk in Desk.all { @reconnect(desk) }
      @send_all(:ann, [:show])
    }
  }
}

// Each station starts with a carrier, so that even a short run has something to revoke.
fn new_world() -> World {
  var world = World {}
  expect sign_in("ann_too", "ann") == ""
  world.take_step(:reissue(world.model.licence))
  for slot, who in Who.all {
    world.take_step(:ask(who, :announce(:a, Tuning { slot, shape: :touching })))
  }

  world
}

test "every station hears what a plain model says, through engineers' changes and restarts" (
  proposal: Licence?,
  steps: Steps,
) {
  with_server(() => {
    var world = new_world()
    if proposal is some(licence) { world.take_step(:propose(licence)) }

    // Each run ends by restoring what it can, since a drawn restore seldom finds anything revoked.
    for step in steps + Who.all.flat_map(who => [Step.sign_in(who), Step.restore(who)].list()) {
      world.take_step(step)
      expect ask("ann", impact_requests) == world.model.impact_of(world.model.proposal)
      for who, connection in world.online {
        expect ask(connection, "LIST") == world.model.listing_for(who)
      }
    }
  })
}

type Batch = List<PlanRequest> where 1 <= it.size <= 4

// What happens just before a batch is sent.
type Upset = new_session | restart(is_clean: Bool)

type Turns = List<(Desk, Batch, Upset?)> where it.size <= 8

test "engineers who share a proposal are answered as the model says, whatever they send together" (
  proposal: Licence,
  turns: Turns,
) {
  with_server(() => {
    var world = new_world()
    world.send_all(:bob, [:propose(proposal)])
    for (desk, batch, upset) in turns {
      match upset {
        none => {}
        some(:new_session) => world.reconnect(desk)
        some(:restart(is_clean)) => world.take_step(:restart(is_clean))
      }

      world.send_all(desk, batch)
    }

    // Each run ends with every session trying to enact what stands.
    for desk in Desk.all { world.send_all(desk, [:enact(4), :show]) }
  })
}
