// What earlier releases saved still opens.
import codec
import server/scenarios { checkpoint }
import ../main
import ../token_file { hello, tokens }
import ./helpers { expect_lines, receive, restart, restart_either_way, send, sign_in, start_with }
import ./samples {
  both_listed, both_restored, carrier_a, carrier_c, high_plan, north_plan, revocation, warning,
}

with scenarios

// A data folder has two files, which are here in hex. The unused one is the same for every release.
const unused_file =
  "0a2d2d2d2d2d2d2d2d2d2d2d2d2d2d2d2d2d2d2d2d2d2d2d2d2d2d2d2d2d2d2d2d2d2d2d2d2d2d2d2d2d2d2d"
    + "2d2d2d2d2d2d2d2d2d2d2d2d2d2d2d2d2d2d2d0a"

// Runs a scene on a folder with these two files. The scene starts the server.
fn with_data_files(first_hex: Str, second_hex: Str, scenario: fn()) {
  first = codec.from_hex(first_hex) else panic("it's hex")
  second = codec.from_hex(second_hex) else panic("it's hex")
  scenarios.run(
    main.main,
    autostart: false,
    files: [("tokens", tokens), ("data/state_machine.0", first), ("data/state_machine.1", second)],
    () => scenario(),
  )
}

// ## After a clean stop

// The other file, from the last release without WITHDRAW.
const saved_before_withdraw =
  "0a0a0a0a0a0a0a0a0a0a0a0a0a0a0a0a0a0a0a0a0a0a0a0a0a0a0a0a0a0a0a0a0a0a0a0a0a0a0a0a0a0a0a0a"
    + "0a0a33373333363237373333202332203330300a0a3330313736393137373820302053824406d97064456e6f"
    + "72746882802a12b26482df30c48241634468696c6c830106a53842eefb4a18a5187382df30c4824161447175"
    + "6179830106a53842eefb4a18af187d6482df30c48241614468696c6c823b8bd3cbc0800d830106a53842eefb"
    + "4a1891186982df30c48241624468696c6c823b8bd3cbc0b556830106a53842eefb4a189b186945736f757468"
    + "82802a12b2606282df30c48241614468696c6c823b8bd3cbc0f2ae830106a53842eefb4a189b1869822d61ce"
    + "b7183262456e6f727468a102d0252084186e18c80a0a323138343231333439362031200a"

// From the last release without PROPOSE.
const saved_before_propose =
  "0a0a0a0a0a0a0a0a0a0a0a0a0a0a0a0a0a0a0a0a0a0a0a0a0a0a0a0a0a0a0a0a0a0a0a0a0a0a0a0a0a0a0a0a"
    + "0a0a33363337303637313434202332203139340a0a393535333436353220302053824406d97062456e6f7274"
    + "6882802a12b26282df30c48241614468696c6c830106a53842eefb4a189b18696282df30c482416144717561"
    + "79823b8bd3cbc09661830106a53842eefb4a18af187d822d61ceb7183262456e6f727468a102d02520841864"
    + "18c80a0a323138343231333439362031200a"

// From the last release without RESTORE.
const saved_before_restore =
  "0a0a0a0a0a0a0a0a0a0a0a0a0a0a0a0a0a0a0a0a0a0a0a0a0a0a0a0a0a0a0a0a0a0a0a0a0a0a0a0a0a0a0a0a"
    + "0a0a34303830393936353930202332203236320a0a333339343631363130203020538344069436d97062456e"
    + "6f72746882802a12b2606682df30c48241614468696c6c823b8bd3cbc0b556830106a53842eefb4a189b1869"
    + "82df30c48241624468696c6c823b8bd3cbc09661830106a53842eefb4a18a5187382df30c482416144717561"
    + "79823b8bd3cbc09661830106a53842eefb4a18af187d822d61ceb7183262456e6f727468a102d0252084186e"
    + "18c8822d61ceb7183262456e6f727468a102d0252084186418c80a0a323138343231333439362031200a"

// From the last release without block-too-narrow, which didn't record the order of revocations
// either. north/hill's a was withdrawn, and then its c, which overlaps a.
const saved_before_too_narrow =
  "0a0a0a0a0a0a0a0a0a0a0a0a0a0a0a0a0a0a0a0a0a0a0a0a0a0a0a0a0a0a0a0a0a0a0a0a0a0a0a0a0a0a0a0a"
    + "0a0a0a363730333937343435202332203236350a0a393732373131313032203020538344069436d97062456e"
    + "6f72746882802a12b2606482df30c48241614468696c6c823b8bd3cbc09661830106a53842ee18c81aac1d0e"
    + "1ae46d0d82df30c48241634468696c6c823b8bd3cbc09661830106a53842ee18c81ade1d0e1a166e0d822d61"
    + "ceb719c8af62456e6f727468a102d02520841a806d0d1a58440e822d61ceb719c8af64456e6f727468a102d0"
    + "2520841a806d0d1a58440e45736f757468a102d025208419e80319d0070a0a32313834323133343936203120"
    + "0a"

// That release again, after a proposal with a narrow block, and then a COMMIT.
const saved_before_too_narrow_after_commit =
  "0a0a0a0a0a0a0a0a0a0a0a0a0a0a0a0a0a0a0a0a0a0a0a0a0a0a0a0a0a0a0a0a0a0a0a0a0a0a0a0a0a0a0a0a"
    + "0a0a33373333363639373632202332203136360a0a32333134333630373433203020538344069436d9706082"
    + "2d61ceb7183264456e6f727468a102d0252084186418c845736f757468a102d02520840102822d61ceb71832"
    + "62456e6f727468a102d02520841864192c010a0a323138343231333439362031200a"

// From the last release that kept the proposal in loose fields of the register. north/hill's a and
// then its c were withdrawn, `high_plan` was proposed, and `north_plan` was committed again.
const saved_before_proposal_record =
  "0a0a0a0a0a0a0a0a0a0a0a0a0a0a0a0a0a0a0a0a0a0a0a0a0a0a0a0a0a0a0a0a0a0a0a0a0a0a0a0a0a0a0a0a"
    + "0a0a0a0a3232333230313039202332203236330a0a3234383439303534323720302053854406ba259436d970"
    + "00d962456e6f72746883802a12b2f4e8606482df30c48241614468696c6c83b4163b8bd3cb01c09661830106"
    + "a53842ee18c81aac1d0e1ae46d0d82df30c48241634468696c6c83b4163b8bd3cb02c09661830106a53842ee"
    + "18c81ade1d0e1a166e0d0201822d61ceb719c8af62456e6f727468a102d02520841a50750d1a58440e822d61"
    + "ceb719c8af62456e6f727468a102d02520841a806d0d1a58440e010a0a323138343231333439362031200a"

fn with_old_data(saved: Str, scenario: fn()) {
  with_data_files(unused_file, saved, () => {
    start_with([])
    scenario()
  })
}

const old_notices = "REVOKED a 105 145 10 wrong-spacing\nREVOKED b 105 155 10 outside-blocks\n"

test "what an earlier release saved opens with its plan, carriers and revocations" {
  with_old_data(saved_before_withdraw, () => {
    expect send("ann", hello("ann") + "SHOW\n") == "OK\nOK 2\nPLAN 50\nBLOCK north 110 200\n"
    expect send("hill", hello("hill") + "LIST\n") == "OK\n{old_notices}OK 1\nCARRIER c 115 165 10\n"
    expect send("quay", hello("quay") + "LIST\n") == "OK\nOK 1\nCARRIER a 125 175 10\n"
    expect send("south", hello("south-hill") + "LIST\n")
      == "OK\nREVOKED a 105 155 10 unlicensed-area\nOK 0\n"
  })
}

test "a carrier that an earlier release saved can be withdrawn, beside its older revocations" {
  with_old_data(saved_before_withdraw, () => {
    expect send("ann", hello("ann") + "WITHDRAW north/hill\n") == "OK\nOK 1\n"
    restart_either_way()
    expect sign_in("hill", "hill") == old_notices + "REVOKED c 115 165 10 withdrawn\n"
  })
}

test "what the release before PROPOSE saved opens with its plan, carriers and withdrawals" {
  with_old_data(saved_before_propose, () => {
    expect send("ann", hello("ann") + "SHOW\n") == "OK\nOK 2\nPLAN 50\nBLOCK north 100 200\n"
    expect send("ann", "SHOW PROPOSED\n") == "ERR no-proposal\n"
    expect send("hill", hello("hill") + "LIST\n") == "OK\nOK 1\nCARRIER a 105 155 10\n"
    expect sign_in("quay", "quay") == "REVOKED a 125 175 10 withdrawn\n"
  })
}

test "what the release before RESTORE revoked can be brought back, under the proposal that it saved" {
  with_old_data(saved_before_restore, () => {
    expect sign_in("hill", "hill") == revocation + "REVOKED b 115 165 10 withdrawn\n"
    expect send("ann", hello("ann") + "RESTORE north/hill\n") == "OK\nOK 2\n"
    expect receive("hill") == both_restored + warning

    restart_either_way()
    expect send("hill again", hello("hill") + "LIST\n") == "OK\n{warning}{both_listed}"
    expect sign_in("quay", "quay") == "REVOKED a 125 175 10 withdrawn\n"
  })
}

test "what the release before block-too-narrow saved opens whole, narrow blocks included" {
  with_old_data(saved_before_too_narrow, () => {
    expect send("ann", hello("ann") + "SHOW\n") == "OK\nOK 3\n{north_plan}\nBLOCK south 1000 2000\n"
    expect_lines(sign_in("hill", "hill"), [
      "REVOKED {carrier_a} withdrawn",
      "REVOKED {carrier_c} withdrawn",
    ])
    expect send("ann", "RESTORE north/hill\n") == "OK 1\n"
    expect receive("hill") == "RESTORED {carrier_a}\n"
    expect send("ann", "SHOW PROPOSED\n") == "OK 2\n{north_plan}\n"
    expect send("ann", "ENACT 0\n") == "OK 0\n"
  })
}

test "an earlier release's proposal counts as newer than its plan, and keeps its narrow blocks" {
  proposal = "OK 3\nPLAN 50\nBLOCK north 100 200\nBLOCK south 1 2\n"
  with_old_data(saved_before_too_narrow_after_commit, () => {
    expect send("ann", hello("ann") + "SHOW\nENACT 0\nSHOW PROPOSED\nENACT 0\nSHOW\n")
      == "OK\nOK 2\nPLAN 50\nBLOCK north 100 300\nERR not-seen\n{proposal}OK 0\n{proposal}"
  })
}

test "an earlier release's revocations count as made by one request, before any new one" {
  has_new_one = each(false, true)
  with_old_data(saved_before_too_narrow, () => {
    expect sign_in("ann", "ann") == ""
    if has_new_one {
      _ = send("hill", hello("hill") + "ANNOUNCE d 880120 925120 200\n")
      expect send("ann", "WITHDRAW north/hill\n") == "OK 1\n"
    }

    restart_either_way()
    expect send("ann again", hello("ann") + "RESTORE north/hill\n") == "OK\nOK 1\n"
    _ = sign_in("hill again", "hill")
    expect send("hill again", "LIST\n")
      == "OK 1\nCARRIER {if has_new_one { "d 880120 925120" } else { "a 880100 925100" }} 200\n"
  })
}

test "an earlier release's order of revocations is kept, and its outdated proposal stays so" {
  with_old_data(saved_before_proposal_record, () => {
    if each(false, true) { restart(is_clean: true) }
    expect_lines(sign_in("hill", "hill"), [
      "REVOKED {carrier_a} withdrawn",
      "REVOKED {carrier_c} withdrawn",
    ])
    expect send("ann", hello("ann") + "RESTORE north/hill\n") == "OK\nOK 1\n"
    expect receive("hill") == "RESTORED {carrier_c}\nWARNING {carrier_c} outside-blocks\n"
    expect send("ann", "SHOW PROPOSED\nENACT 1\n") == "OK 2\n{high_plan}\nERR plan-changed\n"
  })
}

// ## After a kill

// These logs have the same requests, less the zeros that followed them. `north_plan` was committed,
// north/hill announced a, a proposal was made and canceled, and `high_plan` was proposed and
// enacted. The first is from the last release whose ENACT didn't say which proposal it had seen.
const logged_before_too_narrow =
  "0a323138343231333439362031200a0a3335383936323838363220313520538344069436d97060e0822d61ce"
    + "b700600a0a3239353132353533353920343820546275696c64a2a946e8251b69c50a0a323936303937303831"
    + "392034382043c2a38443616e6e822d61ceb719c8af62456e6f727468a102d02520841a806d0d1a58440e0a0a"
    + "32383136313034313938203133312043c3231f82df304bba4468696c6c456e6f7274684161c16363830106a5"
    + "3842ee18c81aac1d0e1ae46d0d0a0a3436303837353433203139302043c2250143616e6e822d61ceb701600a"
    + "0a31303932343535353232203232302043c1759a43616e6e0a0a353531333733303734203234352043c22501"
    + "43616e6e822d61ceb719c8af62456e6f727468a102d02520841a50750d1a58440e0a0a323333393734333531"
    + "39203239382043c233da43616e6e010a"

const logged_before_proposal_record =
  "0a323138343231333439362031200a0a333134313231313738372031352053854406ba259436d97000d96000"
    + "e0822d61ceb70060000a0a3332373631313038333120353420546275696c64eff3b193c09d6b5b0a0a333936"
    + "353233373634392035342043c2a38443616e6e822d61ceb719c8af62456e6f727468a102d02520841a806d0d"
    + "1a58440e0a0a33383232313233333831203133372043c3231f82df304bba4468696c6c456e6f7274684161c1"
    + "6363830106a53842ee18c81aac1d0e1ae46d0d0a0a33333339323839313536203139362043c2250143616e6e"
    + "822d61ceb701600a0a313330353038363532203232382043c1759a43616e6e0a0a3533353235353631392032"
    + "35322043c2250143616e6e822d61ceb719c8af62456e6f727468a102d02520841a50750d1a58440e0a0a3138"
    + "3630333737363537203330352043c3d14843616e6e01030a"

test "a killed release's log is refused until DATA_NEW_RULES=1, and its ENACT then still stands" {
  with_data_files(
    each(logged_before_too_narrow, logged_before_proposal_record),
    unused_file,
    () => {
      since = checkpoint()
      start_with([])
      expect since.exit_codes() == [2]

      start_with(["DATA_NEW_RULES=1"])
      expect send("ann", hello("ann") + "SHOW\nSHOW PROPOSED\n")
        == "OK\nOK 2\n{high_plan}\nERR no-proposal\n"
      expect sign_in("hill", "hill") == "REVOKED {carrier_a} outside-blocks\n"
    },
  )
}
