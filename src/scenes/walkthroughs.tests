// Longer stories. Each takes its numbered steps in order on one server.
import io
import server/scenarios { checkpoint, close, send_sigterm, start, wait }
import ../token_file { hello, tokens }
import ./helpers {
  expect_last_reply, expect_lines, load_plan, propose, read_proposal, receive, restart, return_as,
  send, sign_in, start_with, with_server,
}
import ./samples {
  carrier_a, carrier_b, carrier_c, high_plan, low_plan, north_plan, south_block, west_block,
}

with scenarios

const two_areas = north_plan + south_block
const high_two_areas = high_plan + south_block

// Expects these lines, and no others, to have been sent to the three stations.
fn expect_sent(hill: [Str] = [], quay: [Str] = [], south_hill: [Str] = []) {
  expect_lines(receive("hill"), hill)
  expect_lines(receive("quay"), quay)
  expect_lines(receive("south-hill"), south_hill)
}

fn expect_hill_lists(first: Str, second: Str) {
  expect send("hill", "LIST\n") == "OK 2\nCARRIER {first}\nCARRIER {second}\n"
}

// Restores north/hill, and expects this reply. Each of `left` is a logged line, from its carrier
// on.
fn expect_restore(reply: Str, left: [Str]) {
  since = checkpoint()
  expect send("ann", "RESTORE north/hill\n") == reply
  prefix = `warn: left revoked station="north/hill" `
  expect_lines(since.log_lines().filter_map(line => line.strip_prefix(prefix)).join("\n"), left)
}

// Starts the server again, signs everyone in, and returns the notices that north/hill is sent.
fn start_again() -> Text {
  start([])
  for name in ["ann", "bob", "quay", "south-hill"] { expect return_as(name) == "" }
  return_as("hill")
}

test "withdrawals free a station's spectrum, whether it's online, offline or retired" {
  with_server(() => {
    expect load_plan("PLAN 45000\nBLOCK north 880000 935000\nBLOCK south 880000 935000") == "OK 0"
    for name in ["hill", "quay", "south-hill"] { expect send(name, hello(name)) == "OK\n" }

    // 1. It revokes one station's carriers, and frees their spectrum.
    expect send("hill", "ANNOUNCE a 882500 927500 5000\nANNOUNCE b 888000 933000 200\n")
      == "OK\nOK\n"
    expect send("south-hill", "ANNOUNCE a 882500 927500 5000\n") == "OK\n"
    expect send("quay", "ANNOUNCE q 889000 934000 200\n") == "OK\n"
    expect send("quay", "ANNOUNCE r 882500 927500 5000\n") == "ERR overlap\n"
    expect send("ann", "WITHDRAW north/hill\n") == "OK 2\n"
    expect_lines(receive("hill"), [
      "REVOKED a 882500 927500 5000 withdrawn",
      "REVOKED b 888000 933000 200 withdrawn",
    ])
    expect send("hill", "LIST\n") == "OK 0\n"
    expect send("south-hill", "LIST\n") == "OK 1\nCARRIER a 882500 927500 5000\n"
    expect send("quay", "LIST\n") == "OK 1\nCARRIER q 889000 934000 200\n"
    expect send("quay", "ANNOUNCE r 882500 927500 5000\n") == "OK\n"

    // 2. It can be repeated, and is no ban.
    expect send("ann", "WITHDRAW north/hill\nWITHDRAW west/nobody\n") == "OK 0\nOK 0\n"
    for name in ["hill", "quay", "south-hill"] { expect receive(name) == "" }
    expect send("hill", "ANNOUNCE b 888000 933000 200\nDROP b\nANNOUNCE b 888000 933000 200\n")
      == "ERR revoked\nOK\nOK\n"

    // 3. An offline station is told after a restart, and an earlier reason stands.
    expect send("hill", "ANNOUNCE c 886000 931000 200\n") == "OK\n"
    close("hill")
    expect load_plan("PLAN 45000\nBLOCK north 880000 932000\nBLOCK south 880000 935000") == "OK 2"
    expect send("ann", "WITHDRAW north/hill\n") == "OK 1\n"
    scenarios.kill()
    start([])
    hills_notices: List<Str> = [
      "REVOKED a 882500 927500 5000 withdrawn",
      "REVOKED b 888000 933000 200 outside-blocks",
      "REVOKED c 886000 931000 200 withdrawn",
    ]
    expect_lines(sign_in("hill 2", "hill"), hills_notices)

    // 4. The station needn't be in the token file.
    send_sigterm()
    scenarios.write_file("tokens", tokens.replace("north/quay 1 secret-token-of-quay\n", ""))
    start([])
    expect_last_reply("quay 3", hello("quay"), "BYE bad-token\n")
    expect_lines(sign_in("hill 3", "hill"), hills_notices)
    for name in ["ann", "south-hill"] { expect sign_in("{name} 3", name) == "" }
    expect send("hill 3", "ANNOUNCE d 882500 927500 5000\n") == "ERR overlap\n"
    expect send("ann 3", "WITHDRAW north/quay\n") == "OK 1\n"
    expect send("hill 3", "ANNOUNCE d 882500 927500 5000\n") == "OK\n"

    // 5. It doesn't wait for an open draft, or change it.
    expect send("ann 3", "PLAN 45000\nBLOCK north 880000 935000\nWITHDRAW south/hill\nCOMMIT\n")
      == "OK\nOK\nOK 1\nOK 0\n"
    expect receive("south-hill 3") == "REVOKED a 882500 927500 5000 withdrawn\n"
    expect send("ann 3", "SHOW\n") == "OK 2\nPLAN 45000\nBLOCK north 880000 935000\n"

    // 6. It needs an engineer, and a station's whole name.
    expect_last_reply("south-hill 3", "WITHDRAW north/hill\n", "BYE not-allowed\n")
    for rest in ["hill", "north/", "north hill", "north/hill/d"] {
      expect_last_reply("ann {rest}", hello("ann") + "WITHDRAW {rest}\n", "OK\nBYE bad-request\n")
    }

    expect send("hill 3", "LIST\n") == "OK 1\nCARRIER d 882500 927500 5000\n"
  })
}

test "a plan is tried, proposed, canceled, replaced and enacted, as stations move" {
  with_server(() => {
    expect load_plan(two_areas) == "OK 0"
    for name in ["hill", "quay", "south-hill"] { expect sign_in(name, name) == "" }
    expect send("hill", "ANNOUNCE b 885000 930000 200\nANNOUNCE a 880100 925100 200\n")
      == "OK\nOK\n"
    expect send("quay", "ANNOUNCE q 881000 926000 200\n") == "OK\n"
    expect send("south-hill", "ANNOUNCE a 880100 925100 200\n") == "OK\n"

    // 1. A draft is tried, and no station hears of it.
    expect send("ann", "PLAN 45000\nBLOCK North 880000 935000\nBLOCK south 880000 935000\n")
      == "OK\nOK\nOK\n"
    expect send("ann", "IMPACT\n") == "OK 1\nAREA north 3 3\n"
    expect send("ann", "IMPACT north\n")
      == "OK 3\n"
        + "RISK north/hill a 880100 925100 200 unlicensed-area\n"
        + "RISK north/hill b 885000 930000 200 unlicensed-area\n"
        + "RISK north/quay q 881000 926000 200 unlicensed-area\n"
    expect send("ann", "IMPACT south\nIMPACT west\n") == "OK 0\nOK 0\n"
    expect send("ann", "SHOW PROPOSED\nENACT 5\nCANCEL\n") == "ERR no-proposal\n".repeat(3)
    expect send("bob", "IMPACT\n") == "ERR no-proposal\n"
    expect send("ann", "BLOCK north 880000 935000\nIMPACT\n") == "OK\nOK 0\n"
    expect return_as("ann") == ""
    expect_sent()

    // 2. A proposal warns, and changes nothing else.
    warning_of_q = "WARNING q 881000 926000 200 outside-blocks"
    expect propose(high_two_areas) == "OK 2"
    expect_sent(hill: ["WARNING a 880100 925100 200 outside-blocks"], quay: [warning_of_q])
    expect send("hill", "LIST\n")
      == "OK 2\nCARRIER a 880100 925100 200\nCARRIER b 885000 930000 200\n"
    expect send("quay", "LIST\n") == "OK 1\nCARRIER q 881000 926000 200\n"
    expect send("south-hill", "LIST\n") == "OK 1\nCARRIER a 880100 925100 200\n"
    expect send("ann", "SHOW\nSHOW PROPOSED\n") == "OK 3\n{two_areas}\nOK 3\n{high_two_areas}\n"
    expect send("bob", "IMPACT\n") == "OK 1\nAREA north 2 3\n"
    expect propose(high_two_areas) == "OK 2"
    expect_sent()

    // 3. A station's own requests warn and clear it.
    announce_c = "ANNOUNCE c 880500 925500 200\n"
    warning_of_c = "WARNING c 880500 925500 200 outside-blocks\n"
    expect send("hill", "RETUNE a 881000 926000 200\n") == "ERR overlap\n"
    expect send("hill", "RETUNE a 882000 927000 200\n")
      == "OK\nWARNING a 882000 927000 200 outside-blocks\n"
    expect send("hill", "RETUNE a 882100 927100 200\n") == "OK\nCLEARED a\n"
    expect send("hill", announce_c) == "OK\n" + warning_of_c
    expect send("hill", announce_c + "DROP c\n") == "OK\nOK\n"
    expect_sent()

    // 4. The proposal outlasts a kill, and can be canceled.
    scenarios.kill()
    start([])
    for name in ["ann", "bob", "hill", "south-hill"] { expect return_as(name) == "" }
    expect return_as("quay") == "{warning_of_q}\n"
    read_proposal("ann")
    expect send("ann", "ENACT 0\n") == "ERR over-limit\n"
    expect send("bob", "CANCEL\n") == "OK\n"
    expect_sent(quay: ["CLEARED q"])
    expect send("ann", "SHOW PROPOSED\n") == "ERR no-proposal\n"

    // 5. One proposal replaces another, while a station is offline.
    close("south-hill")
    expect propose(high_two_areas.replace("45000", "40000")) == "OK 4"
    expect_lines(receive("hill"), [
      "WARNING a 882100 927100 200 wrong-spacing",
      "WARNING b 885000 930000 200 wrong-spacing",
    ])
    expect receive("quay") == "WARNING q 881000 926000 200 wrong-spacing\n"
    expect send("ann", "IMPACT\n") == "OK 2\nAREA north 3 3\nAREA south 1 1\n"
    expect send("bob", "{high_two_areas}\nPROPOSE\n") == "OK\nOK\nOK\nOK 1\n"
    expect sign_in("south-hill", "south-hill") == ""
    expect_sent(hill: ["CLEARED a", "CLEARED b"], quay: [warning_of_q])

    // 6. COMMIT and WITHDRAW leave the proposal standing, and ENACT counts what's then at risk.
    expect load_plan("PLAN 45000\nBLOCK north 880000 935000") == "OK 1"
    expect_sent(south_hill: ["REVOKED a 880100 925100 200 unlicensed-area"])
    expect send("ann", "SHOW PROPOSED\n") == "OK 3\n{high_two_areas}\n"
    expect send("hill", announce_c) == "OK\n" + warning_of_c
    expect send("ann", "ENACT 2\n") == "ERR plan-changed\n"
    expect propose(high_two_areas) == "OK 2"
    expect send("ann", "ENACT 1\nWITHDRAW north/quay\n") == "ERR over-limit\nOK 1\n"
    expect_sent(quay: ["REVOKED q 881000 926000 200 withdrawn"])
    expect send("ann", "ENACT 1\n") == "OK 1\n"
    expect_sent(hill: ["REVOKED c 880500 925500 200 outside-blocks"])
    a_and_b = "CARRIER a 882100 927100 200\nCARRIER b 885000 930000 200\n"
    expect send("hill", "LIST\n") == "OK 2\n" + a_and_b
    expect send("ann", "SHOW\nENACT 1\n") == "OK 3\n{high_two_areas}\nERR no-proposal\n"

    // 7. A proposal licenses nothing until it's enacted, and ENACT leaves a draft alone.
    expect propose("PLAN 45000\nBLOCK north 882000 940000") == "OK 0"
    expect send("hill", "ANNOUNCE e 892000 937000 200\n") == "ERR outside-blocks\n"
    read_proposal("bob")
    expect send("bob", "PLAN 1\nENACT 0\n") == "OK\nOK 0\n"
    expect send("hill", "ANNOUNCE e 892000 937000 200\n") == "OK\n"
    expect send("bob", "IMPACT\n") == "OK 1\nAREA north 3 3\n"
    expect_sent()

    // 8. The requests need an engineer, and their own words.
    for line in ["PROPOSE", "SHOW PROPOSED", "IMPACT", "IMPACT north", "CANCEL", "ENACT 0"] {
      _ = return_as("quay")
      expect_last_reply("quay", "{line}\n", "BYE not-allowed\n")
    }

    expect_last_reply("no draft", hello("ann") + "PROPOSE\n", "OK\nBYE out-of-order\n")
    for line in ["ENACT", "ENACT -1", "IMPACT north/hill", "CANCEL now", "SHOW proposed"] {
      expect_last_reply("ann {line}", hello("ann") + "{line}\n", "OK\nBYE bad-request\n")
    }

    expect send("hill", "LIST\n") == "OK 3\n{a_and_b}CARRIER e 892000 937000 200\n"
  })
}

test "restores undo withdrawals and a mistyped plan, one station at a time" {
  with_server(() => {
    expect load_plan(two_areas) == "OK 0"
    for name in ["hill", "quay", "south-hill"] { expect sign_in(name, name) == "" }
    announce_a = "ANNOUNCE a 880100 925100 200\n"
    expect send("hill", announce_a + "ANNOUNCE b 885000 930000 200\n") == "OK\nOK\n"
    expect send("quay", "ANNOUNCE q 881000 926000 200\n") == "OK\n"
    expect send("south-hill", announce_a) == "OK\n"

    // 1. A station that's offline never hears of the slip.
    close("hill")
    expect send("ann", "WITHDRAW north/hill\nRESTORE north/hill\nRESTORE north/hill\n")
      == "OK 2\nOK 2\nOK 0\n"
    expect sign_in("hill", "hill") == ""
    expect send("hill", "LIST\n")
      == "OK 2\nCARRIER a 880100 925100 200\nCARRIER b 885000 930000 200\n"
    expect_sent()

    // 2. One that's online is told, and what it has dropped is gone.
    expect send("ann", "WITHDRAW north/hill\n") == "OK 2\n"
    expect_sent(hill: [
      "REVOKED a 880100 925100 200 withdrawn",
      "REVOKED b 885000 930000 200 withdrawn",
    ])
    expect send("hill", "DROP a\n") == "OK\n"
    expect send("ann", "RESTORE north/hill\n") == "OK 1\n"
    expect_sent(hill: ["RESTORED b 885000 930000 200"])
    expect send("hill", "LIST\n") == "OK 1\nCARRIER b 885000 930000 200\n"
    expect send("hill", "RETUNE b 886000 931000 200\n" + announce_a) == "OK\nOK\n"

    // 3. A mistyped plan is undone for just the named station.
    revoked_a = "REVOKED a 880100 925100 200 unlicensed-area"
    expect load_plan(two_areas.replace("north", "North").replace("south", "South")) == "OK 4"
    expect_sent(
      hill: [revoked_a, "REVOKED b 886000 931000 200 unlicensed-area"],
      quay: ["REVOKED q 881000 926000 200 unlicensed-area"],
      south_hill: [revoked_a],
    )
    expect load_plan(two_areas) == "OK 0"
    for name in ["hill", "quay", "south-hill"] { expect send(name, "LIST\n") == "OK 0\n" }
    expect send("ann", "RESTORE north/hill\n") == "OK 2\n"
    expect_sent(hill: ["RESTORED a 880100 925100 200", "RESTORED b 886000 931000 200"])
    for name in ["quay", "south-hill"] { expect send(name, "LIST\n") == "OK 0\n" }

    // 4. It doesn't wait for an open draft, or change it, and a later DROP drops as usual.
    expect send("ann", "{two_areas}\nRESTORE north/quay\n") == "OK\nOK\nOK\nOK 1\n"
    expect_sent(quay: ["RESTORED q 881000 926000 200"])
    expect send("ann", "COMMIT\n") == "OK 0\n"
    expect send("quay", "DROP q\nLIST\n") == "OK\nOK 0\n"
    expect send("ann", "RESTORE north/quay\nRESTORE west/nobody\n") == "OK 0\nOK 0\n"
    expect_sent()

    // 5. A restore outlasts a kill, and so does what's still to be restored.
    scenarios.kill()
    start([])
    for name in ["ann", "hill", "quay"] { expect return_as(name) == "" }
    expect return_as("south-hill") == "{revoked_a}\n"
    a_and_b = "OK 2\nCARRIER a 880100 925100 200\nCARRIER b 886000 931000 200\n"
    expect send("hill", "LIST\n") == a_and_b
    expect send("ann", "RESTORE south/hill\n") == "OK 1\n"
    expect_sent(south_hill: ["RESTORED a 880100 925100 200"])
    expect send("south-hill", "LIST\n") == "OK 1\nCARRIER a 880100 925100 200\n"

    // 6. It needs an engineer, and a station's whole name.
    expect return_as("hill") == ""
    expect_last_reply("hill", "RESTORE north/hill\n", "BYE not-allowed\n")
    for line in ["RESTORE", "RESTORE north", "RESTORE north/", "RESTORE north/hill a"] {
      expect_last_reply("ann {line}", hello("ann") + "{line}\n", "OK\nBYE bad-request\n")
    }

    expect return_as("hill") == ""
    expect send("hill", "LIST\n") == a_and_b
  })
}

test "narrow blocks and stale proposals are refused, and the latest revocation is undone first" {
  with_server(() => {
    expect load_plan(north_plan) == "OK 0"
    for name in ["hill", "quay", "south-hill"] { expect sign_in(name, name) == "" }
    expect send("hill", "ANNOUNCE {carrier_a}\nANNOUNCE {carrier_b}\n") == "OK\nOK\n"

    // 1. A block has to be wider than the spacing.
    bands = "PLAN 45000\nBLOCK north 880000 890000\nBLOCK north 925000 935000\nCOMMIT\n"
    expect_last_reply("ann", bands, "OK\nBYE block-too-narrow\n")
    expect return_as("ann") == ""
    expect send("ann", "PLAN 45000\nBLOCK south 880000 925001\n") == "OK\nOK\n"
    expect_last_reply("ann", "BLOCK south 880000 925000\n", "BYE block-too-narrow\n")
    expect return_as("ann") == ""
    expect_last_reply("ann", "PLAN 45000\nBLOCK south 5 5\n", "OK\nBYE bad-request\n")
    expect return_as("ann") == ""
    expect send("ann", "SHOW\n") == "OK 2\n{north_plan}\n"
    expect_hill_lists(carrier_a, carrier_b)

    // 2. The most recently revoked come back, even after a restart.
    a_revoked = "REVOKED {carrier_a} outside-blocks"
    b_withdrawn = "REVOKED {carrier_b} withdrawn"
    c_withdrawn = "REVOKED {carrier_c} withdrawn"
    expect load_plan(high_plan) == "OK 1"
    expect_sent(hill: [a_revoked])
    expect load_plan(north_plan) == "OK 0"
    expect send("hill", "ANNOUNCE {carrier_c}\n") == "OK\n"
    expect send("ann", "WITHDRAW north/hill\n") == "OK 2\n"
    expect_sent(hill: [b_withdrawn, c_withdrawn])
    send_sigterm()
    expect_lines(start_again(), [a_revoked, b_withdrawn, c_withdrawn])
    expect_restore("OK 2\n", [
      `carrier="a" uplink=880100 downlink=925100 bandwidth=200 cause="overlap"`
        + ` other_station="north/hill" other_carrier="c"`,
    ])
    expect_sent(hill: ["RESTORED {carrier_b}", "RESTORED {carrier_c}"])
    expect_hill_lists(carrier_b, carrier_c)

    // 3. The log says what was left, which keeps its old reason.
    expect send("hill", "DROP a\n") == "OK\n"
    expect send("ann", "WITHDRAW north/hill\n") == "OK 2\n"
    expect_sent(hill: [b_withdrawn, c_withdrawn])
    expect send("quay", "ANNOUNCE q 885000 930000 200\n") == "OK\n"
    expect load_plan(high_plan) == "OK 0"
    expect_restore("OK 0\n", [
      `carrier="b" uplink=885000 downlink=930000 bandwidth=200 cause="overlap"`
        + ` other_station="north/quay" other_carrier="q"`,
      `carrier="c" uplink=880150 downlink=925150 bandwidth=200 cause="outside-blocks"`,
    ])
    expect_sent()
    expect_lines(return_as("hill"), [b_withdrawn, c_withdrawn])
    expect send("quay", "DROP q\n") == "OK\n"
    expect load_plan(north_plan) == "OK 0"
    expect_restore("OK 2\n", [])
    expect_sent(hill: ["RESTORED {carrier_b}", "RESTORED {carrier_c}"])

    // 4. A session enacts only the proposal that it made or was shown.
    b_warning = "WARNING {carrier_b} outside-blocks"
    expect propose(high_plan) == "OK 1"
    expect_sent(hill: ["WARNING {carrier_c} outside-blocks"])
    expect send("bob", "{low_plan}\nPROPOSE\n") == "OK\nOK\nOK 1\n"
    expect_sent(hill: ["CLEARED c", b_warning])
    expect send("ann", "ENACT 1\n") == "ERR not-seen\n"
    expect send("ann", "IMPACT\n") == "OK 1\nAREA north 1 2\n"
    expect send("ann", "ENACT 0\n") == "ERR not-seen\n"
    expect send("ann", "SHOW PROPOSED\n") == "OK 2\n{low_plan}\n"
    expect send("ann", "ENACT 0\n") == "ERR over-limit\n"
    expect send("bob", "{low_plan}\nPROPOSE\n") == "OK\nOK\nOK 1\n"
    expect return_as("bob") == ""
    for name in ["ann", "bob"] { expect send(name, "ENACT 1\n") == "ERR not-seen\n" }
    expect_hill_lists(carrier_b, carrier_c)

    // 5. A later COMMIT stands, even after a kill.
    expect send("bob", "{north_plan}{west_block}\nCOMMIT\n") == "OK\nOK\nOK\nOK 0\n"
    expect send("ann", "ENACT 1\n") == "ERR plan-changed\n"
    expect_sent()
    scenarios.kill()
    expect start_again() == "{b_warning}\n"
    expect send("ann", "SHOW PROPOSED\n") == "OK 2\n{low_plan}\n"
    expect send("ann", "ENACT 1\nSHOW\n") == "ERR plan-changed\nOK 3\n{north_plan}{west_block}\n"

    // 6. Requests that are sent together are judged one at a time.
    expect send("bob", "{low_plan}{west_block}\nPROPOSE\n") == "OK\nOK\nOK\nOK 1\n"
    expect send("ann", "ENACT 1\nSHOW PROPOSED\nENACT 1\nENACT 1\n")
      == "ERR not-seen\nOK 3\n{low_plan}{west_block}\nOK 1\nERR no-proposal\n"
    expect_sent(hill: ["REVOKED {carrier_b} outside-blocks"])
    expect send("hill", "LIST\n") == "OK 1\nCARRIER {carrier_c}\n"
    expect send("ann", "{north_plan}\nPROPOSE\nENACT 0\n") == "OK\nOK\nOK 0\nOK 0\n"
    expect_sent()
  })
}

test "odd plans are kept as sent, and a changed token file or data folder counts from a start" {
  with_server(() => {
    for name in ["hill", "quay"] { expect sign_in(name, name) == "" }

    // 1. A block has to be 2 kHz wider than the spacing to hold a carrier.
    expect load_plan("PLAN 45000\nBLOCK north 880000 925001") == "OK 0"
    expect send("hill", "ANNOUNCE n 880001 925001 1\n") == "ERR outside-blocks\n"
    expect load_plan("PLAN 45000\nBLOCK north 880000 925002") == "OK 0"
    expect send("hill", "ANNOUNCE n 880001 925001 3\nANNOUNCE n 880001 925001 2\nDROP n\n")
      == "ERR outside-blocks\nOK\nOK\n"

    // 2. With no spacing, a carrier's halves are the same.
    expect load_plan("PLAN 0\nBLOCK north 100 120") == "OK 0"
    expect send("hill", "ANNOUNCE t 105 105 10\n") == "OK\n"
    expect send("quay", "ANNOUNCE t 114 114 10\nANNOUNCE t 115 115 10\n") == "ERR overlap\nOK\n"
    for name in ["hill", "quay"] { expect send(name, "DROP t\n") == "OK\n" }

    // 3. Blocks are shown by area, in the order sent and with any repeats.
    north = "\nBLOCK north 880000 935000"
    upper_south = "\nBLOCK south 890000 960000"
    expect load_plan("PLAN 45000{upper_south}{north}{south_block}{north}") == "OK 0"
    shown = "OK 5\nPLAN 45000{upper_south}{south_block}{north}{north}\n"
    expect send("ann", "SHOW\n") == shown
    restart(is_clean: true)
    for name in ["ann", "bob", "hill", "quay"] { expect return_as(name) == "" }
    expect send("ann", "SHOW\n") == shown

    // 4. Even a COMMIT of the same plan outdates a proposal, but a withdrawal or a restore doesn't.
    announce_a = "ANNOUNCE {carrier_a}\n"
    expect send("hill", announce_a) == "OK\n"
    expect propose(north_plan) == "OK 0"
    expect load_plan(north_plan) == "OK 0"
    expect send("ann", "ENACT 0\nCANCEL\nENACT 0\n") == "ERR plan-changed\nOK\nERR no-proposal\n"
    expect send("bob", "{north_plan}\nPROPOSE\n") == "OK\nOK\nOK 0\n"
    expect send("ann", "ENACT 0\nWITHDRAW north/hill\nRESTORE north/hill\n")
      == "ERR not-seen\nOK 1\nOK 1\n"
    expect receive("hill") == "REVOKED {carrier_a} withdrawn\nRESTORED {carrier_a}\n"
    expect send("bob", "ENACT 0\n") == "OK 0\n"
    expect [receive("hill"), receive("quay")] == ["", ""]

    // 5. A token that's taken out works until the next start.
    scenarios.write_file(
      "tokens",
      """
        ann 2 secret-token-of-ann
        south/hill 1 secret-token-of-hill
        north/quay 1 secret-token-of-quay
        """,
    )
    wait(1s)
    expect send("bob again", hello("bob") + "SHOW\n") == "OK\nOK 2\n{north_plan}\n"
    restart(is_clean: true)
    expect_last_reply("bob once more", hello("bob"), "BYE bad-token\n")

    // 6. A station that has moved leaves its carriers behind, and doesn't hear of their withdrawal.
    for name in ["ann", "hill", "quay"] { expect return_as(name) == "" }
    expect send("hill", "LIST\n") == "OK 0\n"
    expect send("quay", announce_a) == "ERR overlap\n"
    expect send("ann", "WITHDRAW north/hill\n") == "OK 1\n"
    expect receive("hill") == ""
    expect send("quay", announce_a) == "OK\n"

    // 7. With DATA_THERE=1, a mistyped folder doesn't start an empty register.
    send_sigterm()
    since = checkpoint()
    start_with(["DATA_THERE=1", "--data", "mistyped"])
    expect since.exit_codes() == [2]
    expect not since.output().contains("listening")
    expect io.list_names("mistyped") fails io.Error { reason: :missing, .. }
    expect not io.list_names("data").is_empty()
    start_with(["DATA_THERE=1", "--data", "data"])
    expect return_as("quay") == ""
    expect send("quay", "LIST\n") == "OK 1\nCARRIER {carrier_a}\n"
  })
}
