// These tests feed bytes straight to a session, so they choose exactly how its input is split.
import fake_net
import ./plan { Block }
import ./token_file { disk_with_tokens }
import ./units { Khz, Name, Station }

with fake_net, Fs, Disk, FileInfo, FileControl = disk_with_tokens()

const ann = "HELLO secret-token-of-ann\n"
const hill = "HELLO secret-token-of-hill\n"

// The actions of a new session, whose input arrives in these pieces.
fn actions_of(pieces: [[u8]]) -> List<Action> {
  allowed = callers.load("tokens")
  socket = net.listen("127.0.0.1", 0)
  var session = Session(socket.id()), actions = List<Action>()
  for piece in pieces {
    session.receive(piece)
    while session.next_action(allowed) is some(action) { actions.push(action) }
  }

  actions
}

fn last_action(input: Str) -> Action? { actions_of([input.bytes]).last() }

const list_of_hill: Action = :call(:look_up(:carriers(Station { area: "north", name: "hill" })))

test "a line has at most 512 bytes with its ending, however it's split" {
  ending = each("\n", "\r\n")
  piece_size = each(1, 511, 512, 513)
  for (size, expected) in [(512, list_of_hill), (513, Action.end(:bad_request))] {
    line = "LIST".pad_end(size - ending.size) + ending
    expect actions_of([hill.bytes] + line.bytes.chunks(piece_size).list())[1..] == [expected]
  }
}

test "a line that's too long ends the session before its end arrives" {
  expect last_action("x".repeat(513)) == :end(:bad_request)
}

test "a blank line is a mistake" {
  expect last_action(hill + each("\n", "\r\n", " \n") + "LIST\n") == :end(:bad_request)
}

test "each request is for one role, and for nobody who hasn't signed in" {
  (requests, role) = each(
    ("ANNOUNCE a 1 2 3\n", hill),
    ("RETUNE a 1 2 3\n", hill),
    ("DROP a\n", hill),
    ("LIST\n", hill),
    ("PLAN 1\nBLOCK north 1 3\nCOMMIT\n", ann),
    ("SHOW\n", ann),
    ("WITHDRAW north/hill\n", ann),
    ("RESTORE north/hill\n", ann),
    ("IMPACT\nIMPACT north\n", ann),
    ("PLAN 1\nPROPOSE\n", ann),
    ("SHOW PROPOSED\n", ann),
    ("CANCEL\n", ann),
    ("ENACT 0\n", ann),
  )
  expect last_action(role + requests) is some(:call(_))
  for hello in ["", ann, hill].filter(hello => hello != role) {
    for line in requests.lines() { expect last_action("{hello}{line}\n") == :end(:not_allowed) }
  }
}

test "BLOCK, COMMIT and PROPOSE need a draft, and the last two use it up" {
  before = each("", "PLAN 1\nCOMMIT\n", "PLAN 1\nPROPOSE\n")
  expect last_action(ann + before + each("BLOCK north 1 3\n", "COMMIT\n", "PROPOSE\n"))
    == :end(:out_of_order)
}

test "the other requests about a proposal leave a draft open" {
  request = each("IMPACT", "IMPACT north", "SHOW PROPOSED", "CANCEL", "ENACT 0")
  expect last_action("{ann}PLAN 1\n{request}\nCOMMIT\n") == commit(Plan { spacing: 1 })
}

test "a new draft has nothing of the one before" {
  expect last_action(ann + "PLAN 1\nBLOCK north 1 3\nCOMMIT\nPLAN 2\nCOMMIT\n")
    == commit(Plan { spacing: 2 })
}

fn commit(plan: Plan) -> Action { :call(:execute(:reissue("ann", plan))) }

// Sends what SHOW prints for `plan` back, after its count, and expects that to load the same plan.
fn expect_shown_plan_loads(plan: Plan) {
  listing = protocol.plan_listing(plan)
  (count, rest) = listing.cut('\n')
  lines = rest else ""
  expect count == "OK {lines.count("\n")}"
  expect last_action("{ann}{lines}COMMIT\n") == commit(plan)
}

// An area may be named like a number or a request, or differ from another only in case.
const area_names: List<Name> = ["north", "North", "7", "COMMIT", "a-name_of.thirty-two_characters."]

type AreaIndex = Int where 0 <= it < 5

test "a plan is committed as it was sent, and what SHOW prints loads as the same plan" (
  spacing: Khz,
  blocks: List<(AreaIndex, Block)>,
) {
  var plan = Plan { spacing }, lines = "PLAN {spacing}\n"
  for (at, block) in blocks {
    line = "BLOCK {area_names[at]} {block.low} {block.high}\n"
    if block.high <= block.low + spacing {
      expect last_action("{ann}{lines}{line}COMMIT\n") == :end(:block_too_narrow)
      continue
    }

    plan.blocks.get_or_insert(area_names[at], []).push(block)
    lines.add(line)
  }

  expect last_action("{ann}{lines}COMMIT\n") == commit(plan)
  expect_shown_plan_loads(plan)
}

test "a plan may have 10,000 blocks over all its areas, and no more" {
  var plan = Plan { spacing: 1_000_000_000 }
  for i in 0..10_000 {
    plan.blocks.get_or_insert((i / 2).zero_pad(32), [])
      .push(Block { low: 1_999_999_999 - i, high: 3_000_000_000 })
  }

  expect_shown_plan_loads(plan)
  full = ann + "PLAN 1\n" + "BLOCK north 1 3\nBLOCK south 1 3\n".repeat(5000)
  expect last_action(full + "BLOCK east 1 3\nCOMMIT\n") == :end(:too_many_blocks)

  // Any other mistake in that block comes first.
  expect last_action(full + "BLOCK east 1 2\n") == :end(:block_too_narrow)
  expect last_action(full + "BLOCK east 1 1\n") == :end(:bad_request)
}

test "a block has to be wider than its own draft's spacing" {
  before = ann + each("", "PLAN 1\nCOMMIT\n", "PLAN 99\nPROPOSE\n") + "PLAN 50\n"
  expect last_action(before + "BLOCK north 100 151\n") == :reply("OK\n")
  expect last_action(before + "BLOCK north 100 150\n") == :end(:block_too_narrow)
}
