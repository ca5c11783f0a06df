// Reads requests from lines, and writes what's sent back. README.md describes the protocol.
import ./plan { Block, Plan }
import ./units { Khz, Name }

pub const max_line_size = 512

pub type Request = hello(token: Text) | engineer(EngineerRequest)

pub type EngineerRequest =
  | begin_plan(spacing: Khz)
  | add_block(area: Name, block: Block)
  | commit_plan
  | show_plan

// Why the server ends a session.
pub table Ending  | word: Str {
  bad_request     | "bad-request"
  bad_token       | "bad-token"
  not_allowed     | "not-allowed"
  out_of_order    | "out-of-order"
  too_many_blocks | "too-many-blocks"
  no_hello        | "no-hello"
  unavailable     | "unavailable"
  shutdown        | "shutdown"
}

pub fn parse(line: [u8]) -> Request? {
  match (try line.utf8()).words().list() {
    ["HELLO", token] => :hello(token)
    ["PLAN", spacing] => :engineer(:begin_plan(try parse_khz(spacing)))
    ["BLOCK", area, low, high] =>
      :engineer(:add_block(try Name.of(area), try parse_block(low, high)))
    ["COMMIT"] => :engineer(:commit_plan)
    ["SHOW"] => :engineer(:show_plan)
    else => none
  }
}

fn parse_khz(word: Str) -> Khz? { Khz.of(try word.parse_digits(10)) }

fn parse_block(low_word: Str, high_word: Str) -> Block? {
  low = try parse_khz(low_word)
  high = try parse_khz(high_word)
  if low < high { Block { low, high } } else { none }
}

pub const ok = "OK\n"
pub const not_saved = "ERR not-saved\n"

pub fn goodbye(ending: Ending) -> Text { "BYE {ending.word}\n" }

// The lines are those that an engineer would send to load the plan again, apart from COMMIT.
pub fn plan_listing(plan: Plan) -> Text {
  var lines: List<Text> = ["PLAN {plan.spacing}\n"]
  for area, blocks in plan.blocks {
    for block in blocks { lines.push("BLOCK {area} {block.low} {block.high}\n") }
  }

  listing(lines)
}

fn listing(lines: [Text]) -> Text { "OK {lines.size}\n" + lines.join("") }
