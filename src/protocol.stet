// Reads requests from lines, and writes what's sent back. README.md describes the protocol.
import ./area { CarrierId, Obstacle, Revocation }
import ./carrier { Bandwidth, Carrier }
import ./engine { Answer, Change, QueryResult, Refusal }
import ./plan { Block, Plan, Reason }
import ./register { Impact }
import ./units { Khz, Name, Station, parse_station }
import ./warning { Risk, Risks, Warning }

pub const max_line_size = 512

pub type Request = hello(token: Text) | station(StationRequest) | engineer(EngineerRequest)

pub type StationRequest = declare(name: Name, change: Change) | list

pub type EngineerRequest =
  | begin_plan(spacing: Khz)
  | add_block(area: Name, block: Block)
  | commit_plan
  | show_plan
  | withdraw(Station)
  | restore(Station)
  | impact(area: Name?)
  | propose
  | show_proposal
  | cancel
  | enact(limit: Int)

// Why the server ends a session.
pub table Ending   | word: Str {
  bad_request      | "bad-request"
  bad_token        | "bad-token"
  not_allowed      | "not-allowed"
  out_of_order     | "out-of-order"
  block_too_narrow | "block-too-narrow"
  too_many_blocks  | "too-many-blocks"
  no_hello         | "no-hello"
  replaced         | "replaced"
  unavailable      | "unavailable"
  shutdown         | "shutdown"
}

pub fn parse(line: [u8]) -> Request? {
  match (try line.utf8()).words().list() {
    ["HELLO", token] => :hello(token)
    ["ANNOUNCE", name, uplink, downlink, bandwidth] =>
      parse_declaration(name, :announce(try parse_carrier(uplink, downlink, bandwidth)))
    ["RETUNE", name, uplink, downlink, bandwidth] =>
      parse_declaration(name, :retune(try parse_carrier(uplink, downlink, bandwidth)))
    ["DROP", name] => parse_declaration(name, :drop)
    ["LIST"] => :station(:list)
    ["PLAN", spacing] => :engineer(:begin_plan(try parse_number(spacing)))
    ["BLOCK", area, low, high] =>
      :engineer(:add_block(try Name.of(area), try parse_block(low, high)))
    ["COMMIT"] => :engineer(:commit_plan)
    ["SHOW"] => :engineer(:show_plan)
    ["WITHDRAW", station] => :engineer(:withdraw(try parse_station(station)))
    ["RESTORE", station] => :engineer(:restore(try parse_station(station)))
    ["IMPACT"] => :engineer(:impact(none))
    ["IMPACT", area] => :engineer(:impact(some(try Name.of(area))))
    ["PROPOSE"] => :engineer(:propose)
    ["SHOW", "PROPOSED"] => :engineer(:show_proposal)
    ["CANCEL"] => :engineer(:cancel)
    ["ENACT", limit] => :engineer(:enact(try parse_number(limit)))
    else => none
  }
}

fn parse_declaration(name: Str, change: Change) -> Request? {
  :station(:declare(try Name.of(name), change))
}

fn parse_carrier(uplink: Str, downlink: Str, bandwidth: Str) -> Carrier? {
  Carrier {
    uplink: try parse_number(uplink),
    downlink: try parse_number(downlink),
    bandwidth: try Bandwidth.of(try parse_number(bandwidth)),
  }
}

// Every number in a request has the range of a frequency, even a count.
fn parse_number(word: Str) -> Khz? { Khz.of(try word.parse_digits(10)) }

fn parse_block(low_word: Str, high_word: Str) -> Block? {
  low = try parse_number(low_word)
  high = try parse_number(high_word)
  if low < high { Block { low, high } } else { none }
}

pub const ok = "OK\n"
pub const try_later = "ERR try-later\n"

pub table reason_word(reason: Reason) -> Str {
  :unlicensed_area => "unlicensed-area"
  :wrong_spacing   => "wrong-spacing"
  :outside_blocks  => "outside-blocks"
  :withdrawn       => "withdrawn"
}

pub fn obstacle_word(obstacle: Obstacle) -> Str {
  match obstacle {
    :breach(breach) => reason_word(breach)
    :overlap(_) => "overlap"
    :area_full => "area-full"
  }
}

pub fn refusal_word(refusal: Refusal) -> Str {
  match refusal {
    :carrier(:blocked(obstacle)) => obstacle_word(obstacle)
    :carrier(:name_in_use) => "name-in-use"
    :carrier(:revoked) => "revoked"
    :carrier(:unknown_carrier) => "unknown-carrier"
    :carrier(:station_full) => "station-full"
    :proposal(:no_proposal) => "no-proposal"
    :proposal(:plan_changed) => "plan-changed"
    :proposal(:not_seen) => "not-seen"
    :proposal(:over_limit) => "over-limit"
  }
}

pub fn refused(refusal: Refusal) -> Text { "ERR {refusal_word(refusal)}\n" }

// The reply to a command that was carried out.
pub fn answered(answer: Answer) -> Text {
  match answer {
    :declared(_) | :canceled(_) => ok
    :revoked(by_area) => counted(by_area.map((_, revocations) => revocations.size).sum())
    :proposed(at_risk, _, _) => counted(at_risk)
    :restored(_, outcome, _) => counted(outcome.restored.size)
  }
}

// The reply to a query.
pub fn looked_up(found: QueryResult) -> Text {
  match found {
    :plan(plan) | :proposal(plan, _) => plan_listing(plan)
    :impact(by_area) => impact_listing(by_area)
    :at_risk(area, risks) => risk_listing(area, risks)
    :no_proposal => refused(:proposal(:no_proposal))
    :carriers(carriers) => carrier_listing(carriers)
    :notices(_, _) => ok  // This answers HELLO, and the notices follow it.
  }
}

fn counted(count: Int) -> Text { "OK {count}\n" }

pub fn revoked_line(name: Name, revocation: Revocation) -> Text {
  "REVOKED {describe_with_reason(name, revocation.carrier, revocation.reason)}\n"
}

pub fn restored_line(name: Name, carrier: Carrier) -> Text {
  "RESTORED {describe(name, carrier)}\n"
}

pub fn at_risk_line(name: Name, risk: Risk) -> Text {
  "WARNING {describe_with_reason(name, risk.carrier, risk.breach)}\n"
}

pub fn warning_line(name: Name, warning: Warning) -> Text {
  match warning {
    :at_risk(risk) => at_risk_line(name, risk)
    :cleared => "CLEARED {name}\n"
  }
}

pub fn goodbye(ending: Ending) -> Text { "BYE {ending.word}\n" }

// The lines are those that an engineer would send to load the plan again, apart from COMMIT.
pub fn plan_listing(plan: Plan) -> Text {
  var lines: List<Text> = ["PLAN {plan.spacing}\n"]
  for area, blocks in plan.blocks {
    for block in blocks { lines.push("BLOCK {area} {block.low} {block.high}\n") }
  }

  listing(lines)
}

fn carrier_listing(carriers: Map<CarrierId, Carrier>) -> Text {
  listing(carriers.map((id, carrier) => "CARRIER {describe(id.name, carrier)}\n").sorted())
}

// Sorting the lines sorts by their names, since a space comes before any character of a name.
fn impact_listing(by_area: Map<Name, Impact>) -> Text {
  listing(
    by_area.map((area, impact) => "AREA {area} {impact.at_risk} {impact.accepted}\n").sorted()
  )
}

fn risk_listing(area: Name, risks: Risks) -> Text {
  listing(risks.map((id, risk) => listed_risk(area, id, risk)).sorted())
}

fn listed_risk(area: Name, id: CarrierId, risk: Risk) -> Text {
  "RISK {area}/{id.station} {describe_with_reason(id.name, risk.carrier, risk.breach)}\n"
}

fn describe_with_reason(name: Name, carrier: Carrier, reason: Reason) -> Text {
  "{describe(name, carrier)} {reason_word(reason)}"
}

fn describe(name: Name, carrier: Carrier) -> Text {
  "{name} {carrier.uplink} {carrier.downlink} {carrier.bandwidth}"
}

fn listing(lines: [Text]) -> Text { "OK {lines.size}\n" + lines.join("") }
