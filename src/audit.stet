// Logs what became of each command, once that's on disk, and why the server ended a session.
import error
import logging
import ./area { Obstacle, Restoration, Revocations }
import ./callers { Caller }
import ./carrier { Carrier }
import ./engine { Answer, Call, Command, Refusal, Reply }
import ./plan { Plan }
import ./protocol
import ./units { Name, Station }

type Fields = List<(LogLine, LogLine)>

// A query is only logged if it fails.
pub fn record(call: Call, reply: Reply) {
  match reply {
    :answered(answer) => if call is :execute(command) { answered(command, answer) }
    :refused(refusal) => if call is :execute(command) { refused(command, refusal) }
    :looked_up(_) => {}
    :failed(cause) => failed(call, cause)
  }
}

fn answered(command: Command, answer: Answer) {
  logging.info(title(command), command_fields(command))
  match answer {
    :revoked(by_area) => for area, revocations in by_area { revoked(area, revocations) }
    :restored(station, outcome, _) => restored(station, outcome)
    :declared(_) | :proposed(_, _, _) | :canceled(_) => {}  // Warnings aren't logged.
  }
}

fn title(command: Command) -> LogLine {
  match command {
    :declare(_, _, :announce(_)) => "announced"
    :declare(_, _, :retune(_)) => "retuned"
    :declare(_, _, :drop) => "dropped"
    :reissue(_, _) => "plan loaded"
    :withdraw(_, _) => "withdrawn"
    :restore(_, _) => "station restored"
    :propose(_, _) => "plan proposed"
    :cancel(_) => "proposal canceled"
    :enact(_, _, _) | :old_enact(_, _) => "proposal enacted"
  }
}

fn revoked(area: Name, revocations: Revocations) {
  for id, revocation in revocations {
    var fields = name_fields(Station { area, name: id.station }, id.name)
    fields.append(tuning_fields(revocation.carrier))
    fields.push(("reason", "{protocol.reason_word(revocation.reason)}"))
    logging.warn("revoked", fields)
  }
}

fn restored(station: Station, outcome: Restoration) {
  for id, carrier in outcome.restored {
    logging.info("restored", name_fields(station, id.name) + tuning_fields(carrier))
  }

  for id, left in outcome.left {
    fields = name_fields(station, id.name) + tuning_fields(left.carrier)
    logging.warn("left revoked", fields + obstacle_fields(station.area, left.obstacle))
  }
}

fn refused(command: Command, refusal: Refusal) {
  var fields = command_fields(command)
  fields.push(("reason", "{protocol.refusal_word(refusal)}"))
  logging.info("refused", fields)
}

fn failed(call: Call, cause: error.Error) {
  var fields: Fields = if call is :execute(command) { command_fields(command) } else { [] }
  fields.push(("cause", "{cause}"))
  logging.error(if cause.had_no_effect() { "failed" } else { "outcome unknown" }, fields)
}

pub fn disconnected(caller: Caller?, reason: Str) {
  var fields: Fields = match caller {
    some(:station(station)) => [("station", "{station}")]
    some(:engineer(name)) => [("engineer", "{name}")]
    none => []
  }

  fields.push(("reason", "{reason}"))
  logging.info("disconnected", fields)
}

fn command_fields(command: Command) -> Fields {
  match command {
    :declare(station, name, :announce(carrier) | :retune(carrier)) =>
      name_fields(station, name) + tuning_fields(carrier)
    :declare(station, name, :drop) => name_fields(station, name)
    :reissue(engineer, plan) => plan_fields(engineer, plan)
    :withdraw(engineer, station) => [("engineer", "{engineer}"), ("station", "{station}")]

    // These name their request, since a refusal's or a failure's line wouldn't otherwise show it.
    :propose(engineer, plan) => plan_fields(engineer, plan) + [("request", "PROPOSE")]
    :cancel(engineer) => [("engineer", "{engineer}"), ("request", "CANCEL")]
    :enact(engineer, limit, _) | :old_enact(engineer, limit) => [
      ("engineer", "{engineer}"),
      ("limit", "{limit}"),
      ("request", "ENACT"),
    ]
    :restore(engineer, station) => [
      ("engineer", "{engineer}"),
      ("station", "{station}"),
      ("request", "RESTORE"),
    ]
  }
}

fn obstacle_fields(area: Name, obstacle: Obstacle) -> Fields {
  var fields: Fields = [("cause", "{protocol.obstacle_word(obstacle)}")]
  if obstacle is :overlap(other) {
    fields.push(("other_station", "{Station { area, name: other.station }}"))
    fields.push(("other_carrier", "{other.name}"))
  }

  fields
}

fn plan_fields(engineer: Str, plan: Plan) -> Fields {
  [("engineer", "{engineer}"), ("spacing", "{plan.spacing}"), ("areas", "{plan.blocks.size}")]
}

fn name_fields(station: Station, name: Name) -> Fields {
  [("station", "{station}"), ("carrier", "{name}")]
}

fn tuning_fields(carrier: Carrier) -> Fields {
  [
    ("uplink", "{carrier.uplink}"),
    ("downlink", "{carrier.downlink}"),
    ("bandwidth", "{carrier.bandwidth}"),
  ]
}
