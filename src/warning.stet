// What a station is told as a carrier's risk changes. A carrier's risk is the revocation that the
// proposal would make of it, if any.
import ./area { Area, CarrierId, Revocation }
import ./carrier { Carrier }
import ./plan { Plan }
import ./units { Name }

pub type Warning = at_risk(Revocation) | cleared

pub type Warnings = Map<CarrierId, Warning>

pub fn risk_of(carrier: Carrier, area: Name, proposal: Plan?) -> Revocation? {
  Revocation { carrier, reason: try (try proposal).breach(area, carrier) }
}

// Whether a station that held `before` for a carrier holds `after` once it has read `sent`, and
// isn't sent what it already knows.
pub spec fn brings_up_to_date(sent: Warning?, before: Revocation?, after: Revocation?) -> Bool {
  match sent {
    none => after == before
    some(:at_risk(risk)) => after == risk and before != risk
    some(:cleared) => after is none and before is not none
  }
}

pub fn warning_for(before: Revocation?, after: Revocation?) -> Warning? {
  claim brings_up_to_date(result, before, after)

  if before == after { return none }
  if after is some(risk) { :at_risk(risk) } else { :cleared }
}

// The warnings that an area's stations need when the proposal changes. `name` is the area's.
pub fn warnings_in(area: Area, name: Name, before: Plan?, after: Plan?) -> Warnings {
  claim every id: CarrierId {
    if area.accepted.get(id) is some(carrier) {
      brings_up_to_date(
        result.get(id),
        risk_of(carrier, name, before),
        risk_of(carrier, name, after),
      )
    } else {
      not result.has(id)
    }
  }

  var warnings: Warnings = Map()
  for id, carrier in area.accepted {
    if warning_for(risk_of(carrier, name, before), risk_of(carrier, name, after)) is some(warning) {
      warnings[id] = warning
    }
  }

  warnings
}
