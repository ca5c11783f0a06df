// Carriers that are at risk, and what a station is told as a carrier's risk changes.
import ./area { Area, CarrierId }
import ./carrier { Carrier }
import ./plan { Breach }
import ./proposal { Proposal }
import ./units { Name }

// An accepted carrier that a proposal or a draft would revoke, and why.
pub data Risk { carrier: Carrier, breach: Breach }

pub type Risks = Map<CarrierId, Risk>

pub type Warning = at_risk(Risk) | cleared

pub type Warnings = Map<CarrierId, Warning>

pub fn risk_of(carrier: Carrier, area: Name, proposal: Proposal?) -> Risk? {
  Risk { carrier, breach: try (try proposal).plan.breach(area, carrier) }
}

// Whether a station that held `before` for a carrier holds `after` once it has read `sent`, and
// isn't sent what it already knows.
pub spec fn brings_up_to_date(sent: Warning?, before: Risk?, after: Risk?) -> Bool {
  match sent {
    none => after == before
    some(:at_risk(risk)) => after == risk and before != risk
    some(:cleared) => after is none and before is not none
  }
}

pub fn warning_for(before: Risk?, after: Risk?) -> Warning? {
  claim brings_up_to_date(result, before, after)

  if before == after { return none }
  if after is some(risk) { :at_risk(risk) } else { :cleared }
}

// The warnings that an area's stations need when the proposal changes. `name` is the area's.
pub fn warnings_in(area: Area, name: Name, before: Proposal?, after: Proposal?) -> Warnings {
  claim every id: CarrierId {
    if area.accepted.get(id) is some(carrier) {
      brings_up_to_date(
        result.get(id),
        risk_of(carrier, name, before),
        risk_of(carrier, name, after),
      )
    } else {
      not result.has(id)
    }
  }

  var warnings: Warnings = Map()
  for id, carrier in area.accepted {
    if warning_for(risk_of(carrier, name, before), risk_of(carrier, name, after)) is some(warning) {
      warnings[id] = warning
    }
  }

  warnings
}
