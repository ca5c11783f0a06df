// The commands and queries that reach the saved register. Commands are logged and run again after a
// restart, so each one holds all that its outcome depends on.
import bytes { Bytes }
import error
import server/state_machine
import ./area { CarrierId, CarrierRefusal, Restoration, Revocations }
import ./carrier { Carrier }
import ./command_rules { Run, updates_warning }
import ./plan { Plan }
import ./proposal { ProposalId, ProposalRefusal }
import ./register { Impact, Register }
import ./units { Name, Station }
import ./warning { Risks, Warning, Warnings, warning_for }

// What a station does to one of its carriers.
pub type Change = announce(Carrier) | retune(Carrier) | drop

pub type Command =
  | declare(station: Station, name: Name, change: Change)
  | reissue(engineer: Text, plan: Plan)
  | withdraw(engineer: Text, station: Station)
  | propose(engineer: Text, plan: Plan)
  | cancel(engineer: Text)
  | restore(engineer: Text, station: Station)
  | enact(engineer: Text, limit: Int, seen: ProposalId?)
  // ENACT as it was logged before it had `seen`. No session sends it. It only runs when an operator
  // sets DATA_NEW_RULES=1 to replay the log of such a release that was killed, and it then enacts
  // whichever proposal stands.
  | old_enact(engineer: Text, limit: Int)

// These are the names that they have in a log.
pub Command is Bytes {
  enact as "enact_seen"
  old_enact as "enact"
}

// Whether it may give any station something to be told.
pub fn Command.concerns_every_station(self) -> Bool {
  claim result
    == (self is :reissue(_, _) | :propose(_, _) | :cancel(_) | :enact(_, _, _) | :old_enact(_, _))

  self is not :declare(_, _, _) | :withdraw(_, _) | :restore(_, _)
}

// `impact` is about one area or all of them, and judges by the engineer's draft if there is one, or
// else by the proposal.
pub type Query =
  | plan
  | proposal
  | impact(area: Name?, draft: Plan?)
  | carriers(Station)
  | notices(Station)  // what a station is told as it signs in

pub type Answer =
  | declared(Warning?)
  | revoked(by_area: Map<Name, Revocations>)
  | proposed(at_risk: Int, warnings: Map<Name, Warnings>, id: ProposalId)
  | canceled(warnings: Map<Name, Warnings>)
  | restored(station: Station, outcome: Restoration, risks: Risks)

pub type Refusal = carrier(CarrierRefusal) | proposal(ProposalRefusal)

pub type QueryResult =
  | plan(Plan)
  | proposal(plan: Plan, id: ProposalId)
  | impact(by_area: Map<Name, Impact>)
  | at_risk(area: Name, risks: Risks)
  | no_proposal
  | carriers(Map<CarrierId, Carrier>)
  | notices(revocations: Revocations, risks: Risks)

pub type Call = state_machine.Call<Command, Query>
pub type Reply = state_machine.Reply<Answer, Refusal, QueryResult>

pub shared port Engine =
  state_machine.Machine<Register, Command, Query, Answer, Refusal, QueryResult>

fn execute(edit state: Register, command: Command) -> Answer fails Refusal {
  claim if succeeds {
    Run { before: old state, after: state, outcome: :answered(result) }.obeys(command)
  }

  claim if fails refusal {
    Run { before: old state, after: state, outcome: :refused(refusal) }.obeys(command)
  }

  // The rest hold whatever the command. The state machine undoes nothing after a refusal.
  claim if fails { state == old state }

  // No proposal's id is used again, and an outdated proposal stays so until a new one is made.
  claim state.last_proposal_id >= old state.last_proposal_id
  claim if (old state).proposal?.is_outdated == true and state.proposal is some(proposal) {
    proposal.is_outdated == (command is not :propose(_, _))
  }

  // A station whose warnings were true holds true ones after the answer.
  claim if succeeds {
    every area: Name {
      every id: CarrierId {
        updates_warning(result, command, area, id, (old state).risk(area, id), state.risk(area, id))
      }
    }
  }

  carry_out(edit state, command) catch refusal {
    match refusal {
      CarrierRefusal(cause) => fail Refusal.carrier(cause)
      ProposalRefusal(cause) => fail Refusal.proposal(cause)
    }
  }
}

fn carry_out(edit state: Register, command: Command) -> Answer {
  match command {
    :declare(station, name, change) => {
      id = CarrierId { station: station.name, name }
      risk_before = state.risk_at(station.area, id)
      match change {
        :announce(carrier) => state.announce(station.area, id, carrier)
        :retune(carrier) => state.retune(station.area, id, carrier)
        :drop => state.drop(station.area, id)
      }

      // A station needn't be told that a carrier which it has dropped is no longer at risk.
      if change is :drop { return :declared(none) }
      :declared(warning_for(risk_before, state.risk_at(station.area, id)))
    }
    :reissue(_, plan) => :revoked(state.reissue(plan))
    :withdraw(_, station) => :revoked(state.withdraw(station))
    :propose(_, plan) => {
      warnings = state.propose(plan)
      :proposed(state.count_at_risk(plan), warnings, state.last_proposal_id)
    }
    :cancel(_) => :canceled(state.cancel())
    :enact(_, limit, seen) => :revoked(state.enact(limit, seen))
    :old_enact(_, limit) => :revoked(state.enact(limit, state.proposal?.id))
    :restore(_, station) => {
      outcome = state.restore(station)
      risks = state.risks_of(station).filter((id, _) => outcome.restored.has(id))
      :restored(station, outcome, risks)
    }
  }
}

fn look_up(state: Register, query: Query) -> QueryResult {
  claim if query is :plan { result is :plan(plan) and identical(plan, state.plan) }

  claim if query is :proposal {
    if state.proposal is some(proposal) {
      result is :proposal(plan, id) and identical(plan, proposal.plan) and id == proposal.id
    } else {
      result is :no_proposal
    }
  }

  claim result is not :proposal(_, _) or query is :proposal

  // An area's risks are those under the draft, or else the proposal.
  claim if query is :impact(some(area), draft) and (draft else state.proposal?.plan) is some(plan) {
    result is :at_risk(listed, risks)
      and listed == area
      and every id: CarrierId { risks.get(id) == state.risk_under(plan, area, id) }
  }

  // A station is given all of its own, and none of another's, even one of the same name.
  claim if query is :carriers(station) {
    result is :carriers(carriers) and every id: CarrierId {
      carriers.get(id)
        == if id.station == station.name { state.accepted(station.area, id) } else { none }
    }
  }

  claim if query is :notices(station) {
    result is :notices(revocations, risks) and every id: CarrierId {
      is_own = id.station == station.name
      revocations.get(id)
          == (if is_own { state.revoked(station.area, id)?.as_sent() } else { none })
        and risks.get(id) == (if is_own { state.risk(station.area, id) } else { none })
    }
  }

  match query {
    :plan => :plan(state.plan)
    :proposal => {
      proposal = state.proposal else return :no_proposal
      :proposal(proposal.plan, proposal.id)
    }
    :impact(area, draft) => {
      plan = draft else (state.proposal else return :no_proposal).plan
      if area is some(name) {
        :at_risk(name, state.at_risk(plan, name))
      } else {
        :impact(state.impact(plan))
      }
    }
    :carriers(station) => :carriers(state.carriers_of(station))
    :notices(station) => :notices(state.revocations_of(station), state.risks_of(station))
  }
}

// When memory is short, only announcements are refused. A new plan, a proposal, a withdrawal or
// a restore has to go through even then.
fn may_grow(command: Command) -> Bool { command is :declare(_, _, :announce(_)) }

// Loads the register from `folder`, and keeps it there for as long as `serve` runs.
pub fn run(folder: Path, serve: concurrent fn() fails error.Error) {
  config = state_machine.Config<Command> { may_grow }
  state_machine.run(Engine, folder, Register.new, config, execute, look_up, serve)
}
