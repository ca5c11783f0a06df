// The commands and queries that reach the saved register. Commands are logged and run again after a
// restart, so each one holds all that its outcome depends on.
import bytes { Bytes }
import error
import server/state_machine
import ./area { CarrierId, CarrierRefusal, Restoration, Revocation, Revocations }
import ./carrier { Carrier }
import ./plan { Plan }
import ./proposal { Proposal, ProposalId, ProposalRefusal }
import ./register { Impact, Register, count_reported, reported, warned }
import ./units { Name, Station }
import ./warning { Risk, Risks, Warning, Warnings, brings_up_to_date, warning_for }

// What a station does to one of its carriers.
pub type Change = announce(Carrier) | retune(Carrier) | drop

pub type Command =
  | declare(station: Station, name: Name, change: Change)
  | reissue(engineer: Text, plan: Plan)
  | withdraw(engineer: Text, station: Station)
  | propose(engineer: Text, plan: Plan)
  | cancel(engineer: Text)
  | restore(engineer: Text, station: Station)
  | enact(engineer: Text, limit: Int, seen: ProposalId?)
  // ENACT as it was logged before it had `seen`. No session sends it. It only runs when an operator
  // sets DATA_NEW_RULES=1 to replay the log of such a release that was killed, and it then enacts
  // whichever proposal stands.
  | old_enact(engineer: Text, limit: Int)

// These are the names that they have in a log.
pub Command is Bytes {
  enact as "enact_seen"
  old_enact as "enact"
}

// Whether it may give any station something to be told.
pub fn Command.concerns_every_station(self) -> Bool {
  claim result
    == (self is :reissue(_, _) | :propose(_, _) | :cancel(_) | :enact(_, _, _) | :old_enact(_, _))

  self is not :declare(_, _, _) | :withdraw(_, _) | :restore(_, _)
}

// `impact` is about one area or all of them, and judges by the engineer's draft if there is one, or
// else by the proposal.
pub type Query =
  | plan
  | proposal
  | impact(area: Name?, draft: Plan?)
  | carriers(Station)
  | notices(Station)  // what a station is told as it signs in

pub type Answer =
  | declared(Warning?)
  | revoked(by_area: Map<Name, Revocations>)
  | proposed(at_risk: Int, warnings: Map<Name, Warnings>, id: ProposalId)
  | canceled(warnings: Map<Name, Warnings>)
  | restored(station: Station, outcome: Restoration, risks: Risks)

pub type Refusal = carrier(CarrierRefusal) | proposal(ProposalRefusal)

pub type QueryResult =
  | plan(Plan)
  | proposal(plan: Plan, id: ProposalId)
  | impact(by_area: Map<Name, Impact>)
  | at_risk(area: Name, risks: Risks)
  | no_proposal
  | carriers(Map<CarrierId, Carrier>)
  | notices(revocations: Revocations, risks: Risks)

pub type Call = state_machine.Call<Command, Query>
pub type Reply = state_machine.Reply<Answer, Refusal, QueryResult>

pub shared port Engine =
  state_machine.Machine<Register, Command, Query, Answer, Refusal, QueryResult>

// Whether `answer` tells a station just what it needs to go from holding the warning `before` for
// a carrier to holding `after`. It forgets the warning for a carrier that's dropped or revoked.
spec fn Answer.updates(
  self,
  command: Command,
  area: Name,
  id: CarrierId,
  before: Risk?,
  after: Risk?,
) -> Bool {
  match self {
    :declared(warning) => if command is :declare(station, name, change)
        and station.area == area
        and id == CarrierId { station: station.name, name } {
      if change is :drop {
        warning is none and after is none
      } else {
        brings_up_to_date(warning, before, after)
      }
    } else {
      after == before
    }
    :revoked(revoked) => if reported(revoked, area, id) is none {
      after == before
    } else {
      after is none
    }
    :proposed(_, warnings, _) | :canceled(warnings) =>
      brings_up_to_date(warned(warnings, area, id), before, after)
    :restored(station, _, risks) => if station.area == area and risks.get(id) is some(risk) {
      brings_up_to_date(:at_risk(risk), before, after)
    } else {
      after == before
    }
  }
}

fn execute(edit state: Register, command: Command) -> Answer fails Refusal {
  // A new plan is never refused, and its answer lists just what it revoked.
  claim if command is :reissue(_, plan) {
    succeeds and result is :revoked(revoked) and state.is_reissued(old state, plan, revoked)
  }

  // Nor is a withdrawal, which revokes just the named station's accepted carriers.
  claim if command is :withdraw(_, station) {
    succeeds and result is :revoked(revoked) and state.is_withdrawn(old state, station, revoked)
  }

  // Both leave the proposal standing, but a new plan outdates it.
  claim if command is :reissue(_, _) { state.has_outdated_proposal_of(old state) }
  claim if command is :withdraw(_, _) { state.has_proposal_of(old state) }

  // Whatever the command, an outdated proposal stays so until a new one is made.
  claim if (old state).proposal?.is_outdated == true and state.proposal is some(proposal) {
    proposal.is_outdated == (command is not :propose(_, _))
  }

  // A restore is never refused. It brings back all that fit of the named station's revoked
  // carriers, the most recently revoked first, says why it left the rest, and changes nothing else.
  claim if command is :restore(_, station) {
    succeeds
      and result is :restored(named, outcome, _)
      and named == station
      and state.is_restored(old state, station, outcome.restored)
      and state.has_nothing_to_restore(station)
      and state.has_left_fairly(old state, station, outcome)
  }

  // Proposing and cancelling change nothing but the proposal.
  claim if command is :propose(_, plan) {
    succeeds and state.only_proposes(old state, Proposal { plan, id: state.last_proposal_id })
  }

  claim if command is :cancel(_) {
    state.only_proposes(old state, none)
      and if old state.proposal is none { fails :proposal(:no_proposal) } else { succeeds }
  }

  // Each proposal gets an id that no earlier one had, and its engineer is given that.
  claim state.last_proposal_id >= old state.last_proposal_id
  claim if command is :propose(_, _) and succeeds {
    result is :proposed(_, _, id)
      and id == state.last_proposal_id
      and id > old state.last_proposal_id
  }

  // Enacting loads the proposal as a new plan, and is refused only for a true reason.
  claim if command is :enact(_, limit, seen) {
    if old state.proposal is some(Proposal { plan, id, is_outdated }) {
      if is_outdated {
        fails :proposal(:plan_changed)
      } else if seen != id {
        fails :proposal(:not_seen)
      } else if (old state).count_at_risk(plan) > limit {
        fails :proposal(:over_limit)
      } else {
        succeeds
          and result is :revoked(revoked)
          and state.is_reissued(old state, plan, revoked)
          and state.proposal is none
      }
    } else {
      fails :proposal(:no_proposal)
    }
  }

  // It revokes no more than its limit, and just the carriers that were at risk.
  claim if command is :enact(_, limit, _) and succeeds and result is :revoked(revoked) {
    count_reported(revoked) <= limit and every area: Name {
      every id: CarrierId {
        reported(revoked, area, id) == (old state).risk(area, id)
          .map(risk => Revocation { carrier: risk.carrier, reason: risk.breach })
      }
    }
  }

  // Whatever the command, a station whose warnings were true holds true ones after its answer.
  claim if succeeds {
    every area: Name {
      every id: CarrierId {
        result.updates(command, area, id, (old state).risk(area, id), state.risk(area, id))
      }
    }
  }

  // A declaration is about the station's own carrier in its own area, and changes nothing else.
  claim if command is :declare(Station { area, name: station }, name, change) {
    id = CarrierId { station, name }
    state.differs_only_at(old state, area, id)
      and (fails or result is :declared(_))
      and match change {
        :announce(carrier) => succeeds == (old state).can_announce(area, id, carrier)
        :retune(carrier) => succeeds == (old state).can_retune(area, id, carrier)
        :drop => succeeds == (old state).knows(area, id) and not state.knows(area, id)
      }
  }

  claim if command
      is :declare(Station { area, name: station }, name, :announce(carrier) | :retune(carrier)) {
    id = CarrierId { station, name }
    if fails refusal {
      refusal is :carrier(cause) and (old state).justifies(cause, area, id, carrier)
    } else {
      state.accepted(area, id) == carrier
    }
  }

  // The state machine undoes nothing after a refusal.
  claim if fails { state == old state }

  carry_out(edit state, command) catch refusal {
    match refusal {
      CarrierRefusal(cause) => fail Refusal.carrier(cause)
      ProposalRefusal(cause) => fail Refusal.proposal(cause)
    }
  }
}

fn carry_out(edit state: Register, command: Command) -> Answer {
  match command {
    :declare(station, name, change) => {
      id = CarrierId { station: station.name, name }
      risk_before = state.risk_at(station.area, id)
      match change {
        :announce(carrier) => state.announce(station.area, id, carrier)
        :retune(carrier) => state.retune(station.area, id, carrier)
        :drop => state.drop(station.area, id)
      }

      // A station needn't be told that a carrier which it has dropped is no longer at risk.
      if change is :drop { return :declared(none) }
      :declared(warning_for(risk_before, state.risk_at(station.area, id)))
    }
    :reissue(_, plan) => :revoked(state.reissue(plan))
    :withdraw(_, station) => :revoked(state.withdraw(station))
    :propose(_, plan) => {
      warnings = state.propose(plan)
      :proposed(state.count_at_risk(plan), warnings, state.last_proposal_id)
    }
    :cancel(_) => :canceled(state.cancel())
    :enact(_, limit, seen) => :revoked(state.enact(limit, seen))
    :old_enact(_, limit) => :revoked(state.enact(limit, state.proposal?.id))
    :restore(_, station) => {
      outcome = state.restore(station)
      risks = state.risks_of(station).filter((id, _) => outcome.restored.has(id))
      :restored(station, outcome, risks)
    }
  }
}

fn look_up(state: Register, query: Query) -> QueryResult {
  claim if query is :plan { result is :plan(plan) and identical(plan, state.plan) }

  claim if query is :proposal {
    if state.proposal is some(proposal) {
      result is :proposal(plan, id) and identical(plan, proposal.plan) and id == proposal.id
    } else {
      result is :no_proposal
    }
  }

  claim result is not :proposal(_, _) or query is :proposal

  // An area's risks are those under the draft, or else the proposal.
  claim if query is :impact(some(area), draft) and (draft else state.proposal?.plan) is some(plan) {
    result is :at_risk(listed, risks)
      and listed == area
      and every id: CarrierId { risks.get(id) == state.risk_under(plan, area, id) }
  }

  // A station is given all of its own, and none of another's, even one of the same name.
  claim if query is :carriers(station) {
    result is :carriers(carriers) and every id: CarrierId {
      carriers.get(id)
        == if id.station == station.name { state.accepted(station.area, id) } else { none }
    }
  }

  claim if query is :notices(station) {
    result is :notices(revocations, risks) and every id: CarrierId {
      is_own = id.station == station.name
      revocations.get(id)
          == (if is_own { state.revoked(station.area, id)?.as_sent() } else { none })
        and risks.get(id) == (if is_own { state.risk(station.area, id) } else { none })
    }
  }

  match query {
    :plan => :plan(state.plan)
    :proposal => {
      proposal = state.proposal else return :no_proposal
      :proposal(proposal.plan, proposal.id)
    }
    :impact(area, draft) => {
      plan = draft else (state.proposal else return :no_proposal).plan
      if area is some(name) {
        :at_risk(name, state.at_risk(plan, name))
      } else {
        :impact(state.impact(plan))
      }
    }
    :carriers(station) => :carriers(state.carriers_of(station))
    :notices(station) => :notices(state.revocations_of(station), state.risks_of(station))
  }
}

// When memory is short, only announcements are refused. A new plan, a proposal, a withdrawal or
// a restore has to go through even then.
fn may_grow(command: Command) -> Bool { command is :declare(_, _, :announce(_)) }

// Loads the register from `folder`, and keeps it there for as long as `serve` runs.
pub fn run(folder: Path, serve: concurrent fn() fails error.Error) {
  config = state_machine.Config<Command> { may_grow }
  state_machine.run(Engine, folder, Register.new, config, execute, look_up, serve)
}
