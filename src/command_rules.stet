// What each command has to do, with one function for each. None of this runs: `execute`, in
// engine.stet, is proved to keep to it.
import ./area { CarrierId, Revocation }
import ./engine { Answer, Change, Command, Refusal }
import ./plan { Plan }
import ./proposal { Proposal, ProposalId }
import ./register { Register, count_reported, reported, warned }
import ./units { Name, Station }
import ./warning { Risk, brings_up_to_date }

pub spec type Outcome = answered(Answer) | refused(Refusal)

// One run of a command.
pub spec data Run { before: Register, after: Register, outcome: Outcome }

pub spec fn Run.obeys(self, command: Command) -> Bool {
  match command {
    :declare(station, name, change) =>
      @declares(station.area, CarrierId { station: station.name, name }, change)
    :reissue(_, plan) => @reissues(plan)
    :withdraw(_, station) => @withdraws(station)
    :restore(_, station) => @restores(station)
    :propose(_, plan) => @proposes(plan)
    :cancel(_) => @cancels()
    :enact(_, limit, seen) => @enacts(limit, seen)
    :old_enact(_, limit) => @enacts(limit, @before.proposal?.id)
  }
}

// A declaration is about the station's own carrier in its own area, and changes nothing else. An
// announcement or a retune is refused only for a true reason.
spec fn Run.declares(self, area: Name, id: CarrierId, change: Change) -> Bool {
  is_allowed = match change {
    :announce(carrier) => @before.can_announce(area, id, carrier)
    :retune(carrier) => @before.can_retune(area, id, carrier)
    :drop => @before.knows(area, id)
  }

  has_right_effect = match change {
    :announce(carrier) | :retune(carrier) => if @outcome is :refused(refusal) {
      refusal is :carrier(cause) and @before.justifies(cause, area, id, carrier)
    } else {
      @after.accepted(area, id) == carrier
    }
    :drop => not @after.knows(area, id)
  }

  @after.differs_only_at(@before, area, id)
    and has_right_effect
    and if is_allowed { @outcome is :answered(:declared(_)) } else { @outcome is :refused(_) }
}

// A new plan is never refused, and its answer lists just what it revoked. It outdates the proposal.
spec fn Run.reissues(self, plan: Plan) -> Bool {
  @outcome is :answered(:revoked(revoked))
    and @after.is_reissued(@before, plan, revoked)
    and @after.has_outdated_proposal_of(@before)
}

// A withdrawal is never refused, and revokes just the named station's accepted carriers.
spec fn Run.withdraws(self, station: Station) -> Bool {
  @outcome is :answered(:revoked(revoked))
    and @after.is_withdrawn(@before, station, revoked)
    and @after.has_proposal_of(@before)
}

// A restore is never refused. It brings back all that fit of the named station's revoked carriers,
// the most recently revoked first, says why it left the rest, and changes nothing else.
spec fn Run.restores(self, station: Station) -> Bool {
  @outcome is :answered(:restored(named, restoration, _))
    and named == station
    and @after.is_restored(@before, station, restoration.restored)
    and @after.has_nothing_to_restore(station)
    and @after.has_left_fairly(@before, station, restoration)
}

// Proposing is never refused, and changes nothing but the proposal. That gets an id that no earlier
// one had, which its engineer is given.
spec fn Run.proposes(self, plan: Plan) -> Bool {
  @outcome is :answered(:proposed(_, _, id))
    and @after.only_proposes(@before, Proposal { plan, id, is_outdated: false })
    and id == @after.last_proposal_id
    and id > @before.last_proposal_id
}

// Cancelling changes nothing but the proposal, and is refused just if there's none.
spec fn Run.cancels(self) -> Bool {
  @after.only_proposes(@before, none)
    and if @before.proposal is none {
      @outcome is :refused(:proposal(:no_proposal))
    } else {
      @outcome is :answered(_)
    }
}

// Enacting loads the proposal as a new plan, or gets the first refusal that's true. It revokes no
// more than its limit, and just the carriers that were at risk.
spec fn Run.enacts(self, limit: Int, seen: ProposalId?) -> Bool {
  proposal = @before.proposal else return @outcome is :refused(:proposal(:no_proposal))
  if proposal.is_outdated { return @outcome is :refused(:proposal(:plan_changed)) }
  if seen != proposal.id { return @outcome is :refused(:proposal(:not_seen)) }
  if @before.count_at_risk(proposal.plan) > limit {
    return @outcome is :refused(:proposal(:over_limit))
  }

  @outcome is :answered(:revoked(revoked))
    and @after.is_reissued(@before, proposal.plan, revoked)
    and @after.proposal is none
    and count_reported(revoked) <= limit
    and every area: Name {
      every id: CarrierId {
        reported(revoked, area, id) == revocation_for(@before.risk(area, id))
      }
    }
}

spec fn revocation_for(risk: Risk?) -> Revocation? {
  Risk { carrier, breach } = try risk
  Revocation { carrier, reason: breach }
}

// Whether `answer` tells a station just what it needs to go from holding the warning `before` for
// a carrier to holding `after`. It forgets the warning for a carrier that's dropped or revoked.
pub spec fn updates_warning(
  answer: Answer,
  command: Command,
  area: Name,
  id: CarrierId,
  before: Risk?,
  after: Risk?,
) -> Bool {
  match answer {
    :declared(warning) => if command is :declare(station, name, change)
        and station.area == area
        and id == CarrierId { station: station.name, name } {
      if change is :drop {
        warning is none and after is none
      } else {
        brings_up_to_date(warning, before, after)
      }
    } else {
      after == before
    }
    :revoked(revoked) => if reported(revoked, area, id) is none {
      after == before
    } else {
      after is none
    }
    :proposed(_, warnings, _) | :canceled(warnings) =>
      brings_up_to_date(warned(warnings, area, id), before, after)
    :restored(station, _, risks) => if station.area == area and risks.get(id) is some(risk) {
      brings_up_to_date(:at_risk(risk), before, after)
    } else {
      after == before
    }
  }
}
