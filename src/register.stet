// All that the server saves: the current plan, any proposed one, and each area's declarations.
import bytes { Bytes }
import ./area {
  Area, CarrierId, CarrierRefusal, KeptRevocation, Restoration, Revocation, Revocations,
}
import ./carrier { Carrier }
import ./plan { Plan }
import ./proposal { Proposal, ProposalId, ProposalRefusal }
import ./units { Name, Station }
import ./warning { Risk, Risks, Warning, Warnings, brings_up_to_date, risk_of, warnings_in }

pub type Register {
  pub readonly plan: Plan = Plan {},
  pub readonly areas: Map<Name, Area> = Map(),
  pub readonly proposal: Proposal? = none,
  pub readonly last_proposal_id: ProposalId = 0,
}
  // The current plan allows every accepted carrier.
  claim every name, area in @areas {
    every _, carrier in area.accepted { @plan.breach(name, carrier) is none }
  }

  claim if @proposal is some(proposal) { proposal.id <= @last_proposal_id }

pub Register is Bytes {
  is_saved = true
  version = 2

  fn upgrade(take saved: RegisterV1) -> Register {
    RegisterV1 { plan, areas, proposal, proposal_serial: id, is_plan_newer } = take saved
    Register {
      plan,
      areas,
      proposal: proposal.map(proposed => Proposal {
        plan: proposed,
        id,
        is_outdated: is_plan_newer,
      }),
      last_proposal_id: id,
    }
  }
}

// The register as earlier releases saved it.
type RegisterV1 {
  plan: Plan = Plan {},
  areas: Map<Name, Area> = Map(),
  proposal: Plan? = none,
  proposal_serial: Size = 0,
  is_plan_newer: Bool = false,
}
  claim every name, area in @areas {
    every _, carrier in area.accepted { @plan.breach(name, carrier) is none }
  }

pub RegisterV1 is Bytes

// How many of an area's accepted carriers a plan would revoke.
pub data Impact { at_risk: Int, accepted: Int }

pub fn Register.new() -> Register { Register {} }

pub spec fn Register.accepted(self, area: Name, id: CarrierId) -> Carrier? {
  (try @areas.get(area)).accepted.get(id)
}

pub spec fn Register.revoked(self, area: Name, id: CarrierId) -> KeptRevocation? {
  (try @areas.get(area)).revoked.get(id)
}

// Whether the carrier has been revoked in this way by the one request since `before`. Its order is
// then higher than any that its area had.
spec fn Register.has_just_revoked(
  self,
  before: Register,
  area: Name,
  id: CarrierId,
  revocation: Revocation,
) -> Bool {
  @accepted(area, id) is none
    and @revoked(area, id) is some(kept)
    and kept.as_sent() == revocation
    and before.areas.get(area) is some(found)
    and kept.order == found.last_order + 1
}

// Whether the proposal, and all that decides who may enact it, is as it was in `before`.
pub spec fn Register.has_proposal_of(self, before: Register) -> Bool {
  identical(@proposal, before.proposal) and @last_proposal_id == before.last_proposal_id
}

// Whether any proposal that `before` had still stands, but is now outdated.
pub spec fn Register.has_outdated_proposal_of(self, before: Register) -> Bool {
  @last_proposal_id == before.last_proposal_id
    and if before.proposal is some(proposal) {
      identical(@proposal, Proposal { ..proposal, is_outdated: true })
    } else {
      @proposal is none
    }
}

// Whether the plan, the proposal and every carrier but this one are as they were in `before`.
pub spec fn Register.differs_only_at(self, before: Register, area: Name, id: CarrierId) -> Bool {
  identical(@plan, before.plan) and @has_proposal_of(before) and every other_area: Name {
    every other: CarrierId {
      (other_area == area and other == id)
        or (@accepted(other_area, other) == before.accepted(other_area, other)
          and @revoked(other_area, other) == before.revoked(other_area, other))
    }
  }
}

// Whether a refusal of this carrier says something true. A breach of the plan comes before all
// else.
pub spec fn Register.justifies(
  self,
  refusal: CarrierRefusal,
  area: Name,
  id: CarrierId,
  carrier: Carrier,
) -> Bool {
  if @plan.breach(area, carrier) is some(breach) { return refusal == :blocked(:breach(breach)) }
  found = @areas.get(area) else return refusal == :unknown_carrier
  found.justifies(refusal, id, carrier)
}

pub fn Register.carriers_of(self, station: Station) -> Map<CarrierId, Carrier> {
  claim every id: CarrierId {
    result.get(id) == if id.station == station.name { @accepted(station.area, id) } else { none }
  }

  area = @areas.get(station.area) else return Map()
  area.accepted.filter((id, _) => id.station == station.name)
}

pub fn Register.revocations_of(self, station: Station) -> Revocations {
  claim every id: CarrierId {
    result.get(id)
      == if id.station == station.name { @revoked(station.area, id)?.as_sent() } else { none }
  }

  area = @areas.get(station.area) else return Map()
  var revocations: Revocations = Map()
  for id, kept in area.revoked {
    if id.station == station.name { revocations[id] = kept.as_sent() }
  }

  revocations
}

pub spec fn Register.can_announce(self, area: Name, id: CarrierId, carrier: Carrier) -> Bool {
  @plan.breach(area, carrier) is none
    and (@areas.get(area) is not some(found) or found.can_announce(id, carrier))
}

pub fn Register.announce(edit self, area: Name, id: CarrierId, carrier: Carrier) {
  claim succeeds == (old self).can_announce(area, id, carrier)
  claim if fails refusal { (old self).justifies(refusal, area, id, carrier) }
  claim if succeeds { @accepted(area, id) == carrier } else { @areas == old @areas }
  claim @differs_only_at(old self, area, id)

  if @plan.breach(area, carrier) is some(breach) { fail CarrierRefusal.blocked(:breach(breach)) }
  @areas.get_or_insert(area, Area()).announce(id, carrier)
}

pub spec fn Register.can_retune(self, area: Name, id: CarrierId, carrier: Carrier) -> Bool {
  @plan.breach(area, carrier) is none
    and @areas.get(area) is some(found)
    and found.accepted.has(id)
    and found.is_clear(id, carrier)
}

pub fn Register.retune(edit self, area: Name, id: CarrierId, carrier: Carrier) {
  claim succeeds == (old self).can_retune(area, id, carrier)
  claim if fails refusal { (old self).justifies(refusal, area, id, carrier) }
  claim if succeeds { @accepted(area, id) == carrier } else { @areas == old @areas }
  claim @differs_only_at(old self, area, id)

  if @plan.breach(area, carrier) is some(breach) { fail CarrierRefusal.blocked(:breach(breach)) }
  edit found = @areas.get(area) else fail CarrierRefusal.unknown_carrier
  found.retune(id, carrier)
}

pub spec fn Register.knows(self, area: Name, id: CarrierId) -> Bool {
  @accepted(area, id) is not none or @revoked(area, id) is not none
}

pub fn Register.drop(edit self, area: Name, id: CarrierId) {
  claim succeeds == (old self).knows(area, id)
  claim if fails { fails :unknown_carrier }
  claim not @knows(area, id)
  claim @differs_only_at(old self, area, id)

  edit found = @areas.get(area) else fail CarrierRefusal.unknown_carrier
  found.drop(id)
}

// Whether this is `before` with `plan` in force. A carrier that breaks the plan is revoked, and is
// in `report` with the reason. Any other is left as it was, and so is an earlier revocation.
pub spec fn Register.is_reissued(
  self,
  before: Register,
  plan: Plan,
  report: Map<Name, Revocations>,
) -> Bool {
  identical(@plan, plan) and every area: Name {
    every id: CarrierId {
      if before.accepted(area, id) is some(carrier) and plan.breach(area, carrier) is some(breach) {
        revocation = Revocation { carrier, reason: breach }
        @has_just_revoked(before, area, id, revocation) and reported(report, area, id) == revocation
      } else {
        @accepted(area, id) == before.accepted(area, id)
          and @revoked(area, id) == before.revoked(area, id)
          and reported(report, area, id) is none
      }
    }
  }
}

// Puts a plan in force, and returns the carriers that it revoked in each area.
pub fn Register.reissue(edit self, plan: Plan) -> Map<Name, Revocations> {
  claim @is_reissued(old self, plan, result)
  claim count_reported(result) == (old self).count_at_risk(plan)
  claim @has_outdated_proposal_of(old self)

  var revoked = Map<Name, Revocations>()
  for name, edit area in @areas {
    invariant every other: Name { @areas.has(other) == (old @areas).has(other) }
    invariant every other: Name {
      revoked.has(other) == (@areas.has(other) and not _rest.has(other))
    }

    invariant every other, before in old @areas {
      if _rest.has(other) {
        identical(@areas[other], before)
      } else {
        @areas[other].is_enforced(before, other, plan, revoked[other])
      }
    }

    invariant every other, made in revoked {
      made.size == (old @areas)[other].count_at_risk(other, plan)
    }

    revoked[name] = area.enforce(name, plan)
  }

  proof counts_add_up(SpecMap.of(revoked), SpecMap.of(old @areas), plan)
  @plan = plan
  if edit @proposal is some(proposal) { proposal.is_outdated = true }
  revoked
}

// If each area's report has as many carriers as the area had at risk, the totals are equal too.
proof fn counts_add_up(report: SpecMap<Name, Revocations>, areas: SpecMap<Name, Area>, plan: Plan) {
  require every name: Name { report.has(name) == areas.has(name) }
  require every name, made in report { made.size == areas[name].count_at_risk(name, plan) }
  claim report.entry_list().sum(entry => entry.value.size)
    == areas.entry_list().sum(entry => entry.value.count_at_risk(entry.key, plan))
  decreases areas.size()

  if areas.keys().first() is some(name) {
    counts_add_up(report.without(name), areas.without(name), plan)
  }
}

// Whether this is `before` with each of the station's accepted carriers revoked as withdrawn, and
// in `report`. The plan, every other carrier and every earlier revocation are as they were.
pub spec fn Register.is_withdrawn(
  self,
  before: Register,
  station: Station,
  report: Map<Name, Revocations>,
) -> Bool {
  identical(@plan, before.plan) and every area: Name {
    every id: CarrierId {
      if area == station.area
          and id.station == station.name
          and before.accepted(area, id) is some(carrier) {
        revocation = Revocation { carrier, reason: :withdrawn }
        @has_just_revoked(before, area, id, revocation) and reported(report, area, id) == revocation
      } else {
        @accepted(area, id) == before.accepted(area, id)
          and @revoked(area, id) == before.revoked(area, id)
          and reported(report, area, id) is none
      }
    }
  }
}

// Revokes a station's accepted carriers, and returns them by area, as `reissue` does.
pub fn Register.withdraw(edit self, station: Station) -> Map<Name, Revocations> {
  claim @is_withdrawn(old self, station, result)
  claim @has_proposal_of(old self)

  var revoked = Map<Name, Revocations>()
  if edit @areas.get(station.area) is some(area) {
    revoked[station.area] = area.withdraw(station.name)
  }

  revoked
}

// Whether this is `before` with just the carriers in `restored` accepted again, each of them one of
// the station's revoked ones, with its old numbers. Nothing else has changed.
pub spec fn Register.is_restored(
  self,
  before: Register,
  station: Station,
  restored: Map<CarrierId, Carrier>,
) -> Bool {
  identical(@plan, before.plan) and @has_proposal_of(before) and every area: Name {
    every id: CarrierId {
      if area == station.area and restored.get(id) is some(carrier) {
        id.station == station.name
          and before.revoked(area, id)?.carrier == carrier
          and @accepted(area, id) == carrier
          and @revoked(area, id) is none
      } else {
        @accepted(area, id) == before.accepted(area, id)
          and @revoked(area, id) == before.revoked(area, id)
      }
    }
  }
}

// Whether each of the station's revoked carriers breaks the plan, overlaps an accepted one or is in
// a full area.
pub spec fn Register.has_nothing_to_restore(self, station: Station) -> Bool {
  if @areas.get(station.area) is some(area) {
    every id, left in area.revoked {
      id.station != station.name or not area.fits(station.area, @plan, id, left.carrier)
    }
  }
}

// Whether `outcome` lists just the station's carriers that are still revoked, each with its true
// obstacle, and none gave way to a carrier that `before` had revoked earlier.
pub spec fn Register.has_left_fairly(
  self,
  before: Register,
  station: Station,
  outcome: Restoration,
) -> Bool {
  area = @areas.get(station.area) else return outcome.left.is_empty()
  area.has_left(station.area, @plan, station.name, outcome.left)
    and before.areas.get(station.area) is some(earlier)
    and outcome.is_latest_first(earlier)
}

// Brings back those of a station's revoked carriers that still fit.
pub fn Register.restore(edit self, station: Station) -> Restoration {
  claim @is_restored(old self, station, result.restored)
  claim @has_nothing_to_restore(station)
  claim @has_left_fairly(old self, station, result)

  edit area = @areas.get(station.area) else return Restoration {}
  area.restore(station.area, @plan, station.name)
}

pub spec fn reported(revoked: Map<Name, Revocations>, area: Name, id: CarrierId) -> Revocation? {
  (try revoked.get(area)).get(id)
}

pub spec fn count_reported(revoked: Map<Name, Revocations>) -> Int {
  revoked.values().sum(revocations => revocations.size)
}

// How this carrier, if it's accepted, would break `plan`.
pub spec fn Register.risk_under(self, plan: Plan?, area: Name, id: CarrierId) -> Risk? {
  carrier = try @accepted(area, id)
  Risk { carrier, breach: try (try plan).breach(area, carrier) }
}

// Returns the carriers that `plan` would revoke in one area.
pub fn Register.at_risk(self, plan: Plan, area: Name) -> Risks {
  claim every id: CarrierId { result.get(id) == @risk_under(plan, area, id) }

  found = @areas.get(area) else return Map()
  var risks: Risks = Map()
  for id, carrier in found.accepted {
    if plan.breach(area, carrier) is some(breach) { risks[id] = Risk { carrier, breach } }
  }

  risks
}

// Lists just the areas in which `plan` would revoke something.
pub fn Register.impact(self, plan: Plan) -> Map<Name, Impact> {
  var by_area = Map<Name, Impact>()
  for name, area in @areas {
    at_risk = area.count_at_risk(name, plan)
    if at_risk > 0 {
      by_area[name] = Impact { at_risk, accepted: area.accepted.size }
    }
  }

  by_area
}

pub fn Register.count_at_risk(self, plan: Plan) -> Int {
  @areas.map((name, area) => area.count_at_risk(name, plan)).sum()
}

// Whether this is `before` with `proposal` in place of its own, and nothing else changed.
pub spec fn Register.only_proposes(self, before: Register, proposal: Proposal?) -> Bool {
  identical(@proposal, proposal)
    and identical(@plan, before.plan)
    and identical(@areas, before.areas)
}

// How this carrier, if it's accepted, breaks the proposal.
pub spec fn Register.risk(self, area: Name, id: CarrierId) -> Risk? {
  @risk_under(@proposal?.plan, area, id)
}

pub fn Register.risk_at(self, area: Name, id: CarrierId) -> Risk? {
  claim result == @risk(area, id)

  risk_of(try (try @areas.get(area)).accepted.get(id), area, @proposal)
}

pub fn Register.risks_of(self, station: Station) -> Risks {
  claim every id: CarrierId {
    result.get(id) == if id.station == station.name { @risk(station.area, id) } else { none }
  }

  var risks: Risks = Map()
  if @proposal is none { return risks }  // This spares a sign-in a second search of the area.
  for id, carrier in @carriers_of(station) {
    if risk_of(carrier, station.area, @proposal) is some(risk) { risks[id] = risk }
  }

  risks
}

pub spec fn warned(warnings: Map<Name, Warnings>, area: Name, id: CarrierId) -> Warning? {
  (try warnings.get(area)).get(id)
}

// Whether `warnings` takes every station from the risks that it had in `before` to those it has
// now.
pub spec fn Register.has_warned(self, before: Register, warnings: Map<Name, Warnings>) -> Bool {
  every area: Name {
    every id: CarrierId {
      brings_up_to_date(warned(warnings, area, id), before.risk(area, id), @risk(area, id))
    }
  }
}

// Makes `plan` the proposal, and returns the warnings that this calls for in each area.
pub fn Register.propose(edit self, plan: Plan) -> Map<Name, Warnings> {
  claim @only_proposes(old self, Proposal { plan, id: @last_proposal_id })
  claim @last_proposal_id > old @last_proposal_id
  claim @has_warned(old self, result)

  @last_proposal_id += 1
  proposal: Proposal? = Proposal { plan, id: @last_proposal_id }
  warnings = @warnings_for(proposal)
  @proposal = proposal
  warnings
}

// Discards the proposal, and returns the warnings that this clears in each area.
pub fn Register.cancel(edit self) -> Map<Name, Warnings> {
  claim @only_proposes(old self, none)
  claim @last_proposal_id >= old @last_proposal_id
  claim if old @proposal is none {
    fails :no_proposal and identical(self, old self)
  } else {
    succeeds and @has_warned(old self, result)
  }

  if @proposal is none { fail ProposalRefusal.no_proposal }
  warnings = @warnings_for(none)
  @proposal = none

  // Earlier releases used up an id here. The ENACTs in their logs only replay if this does too.
  @last_proposal_id += 1
  warnings
}

// The warnings that each area would need, if `next` took the proposal's place.
fn Register.warnings_for(self, next: Proposal?) -> Map<Name, Warnings> {
  var warnings = Map<Name, Warnings>()
  for name, area in @areas {
    invariant every other: Name {
      every id: CarrierId {
        if _rest.has(other) or not @areas.has(other) {
          not warnings.has(other)
        } else {
          brings_up_to_date(
            warned(warnings, other, id),
            @risk(other, id),
            @risk_under(next?.plan, other, id),
          )
        }
      }
    }

    warnings[name] = warnings_in(area, name, @proposal, next)
  }

  warnings
}

// Puts the proposal in force if it's the one that was `seen`, unless that would undo a later plan
// or revoke more than `limit` carriers.
pub fn Register.enact(edit self, limit: Int, seen: ProposalId?) -> Map<Name, Revocations> {
  claim @last_proposal_id == old @last_proposal_id
  claim if succeeds { count_reported(result) <= limit } else { identical(self, old self) }
  claim if old @proposal is some(proposal) {
    if proposal.is_outdated {
      fails :plan_changed
    } else if seen != proposal.id {
      fails :not_seen
    } else if (old self).count_at_risk(proposal.plan) > limit {
      fails :over_limit
    } else {
      succeeds and @is_reissued(old self, proposal.plan, result) and @proposal is none
    }
  } else {
    fails :no_proposal
  }

  proposal = @proposal else fail ProposalRefusal.no_proposal
  if proposal.is_outdated { fail ProposalRefusal.plan_changed }
  if seen != proposal.id { fail ProposalRefusal.not_seen }
  if @count_at_risk(proposal.plan) > limit { fail ProposalRefusal.over_limit }
  @proposal = none
  @reissue(proposal.plan)
}
