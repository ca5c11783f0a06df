// A plan that engineers have given notice of, and may enact later.
import ./plan { Plan }

// This tells a proposal from every other, even of the same plan.
pub type ProposalId = Size

// `is_outdated` says that a plan has been committed since it was made.
pub data Proposal { plan: Plan, id: ProposalId, is_outdated: Bool = false }

// Why an engineer can't cancel or enact the proposal.
pub type ProposalRefusal = no_proposal | plan_changed | not_seen | over_limit
