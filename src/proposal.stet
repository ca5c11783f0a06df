// A plan that engineers have given notice of, and may enact later.

// Why an engineer can't cancel or enact the proposal.
pub type ProposalRefusal = no_proposal | plan_changed | not_seen | over_limit
