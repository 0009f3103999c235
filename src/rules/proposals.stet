// A proposal that a lead decides on is the one that its proposer sent.
part of state

fn check_proposals(before: State, after: State, edit tx: Tx) {
  as_proposed = after.proposals.all_changes(before.proposals, (key, old_row, new_row) => {
    now = new_row else return false
    was = old_row else return is_user(before, key.0, now.by, tx)
    now == Proposal { ..was, decision: now.decision }
  })

  kept_as_proposed = tx.keeps_rule("a proposal is what its proposer sent", as_proposed)
  proved require kept_as_proposed

  approved_by_a_lead = after.proposals.all_changes(before.proposals, (key, _, proposal) => {
    proposal?.status() != :approved or before.role(key.0, tx.user_id) == :lead
  })

  kept_approved_by_a_lead = tx.keeps_rule("only a lead approves a proposal", approved_by_a_lead)
  proved require kept_approved_by_a_lead

  is_final = after.proposals.all_old_rows(before.proposals, proposal => proposal.decision is none)
  kept_is_final = tx.keeps_rule("a decision is final", is_final)
  proved require kept_is_final
}

// Whether this is who makes the change, under their own name.
fn is_user(before: State, project: Str, person: Person, tx: Tx) -> Bool {
  person.id == tx.user_id and before.seat(project, tx.user_id)?.name == person.name
}

// Whether this change approves the proposal, which was waiting.
spec fn approves(before: State, after: State, key: RowKey) -> Bool {
  before.proposals.row(key) is some(was)
    and was.decision is none
    and after.proposals.row(key) is some(now)
    and now.decision is some(decision)
    and decision.is_approved
}
