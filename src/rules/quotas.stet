// How much a project, or one member, may store. A change that would go past that gets 409.
part of state

fn check_quotas(before: State, after: State, edit tx: Tx) {
  few_members = after.projects.all_new_values(before.projects, it => it.seats.size, n => n <= 500)
  tx.guard_rule("members per project", few_members, message: "A project can have 500 members.")

  few_projects = after.projects.all_new_values(
    before.projects,
    project => project.created_by,
    member => after.projects.count_by(it => it.creator, member) <= 1_000,
  )

  tx.guard_rule("projects per member", few_projects, message: "You can create 1,000 projects.")

  // These two keep a preview, and the change that approves it, to a size that a request can handle.
  few_files =
    after.files.all_changes(before.files, (key, _, _) => after.files.count_under(key.0) <= 10_000)
  tx.guard_rule("files per project", few_files, message: "A project can have 10,000 files.")
  few_links =
    after.links.all_changes(before.links, (key, _, _) => after.links.count_under(key.0) <= 50_000)
  tx.guard_rule("links per project", few_links, message: "A project can have 50,000 links.")

  // A plan follows these links too. No more than this could all be approved.
  few_held_links = after.held.all_changes(before.held, (key, old_row, _) => {
    old_row is not none or after.held.sum_by(it => it.links, key.0) <= 50_000
  })

  tx.guard_rule(
    "held links per project",
    few_held_links,
    message: "A project's held files can have 50,000 links between them.",
  )

  // There can be more repairs than links, since one outlasts a link that's dropped.
  few_repairs = after.repairs.all_changes(
    before.repairs,
    (key, _, _) => after.repairs.count_under(key.0) <= 100_000,
  )
  tx.guard_rule(
    "repairs per project",
    few_repairs,
    message: "A project can have 100,000 open repairs.",
  )

  few_waiting = after.proposals.all_changes(before.proposals, (key, _, _) => {
    after.proposals.count_by(it => it.status, (key.0, Status.waiting.name)) <= 1_000
  })

  tx.guard_rule(
    "waiting proposals per project",
    few_waiting,
    message: "A project can have 1,000 proposals waiting.",
  )

  // A decided proposal stays for good, so a quota that members shared could be used up by one.
  few_proposals = after.proposals.all_changes(before.proposals, (key, _, new_row) => {
    proposal = new_row else return true
    after.proposals.count_by(it => it.proposer, (key.0, proposal.by.id)) <= 100_000
  })

  tx.guard_rule(
    "proposals per member",
    few_proposals,
    message: "You can make 100,000 proposals in a project.",
  )
}
