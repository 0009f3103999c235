// Who may change a project, and what's in it.
part of state

fn check_leads(before: State, after: State, edit tx: Tx) {
  by_a_lead = after.projects.all_changes(before.projects, (id, old_project, _) => {
    old_project is none or before.role(id, tx.user_id) == :lead
  })

  kept_by_a_lead = tx.keeps_rule("only a lead changes a project", by_a_lead)
  proved require kept_by_a_lead

  has_a_lead = after.projects.all_changes(before.projects, (_, _, new_project) => {
    new_project is some(project) and project.seats.any((_, seat) => seat.role is :lead)
  })

  tx.guard_rule("a project has a lead", has_a_lead, message: "A project needs a lead.")
}

fn is_by_a_member(before: State, after: State, tx: Tx) -> Bool {
  // A new table won't compile until it's listed here. Give it a line below.
  State { projects: _, contents, files, links, proposals, repairs, held, revisions } = after
  user = tx.user_id
  contents_allowed = contents.all_changes(before.contents, (key, old_row, new_row) => {
    has_expired = new_row is none and old_row is some(content) and content.expires <= tx.now
    has_expired or before.has_member(key.0, user)
  })

  contents_allowed
    and files.all_changes(before.files, (key, _, _) => before.has_member(key.0, user))
    and links.all_changes(before.links, (key, _, _) => before.has_member(key.0, user))
    and repairs.all_changes(before.repairs, (key, _, _) => before.has_member(key.0, user))
    and held.all_changes(before.held, (key, _, _) => before.has_member(key.0, user))
    and proposals.all_changes(before.proposals, (key, _, _) => before.has_member(key.0, user))
    and revisions.all_changes(before.revisions, (key, _, _) => before.has_member(key.0, user))
}

fn State.has_member(self, project: Str, member: Str) -> Bool { @role(project, member) is not none }
