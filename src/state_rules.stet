// The rules that every change has to pass, whichever route or job made it.
part of state

pub State is saved_state.Stored {
  keeps_members = true
  keeps_files = true

  fn rules(before: State, after: State, edit tx: Tx) {
    // A new table won't compile until it's listed here. Give it a line in `is_by_a_member`.
    State { projects, contents: _, files, links, proposals, repairs, held, revisions } = after

    by_a_member = is_by_a_member(before, after, tx)
    kept_by_a_member = tx.keeps_rule("only its members change what's in a project", by_a_member)
    proved require kept_by_a_member

    by_a_lead = projects.all_changes(before.projects, (id, old_project, _) => {
      old_project is none or before.role(id, tx.user_id) == :lead
    })

    kept_by_a_lead = tx.keeps_rule("only a lead changes a project", by_a_lead)
    proved require kept_by_a_lead

    has_a_lead = projects.all_changes(before.projects, (_, _, new_project) => {
      new_project is some(project) and project.seats.any((_, seat) => seat.role is :lead)
    })

    tx.guard_rule("a project has a lead", has_a_lead, message: "A project needs a lead.")

    files_stay = files.all_changes(before.files, (_, _, new_file) => new_file is not none)
    kept_files_stay = tx.keeps_rule("a file is never removed", files_stay)
    proved require kept_files_stay

    edited_by_revision = files.all_changes(before.files, (key, old_file, new_file) => {
      is_revised(before, after, key)
        or (old_file is some(was)
          and new_file is some(now)
          and now == File { ..was, path: now.path })
    })

    kept_edited_by_revision = tx.keeps_rule(
      "all of a file but its path changes only with its next revision",
      edited_by_revision,
    )
    proved require kept_edited_by_revision

    linked_by_revision =
      links.all_changes(before.links, (key, _, _) => is_revised(before, after, (key.0, key.1)))
    kept_linked_by_revision =
      tx.keeps_rule("a drawing's links change only with a new revision", linked_by_revision)
    proved require kept_linked_by_revision

    moved_by_a_lead = files.all_changes(before.files, (key, old_file, new_file) => {
      old_file is none
        or new_file?.path == old_file?.path
        or before.role(key.0, tx.user_id) == :lead
    })

    kept_moved_by_a_lead = tx.keeps_rule("only a lead moves a file", moved_by_a_lead)
    proved require kept_moved_by_a_lead

    approved_by_a_lead = proposals.all_changes(before.proposals, (key, _, proposal) => {
      proposal?.status() != :approved or before.role(key.0, tx.user_id) == :lead
    })

    kept_approved_by_a_lead = tx.keeps_rule("only a lead approves a proposal", approved_by_a_lead)
    proved require kept_approved_by_a_lead

    moved_by_approval = files.all_changes(before.files, (key, old_file, new_file) => {
      old_file is none or new_file?.path == old_file?.path or approves_a_move(before, after, key.0)
    })
      and projects.all_changes(before.projects, (id, old_project, new_project) => {
        old_project is none
          or new_project?.search_folders == old_project?.search_folders
          or approves_a_move(before, after, id)
      })

    kept_moved_by_approval =
      tx.keeps_rule("files and search folders move only as a move is approved", moved_by_approval)
    proved require kept_moved_by_approval

    stays_open = repairs.all_changes(before.repairs, (key, old_repair, new_repair) => {
      repair = old_repair else return true
      target = restored_target(before, after, key) else repair.target
      replacement = new_repair else return is_mended(before, after, key, target)
      replacement.target == target and target != repair.target
    })

    tx.guard_rule(
      "a repair stays as it is until its drawing comes with a correct link, or another file's is restored",
      stays_open,
    )

    is_final = proposals.all_old_rows(before.proposals, proposal => proposal.decision is none)
    kept_is_final = tx.keeps_rule("a decision is final", is_final)
    proved require kept_is_final

    as_proposed = proposals.all_changes(before.proposals, (key, old_row, new_row) => {
      now = new_row else return false
      was = old_row else return is_user(before, key.0, now.by, tx)
      now == Proposal { ..was, decision: now.decision }
    })

    kept_as_proposed = tx.keeps_rule("a proposal is what its proposer sent", as_proposed)
    proved require kept_as_proposed

    held_as_sent = held.all_changes(before.held, (key, old_row, new_row) => {
      proposal = proposals.get(key)
      now = new_row else return proposal?.decision is not none
      if old_row is some(was) { return now.continues(was) }
      not before.proposals.has(key)
        and proposal?.change == :upload(now.file.path)
        and proposal?.by == now.file.author
    })

    kept_held_as_sent = tx.keeps_rule(
      "a held file comes with its proposal, and stays as it is until that's decided",
      held_as_sent,
    )
    proved require kept_held_as_sent

    goes_into_history = files.all_changes(before.files, (key, old_file, new_file) => {
      was = old_file else return true
      new_file?.revision == was.revision
        or (revisions.get((key.0, key.1, was.revision)) is some(revision) and revision.is_of(was))
    })

    kept_goes_into_history = tx.keeps_rule("a revision that's replaced is kept", goes_into_history)
    proved require kept_goes_into_history

    history_stays = revisions.all_changes(before.revisions, (key, old_row, new_row) => {
      was = old_row else return is_replaced(before, after, key)
      new_row == Revision { ..was, bytes: none } and before.role(key.0, tx.user_id) == :lead
    })

    kept_history_stays = tx.keeps_rule(
      "an earlier revision stays as it was, unless a lead discards its bytes",
      history_stays,
    )
    proved require kept_history_stays

    guard_quotas(before, after, edit tx)

    // These are about whole projects, which would take too long to test at each change. So they're
    // proved, and never run. The `if` only leaves out the tests that break a rule on purpose.
    if not tx.skips_proof {
      proved require every key: RowKey { is_where_it_was_sent(before, after, key) }
      proved require every project: Text { has_approved_search_folders(before, after, project) }
      proved require every key: RowKey { arrives_safely(before, after, key) }
      proved require every key: RowKey { is_approved_as_held(before, after, key) }
      proved require every key: RowKey { after.keeps_held_targets(before, key) }
      proved require every key: RowKey { after.saves_true_targets(before, key) }
      proved require every key: LinkKey { after.keeps_repair(before, key) }
      proved require every project: Text { after.has_repairs_for_harm(before, project) }
      proved require every key: RowKey { after.keeps_old_links(before, key) }
      proved require every key: RowKey { after.restores_exactly(before, key) }
      proved require every key: LinkKey { after.restores_target(before, key) }
      proved require every key: RevisionKey { is_discarded_alone(before, after, key) }
      proved require after.has_repairs_for_old_links(before)
      proved require every project: Text {
        after.harms_nothing(before, project)
          or any id: Text { approves(before, after, (project, id)) }
      }
    }
  }
}

// Whether this change approves the proposal, which was waiting.
spec fn approves(before: State, after: State, key: RowKey) -> Bool {
  before.proposals.row(key) is some(was)
    and was.decision is none
    and after.proposals.row(key) is some(now)
    and now.decision is some(decision)
    and decision.is_approved
}

spec fn approved_move(before: State, after: State, key: RowKey) -> Move? {
  if approves(before, after, key) and before.proposals.row(key)?.change is some(:move(move)) {
    move
  } else {
    none
  }
}

// A file's path is as it was, or is the one that an approved move gives it.
spec fn is_where_it_was_sent(before: State, after: State, key: RowKey) -> Bool {
  old_file = before.files.row(key) else return true
  new_file = after.files.row(key) else return false
  new_file.path == old_file.path or any id: Text {
    approved_move(before, after, (key.0, id)) is some(move)
      and move.rewrites(old_file.path, new_file.path)
  }
}

// A new file harms no link, or else it's the very one that was held and is now approved.
spec fn arrives_safely(before: State, after: State, key: RowKey) -> Bool {
  before.files.row(key) is not none
    or after.files.row(key) is none
    or after.harms_nothing(before, key.0)
    or (approves(before, after, key)
      and identical(after.files.row(key), before.held.row(key)?.file))
}

// Approving an upload stores the very file that was held, with its links.
spec fn is_approved_as_held(before: State, after: State, key: RowKey) -> Bool {
  is_upload = before.proposals.row(key)?.change is some(:upload(_))
  not (is_upload and approves(before, after, key))
    or (before.held.row(key) is some(upload)
      and identical(after.files.row(key), some(upload.file))
      and after.has_just_links(key.0, key.1, upload.links))
}

// Whether the drawing has a link by each of these names, and every link of it is one of these.
pub spec fn State.has_just_links(self, project: Text, drawing: Text, links: [NamedLink]) -> Bool {
  (every link in links { @links.row((project, drawing, link.name)) is not none })
    and every name: Text {
      if @links.row((project, drawing, name)) is some(stored) {
        any link in links { link.name == name and link.path == stored.path }
      }
    }
}

// The search folders are as they were, or are those that an approved move lists.
spec fn has_approved_search_folders(before: State, after: State, project: Text) -> Bool {
  old_folders = before.projects.row(project)?.search_folders else return true
  new_folders = after.projects.row(project)?.search_folders else return false
  new_folders == old_folders or any id: Text {
    approved_move(before, after, (project, id)) is some(move)
      and paths.are_same(new_folders, move.search_folders else old_folders)
  }
}

// Whether no link of the project has been broken or captured since `before`.
pub spec fn State.harms_nothing(self, before: State, project: Text) -> Bool {
  every link: Reference {
    every owner: Text {
      not (catalog.is_stored(before, project, link)
        and sites.harms(sites.of(before, project), sites.of(self, project), link, owner))
    }
  }
}

// Whether each link that's been harmed has a repair, which leads to the file that it belongs to,
// and no other stored link has been given one, unless it's an old link that has come back.
pub spec fn State.has_repairs_for_harm(self, before: State, project: Text) -> Bool {
  (was, now) = (sites.of(before, project), sites.of(self, project))
  every link: Reference {
    if catalog.is_stored(before, project, link) and was.place(link.drawing) is not none {
      key: LinkKey = (project, link.drawing, link.name)
      target = @repairs.row(key)?.target
      every owner: Text {
        if sites.harms(was, now, link, owner) {
          target == owner
        } else {
          target != owner or link.repair_target == owner or @comes_back_without(before, key, owner)
        }
      }
    }
  }
}

// Whether a repair is as it was, or has closed with a new revision whose link opens its target. If
// a restore overrules it, `restores_target` says what takes its place.
pub spec fn State.keeps_repair(self, before: State, key: LinkKey) -> Bool {
  repair = before.repairs.row(key) else return true
  if @judges_afresh(before, key) { return true }
  if @repairs.row(key) is not none { return identical(@repairs.row(key), before.repairs.row(key)) }
  was = before.files.row((key.0, key.1)) else return false
  @files.row((key.0, key.1)) is some(now)
    and now.revision > was.revision
    and @opens(key, repair.target)
}

// Whether the same file is held under this key as before, if any.
pub spec fn State.keeps_held(self, before: State, key: RowKey) -> Bool {
  was = before.held.row(key) else return @held.row(key) is none
  @held.row(key) is some(now) and now.continues(was)
}

pub spec fn State.opens(self, key: LinkKey, file: Text) -> Bool {
  @links.row(key) is some(link) and sites.of(self, key.0).opens(key.1, link.path, file)
}

// Whether the link awaits repair, and opens its target.
pub spec fn State.is_correct(self, key: LinkKey) -> Bool {
  @repairs.row(key) is some(repair) and @opens(key, repair.target)
}

fn is_by_a_member(before: State, after: State, tx: Tx) -> Bool {
  user = tx.user_id
  contents = after.contents.all_changes(before.contents, (key, old_row, new_row) => {
    has_expired = new_row is none and old_row is some(content) and content.expires <= tx.now
    has_expired or before.has_member(key.0, user)
  })

  contents
    and after.files.all_changes(before.files, (key, _, _) => before.has_member(key.0, user))
    and after.links.all_changes(before.links, (key, _, _) => before.has_member(key.0, user))
    and after.repairs.all_changes(before.repairs, (key, _, _) => before.has_member(key.0, user))
    and after.held.all_changes(before.held, (key, _, _) => before.has_member(key.0, user))
    and after.proposals.all_changes(before.proposals, (key, _, _) => before.has_member(key.0, user))
    and after.revisions.all_changes(before.revisions, (key, _, _) => before.has_member(key.0, user))
}

// Whether this is who makes the change, under their own name.
fn is_user(before: State, project: Str, person: Person, tx: Tx) -> Bool {
  person.id == tx.user_id and before.seat(project, tx.user_id)?.name == person.name
}

// Whether this change adds the file, or gives it its next revision.
fn is_revised(before: State, after: State, key: RowKey) -> Bool {
  new_file = after.files.get(key) else return false
  old_file = before.files.get(key) else return true
  new_file.revision == old_file.revision + 1
}

// Whether this change approves a move that was waiting in the project.
fn approves_a_move(before: State, after: State, project: Str) -> Bool {
  not after.proposals.all_changes(before.proposals, (key, old_row, new_row) => {
    was_waiting_move =
      old_row is some(proposal) and proposal.decision is none and proposal.change is :move(_)
    not (key.0 == project and was_waiting_move and new_row?.status() == :approved)
  })
}

// If this change restores the link, and it isn't relinked, the file that it belonged to then.
fn restored_target(before: State, after: State, key: LinkKey) -> FileId? {
  (project, id, name) = key
  if not is_revised(before, after, (project, id)) or (try after.links.get(key)).is_relinked {
    return none
  }

  number = try after.file(project, id).restored_from
  try before.revisions.read((project, id, number), revision => revision.links.get(name)?.target)
}

// This follows the link through the files' index, and not through a Layout as the routes do, so
// that one slip can't fool both.
fn is_mended(before: State, after: State, key: LinkKey, target: Str) -> Bool {
  (project, id, _) = key
  drawing = after.file(project, id)
  if drawing.revision <= before.file(project, id).revision { return false }
  link = Link.read(after.links.get(key)?.path else return false)
  var folders = after.project(project).search_folders.map(folder => Path.read(folder).keys)
  if link.folder_from(Path.read(drawing.path).folder()) is some(folder) {
    folders.insert(0, folder)
  }

  for folder in folders {
    place = paths.sort_key(folder) + paths.sort_key([link.name])
    if after.files.find(it => it.path, (project, place)) is some(((_, found), _)) {
      return found == target
    }
  }

  false
}

fn guard_quotas(before: State, after: State, edit tx: Tx) {
  few_members = after.projects.all_new_values(before.projects, it => it.seats.size, n => n <= 500)
  tx.guard_rule("members per project", few_members, message: "A project can have 500 members.")

  few_projects = after.projects.all_new_values(
    before.projects,
    project => project.created_by,
    member => after.projects.count_by(it => it.creator, member) <= 1_000,
  )

  tx.guard_rule("projects per member", few_projects, message: "You can create 1,000 projects.")

  // These two keep a preview, and the change that approves it, to a size that a request can handle.
  few_files =
    after.files.all_changes(before.files, (key, _, _) => after.files.count_under(key.0) <= 10_000)
  tx.guard_rule("files per project", few_files, message: "A project can have 10,000 files.")
  few_links =
    after.links.all_changes(before.links, (key, _, _) => after.links.count_under(key.0) <= 50_000)
  tx.guard_rule("links per project", few_links, message: "A project can have 50,000 links.")

  // A plan follows these links too. No more than this could all be approved.
  few_held_links = after.held.all_changes(before.held, (key, old_row, _) => {
    old_row is not none or after.held.sum_by(it => it.links, key.0) <= 50_000
  })

  tx.guard_rule(
    "held links per project",
    few_held_links,
    message: "A project's held files can have 50,000 links between them.",
  )

  // There can be more repairs than links, since one outlasts a link that's dropped.
  few_repairs = after.repairs.all_changes(
    before.repairs,
    (key, _, _) => after.repairs.count_under(key.0) <= 100_000,
  )
  tx.guard_rule(
    "repairs per project",
    few_repairs,
    message: "A project can have 100,000 open repairs.",
  )

  few_waiting = after.proposals.all_changes(before.proposals, (key, _, _) => {
    after.proposals.count_by(it => it.status, (key.0, Status.waiting.name)) <= 1_000
  })

  tx.guard_rule(
    "waiting proposals per project",
    few_waiting,
    message: "A project can have 1,000 proposals waiting.",
  )

  // A decided proposal stays for good, so a quota that members shared could be used up by one.
  few_proposals = after.proposals.all_changes(before.proposals, (key, _, new_row) => {
    proposal = new_row else return true
    after.proposals.count_by(it => it.proposer, (key.0, proposal.by.id)) <= 100_000
  })

  tx.guard_rule(
    "proposals per member",
    few_proposals,
    message: "You can make 100,000 proposals in a project.",
  )
}
