// Nothing moves without a lead's approval, and a move loses no file.
part of state

fn check_moves(before: State, after: State, edit tx: Tx) {
  files_stay = after.files.all_changes(before.files, (_, _, new_file) => new_file is not none)
  kept_files_stay = tx.keeps_rule("a file is never removed", files_stay)
  proved require kept_files_stay

  moved_by_a_lead = after.files.all_changes(before.files, (key, old_file, new_file) => {
    old_file is none or new_file?.path == old_file?.path or before.role(key.0, tx.user_id) == :lead
  })

  kept_moved_by_a_lead = tx.keeps_rule("only a lead moves a file", moved_by_a_lead)
  proved require kept_moved_by_a_lead

  moved_by_approval = after.files.all_changes(before.files, (key, old_file, new_file) => {
    old_file is none or new_file?.path == old_file?.path or approves_a_move(before, after, key.0)
  })
    and after.projects.all_changes(before.projects, (id, old_project, new_project) => {
      old_project is none
        or new_project?.search_folders == old_project?.search_folders
        or approves_a_move(before, after, id)
    })

  kept_moved_by_approval =
    tx.keeps_rule("files and search folders move only as a move is approved", moved_by_approval)
  proved require kept_moved_by_approval

  if not tx.skips_proof {
    proved require every key: RowKey { is_where_it_was_sent(before, after, key) }
    proved require every project: Text { has_approved_search_folders(before, after, project) }
  }
}

// Whether this change approves a move that was waiting in the project.
fn approves_a_move(before: State, after: State, project: Str) -> Bool {
  not after.proposals.all_changes(before.proposals, (key, old_row, new_row) => {
    was_waiting_move =
      old_row is some(proposal) and proposal.decision is none and proposal.change is :move(_)
    not (key.0 == project and was_waiting_move and new_row?.status() == :approved)
  })
}

spec fn approved_move(before: State, after: State, key: RowKey) -> Move? {
  if approves(before, after, key) and before.proposals.row(key)?.change is some(:move(move)) {
    move
  } else {
    none
  }
}

// A file's path is as it was, or is the one that an approved move gives it.
spec fn is_where_it_was_sent(before: State, after: State, key: RowKey) -> Bool {
  old_file = before.files.row(key) else return true
  new_file = after.files.row(key) else return false
  new_file.path == old_file.path or any id: Text {
    approved_move(before, after, (key.0, id)) is some(move)
      and move.rewrites(old_file.path, new_file.path)
  }
}

// The search folders are as they were, or are those that an approved move lists.
spec fn has_approved_search_folders(before: State, after: State, project: Text) -> Bool {
  old_folders = before.projects.row(project)?.search_folders else return true
  new_folders = after.projects.row(project)?.search_folders else return false
  new_folders == old_folders or any id: Text {
    approved_move(before, after, (project, id)) is some(move)
      and paths.are_same(new_folders, move.search_folders else old_folders)
  }
}
