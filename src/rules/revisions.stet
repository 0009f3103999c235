// What a file holds and links to changes only by a new revision.
part of state

fn check_revisions(before: State, after: State, edit tx: Tx) {
  edited_by_revision = after.files.all_changes(before.files, (key, old_file, new_file) => {
    is_revised(before, after, key)
      or (old_file is some(was) and new_file is some(now) and now == File { ..was, path: now.path })
  })

  kept_edited_by_revision = tx.keeps_rule(
    "all of a file but its path changes only with its next revision",
    edited_by_revision,
  )
  proved require kept_edited_by_revision

  linked_by_revision =
    after.links.all_changes(before.links, (key, _, _) => is_revised(before, after, (key.0, key.1)))
  kept_linked_by_revision =
    tx.keeps_rule("a drawing's links change only with a new revision", linked_by_revision)
  proved require kept_linked_by_revision
}

// Whether this change adds the file, or gives it its next revision.
fn is_revised(before: State, after: State, key: RowKey) -> Bool {
  new_file = after.files.get(key) else return false
  old_file = before.files.get(key) else return true
  new_file.revision == old_file.revision + 1
}

// Whether a file that was already stored has been given a new revision since `before`.
pub spec fn State.has_new_revision(self, before: State, key: RowKey) -> Bool {
  before.files.row(key) is some(was)
    and @files.row(key) is some(now)
    and now.revision > was.revision
}
