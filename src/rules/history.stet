// An earlier revision stays as it was, and a restore gives back its very bytes and links.
part of state

fn check_history(before: State, after: State, edit tx: Tx) {
  goes_into_history = after.files.all_changes(before.files, (key, old_file, new_file) => {
    was = old_file else return true
    new_file?.revision == was.revision
      or (after.revisions.get((key.0, key.1, was.revision)) is some(revision)
        and revision.is_of(was))
  })

  kept_goes_into_history = tx.keeps_rule("a revision that's replaced is kept", goes_into_history)
  proved require kept_goes_into_history

  history_stays = after.revisions.all_changes(before.revisions, (key, old_row, new_row) => {
    was = old_row else return is_replaced(before, after, key)
    new_row == Revision { ..was, bytes: none } and before.role(key.0, tx.user_id) == :lead
  })

  kept_history_stays = tx.keeps_rule(
    "an earlier revision stays as it was, unless a lead discards its bytes",
    history_stays,
  )
  proved require kept_history_stays

  if not tx.skips_proof {
    proved require every key: RowKey { after.keeps_replaced_links(before, key) }
    proved require every key: RevisionKey { is_discarded_alone(before, after, key) }
    proved require every key: RowKey { after.restores_exactly(before, key) }
  }
}

// Whether this was the file's current revision, and this change gives it the next one.
fn is_replaced(before: State, after: State, key: RevisionKey) -> Bool {
  before.files.get((key.0, key.1))?.revision == key.2 and is_revised(before, after, (key.0, key.1))
}

// This doesn't call `File.as_revision`, or a slip there would change the rule along with the code.
pub fn Revision.is_of(self, file: File) -> Bool {
  @author == file.author
    and @uploaded == file.uploaded
    and @restored_from == file.restored_from
    and @bytes == file.bytes
    and @size == file.bytes.blob.size
    and @sha256 == file.bytes.sha256
}

// Whether this is the stored link's text, with the file that it belongs to now.
pub spec fn State.link_matches(self, key: LinkKey, link: OldLink) -> Bool {
  @links.row(key)?.path == link.path
    and every file: Text { (link.target == file) == @belongs_to(key, file) }
}

// The same for all of a drawing's links.
pub spec fn State.links_match(self, drawing: RowKey, links: Map<Text, OldLink>) -> Bool {
  every name: Text {
    key: LinkKey = (drawing.0, drawing.1, name)
    if links.get(name) is some(link) { @link_matches(key, link) } else { @links.row(key) is none }
  }
}

// A revision that's replaced keeps its links, each with the file that it belonged to just then.
pub spec fn State.keeps_replaced_links(self, before: State, key: RowKey) -> Bool {
  was = before.files.row(key) else return true
  not @has_new_revision(before, key)
    or (@revisions.row((key.0, key.1, was.revision)) is some(kept)
      and before.links_match(key, kept.links))
}

// A restored revision has the very bytes and links of the one that it names.
pub spec fn State.restores_exactly(self, before: State, key: RowKey) -> Bool {
  file = @files.row(key) else return true
  number = file.restored_from else return true
  not @has_new_revision(before, key)
    or (before.revisions.row((key.0, key.1, number)) is some(chosen)
      and chosen.bytes == file.bytes
      and every name: Text {
        @links.row((key.0, key.1, name))?.path == chosen.links.get(name)?.path
      })
}

// A change that touches an earlier revision does nothing else, so no bytes go as a side effect.
spec fn is_discarded_alone(before: State, after: State, key: RevisionKey) -> Bool {
  before.revisions.row(key) is none
    or identical(after.revisions.row(key), before.revisions.row(key))
    or (after.revisions.differs_only_at(before.revisions, key)
      and identical(after, State { ..before, revisions: after.revisions }))
}
