// The terms that the rules on a file's history use.
part of state

// Whether this was the file's current revision, and this change gives it the next one.
fn is_replaced(before: State, after: State, key: RevisionKey) -> Bool {
  before.files.get((key.0, key.1))?.revision == key.2 and is_revised(before, after, (key.0, key.1))
}

// This doesn't call `File.as_revision`, or a slip there would change the rule along with the code.
pub fn Revision.is_of(self, file: File) -> Bool {
  @author == file.author
    and @uploaded == file.uploaded
    and @restored_from == file.restored_from
    and @bytes == file.bytes
    and @size == file.bytes.blob.size
    and @sha256 == file.bytes.sha256
}

// Whether a file that was already stored has been given a new revision since `before`.
pub spec fn State.has_new_revision(self, before: State, key: RowKey) -> Bool {
  before.files.row(key) is some(was)
    and @files.row(key) is some(now)
    and now.revision > was.revision
}

spec fn State.belongs_to(self, key: LinkKey, file: Text) -> Bool {
  if @repairs.row(key) is some(repair) { repair.target == file } else { @opens(key, file) }
}

// Whether this is the stored link's text, with the file that it belongs to now.
pub spec fn State.has_link(self, key: LinkKey, link: OldLink) -> Bool {
  @links.row(key)?.path == link.path
    and every file: Text { (link.target == file) == @belongs_to(key, file) }
}

// The same for all of a drawing's links.
pub spec fn State.has_links(self, drawing: RowKey, links: Map<Text, OldLink>) -> Bool {
  every name: Text {
    key: LinkKey = (drawing.0, drawing.1, name)
    if links.get(name) is some(link) { @has_link(key, link) } else { @links.row(key) is none }
  }
}

// A revision that's replaced keeps its links, each with the file that it belonged to just then.
pub spec fn State.keeps_old_links(self, before: State, key: RowKey) -> Bool {
  was = before.files.row(key) else return true
  not @has_new_revision(before, key)
    or (@revisions.row((key.0, key.1, was.revision)) is some(kept)
      and before.has_links(key, kept.links))
}

// A restored revision has the very bytes and links of the one that it names.
pub spec fn State.restores_exactly(self, before: State, key: RowKey) -> Bool {
  file = @files.row(key) else return true
  number = file.restored_from else return true
  not @has_new_revision(before, key)
    or (before.revisions.row((key.0, key.1, number)) is some(chosen)
      and chosen.bytes == file.bytes
      and every name: Text {
        @links.row((key.0, key.1, name))?.path == chosen.links.get(name)?.path
      })
}

// A restored link belongs to the file that it did in the restored revision, unless it's relinked.
// So it opens that file and has no repair, or else its repair leads there.
pub spec fn State.restores_target(self, before: State, key: LinkKey) -> Bool {
  number = @files.row((key.0, key.1))?.restored_from else return true
  target = before.old_link(key, number)?.target else return true
  not @has_new_revision(before, (key.0, key.1))
    or @links.row(key)?.is_relinked == true
    or @belongs_to(key, target)
}

// A change that touches an earlier revision does nothing else, so no bytes go as a side effect.
spec fn is_discarded_alone(before: State, after: State, key: RevisionKey) -> Bool {
  before.revisions.row(key) is none
    or identical(after.revisions.row(key), before.revisions.row(key))
    or (after.revisions.differs_only_at(before.revisions, key)
      and identical(after, State { ..before, revisions: after.revisions }))
}

// A link as it was in one of its drawing's earlier revisions.
pub spec fn State.old_link(self, key: LinkKey, number: Int) -> OldLink? {
  revision = try @revisions.row((key.0, key.1, number))
  revision.links.get(key.2)
}

// Whether this is the newest earlier revision that had the link with exactly this text.
pub spec fn State.last_had(self, key: LinkKey, path: Str, number: Int) -> Bool {
  @old_link(key, number)?.path == path
    and every later: Int { later <= number or @old_link(key, later)?.path != path }
}

// Whether `file` is a stored link's remembered target.
pub spec fn State.remembers(self, key: LinkKey, file: Text) -> Bool {
  link = @links.row(key) else return false
  drawing = @files.row((key.0, key.1)) else return false
  if drawing.restored_from is some(number) { return @old_link(key, number)?.target == file }
  any number: Int {
    @last_had(key, link.path, number) and @old_link(key, number)?.target == file
  }
}

// Whether an old link doesn't open the file that it belonged to, and its author didn't mean that.
pub spec fn State.has_lost(self, key: LinkKey, file: Text) -> Bool {
  @links.row(key)?.is_relinked == false and @remembers(key, file) and not @opens(key, file)
}

// Whether this is a restored link that isn't relinked, and that belonged to another file than the
// one that its name's repair in `before` leads to.
pub spec fn State.overrules(self, before: State, key: LinkKey) -> Bool {
  repair = before.repairs.row(key) else return false
  number = @files.row((key.0, key.1))?.restored_from else return false
  target = @old_link(key, number)?.target else return false
  target != repair.target and @links.row(key)?.is_relinked == false
}

// Whether the link had no repair in `before`, or a restore has since overruled it.
pub spec fn State.judges_afresh(self, before: State, key: LinkKey) -> Bool {
  before.repairs.row(key) is none
    or (@has_new_revision(before, (key.0, key.1)) and @overrules(before, key))
}

// Whether a link has come back since `before` and has lost this file, with no repair to judge it
// by.
pub spec fn State.comes_back_without(self, before: State, key: LinkKey, file: Text) -> Bool {
  @has_new_revision(before, (key.0, key.1)) and @judges_afresh(before, key) and @has_lost(key, file)
}

pub spec fn State.has_repairs_for_old_links(self, before: State) -> Bool {
  every key: LinkKey {
    every file: Text {
      if @comes_back_without(before, key, file) { @repairs.row(key)?.target == file }
    }
  }
}
