// The terms that the rules on a file's history use.
part of state

// Whether this was the file's current revision, and this change gives it the next one.
fn is_replaced(before: State, after: State, key: RevisionKey) -> Bool {
  before.files.get((key.0, key.1))?.revision == key.2 and is_revised(before, after, (key.0, key.1))
}

// This doesn't call `File.as_revision`, or a slip there would change the rule along with the code.
fn Revision.is_of(self, file: File) -> Bool {
  @author == file.author
    and @uploaded == file.uploaded
    and @restored_from == file.restored_from
    and @bytes == file.bytes
    and @size == file.bytes.blob.size
    and @sha256 == file.bytes.sha256
}

// Whether a file that was already stored has been given a new revision since `before`.
pub spec fn State.has_new_revision(self, before: State, key: RowKey) -> Bool {
  before.files.row(key) is some(was)
    and @files.row(key) is some(now)
    and now.revision > was.revision
}

// A link as it was in one of its drawing's earlier revisions.
pub spec fn State.old_link(self, key: LinkKey, number: Int) -> OldLink? {
  revision = try @revisions.row((key.0, key.1, number))
  revision.links.get(key.2)
}

// Whether this is the newest earlier revision that had the link with exactly this text.
pub spec fn State.last_had(self, key: LinkKey, path: Str, number: Int) -> Bool {
  @old_link(key, number)?.path == path
    and every later: Int { later <= number or @old_link(key, later)?.path != path }
}

// Whether `file` is a stored link's remembered target.
pub spec fn State.remembers(self, key: LinkKey, file: Text) -> Bool {
  link = @links.row(key) else return false
  drawing = @files.row((key.0, key.1)) else return false
  if drawing.restored_from is some(number) { return @old_link(key, number)?.target == file }
  any number: Int {
    @last_had(key, link.path, number) and @old_link(key, number)?.target == file
  }
}

// Whether an old link doesn't open the file that it belonged to, and its author didn't mean that.
pub spec fn State.has_lost(self, key: LinkKey, file: Text) -> Bool {
  @links.row(key)?.is_relinked == false and @remembers(key, file) and not @opens(key, file)
}

// The same, of a link that has come back since `before`, and had no repair then.
pub spec fn State.comes_back_without(self, before: State, key: LinkKey, file: Text) -> Bool {
  @has_new_revision(before, (key.0, key.1))
    and before.repairs.row(key) is none
    and @has_lost(key, file)
}

pub spec fn State.has_repairs_for_old_links(self, before: State) -> Bool {
  every key: LinkKey {
    every file: Text {
      if @comes_back_without(before, key, file) { @repairs.row(key)?.target == file }
    }
  }
}
