// An old link that comes back, in an upload or a restore, opens the file that it belonged to or has
// a repair that leads there.
part of state

fn check_old_links(before: State, after: State, tx: Tx) {
  if not tx.skips_proof {
    proved require after.has_repairs_for_old_links(before)
    proved require every key: LinkKey { after.restored_link_keeps_its_file(before, key) }
  }
}

pub spec fn State.has_repairs_for_old_links(self, before: State) -> Bool {
  every key: LinkKey {
    every file: Text {
      if @comes_back_without(before, key, file) { @repairs.row(key)?.target == file }
    }
  }
}

// A restored link belongs to the file that it did in the restored revision, unless it's relinked.
// So it opens that file and has no repair, or else its repair leads there.
pub spec fn State.restored_link_keeps_its_file(self, before: State, key: LinkKey) -> Bool {
  number = @files.row((key.0, key.1))?.restored_from else return true
  target = before.old_link(key, number)?.target else return true
  not @has_new_revision(before, (key.0, key.1))
    or @links.row(key)?.is_relinked == true
    or @belongs_to(key, target)
}

// Whether a link has come back since `before` and has lost this file, with no repair to judge it
// by.
pub spec fn State.comes_back_without(self, before: State, key: LinkKey, file: Text) -> Bool {
  @has_new_revision(before, (key.0, key.1)) and @judges_afresh(before, key) and @has_lost(key, file)
}

// Whether the link had no repair in `before`, or a restore has since overruled it.
pub spec fn State.judges_afresh(self, before: State, key: LinkKey) -> Bool {
  before.repairs.row(key) is none
    or (@has_new_revision(before, (key.0, key.1)) and @overrules(before, key))
}

// Whether this is a restored link that isn't relinked, and that belonged to another file than the
// one that its name's repair in `before` leads to.
pub spec fn State.overrules(self, before: State, key: LinkKey) -> Bool {
  repair = before.repairs.row(key) else return false
  number = @files.row((key.0, key.1))?.restored_from else return false
  target = @old_link(key, number)?.target else return false
  target != repair.target and @links.row(key)?.is_relinked == false
}

// Whether an old link doesn't open the file that it belonged to, and its author didn't mean that.
pub spec fn State.has_lost(self, key: LinkKey, file: Text) -> Bool {
  @links.row(key)?.is_relinked == false and @remembers(key, file) and not @opens(key, file)
}

// Whether `file` is a stored link's remembered target.
pub spec fn State.remembers(self, key: LinkKey, file: Text) -> Bool {
  link = @links.row(key) else return false
  drawing = @files.row((key.0, key.1)) else return false
  if drawing.restored_from is some(number) { return @old_link(key, number)?.target == file }
  any number: Int {
    @last_had(key, link.path, number) and @old_link(key, number)?.target == file
  }
}

// Whether this is the newest earlier revision that had the link with exactly this text.
pub spec fn State.last_had(self, key: LinkKey, path: Str, number: Int) -> Bool {
  @old_link(key, number)?.path == path
    and every later: Int { later <= number or @old_link(key, later)?.path != path }
}

// A link as it was in one of its drawing's earlier revisions.
pub spec fn State.old_link(self, key: LinkKey, number: Int) -> OldLink? {
  revision = try @revisions.row((key.0, key.1, number))
  revision.links.get(key.2)
}
