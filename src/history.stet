// A file's revisions. The current one is worked out from the file's own rows, and is stored only as
// it's replaced.
import error
import server/attachments
import ./catalog { FollowedLink }
import ./layout { FileId }
import ./state { LinkKey, OldLink, Revision, State }

fn current(state: State, project: Str, id: Str) -> Revision {
  state.file(project, id).as_revision(current_links(state, project, id))
}

// A drawing's links, each with the file that it belongs to now.
fn current_links(state: State, project: Str, drawing: Str) -> Map<Text, OldLink> {
  claim state.links_match((project, drawing), result)

  var links = Map<Text, OldLink>()
  for FollowedLink { link, found } in catalog.follow_links(state, project, drawing) {
    invariant every name, added in links { state.link_matches((project, drawing, name), added) }

    links[link.name] = OldLink { path: link.path, target: link.repair_target else found?.file }
  }

  links
}

// Call this just before a file gets its next revision.
pub fn keep_current(edit state: State, project: Str, id: Str) {
  revision = current(state, project, id)
  state.revisions.insert((project, id, state.file(project, id).revision), revision)
}

// Fails with 404 unless the file has this revision, whether it's the current one or an earlier one.
pub fn find(state: State, project: Str, id: Str, number: Int) -> Revision {
  file = error.found(state.files.get((project, id)))
  if number == file.revision { return current(state, project, id) }
  error.found(state.revisions.get((project, id, number)))
}

// The same, but it refuses the current revision.
pub fn find_earlier(state: State, project: Str, id: Str, number: Int) -> Revision {
  if state.files.get((project, id))?.revision == number {
    fail error.conflict("that's the file's current revision", code: "is_current")
  }

  error.found(state.revisions.get((project, id, number)))
}

pub fn kept_bytes(revision: Revision) -> attachments.File {
  revision.bytes else fail error.new(410, "a lead has discarded its bytes", code: "discarded")
}

// The store frees the bytes once no other row has them, as a restored revision's may.
pub fn discard(edit state: State, project: Str, id: Str, number: Int) {
  claim state.revisions.differs_only_at((old state).revisions, (project, id, number))

  revision = find_earlier(state, project, id, number)
  if revision.bytes is none { return }
  state.revisions.put((project, id, number), Revision { ..revision, bytes: none })
}

// The file that a link of a drawing's current revision belonged to in an earlier one.
pub fn remembered_target(state: State, key: LinkKey, path: Str) -> FileId? {
  claim if state.links.row(key)?.path == path {
    every file: Text { (result == file) == state.remembers(key, file) }
  }

  (project, drawing, name) = key
  number = try (state.file(project, drawing).restored_from else newest_with(state, key, path))
  try state.revisions.read((project, drawing, number), revision => revision.links.get(name)?.target)
}

// The number of the newest earlier revision that has this link, with this very text.
fn newest_with(state: State, key: LinkKey, path: Str) -> Int? {
  claim if result is some(number) {
    state.last_had(key, path, number)
  } else {
    every number: Int { state.old_link(key, number)?.path != path }
  }

  rows = state.revisions.all_with_key(it => it.link, (key.0, key.1, key.2, path))
  rows.reversed().limit(1).keys().first().map(found => found.2)
}
