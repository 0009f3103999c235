// The routes that add a file or give it a revision. Each is the second half of an upload, which
// gives bytes a path and a list of links, or else a restore, which takes those from the file's
// history.
import error
import json { Json }
import server/http { Accepted, Created, Reply, Request, Response, SignedIn }
import server/verbs { Verbs }
import ./access
import ./contents
import ./files
import ./history
import ./paths { FilePath }
import ./plans
import ./proposals
import ./revision_repairs
import ./sites
import ./state {
  database, File, held_targets_stay, LinkKey, Links, NamedLink, Proposal, RowKey, State, Upload,
}

pub fn add_routes(edit router: http.Router<Text>) {
  router.write("POST /projects/:project/files", add)
  router.write("PUT /projects/:project/files/:id", revise)
  router.write("POST /projects/:project/files/:id/restore", restore)
}

data NewFile is Json { path: FilePath, content: Text, links: Links }

// Answers 201 with the file, or 202 with a proposal if it would capture another file's links.
fn add(caller: SignedIn<Text>, request: Request, project: Str, new: NewFile) -> Response {
  access.write(caller, request, project, (state, tx, member) => {
    bytes = contents.claim_bytes(edit state, member, new.content)
    file = File { path: new.path, revision: 1, author: member.person(), uploaded: tx.now, bytes }
    (id, upload) = (tx.new_id(), Upload { file, links: new.links })
    plan = plans.for_upload(state, member.project, id, upload)
    if plan.is_harmless() {
      plan.carry_out(edit state, member.project, id, tx.now)
      return Created(files.view(state, member, id)).respond()
    }

    proposal = Proposal { change: :upload(new.path), by: member.person(), proposed: tx.now }
    state.proposals.insert(member.key(id), proposal)
    state.held.insert(member.key(id), upload)
    Accepted(proposals.view(id, proposal)).respond()
  })
}

// `replaces` is the revision that the author started from, so that nobody overwrites unseen work.
// `relinked` names the links that they mean as they stand, whatever those once belonged to.
data NewRevision is Json {
  replaces: Int,
  content: Text,
  links: Links,
  relinked: List<Text>? = none,
}

// A revision stays at its file's path, so it can't capture a link, and is never held.
fn revise(
  caller: SignedIn<Text>,
  request: Request,
  project: Str,
  id: Str,
  new: NewRevision,
) -> Response {
  access.write(caller, request, project, (state, tx, member) => {
    current = file_at_revision(state, member.key(id), new.replaces)
    relinked = checked_names(new.relinked else [], new.links)
    bytes = contents.claim_bytes(edit state, member, new.content)
    file = File {
      ..current,
      revision: current.revision + 1,
      author: member.person(),
      uploaded: tx.now,
      bytes,
      restored_from: none,
    }

    save_revision(edit state, member.project, id, file, new.links, relinked)
    http.json_of(200, files.view(state, member, id))
  })
}

data Restore is Json { replaces: Int, revision: Int, relinked: List<Text>? = none }

fn restore(
  caller: SignedIn<Text>,
  request: Request,
  project: Str,
  id: Str,
  wanted: Restore,
) -> Response {
  // It names the revision that was chosen, so `State.rules` holds it to that one's bytes and links.
  claim before save_revision(_, _, drawing, saved, _, _) {
    drawing == id and saved.restored_from == wanted.revision
  }

  access.write(caller, request, project, (state, tx, member) => {
    current = file_at_revision(state, member.key(id), wanted.replaces)
    chosen = history.find_earlier(state, member.project, id, wanted.revision)
    file = File {
      ..current,
      revision: current.revision + 1,
      author: member.person(),
      uploaded: tx.now,
      bytes: history.kept_bytes(chosen),
      restored_from: wanted.revision,
    }

    links = chosen.named_links()
    relinked = checked_names(wanted.relinked else [], links)
    save_revision(edit state, member.project, id, file, links, relinked)
    http.json_of(200, files.view(state, member, id))
  })
}

fn file_at_revision(state: State, key: RowKey, revision: Int) -> File {
  file = error.found(state.files.get(key))
  if file.revision != revision {
    fail error.conflict("the file is at revision {file.revision}", code: "stale_revision")
  }

  file
}

fn checked_names(relinked: [Text], links: [NamedLink]) -> Set<Text> {
  names = Set.of(relinked)
  if not names.all(name => links.any(link => link.name == name)) {
    fail error.with_field(error.bad_request("must only name this revision's links"), "relinked")
  }

  names
}

fn save_revision(
  edit state: State,
  project: Str,
  id: Str,
  file: File,
  links: [NamedLink],
  relinked: Set<Text>,
) {
  proved require state.files.row((project, id)) is some(current)
    and file.path == current.path
    and file.revision > current.revision
  claim every key: LinkKey { state.keeps_repair(old state, key) }

  // An author who uploads a correct link isn't left with its repair.
  claim every key: LinkKey {
    not (key.0 == project and key.1 == id and state.is_correct(key))
  }

  // It opens a repair for each old link that needs one, and for nothing else.
  claim state.has_repairs_for_old_links(old state)
  claim every key: LinkKey {
    if state.judges_afresh(old state, key) and state.repairs.row(key) is some(repair) {
      state.comes_back_without(old state, key, repair.target)
    }
  }

  // It stores this file, and the one that it replaces goes into the history.
  claim state.files.differs_only_at((old state).files, (project, id))
  claim identical(state.files.row((project, id)), some(file))
  claim (old state).files.row((project, id)) is some(was)
    and (old state).revisions.row((project, id, was.revision)) is none
    and state.revisions.differs_only_at((old state).revisions, (project, id, was.revision))
    and state.revisions.row((project, id, was.revision)) is some(kept)
    and kept.is_of(was)
    and (old state).links_match((project, id), kept.links)
  claim every key: LinkKey {
    (key.0 == project and key.1 == id)
      or identical(state.links.row(key), (old state).links.row(key))
  }

  // It stores these links, and only those that the author named are let off.
  claim state.has_just_links(project, id, links)
  claim every name: Text {
    if state.links.row((project, id, name)) is some(link) { link.is_relinked == relinked.has(name) }
  }

  claim every other: Text { state.harms_nothing(old state, other) }
  claim every other: Text { state.has_repairs_for_harm(old state, other) }
  claim every key: RowKey { state.keeps_held_targets(old state, key) }
  claim state.differs_only_in(old state, project)
  claim every key: RowKey {
    state.files.row(key)?.path == (old state).files.row(key)?.path
  }

  spec before = state
  history.keep_current(edit state, project, id)
  state.save_file(project, id, file, links, relinked)

  // The claim about its links isn't proved without this step.
  prove state.has_just_links(project, id, links)
  spec saved = state
  revision_repairs.update(edit state, project, id, file.uploaded)
  prove every key: LinkKey {
    if state.judges_afresh(before, key) and state.repairs.row(key) is some(repair) {
      key.0 == project and key.1 == id and saved.has_lost(key, repair.target)
    }
  }

  prove every key: RowKey { state.keeps_held_targets(before, key) } by {
    prove sites.are_same_everywhere(sites.of(before, key.0), sites.of(state, key.0))
    held_targets_stay(before, state, key)
  }

  prove every other: Text {
    sites.is_harmless(sites.of(before, other), sites.of(state, other))
  } by {
    sites.staying_is_harmless(sites.of(before, other), sites.of(state, other))
  }
}
