// These break each of `State.rules` on purpose. The routes never do, so nothing else would notice
// if a rule were weakened.
import ./history
import ./moves { Step }
import ./rows { new_file, new_project, new_state }

fn new_content(lifetime: Duration) -> Content {
  Content { bytes: attachments.fake_file(), expires: Moment.epoch() + lifetime }
}

fn new_proposal(is_approved: Bool?, change: Change = :move(Move {})) -> Proposal {
  (by, at) = (Person { id: "lia", name: "lia" }, Moment.epoch())
  Proposal {
    change,
    by,
    proposed: at,
    decision: is_approved.map(it => Decision { is_approved: it, by, at }),
  }
}

fn floor_link() -> LinkKey { ("p", "sheet", "floor") }

// Lia leads the projects "p" and "q", and Ana is an author in them.
fn example_state() -> State {
  var state = new_state()
  state.contents.insert(("p", "fresh"), new_content(1h))
  state.contents.insert(("p", "expired"), new_content(0s))
  state.save_file("p", "base", new_file("base/terreo.dwg"), [])
  state.save_file("p", "sheet", new_file("01.dwg"), [
    NamedLink { name: "floor", path: "terreo.dwg" },
  ])
  state.repairs.insert(floor_link(), Repair {
    target: "base",
    proposal: "",
    opened: Moment.epoch(),
  })

  state.proposals.insert(("p", "waiting"), new_proposal(none))
  state.proposals.insert(("p", "held"), new_proposal(none, :upload("y.dwg")))
  state.proposals.insert(("p", "rejected"), new_proposal(false))
  state.projects.insert("q", Project { ..new_project(), created_by: "ana" })
  state.proposals.insert(("q", "waiting"), new_proposal(none))
  state
}

fn is_allowed(member: Str, make_edit: fn(edit State)) -> Bool {
  is_allowed_in(example_state(), member, make_edit)
}

fn is_allowed_in(before: State, member: Str, make_edit: fn(edit State)) -> Bool {
  var after = copy before, tx = saved_state.fake_tx(member, Moment.epoch())
  make_edit(edit after)
  saved_state.run_rules(before, after, edit tx)
  tx.broken_rule is none
}

// Puts a file in project "p". If that replaces a revision, it keeps the old one, as a route has to.
fn State.put_file(edit self, id: Str, take file: File) {
  if file.revision != @file("p", id).revision { history.keep_current(edit self, "p", id) }
  @files.put(("p", id), file)
}

test "a member creates at most 1,000 projects" {
  expect is_allowed("lia", state => for i in 1..1_000 { state.projects.put("{i}", new_project()) })
  expect not is_allowed(
    "lia",
    state => for i in 0..1_000 { state.projects.put("{i}", new_project()) },
  )
}

test "only a lead changes a project" {
  renamed = Project { ..new_project(), name: "Jatobá" }
  expect is_allowed("lia", state => state.projects.put("p", renamed))
  expect not is_allowed(each("ana", "stranger", ""), state => state.projects.put("p", renamed))
}

test "a project keeps a lead" {
  expect not is_allowed("lia", state => state.projects.remove("p"))
  expect not is_allowed("lia", state => state.projects.put("p", Project {
    ..new_project(),
    seats: Map(),
  }))
}

test "a project has at most 500 members" {
  size = each(500, 501)
  var project = new_project()
  for i in project.seats.size..size { project.seats["{i}"] = Seat { name: "{i}", role: :author } }
  expect is_allowed("lia", state => state.projects.put("p", project)) == (size == 500)
}

test "only a member adds or takes contents, but a job may remove those that have expired" {
  expect is_allowed("ana", state => state.contents.insert(("p", "new"), new_content(1h)))
  expect not is_allowed("stranger", state => state.contents.insert(("p", "new"), new_content(1h)))
  expect not is_allowed("", state => state.contents.remove(("p", "fresh")))
  expect is_allowed("", state => state.contents.remove(("p", "expired")))
}

test "only a member adds a file or changes a link" {
  member = each("ana", "stranger")
  expect is_allowed(member, state => state.save_file("p", "new", new_file("x.dwg"), []))
    == (member == "ana")
  expect is_allowed(member, state => {
    history.keep_current(edit state, "p", "sheet")
    state.save_file("p", "sheet", new_file("01.dwg", 2), [])
  }) == (member == "ana")
}

test "a link isn't dropped or rewritten while its drawing stays at its revision" {
  member = each("ana", "lia")
  expect not is_allowed(member, state => state.links.remove(floor_link()))
  expect not is_allowed(member, state => state.links.put(floor_link(), StoredLink {
    path: "x.dwg",
  }))
}

type LinkEdit = drop | rewrite | add | rename
type Saved = nothing | same_revision | earlier_revision | next_revision | other_file | move

test "a drawing's links change with its own next revision, and with nothing else" {
  (link_edit, saved) = (each(LinkEdit.all), each(Saved.all))
  expect is_allowed("lia", state => {
    if link_edit is :drop | :rename { state.links.remove(floor_link()) }
    if link_edit is :rewrite { state.links.put(floor_link(), StoredLink { path: "x.dwg" }) }
    if link_edit is :add | :rename {
      state.links.put(("p", "sheet", "ground"), StoredLink { path: "terreo.dwg" })
    }

    match saved {
      :nothing => {}
      :same_revision => state.files.put(("p", "sheet"), new_file("01.dwg"))
      :earlier_revision => state.put_file("sheet", new_file("01.dwg", 0))
      :next_revision => state.put_file("sheet", new_file("01.dwg", 2))
      :other_file => state.put_file("base", new_file("base/terreo.dwg", 2))
      :move => {
        state.files.put(("p", "sheet"), new_file("02.dwg"))
        state.approve_move()
      }
    }
  }) == (saved is :next_revision)
}

test "a link isn't stored without its drawing" {
  link = StoredLink { path: "x.dwg" }
  expect not is_allowed("lia", state => state.links.put(("p", "none", "floor"), link))
}

test "a file doesn't get other bytes at the same revision" {
  floor = File { ..new_file("base/terreo.dwg"), bytes: attachments.fake_file("a floor") }
  var before = example_state()
  before.files.put(("p", "base"), floor)
  swapped = File { ..floor, bytes: attachments.fake_file("another floor") }
  expect not is_allowed_in(
    before,
    each("ana", "lia"),
    state => state.files.put(("p", "base"), swapped),
  )
}

type FileEdit = nothing | bytes | author | authors_name | uploaded

fn File.edited(self, file_edit: FileEdit) -> File {
  match file_edit {
    :nothing => self
    :bytes => File { ..self, bytes: attachments.fake_file("other") }
    :author => File { ..self, author: Person { ..@author, id: "beto" } }
    :authors_name => File { ..self, author: Person { ..@author, name: "beto" } }
    :uploaded => File { ..self, uploaded: @uploaded + 1s }
  }
}

test "a file's bytes, author and upload time change with its next revision, and not with a move" {
  (file_edit, revision, is_moved) = (each(FileEdit.all), each(0..=3), each(true, false))
  path: FilePath = if is_moved { "x.dwg" } else { "base/terreo.dwg" }
  expect is_allowed("lia", state => {
    state.put_file("base", new_file(path, revision).edited(file_edit))
    if is_moved { state.approve_move() }
  }) == (revision == 2 or (revision == 1 and file_edit is :nothing))
}

test "not even a lead removes a file" {
  expect not is_allowed("lia", state => state.files.remove(("p", "base")))
}

test "only a member decides on a proposal, and a decision is final" {
  expect is_allowed("lia", state => state.proposals.put(("p", "waiting"), new_proposal(false)))
  expect not is_allowed(
    "stranger",
    state => state.proposals.put(("p", "waiting"), new_proposal(false)),
  )
  expect not is_allowed("lia", state => state.proposals.put(("p", "rejected"), new_proposal(none)))
}

fn State.approve_move(edit self) { @proposals.put(("p", "waiting"), new_proposal(true)) }

test "only a lead moves a file, or approves a proposal" {
  member = each("lia", "ana")
  expect is_allowed(member, state => {
    state.files.put(("p", "base"), new_file("x.dwg"))
    state.approve_move()
  }) == (member == "lia")

  expect is_allowed(member, state => state.approve_move()) == (member == "lia")
}

type Alongside =
  | nothing
  | approval
  | rejection
  | approval_of_upload
  | approval_elsewhere
  | own_proposal

test "even a lead moves a file or the search folders only by approving a move that was waiting" {
  (alongside, moves_file) = (each(Alongside.all), each(true, false))
  expect is_allowed("lia", state => {
    if moves_file {
      state.files.put(("p", "base"), new_file("x.dwg"))
    } else {
      state.projects.put("p", Project { ..new_project(), search_folders: ["base"] })
    }

    match alongside {
      :nothing => {}
      :approval => state.approve_move()
      :rejection => state.proposals.put(("p", "waiting"), new_proposal(false))
      :approval_of_upload =>
        state.proposals.put(("p", "held"), new_proposal(true, :upload("y.dwg")))
      :approval_elsewhere => state.proposals.put(("q", "waiting"), new_proposal(true))
      :own_proposal => state.proposals.put(("p", "new"), new_proposal(true))
    }
  }) == (alongside is :approval)
}

fn may_close_repair(revision: Int, name: LinkName, path: LinkPath) -> Bool {
  is_allowed("ana", state => {
    if revision > 1 { history.keep_current(edit state, "p", "sheet") }
    state.save_file("p", "sheet", new_file("01.dwg", revision), [NamedLink { name, path }])
    state.repairs.remove(floor_link())
  })
}

test "a repair closes only with a new revision, whose link reaches the target" {
  expect may_close_repair(2, "floor", "base/terreo.dwg")
  expect not may_close_repair(1, "floor", "base/terreo.dwg")
  expect not may_close_repair(2, "other", "base/terreo.dwg")
  expect not may_close_repair(2, "floor", each("terreo.dwg", "01.dwg"))
}

test "a repair doesn't close without a revision, even if its link is right already" {
  var before = example_state()
  before.links.put(floor_link(), StoredLink { path: "base/terreo.dwg" })
  expect not is_allowed_in(before, "ana", state => state.repairs.remove(floor_link()))
}

test "a link that climbs too far, or is absolute, doesn't close a repair" {
  expect may_close_repair(2, "floor", each(`x\..\BASE\terreo.dwg`, "base/x/.././terreo.dwg"))
  expect not may_close_repair(
    2,
    "floor",
    each("../base/terreo.dwg", "base/../terreo.dwg", "/base/terreo.dwg"),
  )
}

test "a repair's target doesn't change without a revision" {
  retargeted = Repair { target: "sheet", proposal: "", opened: Moment.epoch() }
  expect not is_allowed("lia", state => state.repairs.put(floor_link(), retargeted))
}

// Whether the example may get `count` more of a row, and may not get one more than that.
fn has_room_for(count: Int, add: fn(edit State, Text)) -> Bool {
  is_allowed("lia", state => for i in 0..count { add(edit state, "{i}") })
    and not is_allowed("lia", state => for i in 0..=count { add(edit state, "{i}") })
}

test "a project has a quota of files, links, repairs and proposals" {
  set_time_limit(120s)
  repair = Repair { target: "base", proposal: "", opened: Moment.epoch() }
  expect has_room_for(10_000 - 2, (state, id) => state.files.put(("p", id), new_file(id)))
  expect has_room_for(50_000 - 1, (state, id) => {
    state.put_file("sheet", new_file("01.dwg", 2))
    state.links.put(("p", "sheet", id), StoredLink { path: "x" })
  })

  expect has_room_for(100_000 - 1, (state, id) => state.repairs.put(("p", "sheet", id), repair))
  expect has_room_for(1_000 - 2, (state, id) => state.proposals.put(("p", id), new_proposal(none)))
  expect has_room_for(
    100_000 - 3,
    (state, id) => state.proposals.put(("p", id), new_proposal(false)),
  )
}

fn lias_file() -> File {
  File { ..new_file("y.dwg"), author: Person { id: "lia", name: "lia" } }
}

// Lia proposes a file at y.dwg.
fn State.hold(edit self, id: Str, upload: Upload) {
  @proposals.put(("p", id), new_proposal(none, :upload("y.dwg")))
  @held.put(("p", id), upload)
}

test "held files can have as many links between them as the project could take" {
  links = List.filled_by(500, i => NamedLink { name: "{i}", path: "x" })
  upload = Upload { file: lias_file(), links }
  expect has_room_for(50_000 / 500, (state, id) => state.hold(id, upload))
}

fn proposed_by(member: Str, take proposal: Proposal) -> Proposal {
  Proposal { ..proposal, by: Person { id: member, name: member } }
}

test "an author's 100,000 rejected moves don't stop a lead from proposing one" {
  set_time_limit(120s)
  var full = example_state()
  for i in 0..100_000 - 3 {
    full.proposals.put(("p", "{i}"), proposed_by("ana", new_proposal(false)))
  }

  expect is_allowed_in(full, "lia", state => state.proposals.put(("p", "new"), new_proposal(none)))
}

test "whatever one member has proposed and had decided, the others can still propose and decide" {
  set_time_limit(120s)
  (busy, other) = each(("ana", "lia"), ("lia", "ana"))
  (is_approved, change) = (each(true, false), each(Change.move(Move {}), Change.upload("y.dwg")))
  var full = example_state()
  for i in full.proposals.count_under("p")..100_000 {
    full.proposals.put(("p", "{i}"), proposed_by(busy, new_proposal(is_approved, change)))
  }

  expect is_allowed_in(full, other, state => {
    state.proposals.put(("p", "new"), proposed_by(other, new_proposal(none, change)))
  })

  expect is_allowed_in(full, "lia", state => state.approve_move())
}

fn move_of_base(to: FolderPath) -> Change { :move(Move { steps: [Step { from: "base", to }] }) }

fn new_upload() -> Upload {
  links = [
    NamedLink { name: "floor", path: "base/terreo.dwg" },
    NamedLink { name: "logo", path: "logo.png" },
  ]
  Upload { file: new_file("y.dwg"), links, saved_targets: Map.of_pairs([("floor", "base")]) }
}

// Ana has proposed moving base to arq/base, and has sent a drawing that's held.
fn state_with_anas_proposals() -> State {
  var state = example_state()
  state.proposals.put(
    ("p", "waiting"),
    proposed_by("ana", new_proposal(none, move_of_base("arq/base"))),
  )
  state.proposals.put(("p", "held"), proposed_by("ana", new_proposal(none, :upload("y.dwg"))))
  state.held.put(("p", "held"), new_upload())
  state
}

test "a waiting move isn't given another destination or proposer" {
  edited = each(
    proposed_by("ana", new_proposal(none, move_of_base("lixo/base"))),
    proposed_by("lia", new_proposal(none, move_of_base("arq/base"))),
  )

  expect not is_allowed_in(state_with_anas_proposals(), each("ana", "lia"), state => {
    state.proposals.put(("p", "waiting"), edited)
  })
}

type ProposalEdit = nothing | steps | search_folders | kind | proposer | proposers_name | time

fn Proposal.edited(self, proposal_edit: ProposalEdit) -> Proposal {
  :move(move) = @change else panic("it's a move")
  match proposal_edit {
    :nothing => self
    :steps => Proposal { ..self, change: move_of_base("lixo/base") }
    :search_folders => Proposal { ..self, change: :move(Move { ..move, search_folders: ["lixo"] }) }
    :kind => Proposal { ..self, change: :upload("y.dwg") }
    :proposer => Proposal { ..self, by: Person { ..@by, id: "lia" } }
    :proposers_name => Proposal { ..self, by: Person { ..@by, name: "lia" } }
    :time => Proposal { ..self, proposed: @proposed + 1s }
  }
}

test "a proposal only gains a decision, and isn't edited along with it" {
  (proposal_edit, is_approved) = (each(ProposalEdit.all), each(none, some(true), some(false)))
  sent = proposed_by("ana", new_proposal(is_approved, move_of_base("arq/base")))
  expect is_allowed_in(state_with_anas_proposals(), "lia", state => {
    state.proposals.put(("p", "waiting"), sent.edited(proposal_edit))
  }) == (proposal_edit is :nothing)
}

test "a proposal isn't removed, since another could then take its id" {
  expect not is_allowed("lia", state => state.proposals.remove(("p", "waiting")))
}

test "nobody proposes in another's name" {
  by = Person { id: each("ana", "lia"), name: each("ana", "lia") }
  proposal = Proposal { ..new_proposal(none), by }
  expect is_allowed("lia", state => state.proposals.put(("p", "new"), proposal))
    == (by == Person { id: "lia", name: "lia" })
}

test "a held file's bytes and links aren't swapped" {
  upload = new_upload()
  swapped =
    each(Upload { ..upload, file: upload.file.edited(:bytes) }, Upload { ..upload, links: [] })
  expect not is_allowed_in(state_with_anas_proposals(), each("ana", "lia"), state => {
    state.held.put(("p", "held"), swapped)
  })
}

type UploadEdit =
  | file(FileEdit)
  | path
  | revision
  | link_path
  | link_name
  | extra_link
  | forgotten
  | retargeted

fn Upload.edited(self, upload_edit: UploadEdit) -> Upload {
  var edited = copy self
  match upload_edit {
    :file(file_edit) => edited.file = @file.edited(file_edit)
    :path => edited.file.path = "z.dwg"
    :revision => edited.file.revision += 1
    :link_path => edited.links[1].path = "x.png"
    :link_name => edited.links[1].name = "selo"
    :extra_link => edited.links.push(NamedLink { name: "selo", path: "selo.dwg" })
    :forgotten => _ = edited.saved_targets.swap_remove("floor")
    :retargeted => edited.saved_targets["floor"] = "sheet"
  }

  edited
}

test "all that changes in a held file is that an unsaved link's target is saved" (
  upload_edit: UploadEdit,
  is_connected: Bool,
) {
  var upload = new_upload().edited(upload_edit)
  if is_connected { upload.saved_targets["logo"] = "base" }
  expect is_allowed_in(
    state_with_anas_proposals(),
    "lia",
    state => state.held.put(("p", "held"), upload),
  ) == (upload_edit is :file(:nothing))
}

test "a held file goes only as its proposal is decided" {
  is_approved = each(none, some(true), some(false))
  expect is_allowed_in(state_with_anas_proposals(), "lia", state => {
    state.proposals.put(
      ("p", "held"),
      proposed_by("ana", new_proposal(is_approved, :upload("y.dwg"))),
    )
    state.held.remove(("p", "held"))
  }) == (is_approved is not none)
}

test "a held file comes only with a new proposal, of its path and by its author" {
  upload = Upload { file: lias_file(), links: [] }
  expect is_allowed("lia", state => state.hold("new", upload))
  expect not is_allowed("lia", state => state.held.put(("p", each("new", "held")), upload))
  other =
    upload.edited(each(UploadEdit.path, UploadEdit.file(:author), UploadEdit.file(:authors_name)))
  expect not is_allowed("lia", state => state.hold("new", other))
}

fn first_revision() -> RevisionKey { ("p", "sheet", 1) }

// The sheet is at revision 2.
fn state_with_history() -> State {
  var state = example_state()
  state.put_file("sheet", new_file("01.dwg", 2))
  state
}

type RevisionEdit = nothing | author | uploaded | size | sha256 | source | other_bytes | no_bytes

fn State.edit_first_revision(edit self, revision_edit: RevisionEdit) {
  _ = @revisions.update(first_revision(), revision => match revision_edit {
    :nothing => {}
    :author => revision.author.name = "beto"
    :uploaded => revision.uploaded += 1s
    :size => revision.size += 1
    :sha256 => revision.sha256 = "0"
    :source => revision.restored_from = 0
    :other_bytes => revision.bytes = attachments.fake_file("other")
    :no_bytes => revision.bytes = none
  })
}

test "a revision isn't replaced unless it goes into the history as it was" {
  expect not is_allowed("lia", state => state.files.put(("p", "sheet"), new_file("01.dwg", 2)))
  revision_edit = each(RevisionEdit.all)
  expect is_allowed("lia", state => {
    state.put_file("sheet", new_file("01.dwg", 2))
    state.edit_first_revision(revision_edit)
  }) == (revision_edit is :nothing)
}

test "all that changes in an earlier revision is that a lead discards its bytes" {
  (member, revision_edit) = (each("lia", "ana", "stranger", ""), each(RevisionEdit.all))
  expect is_allowed_in(
    state_with_history(),
    member,
    state => state.edit_first_revision(revision_edit),
  ) == (revision_edit is :nothing or (revision_edit is :no_bytes and member == "lia"))
}

test "an earlier revision isn't removed, and its links aren't forgotten" {
  before = state_with_history()
  expect not is_allowed_in(before, "lia", state => state.revisions.remove(first_revision()))
  is_dropped = each(true, false)
  expect not is_allowed_in(before, "lia", state => {
    _ = state.revisions.update(first_revision(), revision => {
      if is_dropped { revision.links = Map() } else { revision.links["floor"].target = none }
    })
  })
}

test "the history gains no revision but the one that's being replaced" {
  (number, is_replacing) = (each(0, 2), each(true, false))
  expect not is_allowed("lia", state => {
    if is_replacing { state.put_file("sheet", new_file("01.dwg", 2)) }
    state.revisions.put(("p", "sheet", number), new_file("01.dwg").as_revision(Map()))
  })

  expect not is_allowed("lia", state => history.keep_current(edit state, "p", "sheet"))
}

test "a restore replaces a repair only with one to the link's own target, unless it's relinked" {
  // In revision 1 the link belonged to the base, and its repair now leads to another file.
  var before = state_with_history()
  before.save_file("p", "other", new_file("x.dwg"), [])
  repair = Repair { target: "other", proposal: "", opened: Moment.epoch() }
  before.repairs.put(floor_link(), repair)

  (is_restored, is_relinked) = (each(true, false), each(true, false))
  (path, target): (LinkPath, Text?) = (
    each("terreo.dwg", "base/terreo.dwg", "x.dwg"),
    each(none, some("base"), some("other"), some("sheet")),
  )
  is_overruled = is_restored and not is_relinked
  is_right = if target is none {
    path == if is_overruled { "base/terreo.dwg" } else { "x.dwg" }
  } else {
    is_overruled and target == "base"
  }

  expect is_allowed_in(before, "ana", state => {
    state.put_file("sheet", File {
      ..new_file("01.dwg", 3),
      restored_from: if is_restored { 1 } else { none },
    })

    state.links.put(floor_link(), StoredLink { path, is_relinked })
    state.repairs.remove(floor_link())
    if target is some(file) {
      state.repairs.put(floor_link(), Repair { ..repair, target: file, proposal: none })
    }
  }) == is_right
}
