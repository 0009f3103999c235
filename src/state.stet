// The stored data.
part state_rules
part rules/captures, rules/held, rules/history, rules/members, rules/moves, rules/old_links
part rules/proposals, rules/quotas, rules/repairs, rules/revisions

import json { Json }
import server/attachments
import server/saved_state { Tx }
import server/store
import ./catalog
import ./effects { Reference }
import ./layout { FileId }
import ./moves { Move }
import ./paths { FilePath, FolderPath, Key, Link, LinkPath, Path }
import ./sites { Site }

pub type ProjectId = Text
pub type MemberId = Text

// A row's project, and its id.
pub type RowKey = (ProjectId, Text)

pub type Role = lead | author
pub Role is Json

// A person's place in a project. Accounts can't be renamed, so the name is kept here.
pub data Seat { name: Text, role: Role }

pub data Project {
  name: Text,
  created_by: MemberId,
  seats: Map<MemberId, Seat>,
  search_folders: List<FolderPath> = [],
}

pub data ProjectIndexes { member: store.Index<MemberId>, creator: store.Index<MemberId> }

pub ProjectIndexes is store.Indexes<ProjectId, Project> {
  fn add_keys(edit self, _id: ProjectId, project: Project) {
    claim every id: MemberId {
      @member.has(id) == ((old @member).has(id) or project.seats.has(id))
    }

    @creator.add(project.created_by)
    for member, _ in project.seats { @member.add(member) }
  }
}

// Bytes that have been received, and that no file has yet.
pub data Content { bytes: attachments.File, expires: Moment }

pub data ContentIndexes { expires: store.Due }

pub ContentIndexes is store.Indexes<RowKey, Content> {
  fn add_keys(edit self, _key: RowKey, content: Content) { @expires.add(content.expires) }
}

pub data Person { id: MemberId, name: Text }

// A file keeps its id wherever it's moved. Its author is whoever uploaded or restored this
// revision.
pub data File {
  path: FilePath,
  revision: Int,
  author: Person,
  uploaded: Moment,
  bytes: attachments.File,
  restored_from: Int? = none,
}

// `place` has the same keys as `path`, each as one text, since a proof can only follow a search by
// prefix in those.
pub data FileIndexes {
  path: store.Index<(ProjectId, Text)>,
  place: store.Index<Text>,
  name: store.Index<(ProjectId, Key)>,
}

pub FileIndexes is store.Indexes<RowKey, File> {
  fn add_keys(edit self, key: RowKey, file: File) {
    path = Path.read(file.path)
    @path.add_unique((key.0, paths.sort_key(path.keys)))
    @place.add(place_key(key.0, path.keys))
    @name.add((key.0, path.name()))
  }
}

pub fn place_key(project: Str, keys: [Key]) -> Text {
  claim result == place_key_in(project, keys)

  "{project}/{paths.sort_key(keys)}"
}

pub spec fn place_key_in(project: Str, keys: [[u8]]) -> [u8] {
  opaque
  project.bytes + "/" + paths.sort_key_in(keys)
}

pub type Files = store.Table<RowKey, File, store.InMemory, FileIndexes>

// The drawing's own name for a link, such as an xref's. It says which link is which from one
// revision to the next, which their paths can't once two files have traded places.
pub type LinkName = Text where 1 <= it.size <= 255

pub data NamedLink is Json { name: LinkName, path: LinkPath }

pub type Links = List<NamedLink>
  where it.size <= 500 and Set.of(it.map(link => link.name)).size == it.size,
    "must be at most 500 links, with different names"

// A link's project, its drawing and its name.
pub type LinkKey = (ProjectId, FileId, Text)

// `is_relinked` if this revision's author meant it as it stands, whatever it once belonged to.
pub data StoredLink { path: LinkPath, is_relinked: Bool = false }

// `descent` is the part of a relative link that's left once it has climbed, such as base/planta.dwg
// for ../base/planta.dwg. Unlike the place that it leads to, that doesn't change with a move.
pub data LinkIndexes {
  file_name: store.Index<(ProjectId, Key)>,
  descent: store.Index<(ProjectId, Text, FileId)>,
}

pub LinkIndexes is store.Indexes<LinkKey, StoredLink> {
  fn add_keys(edit self, key: LinkKey, stored: StoredLink) {
    link = Link.read(stored.path)
    @file_name.add((key.0, link.name))
    if not link.is_absolute {
      @descent.add((key.0, paths.sort_key(link.folders + [link.name]), key.1))
    }
  }
}

// A revision's project, its file and its number.
pub type RevisionKey = (ProjectId, FileId, Int)

// `target` is the file that the link belonged to when its revision was replaced.
pub data OldLink { path: LinkPath, target: FileId? }

// What a file was until it was replaced. `bytes` is none once a lead has discarded them.
pub data Revision {
  author: Person,
  uploaded: Moment,
  size: Int,
  sha256: Text,
  bytes: attachments.File?,
  restored_from: Int?,
  links: Map<Text, OldLink>,  // by their names
}

pub fn File.as_revision(self, take links: Map<Text, OldLink>) -> Revision {
  Revision {
    author: @author,
    uploaded: @uploaded,
    size: @bytes.blob.size,
    sha256: @bytes.sha256,
    bytes: @bytes,
    restored_from: @restored_from,
    links,
  }
}

pub fn Revision.named_links(self) -> List<NamedLink> {
  claim every link in result { @links.get(link.name)?.path == link.path }
  claim every name, _ in @links {
    any link in result { link.name == name }
  }

  @links.map((name, link) => NamedLink { name, path: link.path })
}

// A link's key, and its text.
pub type WrittenLink = (ProjectId, FileId, Text, Text)

pub data RevisionIndexes { link: store.Index<WrittenLink> }

pub RevisionIndexes is store.Indexes<RevisionKey, Revision> {
  fn add_keys(edit self, key: RevisionKey, revision: Revision) {
    claim every written: WrittenLink {
      @link.has(written) == ((old @link).has(written) or revision.is_indexed_under(key, written))
    }

    for name, link in revision.links {
      invariant every written: WrittenLink {
        is_added = revision.is_indexed_under(key, written) and not _rest.has(written.2)
        @link.has(written) == ((old @link).has(written) or is_added)
      }

      @link.add((key.0, key.1, name, link.path))
    }
  }
}

spec fn Revision.is_indexed_under(self, key: RevisionKey, link: WrittenLink) -> Bool {
  link.0 == key.0 and link.1 == key.1 and @links.get(link.2)?.path == link.3
}

// An open repair, which has its link's key. `target` is the file that the link reached before
// `proposal` was approved. For an old link that came back, there's no proposal.
pub data Repair { target: FileId, proposal: Text?, opened: Moment }

// A new file. While it's held, a link's *target* is the first file that it would have opened.
// That's put in `saved_targets`, by the link's name, just before a change could make it open
// another. Until then the link is *unsaved*, and its target is the file that it would open now, if
// any.
pub data Upload { file: File, links: List<NamedLink>, saved_targets: Map<Text, FileId> = Map() }

// The stored name dates from when these were the files that the links reached as they were sent.
pub Upload is store.Row { saved_targets as "reached" }

pub fn Upload.unsaved_links(self) -> List<NamedLink> {
  @links.filter(link => not @saved_targets.has(link.name))
}

// `unsaved_name` has the file name that each unsaved link ends in.
pub data HeldIndexes { unsaved_name: store.Index<(ProjectId, Key)>, links: store.Index<ProjectId> }

pub HeldIndexes is store.Indexes<RowKey, Upload> {
  fn add_keys(edit self, key: RowKey, upload: Upload) {
    claim every name: (ProjectId, Key) {
      if @unsaved_name.has(name) { (old @unsaved_name).has(name) or name.0 == key.0 }
    }

    claim every link in upload.links {
      upload.saved_targets.has(link.name) or every name: Key {
        if name == paths.name_in(link.path) { @unsaved_name.has((key.0, name)) }
      }
    }

    unsaved = upload.unsaved_links()
    for at, link in unsaved {
      invariant every i in 0..at {
        every name: Key {
          if name == paths.name_in(unsaved[i].path) { @unsaved_name.has((key.0, name)) }
        }
      }

      @unsaved_name.add((key.0, Link.read(link.path).name))
    }

    @links.add_amount(key.0, upload.links.size)
  }
}

// An upload's proposal, its row in `held` and the file that it becomes all have one id.
pub type Change = move(Move) | upload(FilePath)

pub data Decision { is_approved: Bool, by: Person, at: Moment }
pub data Proposal { change: Change, by: Person, proposed: Moment, decision: Decision? = none }

pub type Status = waiting | approved | rejected
pub Status is Json

pub fn Proposal.status(self) -> Status {
  decision = @decision else return :waiting
  if decision.is_approved { :approved } else { :rejected }
}

pub data ProposalIndexes {
  status: store.Index<(ProjectId, Text)>,
  proposer: store.Index<(ProjectId, MemberId)>,
}

pub ProposalIndexes is store.Indexes<RowKey, Proposal> {
  fn add_keys(edit self, key: RowKey, proposal: Proposal) {
    @status.add((key.0, proposal.status().name))
    @proposer.add((key.0, proposal.by.id))
  }
}

pub type State {
  pub projects: store.Table<ProjectId, Project, store.InMemory, ProjectIndexes> = store.Table(),
  pub contents: store.Table<RowKey, Content, store.InMemory, ContentIndexes> = store.Table(),
  pub files: Files = store.Table(),
  pub links: store.Table<LinkKey, StoredLink, store.InMemory, LinkIndexes> = store.Table(),
  pub proposals: store.Table<RowKey, Proposal, store.InMemory, ProposalIndexes> = store.Table(),
  pub repairs: store.Table<LinkKey, Repair> = store.Table(),
  pub held: store.Table<RowKey, Upload, store.InMemory, HeldIndexes> = store.Table(),
  pub revisions: store.Table<RevisionKey, Revision, store.InMemory, RevisionIndexes> =
    store.Table(),
}

pub State is store.Tables

// Returns none if they aren't in the project.
pub fn State.seat(self, project: Str, member: Str) -> Seat? {
  try @projects.read(project, found => found.seats.get(member).map(seat => copy seat))
}

pub fn State.role(self, project: Str, member: Str) -> Role? { @seat(project, member)?.role }

// Nothing removes a project, so use this for one that a `Member` or a row names.
pub fn State.project(self, id: Str) -> Project {
  @projects.get(id) else panic("a project is never removed")
}

// Nothing removes a file either.
pub fn State.file(self, project: Str, id: Str) -> File {
  @files.get((project, id)) else panic("a file is never removed")
}

pub fn State.save_file(
  edit self,
  project: Str,
  id: Str,
  take file: File,
  links: [NamedLink],
  relinked: Set<Text> = Set(),
) {
  claim @has_just_links(project, id, links)

  @files.put((project, id), file)
  _ = @links.remove_range(:under((project, id)))
  for link in links {
    @links.put((project, id, link.name), StoredLink {
      path: link.path,
      is_relinked: relinked.has(link.name),
    })
  }
}

// Whether the drawing has a link by each of these names, and every link of it is one of these.
pub spec fn State.has_just_links(self, project: Text, drawing: Text, links: [NamedLink]) -> Bool {
  (every link in links { @links.row((project, drawing, link.name)) is not none })
    and every name: Text {
      if @links.row((project, drawing, name)) is some(stored) {
        any link in links { link.name == name and link.path == stored.path }
      }
    }
}

// Whether other projects' rows are all as they were, along with this one's members.
pub spec fn State.differs_only_in(self, before: State, project: Text) -> Bool {
  @projects.differs_only_at(before.projects, project)
    and identical(@projects.row(project)?.seats, before.projects.row(project)?.seats)
    and (every key: RowKey {
      key.0 == project or identical(@files.row(key), before.files.row(key))
    })
    and (every key: LinkKey {
      key.0 == project or identical(@links.row(key), before.links.row(key))
    })
    and (every key: LinkKey {
      key.0 == project or identical(@repairs.row(key), before.repairs.row(key))
    })
    and (every key: RevisionKey {
      key.0 == project or identical(@revisions.row(key), before.revisions.row(key))
    })
    and every key: RowKey {
      key.0 == project or identical(@held.row(key), before.held.row(key))
    }
}

pub const database = saved_state.Database<State>.new()

pub const max_file_bytes = 2 << 30

pub const options = saved_state.Options {
  // At the quotas, one approval can open 50,000 repairs and save as many held links' targets.
  max_change_bytes: 128 << 20,

  // Each project is an owner.
  files: attachments.Options { max_bytes_per_owner: 100 << 30 },
}
