// The stored data, and the rules that every change to it has to pass.
import json { Json }
import server/attachments
import server/saved_state { Tx }
import server/store
import ./layout { FileId }
import ./moves { Move }
import ./paths { FilePath, FolderPath, Key, Link, LinkPath, Path }

pub type ProjectId = Text
pub type MemberId = Text

// A row's project, and its id.
pub type RowKey = (ProjectId, Text)

pub type Role = lead | author
pub Role is Json

// A person's place in a project. Accounts can't be renamed, so the name is kept here.
pub data Seat { name: Text, role: Role }

pub data Project {
  name: Text,
  created_by: MemberId,
  seats: Map<MemberId, Seat>,
  search_folders: List<FolderPath> = [],
}

pub data ProjectIndexes { member: store.Index<MemberId>, creator: store.Index<MemberId> }

pub ProjectIndexes is store.Indexes<ProjectId, Project> {
  fn add_keys(edit self, _id: ProjectId, project: Project) {
    @creator.add(project.created_by)
    for member, _ in project.seats { @member.add(member) }
  }
}

// Bytes that have been received, and that no file has yet.
pub data Content { bytes: attachments.File, expires: Moment }

pub data ContentIndexes { expires: store.Due }

pub ContentIndexes is store.Indexes<RowKey, Content> {
  fn add_keys(edit self, _key: RowKey, content: Content) { @expires.add(content.expires) }
}

pub data Person { id: MemberId, name: Text }

// A file keeps its id wherever it's moved. Its author is whoever uploaded this revision.
pub data File {
  path: FilePath,
  revision: Int,
  author: Person,
  uploaded: Moment,
  bytes: attachments.File,
}

pub data FileIndexes { path: store.Index<(ProjectId, Text)>, name: store.Index<(ProjectId, Key)> }

pub FileIndexes is store.Indexes<RowKey, File> {
  fn add_keys(edit self, key: RowKey, file: File) {
    path = Path.read(file.path)
    @path.add_unique((key.0, paths.sort_key(path.keys)))
    @name.add((key.0, path.name()))
  }
}

// The drawing's own name for a link, such as an xref's. It says which link is which from one
// revision to the next, which their paths can't once two files have traded places.
pub type LinkName = Text where 1 <= it.size <= 255

pub data NamedLink is Json { name: LinkName, path: LinkPath }

pub type Links = List<NamedLink>
  where it.size <= 500 and Set.of(it.map(link => link.name)).size == it.size,
    "must be at most 500 links, with different names"

// A link's project, its drawing and its name.
pub type LinkKey = (ProjectId, FileId, Text)

pub data StoredLink { path: LinkPath }

pub data LinkIndexes { file_name: store.Index<(ProjectId, Key)> }

pub LinkIndexes is store.Indexes<LinkKey, StoredLink> {
  fn add_keys(edit self, key: LinkKey, link: StoredLink) {
    @file_name.add((key.0, Link.read(link.path).name))
  }
}

pub data Decision { is_approved: Bool, by: Person, at: Moment }
pub data Proposal { move: Move, by: Person, proposed: Moment, decision: Decision? = none }

pub type Status = waiting | approved | rejected
pub Status is Json

pub fn Proposal.status(self) -> Status {
  decision = @decision else return :waiting
  if decision.is_approved { :approved } else { :rejected }
}

pub data ProposalIndexes { status: store.Index<(ProjectId, Text)> }

pub ProposalIndexes is store.Indexes<RowKey, Proposal> {
  fn add_keys(edit self, key: RowKey, proposal: Proposal) {
    @status.add((key.0, proposal.status().name))
  }
}

pub type State {
  pub projects: store.Table<ProjectId, Project, store.InMemory, ProjectIndexes> = store.Table(),
  pub contents: store.Table<RowKey, Content, store.InMemory, ContentIndexes> = store.Table(),
  pub files: store.Table<RowKey, File, store.InMemory, FileIndexes> = store.Table(),
  pub links: store.Table<LinkKey, StoredLink, store.InMemory, LinkIndexes> = store.Table(),
  pub proposals: store.Table<RowKey, Proposal, store.InMemory, ProposalIndexes> = store.Table(),
}

pub State is store.Tables

// Returns none if they aren't in the project.
pub fn State.seat(self, project: Str, member: Str) -> Seat? {
  try @projects.read(project, found => found.seats.get(member).map(seat => copy seat))
}

pub fn State.role(self, project: Str, member: Str) -> Role? { @seat(project, member)?.role }

fn State.has_member(self, project: Str, member: Str) -> Bool { @role(project, member) is not none }

// Nothing removes a project, so use this for one that a `Member` or a row names.
pub fn State.project(self, id: Str) -> Project {
  @projects.get(id) else panic("a project is never removed")
}

// Nothing removes a file either.
pub fn State.file(self, project: Str, id: Str) -> File {
  @files.get((project, id)) else panic("a file is never removed")
}

pub fn State.save_file(edit self, project: Str, id: Str, take file: File, links: [NamedLink]) {
  @files.put((project, id), file)
  _ = @links.remove_range(:under((project, id)))
  for link in links {
    @links.put((project, id, link.name), StoredLink { path: link.path })
  }
}

pub const database = saved_state.Database<State>.new()

pub const max_file_bytes = 2 << 30

// Each project is an owner.
pub const options = saved_state.Options {
  files: attachments.Options { max_bytes_per_owner: 100 << 30 },
}

pub State is saved_state.Stored {
  keeps_members = true
  keeps_files = true

  fn rules(before: State, after: State, edit tx: Tx) {
    // A new table won't compile until it's listed here.
    State { projects, contents, files, links, proposals } = after

    by_a_member = contents.all_changes(
      before.contents,
      ((project, _), old_content, new_content) => {
        has_expired =
          new_content is none and old_content is some(content) and content.expires <= tx.now
        has_expired or before.has_member(project, tx.user_id)
      },
    )
      and files.all_changes(
        before.files,
        ((project, _), _, _) => before.has_member(project, tx.user_id),
      )
      and links.all_changes(
        before.links,
        ((project, _, _), _, _) => before.has_member(project, tx.user_id),
      )
      and proposals.all_changes(
        before.proposals,
        ((project, _), _, _) => before.has_member(project, tx.user_id),
      )

    tx.guard_rule("only its members change what's in a project", by_a_member)

    keeps_files = files.all_changes(before.files, (_, _, new_file) => new_file is not none)
    tx.guard_rule("a file is never removed", keeps_files)

    is_final = proposals.all_old_rows(before.proposals, proposal => proposal.decision is none)
    tx.guard_rule("a decision is final", is_final)

    by_a_lead = projects.all_changes(before.projects, (id, old_project, _) => {
      old_project is none or before.role(id, tx.user_id) == :lead
    })

    tx.guard_rule("only a lead changes a project", by_a_lead)

    has_a_lead = projects.all_changes(before.projects, (_, _, new_project) => {
      new_project is some(project) and project.seats.any((_, seat) => seat.role is :lead)
    })

    tx.guard_rule("a project has a lead", has_a_lead, message: "A project needs a lead.")

    few_members = projects.all_new_values(before.projects, it => it.seats.size, n => n <= 500)
    tx.guard_rule("members per project", few_members, message: "A project can have 500 members.")

    few_projects = projects.all_new_values(
      before.projects,
      project => project.created_by,
      member => projects.count_by(it => it.creator, member) <= 1_000,
    )

    tx.guard_rule("projects per member", few_projects, message: "You can create 1,000 projects.")
  }
}
