// The stored data, and the rules that every change to it has to pass.
import json { Json }
import server/attachments
import server/saved_state { Tx }
import server/store

pub type ProjectId = Text
pub type MemberId = Text

// A row's project, and its id.
pub type RowKey = (ProjectId, Text)

pub type Role = lead | author
pub Role is Json

// A person's place in a project. Accounts can't be renamed, so the name is kept here.
pub data Seat { name: Text, role: Role }

pub data Project { name: Text, created_by: MemberId, seats: Map<MemberId, Seat> }

pub data ProjectIndexes { member: store.Index<MemberId>, creator: store.Index<MemberId> }

pub ProjectIndexes is store.Indexes<ProjectId, Project> {
  fn add_keys(edit self, _id: ProjectId, project: Project) {
    @creator.add(project.created_by)
    for member, _ in project.seats { @member.add(member) }
  }
}

// Bytes that have been received, and that no file has yet.
pub data Content { bytes: attachments.File, expires: Moment }

pub data ContentIndexes { expires: store.Due }

pub ContentIndexes is store.Indexes<RowKey, Content> {
  fn add_keys(edit self, _key: RowKey, content: Content) { @expires.add(content.expires) }
}

pub type State {
  pub projects: store.Table<ProjectId, Project, store.InMemory, ProjectIndexes> = store.Table(),
  pub contents: store.Table<RowKey, Content, store.InMemory, ContentIndexes> = store.Table(),
}

pub State is store.Tables

// Returns none if they aren't in the project.
pub fn State.role(self, project: Str, member: Str) -> Role? {
  found = try @projects.get(project)
  found.seats.get(member)?.role
}

fn State.has_member(self, project: Str, member: Str) -> Bool { @role(project, member) is not none }

// Nothing removes a project, so use this for one that a `Member` or a row names.
pub fn State.project(self, id: Str) -> Project {
  @projects.get(id) else panic("a project is never removed")
}

pub const database = saved_state.Database<State>.new()

pub const max_file_bytes = 2 << 30

// Each project is an owner.
pub const options = saved_state.Options {
  files: attachments.Options { max_bytes_per_owner: 100 << 30 },
}

pub State is saved_state.Stored {
  keeps_members = true
  keeps_files = true

  fn rules(before: State, after: State, edit tx: Tx) {
    // A new table won't compile until it's listed here.
    State { projects, contents } = after

    by_a_member = contents.all_changes(
      before.contents,
      ((project, _), old_content, new_content) => {
        has_expired =
          new_content is none and old_content is some(content) and content.expires <= tx.now
        has_expired or before.has_member(project, tx.user_id)
      },
    )

    tx.guard_rule("only its members change what's in a project", by_a_member)

    by_a_lead = projects.all_changes(before.projects, (id, old_project, _) => {
      old_project is none or before.role(id, tx.user_id) == :lead
    })

    tx.guard_rule("only a lead changes a project", by_a_lead)

    has_a_lead = projects.all_changes(before.projects, (_, _, new_project) => {
      new_project is some(project) and project.seats.any((_, seat) => seat.role is :lead)
    })

    tx.guard_rule("a project has a lead", has_a_lead, message: "A project needs a lead.")

    few_members = projects.all_new_values(before.projects, it => it.seats.size, n => n <= 500)
    tx.guard_rule("members per project", few_members, message: "A project can have 500 members.")

    few_projects = projects.all_new_values(
      before.projects,
      project => project.created_by,
      member => projects.count_by(it => it.creator, member) <= 1_000,
    )

    tx.guard_rule("projects per member", few_projects, message: "You can create 1,000 projects.")
  }
}
