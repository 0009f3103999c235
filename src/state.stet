// The stored data, and the rules that every change to it has to pass.
import json { Json }
import server/saved_state { Tx }
import server/store

pub type ProjectId = Text
pub type MemberId = Text

pub type Role = lead | author
pub Role is Json

// A person's place in a project. Accounts can't be renamed, so the name is kept here.
pub data Seat { name: Text, role: Role }

pub data Project { name: Text, created_by: MemberId, seats: Map<MemberId, Seat> }

pub data ProjectIndexes { member: store.Index<MemberId>, creator: store.Index<MemberId> }

pub ProjectIndexes is store.Indexes<ProjectId, Project> {
  fn add_keys(edit self, _id: ProjectId, project: Project) {
    @creator.add(project.created_by)
    for member, _ in project.seats { @member.add(member) }
  }
}

pub type State {
  pub projects: store.Table<ProjectId, Project, store.InMemory, ProjectIndexes> = store.Table(),
}

pub State is store.Tables

pub const database = saved_state.Database<State>.new()

pub State is saved_state.Stored {
  keeps_members = true

  fn rules(before: State, after: State, edit tx: Tx) {
    // A new table won't compile until it's listed here.
    State { projects } = after

    few_projects = projects.all_new_values(
      before.projects,
      project => project.created_by,
      member => projects.count_by(it => it.creator, member) <= 1_000,
    )

    tx.guard_rule("projects per member", few_projects, message: "You can create 1,000 projects.")
  }
}
