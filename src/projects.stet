// The routes for projects and their members.
import error
import json { Json }
import server/http { Created, Reply, Request, Response, SignedIn }
import server/members
import server/saved_state { Tx }
import server/verbs { Verbs }
import ./access
import ./paging { Paging }
import ./paths { FolderPath }
import ./state { database, Project, ProjectId, Role, Seat }

pub fn add_routes(edit router: http.Router<Text>) {
  router.write("POST /projects", create)
  router.read("GET /projects", list)
  router.read("GET /projects/:project", show)
  router.write("PUT /projects/:project/members/:name", set_member)
  router.write("DELETE /projects/:project/members/:name", remove_member)
}

data MemberView { name: Text, role: Role }

data ProjectView is Json {
  id: ProjectId,
  name: Text,
  members: List<MemberView>,
  search_folders: List<FolderPath>,
}

fn view(id: Str, project: Project) -> ProjectView {
  members = project.seats.map((_, seat) => MemberView { name: seat.name, role: seat.role })
  ProjectView { id, name: project.name, members, search_folders: project.search_folders }
}

type ProjectName = Text where not it.is_blank() and it.char_count() <= 200
data NewProject is Json { name: ProjectName }

fn create(caller: SignedIn<Text>, request: Request, new: NewProject) -> Response {
  access.create_project(
    caller,
    request,
    new.name,
    (id, project) => Created(view(id, project)).respond(),
  )
}

data ProjectsPage is Json { projects: List<ProjectView>, next: Text? }

fn list(caller: SignedIn<Text>, request: Request, paging: Paging) -> ProjectsPage {
  page = access.own_projects(caller, request, paging)
  ProjectsPage { projects: page.items.map(((id, project)) => view(id, project)), next: page.next }
}

fn show(caller: SignedIn<Text>, request: Request, project: Str) -> ProjectView {
  access.read(caller, request, project, (state, member) => {
    view(member.project, state.project(member.project))
  })
}

// This server sends no mail, so a name that looks like an address is a name like any other.
fn account_named(tx: Tx, name: Str) -> members.Member { error.found(tx.members.any_by_name(name)) }

data NewSeat is Json { role: Role }

fn set_member(
  caller: SignedIn<Text>,
  request: Request,
  project: Str,
  name: Str,
  new: NewSeat,
) -> Response {
  access.write_as_lead(caller, request, project, (state, tx, lead) => {
    account = account_named(tx, name)
    var changed = state.project(lead.project)
    changed.seats[account.id] = Seat { name: account.name, role: new.role }
    state.projects.put(lead.project, changed)
    http.json_of(200, view(lead.project, changed))
  })
}

fn remove_member(caller: SignedIn<Text>, request: Request, project: Str, name: Str) -> Response {
  access.write_as_lead(caller, request, project, (state, tx, lead) => {
    account = account_named(tx, name)
    var changed = state.project(lead.project)
    _ = error.found(changed.seats.swap_remove(account.id))
    state.projects.put(lead.project, changed)
    tx.withhold_stored_responses(account.id)
    http.empty(204)
  })
}
