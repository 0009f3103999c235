// The routes for projects and their members.
import json { Json }
import server/http { Created, Reply, Request, Response, SignedIn }
import server/verbs { Verbs }
import ./state { database, Project, ProjectId, Role, Seat }

pub fn add_routes(edit router: http.Router<Text>) { router.write("POST /projects", create) }

data MemberView { name: Text, role: Role }
data ProjectView is Json { id: ProjectId, name: Text, members: List<MemberView> }

fn view(id: Str, project: Project) -> ProjectView {
  members = project.seats.map((_, seat) => MemberView { name: seat.name, role: seat.role })
  ProjectView { id, name: project.name, members }
}

type ProjectName = Text where not it.is_blank() and it.char_count() <= 200
data NewProject is Json { name: ProjectName }

fn create(caller: SignedIn<Text>, request: Request, new: NewProject) -> Response {
  database.write(request, caller, (state, tx) => {
    account = tx.members.get(tx.user_id) else panic("a signed-in caller has an account")
    seats = Map.of_pairs([(tx.user_id, Seat { name: account.name, role: :lead })])
    project = Project { name: new.name, created_by: tx.user_id, seats }
    id = tx.new_id()
    state.projects.insert(id, project)
    Created(view(id, project)).respond()
  })
}
