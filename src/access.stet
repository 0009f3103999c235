// Who may do what. Every key of a project's rows begins with its id, and handlers take that id from
// a `Member`, which only this module can make.
//
// A route reaches the stored data only through this module, by the limits in package.stet.
import error
import server/http { Request, Response, SignedIn }
import server/marks
import server/saved_state { Tx }
import server/store
import ./paging { Paging }
import ./state { database, MemberId, Person, Project, ProjectId, Proposal, RowKey, Seat, State }

pub check Member { pub readonly project: ProjectId, pub readonly id: MemberId, seat: Seat }

pub fn Member.key(self, id: Str) -> RowKey { (@project, id) }

pub fn Member.person(self) -> Person { Person { id: @id, name: @seat.name } }

// This doesn't call `State.role`, or a mistake there would change the claims along with the code.
pub spec fn is_seated(state: State, id: Text, project: Text) -> Bool {
  state.projects.row(project) is some(found) and found.seats.has(id)
}

// To anyone else, the project looks as if it didn't exist.
pub fn member(state: State, id: Str, project: Str) -> Member {
  claim succeeds == (state.role(project, id) is not none)
  claim succeeds == is_seated(state, id, project)
  claim if succeeds { result.project == project and result.id == id }

  Member { project, id, seat: error.found(state.seat(project, id)) }
}

fn lead(state: State, id: Str, project: Str) -> Member {
  claim succeeds == (state.role(project, id) == :lead)
  claim if succeeds { result.project == project and result.id == id }

  found = member(state, id, project)
  if found.seat.role is not :lead {
    fail error.forbidden("only a lead can do that", code: "not_lead")
  }

  found
}

// Runs `show` only for one of the project's members.
pub fn read<T: Copy + Owned>(
  caller: SignedIn<Text>,
  request: Request,
  project: Str,
  show: pure fn(State, Member) -> T fails error.Error,
) -> T {
  claim before member(_, id, asked) { id == caller.id and asked == project }

  database.read(request, state => show(state, member(state, caller.id, project)))
}

pub type Change =
  pure fn(edit State, edit Tx, Member) -> Response fails error.Error allowing marks.InTx

// The same for a change, so that even its refusals are only seen by members.
pub inline fn write(
  caller: SignedIn<Text>,
  request: Request,
  project: Str,
  change: Change,
) -> Response {
  database.write(request, caller, (state, tx) => {
    found = member(state, tx.user_id, project)
    change(edit state, edit tx, found)
  })
}

pub inline fn write_as_lead(
  caller: SignedIn<Text>,
  request: Request,
  project: Str,
  change: Change,
) -> Response {
  database.write(request, caller, (state, tx) => {
    found = lead(state, tx.user_id, project)
    change(edit state, edit tx, found)
  })
}

// Anyone may start a project, but they see nothing that's stored while they do.
pub fn create_project(
  caller: SignedIn<Text>,
  request: Request,
  name: Str,
  reply: pure fn(Str, Project) -> Response,
) -> Response {
  database.write(request, caller, (state, tx) => {
    account = tx.members.get(tx.user_id) else panic("a signed-in caller has an account")
    seats = Map.of_pairs([(tx.user_id, Seat { name: account.name, role: :lead })])
    project = Project { name, created_by: tx.user_id, seats }
    id = tx.new_id()
    state.projects.insert(id, project)
    reply(id, project)
  })
}

pub fn own_projects(
  caller: SignedIn<Text>,
  request: Request,
  paging: Paging,
) -> store.Page<(ProjectId, Project)> {
  database.read(request, state => projects_of(state, caller.id, paging))
}

fn projects_of(state: State, id: Str, paging: Paging) -> store.Page<(ProjectId, Project)> {
  claim every item in result.items {
    is_seated(state, id, item.0) and identical(state.projects.row(item.0), some(item.1))
  }

  rows = state.projects.all_with_key(it => it.member, id)
  rows.page<(ProjectId, Project)>(paging.from, paging.limit, (key, project) => (key, project))
}

pub fn Member.check_may_reject(self, proposal: Proposal) {
  if @seat.role is not :lead and proposal.by.id != @id {
    fail error.forbidden("only a lead or its proposer can reject it", code: "not_lead")
  }
}

type Outcome = admitted | refused(error.Error)

fn outcome(state: State, id: Str, project: Str, needs_lead: Bool) -> Outcome {
  _ = (if needs_lead {
    lead(state, id, project)
  } else {
    member(state, id, project)
  }) catch refusal {
    return :refused(refusal)
  }

  :admitted
}

// An outsider is refused in the very same words, whatever is stored, and whether or not the project
// exists. Nothing calls this: it's here to be proved.
pub fn outsider_learns_nothing(
  one: State,
  other: State,
  id: Str,
  project: Str,
  needs_lead: Bool,
) -> ProofOnly<Bool> fails nothing {
  claim result

  (first, second) = (outcome(one, id, project, needs_lead), outcome(other, id, project, needs_lead))
  proof_only(
    is_seated(one, id, project)
      or is_seated(other, id, project)
      or (first is :refused(_) and identical(first, second))
  )
}
