// Who may do what. Every key of a project's rows begins with its id, and handlers take that id from
// a `Member`, which only this module can make.
import error
import ./state { MemberId, Person, ProjectId, Proposal, RowKey, Seat, State }

pub check Member { pub readonly project: ProjectId, pub readonly id: MemberId, seat: Seat }

pub fn Member.key(self, id: Str) -> RowKey { (@project, id) }

pub fn Member.person(self) -> Person { Person { id: @id, name: @seat.name } }

// To anyone else, the project looks as if it didn't exist.
pub fn member(state: State, id: Str, project: Str) -> Member {
  claim succeeds == (state.role(project, id) is not none)
  claim if succeeds { result.project == project and result.id == id }

  Member { project, id, seat: error.found(state.seat(project, id)) }
}

pub fn lead(state: State, id: Str, project: Str) -> Member {
  claim succeeds == (state.role(project, id) == :lead)
  claim if succeeds { result.project == project and result.id == id }

  found = member(state, id, project)
  if found.seat.role is not :lead {
    fail error.forbidden("only a lead can do that", code: "not_lead")
  }

  found
}

pub fn Member.check_may_reject(self, proposal: Proposal) {
  if @seat.role is not :lead and proposal.by.id != @id {
    fail error.forbidden("only a lead or its proposer can reject it", code: "not_lead")
  }
}
