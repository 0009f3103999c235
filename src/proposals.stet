// The routes for changes that wait for a lead.
import error
import json { Json }
import server/http { Created, Reply, Request, Response, SignedIn }
import server/verbs { Verbs }
import ./access { Member }
import ./catalog
import ./files
import ./moves { Move }
import ./paging { PageSize }
import ./plans
import ./previews { Preview }
import ./state { database, Decision, Proposal, State, Status }

pub fn add_routes(edit router: http.Router<Text>) {
  router.write("POST /projects/:project/moves", propose_move)
  router.read("GET /projects/:project/proposals", list)
  router.read("GET /projects/:project/proposals/:id", show)
  router.read("GET /projects/:project/proposals/:id/preview", preview)
  router.stream("GET /projects/:project/proposals/:id/content", download)
  router.write("POST /projects/:project/proposals/:id/approve", approve)
  router.write("POST /projects/:project/proposals/:id/reject", reject)
}

pub data ProposalView is Json {
  id: Text,
  status: Status,
  by: Text,
  proposed: Moment,
  move: Move?,
  upload: Text?,
  decided_by: Text?,
  decided: Moment?,
}

pub fn view(id: Str, proposal: Proposal) -> ProposalView {
  ProposalView {
    id,
    status: proposal.status(),
    by: proposal.by.name,
    proposed: proposal.proposed,
    move: if proposal.change is :move(move) { move } else { none },
    upload: if proposal.change is :upload(path) { path } else { none },
    decided_by: proposal.decision?.by.name,
    decided: proposal.decision?.at,
  }
}

fn waiting(state: State, member: Member, id: Str) -> Proposal {
  proposal = error.found(state.proposals.get(member.key(id)))
  if proposal.decision is not none {
    fail error.conflict("this has been decided", code: "already_decided")
  }

  proposal
}

fn propose_move(caller: SignedIn<Text>, request: Request, project: Str, move: Move) -> Response {
  access.write(caller, request, project, (state, tx, member) => {
    if move.steps.is_empty() and move.search_folders is none {
      fail error.bad_request("a move needs steps or search_folders")
    }

    // It has to be possible today.
    _ = plans.moved(catalog.whole_layout(state, member.project), move)
    (id, proposal) =
      (tx.new_id(), Proposal { change: :move(move), by: member.person(), proposed: tx.now })
    state.proposals.insert(member.key(id), proposal)
    Created(view(id, proposal)).respond()
  })
}

data Wanted is http.Query { status: Status = :waiting, from: Text = "", limit: PageSize = 100 }
data ProposalsPage is Json { proposals: List<ProposalView>, next: Text? }

fn list(caller: SignedIn<Text>, request: Request, project: Str, wanted: Wanted) -> ProposalsPage {
  access.read(caller, request, project, (state, member) => page_of(state, member, wanted))
}

fn page_of(state: State, member: Member, wanted: Wanted) -> ProposalsPage {
  // No cursor brings in another project's proposal.
  claim every shown in result.proposals {
    state.proposals.row((member.project, shown.id)) is some(proposal)
      and identical(shown, view(shown.id, proposal))
  }

  rows = state.proposals.all_with_key(it => it.status, (member.project, wanted.status.name))
  page = rows.page(wanted.from, wanted.limit, ((_, id), proposal) => view(id, proposal))
  ProposalsPage { proposals: page.items, next: page.next }
}

fn show(caller: SignedIn<Text>, request: Request, project: Str, id: Str) -> ProposalView {
  access.read(caller, request, project, (state, member) => {
    view(id, error.found(state.proposals.get(member.key(id))))
  })
}

// This is worked out on each call, since the project may have changed since the proposal was made.
fn preview(
  caller: SignedIn<Text>,
  request: Request,
  project: Str,
  id: Str,
  page: previews.Page,
) -> Preview {
  access.read(caller, request, project, (state, member) => {
    plan = plans.for_proposal(state, member.project, id, waiting(state, member, id).change)
    previews.of_plan(state, member.project, plan, page)
  })
}

// Lets a lead open a held upload before they decide.
fn download(
  caller: SignedIn<Text>,
  edit out: http.Stream,
  request: Request,
  project: Str,
  id: Str,
) {
  file = access.read(caller, request, project, (state, member) => {
    error.found(state.held.get(member.key(id))).file
  })

  files.send(request, file.path, file.bytes, edit out)
}

data Approval is Json { digest: Text }

fn approve(
  caller: SignedIn<Text>,
  request: Request,
  project: Str,
  id: Str,
  approval: Approval,
) -> Response {
  // Nothing is carried out but the plan whose digest the lead sent.
  claim before plans.Plan.carry_out(done, _, _, _, _) { done.digest() == approval.digest }

  access.write_as_lead(caller, request, project, (state, tx, lead) => {
    proposal = waiting(state, lead, id)
    plan = plans.for_proposal(state, lead.project, id, proposal.change)
    if plan.digest() != approval.digest {
      fail error.conflict(
        "its effects have changed, so look at its preview again",
        code: "stale_preview",
      )
    }

    spec before = state
    plan.carry_out(edit state, lead.project, id, tx.now)
    proof if proposal.change is :move(move) {
      plans.move_is_obeyed(plan, move, before, state, lead.project)
    }

    decide(edit state, lead, id, proposal, Decision {
      is_approved: true,
      by: lead.person(),
      at: tx.now,
    })
  })
}

fn reject(caller: SignedIn<Text>, request: Request, project: Str, id: Str) -> Response {
  access.write(caller, request, project, (state, tx, member) => {
    proposal = waiting(state, member, id)
    member.check_may_reject(proposal)
    decide(edit state, member, id, proposal, Decision {
      is_approved: false,
      by: member.person(),
      at: tx.now,
    })
  })
}

fn decide(
  edit state: State,
  member: Member,
  id: Str,
  proposal: Proposal,
  decision: Decision,
) -> Response {
  decided = Proposal { ..proposal, decision }
  state.proposals.put(member.key(id), decided)
  state.held.remove(member.key(id))
  http.json_of(200, view(id, decided))
}
