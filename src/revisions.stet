// The routes for a file's history.
import error
import format { Flat }
import json { Json }
import server/http { Request, Response, SignedIn }
import server/verbs { Verbs }
import ./access
import ./files { FileName }
import ./history
import ./paging { Paging }
import ./state { Revision, State }

pub fn add_routes(edit router: http.Router<Text>) {
  router.read("GET /projects/:project/files/:id/revisions", list)
  router.read("GET /projects/:project/files/:id/revisions/:number", show)
  router.stream("GET /projects/:project/files/:id/revisions/:number/content", download)
  router.write("DELETE /projects/:project/files/:id/revisions/:number/content", discard)
}

data Summary {
  revision: Int,
  author: Text,
  uploaded: Moment,
  size: Int,
  sha256: Text,
  kept: Bool,
  restored_from: Int?,
}

Summary is Json { writes_null = true }

fn summary(number: Int, revision: Revision) -> Summary {
  Summary {
    revision: number,
    author: revision.author.name,
    uploaded: revision.uploaded,
    size: revision.size,
    sha256: revision.sha256,
    kept: revision.bytes is not none,
    restored_from: revision.restored_from,
  }
}

data RevisionsPage is Json { revisions: List<Summary>, next: Text? }

fn list(
  caller: SignedIn<Text>,
  request: Request,
  project: Str,
  id: Str,
  paging: Paging,
) -> RevisionsPage {
  access.read(
    caller,
    request,
    project,
    (state, member) => page_of(state, member.project, id, paging),
  )
}

// The store can't page this list, since the current revision isn't among its rows. A cursor names
// the last revision that was shown. As in other lists, any other text gets the first page.
fn page_of(state: State, project: Str, id: Str, paging: Paging) -> RevisionsPage {
  file = error.found(state.files.get((project, id)))
  last_shown = paging.from.strip_prefix("{id}-")?.to_int()
  var revisions = List<Summary>()
  if last_shown is none {
    revisions.push(summary(file.revision, file.as_revision(Map())))
  }

  for row in state.revisions.all()
      .under((project, id))
      .before((project, id, last_shown else file.revision))
      .reversed() {
    if revisions.size == paging.limit {
      return RevisionsPage { next: "{id}-{revisions[paging.limit - 1].revision}", revisions }
    }

    revisions.push(summary(row.key().2, row.value()))
  }

  RevisionsPage { revisions, next: none }
}

data LinkView { name: Text, path: Text, target: FileName? }
LinkView is Json { writes_null = true }

data RevisionView is Json { summary: Flat<Summary>, links: List<LinkView> }

fn show(
  caller: SignedIn<Text>,
  request: Request,
  project: Str,
  id: Str,
  number: Int,
) -> RevisionView {
  access.read(caller, request, project, (state, member) => {
    revision = history.find(state, member.project, id, number)
    links = revision.links.map((name, link) => {
      target = link.target.map(file => FileName.stored(state, member.project, file))
      LinkView { name, path: link.path, target }
    })

    RevisionView { summary: Flat(summary(number, revision)), links }
  })
}

fn download(
  caller: SignedIn<Text>,
  edit out: http.Stream,
  request: Request,
  project: Str,
  id: Str,
  number: Int,
) {
  (bytes, path) = access.read(caller, request, project, (state, member) => {
    revision = history.find(state, member.project, id, number)
    (history.kept_bytes(revision), state.file(member.project, id).path)
  })

  files.send(request, path, bytes, edit out)
}

fn discard(
  caller: SignedIn<Text>,
  request: Request,
  project: Str,
  id: Str,
  number: Int,
) -> Response {
  claim before history.discard(_, _, file, chosen) { file == id and chosen == number }

  access.write_as_lead(caller, request, project, (state, _, lead) => {
    history.discard(edit state, lead.project, id, number)
    http.empty(204)
  })
}
