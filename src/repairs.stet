// The route that gives authors their repair lists.
import json { Json }
import server/http { Request, SignedIn }
import server/verbs { Verbs }
import ./access { Member }
import ./files { FileName }
import ./layout { Layout }
import ./paging { PageSize }
import ./paths { Link, LinkPath }
import ./sites { Site }
import ./state { database, LinkKey, Repair, State }
import ./suggestions { Subject }

pub fn add_routes(edit router: http.Router<Text>) {
  router.read("GET /projects/:project/repairs", list)
}

// Only the target is stored. The rest is worked out on each call, so that the suggestion is still
// right after further moves. `path` is none if the drawing no longer has the link.
data RepairView {
  drawing: FileName,
  author: Text,
  link: Text,
  path: Text?,
  reaches: FileName?,
  target: FileName,
  suggested: LinkPath,
  proposal: Text?,
  opened: Moment,
}

RepairView is Json { writes_null = true }

fn views(state: State, project: Str, repairs: [(LinkKey, Repair)]) -> List<RepairView> {
  claim result.size == repairs.size and every i, shown in result {
    shown.drawing.id == repairs[i].0.1
      and shown.link == repairs[i].0.2
      and shown.target.id == repairs[i].1.target
      and sites.of(state, project).opens(shown.drawing.id, shown.suggested, shown.target.id)
      and paths.separators_suit(shown.suggested, state.links.row(repairs[i].0)?.path)
  }

  subjects = repairs.map(((key, repair)) => Subject {
    drawing: key.1,
    link: state.links.get(key)?.path,
    target: repair.target,
  })

  layout = suggestions.layout_for(state, project, subjects, none)

  // It has all that could get in a suggestion's way.
  prove every i, row in repairs {
    if state.links.row(row.0) is some(link) {
      subjects[i].link == link.path
        and sites.of(state, project).rivals_are_in(layout, row.0.1, link.path, row.1.target)
    }
  }

  repairs.map(((key, repair)) => view(state, layout, key, repair))
}

fn view(state: State, layout: Layout, key: LinkKey, repair: Repair) -> RepairView {
  claim result.drawing.id == key.1 and result.link == key.2 and result.target.id == repair.target
  claim paths.separators_suit(result.suggested, state.links.row(key)?.path)
  claim every site: Site {
    if site.includes(layout)
        and (if state.links.row(key) is some(link) {
          site.rivals_are_in(layout, key.1, link.path, repair.target)
        }) {
      site.opens(key.1, result.suggested, repair.target)
    }
  }

  claim if Link.read(result.suggested) returns link
      and layout.resolve(result.drawing.id, link) returns opened {
    opened?.file == repair.target
  }

  (project, drawing, name) = key
  path = state.links.get(key)?.path
  found = if path is some(text) { layout.resolve(drawing, Link.read(text)) } else { none }
  RepairView {
    drawing: FileName.in_layout(layout, drawing),
    author: state.file(project, drawing).author.name,
    link: name,
    path,
    reaches: found.map(it => FileName.in_layout(layout, it.file)),
    target: FileName.in_layout(layout, repair.target),
    suggested: layout.suggest(drawing, repair.target, path),
    proposal: repair.proposal,
    opened: repair.opened,
  }
}

data Wanted is http.Query { mine: Bool = false, from: Text = "", limit: PageSize = 100 }
data RepairsPage is Json { repairs: List<RepairView>, next: Text? }

fn list(caller: SignedIn<Text>, request: Request, project: Str, wanted: Wanted) -> RepairsPage {
  access.read(caller, request, project, (state, member) => page_of(state, member, wanted))
}

fn page_of(state: State, member: Member, wanted: Wanted) -> RepairsPage {
  // Each is one of this project's open repairs, and its suggestion opens the target that was saved.
  claim every shown in result.repairs {
    state.repairs.row((member.project, shown.drawing.id, shown.link)) is some(repair)
      and sites.of(state, member.project).opens(shown.drawing.id, shown.suggested, repair.target)
  }

  claim every shown in result.repairs {
    written = state.links.row((member.project, shown.drawing.id, shown.link))?.path
    paths.separators_suit(shown.suggested, written)
  }

  rows = state.repairs.all().under(member.project)
  page = rows.page<(LinkKey, Repair)>(wanted.from, wanted.limit, (key, repair) => {
    if wanted.mine and state.files.get(member.key(key.1))?.author.id != member.id { return none }
    (key, repair)
  })

  prove every item in page.items {
    item.0.0 == member.project and identical(state.repairs.row(item.0), some(item.1))
  }

  RepairsPage { repairs: views(state, member.project, page.items), next: page.next }
}
