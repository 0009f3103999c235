// Gives authors their repair lists, and closes the repairs that they've made.
import json { Json }
import server/http { Request, SignedIn }
import server/verbs { Verbs }
import ./access { Member }
import ./catalog { Lookup }
import ./files { FileName }
import ./history
import ./layout { Layout }
import ./paging { PageSize }
import ./paths { keys_in, Link, LinkPath, name_in }
import ./sites { Site }
import ./state { database, LinkKey, Repair, State }

pub fn add_routes(edit router: http.Router<Text>) {
  router.read("GET /projects/:project/repairs", list)
}

// If the drawing's new revision is a restored one, removes each repair that leads to another file
// than its link belonged to then. Call this before `open_for_old_links`, which judges those afresh.
pub fn remove_overruled(edit state: State, project: Str, drawing: Str) {
  claim every key: LinkKey {
    if key.0 == project and key.1 == drawing and (old state).overrules(old state, key) {
      state.repairs.row(key) is none
    } else {
      identical(state.repairs.row(key), (old state).repairs.row(key))
    }
  }

  spec before = state
  keys =
    state.repairs.all().under((project, drawing)).keys().filter(key => is_overruled(state, key))
  for at, key in keys {
    invariant every other: LinkKey {
      if keys[..at].has(other) {
        state.repairs.row(other) is none
      } else {
        identical(state.repairs.row(other), before.repairs.row(other))
      }
    }

    state.repairs.remove(key)
  }
}

fn is_overruled(state: State, key: LinkKey) -> Bool {
  claim result == state.overrules(state, key)

  link = state.links.get(key) else return false
  if link.is_relinked or state.file(key.0, key.1).restored_from is none { return false }
  target = history.remembered_target(state, key, link.path) else return false
  state.repairs.get(key) is some(repair) and repair.target != target
}

// Opens a repair for each old link that has come back in the drawing's new revision, and doesn't
// open the file that it belonged to. Call this before `close_mended`, so that a link which still
// has a repair is judged by that alone.
pub fn open_for_old_links(edit state: State, project: Str, drawing: Str, now: Moment) {
  claim every key: LinkKey {
    if key.0 == project and key.1 == drawing and (old state).repairs.row(key) is none {
      is_judged(old state, state.repairs.row(key), key)
    } else {
      identical(state.repairs.row(key), (old state).repairs.row(key))
    }
  }

  spec before = state
  links = catalog.links_of(state, project, drawing)
  layout = catalog.layout_around(state, project, drawing, links)
  for at, link in links {
    invariant every key: LinkKey {
      identical(state.repairs.row(key), before.repairs.row(key))
        or (key.0 == project
          and key.1 == drawing
          and before.repairs.row(key) is none
          and is_judged(before, state.repairs.row(key), key))
    }

    invariant every i in 0..at {
      key: LinkKey = (project, drawing, links[i].name)
      before.repairs.row(key) is not none or is_judged(before, state.repairs.row(key), key)
    }

    proof sites.resolves_as_site_does(
      sites.of(before, project),
      layout,
      drawing,
      link.path,
      Link.read(link.path),
    )
    key: LinkKey = (project, drawing, link.name)
    if link.repair_target is not none or state.links.get(key)?.is_relinked == true { continue }
    target = history.remembered_target(state, key, link.path) else continue
    if layout.resolve(drawing, Link.read(link.path))?.file != target {
      // This step keeps the proof quick.
      prove every file: Text { before.has_lost(key, file) == (file == target) }
      state.repairs.insert(key, Repair { target, proposal: none, opened: now })
    }
  }
}

// Whether the link has a repair just if it has lost a file, and then to that file.
spec fn is_judged(state: State, repair: Repair?, key: LinkKey) -> Bool {
  if repair is some(opened) and not state.has_lost(key, opened.target) { return false }
  every file: Text {
    if state.has_lost(key, file) { repair?.target == file }
  }
}

// Call this when a drawing has a new revision.
pub fn close_mended(edit state: State, project: Str, drawing: Str) {
  // It closes each repair whose link now opens its target, and no other.
  claim every key: LinkKey {
    if key.0 == project and key.1 == drawing and (old state).is_correct(key) {
      state.repairs.row(key) is none
    } else {
      identical(state.repairs.row(key), (old state).repairs.row(key))
    }
  }

  spec before = state
  links = catalog.links_of(state, project, drawing).filter(link => link.repair_target is not none)
  layout = catalog.layout_around(state, project, drawing, links)
  for at, link in links {
    invariant every key: LinkKey {
      identical(state.repairs.row(key), before.repairs.row(key))
        or (state.repairs.row(key) is none
          and key.0 == project
          and key.1 == drawing
          and before.is_correct(key))
    }

    invariant every i in 0..at {
      not before.is_correct((project, drawing, links[i].name))
        or state.repairs.row((project, drawing, links[i].name)) is none
    }

    proof sites.resolves_as_site_does(
      sites.of(before, project),
      layout,
      drawing,
      link.path,
      Link.read(link.path),
    )
    if layout.resolve(drawing, Link.read(link.path))?.file == link.repair_target {
      state.repairs.remove((project, drawing, link.name))
    }
  }
}

// Only the target is stored. The rest is worked out on each call, so that the suggestion is still
// right after further moves. `path` is none if the drawing no longer has the link.
data RepairView {
  drawing: FileName,
  author: Text,
  link: Text,
  path: Text?,
  reaches: FileName?,
  target: FileName,
  suggested: LinkPath,
  proposal: Text?,
  opened: Moment,
}

RepairView is Json { writes_null = true }

fn views(state: State, project: Str, repairs: [(LinkKey, Repair)]) -> List<RepairView> {
  claim result.size == repairs.size and every i, shown in result {
    shown.drawing.id == repairs[i].0.1
      and shown.link == repairs[i].0.2
      and shown.target.id == repairs[i].1.target
      and sites.of(state, project).opens(shown.drawing.id, shown.suggested, shown.target.id)
      and paths.separators_suit(shown.suggested, state.links.row(repairs[i].0)?.path)
  }

  lookups = repairs.flat_map(((key, repair)) => lookups_for(state, project, key, repair))
  ends = repairs.flat_map(((key, repair)) => [key.1, repair.target])
  layout = catalog.layout_for(state, project, lookups, ends)

  // It has all that could get in a suggestion's way.
  spec site = sites.of(state, project)
  prove every row in repairs {
    if state.links.row(row.0) is some(link) and paths.is_bare(link.path) {
      any lookup in lookups {
        site.place(row.0.1) == keys_in(lookup.from)
          and site.is_named(row.1.target, name_in(lookup.link))
      }
    }
  }

  prove every row in repairs {
    if state.links.row(row.0) is some(link) {
      site.rivals_are_in(layout, row.0.1, link.path, row.1.target)
    }
  }

  repairs.map(((key, repair)) => view(state, layout, key, repair))
}

// A bare link may be given its target's name, so a layout has to be able to follow that too.
fn lookups_for(state: State, project: Str, key: LinkKey, repair: Repair) -> List<Lookup> {
  spec site = sites.of(state, project)
  claim if state.links.row(key) is some(link) and paths.is_bare(link.path) {
    any lookup in result {
      site.place(key.1) == keys_in(lookup.from)
        and site.is_named(repair.target, name_in(lookup.link))
    }
  }

  link = state.links.get(key)?.path else return []
  from = state.file(project, key.1).path
  if not paths.is_bare(link) { return [Lookup { from, link }] }
  [
    Lookup { from, link },
    Lookup { from, link: catalog.bare_link_to(state, project, repair.target) },
  ]
}

fn view(state: State, layout: Layout, key: LinkKey, repair: Repair) -> RepairView {
  claim result.drawing.id == key.1 and result.link == key.2 and result.target.id == repair.target
  claim paths.separators_suit(result.suggested, state.links.row(key)?.path)
  claim every site: Site {
    if site.includes(layout)
        and (if state.links.row(key) is some(link) {
          site.rivals_are_in(layout, key.1, link.path, repair.target)
        }) {
      site.opens(key.1, result.suggested, repair.target)
    }
  }

  claim if Link.read(result.suggested) returns link
      and layout.resolve(result.drawing.id, link) returns opened {
    opened?.file == repair.target
  }

  (project, drawing, name) = key
  path = state.links.get(key)?.path
  found = if path is some(text) { layout.resolve(drawing, Link.read(text)) } else { none }
  RepairView {
    drawing: FileName.in_layout(layout, drawing),
    author: state.file(project, drawing).author.name,
    link: name,
    path,
    reaches: found.map(it => FileName.in_layout(layout, it.file)),
    target: FileName.in_layout(layout, repair.target),
    suggested: layout.suggest(drawing, repair.target, path),
    proposal: repair.proposal,
    opened: repair.opened,
  }
}

data Wanted is http.Query { mine: Bool = false, from: Text = "", limit: PageSize = 100 }
data RepairsPage is Json { repairs: List<RepairView>, next: Text? }

fn list(caller: SignedIn<Text>, request: Request, project: Str, wanted: Wanted) -> RepairsPage {
  access.read(caller, request, project, (state, member) => page_of(state, member, wanted))
}

fn page_of(state: State, member: Member, wanted: Wanted) -> RepairsPage {
  // Each is one of this project's open repairs, and its suggestion opens the target that was saved.
  claim every shown in result.repairs {
    state.repairs.row((member.project, shown.drawing.id, shown.link)) is some(repair)
      and sites.of(state, member.project).opens(shown.drawing.id, shown.suggested, repair.target)
  }

  claim every shown in result.repairs {
    written = state.links.row((member.project, shown.drawing.id, shown.link))?.path
    paths.separators_suit(shown.suggested, written)
  }

  rows = state.repairs.all().under(member.project)
  page = rows.page<(LinkKey, Repair)>(wanted.from, wanted.limit, (key, repair) => {
    if wanted.mine and state.files.get(member.key(key.1))?.author.id != member.id { return none }
    (key, repair)
  })

  prove every item in page.items {
    item.0.0 == member.project and identical(state.repairs.row(item.0), some(item.1))
  }

  RepairsPage { repairs: views(state, member.project, page.items), next: page.next }
}
