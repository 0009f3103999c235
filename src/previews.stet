// Shows a plan to the people who decide on it.
import json { Json }
import server/http { Request, SignedIn }
import server/verbs { Verbs }
import ./access
import ./effects { Effect, Outcome }
import ./files { FileName }
import ./moves { Move }
import ./paths { FolderPath, Link, LinkPath }
import ./plans { Placement, Plan }
import ./sites { Site }
import ./state { database, LinkKey, State }

pub fn add_routes(edit router: http.Router<Text>) {
  router.read("POST /projects/:project/previews", try_move)
}

// Every file's path here is the one that it would have afterward.
data EffectView {
  outcome: Outcome,
  drawing: FileName,
  author: Text,
  link: Text,
  path: Text,
  target: FileName,
  reaches: FileName?,
  suggested: LinkPath?,
}

EffectView is Json { writes_null = true }

// The digest and the counts cover every link, and not just those on this page.
pub data Preview is Json {
  digest: Text,
  broken: Int,
  misdirected: Int,
  files: List<Placement>,
  search_folders: List<FolderPath>,
  links: List<EffectView>,
  next: Int?,
}

pub type LinksPerPage = Int where 1 <= it <= 10_000
pub data Page is http.Query { from: Size = 0, limit: LinksPerPage = 1_000 }

pub fn of_plan(state: State, project: Str, plan: Plan, page: Page) -> Preview {
  proved require plan.is_complete(state, project)
  proved require plan.has_rivals(sites.of(state, project))

  // In the project as the plan would leave it, each suggestion opens the file that its link belongs
  // to now.
  claim every after: Site {
    if plan.leads_to(sites.of(state, project), after) {
      every shown in result.links { shown.is_good_advice(state, project, after) }
    }
  }

  claim every shown in result.links { shown.suits_its_link() }

  remaining = plan.effects[min(page.from, plan.effects.size)..]
  Preview {
    digest: plan.digest(),
    broken: plan.effects.count(effect => effect.outcome is :broken),
    misdirected: plan.effects.count(effect => effect.outcome is :misdirected),
    files: plan.placements(),
    search_folders: plan.search_folders(),
    links: remaining.first_items(page.limit).map(effect => view(state, project, plan, effect)),
    next: if remaining.size > page.limit { page.from + page.limit } else { none },
  }
}

spec fn EffectView.is_good_advice(self, state: State, project: Text, after: Site) -> Bool {
  path = @suggested else return true
  key: LinkKey = (project, @drawing.id, @link)
  belongs_to_target = if state.repairs.row(key) is some(repair) {
    repair.target == @target.id
  } else {
    state.opens(key, @target.id)
  }

  is_held = state.files.row((project, @drawing.id)) is none
  is_as_stored = belongs_to_target and state.links.row(key)?.path == @path
  after.opens(@drawing.id, path, @target.id) and (is_as_stored or is_held)
}

spec fn EffectView.suits_its_link(self) -> Bool {
  suggested = @suggested else return true
  paths.separators_suit(suggested, @path)
}

fn view(state: State, project: Str, plan: Plan, effect: Effect) -> EffectView {
  claim result.drawing.id == effect.reference.drawing
    and result.link == effect.reference.name
    and result.path == effect.reference.path
    and result.target.id == effect.target
  claim result.suits_its_link()
  claim (result.suggested is not none) == effect.outcome.is_harmful
  claim every site: Site {
    if site.includes(plan.after)
        and site.rivals_are_in(
          plan.after, effect.reference.drawing, effect.reference.path, effect.target,
        )
        and result.suggested is some(path) {
      site.opens(result.drawing.id, path, effect.target)
    }
  }

  claim if result.suggested is some(path)
      and Link.read(path) returns link
      and plan.after.resolve(result.drawing.id, link) returns opened {
    opened?.file == effect.target
  }

  drawing = effect.reference.drawing
  file = state.files.get((project, drawing))
    else plan.upload?.file
    else panic("a drawing is stored, or is the upload")
  EffectView {
    outcome: effect.outcome,
    drawing: FileName.in_layout(plan.after, drawing),
    author: file.author.name,
    link: effect.reference.name,
    path: effect.reference.path,
    target: FileName.in_layout(plan.after, effect.target),
    reaches: effect.reaches.map(id => FileName.in_layout(plan.after, id)),
    suggested: if effect.outcome.is_harmful {
      plan.after.suggest(drawing, effect.target, effect.reference.path)
    } else {
      none
    },
  }
}

fn try_move(
  caller: SignedIn<Text>,
  request: Request,
  project: Str,
  move: Move,
  page: Page,
) -> Preview {
  access.read(caller, request, project, (state, member) => {
    of_plan(state, member.project, plans.for_move(state, member.project, move), page)
  })
}
